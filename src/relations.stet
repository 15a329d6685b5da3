// Where a companion may stand, given where its host does.

import random { Rng }
import ./catalogs { Catalog, Companion, Object, Relation }
import ./geometry { Direction, Edge, Rect, Side }
import ./layouts {
  Layout, Position, follows_rule, has_clear_view, has_footprint, is_across, is_by_host, lines_up,
  pointing, position_of,
}
import ./spots

// Every position in the companion's relation to the host, with the neatest first. That's judged as
// if the wish were for `spread` of them.
internal fn companion_positions(
  layout: Layout,
  catalog: Catalog,
  host_index: Size,
  companion: Companion,
  spread: Size,
  edit rng: Rng,
) -> List<Position> {
  spec wanted = catalog.get(companion.object)
  claim every it in result { has_footprint(wanted, it) }
  claim every it in result {
    follows_rule(
      layout.room,
      layout.placements,
      wanted,
      it,
      :companion(host_index, companion),
      is_kept: false,
    )
  }

  placement = layout.placements[host_index]
  host = Position { area: placement.area, facing: placement.facing, surface: placement.surface }
  object = catalog.get(companion.object)

  gaps = Gaps.of(companion)
  bounds = layout.room.bounds()
  var ranked = match companion.relation {
    :beside => beside(host, object, gaps, bounds)
    :facing => turned_toward(host, [:front], object, gaps, bounds, spread)
    :around => turned_toward(host, Side.all, object, gaps, bounds, spread)
    :on_top => on_top(
      host,
      host_index,
      object,
      count_on_top(catalog.get(placement.object), companion, spread),
    )
  }

  prove every (_, it) in ranked {
    if companion.relation is :on_top {
      it.surface == host_index
    } else {
      is_by_host(host, it, companion)
    }
  }

  if companion.relation is not :on_top and host.surface is none {
    ranked = ranked.filter(((_, position)) => {
      spots.is_spot(layout.room, position, object.spot)
        and not is_walled_off(layout, host.area, position.area)
    })
  }

  spots.best_first(ranked, edit rng)
}

// Whether a position on the right surface is in the companion's relation to the host. It may have
// any coordinates, so they're only compared until they're known to be near the host.
internal fn stands_as_wished(
  layout: Layout,
  host_index: Size,
  companion: Companion,
  position: Position,
) -> Bool {
  spec placed = layout.placements[host_index]
  require host_index < layout.placements.size
  claim if result and companion.relation is not :on_top and position.surface == placed.surface {
    is_by_host(position_of(placed), position, companion)
      and has_clear_view(layout.room, placed.area, position.area)
  }

  host = layout.placements[host_index]
  behind = position.facing.opposite()
  directions: List<Direction> = match companion.relation {
    :on_top => return host.area.contains(position.area)
    :beside if position.facing == host.facing => [
      host.facing.toward(:left),
      host.facing.toward(:right),
    ]
    :facing if behind == host.facing => [behind]
    :around => [behind]
    :beside | :facing => []
  }

  gaps = Gaps.of(companion)
  directions.any(toward => is_lined_up(host.area.edge(toward), gaps, position.area))
    and not is_walled_off(layout, host.area, position.area)
}

data Gaps { narrowest: Int, widest: Int }

fn Gaps.of(companion: Companion) -> Gaps {
  Gaps { narrowest: companion.gap, widest: companion.gap + companion.slack }
}

spec fn Gaps.leads_to(self, host: Rect, toward: Direction, area: Rect) -> Bool {
  is_across(host, toward, area, @narrowest, @widest)
}

// It's neatest when the two backs are in line.
fn beside(host: Position, object: Object, gaps: Gaps, bounds: Rect) -> List<(Int, Position)> {
  claim every (_, it) in result { has_footprint(object, it) }
  claim every (_, it) in result {
    it.surface == host.surface
      and it.facing == host.facing
      and (gaps.leads_to(host.area, pointing(host.facing, :left), it.area)
        or gaps.leads_to(host.area, pointing(host.facing, :right), it.area))
  }

  var ranked = List<(Int, Position)>()
  for side in [Side.left, :right] {
    for (extra_gap, area) in lined_up(host.edge(side), object.depth, object.width, gaps, bounds) {
      position = Position { ..host, area }
      stagger = (position.edge(:back).line - host.edge(:back).line).abs()
      ranked.push((stagger + extra_gap, position))
    }
  }

  ranked
}

// It's neatest when the companions are spread evenly over the sides.
fn turned_toward(
  host: Position,
  sides: [Side],
  object: Object,
  gaps: Gaps,
  bounds: Rect,
  count: Size,
) -> List<(Int, Position)> {
  claim every (_, it) in result { has_footprint(object, it) }
  claim every (_, it) in result {
    behind = pointing(it.facing, :back)
    it.surface == host.surface
      and gaps.leads_to(host.area, behind, it.area)
      and any side in sides { pointing(host.facing, side) == behind }
  }

  edges = sides.map(side => host.edge(side))
  shares = share_out(count, edges)
  var ranked = List<(Int, Position)>()
  for index, edge in edges {
    for (extra_gap, area) in lined_up(edge, object.width, object.depth, gaps, bounds) {
      position = Position { ..host, area, facing: edge.toward.opposite() }
      ranked.push((off_slot(edge, shares[index], position.edge(:front)) + extra_gap, position))
    }
  }

  ranked
}

// It's neatest when all that's on top makes an even row down the middle, and faces as the host
// does.
fn on_top(host: Position, host_index: Size, object: Object, count: Int) -> List<(Int, Position)> {
  claim every (_, it) in result { has_footprint(object, it) and it.surface == host_index }

  top = host.area
  var ranked = List<(Int, Position)>()
  for facing in Direction.all {
    (width, depth) = object.extent(facing)
    turning = if facing == host.facing { 0 } else { 2 * (top.width + top.depth) }
    for y in top.y..top.y + top.depth - depth + 1 {
      for x in top.x..top.x + top.width - width + 1 {
        area = Rect { x, y, width, depth }
        ahead = (host.edge(:front).line - area.edge(host.facing).line).abs()
        behind = (host.edge(:back).line - area.edge(host.facing.opposite()).line).abs()
        off_row = (ahead - behind).abs() + Int(ahead < behind)  // A tie goes to the back.
        cost = turning + off_row + off_slot(host.edge(:front), count, area.edge(host.facing))
        ranked.push((cost, Position { area, facing, surface: host_index }))
      }
    }
  }

  ranked
}

// How many things share the top, if there are `spread` for this wish. No row has more slots than
// the host is wide.
fn count_on_top(host: Object, wish: Companion, spread: Size) -> Int {
  all = host.companions.filter(it => it.relation is :on_top).sum(it => min(it.count, host.width))
  all - min(wish.count, host.width) + min(spread, host.width)
}

// A host can't have more than this many for a wish, even with nothing else in the way.
internal fn most_that_fit(host: Object, object: Object, wish: Companion) -> Int {
  match wish.relation {
    :beside => 2 * most_along(host.depth, object.depth, object.width, wish.slack)
    :facing => most_along(host.width, object.width, object.depth, wish.slack)
    :around => 2 * most_along(host.width, object.width, object.depth, wish.slack)
      + 2 * most_along(host.depth, object.width, object.depth, wish.slack)
    :on_top => {
      (short, long) = (min(object.width, object.depth), max(object.width, object.depth))
      if long > max(host.width, host.depth) { return 0 }
      min((host.width / short) * (host.depth / short), (host.width * host.depth) / (short * long))
    }
  }
}

// One that's longer than the side takes a whole row. Slack may leave space for more rows.
fn most_along(side: Int, length: Int, depth: Int, slack: Int) -> Int {
  max(1, side / length) * (1 + slack / depth)
}

// Companions are spread in the same way for any count from this one up.
internal fn most_slots(host: Object, relation: Relation) -> Size {
  match relation {
    :beside => 0
    :facing | :on_top => host.width
    :around => 2 * (host.width + host.depth)
  }
}

// Every area of the given size that lines up with the edge across one of the gaps. With each is how
// much wider its gap is than the narrowest. The edge is within the bounds, and so are the areas, so
// there are no more of them than the bounds have cells.
fn lined_up(edge: Edge, length: Int, depth: Int, gaps: Gaps, bounds: Rect) -> List<(Int, Rect)> {
  claim every (_, area) in result {
    (area.width, area.depth)
      == if edge.toward is :north | :south { (length, depth) } else { (depth, length) }
  }

  claim every (_, area) in result {
    (gap, start) = match edge.toward {
      :north => (edge.line - area.y - depth, area.x)
      :south => (area.y - edge.line, area.x)
      :west => (edge.line - area.x - depth, area.y)
      :east => (area.x - edge.line, area.y)
    }

    gaps.narrowest <= gap <= gaps.widest and lines_up(edge.start, edge.length, start, length)
  }

  wall = bounds.edge(edge.toward)
  widest = min(gaps.widest, (wall.line - edge.line).abs() - depth)
  (first, last) = edge.aligned_starts(length)
  var areas = List<(Int, Rect)>()
  for gap in gaps.narrowest..=widest {
    for start in max(first, wall.start)..=min(last, wall.start + wall.length - length) {
      areas.push((gap - gaps.narrowest, Edge { ..edge.advanced(gap), start, length }.strip(depth)))
    }
  }

  areas
}

// Whether the area lines up with the edge across one of the gaps.
fn is_lined_up(edge: Edge, gaps: Gaps, area: Rect) -> Bool {
  (corner, start, length, depth) = if edge.toward.is_north_or_south() {
    (area.y, area.x, area.width, area.depth)
  } else {
    (area.x, area.y, area.depth, area.width)
  }

  (first, last) = edge.aligned_starts(length)
  first <= start <= last
    and if edge.toward is :south | :east {
      edge.line + gaps.narrowest <= corner <= edge.line + gaps.widest
    } else {
      edge.line - gaps.widest - depth <= corner <= edge.line - gaps.narrowest - depth
    }
}

// Whether a solid stands between two areas that line up.
fn is_walled_off(layout: Layout, a: Rect, b: Rect) -> Bool {
  claim result or has_clear_view(layout.room, a, b)

  (x, width) = span_between(max(a.x, b.x), min(a.x + a.width, b.x + b.width))
  (y, depth) = span_between(max(a.y, b.y), min(a.y + a.depth, b.y + b.depth))
  layout.room.solids.any(solid => solid.overlaps(Rect { x, y, width, depth }))
}

fn span_between(a: Int, b: Int) -> (Int, Int) { (min(a, b), (a - b).abs()) }

// How many companions each edge gets. Each goes to the edge where it would have the most space.
fn share_out(count: Size, edges: [Edge]) -> List<Int> {
  var shares = List.filled(edges.size, 0)
  for _ in 0..min(count, edges.sum(edge => edge.length)) {
    var best = 0
    for index, edge in edges {
      if edge.length * (shares[best] + 1) > edges[best].length * (shares[index] + 1) {
        best = index
      }
    }

    shares[best] += 1
  }

  shares
}

// Divides the edge into equal slots, and says how far the item is from the middle of the nearest,
// in half cells. An edge with no slots is a last resort.
fn off_slot(edge: Edge, slot_count: Int, item: Edge) -> Int {
  if slot_count == 0 { return 2 * edge.length + edge.off_center(item) }

  slots = min(slot_count, edge.length)
  middle = 2 * (item.start - edge.start) + item.length
  nearest = (middle * slots / (2 * edge.length)).clamp(0, slots - 1)
  (middle * slots - (2 * nearest + 1) * edge.length).abs() / slots
}
