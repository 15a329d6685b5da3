// Where the members of a group might stand, as far as can be told without placing any. A member
// that's bound to a wall, a corner or a window binds its host too, and so on up. A survey may allow
// a position that won't do, but never rules out one that will.

import ./catalogs { Catalog, Companion, Object }
import ./geometry { Direction, Edge, Rect, Side }
import ./layouts { Layout, Position }
import ./relations
import ./spots
import ./walkways { Walkways }

// It holds for the layout that it was made from, and whatever is added to that.
internal type Survey {
  walkways: Walkways,
  // It's none for an object that isn't bound. One that has no place at all counts as bound.
  footholds: Map<Text, Footholds?>,
}

// Where on the floor a bound object might stand. For each facing, there's a mark for each cell that
// could be its north-west one, row by row. There need be no marks if the `count` is 0.
type Footholds { marks: List<List<Bool>> = [], count: Size = 0 }

// Surveys the layout for the named objects, and all that they require.
internal fn Survey.new(layout: Layout, catalog: Catalog, names: [Text]) -> Survey {
  var survey = Survey { walkways: layout.walkways(), footholds: Map() }
  for name in names { survey.add(layout, catalog, catalog.get(name)) }

  survey
}

// Whether the object might be added there, with all that it requires.
internal fn Survey.allows(self, layout: Layout, object: Object, position: Position) -> Bool {
  if position.surface is none and @footholds.get(object.name) is some(some(it)) {
    if it.count == 0 or not layout.room.bounds().contains(position.area) { return false }
    if not it.marks[Int(position.facing)][position.area.y * layout.room.width + position.area.x] {
      return false
    }
  }

  layout.might_take(object, position, @walkways)
}

// Whether there's anywhere on the floor that the object might be added, with all that it requires.
internal fn Survey.has_place(edit self, layout: Layout, catalog: Catalog, name: Str) -> Bool {
  @add(layout, catalog, catalog.get(name))
  @foothold_count(name) != 0
}

// How many positions an object might have on the floor, if it's bound.
internal fn Survey.foothold_count(self, name: Str) -> Size? {
  if @footholds.get(name) is some(some(it)) { it.count } else { none }
}

// Surveys the layout for one more object, and all that it requires.
// allow(may-not-terminate): no object of a catalog requires itself, even through others.
internal fn Survey.add(edit self, layout: Layout, catalog: Catalog, object: Object) {
  if @footholds.has(object.name) { return }

  var bonds = List<Companion>()
  for wish in object.companions {
    if not wish.is_required or wish.count == 0 { continue }
    member = catalog.get(wish.object)
    if wish.count > relations.most_that_fit(object, member, wish) {
      @footholds[object.name] = Footholds {}
      return
    }

    if wish.relation is :on_top { continue }
    @add(layout, catalog, member)
    if @foothold_count(wish.object) is not none { bonds.push(wish) }
  }

  if bonds.is_empty() and object.spot is :anywhere | :in_the_open {
    @footholds[object.name] = if @might_stand_anywhere(layout, object) {
      none
    } else {
      Footholds {}
    }

    return
  }

  marks = Direction.all.map(facing => @marks_for(layout, catalog, object, facing, bonds))
  @footholds[object.name] = Footholds { marks, count: marks.sum(it => it.count(mark => mark)) }
}

fn Survey.marks_for(
  self,
  layout: Layout,
  catalog: Catalog,
  object: Object,
  facing: Direction,
  bonds: [Companion],
) -> List<Bool> {
  room = layout.room
  var marks = List.filled(room.width * room.depth, true)
  for wish in bonds {
    counts = @count_places(room.bounds(), object, facing, wish, catalog.get(wish.object))
    for cell, count in counts { marks[cell] = marks[cell] and count >= wish.count }
  }

  for cell, edit mark in marks {
    position = position_at(room.bounds(), object, facing, cell)
    mark = mark and @might_stand(layout, object, position)
  }

  marks
}

fn Survey.might_stand_anywhere(self, layout: Layout, object: Object) -> Bool {
  for cell in 0..layout.room.width * layout.room.depth {
    for facing in Direction.all {
      position = position_at(layout.room.bounds(), object, facing, cell)
      if @might_stand(layout, object, position) { return true }
    }
  }

  false
}

fn Survey.might_stand(self, layout: Layout, object: Object, position: Position) -> Bool {
  spots.is_spot(layout.room, position, object.spot)
    and layout.might_take(object, position, @walkways)
}

// For a host at each cell, how many of a bound member's footholds are in the wish's relation to it.
// Each foothold serves a rectangle of cells, so only the corners are noted, and then summed up.
fn Survey.count_places(
  self,
  bounds: Rect,
  host: Object,
  facing: Direction,
  wish: Companion,
  member: Object,
) -> List<Int> {
  some(some(footholds)) = @footholds.get(member.name) else panic("the member is bound")
  var counts = List.filled(bounds.width * bounds.depth, 0)
  if footholds.count == 0 { return counts }

  for (member_facing, side) in sides_toward_host(wish, facing) {
    for cell, mark in footholds.marks[Int(member_facing)] {
      if not mark { continue }
      edge = position_at(bounds, member, member_facing, cell).edge(side)
      Rect { x, y, width, depth } = corners_across(edge, wish, host, facing)
      for (at_x, at_y, change) in [
        (x, y, 1),
        (x + width, y, -1),
        (x, y + depth, -1),
        (x + width, y + depth, 1),
      ] {
        if at_x < bounds.width and at_y < bounds.depth {
          counts[max(at_y, 0) * bounds.width + max(at_x, 0)] += change
        }
      }
    }
  }

  for cell in 0..counts.size {
    if cell % bounds.width > 0 { counts[cell] += counts[cell - 1] }
  }

  for cell in bounds.width..counts.size { counts[cell] += counts[cell - bounds.width] }

  counts
}

// The ways that a companion may face, each with its side that's then toward the host.
fn sides_toward_host(wish: Companion, host_facing: Direction) -> List<(Direction, Side)> {
  match wish.relation {
    :beside => [(host_facing, :left), (host_facing, :right)]
    :facing => [(host_facing.opposite(), :front)]
    :around => Direction.all.map(facing => (facing, Side.front))
    :on_top => []
  }
}

// The north-west cells at which the host lines up with the edge, across one of the wish's gaps.
fn corners_across(edge: Edge, wish: Companion, host: Object, facing: Direction) -> Rect {
  (length, depth) =
    host.extent(if edge.toward.is_north_or_south() { facing } else { facing.toward(:right) })

  (first, last) = edge.aligned_starts(length)
  near = Edge { ..edge.advanced(wish.gap), start: first, length }.strip(depth)
  far = Edge { ..edge.advanced(wish.gap + wish.slack), start: last, length }.strip(depth)
  Rect {
    x: min(near.x, far.x),
    y: min(near.y, far.y),
    width: (near.x - far.x).abs() + 1,
    depth: (near.y - far.y).abs() + 1,
  }
}

fn position_at(bounds: Rect, object: Object, facing: Direction, cell: Size) -> Position {
  (width, depth) = object.extent(facing)
  Position { area: Rect { x: cell % bounds.width, y: cell / bounds.width, width, depth }, facing }
}
