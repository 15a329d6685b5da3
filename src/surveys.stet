// Where the members of a group might stand, as far as can be told without placing any. A member
// that's bound to a wall, a corner or a window binds its host too, and so on up. A survey may allow
// a position that won't do, but never rules out one that will.

import ./catalogs { Catalog, Companion, Object }
import ./geometry { Direction, Edge, Rect, Side }
import ./layouts { Layout, Position }
import ./relations
import ./spots
import ./walkways { Walkways }

// It holds for the layout that it was made from, and whatever is added to that.
internal type Survey {
  walkways: Walkways,
  // An object that hasn't been surveyed has no entry.
  findings: Map<Text, Finding>,
}

// Where on the floor an object might stand, with all that it requires.
type Finding =
  | unbound  // Somewhere, and no spot ties it down
  | bound(Footholds)
  | nowhere

// For each facing, there's a mark for each cell that could be the object's north-west one, row by
// row. `count` says how many are set.
type Footholds { marks: List<List<Bool>>, count: Size } where count > 0

// Surveys the layout for the named objects, and all that they require.
internal fn Survey.new(layout: Layout, catalog: Catalog, names: [Text]) -> Survey {
  var survey = Survey { walkways: layout.walkways(), findings: Map() }
  for name in names { survey.add(layout, catalog, name) }

  survey
}

// Whether the object might be added there, with all that it requires.
internal fn Survey.allows(self, layout: Layout, object: Object, position: Position) -> Bool {
  if position.surface is none and @findings.get(object.name) is some(finding) {
    match finding {
      :unbound => {}
      :bound(footholds) => if not footholds.has(layout.room.bounds(), position) { return false }
      :nowhere => return false
    }
  }

  layout.might_take(object, position, @walkways)
}

fn Footholds.has(self, bounds: Rect, position: Position) -> Bool {
  Position { area, facing, .. } = position
  bounds.contains(area) and @marks[Int(facing)][area.y * bounds.width + area.x]
}

// Whether the object has been surveyed, and can't be added anywhere on the floor.
internal fn Survey.rules_out(self, name: Str) -> Bool { @findings.get(name) is some(:nowhere) }

// How tightly an object is tied down, as the number of positions that it might have on the floor.
// It's none if the survey knows of nothing that ties it down.
internal fn Survey.foothold_count(self, name: Str) -> Size? {
  match try @findings.get(name) {
    :unbound => none
    :bound(footholds) => footholds.count
    :nowhere => 0
  }
}

// Surveys the layout for one more object, and all that it requires.
internal fn Survey.add(edit self, layout: Layout, catalog: Catalog, name: Str) {
  if @findings.has(name) { return }

  finding = @examine(layout, catalog, catalog.get(name))
  @findings[name] = finding
}

// Works out where an object might stand, and adds the members that it needs for that.
// allow(may-not-terminate): no object of a catalog requires itself, even through others.
fn Survey.examine(edit self, layout: Layout, catalog: Catalog, object: Object) -> Finding {
  var bonds = List<Companion>()
  for wish in object.companions {
    if not wish.is_required or wish.count == 0 { continue }
    if wish.count > relations.most_that_fit(object, catalog.get(wish.object), wish) {
      return :nowhere
    }

    if wish.relation is :on_top { continue }
    @add(layout, catalog, wish.object)
    if @findings.get(wish.object) is some(:bound(_) | :nowhere) { bonds.push(wish) }
  }

  if bonds.is_empty() and object.spot is :anywhere | :in_the_open {
    return if @might_stand_somewhere(layout, object) { :unbound } else { :nowhere }
  }

  marks = Direction.all.map(facing => @marks_for(layout, catalog, object, facing, bonds))
  count = marks.sum(it => it.count(mark => mark))
  if count == 0 { :nowhere } else { :bound(Footholds { marks, count }) }
}

fn Survey.marks_for(
  self,
  layout: Layout,
  catalog: Catalog,
  object: Object,
  facing: Direction,
  bonds: [Companion],
) -> List<Bool> {
  room = layout.room
  var marks = List.filled(room.width * room.depth, true)
  for wish in bonds {
    counts = @count_places(room.bounds(), object, facing, wish, catalog.get(wish.object))
    for cell, count in counts { marks[cell] = marks[cell] and count >= wish.count }
  }

  for cell, edit mark in marks {
    position = position_at(room.bounds(), object, facing, cell)
    mark = mark and @might_stand(layout, object, position)
  }

  marks
}

fn Survey.might_stand_somewhere(self, layout: Layout, object: Object) -> Bool {
  for cell in 0..layout.room.width * layout.room.depth {
    for facing in Direction.all {
      position = position_at(layout.room.bounds(), object, facing, cell)
      if @might_stand(layout, object, position) { return true }
    }
  }

  false
}

fn Survey.might_stand(self, layout: Layout, object: Object, position: Position) -> Bool {
  spots.is_spot(layout.room, position, object.spot)
    and layout.might_take(object, position, @walkways)
}

// For a host at each cell, how many of a bound member's footholds are in the wish's relation to it.
// Each foothold serves a rectangle of cells, so only the corners are noted, and then summed up.
fn Survey.count_places(
  self,
  bounds: Rect,
  host: Object,
  facing: Direction,
  wish: Companion,
  member: Object,
) -> List<Int> {
  var counts = List.filled(bounds.width * bounds.depth, 0)
  if @rules_out(member.name) { return counts }
  some(:bound(footholds)) = @findings.get(member.name) else panic("the member is bound")

  for (member_facing, side) in sides_toward_host(wish, facing) {
    for cell, mark in footholds.marks[Int(member_facing)] {
      if not mark { continue }
      edge = position_at(bounds, member, member_facing, cell).edge(side)
      Rect { x, y, width, depth } = corners_across(edge, wish, host, facing)
      for (at_x, at_y, change) in [
        (x, y, 1),
        (x + width, y, -1),
        (x, y + depth, -1),
        (x + width, y + depth, 1),
      ] {
        if at_x < bounds.width and at_y < bounds.depth {
          counts[max(at_y, 0) * bounds.width + max(at_x, 0)] += change
        }
      }
    }
  }

  for cell in 0..counts.size {
    if cell % bounds.width > 0 { counts[cell] += counts[cell - 1] }
  }

  for cell in bounds.width..counts.size { counts[cell] += counts[cell - bounds.width] }

  counts
}

// The ways that a companion may face, each with its side that's then toward the host.
fn sides_toward_host(wish: Companion, host_facing: Direction) -> List<(Direction, Side)> {
  match wish.relation {
    :beside => [(host_facing, :left), (host_facing, :right)]
    :facing => [(host_facing.opposite(), :front)]
    :around => Direction.all.map(facing => (facing, Side.front))
    :on_top => []
  }
}

// The north-west cells at which the host lines up with the edge, across one of the wish's gaps.
fn corners_across(edge: Edge, wish: Companion, host: Object, facing: Direction) -> Rect {
  (length, depth) =
    host.extent(if edge.toward.is_north_or_south() { facing } else { facing.toward(:right) })

  (first, last) = edge.aligned_starts(length)
  near = Edge { ..edge.advanced(wish.gap), start: first, length }.strip(depth)
  far = Edge { ..edge.advanced(wish.gap + wish.slack), start: last, length }.strip(depth)
  Rect {
    x: min(near.x, far.x),
    y: min(near.y, far.y),
    width: (near.x - far.x).abs() + 1,
    depth: (near.y - far.y).abs() + 1,
  }
}

fn position_at(bounds: Rect, object: Object, facing: Direction, cell: Size) -> Position {
  (width, depth) = object.extent(facing)
  Position { area: Rect { x: cell % bounds.width, y: cell / bounds.width, width, depth }, facing }
}
