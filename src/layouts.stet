// A room and what stands in it. `Layout.place` is the only way in, so whatever the search proposes,
// it can't make objects overlap or block a door or a walkway.

part promises/leaving, promises/placing, promises/standing
part lemmas/layouts

import ./catalogs { Companion, Object, Spot, named }
import ./geometry { Direction, Distance, Edge, Length, Rect, Side }
import ./rooms { Door, Room, RoomError, Window }
import ./walkways { Floor, Walkways, can_reach, crowds, is_standing_at, reach_with_fewer }

// Why an object is wanted. A companion's case holds its host's position among the placements.
// Only a kept object that has no host is `by_itself`.
pub type Rule = anchor(Spot) | companion(Size, Companion) | by_itself

// The same rule among placements that are numbered afresh, or none if its host is gone.
internal fn Rule.renumbered(self, new_indexes: [Size?]) -> Rule? {
  :companion(host, wish) = self else return self
  :companion(try new_indexes[host], wish)
}

pub data Placement {
  object: Text,
  area: Rect,
  facing: Direction,
  // The position of the placement that it stands on, or none for the floor.
  surface: Size?,
  // Where a person stands to use each access side. For an object on top of another, that's at the
  // edge of the one that's on the floor.
  access: List<Edge>,
  clearance: Distance,
  rule: Rule,
  // Whether the caller put it there, in which case its spot doesn't bind it.
  is_kept: Bool = false,
}

// Somewhere that an object might stand.
internal data Position { area: Rect, facing: Direction, surface: Size? = none }

internal fn Position.edge(self, side: Side) -> Edge { @area.edge(@facing.toward(side)) }

// These are in the order in which they're tested, so a later one is a nearer miss.
pub table Refusal | explanation: Str {
  no_space        | "there's no space for it where it has to stand"
  overlaps        | "it would overlap another object"
  blocks_door     | "it would be in a door's swing"
  blocks_window   | "it would block a window"
  lacks_clearance | "an access side would lack its clearance"
  cuts_walkway    | "an access side or a door would be cut off from the entrance"
}

internal type Layout {
  pub readonly room: Room,
  // The caller's catalog.
  pub readonly objects: ProofOnly<List<Object>>,
  pub readonly placements: List<Placement>,
}
  claim is_all_as_listed(@objects, @placements)
  claim is_all_invited(@objects, @placements)
  claim all_follow_rules(@room, @objects, @placements)
  claim has_no_overlaps(@placements)
  claim is_all_supported(@room, @placements)
  claim doors_can_open(@room, @placements)
  claim doors_are_clear_behind(@room, @placements)
  claim windows_are_clear(@room, @objects, @placements)
  claim has_clearances(@room, @placements)
  claim are_approaches_clear(@placements)
  claim is_all_reachable(@room, @placements)

internal fn Layout.new(room: Room, objects: [Object]) -> Layout {
  claim if succeeds { result.room == room and result.objects == objects }
  claim if succeeds { result.placements.is_empty() }

  room.validate()
  if room.walking_width > min(room.width, room.depth) { fail RoomError.door_unreachable(0) }

  walkways = Walkways(floor_of(room), room.solids)
  for index, door in room.doors {
    if not walkways.reaches(room.doorway(door)) { fail RoomError.door_unreachable(index) }
  }

  Layout { room, objects: proof_only(objects), placements: [] }
}

// Adds the object, or else changes nothing and says why.
internal fn Layout.place(
  edit self,
  object: Object,
  position: Position,
  rule: Rule,
  is_kept: Bool = false,
) -> Refusal? {
  proved require named(@objects, object.name) == object and has_footprint(object, position)
  proved require is_invited(@objects, @placements, object.name, rule)
  proved require follows_rule(@room, @placements, object, position, rule, is_kept)
  claim @room == old @room and @objects == old @objects
  claim if result is not none { @placements == old @placements }
  claim if result is none {
    is_one_more(old @placements, @placements, object.name, rule, is_kept)
  }

  claim if result is none { position_of(@placements[old @placements.size]) == position }

  if @refusal(object, position, rule) is some(refusal) { return refusal }

  @placements.push(Placement { ..@placement_of(object, position, rule), is_kept })
  none
}

// Why the object can't be added, if it can't.
internal fn Layout.refusal(self, object: Object, position: Position, rule: Rule) -> Refusal? {
  if @nearby_refusal(object, position, rule) is some(refusal) { return refusal }
  if not @keeps_walkways(@placement_of(object, position, rule)) { return :cuts_walkway }

  none
}

// A quick guess that saves finding the walkways again: nothing is in the object's way, and its
// access sides could be reached when the layout had those walkways.
internal fn Layout.might_take(self, object: Object, position: Position, earlier: Walkways) -> Bool {
  @nearby_refusal(object, position, :by_itself) is none
    and @access_edges(object, position).all(edge => earlier.reaches(edge))
}

internal fn Layout.walkways(self) -> Walkways { Walkways(floor_of(@room), @obstacles()) }

// The refusal, unless it's the one that's costly to find, `cuts_walkway`.
fn Layout.nearby_refusal(self, object: Object, position: Position, rule: Rule) -> Refusal? {
  Position { area, surface, .. } = position
  if not @is_on_surface(area, surface) { return :no_space }
  if @is_taken(area, surface) { return :overlaps }
  if @room.blocks_door(area) { return :blocks_door }
  if object.is_tall and @is_at_window(area) { return :blocks_window }

  placement = @placement_of(object, position, rule)
  prove every edge in placement.access {
    surface is not none or is_out_of_way(area, edge, object.clearance)
  }

  if not @keeps_clearances(placement) or not @keeps_approaches(placement) {
    return :lacks_clearance
  }

  none
}

// The nearest miss that the object could have on the position's surface. What carries it is already
// out of the way on the floor, so on top it can only do harm by its height or its access sides, or
// where a person reaches across that surface.
internal fn Layout.last_refusal(self, object: Object, position: Position) -> Refusal {
  below = position.surface else return :cuts_walkway
  if object.is_tall or not object.access.is_empty() { return :cuts_walkway }
  if @is_reached_across(@placements[below].area) { :lacks_clearance } else { :overlaps }
}

// Withdraws all but the first few placements.
internal fn Layout.keep_first(edit self, count: Size) {
  claim @room == old @room and @objects == old @objects
  claim @placements == (old @placements)[..min(count, old @placements.size)]

  spec before = obstacles_in(@room, @placements)
  @placements.truncate(count)
  proof reach_with_fewer(floor_in(@room), before, obstacles_in(@room, @placements))
}

// What's left when a placement goes with its companions and theirs, and each placement's new
// position, or none if it's gone.
internal fn Layout.without(self, index: Size) -> (Layout, List<Size?>) {
  claim result.0.room == @room and result.0.objects == @objects
  claim is_left_of(@placements, index, result.0.placements)
  claim result.1.size == @placements.size
  claim are_inverse(result.1, survivors(@placements, index, @placements.size))

  var left = List<Placement>(), new_indexes = List<Size?>()
  for old_index, placement in @placements {
    invariant new_indexes.size == old_index
    invariant every at, it in new_indexes { (it is none) == goes_with(@placements, index, at) }
    invariant are_inverse(new_indexes, survivors(@placements, index, old_index))
    invariant is_selection(@placements, survivors(@placements, index, old_index), left)

    // A host comes before its companions, so it's already known whether it stays.
    if old_index != index and placement.rule.renumbered(new_indexes) is some(rule) {
      surface = placement.surface.map(below => {
        new_indexes[below] else panic("a surface is a host, or a host's host, and so on")
      })

      new_indexes.push(left.size)
      left.push(Placement { ..placement, surface, rule })
    } else {
      new_indexes.push(none)
    }
  }

  proof keep_promises(self, survivors(@placements, index, @placements.size), left)
  (Layout { room: copy @room, objects: @objects, placements: left }, new_indexes)
}

fn Layout.placement_of(self, object: Object, position: Position, rule: Rule) -> Placement {
  Position { area, facing, surface } = position
  access = @access_edges(object, position)
  Placement {
    object: object.name,
    area,
    facing,
    surface,
    access,
    clearance: object.clearance,
    rule,
  }
}

fn Layout.is_on_surface(self, area: Rect, surface: Size?) -> Bool {
  if surface is some(below) {
    @placements[below].area.contains(area)
  } else {
    @room.has_floor(area)
  }
}

fn Layout.is_taken(self, area: Rect, surface: Size?) -> Bool {
  @placements.any(other => other.surface == surface and other.area.overlaps(area))
}

fn Layout.is_at_window(self, area: Rect) -> Bool {
  @room.windows.any(window => @room.sill(window).strip(1).overlaps(area))
}

fn Layout.access_edges(self, object: Object, position: Position) -> List<Edge> {
  claim is_access_of(object, position, base_of(@placements, position), result)

  var base = position.area, surface = position.surface
  while surface is some(below) {
    invariant base_of(@placements, Position { ..position, area: base, surface })
      == base_of(@placements, position)

    base = @placements[below].area
    surface = @placements[below].surface
  }

  object.access.map(side => {
    edge = position.edge(side)
    Edge { ..edge, line: base.edge(edge.toward).line }
  })
}

// Whether the new object has its own clearance, and leaves the others theirs.
fn Layout.keeps_clearances(self, new: Placement) -> Bool {
  claim if result {
    every edge in new.access { is_empty_floor(@room, @placements, edge, new.clearance) }
  }

  claim if result {
    every other in @placements {
      every edge in other.access { is_out_of_way(new.area, edge, other.clearance) }
    }
  }

  for edge in new.access {
    strip = edge.strip(new.clearance)
    if not @room.has_floor(strip) or @is_taken(strip, none) { return false }
  }

  @placements.all(
    other => other.access.all(edge => not edge.strip(other.clearance).overlaps(new.area))
  )
}

// What a person reaches across to use an access side, from its edge on the floor. It has no cells
// for an object that's on the floor itself.
fn Placement.approach(self, edge: Edge) -> Rect {
  claim every x: Int {
    every y: Int {
      if is_in_approach(@area, edge, x, y) { covers(result, x, y) }
    }
  }

  side = @area.edge(edge.toward)
  edge.reversed().strip((edge.line - side.line).abs())
}

// Whether only what carries the new object is in its approaches, and it's in none of the others'.
fn Layout.keeps_approaches(self, new: Placement) -> Bool {
  claim if result { are_approaches_clear(@placements + [new]) }

  new.access.all(edge => @is_approach_clear(new, edge)) and not @is_reached_across(new.area)
}

fn Layout.is_approach_clear(self, new: Placement, edge: Edge) -> Bool {
  claim if result {
    every index, other in @placements {
      carries(@placements, index, new.surface) or is_out_of_approach(other.area, new.area, edge)
    }
  }

  approach = new.approach(edge)
  for index, other in @placements {
    if approach.overlaps(other.area) and not @carries(index, new.surface) { return false }
  }

  true
}

fn Layout.is_reached_across(self, area: Rect) -> Bool {
  claim result or every it in @placements {
    every edge in it.access { is_out_of_approach(area, it.area, edge) }
  }

  @placements.any(other => {
    other.surface is not none and other.access.any(edge => other.approach(edge).overlaps(area))
  })
}

// Whether the placement at `index` is the surface, or is under it in its stack.
fn Layout.carries(self, index: Size, surface: Size?) -> Bool {
  require index < @placements.size
  claim result == carries(@placements, index, surface)

  var next = surface
  while next is some(below) {
    invariant carries(@placements, index, next) == carries(@placements, index, surface)

    if below == index { return true }
    next = @placements[below].surface
  }

  false
}

// Whether every door and access side could be reached, if the new object were added.
fn Layout.keeps_walkways(self, new: Placement) -> Bool {
  claim if result { is_all_reachable(@room, @placements + [new]) }

  if new.surface is not none and new.access.is_empty() { return true }

  var obstacles = @obstacles()
  if @is_plainly_cut_off(new, obstacles) { return false }
  if new.surface is none { obstacles.push(new.area) }
  prove obstacles == obstacles_in(@room, @placements + [new])
  walkways = Walkways(floor_of(@room), obstacles)
  new.access.all(edge => walkways.reaches(edge))
    and @room.doors.all(door => walkways.reaches(@room.doorway(door)))
    and @placements.all(other => other.access.all(edge => walkways.reaches(edge)))
}

// Whether one thing alone would leave a person nowhere to stand at an access side. Most walkways
// are cut that way, and it saves finding them all.
fn Layout.is_plainly_cut_off(self, new: Placement, obstacles: [Rect]) -> Bool {
  width = @room.walking_width
  new.access.any(edge => {
    not @room.bounds().contains(edge.strip(width)) or obstacles.any(it => crowds(it, edge, width))
  })
    or (new.surface is none
      and @placements.any(other => other.access.any(edge => crowds(new.area, edge, width))))
}

fn Layout.obstacles(self) -> List<Rect> {
  claim result == obstacles_in(@room, @placements)

  var obstacles = @room.solids
  for other in @placements {
    if other.surface is none { obstacles.push(other.area) }
  }

  obstacles
}

fn floor_of(room: Room) -> Floor {
  require room.doors.size > 0
  claim never panics
  claim result == floor_in(room)

  Floor {
    width: room.width,
    depth: room.depth,
    walking_width: room.walking_width,
    entrance: room.doorway(room.doors[0]),
  }
}
