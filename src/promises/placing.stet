// What every layout promises: that objects are as listed, and leave each other, the doors, the
// windows and the walkways clear.

part of layouts

internal spec fn covers(area: Rect, x: Int, y: Int) -> Bool {
  area.x <= x < area.x + area.width and area.y <= y < area.y + area.depth
}

internal spec fn position_of(it: Placement) -> Position {
  Position { area: it.area, facing: it.facing, surface: it.surface }
}

// Each placement is of an object in the catalog, and has its footprint, clearance and access sides.
pub spec fn is_all_as_listed(objects: [Object], placements: [Placement]) -> Bool {
  every i, it in placements { is_as_listed(objects, placements[..i], it) }
}

spec fn is_as_listed(objects: [Object], earlier: [Placement], it: Placement) -> Bool {
  position = position_of(it)
  named(objects, it.object) is some(object)
    and has_footprint(object, position)
    and it.clearance == object.clearance
    and is_access_of(object, position, base_of(earlier, position), it.access)
}

internal spec fn has_footprint(object: Object, position: Position) -> Bool {
  area = position.area
  match position.facing {
    :north | :south => area.width == object.width and area.depth == object.depth
    :east | :west => area.depth == object.width and area.width == object.depth
  }
}

// The area of the lowest object in a stack.
spec fn base_of(earlier: [Placement], position: Position) -> Rect {
  decreases earlier.size

  if position.surface is some(below) and below < earlier.size {
    base_of(earlier[..below], position_of(earlier[below]))
  } else {
    position.area
  }
}

// There's an edge for each access side. It spans that side, at the rim of the stack's base.
spec fn is_access_of(object: Object, position: Position, base: Rect, edges: [Edge]) -> Bool {
  area = position.area
  edges.size == object.access.size and every i, edge in edges {
    edge.toward == pointing(position.facing, object.access[i]) and match edge.toward {
      :north => edge.line == base.y and edge.start == area.x and edge.length == area.width
      :south =>
        edge.line == base.y + base.depth and edge.start == area.x and edge.length == area.width
      :west => edge.line == base.x and edge.start == area.y and edge.length == area.depth
      :east =>
        edge.line == base.x + base.width and edge.start == area.y and edge.length == area.depth
    }
  }
}

// The companions that the catalog lists for the placement at some position, if there is one.
internal spec fn wishes_of(objects: [Object], placements: [Placement], host: Int) -> [Companion] {
  if placements.get(host) is some(it) and named(objects, it.object) is some(object) {
    object.companions
  } else {
    []
  }
}

// Each companion is the object that an earlier placement asks for.
pub spec fn is_all_invited(objects: [Object], placements: [Placement]) -> Bool {
  every i, it in placements { is_invited(objects, placements[..i], it.object, it.rule) }
}

internal spec fn is_invited(
  objects: [Object],
  earlier: [Placement],
  name: Str,
  rule: Rule,
) -> Bool {
  match rule {
    :anchor(_) | :by_itself => true
    :companion(host, wish) => wish.object == name and wishes_of(objects, earlier, host).has(wish)
  }
}

// No cell is covered by two objects that stand on the same surface.
internal spec fn has_no_overlaps(placements: [Placement]) -> Bool {
  every i, a in placements {
    every j, b in placements {
      if i != j and a.surface == b.surface {
        every x: Int {
          every y: Int { not (covers(a.area, x, y) and covers(b.area, x, y)) }
        }
      }
    }
  }
}

// Each cell of an object rests on the floor, or on an object that was placed before it.
internal spec fn is_all_supported(room: Room, placements: [Placement]) -> Bool {
  every i, it in placements {
    match it.surface {
      none => every x: Int {
        every y: Int {
          if covers(it.area, x, y) { is_floor(room, x, y) }
        }
      }
      some(below) => below < i and every x: Int {
        every y: Int {
          if covers(it.area, x, y) { covers(placements[below].area, x, y) }
        }
      }
    }
  }
}

internal spec fn is_floor(room: Room, x: Int, y: Int) -> Bool {
  0 <= x < room.width
    and 0 <= y < room.depth
    and every solid in room.solids { not covers(solid, x, y) }
}

// No object covers a cell that a door needs.
internal spec fn doors_can_open(room: Room, placements: [Placement]) -> Bool {
  every it in placements {
    every door in room.doors {
      every x: Int {
        every y: Int { not (covers(it.area, x, y) and is_swept(room, door, x, y)) }
      }
    }
  }
}

spec fn is_swept(room: Room, door: Door, x: Int, y: Int) -> Bool {
  (along_wall, from_wall) = seen_from(room, door.wall, x, y)
  0 <= along_wall - door.offset < door.width
    and 0 <= from_wall - door.inset < if door.opens_inward { door.width } else { 1 }
}

// No object covers a cell on the far side of a door that leads through, from the first row of floor
// to the depth of the walking width.
internal spec fn doors_are_clear_behind(room: Room, placements: [Placement]) -> Bool {
  every it in placements {
    every door in room.doors { is_out_of_strip_behind(room, door, it.area) }
  }
}

internal spec fn is_out_of_strip_behind(room: Room, door: Door, area: Rect) -> Bool {
  every rows in 1..=door.width {
    if is_floor_after(room, door, rows)
        and every fewer in 1..rows { not is_floor_after(room, door, fewer) } {
      every x: Int {
        every y: Int {
          not (covers(area, x, y) and is_behind(room, door, rows, room.walking_width, x, y))
        }
      }
    }
  }
}

// Whether there's floor along the door's whole width, after that many rows behind it.
internal spec fn is_floor_after(room: Room, door: Door, rows: Int) -> Bool {
  every x: Int {
    every y: Int {
      if is_behind(room, door, rows, 1, x, y) { is_floor(room, x, y) }
    }
  }
}

// Whether a cell is straight behind the door, in the `depth` rows that come after the first few.
internal spec fn is_behind(room: Room, door: Door, rows: Int, depth: Int, x: Int, y: Int) -> Bool {
  (along_wall, from_wall) = seen_from(room, door.wall, x, y)
  0 <= along_wall - door.offset < door.width and rows < door.inset - from_wall <= rows + depth
}

// How far a cell is along an outer wall, and how far from it.
spec fn seen_from(room: Room, wall: Direction, x: Int, y: Int) -> (Int, Int) {
  match wall {
    :north => (x, y)
    :south => (x, room.depth - 1 - y)
    :west => (y, x)
    :east => (y, room.width - 1 - x)
  }
}

// No tall object covers a cell that's right in front of a window.
pub spec fn windows_are_clear(room: Room, objects: [Object], placements: [Placement]) -> Bool {
  every it in placements {
    if named(objects, it.object) is some(object) and object.is_tall {
      every window in room.windows {
        every x: Int {
          every y: Int {
            not (covers(it.area, x, y) and is_at_sill(room, window, x, y))
          }
        }
      }
    }
  }
}

spec fn is_at_sill(room: Room, window: Window, x: Int, y: Int) -> Bool {
  (along_wall, from_wall) = seen_from(room, window.wall, x, y)
  0 <= along_wall - window.offset < window.width and from_wall == window.inset
}

// There's empty floor in front of each access edge, as deep as its object's clearance.
internal spec fn has_clearances(room: Room, placements: [Placement]) -> Bool {
  every it in placements {
    every edge in it.access { is_empty_floor(room, placements, edge, it.clearance) }
  }
}

spec fn is_empty_floor(room: Room, placements: [Placement], edge: Edge, depth: Int) -> Bool {
  (every x: Int {
    every y: Int {
      if is_in_front(edge, depth, x, y) { is_floor(room, x, y) }
    }
  })
    and every it in placements {
      it.surface is not none or is_out_of_way(it.area, edge, depth)
    }
}

spec fn is_out_of_way(area: Rect, edge: Edge, depth: Int) -> Bool {
  every x: Int {
    every y: Int { not (is_in_front(edge, depth, x, y) and covers(area, x, y)) }
  }
}

spec fn is_in_front(edge: Edge, depth: Int, x: Int, y: Int) -> Bool {
  (along, ahead) = match edge.toward {
    :north => (x, edge.line - 1 - y)
    :south => (x, y - edge.line)
    :west => (y, edge.line - 1 - x)
    :east => (y, x - edge.line)
  }

  0 <= along - edge.start < edge.length and 0 <= ahead < depth
}

// Nothing stands between an access side and the place on the floor from which it's used, except
// what carries that object.
internal spec fn are_approaches_clear(placements: [Placement]) -> Bool {
  every i, it in placements {
    every edge in it.access {
      every j, other in placements {
        carries(placements[..i], j, it.surface) or is_out_of_approach(other.area, it.area, edge)
      }
    }
  }
}

// Whether the placement at `index` is the surface, or is under it in its stack.
spec fn carries(earlier: [Placement], index: Int, surface: Size?) -> Bool {
  decreases earlier.size

  surface is some(below)
    and below < earlier.size
    and (below == index or carries(earlier[..below], index, earlier[below].surface))
}

spec fn is_out_of_approach(other: Rect, area: Rect, edge: Edge) -> Bool {
  every x: Int {
    every y: Int {
      not (is_in_approach(area, edge, x, y) and covers(other, x, y))
    }
  }
}

// Whether a cell is between an object and one of its access edges.
spec fn is_in_approach(area: Rect, edge: Edge, x: Int, y: Int) -> Bool {
  match edge.toward {
    :north => 0 <= x - edge.start < edge.length and edge.line <= y < area.y
    :south => 0 <= x - edge.start < edge.length and area.y + area.depth <= y < edge.line
    :west => 0 <= y - edge.start < edge.length and edge.line <= x < area.x
    :east => 0 <= y - edge.start < edge.length and area.x + area.width <= x < edge.line
  }
}

// A person can walk from the entrance to every door and every access side.
internal spec fn is_all_reachable(room: Room, placements: [Placement]) -> Bool {
  if room.doors.is_empty() { return false }

  floor = floor_in(room)
  obstacles = obstacles_in(room, placements)
  (every door in room.doors { can_reach(floor, obstacles, threshold(room, door)) })
    and every it in placements {
      every edge in it.access { can_reach(floor, obstacles, edge) }
    }
}

spec fn floor_in(room: Room) -> Floor {
  require room.doors.size > 0

  Room { width, depth, walking_width, .. } = room
  Floor { width, depth, walking_width, entrance: threshold(room, room.doors[0]) }
}

// Where a door is, looking into the room.
spec fn threshold(room: Room, door: Door) -> Edge {
  // One who's a cell wide stands at it just when they're in the first row of the door's swing.
  claim every x: Int {
    every y: Int {
      is_standing_at(result, 1, x, y) == is_swept(room, Door { ..door, opens_inward: false }, x, y)
    }
  }

  line = match door.wall {
    :north | :west => door.inset
    :south => room.depth - door.inset
    :east => room.width - door.inset
  }

  Edge { toward: pointing(door.wall, :back), line, start: door.offset, length: door.width }
}

// The way that a side points, for something that faces the given way.
internal spec fn pointing(facing: Direction, side: Side) -> Direction {
  match (facing, side) {
    (:north, :front) | (:east, :left) | (:south, :back) | (:west, :right) => :north
    (:east, :front) | (:south, :left) | (:west, :back) | (:north, :right) => :east
    (:south, :front) | (:west, :left) | (:north, :back) | (:east, :right) => :south
    (:west, :front) | (:north, :left) | (:east, :back) | (:south, :right) => :west
  }
}

spec fn obstacles_in(room: Room, placements: [Placement]) -> [Rect] {
  room.solids + placements.filter(it => it.surface is none).map(it => it.area)
}
