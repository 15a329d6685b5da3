// What every layout promises. This is only for proofs, and is never compiled.

part of layouts

spec fn covers(area: Rect, x: Int, y: Int) -> Bool {
  area.x <= x < area.x + area.width and area.y <= y < area.y + area.depth
}

// No cell is covered by two objects that stand on the same surface.
internal spec fn has_no_overlaps(placements: [Placement]) -> Bool {
  every i, a in placements {
    every j, b in placements {
      if i != j and a.surface == b.surface {
        every x: Int {
          every y: Int { not (covers(a.area, x, y) and covers(b.area, x, y)) }
        }
      }
    }
  }
}

// Each cell of an object rests on the floor, or on an object that was placed before it.
internal spec fn is_all_supported(room: Room, placements: [Placement]) -> Bool {
  every i, it in placements {
    match it.surface {
      none => every x: Int {
        every y: Int {
          if covers(it.area, x, y) { is_floor(room, x, y) }
        }
      }
      some(below) => below < i and every x: Int {
        every y: Int {
          if covers(it.area, x, y) { covers(placements[below].area, x, y) }
        }
      }
    }
  }
}

spec fn is_floor(room: Room, x: Int, y: Int) -> Bool {
  0 <= x < room.width
    and 0 <= y < room.depth
    and every solid in room.solids { not covers(solid, x, y) }
}

// No object covers a cell that a door needs.
internal spec fn doors_can_open(room: Room, placements: [Placement]) -> Bool {
  every it in placements {
    every door in room.doors {
      every x: Int {
        every y: Int { not (covers(it.area, x, y) and is_swept(room, door, x, y)) }
      }
    }
  }
}

spec fn is_swept(room: Room, door: Door, x: Int, y: Int) -> Bool {
  (along_wall, from_wall) = match door.wall {
    :north => (x, y)
    :south => (x, room.depth - 1 - y)
    :west => (y, x)
    :east => (y, room.width - 1 - x)
  }

  0 <= along_wall - door.offset < door.width
    and 0 <= from_wall - door.inset < if door.opens_inward { door.width } else { 1 }
}

// A person can walk from the entrance to every door and every access side.
internal spec fn is_all_reachable(room: Room, placements: [Placement]) -> Bool {
  obstacles = obstacles_in(room, placements)
  room.doors.size > 0
    and (every door in room.doors { can_reach(floor_of(room), obstacles, room.doorway(door)) })
    and every it in placements {
      every edge in it.access { can_reach(floor_of(room), obstacles, edge) }
    }
}

spec fn obstacles_in(room: Room, placements: [Placement]) -> [Rect] {
  room.solids + placements.filter(it => it.surface is none).map(it => it.area)
}
