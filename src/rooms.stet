// The empty room: its floor, its doors and the floor that they keep clear, and its windows.

import ./geometry { Direction, Distance, Edge, Length, Rect }
import ./layouts { covers, is_behind, is_floor, is_floor_after, is_out_of_strip_behind }

pub data Room {
  width: Length,
  depth: Length,
  // The first door is the entrance.
  doors: List<Door>,
  windows: List<Window> = [],
  // What isn't floor, such as a pillar or the missing corner of an L. Its faces count as walls.
  solids: List<Rect> = [],
  // A person takes up a square with sides of this length.
  walking_width: Length,
}

// `offset` counts from the room's west wall or its north wall. For a door in the face of a solid,
// `inset` says how far that face is from the outer wall. A sliding door doesn't open inward.
//
// Nothing may stand in a door's swing. A door in a solid leads through if there's floor again
// behind it, along its whole width, after no more rows than it's wide. It then keeps a strip clear
// there too, as wide as the door and as deep as the walking width.
pub data Door {
  wall: Direction,
  offset: Distance,
  width: Length,
  opens_inward: Bool = true,
  inset: Distance = 0,
}

// A window's position is given as a door's is.
pub data Window { wall: Direction, offset: Distance, width: Length, inset: Distance = 0 }

// `too_many_cells` holds the limit. Each other number is a position in one of the room's lists.
pub type RoomError =
  | too_many_cells(Size)
  | no_entrance
  | solid_outside_room(Int)
  | door_off_wall(Int)
  | door_cannot_open(Int)
  | door_unreachable(Int)
  | window_off_wall(Int)

RoomError is Shown {
  fn text(self) -> Text {
    match self {
      :too_many_cells(limit) =>
        "the room has over {limit} cells, so use larger cells or raise `max_cells` in Options"
      :no_entrance => "the room has no door"
      :solid_outside_room(index) => "solid {index} is empty or isn't inside the room"
      :door_off_wall(index) => "door {index} isn't in a wall that has floor in front of it"
      :door_cannot_open(index) => "door {index} would swing into a wall"
      :door_unreachable(index) => "nobody of the walking width could get to door {index}"
      :window_off_wall(index) => "window {index} isn't in a wall that has floor in front of it"
    }
  }
}

internal fn Room.bounds(self) -> Rect { Rect { x: 0, y: 0, width: @width, depth: @depth } }

// A door's threshold, looking into the room.
internal fn Room.doorway(self, door: Door) -> Edge {
  @opening(door.wall, door.offset, door.width, door.inset)
}

// A window's sill, looking into the room.
internal fn Room.sill(self, window: Window) -> Edge {
  @opening(window.wall, window.offset, window.width, window.inset)
}

fn Room.opening(self, wall: Direction, start: Distance, length: Length, inset: Distance) -> Edge {
  match wall {
    :north => Edge { toward: :south, line: inset, start, length }
    :south => Edge { toward: :north, line: @depth - inset, start, length }
    :west => Edge { toward: :east, line: inset, start, length }
    :east => Edge { toward: :west, line: @width - inset, start, length }
  }
}

// The floor that a door needs in front of it. It's a whole square, so it serves a hinge on either
// side.
pub fn Room.swing(self, door: Door) -> Rect {
  @doorway(door).strip(if door.opens_inward { door.width } else { 1 })
}

// Whether the area takes any of the floor that a door keeps clear, on either side of it.
internal fn Room.blocks_door(self, area: Rect) -> Bool {
  @doors.any(door => @swing(door).overlaps(area))
    or @doors.any(door => @is_in_strip_behind(door, area))
}

// Whether the area is where a person comes out behind the door. A door leads through to the first
// row that's all floor, if the wall is no thicker than the door is wide.
fn Room.is_in_strip_behind(self, door: Door, area: Rect) -> Bool {
  claim result or is_out_of_strip_behind(self, door, area)

  // Most areas are nowhere near it.
  if not @rows_behind(door, 1, door.width + @walking_width).overlaps(area) { return false }

  for thickness in 1..door.width + 1 {
    if @has_floor_after(door, thickness) {
      return @rows_behind(door, thickness, @walking_width).overlaps(area)
    }
  }

  false
}

// Whether there's floor along the door's whole width, behind a wall of that thickness.
fn Room.has_floor_after(self, door: Door, thickness: Length) -> Bool {
  claim result == is_floor_after(self, door, thickness)

  row = @rows_behind(door, thickness, 1)

  // If a cell isn't floor, then one of these isn't.
  prove covers(row, row.x, row.y) and covers(row, row.x + row.width - 1, row.y + row.depth - 1)
  prove if is_floor_after(self, door, thickness) {
    is_floor(self, row.x, row.y)
      and is_floor(self, row.x + row.width - 1, row.y + row.depth - 1)
      and every solid in @solids {
        not solid.overlaps(row) or is_floor(self, max(solid.x, row.x), max(solid.y, row.y))
      }
  }

  @has_floor(row)
}

// The cells straight behind a door, in the `depth` rows that come after a wall of that thickness.
fn Room.rows_behind(self, door: Door, thickness: Length, depth: Int) -> Rect {
  require depth > 0
  claim result.width > 0 and result.depth > 0
  claim every x: Int {
    every y: Int {
      covers(result, x, y) == is_behind(self, door, thickness, depth, x, y)
    }
  }

  @doorway(door).reversed().advanced(thickness).strip(depth)
}

// Whether every cell of the area is floor.
internal fn Room.has_floor(self, area: Rect) -> Bool {
  @bounds().contains(area) and not @solids.any(solid => solid.overlaps(area))
}

// Whether there's a wall right in front of the edge, all along it.
internal fn Room.is_walled(self, edge: Edge) -> Bool {
  for start in edge.start..edge.start + edge.length {
    if @has_floor(Edge { ..edge, start, length: 1 }.strip(1)) { return false }
  }

  true
}

// Fails unless all of the room's parts are where they can be.
internal fn Room.validate(self) {
  if @doors.is_empty() { fail RoomError.no_entrance }

  for index, solid in @solids {
    if solid.width < 1 or solid.depth < 1 or not @bounds().contains(solid) {
      fail RoomError.solid_outside_room(index)
    }
  }

  for index, door in @doors {
    if not @is_in_wall(@doorway(door)) { fail RoomError.door_off_wall(index) }
    if not @has_floor(@swing(door)) { fail RoomError.door_cannot_open(index) }
  }

  for index, window in @windows {
    if not @is_in_wall(@sill(window)) { fail RoomError.window_off_wall(index) }
  }
}

fn Room.is_in_wall(self, opening: Edge) -> Bool {
  @has_floor(opening.strip(1)) and @is_walled(opening.reversed())
}
