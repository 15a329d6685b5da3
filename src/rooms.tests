// An L, whose north-east corner is missing.
const ell = Room {
  width: 10,
  depth: 8,
  doors: [Door { wall: :south, offset: 1, width: 3 }],
  solids: [Rect { x: 6, y: 0, width: 4, depth: 3 }],
  walking_width: 2,
}

fn with_door(door: Door) -> Room { Room { ..ell, doors: ell.doors + [door] } }

test "a door needs a square, or just its threshold if it doesn't open inward" {
  door = Door { wall: :east, offset: 4, width: 3 }
  expect ell.swing(door) == Rect { x: 7, y: 4, width: 3, depth: 3 }
  expect ell.swing(Door { ..door, opens_inward: false }) == Rect { x: 9, y: 4, width: 1, depth: 3 }
}

test "a door can be in an outer wall or in the face of a solid" {
  expect ell.validate() succeeds
  expect with_door(Door { wall: :north, offset: 7, width: 2, inset: 3 }).validate() succeeds
}

test "a door that's past the corner, behind a solid or in midair is rejected" {
  door = each(
    Door { wall: :south, offset: 8, width: 3 },
    Door { wall: :north, offset: 5, width: 2 },
    Door { wall: :north, offset: 5, width: 2, inset: 3 },
  )

  expect with_door(door).validate() fails RoomError.door_off_wall(1)
}

test "a room needs a door, and space to open it" {
  expect Room { ..ell, doors: [] }.validate() fails RoomError.no_entrance
  expect with_door(Door { wall: :west, offset: 0, width: 7 })
    .validate() fails RoomError.door_cannot_open(1)
}

test "a window has to be in a wall" {
  room = Room { ..ell, windows: [Window { wall: :east, offset: 2, width: 3 }] }
  expect room.validate() fails RoomError.window_off_wall(0)
}

test "a solid has to be inside the room, whatever its numbers" {
  far = each(Int.min_value(), -1, 11, Int.max_value())
  solid = each(
    Rect { x: far, y: 0, width: 1, depth: 1 },
    Rect { x: 1, y: far, width: 1, depth: 1 },
    Rect { x: 1, y: 1, width: far, depth: 1 },
    Rect { x: 1, y: 1, width: 1, depth: far },
  )

  expect Room { ..ell, solids: [solid] }.validate() fails RoomError.solid_outside_room(0)
}
