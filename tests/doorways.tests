// A door in a partition leads through, so the floor behind it stays clear too.

import furnish { Door, Kept, KeptError, Object, Options, Rect, Room, arrange }

const box = Object { name: "box", width: 1, depth: 1 }

// The second door is in the partition's south face, which is at y = 5.
fn divided(width: Int, thickness: Int) -> Room {
  Room {
    width: 16,
    depth: 12,
    doors: [
      Door { wall: :south, offset: 12, width: 3 },
      Door { wall: :north, offset: 2, width: 3, inset: 5 },
    ],
    solids: [Rect { x: 0, y: 5 - thickness, width, depth: thickness }],
    walking_width: 2,
  }
}

fn blocks_door(room: Room, x: Int, y: Int) -> Bool {
  _ = arrange(room, [box], [], kept: [Kept { object: "box", x, y }]) catch KeptError {
    reason: :refused(:blocks_door),
    ..,
  } {
    return true
  }

  false
}

test "no wardrobe stands behind the door in a partition" {
  wardrobe = Object {
    name: "wardrobe",
    width: 5,
    depth: 2,
    access: [:front],
    spot: :against_wall,
    is_tall: true,
  }

  anchors = List.filled(3, Text("wardrobe"))
  plan = arrange(divided(11, 1), [wardrobe], anchors, Options { seed: each(0..100) })
  expect plan.placements().size == 3
  expect plan.placements().all(it => {
    Rect { x, y, width, depth } = it.area
    x > 4 or x + width <= 2 or y > 3 or y + depth <= 2
  })
}

test "the floor behind a door stays clear, as wide as the door and as deep as a person" {
  room = divided(11, 1)
  expect blocks_door(room, 2, 2) and blocks_door(room, 4, 3)
  expect not blocks_door(room, 2, 1) and not blocks_door(room, 5, 3)
}

test "a door leads through a wall that's no thicker than the door is wide" {
  expect blocks_door(divided(11, 3), 2, 0)
  expect not blocks_door(divided(11, 4), 2, 0)
}

test "so does a door to floor that no route reaches" {
  room = divided(16, 1)
  expect blocks_door(room, 2, 2) and not blocks_door(room, 2, 1)
}
