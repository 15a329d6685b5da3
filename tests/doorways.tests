// A door in a partition leads through, so the floor behind it stays clear too.

import furnish { Door, Kept, KeptError, KeptReason, Object, Options, Rect, Room, Window, arrange }
import random { Rng }
import ./draws { valid_room }
import ./model { kept_fault }

const box = Object { name: "box", width: 1, depth: 1 }

// The second door is in the partition's south face, which is at y = 5.
fn divided(width: Int, thickness: Int) -> Room {
  Room {
    width: 16,
    depth: 12,
    doors: [
      Door { wall: :south, offset: 12, width: 3 },
      Door { wall: :north, offset: 2, width: 3, inset: 5 },
    ],
    solids: [Rect { x: 0, y: 5 - thickness, width, depth: thickness }],
    walking_width: 2,
  }
}

fn refusal_at(room: Room, x: Int, y: Int, seed: Int = 0) -> KeptReason? {
  kept = [Kept { object: "box", x, y }]
  _ = arrange(room, [box], [], Options { seed }, kept) catch KeptError(error) {
    return error.reason
  }

  none
}

const blocked = KeptReason.refused(:blocks_door)

test "no wardrobe stands behind the door in a partition" {
  wardrobe = Object {
    name: "wardrobe",
    width: 5,
    depth: 2,
    access: [:front],
    spot: :against_wall,
    is_tall: true,
  }

  anchors = List.filled(3, Text("wardrobe"))
  plan = arrange(divided(11, 1), [wardrobe], anchors, Options { seed: each(0..100) })
  expect plan.placements().size == 3
  expect plan.placements().all(it => {
    Rect { x, y, width, depth } = it.area
    x > 4 or x + width <= 2 or y > 3 or y + depth <= 2
  })
}

test "the floor behind a door stays clear, as wide as the door and as deep as a person" {
  room = divided(11, 1)
  expect refusal_at(room, 2, 2) == blocked and refusal_at(room, 4, 3) == blocked
  expect refusal_at(room, 2, 1) is none and refusal_at(room, 5, 3) is none
}

test "a door leads through a wall that's no thicker than the door is wide" {
  expect refusal_at(divided(11, 3), 2, 0) == blocked
  expect refusal_at(divided(11, 4), 2, 0) is none
}

test "a door leads through to floor that no route reaches" {
  room = divided(16, 1)
  expect refusal_at(room, 2, 2) == blocked and refusal_at(room, 2, 1) is none
}

test "a row behind a door that's only partly floor counts as wall" {
  partitioned = divided(11, 1)
  pillar = Rect { x: 3, y: 3, width: 1, depth: 1 }
  room = Room { ..partitioned, solids: partitioned.solids + [pillar] }
  seed = each(0..10)
  expect refusal_at(room, 2, 1, seed) == blocked
  expect refusal_at(room, 2, 3, seed) is none and refusal_at(room, 2, 0, seed) is none
}

test "doors may overlap each other and a window, which then has no place under it" {
  room = Room {
    width: 12,
    depth: 9,
    doors: [Door { wall: :south, offset: 0, width: 3 }, Door { wall: :south, offset: 1, width: 3 }],
    windows: [Window { wall: :south, offset: 0, width: 4 }],
    walking_width: 2,
  }

  shelf = Object { name: "shelf", width: 2, depth: 1, spot: :under_window }
  plan = arrange(room, [shelf], ["shelf"], Options { seed: each(0..10) })
  expect plan.unmet.map(it => (it.object, it.refusal, it.gave_up))
    == [("shelf", :blocks_door, false)]
}

fn room_with_inner_door(edit rng: Rng) -> Room {
  loop {
    room = valid_room(edit rng, 8)
    if room.doors.any(it => it.inset > 0) { return room }
  }
}

test "around any door in a solid, just the cells that the model says are refused" (seed: Int) {
  set_time_limit(120s)
  var rng = random.new(seed)
  room = room_with_inner_door(edit rng)
  for y in 0..room.depth {
    for x in 0..room.width {
      expect refusal_at(room, x, y) == kept_fault(room, [box], [], Kept { object: "box", x, y })
    }
  }
}
