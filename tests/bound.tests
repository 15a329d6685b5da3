// A group with a member that's bound to a spot is found in a roomy room. test/benches.stet has
// the same rooms in cells of 5 cm.

import furnish { Companion, Door, Object, Options, Room, Window, arrange }

fn room_with_window(width: Int, depth: Int) -> Room {
  Room {
    width,
    depth,
    doors: [Door { wall: :south, offset: 1, width: 3 }],
    windows: [Window { wall: :east, offset: 3, width: 6 }],
    walking_width: 2,
  }
}

test "a table is found with its chairs and its window bench, in either order" {
  set_time_limit(120s)
  chairs = Companion { object: "chair", relation: :around, count: 4, is_required: true }
  bench = Companion { object: "bench", relation: :around, is_required: true }
  catalog = [
    Object {
      name: "table",
      width: 6,
      depth: 4,
      companions: each([chairs, bench], [bench, chairs]),
    },
    Object { name: "chair", width: 2, depth: 2, access: [:back] },
    Object { name: "bench", width: 6, depth: 2, spot: :under_window },
  ]

  room = each(room_with_window(30, 20), room_with_window(40, 30))
  expect arrange(room, catalog, ["table"], Options { seed: each(0..20) }).placements().size == 6
}
