// Measuring a room in smaller cells doesn't cost its furniture. test/cafes.stet has larger rooms.

import furnish { Companion, Door, Object, Options, Relation, Room, arrange }

fn needs(object: Str, relation: Relation, count: Size) -> Companion {
  Companion { object, relation, count, is_required: true }
}

fn empty_room(width: Int, depth: Int, walking_width: Int, door_width: Int) -> Room {
  Room { width, depth, doors: [Door { wall: :south, offset: 0, width: door_width }], walking_width }
}

fn dining_set(width: Int, depth: Int, chair_size: Int, chair_count: Size) -> List<Object> {
  chairs = needs("chair", :around, chair_count)
  [
    Object { name: "table", width, depth, spot: :in_the_open, companions: [chairs] },
    Object { name: "chair", width: chair_size, depth: chair_size, access: [:back] },
  ]
}

test "a table that just fits with its chairs is found with cells of 5 cm" {
  options = Options { seed: each(0..5) }
  plan = arrange(empty_room(60, 60, 10, 15), dining_set(30, 20, 10, 6), ["table"], options)
  expect plan.unmet.is_empty() and plan.placements().size == 7
}
