// Asking for plenty of an optional companion means "as many as fit".

import furnish { Companion, Door, Object, Options, Room, arrange }

// `cell` is how many cells make 25 cm.
fn empty_room(width: Int, depth: Int, cell: Int) -> Room {
  Room {
    width: cell * width,
    depth: cell * depth,
    doors: [Door { wall: :south, offset: 0, width: 3 * cell }],
    walking_width: 2 * cell,
  }
}

// How many of the host's one wish are placed. The rest have to be unmet.
fn count_placed(room: Room, host: Object, guest: Object, options: Options) -> Int {
  plan = arrange(room, [host, guest], [host.name], options)
  placed = plan.placements().size - 1
  expect placed + plan.unmet.sum(it => it.count) == host.companions[0].count
  placed
}

test "a table gets the ten chairs that fit, however many it asks for" {
  set_time_limit(120s)
  cell = each(1, 5)
  dining_table = Object {
    name: "table",
    width: 6 * cell,
    depth: 4 * cell,
    spot: :in_the_open,
    companions: [Companion { object: "chair", relation: :around, count: each(10, 11, 12, 20) }],
  }

  chair = Object { name: "chair", width: 2 * cell, depth: 2 * cell, access: [:back] }
  options = Options { seed: each(0..8) }
  expect count_placed(empty_room(20, 20, cell), dining_table, chair, options) == 10
}

test "a shelf gets the twenty boxes that fit, however many it asks for" {
  set_time_limit(120s)
  cell = each(1, 5)
  shelf = Object {
    name: "shelf",
    width: 20 * cell,
    depth: cell,
    spot: :against_wall,
    companions: [Companion { object: "box", relation: :on_top, count: each(20, 21, 30) }],
  }

  box = Object { name: "box", width: cell, depth: cell }
  expect count_placed(empty_room(30, 10, cell), shelf, box, Options { seed: each(0..8) }) == 20
}
