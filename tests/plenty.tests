// Asking for plenty of an optional companion means "as many as fit".

import furnish { Companion, Host, Kept, Object, Options, Relation, Room, Side, Spot, arrange }
import random
import ./draws { pick }
import ./helpers { dining_set, empty_room, names }

// How many of the host's one wish are placed. The rest have to be unmet.
fn count_placed(room: Room, host: Object, guest: Object, options: Options) -> Int {
  plan = arrange(room, [host, guest], [host.name], options)
  placed = plan.placements().size - 1
  expect placed + plan.unmet.sum(it => it.count) == host.companions[0].count
  placed
}

test "a table gets the ten chairs that fit, however many it asks for" {
  set_time_limit(120s)
  cell = each(1, 5)  // How many cells make 25 cm
  catalog = dining_set(6 * cell, 4 * cell, 2 * cell, each(10, 11, 12, 20), is_required: false)
  room = empty_room(20 * cell, 20 * cell, 2 * cell, 3 * cell)
  options = Options { seed: each(0..8) }
  expect count_placed(room, catalog[0], catalog[1], options) == 10
}

test "a table fills the places that its kept chair leaves" {
  catalog = dining_set(6, 4, 2, 20, is_required: false)
  host = Host { index: 0, wish: catalog[0].companions[0] }
  kept = [
    Kept { object: "table", x: 7, y: 8 },
    Kept { object: "chair", x: 8, y: 12, facing: :north, host },
  ]

  plan = arrange(empty_room(20, 20), catalog, [], Options { seed: each(0..10) }, kept)
  expect plan.placements().count(it => it.object == "chair") == 9
  expect plan.keep_all()[..2] == kept
  expect plan.unmet.map(it => (it.object, it.count, it.refusal)) == [("chair", 11, :overlaps)]
}

test "chairs that never fitted and chairs that were taken out are reported apart" {
  catalog = dining_set(6, 4, 2, 12, is_required: false)
  full = arrange(empty_room(20, 20), catalog, ["table"], Options { seed: each(0..10) })
  expect full.placements().size == 1 + 10

  plan = full.take_out(1).take_out(1)
  expect names(plan) == [Text("table")] + List.filled(8, Text("chair"))
  expect plan.unmet.map(it => (it.object, it.count, it.fits_now)) == [("chair", 2, true)]
  expect plan.taken_out.map(it => (it.object, it.count)) == [("chair", 2)]
}

test "a shelf that lists a wish twice gets all that fit, and reports the rest once" {
  boxes = Companion { object: "box", relation: :on_top, count: 3 }
  catalog = [
    Object { name: "shelf", width: 5, depth: 1, spot: :against_wall, companions: [boxes, boxes] },
    Object { name: "box", width: 1, depth: 1 },
  ]

  plan = arrange(empty_room(20, 20), catalog, ["shelf"], Options { seed: each(0..10) })
  expect plan.placements().count(it => it.object == "box") == 5
  expect plan.unmet.map(it => (it.object, it.count, it.refusal)) == [("box", 1, :overlaps)]
}

test "a shelf gets the twenty boxes that fit, however many it asks for" {
  set_time_limit(120s)
  cell = each(1, 5)  // How many cells make 25 cm
  shelf = Object {
    name: "shelf",
    width: 20 * cell,
    depth: cell,
    spot: :against_wall,
    companions: [Companion { object: "box", relation: :on_top, count: each(20, 21, 30) }],
  }

  box = Object { name: "box", width: cell, depth: cell }
  room = empty_room(30 * cell, 10 * cell, 2 * cell, 3 * cell)
  expect count_placed(room, shelf, box, Options { seed: each(0..8) }) == 20
}

test "a host that's alone with one wish never gets fewer by asking for more" (seed: Int) {
  set_time_limit(120s)
  var rng = random.new(seed)
  guest = Object {
    name: "guest",
    width: rng.between(2, 4),
    depth: rng.between(2, 4),
    access: if rng.chance(0.5) { [pick(edit rng, Side.all)] } else { [] },
    clearance: pick(edit rng, [0, 0, 1]),
  }

  wish = Companion {
    object: "guest",
    relation: pick(edit rng, Relation.all),
    gap: pick(edit rng, [0, 0, 1]),
    slack: pick(edit rng, [0, 0, 2]),
  }

  host = Object {
    name: "host",
    width: rng.between(4, 10),
    depth: rng.between(2, 7),
    spot: pick(edit rng, [Spot.in_the_open, :against_wall, :in_corner]),
  }

  options = Options { seed, attempts: rng.between(1, 2) }
  placed = [1, 2, 3, 4, 5, 6, 8, 10, 13, 20, 1 << 56].map(count => {
    asking = Object { ..host, companions: [Companion { ..wish, count }] }
    count_placed(empty_room(22, 20), asking, guest, options)
  })

  expect placed.is_sorted()
}

test "a host whose companions require their own never gets fewer by asking for more" {
  set_time_limit(120s)
  cup = Companion { object: "cup", relation: :beside, is_required: true }
  options = Options { seed: 332, attempts: 1 }
  placed = List.filled_by(15, count => {
    plates = Companion { object: "plate", relation: :on_top, count }
    catalog = [
      Object { name: "table", width: 14, depth: 10, spot: :in_corner, companions: [plates] },
      Object { name: "plate", width: 4, depth: 3, companions: [cup] },
      Object { name: "cup", width: 2, depth: 2 },
    ]

    arrange(empty_room(52, 44, walking_width: 4, door_width: 6), catalog, ["table"], options)
      .placements().size
  })

  expect placed.is_sorted()
}
