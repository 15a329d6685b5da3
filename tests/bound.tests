// A group with a member that's bound to a spot is found in a roomy room. test/benches.stet has
// the same rooms in cells of 5 cm.

import furnish {
  Companion, Direction, Door, Object, Options, Relation, Room, Spot, Window, arrange,
}
import random { Rng }
import ./draws { pick }

fn room_with_window(width: Int, depth: Int) -> Room {
  Room {
    width,
    depth,
    doors: [Door { wall: :south, offset: 1, width: 3 }],
    windows: [Window { wall: :east, offset: 3, width: 6 }],
    walking_width: 2,
  }
}

test "a table is found with its chairs and its window bench, in either order" {
  set_time_limit(120s)
  chairs = Companion { object: "chair", relation: :around, count: 4, is_required: true }
  bench = Companion { object: "bench", relation: :around, is_required: true }
  catalog = [
    Object {
      name: "table",
      width: 6,
      depth: 4,
      companions: each([chairs, bench], [bench, chairs]),
    },
    Object { name: "chair", width: 2, depth: 2, access: [:back] },
    Object { name: "bench", width: 6, depth: 2, spot: :under_window },
  ]

  room = each(room_with_window(30, 20), room_with_window(40, 30))
  expect arrange(room, catalog, ["table"], Options { seed: each(0..20) }).placements().size == 6
}

fn any_bond(edit rng: Rng, object: Str, relations: [Relation], cell: Int) -> Companion {
  Companion {
    object,
    relation: pick(edit rng, relations),
    is_required: true,
    gap: cell * pick(edit rng, [0, 0, 1]),
    slack: cell * pick(edit rng, [0, 0, 1]),
  }
}

// A table that requires a bench, directly or through a stand, and up to three seats. It always
// fits: wherever the bench is, the table's far side and one of its ends are free. `cell` is how
// many cells make 25 cm.
fn any_group(edit rng: Rng, cell: Int) -> List<Object> {
  seats = Companion {
    object: "seat",
    relation: :around,
    count: rng.between(1, 3),
    is_required: true,
  }

  var companions = [
    seats,
    any_bond(edit rng, pick(edit rng, ["bench", "stand"]), [:around, :facing, :beside], cell),
  ]
  rng.shuffle(edit companions)
  [
    Object {
      name: "table",
      width: rng.between(4 * cell, 6 * cell),
      depth: rng.between(4 * cell, 5 * cell),
      companions,
    },
    Object {
      name: "seat",
      width: 2 * cell,
      depth: 2 * cell,
      access: if rng.chance(0.5) { [:back] } else { [] },
    },
    Object {
      name: "stand",
      width: 3 * cell,
      depth: 3 * cell,
      // It may be turned toward the table, so it can't face the bench.
      companions: [any_bond(edit rng, "bench", [:around, :beside], cell)],
    },
    Object {
      name: "bench",
      width: rng.between(3 * cell, 6 * cell),
      depth: 2 * cell,
      spot: pick(edit rng, [Spot.under_window, :under_window, :in_corner, :against_wall]),
    },
  ]
}

test "a group with a bound member is found at the first attempt, and again when kept" (seed: Int) {
  set_time_limit(120s)
  var rng = random.new(seed)
  cell = rng.between(1, 2)
  room = Room {
    width: cell * rng.between(26, 32),
    depth: cell * rng.between(26, 32),
    doors: [Door { wall: :south, offset: cell, width: 3 * cell }],
    windows: [
      Window {
        wall: pick(edit rng, [Direction.north, :east, :west]),
        offset: 2 * cell,
        width: 6 * cell,
      },
    ],
    walking_width: 2 * cell,
  }

  catalog = any_group(edit rng, cell)
  options = Options { seed, attempts: 1, effort: 400 }
  plan = arrange(room, catalog, ["table"], options)
  expect plan.unmet.is_empty()
  expect arrange(room, catalog, [], options, plan.keep([0])).unmet.is_empty()
}
