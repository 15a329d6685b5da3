// A wish that no arrangement could meet causes no more attempts.

import furnish { Companion, Door, Object, Options, Relation, Room, Spot, arrange }
import random { Rng }
import ./draws { pick }

// It has no window.
const room = Room {
  width: 24,
  depth: 22,
  doors: [Door { wall: :south, offset: 0, width: 3 }],
  walking_width: 2,
}

const on_the_floor: List<Relation> = [:beside, :facing, :around]

// A wish that the table in `catalog_with` can't meet, wherever it is.
fn hopeless_wish(edit rng: Rng) -> Companion {
  relation = pick(edit rng, Relation.all)
  match rng.below(3) {
    0 => Companion { object: "bench", relation: pick(edit rng, on_the_floor) }
    1 => Companion { object: "stage", relation }
    else => Companion { object: "stool", relation, count: rng.between(11, 30) }
  }
}

fn catalog_with(wish: Companion, edit rng: Rng) -> List<Object> {
  [
    Object { name: "table", width: 6, depth: 4, spot: :in_the_open, companions: [wish] },
    Object { name: "stool", width: 2, depth: 2 },
    Object { name: "bench", width: 4, depth: 2, spot: :under_window },
    Object { name: "stage", width: rng.between(25, 30), depth: 2, spot: pick(edit rng, Spot.all) },
  ]
}

// It would run out of time if it made all of its attempts.
test "attempts end at once when all that's unmet is hopeless" (seed: Int) {
  set_time_limit(120s)
  var rng = random.new(seed)
  wish = Companion { ..hopeless_wish(edit rng), is_required: rng.chance(0.5) }
  catalog = catalog_with(wish, edit rng)
  var anchors: List<Text> = ["table", pick(edit rng, ["bench", "stage"])]
  rng.shuffle(edit anchors)

  once = arrange(room, catalog, anchors, Options { seed, attempts: 1, effort: 100 })
  plan = arrange(room, catalog, anchors, Options { seed, attempts: 1 << 40, effort: 100 })
  expect plan.placements() == once.placements() and plan.unmet == once.unmet
  expect plan.unmet.size == 2
}
