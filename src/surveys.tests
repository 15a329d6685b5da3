import furnish { Door, Options, Relation, Room, arrange }
import random
import /tests/draws { pick, random_case }

test "a survey of the empty room allows every placement of any plan" (seed: Int) {
  set_time_limit(120s)
  case = random_case(seed, 12, 200)
  empty = Layout(case.room, case.catalog)
  catalog = Catalog(case.catalog)
  survey = Survey(empty, catalog, case.catalog.map(it => it.name))
  for it in case.plan.placements() {
    if it.surface is not none { continue }
    position = Position { area: it.area, facing: it.facing }
    expect survey.allows(empty, catalog.get(it.object), position)
  }
}

test "no host of any plan has more companions than are said to fit" (seed: Int) {
  set_time_limit(120s)
  var rng = random.new(seed)
  for _ in 0..10 {
    guest = Object { name: "guest", width: rng.between(1, 4), depth: rng.between(1, 4) }
    wish = Companion {
      object: "guest",
      relation: pick(edit rng, Relation.all),
      count: 99,
      gap: rng.below(2),
      slack: rng.below(3),
    }

    host = Object {
      name: "host",
      width: rng.between(1, 6),
      depth: rng.between(1, 6),
      companions: [wish],
    }

    door = Door { wall: :south, offset: 0, width: 1 }
    room = Room { width: 16, depth: 16, doors: [door], walking_width: 1 }
    plan = arrange(room, [host, guest], ["host"], Options { seed, attempts: 1 })
    expect plan.placements().size - 1 <= relations.most_that_fit(host, guest, wish)
  }
}
