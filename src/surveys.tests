import /tests/draws { random_case }

test "a survey of the empty room allows every placement of any plan" (seed: Int) {
  set_time_limit(120s)
  case = random_case(seed, 12, 200)
  empty = Layout(case.room, case.catalog)
  catalog = Catalog(case.catalog)
  survey = Survey(empty, catalog, case.catalog.map(it => it.name))
  for it in case.plan.placements() {
    if it.surface is not none { continue }
    position = Position { area: it.area, facing: it.facing }
    expect survey.allows(empty, catalog.get(it.object), position)
  }
}
