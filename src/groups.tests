import ./geometry { Rect }

const lamps = Companion { object: "lamp", relation: :on_top, count: 2, is_required: true }

fn placed(object: Str, rule: Rule) -> Placement {
  area = Rect { x: 0, y: 0, width: 1, depth: 1 }
  Placement { object, area, facing: :south, surface: none, access: [], clearance: 0, rule }
}

test "the last check notices a missing member, and one whose host is missing" {
  catalog = Catalog([
    Object { name: "desk", width: 2, depth: 1, companions: [lamps] },
    Object { name: "lamp", width: 1, depth: 1 },
  ])

  desk = placed("desk", :anchor(:anywhere))
  lamp = placed("lamp", :companion(0, lamps))
  expect are_whole(catalog, []) and are_whole(catalog, [desk, lamp, lamp])
  expect not are_whole(catalog, [desk, lamp])
  expect not are_whole(catalog, [desk, desk, lamp, lamp, lamp, lamp])
  expect not are_whole(catalog, [lamp, lamp])
}
