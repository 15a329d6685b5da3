import furnish { CatalogError, Door, Object, Options, Room, RoomError, Unmet, arrange }

const room = Room {
  width: 8,
  depth: 6,
  doors: [Door { wall: :south, offset: 0, width: 2 }],
  walking_width: 2,
}

const catalog: List<Object> = [
  Object { name: "shelf", width: 2, depth: 1, access: [:front], spot: :against_wall },
  Object { name: "desk", width: 3, depth: 2, spot: :under_window },
  Object { name: "stage", width: 6, depth: 6, access: [:left, :right] },
]

test "anchors are placed in order, each with its rule" {
  plan = arrange(room, catalog, ["shelf", "shelf"])
  expect plan.placements().map(it => it.rule) == [:anchor(:against_wall), :anchor(:against_wall)]
  expect plan.unmet.is_empty()
}

test "an anchor that doesn't fit is reported, and the rest are still placed" {
  plan = arrange(room, catalog, ["desk", "stage", "shelf"])
  expect plan.placements().map(it => it.object) == ["shelf"]
  expect plan.unmet.map(it => (it.object, it.count, it.rule, it.refusal)) == [
    ("desk", 1, :anchor(:under_window), :no_space),
    ("stage", 1, :anchor(:anywhere), :cuts_walkway),
  ]

  expect plan.unmet.all(it => it.misfit == it.object and not it.gave_up)
}

test "a seed repeats its plan, and other seeds give others" {
  areas = List.filled_by(
    8,
    seed => arrange(room, catalog, ["shelf"], Options { seed }).placements()[0].area,
  )
  expect arrange(room, catalog, ["shelf"], Options { seed: 5 }).placements()[0].area == areas[5]
  expect areas.any(area => area != areas[0])
}

test "no anchors leave the room empty" {
  plan = arrange(room, [], [])
  expect plan.placements().is_empty() and plan.unmet.is_empty() and plan.room() == room
}

test "a bad room or an unknown anchor is a failure" {
  expect arrange(room, catalog, ["piano"]) fails CatalogError.unknown("piano")
  expect arrange(Room { ..room, doors: [] }, catalog, []) fails RoomError.no_entrance
}

test "an anchor that's missing several times is reported once, with a count" {
  plan = arrange(room, catalog, ["desk", "shelf", "desk", "desk"])
  expect plan.unmet.map(it => (it.object, it.count)) == [("desk", 3)]
}
