import furnish { Door, Object, Options, Room, Window, arrange }
import ./helpers { empty_room, names }

// Only the north wall is long enough for two shelves, and no other wall takes even one.
const corridor = Room {
  width: 12,
  depth: 4,
  doors: [Door { wall: :south, offset: 5, width: 2, opens_inward: false }],
  windows: [Window { wall: :north, offset: 0, width: 5 }],
  walking_width: 2,
}

const catalog: List<Object> = [
  Object { name: "shelf", width: 6, depth: 1, access: [:front], spot: :against_wall },
  Object { name: "bench", width: 5, depth: 1, spot: :under_window },
  Object { name: "counter", width: 12, depth: 1, spot: :against_wall },
]

test "a later attempt finds what the first one spoiled" {
  anchors: List<Text> = ["shelf", each("shelf", "bench")]
  seed = each(0..5)
  expect names(arrange(corridor, catalog, anchors, Options { seed, attempts: 1 })) == ["shelf"]
  expect names(arrange(corridor, catalog, anchors, Options { seed })).sorted() == anchors.sorted()
}

test "an earlier anchor is never given up for later ones" (seed: Int) {
  plan = arrange(corridor, catalog, ["counter", "shelf", "bench"], Options { seed })
  expect names(plan) == ["counter"] and plan.unmet.size == 2
}

test "an anchor that's hopeless doesn't cost the others their attempts" {
  stage = Object { name: "stage", width: 13, depth: 13 }
  anchors: List<Text> = ["shelf", "bench"]
  wanted = each(anchors + ["stage"], [Text("stage")][..] + anchors)
  plan = arrange(corridor, catalog + [stage], wanted, Options { seed: each(0..5) })
  expect names(plan).sorted() == anchors.sorted()
}

test "of two anchors that compete for one window, the earlier one gets it" {
  room = Room { ..empty_room(20, 20), windows: [Window { wall: :north, offset: 7, width: 6 }] }
  rivals = [
    Object { name: "desk", width: 6, depth: 3, spot: :under_window },
    Object { name: "bench", width: 6, depth: 2, spot: :under_window },
  ]

  plan = arrange(room, rivals, ["desk", "bench"], Options { seed: each(0..10) })
  expect names(plan) == ["desk"]
  expect plan.unmet.map(it => (it.object, it.refusal, it.gave_up)) == [("bench", :overlaps, false)]
}
