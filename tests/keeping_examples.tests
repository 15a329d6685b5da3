// Furnishing around kept objects, by example.

import furnish {
  CatalogError, Companion, CompanionError, Direction, Door, Kept, KeptError, KeptReason,
  NoSuchPlacement, Object, Options, Placement, Plan, Rect, Relation, Room, RoomError, Window,
  arrange,
}
import ./bedroom { bedroom, bedroom_catalog, hosted, lamps, nightstands }

const study = Room {
  width: 5,
  depth: 3,
  doors: [Door { wall: :south, offset: 0, width: 1 }],
  windows: [Window { wall: :north, offset: 3, width: 1 }],
  walking_width: 1,
}

const stools = Companion { object: "stool", relation: :beside, is_required: true }

const study_catalog: List<Object> = [
  Object { name: "desk", width: 1, depth: 1, companions: [stools] },
  Object { name: "stool", width: 1, depth: 1 },
  Object { name: "plant", width: 1, depth: 1, spot: :under_window },
  Object { name: "sink", width: 1, depth: 1, access: [:front] },
]

fn at(object: Str, x: Int, y: Int) -> Kept { Kept { object, x, y } }

fn in_bedroom(kept: [Kept], seed: Int) -> Plan {
  arrange(bedroom, bedroom_catalog, [], Options { seed }, kept)
}

fn count(plan: Plan, name: Str) -> Int { plan.placements().count(it => it.object == name) }

fn expect_last_is_rejected(kept: [Kept], reason: KeptReason, seed: Int = 0) {
  _ = in_bedroom(kept, seed) catch KeptError(error) {
    index = kept.size - 1
    expect error == KeptError { index, object: kept[index].object, reason }
    return
  }

  panic("the list was accepted")
}

test "a kept bed stays out of its spot, and attracts its companions" (seed: Int) {
  plan = in_bedroom([at("bed", 6, 0)], seed)
  bed = plan.placements()[0]
  expect (bed.object, bed.area.x, bed.area.y, bed.facing) == ("bed", 6, 0, :south)
  expect bed.rule == :by_itself
  expect plan.placements().map(it => it.is_kept) == [true, false, false, false, false]
  expect count(plan, "nightstand") == 2 and count(plan, "lamp") == 2 and plan.unmet.is_empty()
}

test "a kept object without a host counts toward no wish" (seed: Int) {
  plan = in_bedroom([at("bed", 6, 0), at("nightstand", 4, 0)], seed)
  expect count(plan, "nightstand") == 3 and count(plan, "lamp") == 3 and plan.unmet.is_empty()
}

test "a kept object with a host counts toward its wish" (seed: Int) {
  plan = in_bedroom([at("bed", 6, 0), hosted(0, nightstands, 4, 0)], seed)
  expect count(plan, "nightstand") == 2 and count(plan, "lamp") == 2 and plan.unmet.is_empty()
  expect plan.explain().lines()[1] == "B  nightstand beside bed A, kept at (4, 0), facing south"
}

test "kept objects count toward the sum of a wish that's listed twice" {
  cups = Companion { object: "cup", relation: :on_top, count: 2, is_required: each(false, true) }
  catalog = [
    Object { name: "tray", width: 5, depth: 1, companions: [cups, cups] },
    Object { name: "cup", width: 1, depth: 1 },
  ]

  kept = [at("tray", 0, 0)] + List.filled_by(5, x => hosted(0, cups, x, 0))
  plan = arrange(study, catalog, [], kept: kept[..each(1..=5)])
  expect count(plan, "cup") == 4 and plan.unmet.is_empty()
  expect arrange(study, catalog, [], kept: kept) fails KeptError {
    index: 5,
    object: "cup",
    reason: :wish_already_met,
  }
}

test "an anchor comes in addition to a kept object of its name" {
  plan = arrange(study, study_catalog, ["plant"], kept: [at("plant", 1, 0)])
  expect plan.explain() == """
    A  plant by itself, kept at (1, 0), facing south
    B  plant under a window, at (3, 0), facing south

    """
}

test "a kept object meets the same refusals as any other" (seed: Int) {
  expect_last_is_rejected([at("bed", 9, 0)], :refused(:no_space), seed)
  expect_last_is_rejected([at("bed", 2, 1)], :refused(:blocks_door), seed)
  expect_last_is_rejected([at("bed", 8, 0)], :refused(:cuts_walkway), seed)
  expect_last_is_rejected([at("bed", 6, 0), at("nightstand", 5, 0)], :refused(:overlaps), seed)
}

test "a host has to be earlier, and to have a wish that's still open" (seed: Int) {
  bed = at("bed", 6, 0)
  expect_last_is_rejected([bed, hosted(each(-1, 1, 2), nightstands, 4, 0)], :host_not_earlier)
  expect_last_is_rejected([bed, hosted(0, lamps, 6, 0)], :no_such_wish)
  expect_last_is_rejected(
    [bed, Kept { ..hosted(0, nightstands, 5, 0), object: "lamp" }],
    :no_such_wish,
  )

  three = [
    hosted(0, nightstands, 4, 0),
    hosted(0, nightstands, 10, 0),
    hosted(0, nightstands, 4, 4),
  ]
  expect_last_is_rejected([bed] + three, :wish_already_met, seed)
}

test "a kept object has to stand as its host's wish says" (seed: Int) {
  bed = at("bed", 6, 0)
  nightstand = hosted(0, nightstands, 4, 0)
  expect_last_is_rejected([bed, hosted(0, nightstands, 0, 0)], :not_as_wished, seed)
  expect_last_is_rejected([bed, Kept { ..nightstand, facing: :west }], :not_as_wished)
  expect_last_is_rejected([bed, nightstand, hosted(1, lamps, 3, 0)], :not_as_wished)
  expect in_bedroom([bed, nightstand, hosted(1, lamps, 4, 1)], seed).placements()[2].surface == 1
}

test "a solid can't stand between a kept object and its host" {
  wish = Companion { ..stools, gap: 1 }
  catalog = [Object { ..study_catalog[0], companions: [wish] }, study_catalog[1]]
  room = Room { ..study, solids: [Rect { x: 1, y: 0, width: 1, depth: 1 }] }
  kept = [at("desk", 0, 0), hosted(0, wish, 2, 0)]
  expect arrange(study, catalog, [], kept: kept).placements().size == 2
  expect arrange(room, catalog, [], kept: kept) fails KeptError { reason: :not_as_wished, .. }
}

test "what's beside its host but off the floor lacks space" {
  expect arrange(study, study_catalog, [], kept: [
    at("desk", 4, 0),
    hosted(0, stools, 5, 0),
  ]) fails KeptError { index: 1, object: "stool", reason: :refused(:no_space) }
}

test "no coordinates of a kept object are too wild" {
  wild = each(Int.min_value(), -1 << 40, 1 << 40, Int.max_value())
  (x, y) = each((wild, 0), (3, wild), (wild, wild))
  facing = each(Direction.all)
  expect_last_is_rejected([Kept { object: "bed", x, y, facing }], :refused(:no_space))
  expect_last_is_rejected([hosted(wild, lamps, x, y)], :host_not_earlier)

  wish = Companion { ..stools, relation: each(Relation.all), slack: 1_000_000_000 }
  catalog = [Object { ..study_catalog[0], companions: [wish] }, study_catalog[1]]
  kept = [at("desk", 3, 0), Kept { ..hosted(0, wish, x, y), facing }]
  expect arrange(study, catalog, [], kept: kept) fails KeptError { reason: :not_as_wished, .. }
}

test "the room and the catalog are checked first, and then the list in its order" {
  kept = [at("lamp", 5, 5), at("harp", 6, 0), at("lamp", 5, 5)]
  expect arrange(
    Room { ..bedroom, doors: [] },
    [],
    ["tuba"],
    kept: kept,
  ) fails RoomError.no_entrance
  expect arrange(bedroom, bedroom_catalog, ["tuba"], kept: kept) fails CatalogError.unknown("tuba")
  expect in_bedroom(kept, 0) fails KeptError { index: 1, object: "harp", reason: :unknown_object }
}

test "a whole plan is kept, and added to" (seed: Int, other_seed: Int) {
  first = arrange(bedroom, bedroom_catalog, ["bed"], Options { seed })
  expect first.placements().size == 5

  options = Options { seed: other_seed }
  second = arrange(bedroom, bedroom_catalog, ["bookcase"], options, first.keep_all())
  expect second.placements()[..5] == first.placements().map(it => {
    Placement {
      ..it,
      is_kept: true,
      rule: if it.rule is :anchor(_) { :by_itself } else { it.rule },
    }
  })

  expect second.placements()[5..].map(it => (it.object, it.is_kept)) == [("bookcase", false)]
}

test "choosing a lamp keeps its nightstand and the bed" (seed: Int) {
  first = arrange(bedroom, bedroom_catalog, ["bed"], Options { seed })
  areas = first.placements().map(it => it.area)
  lamp = each(2, 4)
  kept = first.keep([lamp])
  expect kept == [
    at("bed", areas[0].x, areas[0].y),
    hosted(0, nightstands, areas[lamp - 1].x, areas[lamp - 1].y),
    hosted(1, lamps, areas[lamp].x, areas[lamp].y),
  ]

  expect first.keep([lamp, 0, lamp]) == kept
  second = in_bedroom(kept, seed)
  expect second.placements()[3..].map(it => (it.object, it.rule))
    == [("nightstand", :companion(0, nightstands)), ("lamp", :companion(3, lamps))]
}

test "choosing a placement that isn't there is an error" {
  plan = arrange(bedroom, bedroom_catalog, ["bed"])
  index = each(-1, 5, Int.max_value())
  expect plan.keep([0, index]) fails NoSuchPlacement { index: index }
  expect plan.keep([]).is_empty()
}

test "one kept desk doesn't lose its stool to another's" (seed: Int) {
  options = Options { seed, attempts: each(1, 24) }
  plan = arrange(study, study_catalog, [], options, [at("desk", 2, 0), at("desk", 4, 0)])
  expect plan.placements()[2..]
      .sorted_by(it => it.area.x)
      .map(it => (it.area.x, it.area.y, it.rule))
    == [(1, 0, :companion(0, stools)), (3, 0, :companion(1, stools))]
}

test "three desks can't share two places for stools" (seed: Int) {
  desks = [at("desk", 2, 0), at("desk", 4, 0), at("desk", 0, 0)]
  expect arrange(
    study,
    study_catalog,
    [],
    Options { seed, attempts: each(1, 24) },
    desks,
  ) fails CompanionError { object: "desk", misfit: "stool", refusal: :overlaps, gave_up: false, .. }
}

// Two desks in the north row, with 30 between them in the list that each have two places for a
// stool.
fn office(first: Int, last: Int, options: Options, solids: [Rect] = []) -> Plan {
  others = List.filled_by(30, index => at("desk", 2 + 4 * (index % 5), 2 + 2 * (index / 5)))
  kept = [at("desk", first, 0)] + others + [at("desk", last, 0)]
  arrange(
    Room { ..study, width: 21, depth: 15, windows: [], solids },
    study_catalog,
    [],
    options,
    kept,
  )
}

test "desks that have nothing to do with a dead end don't use up the effort" {
  options = Options { seed: each(0..10), attempts: 1 }
  expect office(2, 0, options).placements().size == 64

  expect office(2, 0, options, [Rect { x: 3, y: 0, width: 1, depth: 1 }]) fails CompanionError {
    index: 0 | 31,
    misfit: "stool",
    refusal: :overlaps,
    gave_up: false,
    ..,
  }

  expect office(9, 0, options, [Rect { x: 1, y: 0, width: 1, depth: 1 }]) fails CompanionError {
    index: 31,
    misfit: "stool",
    refusal: :no_space,
    gave_up: false,
    ..,
  }
}

test "a misfit is put down to the nearest kept object above it" {
  required = Companion { ..nightstands, is_required: true }
  catalog = [
    Object { ..bedroom_catalog[0], companions: [required] },
    bedroom_catalog[1],
    Object { name: "lamp", width: 3, depth: 3 },
    bedroom_catalog[3],
  ]

  kept = [
    at("bookcase", 0, 0),
    at("bed", 6, 0),
    hosted(1, required, 4, 0),
    hosted(1, required, 10, 0),
  ]
  expect arrange(bedroom, catalog, [], kept: kept[..2]) fails CompanionError {
    index: 1,
    object: "bed",
    misfit: "lamp",
    refusal: :no_space,
    gave_up: false,
  }

  expect arrange(bedroom, catalog, [], kept: kept) fails CompanionError {
    index: 2,
    object: "nightstand",
    misfit: "lamp",
    ..,
  }
}

test "a search that runs out of effort says so" {
  cups = Companion { object: "cup", relation: :on_top, count: 5, is_required: true }
  catalog = [
    Object { name: "tray", width: 2, depth: 2, companions: [cups] },
    Object { name: "cup", width: 1, depth: 1 },
  ]

  (effort, gave_up) = each((0, true), (2_000, false))
  expect arrange(study, catalog, [], Options { effort }, [at("tray", 2, 0)]) fails CompanionError {
    index: 0,
    object: "tray",
    misfit: "cup",
    refusal: :overlaps,
    gave_up,
  }
}

test "a kept object's required companion comes before any anchor" (seed: Int) {
  plan = arrange(study, study_catalog, ["plant"], Options { seed }, [at("desk", 4, 0)])
  expect plan.placements().map(it => (it.object, it.area.x, it.area.y))
    == [("desk", 4, 0), ("stool", 3, 0)]
  expect plan.unmet.map(it => (it.object, it.refusal)) == [("plant", :overlaps)]
}

test "a later attempt moves a kept object's companion out of an anchor's way" {
  plan = arrange(study, study_catalog, ["plant"], Options { seed: each(0..20) }, [at("desk", 2, 0)])
  expect plan.placements().map(it => it.area.x) == [2, 1, 3]
}

test "an anchor can't cut off a kept object's access side" (seed: Int) {
  sink = Kept { object: "sink", x: 3, y: 1, facing: :north }
  plan = arrange(study, study_catalog, ["plant"], Options { seed }, [sink])
  expect plan.unmet.map(it => (it.object, it.refusal)) == [("plant", :cuts_walkway)]
}

test "the errors about kept objects are written for people too" {
  expect "{KeptError { index: 2, object: "bed", reason: :refused(:blocks_door) }}"
    == "kept object 2 (bed) can't be added: it would be in a door's swing"

  error = CompanionError {
    index: 1,
    object: "desk",
    misfit: "stool",
    refusal: :overlaps,
    gave_up: false,
  }

  whose = "the companions of kept object 1 (desk)"
  miss = "its required stool doesn't fit, as it would overlap another object"
  expect "{error}" == "there's no way to place {whose}: {miss}"
  expect "{CompanionError { ..error, gave_up: true }}"
    == "the search gave up on {whose}; at best, {miss}"
  expect "{NoSuchPlacement { index: 7 }}" == "the plan has no placement 7"
}
