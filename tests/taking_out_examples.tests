// Taking something out of a plan, by example.

import furnish {
  Companion, Kept, NoSuchPlacement, Object, Options, Plan, RequiredByHost, TakenOut, arrange,
}
import ./bedroom { bedroom, bedroom_catalog, hosted, lamps, nightstands }
import ./helpers { names }

fn six_kept(seed: Int) -> Plan {
  arrange(bedroom, bedroom_catalog, [], Options { seed }, [
    Kept { object: "bed", x: 4, y: 0 },
    hosted(0, nightstands, 2, 0),
    hosted(1, lamps, 3, 0),
    hosted(0, nightstands, 8, 0),
    hosted(3, lamps, 9, 0),
    Kept { object: "bookcase", x: 11, y: 4, facing: :west },
  ])
}

fn taken_nightstands(count: Size, host: Size = 0) -> List<TakenOut> {
  [TakenOut { object: "nightstand", count, rule: :companion(host, nightstands) }]
}

test "a nightstand goes with its lamp, and the rest are numbered afresh" (seed: Int) {
  first = six_kept(seed)
  plan = first.take_out(1)
  expect plan.placements().map(it => (it.object, it.area.x, it.area.y, it.is_kept)) == [
    ("bed", 4, 0, true),
    ("nightstand", 8, 0, true),
    ("lamp", 9, 0, true),
    ("bookcase", 11, 4, true),
  ]

  lamp = plan.placements()[2]
  expect lamp.rule == :companion(1, lamps) and lamp.surface == 1
  expect plan.unmet.is_empty() and plan.taken_out == taken_nightstands(1)
  expect plan.draw().lines()[1] == "## . . . .AAAAAAAABBC↓ . .##"
  expect plan.explain() == """
    A  bed by itself, kept at (4, 0), facing south
    B  nightstand beside bed A, kept at (8, 0), facing south
    C  lamp on top of nightstand B, kept at (9, 0), facing south
    D  bookcase by itself, kept at (11, 4), facing west
    Taken out: 1 × nightstand beside bed A

    """

  expect first.placements().size == 6 and first.placements() == six_kept(seed).placements()
  expect first.unmet.is_empty() and first.taken_out.is_empty()
}

test "one thing is taken out after another" (seed: Int) {
  plan = six_kept(seed).take_out(1).take_out(1)
  expect names(plan) == ["bed", "bookcase"] and plan.unmet.is_empty()
  expect plan.taken_out == taken_nightstands(2)

  last = plan.take_out(0)
  expect names(last) == ["bookcase"] and last.unmet.is_empty() and last.taken_out.is_empty()
  expect last.take_out(0).explain() == ""
}

test "taking out a placement that isn't there is an error" (seed: Int) {
  index = each(6, -1, Int.min_value(), Int.max_value())
  expect six_kept(seed).take_out(index) fails NoSuchPlacement { index: index }
}

test "a required companion can't be taken from its host, whether or not it's kept" {
  plan = each(six_kept(0), arrange(bedroom, bedroom_catalog, ["bed"]))
  _ = plan.take_out(4) catch RequiredByHost(error) {
    expect error == RequiredByHost { index: 4, object: "lamp", host_index: 3, host: "nightstand" }
    expect "{error}"
      == "placement 4 (lamp) can't be taken out: placement 3 (nightstand) requires it"
    return
  }

  panic("the lamp was taken out")
}

test "the error names a required companion's own host, even one that's required too" {
  bed = Object {
    ..bedroom_catalog[0],
    companions: [Companion { ..nightstands, is_required: true }],
  }

  plan = arrange(bedroom, [bed][..] + bedroom_catalog[1..], ["bed"])
  expect plan.take_out(3) fails RequiredByHost { object: "lamp", host_index: 1, .. }
  expect plan.take_out(1) fails RequiredByHost { object: "nightstand", host_index: 0, .. }
  expect plan.take_out(0).placements().is_empty()
}

test "furnishing again brings back what a host lacks" (seed: Int) {
  plan =
    arrange(bedroom, bedroom_catalog, [], Options { seed }, six_kept(seed).take_out(1).keep_all())
  expect plan.placements().map(it => it.is_kept) == [true, true, true, true, false, false]
  expect plan.unmet.is_empty() and plan.taken_out.is_empty()
}

test "an anchor goes with all that it invited" (seed: Int) {
  first = arrange(bedroom, bedroom_catalog, ["bed", "bookcase"], Options { seed })
  expect first.placements().size == 6
  bookcase = first.placements().first_where(it => it.object == "bookcase") else panic("it's there")

  plan = first.take_out(names(first).find("bed") else panic("it's there"))
  expect plan.placements() == [bookcase] and not bookcase.is_kept
  expect plan.unmet.is_empty()
  expect plan.taken_out == [TakenOut { object: "bed", count: 1, rule: :anchor(:under_window) }]
  expect plan.explain().lines()[1] == "Taken out: 1 × bed under a window"
}

test "a wish that didn't fit is still reported" (seed: Int) {
  stage = Object { name: "stage", width: 20, depth: 20 }
  first = arrange(bedroom, bedroom_catalog + [stage], ["bed", "stage"], Options { seed })
  expect names(first) == ["bed", "nightstand", "lamp", "nightstand", "lamp"]

  plan = first.take_out(each(1, 3))
  expect plan.placements().size == 3 and plan.unmet == first.unmet
  expect plan.unmet.map(it => (it.object, it.refusal, it.gave_up)) == [("stage", :no_space, false)]
  expect plan.taken_out == taken_nightstands(1)
}

test "an unmet wish follows its host to a new position, and goes when that does" {
  crates = Companion { object: "crate", relation: :on_top }
  objects = [
    Object { name: "stool", width: 1, depth: 1, companions: [crates] },
    Object { name: "crate", width: 2, depth: 2 },
  ]

  first = arrange(bedroom, objects, ["crate", "stool"], Options { attempts: 1 })
  expect first.unmet.map(it => it.rule) == [:companion(1, crates)]
  expect first.take_out(0).unmet.map(it => it.rule) == [:companion(0, crates)]
  expect first.take_out(1).unmet.is_empty()
}

test "a wish that was taken out follows its host to a new position, and goes when that does" {
  kept = [
    Kept { object: "bookcase", x: 11, y: 4, facing: :west },
    Kept { object: "bed", x: 4, y: 0 },
  ]
  plan = arrange(bedroom, bedroom_catalog, [], kept: kept).take_out(2)
  expect plan.taken_out == taken_nightstands(1, host: 1)
  expect plan.take_out(0).taken_out == taken_nightstands(1, host: 0)
  expect plan.take_out(1).taken_out.is_empty()
}

test "a wish isn't said not to fit once there's room for it, and nothing is added" (seed: Int) {
  first = arrange(bedroom, bedroom_catalog, ["bed", "piano"], Options { seed })
  expect first.unmet.map(it => (it.object, it.fits_now)) == [("piano", false)]

  plan = first.take_out(0)
  expect plan.placements().is_empty()
  expect plan.unmet.map(it => (it.object, it.gave_up, it.fits_now)) == [("piano", false, true)]
  expect plan.explain() == """
    Unmet: 1 × piano anywhere: there's room for one now
    Taken out: 1 × bed under a window

    """

  expect not first.unmet[0].fits_now
}

test "wishes that compete for the freed space each fit, and keep their counts" {
  cups = Companion { object: "cup", relation: :on_top, count: 4 }
  vases = Companion { object: "vase", relation: :on_top }
  objects = [
    Object { name: "tray", width: 2, depth: 1, companions: [cups, vases] },
    Object { name: "cup", width: 1, depth: 1 },
    Object { name: "vase", width: 1, depth: 1 },
  ]

  var plan = arrange(bedroom, objects, ["tray"])
  for count in 1..=2 {
    plan = plan.take_out(1)
    expect plan.unmet.map(it => (it.object, it.count, it.fits_now))
      == [("cup", 2, true), ("vase", 1, true)]
    expect plan.taken_out == [TakenOut { object: "cup", count, rule: :companion(0, cups) }]
  }
}

test "a wish that still doesn't fit isn't put down to what's gone" {
  wardrobe = Object { name: "wardrobe", width: 4, depth: 1, spot: :under_window, is_tall: true }
  first = arrange(bedroom, bedroom_catalog + [wardrobe], ["wardrobe"], kept: six_kept(0).keep_all())
  expect first.unmet.map(it => it.refusal) == [:overlaps]
  expect first.take_out(0).unmet.map(it => (it.refusal, it.gave_up, it.fits_now))
    == [(:blocks_window, false, false)]
}

test "taking something out searches again with the effort that the plan was made with" {
  cups = Companion { object: "cup", relation: :on_top, count: 3, is_required: true }
  objects = bedroom_catalog + [
    Object { name: "tray", width: 2, depth: 1, spot: :under_window, companions: [cups] },
    Object { name: "cup", width: 1, depth: 1 },
  ]

  (effort, gave_up) = each((0, true), (2_000, false))
  plan = arrange(bedroom, objects, ["tray"], Options { effort }, six_kept(0).keep_all()).take_out(0)
  expect plan.unmet.map(it => (it.misfit, it.gave_up, it.fits_now)) == [("cup", gave_up, false)]
}
