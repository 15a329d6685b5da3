// Furnishes large rooms with wishes that can't be met, which mustn't take much longer for it.

import furnish { Companion, Door, Object, Options, Plan, Room, Window }
import ./dining { chair, chairs, dining_table }

// `cell` is how many cells make 25 cm.
fn catalog_with(companions: [Companion], cell: Int) -> List<Object> {
  [
    dining_table(cell, companions),
    chair(cell),
    Object { name: "bench", width: 6 * cell, depth: 2 * cell, spot: :under_window },
    Object { name: "plate", width: cell, depth: cell, access: [:front] },
  ]
}

fn timed(room: Room, catalog: [Object], anchors: [Text], options: Options) -> (Plan, Duration) {
  start = Clock.monotonic()
  plan = furnish.arrange(room, catalog, anchors, options)
  time = Clock.monotonic() - start
  Console.print("{plan.placements().size} objects for {anchors.size} anchors took {time}")
  (plan, time)
}

fn count(plan: Plan, name: Str) -> Int { plan.placements().count(it => it.object == name) }

// The hall has no window for the bench.
fn is_hall_quick() -> Bool {
  hall = Room {
    width: 200,
    depth: 200,
    doors: [Door { wall: :south, offset: 97, width: 6 }],
    walking_width: 2,
  }

  catalog = catalog_with([chairs(6)], 1)
  tables = List.filled(100, Text("table"))
  (_, usual) = timed(hall, catalog, tables, Options {})
  (plan, time) = timed(hall, catalog, tables + ["bench"], Options {})
  (count(plan, "table"), count(plan, "chair")) == (100, 600)
    and plan.unmet.map(it => (it.object, it.refusal, it.gave_up)) == [("bench", :no_space, false)]
    and time <= usual * 2
}

// Either bench would fit by itself. All 24 attempts would take four times as long as is allowed.
fn is_one_window_quick() -> Bool {
  hall = Room {
    width: 120,
    depth: 120,
    doors: [Door { wall: :south, offset: 57, width: 6 }],
    windows: [Window { wall: :north, offset: 57, width: 6 }],
    walking_width: 2,
  }

  catalog = catalog_with([chairs(6)], 1)
  anchors = List.filled(36, Text("table")) + ["bench"]
  (_, usual) = timed(hall, catalog, anchors, Options {})
  (plan, time) = timed(hall, catalog, anchors + ["bench"], Options {})
  (count(plan, "table"), count(plan, "bench")) == (36, 1) and time <= usual * 6
}

// The chairs keep a person from some of the plates. It may take a fifth as long as all 24 attempts.
fn is_restaurant_quick() -> Bool {
  restaurant = Room {
    width: 400,
    depth: 300,
    doors: [Door { wall: :south, offset: 100, width: 30 }],
    walking_width: 15,
  }

  catalog = catalog_with([chairs(6), Companion { object: "plate", relation: :on_top, count: 6 }], 5)
  tables = List.filled(25, Text("table"))
  (_, once) = timed(restaurant, catalog, tables, Options { attempts: 1 })
  (plan, time) = timed(restaurant, catalog, tables, Options {})
  (count(plan, "table"), count(plan, "chair")) == (25, 150)
    and count(plan, "plate") >= 70
    and count(plan, "plate") + plan.unmet.sum(it => it.count) == 150
    and time <= once * 24 / 5
}

fn main() -> u8 {
  if [is_hall_quick(), is_one_window_quick(), is_restaurant_quick()].all(it => it) { 0 } else { 1 }
}
