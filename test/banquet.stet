// Furnishes a hall that's far larger than a room, and asks for more than it can hold. Then it
// takes a table out, and keeps just the tables, which have to get their chairs and candles again.

import furnish { Companion, Door, Object, Options, Room }
import ./dining { chair, chairs, dining_table }

const catalog: List<Object> = [
  dining_table(1, [chairs(6), Companion { object: "candle", relation: :on_top, count: 2 }]),
  chair(1),
  Object { name: "candle", width: 1, depth: 1 },
]

const hall = Room {
  width: 100,
  depth: 100,
  doors: [Door { wall: :south, offset: 47, width: 6 }],
  walking_width: 2,
}

fn main() -> u8 {
  plan = furnish.arrange(hall, catalog, List.filled(120, Text("table")), Options { attempts: 1 })
  tables = plan.placements().count(it => it.object == "table")
  missing = plan.unmet.sum(it => it.count)
  Console.print("{tables} tables, {plan.placements().size} objects and {missing} missing")
  if tables < 70 or tables + missing != 120 or plan.placements().size != 9 * tables { return 1 }

  // The search may give up, but it can't say that no table fits where one just stood.
  barer = plan.take_out(0)
  if barer.placements().size != 9 * (tables - 1) { return 1 }
  if barer.unmet.map(it => (it.count, it.fits_now or it.gave_up)) != [(missing, true)] { return 1 }

  kept = plan.keep_all().filter(it => it.object == "table")
  again = furnish.arrange(hall, catalog, [], Options {}, kept)
  if again.placements().size == 9 * tables { 0 } else { 1 }
}
