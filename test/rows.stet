// Keeps 16 tables in rows so tight that their 96 chairs only just fit.

import furnish { CompanionError, Door, Kept, Options, Room }
import ./dining { chair, chairs, dining_table }

// `cell` is how many cells make 25 cm. It fails unless it finds a plan or says that it gave up.
fn is_seated(cell: Int, seed: Int) -> Bool {
  room = Room {
    width: 47 * cell,
    depth: 41 * cell,
    doors: [Door { wall: :south, offset: 0, width: 3 * cell, opens_inward: false }],
    walking_width: 2 * cell,
  }

  catalog = [dining_table(cell, [chairs(6)]), chair(cell)]
  kept = List.filled_by(16, i => Kept {
    object: "table",
    x: cell * (4 + 11 * (i % 4)),
    y: cell * (4 + 9 * (i / 4)),
  })

  plan = furnish.arrange(
    room,
    catalog,
    [],
    Options { seed },
    kept,
  ) catch CompanionError { gave_up: true, .. } {
    return false
  }

  plan.placements().size == 16 + 96
}

fn main() -> u8 {
  var seated = 0, slowest = 0s
  for seed in 0..20 {
    start = Clock.monotonic()
    if is_seated(1, seed) { seated += 1 }
    slowest = max(slowest, Clock.monotonic() - start)
  }

  Console.print("{seated} seeds of 20 got their chairs, and the slowest took {slowest}")
  if seated >= 18 and slowest <= 10s and is_seated(5, 1) { 0 } else { 1 }
}
