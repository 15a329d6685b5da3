// Furnishes the largest room that's allowed by default, and then again around 100 kept desks.
// Then it takes those out, one by one.

import furnish { Companion, Door, Kept, Object, Options, Room }
import ./dining { chair }

const hall = Room {
  width: 2_000,
  depth: 2_000,
  doors: [Door { wall: :south, offset: 0, width: 40 }],
  walking_width: 12,
}

const stage = Object {
  name: "stage",
  width: 200,
  depth: 100,
  access: [:front],
  spot: :against_wall,
}

const desk = Object {
  name: "desk",
  width: 24,
  depth: 12,
  companions: [Companion { object: "chair", relation: :facing, is_required: true }],
}

fn main() -> u8 {
  plan = furnish.arrange(hall, [stage], ["stage"])
  Console.print(plan.explain())
  if hall.width * hall.depth != Options {}.max_cells or not plan.unmet.is_empty() { return 1 }

  desks = List.filled_by(100, i => Kept {
    object: "desk",
    x: 500 + 100 * (i % 10),
    y: 500 + 100 * (i / 10),
  })

  again = furnish.arrange(hall, [stage, desk, chair(5)], [], kept: plan.keep_all() + desks)
  if again.placements().size != 201 { return 1 }

  var barer = again
  for _ in desks { barer = barer.take_out(1) }
  if barer.keep_all() == plan.keep_all() { 0 } else { 1 }
}
