// Furnishes the largest room that's allowed by default.

import furnish { Door, Object, Options, Room }

const hall = Room {
  width: 2_000,
  depth: 2_000,
  doors: [Door { wall: :south, offset: 0, width: 40 }],
  walking_width: 12,
}

const stage = Object {
  name: "stage",
  width: 200,
  depth: 100,
  access: [:front],
  spot: :against_wall,
}

fn main() -> u8 {
  plan = furnish.arrange(hall, [stage], ["stage"])
  Console.print(plan.explain())
  if hall.width * hall.depth == Options {}.max_cells and plan.unmet.is_empty() { 0 } else { 1 }
}
