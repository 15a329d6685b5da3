// Furnishes two cafes that are measured in cells of 5 cm. The second's sizes have no common factor.
// Then it keeps just the tables, which have to get their chairs again.

import furnish { Door, Object, Options, Room }
import ./dining { chair, chairs, dining_table }

// The room is larger by `spare` cells, and the door and the furniture are smaller by as many.
fn is_furnished(spare: Int, seed: Int) -> Bool {
  cafe = Room {
    width: 220 + spare,
    depth: 160 + spare,
    doors: [Door { wall: :south, offset: 100, width: 20 - spare }],
    walking_width: 15,
  }

  catalog = [dining_table(5, [chairs(6)]), chair(5)].map(it => Object {
    ..it,
    width: it.width - spare,
    depth: it.depth - spare,
  })

  plan = furnish.arrange(cafe, catalog, List.filled(8, Text("table")), Options { seed })
  tables = plan.placements().count(it => it.object == "table")
  Console.print("{cafe.width} by {cafe.depth}, seed {seed}: {tables} tables")
  if tables != 8 or plan.placements().size != 8 * 7 { return false }

  kept = plan.keep(List.filled_by(8, index => 7 * index))
  again = furnish.arrange(cafe, catalog, [], Options { seed }, kept)
  kept.size == 8 and again.placements().size == 8 * 7
}

fn main() -> u8 {
  for spare in [0, 1] {
    for seed in 0..5 {
      if not is_furnished(spare, seed) { return 1 }
    }
  }

  0
}
