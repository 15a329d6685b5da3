// Furnishes two rooms that are measured in cells of 5 cm with a table, whose bench has to stand
// under the window. The bench is listed after the chairs, and then before them.

import furnish { Companion, Door, Object, Options, Room, Window }
import ./dining { chair, chairs, dining_table }

const bench = Companion { object: "bench", relation: :around, is_required: true }

fn is_furnished(width: Int, depth: Int, companions: [Companion], seed: Int) -> Bool {
  room = Room {
    width,
    depth,
    doors: [Door { wall: :south, offset: 5, width: 15 }],
    windows: [Window { wall: :east, offset: 15, width: 30 }],
    walking_width: 10,
  }

  catalog = [
    Object { ..dining_table(5, companions), spot: :anywhere },
    chair(5),
    Object { name: "bench", width: 30, depth: 10, spot: :under_window },
  ]

  furnish.arrange(room, catalog, ["table"], Options { seed }).placements().size == 6
}

fn main() -> u8 {
  for (width, depth) in [(150, 100), (200, 150)] {
    for companions in [[chairs(4), bench], [bench, chairs(4)]] {
      for seed in 0..20 {
        if is_furnished(width, depth, companions, seed) { continue }
        Console.print("{width} by {depth}, {companions[0].object} first, seed {seed}: no table")
        return 1
      }
    }
  }

  0
}
