// Memory grows with a room's cells, whatever its shape, and whatever the catalog's sizes and gaps.

import furnish { Companion, Door, Object, Options, Room, arrange }
import tasks

const huge = 1_000_000_000

fn empty_room(width: Int, depth: Int) -> Room {
  Room { width, depth, doors: [Door { wall: :south, offset: 0, width: 1 }], walking_width: 1 }
}

// How many objects are placed. The test fails if that takes much more than README.md says.
fn count_placed(room: Room, catalog: [Object]) -> Int {
  limits = tasks.Limits { memory: 1_000_000 + 2_000 * room.width * room.depth }
  tasks.isolated(limits, () => {
    arrange(room, catalog, [catalog[0].name], Options { attempts: 1 }).placements().size
  })
}

test "a companion at any distance from a long counter takes little memory" {
  wish = Companion { object: "stool", relation: :around, slack: huge }
  catalog = [
    Object { name: "counter", width: 1_000, depth: 1, companions: [wish] },
    Object { name: "stool", width: 1, depth: 1 },
  ]

  expect count_placed(empty_room(2_000, 4), catalog) == 2
}
