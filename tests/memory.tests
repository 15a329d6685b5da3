// Memory grows with a room's cells, whatever its shape, and whatever the catalog's sizes and gaps.

import furnish { Companion, Object, Options, Relation, Room, Spot, arrange }
import random { Rng }
import tasks
import ./draws { pick }
import ./helpers { empty_room }

const huge = 1_000_000_000

// How many objects are placed. The test fails if that takes much more than README.md says.
fn count_placed(room: Room, catalog: [Object]) -> Int {
  limits = tasks.Limits { memory: 1_000_000 + 2_000 * room.width * room.depth }
  tasks.isolated(limits, () => {
    arrange(room, catalog, [catalog[0].name], Options { attempts: 1 }).placements().size
  })
}

test "a companion at any distance from a long counter takes little memory" {
  wish = Companion { object: "stool", relation: :around, slack: huge }
  catalog = [
    Object { name: "counter", width: 1_000, depth: 1, companions: [wish] },
    Object { name: "stool", width: 1, depth: 1 },
  ]

  expect count_placed(empty_room(2_000, 4, walking_width: 1, door_width: 1), catalog) == 2
}

// A length that's tiny, near one of the room's, or huge.
fn any_length(edit rng: Rng, room: Room) -> Int {
  side = pick(edit rng, [room.width, room.depth])
  pick(edit rng, [1, 1, 2, side.ceil_div(2), side, huge])
}

fn any_object(edit rng: Rng, room: Room, name: Str) -> Object {
  Object { name, width: any_length(edit rng, room), depth: any_length(edit rng, room) }
}

test "no shape of room, and no size or gap, takes more memory for each cell" (seed: Int) {
  set_time_limit(120s)
  var rng = random.new(seed)
  for _ in 0..20 {
    width = pick(edit rng, [2, 4, 40, 400, 800])
    room = empty_room(width, 1_600 / width, walking_width: 1, door_width: 1)
    wish = Companion {
      object: "guest",
      relation: pick(edit rng, Relation.all),
      gap: pick(edit rng, [0, any_length(edit rng, room) - 1]),
      slack: pick(edit rng, [huge, any_length(edit rng, room)]),
    }

    host = Object {
      ..any_object(edit rng, room, "host"),
      spot: pick(edit rng, Spot.all),
      companions: [wish],
    }

    expect count_placed(room, [host, any_object(edit rng, room, "guest")]) <= 2
  }
}

test "trying other orders on a top as large as the room takes little memory" {
  wish = Companion { object: "crate", relation: :on_top, count: each(2, 1_000) }
  catalog = [
    Object { name: "stage", width: 40, depth: 39, companions: [wish] },
    Object { name: "crate", width: 3, depth: 3 },
  ]

  expect count_placed(empty_room(40, 40, walking_width: 1, door_width: 1), catalog)
    == 1 + min(wish.count, 13 * 13)
}
