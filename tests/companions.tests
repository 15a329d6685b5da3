import furnish { Companion, Door, Kept, Object, Plan, Rect, Room, Unmet, Window, arrange }
import ./helpers { empty_room }

// The only spot under the window is (4, 0), so a host's position is known.
const room = Room {
  width: 14,
  depth: 12,
  doors: [Door { wall: :south, offset: 0, width: 2 }],
  windows: [Window { wall: :north, offset: 4, width: 6 }],
  walking_width: 2,
}

const bed = Object { name: "bed", width: 6, depth: 4, spot: :under_window }
const stool = Object { name: "stool", width: 2, depth: 1 }
const lamp = Object { name: "lamp", width: 1, depth: 1 }

fn grown(companion: Companion, catalog: [Object] = [stool], within: Room = room) -> Plan {
  arrange(within, catalog + [Object { ..bed, companions: [companion] }], ["bed"])
}

fn corners(plan: Plan) -> List<(Int, Int)> {
  plan.placements()[1..].map(it => (it.area.x, it.area.y)).sorted()
}

test "companions beside a host line up with its back, and face as it does" {
  wish = Companion { object: "stool", relation: :beside, count: 2 }
  plan = grown(wish)
  expect corners(plan) == [(2, 0), (10, 0)]
  expect plan.placements()[1..].all(it => it.facing is :south and it.rule == :companion(0, wish))
}

test "a facing companion is centered across its gap, and turned toward the host" {
  plan = grown(Companion { object: "stool", relation: :facing, gap: 2, slack: 3 })
  expect corners(plan) == [(6, 6)] and plan.placements()[1].facing is :north
}

test "a companion uses its slack to get to its own kind of spot" {
  television = Object { name: "television", width: 4, depth: 1, spot: :against_wall }
  wish = Companion { object: "television", relation: :facing, slack: 1_000_000_000 }
  expect corners(grown(wish, [television])) == [(5, 11)]
  expect corners(grown(Companion { ..wish, slack: 6 }, [television])) == []

  partition = Rect { x: 4, y: 7, width: 6, depth: 1 }
  expect corners(grown(wish, [television], Room { ..room, solids: [partition] })) == [(5, 6)]

  // It can't have its back to a pillar this narrow, and can't be seen past it.
  pillar = Rect { x: 6, y: 7, width: 2, depth: 1 }
  expect corners(grown(wish, [television], Room { ..room, solids: [pillar] })) == []
}

test "six companions around a long table take two for each long side" {
  chairs = Companion { object: "lamp", relation: :around, count: 6 }
  long_table = Object {
    name: "table",
    width: 6,
    depth: 3,
    spot: :in_the_open,
    companions: [chairs],
  }

  placements = arrange(room, [long_table, lamp], ["table"]).placements()
  front = placements[0].facing
  expect placements.size == 7
  expect placements[1..].count(it => it.facing == front) == 2
  expect placements.count(it => Int(it.facing) % 2 != Int(front) % 2) == 2
}

test "companions attract their own, and one beside another shares its surface" {
  book = Object { name: "book", width: 1, depth: 1 }
  reading_lamp = Object { ..lamp, companions: [Companion { object: "book", relation: :beside }] }
  stand = Object { ..stool, companions: [Companion { object: "lamp", relation: :on_top }] }
  plan = grown(Companion { object: "stool", relation: :beside }, [stand, reading_lamp, book])
  expect plan.placements().map(it => (it.object, it.surface))
    == [("bed", none), ("stool", none), ("lamp", some(1)), ("book", some(1))]
}

test "as many as fit are placed, and the rest are counted" {
  wish = Companion { object: "lamp", relation: :on_top, count: 1 << 56 }
  plan = grown(wish, [lamp])
  expect plan.placements().size == 25
  expect plan.unmet.map(it => (it.object, it.count, it.rule, it.refusal))
    == [("lamp", (1 << 56) - 24, :companion(0, wish), :overlaps)]
}

test "an object that invites itself grows until there's no space" {
  row = Object { ..stool, companions: [Companion { object: "stool", relation: :beside }] }
  plan = grown(Companion { object: "stool", relation: :beside, count: 2 }, [row])
  expect corners(plan) == [(0, 0), (2, 0), (10, 0), (12, 0)]
}

test "a bed and a nightstand that invite each other fill a wall" {
  catalog = [
    Object {
      name: "bed",
      width: 4,
      depth: 6,
      spot: :against_wall,
      companions: [Companion { object: "nightstand", relation: :beside }],
    },
    Object {
      name: "nightstand",
      width: 2,
      depth: 2,
      spot: :against_wall,
      companions: [Companion { object: "bed", relation: :beside }],
    },
  ]

  plan = arrange(empty_room(24, 12), catalog, [], kept: [Kept { object: "bed", x: 0, y: 0 }])
  expect plan.placements().map(it => (it.area.x, it.area.y))
    == [0, 4, 6, 10, 12, 16, 18, 22].map(x => (x, 0))
}
