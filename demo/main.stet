// Furnishes a bedroom and a living room, and prints them. A cell is about 25 cm. An argument, if
// there is one, is the seed.

import furnish { Companion, Door, Object, Options, Rect, Room, Window }

const catalog: List<Object> = [
  Object {
    name: "bed",
    width: 6,
    depth: 8,
    access: [:left, :right],
    spot: :against_wall,
    companions: [
      Companion { object: "nightstand", relation: :beside, count: 2 },
      Companion { object: "chest", relation: :facing },
    ],
  },
  Object {
    name: "nightstand",
    width: 2,
    depth: 2,
    access: [:front],
    spot: :against_wall,
    companions: [Companion { object: "lamp", relation: :on_top, is_required: true }],
  },
  Object {
    name: "wardrobe",
    width: 5,
    depth: 2,
    access: [:front],
    clearance: 3,
    spot: :in_corner,
    is_tall: true,
  },
  Object {
    name: "desk",
    width: 6,
    depth: 3,
    spot: :under_window,
    companions: [
      Companion { object: "chair", relation: :facing, is_required: true },
      Companion { object: "lamp", relation: :on_top },
      Companion { object: "laptop", relation: :on_top },
      Companion { object: "plant", relation: :beside },
    ],
  },
  Object {
    name: "sofa",
    width: 8,
    depth: 3,
    access: [:front],
    spot: :against_wall,
    companions: [
      Companion { object: "television", relation: :facing, is_required: true, gap: 7, slack: 6 },
      Companion { object: "coffee table", relation: :facing, gap: 2 },
      Companion { object: "plant", relation: :beside, count: 2 },
    ],
  },
  Object {
    name: "table",
    width: 6,
    depth: 4,
    spot: :in_the_open,
    companions: [
      Companion { object: "chair", relation: :around, count: 6, is_required: true },
      Companion { object: "candle", relation: :on_top, count: 2 },
    ],
  },
  Object {
    name: "bookcase",
    width: 4,
    depth: 1,
    access: [:front],
    spot: :against_wall,
    is_tall: true,
  },
  Object { name: "piano", width: 6, depth: 8, access: [:front], clearance: 3, spot: :in_the_open },
  Object { name: "television", width: 4, depth: 1, spot: :against_wall, is_tall: true },
  Object { name: "chair", width: 2, depth: 2, access: [:back] },
  Object { name: "chest", width: 4, depth: 2 },
  Object { name: "coffee table", width: 4, depth: 2 },
  Object { name: "plant", width: 2, depth: 2, is_tall: true },
  Object { name: "laptop", width: 2, depth: 1 },
  Object { name: "lamp", width: 1, depth: 1 },
  Object { name: "candle", width: 1, depth: 1 },
]

const bedroom = Room {
  width: 18,
  depth: 14,
  doors: [Door { wall: :south, offset: 1, width: 3 }],
  windows: [Window { wall: :east, offset: 3, width: 6 }],
  walking_width: 2,
}

// It's an L, with a sliding door to the garden.
const living_room = Room {
  width: 30,
  depth: 20,
  doors: [
    Door { wall: :west, offset: 16, width: 3 },
    Door { wall: :south, offset: 20, width: 6, opens_inward: false },
  ],
  windows: [Window { wall: :north, offset: 18, width: 8 }],
  solids: [Rect { x: 0, y: 0, width: 13, depth: 6 }],
  walking_width: 2,
}

fn show(title: Str, room: Room, anchors: [Text], seed: Int) {
  plan = furnish.arrange(room, catalog, anchors, Options { seed })
  Console.print("{title}\n{plan.draw()}{plan.explain()}")
}

fn main() -> u8 {
  seed = (Env.args().first() else "0").to_int() else {
    Log.line("the seed has to be a whole number")
    return 2
  }

  show("Bedroom", bedroom, ["bed", "wardrobe", "desk", "piano"], seed)
  show("Living room", living_room, ["sofa", "table", "bookcase", "bookcase"], seed)
  0
}
