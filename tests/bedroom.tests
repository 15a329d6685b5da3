// README.md's bedroom, which the examples of keeping and taking out use.

import furnish { Companion, Door, Host, Kept, Object, Room, Window }

pub const bedroom = Room {
  width: 12,
  depth: 9,
  doors: [Door { wall: :south, offset: 0, width: 3 }],
  windows: [Window { wall: :north, offset: 4, width: 4 }],
  walking_width: 2,
}

pub const nightstands = Companion { object: "nightstand", relation: :beside, count: 2 }
pub const lamps = Companion { object: "lamp", relation: :on_top, is_required: true }

pub const bedroom_catalog: List<Object> = [
  Object {
    name: "bed",
    width: 4,
    depth: 6,
    access: [:left, :right],
    spot: :under_window,
    companions: [nightstands],
  },
  Object { name: "nightstand", width: 2, depth: 2, access: [:front], companions: [lamps] },
  Object { name: "lamp", width: 1, depth: 1 },
  Object { name: "bookcase", width: 3, depth: 1, access: [:front], spot: :against_wall },
  Object { name: "piano", width: 5, depth: 4, access: [:front] },
]

// A kept object that counts toward a wish of the one at `index`.
pub fn hosted(index: Int, wish: Companion, x: Int, y: Int) -> Kept {
  Kept { object: wish.object, x, y, host: Host { index, wish } }
}
