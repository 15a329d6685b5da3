import furnish { Companion, Door, Object, Rect, Room, Window, arrange }

const room = Room {
  width: 7,
  depth: 5,
  doors: [Door { wall: :west, offset: 3, width: 2 }],
  windows: [Window { wall: :north, offset: 2, width: 3 }],
  solids: [Rect { x: 6, y: 3, width: 1, depth: 2 }],
  walking_width: 1,
}

const catalog: List<Object> = [
  Object {
    name: "desk",
    width: 3,
    depth: 2,
    spot: :under_window,
    companions: [
      Companion { object: "lamp", relation: :on_top },
      Companion { object: "stool", relation: :facing },
    ],
  },
  Object {
    name: "stool",
    width: 1,
    depth: 1,
    companions: [Companion { object: "lamp", relation: :on_top, count: 2, is_required: true }],
  },
  Object { name: "lamp", width: 1, depth: 1 },
]

test "a plan is drawn and explained" {
  plan = arrange(room, catalog, ["desk"])
  expect plan.draw() == """
    ######======######
    ## . .AAB↓AA . .##
    ## . .AAA↓AA . .##
    ## . . . . . . .##
       / / . . . .####
       / / . . . .####
    ##################

    """

  expect plan.explain() == """
    A  desk under a window, at (2, 0), facing south
    B  lamp on top of desk A, at (3, 0), facing south
    Unmet: 1 × stool facing desk A: its required lamp doesn't fit, as it would overlap another object

    """
}
