import furnish { Companion, Door, Object, Options, Plan, Rect, Room, Window, arrange }
import ./draws { random_case }

const room = Room {
  width: 7,
  depth: 5,
  doors: [Door { wall: :west, offset: 3, width: 2 }],
  windows: [Window { wall: :north, offset: 2, width: 3 }],
  solids: [Rect { x: 6, y: 3, width: 1, depth: 2 }],
  walking_width: 1,
}

const catalog: List<Object> = [
  Object {
    name: "desk",
    width: 3,
    depth: 2,
    spot: :under_window,
    companions: [
      Companion { object: "lamp", relation: :on_top },
      Companion { object: "stool", relation: :facing },
    ],
  },
  Object {
    name: "stool",
    width: 1,
    depth: 1,
    companions: [Companion { object: "lamp", relation: :on_top, count: 2, is_required: true }],
  },
  Object { name: "lamp", width: 1, depth: 1 },
]

test "a plan is drawn and explained" {
  plan = arrange(room, catalog, ["desk"])
  expect plan.draw() == """
    ######======######
    ## . .AAB↓AA . .##
    ## . .AAA↓AA . .##
    ## . . . . . . .##
       / / . . . .####
       / / . . . .####
    ##################

    """

  expect plan.explain() == """
    A  desk under a window, at (2, 0), facing south
    B  lamp on top of desk A, at (3, 0), facing south
    Unmet: 1 × stool facing desk A: its required lamp doesn't fit, as it would overlap another object

    """
}

test "a search that gave up is explained as one, and not as something that doesn't fit" {
  cups = Companion { object: "cup", relation: :on_top, count: 10, is_required: true }
  tray = Object { name: "tray", width: 3, depth: 3, spot: :in_corner, companions: [cups] }
  cup = Object { name: "cup", width: 1, depth: 1 }
  expect arrange(room, [tray, cup], ["tray"], Options { effort: 0 }).explain()
    == "Unmet: 1 × tray in a corner: the search gave up; at best, its required cup doesn't fit, as it would overlap another object\n"
}

test "a drawing shows what's on top at each cell, and which way the last object faces" (seed: Int) {
  plan = random_case(seed, 6, 200).plan
  placements = plan.placements()
  rows = plan.draw().lines().map(line => line.char_list())
  for y in 0..plan.room().depth {
    for x in 0..plan.room().width {
      shown = rows[y + 1][2 * x + 2]
      top = placements.find_last_where(it => {
        it.area.x <= x < it.area.x + it.area.width and it.area.y <= y < it.area.y + it.area.depth
      })

      if top is some(index) {
        expect shown == Char("ABCDEFGHIJKLMNOPQRSTUVWXYZabcdefghijklmnopqrstuvwxyz"[index % 52])
      } else {
        expect shown is ' ' | '#' | '='
      }
    }
  }

  last = placements.last() else return
  area = last.area
  marks = rows[area.y + 1..area.y + area.depth + 1].flat_map(
    row => copy row[2 * area.x + 2..2 * (area.x + area.width) + 2]
  )
  expect marks.has(['↑', '→', '↓', '←'][Int(last.facing)])
}

test "the 53rd object isn't explained under the first one's name" {
  lamps = Companion { object: "lamp", relation: :on_top, is_required: true }
  stool = Object { name: "stool", width: 1, depth: 1, companions: [lamps] }
  hall = Room { ..room, width: 12, depth: 9 }
  text = arrange(hall, [stool, catalog[2]], List.filled(27, Text("stool"))).explain()
  lines = text.lines()
  expect lines[1].starts_with("B  lamp on top of stool A,")
  expect lines[52].starts_with("A2  stool anywhere,")
  expect lines[53].starts_with("B2  lamp on top of stool A2,")
}

// Reads the explanation as a person would: a name means the first line that begins with it.
pub fn expect_hosts_are_named(plan: Plan) {
  text = plan.explain()
  lines = text.lines()
  labels = lines[..plan.placements().size].map(line => line.cut(' ').0)
  rules = plan.placements().map(it => it.rule)
    + plan.unmet.map(it => it.rule)
    + plan.taken_out.map(it => it.rule)
  expect lines.size == rules.size
  for index, rule in rules {
    :companion(host, _) = rule else continue
    (wish, _) =
      lines[index].trim_prefix("Unmet:").trim_prefix("Taken out:").replace(":", ",").cut(',')
    expect labels.find(wish.cut_last(' ').1 else "") == host
  }
}

test "an explanation leads from each companion to its own host" (seed: Int) {
  expect_hosts_are_named(random_case(seed, 12, 0).plan)
}

test "an explanation names each companion's host, however many objects there are" (count: u8) {
  lamps = Companion { object: "lamp", relation: :on_top, count: 2 }
  stool = Object { name: "stool", width: 1, depth: 1, companions: [lamps] }
  hall = Room { ..room, width: 20, depth: 16 }
  stools = List.filled(count, Text("stool"))
  expect_hosts_are_named(arrange(hall, [stool, catalog[2]], stools, Options { attempts: 1 }))
}
