import furnish { Companion, Door, Object, Options, Room, Window, arrange }
import ./helpers { names, needs }

const room = Room {
  width: 10,
  depth: 8,
  doors: [Door { wall: :south, offset: 0, width: 2 }],
  walking_width: 2,
}

fn block(name: Str, width: Int, depth: Int, companions: [Companion] = []) -> Object {
  Object { name, width, depth, companions }
}

test "a group is withdrawn if a member's own required companion doesn't fit" {
  catalog = [
    Object { ..block("bed", 4, 5, [needs("stand", :beside)]), spot: :in_corner },
    block("stand", 1, 1, [needs("lamp", :on_top)]),
    block("lamp", 2, 2),
    block("piano", 8, 8),
  ]

  // The piano only fits because the bed has left nothing behind.
  plan = arrange(room, catalog, ["bed", "piano"])
  expect names(plan) == ["piano"]
  expect plan.unmet.map(it => (it.object, it.misfit, it.refusal, it.gave_up))
    == [("bed", "lamp", :no_space, false)]
}

test "an optional companion's group is withdrawn without its host" {
  catalog = [
    block("bed", 4, 5, [Companion { object: "stand", relation: :beside }]),
    block("stand", 1, 1, [needs("lamp", :on_top, 2)]),
    block("lamp", 1, 1),
  ]

  plan = arrange(room, catalog, ["bed"])
  expect names(plan) == ["bed"]
  expect plan.unmet.map(it => (it.object, it.misfit, it.refusal)) == [("stand", "lamp", :overlaps)]
}

test "the second of two members is refused for what's in its way" (seed: Int) {
  // The bed can only stand under the window, and then the door swings where one stand has to.
  bedroom = Room {
    ..room,
    doors: [Door { wall: :north, offset: 0, width: 3 }],
    windows: [Window { wall: :north, offset: 3, width: 4 }],
  }

  bed = Object { ..block("bed", 4, 2, [needs("stand", :beside, 2)]), spot: :under_window }
  plan = arrange(bedroom, [bed, block("stand", 2, 2)], ["bed"], Options { seed })
  expect plan.unmet.map(it => (it.misfit, it.refusal)) == [("stand", :blocks_door)]
}

test "members that a door crowds together are refused for the door, whatever the seed" {
  // Two chairs only fit at the table's two ends, and the door swings over the western one.
  kitchen = Room {
    ..room,
    doors: [Door { wall: :west, offset: 2, width: 4 }],
    windows: [Window { wall: :north, offset: 3, width: 4 }],
  }

  catalog = [
    Object { ..block("table", 4, 2, [needs("chair", :facing, 2)]), spot: :under_window },
    block("chair", 2, 2),
  ]

  plan = arrange(kitchen, catalog, ["table"], Options { seed: each(0..8) })
  expect plan.unmet.map(it => (it.misfit, it.refusal)) == [("chair", :blocks_door)]
}

test "a third chair is refused for the door, though others were tried after it" (seed: Int) {
  nook = Room {
    width: 9,
    depth: 7,
    doors: [Door { wall: :west, offset: 2, width: 2 }],
    windows: [Window { wall: :north, offset: 0, width: 4 }],
    walking_width: 1,
  }

  chairs = Companion { object: "chair", relation: :around, count: 3 }
  catalog = [Object { ..block("table", 4, 2, [chairs]), spot: :under_window }, block("chair", 2, 2)]
  plan = arrange(nook, catalog, ["table"], Options { seed })
  expect plan.placements().map(it => (it.object, it.area.x, it.area.y)).sorted()
    == [("chair", 2, 2), ("chair", 4, 0), ("table", 0, 0)]
  expect plan.unmet.map(it => (it.object, it.count, it.refusal)) == [("chair", 1, :blocks_door)]
}

// A sofa as wide as the window has only one spot under it.
const gallery = Room { ..room, windows: [Window { wall: :north, offset: 0, width: 9 }] }

test "a second shelf that has no space isn't blamed on what fitted on the first" {
  shelves = Companion { object: "shelf", relation: :facing, count: 2 }
  catalog = [
    Object { ..block("sofa", 9, 2, [shelves]), spot: :under_window },
    block("shelf", 9, 1, [needs("box", :on_top, 3), needs("radio", :on_top)]),
    block("box", 1, 1),
    block("radio", 6, 1),
  ]

  plan = arrange(gallery, catalog, ["sofa"])
  expect names(plan) == ["sofa", "shelf", "box", "box", "box", "radio"]
  expect plan.unmet.map(it => (it.object, it.misfit, it.refusal)) == [("shelf", "shelf", :no_space)]
}

test "an anchor leaves its favorite position for a required companion" (seed: Int) {
  sofa = Object { ..block("sofa", 4, 2, [needs("organ", :beside)]), spot: :against_wall }
  plan = arrange(room, [sofa, block("organ", 6, 2)], ["sofa"], Options { seed })
  expect names(plan) == ["sofa", "organ"]
}

test "members make way for each other, even if only one packing works" (seed: Int) {
  shelf = block("shelf", 7, 1, [needs("box", :on_top, 2), needs("radio", :on_top)])
  plan =
    arrange(room, [shelf, block("box", 2, 1), block("radio", 3, 1)], ["shelf"], Options { seed })
  expect names(plan) == ["shelf", "box", "box", "radio"]
}

test "a row is packed when stepping back has run out of effort" (seed: Int) {
  shelf = block("shelf", 10, 1, [needs("box", :on_top, 5), needs("radio", :on_top)])
  catalog = [shelf, block("box", 1, 1), block("radio", 5, 1)]
  plan = arrange(room, catalog, ["shelf"], Options { seed, attempts: 1 })
  expect plan.unmet.is_empty()
}

test "an optional companion doesn't take a later anchor's space" {
  clutter = Companion { object: "box", relation: :around, count: 99, slack: 9 }
  catalog = [
    Object { ..block("stool", 1, 1, [clutter]), spot: :in_corner },
    block("box", 1, 1),
    block("bed", 6, 6),
  ]
  expect names(arrange(room, catalog, ["stool", "bed"]))[..3] == ["stool", "bed", "box"]
}

test "a search that can't finish says that it gave up, and leaves nothing behind" {
  catalog = [block("tray", 6, 6, [needs("cup", :on_top, 37)]), block("cup", 1, 1)]
  plan = arrange(room, catalog, ["tray"], Options { effort: each(0, 500) })
  expect plan.placements().is_empty()
  expect plan.unmet.map(it => (it.object, it.misfit, it.gave_up)) == [("tray", "cup", true)]
}

test "a large group that goes straight in takes no effort" {
  catalog = [block("tray", 6, 6, [needs("cup", :on_top, 36)]), block("cup", 1, 1)]
  expect arrange(room, catalog, ["tray"], Options { effort: 0 }).placements().size == 37
}

type Small = Int where 1 <= it <= 3
type Row = List<(Small, Small)> where it.size <= 3
type ShelfWidth = Int where 1 <= it <= 9

// The neatest positions are spread out, so a tight row only fits if its members step back.
test "a row fits on a shelf exactly when it's no wider" (row: Row, width: ShelfWidth, seed: Int) {
  var shelf = Object { ..block("shelf", width, 1), spot: :in_corner }, catalog = List<Object>()
  for index, (item_width, count) in row {
    catalog.push(block("item {index}", item_width, 1))
    shelf.companions.push(needs("item {index}", :on_top, count))
  }

  plan = arrange(room, catalog + [shelf], ["shelf"], Options { seed, attempts: 1, effort: 100_000 })
  fits = row.sum(((item_width, count)) => item_width * count) <= width
  expect plan.placements().size == if fits { 1 + row.sum(((_, count)) => count) } else { 0 }
}
