// Measuring a room in smaller cells doesn't cost its furniture. test/cafes.stet has larger rooms.

import furnish { Companion, CompanionError, Kept, Object, Options, Room, arrange }
import random { Rng }
import ./draws { pick }
import ./helpers { dining_set, empty_room, endless_effort, needs }

test "a table that just fits with its chairs is found with cells of 5 cm" {
  options = Options { seed: each(0..5) }
  plan = arrange(empty_room(60, 60, 10, 15), dining_set(30, 20, 10, 6), ["table"], options)
  expect plan.unmet.is_empty() and plan.placements().size == 7
}

test "a kept table gets the chairs that just fit with cells of 5 cm" {
  kept = [Kept { object: "table", x: 15, y: 20 }]
  options = Options { seed: each(0..5), attempts: each(1, 24), effort: each(2_000, endless_effort) }
  plan = arrange(empty_room(60, 60, 10, 15), dining_set(30, 20, 10, 6), [], options, kept)
  expect plan.placements()[1..].map(it => (it.area.y, it.area.x)).sorted()
    == [(10, 15), (10, 25), (10, 35), (40, 15), (40, 25), (40, 35)]
}

// One anchor, which is the catalog's first object.
data Scene { room: Room, catalog: List<Object> }

// If the anchor is found, keeping it alone has to get it its companions again.
fn Scene.is_furnished(self, options: Options) -> Bool {
  plan = arrange(@room, @catalog, [@catalog[0].name], options)
  if not plan.unmet.is_empty() { return false }

  again =
    arrange(@room, @catalog, [], Options { ..options, seed: options.seed +% 1 }, plan.keep([0]))
  expect again.placements().size == plan.placements().size
  true
}

// The same scene in smaller cells, where all that fitted still does. If there are `spare` cells,
// the room is that much larger and each object that much smaller, so the sizes have no common
// factor.
fn Scene.refined(self, factor: Int, spare: Int) -> Scene {
  room = empty_room(
    factor * @room.width + spare,
    factor * @room.depth + spare,
    factor * @room.walking_width,
    factor * @room.doors[0].width,
  )

  catalog = @catalog.map(it => Object {
    ..it,
    width: factor * it.width - spare,
    depth: factor * it.depth - spare,
  })

  Scene { room, catalog }
}

// A table or a bar with nearly all the chairs that it can take, in a room that's barely large
// enough.
fn tight_scene(edit rng: Rng) -> Scene {
  (width, depth, count) = pick(edit rng, [(4, 4, 4), (4, 2, 5), (6, 4, 6), (6, 3, 7), (8, 4, 8)])
  var catalog = dining_set(width, depth, 2, count)
  if rng.chance(0.25) {
    catalog[0] = Object {
      name: "bar",
      width,
      depth: 2,
      access: [:back],
      companions: [needs("chair", :facing, width / 2)],
    }
  }

  walking_width = rng.between(2, 3)
  margin = 4 + 2 * walking_width
  room = empty_room(
    width + margin - rng.below(3),
    catalog[0].depth + margin + rng.below(2),
    walking_width,
    3,
  )
  Scene { room, catalog }
}

test "a group that's found on a coarse grid is found on a finer one" (seed: Int) {
  set_time_limit(120s)
  var rng = random.new(seed)
  coarse = tight_scene(edit rng)
  if not coarse.is_furnished(Options { seed }) { return }
  expect coarse.refined(rng.between(2, 6), rng.below(2)).is_furnished(Options { seed })
}

test "a kept object that gets its companions on a coarse grid does on a finer one" (seed: Int) {
  set_time_limit(120s)
  var rng = random.new(seed)
  coarse = tight_scene(edit rng)
  anchor = Kept {
    object: coarse.catalog[0].name,
    x: rng.between(0, coarse.room.width - coarse.catalog[0].width),
    y: rng.between(3, 5),
  }

  _ = arrange(coarse.room, coarse.catalog, [], Options { seed, attempts: 2 }, [anchor]) catch _ {
    return
  }

  factor = rng.between(2, 6)
  Scene { room, catalog } = coarse.refined(factor, 0)
  kept = [Kept { ..anchor, x: factor * anchor.x, y: factor * anchor.y }]
  expect arrange(room, catalog, [], Options { seed }, kept).unmet.is_empty()

  // With little effort it may give up, but it never says that they don't fit.
  options = Options { seed, attempts: 1, effort: pick(edit rng, [0, 120, 300]) }
  _ = arrange(room, catalog, [], options, kept) catch CompanionError { gave_up: true, .. } {}
}

test "a group that fits is never said not to, however fine the grid and small the effort" (
  seed: Int,
) {
  set_time_limit(120s)
  var rng = random.new(seed)
  coarse = tight_scene(edit rng)
  if not coarse.is_furnished(Options { seed }) { return }
  Scene { room, catalog } = coarse.refined(rng.between(2, 6), rng.below(2))
  options = Options { seed, attempts: 1, effort: each(0, 120, 300) }
  expect arrange(room, catalog, [catalog[0].name], options).unmet.all(it => it.gave_up)
}

test "a table of any size is found in a room without a cell to spare" (seed: Int) {
  set_time_limit(120s)
  var rng = random.new(seed)
  (chair, walking_width, depth) = (rng.between(7, 12), rng.between(9, 16), rng.between(15, 22))
  width = 3 * chair + rng.below(4)

  // Three chairs fit on each long side, and the way around is past the door.
  room = empty_room(
    width + walking_width + rng.between(1, 12),
    depth + 2 * (chair + walking_width),
    walking_width,
    walking_width,
  )
  expect Scene { room, catalog: dining_set(width, depth, chair, 6) }.is_furnished(Options { seed })
}

test "a group that's found by a quick try leaves its position, so the next has no space" {
  shelves = Companion { object: "shelf", relation: :facing, count: 2 }
  row = [needs("box", :on_top, 3), needs("radio", :on_top, 1)]
  catalog = [
    Object { name: "sofa", width: 45, depth: 10, spot: :in_corner, companions: [shelves] },
    Object { name: "shelf", width: 45, depth: 5, companions: row },
    Object { name: "box", width: 5, depth: 5 },
    Object { name: "radio", width: 30, depth: 5 },
  ]

  plan = arrange(empty_room(45, 40, 10, 10), catalog, ["sofa"], Options { attempts: 1 })
  expect plan.placements().size == 6
  expect plan.unmet.map(it => (it.misfit, it.refusal, it.gave_up)) == [("shelf", :no_space, false)]
}

test "a group that quick tries don't find is still searched for to the end" {
  shelf = Object {
    name: "shelf",
    width: 14,
    depth: 1,
    spot: :in_corner,
    companions: [needs("box", :on_top, 5)],
  }

  catalog = [shelf, Object { name: "box", width: 3, depth: 1 }]
  plan = arrange(empty_room(16, 12, 4, 4), catalog, ["shelf"], Options {
    attempts: 1,
    effort: endless_effort,
  })

  expect plan.unmet.map(it => (it.misfit, it.refusal, it.gave_up)) == [("box", :overlaps, false)]
}

test "things of any size are found that just fill a shelf" (seed: Int) {
  set_time_limit(120s)
  var rng = random.new(seed), things = List<Object>(), row = List<Companion>(), width = 0
  for index in 0..rng.between(2, 4) {
    (thing_width, count) = (rng.between(2, 9), rng.between(1, 2))
    things.push(Object { name: "thing {index}", width: thing_width, depth: 5 })
    row.push(needs("thing {index}", :on_top, count))
    width += count * thing_width
  }

  shelf = Object { name: "shelf", width, depth: 5, spot: :in_corner, companions: row }
  expect Scene { room: empty_room(80, 30, 10, 15), catalog: [shelf] + things }.is_furnished(
    Options { seed }
  )
}
