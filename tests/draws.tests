// Draws random rooms and catalogs. The model says which are valid, and never the package, so one
// that's wrongly rejected fails the test that drew it.

import furnish {
  Companion, Direction, Door, Host, Kept, Object, Options, Plan, Rect, Relation, Room, Side, Spot,
  Window, arrange,
}
import random { Rng }
import ./model { Item, catalog_faults, is_in_wall, kept_fault, kept_item, room_faults, stances }

pub const object_names: List<Text> = ["a", "b", "c", "d", "e"]

pub fn pick<T: Copy>(edit rng: Rng, choices: [T]) -> T { choices[rng.below(choices.size)] }

// A stretch of an outer wall or of a solid's face, which may stick out or be hidden.
fn any_opening(edit rng: Rng, room: Room) -> Window {
  wall = pick(edit rng, Direction.all)
  width = rng.between(1, 3)
  runs_east = wall is :north | :south
  if room.solids.is_empty() or rng.chance(0.6) {
    offset = rng.below(if runs_east { room.width } else { room.depth })
    return Window { wall, offset, width, inset: pick(edit rng, [0, 0, 0, 1, 2]) }
  }

  solid = pick(edit rng, room.solids)
  inset = match wall {
    :north => solid.y + solid.depth
    :south => room.depth - solid.y
    :west => solid.x + solid.width
    :east => room.width - solid.x
  }

  Window { wall, offset: (if runs_east { solid.x } else { solid.y }) + rng.below(2), width, inset }
}

// Most openings have to be in a wall, or few rooms that had several would be valid.
fn likely_opening(edit rng: Rng, room: Room) -> Window {
  loop {
    opening = any_opening(edit rng, room)
    if is_in_wall(room, opening) or rng.chance(0.05) { return opening }
  }
}

// A room that may or may not be valid.
pub fn any_room(edit rng: Rng, largest: Int) -> Room {
  width = rng.between(3, largest)
  depth = rng.between(3, largest)
  var room = Room { width, depth, doors: [], walking_width: pick(edit rng, [1, 1, 2, 2, 3]) }
  for _ in 0..rng.below(4) {
    (x, y) = (rng.below(width), rng.below(depth))
    room.solids.push(Rect { x, y, width: rng.between(1, 3), depth: rng.between(1, 3) })
  }

  for _ in 0..pick(edit rng, [0, 1, 1, 1, 1, 2, 2, 2, 3, 3, 4]) {
    Window { wall, offset, width: door_width, inset } = likely_opening(edit rng, room)
    room.doors.push(Door { wall, offset, width: door_width, opens_inward: rng.chance(0.7), inset })
  }

  for _ in 0..rng.below(4) { room.windows.push(likely_opening(edit rng, room)) }

  room
}

pub fn valid_room(edit rng: Rng, largest: Int) -> Room {
  loop {
    room = any_room(edit rng, largest)
    if room_faults(room).is_empty() { return room }
  }
}

// A catalog that may have any kind of cycle. Later objects tend to be smaller, and to be the ones
// that are invited, so that some fit on top.
pub fn any_catalog(edit rng: Rng) -> List<Object> {
  var catalog = List<Object>()
  for index, name in object_names {
    largest = 3 - index / 2
    var object = Object {
      name,
      width: rng.between(1, largest),
      depth: rng.between(1, largest),
      clearance: pick(edit rng, [0, 0, 1, 2]),
      spot: if rng.chance(0.5) { :anywhere } else { pick(edit rng, Spot.all) },
      is_tall: rng.chance(0.3),
    }

    for _ in 0..rng.below(3) { object.access.push(pick(edit rng, Side.all)) }
    for _ in 0..rng.below(3) {
      first = pick(edit rng, [0, index, min(index + 1, object_names.size - 1)])
      object.companions.push(Companion {
        object: pick(edit rng, object_names[first..]),
        relation: if rng.chance(0.2) { :on_top } else { pick(edit rng, Relation.all) },
        count: pick(edit rng, [0, 1, 1, 1, 2]),
        is_required: rng.chance(0.4),
        gap: pick(edit rng, [0, 0, 1]),
        slack: pick(edit rng, [0, 0, 2]),
      })
    }

    catalog.push(object)
  }

  // Chance alone seldom closes a ring that's allowed.
  ring_size = pick(edit rng, [0, 0, 0, 0, 0, 2, 3, 4])
  for index in 0..ring_size {
    next = object_names[(index + 1) % ring_size]
    catalog[index].companions.push(Companion {
      object: next,
      relation: pick(edit rng, Relation.all),
    })
  }

  catalog
}

pub fn valid_catalog(edit rng: Rng) -> List<Object> {
  loop {
    catalog = any_catalog(edit rng)
    if catalog_faults(catalog, []).is_empty() { return catalog }
  }
}

pub data Case { room: Room, catalog: List<Object>, anchors: List<Text>, plan: Plan }

pub fn random_case(seed: Int, largest: Int, effort: Size) -> Case {
  var rng = random.new(seed)
  room = valid_room(edit rng, largest)
  catalog = valid_catalog(edit rng)
  anchors = List.filled_by(rng.between(1, 4), _ => pick(edit rng, object_names[..3]))
  options = Options { seed, effort, attempts: pick(edit rng, [1, 1, 2, 10]) }
  Case { room, catalog, anchors, plan: arrange(room, catalog, anchors, options) }
}

// A counter with things on it, on each other and beside each other, most of which have access
// sides.
pub fn crowded_counter(seed: Int, effort: Size) -> Case {
  var rng = random.new(seed), catalog = List<Object>()
  room = valid_room(edit rng, 6)
  for index, name in object_names[..4] {
    (least, most) = [(2, 3), (1, 2), (1, 2), (1, 1)][index]
    var object = Object { name, width: rng.between(least, most), depth: rng.between(least, most) }
    for _ in 0..if index == 0 { 0 } else { rng.below(3) } {
      object.access.push(pick(edit rng, Side.all))
    }

    for later in object_names[index + 1..4] {
      if index > 0 and rng.chance(0.6) { continue }
      object.companions.push(Companion {
        object: later,
        relation: if index == 0 or rng.chance(0.7) {
          :on_top
        } else {
          pick(edit rng, Relation.all)
        },
        is_required: rng.chance(0.3),
      })
    }

    rng.shuffle(edit object.companions)
    catalog.push(object)
  }

  anchors = [object_names[0]]
  plan = arrange(room, catalog, anchors, Options { seed, effort, attempts: 1 })
  Case { room, catalog, anchors, plan }
}

// Something to keep after the items, which may or may not make sense.
pub fn any_kept(edit rng: Rng, room: Room, catalog: [Object], items: [Item]) -> Kept {
  var kept = Kept {
    object: if rng.chance(0.03) { "unknown" } else { pick(edit rng, catalog).name },
    x: rng.between(-1, room.width),
    y: rng.between(-1, room.depth),
    facing: pick(edit rng, Direction.all),
  }

  if items.is_empty() or rng.chance(0.4) { return kept }
  index = rng.below(items.size)
  wisher = if rng.chance(0.9) { items[index].object } else { pick(edit rng, catalog) }
  wish = rng.choice(wisher.companions) else return kept
  kept.host = Host {
    index: if rng.chance(0.9) { index } else { rng.between(-1, items.size) },
    wish,
  }

  if rng.chance(0.95) { kept.object = wish.object }

  // It stands as wished, in any spot, or else nearly so.
  object = catalog.first_where(it => it.name == wish.object) else panic("unknown")
  ways = stances(room, items, Object { ..object, spot: :anywhere }, :companion(index, wish))
  way = rng.choice(ways) else return kept
  (east, south) = if rng.chance(0.6) { (0, 0) } else { (rng.between(-1, 1), rng.between(-1, 1)) }
  facing = if rng.chance(0.9) { way.facing } else { kept.facing }
  Kept { ..kept, x: way.area.x + east, y: way.area.y + south, facing }
}

// A list of up to `limit` that makes sense, and the items that it stands for.
pub fn valid_kept(
  edit rng: Rng,
  room: Room,
  catalog: [Object],
  limit: Int,
) -> (List<Kept>, List<Item>) {
  var kept = List<Kept>(), items = List<Item>()
  for _ in 0..8 * limit {
    next = any_kept(edit rng, room, catalog, items)
    if kept.size == limit or kept_fault(room, catalog, items, next) is not none { continue }
    items.push(kept_item(catalog, items, next) else panic("it makes sense"))
    kept.push(next)
  }

  (kept, items)
}

pub fn Case.items(self) -> List<Item> {
  @plan.placements().map(it => {
    object =
      @catalog.first_where(each_object => each_object.name == it.object) else panic("unknown")
    Item {
      object,
      area: it.area,
      facing: it.facing,
      surface: it.surface,
      rule: it.rule,
      is_kept: it.is_kept,
    }
  })
}
