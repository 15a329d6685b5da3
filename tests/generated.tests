// Random rooms and catalogs, whose plans are judged by the model.

import furnish {
  CatalogError, Companion, Direction, Door, Object, Options, Plan, Rect, Relation, Room, RoomError,
  Rule, Side, Spot, Window, arrange,
}
import random { Rng }
import ./model { Item, broken_rule, can_add, follows_rule }

const names: List<Text> = ["a", "b", "c", "d", "e"]

fn pick<T: Copy>(edit rng: Rng, choices: [T]) -> T { choices[rng.below(choices.size)] }

// Draws rooms until one is accepted.
fn random_room(edit rng: Rng, largest: Int) -> Room {
  loop {
    width = rng.between(3, largest)
    depth = rng.between(3, largest)
    var room = Room { width, depth, doors: [], walking_width: pick(edit rng, [1, 1, 2, 2, 3]) }
    for _ in 0..rng.below(3) {
      (x, y) = (rng.below(width), rng.below(depth))
      room.solids.push(Rect { x, y, width: rng.between(1, 3), depth: rng.between(1, 3) })
    }

    for _ in 0..rng.between(1, 2) {
      room.doors.push(Door {
        wall: pick(edit rng, Direction.all),
        offset: rng.below(largest),
        width: rng.between(1, 3),
        opens_inward: rng.chance(0.7),
        inset: pick(edit rng, [0, 0, 1, 2]),
      })
    }

    for _ in 0..rng.below(3) {
      wall = pick(edit rng, Direction.all)
      room.windows.push(Window { wall, offset: rng.below(largest), width: rng.between(1, 3) })
    }

    _ = arrange(room, [], []) catch RoomError(_) { continue }
    return room
  }
}

// Draws catalogs until one is accepted. Later objects tend to be smaller, so that some fit on top.
fn random_catalog(edit rng: Rng, room: Room) -> List<Object> {
  loop {
    var catalog = List<Object>()
    for index, name in names {
      largest = 3 - index / 2
      var object = Object {
        name,
        width: rng.between(1, largest),
        depth: rng.between(1, largest),
        clearance: pick(edit rng, [0, 0, 1, 2]),
        spot: if rng.chance(0.5) { :anywhere } else { pick(edit rng, Spot.all) },
        is_tall: rng.chance(0.3),
      }

      for _ in 0..rng.below(3) { object.access.push(pick(edit rng, Side.all)) }
      for _ in 0..rng.below(3) {
        object.companions.push(Companion {
          object: pick(edit rng, names[index..]),
          relation: pick(edit rng, Relation.all),
          count: pick(edit rng, [0, 1, 1, 1, 2]),
          is_required: rng.chance(0.4),
          gap: pick(edit rng, [0, 0, 1]),
          slack: pick(edit rng, [0, 0, 2]),
        })
      }

      catalog.push(object)
    }

    _ = arrange(room, catalog, []) catch CatalogError(_) { continue }
    return catalog
  }
}

data Case { room: Room, catalog: List<Object>, anchors: List<Text>, plan: Plan }

fn random_case(seed: Int, largest: Int, effort: Size) -> Case {
  var rng = random.new(seed)
  room = random_room(edit rng, largest)
  catalog = random_catalog(edit rng, room)
  anchors = List.filled_by(rng.between(1, 4), _ => pick(edit rng, names[..3]))
  options = Options { seed, effort, attempts: pick(edit rng, [1, 1, 2, 10]) }
  Case { room, catalog, anchors, plan: arrange(room, catalog, anchors, options) }
}

fn Case.items(self) -> List<Item> {
  @plan.placements().map(it => {
    object =
      @catalog.first_where(each_object => each_object.name == it.object) else panic("unknown")
    Item { object, area: it.area, facing: it.facing, surface: it.surface, rule: it.rule }
  })
}

test "a plan keeps every rule, and accounts for every wish" (seed: Int) {
  case = random_case(seed, 12, each(0, 200))
  items = case.items()
  unmet = case.plan.unmet
  expect broken_rule(case.room, items) is none
  expect items.all(item => follows_rule(case.room, items, item))

  for name in names {
    placed = items.count(it => it.object.name == name and it.rule is :anchor(_))
    missing = unmet.filter(it => it.object == name and it.rule is :anchor(_)).sum(it => it.count)
    expect placed + missing == case.anchors.count(it => it == name)
  }

  for host, item in items {
    if item.rule is :companion(own_host, wish) {
      expect own_host < host and wish.object == item.object.name
      expect items[own_host].object.companions.has(wish)
    }

    for wish in item.object.companions {
      rule = Rule.companion(host, wish)
      wanted = wish.count * item.object.companions.count(it => it == wish)
      missing = unmet.filter(it => it.rule == rule).sum(it => it.count)
      expect items.count(it => it.rule == rule) + missing == wanted
      expect missing == 0 or not wish.is_required
    }
  }
}

test "a wish that's said not to fit can't be added in any way" (seed: Int) {
  set_time_limit(120s)
  case = random_case(seed, 6, 200)
  for wish in case.plan.unmet {
    expect wish.gave_up
      or not can_add(case.room, case.catalog, case.items(), [(wish.object, wish.rule)])
  }
}
