// The order in which wishes are tried.

import random
import ./catalogs { Catalog, CatalogError, Object }
import ./layouts { Layout, Position, Refusal, Rule }
import ./plans { Plan, Unmet }
import ./relations
import ./rooms { Room, RoomError }
import ./spots

pub data Options {
  // The same input and seed give the same plan.
  seed: Int = 0,
}

pub fn arrange(room: Room, objects: [Object], anchors: [Text], options: Options) -> Plan
    fails RoomError | CatalogError {
  var layout = Layout(room), unmet = List<Unmet>(), rng = random.new(options.seed)
  catalog = Catalog(objects)
  for name in anchors { catalog.expect_name(name) }

  for name in anchors {
    object = catalog.get(name)
    positions = spots.anchor_positions(layout, object, edit rng)
    if grant(edit layout, object, :anchor(object.spot), 1, positions) is some(wish) {
      unmet.push(wish)
    }
  }

  // The placements are their own queue, so near companions come before the companions' own.
  var host = 0
  while host < layout.placements.size {
    for companion in catalog.get(layout.placements[host].object).companions {
      object = catalog.get(companion.object)
      positions = relations.companion_positions(layout, catalog, host, companion, edit rng)
      if grant(edit layout, object, :companion(host, companion), companion.count, positions)
          is some(wish) {
        unmet.push(wish)
      }
    }

    host += 1
  }

  Plan(layout, unmet)
}

// Places `count` of the object, at the first positions that will do, and returns what's left over.
fn grant(
  edit layout: Layout,
  object: Object,
  rule: Rule,
  count: Size,
  positions: [Position],
) -> Unmet? {
  var left = count, nearest = Refusal.no_space
  for position in positions {
    if left == 0 { break }
    match layout.place(object, position, rule) {
      none => left -= 1
      some(refusal) => if Int(refusal) > Int(nearest) { nearest = refusal }
    }
  }

  if left == 0 {
    none
  } else {
    Unmet { object: object.name, count: left, rule, refusal: nearest }
  }
}
