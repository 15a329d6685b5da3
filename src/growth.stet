// The order in which wishes are tried.

import random
import ./catalogs { Catalog, CatalogError, Object }
import ./groups { Wish, grant }
import ./layouts { Layout }
import ./plans { Plan, Unmet }
import ./rooms { Room, RoomError }
import ./spots

pub data Options {
  // The same input and options give the same plan.
  seed: Int = 0,
  // How many setbacks the search for one group may have before it gives up. A setback is a position
  // that would cut a walkway, or a member that's taken away to try it elsewhere.
  effort: Size = 2_000,
}

pub fn arrange(room: Room, objects: [Object], anchors: [Text], options: Options) -> Plan
    fails RoomError | CatalogError {
  var layout = Layout(room), unmet = List<Unmet>(), rng = random.new(options.seed)
  catalog = Catalog(objects)
  for name in anchors { catalog.expect_name(name) }

  for name in anchors {
    object = catalog.get(name)
    positions = spots.anchor_positions(layout, object, edit rng)
    wish = Wish { object, rule: :anchor(object.spot), count: 1, positions }
    if grant(edit layout, catalog, wish, options.effort, edit rng) is some(rest) {
      unmet.push(rest)
    }
  }

  // The placements are their own queue, so near companions come before the companions' own.
  var host = 0
  while host < layout.placements.size {
    for companion in catalog.get(layout.placements[host].object).companions {
      if companion.is_required { continue }
      wish = Wish.of_companion(layout, catalog, host, companion, edit rng)
      if grant(edit layout, catalog, wish, options.effort, edit rng) is some(rest) {
        unmet.push(rest)
      }
    }

    host += 1
  }

  Plan(layout, unmet)
}
