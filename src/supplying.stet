// Finds the required companions that kept objects lack. A kept object can't be withdrawn, so they
// all have to fit together.

part of groups

// The required companions of the kept objects couldn't all be placed.
pub data CompanionError {
  // The kept object that the misfit is for, directly or through other companions.
  index: Size,
  object: Text,
  // What was refused in the try that came closest, and why.
  misfit: Text,
  refusal: Refusal,
  // Whether the search ran out of effort. If not, there's no way to place them all together.
  gave_up: Bool,
}

CompanionError is Shown {
  fn text(self) -> Text {
    verdict = if @gave_up { "the search gave up on" } else { "there's no way to place" }
    "{verdict} the companions of kept object {@index} ({@object}): "
      + "its required {@misfit} doesn't fit, as {@refusal.explanation}"
  }
}

// The kept objects with all of their required companions, and theirs.
internal fn supply(kept: Layout, catalog: Catalog, effort: Size, edit rng: Rng) -> Layout
    fails CompanionError {
  var layout = kept
  hosts = List.filled_by(kept.placements.size, index => Size(index))
  if hosts.is_empty() { return layout }
  if supply_together(edit layout, catalog, hosts, effort, edit rng) is some(error) { fail error }
  layout
}

// Adds all that the hosts lack, or else changes nothing and says why. As in `grant`, stepping back
// has a head start, then come the quick tries, and then stepping back has the rest of the effort.
fn supply_together(
  edit layout: Layout,
  catalog: Catalog,
  hosts: [Size],
  effort: Size,
  edit rng: Rng,
) -> CompanionError? {
  first = catalog.get(layout.placements[hosts[0]].object)
  (head_start, skim_effort) = skimming.schedule(layout.room, first, effort)
  var search = Search.for_hosts(layout, hosts, head_start)
  var outcome = search.complete(edit layout, catalog, edit rng)
  if outcome is :undecided {
    if skim_around(edit layout, catalog, hosts, skim_effort, edit rng) { return none }
    search.allowance = effort
    outcome = search.complete(edit layout, catalog, edit rng)
  }

  if outcome is :whole { return none }
  Miss { object: misfit, refusal, owner, .. } = search.nearest
  index = owner else panic("every member is there for one of the hosts")
  object = layout.placements[index].object
  CompanionError { index, object, misfit, refusal, gave_up: outcome is :undecided }
}

// Makes quick tries until one places all that the hosts lack. They can't move, so the tries differ
// in which host goes first and in the corners that members are pushed into. Even with endless
// effort, there are no more tries than cells, much as for an anchor.
fn skim_around(
  edit layout: Layout,
  catalog: Catalog,
  hosts: [Size],
  effort: Size,
  edit rng: Rng,
) -> Bool {
  walkways = layout.walkways()
  var order = copy hosts, effort_left: Int = effort / 8 + effort / 2
  for round in 0..layout.room.width * layout.room.depth {
    if effort_left <= 0 { break }
    var search = Search.for_hosts(layout, order, effort_left)
    quick = QuickTry { walkways, is_neat: round % 5 == 0 }
    if search.complete(edit layout, catalog, edit rng, quick) is :whole { return true }
    effort_left -= max(1, search.setbacks)
    rng.shuffle(edit order)
  }

  false
}

fn Search.for_hosts(layout: Layout, hosts: [Size], allowance: Int) -> Search {
  no_miss = Miss { object: "", placed: -1 }  // Any real miss is nearer.
  Search { hosts, start: layout.placements.size, allowance, nearest: no_miss }
}
