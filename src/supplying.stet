// Finds the required companions that kept objects lack. A kept object can't be withdrawn, so they
// all have to fit together.

part of groups

// The required companions of the kept objects couldn't all be placed.
pub data CompanionError {
  // The kept object that the misfit is for, directly or through other companions.
  index: Size,
  object: Text,
  // What was refused in the try that came closest, and why.
  misfit: Text,
  refusal: Refusal,
  // Whether the search ran out of effort. If not, there's no way to place them all together.
  gave_up: Bool,
}

CompanionError is Shown {
  fn text(self) -> Text {
    whose = "the companions of kept object {@index} ({@object})"
    verdict = if @gave_up {
      "the search gave up on {whose}; at best,"
    } else {
      "there's no way to place {whose}:"
    }

    "{verdict} its required {@misfit} doesn't fit, as {@refusal.explanation}"
  }
}

// Kept objects whose companions were found together, as the placements from `start` on.
data Supplied { hosts: List<Size>, start: Size }

// The kept objects with all of their required companions, and theirs.
//
// One search for them all would waste its effort on stepping back through hosts that have nothing
// to do with a dead end. So each is supplied by itself, and only those that turn out to be in each
// other's way are joined, as rivals. That can't go on forever, since sets of rivals only grow. It
// only fails when some hosts can't be supplied with just the kept objects in the room.
internal fn supply(kept: Layout, catalog: Catalog, effort: Size, edit rng: Rng) -> Layout
    fails CompanionError {
  proved require catalog.is_from(kept.objects) and is_fit_to_start(kept.objects, kept.placements)
  claim if succeeds { is_supplied_from(kept, result) }

  var layout = copy kept, done = List<Supplied>(), rivals = List<List<Size>>(), from: Size = 0
  while next_need(layout, catalog, every_placement, from) is some(need) {
    invariant has_only_gained_required(kept.placements, layout.placements)
    invariant every it in done { it.start >= kept.placements.size }

    // So the groups are whole when nothing is lacking from `from` on.
    invariant has_no_surplus(layout.objects, layout.placements)
    invariant is_supplied_up_to(layout.objects, layout.placements, every_placement, from)

    hosts = copy (rivals.first_where(it => it.has(need.host)) else [need.host])
    start = layout.placements.size
    spec before = layout.placements
    error = supply_together(edit layout, catalog, hosts, effort, edit rng) else {
      done.push(Supplied { hosts, start })
      from = need.turn
      proof stay_supplied(layout.objects, before, layout.placements, from)
      continue
    }

    if done.is_empty() { fail error }
    index = find_rival(layout, catalog, done, hosts, effort, edit rng)
    rival = copy done[index]
    proof withdraw_any(layout.objects, layout.placements)
    layout.keep_first(rival.start)
    done.truncate(index)
    rivals.retain(it => it != hosts and it != rival.hosts)
    rivals.push(hosts + rival.hosts)
    from = 0
  }

  proof stay_fit(layout.objects, kept.placements, layout.placements)
  layout
}

// The hosts' companions weren't found after all that's `done`. Returns the first of those whose
// companions are in their way, or fails if they aren't found without any.
fn find_rival(
  layout: Layout,
  catalog: Catalog,
  done: [Supplied],
  hosts: [Size],
  effort: Size,
  edit rng: Rng,
) -> Size fails CompanionError {
  proved require catalog.is_from(layout.objects)
    and has_no_surplus(layout.objects, layout.placements)

  if try_before(layout, catalog, done[0], hosts, effort, edit rng) is some(error) { fail error }

  // They're found before `low`, and aren't before `high`.
  var low = 0, high = done.size
  while high - low > 1 {
    middle = (low + high) / 2
    if try_before(layout, catalog, done[middle], hosts, effort, edit rng) is none {
      low = middle
    } else {
      high = middle
    }
  }

  low
}

// Why the hosts couldn't have been supplied before some others were, if they couldn't.
fn try_before(
  layout: Layout,
  catalog: Catalog,
  others: Supplied,
  hosts: [Size],
  effort: Size,
  edit rng: Rng,
) -> CompanionError? {
  proved require catalog.is_from(layout.objects)
    and has_no_surplus(layout.objects, layout.placements)

  var earlier = copy layout
  proof withdraw_any(layout.objects, layout.placements)
  earlier.keep_first(others.start)
  supply_together(edit earlier, catalog, hosts, effort, edit rng)
}

// Adds all that the hosts lack, or else changes nothing and says why. As in `grant`, stepping back
// has a head start, then come the quick tries, and then stepping back has the rest of the effort.
fn supply_together(
  edit layout: Layout,
  catalog: Catalog,
  hosts: [Size],
  effort: Size,
  edit rng: Rng,
) -> CompanionError? {
  proved require catalog.is_from(layout.objects)
    and has_no_surplus(layout.objects, layout.placements)
  claim layout.room == old layout.room and layout.objects == old layout.objects
  claim has_only_gained_required(old layout.placements, layout.placements)
  claim has_no_surplus(layout.objects, layout.placements)

  first = catalog.get(layout.placements[hosts[0]].object)
  (head_start, skim_effort) = skimming.schedule(layout.room, first, effort)
  var search = Search.for_hosts(layout, hosts, head_start)
  var outcome = search.complete(edit layout, catalog, edit rng)
  if outcome is :undecided {
    if skim_for_hosts(edit layout, catalog, hosts, skim_effort, edit rng) { return none }
    search.allowance = effort
    outcome = search.complete(edit layout, catalog, edit rng)
  }

  if outcome is :whole { return none }
  Miss { object: misfit, refusal, owner, .. } = search.nearest else panic("something was refused")
  index = owner else panic("every member is there for one of the hosts")
  object = layout.placements[index].object
  CompanionError { index, object, misfit, refusal, gave_up: outcome is :undecided }
}
