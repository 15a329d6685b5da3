// Quick tries take the positions that src/skimming.stet picks, and never step back. They may find a
// group, but can't show that there's none.

part of groups

// Makes quick tries all over the room until one places a group, and returns its position. The neat
// tries come first.
fn skim(
  edit layout: Layout,
  catalog: Catalog,
  wish: Wish,
  effort: Size,
  edit rng: Rng,
) -> Position? {
  proved require catalog.is_from(layout.objects) and wish.suits(layout)
  proved require are_groups_whole(layout.objects, layout.placements) and not is_required(wish.rule)
  claim layout.room == old layout.room and layout.objects == old layout.objects
  claim if result is none { layout.placements == old layout.placements }
  claim has_grown(old layout.placements, layout.placements)
  claim are_groups_whole(layout.objects, layout.placements)
  claim if result is not none {
    has_gained(old layout.placements, layout.placements, wish.object.name, wish.rule, 1)
  }

  survey = Survey(layout, catalog, [wish.object.name])
  positions = skimming.spread_out(layout, survey, wish.object, wish.positions, effort / 2)
  for is_neat in [true, false] {
    var effort_left = skimming.share_of(effort, is_neat)
    for position in positions {
      if effort_left <= 0 { break }
      var search = Search.for_group(layout, effort_left)
      quick = QuickTry { survey, is_neat }
      outcome = search.try_group(edit layout, catalog, wish, position, edit rng, quick)
      if outcome is :whole { return position }
      effort_left -= search.setbacks
    }
  }

  none
}

// Makes quick tries until one places all that the hosts lack. They can't move, so the tries differ
// in which host goes first and in the corners that members are pushed into. Even with endless
// effort, there are no more tries than cells, much as for an anchor.
fn skim_around(
  edit layout: Layout,
  catalog: Catalog,
  hosts: [Size],
  effort: Size,
  edit rng: Rng,
) -> Bool {
  proved require catalog.is_from(layout.objects)
    and has_no_surplus(layout.objects, layout.placements)
  claim layout.room == old layout.room and layout.objects == old layout.objects
  claim has_only_gained_required(old layout.placements, layout.placements)
  claim has_no_surplus(layout.objects, layout.placements)
  claim result or layout.placements == old layout.placements

  survey = Survey(layout, catalog, hosts.map(it => layout.placements[it].object))
  var order = copy hosts
  for is_neat in [true, false] {
    var effort_left = skimming.share_of(effort, is_neat)
    for _ in 0..layout.room.width * layout.room.depth {
      if effort_left <= 0 { break }
      var search = Search.for_hosts(layout, order, effort_left)
      quick = QuickTry { survey, is_neat }
      if search.complete(edit layout, catalog, edit rng, quick) is :whole { return true }
      effort_left -= max(1, search.setbacks)
      rng.shuffle(edit order)
    }
  }

  false
}

// Of all that the same host lacks, the companion with the fewest footholds, so that the others
// don't take its place.
fn tightest_need(layout: Layout, catalog: Catalog, survey: Survey, take first: Need) -> Need {
  proved require catalog.is_from(layout.objects)
    and first.is_open(layout.objects, layout.placements)
  claim result.turn == old first.turn and result.is_open(layout.objects, layout.placements)

  var need = first, fewest: Size? = none
  wishes = catalog.get(layout.placements[need.host].object).companions
  for entry, companion in wishes {
    footholds = survey.foothold_count(companion.object) else continue
    if not companion.is_required or (fewest is some(it) and it <= footholds) { continue }
    count = lacking(layout.placements, need.host, wishes, entry)
    if count > 0 {
      need = Need { ..need, companion, count }
      fewest = footholds
    }
  }

  need
}
