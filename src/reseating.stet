// In tight rows, every kept object is a rival of its neighbors, and stepping back through them all
// gets nowhere. Reseating places as many of their companions as it can. Then it clears a place for
// one that's lacking, and lets those that stood there find others, until none is lacking. Like
// skimming, it rules nothing out.

part of groups

// The order in which a companion's positions are tried.
type Seating = neat | packed | nearest_to(Rect)

// The kept objects with all of their required companions, and theirs. It gives up after `effort`
// moves in a row that gain nothing.
internal fn reseat(kept: Layout, catalog: Catalog, effort: Size, edit rng: Rng) -> Layout? {
  proved require catalog.is_from(kept.objects) and is_fit_to_start(kept.objects, kept.placements)
  claim if result is some(it) { is_supplied_from(kept, it) }

  survey = Survey(kept, catalog, kept.placements.map(it => it.object))
  var layout = copy kept

  // The kept objects have the first turns, in an order that each move shuffles.
  var turns = Turns {
    ..every_placement,
    hosts: List.filled_by(kept.placements.size, index => index),
  }

  for host in turns.hosts {
    seat(edit layout, catalog, survey, host, :neat, effort, edit rng)
  }

  var effort_left = effort
  while next_need(layout, catalog, turns, from: 0) is some(need) {
    invariant layout.room == kept.room and layout.objects == kept.objects
    invariant has_only_gained_required(kept.placements, layout.placements)
    invariant has_no_surplus(layout.objects, layout.placements)

    if effort_left == 0 { return none }
    wish = Wish.of_companion(layout, catalog, need.host, need.companion, need.count, edit rng)
    open = wish.positions.filter(it => survey.allows(kept, wish.object, it))
    place = (try skimming.packed(open, edit rng).first()).area
    reach = rng.between(1, kept.room.walking_width + max(place.width, place.depth))

    var trial = cleared(layout, kept, place, reach)
    seat(edit trial, catalog, survey, need.host, :nearest_to(place), effort, edit rng)
    rng.shuffle(edit turns.hosts)
    for host in turns.hosts {
      seat(edit trial, catalog, survey, host, :packed, effort, edit rng)
    }

    // A move that gains nothing is made too, since it passes the lack on to a neighbor.
    gain = trial.placements.size - layout.placements.size
    effort_left = if gain > 0 { effort } else { effort_left - 1 }
    if gain >= 0 { layout = trial }
  }

  proof stay_fit(layout.objects, kept.placements, layout.placements)
  layout
}

// The layout without the kept objects' new companions that are within reach of a place.
fn cleared(layout: Layout, kept: Layout, place: Rect, reach: Int) -> Layout {
  proved require has_only_gained_required(kept.placements, layout.placements)
  proved require has_no_surplus(layout.objects, layout.placements)
  claim result.room == layout.room and result.objects == layout.objects
  claim has_only_gained_required(kept.placements, result.placements)
  claim has_no_surplus(result.objects, result.placements)

  var rest = copy layout
  for index in reverse kept.placements.size..layout.placements.size {
    Placement { area, rule, .. } = rest.placements[index]
    is_for_kept = rule is :companion(host, _) and host < kept.placements.size
    if is_for_kept and area.gap_to(place) < reach {
      (fewer, _) = rest.without(index)
      proof unseat(kept.placements, rest, index, fewer)
      rest = fewer
    }
  }

  rest
}

// Adds as many of the host's required companions as go straight in, each with all of its own.
fn seat(
  edit layout: Layout,
  catalog: Catalog,
  survey: Survey,
  host: Size,
  seating: Seating,
  effort: Size,
  edit rng: Rng,
) {
  proved require catalog.is_from(layout.objects)
    and has_no_surplus(layout.objects, layout.placements)
  claim layout.room == old layout.room and layout.objects == old layout.objects
  claim has_only_gained_required(old layout.placements, layout.placements)
  claim has_no_surplus(layout.objects, layout.placements)

  wishes = catalog.get(layout.placements[host].object).companions
  for entry, companion in wishes {
    invariant layout.room == old layout.room and layout.objects == old layout.objects
    invariant has_only_gained_required(old layout.placements, layout.placements)
    invariant has_no_surplus(layout.objects, layout.placements)

    if not companion.is_required { continue }
    count = lacking(layout.placements, host, wishes, entry)
    if count == 0 { continue }

    var wish = Wish.of_companion(layout, catalog, host, companion, count, edit rng)
    match seating {
      :neat => {}
      :packed => wish.positions = skimming.packed(wish.positions, edit rng)
      :nearest_to(place) =>
        wish.positions.sort_by(it => (it.area.x - place.x).abs() + (it.area.y - place.y).abs())
    }

    for position in wish.positions {
      invariant layout.room == old layout.room and layout.objects == old layout.objects
      invariant has_only_gained_required(old layout.placements, layout.placements)
      invariant has_no_surplus(layout.objects, layout.placements) and wish.suits(layout)

      if lacking(layout.placements, host, wishes, entry) == 0 { break }
      if not survey.allows(layout, wish.object, position) { continue }
      var search = Search.for_group(layout, effort)
      spec before = layout.placements
      if not search.try_member(edit layout, wish, position) { continue }
      proof add_member(layout.objects, before, layout.placements, before.size)
      quick = QuickTry { survey, is_neat: false }
      _ = search.complete_quickly(edit layout, catalog, quick, edit rng)
    }
  }
}
