// Optional companions take their positions in order, and never step back. Spread as if more would
// fit than do, they leave gaps that are too small for another. So if they aren't all placed,
// they're tried in other orders. Those include all that asking for fewer would have tried, with the
// same luck, so asking for more never gives fewer.

part of groups

// How companions are put in order: spread evenly as if there were so many, or pushed together with
// those that face some way first.
type Filling = spread(Size) | pushed(Direction)

// Places as many as it can of the `count` that a host lacks of an optional companion, and returns
// what's left over.
internal fn fill(
  edit layout: Layout,
  catalog: Catalog,
  host: Size,
  companion: Companion,
  count: Size,
  effort: Size,
  edit rng: Rng,
) -> Unmet? {
  spec rule = Rule.companion(host, companion)
  proved require catalog.is_from(layout.objects) and not companion.is_required
  proved require wishes_of(layout.objects, layout.placements, host).has(companion)
  proved require are_groups_whole(layout.objects, layout.placements)
  claim layout.room == old layout.room and layout.objects == old layout.objects
  claim has_grown(old layout.placements, layout.placements)
  claim are_groups_whole(layout.objects, layout.placements)
  claim if result is some(rest) {
    rest.object == companion.object and rest.rule == rule and rest.count > 0
  }

  claim has_gained(
    old layout.placements,
    layout.placements,
    companion.object,
    rule,
    count - (result?.count else 0),
  )

  luck = copy rng
  var wish = Wish.of_companion(layout, catalog, host, companion, count, edit rng)
  if count > 1 {
    start = layout.placements.size
    wish.count -= fill_best(edit layout, catalog, wish, effort, luck)
    if wish.count == 0 { return none }

    // The rest are tried at every position that's left, to say why they don't fit.
    members = layout.placements[start..].filter(it => it.rule == wish.rule)
    taken = Set.of(members.map(it => (it.area, it.facing)))
    wish.positions.retain(it => not taken.has((it.area, it.facing)))
  }

  grant(edit layout, catalog, wish, effort, edit rng)
}

// Places the wish's companions in the order that takes the most, and returns how many. The neatest
// order wins a tie.
fn fill_best(edit layout: Layout, catalog: Catalog, wish: Wish, effort: Size, luck: Rng) -> Size {
  proved require catalog.is_from(layout.objects) and wish.suits(layout)
  proved require are_groups_whole(layout.objects, layout.placements) and not is_required(wish.rule)
  claim layout.room == old layout.room and layout.objects == old layout.objects
  claim has_grown(old layout.placements, layout.placements)
  claim are_groups_whole(layout.objects, layout.placements)
  claim result <= wish.count
  claim has_gained(old layout.placements, layout.placements, wish.object.name, wish.rule, result)

  :companion(host, companion) = wish.rule else panic("the wish is a companion's")
  walkways = layout.walkways()
  open = wish.positions.filter(it => layout.might_take(wish.object, it, walkways))
  most = most_apart(open, wish.count)
  if most == 0 { return 0 }

  placement = layout.placements[host]
  slots = relations.most_slots(catalog.get(placement.object), companion.relation)
  fillings = [Filling.spread(most)][..]
    + List.filled_by(min(most - 1, slots), fewer => Filling.spread(fewer + 1)).reversed()
    + Side.all.map(side => Filling.pushed(placement.facing.toward(side)))

  start = layout.placements.size
  likely = Wish { ..wish, count: most, positions: open }
  var best = fillings[0], best_count = 0
  for filling in fillings {
    invariant layout.placements == old layout.placements

    if filling is :spread(asked) and asked <= best_count { continue }
    placed = fill_in_order(edit layout, catalog, likely, wish.count, filling, effort, luck)
    if placed == most or placed == 0 { return placed }
    if placed > best_count { (best, best_count) = (filling, placed) }
    layout.keep_first(start)
  }

  fill_in_order(edit layout, catalog, likely, wish.count, best, effort, luck)
}

// Places as many as it can in that order, and returns how many. The wish's positions are in their
// neatest order for all that the host `lacked`.
fn fill_in_order(
  edit layout: Layout,
  catalog: Catalog,
  wish: Wish,
  lacked: Size,
  filling: Filling,
  effort: Size,
  luck: Rng,
) -> Size {
  proved require catalog.is_from(layout.objects) and wish.suits(layout)
  proved require are_groups_whole(layout.objects, layout.placements) and not is_required(wish.rule)
  claim layout.room == old layout.room and layout.objects == old layout.objects
  claim has_grown(old layout.placements, layout.placements)
  claim are_groups_whole(layout.objects, layout.placements)
  claim result <= wish.count
  claim has_gained(old layout.placements, layout.placements, wish.object.name, wish.rule, result)

  :companion(host, companion) = wish.rule else panic("the wish is a companion's")
  var ordered = copy wish
  match filling {
    :spread(asked) if asked == lacked => {}  // They come in that order.
    :spread(asked) => {
      // Those that were kept have their share of the spread.
      spread = asked + companion.count - lacked
      var rng = copy luck
      neat = relations.companion_positions(layout, catalog, host, companion, spread, edit rng)
      is_open = Set.of(wish.positions)
      ordered.positions = neat.filter(it => is_open.has(it))
    }
    :pushed(first) => ordered.positions.sort_by(it => {
      turns = (Int(it.facing) - Int(first)).floor_mod(4)
      (turns, skimming.lag(it.area, it.facing), skimming.lag(it.area, it.facing.toward(:left)))
    })
  }

  var rng = copy luck
  wish.count - (grant(edit layout, catalog, ordered, effort, edit rng)?.count else 0)
}

// At most how many of the positions could be taken without overlapping, up to a limit. It pins
// cells until each position has a pin, and no two that are taken can share one.
fn most_apart(positions: [Position], limit: Size) -> Size {
  claim result <= limit

  if skimming.holds(positions, limit) { return limit }

  areas = positions.map(it => it.area)
  var pins = List<Rect>()
  for area in areas.sorted_by(it => (it.y + it.depth, it.x + it.width, it.width)) {
    if pins.size == limit { break }
    if pins.any(it => it.overlaps(area)) { continue }
    pins.push(Rect { x: area.x + area.width - 1, y: area.y + area.depth - 1, width: 1, depth: 1 })
  }

  pins.size
}
