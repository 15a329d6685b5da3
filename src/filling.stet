// Optional companions take their positions in order, and never step back. Spread as if more would
// fit than do, they leave gaps that are too small for another. So if they aren't all placed,
// they're tried in other orders. Those include all that asking for fewer would have tried, with the
// same luck, so asking for more never gives fewer.

part of groups

// How companions are put in order: spread evenly as if just so many were wanted, or pushed together
// with those that face some way first.
type Order = spread_for(Size) | pushed(Direction)

// What all the orders for a host's optional companion have in common.
type Filling {
  host: Size,
  companion: Companion,
  object: read Object,
  // How many of the companion's `count` the host has already, since they were kept.
  kept_count: Size,
  // The positions that might take one, in their neatest order for the companion's whole `count`.
  positions: List<Position>,
  // No order can place more than this, since no more are wanted or could stand apart.
  ceiling: Size,
  luck: Rng,
}

// Places as many as it can of the `wanted` ones that a host lacks of an optional companion, and
// returns what's left over.
internal fn fill(
  edit layout: Layout,
  catalog: Catalog,
  host: Size,
  companion: Companion,
  wanted: Size,
  effort: Size,
  edit rng: Rng,
) -> Unmet? {
  spec rule = Rule.companion(host, companion)
  proved require catalog.is_from(layout.objects) and not companion.is_required
  proved require wishes_of(layout.objects, layout.placements, host).has(companion)
  proved require are_groups_whole(layout.objects, layout.placements)
  claim layout.room == old layout.room and layout.objects == old layout.objects
  claim has_grown(old layout.placements, layout.placements)
  claim are_groups_whole(layout.objects, layout.placements)
  claim if result is some(rest) {
    rest.object == companion.object and rest.rule == rule and rest.count > 0
  }

  claim has_gained(
    old layout.placements,
    layout.placements,
    companion.object,
    rule,
    wanted - (result?.count else 0),
  )

  luck = copy rng
  wish = Wish.of_companion(layout, catalog, host, companion, wanted, edit rng)
  if wanted <= 1 { return grant(edit layout, catalog, wish, effort, edit rng) }

  walkways = layout.walkways()
  positions = wish.positions.filter(it => layout.might_take(wish.object, it, walkways))
  ceiling = most_apart(positions, wanted)
  kept_count = companion.count - wanted
  filling = Filling { host, companion, object: wish.object, kept_count, positions, ceiling, luck }

  start = layout.placements.size
  placed = filling.place_in_best_order(edit layout, catalog, effort)
  if placed == wanted { return none }

  // The rest are tried at every position that's left, to say why they don't fit.
  members = layout.placements[start..].filter(it => it.rule == wish.rule)
  taken = Set.of(members.map(it => (it.area, it.facing)))
  var rest = Wish { ..wish, count: wanted - placed }
  rest.positions.retain(it => not taken.has((it.area, it.facing)))
  grant(edit layout, catalog, rest, effort, edit rng)
}

// Places the companions in the order that takes the most, and returns how many. The neatest order
// wins a tie.
fn Filling.place_in_best_order(self, edit layout: Layout, catalog: Catalog, effort: Size) -> Size {
  proved require catalog.is_from(layout.objects) and @suits(layout)
  proved require are_groups_whole(layout.objects, layout.placements)
  claim layout.room == old layout.room and layout.objects == old layout.objects
  claim has_grown(old layout.placements, layout.placements)
  claim are_groups_whole(layout.objects, layout.placements)
  claim result <= @ceiling
  claim has_gained(old layout.placements, layout.placements, @object.name, @rule(), result)

  if @ceiling == 0 { return 0 }

  start = layout.placements.size
  orders = @orders(layout, catalog)
  var best = orders[0], best_placed = 0
  for order in orders {
    invariant layout.placements == old layout.placements

    if order is :spread_for(number) and number <= best_placed { continue }
    placed = @place_in(order, edit layout, catalog, effort)
    if placed == @ceiling or placed == 0 { return placed }
    if placed > best_placed { (best, best_placed) = (order, placed) }
    layout.keep_first(start)
  }

  @place_in(best, edit layout, catalog, effort)
}

// The orders that are worth a try, with the neatest first.
fn Filling.orders(self, layout: Layout, catalog: Catalog) -> List<Order> {
  host = layout.placements[@host]
  slots = relations.most_slots(catalog.get(host.object), @companion.relation)
  [Order.spread_for(@ceiling)][..]
    + List.filled_by(min(@ceiling - 1, slots), index => Order.spread_for(index + 1)).reversed()
    + Side.all.map(side => Order.pushed(host.facing.toward(side)))
}

// Places as many as it can in that order, and returns how many.
fn Filling.place_in(
  self,
  order: Order,
  edit layout: Layout,
  catalog: Catalog,
  effort: Size,
) -> Size {
  proved require catalog.is_from(layout.objects) and @suits(layout)
  proved require are_groups_whole(layout.objects, layout.placements)
  claim layout.room == old layout.room and layout.objects == old layout.objects
  claim has_grown(old layout.placements, layout.placements)
  claim are_groups_whole(layout.objects, layout.placements)
  claim result <= @ceiling
  claim has_gained(old layout.placements, layout.placements, @object.name, @rule(), result)

  positions = @positions_in(order, layout, catalog)
  wish = Wish { object: @object, rule: @rule(), count: @ceiling, positions }
  var rng = copy @luck
  @ceiling - (grant(edit layout, catalog, wish, effort, edit rng)?.count else 0)
}

fn Filling.positions_in(self, order: Order, layout: Layout, catalog: Catalog) -> List<Position> {
  claim every it in result { @positions.has(it) }

  match order {
    :spread_for(number) => {
      // Those that were kept have their share of the spread.
      total = @kept_count + number
      if total == @companion.count { return @positions }

      var rng = copy @luck
      neat = relations.companion_positions(layout, catalog, @host, @companion, total, edit rng)
      is_open = Set.of(@positions)
      neat.filter(it => is_open.has(it))
    }
    :pushed(first) => @positions.sorted_by(it => {
      turns = (Int(it.facing) - Int(first)).floor_mod(4)
      (turns, skimming.lag(it.area, it.facing), skimming.lag(it.area, it.facing.toward(:left)))
    })
  }
}

fn Filling.rule(self) -> Rule { :companion(@host, @companion) }

// Whether the layout may be asked to place an optional companion at any of the positions.
spec fn Filling.suits(self, layout: Layout) -> Bool {
  wish = Wish { object: @object, rule: @rule(), count: @ceiling, positions: @positions }
  wish.suits(layout) and not @companion.is_required
}

// At most how many of the positions could be taken without overlapping, up to a limit. It pins
// cells until each position has a pin, and no two that are taken can share one.
fn most_apart(positions: [Position], limit: Size) -> Size {
  claim result <= limit

  if skimming.holds(positions, limit) { return limit }

  areas = positions.map(it => it.area)
  var pins = List<Rect>()
  for area in areas.sorted_by(it => (it.y + it.depth, it.x + it.width, it.width)) {
    if pins.size == limit { break }
    if pins.any(it => it.overlaps(area)) { continue }
    pins.push(Rect { x: area.x + area.width - 1, y: area.y + area.depth - 1, width: 1, depth: 1 })
  }

  pins.size
}
