// Quick tries take the positions that src/skimming.stet picks, and never step back. They may find a
// group, but can't show that there's none.

part of groups

// A quick try places all that's wanted, or else nothing, at a cost in setbacks.
type Tried = placed | failed(Int)

// Makes up to `count` neat tries and then as many packed ones, while each kind's share of the
// effort lasts. `make_try` is given the try's number and its allowance. Returns the number of the
// first that's placed.
fn skim(
  survey: Survey,
  count: Size,
  effort: Size,
  make_try: fn(Size, QuickTry, Int) -> Tried,
) -> Size? {
  for is_neat in [true, false] {
    var effort_left: Int = if is_neat { effort / 8 } else { effort / 2 }
    for number in 0..count {
      if effort_left <= 0 { break }
      :failed(cost) = make_try(number, QuickTry { survey, is_neat }, effort_left) else return number
      effort_left -= cost
    }
  }

  none
}

// Makes quick tries all over the room until one places a group, and returns its position.
fn skim_for_group(
  edit layout: Layout,
  catalog: Catalog,
  wish: Wish,
  effort: Size,
  edit rng: Rng,
) -> Position? {
  proved require catalog.is_from(layout.objects) and wish.suits(layout)
  proved require are_groups_whole(layout.objects, layout.placements) and not is_required(wish.rule)
  claim layout.room == old layout.room and layout.objects == old layout.objects
  claim if result is none { layout.placements == old layout.placements }
  claim has_grown(old layout.placements, layout.placements)
  claim are_groups_whole(layout.objects, layout.placements)
  claim if result is not none {
    has_gained(old layout.placements, layout.placements, wish.object.name, wish.rule, 1)
  }

  survey = Survey(layout, catalog, [wish.object.name])
  positions = skimming.spread_out(layout, survey, wish.object, wish.positions, effort / 2)
  found = try skim(survey, positions.size, effort, (number, quick, allowance) => {
    invariant layout.room == old layout.room and layout.objects == old layout.objects
    invariant layout.placements == old layout.placements

    var search = Search.for_group(layout, allowance)
    is_whole = search.try_member(edit layout, wish, positions[number])
      and search.complete_quickly(edit layout, catalog, quick, edit rng)
    if not is_whole { return :failed(search.setbacks) }

    proof stay_whole(layout.objects, old layout.placements, layout.placements)
    proof gain_group(old layout.placements, layout.placements, wish.object.name, wish.rule)
    :placed
  })

  positions[found]
}

// Makes quick tries until one places all that the hosts lack. They can't move, so the tries differ
// in which host goes first and in the corners that members are pushed into. Even with endless
// effort, there are no more tries than cells, much as for an anchor.
fn skim_for_hosts(
  edit layout: Layout,
  catalog: Catalog,
  hosts: [Size],
  effort: Size,
  edit rng: Rng,
) -> Bool {
  proved require catalog.is_from(layout.objects)
    and has_no_surplus(layout.objects, layout.placements)
  claim layout.room == old layout.room and layout.objects == old layout.objects
  claim has_only_gained_required(old layout.placements, layout.placements)
  claim has_no_surplus(layout.objects, layout.placements)
  claim result or layout.placements == old layout.placements

  survey = Survey(layout, catalog, hosts.map(it => layout.placements[it].object))
  var order = copy hosts
  found = skim(survey, layout.room.width * layout.room.depth, effort, (_, quick, allowance) => {
    var search = Search.for_hosts(layout, order, allowance)
    if search.complete_quickly(edit layout, catalog, quick, edit rng) { return :placed }

    rng.shuffle(edit order)
    :failed(max(1, search.setbacks))
  })

  found is not none
}

// Adds every required companion that the hosts and the members lack. At the first dead end, or when
// the allowance runs out, it withdraws all the members instead and returns false.
fn Search.complete_quickly(
  edit self,
  edit layout: Layout,
  catalog: Catalog,
  quick: QuickTry,
  edit rng: Rng,
) -> Bool {
  spec founded = old layout.placements
  proved require catalog.is_from(layout.objects) and @turns.start <= layout.placements.size
  proved require has_no_surplus(layout.objects, layout.placements)
  claim layout.room == old layout.room and layout.objects == old layout.objects
  claim if not result { layout.placements == founded[..old @turns.start] }
  claim if result {
    has_only_gained_required(founded, layout.placements)
      and has_no_surplus(layout.objects, layout.placements)
      and every host in old @turns.start..layout.placements.size {
        is_supplied(layout.objects, layout.placements, host)
      }
  }

  var turn: Size = 0
  while @setbacks <= @allowance {
    first = next_need(layout, catalog, @turns, turn) else return true
    need = tightest_need(layout, catalog, quick.survey, first)
    turn = need.turn
    if not @meet_quickly(edit layout, catalog, need, quick, edit rng) {
      @setbacks += layout.placements.size - @turns.start
      break
    }
  }

  layout.keep_first(@turns.start)
  false
}

// Places members at the first positions of a shortlist that take them, and returns whether that
// met the need.
fn Search.meet_quickly(
  edit self,
  edit layout: Layout,
  catalog: Catalog,
  need: Need,
  quick: QuickTry,
  edit rng: Rng,
) -> Bool {
  spec start = old layout.placements.size
  proved require catalog.is_from(layout.objects) and need.is_open(layout.objects, layout.placements)
  proved require has_no_surplus(layout.objects, layout.placements)
  claim layout.room == old layout.room and layout.objects == old layout.objects
  claim @turns == old @turns
  claim has_only_gained_required(old layout.placements, layout.placements)
  claim has_no_surplus(layout.objects, layout.placements)

  wish = Wish.of_companion(layout, catalog, need.host, need.companion, need.count, edit rng)
  @setbacks += skimming.cost_of_shortlist(layout.room, wish.positions.size)
  var placed = 0
  for position in quick.shortlist(layout, wish.object, wish.positions, need.count, edit rng) {
    invariant @turns == old @turns and layout.placements.size == start + placed

    if placed >= need.count or @setbacks > @allowance { break }
    spec before = layout.placements
    if @try_member(edit layout, wish, position) {
      proof add_member(layout.objects, before, layout.placements, start)
      placed += 1
    }
  }

  placed == need.count
}

// Of all that the same host lacks, the companion with the fewest footholds, so that the others
// don't take its place.
fn tightest_need(layout: Layout, catalog: Catalog, survey: Survey, take first: Need) -> Need {
  proved require catalog.is_from(layout.objects)
    and first.is_open(layout.objects, layout.placements)
  claim result.turn == old first.turn and result.is_open(layout.objects, layout.placements)

  var need = first, fewest: Size? = none
  wishes = catalog.get(layout.placements[need.host].object).companions
  for entry, companion in wishes {
    footholds = survey.foothold_count(companion.object) else continue
    if not companion.is_required or (fewest is some(it) and it <= footholds) { continue }
    count = lacking(layout.placements, need.host, wishes, entry)
    if count > 0 {
      need = Need { ..need, companion, count }
      fewest = footholds
    }
  }

  need
}
