// Places an object together with its required companions and theirs, or not at all.
//
// The search backtracks, so a member that doesn't fit makes those before it try other positions.
// It relies on this: adding an object never makes room for another. So a position that has failed
// needn't be tried again, and the order in which a group's members are added doesn't matter.
// Only that search says that a group doesn't fit. Skimming is a shortcut to one that does.

part accounts, filling, recounts, reseating, supplying, takings, wholeness

import random { Rng }
import ./catalogs { Catalog, Companion, Object, named }
import ./geometry { Direction, Rect, Side }
import ./layouts {
  Layout, Placement, Position, Refusal, Rule, follows_rule, has_footprint, is_all_invited,
  is_invited, is_left_of, is_one_more, looks_back, survivors, wishes_of,
}
import ./plans { Plan, TakenOut, Unmet }
import ./relations
import ./skimming { QuickTry }
import ./spots { Taste }
import ./surveys { Survey }

// `count` of an object, wanted by a rule, at any of the positions. The best position is first.
internal data Wish { object: read Object, rule: Rule, count: Size, positions: List<Position> }

// Whether the layout may be asked to place the object at any of the positions.
internal spec fn Wish.suits(self, layout: Layout) -> Bool {
  named(layout.objects, @object.name) == @object
    and is_invited(layout.objects, layout.placements, @object.name, @rule)
    and every it in @positions {
      has_footprint(@object, it)
        and follows_rule(layout.room, layout.placements, @object, it, @rule, is_kept: false)
    }
}

// A wish for one of the named object, as an anchor.
internal fn Wish.of_anchor(
  layout: Layout,
  catalog: Catalog,
  name: Str,
  taste: Taste,
  edit rng: Rng,
) -> Wish {
  from catalog

  object = catalog.get(name)
  positions = spots.anchor_positions(layout, object, taste, edit rng)
  Wish { object, rule: :anchor(object.spot), count: 1, positions }
}

internal fn Wish.of_companion(
  layout: Layout,
  catalog: Catalog,
  host: Size,
  companion: Companion,
  count: Size,
  edit rng: Rng,
) -> Wish {
  from catalog
  proved require catalog.is_from(layout.objects)
  proved require wishes_of(layout.objects, layout.placements, host).has(companion)
  claim result.suits(layout)
  claim result.rule == :companion(host, companion) and result.count == count

  Wish {
    object: catalog.get(companion.object),
    rule: :companion(host, companion),
    count,
    positions: relations.companion_positions(
      layout,
      catalog,
      host,
      companion,
      companion.count,
      edit rng,
    ),
  }
}

// Places as many of the wish's groups as fit, and returns what's left over. Each group may have
// `effort` setbacks, besides those of skimming.
internal fn grant(
  edit layout: Layout,
  catalog: Catalog,
  wish: Wish,
  effort: Size,
  edit rng: Rng,
) -> Unmet? {
  proved require catalog.is_from(layout.objects) and wish.suits(layout)
  proved require are_groups_whole(layout.objects, layout.placements) and not is_required(wish.rule)
  claim layout.room == old layout.room and layout.objects == old layout.objects
  claim has_grown(old layout.placements, layout.placements)
  claim are_groups_whole(layout.objects, layout.placements)
  claim if result is some(rest) {
    rest.object == wish.object.name and rest.rule == wish.rule and rest.count > 0
  }

  claim has_gained(
    old layout.placements,
    layout.placements,
    wish.object.name,
    wish.rule,
    wish.count - (result?.count else 0),
  )

  var waiting = Deque.of(wish.positions), left = wish.count
  var effort_left: Int = effort, turn = 1, has_skimmed = false
  (head_start, skim_effort) = skimming.schedule(layout.room, wish.object, effort)

  // An undecided try may be of a group that fits, so its miss is forgotten once a group is placed.
  // `nearest_certain` leaves those tries out.
  var nearest: Miss? = none, nearest_certain: Miss? = none
  while left > 0 and effort_left >= 0 and waiting.pop_front() is some(position) {
    invariant has_gained(
      old layout.placements,
      layout.placements,
      wish.object.name,
      wish.rule,
      wish.count - left,
    )
    invariant every it in waiting { wish.positions.has(it) }

    var search = Search.for_group(layout, min(allowance_for(turn), effort_left))
    outcome = search.try_group(edit layout, catalog, wish, position, edit rng)
    if outcome is not :whole {
      effort_left -= search.setbacks
      nearest = nearer(nearest, search.nearest)
      if outcome is :undecided {
        waiting.push_back(position)
        turn += 1
      } else {
        nearest_certain = nearer(nearest_certain, search.nearest)
      }

      // Skimming leaves every position waiting, except one where it places a group.
      if has_skimmed or effort - effort_left <= head_start or waiting.is_empty() { continue }
      has_skimmed = true
      taken = skim(edit layout, catalog, wish, skim_effort, edit rng) else continue
      waiting.retain(it => it != taken)
    }

    left -= 1
    effort_left = effort
    has_skimmed = false
    nearest = nearest_certain
  }

  if left == 0 { return none }

  // If nothing was refused, the object had no position left to try.
  Unmet {
    object: wish.object.name,
    count: left,
    rule: wish.rule,
    misfit: nearest?.object else wish.object.name,
    refusal: nearest?.refusal else :no_space,
    gave_up: not waiting.is_empty(),
  }
}

// How many setbacks a position may have before the next one gets its turn. It runs 16, 32, 16, 64,
// 16 and so on, so a hopeless position can't use up all the effort, and a hard one still gets
// enough.
fn allowance_for(turn: Int) -> Int { 16 * (turn & -turn) }

// Makes quick tries all over the room until one places a group, and returns its position. The neat
// tries come first.
fn skim(
  edit layout: Layout,
  catalog: Catalog,
  wish: Wish,
  effort: Size,
  edit rng: Rng,
) -> Position? {
  proved require catalog.is_from(layout.objects) and wish.suits(layout)
  proved require are_groups_whole(layout.objects, layout.placements) and not is_required(wish.rule)
  claim layout.room == old layout.room and layout.objects == old layout.objects
  claim if result is none { layout.placements == old layout.placements }
  claim has_grown(old layout.placements, layout.placements)
  claim are_groups_whole(layout.objects, layout.placements)
  claim if result is not none {
    has_gained(old layout.placements, layout.placements, wish.object.name, wish.rule, 1)
  }

  survey = Survey(layout, catalog, [wish.object.name])
  positions = skimming.spread_out(layout, survey, wish.object, wish.positions, effort / 2)
  for is_neat in [true, false] {
    var effort_left = skimming.share_of(effort, is_neat)
    for position in positions {
      if effort_left <= 0 { break }
      var search = Search.for_group(layout, effort_left)
      quick = QuickTry { survey, is_neat }
      outcome = search.try_group(edit layout, catalog, wish, position, edit rng, quick)
      if outcome is :whole { return position }
      effort_left -= search.setbacks
    }
  }

  none
}

// A member that was refused, when `placed` others of its group were in place. Its `owner` is the
// placement from before the search that it's wanted for, directly or through other members.
data Miss { object: Text, placed: Int, refusal: Refusal, owner: Size? }

// It's higher for a try that came closer.
fn Miss.closeness(self) -> (Int, Int) { (@placed, Int(@refusal)) }

// The first wins a tie.
fn nearer(take first: Miss?, take second: Miss?) -> Miss? {
  if first is some(a) and second is some(b) and b.closeness() > a.closeness() { return second }
  first else second
}

type Outcome = whole | impossible | undecided

// A search for required companions, which it finds in the order of `turns`. Its members are the
// placements from `turns.start` on. A setback is costly work that came to nothing: a position that
// would have cut a walkway, or a step back.
type Search { turns: Turns, allowance: Int, setbacks: Int = 0, nearest: Miss? = none }

// A search for a new group, whose first member is the next to be placed.
fn Search.for_group(layout: Layout, allowance: Int) -> Search {
  Search { turns: Turns { start: layout.placements.size }, allowance }
}

// A search for all that some placements lack.
fn Search.for_hosts(layout: Layout, hosts: [Size], allowance: Int) -> Search {
  Search { turns: Turns { hosts, start: layout.placements.size }, allowance }
}

// The positions that have been chosen for a required companion, and the next to try. They only go
// up, since trying the same ones in another order would be no use. Its members are the placements
// from `start` on.
type Choice { turn: Size, wish: Wish, start: Size, chosen: List<Size> = [], next: Size = 0 }

// Tries a group with its first member at one position. Leaves the layout as it was, unless the
// group is whole.
fn Search.try_group(
  edit self,
  edit layout: Layout,
  catalog: Catalog,
  wish: Wish,
  position: Position,
  edit rng: Rng,
  quick: QuickTry? = none,
) -> Outcome {
  proved require catalog.is_from(layout.objects) and wish.suits(layout)
  proved require wish.positions.has(position) and @turns.start == layout.placements.size
  proved require are_groups_whole(layout.objects, layout.placements) and not is_required(wish.rule)
  claim layout.room == old layout.room and layout.objects == old layout.objects
  claim if result is not :whole { layout.placements == old layout.placements }
  claim has_grown(old layout.placements, layout.placements)
  claim are_groups_whole(layout.objects, layout.placements)
  claim if result is :whole {
    has_gained(old layout.placements, layout.placements, wish.object.name, wish.rule, 1)
  }

  if not @try_member(edit layout, wish, position) { return :impossible }

  outcome = @complete(edit layout, catalog, edit rng, quick)
  proof if outcome is :whole {
    gain_group(old layout.placements, layout.placements, wish.object.name, wish.rule)
  }

  outcome
}

// Adds every required companion that the hosts and the members lack, or else withdraws all the
// members. A quick try ends at its first dead end.
fn Search.complete(
  edit self,
  edit layout: Layout,
  catalog: Catalog,
  edit rng: Rng,
  quick: QuickTry? = none,
) -> Outcome {
  spec founded = old layout.placements
  proved require catalog.is_from(layout.objects) and @turns.start <= layout.placements.size
  proved require has_no_surplus(layout.objects, layout.placements)
  claim layout.room == old layout.room and layout.objects == old layout.objects
  claim if result is not :whole { layout.placements == founded[..old @turns.start] }
  claim if result is :whole {
    has_only_gained_required(founded, layout.placements)
      and has_no_surplus(layout.objects, layout.placements)
      and every host in old @turns.start..layout.placements.size {
        is_supplied(layout.objects, layout.placements, host)
      }
  }

  var choices = List<Choice>()
  while @setbacks <= @allowance {
    invariant layout.room == old layout.room and layout.objects == old layout.objects
    invariant @turns == old @turns
    invariant has_only_gained_required(founded, layout.placements)
    invariant has_no_surplus(layout.objects, layout.placements)

    // Each choice remembers a state in which the turns before its own were done. Stepping back only
    // withdraws what was placed after that.
    invariant every it in choices { founded.size <= it.start and it.is_sound(layout, @turns) }

    invariant every j, later in choices {
      every i in 0..j { choices[i].start + choices[i].chosen.size <= later.start }
    }

    invariant layout.placements.size
      == if choices.last() is some(it) { it.start + it.chosen.size } else { founded.size }

    if choices.last() is not some(last) or last.chosen.size == last.wish.count {
      from = choices.last()?.turn else 0
      var need = next_need(layout, catalog, @turns, from) else return :whole
      if quick is some(it) { need = tightest_need(layout, catalog, it.survey, need) }
      Need { turn, host, companion, count } = need
      var members = Wish.of_companion(layout, catalog, host, companion, count, edit rng)
      if quick is some(it) {
        @setbacks += skimming.cost_of_shortlist(layout.room, members.positions.size)
        members.positions =
          it.shortlist(layout, members.object, members.positions, members.count, edit rng)
      }

      choices.push(Choice { turn, wish: members, start: layout.placements.size })
    }

    edit choice = choices[choices.size - 1]
    if choice.wish.positions.get(choice.next) is some(next) {
      spec before = layout.placements
      if @try_member(edit layout, choice.wish, next) {
        proof add_member(layout.objects, before, layout.placements, choice.start)
        choice.chosen.push(choice.next)
      }

      choice.next += 1
    } else if quick is not none {
      @setbacks += layout.placements.size - @turns.start
      break
    } else {
      @note_dead_end(layout, choice)
      @setbacks += 1
      proof withdraw_any(layout.objects, layout.placements)
      layout.keep_first(undo_last(edit choices) else @turns.start)
      if choices.is_empty() { return :impossible }
    }
  }

  layout.keep_first(@turns.start)
  :undecided
}

fn Search.try_member(edit self, edit layout: Layout, wish: Wish, position: Position) -> Bool {
  proved require wish.suits(layout) and wish.positions.has(position)
  claim layout.room == old layout.room
    and layout.objects == old layout.objects
    and @turns == old @turns
  claim if result {
    is_one_more(
      old layout.placements,
      layout.placements,
      wish.object.name,
      wish.rule,
      is_kept: false,
    )
  } else {
    layout.placements == old layout.placements
  }

  refusal = layout.place(wish.object, position, wish.rule) else return true
  if refusal is :cuts_walkway { @setbacks += 1 }
  @note_miss(layout, wish, refusal)
  false
}

fn Search.note_miss(edit self, layout: Layout, wish: Wish, refusal: Refusal) {
  placed = layout.placements.size - @turns.start
  owner = @owner_of(layout, wish.rule)
  @nearest = nearer(@nearest, Miss { object: wish.object.name, placed, refusal, owner })
}

fn Search.owner_of(self, layout: Layout, rule: Rule) -> Size? {
  var next = rule
  while next is :companion(host, _) {
    if host < @turns.start { return host }
    next = layout.placements[host].rule
  }

  none
}

// Notes that a member has no position left to try. It also looks at the positions that earlier
// members of the same wish passed over, as long as one of those could be a nearer miss.
fn Search.note_dead_end(edit self, layout: Layout, choice: Choice) {
  wish = choice.wish
  @note_miss(layout, wish, :no_space)
  if @nearest is some(it) and it.placed > layout.placements.size - @turns.start { return }

  for index, position in wish.positions[..choice.chosen.last() else 0] {
    if @nearest?.refusal == layout.last_refusal(wish.object, position) { return }
    if choice.chosen.has(index) { continue }
    if layout.refusal(wish.object, position, wish.rule) is some(refusal) {
      @note_miss(layout, wish, refusal)
    }
  }
}

// The order in which placements get their required companions: first the `hosts`, and then every
// placement from `start` on.
data Turns { hosts: List<Size> = [], start: Size }

const every_placement = Turns { start: 0 }

fn Turns.host_at(self, turn: Size) -> Size {
  if turn < @hosts.size { @hosts[turn] } else { @start + (turn - @hosts.size) }
}

// A host lacks `count` of a required companion.
data Need { turn: Size, host: Size, companion: Companion, count: Size }

// The first required companion that's lacking, in the turn `from` or a later one.
fn next_need(layout: Layout, catalog: Catalog, turns: Turns, from: Size) -> Need? {
  spec objects = layout.objects
  spec placements = layout.placements
  proved require catalog.is_from(objects) and turns.start <= placements.size
  proved require is_supplied_up_to(objects, placements, turns, from)
  claim match result {
    none => every host in turns.start..placements.size { is_supplied(objects, placements, host) }
    some(it) =>
      is_supplied_up_to(objects, placements, turns, it.turn) and it.is_open(objects, placements)
  }

  for turn in from..turns.hosts.size + (layout.placements.size - turns.start) {
    invariant is_supplied_up_to(objects, placements, turns, turn)

    host = turns.host_at(turn)
    wishes = catalog.get(layout.placements[host].object).companions
    for entry, companion in wishes {
      invariant every wish: Companion {
        if wish.is_required {
          granted(placements, host, wish) >= asked(wishes[..entry], wish)
        }
      }

      if not companion.is_required { continue }
      count = lacking(layout.placements, host, wishes, entry)
      if count > 0 { return Need { turn, host, companion, count } }
    }
  }

  none
}

// Of all that the same host lacks, the companion with the fewest footholds, so that the others
// don't take its place.
fn tightest_need(layout: Layout, catalog: Catalog, survey: Survey, take first: Need) -> Need {
  proved require catalog.is_from(layout.objects)
    and first.is_open(layout.objects, layout.placements)
  claim result.turn == old first.turn and result.is_open(layout.objects, layout.placements)

  var need = first, fewest: Size? = none
  wishes = catalog.get(layout.placements[need.host].object).companions
  for entry, companion in wishes {
    footholds = survey.foothold_count(companion.object) else continue
    if not companion.is_required or (fewest is some(it) and it <= footholds) { continue }
    count = lacking(layout.placements, need.host, wishes, entry)
    if count > 0 {
      need = Need { ..need, companion, count }
      fewest = footholds
    }
  }

  need
}

// How many the placements lack of one entry in a host's wishes. If it lists the same wish several
// times, those that are there count toward the earlier entries first.
internal fn lacking(placements: [Placement], host: Size, wishes: [Companion], entry: Size) -> Size {
  require entry < wishes.size
  spec present = granted(placements, host, wishes[entry])
  claim result
    == max(present, asked(wishes[..entry + 1], wishes[entry]))
      - max(present, asked(wishes[..entry], wishes[entry]))

  wish = wishes[entry]
  var spare = placements.count(it => {
    it.rule is :companion(own_host, own_wish)
      and own_host == host
      and own_wish == wish
      and it.object == wish.object
  })

  for index, earlier in wishes[..entry] {
    invariant spare == max(0, present - asked(wishes[..index], wish))

    if earlier == wish { spare = max(0, spare - wish.count) }
  }

  max(0, wish.count - spare)
}

// Moves on from the position that was chosen last. Returns how many placements came before it, or
// none if none has been chosen.
fn undo_last(edit choices: List<Choice>) -> Size? {
  claim choices.size <= old choices.size
  claim every i, it in choices {
    was = (old choices)[i]
    it.turn == was.turn
      and it.wish == was.wish
      and it.start == was.start
      and it.chosen.size <= was.chosen.size
  }

  claim match choices.last() {
    none => result is none
    some(it) => result is some(size) and size == it.start + it.chosen.size
  }

  while edit choices.last() is some(choice) {
    if choice.chosen.pop() is some(index) {
      choice.next = index + 1
      return choice.start + choice.chosen.size
    }

    _ = choices.pop()
  }

  none
}
