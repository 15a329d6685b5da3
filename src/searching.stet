// The search backtracks, so a member that doesn't fit makes those before it try other positions.
// It relies on this: adding an object never makes room for another. So a position that has failed
// needn't be tried again, and the order in which a group's members are added doesn't matter.

part of groups

// A member that was refused, when `placed` others of its group were in place. Its `owner` is the
// placement from before the search that it's wanted for, directly or through other members.
data Miss { object: Text, placed: Int, refusal: Refusal, owner: Size? }

// Whether another try came closer: it placed more, or as many and met a later refusal.
fn Miss.is_beaten_by(self, placed: Int, refusal: Refusal) -> Bool {
  (placed, Int(refusal)) > (@placed, Int(@refusal))
}

// The first wins a tie.
fn nearer(take first: Miss?, take second: Miss?) -> Miss? {
  if first is some(a) and second is some(b) and a.is_beaten_by(b.placed, b.refusal) {
    return second
  }

  first else second
}

type Outcome = whole | impossible | undecided

// A search for required companions, which it finds in the order of `turns`. Its members are the
// placements from `turns.start` on. A setback is costly work that came to nothing: a position that
// would have cut a walkway, or a step back.
type Search { turns: Turns, allowance: Int, setbacks: Int = 0, nearest: Miss? = none }

// A search for a new group, whose first member is the next to be placed.
fn Search.for_group(layout: Layout, allowance: Int) -> Search {
  Search { turns: Turns { start: layout.placements.size }, allowance }
}

// A search for all that some placements lack.
fn Search.for_hosts(layout: Layout, hosts: [Size], allowance: Int) -> Search {
  Search { turns: Turns { hosts, start: layout.placements.size }, allowance }
}

// The positions that have been chosen for a required companion, and the next to try. They only go
// up, since trying the same ones in another order would be no use. Its members are the placements
// from `start` on.
type Choice { turn: Size, wish: Wish, start: Size, chosen: List<Size> = [], next: Size = 0 }

// Tries a group with its first member at one position. Leaves the layout as it was, unless the
// group is whole.
fn Search.try_group(
  edit self,
  edit layout: Layout,
  catalog: Catalog,
  wish: Wish,
  position: Position,
  edit rng: Rng,
) -> Outcome {
  proved require catalog.is_from(layout.objects) and wish.suits(layout)
  proved require wish.positions.has(position) and @turns.start == layout.placements.size
  proved require are_groups_whole(layout.objects, layout.placements) and not is_required(wish.rule)
  claim layout.room == old layout.room and layout.objects == old layout.objects
  claim if result is not :whole { layout.placements == old layout.placements }
  claim has_grown(old layout.placements, layout.placements)
  claim are_groups_whole(layout.objects, layout.placements)
  claim if result is :whole {
    has_gained(old layout.placements, layout.placements, wish.object.name, wish.rule, 1)
  }

  if not @try_member(edit layout, wish, position) { return :impossible }

  outcome = @complete(edit layout, catalog, edit rng)
  proof if outcome is :whole {
    gain_group(old layout.placements, layout.placements, wish.object.name, wish.rule)
  }

  outcome
}

// Adds every required companion that the hosts and the members lack, or else withdraws all the
// members.
fn Search.complete(edit self, edit layout: Layout, catalog: Catalog, edit rng: Rng) -> Outcome {
  spec founded = old layout.placements
  proved require catalog.is_from(layout.objects) and @turns.start <= layout.placements.size
  proved require has_no_surplus(layout.objects, layout.placements)
  claim layout.room == old layout.room and layout.objects == old layout.objects
  claim if result is not :whole { layout.placements == founded[..old @turns.start] }
  claim if result is :whole {
    has_only_gained_required(founded, layout.placements)
      and has_no_surplus(layout.objects, layout.placements)
      and every host in old @turns.start..layout.placements.size {
        is_supplied(layout.objects, layout.placements, host)
      }
  }

  var choices = List<Choice>()
  while @setbacks <= @allowance {
    invariant layout.room == old layout.room and layout.objects == old layout.objects
    invariant @turns == old @turns
    invariant has_only_gained_required(founded, layout.placements)
    invariant has_no_surplus(layout.objects, layout.placements)

    // Each choice remembers a state in which the turns before its own were done. Stepping back only
    // withdraws what was placed after that.
    invariant every it in choices { founded.size <= it.start and it.is_sound(layout, @turns) }

    invariant every j, later in choices {
      every i in 0..j { choices[i].start + choices[i].chosen.size <= later.start }
    }

    invariant layout.placements.size
      == if choices.last() is some(it) { it.start + it.chosen.size } else { founded.size }

    if choices.last() is not some(last) or last.chosen.size == last.wish.count {
      from = choices.last()?.turn else 0
      Need { turn, host, companion, count } =
        next_need(layout, catalog, @turns, from) else return :whole
      members = Wish.of_companion(layout, catalog, host, companion, count, edit rng)
      choices.push(Choice { turn, wish: members, start: layout.placements.size })
    }

    edit choice = choices[choices.size - 1]
    if choice.wish.positions.get(choice.next) is some(next) {
      spec before = layout.placements
      if @try_member(edit layout, choice.wish, next) {
        proof add_member(layout.objects, before, layout.placements, choice.start)
        choice.chosen.push(choice.next)
      }

      choice.next += 1
    } else {
      @note_dead_end(layout, choice)
      @setbacks += 1
      proof withdraw_any(layout.objects, layout.placements)
      layout.keep_first(undo_last(edit choices) else @turns.start)
      if choices.is_empty() { return :impossible }
    }
  }

  layout.keep_first(@turns.start)
  :undecided
}

fn Search.try_member(edit self, edit layout: Layout, wish: Wish, position: Position) -> Bool {
  proved require wish.suits(layout) and wish.positions.has(position)
  claim layout.room == old layout.room
    and layout.objects == old layout.objects
    and @turns == old @turns
  claim if result {
    is_one_more(
      old layout.placements,
      layout.placements,
      wish.object.name,
      wish.rule,
      is_kept: false,
    )
  } else {
    layout.placements == old layout.placements
  }

  refusal = layout.place(wish.object, position, wish.rule) else return true
  if refusal is :cuts_walkway { @setbacks += 1 }
  @note_miss(layout, wish, refusal)
  false
}

fn Search.note_miss(edit self, layout: Layout, wish: Wish, refusal: Refusal) {
  placed = layout.placements.size - @turns.start
  if @nearest is some(it) and not it.is_beaten_by(placed, refusal) { return }

  @nearest = Miss { object: wish.object.name, placed, refusal, owner: @owner_of(layout, wish.rule) }
}

fn Search.owner_of(self, layout: Layout, rule: Rule) -> Size? {
  var next = rule
  while next is :companion(host, _) {
    if host < @turns.start { return host }
    next = layout.placements[host].rule
  }

  none
}

// Notes that a member has no position left to try. It also looks at the positions that earlier
// members of the same wish passed over, as long as one of those could be a nearer miss.
fn Search.note_dead_end(edit self, layout: Layout, choice: Choice) {
  wish = choice.wish
  @note_miss(layout, wish, :no_space)
  if @nearest is some(it) and it.placed > layout.placements.size - @turns.start { return }

  for index, position in wish.positions[..choice.chosen.last() else 0] {
    if @nearest?.refusal == layout.last_refusal(wish.object, position) { return }
    if choice.chosen.has(index) { continue }
    if layout.refusal(wish.object, position, wish.rule) is some(refusal) {
      @note_miss(layout, wish, refusal)
    }
  }
}

// Moves on from the position that was chosen last. Returns how many placements came before it, or
// none if none has been chosen.
fn undo_last(edit choices: List<Choice>) -> Size? {
  claim choices.size <= old choices.size
  claim every i, it in choices {
    was = (old choices)[i]
    it.turn == was.turn
      and it.wish == was.wish
      and it.start == was.start
      and it.chosen.size <= was.chosen.size
  }

  claim match choices.last() {
    none => result is none
    some(it) => result is some(size) and size == it.start + it.chosen.size
  }

  while edit choices.last() is some(choice) {
    if choice.chosen.pop() is some(index) {
      choice.next = index + 1
      return choice.start + choice.chosen.size
    }

    _ = choices.pop()
  }

  none
}
