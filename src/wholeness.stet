// What it means for groups to be whole, and why the search leaves them so. This is only for proofs,
// and is never compiled.

part of groups

// Every object has exactly the companions that it requires, and no other has a required one's rule.
pub spec fn are_groups_whole(objects: [Object], placements: [Placement]) -> Bool {
  every host: Size {
    every wish: Companion {
      if wish.is_required {
        granted(placements, host, wish) == asked(wishes_of(objects, placements, host), wish)
      }
    }
  }
}

// How many of the wished-for object are there for that wish of that host.
spec fn granted(placements: [Placement], host: Int, wish: Companion) -> Int {
  placements.count(it => it.object == wish.object and is_for(it.rule, host, wish))
}

spec fn is_for(rule: Rule, host: Int, wish: Companion) -> Bool {
  rule is :companion(own_host, own_wish) and own_host == host and own_wish == wish
}

// An object may list the same wish several times.
spec fn asked(wishes: [Companion], wish: Companion) -> Int {
  wishes.sum(it => if it == wish { it.count } else { 0 })
}

spec fn is_required(rule: Rule) -> Bool { rule is :companion(_, wish) and wish.is_required }

// The required companions before a slot are all there, and none from it on.
spec fn is_filled_up_to(
  objects: [Object],
  placements: [Placement],
  last_host: Int,
  entry: Int,
) -> Bool {
  opaque
  every host: Size {
    every wish: Companion {
      if wish.is_required {
        granted(placements, host, wish)
          == asked_before(objects, placements, last_host, entry, host, wish)
      }
    }
  }
}

// How many a host asks for, in the slots that come before one of `last_host`'s.
spec fn asked_before(
  objects: [Object],
  placements: [Placement],
  last_host: Int,
  entry: Int,
  host: Int,
  wish: Companion,
) -> Int {
  wishes = wishes_of(objects, placements, host)
  if host < last_host {
    asked(wishes, wish)
  } else if host == last_host {
    asked(wishes[..max(0, min(entry, wishes.size))], wish)
  } else {
    0
  }
}

proof fn start_group(objects: [Object], before: [Placement], first: Placement) {
  require are_groups_whole(objects, before), not is_required(first.rule)
  claim is_filled_up_to(objects, before + [first], before.size, 0)
}

proof fn pass_entry(objects: [Object], placements: [Placement], host: Int, entry: Int) {
  require is_filled_up_to(objects, placements, host, entry)
  require wishes_of(objects, placements, host).get(entry) is some(wish)
    and (not wish.is_required or wish.count == 0)
  claim is_filled_up_to(objects, placements, host, entry + 1)
}

proof fn pass_host(objects: [Object], placements: [Placement], host: Int, entry: Int) {
  require is_filled_up_to(objects, placements, host, entry)
  require entry >= wishes_of(objects, placements, host).size
  claim is_filled_up_to(objects, placements, host + 1, 0)
}

proof fn end_group(objects: [Object], placements: [Placement]) {
  require is_filled_up_to(objects, placements, placements.size, 0)
  claim are_groups_whole(objects, placements)
}

proof fn fill_slot(layout: Layout, choice: Choice) {
  require choice.is_sound(layout) and choice.chosen.size == choice.wish.count
  require choice.start + choice.chosen.size == layout.placements.size
  claim is_filled_up_to(layout.objects, layout.placements, choice.slot.host, choice.slot.entry + 1)

  // The members add to their own wish's count, and to no other.
  Slot { host, entry } = choice.slot
  before = layout.placements[..choice.start]
  members = layout.placements[choice.start..]
  ask_next(layout.objects, before, layout.placements, host, entry)
  prove layout.placements == before + members
  prove every other: Size {
    every wish: Companion {
      granted(members, other, wish)
        == if is_for(choice.wish.rule, other, wish) { wish.count } else { 0 }
    }
  }
}

// The choice is for the first slot that was empty, and the placements after that are its members.
spec fn Choice.is_sound(self, layout: Layout) -> Bool {
  objects = layout.objects
  placements = layout.placements
  Slot { host, entry } = @slot
  end = @start + @chosen.size
  host < @start
    and end <= placements.size
    and is_filled_up_to(objects, placements[..@start], host, entry)
    and wishes_of(objects, placements, host).get(entry) is some(wish)
    and wish.is_required
    and is_for(@wish.rule, host, wish)
    and @wish.object.name == wish.object
    and @wish.count == wish.count
    and @wish.suits(layout)
    and every i in @start..end {
      placements[i].object == wish.object and placements[i].rule == @wish.rule
    }
}
