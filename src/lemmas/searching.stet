// Why the search leaves groups whole.

part of groups

spec fn is_required(rule: Rule) -> Bool { rule is :companion(_, wish) and wish.is_required }

// No object has more of a required companion than it asks for.
spec fn has_no_surplus(objects: [Object], placements: [Placement]) -> Bool {
  opaque
  every host: Size {
    every wish: Companion {
      if wish.is_required {
        granted(placements, host, wish) <= asked(wishes_of(objects, placements, host), wish)
      }
    }
  }
}

// The host lacks no required companion.
spec fn is_supplied(objects: [Object], placements: [Placement], host: Int) -> Bool {
  every wish: Companion {
    if wish.is_required {
      granted(placements, host, wish) >= asked(wishes_of(objects, placements, host), wish)
    }
  }
}

// The members of a group whose turns come before some turn lack no required companion.
spec fn is_supplied_up_to(
  objects: [Object],
  placements: [Placement],
  turns: Turns,
  turn: Int,
) -> Bool {
  end = turns.start + turn - turns.hosts.size
  end <= placements.size
    and every host in turns.start..end { is_supplied(objects, placements, host) }
}

// All that has changed is that objects were added, none of which is marked as kept.
internal spec fn has_grown(before: [Placement], after: [Placement]) -> Bool {
  before.is_prefix_of(after) and every i in before.size..after.size { not after[i].is_kept }
}

// Those were all required companions.
spec fn has_only_gained_required(before: [Placement], after: [Placement]) -> Bool {
  has_grown(before, after) and every i in before.size..after.size { is_required(after[i].rule) }
}

// The later layout is the earlier one with its required companions.
internal spec fn is_supplied_from(earlier: Layout, later: Layout) -> Bool {
  later.room == earlier.room
    and later.objects == earlier.objects
    and has_grown(earlier.placements, later.placements)
    and are_groups_whole(later.objects, later.placements)
    and is_fit_to_start(later.objects, later.placements)
}

// The host requires the companion, and lacks at least that many.
spec fn Need.is_open(self, objects: [Object], placements: [Placement]) -> Bool {
  wishes = wishes_of(objects, placements, @host)
  wishes.has(@companion)
    and @companion.is_required
    and @count > 0
    and granted(placements, @host, @companion) + @count <= asked(wishes, @companion)
}

// The choice is for what a host lacked, and the placements after that are its members.
spec fn Choice.is_sound(self, layout: Layout, turns: Turns) -> Bool {
  objects = layout.objects
  placements = layout.placements
  end = @start + @chosen.size
  end <= placements.size
    and @chosen.size <= @wish.count
    and is_supplied_up_to(objects, placements[..@start], turns, @turn)
    and @wish.rule is :companion(host, wish)
    and host < @start
    and wish.is_required
    and granted(placements[..@start], host, wish) + @wish.count
      <= asked(wishes_of(objects, placements, host), wish)
    and @wish.suits(layout)
}

// The host would have room for a new member even if all the placements from `start` on were its
// twins.
proof fn add_member(objects: [Object], before: [Placement], after: [Placement], start: Size) {
  require has_no_surplus(objects, before), start <= before.size
  require after.last() is some(new)
    and after == before + [new]
    and new.rule is :companion(host, wish)
    and granted(before[..start], host, wish) + before.size - start
      < asked(wishes_of(objects, before, host), wish)
  claim has_no_surplus(objects, after)

  prove before == before[..start] + before[start..]
}

// A host comes before its companions, so withdrawing the last placements leaves no surplus.
proof fn withdraw(objects: [Object], placements: [Placement], count: Size) {
  require has_no_surplus(objects, placements),
    is_all_invited(objects, placements),
    count <= placements.size
  claim has_no_surplus(objects, placements[..count])
}

proof fn withdraw_any(objects: [Object], placements: [Placement]) {
  require has_no_surplus(objects, placements), is_all_invited(objects, placements)
  claim every count in 0..=placements.size { has_no_surplus(objects, placements[..count]) } by {
    withdraw(objects, placements, count)
  }
}

// Whole groups stay so when members are added that lack nothing themselves.
proof fn stay_whole(objects: [Object], before: [Placement], after: [Placement]) {
  require are_groups_whole(objects, before), before.is_prefix_of(after)
  require has_no_surplus(objects, after)
  require every host in before.size..after.size { is_supplied(objects, after, host) }
  claim are_groups_whole(objects, after)
}

proof fn stay_supplied(objects: [Object], before: [Placement], after: [Placement], turn: Int) {
  require before.is_prefix_of(after), is_supplied_up_to(objects, before, every_placement, turn)
  claim is_supplied_up_to(objects, after, every_placement, turn)
}

// Adding required companions leaves the optional ones as they were.
proof fn stay_fit(objects: [Object], before: [Placement], after: [Placement]) {
  require is_fit_to_start(objects, before),
    has_only_gained_required(before, after),
    has_no_surplus(objects, after)
  claim is_fit_to_start(objects, after)
}
