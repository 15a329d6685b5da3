// What it means for groups to be whole, and why the search leaves them so. This is only for proofs,
// and is never compiled.

part of groups

// Every object has exactly the companions that it requires, and no other has a required one's rule.
pub spec fn are_groups_whole(objects: [Object], placements: [Placement]) -> Bool {
  every host: Size {
    every wish: Companion {
      if wish.is_required {
        granted(placements, host, wish) == asked(wishes_of(objects, placements, host), wish)
      }
    }
  }
}

// How many of the wished-for object are there for that wish of that host.
spec fn granted(placements: [Placement], host: Int, wish: Companion) -> Int {
  placements.count(it => it.object == wish.object and is_for(it.rule, host, wish))
}

spec fn is_for(rule: Rule, host: Int, wish: Companion) -> Bool {
  rule is :companion(own_host, own_wish) and own_host == host and own_wish == wish
}

// An object may list the same wish several times.
spec fn asked(wishes: [Companion], wish: Companion) -> Int {
  wishes.sum(it => if it == wish { it.count } else { 0 })
}

spec fn is_required(rule: Rule) -> Bool { rule is :companion(_, wish) and wish.is_required }

// No object has more of a required companion than it asks for.
spec fn has_no_surplus(objects: [Object], placements: [Placement]) -> Bool {
  every host: Size {
    every wish: Companion {
      if wish.is_required {
        granted(placements, host, wish) <= asked(wishes_of(objects, placements, host), wish)
      }
    }
  }
}

// The host lacks no required companion.
spec fn is_supplied(objects: [Object], placements: [Placement], host: Int) -> Bool {
  every wish: Companion {
    if wish.is_required {
      granted(placements, host, wish) >= asked(wishes_of(objects, placements, host), wish)
    }
  }
}

// The members of a group whose turns come before some turn lack no required companion.
spec fn is_supplied_up_to(
  objects: [Object],
  placements: [Placement],
  hosts: [Size],
  start: Int,
  turn: Int,
) -> Bool {
  start + turn - hosts.size <= placements.size
    and every host in start..start + turn - hosts.size { is_supplied(objects, placements, host) }
}

// All that has changed is that required companions were added.
spec fn has_only_gained_required(before: [Placement], after: [Placement]) -> Bool {
  before.is_prefix_of(after) and every i in before.size..after.size { is_required(after[i].rule) }
}

// The choice is for what a host lacked, and the placements after that are its members.
spec fn Choice.is_sound(self, layout: Layout, hosts: [Size], group_start: Size) -> Bool {
  objects = layout.objects
  placements = layout.placements
  end = @start + @chosen.size
  end <= placements.size
    and @chosen.size <= @wish.count
    and is_supplied_up_to(objects, placements[..@start], hosts, group_start, @turn)
    and @wish.rule is :companion(host, wish)
    and host < @start
    and wish.is_required
    and granted(placements[..@start], host, wish) + @wish.count
      <= asked(wishes_of(objects, placements, host), wish)
    and @wish.suits(layout)
}
