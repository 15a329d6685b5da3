// What it means for groups to be whole.

part of groups

// Every object has exactly the companions that it requires, and no other has a required one's rule.
pub spec fn are_groups_whole(objects: [Object], placements: [Placement]) -> Bool {
  every host: Size {
    every wish: Companion {
      if wish.is_required {
        granted(placements, host, wish) == asked(wishes_of(objects, placements, host), wish)
      }
    }
  }
}

// How many of the wished-for object are there for that wish of that host.
internal spec fn granted(placements: [Placement], host: Int, wish: Companion) -> Int {
  placements.count(it => meets(it.object, it.rule, host, wish))
}

// Whether an object that has this rule counts toward that wish of that host.
spec fn meets(object: Str, rule: Rule, host: Int, wish: Companion) -> Bool {
  object == wish.object
    and rule is :companion(own_host, own_wish)
    and own_host == host
    and own_wish == wish
}

// An object may list the same wish several times.
internal spec fn asked(wishes: [Companion], wish: Companion) -> Int {
  wishes.sum(it => if it == wish { it.count } else { 0 })
}
