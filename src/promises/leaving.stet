// What's left when something is taken out, and why it keeps every promise. This is only for proofs,
// and is never compiled. Like the other promises, it calls none of the package's code.

part of layouts

// Just the placement at `index` has gone, with its companions and theirs. The rest are as they were
// and in their order, and nothing has been added.
internal spec fn is_left_of(before: [Placement], index: Int, after: [Placement]) -> Bool {
  is_selection(before, survivors(before, index, before.size), after)
}

// Whether the placement at `at` is the one at `index`, or its companion, or theirs.
internal spec fn goes_with(placements: [Placement], index: Int, at: Int) -> Bool {
  decreases at

  at == index
    or (placements.get(at) is some(it)
      and it.rule is :companion(host, _)
      and host < at
      and goes_with(placements, index, host))
}

// The positions of those that stay, among the first `count`.
internal spec fn survivors(placements: [Placement], index: Int, count: Int) -> [Int] {
  decreases count
  claim every at in result { 0 <= at < count and not goes_with(placements, index, at) }
  claim is_rising(result)

  if count <= 0 { return [] }
  earlier = survivors(placements, index, count - 1)
  if goes_with(placements, index, count - 1) { earlier } else { earlier + [count - 1] }
}

spec fn is_rising(indexes: [Int]) -> Bool {
  every j in 0..indexes.size {
    every i in 0..j { indexes[i] < indexes[j] }
  }
}

// Each placement is the one that was at its old index, with the same host and surface.
internal spec fn is_selection(before: [Placement], old_indexes: [Int], after: [Placement]) -> Bool {
  after.size == old_indexes.size and every i, it in after {
    0 <= old_indexes[i] < before.size and is_same(before[old_indexes[i]], it, old_indexes)
  }
}

spec fn is_same(was: Placement, it: Placement, old_indexes: [Int]) -> Bool {
  it == Placement { ..was, surface: it.surface, rule: it.rule }
    and is_same_rule(was.rule, it.rule, old_indexes)
    and match it.surface {
      none => was.surface is none
      some(below) => below < old_indexes.size
        and was.surface is some(was_below)
        and was_below == old_indexes[below]
    }
}

internal spec fn is_same_rule(was: Rule, rule: Rule, old_indexes: [Int]) -> Bool {
  match rule {
    :anchor(_) | :by_itself => was == rule
    :companion(host, wish) => host < old_indexes.size
      and was is :companion(was_host, was_wish)
      and was_host == old_indexes[host]
      and was_wish == wish
  }
}

// The one list gives each survivor's new position, and the other its old one.
internal spec fn are_inverse(new_indexes: [Size?], old_indexes: [Int]) -> Bool {
  (every at, it in new_indexes {
    if it is some(i) { i < old_indexes.size and old_indexes[i] == at }
  })
    and every i, at in old_indexes {
      0 <= at < new_indexes.size and new_indexes[at] is some(new) and new == i
    }
}

// Whatever carries an object, or is its host, comes before it.
internal spec fn looks_back(placements: [Placement]) -> Bool {
  every i, it in placements {
    (if it.surface is some(below) { below < i })
      and (if it.rule is :companion(host, _) { host < i })
  }
}

proof fn keep_order(before: [Placement], old_indexes: [Int], after: [Placement]) {
  require is_selection(before, old_indexes, after), is_rising(old_indexes), looks_back(before)
  claim looks_back(after)
}

proof fn keep_promises(layout: Layout, old_indexes: [Int], after: [Placement]) {
  spec before = layout.placements
  spec room = layout.room
  spec objects = layout.objects

  require is_selection(before, old_indexes, after), is_rising(old_indexes)

  claim is_all_as_listed(objects, after)
  claim is_all_invited(objects, after)
  claim all_follow_rules(room, objects, after)
  claim has_no_overlaps(after)
  claim is_all_supported(room, after)
  claim doors_can_open(room, after)
  claim doors_are_clear_behind(room, after)
  claim windows_are_clear(room, objects, after)
  claim has_clearances(room, after)
  claim are_approaches_clear(after)
  claim is_all_reachable(room, after)

  keep_order(before, old_indexes, after)

  // An object that's left has the same stack under it.
  prove every i in 0..after.size {
    base_of(after[..i], position_of(after[i]))
      == base_of(before[..old_indexes[i]], position_of(before[old_indexes[i]]))
  }

  prove every i in 0..after.size {
    every j in 0..after.size {
      if carries(before[..old_indexes[i]], old_indexes[j], before[old_indexes[i]].surface) {
        carries(after[..i], j, after[i].surface)
      }
    }
  }

  reach_with_fewer(floor_in(room), obstacles_in(room, before), obstacles_in(room, after))
}
