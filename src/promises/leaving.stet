// What's left when something is taken out.

part of layouts

// Just the placement at `index` has gone, with its companions and theirs. The rest are as they were
// and in their order, and nothing has been added.
internal spec fn is_left_of(before: [Placement], index: Int, after: [Placement]) -> Bool {
  is_selection(before, survivors(before, index, before.size), after)
}

// Whether the placement at `at` is the one at `index`, or its companion, or theirs.
internal spec fn goes_with(placements: [Placement], index: Int, at: Int) -> Bool {
  decreases at

  at == index
    or (placements.get(at) is some(it)
      and it.rule is :companion(host, _)
      and host < at
      and goes_with(placements, index, host))
}

// The positions of those that stay, among the first `count`.
internal spec fn survivors(placements: [Placement], index: Int, count: Int) -> [Int] {
  decreases count
  claim every at in result { 0 <= at < count and not goes_with(placements, index, at) }
  claim is_rising(result)

  if count <= 0 { return [] }
  earlier = survivors(placements, index, count - 1)
  if goes_with(placements, index, count - 1) { earlier } else { earlier + [count - 1] }
}

spec fn is_rising(indexes: [Int]) -> Bool {
  every j in 0..indexes.size {
    every i in 0..j { indexes[i] < indexes[j] }
  }
}

// Each placement is the one that was at its old index, with the same host and surface.
internal spec fn is_selection(before: [Placement], old_indexes: [Int], after: [Placement]) -> Bool {
  after.size == old_indexes.size and every i, it in after {
    0 <= old_indexes[i] < before.size and is_same(before[old_indexes[i]], it, old_indexes)
  }
}

spec fn is_same(was: Placement, it: Placement, old_indexes: [Int]) -> Bool {
  it == Placement { ..was, surface: it.surface, rule: it.rule }
    and is_same_rule(was.rule, it.rule, old_indexes)
    and match it.surface {
      none => was.surface is none
      some(below) => below < old_indexes.size
        and was.surface is some(was_below)
        and was_below == old_indexes[below]
    }
}

internal spec fn is_same_rule(was: Rule, rule: Rule, old_indexes: [Int]) -> Bool {
  match rule {
    :anchor(_) | :by_itself => was == rule
    :companion(host, wish) => host < old_indexes.size
      and was is :companion(was_host, was_wish)
      and was_host == old_indexes[host]
      and was_wish == wish
  }
}
