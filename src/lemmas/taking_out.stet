// Why the accounts stay right when something is taken out.

part of groups

// The object has been counted toward its rule's wish, and nothing else has changed.
internal spec fn has_one_more(
  before: [TakenOut],
  object: Str,
  rule: Rule,
  after: [TakenOut],
) -> Bool {
  (every name: Text {
    anchors_taken(after, name) == anchors_taken(before, name) + Int(is_anchor(object, rule, name))
  })
    and every host: Int {
      every wish: Companion {
        taken(after, host, wish) == taken(before, host, wish) + Int(meets(object, rule, host, wish))
      }
    }
}

internal spec fn are_still_taken(
  before: [TakenOut],
  old_indexes: [Int],
  after: [TakenOut],
) -> Bool {
  (every name: Text { anchors_taken(after, name) == anchors_taken(before, name) })
    and every host: Size {
      every wish: Companion {
        taken(after, host, wish)
          == if host < old_indexes.size { taken(before, old_indexes[host], wish) } else { 0 }
      }
    }
}

// The lists differ only in why the wishes are unmet.
internal spec fn are_same_wishes(before: [Unmet], after: [Unmet]) -> Bool {
  after.size == before.size and every i, it in after {
    it.object == before[i].object and it.count == before[i].count and it.rule == before[i].rule
  }
}

internal proof fn count_the_same(before: [Unmet], after: [Unmet]) {
  require are_same_wishes(before, after)
  claim every name: Text {
    anchors_missing(after, name) == anchors_missing(before, name)
  }

  claim every host: Int {
    every wish: Companion { missing(after, host, wish) == missing(before, host, wish) }
  }

  decreases before.size

  if before.size > 0 {
    count_the_same(before[..before.size - 1], after[..before.size - 1])
  }
}

proof fn survive_in_order(placements: [Placement], index: Int, fewer: Int, more: Int) {
  require 0 <= fewer <= more
  claim survivors(placements, index, fewer).is_prefix_of(survivors(placements, index, more))
  decreases more

  if fewer < more { survive_in_order(placements, index, fewer, more - 1) }
}

// A host that's left has lost none of its companions, except the one that was taken out.
proof fn keep_companions(
  before: [Placement],
  index: Size,
  after: [Placement],
  host: Size,
  wish: Companion,
  count: Int,
) {
  spec old_indexes = survivors(before, index, before.size)

  require is_left_of(before, index, after), looks_back(before), index < before.size
  require host < after.size, 0 <= count <= before.size

  spec it = before[index]
  spec left = survivors(before, index, count)
  claim left.size <= after.size
  claim granted(after[..left.size], host, wish)
      + Int(index < count and meets(it.object, it.rule, old_indexes[host], wish))
    == granted(before[..count], old_indexes[host], wish)

  decreases count

  survive_in_order(before, index, count, before.size)
  if count > 0 { keep_companions(before, index, after, host, wish, count - 1) }
}

proof fn keep_anchors(before: [Placement], index: Size, after: [Placement], name: Str, count: Int) {
  require is_left_of(before, index, after), index < before.size, 0 <= count <= before.size

  spec it = before[index]
  spec left = survivors(before, index, count)
  claim left.size <= after.size
  claim anchors_placed(after[..left.size], name)
      + Int(index < count and is_anchor(it.object, it.rule, name))
    == anchors_placed(before[..count], name)

  decreases count

  survive_in_order(before, index, count, before.size)
  if count > 0 { keep_anchors(before, index, after, name, count - 1) }
}

// So what's left lacks just the object that was taken out.
proof fn lose_one(before: [Placement], index: Size, after: [Placement]) {
  spec old_indexes = survivors(before, index, before.size)

  require is_left_of(before, index, after), index < before.size
  require looks_back(before), looks_back(after)

  spec it = before[index]
  claim every name: Text {
    anchors_placed(after, name) + Int(is_anchor(it.object, it.rule, name))
      == anchors_placed(before, name)
  } by {
    keep_anchors(before, index, after, name, before.size)
  }

  claim every host in 0..after.size {
    every wish: Companion {
      granted(after, host, wish) + Int(meets(it.object, it.rule, old_indexes[host], wish))
        == granted(before, old_indexes[host], wish)
    }
  } by {
    keep_companions(before, index, after, host, wish, before.size)
  }

  claim every host: Size {
    every wish: Companion { host < after.size or granted(after, host, wish) == 0 }
  }
}

// Its host is one companion short, which is counted as taken out, and wasn't required.
internal proof fn stay_counted(
  plan: Plan,
  index: Size,
  after: Layout,
  unmet: [Unmet],
  taken_out: [TakenOut],
) {
  spec before = plan.placements()
  spec old_indexes = survivors(before, index, before.size)

  require index < before.size, not is_required(before[index].rule)
  require after.objects == plan.objects(), is_left_of(before, index, after.placements)
  require are_still_missing(plan.unmet, old_indexes, unmet)
  require is_taken_once_more(plan.taken_out, before[index], old_indexes, taken_out)

  spec it = before[index]
  claim are_groups_whole(after.objects, after.placements)
  claim are_companions_counted(after.objects, after.placements, unmet, taken_out)
  claim every name: Text {
    anchors_placed(after.placements, name) + Int(is_anchor(it.object, it.rule, name))
      == anchors_placed(before, name)
  }

  lose_one(before, index, after.placements)
  prove every host in 0..after.placements.size {
    wishes_of(after.objects, after.placements, host)
      == wishes_of(after.objects, before, old_indexes[host])
  }
}
