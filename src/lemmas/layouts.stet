// How a layout changes, and why what's left keeps every promise when something is taken out.

part of layouts

// Whether all that has changed is that the object was added, for the rule.
internal spec fn is_one_more(
  before: [Placement],
  after: [Placement],
  name: Str,
  rule: Rule,
  is_kept: Bool,
) -> Bool {
  after.last() is some(new)
    and after == before + [new]
    and new.object == name
    and new.rule == rule
    and new.is_kept == is_kept
}

// The one list gives each survivor's new position, and the other its old one.
internal spec fn are_inverse(new_indexes: [Size?], old_indexes: [Int]) -> Bool {
  (every at, it in new_indexes {
    if it is some(i) { i < old_indexes.size and old_indexes[i] == at }
  })
    and every i, at in old_indexes {
      0 <= at < new_indexes.size and new_indexes[at] is some(new) and new == i
    }
}

// Whatever carries an object, or is its host, comes before it.
internal spec fn looks_back(placements: [Placement]) -> Bool {
  every i, it in placements {
    (if it.surface is some(below) { below < i })
      and (if it.rule is :companion(host, _) { host < i })
  }
}

proof fn keep_order(before: [Placement], old_indexes: [Int], after: [Placement]) {
  require is_selection(before, old_indexes, after), is_rising(old_indexes), looks_back(before)
  claim looks_back(after)
}

proof fn keep_promises(layout: Layout, old_indexes: [Int], after: [Placement]) {
  spec before = layout.placements
  spec room = layout.room
  spec objects = layout.objects

  require is_selection(before, old_indexes, after), is_rising(old_indexes)

  claim is_all_as_listed(objects, after)
  claim is_all_invited(objects, after)
  claim all_follow_rules(room, objects, after)
  claim has_no_overlaps(after)
  claim is_all_supported(room, after)
  claim doors_can_open(room, after)
  claim doors_are_clear_behind(room, after)
  claim windows_are_clear(room, objects, after)
  claim has_clearances(room, after)
  claim are_approaches_clear(after)
  claim is_all_reachable(room, after)

  keep_order(before, old_indexes, after)

  // An object that's left has the same stack under it.
  prove every i in 0..after.size {
    base_of(after[..i], position_of(after[i]))
      == base_of(before[..old_indexes[i]], position_of(before[old_indexes[i]]))
  }

  prove every i in 0..after.size {
    every j in 0..after.size {
      if carries(before[..old_indexes[i]], old_indexes[j], before[old_indexes[i]].surface) {
        carries(after[..i], j, after[i].surface)
      }
    }
  }

  reach_with_fewer(floor_in(room), obstacles_in(room, before), obstacles_in(room, after))
}
