// What it means for the accounts to be right when something is taken out. This is only for proofs,
// and is never compiled.

part of groups

// Each companion of an object that's there is placed, unmet or taken out, as often as that object
// asks for it.
internal spec fn are_companions_counted(
  objects: [Object],
  placements: [Placement],
  unmet: [Unmet],
  taken_out: [TakenOut],
) -> Bool {
  every host: Size {
    every wish: Companion {
      granted(placements, host, wish) + missing(unmet, host, wish) + taken(taken_out, host, wish)
        == asked(wishes_of(objects, placements, host), wish)
    }
  }
}

// The wish that the placement at `index` had met is taken out once more than before. Every other
// wish for an anchor, or of an object that's left, is unmet and taken out as often as it was.
internal spec fn is_reported_as_taken_out(before: Plan, index: Size, after: Plan) -> Bool {
  placements = before.placements()
  placements.get(index) is some(it)
    and are_still_missing(before.unmet, survivors(placements, index, placements.size), after.unmet)
    and is_taken_once_more(
      before.taken_out,
      it,
      survivors(placements, index, placements.size),
      after.taken_out,
    )
    and every name: Text {
      anchors_placed(after.placements(), name) + Int(is_anchor(it, name))
        == anchors_placed(placements, name)
    }
}

// Each wish is unmet as often as it was, under its host's new number. A host that's gone has none.
internal spec fn are_still_missing(before: [Unmet], old_indexes: [Int], after: [Unmet]) -> Bool {
  (every name: Text {
    anchors_missing(after, name) == anchors_missing(before, name)
  })
    and every host: Size {
      every wish: Companion {
        missing(after, host, wish)
          == if host < old_indexes.size { missing(before, old_indexes[host], wish) } else { 0 }
      }
    }
}

internal spec fn is_taken_once_more(
  before: [TakenOut],
  it: Placement,
  old_indexes: [Int],
  after: [TakenOut],
) -> Bool {
  (every name: Text {
    anchors_taken(after, name) == anchors_taken(before, name) + Int(is_anchor(it, name))
  })
    and every host: Size {
      every wish: Companion {
        taken(after, host, wish)
          == if host < old_indexes.size {
            taken(before, old_indexes[host], wish) + Int(meets(it, old_indexes[host], wish))
          } else {
            0
          }
      }
    }
}

spec fn is_anchor(it: Placement, name: Str) -> Bool { it.object == name and it.rule is :anchor(_) }

spec fn meets(it: Placement, host: Int, wish: Companion) -> Bool {
  it.object == wish.object and is_for(it.rule, host, wish)
}

spec fn anchors_taken(taken_out: [TakenOut], name: Str) -> Int {
  taken_out.sum(it => if it.object == name and it.rule is :anchor(_) { it.count } else { 0 })
}

spec fn taken(taken_out: [TakenOut], host: Int, wish: Companion) -> Int {
  taken_out.sum(it => if it.object == wish.object and is_for(it.rule, host, wish) {
    it.count
  } else {
    0
  })
}
