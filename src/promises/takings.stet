// What it means for the accounts to be right when something is taken out.

part of groups

// The wish that the placement at `index` had met is taken out once more than before. Every other
// wish for an anchor, or of an object that's left, is unmet and taken out as often as it was.
internal spec fn is_reported_as_taken_out(before: Plan, index: Size, after: Plan) -> Bool {
  placements = before.placements()
  placements.get(index) is some(it)
    and are_still_missing(before.unmet, survivors(placements, index, placements.size), after.unmet)
    and is_taken_once_more(
      before.taken_out,
      it,
      survivors(placements, index, placements.size),
      after.taken_out,
    )
    and every name: Text {
      anchors_placed(after.placements(), name) + Int(is_anchor(it.object, it.rule, name))
        == anchors_placed(placements, name)
    }
}

// Each wish is unmet as often as it was, under its host's new number. A host that's gone has none.
internal spec fn are_still_missing(before: [Unmet], old_indexes: [Int], after: [Unmet]) -> Bool {
  (every name: Text {
    anchors_missing(after, name) == anchors_missing(before, name)
  })
    and every host: Size {
      every wish: Companion {
        missing(after, host, wish)
          == if host < old_indexes.size { missing(before, old_indexes[host], wish) } else { 0 }
      }
    }
}

internal spec fn is_taken_once_more(
  before: [TakenOut],
  it: Placement,
  old_indexes: [Int],
  after: [TakenOut],
) -> Bool {
  (every name: Text {
    anchors_taken(after, name)
      == anchors_taken(before, name) + Int(is_anchor(it.object, it.rule, name))
  })
    and every host: Size {
      every wish: Companion {
        taken(after, host, wish)
          == if host < old_indexes.size {
            taken(before, old_indexes[host], wish)
              + Int(meets(it.object, it.rule, old_indexes[host], wish))
          } else {
            0
          }
      }
    }
}
