// Finds the required companions that kept objects lack. A kept object can't be withdrawn, so they
// all have to fit together.

part of groups

// The required companions of the kept objects couldn't all be placed.
pub data CompanionError {
  // The kept object that the misfit is for, directly or through other companions.
  index: Size,
  object: Text,
  // What was refused in the try that came closest, and why.
  misfit: Text,
  refusal: Refusal,
  // Whether the search ran out of effort. If not, there's no way to place them all together.
  gave_up: Bool,
}

CompanionError is Shown {
  fn text(self) -> Text {
    verdict = if @gave_up { "the search gave up on" } else { "there's no way to place" }
    "{verdict} the companions of kept object {@index} ({@object}): "
      + "its required {@misfit} doesn't fit, as {@refusal.explanation}"
  }
}

// The kept objects with all of their required companions, and theirs.
internal fn supply(kept: Layout, catalog: Catalog, effort: Size, edit rng: Rng) -> Layout
    fails CompanionError {
  var layout = kept
  start = kept.placements.size
  hosts = List.filled_by(start, index => Size(index))

  // Any real miss is nearer than this one.
  var search = Search { hosts, start, allowance: effort, nearest: Miss { object: "", placed: -1 } }
  outcome = search.complete(edit layout, catalog, edit rng)
  if outcome is :whole { return layout }

  Miss { object: misfit, refusal, owner, .. } = search.nearest
  index = owner else panic("every member is there for one of the hosts")
  object = layout.placements[index].object
  fail CompanionError { index, object, misfit, refusal, gave_up: outcome is :undecided }
}
