// Asks the model what comes of trying an unmet wish again.

import furnish { Refusal, Unmet }
import ./draws { Case }
import ./model { Trial, Wanted }

// Tries the wish again, with just the first `count` of the plan's placements.
pub fn retry(case: Case, wish: Unmet, count: Size, is_enough: fn(Trial) -> Bool) -> Trial {
  var trial = Trial {}
  wanted = Wanted { name: wish.object, rule: wish.rule }
  trial.add(case.room, case.catalog, case.items()[..count], [wanted], is_enough)
  trial
}

pub fn can_add(case: Case, wish: Unmet) -> Bool {
  retry(case, wish, case.plan.placements().size, it => it.fits).fits
}

// Whether the misfit met that refusal in one of the tries.
pub fn shows(trial: Trial, misfit: Str, refusal: Refusal) -> Bool {
  trial.misses.any(it => it.object == misfit and it.refusal == refusal)
}

// Whether the wish's misfit can meet its refusal, with just the first `count` of the placements.
pub fn is_refused_as_reported(case: Case, wish: Unmet, count: Size) -> Bool {
  trial = retry(case, wish, count, it => shows(it, wish.misfit, wish.refusal))
  shows(trial, wish.misfit, wish.refusal)
}
