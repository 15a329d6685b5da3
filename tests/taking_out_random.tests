// Random plans that are emptied one placement at a time, and judged by the model at each step.

import furnish { CompanionError, Options, Placement, RequiredByHost, Rule, arrange }
import random
import ./draws { Case, crowded_counter, random_case, valid_kept }
import ./generated { expect_rules_and_accounts }
import ./helpers { endless_effort }
import ./model { goes_with }
import ./pictures { expect_hosts_are_named }
import ./trials { can_add, is_refused_as_reported }

// A plain room, a crowded counter, or a room with kept objects.
fn any_case(seed: Int, largest: Int, effort: Size) -> Case {
  var rng = random.new(seed)
  kind = rng.below(3)
  if kind == 0 { return crowded_counter(seed, effort) }

  case = random_case(seed, largest, effort)
  if kind == 1 { return case }

  (kept, _) = valid_kept(edit rng, case.room, case.catalog, 4)
  options = Options { seed, effort, attempts: 1 }
  plan = arrange(case.room, case.catalog, case.anchors, options, kept) catch CompanionError(_) {
    return case
  }

  Case { ..case, plan }
}

data Step { before: Case, index: Size, after: Case }

// Takes out placements at random until none is left. Just the required companions are refused.
fn steps_from(first: Case, seed: Int) -> List<Step> {
  var rng = random.new(seed), case = first, steps = List<Step>()
  while not case.plan.placements().is_empty() {
    placements = case.plan.placements()
    index = rng.below(placements.size)
    Placement { object, rule, .. } = placements[index]
    plan = case.plan.take_out(index) catch RequiredByHost(error) {
      expect rule is :companion(host_index, wish)
        and wish.is_required
        and error
          == RequiredByHost { index, object, host_index, host: placements[host_index].object }
      continue
    }

    expect not (rule is :companion(_, wish) and wish.is_required)
    after = Case { ..case, plan }
    steps.push(Step { before: case, index, after })
    case = after
  }

  steps
}

// The rule as it was numbered before, given where each placement that's left was.
fn as_before(rule: Rule, old_indexes: [Size]) -> Rule {
  if rule is :companion(host, wish) { :companion(old_indexes[host], wish) } else { rule }
}

test "just the object and what it invited go, and the rest is as it was" (seed: Int) {
  set_time_limit(120s)
  for Step { before, index, after } in steps_from(any_case(seed, 9, 200), seed) {
    items = before.items()
    left = List.filled_by(items.size, it => Size(it)).filter(it => not goes_with(items, index, it))
    expect left.map(it => before.plan.placements()[it]) == after.plan.placements().map(it => {
      Placement {
        ..it,
        surface: it.surface.map(below => left[below]),
        rule: as_before(it.rule, left),
      }
    })

    expect after.plan.unmet.map(it => (it.object, it.count, as_before(it.rule, left)))
      == before.plan.unmet
        .filter(it => it.rule is not :companion(host, _) or left.has(host))
        .map(it => (it.object, it.count, it.rule))

    // Each wish is reported once, and the accounts below show that its count is right.
    taken = after.plan.taken_out
    expect taken.all(it => it.count > 0 and it.rule is not :by_itself)
    expect Set.of(taken.map(it => (it.object, it.rule))).size == taken.size
  }
}

test "what's left keeps every rule, and can be explained and kept" (seed: Int) {
  set_time_limit(120s)
  for Step { after, .. } in steps_from(any_case(seed, 7, 200), seed).first_items(4) {
    expect_rules_and_accounts(after)
    expect_hosts_are_named(after.plan)

    kept = after.plan.keep_all()
    again = arrange(after.room, after.catalog, [], Options { effort: 0, attempts: 1 }, kept)
    expect again.keep_all()[..kept.size] == kept
  }
}

test "an unmet wish fits now just if it can be added, unless the search gave up" (seed: Int) {
  set_time_limit(120s)
  effort = each(0, endless_effort)
  for Step { after, .. } in steps_from(any_case(seed, 6, effort), seed).first_items(3) {
    for wish in after.plan.unmet {
      if wish.gave_up {
        expect effort != endless_effort and not wish.fits_now
      } else {
        expect wish.fits_now == can_add(after, wish)
      }

      // Its misfit is refused in this plan, and not just in the one before.
      if not wish.fits_now {
        expect is_refused_as_reported(after, wish, after.plan.placements().size)
      }
    }
  }
}

test "the random steps of taking out include the rarer kinds" {
  set_time_limit(120s)
  steps = List.filled_by(200, seed => steps_from(any_case(seed, 6, 200), seed)).join([])
  plans = steps.map(it => it.after.plan)
  expect plans.any(plan => plan.unmet.any(it => it.fits_now and it.rule is :anchor(_)))
  expect plans.any(plan => plan.unmet.any(it => it.fits_now and it.rule is :companion(_, _)))
  expect plans.any(plan => plan.taken_out.any(it => it.count > 1))
  expect steps.any(it => it.before.plan.placements()[it.index].rule is :by_itself)

  // Something that's left stands on a surface whose number has changed.
  expect steps.any(
    step => step.after.plan.placements()
      .any(it => it.surface is some(below) and below >= step.index)
  )
}
