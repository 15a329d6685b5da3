// Furnishes a room several times, and chooses the best plan.

part rehearsing, retrying

import random { Rng }
import ./arranging { Options, default_attempts }
import ./catalogs { Catalog }
import ./groups {
  CompanionError, Wish, are_groups_whole, grant, has_grown, is_all_accounted_for, is_fit_to_start,
}
import ./growth { Step, grow, names_in }
import ./layouts { Layout }
import ./plans { Plan, Unmet }
import ./relations
import ./spots { Taste }
import ./surveys { Survey }

// Roomy plans look best, so the first attempts try only those.
const roomy_attempts = 8

// The best plan of all the attempts. `bare` is the room with just the kept objects in it.
internal fn best_plan(
  bare: Layout,
  catalog: Frozen<Catalog>,
  anchors: [Text],
  options: Options,
) -> Plan fails CompanionError {
  proved require catalog.is_from(bare.objects) and is_fit_to_start(bare.objects, bare.placements)
  claim if succeeds {
    result.room() == bare.room and result.objects() == bare.objects
  }

  claim if succeeds {
    has_grown(bare.placements, result.placements()) and result.taken_out.is_empty()
  }

  claim if succeeds { are_groups_whole(bare.objects, result.placements()) }
  claim if succeeds {
    is_all_accounted_for(bare.objects, anchors, result.placements(), result.unmet)
  }

  var rng = random.new(options.seed)
  supplied = supply_first(bare, catalog, options, edit rng)
  in_order = List.filled_by(anchors.size, rank => Step { anchor: anchors[rank], rank })
  prove names_in(in_order) == anchors
  var best = grow(supplied, catalog, in_order, options.effort, edit rng)
  if best.unmet.is_empty() or options.attempts == 1 { return best }

  var outlook = Outlook(bare, catalog, anchors), rehearsals = Rehearsals {}
  for attempt in 1..options.attempts {
    verdict = outlook.judge(attempt, best, rehearsals)
    if verdict is :stop { break }
    if verdict is :skip { continue }

    var steps = varied(in_order, attempt, has_anchors(best, anchors), edit rng)

    // The kept objects' companions may have been in the way, so they're placed afresh too.
    start = groups.supply(bare, catalog, options.effort, edit rng) catch _ { copy supplied }

    if verdict is :rehearse_first(casts) {
      opening = rehearsals.run(start, catalog, steps, casts, options.effort, edit rng) else continue

      // The attempt goes on from the rehearsal, with the same luck and with any leaders first.
      steps.sort_by(it => not opening.leaders.has(it.rank))
      rng = copy opening.luck
    }

    plan = grow(start, catalog, steps, options.effort, edit rng)
    if merit(plan, anchors) > merit(best, anchors) { best = plan }
  }

  best
}

// The steps of a later attempt. Every other one is for the most wanted anchor that's missing, so
// later ones stay behind it.
fn varied(in_order: [Step], attempt: Size, has_anchor: [Bool], edit rng: Rng) -> List<Step> {
  claim every name: Text {
    names_in(result).count_of(name) == names_in(in_order).count_of(name)
  }

  var steps = copy in_order
  if attempt % 2 == 1 and has_anchor.find(false) is some(missing) {
    rng.shuffle(edit steps[..missing + 1])
  } else {
    rng.shuffle(edit steps)
  }

  prove is_permutation(steps, in_order)
  if attempt >= roomy_attempts {
    for edit step in steps { step.taste = Taste.all[rng.below(Taste.all.size)] }
  }

  steps
}

// Tries to find the kept objects' required companions until it's clear whether they fit, or there
// are no attempts left. If the first try gives up, they're reseated before the next.
fn supply_first(bare: Layout, catalog: Catalog, options: Options, edit rng: Rng) -> Layout {
  proved require catalog.is_from(bare.objects) and is_fit_to_start(bare.objects, bare.placements)
  claim if succeeds { groups.is_supplied_from(bare, result) }

  var attempt = 0
  loop {
    attempt += 1
    return groups.supply(bare, catalog, options.effort, edit rng) catch error {
      if not error.gave_up { fail error }
      if attempt == 1 and groups.reseat(bare, catalog, options.effort, edit rng) is some(layout) {
        return layout
      }

      if attempt == options.attempts { fail error }
      continue
    }
  }
}

// Which of the anchors a plan has, and then how many objects. So an earlier anchor outweighs all
// later ones, and any anchor outweighs all companions.
fn merit(plan: Plan, anchors: [Text]) -> (List<Bool>, Int) {
  (has_anchors(plan, anchors), plan.placements().size)
}

fn has_anchors(plan: Plan, anchors: [Text]) -> List<Bool> {
  var counts = Map<Text, Int>(), has_anchor = List<Bool>()
  for placement in plan.placements() {
    if placement.rule is :anchor(_) { counts.increment(placement.object) }
  }

  for name in anchors {
    edit count = counts.get_or_insert(name, 0)
    has_anchor.push(count > 0)
    count -= 1
  }

  has_anchor
}
