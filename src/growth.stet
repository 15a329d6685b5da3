// The order in which wishes are tried, and the choice among several tries at the whole room.

part retrying

import random { Rng }
import ./catalogs { Catalog, CatalogError, Object }
import ./groups {
  CompanionError, Wish, are_anchors_tried, ask_next, are_groups_whole, grant, has_grown,
  is_fit_to_start, is_all_accounted_for, is_optional, is_tried_up_to,
}
import ./keeping { Kept, KeptError, are_as_kept }
import ./layouts { Layout }
import ./plans { Plan, Unmet }
import ./relations
import ./rooms { Room, RoomError }
import ./spots { Taste }
import ./surveys { Survey }

pub data Options {
  // The same input and options give the same plan.
  seed: Int = 0,
  // How many times the room may be furnished from scratch, while an unmet wish might be met. A
  // large room spends fewer of the first 24 on optional companions. If the search gives up on the
  // kept objects' companions, it has as many tries at those first.
  attempts: Attempts = default_attempts,
  // How many setbacks the search for one group may have before it gives up. A setback is a position
  // that would cut a walkway, or a member that's taken away to try it elsewhere. Quick tries all
  // over the room may have up to about five eighths as many besides. Each kept object's companions
  // are a group, and so are those of kept objects that are in each other's way. Reseating those
  // ends after this many moves in a row that gain nothing.
  effort: Size = 2_000,
  // A room with more cells is refused, since each takes about 500 bytes. The default allows 100 by
  // 100 meters at 5 cm a cell.
  max_cells: Size = 4_000_000,
}

pub type Attempts = Int where it >= 1

const default_attempts = 24

// Roomy plans look best, so the first attempts try only those.
const roomy_attempts = 8

pub fn arrange(
  room: Room,
  objects: [Object],
  anchors: [Text],
  options: Options,
  kept: [Kept],
) -> Plan fails RoomError | CatalogError | KeptError | CompanionError {
  claim if succeeds { result.room() == room and result.objects() == objects }
  claim if succeeds {
    are_as_kept(kept, result.placements()) and result.taken_out.is_empty()
  }

  claim if succeeds { are_groups_whole(objects, result.placements()) }
  claim if succeeds {
    is_all_accounted_for(objects, anchors, result.placements(), result.unmet)
  }

  // Whatever takes memory for each cell works from a layout.
  claim before Layout.new(laid_out, _) { laid_out.width * laid_out.depth <= options.max_cells }

  if room.width * room.depth > options.max_cells {
    fail RoomError.too_many_cells(options.max_cells)
  }

  empty = Layout(room, objects)
  catalog = Frozen.of(Catalog(objects))
  for name in anchors { catalog.expect_name(name) }

  bare = keeping.lay_out(empty, catalog, kept)

  var rng = random.new(options.seed)
  supplied = supply_first(bare, catalog, options, edit rng)
  in_order = List.filled_by(anchors.size, rank => Step { anchor: anchors[rank], rank })
  prove names_in(in_order) == anchors
  var best = grow(supplied, catalog, in_order, options.effort, edit rng)
  if best.unmet.is_empty() or options.attempts == 1 { return best }

  var survey = Survey(bare, catalog, []), promising = Set<Size>(), has_skipped = false
  for attempt in 1..options.attempts {
    hopes = hopes_of(best, bare, catalog, edit survey)
    if hopes.is_empty() { break }

    is_for_companions = hopes.any(it => it.rule is not :anchor(_)) and is_affordable(best, attempt)
    has_anchor = has_anchors(best, anchors)
    missing = first_missing(anchors, has_anchor, hopes)
    if not is_for_companions and missing.is_empty() { continue }

    var steps = varied(in_order, attempt, has_anchor, edit rng)

    // The kept objects' companions may have been in the way, so they're placed afresh too.
    start = groups.supply(bare, catalog, options.effort, edit rng) catch _ { copy supplied }

    // An anchor is only worth whole attempts once it has been placed in a rehearsal.
    if not is_for_companions and not missing.any(rank => promising.has(rank)) {
      for name in anchors { survey.add(bare, catalog, catalog.get(name)) }
      leads = missing.map(rank => leaders_for(rank, steps, has_anchor, survey))
      var led = copy steps
      found = rehearse(start, catalog, edit led, leads, options.effort, edit rng) else {
        has_skipped = true
        continue
      }

      // If that took luck, the attempt goes on from it. Otherwise the usual order does better.
      promising.add(missing[found])
      if has_skipped { steps = led }
    }

    plan = grow(start, catalog, steps, options.effort, edit rng)
    if merit(plan, anchors) > merit(best, anchors) { best = plan }
  }

  best
}

// The steps of a later attempt. Every other one is for the most wanted anchor that's missing, so
// later ones stay behind it.
fn varied(in_order: [Step], attempt: Size, has_anchor: [Bool], edit rng: Rng) -> List<Step> {
  claim every name: Text {
    names_in(result).count_of(name) == names_in(in_order).count_of(name)
  }

  var steps = copy in_order
  if attempt % 2 == 1 and has_anchor.find(false) is some(missing) {
    rng.shuffle(edit steps[..missing + 1])
  } else {
    rng.shuffle(edit steps)
  }

  prove is_permutation(steps, in_order)
  if attempt >= roomy_attempts {
    for edit step in steps { step.taste = Taste.all[rng.below(Taste.all.size)] }
  }

  steps
}

// Tries to find the kept objects' required companions until it's clear whether they fit, or there
// are no attempts left. If the first try gives up, they're reseated before the next.
fn supply_first(bare: Layout, catalog: Catalog, options: Options, edit rng: Rng) -> Layout {
  proved require catalog.is_from(bare.objects) and is_fit_to_start(bare.objects, bare.placements)
  claim if succeeds { groups.is_supplied_from(bare, result) }

  var attempt = 0
  loop {
    attempt += 1
    return groups.supply(bare, catalog, options.effort, edit rng) catch error {
      if not error.gave_up { fail error }
      if attempt == 1 and groups.reseat(bare, catalog, options.effort, edit rng) is some(layout) {
        return layout
      }

      if attempt == options.attempts { fail error }
      continue
    }
  }
}

// `rank` is the anchor's position in the caller's list.
data Step { anchor: Text, rank: Size, taste: Taste = :roomy }

spec fn names_in(steps: [Step]) -> [Text] { steps.map(it => it.anchor) }

// One attempt. It places the anchors' groups, and then the optional companions' groups.
fn grow(
  start: Layout,
  catalog: Frozen<Catalog>,
  steps: [Step],
  effort: Size,
  edit rng: Rng,
) -> Plan {
  proved require catalog.is_from(start.objects)
    and are_groups_whole(start.objects, start.placements)
  proved require is_fit_to_start(start.objects, start.placements)
  claim result.room() == start.room and result.objects() == start.objects
  claim result.taken_out.is_empty()
  claim has_grown(start.placements, result.placements())
  claim are_groups_whole(start.objects, result.placements())
  claim is_all_accounted_for(start.objects, names_in(steps), result.placements(), result.unmet)

  var layout = start, unmet = List<Unmet>()
  for done, step in steps {
    invariant every it in unmet { it.rule is :anchor(_) }
    invariant is_tried_up_to(layout.objects, start.placements, layout.placements, unmet, 0, 0)
    invariant are_anchors_tried(names_in(steps)[..done], layout.placements, unmet)

    // The room has only filled up since another of these failed.
    if edit unmet.first_where(it => it.object == step.anchor) is some(earlier) {
      earlier.count += 1
      continue
    }

    wish = Wish.of_anchor(layout, catalog, step.anchor, step.taste, edit rng)
    if grant(edit layout, catalog, wish, effort, edit rng) is some(rest) { unmet.push(rest) }
  }

  prove are_anchors_tried(names_in(steps), layout.placements, unmet)

  // The placements are their own queue, so near companions come before the companions' own.
  // They have their own luck, so that how many were asked for has no effect on later attempts.
  var host = 0, luck = random.new(rng.next())
  while host < layout.placements.size {
    invariant are_groups_whole(layout.objects, layout.placements)
    invariant host <= layout.placements.size and has_grown(start.placements, layout.placements)
    invariant every it in unmet { is_optional(layout.objects, layout.placements, it.rule) }
    invariant is_tried_up_to(layout.objects, start.placements, layout.placements, unmet, host, 0)
    invariant are_anchors_tried(names_in(steps), layout.placements, unmet)

    spec earlier = layout.placements
    wishes = catalog.get(layout.placements[host].object).companions
    for entry, companion in wishes {
      invariant earlier.is_prefix_of(layout.placements)
      invariant every it in unmet { is_optional(layout.objects, layout.placements, it.rule) }
      invariant are_groups_whole(layout.objects, layout.placements)
      invariant is_tried_up_to(
        layout.objects, start.placements, layout.placements, unmet, host, entry,
      )
      invariant are_anchors_tried(names_in(steps), layout.placements, unmet)

      spec before = layout.placements
      proof ask_next(layout.objects, before, before, host, entry)
      if companion.is_required { continue }

      // Only kept objects can have met an optional wish before its turn.
      count = groups.lacking(start.placements, host, wishes, entry)
      left_over = groups.fill(edit layout, catalog, host, companion, count, effort, edit luck)
      if left_over is some(rest) { unmet.push(rest) }
      proof ask_next(layout.objects, before, layout.placements, host, entry)
    }

    host += 1
  }

  proof groups.ask_all(layout.objects, start.placements, layout.placements, unmet)
  Plan(layout, catalog, effort, unmet)
}

// Which of the anchors a plan has, and then how many objects. So an earlier anchor outweighs all
// later ones, and any anchor outweighs all companions.
fn merit(plan: Plan, anchors: [Text]) -> (List<Bool>, Int) {
  (has_anchors(plan, anchors), plan.placements().size)
}

fn has_anchors(plan: Plan, anchors: [Text]) -> List<Bool> {
  var counts = Map<Text, Int>(), has_anchor = List<Bool>()
  for placement in plan.placements() {
    if placement.rule is :anchor(_) { counts.increment(placement.object) }
  }

  for name in anchors {
    edit count = counts.get_or_insert(name, 0)
    has_anchor.push(count > 0)
    count -= 1
  }

  has_anchor
}
