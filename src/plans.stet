// A furnished room, and the wishes that aren't met.

import random
import ./catalogs { Catalog, Object }
import ./groups { Wish, are_companions_counted, are_groups_whole, grant, may_go_unmet }
import ./keeping { Kept, NoSuchPlacement }
import ./layouts { Layout, Placement, Refusal, Rule, are_inverse, is_same_rule, survivors }
import ./pictures
import ./rooms { Room }

pub type Plan {
  layout: Layout,
  // What it takes to search for the unmet wishes again.
  catalog: Frozen<Catalog>,
  effort: Size,
  pub readonly unmet: List<Unmet>,
  pub readonly taken_out: List<TakenOut>,
}
  claim @catalog.is_from(@layout.objects)
  claim are_groups_whole(@layout.objects, @layout.placements)
  claim are_companions_counted(@layout.objects, @layout.placements, @unmet, @taken_out)
  claim every it in @unmet { may_go_unmet(@layout.objects, @layout.placements, it.rule) }

// `count` of an object were wanted by a rule, and aren't there.
pub data Unmet {
  object: Text,
  count: Size,
  rule: Rule,
  // What was refused in the try that came closest, and why. If it's a required companion, and not
  // the object itself, then the whole group was withdrawn.
  misfit: Text,
  refusal: Refusal,
  // Whether the search ran out of effort. Unless this or `fits_now` is set, there's no way to add
  // the group to this plan.
  gave_up: Bool,
  // Whether at least one could be added, now that something has been taken out. If so, `misfit` and
  // `refusal` say what was refused before.
  fits_now: Bool = false,
}

// `count` of an object met a rule's wish, until the caller took them out.
pub data TakenOut { object: Text, count: Size, rule: Rule }

// The placement at `index` can't be taken out, since the one at `host_index` requires it.
pub data RequiredByHost { index: Size, object: Text, host_index: Size, host: Text }

RequiredByHost is Shown {
  fn text(self) -> Text {
    why = "placement {@host_index} ({@host}) requires it"
    "placement {@index} ({@object}) can't be taken out: {why}"
  }
}

internal fn Plan.new(
  take layout: Layout,
  take catalog: Frozen<Catalog>,
  effort: Size,
  take unmet: List<Unmet>,
) -> Plan {
  proved require catalog.is_from(layout.objects)
    and are_groups_whole(layout.objects, layout.placements)
  proved require are_companions_counted(layout.objects, layout.placements, unmet, [])
  proved require every it in unmet { may_go_unmet(layout.objects, layout.placements, it.rule) }

  Plan { layout, catalog, effort, unmet, taken_out: [] }
}

pub fn Plan.room(self) -> read Room { @layout.room }

// The catalog that it was furnished from.
internal spec fn Plan.objects(self) -> [Object] { @layout.objects }

// These are in the order in which they were placed, so a host comes before its companions.
pub fn Plan.placements(self) -> [Placement] {
  claim layouts.has_no_overlaps(result) and layouts.is_all_supported(@room(), result)
  claim layouts.doors_can_open(@room(), result) and layouts.is_all_reachable(@room(), result)
  claim layouts.doors_are_clear_behind(@room(), result)
  claim layouts.has_clearances(@room(), result) and layouts.are_approaches_clear(result)

  @layout.placements
}

// The list that keeps some of the placements, which are chosen by their positions, in any order.
// Choosing a companion keeps its host too, and so on up. They stay in the plan's order.
pub fn Plan.keep(self, chosen: [Int]) -> List<Kept> fails NoSuchPlacement {
  keeping.list_for(@layout.placements, chosen)
}

// The list that keeps every placement.
pub fn Plan.keep_all(self) -> List<Kept> {
  @keep(List.filled_by(@layout.placements.size, index => index)) catch _ {
    panic("each of those is a placement")
  }
}

// A new plan without the placement at `index`, its companions and theirs. What's left stays in its
// order, and is numbered afresh. The wish that it met, if any, is reported in `taken_out`, and
// those in `unmet` are judged again. A required companion can only go with its host.
pub fn Plan.take_out(self, index: Int) -> Plan fails NoSuchPlacement | RequiredByHost {
  spec chosen = @placements().get(index)
  claim match chosen {
    none => fails NoSuchPlacement { index: index }
    some(it) => if it.rule is :companion(_, wish) and wish.is_required {
      fails RequiredByHost { index: index, .. }
    } else {
      succeeds
    }
  }

  claim if succeeds {
    result.room() == @room()
      and result.objects() == @objects()
      and layouts.is_left_of(@placements(), index, result.placements())
      and groups.is_reported_as_taken_out(self, index, result)
  }

  Placement { object, rule, .. } = @layout.placements.get(index) else fail NoSuchPlacement { index }
  if rule is :companion(host_index, wish) and wish.is_required {
    fail RequiredByHost { index, object, host_index, host: @layout.placements[host_index].object }
  }

  (layout, new_indexes) = @layout.without(index)
  spec old_indexes = survivors(@layout.placements, index, @layout.placements.size)
  unmet = unmet_left(@unmet, new_indexes, proof_only(old_indexes))
  taken_out =
    taken_out_left(with_one_more(@taken_out, object, rule), new_indexes, proof_only(old_indexes))
  prove groups.is_taken_once_more(@taken_out, @layout.placements[index], old_indexes, taken_out)
  proof groups.stay_counted(self, index, layout, unmet, taken_out)

  judged = reconsider(layout, @catalog, unmet, @effort)
  proof groups.count_the_same(unmet, judged)
  Plan { layout, catalog: @catalog, effort: @effort, unmet: judged, taken_out }
}

// Draws the room from above, with north at the top and two characters for each cell. A placement
// has the letter that `explain` gives it, and an arrow at its front. # is a wall, = is a window and
// / is a door's swing.
pub fn Plan.draw(self) -> Text { pictures.draw(self) }

// Has a line for each placement, with the rule behind it, and then one for each wish that's unmet
// or taken out. Kept ones are marked. Placements are named A to z, then A2 to z2, and so on.
pub fn Plan.explain(self) -> Text { pictures.explain(self) }

// What's true of the unmet wishes after something has been taken out, which may have made room for
// them. Each is tried by itself, in a copy of the layout.
fn reconsider(layout: Layout, catalog: Catalog, unmet: [Unmet], effort: Size) -> List<Unmet> {
  proved require catalog.is_from(layout.objects)
    and are_groups_whole(layout.objects, layout.placements)
  proved require every it in unmet { may_go_unmet(layout.objects, layout.placements, it.rule) }
  claim groups.are_same_wishes(unmet, result)

  var trial = copy layout, rng = random.new(0), judged = List<Unmet>()
  for it in unmet {
    invariant trial.objects == layout.objects and trial.placements == layout.placements

    // The room has only emptied since it was found to fit.
    if it.fits_now {
      judged.push(it)
      continue
    }

    wish = if it.rule is :companion(host, companion) {
      Wish.of_companion(trial, catalog, host, companion, 1, edit rng)
    } else {
      Wish.of_anchor(trial, catalog, it.object, :roomy, edit rng)
    }

    judged.push(match grant(edit trial, catalog, wish, effort, edit rng) {
      some(Unmet { misfit, refusal, gave_up, .. }) => Unmet { ..it, misfit, refusal, gave_up }
      none => Unmet { ..it, gave_up: false, fits_now: true }
    })

    trial.keep_first(layout.placements.size)
  }

  judged
}

// Counts an object toward the wish that it had met, if it met one.
fn with_one_more(take taken_out: List<TakenOut>, object: Str, rule: Rule) -> List<TakenOut> {
  claim groups.has_one_more(old taken_out, object, rule, result)

  if edit taken_out.first_where(it => it.object == object and it.rule == rule) is some(earlier) {
    earlier.count += 1
  } else if rule is not :by_itself {
    taken_out.push(TakenOut { object, count: 1, rule })
  }

  taken_out
}

// The wishes that are for anchors, or of objects that are left, under their hosts' new numbers.
fn unmet_left(
  wishes: [Unmet],
  new_indexes: [Size?],
  old_indexes: ProofOnly<List<Int>>,
) -> List<Unmet> {
  proved require are_inverse(new_indexes, old_indexes)
  claim groups.are_still_missing(wishes, old_indexes, result)
  claim every it in result {
    any was in wishes { is_same_rule(was.rule, it.rule, old_indexes) }
  }

  var left = List<Unmet>()
  for done, wish in wishes {
    invariant groups.are_still_missing(wishes[..done], old_indexes, left)

    if wish.rule.renumbered(new_indexes) is some(rule) { left.push(Unmet { ..wish, rule }) }
  }

  left
}

fn taken_out_left(
  wishes: [TakenOut],
  new_indexes: [Size?],
  old_indexes: ProofOnly<List<Int>>,
) -> List<TakenOut> {
  proved require are_inverse(new_indexes, old_indexes)
  claim groups.are_still_taken(wishes, old_indexes, result)

  var left = List<TakenOut>()
  for done, wish in wishes {
    invariant groups.are_still_taken(wishes[..done], old_indexes, left)

    if wish.rule.renumbered(new_indexes) is some(rule) { left.push(TakenOut { ..wish, rule }) }
  }

  left
}
