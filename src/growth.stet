// One attempt at the whole room, and the order in which it tries the wishes.

import random { Rng }
import ./catalogs { Catalog }
import ./groups {
  Wish, are_anchors_tried, ask_next, are_groups_whole, grant, has_grown, is_fit_to_start,
  is_all_accounted_for, may_go_unmet, is_tried_up_to,
}
import ./layouts { Layout }
import ./plans { Plan, Unmet }
import ./spots { Taste }

// An anchor that's to be placed. `rank` is its position in the caller's list.
internal data Step { anchor: Text, rank: Size, taste: Taste = :roomy }

internal spec fn names_in(steps: [Step]) -> [Text] { steps.map(it => it.anchor) }

// Makes one attempt. It places the anchors' groups, and then the optional companions' groups.
internal fn grow(
  start: Layout,
  catalog: Frozen<Catalog>,
  steps: [Step],
  effort: Size,
  edit rng: Rng,
) -> Plan {
  proved require catalog.is_from(start.objects)
    and are_groups_whole(start.objects, start.placements)
  proved require is_fit_to_start(start.objects, start.placements)
  claim result.room() == start.room and result.objects() == start.objects
  claim result.taken_out.is_empty()
  claim has_grown(start.placements, result.placements())
  claim are_groups_whole(start.objects, result.placements())
  claim is_all_accounted_for(start.objects, names_in(steps), result.placements(), result.unmet)

  var layout = start, unmet = List<Unmet>()
  for done, step in steps {
    invariant every it in unmet { it.rule is :anchor(_) }
    invariant is_tried_up_to(layout.objects, start.placements, layout.placements, unmet, 0, 0)
    invariant are_anchors_tried(names_in(steps)[..done], layout.placements, unmet)

    // The room has only filled up since another of these failed.
    if edit unmet.first_where(it => it.object == step.anchor) is some(earlier) {
      earlier.count += 1
      continue
    }

    wish = Wish.of_anchor(layout, catalog, step.anchor, step.taste, edit rng)
    if grant(edit layout, catalog, wish, effort, edit rng) is some(rest) { unmet.push(rest) }
  }

  prove are_anchors_tried(names_in(steps), layout.placements, unmet)

  // The placements are their own queue, so near companions come before the companions' own.
  // They have their own luck, so that how many were asked for has no effect on later attempts.
  var host = 0, luck = random.new(rng.next())
  while host < layout.placements.size {
    invariant are_groups_whole(layout.objects, layout.placements)
    invariant host <= layout.placements.size and has_grown(start.placements, layout.placements)
    invariant every it in unmet { may_go_unmet(layout.objects, layout.placements, it.rule) }
    invariant is_tried_up_to(layout.objects, start.placements, layout.placements, unmet, host, 0)
    invariant are_anchors_tried(names_in(steps), layout.placements, unmet)

    spec earlier = layout.placements
    wishes = catalog.get(layout.placements[host].object).companions
    for entry, companion in wishes {
      invariant earlier.is_prefix_of(layout.placements)
      invariant every it in unmet { may_go_unmet(layout.objects, layout.placements, it.rule) }
      invariant are_groups_whole(layout.objects, layout.placements)
      invariant is_tried_up_to(
        layout.objects, start.placements, layout.placements, unmet, host, entry,
      )
      invariant are_anchors_tried(names_in(steps), layout.placements, unmet)

      spec before = layout.placements
      proof ask_next(layout.objects, before, before, host, entry)
      if companion.is_required { continue }

      // Only kept objects can have met an optional wish before its turn.
      wanted = groups.lacking(start.placements, host, wishes, entry)
      left_over = groups.fill(edit layout, catalog, host, companion, wanted, effort, edit luck)
      if left_over is some(rest) { unmet.push(rest) }
      proof ask_next(layout.objects, before, layout.placements, host, entry)
    }

    host += 1
  }

  proof groups.ask_all(layout.objects, start.placements, layout.placements, unmet)
  Plan(layout, catalog, effort, unmet)
}
