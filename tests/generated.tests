// Random rooms and catalogs, whose plans are judged by the model.

import furnish { CompanionError, Options, Plan, Rule, arrange }
import random
import ./draws { Case, crowded_counter, object_names, random_case, valid_kept }
import ./model { broken_rule, follows_rule, invites_itself, is_access_of }

pub fn expect_rules_and_accounts(case: Case) {
  items = case.items()
  unmet = case.plan.unmet
  taken_out = case.plan.taken_out
  expect broken_rule(case.room, items) is none
  expect items.all(item => follows_rule(case.room, items, item))

  for name in object_names {
    placed = items.count(it => it.object.name == name and it.rule is :anchor(_))
    missing = unmet.filter(it => it.object == name and it.rule is :anchor(_)).sum(it => it.count)
    taken = taken_out.filter(it => it.object == name and it.rule is :anchor(_)).sum(it => it.count)
    expect placed + missing + taken == case.anchors.count(it => it == name)
  }

  for host, item in items {
    if item.rule is :companion(own_host, wish) {
      expect own_host < host and wish.object == item.object.name
      expect items[own_host].object.companions.has(wish)
    }

    for wish in item.object.companions {
      rule = Rule.companion(host, wish)
      wanted = wish.count * item.object.companions.count(it => it == wish)
      missing = unmet.filter(it => it.rule == rule).sum(it => it.count)
      taken = taken_out.filter(it => it.rule == rule).sum(it => it.count)
      expect items.count(it => it.rule == rule) + missing + taken == wanted
      expect missing + taken == 0 or not wish.is_required
    }
  }
}

test "a plan keeps every rule, and accounts for every wish" (seed: Int) {
  case = random_case(seed, 12, each(0, 200))
  expect_rules_and_accounts(case)
  expect case.plan.taken_out.is_empty() and not case.plan.unmet.any(it => it.fits_now)
}

test "a plan with kept objects keeps every rule, and they come first and stay put" (seed: Int) {
  set_time_limit(120s)
  var rng = random.new(seed)
  Case { room, catalog, anchors, .. } = random_case(seed, 9, 0)
  (kept, kept_items) = valid_kept(edit rng, room, catalog, rng.between(1, 5))

  // With little effort, stepping back gives up and their companions are reseated.
  options = Options { seed, effort: each(2, 200), attempts: 2 }
  plan = arrange(room, catalog, anchors, options, kept) catch CompanionError(_) { return }
  case = Case { room, catalog, anchors, plan }
  expect_rules_and_accounts(case)
  expect case.items()[..kept.size] == kept_items
  expect plan.taken_out.is_empty() and not plan.unmet.any(it => it.fits_now)

  // Then come their required companions, before any anchor or optional companion.
  added = plan.placements()[kept.size..]
  expect not added.any(it => it.is_kept)
  rest =
    added.find_where(it => not (it.rule is :companion(_, wish) and wish.is_required)) else return
  expect not added[rest..].any(it => {
    it.rule is :companion(host, wish) and wish.is_required and host < kept.size + rest
  })
}

test "whatever stands on a crowded counter can be used from the floor" (seed: Int) {
  case = crowded_counter(seed, 200)
  expect broken_rule(case.room, case.items()) is none
}

test "a placement gives its object's clearance, and where each access side is used" (seed: Int) {
  case = random_case(seed, 12, 200)
  items = case.items()
  for index, placement in case.plan.placements() {
    expect placement.clearance == items[index].object.clearance
    expect is_access_of(items, items[index], placement.access)
  }
}

test "no optional companion is placed before an anchor" (seed: Int) {
  rules = random_case(seed, 12, 200).plan.placements().map(it => it.rule)
  last_anchor = rules.find_last_where(it => it is :anchor(_)) else 0
  expect not rules[..last_anchor].any(it => it is :companion(_, wish) and not wish.is_required)
}

// Which of the anchors a plan has, and then how many objects.
fn merit(plan: Plan, anchors: [Text]) -> (List<Bool>, Int) {
  has_anchor = List.filled_by(anchors.size, index => {
    name = anchors[index]
    placed = plan.placements().count(it => it.object == name and it.rule is :anchor(_))
    placed > anchors[..index].count(it => it == name)
  })

  (has_anchor, plan.placements().size)
}

test "another attempt never makes the plan worse" (seed: Int) {
  Case { room, catalog, anchors, .. } = random_case(seed, 6, 0)
  merits = List.filled_by(10, earlier => {
    merit(
      arrange(room, catalog, anchors, Options { seed, attempts: earlier + 1, effort: 200 }),
      anchors,
    )
  })

  expect merits.is_sorted()
}

test "the random cases include the rarer kinds of room and catalog" {
  cases = List.filled_by(200, seed => random_case(seed, 12, 0))
  expect cases.count(it => it.room.doors.size >= 3) >= 10
  expect cases.count(it => it.room.doors.any(door => door.inset > 0)) >= 10
  expect cases.count(it => it.room.windows.any(window => window.inset > 0)) >= 10

  // Something is used from two surfaces down.
  expect cases.any(case => case.plan.placements().any(it => {
    it.access.size > 0 and it.surface is some(below) and case.items()[below].surface is not none
  }))

  // Something that's placed invites itself, but only through other objects.
  expect cases.count(case => case.items().any(item => {
    name = item.object.name
    invites_itself(case.catalog, name, _ => true)
      and item.object.companions.all(it => it.object != name)
  })) >= 10
}
