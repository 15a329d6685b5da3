// What a plan says about the wishes that it didn't meet, as judged by the model.

import furnish {
  Companion, CompanionError, Object, Options, Refusal, Relation, Rule, Side, Spot, Unmet, arrange,
}
import random
import ./draws { Case, crowded_counter, pick, random_case, valid_kept, valid_room }
import ./helpers { endless_effort }
import ./model { Miss, Trial, Wanted }
import ./trials { can_add, is_refused_as_reported, retry }

// Anchors have their turn first, and then each host's optional companions. A required companion
// has none of its own.
fn turn(rule: Rule) -> Int? {
  :companion(host, companion) = rule else return -1
  if companion.is_required { none } else { host }
}

// How many placements there may have been during the wish's turn.
fn moments(case: Case, wish: Unmet) -> List<Int> {
  own = turn(wish.rule) else panic("a required companion is never reported by itself")
  turns = case.plan.placements().map(it => turn(it.rule))
  var counts = List<Int>()
  for count in own + 1..=turns.size {
    is_between_groups = count == turns.size or turns[count] is not none
    if is_between_groups
        and turns[..count].filter_map(it => it).all(it => it <= own)
        and turns[count..].filter_map(it => it).all(it => it >= own) {
      counts.push(count)
    }
  }

  counts
}

fn is_reported(wish: Unmet, miss: Miss?) -> Bool {
  miss?.object == wish.misfit and miss?.refusal == wish.refusal
}

fn required_by(case: Case, name: Str) -> List<Companion> {
  object = case.catalog.first_where(it => it.name == name) else panic("unknown")
  object.companions.filter(it => it.is_required and it.count > 0)
}

// Whether the object's group has twins that each require more, so that it matters which is first.
fn has_twin_hosts(case: Case, name: Str) -> Bool {
  required_by(case, name).any(it => {
    if it.count > 1 {
      not required_by(case, it.object).is_empty()
    } else {
      has_twin_hosts(case, it.object)
    }
  })
}

test "a wish that's said not to fit can't be added in any way" (seed: Int) {
  set_time_limit(120s)
  case = random_case(seed, 6, each(0, 5, 200))
  for wish in case.plan.unmet { expect wish.gave_up or not can_add(case, wish) }
}

test "a wish that's said not to fit among kept objects can't be added in any way" (seed: Int) {
  set_time_limit(120s)
  var rng = random.new(seed)
  Case { room, catalog, anchors, .. } = random_case(seed, 6, 0)
  (kept, _) = valid_kept(edit rng, room, catalog, 3)
  options = Options { seed, effort: 200, attempts: 2 }
  plan = arrange(room, catalog, anchors, options, kept) catch CompanionError(_) { return }
  case = Case { room, catalog, anchors, plan }
  for wish in plan.unmet { expect wish.gave_up or not can_add(case, wish) }
}

test "a search with effort to spare never gives up" (seed: Int) {
  set_time_limit(120s)
  case = random_case(seed, 6, endless_effort)
  for wish in case.plan.unmet { expect not wish.gave_up and not can_add(case, wish) }
}

test "the default effort is enough for small rooms, which meet every kind of refusal" {
  unmet = List.filled_by(1_000, seed => random_case(seed, 6, Options {}.effort).plan.unmet).join([])
  expect not unmet.any(it => it.gave_up)
  for refusal in Refusal.all {
    expect unmet.any(it => it.refusal == refusal and it.misfit == it.object)
    expect unmet.any(it => it.refusal == refusal and it.misfit != it.object)
  }
}

test "an unmet wish's misfit really meets its refusal" (seed: Int) {
  set_time_limit(120s)
  case = random_case(seed, 6, each(0, 200))
  for wish in case.plan.unmet {
    expect moments(case, wish).any(count => is_refused_as_reported(case, wish, count))
  }
}

// The model tries twin hosts in both orders, and a wish that's partly met was tried as the room
// filled up, so in those it may come closer than the search had to.
fn expect_closest_tries(case: Case) {
  for wish in case.plan.unmet {
    is_partly_met =
      wish.rule is :companion(_, _) and case.plan.placements().any(it => it.rule == wish.rule)
    if is_partly_met or has_twin_hosts(case, wish.object) { continue }
    expect moments(case, wish).any(count => {
      trial = retry(case, wish, count, it => it.fits)
      not trial.fits and is_reported(wish, trial.misses.max_by(closeness))
    })
  }
}

test "an unmet wish reports the try that came closest" (seed: Int) {
  set_time_limit(120s)
  expect_closest_tries(random_case(seed, 6, endless_effort))
}

test "what has no place on a crowded counter reports the try that came closest" (seed: Int) {
  set_time_limit(120s)
  expect_closest_tries(crowded_counter(seed, endless_effort))
}

// The host has few positions, so one that the search overlooks isn't made up for at another.
test "twins that compete for space report the try that came closest" (seed: Int) {
  set_time_limit(120s)
  var rng = random.new(seed)
  for _ in 0..20 {
    room = valid_room(edit rng, 6)
    twins = Companion {
      object: "twin",
      relation: pick(edit rng, [Relation.beside, :facing, :on_top]),
      count: 2,
      is_required: true,
    }

    catalog = [
      Object {
        name: "host",
        width: rng.between(2, 4),
        depth: rng.between(1, 3),
        spot: pick(edit rng, [Spot.in_corner, :under_window]),
        companions: [twins],
      },
      Object {
        name: "twin",
        width: 2,
        depth: rng.between(1, 2),
        is_tall: rng.chance(0.5),
        access: if rng.chance(0.3) { [:front] } else { [] },
      },
    ]

    anchors: List<Text> = ["host"]
    plan = arrange(room, catalog, anchors, Options { seed, attempts: 1, effort: endless_effort })
    expect_closest_tries(Case { room, catalog, anchors, plan })
  }
}

fn closeness(miss: Miss) -> (Int, Int) { (miss.placed, Int(miss.refusal)) }

// The room only fills up, so each position came at least as close when it was tried as it would in
// the finished plan. The positions that the wish has taken are no misses.
fn expect_no_closer_try_is_left(case: Case, wish: Unmet) {
  var left = Trial { taken: case.items().filter(it => it.rule == wish.rule) }
  wanted = Wanted { name: wish.object, rule: wish.rule }
  left.add(case.room, case.catalog, case.items(), [wanted], it => it.fits)
  expect not left.fits
  expect moments(case, wish).any(count => {
    retry(case, wish, count, _ => false).misses.any(miss => {
      is_reported(wish, miss) and left.misses.all(it => closeness(it) <= closeness(miss))
    })
  })
}

test "a wish that's partly met reports a try that came as close as any that's left" (seed: Int) {
  set_time_limit(120s)
  var rng = random.new(seed)
  for _ in 0..5 {
    seats = Companion {
      object: "seat",
      relation: pick(edit rng, Relation.all),
      count: rng.between(2, 6),
      slack: rng.below(2),
    }

    stools = Companion {
      object: "stool",
      relation: pick(edit rng, Relation.all),
      count: pick(edit rng, [0, 0, 1]),
      is_required: true,
    }

    catalog = [
      Object { name: "host", width: rng.between(2, 4), depth: 2, companions: [seats] },
      Object {
        name: "seat",
        width: rng.between(1, 2),
        depth: rng.between(1, 2),
        access: if rng.chance(0.5) { [pick(edit rng, Side.all)] } else { [] },
        is_tall: rng.chance(0.5),
        companions: [stools],
      },
      Object { name: "stool", width: 1, depth: 1 },
    ]

    room = valid_room(edit rng, 6)
    anchors: List<Text> = ["host"]
    plan = arrange(room, catalog, anchors, Options { seed, attempts: 1, effort: endless_effort })
    for wish in plan.unmet {
      expect_no_closer_try_is_left(Case { room, catalog, anchors, plan }, wish)
    }
  }
}

// A tray and the things that it requires on top, which just fill it. So the search has to step back
// a lot, but they fit wherever the tray does.
fn full_tray(edit rng: random.Rng) -> List<Object> {
  var tray = Object { name: "tray", width: 1, depth: 1 }, things = List<Object>()
  var filled = 0
  for index in 0..rng.between(2, 3) {
    thing = Object { name: "thing {index}", width: rng.between(1, index + 1), depth: 1 }
    count = rng.between(1, 2)
    tray.companions.push(Companion {
      object: thing.name,
      relation: :on_top,
      count,
      is_required: true,
    })

    filled += count * thing.width
    things.push(thing)
  }

  [Object { ..tray, width: filled }] + things
}

test "only what really doesn't fit is blamed, however hard it was to fit the rest" (seed: Int) {
  set_time_limit(120s)
  var rng = random.new(seed)
  for _ in 0..10 {
    trays = Companion {
      object: "tray",
      relation: pick(edit rng, Relation.all),
      count: rng.between(1, 6),
      slack: rng.below(2),
    }

    host = Object {
      name: "host",
      width: rng.between(1, 6),
      depth: rng.between(1, 3),
      companions: [trays],
    }

    options = Options { seed, attempts: 1, effort: pick(edit rng, [50, 2_000]) }
    plan = arrange(valid_room(edit rng, 12), [host] + full_tray(edit rng), ["host"], options)
    for wish in plan.unmet { expect wish.gave_up or wish.misfit == wish.object }
  }
}
