// Random lists of kept objects, whose errors are judged by the model.

import furnish {
  Companion, CompanionError, Direction, Kept, KeptError, KeptReason, Object, Options, Placement,
  Refusal, Relation, Room, Side, arrange,
}
import random { Rng }
import ./draws {
  Case, any_kept, crowded_counter, pick, random_case, valid_catalog, valid_kept, valid_room,
}
import ./helpers { endless_effort }
import ./model { Item, Trial, kept_fault, kept_item, lacked_by }
import ./trials { shows }

const hasty = Options { effort: 0, attempts: 1 }

// Checks a few lists whose last object may make no sense, and returns what was wrong with them.
fn checked_reasons(seed: Int) -> List<KeptReason> {
  var rng = random.new(seed), reasons = List<KeptReason>()
  room = valid_room(edit rng, 7)
  catalog = valid_catalog(edit rng)
  (kept, items) = valid_kept(edit rng, room, catalog, rng.below(5))
  for _ in 0..10 {
    last = any_kept(edit rng, room, catalog, items)
    reason = kept_fault(room, catalog, items, last) else {
      _ = arrange(room, catalog, [], hasty, kept + [last]) catch CompanionError(_) {}
      continue
    }

    // What comes after the first fault makes no difference.
    list = kept + [last, any_kept(edit rng, room, catalog, items)]
    expect arrange(room, catalog, [], hasty, list) fails KeptError {
      index: kept.size,
      object: last.object,
      reason,
    }

    reasons.push(reason)
  }

  reasons
}

test "a list is rejected just when it makes no sense, at its first fault" (seed: Int) {
  set_time_limit(120s)
  _ = checked_reasons(seed)
}

test "the random lists have every kind of fault" {
  set_time_limit(120s)
  reasons = List.filled_by(200, seed => checked_reasons(seed)).join([])
  expect Set.of(reasons).size == 5 + Refusal.all.size
}

// Hosts whose required companions have few places, so that they compete.
fn rivals(edit rng: Rng) -> List<Object> {
  needs = List.filled_by(3, index => Companion {
    object: if index == 2 { "cup" } else { "stool" },
    relation: pick(edit rng, Relation.all.filter(it => index == 2 or it is not :on_top)),
    count: if index == 1 { rng.between(1, 2) } else { 1 },
    is_required: index < 2 or rng.chance(0.3),
    slack: pick(edit rng, [0, 0, 1]),
  })

  access: List<Side> = if rng.chance(0.5) { [pick(edit rng, Side.all)] } else { [] }
  [
    Object { name: "desk", width: 1, depth: 1, companions: [needs[0]] },
    Object { name: "bench", width: 2, depth: 1, companions: [needs[1]] },
    Object { name: "stool", width: 1, depth: 1, access, companions: [needs[2]] },
    Object { name: "cup", width: 1, depth: 1 },
  ]
}

fn try_all(room: Room, catalog: [Object], items: [Item], is_enough: fn(Trial) -> Bool) -> Trial {
  var trial = Trial {}
  trial.add(room, catalog, items, lacked_by(items), is_enough)
  trial
}

// Whether an object requires the misfit, directly or through others.
fn requires(catalog: [Object], name: Str, misfit: Str) -> Bool {
  object = catalog.first_where(it => it.name == name) else panic("unknown")
  object.companions.any(it => {
    it.is_required
      and it.count > 0
      and (it.object == misfit or requires(catalog, it.object, misfit))
  })
}

test "kept objects' companions are only said not to fit if they can't all be placed" (seed: Int) {
  set_time_limit(120s)
  var rng = random.new(seed)
  room = valid_room(edit rng, 5)
  catalog = if rng.chance(0.7) { rivals(edit rng) } else { valid_catalog(edit rng) }
  (kept, items) = valid_kept(edit rng, room, catalog, rng.between(2, 5))
  effort = each(0, 5, endless_effort)
  _ = arrange(
    room,
    catalog,
    [],
    Options { seed, effort, attempts: 1 },
    kept,
  ) catch CompanionError(error) {
    expect error.object == kept[error.index].object
      and requires(catalog, error.object, error.misfit)
    if error.gave_up {
      expect effort != endless_effort
    } else {
      expect not try_all(room, catalog, items, it => it.fits).fits
    }
  }
}

// Random lists seldom compete, so this adds hosts to a small room until their companions don't fit.
test "a room only runs out of places for companions when no rearranging would help" (seed: Int) {
  set_time_limit(120s)
  var rng = random.new(seed), kept = List<Kept>(), items = List<Item>()
  room = valid_room(edit rng, 4)
  catalog = rivals(edit rng)
  options = Options { seed, effort: endless_effort, attempts: 1 }
  for _ in 0..30 {
    next = Kept {
      object: if rng.chance(0.8) { "desk" } else { "bench" },
      x: rng.below(room.width),
      y: rng.below(room.depth),
      facing: pick(edit rng, Direction.all),
    }

    if kept_fault(room, catalog, items, next) is not none { continue }
    more = items + [kept_item(catalog, items, next) else panic("it makes sense")]
    _ = arrange(room, catalog, [], options, kept + [next]) catch CompanionError(error) {
      expect not error.gave_up and not try_all(room, catalog, more, it => it.fits).fits
      continue
    }

    kept.push(next)
    items = more
  }
}

test "the misfit of a lone kept object really meets its refusal" (seed: Int) {
  set_time_limit(120s)
  var rng = random.new(seed)
  room = valid_room(edit rng, 5)
  catalog = if rng.chance(0.5) { rivals(edit rng) } else { valid_catalog(edit rng) }
  (kept, items) = valid_kept(edit rng, room, catalog, 1)
  options = Options { seed, effort: each(0, endless_effort), attempts: 1 }
  _ = arrange(room, catalog, [], options, kept) catch CompanionError(error) {
    CompanionError { misfit, refusal, .. } = error
    expect shows(try_all(room, catalog, items, it => shows(it, misfit, refusal)), misfit, refusal)
  }
}

test "a whole plan is always accepted, and no part of one is rejected as making no sense" (
  seed: Int,
) {
  set_time_limit(120s)
  var rng = random.new(seed)
  Case { room, catalog, plan, .. } = each(random_case(seed, 9, 200), crowded_counter(seed, 200))
  placements = plan.placements()
  again = arrange(room, catalog, [], hasty, plan.keep_all())
  expect again.placements()[..placements.size]
      .map(it => (it.object, it.area, it.facing, it.surface))
    == placements.map(it => (it.object, it.area, it.facing, it.surface))
  expect again.keep(List.filled_by(placements.size, index => index)) == plan.keep_all()

  // The list has what's chosen and what's above it, and nothing else.
  chosen = List.filled_by(min(placements.size, 3), _ => rng.below(placements.size))
  var wanted = Set<Int>()
  for index in chosen {
    var next = index
    while wanted.add(next) and placements[next].rule is :companion(host, _) { next = host }
  }

  indexes = wanted.keys().sorted()
  kept = plan.keep(chosen)
  expect kept.map(
    it => (it.object, it.x, it.y, it.facing, it.host.map(host => indexes[host.index]))
  )
    == indexes.map(index => {
      Placement { object, area, facing, rule, .. } = placements[index]
      host: Int? = if rule is :companion(own_host, _) { own_host } else { none }
      (object, area.x, area.y, facing, host)
    })

  // The plan shows that what's lacking fits, so the only failure is giving up.
  options = Options { seed, effort: 200, attempts: 1 }
  _ = arrange(room, catalog, [], options, kept) catch CompanionError { gave_up: true, .. } {}
}
