// Draws tables in tight rows, and lets them take as many optional chairs as they can. Then it keeps
// just the tables, each of which requires as many chairs as it got. Those are known to fit.

import furnish { Door, Kept, Object, Options, Plan, Room }
import random { Rng }
import ./dining { chair, chairs, dining_table }

// The table that's named "3" wishes for three chairs, and so on.
fn catalog_with(is_required: Bool) -> List<Object> {
  tables = List.filled_by(11, count => Object {
    ..dining_table(1, [chairs(count, is_required)]),
    name: "{count}",
    spot: :anywhere,
  })

  tables + [chair(1)]
}

// The fullest of several plans, each of which keeps most of the chairs of the fullest so far.
fn crowded(room: Room, tables: [Kept], edit rng: Rng) -> Plan {
  catalog = catalog_with(is_required: false)
  var best = furnish.arrange(room, catalog, [], Options { attempts: 1 }, tables)
  for seed in 0..50 {
    kept = best.keep_all().filter(it => it.host is none or rng.chance(0.85))
    plan = furnish.arrange(room, catalog, [], Options { seed, attempts: 1 }, kept)
    if plan.placements().size >= best.placements().size { best = plan }
  }

  best
}

fn is_seated_again(seed: Int) -> Bool {
  var rng = random.new(seed)
  (columns, rows, walking_width) = (rng.between(4, 5), rng.between(4, 5), rng.between(2, 3))
  (across, down) = (walking_width + rng.between(8, 9), walking_width + rng.between(6, 7))
  margin = walking_width + 2
  room = Room {
    width: 2 * margin + 6 + across * (columns - 1),
    depth: 2 * margin + 4 + down * (rows - 1),
    doors: [Door { wall: :south, offset: 0, width: 3, opens_inward: false }],
    walking_width,
  }

  var kept = List.filled_by(columns * rows, i => Kept {
    object: "10",
    x: margin + across * (i % columns),
    y: margin + down * (i / columns),
  })

  rng.shuffle(edit kept)
  known = crowded(room, kept, edit rng)
  for index, edit it in kept {
    count = known.placements().count(other => other.rule is :companion(host, _) and host == index)
    it.object = "{count}"
  }

  rng.shuffle(edit kept)
  plan = furnish.arrange(
    room,
    catalog_with(is_required: true),
    [],
    Options { seed },
    kept,
  ) catch e {
    Console.print("seed {seed}: {e}")
    return false
  }

  plan.placements().size == known.placements().size
}

fn main() -> u8 {
  if List.filled_by(20, seed => is_seated_again(seed)).all(it => it) { 0 } else { 1 }
}
