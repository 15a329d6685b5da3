// Which required companions are still lacking, and whose turn it is to get them.

part of groups

// The order in which placements get their required companions: first the `hosts`, and then every
// placement from `start` on.
data Turns { hosts: List<Size> = [], start: Size }

const every_placement = Turns { start: 0 }

fn Turns.host_at(self, turn: Size) -> Size {
  if turn < @hosts.size { @hosts[turn] } else { @start + (turn - @hosts.size) }
}

// A host lacks `count` of a required companion.
data Need { turn: Size, host: Size, companion: Companion, count: Size }

// The first required companion that's lacking, in the turn `from` or a later one.
fn next_need(layout: Layout, catalog: Catalog, turns: Turns, from: Size) -> Need? {
  spec objects = layout.objects
  spec placements = layout.placements
  proved require catalog.is_from(objects) and turns.start <= placements.size
  proved require is_supplied_up_to(objects, placements, turns, from)
  claim match result {
    none => every host in turns.start..placements.size { is_supplied(objects, placements, host) }
    some(it) =>
      is_supplied_up_to(objects, placements, turns, it.turn) and it.is_open(objects, placements)
  }

  for turn in from..turns.hosts.size + (layout.placements.size - turns.start) {
    invariant is_supplied_up_to(objects, placements, turns, turn)

    host = turns.host_at(turn)
    wishes = catalog.get(layout.placements[host].object).companions
    for entry, companion in wishes {
      invariant every wish: Companion {
        if wish.is_required {
          granted(placements, host, wish) >= asked(wishes[..entry], wish)
        }
      }

      if not companion.is_required { continue }
      count = lacking(layout.placements, host, wishes, entry)
      if count > 0 { return Need { turn, host, companion, count } }
    }
  }

  none
}

// How many the placements lack of one entry in a host's wishes. If it lists the same wish several
// times, those that are there count toward the earlier entries first.
internal fn lacking(placements: [Placement], host: Size, wishes: [Companion], entry: Size) -> Size {
  require entry < wishes.size
  spec present = granted(placements, host, wishes[entry])
  claim result
    == max(present, asked(wishes[..entry + 1], wishes[entry]))
      - max(present, asked(wishes[..entry], wishes[entry]))

  wish = wishes[entry]
  var spare = placements.count(it => {
    it.rule is :companion(own_host, own_wish)
      and own_host == host
      and own_wish == wish
      and it.object == wish.object
  })

  for index, earlier in wishes[..entry] {
    invariant spare == max(0, present - asked(wishes[..index], wish))

    if earlier == wish { spare = max(0, spare - wish.count) }
  }

  max(0, wish.count - spare)
}
