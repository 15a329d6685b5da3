// Places an object together with its required companions and theirs, or not at all.
// Only the search that steps back says that a group doesn't fit. Quick tries are a shortcut to one
// that does.

part filling, needs, quick_tries, reseating, searching, supplying
part promises/accounts, promises/takings, promises/wholeness
part lemmas/growth, lemmas/reseating, lemmas/searching, lemmas/taking_out

import random { Rng }
import ./catalogs { Catalog, Companion, Object, named }
import ./geometry { Direction, Rect, Side }
import ./layouts {
  Layout, Placement, Position, Refusal, Rule, follows_rule, has_footprint, is_all_invited,
  is_invited, is_left_of, is_one_more, looks_back, survivors, wishes_of,
}
import ./plans { Plan, TakenOut, Unmet }
import ./relations
import ./skimming { QuickTry }
import ./spots { Taste }
import ./surveys { Survey }

// `count` of an object that are to be placed for a rule, at any of the positions. The best position
// is first.
internal data Wish { object: read Object, rule: Rule, count: Size, positions: List<Position> }

// Whether the layout may be asked to place the object at any of the positions.
internal spec fn Wish.suits(self, layout: Layout) -> Bool {
  named(layout.objects, @object.name) == @object
    and is_invited(layout.objects, layout.placements, @object.name, @rule)
    and every it in @positions {
      has_footprint(@object, it)
        and follows_rule(layout.room, layout.placements, @object, it, @rule, is_kept: false)
    }
}

// A wish for one of the named object, as an anchor.
internal fn Wish.of_anchor(
  layout: Layout,
  catalog: Catalog,
  name: Str,
  taste: Taste,
  edit rng: Rng,
) -> Wish {
  from catalog

  object = catalog.get(name)
  positions = spots.anchor_positions(layout, object, taste, edit rng)
  Wish { object, rule: :anchor(object.spot), count: 1, positions }
}

internal fn Wish.of_companion(
  layout: Layout,
  catalog: Catalog,
  host: Size,
  companion: Companion,
  count: Size,
  edit rng: Rng,
) -> Wish {
  from catalog
  proved require catalog.is_from(layout.objects)
  proved require wishes_of(layout.objects, layout.placements, host).has(companion)
  claim result.suits(layout)
  claim result.rule == :companion(host, companion) and result.count == count

  Wish {
    object: catalog.get(companion.object),
    rule: :companion(host, companion),
    count,
    positions: relations.companion_positions(
      layout,
      catalog,
      host,
      companion,
      companion.count,
      edit rng,
    ),
  }
}

// Places as many of the wish's groups as fit, and returns what's left over. Each group may have
// `effort` setbacks, besides those of skimming.
internal fn grant(
  edit layout: Layout,
  catalog: Catalog,
  wish: Wish,
  effort: Size,
  edit rng: Rng,
) -> Unmet? {
  proved require catalog.is_from(layout.objects) and wish.suits(layout)
  proved require are_groups_whole(layout.objects, layout.placements) and not is_required(wish.rule)
  claim layout.room == old layout.room and layout.objects == old layout.objects
  claim has_grown(old layout.placements, layout.placements)
  claim are_groups_whole(layout.objects, layout.placements)
  claim if result is some(rest) {
    rest.object == wish.object.name and rest.rule == wish.rule and rest.count > 0
  }

  claim has_gained(
    old layout.placements,
    layout.placements,
    wish.object.name,
    wish.rule,
    wish.count - (result?.count else 0),
  )

  var waiting = Deque.of(wish.positions), left = wish.count
  var effort_left: Int = effort, turn = 1, has_skimmed = false
  (head_start, skim_effort) = skimming.schedule(layout.room, wish.object, effort)

  // An undecided try may be of a group that fits, so its miss is forgotten once a group is placed.
  // `nearest_certain` leaves those tries out.
  var nearest: Miss? = none, nearest_certain: Miss? = none
  while left > 0 and effort_left >= 0 and waiting.pop_front() is some(position) {
    invariant has_gained(
      old layout.placements,
      layout.placements,
      wish.object.name,
      wish.rule,
      wish.count - left,
    )
    invariant every it in waiting { wish.positions.has(it) }

    var search = Search.for_group(layout, min(allowance_for(turn), effort_left))
    outcome = search.try_group(edit layout, catalog, wish, position, edit rng)
    if outcome is not :whole {
      effort_left -= search.setbacks
      nearest = nearer(nearest, search.nearest)
      if outcome is :undecided {
        waiting.push_back(position)
        turn += 1
      } else {
        nearest_certain = nearer(nearest_certain, search.nearest)
      }

      // Skimming leaves every position waiting, except one where it places a group.
      if has_skimmed or effort - effort_left <= head_start or waiting.is_empty() { continue }
      has_skimmed = true
      taken = skim_for_group(edit layout, catalog, wish, skim_effort, edit rng) else continue
      waiting.retain(it => it != taken)
    }

    left -= 1
    effort_left = effort
    has_skimmed = false
    nearest = nearest_certain
  }

  if left == 0 { return none }

  // If nothing was refused, the object had no position left to try.
  Unmet {
    object: wish.object.name,
    count: left,
    rule: wish.rule,
    misfit: nearest?.object else wish.object.name,
    refusal: nearest?.refusal else :no_space,
    gave_up: not waiting.is_empty(),
  }
}

// How many setbacks a position may have before the next one gets its turn. It runs 16, 32, 16, 64,
// 16 and so on, so a hopeless position can't use up all the effort, and a hard one still gets
// enough.
fn allowance_for(turn: Int) -> Int { 16 * (turn & -turn) }
