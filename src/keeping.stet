// Lists of objects that stay where they're put: whether one makes sense, and how to get one from a
// plan.

part promises/staying

import ./catalogs { Catalog, Companion }
import ./geometry { Direction, Rect }
import ./groups { asked, granted, is_fit_to_start }
import ./layouts { Layout, Placement, Position, Refusal, Rule, wishes_of }
import ./relations

// An object of the catalog that stays where it's put. (x, y) is the north-west cell of its area.
// Without a host, it stands on the floor by itself.
pub data Kept { object: Text, x: Int, y: Int, facing: Direction = :south, host: Host? = none }

// An earlier kept object, by its position in the list, and one of the companions that the catalog
// gives it. The kept object has to stand as that wish says, and counts toward it.
pub data Host { index: Int, wish: Companion }

// The kept object at `index` in the list can't be added to those before it.
pub data KeptError { index: Size, object: Text, reason: KeptReason }

// These are in the order in which they're tested.
pub type KeptReason =
  | unknown_object
  | host_not_earlier
  | no_such_wish
  | wish_already_met
  | not_as_wished
  | refused(Refusal)

KeptError is Shown {
  fn text(self) -> Text {
    why = match @reason {
      :unknown_object => "the catalog has no such object"
      :host_not_earlier => "its host isn't earlier in the list"
      :no_such_wish => "its host has no such wish for it"
      :wish_already_met => "its host already has as many as it wished for"
      :not_as_wished => "it doesn't stand as its host's wish says"
      :refused(refusal) => refusal.explanation
    }

    "kept object {@index} ({@object}) can't be added: {why}"
  }
}

// The room with just the kept objects in it.
internal fn lay_out(take empty: Layout, catalog: Catalog, kept: [Kept]) -> Layout fails KeptError {
  proved require catalog.is_from(empty.objects) and empty.placements.is_empty()
  claim if succeeds {
    result.room == old empty.room and result.objects == old empty.objects
  }

  claim if succeeds {
    result.placements.size == kept.size and are_as_kept(kept, result.placements)
  }

  claim if succeeds { is_fit_to_start(result.objects, result.placements) }

  var layout = empty
  for index, it in kept {
    invariant layout.placements.size == index and are_as_kept(kept[..index], layout.placements)

    if add(edit layout, catalog, it) is some(reason) {
      fail KeptError { index, object: it.object, reason }
    }
  }

  layout
}

// Adds the object, or else changes nothing and says why.
fn add(edit layout: Layout, catalog: Catalog, kept: Kept) -> KeptReason? {
  proved require catalog.is_from(layout.objects)
    and is_fit_to_start(layout.objects, layout.placements)
  claim layout.room == old layout.room and layout.objects == old layout.objects
  claim is_fit_to_start(layout.objects, layout.placements)
  claim if result is none {
    layout.placements.last() is some(new)
      and layout.placements == old layout.placements + [new]
      and is_as_kept(kept, new)
  }

  if not catalog.has(kept.object) { return :unknown_object }

  object = catalog.get(kept.object)
  (width, depth) = object.extent(kept.facing)
  area = Rect { x: kept.x, y: kept.y, width, depth }
  var position = Position { area, facing: kept.facing }, rule = Rule.by_itself
  if kept.host is some(Host { index, wish }) {
    host = layout.placements.get(index) else return :host_not_earlier
    wishes = catalog.get(host.object).companions
    if wish.object != kept.object or not wishes.has(wish) { return :no_such_wish }
    if not is_lacking(layout, index, wishes, wish) { return :wish_already_met }

    position.surface = if wish.relation is :on_top { index } else { host.surface }
    if not relations.stands_as_wished(layout, index, wish, position) { return :not_as_wished }
    rule = :companion(index, wish)
  }

  refusal = layout.place(object, position, rule, is_kept: true) else return none
  :refused(refusal)
}

fn is_lacking(layout: Layout, host: Size, wishes: [Companion], wish: Companion) -> Bool {
  claim if result { granted(layout.placements, host, wish) < asked(wishes, wish) }

  for entry, it in wishes {
    if it == wish and groups.lacking(layout.placements, host, wishes, entry) > 0 { return true }
  }

  false
}

// A placement was chosen by a position that the plan doesn't have.
pub data NoSuchPlacement { index: Int }

NoSuchPlacement is Shown {
  fn text(self) -> Text { "the plan has no placement {@index}" }
}

// The list that keeps the chosen placements, their hosts and so on up, in their own order.
internal fn list_for(placements: [Placement], chosen: [Int]) -> List<Kept> fails NoSuchPlacement {
  var is_wanted = List.filled(placements.size, false)
  for index in chosen {
    if not (0 <= index < placements.size) { fail NoSuchPlacement { index } }
    is_wanted[index] = true
  }

  // A host comes before its companions, so one pass reaches all the way up.
  for index, placement in reverse placements {
    if is_wanted[index] and placement.rule is :companion(host, _) { is_wanted[host] = true }
  }

  var kept = List<Kept>(), new_indexes = List<Int>()
  for index, placement in placements {
    new_indexes.push(kept.size)
    if not is_wanted[index] { continue }

    Placement { object, area, facing, rule, .. } = placement
    host: Host? = if rule is :companion(old_index, wish) {
      Host { index: new_indexes[old_index], wish }
    } else {
      none
    }

    kept.push(Kept { object, x: area.x, y: area.y, facing, host })
  }

  kept
}
