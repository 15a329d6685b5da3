// The objects that the caller has placed by hand, and whether a list of them makes sense.

import ./catalogs { Catalog, Companion }
import ./geometry { Direction, Rect }
import ./groups
import ./layouts { Layout, Position, Refusal, Rule }
import ./relations

// An object of the catalog that stays where it's put. (x, y) is the north-west cell of its area.
// Without a host, it stands on the floor by itself.
pub data Kept { object: Text, x: Int, y: Int, facing: Direction = :south, host: Host? = none }

// An earlier kept object, by its position in the list, and one of the companions that the catalog
// gives it. The kept object has to stand as that wish says, and counts toward it.
pub data Host { index: Int, wish: Companion }

// The kept object at `index` in the list can't be added to those before it.
pub data KeptError { index: Size, object: Text, reason: KeptReason }

// These are in the order in which they're tested.
pub type KeptReason =
  | unknown_object
  | host_not_earlier
  | no_such_wish
  | wish_already_met
  | not_as_wished
  | refused(Refusal)

KeptError is Shown {
  fn text(self) -> Text {
    why = match @reason {
      :unknown_object => "the catalog has no such object"
      :host_not_earlier => "its host isn't earlier in the list"
      :no_such_wish => "its host has no such wish for it"
      :wish_already_met => "its host already has as many as it wished for"
      :not_as_wished => "it doesn't stand as its host's wish says"
      :refused(refusal) => refusal.explanation
    }

    "kept object {@index} ({@object}) can't be added: {why}"
  }
}

// The room with just the kept objects in it.
internal fn lay_out(take empty: Layout, catalog: Catalog, kept: [Kept]) -> Layout fails KeptError {
  var layout = empty
  for index, it in kept {
    if add(edit layout, catalog, it) is some(reason) {
      fail KeptError { index, object: it.object, reason }
    }
  }

  layout
}

// Adds the object, or else changes nothing and says why.
fn add(edit layout: Layout, catalog: Catalog, kept: Kept) -> KeptReason? {
  if not catalog.has(kept.object) { return :unknown_object }

  object = catalog.get(kept.object)
  (width, depth) = object.extent(kept.facing)
  area = Rect { x: kept.x, y: kept.y, width, depth }
  var position = Position { area, facing: kept.facing }, rule = Rule.by_itself
  if kept.host is some(Host { index, wish }) {
    host = layout.placements.get(index) else return :host_not_earlier
    wishes = catalog.get(host.object).companions
    if wish.object != kept.object or not wishes.has(wish) { return :no_such_wish }
    if not is_lacking(layout, index, wishes, wish) { return :wish_already_met }

    position.surface = if wish.relation is :on_top { index } else { host.surface }
    if not relations.stands_as_wished(layout, index, wish, position) { return :not_as_wished }
    rule = :companion(index, wish)
  }

  refusal = layout.place(object, position, rule, is_kept: true) else return none
  :refused(refusal)
}

fn is_lacking(layout: Layout, host: Size, wishes: [Companion], wish: Companion) -> Bool {
  for entry, it in wishes {
    if it == wish and groups.lacking(layout.placements, host, wishes, entry) > 0 { return true }
  }

  false
}
