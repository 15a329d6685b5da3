// The objects that the caller has placed by hand, and whether a list of them makes sense.

import ./catalogs { Catalog }
import ./geometry { Direction, Rect }
import ./layouts { Layout, Position, Refusal }

// An object of the catalog that stays where it's put. (x, y) is the north-west cell of its area.
pub data Kept { object: Text, x: Int, y: Int, facing: Direction = :south }

// The kept object at `index` in the list can't be added to those before it.
pub data KeptError { index: Size, object: Text, reason: KeptReason }

pub type KeptReason = unknown_object | refused(Refusal)

KeptError is Shown {
  fn text(self) -> Text {
    why = match @reason {
      :unknown_object => "the catalog has no such object"
      :refused(refusal) => refusal.explanation
    }

    "kept object {@index} ({@object}) can't be added: {why}"
  }
}

// The room with just the kept objects in it.
internal fn lay_out(take empty: Layout, catalog: Catalog, kept: [Kept]) -> Layout fails KeptError {
  var layout = empty
  for index, it in kept {
    if add(edit layout, catalog, it) is some(reason) {
      fail KeptError { index, object: it.object, reason }
    }
  }

  layout
}

// Adds the object, or else changes nothing and says why.
fn add(edit layout: Layout, catalog: Catalog, kept: Kept) -> KeptReason? {
  if not catalog.has(kept.object) { return :unknown_object }

  object = catalog.get(kept.object)
  (width, depth) = object.extent(kept.facing)
  position = Position { area: Rect { x: kept.x, y: kept.y, width, depth }, facing: kept.facing }
  refusal = layout.place(object, position, :by_itself, is_kept: true) else return none
  :refused(refusal)
}
