// Furnishes a room on a grid. Anchors such as a bed are placed first, and then the companions that
// they attract, while doors and walkways are kept usable.

pub module

import ./src/arranging
import ./src/catalogs
import ./src/geometry
import ./src/groups
import ./src/keeping
import ./src/layouts
import ./src/plans
import ./src/rooms

pub type Length = geometry.Length
pub type Distance = geometry.Distance
pub type Direction = geometry.Direction
pub type Side = geometry.Side
pub type Rect = geometry.Rect
pub type Edge = geometry.Edge

pub type Room = rooms.Room
pub type Door = rooms.Door
pub type Window = rooms.Window
pub type RoomError = rooms.RoomError

pub type Object = catalogs.Object
pub type Spot = catalogs.Spot
pub type Companion = catalogs.Companion
pub type Relation = catalogs.Relation
pub type CatalogError = catalogs.CatalogError

pub type Kept = keeping.Kept
pub type Host = keeping.Host
pub type KeptError = keeping.KeptError
pub type KeptReason = keeping.KeptReason
pub type CompanionError = groups.CompanionError

pub type Placement = layouts.Placement
pub type Rule = layouts.Rule
pub type Refusal = layouts.Refusal

pub type Options = arranging.Options
pub type Attempts = arranging.Attempts
pub type Plan = plans.Plan
pub type Unmet = plans.Unmet
pub type TakenOut = plans.TakenOut
pub type NoSuchPlacement = keeping.NoSuchPlacement
pub type RequiredByHost = plans.RequiredByHost

// Furnishes the room. `anchors` names the objects to start from, with the most wanted first, and
// may name one several times. They come in addition to the `kept` objects, which are the plan's
// first placements.
//
// It fails if the room, the catalog or the kept list makes no sense, if the room has more than
// `max_cells` cells, or if the kept objects' required companions can't all be placed. Anything else
// that doesn't fit is no failure, and is reported in the plan's `unmet`.
pub fn arrange(
  room: Room,
  catalog: [Object],
  anchors: [Text],
  options: Options = Options {},
  kept: [Kept] = [],
) -> Plan fails RoomError | CatalogError | KeptError | CompanionError uses nothing {
  // `Plan.placements` makes the promises that don't depend on the catalog.
  claim if succeeds {
    placements = result.placements()
    result.room() == room
      and keeping.are_as_kept(kept, placements)
      and layouts.is_all_as_listed(catalog, placements)
      and layouts.is_all_invited(catalog, placements)
      and layouts.all_follow_rules(room, catalog, placements)
      and layouts.windows_are_clear(room, catalog, placements)
      and groups.are_groups_whole(catalog, placements)
      and groups.is_all_accounted_for(catalog, anchors, placements, result.unmet)
      and result.taken_out.is_empty()
  }

  arranging.arrange(room, catalog, anchors, options, kept)
}
