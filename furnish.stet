// Furnishes a room on a grid. Anchors such as a bed are placed first, and then the companions that
// they attract, while doors and walkways are kept usable.

pub module

import ./src/catalogs
import ./src/geometry
import ./src/layouts
import ./src/rooms

pub type Length = geometry.Length
pub type Distance = geometry.Distance
pub type Direction = geometry.Direction
pub type Side = geometry.Side
pub type Rect = geometry.Rect
pub type Edge = geometry.Edge

pub type Room = rooms.Room
pub type Door = rooms.Door
pub type Window = rooms.Window
pub type RoomError = rooms.RoomError

pub type Object = catalogs.Object
pub type Spot = catalogs.Spot
pub type Companion = catalogs.Companion
pub type Relation = catalogs.Relation
pub type CatalogError = catalogs.CatalogError

pub type Placement = layouts.Placement
pub type Rule = layouts.Rule
pub type Refusal = layouts.Refusal
