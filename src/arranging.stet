// Checks what the caller gives, and then has the room furnished.

import ./attempts
import ./catalogs { Catalog, CatalogError, Object }
import ./groups { CompanionError, are_groups_whole, is_all_accounted_for }
import ./keeping { Kept, KeptError, are_as_kept }
import ./layouts { Layout }
import ./plans { Plan }
import ./rooms { Room, RoomError }

pub data Options {
  // The same input and options give the same plan.
  seed: Int = 0,
  // How many times the room may be furnished from scratch, while an unmet wish might be met. A
  // large room spends fewer of the first 24 on optional companions. If the search gives up on the
  // kept objects' companions, it has as many tries at those first.
  attempts: Attempts = default_attempts,
  // How many setbacks the search for one group may have before it gives up. A setback is a position
  // that would cut a walkway, or a member that's taken away to try it elsewhere. Quick tries all
  // over the room may have up to about five eighths as many besides. Each kept object's companions
  // are a group, and so are those of kept objects that are in each other's way. Reseating those
  // ends after this many moves in a row that gain nothing.
  effort: Size = 2_000,
  // A room with more cells is refused, since each takes about 500 bytes. The default allows 100 by
  // 100 meters at 5 cm a cell.
  max_cells: Size = 4_000_000,
}

pub type Attempts = Int where it >= 1

internal const default_attempts = 24

pub fn arrange(
  room: Room,
  objects: [Object],
  anchors: [Text],
  options: Options,
  kept: [Kept],
) -> Plan fails RoomError | CatalogError | KeptError | CompanionError {
  claim if succeeds { result.room() == room and result.objects() == objects }
  claim if succeeds {
    are_as_kept(kept, result.placements()) and result.taken_out.is_empty()
  }

  claim if succeeds { are_groups_whole(objects, result.placements()) }
  claim if succeeds {
    is_all_accounted_for(objects, anchors, result.placements(), result.unmet)
  }

  // Whatever takes memory for each cell works from a layout.
  claim before Layout.new(laid_out, _) { laid_out.width * laid_out.depth <= options.max_cells }

  if room.width * room.depth > options.max_cells {
    fail RoomError.too_many_cells(options.max_cells)
  }

  empty = Layout(room, objects)
  catalog = Frozen.of(Catalog(objects))
  for name in anchors { catalog.expect_name(name) }

  bare = keeping.lay_out(empty, catalog, kept)
  attempts.best_plan(bare, catalog, anchors, options)
}
