// Where on the floor an object may stand, and which of those positions an anchor prefers.

import random { Rng }
import ./catalogs { Object, Spot }
import ./geometry { Direction, Edge, Rect, Side }
import ./layouts { Layout, Position, has_footprint, is_at_wall, is_in_spot, is_under }
import ./rooms { Room }

// Whether the position is on the floor, and is that kind of spot.
internal fn is_spot(room: Room, position: Position, spot: Spot) -> Bool {
  claim if result { is_in_spot(room, position, spot) }

  if not room.has_floor(position.area) { return false }

  match spot {
    :anywhere => true
    :against_wall => has_wall(room, position, :back)
    :in_corner => has_wall(room, position, :back)
      and (has_wall(room, position, :left) or has_wall(room, position, :right))
    :under_window => has_wall(room, position, :back) and window_behind(room, position) is not none
    :in_the_open => room.has_floor(position.area.padded())
  }
}

fn has_wall(room: Room, position: Position, side: Side) -> Bool {
  claim if result { is_at_wall(room, position, side) }

  room.is_walled(position.edge(side))
}

// The sill of a window that the back lines up with.
fn window_behind(room: Room, position: Position) -> Edge? {
  claim if result is not none {
    any window in room.windows { is_under(room, position, window) }
  }

  back = position.edge(:back)
  for window in room.windows {
    sill = room.sill(window)
    (first, last) = sill.aligned_starts(back.length)
    if sill.toward == position.facing and sill.line == back.line and first <= back.start <= last {
      return sill
    }
  }

  none
}

// Which positions an anchor tries first. A roomy one leaves space for its companions, and a snug
// one leaves the rest of the floor in one piece for other anchors.
internal type Taste = roomy | snug | indifferent

// Every position of the object's kind of spot, with the best first.
internal fn anchor_positions(
  layout: Layout,
  object: Object,
  taste: Taste,
  edit rng: Rng,
) -> List<Position> {
  claim every it in result { can_anchor(layout.room, object, it) }

  room = layout.room
  neighbors = layout.placements.filter_map(it => if it.surface is none { it.area } else { none })
    + room.doors.map(door => room.swing(door))
  walls = room.solids + Direction.all.map(toward => room.bounds().edge(toward).strip(1))

  var ranked = List<(Int, Position)>()
  for facing in Direction.all {
    invariant every (_, it) in ranked { can_anchor(room, object, it) }

    // Chance favors a whole direction, so that plans vary but objects stay centered.
    handicap = rng.below(3 * room.walking_width)
    (width, depth) = object.extent(facing)
    for y in 0..room.depth - depth + 1 {
      for x in 0..room.width - width + 1 {
        position = Position { area: Rect { x, y, width, depth }, facing }
        if not is_spot(room, position, object.spot) { continue }
        cost = match taste {
          :roomy => handicap - roominess(room, neighbors, walls, position, object.spot)
          :snug => handicap + roominess(room, neighbors, walls, position, object.spot)
          :indifferent => 0
        }

        ranked.push((cost, position))
      }
    }
  }

  best_first(ranked, edit rng)
}

spec fn can_anchor(room: Room, object: Object, it: Position) -> Bool {
  it.surface is none and has_footprint(object, it) and is_in_spot(room, it, object.spot)
}

// The gap to the nearest thing that the object doesn't belong against. Under a window, it's higher
// toward the middle instead.
fn roominess(room: Room, neighbors: [Rect], walls: [Rect], position: Position, spot: Spot) -> Int {
  back = position.edge(:back)
  if spot is :under_window and window_behind(room, position) is some(sill) {
    return -sill.off_center(back)
  }

  var gap = Int(max(room.width, room.depth))
  for neighbor in neighbors { gap = min(gap, position.area.gap_to(neighbor)) }
  for wall in walls {
    is_wanted = spot is :in_corner or (spot is :against_wall and wall.overlaps(back.strip(1)))
    if not is_wanted { gap = min(gap, position.area.gap_to(wall)) }
  }

  gap
}

// Sorts positions by their costs, and leaves ties to chance.
internal fn best_first(take ranked: List<(Int, Position)>, edit rng: Rng) -> List<Position> {
  claim every it in result {
    any (_, position) in old ranked { position == it }
  }

  rng.shuffle(edit ranked)
  ranked.sort_by_int(((rank, _)) => rank)
  ranked.map(((_, position)) => position)
}
