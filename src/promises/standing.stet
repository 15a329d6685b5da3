// What it means for an object to stand as its rule says.

part of layouts

pub spec fn all_follow_rules(room: Room, objects: [Object], placements: [Placement]) -> Bool {
  every i, it in placements {
    named(objects, it.object) is some(object)
      and follows_rule(room, placements[..i], object, position_of(it), it.rule, it.is_kept)
  }
}

internal spec fn follows_rule(
  room: Room,
  earlier: [Placement],
  object: Object,
  position: Position,
  rule: Rule,
  is_kept: Bool,
) -> Bool {
  (is_kept or position.surface is not none or is_in_spot(room, position, object.spot))
    and match rule {
      :anchor(spot) => not is_kept and position.surface is none and spot == object.spot
      :by_itself => is_kept and position.surface is none
      :companion(host, wish) => earlier.get(host) is some(it)
        and if wish.relation is :on_top {
          position.surface == host
        } else {
          is_by_host(position_of(it), position, wish)
            and (it.surface is not none or has_clear_view(room, it.area, position.area))
        }
    }
}

internal spec fn is_in_spot(room: Room, position: Position, spot: Spot) -> Bool {
  opaque
  area = position.area
  match spot {
    :anywhere => true
    :against_wall => is_at_wall(room, position, :back)
    :in_corner => is_at_wall(room, position, :back)
      and (is_at_wall(room, position, :left) or is_at_wall(room, position, :right))
    :under_window => is_at_wall(room, position, :back)
      and any window in room.windows { is_under(room, position, window) }
    :in_the_open => every x in area.x - 1..=area.x + area.width {
      every y in area.y - 1..=area.y + area.depth { is_floor(room, x, y) }
    }
  }
}

// None of the cells along the outside of that side is floor.
internal spec fn is_at_wall(room: Room, position: Position, side: Side) -> Bool {
  Rect { x: left, y: top, width, depth } = position.area
  match pointing(position.facing, side) {
    :north => every x in left..left + width { not is_floor(room, x, top - 1) }
    :south => every x in left..left + width { not is_floor(room, x, top + depth) }
    :west => every y in top..top + depth { not is_floor(room, left - 1, y) }
    :east => every y in top..top + depth { not is_floor(room, left + width, y) }
  }
}

internal spec fn is_under(room: Room, position: Position, window: Window) -> Bool {
  Rect { x, y, width, depth } = position.area
  (from_wall, start, length) = match window.wall {
    :north => (y, x, width)
    :south => (room.depth - y - depth, x, width)
    :west => (x, y, depth)
    :east => (room.width - x - width, y, depth)
  }

  window.wall == pointing(position.facing, :back)
    and from_wall == window.inset
    and lines_up(start, length, window.offset, window.width)
}

// The shorter of two stretches doesn't stick out past the longer.
internal spec fn lines_up(a: Int, a_length: Int, b: Int, b_length: Int) -> Bool {
  (a <= b and b + b_length <= a + a_length) or (b <= a and a + a_length <= b + b_length)
}

// The companion shares its host's surface, and is on a side and turned as its relation says.
internal spec fn is_by_host(host: Position, position: Position, wish: Companion) -> Bool {
  widest = wish.gap + wish.slack
  behind = pointing(position.facing, :back)
  position.surface == host.surface and match wish.relation {
    :beside => position.facing == host.facing
      and (is_across(host.area, pointing(host.facing, :left), position.area, wish.gap, widest)
        or is_across(host.area, pointing(host.facing, :right), position.area, wish.gap, widest))
    :facing =>
      behind == host.facing and is_across(host.area, behind, position.area, wish.gap, widest)
    :around => is_across(host.area, behind, position.area, wish.gap, widest)
    :on_top => false
  }
}

// The area lines up with one side of the host, across a gap that's within the limits.
internal spec fn is_across(
  host: Rect,
  toward: Direction,
  area: Rect,
  narrowest: Int,
  widest: Int,
) -> Bool {
  gap = match toward {
    :north => host.y - area.y - area.depth
    :south => area.y - host.y - host.depth
    :west => host.x - area.x - area.width
    :east => area.x - host.x - host.width
  }

  narrowest <= gap <= widest and match toward {
    :north | :south => lines_up(host.x, host.width, area.x, area.width)
    :east | :west => lines_up(host.y, host.depth, area.y, area.depth)
  }
}

// No solid covers a cell that's between the two, in a row or a column that they share.
internal spec fn has_clear_view(room: Room, a: Rect, b: Rect) -> Bool {
  opaque
  every solid in room.solids {
    every x: Int {
      every y: Int {
        not (covers(solid, x, y) and (is_between(a, b, x, y) or is_between(b, a, x, y)))
      }
    }
  }
}

spec fn is_between(a: Rect, b: Rect, x: Int, y: Int) -> Bool {
  (covers(a, x, a.y) and covers(b, x, b.y) and a.y + a.depth <= y < b.y)
    or (covers(a, a.x, y) and covers(b, b.x, y) and a.x + a.width <= x < b.x)
}
