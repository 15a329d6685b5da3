// What it means to be able to walk somewhere.

part of walkways

// Whether a person at (x, y) is wholly inside the room, and clear of every obstacle.
spec fn can_stand(floor: Floor, obstacles: [Rect], x: Int, y: Int) -> Bool {
  size = floor.walking_width
  0 <= x <= floor.width - size and 0 <= y <= floor.depth - size and every it in obstacles {
    x + size <= it.x or it.x + it.width <= x or y + size <= it.y or it.y + it.depth <= y
  }
}

// Whether a person at (x, y) touches the edge from in front, with all of one of their sides or else
// along all of the edge.
internal spec fn is_standing_at(edge: Edge, size: Int, x: Int, y: Int) -> Bool {
  (near_side, start) = match edge.toward {
    :north => (y + size, x)
    :south => (y, x)
    :west => (x + size, y)
    :east => (x, y)
  }

  shared = min(start + size, edge.start + edge.length) - max(start, edge.start)
  near_side == edge.line and shared >= min(size, edge.length)
}

// Whether a person can get from the entrance to (x, y) in at most that many steps.
spec fn can_walk(floor: Floor, obstacles: [Rect], x: Int, y: Int, steps: Int) -> Bool {
  if not can_stand(floor, obstacles, x, y) { return false }
  if is_standing_at(floor.entrance, floor.walking_width, x, y) { return true }
  if steps <= 0 { return false }

  can_walk(floor, obstacles, x - 1, y, steps - 1)
    or can_walk(floor, obstacles, x + 1, y, steps - 1)
    or can_walk(floor, obstacles, x, y - 1, steps - 1)
    or can_walk(floor, obstacles, x, y + 1, steps - 1)
}

spec data Steps { count: Int }

spec fn is_reachable(floor: Floor, obstacles: [Rect], x: Int, y: Int) -> Bool {
  any steps: Steps {
    steps.count >= 0 and can_walk(floor, obstacles, x, y, steps.count)
  }
}

// Whether a person can walk from the entrance and stand at the edge.
internal spec fn can_reach(floor: Floor, obstacles: [Rect], edge: Edge) -> Bool {
  any x: Int {
    any y: Int {
      is_standing_at(edge, floor.walking_width, x, y) and is_reachable(floor, obstacles, x, y)
    }
  }
}
