// Why a person can walk to each position that's marked as reached.

part of walkways

spec fn marks_are_true(floor: Floor, obstacles: [Rect], rows: [List<Mark>]) -> Bool {
  every y, row in rows {
    every x, mark in row {
      match mark {
        :blocked => true
        :open => can_stand(floor, obstacles, x, y)
        :reached => is_reachable(floor, obstacles, x, y)
      }
    }
  }
}

proof fn walked(floor: Floor, obstacles: [Rect], x: Int, y: Int, steps: Steps) {
  claim if steps.count >= 0 and can_walk(floor, obstacles, x, y, steps.count) {
    is_reachable(floor, obstacles, x, y)
  }
}

proof fn enter(floor: Floor, obstacles: [Rect], x: Int, y: Int) {
  require is_standing_at(floor.entrance, floor.walking_width, x, y)
  claim if can_stand(floor, obstacles, x, y) { is_reachable(floor, obstacles, x, y) }
}

proof fn step(floor: Floor, obstacles: [Rect], x: Int, y: Int, next_x: Int, next_y: Int) {
  require is_reachable(floor, obstacles, x, y), (next_x - x).abs() + (next_y - y).abs() == 1
  claim if can_stand(floor, obstacles, next_x, next_y) {
    is_reachable(floor, obstacles, next_x, next_y)
  }

  prove every steps: Steps {
    if steps.count >= 0
        and can_walk(floor, obstacles, x, y, steps.count)
        and can_stand(floor, obstacles, next_x, next_y) {
      is_reachable(floor, obstacles, next_x, next_y)
    }
  } by {
    walked(floor, obstacles, next_x, next_y, Steps { count: steps.count + 1 })
  }
}

// From anywhere in a free stretch of a row, a person can get to all of it, and step off it.
proof fn walk_along(floor: Floor, obstacles: [Rect], x: Int, y: Int, left: Int, right: Int) {
  require is_reachable(floor, obstacles, x, y), left <= x < right
  require every it in left..right { can_stand(floor, obstacles, it, y) }
  claim every it in left..right {
    is_reachable(floor, obstacles, it, y)
      and (if can_stand(floor, obstacles, it, y - 1) { is_reachable(floor, obstacles, it, y - 1) })
      and (if can_stand(floor, obstacles, it, y + 1) { is_reachable(floor, obstacles, it, y + 1) })
  }

  decreases right - left

  if left < x {
    walk_along(floor, obstacles, x, y, left + 1, right)
    step(floor, obstacles, left + 1, y, left, y)
  } else if x + 1 < right {
    step(floor, obstacles, x, y, x + 1, y)
    walk_along(floor, obstacles, x + 1, y, left + 1, right)
  }

  step(floor, obstacles, left, y, left, y - 1)
  step(floor, obstacles, left, y, left, y + 1)
}

proof fn walk_with_fewer(floor: Floor, more: [Rect], fewer: [Rect], x: Int, y: Int, steps: Int) {
  require every it in fewer { more.has(it) }
  claim if can_walk(floor, more, x, y, steps) { can_walk(floor, fewer, x, y, steps) }

  if steps > 0 {
    walk_with_fewer(floor, more, fewer, x - 1, y, steps - 1)
    walk_with_fewer(floor, more, fewer, x + 1, y, steps - 1)
    walk_with_fewer(floor, more, fewer, x, y - 1, steps - 1)
    walk_with_fewer(floor, more, fewer, x, y + 1, steps - 1)
  }
}

// Taking obstacles away cuts nothing off.
internal proof fn reach_with_fewer(floor: Floor, more: [Rect], fewer: [Rect]) {
  require every it in fewer { more.has(it) }
  claim every edge: Edge {
    if can_reach(floor, more, edge) { can_reach(floor, fewer, edge) }
  }

  prove every x: Int {
    every y: Int {
      if is_reachable(floor, more, x, y) { is_reachable(floor, fewer, x, y) }
    }
  } by {
    prove every steps: Steps {
      if can_walk(floor, more, x, y, steps.count) { can_walk(floor, fewer, x, y, steps.count) }
    } by {
      walk_with_fewer(floor, more, fewer, x, y, steps.count)
    }
  }
}
