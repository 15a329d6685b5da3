// Where a person can walk. A person is a square as wide as the walking width, who moves one cell at
// a time and never diagonally. Their position is the square's north-west cell.

part promises/walking
part lemmas/walkways

import ./geometry { Edge, Length, Rect }

// The empty floor. Obstacles are given separately, since they come and go.
internal data Floor { width: Length, depth: Length, walking_width: Length, entrance: Edge }

type Mark = blocked | open | reached

// Has a mark for each position at which a person would be inside the room.
internal type Walkways {
  pub readonly floor: Floor,
  pub readonly obstacles: List<Rect>,
  rows: List<List<Mark>>,
}
  claim marks_are_true(@floor, @obstacles, @rows)

// Finds every position that can be reached from the entrance.
internal fn Walkways.new(floor: Floor, take obstacles: List<Rect>) -> Walkways {
  claim result.floor == floor and result.obstacles == old obstacles

  var rows = open_positions(floor, obstacles), pending = List<(Int, Int)>()
  for (x, y) in positions_at(floor.entrance, floor.walking_width) {
    proof enter(floor, obstacles, x, y)  // A walk can start here.
    if has_mark(rows, x, y, :open) { pending.push((x, y)) }
  }

  // Each pass marks a whole stretch of a row, which is much faster than a position at a time.
  while pending.pop() is some((x, y)) {
    invariant marks_are_true(floor, obstacles, rows)
    invariant every (px, py) in pending { is_reachable(floor, obstacles, px, py) }

    if not has_mark(rows, x, y, :open) { continue }
    (left, right) = reach_stretch(edit rows[y], x)
    proof walk_along(floor, obstacles, x, y, left, right)
    for next_y in [y - 1, y + 1] {
      if rows.get(next_y) is some(row) { add_stretches(edit pending, row, next_y, left, right) }
    }
  }

  Walkways { floor, obstacles, rows }
}

// Whether a person can walk from the entrance and stand at the edge.
internal fn Walkways.reaches(self, edge: Edge) -> Bool {
  claim if result { can_reach(@floor, @obstacles, edge) }

  positions_at(edge, @floor.walking_width).any(((x, y)) => has_mark(@rows, x, y, :reached))
}

// Whether the obstacle is in the way of a person at the edge, wherever along it they stand.
internal fn crowds(obstacle: Rect, edge: Edge, width: Length) -> Bool {
  (first, last) = edge.aligned_starts(width)
  [first, last].all(start => Edge { ..edge, start, length: width }.strip(width).overlaps(obstacle))
}

// The positions of a person who stands right in front of the edge, and lines up with it.
fn positions_at(edge: Edge, width: Length) -> List<(Int, Int)> {
  claim every (x, y) in result { is_standing_at(edge, width, x, y) }

  (first, last) = edge.aligned_starts(width)
  var positions = List<(Int, Int)>()
  for start in first..last + 1 {
    square = Edge { ..edge, start, length: width }.strip(width)
    positions.push((square.x, square.y))
  }

  positions
}

fn open_positions(floor: Floor, obstacles: [Rect]) -> List<List<Mark>> {
  claim marks_are_true(floor, obstacles, result)

  overhang = floor.walking_width - 1
  column_count = max(floor.width - overhang, 0)
  row_count = max(floor.depth - overhang, 0)
  var rows = List.filled(row_count, List.filled(column_count, Mark.open))
  for index, obstacle in obstacles {
    invariant every y, row in rows {
      every x, mark in row {
        mark is :blocked or (mark is :open and can_stand(floor, obstacles[..index], x, y))
      }
    }

    block(
      edit rows,
      obstacle.x - overhang,
      obstacle.x + obstacle.width,
      obstacle.y - overhang,
      obstacle.y + obstacle.depth,
    )
  }

  rows
}

// Blocks the positions from (left, top) up to (right, bottom), as far as there are any.
fn block(edit rows: List<List<Mark>>, left: Int, right: Int, top: Int, bottom: Int) {
  claim rows.size == (old rows).size
  claim every y, row in rows {
    row.size == (old rows)[y].size and every x, mark in row {
      mark == if left <= x < right and top <= y < bottom { Mark.blocked } else { (old rows)[y][x] }
    }
  }

  for y in max(top, 0)..min(bottom, rows.size) {
    for x in max(left, 0)..min(right, rows[y].size) { rows[y][x] = :blocked }
  }
}

// Marks the stretch of open positions that x is in, and returns where it begins and ends.
fn reach_stretch(edit row: List<Mark>, x: Size) -> (Size, Size) {
  require row.get(x) == Mark.open
  claim result.0 <= x < result.1 <= row.size and row.size == (old row).size
  claim every i, was in old row {
    if result.0 <= i < result.1 { was is :open and row[i] is :reached } else { row[i] == was }
  }

  var left = x, right = x + 1
  while left > 0 and row[left - 1] is :open { left -= 1 }
  while right < row.size and row[right] is :open { right += 1 }
  for i in left..right { row[i] = :reached }
  (left, right)
}

// Adds a position from each open stretch of row y, from `left` up to `right`.
fn add_stretches(edit pending: List<(Int, Int)>, row: [Mark], y: Int, left: Size, right: Size) {
  claim every it in pending {
    (old pending).has(it) or (it.1 == y and left <= it.0 < right and row.get(it.0) == Mark.open)
  }

  var was_open = false
  for x in left..right {
    is_open = row[x] is :open
    if is_open and not was_open { pending.push((x, y)) }
    was_open = is_open
  }
}

fn has_mark(rows: [List<Mark>], x: Int, y: Int, mark: Mark) -> Bool {
  0 <= y < rows.size and 0 <= x < rows[y].size and rows[y][x] == mark
}
