// Where a person can walk. A person is a square as wide as the walking width, who moves one cell at
// a time and never diagonally. Their position is the square's north-west cell.

part walking

import ./geometry { Edge, Length, Rect }

// The empty floor. Obstacles are given separately, since they come and go.
internal data Floor { width: Length, depth: Length, walking_width: Length, entrance: Edge }

type Mark = blocked | open | reached

// Has a mark for each position at which a person would be inside the room.
internal type Walkways {
  pub readonly floor: Floor,
  pub readonly obstacles: List<Rect>,
  rows: List<List<Mark>>,
}
  claim marks_are_true(@floor, @obstacles, @rows)

// Finds every position that can be reached from the entrance.
internal fn Walkways.new(floor: Floor, take obstacles: List<Rect>) -> Walkways {
  claim result.floor == floor and result.obstacles == old obstacles

  var rows = open_positions(floor, obstacles), pending = List<(Int, Int)>()
  for (x, y) in positions_at(floor.entrance, floor.walking_width) {
    proof enter(floor, obstacles, x, y)  // A walk can start here.
    visit(edit rows, edit pending, x, y)
  }

  while pending.pop() is some((x, y)) {
    invariant marks_are_true(floor, obstacles, rows)
    invariant every (px, py) in pending { is_reachable(floor, obstacles, px, py) }

    for (next_x, next_y) in [(x - 1, y), (x + 1, y), (x, y - 1), (x, y + 1)] {
      proof step(floor, obstacles, x, y, next_x, next_y)
      visit(edit rows, edit pending, next_x, next_y)
    }
  }

  Walkways { floor, obstacles, rows }
}

// Whether a person can walk from the entrance and stand at the edge.
internal fn Walkways.reaches(self, edge: Edge) -> Bool {
  claim if result { can_reach(@floor, @obstacles, edge) }

  positions_at(edge, @floor.walking_width).any(((x, y)) => has_mark(@rows, x, y, :reached))
}

// The positions of a person who stands right in front of the edge, and lines up with it.
fn positions_at(edge: Edge, width: Length) -> List<(Int, Int)> {
  claim every (x, y) in result { is_standing_at(edge, width, x, y) }

  (first, last) = edge.aligned_starts(width)
  var positions = List<(Int, Int)>()
  for start in first..last + 1 {
    square = Edge { ..edge, start, length: width }.strip(width)
    positions.push((square.x, square.y))
  }

  positions
}

fn open_positions(floor: Floor, obstacles: [Rect]) -> List<List<Mark>> {
  claim marks_are_true(floor, obstacles, result)

  overhang = floor.walking_width - 1
  column_count = max(floor.width - overhang, 0)
  row_count = max(floor.depth - overhang, 0)
  var rows = List.filled(row_count, List.filled(column_count, Mark.open))
  for index, obstacle in obstacles {
    invariant every y, row in rows {
      every x, mark in row {
        mark is :blocked or (mark is :open and can_stand(floor, obstacles[..index], x, y))
      }
    }

    block(
      edit rows,
      obstacle.x - overhang,
      obstacle.x + obstacle.width,
      obstacle.y - overhang,
      obstacle.y + obstacle.depth,
    )
  }

  rows
}

// Blocks the positions from (left, top) up to (right, bottom), as far as there are any.
fn block(edit rows: List<List<Mark>>, left: Int, right: Int, top: Int, bottom: Int) {
  claim rows.size == (old rows).size
  claim every y, row in rows {
    row.size == (old rows)[y].size and every x, mark in row {
      mark == if left <= x < right and top <= y < bottom { Mark.blocked } else { (old rows)[y][x] }
    }
  }

  for y in max(top, 0)..min(bottom, rows.size) {
    for x in max(left, 0)..min(right, rows[y].size) { rows[y][x] = :blocked }
  }
}

fn visit(edit rows: List<List<Mark>>, edit pending: List<(Int, Int)>, x: Int, y: Int) {
  if has_mark(rows, x, y, :open) {
    rows[y][x] = :reached
    pending.push((x, y))
  }
}

fn has_mark(rows: [List<Mark>], x: Int, y: Int, mark: Mark) -> Bool {
  0 <= y < rows.size and 0 <= x < rows[y].size and rows[y][x] == mark
}
