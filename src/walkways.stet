// Where a person can walk. A person is a square as wide as the walking width, who moves one cell at
// a time and never diagonally. Their position is the square's north-west cell.

import ./geometry { Edge, Length, Rect }

// What there is to walk on, and around.
internal data Floor {
  width: Length,
  depth: Length,
  walking_width: Length,
  entrance: Edge,
  obstacles: List<Rect>,
}

type Mark = blocked | open | reached

// Has a mark for each position at which a person would be inside the room.
internal type Walkways { walking_width: Length, rows: List<List<Mark>> }

// Finds every position that can be reached from the entrance.
internal fn Walkways.new(floor: Floor) -> Walkways {
  var rows = open_positions(floor), pending = List<(Int, Int)>()
  for (x, y) in positions_at(floor.entrance, floor.walking_width) {
    visit(edit rows, edit pending, x, y)
  }

  while pending.pop() is some((x, y)) {
    visit(edit rows, edit pending, x - 1, y)
    visit(edit rows, edit pending, x + 1, y)
    visit(edit rows, edit pending, x, y - 1)
    visit(edit rows, edit pending, x, y + 1)
  }

  Walkways { walking_width: floor.walking_width, rows }
}

// Whether a person can walk from the entrance and stand at the edge.
internal fn Walkways.reaches(self, edge: Edge) -> Bool {
  positions_at(edge, @walking_width).any(((x, y)) => has_mark(@rows, x, y, :reached))
}

// The positions of a person who stands right in front of the edge, and lines up with it.
fn positions_at(edge: Edge, width: Length) -> List<(Int, Int)> {
  (first, last) = edge.aligned_starts(width)
  var positions = List<(Int, Int)>()
  for start in first..last + 1 {
    square = Edge { ..edge, start, length: width }.strip(width)
    positions.push((square.x, square.y))
  }

  positions
}

fn open_positions(floor: Floor) -> List<List<Mark>> {
  overhang = floor.walking_width - 1
  column_count = max(floor.width - overhang, 0)
  row_count = max(floor.depth - overhang, 0)
  var rows = List.filled(row_count, List.filled(column_count, Mark.open))
  for obstacle in floor.obstacles {
    for y in max(obstacle.y - overhang, 0)..min(obstacle.y + obstacle.depth, row_count) {
      for x in max(obstacle.x - overhang, 0)..min(obstacle.x + obstacle.width, column_count) {
        rows[y][x] = :blocked
      }
    }
  }

  rows
}

fn visit(edit rows: List<List<Mark>>, edit pending: List<(Int, Int)>, x: Int, y: Int) {
  if has_mark(rows, x, y, :open) {
    rows[y][x] = :reached
    pending.push((x, y))
  }
}

fn has_mark(rows: [List<Mark>], x: Int, y: Int, mark: Mark) -> Bool {
  0 <= y < rows.size and 0 <= x < rows[y].size and rows[y][x] == mark
}
