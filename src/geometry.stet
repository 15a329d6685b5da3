// Shapes on the grid. Cell (0, 0) is a room's north-west corner, x grows eastward and y southward.

// Sizes are counted in cells. The upper limit keeps the product of two of them within an Int.
pub type Length = Int where 1 <= it <= 1_000_000_000
pub type Distance = Int where 0 <= it <= 1_000_000_000

pub type Direction = north | east | south | west

// A side of an object, as someone who sat in it would name it.
pub type Side = front | right | back | left

// The direction in which a side points, for an object that faces this way.
internal fn Direction.toward(self, side: Side) -> Direction {
  Direction.all[(Int(self) + Int(side)) % 4]
}

internal fn Direction.opposite(self) -> Direction { @toward(:back) }

internal fn Direction.is_north_or_south(self) -> Bool { self is :north | :south }

// The cells from (x, y), over `width` cells to the east and `depth` cells to the south.
pub data Rect { x: Int, y: Int, width: Int, depth: Int }

internal fn Rect.overlaps(self, other: Rect) -> Bool {
  max(@x, other.x) < min(@x + @width, other.x + other.width)
    and max(@y, other.y) < min(@y + @depth, other.y + other.depth)
}

internal fn Rect.contains(self, inner: Rect) -> Bool {
  @x <= inner.x
    and @y <= inner.y
    and inner.width <= @x + @width - inner.x
    and inner.depth <= @y + @depth - inner.y
}

// How many cells lie between the two, along the axis on which they're farther apart.
internal fn Rect.gap_to(self, other: Rect) -> Int {
  across = max(@x - other.x - other.width, other.x - @x - @width)
  along = max(@y - other.y - other.depth, other.y - @y - @depth)
  max(across, along)
}

// The rectangle with a border of one cell.
internal fn Rect.padded(self) -> Rect {
  Rect { x: @x - 1, y: @y - 1, width: @width + 2, depth: @depth + 2 }
}

// The edge on one side of the rectangle, looking outward.
internal fn Rect.edge(self, toward: Direction) -> Edge {
  match toward {
    :north => Edge { toward, line: @y, start: @x, length: @width }
    :south => Edge { toward, line: @y + @depth, start: @x, length: @width }
    :west => Edge { toward, line: @x, start: @y, length: @depth }
    :east => Edge { toward, line: @x + @width, start: @y, length: @depth }
  }
}

// A stretch of a grid line that looks one way, such as a doorway or the front of a wardrobe. If it
// looks north or south, `line` is a y and `start` is an x. Otherwise it's the other way round.
pub data Edge { toward: Direction, line: Int, start: Int, length: Int }

// The cells in front of the edge, to the given depth.
internal fn Edge.strip(self, depth: Int) -> Rect {
  match @toward {
    :north => Rect { x: @start, y: @line - depth, width: @length, depth }
    :south => Rect { x: @start, y: @line, width: @length, depth }
    :west => Rect { x: @line - depth, y: @start, width: depth, depth: @length }
    :east => Rect { x: @line, y: @start, width: depth, depth: @length }
  }
}

// The same stretch, looking the other way.
internal fn Edge.reversed(self) -> Edge { Edge { ..self, toward: @toward.opposite() } }

// The edge, moved the way that it looks.
internal fn Edge.advanced(self, cells: Int) -> Edge {
  Edge { ..self, line: if @toward is :south | :east { @line + cells } else { @line - cells } }
}

// The starts at which something of the given length lines up with the edge, from first to last.
// There, the shorter of the two doesn't stick out past either end of the longer.
internal fn Edge.aligned_starts(self, length: Int) -> (Int, Int) {
  flush_with_end = @start + @length - length
  (min(@start, flush_with_end), max(@start, flush_with_end))
}

// How far the middle of the other edge is from the middle of this one, in half cells.
internal fn Edge.off_center(self, other: Edge) -> Int {
  (2 * @start + @length - 2 * other.start - other.length).abs()
}
