// Reads a drawing in which each # is an obstacle. The entrance is the whole west wall.
fn walkways_in(drawing: Str, walking_width: Length) -> Walkways {
  lines = drawing.lines()
  var obstacles = List<Rect>()
  for y, line in lines {
    for x, byte in line.bytes {
      if byte == '#' { obstacles.push(Rect { x, y, width: 1, depth: 1 }) }
    }
  }

  entrance = Edge { toward: :east, line: 0, start: 0, length: lines.size }
  Walkways(Floor { width: lines[0].size, depth: lines.size, walking_width, entrance }, obstacles)
}

fn can_cross(drawing: Str, walking_width: Length) -> Bool {
  lines = drawing.lines()
  east_wall = Edge { toward: :west, line: lines[0].size, start: 0, length: lines.size }
  walkways_in(drawing, walking_width).reaches(east_wall)
}

test "a passage lets through anyone who isn't wider than it" {
  drawing = """
    ...#......
    ...#......
    ......#...
    ......#...
    """

  expect can_cross(drawing, 1) and can_cross(drawing, 2)
  expect not can_cross(drawing, 3) and not can_cross(drawing, 5)
}

test "nobody squeezes between two corners" {
  expect not can_cross(".#..\n..#.", 1)

  drawing = """
    ..#....
    ..#....
    .......
    ....#..
    ....#..
    """

  expect can_cross(drawing, 1) and not can_cross(drawing, 2)
}

test "a long edge needs a stretch as wide as a person, and a short one all of its length" {
  drawing = """
    ......
    ......
    #.#..#
    """

  walkways = walkways_in(drawing, 2)
  south_wall = Edge { toward: :north, line: 3, start: 0, length: 6 }
  expect walkways.reaches(south_wall)
  expect not walkways.reaches(Edge { ..south_wall, length: 4 })
  expect walkways.reaches(Edge { ..south_wall, start: 4, length: 1 })
  expect not walkways.reaches(Edge { ..south_wall, start: 1, length: 1 })
}
