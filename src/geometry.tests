const bed = Rect { x: 2, y: 1, width: 3, depth: 4 }

test "someone who faces south has the west on their right" {
  expect Side.all.map(side => Direction.south.toward(side)) == [:south, :west, :north, :east]
}

test "rectangles that only touch don't overlap, and nor does an empty one" {
  expect bed.overlaps(Rect { x: 4, y: 4, width: 2, depth: 2 })
  expect not bed.overlaps(Rect { x: 5, y: 1, width: 2, depth: 2 })
  expect not bed.overlaps(Rect { x: 3, y: 2, width: 1, depth: 0 })
}

test "a strip lies just outside its edge, and a reversed one just inside" {
  expect bed.edge(:east).strip(2) == Rect { x: 5, y: 1, width: 2, depth: 4 }
  expect bed.edge(:north).advanced(1).strip(1) == Rect { x: 2, y: -1, width: 3, depth: 1 }

  edge = bed.edge(each(Direction.all))
  expect not bed.overlaps(edge.strip(1))
  expect bed.contains(edge.reversed().strip(1))
  expect not bed.contains(edge.advanced(1).reversed().strip(2))
}
