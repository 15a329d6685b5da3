import ./rooms { Door, Window }

// An L, whose north-east corner is missing.
const ell = Room {
  width: 11,
  depth: 8,
  doors: [Door { wall: :south, offset: 0, width: 2 }],
  windows: [Window { wall: :north, offset: 1, width: 5 }],
  solids: [Rect { x: 8, y: 0, width: 3, depth: 3 }],
  walking_width: 1,
}

fn positions(room: Room, spot: Spot, seed: Int = 0, taste: Taste = :roomy) -> List<Position> {
  var rng = random.new(seed)
  anchor_positions(
    Layout(room, []),
    Object { name: "desk", width: 3, depth: 2, spot },
    taste,
    edit rng,
  )
}

fn facing_south(x: Int, y: Int) -> Position {
  Position { area: Rect { x, y, width: 3, depth: 2 }, facing: :south }
}

test "an L has five corners, and an object can face two ways in each" {
  expect positions(ell, :in_corner).size == 10
}

test "the face of a solid is a wall, if it runs along the whole back" {
  expect positions(ell, :against_wall).has(facing_south(8, 3))
  expect not positions(ell, :against_wall).has(facing_south(7, 3))
  expect positions(ell, :anywhere).has(facing_south(7, 3))
  expect not positions(ell, :in_the_open).has(facing_south(7, 3))
  expect positions(ell, :in_the_open).has(facing_south(7, 4))
}

test "the middle of a window is the best place under it" (seed: Int) {
  found = positions(ell, :under_window, seed)
  expect found.size == 3 and found[0] == facing_south(2, 0)
  expect positions(Room { ..ell, windows: [] }, :under_window).is_empty()
}

test "an anchor prefers the middle of a free wall" (seed: Int) {
  door = Door { wall: :south, offset: 0, width: 1 }
  room = Room { width: 9, depth: 20, doors: [door], walking_width: 1 }
  expect positions(room, :against_wall, seed).first_where(it => it.facing is :south)
    == facing_south(3, 0)
}

test "a snug anchor prefers the end of a wall" (seed: Int) {
  door = Door { wall: :south, offset: 0, width: 1 }
  room = Room { width: 9, depth: 20, doors: [door], walking_width: 1 }
  best = positions(room, :against_wall, seed, :snug).first_where(it => it.facing is :south)
  expect best == facing_south(0, 0) or best == facing_south(6, 0)
}
