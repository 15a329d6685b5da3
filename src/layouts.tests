import ./rooms { Door, Window }

// The door swings over the first two columns.
const hall = Room {
  width: 10,
  depth: 4,
  doors: [Door { wall: :west, offset: 0, width: 2 }],
  windows: [Window { wall: :north, offset: 4, width: 2 }],
  walking_width: 2,
}

const crate = Object { name: "crate", width: 2, depth: 2 }
const vase = Object { name: "vase", width: 1, depth: 1 }
const chest = Object { ..crate, name: "chest", access: [:front] }

// Places a square object, facing west. Only proofs read a layout's catalog, so these tests give
// none.
fn Layout.put(edit self, object: Object, x: Int, y: Int, on: Size? = none) -> Refusal? {
  area = Rect { x, y, width: object.width, depth: object.depth }
  @place(object, Position { area, facing: :west, surface: on }, :anchor(:anywhere))
}

test "objects share cells only on different surfaces, and don't hang over" {
  var layout = Layout(hall, [])
  expect layout.put(crate, 9, 2) == :no_space
  expect layout.put(crate, 8, 2) is none
  expect layout.put(vase, 8, 2) == :overlaps
  expect layout.put(vase, 7, 2, on: 0) == :no_space
  expect layout.put(vase, 8, 2, on: 0) is none
  expect layout.put(vase, 8, 2, on: 0) == :overlaps
  expect layout.put(vase, 8, 2, on: 1) is none
  expect layout.placements.size == 3
}

test "nothing stands in a door's swing, and nothing tall at a window" {
  var layout = Layout(hall, [])
  expect layout.put(vase, 1, 1) == :blocks_door
  expect layout.put(Object { ..crate, is_tall: true }, 5, 0) == :blocks_window
  expect layout.put(crate, 5, 0) is none
}

test "an object can't narrow the way to another, until that one is withdrawn" {
  var layout = Layout(hall, [])
  expect layout.put(crate, 4, 2) is none
  expect layout.put(chest, 8, 0) is none
  expect layout.put(vase, 4, 0) == :cuts_walkway

  layout.keep_first(1)
  expect layout.put(vase, 4, 0) is none
  expect layout.put(chest, 8, 0) == :cuts_walkway
}

test "every door stays reachable" {
  room = Room { ..hall, doors: hall.doors + [Door { wall: :east, offset: 0, width: 2 }] }
  var layout = Layout(room, [])
  expect layout.put(crate, 4, 1) == :cuts_walkway

  pillar = Rect { x: 4, y: 1, width: 2, depth: 2 }
  expect Layout(Room { ..room, solids: [pillar] }, []) fails RoomError.door_unreachable(1)
  expect Layout(Room { ..hall, walking_width: 5 }, []) fails RoomError.door_unreachable(0)
}

test "clearance is kept, whichever object comes first" {
  dresser = Object { ..chest, clearance: 3 }
  var layout = Layout(hall, [])
  expect layout.put(dresser, 2, 2) == :lacks_clearance
  expect layout.put(dresser, 8, 2) is none
  expect layout.put(vase, 5, 3) == :lacks_clearance

  layout.keep_first(0)
  expect layout.put(vase, 5, 3) is none
  expect layout.put(dresser, 8, 2) == :lacks_clearance
}

test "an object on top is used from the floor in front of it" {
  radio = Object { ..vase, access: [:front] }
  var layout = Layout(hall, [])
  expect layout.put(crate, 8, 2) is none
  expect layout.put(vase, 7, 3) is none
  expect layout.put(radio, 9, 3, on: 0) == :cuts_walkway
  expect layout.put(radio, 9, 2, on: 0) is none
  expect layout.placements[2].access == [Edge { toward: :west, line: 8, start: 2, length: 1 }]
}

test "no refusal is a nearer miss than the last that an object could have" {
  var layout = Layout(hall, [])
  expect layout.put(crate, 4, 0) is none and layout.put(vase, 5, 1, on: 0) is none
  expect layout.put(Object { ..chest, clearance: 2 }, 8, 2) is none
  if each(false, true) {
    expect layout.put(Object { ..vase, access: [:front] }, 9, 2, on: 2) is none
  }

  object = each(vase, Object { ..vase, is_tall: true }, Object { ..vase, access: [:right] })
  area = Rect { x: each(0..10), y: each(0..4), width: 1, depth: 1 }
  position = Position { area, facing: :west, surface: each(none, some(0), some(2)) }
  refusal = layout.refusal(object, position, :anchor(:anywhere)) else return
  expect Int(refusal) <= Int(layout.last_refusal(object, position))
}
