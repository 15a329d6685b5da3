// Which rooms and catalogs are rejected, as judged by the model.

import furnish { CatalogError, Companion, Door, Object, Room, RoomError, arrange }
import random
import ./draws { any_catalog, any_room, object_names, pick }
import ./model { catalog_faults, room_faults }

const hall = Room {
  width: 3,
  depth: 3,
  doors: [Door { wall: :south, offset: 0, width: 1 }],
  walking_width: 1,
}

// Expects the room to be accepted if nothing's wrong with it, and otherwise rejected for something
// that is. Returns that.
fn judge_room(room: Room) -> RoomError? {
  faults = room_faults(room)
  _ = arrange(room, [], []) catch RoomError(error) {
    expect faults.has(error)
    return error
  }

  expect faults == []
  none
}

fn judge_catalog(catalog: [Object], anchors: [Text]) -> CatalogError? {
  faults = catalog_faults(catalog, anchors)
  _ = arrange(hall, catalog, anchors) catch CatalogError(error) {
    expect faults.has(error)
    return error
  }

  expect faults == []
  none
}

test "a room is rejected exactly when something's wrong with it" (seed: Int) {
  var rng = random.new(seed)
  for _ in 0..10 { _ = judge_room(any_room(edit rng, 8)) }
}

test "the random rooms have every kind of fault" {
  var rng = random.new(0)
  errors = List.filled_by(1_000, _ => judge_room(any_room(edit rng, 8)))
  expect errors.count(it => it is none) >= 100
  expect errors.has(RoomError.no_entrance) and errors.has(RoomError.solid_outside_room(2))
  expect errors.has(RoomError.door_off_wall(2)) and errors.has(RoomError.door_cannot_open(2))
  expect errors.has(RoomError.door_unreachable(2)) and errors.has(RoomError.window_off_wall(2))
}

test "a catalog is rejected exactly when something's wrong with it" (seed: Int) {
  var rng = random.new(seed)
  for _ in 0..10 {
    var catalog = any_catalog(edit rng)
    rng.shuffle(edit catalog)
    if rng.chance(0.1) { _ = catalog.pop() }
    if rng.chance(0.1) {
      catalog.push(Object { name: pick(edit rng, object_names), width: 1, depth: 1 })
    }

    _ = judge_catalog(catalog, [pick(edit rng, object_names)])
  }
}

test "a tray and a smaller book that invite each other are said to be stacked on themselves" {
  catalog = [
    Object {
      name: "tray",
      width: 2,
      depth: 2,
      companions: [Companion { object: "book", relation: :on_top }],
    },
    Object {
      name: "book",
      width: 1,
      depth: 1,
      companions: [Companion { object: "tray", relation: :on_top }],
    },
  ]

  error = judge_catalog(catalog, ["tray"]) else panic("the catalog was accepted")
  expect "{error}" == "tray is stacked on itself, directly or through other objects"
}

fn link(to: Str) -> List<Companion> {
  each(
    List<Companion>(),
    [Companion { object: to, relation: :beside }],
    [Companion { object: to, relation: :beside, is_required: true }],
    [Companion { object: to, relation: :on_top }],
    [Companion { object: to, relation: :on_top, is_required: true }],
    [Companion { object: to, relation: :on_top, is_required: true, count: 0 }],
  )
}

test "every ring of three objects is judged rightly, and an object that leads to it isn't blamed" {
  way_in = Companion { object: "b", relation: :on_top, is_required: true }
  catalog = [
    Object { name: "a", width: 2, depth: 2, companions: [way_in] },
    Object { name: "b", width: 1, depth: 1, companions: link("c") },
    Object { name: "c", width: 1, depth: 1, companions: link("d") },
    Object { name: "d", width: 1, depth: 1, companions: link("b") },
  ]

  error = judge_catalog(catalog, ["a"])
  expect error != CatalogError.requires_itself("a") and error != CatalogError.stacks_forever("a")
}
