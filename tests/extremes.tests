import furnish { Companion, Door, Object, Options, Relation, Room, RoomError, Spot, arrange }

const huge = 1_000_000_000

const room = Room {
  width: 6,
  depth: 5,
  doors: [Door { wall: :south, offset: 0, width: 1 }],
  walking_width: 1,
}

const box = Object { name: "box", width: 1, depth: 1, access: [:front] }

fn too_large() -> Object {
  each(
    Object { ..box, width: huge },
    Object { ..box, depth: huge },
    Object { ..box, clearance: huge },
  )
}

test "an anchor that's far too large is just unmet" {
  plan = arrange(room, [Object { ..too_large(), spot: each(Spot.all) }], ["box"])
  expect plan.placements().is_empty() and plan.unmet.size == 1
}

test "a companion that's far too large is just unmet" {
  wish = Companion { object: "box", relation: each(Relation.all), slack: each(0, huge) }
  plan = arrange(room, [too_large(), Object { ..box, name: "host", companions: [wish] }], ["host"])
  expect plan.placements().size == 1 and plan.unmet.size == 1
}

test "a group that requires far too much is withdrawn" {
  wish = each(
    Companion { object: "box", relation: :around, is_required: true, gap: huge, slack: huge },
    Companion { object: "box", relation: :around, is_required: true, count: 1 << 56 },
  )

  plan = arrange(room, [box, Object { ..box, name: "host", companions: [wish] }], ["host"])
  expect plan.placements().is_empty() and plan.unmet.map(it => it.misfit) == ["box"]
}

test "a door or a person that's far too large is a failure" {
  expect arrange(Room { ..room, walking_width: huge }, [], []) fails RoomError.door_unreachable(0)

  door = Door { wall: :east, offset: each(0, huge), width: huge, inset: each(0, huge) }
  expect arrange(Room { ..room, doors: [door] }, [], []) fails RoomError.door_off_wall(0)
}

test "the smallest room is all doorway" {
  plan = arrange(Room { ..room, width: 1, depth: 1 }, [box], ["box"])
  expect plan.unmet.map(it => it.refusal) == [:blocks_door]
}

test "a room that's measured in millimeters is a failure" {
  vast = Room { ..room, width: each(5_000, huge), depth: each(4_000, huge) }
  expect arrange(vast, [], []) fails RoomError.too_many_cells(4_000_000)
}

test "a room may have as many cells as the caller allows, and no more" {
  expect arrange(room, [box], ["box"], Options { max_cells: 30 }).unmet.is_empty()
  expect arrange(room, [box], ["box"], Options { max_cells: 29 }) fails RoomError.too_many_cells(29)
}
