// What tests on any subject need.

import furnish { Companion, Door, Object, Plan, Relation, Room }

pub const endless_effort = 1 << 56

pub fn needs(object: Str, relation: Relation, count: Size = 1) -> Companion {
  Companion { object, relation, count, is_required: true }
}

// Its one door is at the west end of the south wall.
pub fn empty_room(width: Int, depth: Int, walking_width: Int = 2, door_width: Int = 3) -> Room {
  Room { width, depth, doors: [Door { wall: :south, offset: 0, width: door_width }], walking_width }
}

// A table that wishes for chairs around it, and the chair.
pub fn dining_set(
  width: Int,
  depth: Int,
  chair_size: Int,
  chair_count: Size,
  is_required: Bool = true,
) -> List<Object> {
  chairs = Companion { object: "chair", relation: :around, count: chair_count, is_required }
  [
    Object { name: "table", width, depth, spot: :in_the_open, companions: [chairs] },
    Object { name: "chair", width: chair_size, depth: chair_size, access: [:back] },
  ]
}

// The names of the plan's objects, in its order.
pub fn names(plan: Plan) -> List<Text> { plan.placements().map(it => it.object) }
