// An object on top of another is used from the floor, so the way to its access sides stays clear.

import furnish {
  Companion, Door, Host, Kept, KeptError, Object, Options, Placement, Plan, Room, arrange,
}
import ./helpers { needs }

const kitchen = Room {
  width: 8,
  depth: 8,
  doors: [Door { wall: :south, offset: 0, width: 2 }],
  walking_width: 2,
}

const counter = Object {
  name: "counter",
  width: 2,
  depth: 2,
  access: [:front],
  spot: :against_wall,
}

const microwave = Object { name: "microwave", width: 2, depth: 1, access: [:front], clearance: 1 }
const vase = Object { name: "vase", width: 1, depth: 1 }

fn furnished(catalog: [Object], seed: Int) -> Plan {
  arrange(kitchen, catalog, ["counter"], Options { seed })
}

fn find(plan: Plan, name: Str) -> Placement {
  plan.placements().first_where(it => it.object == name) else panic("there's no {name}")
}

// On a counter that's two cells deep, the microwave's front is then at the edge.
fn is_vase_behind(plan: Plan) -> Bool {
  Placement { area, facing, .. } = find(plan, "microwave")
  other = find(plan, "vase").area
  match facing {
    :north => other.y > area.y
    :south => other.y < area.y
    :west => other.x > area.x
    :east => other.x < area.x
  }
}

test "a vase that's wished for never stands in front of a microwave" (seed: Int) {
  companions = [needs("microwave", :on_top), Companion { object: "vase", relation: :on_top }]
  plan = furnished([Object { ..counter, companions }, microwave, vase], seed)
  expect plan.placements()[..2].map(it => it.object) == ["counter", "microwave"]
  expect plan.unmet.map(it => (it.object, it.refusal)) == [("vase", :lacks_clearance)]
    or is_vase_behind(plan)
}

test "a microwave moves to the edge for a vase that's required" (seed: Int) {
  companions = [needs("microwave", :on_top), needs("vase", :on_top)]
  plan = furnished([Object { ..counter, companions }, microwave, vase], seed)
  expect plan.placements().size == 3 and is_vase_behind(plan)
}

test "both sides of a microwave stay clear, even if it asks for no clearance" (seed: Int) {
  island = Object {
    ..counter,
    spot: :anywhere,
    companions: [needs("microwave", :on_top), needs("vase", :on_top)],
  }

  two_sided = Object { ..microwave, access: [:front, :back], clearance: 0 }
  plan = furnished([island, two_sided, vase], seed)
  expect plan.placements().is_empty()
  expect plan.unmet.map(it => (it.object, it.misfit, it.refusal))
    == [("counter", "vase", :lacks_clearance)]
}

test "a vase on the counter stays behind a microwave on a tray" (seed: Int) {
  tray = Object { name: "tray", width: 2, depth: 1, companions: [needs("microwave", :on_top)] }
  companions = [needs("tray", :on_top), needs("vase", :on_top)]
  plan = furnished([Object { ..counter, companions }, tray, microwave, vase], seed)
  expect plan.placements().size == 4 and find(plan, "vase").surface == 0 and is_vase_behind(plan)
}

test "a chair blocks what's on its own desk, unless that has no access side" {
  wishes = [needs("chair", :facing), needs("laptop", :on_top)]
  furniture: List<Object> = [
    Object { name: "desk", width: 4, depth: 2, companions: wishes },
    Object { name: "chair", width: 2, depth: 2 },
  ]

  laptop = Object { name: "laptop", width: 2, depth: 1 }
  kept = [
    Kept { object: "desk", x: 2, y: 0 },
    Kept { object: "chair", x: 3, y: 2, facing: :north, host: Host { index: 0, wish: wishes[0] } },
    Kept { object: "laptop", x: 3, y: 1, host: Host { index: 0, wish: wishes[1] } },
  ]

  expect arrange(kitchen, furniture + [laptop], [], kept: kept).placements().size == 3

  catalog = furniture + [Object { ..laptop, access: [:front] }]
  expect arrange(kitchen, catalog, [], kept: kept) fails KeptError {
    index: 2,
    object: "laptop",
    reason: :refused(:cuts_walkway),
  }
}
