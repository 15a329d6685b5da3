// The objects that a room can be furnished with, and the companions that each attracts.

import graph
import ./geometry { Direction, Distance, Length, Side }

pub data Object {
  name: Text,
  // The footprint: `width` is along the front, and `depth` is from front to back.
  width: Length,
  depth: Length,
  // A person has to be able to walk up to each of these sides. On top of another object, they reach
  // it from the floor, and nothing may stand in between.
  access: List<Side> = [],
  // How deep a strip of floor stays empty along the whole of each access side, as for drawers.
  clearance: Distance = 0,
  // Where it may stand when it's on the floor, as an anchor or as a companion, unless it's kept.
  spot: Spot = :anywhere,
  // A tall object is never put right in front of a window.
  is_tall: Bool = false,
  companions: List<Companion> = [],
}

// The extent from west to east and from north to south, when it faces the given way.
internal fn Object.extent(self, facing: Direction) -> (Length, Length) {
  if facing.is_north_or_south() { (@width, @depth) } else { (@depth, @width) }
}

// An object that's against a wall, in a corner or under a window has its back to the wall. One
// that's in the open touches no wall.
pub type Spot = anywhere | against_wall | in_corner | under_window | in_the_open

// A wish for `count` of another object, which stand in some relation to this one, their host.
pub data Companion {
  object: Text,
  relation: Relation,
  count: Size = 1,
  // If required companions don't all fit, their host is withdrawn too.
  is_required: Bool = false,
  // There are from `gap` to `gap + slack` cells between the two. `on_top` ignores both.
  gap: Distance = 0,
  slack: Distance = 0,
}

// All but `on_top` put the companion on the same surface as its host.
pub type Relation =
  | beside  // To the host's left or right, and facing the same way
  | facing  // In front of the host, and turned toward it
  | around  // On any side of the host, and turned toward it
  | on_top  // Wholly on the host's top

// Each case holds an object's name.
pub type CatalogError =
  | duplicate(Text)
  | unknown(Text)
  | requires_itself(Text)
  | stacks_forever(Text)

CatalogError is Shown {
  fn text(self) -> Text {
    match self {
      :duplicate(name) => "the catalog has two objects named {name}"
      :unknown(name) => "the catalog has no object named {name}"
      :requires_itself(name) => "each {name} requires another, so its group would never be whole"
      :stacks_forever(name) => "{name} is stacked on itself, directly or through other objects"
    }
  }
}

// The object that a name means, in the list that the caller gave.
internal spec fn named(objects: [Object], name: Str) -> Object? {
  objects.first_where(it => it.name == name)
}

// Objects whose companions are all among them.
internal type Catalog { objects: Map<Text, Object> }

// Whether each name means what it does in the list.
internal spec fn Catalog.is_from(self, objects: [Object]) -> Bool {
  every name, object in @objects { object.name == name and named(objects, name) == object }
}

// Other cycles, such as a chair that invites a chair beside it, end when the surface is full.
internal fn Catalog.new(objects: [Object]) -> Catalog {
  claim if succeeds { result.is_from(objects) }

  var catalog = Catalog { objects: Map() }
  for index, object in objects {
    invariant catalog.is_from(objects)
    invariant every it in objects[..index] { catalog.objects.has(it.name) }

    if catalog.objects.has(object.name) { fail CatalogError.duplicate(object.name) }
    catalog.objects[object.name] = object
  }

  for object in objects {
    for companion in object.companions { catalog.expect_name(companion.object) }
  }

  if name_in_cycle(objects, companion => companion.is_required) is some(name) {
    fail CatalogError.requires_itself(name)
  }

  if name_in_cycle(objects, companion => companion.relation is :on_top) is some(name) {
    fail CatalogError.stacks_forever(name)
  }

  catalog
}

internal fn Catalog.has(self, name: Str) -> Bool { @objects.has(name) }

internal fn Catalog.expect_name(self, name: Str) {
  if not @objects.has(name) { fail CatalogError.unknown(name) }
}

internal fn Catalog.get(self, name: Str) -> read Object {
  require @objects.has(name)

  @objects.get(name) else panic("the name is in the catalog")
}

// Names an object that leads back to itself through companions of some kind, if there is one.
fn name_in_cycle(objects: [Object], is_followed: fn(Companion) -> Bool) -> Text? {
  var edges = List<(Text, Text)>()
  for object in objects {
    for companion in object.companions {
      if companion.count > 0 and is_followed(companion) {
        edges.push((object.name, companion.object))
      }
    }
  }

  match graph.dependency_order(objects.map(object => object.name), edges) {
    :sorted(_) => none
    :cycle(names) => names[0]
  }
}
