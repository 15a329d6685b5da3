fn inviting(name: Str, companion: Companion) -> Object {
  Object { name, width: 1, depth: 1, companions: [companion] }
}

const lamp = Object { name: "lamp", width: 1, depth: 1 }

test "each name means exactly one object" {
  desk = inviting("desk", Companion { object: "lamp", relation: :on_top })
  expect Catalog([desk, lamp]).get("lamp") == lamp
  expect Catalog([desk]) fails CatalogError.unknown("lamp")
  expect Catalog([lamp, desk, lamp]) fails CatalogError.duplicate("lamp")
}

test "two objects may invite each other, but not require each other" {
  desk = inviting("desk", Companion { object: "chair", relation: :facing, is_required: true })
  wish = Companion { object: "desk", relation: :facing }
  expect Catalog([desk, inviting("chair", wish)]) succeeds
  expect Catalog([
    desk,
    inviting("chair", Companion { ..wish, is_required: true }),
  ]) fails CatalogError.requires_itself(_)
}

test "a stack has to end" {
  wish = Companion { object: "box", relation: :on_top }
  expect Catalog([inviting("box", wish)]) fails CatalogError.stacks_forever("box")
  expect Catalog([inviting("box", Companion { ..wish, count: 0 })]) succeeds
}
