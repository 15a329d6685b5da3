test "the demo's rooms hold all of their anchors but the piano" (seed: u8) {
  options = Options { seed }
  cramped = furnish.arrange(bedroom, catalog, ["bed", "wardrobe", "desk", "piano"], options)
  expect cramped.unmet.filter(it => it.rule is :anchor(_)).map(it => it.object) == ["piano"]
  expect furnish.arrange(living_room, catalog, ["sofa", "table"], options).unmet.is_empty()
}
