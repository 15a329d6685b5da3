// What it means for every wish to be met or reported.

part of groups

// Each anchor is placed or reported as often as it was named. So is each companion of an object
// that's there, as often as that object asks for it.
pub spec fn is_all_accounted_for(
  objects: [Object],
  anchors: [Text],
  placements: [Placement],
  unmet: [Unmet],
) -> Bool {
  are_anchors_tried(anchors, placements, unmet)
    and are_companions_counted(objects, placements, unmet, [])
}

internal spec fn are_anchors_tried(
  anchors: [Text],
  placements: [Placement],
  unmet: [Unmet],
) -> Bool {
  every name: Text {
    anchors_placed(placements, name) + anchors_missing(unmet, name) == anchors.count_of(name)
  }
}

// Each companion of an object that's there is placed, unmet or taken out, as often as that object
// asks for it.
internal spec fn are_companions_counted(
  objects: [Object],
  placements: [Placement],
  unmet: [Unmet],
  taken_out: [TakenOut],
) -> Bool {
  every host: Size {
    every wish: Companion {
      granted(placements, host, wish) + missing(unmet, host, wish) + taken(taken_out, host, wish)
        == asked(wishes_of(objects, placements, host), wish)
    }
  }
}

// Whether an object that has this rule counts as an anchor of that name.
spec fn is_anchor(object: Str, rule: Rule, name: Str) -> Bool {
  object == name and rule is :anchor(_)
}

spec fn anchors_placed(placements: [Placement], name: Str) -> Int {
  placements.count(it => is_anchor(it.object, it.rule, name))
}

spec fn anchors_missing(unmet: [Unmet], name: Str) -> Int {
  unmet.sum(it => if is_anchor(it.object, it.rule, name) { it.count } else { 0 })
}

spec fn anchors_taken(taken_out: [TakenOut], name: Str) -> Int {
  taken_out.sum(it => if is_anchor(it.object, it.rule, name) { it.count } else { 0 })
}

spec fn missing(unmet: [Unmet], host: Int, wish: Companion) -> Int {
  unmet.sum(it => if meets(it.object, it.rule, host, wish) { it.count } else { 0 })
}

spec fn taken(taken_out: [TakenOut], host: Int, wish: Companion) -> Int {
  taken_out.sum(it => if meets(it.object, it.rule, host, wish) { it.count } else { 0 })
}
