// Why an attempt leaves every wish either met or reported.

part of groups

// Whether a wish with this rule may be reported as unmet. An anchor's may, and so may a companion's
// if its host is there and lists it as optional.
internal spec fn may_go_unmet(objects: [Object], placements: [Placement], rule: Rule) -> Bool {
  if rule is :companion(host, wish) {
    not wish.is_required and wishes_of(objects, placements, host).has(wish)
  }
}

// There's no anchor yet, and no object has more of a companion than it asks for.
internal spec fn is_fit_to_start(objects: [Object], placements: [Placement]) -> Bool {
  (every it in placements { it.rule is not :anchor(_) }) and every host: Size {
    every wish: Companion {
      granted(placements, host, wish) <= asked(wishes_of(objects, placements, host), wish)
    }
  }
}

// The optional companions before a slot are all placed or reported, and none from it on, except
// those that were there from the start.
internal spec fn is_tried_up_to(
  objects: [Object],
  start: [Placement],
  placements: [Placement],
  unmet: [Unmet],
  last_host: Int,
  entry: Int,
) -> Bool {
  every host: Size {
    every wish: Companion {
      if wish.is_required {
        missing(unmet, host, wish) == 0
      } else {
        granted(placements, host, wish) + missing(unmet, host, wish) == max(
          granted(start, host, wish),
          asked_before(objects, placements, last_host, entry, host, wish),
        )
      }
    }
  }
}

// How many a host asks for, in the slots that come before one of `last_host`'s.
spec fn asked_before(
  objects: [Object],
  placements: [Placement],
  last_host: Int,
  entry: Int,
  host: Int,
  wish: Companion,
) -> Int {
  wishes = wishes_of(objects, placements, host)
  if host < last_host {
    asked(wishes, wish)
  } else if host == last_host {
    asked(wishes[..max(0, min(entry, wishes.size))], wish)
  } else {
    0
  }
}

// Besides required companions, all that has been added is `count` of the object, for the rule.
internal spec fn has_gained(
  before: [Placement],
  after: [Placement],
  name: Str,
  rule: Rule,
  count: Int,
) -> Bool {
  opaque
  (every other: Text {
    anchors_placed(after, other)
      == anchors_placed(before, other) + if is_anchor(name, rule, other) { count } else { 0 }
  })
    and every host: Size {
      every wish: Companion {
        if not wish.is_required {
          granted(after, host, wish)
            == granted(before, host, wish) + if meets(name, rule, host, wish) { count } else { 0 }
        }
      }
    }
}

proof fn gain_group(before: [Placement], after: [Placement], name: Str, rule: Rule) {
  require before.is_prefix_of(after),
    after.get(before.size) is some(first) and first.object == name and first.rule == rule
  require every it in after[before.size + 1..] { is_required(it.rule) }
  claim has_gained(before, after, name, rule, 1)
}

// Coming to the next of a host's companions adds its count to what has been asked for.
internal proof fn ask_next(
  objects: [Object],
  before: [Placement],
  after: [Placement],
  last_host: Int,
  entry: Int,
) {
  spec wishes = wishes_of(objects, before, last_host)

  require before.is_prefix_of(after), 0 <= entry < wishes.size

  claim every host: Size {
    every wish: Companion {
      asked_before(objects, after, last_host, entry + 1, host, wish)
        == asked_before(objects, before, last_host, entry, host, wish)
          + if host == last_host and wish == wishes[entry] { wish.count } else { 0 }
    }
  }
}

// Once every host has had its turn, each of its companions is placed or reported.
internal proof fn ask_all(
  objects: [Object],
  start: [Placement],
  placements: [Placement],
  unmet: [Unmet],
) {
  require is_fit_to_start(objects, start), start.is_prefix_of(placements)
  require are_groups_whole(objects, placements)
  require is_tried_up_to(objects, start, placements, unmet, placements.size, 0)
  claim are_companions_counted(objects, placements, unmet, [])
}
