// What it means for kept objects to stay where they're put.

part of keeping

// The kept objects are the first placements, in their order, and no other is marked as kept.
pub spec fn are_as_kept(kept: [Kept], placements: [Placement]) -> Bool {
  kept.size <= placements.size and every i, it in placements {
    if i < kept.size { is_as_kept(kept[i], it) } else { not it.is_kept }
  }
}

spec fn is_as_kept(kept: Kept, it: Placement) -> Bool {
  it.is_kept
    and it.object == kept.object
    and it.area.x == kept.x
    and it.area.y == kept.y
    and it.facing == kept.facing
    and match kept.host {
      none => it.rule is :by_itself
      some(host) => it.rule is :companion(index, wish) and index == host.index and wish == host.wish
    }
}
