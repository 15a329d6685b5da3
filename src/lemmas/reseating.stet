// Why reseating may take companions out again.

part of groups

// Taking out what was added after the kept objects leaves those as they were, and no surplus.
proof fn unseat(kept: [Placement], layout: Layout, index: Size, fewer: Layout) {
  spec objects = layout.objects
  spec before = layout.placements
  spec after = fewer.placements
  spec old_indexes = survivors(before, index, before.size)

  require is_left_of(before, index, after), kept.size <= index < before.size
  require has_only_gained_required(kept, before), has_no_surplus(objects, before)

  claim has_only_gained_required(kept, after)
  claim has_no_surplus(objects, after)

  lose_one(before, index, after)
  prove every host in 0..after.size {
    wishes_of(objects, after, host) == wishes_of(objects, before, old_indexes[host])
  }

  survive_before(before, index, index)
  survive_in_order(before, index, index, before.size)
  prove every i in 0..index { old_indexes[i] == i }
  prove every i in 0..index { after[i] == before[i] }
}

// All that come before the one that's taken out stay where they are.
proof fn survive_before(placements: [Placement], index: Int, count: Int) {
  require 0 <= count <= index
  claim survivors(placements, index, count).size == count
  claim every i in 0..count { survivors(placements, index, count)[i] == i }
  claim every at in 0..count { not layouts.goes_with(placements, index, at) }
  decreases count

  if count > 0 { survive_before(placements, index, count - 1) }
}
