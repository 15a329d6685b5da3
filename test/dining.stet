// The table and chairs that the scripts furnish their rooms with. `cell` is how many cells make 25
// cm.

import furnish { Companion, Object }

pub fn dining_table(cell: Int, companions: [Companion]) -> Object {
  Object { name: "table", width: 6 * cell, depth: 4 * cell, spot: :in_the_open, companions }
}

pub fn chair(cell: Int) -> Object {
  Object { name: "chair", width: 2 * cell, depth: 2 * cell, access: [:back] }
}

pub fn chairs(count: Size, is_required: Bool = true) -> Companion {
  Companion { object: "chair", relation: :around, count, is_required }
}
