// A furnished room, and the wishes that couldn't be met.

import ./layouts { Layout, Placement, Refusal, Rule }
import ./rooms { Room }

pub type Plan { layout: Layout, pub readonly unmet: List<Unmet> }

// `count` of an object were wanted by a rule, and aren't there.
pub data Unmet {
  object: Text,
  count: Size,
  rule: Rule,
  // Why the position that came closest was refused.
  refusal: Refusal,
}

internal fn Plan.new(take layout: Layout, take unmet: List<Unmet>) -> Plan {
  Plan { layout, unmet }
}

pub fn Plan.room(self) -> read Room { @layout.room }

// These are in the order in which they were placed, so a host comes before its companions.
pub fn Plan.placements(self) -> [Placement] { @layout.placements }
