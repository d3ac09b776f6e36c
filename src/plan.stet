// The outcome of a round. Every school is in one of its two lists, which are in order of rank.

pub module

import json { Json }
import ./classroom { Needs }
import ./request { Batch, Policy }

pub data Plan {
  shipments: List<Shipment>,
  waiting: List<Waiting>,
  unshipped: List<Batch>,  // This is the start of the next round's inventory.
}

pub Plan is Json

// The computers are all of one model and each monitor fits them all, so any can be the spares.
// Extra spares come last in both lists, and count in `spares` and `watts`.
pub data Shipment {
  school: Text,
  rank: Int,  // The first in line is 1.
  is_overdue: Bool = false,
  seats: Int,
  spares: Int,
  watts: Int,  // What it draws with everything plugged in, including the spares.
  computers: List<Item>,
  monitors: List<Item>,
}

pub Shipment is Json {
  is_overdue as "overdue"
  omits_defaults = true
}

// Its items by model and donor, in the order of the packing list and of the record.
pub fn Shipment.lots(self) -> Map<(Text, Text), List<Item>> {
  (@computers + @monitors).group_by(item => (item.model, item.donor))
}

// How many of its spares are beyond those that the policy asks for.
internal fn Shipment.count_extras(self, policy: Policy) -> Size {
  @spares - @seats.ceil_div(policy.seats_per_spare)
}

pub data Item { serial: Text, model: Text, donor: Text }

pub data Waiting {
  school: Text,
  rank: Int,
  is_overdue: Bool = false,
  waiting_credit: Int,
  needs: Needs,
  lacks: List<Shortfall>,  // These are alternatives: making up any one of them is enough.
}

pub Waiting is Json {
  is_overdue as "overdue"
  omits_defaults = true
}

// What has to be added to the unshipped stock to give one school a classroom of `model`.
pub data Shortfall {
  model: Text,
  computers: Int = 0,
  computers_ruled_out: Int = 0,  // So many of those are in stock, but not for this school.
  monitors: Int = 0,
  watts_per_monitor: Int? = none,  // The most that each of those may draw.
  watts: Int = 0,                  // The extra power that the school needs.
}
