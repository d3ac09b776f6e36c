// The outcome of a round. Every school is in one of its two lists, which are in order of rank.
import json { Json }
import ./classroom { Needs }
import ./request { Batch }

pub data Plan {
  shipments: List<Shipment>,
  waiting: List<Waiting>,
  unshipped: List<Batch>,  // This can be the start of the next round's inventory.
}

pub Plan is Json

// The computers are all of one model and each monitor fits them all, so any can be the spares.
pub data Shipment {
  school: Text,
  rank: Int,  // The neediest school is 1.
  seats: Int,
  spares: Int,
  watts: Int,  // What it draws with everything plugged in, including the spares.
  computers: List<Item>,
  monitors: List<Item>,
}

pub data Item { serial: Text, model: Text, donor: Text }

pub data Waiting { school: Text, rank: Int, waiting_credit: Int, needs: Needs }
