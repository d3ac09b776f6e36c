// What the next request promises, and what follows for any run of rounds. Nothing here runs, and
// nothing here calls the code that it judges.
import ./plan { Item, Plan, Shipment }
import ./promises { shipped_items }
import ./request { Delivery, Request, School }

pub spec fn follows(request: Request, plan: Plan, next: Request) -> Bool {
  next.round == up_to_a_billion(request.round + 1)
    and next.policy == request.policy
    and identical(next.models, request.models)
    and identical(next.donors, request.donors)
    and next.inventory == plan.unshipped
    and next.schools.size == request.schools.size
    and (every at, school in request.schools { is_carried(plan, school, next.schools[at]) })
    and request.delivered.is_prefix_of(next.delivered)
    and records(plan.shipments, request.round, next.delivered[request.delivered.size..])
}

spec fn up_to_a_billion(figure: Int) -> Int { min(figure, 1_000_000_000) }

pub spec fn is_carried(plan: Plan, school: School, next: School) -> Bool {
  next == School {
    ..school,
    working_computers: next.working_computers,
    available_watts: next.available_watts,
    waiting_credit: next.waiting_credit,
  }
    and (every shipment in plan.shipments {
      if shipment.school == school.name {
        next.working_computers == up_to_a_billion(school.working_computers + shipment.seats)
          and next.available_watts == school.available_watts - shipment.watts
          and next.waiting_credit == 0
      }
    })
    and if not serves(plan, school.name) {
      next.working_computers == school.working_computers
        and next.available_watts == school.available_watts
        and next.waiting_credit == up_to_a_billion(school.waiting_credit + 1)
    }
}

pub spec fn serves(plan: Plan, name: Str) -> Bool {
  any shipment in plan.shipments { shipment.school == name }
}

// The entries hold just what was shipped, each under this round and the school that it went to.
pub spec fn records(shipments: [Shipment], round: Int, entries: [Delivery]) -> Bool {
  is_permutation(
    items_gone(entries),
    shipments.flat_map(shipment => shipment.computers + shipment.monitors),
  )
    and every entry in entries {
      entry.round == round and any shipment in shipments { is_part_of(shipment, entry) }
    }
}

pub spec fn is_part_of(shipment: Shipment, entry: Delivery) -> Bool {
  entry.school == shipment.school
    and every item in items_of(entry) { (shipment.computers + shipment.monitors).has(item) }
}

pub spec fn items_gone(record: [Delivery]) -> [Item] { record.flat_map(entry => items_of(entry)) }

pub spec fn items_of(entry: Delivery) -> [Item] {
  entry.serials.map(serial => Item { serial, model: entry.model, donor: entry.donor })
}
