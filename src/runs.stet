// What the next request promises, and what follows for any run of rounds. Nothing here runs, and
// nothing here calls the code that it judges.

part runs_lemmas

import ./plan { Item, Plan, Shipment }
import ./promises { items_in, shipped_items }
import ./request { Batch, Delivery, Name, Request, School }
import ./spelling

pub spec fn follows(request: Request, plan: Plan, next: Request) -> Bool {
  next.round == up_to_a_billion(request.round + 1)
    and next.policy == request.policy
    and identical(next.models, request.models)
    and identical(next.donors, request.donors)
    and next.inventory == plan.unshipped
    and next.schools.size == request.schools.size
    and (every at, school in request.schools { is_carried(plan, school, next.schools[at]) })
    and request.delivered.is_prefix_of(next.delivered)
    and records(plan.shipments, request.round, next.delivered[request.delivered.size..])
}

spec fn up_to_a_billion(figure: Int) -> Int { min(figure, 1_000_000_000) }

pub spec fn is_carried(plan: Plan, school: School, next: School) -> Bool {
  next == School {
    ..school,
    working_computers: next.working_computers,
    available_watts: next.available_watts,
    waiting_credit: next.waiting_credit,
  }
    and (every shipment in plan.shipments {
      if shipment.school == school.name {
        next.working_computers == up_to_a_billion(school.working_computers + shipment.seats)
          and next.available_watts == school.available_watts - shipment.watts
          and next.waiting_credit == 0
      }
    })
    and if not serves(plan, school.name) {
      next.working_computers == school.working_computers
        and next.available_watts == school.available_watts
        and next.waiting_credit == up_to_a_billion(school.waiting_credit + 1)
    }
}

pub spec fn serves(plan: Plan, name: Str) -> Bool {
  any shipment in plan.shipments { shipment.school == name }
}

// The entries hold just what was shipped, each under this round and the school that it went to.
pub spec fn records(shipments: [Shipment], round: Int, entries: [Delivery]) -> Bool {
  is_permutation(
    items_gone(entries),
    shipments.flat_map(shipment => shipment.computers + shipment.monitors),
  )
    and every entry in entries {
      entry.round == round and any shipment in shipments { is_part_of(shipment, entry) }
    }
}

pub spec fn is_part_of(shipment: Shipment, entry: Delivery) -> Bool {
  entry.school == shipment.school
    and every item in items_of(entry) { (shipment.computers + shipment.monitors).has(item) }
}

pub spec fn items_gone(record: [Delivery]) -> [Item] { record.flat_map(entry => items_of(entry)) }

pub spec fn items_of(entry: Delivery) -> [Item] {
  entry.serials.map(serial => Item { serial, model: entry.model, donor: entry.donor })
}

// One round of a run. Its gifts are the machines that were added to its request.
pub spec data Step { gifts: List<Item>, request: Request, plan: Plan, next: Request }

// `allocate` and `next_request` claim that each step is sound.
pub spec fn is_run(steps: [Step]) -> Bool {
  steps.size > 0
    and (every step in steps { is_sound(step) })
    and every at in 1..steps.size { takes_up(steps[at - 1].next, steps[at]) }
}

spec fn is_sound(step: Step) -> Bool {
  promises.is_valid(step.request)
    and promises.are_kept(step.request, step.plan)
    and follows(step.request, step.plan, step.next)
}

// Between rounds, machines and schools may be added, and the models, donors and policy may change.
spec fn takes_up(printed: Request, step: Step) -> Bool {
  is_permutation(items_in(step.request.inventory), items_in(printed.inventory) + step.gifts)
    and step.request.delivered == printed.delivered
    and every school in printed.schools { step.request.schools.has(school) }
}

spec fn machines_in(request: Request) -> [Item] {
  items_in(request.inventory) + items_gone(request.delivered)
}

spec fn are_different(machines: [Item]) -> Bool {
  machines.all_distinct(item => spelling.key(item.serial))
}

// Every machine that the run began with or was given ends up in stock or in the record, just once.
pub proof fn each_machine_is_listed_once(steps: [Step]) {
  require is_run(steps)
  decreases steps.size

  spec listed = machines_in(steps[steps.size - 1].next)
  claim is_permutation(
    listed,
    machines_in(steps[0].request) + steps[1..].flat_map(step => step.gifts),
  )
  claim are_different(listed)

  machines_are_kept(steps[steps.size - 1])
  if steps.size > 1 { each_machine_is_listed_once(steps[..steps.size - 1]) }
}

// No round ships a serial number that an earlier one did, however it's spelled.
pub proof fn no_machine_ships_twice(steps: [Step], earlier: Int, later: Int) {
  require is_run(steps), 0 <= earlier < later < steps.size

  claim every gone in shipped_items(steps[earlier].plan) {
    every item in shipped_items(steps[later].plan) {
      spelling.key(item.serial) != spelling.key(gone.serial)
    }
  }

  stays_in_the_record(steps, earlier, later)
  ships_nothing_recorded(steps[later])
}

// All that a school is sent draws no more than the power that it began with.
pub proof fn no_supply_is_overdrawn(steps: [Step], school: School) {
  require is_run(steps), steps[0].request.schools.has(school)
  decreases steps.size

  claim steps.sum(step => watts_sent(step, school.name)) <= school.available_watts

  at = steps[0].request.schools.find(school) else return
  carried = steps[0].next.schools[at]
  power_is_deducted(steps[0], school, carried)
  if steps.size > 1 { no_supply_is_overdrawn(steps[1..], carried) }
}

spec fn watts_sent(step: Step, name: Str) -> Int {
  step.plan.shipments.sum(shipment => if shipment.school == name {
    (shipment.computers + shipment.monitors).sum(item => promises.draw(step.request, item))
  } else {
    0
  })
}

// Through rounds that don't serve it, a school stays on the list and its credit doesn't fall.
pub proof fn credit_lasts_until_served(steps: [Step], school: School) {
  require is_run(steps), steps[0].request.schools.has(school)
  require every step in steps { not serves(step.plan, school.name) }
  decreases steps.size

  claim any later in steps[steps.size - 1].next.schools {
    later.name == school.name and later.waiting_credit >= school.waiting_credit
  }

  at = steps[0].request.schools.find(school) else return
  if steps.size > 1 {
    credit_lasts_until_served(steps[1..], steps[0].next.schools[at])
  }
}
