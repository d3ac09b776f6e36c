// Carries one round into the next, supposing that its plan was shipped in full.
import ./plan { Item, Plan, Shipment }
import ./promises
import ./request { Amount, Delivery, Positive, Request, School, max_figure }
import ./runs

pub fn over(request: Request, plan: Plan) -> Request {
  proved require plan.shipments.all_distinct(shipment => shipment.school)
  claim runs.follows(request, plan, result)

  Request {
    ..request,
    round: raised(request.round, 1),
    inventory: plan.unshipped,
    schools: schools_after(request.schools, plan),
    delivered: request.delivered + entries_for_all(plan.shipments, request.round),
  }
}

fn schools_after(schools: [School], plan: Plan) -> List<School> {
  proved require plan.shipments.all_distinct(shipment => shipment.school)
  claim result.size == schools.size
  claim every at, school in schools { runs.is_carried(plan, school, result[at]) }

  shipments = Map.of(plan.shipments, shipment => (shipment.school, shipment))
  schools.map(school => match shipments.get(school.name) {
    some(shipment) => served(school, shipment)
    none => School { ..school, waiting_credit: raised(school.waiting_credit, 1) }
  })
}

fn served(school: School, shipment: Shipment) -> School {
  School {
    ..school,
    working_computers: raised(school.working_computers, shipment.seats),
    available_watts: school.available_watts - shipment.watts,
    waiting_credit: 0,
  }
}

fn entries_for_all(shipments: [Shipment], round: Positive) -> List<Delivery> {
  claim runs.records(shipments, round, result)

  var entries = List<Delivery>()
  for at, shipment in shipments {
    invariant runs.records(shipments[..at], round, entries)

    entries.append(entries_for(shipment, round))
  }

  entries
}

fn entries_for(shipment: Shipment, round: Positive) -> List<Delivery> {
  claim is_permutation(runs.items_gone(result), shipment.computers + shipment.monitors)
  claim every entry in result { entry.round == round and runs.is_part_of(shipment, entry) }

  entries = shipment.lots().map(((model, donor), lot) => {
    Delivery { school: shipment.school, round, donor, model, serials: lot.map(item => item.serial) }
  })

  spec items = shipment.computers + shipment.monitors
  prove every entry in entries { is_lot_of(items, entry) }
  prove every item: Item {
    runs.items_gone(entries).count_of(item) == items.count_of(item)
  } by {
    count_by_lots(items, entries, item)
  }

  entries
}

spec fn is_lot_of(items: [Item], entry: Delivery) -> Bool {
  runs.items_of(entry)
    == items.filter(item => (item.model, item.donor) == (entry.model, entry.donor))
}

// Every copy of an item is in the one entry for its model and donor.
proof fn count_by_lots(items: [Item], entries: [Delivery], item: Item) {
  require entries.all_distinct(entry => (entry.model, entry.donor))
  require every entry in entries { is_lot_of(items, entry) }
  decreases entries.size

  spec has_entry = any entry in entries { (entry.model, entry.donor) == (item.model, item.donor) }
  claim runs.items_gone(entries).count_of(item) == if has_entry { items.count_of(item) } else { 0 }

  if entries.size > 0 { count_by_lots(items, entries[..entries.size - 1], item) }
}

// A figure stops at the most that a request may hold, so that the next one can be read.
fn raised(figure: Amount, gain: Int) -> Amount { min(figure + gain, max_figure) }
