// Checks a finished plan against the promises, so that the search can change without risking them.
import ./classroom
import ./plan { Item, Plan, Shipment, Waiting }
import ./promises
import ./ranking
import ./request { Batch, Request, School }
import ./turns

pub fn passes(request: Request, plan: Plan) -> Bool {
  proved require promises.names_are_distinct(request)
  claim if result { promises.are_kept(request, plan) }

  unshipped = items_in(plan.unshipped)
  items = plan.shipments.flat_map(shipment => shipment.computers + shipment.monitors) + unshipped
  ranked = ranking.rank(request.policy, request.schools)
  has_no_repeats(items)
    and have_same_items(items, items_in(request.inventory))
    and suit_their_schools(request, ranked, plan.shipments)
    and describe_their_schools(request, ranked, plan.waiting)
    and lists_everyone(request, plan)
    and ranks_are_true_and_in_order(request, ranked, plan)
    and marks_just_the_overdue(request, plan)
    and turns.pass_nobody_over(request, ranked, plan, unshipped)
    and no_grid_school_has_saved_extras(request, plan)
}

fn has_no_repeats(items: [Item]) -> Bool {
  claim if result { items.all_distinct(item => item.serial) }

  var seen = Set<Text>()
  for item in items {
    if not seen.add(item.serial) { return false }
  }

  true
}

fn have_same_items(listed: [Item], owned: [Item]) -> Bool {
  claim if result { promises.have_same_items(listed, owned) }

  var missing = Set.of(owned)
  for at, item in listed {
    invariant every other: Item {
      missing.has(other) == (owned.has(other) and not listed[..at].has(other))
    }

    if not missing.swap_remove(item) { return false }
  }

  missing.is_empty()
}

fn items_in(batches: [Batch]) -> List<Item> {
  claim result == promises.items_in(batches)

  batches.flat_map(batch => {
    batch.serials.map(serial => Item { serial, model: batch.model, donor: batch.donor })
  })
}

fn suit_their_schools(request: Request, ranked: [School], shipments: [Shipment]) -> Bool {
  claim if result {
    every shipment in shipments {
      any school in ranked { promises.suits(request, school, shipment) }
    }
  }

  shipments.all(shipment => {
    if not has_rank(ranked, shipment.school, shipment.rank) { return false }
    school = ranked[shipment.rank - 1]
    donors_agree(request, school, shipment)
      and is_classroom(request, school, shipment)
      and is_within_power(request, school, shipment)
  })
}

fn describe_their_schools(request: Request, ranked: [School], waiting: [Waiting]) -> Bool {
  claim if result {
    every entry in waiting {
      any school in ranked { promises.describes(request, school, entry) }
    }
  }

  waiting.all(entry => {
    if not has_rank(ranked, entry.school, entry.rank) { return false }
    school = ranked[entry.rank - 1]
    entry.waiting_credit == school.waiting_credit
      and entry.needs == classroom.needs_of(school, request.policy)
  })
}

fn donors_agree(request: Request, school: School, shipment: Shipment) -> Bool {
  claim if result { promises.donors_agree(request, school, shipment) }

  (shipment.computers + shipment.monitors).all(item => {
    request.donors.get(item.donor) is some(conditions) and classroom.allows(conditions, school)
  })
}

fn is_classroom(request: Request, school: School, shipment: Shipment) -> Bool {
  claim if result { promises.is_classroom(request, school, shipment) }

  needs = classroom.needs_of(school, request.policy)
  most_spares = needs.spares + (school.extra_spares else 0)
  if shipment.seats != needs.seats { return false }
  if not (needs.spares <= shipment.spares <= most_spares) { return false }
  if shipment.computers.size != shipment.seats + shipment.spares { return false }

  name = shipment.computers[0].model
  if shipment.computers.any(computer => computer.model != name) { return false }

  model = request.models.get(name) else return false
  if model.kind is :laptop { return shipment.monitors.is_empty() }
  shipment.monitors.size == shipment.computers.size and shipment.monitors.all(monitor => {
    request.models.get(monitor.model) is some(screen) and classroom.plugs_into(screen, model)
  })
}

fn is_within_power(request: Request, school: School, shipment: Shipment) -> Bool {
  claim if result { promises.is_within_power(request, school, shipment) }

  items = shipment.computers + shipment.monitors
  var watts = 0
  for at, item in items {
    invariant watts == items[..at].sum(counted => promises.draw(request, counted))

    model = request.models.get(item.model) else return false
    watts += model.watts
  }

  watts == shipment.watts and watts <= school.available_watts
}

fn lists_everyone(request: Request, plan: Plan) -> Bool {
  claim if result { promises.nobody_is_dropped(request, plan) }

  served = Set.of(plan.shipments.map(shipment => shipment.school))
  waiting = Set.of(plan.waiting.map(entry => (entry.school, entry.waiting_credit)))
  plan.shipments.size + plan.waiting.size == request.schools.size
    and request.schools.all(school => {
      served.has(school.name) or waiting.has((school.name, school.waiting_credit))
    })
}

fn ranks_are_true_and_in_order(request: Request, ranked: [School], plan: Plan) -> Bool {
  proved require every at, school in ranked { promises.has_rank(request, school.name, at + 1) }
  claim if result { promises.ranks_are_true_and_in_order(request, plan) }

  plan.shipments.all(shipment => has_rank(ranked, shipment.school, shipment.rank))
    and plan.waiting.all(entry => has_rank(ranked, entry.school, entry.rank))
    and are_rising(plan.shipments.map(shipment => shipment.rank))
    and are_rising(plan.waiting.map(entry => entry.rank))
}

fn marks_just_the_overdue(request: Request, plan: Plan) -> Bool {
  claim if result { promises.marks_just_the_overdue(request, plan) }

  overdue = request.schools.filter(school => ranking.is_overdue(request.policy, school))
  names = Set.of(overdue.map(school => school.name))
  plan.shipments.all(shipment => shipment.is_overdue == names.has(shipment.school))
    and plan.waiting.all(entry => entry.is_overdue == names.has(entry.school))
}

fn no_grid_school_has_saved_extras(request: Request, plan: Plan) -> Bool {
  claim if result { promises.no_grid_school_has_saved_extras(request, plan) }

  sites = request.schools.filter(school => school.supply is :solar)
  names = Set.of(sites.map(site => site.name))
  plan.shipments.all(shipment => {
    extras = shipment.computers.last_items(shipment.count_extras(request.policy))
    names.has(shipment.school) or has_nothing_saved(request, sites, extras)
  })
}

fn has_nothing_saved(request: Request, sites: [School], computers: [Item]) -> Bool {
  proved require sites == request.schools.filter(school => school.supply is :solar)
  claim if result {
    every computer in computers { not promises.is_saved(request, computer) }
  }

  lots = computers.chunks_by(item => (item.model[..], item.donor[..]))
  prove every computer in computers {
    any lot in lots {
      lot[0].model == computer.model and lot[0].donor == computer.donor
    }
  }

  lots.all(lot => is_not_saved(request, sites, lot[0]))
}

fn is_not_saved(request: Request, sites: [School], computer: Item) -> Bool {
  proved require sites == request.schools.filter(school => school.supply is :solar)
  claim if result { not promises.is_saved(request, computer) }

  model = request.models.get(computer.model) else return false
  conditions = request.donors.get(computer.donor) else return false
  model.watts > request.policy.low_power_watts
    or not sites.any(site => classroom.allows(conditions, site))
}

fn has_rank(ranked: [School], name: Str, rank: Int) -> Bool {
  1 <= rank <= ranked.size and ranked[rank - 1].name == name
}

fn are_rising(ranks: [Int]) -> Bool {
  for at in 1..ranks.size {
    if ranks[at - 1] >= ranks[at] { return false }
  }

  true
}
