// What every plan promises, in terms of the request alone. Nothing here runs, and nothing here
// calls the code that it judges.
import ./plan { Item, Plan, Shipment, Waiting }
import ./request { Batch, Condition, Delivery, Name, Policy, Request, School }
import ./spelling

// A request gets a plan just when this holds. It shares `spelling.key`, which is only tested.
pub spec fn is_valid(request: Request) -> Bool {
  (every batch in request.inventory {
    request.models.has(batch.model) and request.donors.has(batch.donor)
  })
    and (serials_in(request.inventory) + serials_gone(request.delivered)).all_distinct(
      serial => spelling.key(serial)
    )
    and request.schools.all_distinct(school => spelling.key(school.name))
    and have_no_commas(serials_in(request.inventory))
    and have_no_commas(serials_gone(request.delivered))
}

// A packing list puts commas between machines, so a serial number with one would read as several.
pub spec fn have_no_commas(serials: [Name]) -> Bool {
  every serial in serials { not serial.contains(",") and not serial.contains("\u{ff0c}") }
}

pub spec fn serials_in(batches: [Batch]) -> [Name] { batches.flat_map(batch => batch.serials) }

pub spec fn serials_gone(record: [Delivery]) -> [Name] { record.flat_map(entry => entry.serials) }

pub spec fn are_kept(request: Request, plan: Plan) -> Bool {
  no_serial_is_listed_twice(plan)
    and lists_just_what_we_have(request, plan)
    and (every shipment in plan.shipments {
      any school in request.schools { suits(request, school, shipment) }
    })
    and (every entry in plan.waiting {
      any school in request.schools { describes(request, school, entry) }
    })
    and names_are_distinct(request)
    and nobody_is_dropped(request, plan)
    and ranks_are_true_and_in_order(request, plan)
    and marks_just_the_overdue(request, plan)
    and nobody_is_passed_over(request, plan)
    and no_grid_school_has_saved_extras(request, plan)
}

// A plan knows a school by its name, so a namesake's power or region could excuse a shipment.
pub spec fn names_are_distinct(request: Request) -> Bool {
  request.schools.all_distinct(school => school.name)
}

// This covers what's unshipped too, since that's the next round's inventory.
pub spec fn no_serial_is_listed_twice(plan: Plan) -> Bool {
  listed_items(plan).all_distinct(item => item.serial)
}

pub spec fn lists_just_what_we_have(request: Request, plan: Plan) -> Bool {
  have_same_items(listed_items(plan), items_in(request.inventory))
}

pub spec fn have_same_items(a: [Item], b: [Item]) -> Bool {
  (every item in a { b.has(item) }) and every item in b { a.has(item) }
}

pub spec fn listed_items(plan: Plan) -> [Item] { shipped_items(plan) + items_in(plan.unshipped) }

pub spec fn shipped_items(plan: Plan) -> [Item] {
  plan.shipments.flat_map(shipment => shipment.computers + shipment.monitors)
}

pub spec fn items_in(batches: [Batch]) -> [Item] {
  batches.flat_map(batch => {
    batch.serials.map(serial => Item { serial, model: batch.model, donor: batch.donor })
  })
}

pub spec fn suits(request: Request, school: School, shipment: Shipment) -> Bool {
  shipment.school == school.name
    and donors_agree(request, school, shipment)
    and is_classroom(request, school, shipment)
    and is_within_power(request, school, shipment)
}

pub spec fn donors_agree(request: Request, school: School, shipment: Shipment) -> Bool {
  every item in shipment.computers + shipment.monitors { gives_to(request, item.donor, school) }
}

pub spec fn gives_to(request: Request, donor: Str, school: School) -> Bool {
  request.donors.get(donor) is some(conditions)
    and every condition in conditions { meets(school, condition) }
}

spec fn meets(school: School, condition: Condition) -> Bool {
  match condition {
    :regions(regions) => any region in regions { region == school.region }
    :tags(tags) => any tag in tags { school.tags.has(tag) }
    :schools(names) => any name in names { name == school.name }
  }
}

pub spec fn is_classroom(request: Request, school: School, shipment: Shipment) -> Bool {
  extras = count_extras(request.policy, shipment)
  are_just_enough(request.policy, school, shipment.seats, shipment.spares - extras)
    and 0 <= extras <= (school.extra_spares else 0)
    and shipment.computers.size == shipment.seats + shipment.spares
    and every computer in shipment.computers {
      computer.model == shipment.computers[0].model and has_screen(request, computer, shipment)
    }
}

// The spares beyond those that the policy asks for.
pub spec fn count_extras(policy: Policy, shipment: Shipment) -> Int {
  shipment.spares - shipment.seats.ceil_div(policy.seats_per_spare)
}

// `items` is the shipment's computers or its monitors.
pub spec fn extras_among(policy: Policy, shipment: Shipment, items: [Item]) -> [Item] {
  items.last_items(max(0, count_extras(policy, shipment)))
}

spec fn are_just_enough(policy: Policy, school: School, seats: Int, spares: Int) -> Bool {
  (seats - 1) * policy.pupils_per_seat < school.class_size <= seats * policy.pupils_per_seat
    and (spares - 1) * policy.seats_per_spare < seats <= spares * policy.seats_per_spare
}

spec fn has_screen(request: Request, computer: Item, shipment: Shipment) -> Bool {
  model = request.models.get(computer.model) else return false
  match model.kind {
    :laptop => shipment.monitors.size == 0
    :monitor => false
    :desktop => shipment.monitors.size == shipment.computers.size
      and every monitor in shipment.monitors {
        request.models.get(monitor.model) is some(screen)
          and screen.kind is :monitor
          and any connector in screen.connectors { model.connectors.has(connector) }
      }
  }
}

pub spec fn is_within_power(request: Request, school: School, shipment: Shipment) -> Bool {
  shipment.watts == (shipment.computers + shipment.monitors).sum(item => draw(request, item))
    and shipment.watts <= school.available_watts
}

// `is_classroom` rules out an unknown model.
pub spec fn draw(request: Request, item: Item) -> Int {
  if request.models.get(item.model) is some(model) { model.watts } else { 0 }
}

pub spec fn describes(request: Request, school: School, entry: Waiting) -> Bool {
  entry.school == school.name
    and entry.waiting_credit == school.waiting_credit
    and are_just_enough(request.policy, school, entry.needs.seats, entry.needs.spares)
}

pub spec fn nobody_is_dropped(request: Request, plan: Plan) -> Bool {
  plan.shipments.size + plan.waiting.size == request.schools.size
    and every school in request.schools {
      (any shipment in plan.shipments { shipment.school == school.name })
        or any entry in plan.waiting {
          entry.school == school.name and entry.waiting_credit == school.waiting_credit
        }
    }
}

// Each school's rank counts those that come before it, and both lists are in order of rank.
pub spec fn ranks_are_true_and_in_order(request: Request, plan: Plan) -> Bool {
  (every shipment in plan.shipments { has_rank(request, shipment.school, shipment.rank) })
    and (every entry in plan.waiting { has_rank(request, entry.school, entry.rank) })
    and (every at in 1..plan.shipments.size {
      plan.shipments[at - 1].rank < plan.shipments[at].rank
    })
    and every at in 1..plan.waiting.size { plan.waiting[at - 1].rank < plan.waiting[at].rank }
}

pub spec fn has_rank(request: Request, name: Str, rank: Int) -> Bool {
  any school in request.schools {
    school.name == name and rank == rank_of(request.policy, request.schools, school)
  }
}

pub spec fn rank_of(policy: Policy, schools: [School], school: School) -> Int {
  1 + schools.count(other => comes_before(policy, other, school))
}

pub spec fn comes_before(policy: Policy, a: School, b: School) -> Bool {
  if is_overdue(policy, a) != is_overdue(policy, b) { return is_overdue(policy, a) }
  if is_overdue(policy, a) and a.waiting_credit != b.waiting_credit {
    return a.waiting_credit > b.waiting_credit
  }

  if is_needier(a, b) or is_needier(b, a) { return is_needier(a, b) }
  (-a.waiting_credit, -a.pupils, a.name) < (-b.waiting_credit, -b.pupils, b.name)
}

pub spec fn marks_just_the_overdue(request: Request, plan: Plan) -> Bool {
  (every shipment in plan.shipments {
    shipment.is_overdue == names_an_overdue_school(request, shipment.school)
  })
    and every entry in plan.waiting {
      entry.is_overdue == names_an_overdue_school(request, entry.school)
    }
}

spec fn names_an_overdue_school(request: Request, name: Str) -> Bool {
  any school in request.schools { school.name == name and is_overdue(request.policy, school) }
}

pub spec fn is_overdue(policy: Policy, school: School) -> Bool {
  policy.overdue_at is some(least) and least <= school.waiting_credit
}

// True if `a` has more pupils per working computer than `b`. The fractions are cross-multiplied, so
// nothing is rounded, and schools with no working computer tie with each other at the top.
pub spec fn is_needier(a: School, b: School) -> Bool {
  a.pupils * b.working_computers > b.pupils * a.working_computers
}

// Whatever classroom a waiting school might have had, some of it was gone before its turn came.
pub spec fn nobody_is_passed_over(request: Request, plan: Plan) -> Bool {
  every entry in plan.waiting {
    every school in request.schools {
      if school.name == entry.school { had_no_chance(request, plan, school, entry.rank) }
    }
  }
}

pub spec fn had_no_chance(request: Request, plan: Plan, school: School, rank: Int) -> Bool {
  every unsent: Shipment {
    if unsent.rank == rank and could_be_sent(request, school, unsent) {
      any item in unsent.computers + unsent.monitors {
        not is_left_after(request, plan, turn_of(request, unsent), item)
      }
    }
  }
}

pub spec fn could_be_sent(request: Request, school: School, shipment: Shipment) -> Bool {
  suits(request, school, shipment)
    and count_extras(request.policy, shipment) == 0
    and shipment.computers.all_distinct(item => item.serial)
    and shipment.monitors.all_distinct(item => item.serial)
}

pub spec fn is_left_after(request: Request, plan: Plan, turn: Int, item: Item) -> Bool {
  items_in(plan.unshipped).has(item)
    or any shipment in plan.shipments { takes_after(request, shipment, turn, item) }
}

// Extras leave after every turn, so they're never the reason that a school waits.
pub spec fn takes_after(request: Request, shipment: Shipment, turn: Int, item: Item) -> Bool {
  extras_among(request.policy, shipment, shipment.computers).has(item)
    or extras_among(request.policy, shipment, shipment.monitors).has(item)
    or (turn_of(request, shipment) > turn
      and (shipment.computers.has(item) or shipment.monitors.has(item)))
}

// Turns go by rank, except that all the first calls come before the rest.
pub spec fn turn_of(request: Request, shipment: Shipment) -> Int {
  if is_first_call(request, shipment) {
    shipment.rank
  } else {
    shipment.rank + request.schools.size
  }
}

spec fn is_first_call(request: Request, shipment: Shipment) -> Bool {
  (any school in request.schools { school.name == shipment.school and school.supply is :solar })
    and every computer in shipment.computers {
      draw(request, computer) <= request.policy.low_power_watts
    }
}

pub spec fn no_grid_school_has_saved_extras(request: Request, plan: Plan) -> Bool {
  every shipment in plan.shipments {
    (any school in request.schools { school.name == shipment.school and school.supply is :solar })
      or every extra in extras_among(request.policy, shipment, shipment.computers) {
        not is_saved(request, extra)
      }
  }
}

pub spec fn is_saved(request: Request, computer: Item) -> Bool {
  draw(request, computer) <= request.policy.low_power_watts and any site in request.schools {
    site.supply is :solar and gives_to(request, computer.donor, site)
  }
}

// No school gets two classrooms, or is both served and left waiting.
pub proof fn each_school_is_listed_once(request: Request, plan: Plan) {
  require are_kept(request, plan)

  spec names = plan.shipments.map(sent => sent.school) + plan.waiting.map(entry => entry.school)
  claim names.all_distinct(name => name)
  claim every school in request.schools { names.has(school.name) }

  pigeonhole(request.schools, school => school.name, names)
}
