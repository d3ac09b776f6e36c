// The rules, worked out slowly and machine by machine. This shares no code with the library.
import ./plan { Item, Plan, Shipment }
import ./request { Batch, Delivery, Model, Request, School }

pub fn items_in(batches: [Batch]) -> List<Item> {
  batches.flat_map(batch => {
    batch.serials.map(serial => Item { serial, model: batch.model, donor: batch.donor })
  })
}

pub fn named(request: Request, name: Str) -> School {
  request.schools.first_where(school => school.name == name) else panic("a listed school")
}

pub fn model_of(request: Request, item: Item) -> read Model {
  request.models.get(item.model) else panic("a listed model")
}

pub fn rank_of(request: Request, name: Str) -> Int {
  own = rank_key(request, named(request, name))
  request.schools.count(school => rank_key(request, school) <= own)
}

pub fn is_overdue(request: Request, school: School) -> Bool {
  school.waiting_credit >= (request.policy.overdue_at else return false)
}

// No generated school has over three working computers, so pupils per six of them is exact.
fn rank_key(request: Request, school: School) -> (Int, Int, Int, Int, Text) {
  require school.working_computers <= 3

  working = school.working_computers
  need = if working == 0 { Int.max_value() } else { 6 * school.pupils / working }
  queue = if is_overdue(request, school) { -school.waiting_credit } else { Int.max_value() }
  (queue, -need, -school.waiting_credit, -school.pupils, school.name)
}

pub fn computers_for(request: Request, school: School) -> Int {
  var seats = 0, spares = 0
  while seats * request.policy.pupils_per_seat < school.class_size { seats += 1 }
  while spares * request.policy.seats_per_spare < seats { spares += 1 }
  seats + spares
}

pub fn may_have(request: Request, school: School, item: Item) -> Bool {
  conditions = request.donors.get(item.donor) else panic("a listed donor")
  not conditions.any(condition => match condition {
    :regions(regions) => regions.all(region => region != school.region)
    :tags(tags) => tags.all(tag => not school.tags.has(tag))
    :schools(names) => names.all(name => name != school.name)
  })
}

pub fn is_screen(request: Request, item: Item) -> Bool { model_of(request, item).kind is :monitor }

pub fn is_low_power(request: Request, item: Item) -> Bool {
  not is_screen(request, item) and model_of(request, item).watts <= request.policy.low_power_watts
}

pub fn is_saved(request: Request, item: Item) -> Bool {
  is_low_power(request, item)
    and request.schools.any(site => site.supply is :solar and may_have(request, site, item))
}

pub fn fits(screen: Model, desktop: Model) -> Bool {
  screen.kind is :monitor and desktop.connectors.any(plug => screen.connectors.has(plug))
}

// What a monitor that has yet to be found is taken to be.
pub fn missing_monitor(request: Request, desktop: Model) -> Model {
  listed = request.models.values().filter(screen => fits(screen, desktop))
  listed.min_by(screen => screen.watts) else Model { ..desktop, kind: :monitor, watts: 20 }
}

// What each of the items that's a monitor for the desktop draws, from the least up.
pub fn screen_watts(request: Request, desktop: Model, items: [Item]) -> List<Int> {
  screens = items.filter(item => fits(model_of(request, item), desktop))
  screens.map(item => Int(model_of(request, item).watts)).sorted()
}

// The models of which the items hold a classroom for the school.
pub fn usable_models(request: Request, school: School, items: [Item]) -> List<Text> {
  count = computers_for(request, school)
  allowed = items.filter(item => may_have(request, school, item))
  var usable = List<Text>()
  for name, model in request.models {
    if model.kind is :monitor or allowed.count(item => item.model == name) < count { continue }
    var watts = count * model.watts
    if model.kind is :desktop {
      screens = screen_watts(request, model, allowed)
      if screens.size < count { continue }
      watts += screens[..count].sum()
    }

    if watts <= school.available_watts { usable.push(name) }
  }

  usable
}

pub fn can_equip(request: Request, school: School, items: [Item]) -> Bool {
  not usable_models(request, school, items).is_empty()
}

// The most extras that the items hold for a school that has just its classroom so far.
pub fn most_extras(request: Request, sent: Shipment, items: [Item]) -> Int {
  school = named(request, sent.school)
  model = model_of(request, sent.computers[0])
  allowed = items.filter(item => {
    may_have(request, school, item) and not (school.supply is :grid and is_saved(request, item))
  })

  computers = allowed.count(item => item.model == sent.computers[0].model)
  screens = screen_watts(request, model, allowed)
  var count = 0, watts = sent.watts
  while count < computers and count < (school.extra_spares else 0) {
    watts += model.watts
    if model.kind is :desktop { watts += (screens.get(count) else break) }
    if watts > school.available_watts { break }
    count += 1
  }

  count
}

// What's left, with the shipments that match put back.
pub fn undoing(plan: Plan, matches: fn(Shipment) -> Bool) -> List<Item> {
  undone = plan.shipments.filter(sent => matches(sent))
  items_in(plan.unshipped) + undone.flat_map(sent => sent.computers + sent.monitors)
}

pub fn had_first_call(request: Request, sent: Shipment) -> Bool {
  named(request, sent.school).supply is :solar and is_low_power(request, sent.computers[0])
}

// The same, with every other shipment's extras put back too.
fn undoing_with_extras(request: Request, plan: Plan, matches: fn(Shipment) -> Bool) -> List<Item> {
  var items = undoing(plan, sent => matches(sent))
  for sent in plan.shipments.filter(shipment => not matches(shipment)) {
    extras = sent.computers.size - computers_for(request, named(request, sent.school))
    items.extend(sent.computers.last_items(extras))
    items.extend(sent.monitors.last_items(extras))
  }

  items
}

// True if a classroom for the school is unshipped, went as extras, or went to schools of lower rank
// with no first call.
pub fn missed_its_turn(request: Request, plan: Plan, name: Str) -> Bool {
  within_reach = undoing_with_extras(request, plan, sent => {
    rank_of(request, sent.school) > rank_of(request, name) and not had_first_call(request, sent)
  })

  can_equip(request, named(request, name), within_reach)
}

// True if it's a solar site, and the first calls of those above it left it a low-power classroom.
pub fn could_call_first(request: Request, plan: Plan, name: Str) -> Bool {
  school = named(request, name)
  if school.supply is :grid { return false }
  within_reach = undoing_with_extras(request, plan, sent => {
    rank_of(request, sent.school) >= rank_of(request, name) or not had_first_call(request, sent)
  })

  can_equip_with_low_power(request, school, within_reach)
}

pub fn can_equip_with_low_power(request: Request, school: School, items: [Item]) -> Bool {
  thrifty = items.filter(item => is_low_power(request, item) or is_screen(request, item))
  can_equip(request, school, thrifty)
}

// True if it's a site that was sent ordinary computers, and has a low-power classroom in stock, if
// need be with its own monitors.
pub fn leaves_its_classroom(request: Request, plan: Plan, sent: Shipment) -> Bool {
  site = named(request, sent.school)
  site.supply is :solar
    and not had_first_call(request, sent)
    and can_equip_with_low_power(request, site, undoing(plan, other => other == sent))
}

// No generated figure comes near a billion.
pub fn next_request(request: Request, plan: Plan) -> Request {
  var next = copy request
  next.round += 1
  next.inventory = plan.unshipped
  for edit school in next.schools {
    if plan.waiting.any(entry => entry.school == school.name) { school.waiting_credit += 1 }
  }

  for sent in plan.shipments.sorted_by(shipment => shipment.rank) {
    edit school =
      next.schools.first_where(listed => listed.name == sent.school) else panic("a listed school")
    school.working_computers += sent.computers.size - sent.spares
    school.waiting_credit = 0

    var entries = List<Delivery>()
    for item in sent.computers + sent.monitors {
      school.available_watts -= model_of(request, item).watts
      Item { serial, model, donor } = item
      if entries.find_where(entry => entry.model == model and entry.donor == donor) is some(at) {
        entries[at].serials.push(serial)
      } else {
        round = request.round
        entries.push(Delivery { school: sent.school, round, donor, model, serials: [serial] })
      }
    }

    next.delivered.append(entries)
  }

  next
}
