// Tries generated rounds against a search of every subset, which shares no code with the library.
import ./classrooms { allocate }
import ./plan { Item, Plan, Shipment, Shortfall }
import ./request { Batch, Model, Request, School }
import ./samples

type Few = Int where 0 <= it <= 3
type Draw = Int where 0 <= it <= 40
type Gift = tower | mini | laptop | netbook | crt | lcd | led
type Giver = open | northern | civic

data Site {
  is_solar: Bool,
  is_north: Bool,
  is_public: Bool,
  is_large: Bool,
  power: Draw,
  has: Few,
  credit: Few,
}

type Sites = List<Site> where it.size <= 6
type Gifts = List<(Gift, Giver, Few)> where it.size <= 12

// Classes need two or three computers, so that the stock is often just enough or just short.
fn round_of(sites: [Site], gifts: [(Gift, Giver, Few)]) -> Request {
  schools = List.filled_by(sites.size, at => {
    site = sites[at]
    School {
      ..samples.school("s{at}", 600 - 15 * site.power, if site.is_large { 4 } else { 2 }),
      region: if site.is_north { "North" } else { "South" },
      tags: if site.is_public { ["public"] } else { [] },
      supply: if site.is_solar { :solar } else { :grid },
      working_computers: site.has,
      waiting_credit: site.credit,
    }
  })

  inventory = List.filled_by(gifts.size, at => {
    (model, donor, count) = gifts[at]
    Batch { model: model.name, donor: donor.name, serials: List.filled_by(count, n => "{at}.{n}") }
  })

  samples.request_for(schools, inventory)
}

fn items_in(batches: [Batch]) -> List<Item> {
  batches.flat_map(batch => {
    batch.serials.map(serial => Item { serial, model: batch.model, donor: batch.donor })
  })
}

fn model_of(item: Item) -> Model { samples.models.get(item.model) else panic("a sample") }
fn is_low_power(item: Item) -> Bool { item.model == "mini" or item.model == "netbook" }
fn is_screen(item: Item) -> Bool { model_of(item).kind is :monitor }

fn may_have(school: School, item: Item) -> Bool {
  match item.donor[..] {
    "northern" => school.region == "North"
    "civic" => not school.tags.is_empty()
    else => true
  }
}

// What each set of `count` of the items draws.
fn draws(items: [Item], count: Int) -> List<Int> {
  if count == 0 { return [0] }
  first = items.first() else return []
  draws(items[1..], count - 1).map(rest => rest + model_of(first).watts) + draws(items[1..], count)
}

fn can_equip(school: School, items: [Item]) -> Bool {
  count = school.class_size / 2 + 1
  allowed = items.filter(item => may_have(school, item))
  ["tower", "mini", "laptop", "netbook"].any(model => {
    computers = draws(allowed.filter(item => item.model == model), count).min() else return false
    screens = match model {
      "tower" => draws(allowed.filter(is_screen), count)
      "mini" => draws(allowed.filter(item => item.model == "led"), count)
      else => [0]
    }

    screens.any(watts => computers + watts <= school.available_watts)
  })
}

fn named(request: Request, name: Str) -> School {
  request.schools.first_where(school => school.name == name) else panic("a listed school")
}

// What's left, with the shipments that match put back.
fn undoing(plan: Plan, matches: fn(Shipment) -> Bool) -> List<Item> {
  undone = plan.shipments.filter(sent => matches(sent))
  items_in(plan.unshipped) + undone.flat_map(sent => sent.computers + sent.monitors)
}

fn had_first_call(request: Request, sent: Shipment) -> Bool {
  named(request, sent.school).supply is :solar and is_low_power(sent.computers[0])
}

test "no school waits while its classroom is unused, or goes to less needy schools" (
  sites: Sites,
  gifts: Gifts,
) {
  request = round_of(sites, gifts)
  plan = allocate(request)
  for entry in plan.waiting {
    within_reach =
      undoing(plan, sent => sent.rank > entry.rank and not had_first_call(request, sent))
    expect not can_equip(named(request, entry.school), within_reach)
  }
}

test "a waiting solar site loses low-power computers only to needier solar sites" (
  sites: Sites,
  gifts: Gifts,
) {
  request = round_of(sites, gifts)
  plan = allocate(request)
  for entry in plan.waiting {
    school = named(request, entry.school)
    if school.supply is :grid { continue }
    within_reach =
      undoing(plan, sent => sent.rank > entry.rank or not had_first_call(request, sent))
    expect not can_equip(school, within_reach.filter(item => is_low_power(item) or is_screen(item)))
  }
}

test "a grid school gets what's saved for solar sites only if nothing else would do" (
  sites: Sites,
  gifts: Gifts,
) {
  request = round_of(sites, gifts)
  plan = allocate(request)
  for sent in plan.shipments {
    school = named(request, sent.school)
    if school.supply is :solar or not sent.computers.any(item => is_saved(request, item)) {
      continue
    }

    within_reach =
      undoing(plan, other => other.rank >= sent.rank and not had_first_call(request, other))
    expect not can_equip(school, within_reach.filter(item => not is_saved(request, item)))
  }
}

fn is_saved(request: Request, item: Item) -> Bool {
  is_low_power(item) and request.schools.any(site => site.supply is :solar and may_have(site, item))
}

test "every machine is either shipped or still listed" (sites: Sites, gifts: Gifts) {
  request = round_of(sites, gifts)
  expect undoing(allocate(request), _ => true).sorted_by(item => item.serial[..])
    == items_in(request.inventory).sorted_by(item => item.serial[..])
}

test "the order of the request's lists makes no difference" (sites: Sites, gifts: Gifts) {
  request = round_of(sites, gifts)
  backward = Request {
    ..request,
    models: Map.of_pairs(request.models.map((name, model) => (name, model)).reversed()),
    donors: Map.of_pairs(request.donors.map((name, terms) => (name, terms)).reversed()),
    inventory: request.inventory.reversed(),
    schools: request.schools.reversed(),
  }

  expect allocate(backward) == allocate(request)
}

fn is_enough(school: School, plan: Plan, added: Shortfall) -> Bool {
  var request = samples.request_for(
    [School { ..school, available_watts: school.available_watts + added.watts }],
    plan.unshipped + [samples.batch(added.computers, added.model)],
  )
  if added.watts_per_monitor is some(watts) {
    request.models["new"] = Model { kind: :monitor, watts, connectors: [:vga, :hdmi] }
    request.inventory.push(samples.batch(added.monitors, "new"))
  }

  allocate(request).waiting.is_empty()
}

test "what a school lacks would get it a classroom, and nothing less would" (
  sites: Sites,
  gifts: Gifts,
) {
  request = round_of(sites, gifts)
  plan = allocate(request)
  for entry in plan.waiting {
    school = named(request, entry.school)
    expect not entry.lacks.is_empty()
    for lack in entry.lacks {
      expect lack.computers + lack.monitors + lack.watts > 0 and is_enough(school, plan, lack)
      if lack.computers > 0 {
        expect not is_enough(school, plan, Shortfall { ..lack, computers: lack.computers - 1 })
      }

      if lack.monitors > 0 {
        expect not is_enough(school, plan, Shortfall { ..lack, monitors: lack.monitors - 1 })
      }

      if lack.watts > 0 {
        expect not is_enough(school, plan, Shortfall { ..lack, watts: lack.watts - 1 })
      }
    }
  }
}
