// Generates whole requests for the tests.
import random { Rng }
import ./request { Batch, Condition, Connector, Model, Policy, Request, School }
import ./samples

// A test takes one of these as its parameter.
pub type Rounds { sites: Sites, gifts: Gifts, seed: u32 }

// The first is made of the sample models, and shrinks well if it fails. The rest vary everything.
pub fn Rounds.requests(self) -> List<Request> {
  var requests: List<Request> = [round_of(@sites, @gifts)]
  var rng = random.new(@seed)
  for _ in 0..10 { requests.push(varied_request(edit rng)) }
  requests
}

// The same, and then each again with schools that ask for extra spares.
pub fn Rounds.with_and_without_extras(self) -> List<Request> {
  var rng = random.new(@seed)
  requests = @requests()
  requests + requests.map(request => with_extras(edit rng, request))
}

// Some schools get more power too, or few would have any left for extras.
pub fn with_extras(edit rng: Rng, take request: Request) -> Request {
  for edit school in request.schools {
    if rng.chance(0.8) { school.extra_spares = rng.between(0, 5) }
    if rng.chance(0.5) { school.available_watts *= 2 }
  }

  request
}

type Few = Int where 0 <= it <= 3
type Draw = Int where 0 <= it <= 40
type Gift = tower | mini | laptop | netbook | crt | lcd | led
type Giver = open | northern | civic

data Site {
  is_solar: Bool,
  is_north: Bool,
  is_public: Bool,
  is_large: Bool,
  power: Draw,
  has: Few,
  credit: Few,
}

type Sites = List<Site> where it.size <= 6
type Gifts = List<(Gift, Giver, Few)> where it.size <= 12

// Classes need two or three computers, so that the stock is often just enough or just short.
fn round_of(sites: [Site], gifts: [(Gift, Giver, Few)]) -> Request {
  schools = List.filled_by(sites.size, at => {
    site = sites[at]
    School {
      ..samples.school("s{at}", 600 - 15 * site.power, if site.is_large { 4 } else { 2 }),
      region: if site.is_north { "North" } else { "South" },
      tags: if site.is_public { ["public"] } else { [] },
      supply: if site.is_solar { :solar } else { :grid },
      working_computers: site.has,
      waiting_credit: site.credit,
    }
  })

  inventory = List.filled_by(gifts.size, at => {
    (model, donor, count) = gifts[at]
    Batch { model: model.name, donor: donor.name, serials: List.filled_by(count, n => "{at}.{n}") }
  })

  samples.request_for(schools, inventory)
}

// Mostly solar sites, strong and weak, which is where giving up a first call can help.
pub fn contested_request(edit rng: Rng, largest_batch: Int = 4) -> Request {
  schools = List.filled_by(rng.between(2, 6), at => School {
    ..samples.school("s{at}", if rng.chance(0.5) { 80 } else { 500 }, rng.between(1, 6)),
    region: if rng.chance(0.5) { "North" } else { "South" },
    supply: if rng.chance(0.75) { :solar } else { :grid },
  })

  var inventory = List<Batch>()
  for model in ["netbook", "laptop", "mini", "tower", "led"] {
    for donor in ["open", "northern"] {
      inventory.push(samples.batch(rng.below(largest_batch + 1), model, donor))
    }
  }

  samples.request_for(schools, inventory)
}

// The stock is a classroom for each school and little else, so one wrong choice can leave a school
// waiting, by way of others that then choose differently.
pub fn tight_request(edit rng: Rng) -> Request {
  schools = List.filled_by(rng.between(4, 7), at => School {
    ..samples.school("s{at}", if rng.chance(0.2) { 150 } else { 900 }, 2 * rng.between(1, 5)),
    region: if rng.chance(0.7) { "North" } else { "South" },
    supply: if rng.chance(0.75) { :solar } else { :grid },
  })

  models = ["netbook", "netbook", "mini", "laptop", "notebook", "tower"]
  var inventory = List<Batch>()
  for at, school in schools {
    model = models[rng.below(models.size)]
    donor = if school.region == "North" and rng.chance(0.2) { "northern" } else { "open" }
    count = school.class_size / 2 + rng.between(1, if rng.chance(0.8) { 1 } else { 2 })
    parts: List<Text> = if model is "mini" | "tower" { [model, "led"] } else { [model] }
    for name in parts {
      serials: List<request.Name> = List.filled_by(count, n => "{name}{at}.{n}")
      inventory.push(Batch { donor, model: name, serials })
    }
  }

  var tight = samples.request_for(schools, inventory)
  tight.models["notebook"] = Model { kind: :laptop, watts: 35 }
  tight
}

const regions: List<Text> = ["North", "South", "East"]
const tags: List<Text> = ["public", "primary", "rural"]

// The figures are small, so that ties are common, and so are stock and power that just suffice.
pub fn varied_request(edit rng: Rng) -> Request {
  policy = Policy {
    pupils_per_seat: rng.between(1, 3),
    seats_per_spare: rng.between(1, 4),
    low_power_watts: rng.between(0, 7),
    overdue_at: if rng.chance(0.5) { rng.between(1, 3) } else { none },
  }

  var models = Map<Text, Model>()
  for at in 0..rng.between(1, 4) { models["c{at}"] = varied_computer(edit rng) }
  for at in 0..rng.between(0, 4) { models["m{at}"] = varied_monitor(edit rng) }

  schools = List.filled_by(rng.between(1, 6), at => varied_school(edit rng, "s{at}", policy))
  var donors = Map<Text, List<Condition>>()
  for at in 0..rng.between(1, 4) {
    donors["d{at}"] = List.filled_by(rng.between(0, 3), _ => varied_condition(edit rng, schools))
  }

  inventory = List.filled_by(rng.between(2, 12), at => Batch {
    donor: donors.keys()[rng.below(donors.size)],
    model: models.keys()[rng.below(models.size)],
    serials: List.filled_by(rng.between(0, 7), n => "{at}.{n}"),
  })

  Request { policy, models, donors, inventory, schools }
}

fn varied_computer(edit rng: Rng) -> Model {
  kind: request.Kind = if rng.chance(0.5) { :laptop } else { :desktop }
  Model { kind, watts: rng.between(1, 8), connectors: varied_connectors(edit rng) }
}

fn varied_monitor(edit rng: Rng) -> Model {
  Model { kind: :monitor, watts: rng.between(1, 12), connectors: varied_connectors(edit rng) }
}

fn varied_connectors(edit rng: Rng) -> List<Connector> {
  count = rng.between(1, 4)
  rng.sample(Connector.all, count)
}

// Its classroom has from two computers to ten.
fn varied_school(edit rng: Rng, name: Str, policy: Policy) -> School {
  most_seats = rng.between(1, 5)
  School {
    name,
    region: regions[rng.below(regions.size)],
    tags: most_of(edit rng, tags),
    pupils: 20 * rng.between(1, 4),
    class_size: rng.between(1, most_seats * policy.pupils_per_seat),
    working_computers: rng.between(0, 3),
    supply: if rng.chance(0.6) { :solar } else { :grid },
    available_watts: rng.between(0, 14 * (most_seats + 1)),
    waiting_credit: rng.between(0, 3),
  }
}

fn varied_condition(edit rng: Rng, schools: [School]) -> Condition {
  match rng.below(3) {
    0 => :regions(most_of(edit rng, regions))
    1 => :tags(most_of(edit rng, tags))
    else => :schools(most_of(edit rng, schools.map(school => "{school.name}")))
  }
}

fn most_of(edit rng: Rng, choices: [Text]) -> List<Text> { choices.filter(_ => rng.chance(0.75)) }
