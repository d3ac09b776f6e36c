import json
import random { Rng }
import ./classrooms { allocate, next_request }
import ./plain
import ./plan { Item }
import ./request { Batch, Name, Policy }
import ./rounds { Rounds }
import ./samples { batch, delivery, request_for, school }

fn figures_of(request: Request) -> List<(Int, Int, Int)> {
  request.schools.map(listed => {
    (Int(listed.working_computers), Int(listed.available_watts), Int(listed.waiting_credit))
  })
}

test "a served school gains the seats, and loses its credit and the watts of the spares too" {
  listed = School { ..school("a", 400), working_computers: 5, waiting_credit: 7 }
  next = next_request(request_for([listed], [batch(3, "tower"), batch(3, "lcd")]))
  expect next.round == 2 and figures_of(next) == [(7, 10, 0)]
}

test "a waiting school earns one credit, whatever kept it waiting" {
  gift =
    each(batch(0, "led"), batch(2, "netbook"), batch(3, "netbook", "civic"), batch(3, "laptop"))
  expect figures_of(next_request(request_for([school("a", 100)], [gift]))) == [(0, 100, 1)]
}

test "the record gains entries by rank, and then as on the packing list" {
  north = School { ..school("a"), region: "North" }
  inventory = [
    batch(3, "crt"),
    batch(2, "tower"),
    batch(1, "tower", "northern"),
    batch(2, "laptop"),
  ]
  next = next_request(Request {
    ..request_for([school("b", 100, 2), north], inventory),
    round: 4,
    delivered: [delivery("z", 9, ["Z2", "Z1"]), delivery("a", 1, [])],
  })

  expect next.delivered[..2] == [delivery("z", 9, ["Z2", "Z1"]), delivery("a", 1, [])]
  expect next.delivered[2..].map(entry => {
    "{entry.school} {entry.round}: {entry.serials.size} {entry.donor}-{entry.model}"
  }) == ["a 4: 1 northern-tower", "a 4: 2 open-tower", "a 4: 3 open-crt", "b 4: 2 open-laptop"]
}

test "a figure that would pass a billion stays at a billion" {
  figure: Positive = each(999_999_999, 1_000_000_000)
  schools = [
    School { ..school("a", 135), working_computers: figure },
    School { ..school("b", 0), waiting_credit: figure },
  ]
  next = next_request(Request { ..request_for(schools, [batch(3, "laptop")]), round: figure })
  expect next.round == 1_000_000_000 and next.delivered[0].round == figure
  expect figures_of(next) == [(1_000_000_000, 0, 0), (0, 0, 1_000_000_000)]
}

test "a school's extra spares are carried as given, whether it's served or not" {
  extra_spares: Amount? = each(none, 0, 2)
  schools = [School { ..school("a"), extra_spares }, School { ..school("b"), extra_spares }]
  next = next_request(request_for(schools, [batch(3, "laptop")]))
  expect next.schools.map(listed => listed.extra_spares) == [extra_spares, extra_spares]
}

test "a request with a mistake has no next one" {
  expect next_request(request_for([], [batch(1, "slab")])) fails :unknown_model("slab")
}

// The rounds in which "old" is served, when a needier school joins for each new classroom.
fn turns_of_an_equipped_school(policy: Policy) -> List<Int> {
  var request = request_for([School { ..school("old"), working_computers: 3 }], [])
  request.policy = policy
  for n in 0..8 {
    request.schools.push(school("new {n}"))
    serials: List<Name> = List.filled_by(3, at => "{n}.{at}")
    request.inventory.push(Batch { donor: "open", model: "laptop", serials })
    request = next_request(request)
  }

  request.delivered.filter(entry => entry.school == "old").map(entry => Int(entry.round))
}

expect turns_of_an_equipped_school(Policy {}) == []
expect turns_of_an_equipped_school(Policy { overdue_at: 3 }) == [4]

fn gifts(edit rng: Rng, request: Request) -> List<Batch> {
  List.filled_by(rng.below(4), at => Batch {
    donor: request.donors.keys()[rng.below(request.donors.size)],
    model: request.models.keys()[rng.below(request.models.size)],
    serials: List.filled_by(rng.below(8), n => "round {request.round}: {at}.{n}"),
  })
}

fn recorded(request: Request) -> List<Item> {
  request.delivered.flat_map(entry => {
    entry.serials.map(serial => Item { serial, model: entry.model, donor: entry.donor })
  })
}

fn in_order(items: [Item]) -> List<Item> { items.sorted_by(item => item.serial[..]) }

// Keeps its own books over five rounds, and returns how many classrooms weren't a school's first.
fn check_run(edit rng: Rng, first: Request) -> Int {
  var request = copy first, given = plain.items_in(first.inventory), shipped = List<Item>()
  var watts_sent = Map<Text, Int>(), repeats = 0
  for _ in 0..5 {
    plan = allocate(request)
    next = next_request(request)

    // Unlike `==` on requests, this tells apart two orders of the models or the donors.
    expect json.encode(next) == json.encode(plain.next_request(request, plan))

    for sent in plan.shipments {
      items = sent.computers + sent.monitors
      expect not items.any(item => shipped.has(item))
      shipped.extend(items)

      if watts_sent.has(sent.school) { repeats += 1 }
      edit watts = watts_sent.get_or_insert(sent.school, 0)
      watts += items.sum(item => Int(plain.model_of(first, item).watts))
      expect watts <= plain.named(first, sent.school).available_watts
    }

    expect in_order(recorded(next)) == in_order(shipped)
    expect in_order(plain.items_in(next.inventory) + recorded(next)) == in_order(given)
    for listed in request.schools {
      expect plan.shipments.any(sent => sent.school == listed.name)
        or plain.named(next, listed.name).waiting_credit >= listed.waiting_credit
    }

    request = json.decode_strict<Request>(json.encode(next))
    added = gifts(edit rng, request)
    given.append(plain.items_in(added))
    request.inventory.append(added)
  }

  repeats
}

test "over a run, no machine is lost or sent twice, no supply overdrawn and no credit lost" (
  drawn: Rounds,
  seed: u32,
) {
  var rng = random.new(seed)
  for request in drawn.with_and_without_extras() { _ = check_run(edit rng, request) }
}

test "where schools are often served again, no machine or credit is lost, or supply overdrawn" {
  var rng = random.new(4), repeats = 0
  for _ in 0..300 {
    first = rounds.contested_request(edit rng, 12)
    repeats += check_run(edit rng, first)
  }

  expect repeats >= 300
}
