// Tries generated rounds with extra spares against plain.tests, and the same rounds without them.
import random
import ./classrooms { allocate }
import ./plain
import ./plan { Item, Waiting }
import ./request { Request, School }
import ./rounds { Rounds }

fn without_lacks(waiting: [Waiting]) -> List<Waiting> {
  waiting.map(entry => Waiting { ..entry, lacks: [] })
}

// Takes the item out of the stock, where it has to be the first of its model and donor.
fn take_out(edit left: List<Item>, item: Item) {
  lot = left.filter(other => other.model == item.model and other.donor == item.donor)
  expect lot.map(other => other.serial).min() == item.serial
  left.retain(other => other != item)
}

// Returns how many schools got some extras, but fewer than they asked for.
fn check_extras(request: Request) -> Int {
  plan = allocate(request)
  schools = request.schools.map(school => School { ..school, extra_spares: none })
  bare = allocate(Request { ..request, schools })
  expect plan.shipments.map(sent => sent.school) == bare.shipments.map(sent => sent.school)
  expect without_lacks(plan.waiting) == without_lacks(bare.waiting)

  var left = plain.items_in(bare.unshipped), cut_short = 0
  for at, classroom in bare.shipments {
    sent = plan.shipments[at]
    expect sent.computers[..classroom.computers.size] == classroom.computers
    expect sent.monitors[..classroom.monitors.size] == classroom.monitors

    computers = sent.computers[classroom.computers.size..]
    expect computers.size == plain.most_extras(request, classroom, left)
    expect sent.seats == classroom.seats and sent.spares == classroom.spares + computers.size

    school = plain.named(request, sent.school)
    expect school.supply is :solar or not computers.any(item => plain.is_saved(request, item))
    for item in computers + sent.monitors[classroom.monitors.size..] { take_out(edit left, item) }
    if 0 < computers.size < (school.extra_spares else 0) { cut_short += 1 }
  }

  expect plain.items_in(plan.unshipped) == left
  cut_short
}

test "extras change no classroom, and each school in turn gets as many as it can" (drawn: Rounds) {
  for request in drawn.with_and_without_extras() { _ = check_extras(request) }
}

test "the same holds where sites compete, and the stock or the power often runs out" {
  var rng = random.new(5), cut_short = 0
  for _ in 0..1500 {
    for request in [rounds.varied_request(edit rng), rounds.contested_request(edit rng, 7)] {
      cut_short += check_extras(rounds.with_extras(edit rng, request))
    }
  }

  expect cut_short >= 500
}
