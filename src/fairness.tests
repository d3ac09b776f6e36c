// Tries generated rounds against plain.tests, which shares no code with the library.
import random
import ./classrooms { allocate }
import ./deals { Setup }
import ./plain { can_equip, had_first_call, is_saved, items_in, named, rank_of, undoing }
import ./plan { Item, Plan, Shipment }
import ./request { Batch, Model, Request, School }
import ./rounds { Rounds }
import ./samples { batch, solar }
import ./yielding

test "no school waits while its classroom is unused, or goes to schools of lower rank" (
  drawn: Rounds,
) {
  for request in drawn.with_and_without_extras() {
    plan = allocate(request)
    for entry in plan.waiting {
      expect not plain.missed_its_turn(request, plan, entry.school)
    }
  }
}

test "a waiting solar site loses low-power computers only to sites of higher rank" (drawn: Rounds) {
  for request in drawn.with_and_without_extras() {
    plan = allocate(request)
    for entry in plan.waiting {
      expect not plain.could_call_first(request, plan, entry.school)
    }
  }
}

test "a grid school gets what's saved for solar sites only if nothing else would do" (
  drawn: Rounds,
) {
  for request in drawn.requests() {
    plan = allocate(request)
    for sent in plan.shipments {
      school = named(request, sent.school)
      if school.supply is :solar or not sent.computers.any(item => is_saved(request, item)) {
        continue
      }

      rank = rank_of(request, sent.school)
      within_reach = undoing(plan, other => {
        rank_of(request, other.school) >= rank and not had_first_call(request, other)
      })

      expect not can_equip(
        request,
        school,
        within_reach.filter(item => not is_saved(request, item)),
      )
    }
  }
}

// How many schools could use the computer, if they were first in line.
fn demand_for(request: Request, computer: Item) -> Int {
  request.schools.count(school => {
    plain.may_have(request, school, computer)
      and plain.usable_models(request, school, items_in(request.inventory)).has(computer.model)
  })
}

// How many of them are saved for solar sites, and then the demand for them all.
fn loss_to_others(request: Request, computers: [Item]) -> (Int, Int) {
  saved = computers.count(computer => is_saved(request, computer))
  (saved, computers.sum(computer => demand_for(request, computer)))
}

// A site that got the classroom that it went back for keeps it, whatever the others then leave in
// stock. One that found it gone chose in turn, like any other school.
fn chosen_in_turn(request: Request, plan: Plan) -> List<Shipment> {
  deal = yielding.best_deal(Setup.new(request))
  plan.shipments.filter(sent => {
    deal.stances.get(sent.rank) != :goes_back_for(deal.classrooms[sent.rank])
  })
}

fn check_computers(request: Request) {
  plan = allocate(request)
  for sent in chosen_in_turn(request, plan) {
    school = named(request, sent.school)
    choices =
      undoing(plan, other => other == sent).filter(item => plain.may_have(request, school, item))
    for model in plain.usable_models(request, school, choices) {
      instead = choices
        .filter(item => item.model == model)
        .map(item => (loss_to_others(request, [item]), item))
        .sorted_by(pair => pair.0)
        .first_items(sent.computers.size)
        .map(pair => pair.1)
      if had_first_call(request, sent) and not plain.is_low_power(request, instead[0]) { continue }

      expect loss_to_others(request, sent.computers) <= loss_to_others(request, instead)
    }
  }
}

test "a school gets the computers that the fewest others could use" (drawn: Rounds) {
  for request in drawn.requests() { check_computers(request) }
}

// True if it's a monitor for the model, and the school could run a whole classroom of the two.
fn is_affordable(request: Request, school: School, model: Str, item: Item) -> Bool {
  computer = request.models.get(model) else panic("a listed model")
  screen = plain.model_of(request, item)
  computer.kind is :desktop
    and plain.fits(screen, computer)
    and plain.computers_for(request, school) * (computer.watts + screen.watts)
      <= school.available_watts
}

// How many schools could use the monitor, if they were first in line.
fn demand_for_screen(request: Request, screen: Item) -> Int {
  request.schools.count(school => {
    usable = plain.usable_models(request, school, items_in(request.inventory))
    plain.may_have(request, school, screen)
      and usable.any(model => is_affordable(request, school, model, screen))
  })
}

fn check_monitors(request: Request) {
  plan = allocate(request)
  for sent in chosen_in_turn(request, plan) {
    (saved, demand) = loss_to_others(request, sent.computers)
    if sent.monitors.sum(screen => demand_for_screen(request, screen)) <= demand { continue }

    // Its monitors are in more demand than its computers, so no set as good can do without such.
    school = named(request, sent.school)
    count = sent.computers.size
    left = undoing(plan, other => other == sent)
    for model in request.models.keys() {
      instead = left.filter(item => if plain.is_screen(request, item) {
        is_affordable(request, school, model, item)
          and count * demand_for_screen(request, item) <= demand
      } else {
        item.model == model
          and loss_to_others(request, List.filled(count, item)) <= (saved, demand)
          and (plain.is_low_power(request, item) or not had_first_call(request, sent))
      })

      expect not can_equip(request, school, instead)
    }
  }
}

test "a school takes monitors that more others could use only if no set as good avoids them" {
  var rng = random.new(3)
  for _ in 0..2000 { check_monitors(rounds.varied_request(edit rng)) }
  for _ in 0..1000 { check_monitors(rounds.contested_request(edit rng, 7)) }
}

// Few generated rounds have such a site.
test "a site that went back for a classroom, but found it gone, chooses as any school does" {
  sites = [solar("a", 900), solar("b", 900, 6), solar("c", 900, 6), solar("e", 900)]
  var request = samples.request_for(sites + [samples.school("d", 900, 8)], [
    batch(7, "mini"),
    batch(7, "led"),
    batch(7, "notebook"),
    batch(5, "laptop"),
  ])
  request.models["notebook"] = Model { kind: :laptop, watts: 35 }

  stances = yielding.best_deal(Setup.new(request)).stances
  expect chosen_in_turn(request, allocate(request))
    .any(sent => stances.get(sent.rank) is some(:goes_back_for(_)))

  check_computers(request)
  check_monitors(request)
}

test "every machine is either shipped or still listed" (drawn: Rounds) {
  for request in drawn.with_and_without_extras() {
    expect undoing(allocate(request), _ => true).sorted_by(item => item.serial[..])
      == items_in(request.inventory).sorted_by(item => item.serial[..])
  }
}

test "the order of the request's lists makes no difference to the plan" (drawn: Rounds) {
  for request in drawn.with_and_without_extras() {
    batches = request.inventory.map(gift => Batch { ..gift, serials: gift.serials.reversed() })
    backward = Request {
      ..request,
      models: Map.of_pairs(request.models.map((name, model) => (name, model)).reversed()),
      donors: Map.of_pairs(
        request.donors.map((name, terms) => (name, terms.reversed())).reversed()
      ),
      inventory: batches.reversed(),
      schools: request.schools.reversed(),
    }

    expect allocate(backward) == allocate(request)
  }
}

test "the round's number and a record of other machines don't change the plan" (drawn: Rounds) {
  for request in drawn.requests() {
    delivered = request.schools.map(school => samples.delivery(school.name, 3, [school.name]))
    expect allocate(Request { ..request, round: 4, delivered }) == allocate(request)
  }
}
