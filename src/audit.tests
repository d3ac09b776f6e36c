import ./classroom { Needs }
import ./classrooms
import ./plain
import ./request { Amount, Policy }
import ./rounds { Rounds }
import ./samples { batch, request_for, school }

fn item(number: Int, model: Str, donor: Str = "open") -> Item {
  Item { serial: "{donor}-{model}-{number}", model, donor }
}

fn pair(first: Int, model: Str) -> List<Item> { [item(first, model), item(first + 1, model)] }

fn shipment_to(name: Str, first: Int) -> Shipment {
  computers = pair(first, "mini")
  monitors = pair(first, "led")
  Shipment { school: name, rank: 1, seats: 1, spares: 1, watts: 60, computers, monitors }
}

fn sample_request() -> Request {
  equipped = School { ..school("c"), working_computers: 1, waiting_credit: 3 }
  schools = [school("a", 200, 2), school("b", 200, 2), equipped]
  others = [batch(1, "mini", "northern"), batch(1, "netbook"), batch(1, "lcd"), batch(2, "tower")]
  request_for(schools, [batch(4, "mini"), batch(4, "led")] + others)
}

// Lists whatever isn't shipped as unshipped, so that the books can't be what gives a slip away.
fn Plan.restock(edit self, request: Request) {
  shipped = @shipments.flat_map(sent => sent.computers + sent.monitors).map(sent => sent.serial)
  @unshipped = request.inventory.map(gift => {
    Batch { ..gift, serials: gift.serials.filter(serial => not shipped.has(serial)) }
  })

  @unshipped.retain(left => not left.serials.is_empty())
}

fn sound_plan() -> Plan {
  needs = Needs { seats: 2, spares: 1 }
  var plan = Plan {
    shipments: [shipment_to("a", 1), Shipment { ..shipment_to("b", 3), rank: 2 }],
    waiting: [Waiting { school: "c", rank: 3, waiting_credit: 3, needs, lacks: [] }],
    unshipped: [],
  }

  plan.restock(sample_request())
  plan
}

expect passes(sample_request(), sound_plan())

// Each slip breaks just one promise.
type Slip =
  | serial_twice
  | unknown_serial
  | donor_ignored
  | donor_relabeled
  | no_spare
  | spare_not_packed
  | mixed_models
  | monitor_missing
  | wrong_connector
  | over_power
  | power_understated
  | unknown_school
  | school_dropped
  | credit_lost
  | needs_overstated

test "each slip in a shipment or in the waiting list is caught" {
  var plan = sound_plan()
  edit sent = plan.shipments[0]
  match each(Slip.all) {
    :serial_twice => sent.monitors[1] = item(3, "led")
    :unknown_serial => sent.computers[1] = item(9, "mini")
    :donor_ignored => sent.computers[1] = item(1, "mini", "northern")
    :donor_relabeled => sent.computers[1] = Item { ..item(1, "mini", "northern"), donor: "open" }
    :no_spare => {
      sent.computers.truncate(1)
      sent.monitors.truncate(1)
      sent = Shipment { ..sent, spares: 0, watts: 30 }
    }
    :spare_not_packed => sent = Shipment { ..sent, computers: [item(1, "mini")], watts: 40 }
    :mixed_models => sent = Shipment {
      ..sent,
      computers: [item(1, "mini"), item(1, "netbook")],
      watts: 55,
    }
    :monitor_missing => sent = Shipment { ..sent, monitors: [item(1, "led")], watts: 50 }
    :wrong_connector => sent = Shipment {
      ..sent,
      monitors: [item(1, "led"), item(1, "lcd")],
      watts: 80,
    }
    :over_power => sent = Shipment { ..sent, computers: pair(1, "tower"), watts: 220 }
    :power_understated => sent.computers = pair(1, "tower")
    :unknown_school => sent.school = "z"
    :school_dropped => plan.waiting.clear()
    :credit_lost => plan.waiting[0].waiting_credit = 0
    :needs_overstated => plan.waiting[0].needs = Needs { seats: 3, spares: 1 }
  }

  plan.restock(sample_request())
  expect not passes(sample_request(), plan)
}

test "an extra is caught unless the school asked for it" {
  asked: Amount? = each(none, 0, 1, 2)
  generous = request_for([samples.asking(2, school("a"))], [batch(9, "laptop")])
  var request = copy generous
  request.schools[0].extra_spares = asked
  expect passes(request, classrooms.allocate(generous)) == (asked == 2)
}

test "an extra is caught if the school hasn't the power for it" {
  generous = request_for([samples.asking(2, school("a", 225))], [batch(9, "laptop")])
  var request = copy generous
  request.schools[0].available_watts = 224
  expect not passes(request, classrooms.allocate(generous))
}

type StockSlip = also_shipped | in_place_of_another | twice | lost | invented | freed | remodeled

test "each slip in what's unshipped is caught" {
  var plan = sound_plan()
  edit left = plan.unshipped
  expect left[0] == batch(1, "mini", "northern")
  match each(StockSlip.all) {
    :also_shipped => left.push(batch(1, "mini"))
    :in_place_of_another => left[0] = batch(1, "mini")
    :twice => left.push(batch(1, "mini", "northern"))
    :lost => left[0].serials.clear()
    :invented => left[0].serials.push("new")
    :freed => left[0].donor = "open"
    :remodeled => left[0].model = "tower"
  }

  expect not passes(sample_request(), plan)
}

type RankSlip = swapped | waiting_swapped | shared | zero | too_large | out_of_order

test "each slip in the ranks is caught" {
  var plan = sound_plan()
  match each(RankSlip.all) {
    :swapped => {
      plan.shipments[0].school = "b"
      plan.shipments[1].school = "a"
    }
    :waiting_swapped => swap(edit plan.shipments[1].rank, edit plan.waiting[0].rank)
    :shared => plan.waiting[0].rank = 2
    :zero => plan.shipments[0].rank = 0
    :too_large => plan.waiting[0].rank = 4
    :out_of_order => plan.shipments.reverse()
  }

  expect not passes(sample_request(), plan)
}

test "a plan that ranks an overdue school by its need is caught" {
  var marked = sound_plan()
  marked.waiting[0].is_overdue = true
  expect not passes(Request { ..sample_request(), policy: Policy { overdue_at: 3 } }, marked)
  expect passes(Request { ..sample_request(), policy: Policy { overdue_at: 4 } }, sound_plan())
}

test "a wrong or missing overdue mark is caught" {
  var request = Request { ..sample_request(), policy: Policy { overdue_at: each(3, 4) } }
  request.schools[1].waiting_credit = 3
  request.schools[2].available_watts = 0
  var plan = classrooms.allocate(request)
  edit mark = if each(true, false) {
    plan.shipments[0].is_overdue
  } else {
    plan.waiting[0].is_overdue
  }

  mark = not mark
  expect not passes(request, plan)
}

// The plan that comes of leaving one school out of the search.
fn passing_over(request: Request, at: Int) -> Plan {
  var without = copy request
  without.schools[at].available_watts = 0
  classrooms.allocate(without)
}

test "a school can't be left waiting while its classroom is unused, or goes to one of lower rank" {
  schools = [school("a"), school("b")]
  request = request_for(schools[..each(1, 2)], [batch(3, "laptop")])
  expect not passes(request, passing_over(request, 0))
}

test "a solar site's first call is enforced, and excuses only low-power computers" {
  schools = [school("a"), samples.solar("b", 500)]
  thrifty = request_for(schools, [batch(3, "netbook")])
  expect passes(thrifty, passing_over(thrifty, 0)) and not passes(thrifty, passing_over(thrifty, 1))

  hungry = request_for(schools, [batch(3, "laptop")])
  expect not passes(hungry, passing_over(hungry, 0)) and passes(hungry, passing_over(hungry, 1))
}

test "a school can't be left waiting while its classroom, or just its monitors, go as extras" {
  schools = [samples.asking(2, school("a")), school("b")]
  inventory: List<Batch> =
    each([batch(6, "laptop")], [batch(5, "tower"), batch(3, "mini"), batch(6, "led")])
  request = request_for(schools, inventory)
  expect not passes(request, passing_over(request, 1))
}

test "a grid school's extra is caught if a solar site on the list may have it" {
  region = each("North", "South")
  north = School { ..samples.asking(1, school("a")), region: "North" }
  var request =
    request_for([north, School { ..school("b", 0), region }], [batch(4, "netbook", "northern")])
  plan = classrooms.allocate(request)
  request.schools[1].supply = :solar
  expect passes(request, plan) == (region == "South")
}

test "a plan that leaves a school out is refused just when the school had a chance" (
  drawn: Rounds,
) {
  for request in drawn.with_and_without_extras() {
    for at, left_out in request.schools {
      plan = passing_over(request, at)
      had_a_chance = plain.missed_its_turn(request, plan, left_out.name)
        or plain.could_call_first(request, plan, left_out.name)
      expect passes(request, plan) == not had_a_chance
    }
  }
}
