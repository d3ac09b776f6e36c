import ./classrooms
import ./outcomes { expect_plan }
import ./plain
import ./plan { Item, Plan }
import ./request { Batch, Model, Policy, Request, School }
import ./rounds { Rounds }
import ./samples { batch, gift, request_for, request_for_gifts, school }

fn lacks_in(request: Request) -> List<Shortfall> { classrooms.allocate(request).waiting[0].lacks }

fn lacks(waiting: School, inventory: [Batch]) -> List<Shortfall> {
  lacks_in(request_for([waiting], inventory))
}

test "a shortfall names the model that's nearest to a classroom" {
  expect lacks(school("a"), [batch(1, "laptop"), batch(2, "netbook")])
    == [Shortfall { model: "netbook", computers: 1 }]
}

test "a shortfall asks for monitors before as many computers" {
  expect lacks(school("a", 330), [batch(3, "tower")])
    == [Shortfall { model: "tower", monitors: 3, watts_per_monitor: 10 }]
}

test "a shortfall says when a donor's conditions are in the way" {
  expect lacks(school("a"), [batch(1, "laptop"), batch(9, "laptop", "northern")])
    == [Shortfall { model: "laptop", computers: 2, computers_ruled_out: 2 }]
}

test "a shortfall says how much the missing monitors may draw" {
  expect lacks(school("a", 400), [batch(3, "tower"), batch(1, "lcd")])
    == [Shortfall { model: "tower", monitors: 2, watts_per_monitor: 35 }]
}

test "a school that's short of power can have thriftier equipment or more power" {
  expect lacks(school("a", 100), [batch(3, "laptop")])
    == [Shortfall { model: "netbook", computers: 3 }, Shortfall { model: "laptop", watts: 35 }]
  expect lacks(school("a", 460), [batch(3, "tower"), batch(3, "crt")]) == [
    Shortfall { model: "tower", monitors: 1, watts_per_monitor: 20 },
    Shortfall { model: "tower", watts: 50 },
  ]
}

test "a school that's left only hungry monitors lacks a thriftier one, or else power" {
  var request = request_for_gifts(
    [school("Ash", 390), school("Birch", 450)],
    [gift(6, "OptiPlex", "D"), gift(2, "E190", "M"), gift(4, "CRT", "R"), gift(3, "V22", "V")],
  )
  request.models["V22"].watts = 18
  expect_plan(request, """
    SHIPMENTS
    #1 Ash: 2 seats and 1 spare, 390 W
      3 x OptiPlex from Bank
        D1, D2, D3
      2 x E190 from Bank
        M1, M2
      1 x CRT from Bank
        R1

    WAITING
    #2 Birch: needs 2 seats and 1 spare, waiting credit 0
      lacks 1 monitor of up to 40 W, for a set of OptiPlex
      or else 30 W of power, for a set of OptiPlex

    STILL IN STOCK
      3 x CRT from Bank
      3 x OptiPlex from Bank
      3 x V22 from Bank
    """)
}

test "a school with no power and nothing in stock lacks both computers and power" {
  expect lacks(school("a", 0), []) == [Shortfall { model: "netbook", computers: 3, watts: 45 }]
}

test "a shortfall doesn't count on what other schools were sent" {
  request = request_for([school("a"), school("b")], [batch(4, "laptop")])
  expect lacks_in(request) == [Shortfall { model: "laptop", computers: 2 }]
}

test "a shortfall doesn't count on others' extras, or ask for the waiting school's own" {
  schools = [samples.asking(1, school("a")), samples.asking(4, school("b"))]
  expect lacks_in(request_for(schools, [batch(5, "laptop")]))
    == [Shortfall { model: "laptop", computers: 2 }]
}

test "with no models there's no shortfall, and with no monitor listed one is taken to draw 20 W" {
  var request = Request { ..request_for([school("a", 300)], []), models: Map() }
  expect lacks_in(request).is_empty()

  request.models["box"] = Model { kind: :desktop, watts: 100, connectors: [:vga] }
  expect lacks_in(request)
    == [Shortfall { model: "box", computers: 3, monitors: 3, watts_per_monitor: 20, watts: 60 }]
}

test "the largest figures don't overflow a shortfall" {
  most = 1_000_000_000
  request = Request {
    ..request_for([School { ..school("a", 0), pupils: most, class_size: most }], []),
    policy: Policy { pupils_per_seat: 1, seats_per_spare: 1 },
    models: Map.of_pairs([
      ("box", Model { kind: :desktop, watts: most, connectors: [:vga] }),
      ("wall", Model { kind: :monitor, watts: most, connectors: [:vga] }),
    ]),
  }

  expect lacks_in(request).map(lack => lack.watts) == [4 * most * most]
}

// Tries each model, and for a desktop, each number of the monitors in stock.
fn every_way(request: Request, waiting: School, left: [Item]) -> List<Shortfall> {
  count = plain.computers_for(request, waiting)
  allowed = left.filter(item => plain.may_have(request, waiting, item))
  var ways = List<Shortfall>()
  for name, model in request.models {
    computers = max(0, count - allowed.count(item => item.model == name))
    with_no_conditions = max(0, count - left.count(item => item.model == name))
    way = Shortfall { model: name, computers, computers_ruled_out: computers - with_no_conditions }
    power = waiting.available_watts - count * model.watts
    if model.kind is :laptop { ways.push(Shortfall { ..way, watts: max(0, -power) }) }
    if model.kind is not :desktop { continue }

    screens = plain.screen_watts(request, model, allowed)
    for kept in 0..=min(count, screens.size) {
      monitors = count - kept
      for_new = power - screens[..kept].sum()
      watts = max(0, monitors * plain.missing_monitor(request, model).watts - for_new)
      watts_per_monitor: Int? = if monitors > 0 { (for_new + watts) / monitors } else { none }
      ways.push(Shortfall { ..way, monitors, watts_per_monitor, watts })
    }
  }

  ways
}

fn power_first(way: Shortfall) -> (Int, Int, Int) {
  (way.watts, way.computers + way.monitors, way.computers)
}

fn machines_first(way: Shortfall) -> (Int, Int, Int) {
  (way.computers + way.monitors, way.watts, way.computers)
}

test "the shortfalls listed need the least extra power, and the fewest machines" (drawn: Rounds) {
  for request in drawn.with_and_without_extras() {
    plan = classrooms.allocate(request)
    for entry in plan.waiting {
      ways = every_way(request, plain.named(request, entry.school), plain.items_in(plan.unshipped))
      expect entry.lacks.all(lack => ways.has(lack))
      expect power_first(entry.lacks[0]) == ways.map(power_first).min()

      // There's a second way just when it saves machines.
      fewest = ways.map(machines_first).min()
      expect entry.lacks.size == if machines_first(entry.lacks[0]) == fewest { 1 } else { 2 }
      expect entry.lacks.last().map(machines_first) == fewest
    }
  }
}

fn is_enough(request: Request, waiting: School, plan: Plan, added: Shortfall) -> Bool {
  var next = Request {
    ..request,
    schools: [School { ..waiting, available_watts: waiting.available_watts + added.watts }],
    inventory: plan.unshipped + [batch(added.computers, added.model)],
  }

  next.donors["open"] = []
  if added.watts_per_monitor is some(watts) {
    // With more connectors than the listed one, it could complete some other model's set.
    desktop = request.models.get(added.model) else panic("a listed model")
    next.models["new"] = Model { ..plain.missing_monitor(request, desktop), watts }
    next.inventory.push(batch(added.monitors, "new"))
  }

  classrooms.allocate(next).waiting.is_empty()
}

fn a_little_less(lack: Shortfall) -> List<Shortfall> {
  [
    Shortfall { ..lack, computers: lack.computers - 1 },
    Shortfall { ..lack, monitors: lack.monitors - 1 },
    Shortfall { ..lack, watts: lack.watts - 1 },
  ].filter(less => less.computers >= 0 and less.monitors >= 0 and less.watts >= 0)
}

test "what a school lacks would get it a classroom, and nothing less would" (drawn: Rounds) {
  for request in drawn.with_and_without_extras() {
    plan = classrooms.allocate(request)
    for entry in plan.waiting {
      waiting = plain.named(request, entry.school)
      expect not entry.lacks.is_empty()
      for lack in entry.lacks {
        expect lack.computers + lack.monitors + lack.watts > 0
        expect is_enough(request, waiting, plan, lack)
        for less in a_little_less(lack) { expect not is_enough(request, waiting, plan, less) }
      }
    }
  }
}
