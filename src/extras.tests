// Extra spares, first by examples, and then on generated rounds.
import random
import ./classrooms { allocate }
import ./outcomes { expect_plan, outcome }
import ./plain
import ./plan { Item, Waiting }
import ./request { Request, School }
import ./rounds { Rounds }
import ./samples { asking, batch, gift, request_for_gifts, school, solar }

test "a school gets the extras that it asks for, or as many as there are" {
  (asked, sent) = each((0, 3), (1, 4), (3, 6), (1_000_000_000, 6))
  expect outcome([asking(asked, school("a"))], [batch(6, "laptop"), batch(2, "netbook")])
    == "a: {sent} open-laptop"
}

test "extras wait for every classroom, and then go by rank, even ahead of a solar site's" {
  expect outcome([asking(3, school("a")), asking(3, school("b"))], [batch(7, "laptop")])
    == "a: 4 open-laptop; b: 3 open-laptop"
  expect outcome(
    [asking(1, school("a")), asking(1, solar("b", 500))],
    [batch(4, "tower"), batch(4, "mini"), batch(7, "led")],
  ) == "a: 4 open-tower, 4 open-led; b: 3 open-mini, 3 open-led"
}

test "asking for extras doesn't change which model a classroom is made of" {
  expect outcome([asking(2, school("a"))], [batch(3, "laptop"), batch(5, "netbook")])
    == "a: 3 open-laptop"
}

test "extras keep to donors' conditions, and a desktop needs a monitor that fits" {
  remote = [asking(2, school("a"))]
  expect outcome(remote, [batch(4, "laptop"), batch(1, "laptop", "northern")]) == "a: 4 open-laptop"
  expect outcome(remote, [batch(5, "mini"), batch(4, "led"), batch(1, "led", "northern")])
    == "a: 4 open-mini, 4 open-led"
  expect outcome(remote, [batch(5, "mini"), batch(3, "led"), batch(2, "lcd")])
    == "a: 3 open-mini, 3 open-led"
}

test "a school's extras are the gift that only it may have, which leaves the open one" {
  north = asking(1, School { ..school("a"), region: "North" })
  expect outcome(
    [north, asking(1, school("b"))],
    [batch(4, "laptop"), batch(4, "laptop", "northern")],
  ) == "a: 4 northern-laptop; b: 4 open-laptop"
}

test "extras stop at the power limit, to the watt" {
  (watts, sent) = each((179, 3), (180, 4), (224, 4), (225, 5))
  expect outcome([asking(9, school("a", watts))], [batch(9, "laptop")]) == "a: {sent} open-laptop"
}

test "extras have thriftier monitors where that allows more of them" {
  (watts, sent) = each(
    (619, "3 open-tower, 3 open-crt"),
    (620, "4 open-tower, 3 open-crt, 1 open-led"),
    (729, "4 open-tower, 4 open-crt"),
    (730, "5 open-tower, 3 open-crt, 2 open-led"),
    (900, "6 open-tower, 4 open-crt, 2 open-led"),
  )
  inventory = [batch(9, "tower"), batch(9, "crt"), batch(2, "led")]
  expect outcome([asking(9, school("a", watts))], inventory) == "a: {sent}"
}

test "a grid school's extras are never what a solar site on the list may have" {
  north = asking(9, School { ..school("a"), region: "North" })
  inventory = [batch(7, "netbook"), batch(4, "netbook", "northern")]
  expect outcome([north, solar("b")], inventory) == "a: 4 northern-netbook; b: 3 open-netbook"
  expect outcome([north, solar("b", 0)], inventory) == "a: 4 northern-netbook; b waits"
  expect outcome([north], inventory) == "a: 4 northern-netbook, 7 open-netbook"
}

test "extras count in a shipment's figures, and are packed with the rest" {
  expect_plan(request_for_gifts([asking(2, school("Far Ridge", class_size: 8))], [gift(8)]), """
    SHIPMENTS
    #1 Far Ridge: 4 seats and 3 spares, 315 W
      7 x T440 from Bank
        T1, T2, T3, T4, T5, T6
        T7

    WAITING: none

    STILL IN STOCK
      1 x T440 from Bank
    """)
}

test "extras leave after every classroom, and by rank" {
  expect_plan(
    request_for_gifts(
      [asking(2, school("Hilltop", working_computers: 5)), asking(5, school("Far Ridge"))],
      [gift(8)],
    ),
    """
      SHIPMENTS
      #1 Far Ridge: 2 seats and 3 spares, 225 W
        5 x T440 from Bank
          T1, T2, T3, T7, T8

      #2 Hilltop: 2 seats and 1 spare, 135 W
        3 x T440 from Bank
          T4, T5, T6

      WAITING: none

      STILL IN STOCK: none
      """,
  )
}

test "a waiting school needs no extras, and lacks what others' extras took" {
  waiting = School {
    ..asking(4, school("Market Road", class_size: 8, working_computers: 5)),
    waiting_credit: 1,
  }

  expect_plan(request_for_gifts([asking(1, school("Far Ridge")), waiting], [gift(6)]), """
    SHIPMENTS
    #1 Far Ridge: 2 seats and 2 spares, 180 W
      4 x T440 from Bank
        T1, T2, T3, T4

    WAITING
    #2 Market Road: needs 4 seats and 1 spare, waiting credit 1
      lacks 3 computers, for a set of T440

    STILL IN STOCK
      2 x T440 from Bank
    """)
}

test "saved computers are extras only for a solar site" {
  site = School { ..asking(1, school("Lakeside", working_computers: 5)), supply: :solar }
  expect_plan(
    request_for_gifts([asking(2, school("Hilltop")), site], [gift(9, "Chromebook", "C")]),
    """
      SHIPMENTS
      #1 Hilltop: 2 seats and 1 spare, 45 W
        3 x Chromebook from Bank
          C4, C5, C6

      #2 Lakeside: 2 seats and 2 spares, 60 W
        4 x Chromebook from Bank
          C1, C2, C3, C7

      WAITING: none

      STILL IN STOCK
        2 x Chromebook from Bank
      """,
  )
}

test "extras may be from another donor, but not of another model" {
  inventory = [gift(3), gift(1, "T440", "U", "Firm"), gift(2, "E5450", "E")]
  expect_plan(request_for_gifts([asking(3, school("Far Ridge"))], inventory), """
    SHIPMENTS
    #1 Far Ridge: 2 seats and 2 spares, 180 W
      3 x T440 from Bank
        T1, T2, T3
      1 x T440 from Firm
        U1

    WAITING: none

    STILL IN STOCK
      2 x E5450 from Bank
    """)
}

test "extras stop at the school's power, and at a donor's conditions" {
  schools = [asking(3, school("Far Ridge", 224)), asking(3, school("Hilltop"))]
  var request = request_for_gifts(schools, [gift(8, donor: "Firm"), gift(2, prefix: "U")])
  request.donors["Bank"] = [:regions(["North"])]
  expect_plan(request, """
    SHIPMENTS
    #1 Far Ridge: 2 seats and 2 spares, 180 W
      4 x T440 from Firm
        T1, T2, T3, T7

    #2 Hilltop: 2 seats and 2 spares, 180 W
      4 x T440 from Firm
        T4, T5, T6, T8

    WAITING: none

    STILL IN STOCK
      2 x T440 from Bank
    """)
}

fn without_lacks(waiting: [Waiting]) -> List<Waiting> {
  waiting.map(entry => Waiting { ..entry, lacks: [] })
}

// Takes the item out of the stock, where it has to be the first of its model and donor.
fn take_out(edit left: List<Item>, item: Item) {
  lot = left.filter(other => other.model == item.model and other.donor == item.donor)
  expect lot.map(other => other.serial).min() == item.serial
  left.retain(other => other != item)
}

// Compares the round with the same one without extras, and each school's with plain.tests.
// Returns how many schools got some extras, but fewer than they asked for.
fn check_extras(request: Request) -> Int {
  plan = allocate(request)
  schools = request.schools.map(listed => School { ..listed, extra_spares: none })
  bare = allocate(Request { ..request, schools })
  expect plan.shipments.map(sent => sent.school) == bare.shipments.map(sent => sent.school)
  expect without_lacks(plan.waiting) == without_lacks(bare.waiting)

  var left = plain.items_in(bare.unshipped), cut_short = 0
  for at, classroom in bare.shipments {
    sent = plan.shipments[at]
    expect sent.computers[..classroom.computers.size] == classroom.computers
    expect sent.monitors[..classroom.monitors.size] == classroom.monitors

    computers = sent.computers[classroom.computers.size..]
    expect computers.size == plain.most_extras(request, classroom, left)
    expect sent.seats == classroom.seats and sent.spares == classroom.spares + computers.size

    served = plain.named(request, sent.school)
    expect served.supply is :solar or not computers.any(item => plain.is_saved(request, item))
    for item in computers + sent.monitors[classroom.monitors.size..] { take_out(edit left, item) }
    if 0 < computers.size < (served.extra_spares else 0) { cut_short += 1 }
  }

  expect plain.items_in(plan.unshipped) == left
  cut_short
}

test "extras change no classroom, and each school in turn gets as many as it can" (drawn: Rounds) {
  for request in drawn.with_and_without_extras() { _ = check_extras(request) }
}

test "where stock or power often runs out, extras change no classroom, and are as many as can be" {
  var rng = random.new(5), cut_short = 0
  for _ in 0..1500 {
    for request in [rounds.varied_request(edit rng), rounds.contested_request(edit rng, 7)] {
      cut_short += check_extras(rounds.with_extras(edit rng, request))
    }
  }

  expect cut_short >= 500
}
