import ./outcomes { expect_plan, outcome }
import ./request { Policy, School }
import ./samples { batch, gift, request_for, request_for_gifts, school, solar }

expect outcome([], []) == ""
expect outcome([school("a")], []) == "a waits"
expect outcome([school("a")], [batch(3, "slab")]) fails :unknown_model("slab")
expect outcome([school("a", 0), school("a")], [batch(3, "laptop")]) fails :repeated_school("a")

test "the neediest school is served, and the other keeps its credit" {
  equipped = School { ..school("a"), working_computers: 9, waiting_credit: 4 }
  plan = allocate(request_for([equipped, school("b")], [batch(5, "laptop")]))
  expect plan.shipments.map(sent => (sent.school, sent.rank, sent.watts)) == [("b", 1, 135)]
  expect plan.waiting.map(entry => (entry.school, entry.rank, entry.waiting_credit))
    == [("a", 2, 4)]
  expect plan.unshipped.map(left => left.serials) == [["open-laptop-4", "open-laptop-5"]]
}

test "a school that can't be served doesn't hold up the next" {
  expect outcome([school("a", class_size: 6), school("b")], [batch(3, "laptop")])
    == "b: 3 open-laptop; a waits"
}

test "donors can be mixed in a classroom, but models can't" {
  public = School { ..school("a"), tags: ["public"] }
  expect outcome([public], [batch(2, "laptop"), batch(1, "laptop", "civic")])
    == "a: 1 civic-laptop, 2 open-laptop"
  expect outcome([public], [batch(2, "laptop"), batch(2, "netbook")]) == "a waits"
}

test "conditions cover both computers and monitors" {
  expect outcome([school("a")], [batch(3, "laptop", "northern")]) == "a waits"
  expect outcome([school("a")], [batch(3, "tower"), batch(3, "lcd", "northern")]) == "a waits"
}

test "a gift goes only to a school that meets all of its donor's conditions" {
  schools = [
    School { ..school("Ash", 500), region: "North" },
    School { ..school("Birch", 500), region: "North", tags: ["public"] },
    School { ..school("Cedar", 500), tags: ["public"] },
  ]
  var request = request_for_gifts(schools, [gift(5), gift(3, "T440", "U", "Club")])
  request.donors["Bank"] = [:regions(["North", "East"]), :tags(["public"])]
  request.donors["Club"] = [:schools(["Cedar"])]
  expect_plan(request, """
    SHIPMENTS
    #2 Birch: 2 seats and 1 spare, 135 W
      3 x T440 from Bank
        T1, T2, T3

    #3 Cedar: 2 seats and 1 spare, 135 W
      3 x T440 from Club
        U1, U2, U3

    WAITING
    #1 Ash: needs 2 seats and 1 spare, waiting credit 0
      lacks 3 computers (donors' conditions rule out 2 in stock), for a set of T440

    STILL IN STOCK
      2 x T440 from Bank
    """)
}

test "each desktop needs a monitor that fits, even the spare" {
  expect outcome([school("a")], [batch(3, "tower"), batch(2, "lcd")]) == "a waits"
  expect outcome([school("a")], [batch(3, "mini"), batch(3, "lcd")]) == "a waits"
}

test "the power limit counts monitors and spares, to the watt" {
  inventory = [batch(3, "tower"), batch(3, "crt"), batch(2, "led")]
  expect outcome([school("a", 390)], inventory) == "a: 3 open-tower, 2 open-led, 1 open-crt"
  expect outcome([school("a", 389)], inventory) == "a waits"
}

test "a solar site has first call on low-power computers, whatever its rank" {
  expect outcome([school("a"), solar("b")], [batch(3, "netbook")]) == "b: 3 open-netbook; a waits"
  expect outcome([school("a"), solar("b")], [batch(3, "mini"), batch(3, "led"), batch(3, "laptop")])
    == "a: 3 open-laptop; b: 3 open-mini, 3 open-led"
}

test "a solar site waits its turn for other computers" {
  expect outcome([school("a"), solar("b", 500)], [batch(3, "laptop")])
    == "a: 3 open-laptop; b waits"
  expect outcome([solar("a", 500), school("b")], [batch(3, "laptop")])
    == "a: 3 open-laptop; b waits"
}

test "the policy says what counts as low-power" {
  request = request_for([school("a"), solar("b", 500)], [batch(3, "laptop")])
  (limit, served) = each((44, "a"), (45, "b"))
  plan = allocate(Request { ..request, policy: Policy { low_power_watts: limit } })
  expect plan.shipments.map(sent => sent.school) == [served]
}

test "the policy sets the seats, the spares and what a solar site has first call on" {
  var request = request_for_gifts([school("Ash", 500, 3), solar("Birch", 225, 3)], [gift(5)])
  request.policy = Policy { pupils_per_seat: 1, seats_per_spare: 2, low_power_watts: 45 }
  expect_plan(request, """
    SHIPMENTS
    #2 Birch: 3 seats and 2 spares, 225 W
      5 x T440 from Bank
        T1, T2, T3, T4, T5

    WAITING
    #1 Ash: needs 3 seats and 2 spares, waiting credit 0
      lacks 5 computers, for a set of T440

    STILL IN STOCK: none
    """)
}

test "what a solar site can't use yet goes to a grid school only as a last resort" {
  schools = [school("a"), solar("b", class_size: 6)]
  expect outcome(schools, [batch(3, "netbook"), batch(3, "laptop")]) == "a: 3 open-laptop; b waits"
  expect outcome(schools, [batch(3, "netbook")]) == "a: 3 open-netbook; b waits"
}

test "a school takes the gift that only it may have, and leaves the open one" {
  model = each("laptop", "netbook")
  schools = [School { ..school("a"), region: "North" }, school("b")]
  expect outcome(schools, [batch(3, "laptop"), batch(3, model, "northern")])
    == "a: 3 northern-{model}; b: 3 open-laptop"
}

test "a small class leaves the large set for a large class" {
  expect outcome(
    [school("a"), school("b", class_size: 8)],
    [batch(5, "laptop"), batch(3, "netbook")],
  ) == "a: 3 open-netbook; b: 5 open-laptop"
}

test "a strong supply leaves thrifty computers and monitors for a weak one" {
  expect outcome(
    [school("a"), school("b", 150)],
    [batch(3, "laptop"), batch(3, "tower"), batch(3, "crt")],
  ) == "a: 3 open-tower, 3 open-crt; b: 3 open-laptop"
  expect outcome(
    [school("a"), school("b", 390)],
    [batch(6, "tower"), batch(3, "lcd"), batch(3, "crt")],
  ) == "a: 3 open-tower, 3 open-crt; b: 3 open-tower, 3 open-lcd"
}

test "a school takes the monitors that only it may have, even when power is tight" {
  north = School { ..school("a"), region: "North" }
  expect outcome(
    [north, school("b")],
    [batch(6, "tower"), batch(3, "crt"), batch(3, "lcd", "northern")],
  ) == "a: 3 open-tower, 3 northern-lcd; b: 3 open-tower, 3 open-crt"
  expect outcome(
    [School { ..north, available_watts: 390 }, school("b")],
    [batch(6, "tower"), batch(2, "led"), batch(3, "crt"), batch(1, "crt", "northern")],
  ) == "a: 3 open-tower, 2 open-led, 1 northern-crt; b: 3 open-tower, 3 open-crt"
}

test "a school with laptops to itself leaves the monitors that another needs" {
  schools = [School { ..school("a"), region: "North" }, School { ..school("b"), tags: ["public"] }]
  northern = [batch(3, "laptop", "northern"), batch(3, "tower", "northern")]
  expect outcome(schools, northern + [batch(3, "tower", "civic"), batch(3, "lcd")])
    == "a: 3 northern-laptop; b: 3 civic-tower, 3 open-lcd"
}

test "where demand is equal, what draws the most goes first" {
  expect outcome(
    [school("a")],
    [batch(3, "laptop"), batch(3, "tower"), batch(3, "lcd"), batch(3, "led")],
  ) == "a: 3 open-tower, 3 open-lcd"
}

const after_three = Policy { overdue_at: 3 }

// By need alone it would come last.
fn overdue(listed: School) -> School {
  School { ..listed, working_computers: 50, waiting_credit: 3 }
}

test "an overdue school is served before a needier one, and holds up nobody if it can't be" {
  inventory = [batch(3, "laptop")]
  expect outcome([school("a"), overdue(school("b"))], inventory) == "a: 3 open-laptop; b waits"
  expect outcome([school("a"), overdue(school("b"))], inventory, after_three)
    == "b: 3 open-laptop; a waits"
  expect outcome([school("a"), overdue(school("b", 134))], inventory, after_three)
    == "a: 3 open-laptop; b waits"
}

test "a solar site keeps its first call against an overdue school, unless that's a site too" {
  inventory = [batch(3, "netbook")]
  expect outcome([solar("a"), overdue(school("b"))], inventory, after_three)
    == "a: 3 open-netbook; b waits"
  expect outcome([solar("a"), overdue(solar("b"))], inventory, after_three)
    == "b: 3 open-netbook; a waits"
}

test "a site yields for an overdue one, though a needier site then has to wait" {
  first = School { ..solar("a", 500), waiting_credit: 4 }
  schools = [first, overdue(solar("b", class_size: 6)), solar("c", class_size: 2)]
  inventory = [batch(5, "netbook"), batch(3, "laptop")]
  expect outcome(schools, inventory) == "a: 3 open-netbook; c: 2 open-netbook; b waits"
  expect outcome(schools, inventory, after_three) == "a: 3 open-laptop; b: 4 open-netbook; c waits"
}
