import random
import ./audit
import ./classrooms { allocate, draw_up, plan_from }
import ./outcomes { expect_plan, outcome }
import ./plain
import ./plan { Plan }
import ./request { Amount, Batch, Positive, Request, School }
import ./rounds { Rounds }
import ./samples { batch, gift, request_for, request_for_gifts, school, solar }

test "a strong solar site takes ordinary computers if that gets a weak one served" {
  inventory = [batch(3, "netbook"), batch(3, "laptop")]
  expect outcome([solar("a", 500), solar("b")], inventory) == "a: 3 open-laptop; b: 3 open-netbook"
  expect outcome([solar("a", 500), solar("b"), school("c")], inventory)
    == "a: 3 open-laptop; b: 3 open-netbook; c waits"
}

test "a site keeps its first call if yielding would strand it, or would help no solar site" {
  inventory = [batch(3, "netbook"), batch(3, "laptop")]
  expect outcome([school("a"), solar("b", 500), solar("c")], inventory)
    == "a: 3 open-laptop; b: 3 open-netbook; c waits"
  expect outcome([solar("a", 500), school("b"), solar("c", 0)], inventory)
    == "a: 3 open-netbook; b: 3 open-laptop; c waits"
}

test "one site yields, though another that would be stranded keeps its first call" {
  north = School { ..solar("c", 500), region: "North" }
  expect outcome(
    [school("a", class_size: 6), solar("b", 500), north, solar("d")],
    [batch(4, "laptop"), batch(3, "laptop", "northern"), batch(6, "netbook")],
  ) == "a: 4 open-laptop; b: 3 open-netbook; c: 3 northern-laptop; d: 3 open-netbook"
}

test "a site may yield for a strong one, which gets the monitors that are freed" {
  expect outcome(
    [solar("a", 500), solar("b", 500, class_size: 6)],
    [batch(3, "mini"), batch(3, "laptop"), batch(4, "tower"), batch(4, "led")],
  ) == "a: 3 open-laptop; b: 4 open-tower, 4 open-led"
}

test "a site yields for one of higher rank than the site that then has to wait" {
  expect outcome(
    [solar("a", 500), solar("b", class_size: 6), solar("c", class_size: 2)],
    [batch(5, "netbook"), batch(3, "laptop")],
  ) == "a: 3 open-laptop; b: 4 open-netbook; c waits"
}

test "where one site's yielding is enough, a second doesn't cost another school its classroom" {
  last = each(school("d", class_size: 6), solar("d", 500, 6))
  expect outcome(
    [solar("a", 500), solar("b", 500), solar("c"), last],
    [batch(6, "netbook"), batch(7, "laptop")],
  ) == "a: 3 open-netbook; b: 3 open-laptop; c: 3 open-netbook; d: 4 open-laptop"
}

test "a needless yield in one region doesn't stop a useful one in another" {
  north = [solar("a", 500, 2), solar("b", 500, 8)].map(site => School { ..site, region: "North" })
  south = [solar("c", 500), solar("d")].map(site => School { ..site, tags: ["public"] })
  inventory = [
    batch(2, "netbook", "northern"),
    batch(5, "laptop", "northern"),
    batch(3, "netbook", "civic"),
    batch(3, "laptop", "civic"),
  ]
  expect outcome(north + south, inventory)
    == "a: 2 northern-netbook; b: 5 northern-laptop; c: 3 civic-laptop; d: 3 civic-netbook"
}

test "a site that gets its first call back frees its monitors too" {
  north = School { ..solar("a", 500, 6), region: "North" }
  desktops = [batch(6, "tower"), batch(2, "mini"), batch(4, "lcd"), batch(2, "led")]
  expect outcome(
    [north, solar("b", 500, 6), solar("c", 500, 2)],
    desktops + [batch(4, "netbook", "northern")],
  ) == "a: 4 northern-netbook; b: 4 open-tower, 2 open-led, 2 open-lcd; c: 2 open-tower, 2 open-lcd"
}

// With its first call back, a would choose the minis. Then d and e would gain, but b would lose.
test "a site takes just the classroom that it left, if its first call would cost a school its own" {
  north = [solar("a", 500), solar("b", 500, 6), solar("c", 100, 8), school("e", 100, 6)]
  expect outcome(north.map(listed => School { ..listed, region: "North" }) + [solar("d", 500, 2)], [
    batch(4, "mini"),
    batch(3, "laptop"),
    batch(8, "netbook", "northern"),
    batch(4, "led"),
  ])
    == "a: 3 northern-netbook; b: 4 open-mini, 4 open-led; c: 5 northern-netbook; d: 2 open-laptop; "
      + "e waits"
}

// Each is a solar site, but for Dale, and they're in order of rank.
fn four_schools(class_sizes: [Positive], watts: Amount) -> List<School> {
  names = ["Ash", "Birch", "Cedar", "Dale"]
  List.filled_by(4, at => School {
    ..school(names[at], watts, class_sizes[at], working_computers: 1),
    pupils: 400 - 100 * at,
    supply: if at < 3 { :solar } else { :grid },
  })
}

test "a site takes its low-power classroom if that lets the others move up and serves them all" {
  inventory = [gift(7, "Netbook", "N"), gift(3), gift(4, "X230", "X")]
  expect_plan(request_for_gifts(four_schools([2, 4, 8, 6], 500), inventory), """
    SHIPMENTS
    #1 Ash: 1 seat and 1 spare, 30 W
      2 x Netbook from Bank
        N1, N2

    #2 Birch: 2 seats and 1 spare, 135 W
      3 x T440 from Bank
        T1, T2, T3

    #3 Cedar: 4 seats and 1 spare, 75 W
      5 x Netbook from Bank
        N3, N4, N5, N6, N7

    #4 Dale: 3 seats and 1 spare, 140 W
      4 x X230 from Bank
        X1, X2, X3, X4

    WAITING: none

    STILL IN STOCK: none
    """)
}

test "at real class sizes, a site takes its low-power classroom if that serves all the others" {
  inventory = [("Netbook", "N", 39), ("T440", "T", 17), ("X230", "X", 22)].map(
    ((model, prefix, count)) => Batch {
      donor: "Bank",
      model,
      serials: List.filled_by(count, at => "{prefix}{(at + 1).zero_pad(2)}"),
    }
  )
  expect_plan(request_for_gifts(four_schools([20, 30, 50, 40], 2000), inventory), """
    SHIPMENTS
    #1 Ash: 10 seats and 1 spare, 165 W
      11 x Netbook from Bank
        N01, N02, N03, N04, N05, N06
        N07, N08, N09, N10, N11

    #2 Birch: 15 seats and 2 spares, 765 W
      17 x T440 from Bank
        T01, T02, T03, T04, T05, T06
        T07, T08, T09, T10, T11, T12
        T13, T14, T15, T16, T17

    #3 Cedar: 25 seats and 3 spares, 420 W
      28 x Netbook from Bank
        N12, N13, N14, N15, N16, N17
        N18, N19, N20, N21, N22, N23
        N24, N25, N26, N27, N28, N29
        N30, N31, N32, N33, N34, N35
        N36, N37, N38, N39

    #4 Dale: 20 seats and 2 spares, 770 W
      22 x X230 from Bank
        X01, X02, X03, X04, X05, X06
        X07, X08, X09, X10, X11, X12
        X13, X14, X15, X16, X17, X18
        X19, X20, X21, X22

    WAITING: none

    STILL IN STOCK: none
    """)
}

test "a site takes its unused classroom for a waiting site, and leaves the desktops to another" {
  north = [solar("Ash", 500), solar("Birch", 500, 6), solar("Cedar", 100, 8), school("Elm", 100, 6)]
  schools = north.map(listed => School { ..listed, region: "North" }) + [solar("Dale", 500, 2)]
  gifts = [gift(4, "NUC", "D"), gift(3), gift(8, "Netbook", "N", "Club"), gift(4, "V22", "V")]
  var request = request_for_gifts(schools, gifts)
  request.donors["Club"] = [:regions(["North"])]
  expect_plan(request, """
    SHIPMENTS
    #1 Ash: 2 seats and 1 spare, 45 W
      3 x Netbook from Club
        N6, N7, N8

    #2 Birch: 3 seats and 1 spare, 120 W
      4 x NUC from Bank
        D1, D2, D3, D4
      4 x V22 from Bank
        V1, V2, V3, V4

    #3 Cedar: 4 seats and 1 spare, 75 W
      5 x Netbook from Club
        N1, N2, N3, N4, N5

    #4 Dale: 1 seat and 1 spare, 90 W
      2 x T440 from Bank
        T1, T2

    WAITING
    #5 Elm: needs 3 seats and 1 spare, waiting credit 0
      lacks 4 computers, for a set of Netbook
      or else 3 computers and 80 W of power, for a set of T440

    STILL IN STOCK
      1 x T440 from Bank
    """)
}

// If Ash took the Chromebooks and Birch the Streams, Elm could have the T440s.
test "sites are tried one at a time, so a school waits where two would both have to go back" {
  schools = [
    solar("Ash", 100, 2),
    solar("Birch", 100, 2),
    solar("Cedar", 500, 10),
    solar("Dale", 100, 10),
    school("Elm", 200, 6),
  ]
  low_power = [gift(6, "Netbook", "N"), gift(2, "Chromebook", "C"), gift(2, "Stream", "S")]
  request = request_for_gifts(schools, low_power + [gift(4), gift(6, "E5450", "E")])
  expect_plan(request, """
    SHIPMENTS
    #1 Ash: 1 seat and 1 spare, 90 W
      2 x T440 from Bank
        T1, T2

    #2 Birch: 1 seat and 1 spare, 90 W
      2 x T440 from Bank
        T3, T4

    #3 Cedar: 5 seats and 1 spare, 390 W
      6 x E5450 from Bank
        E1, E2, E3, E4, E5, E6

    #4 Dale: 5 seats and 1 spare, 90 W
      6 x Netbook from Bank
        N1, N2, N3, N4, N5, N6

    WAITING
    #5 Elm: needs 3 seats and 1 spare, waiting credit 0
      lacks 2 computers, for a set of Chromebook

    STILL IN STOCK
      2 x Chromebook from Bank
      2 x Stream from Bank
    """)
}

// What would be shipped and left if just these sites gave up their first call.
fn plan_if_yielding(request: Request, sites: [Text]) -> Plan {
  setup = Setup.new(request)
  plan_from(setup, setup.deal(setup.stances(site => sites.has(site.school.name))))
}

fn is_served(plan: Plan, name: Str) -> Bool { plan.shipments.any(sent => sent.school == name) }

fn gave_up_first_call(request: Request, plan: Plan, name: Str) -> Bool {
  plain.could_call_first(request, plan, name)
    and not plan.shipments.any(sent => sent.school == name and plain.had_first_call(request, sent))
}

// True if the highest-ranked site that only one of the plans serves is served by `plan`.
fn is_better(plan: Plan, other: Plan, sites: [Text]) -> Bool {
  sites.first_where(site => is_served(plan, site) != is_served(other, site)) is some(first)
    and is_served(plan, first)
}

fn sites_by_rank(request: Request) -> List<Text> {
  request.schools
    .filter(listed => listed.supply is :solar)
    .map(site => "{site.name}")
    .sorted_by(site => plain.rank_of(request, site))
}

// Returns true if some site gave up its first call.
fn check_yielding(request: Request) -> Bool {
  sites = sites_by_rank(request)
  ordinary = plain.items_in(request.inventory).filter(item => not plain.is_low_power(request, item))
  strong = sites.filter(site => plain.can_equip(request, plain.named(request, site), ordinary))

  usual = plan_if_yielding(request, [])
  expect not sites.any(site => gave_up_first_call(request, usual, site))

  plan = allocate(request)
  expect plan.shipments == usual.shipments or is_better(plan, usual, sites)

  yielded = sites.filter(site => gave_up_first_call(request, plan, site))
  expect yielded.all(site => strong.has(site) and is_served(plan, site))
  expect yielded.is_empty()
    or sites.any(site => is_served(plan, site) and not is_served(usual, site))

  // Never yielding would pass all of the above.
  generous = plan_if_yielding(request, strong)
  expect strong.any(site => not is_served(generous, site)) or not is_better(generous, plan, sites)
  not yielded.is_empty()
}

test "a site yields only if it's served anyway, and that gets another served" (drawn: Rounds) {
  for request in drawn.requests() { _ = check_yielding(request) }
}

test "where sites compete for a few computers, some yield, but only to get another served" {
  var rng = random.new(1), yields = 0
  for _ in 0..2000 {
    if check_yielding(rounds.contested_request(edit rng)) { yields += 1 }
  }

  expect yields >= 100
}

fn serves_more(plan: Plan, other: Plan) -> Bool {
  plan.shipments.size > other.shipments.size
    and other.shipments.all(sent => is_served(plan, sent.school))
}

// Deals again with each such site's first call back, whoever might then gain, and by way of whom.
fn check_each_yield(request: Request, budget: Int = work_budget) {
  plan = draw_up(request, budget)
  expect audit.passes(request, plan)

  setup = Setup.new(request)
  deal = best_deal(setup, budget)
  expect plan_from(setup, deal) == plan

  for sent in plan.shipments.filter(sent => plain.leaves_its_classroom(request, plan, sent)) {
    trial = setup.deal(deal.stances_with(sent.rank, :calls_first))
    expect not serves_more(plan_from(setup, trial), plan)
  }
}

test "no school waits just because a site left its low-power classroom in stock" (drawn: Rounds) {
  for request in drawn.requests() { check_each_yield(request) }
}

test "where several sites could yield, no site's unused classroom keeps a school waiting" {
  var rng = random.new(2)
  for n in 0..2000 {
    check_each_yield(rounds.contested_request(edit rng, 4 + n % 4))
  }
}

test "where there's just enough for everyone, no site's unused classroom keeps a school waiting" {
  var rng = random.new(4)
  for _ in 0..3000 { check_each_yield(rounds.tight_request(edit rng)) }
}

fn check_unused_classrooms(request: Request) {
  plan = allocate(request)
  for sent in plan.shipments.filter(sent => plain.leaves_its_classroom(request, plan, sent)) {
    freed = plain.undoing(plan, other => other == sent)
    expect not plan.waiting.any(
      entry => plain.can_equip(request, plain.named(request, entry.school), freed)
    )
  }
}

test "no site leaves its low-power classroom in stock, and takes one that a waiting school could use" {
  var rng = random.new(5)
  for _ in 0..3000 { check_unused_classrooms(rounds.tight_request(edit rng)) }
  for _ in 0..2000 {
    check_unused_classrooms(rounds.contested_request(edit rng, 7))
  }
}

// A large round uses up its budget of work. With little or none, small rounds take the same
// shortcuts.
fn check_shortcuts(request: Request, budget: Int) {
  check_each_yield(request, budget)

  plan = draw_up(request, budget)
  usual = plan_if_yielding(request, [])
  expect plan.shipments == usual.shipments or is_better(plan, usual, sites_by_rank(request))

  // Unless it has tried each site, it leaves no such classroom while anyone might yet be served.
  everything = plain.items_in(request.inventory)
  expect budget > 0
    or not plan.shipments.any(sent => plain.leaves_its_classroom(request, plan, sent))
    or not plan.waiting.any(entry => {
      plain.can_equip(request, plain.named(request, entry.school), everything)
    })
}

test "a search that uses up its budget keeps the solar rules" {
  var rng = random.new(6)
  for n in 0..1500 {
    check_shortcuts(rounds.tight_request(edit rng), 8 * (n % 3))
    check_shortcuts(rounds.contested_request(edit rng, 7), 8 * (n % 3))
  }
}

test "whatever the budget, a site yields for a weak one, though others below it are stranded" {
  strong = ["a", "b", "c", "e", "f"].map(name => solar(name, 500))
  request = request_for(strong + [solar("d")], [batch(9, "netbook"), batch(6, "laptop")])
  expect not is_served(plan_if_yielding(request, []), "d")
  expect draw_up(request, each(0, work_budget)).waiting.map(entry => entry.school) == ["f"]
}

test "whatever the budget, the one low-power classroom goes to the site that's in a school's way" {
  north = School { ..solar("a", 500), region: "North" }
  request = request_for(
    [north, solar("b", 500), solar("c"), school("d", class_size: 6)],
    [batch(6, "netbook"), batch(3, "laptop", "northern"), batch(4, "laptop")],
  )
  expect draw_up(request, each(0, work_budget)).waiting.is_empty()
}
