import random
import ./outcomes { outcome }
import ./plain
import ./request { Policy, School }
import ./rounds { Rounds }
import ./samples { batch, request_for, school, solar }

expect outcome([], []) == ""
expect outcome([school("a")], []) == "a waits"
expect outcome([school("a")], [batch(3, "slab")]) fails :unknown_model("slab")
expect outcome([school("a", 0), school("a")], [batch(3, "laptop")]) fails :repeated_school("a")

test "the neediest school is served, and the other keeps its credit" {
  equipped = School { ..school("a"), working_computers: 9, waiting_credit: 4 }
  plan = allocate(request_for([equipped, school("b")], [batch(5, "laptop")]))
  expect plan.shipments.map(sent => (sent.school, sent.rank, sent.watts)) == [("b", 1, 135)]
  expect plan.waiting.map(entry => (entry.school, entry.rank, entry.waiting_credit))
    == [("a", 2, 4)]
  expect plan.unshipped.map(left => left.serials) == [["open-laptop-4", "open-laptop-5"]]
}

test "a school that can't be served doesn't hold up the next" {
  expect outcome([school("a", class_size: 6), school("b")], [batch(3, "laptop")])
    == "b: 3 open-laptop; a waits"
}

test "donors can be mixed in a classroom, but models can't" {
  public = School { ..school("a"), tags: ["public"] }
  expect outcome([public], [batch(2, "laptop"), batch(1, "laptop", "civic")])
    == "a: 1 civic-laptop, 2 open-laptop"
  expect outcome([public], [batch(2, "laptop"), batch(2, "netbook")]) == "a waits"
}

test "conditions cover both computers and monitors" {
  expect outcome([school("a")], [batch(3, "laptop", "northern")]) == "a waits"
  expect outcome([school("a")], [batch(3, "tower"), batch(3, "lcd", "northern")]) == "a waits"
}

test "each desktop needs a monitor that fits, even the spare" {
  expect outcome([school("a")], [batch(3, "tower"), batch(2, "lcd")]) == "a waits"
  expect outcome([school("a")], [batch(3, "mini"), batch(3, "lcd")]) == "a waits"
}

test "the power limit counts monitors and spares, to the watt" {
  inventory = [batch(3, "tower"), batch(3, "crt"), batch(2, "led")]
  expect outcome([school("a", 390)], inventory) == "a: 3 open-tower, 2 open-led, 1 open-crt"
  expect outcome([school("a", 389)], inventory) == "a waits"
}

test "a solar site has first call on low-power computers, whatever its rank" {
  expect outcome([school("a"), solar("b")], [batch(3, "netbook")]) == "b: 3 open-netbook; a waits"
  expect outcome([school("a"), solar("b")], [batch(3, "mini"), batch(3, "led"), batch(3, "laptop")])
    == "a: 3 open-laptop; b: 3 open-mini, 3 open-led"
}

test "a solar site waits its turn for other computers" {
  expect outcome([school("a"), solar("b", 500)], [batch(3, "laptop")])
    == "a: 3 open-laptop; b waits"
  expect outcome([solar("a", 500), school("b")], [batch(3, "laptop")])
    == "a: 3 open-laptop; b waits"
}

test "the policy says what counts as low-power" {
  request = request_for([school("a"), solar("b", 500)], [batch(3, "laptop")])
  (limit, served) = each((44, "a"), (45, "b"))
  plan = allocate(Request { ..request, policy: Policy { low_power_watts: limit } })
  expect plan.shipments.map(sent => sent.school) == [served]
}

test "what a solar site can't use yet goes to a grid school only as a last resort" {
  schools = [school("a"), solar("b", class_size: 6)]
  expect outcome(schools, [batch(3, "netbook"), batch(3, "laptop")]) == "a: 3 open-laptop; b waits"
  expect outcome(schools, [batch(3, "netbook")]) == "a: 3 open-netbook; b waits"
}

test "a school takes the gift that only it may have, and leaves the open one" {
  model = each("laptop", "netbook")
  schools = [School { ..school("a"), region: "North" }, school("b")]
  expect outcome(schools, [batch(3, "laptop"), batch(3, model, "northern")])
    == "a: 3 northern-{model}; b: 3 open-laptop"
}

test "a small class leaves the large set for a large class" {
  expect outcome(
    [school("a"), school("b", class_size: 8)],
    [batch(5, "laptop"), batch(3, "netbook")],
  ) == "a: 3 open-netbook; b: 5 open-laptop"
}

test "a strong supply leaves thrifty computers and monitors for a weak one" {
  expect outcome(
    [school("a"), school("b", 150)],
    [batch(3, "laptop"), batch(3, "tower"), batch(3, "crt")],
  ) == "a: 3 open-tower, 3 open-crt; b: 3 open-laptop"
  expect outcome(
    [school("a"), school("b", 390)],
    [batch(6, "tower"), batch(3, "lcd"), batch(3, "crt")],
  ) == "a: 3 open-tower, 3 open-crt; b: 3 open-tower, 3 open-lcd"
}

test "a school takes the monitors that only it may have, even when power is tight" {
  north = School { ..school("a"), region: "North" }
  expect outcome(
    [north, school("b")],
    [batch(6, "tower"), batch(3, "crt"), batch(3, "lcd", "northern")],
  ) == "a: 3 open-tower, 3 northern-lcd; b: 3 open-tower, 3 open-crt"
  expect outcome(
    [School { ..north, available_watts: 390 }, school("b")],
    [batch(6, "tower"), batch(2, "led"), batch(3, "crt"), batch(1, "crt", "northern")],
  ) == "a: 3 open-tower, 2 open-led, 1 northern-crt; b: 3 open-tower, 3 open-crt"
}

test "a school with laptops to itself leaves the monitors that another needs" {
  schools = [School { ..school("a"), region: "North" }, School { ..school("b"), tags: ["public"] }]
  northern = [batch(3, "laptop", "northern"), batch(3, "tower", "northern")]
  expect outcome(schools, northern + [batch(3, "tower", "civic"), batch(3, "lcd")])
    == "a: 3 northern-laptop; b: 3 civic-tower, 3 open-lcd"
}

test "where demand is equal, what draws the most goes first" {
  expect outcome(
    [school("a")],
    [batch(3, "laptop"), batch(3, "tower"), batch(3, "lcd"), batch(3, "led")],
  ) == "a: 3 open-tower, 3 open-lcd"
}

test "a strong solar site takes ordinary computers if that gets a weak one served" {
  inventory = [batch(3, "netbook"), batch(3, "laptop")]
  expect outcome([solar("a", 500), solar("b")], inventory) == "a: 3 open-laptop; b: 3 open-netbook"
  expect outcome([solar("a", 500), solar("b"), school("c")], inventory)
    == "a: 3 open-laptop; b: 3 open-netbook; c waits"
}

test "it keeps its first call if yielding would strand it, or would help no solar site" {
  inventory = [batch(3, "netbook"), batch(3, "laptop")]
  expect outcome([school("a"), solar("b", 500), solar("c")], inventory)
    == "a: 3 open-laptop; b: 3 open-netbook; c waits"
  expect outcome([solar("a", 500), school("b"), solar("c", 0)], inventory)
    == "a: 3 open-netbook; b: 3 open-laptop; c waits"
}

test "one site yields, though another that would be stranded keeps its first call" {
  north = School { ..solar("c", 500), region: "North" }
  expect outcome(
    [school("a", class_size: 6), solar("b", 500), north, solar("d")],
    [batch(4, "laptop"), batch(3, "laptop", "northern"), batch(6, "netbook")],
  ) == "a: 4 open-laptop; b: 3 open-netbook; c: 3 northern-laptop; d: 3 open-netbook"
}

test "the site that's helped may be a strong one, which gets the monitors that are freed" {
  expect outcome(
    [solar("a", 500), solar("b", 500, class_size: 6)],
    [batch(3, "mini"), batch(3, "laptop"), batch(4, "tower"), batch(4, "led")],
  ) == "a: 3 open-laptop; b: 4 open-tower, 4 open-led"
}

test "a site yields for a needier one than the site that then has to wait" {
  expect outcome(
    [solar("a", 500), solar("b", class_size: 6), solar("c", class_size: 2)],
    [batch(5, "netbook"), batch(3, "laptop")],
  ) == "a: 3 open-laptop; b: 4 open-netbook; c waits"
}

test "where one site's yielding is enough, a second doesn't cost another school its classroom" {
  last = each(school("d", class_size: 6), solar("d", 500, 6))
  expect outcome(
    [solar("a", 500), solar("b", 500), solar("c"), last],
    [batch(6, "netbook"), batch(7, "laptop")],
  ) == "a: 3 open-netbook; b: 3 open-laptop; c: 3 open-netbook; d: 4 open-laptop"
}

test "a needless yield in one region doesn't stop a useful one in another" {
  north = [solar("a", 500, 2), solar("b", 500, 8)].map(site => School { ..site, region: "North" })
  south = [solar("c", 500), solar("d")].map(site => School { ..site, tags: ["public"] })
  inventory = [
    batch(2, "netbook", "northern"),
    batch(5, "laptop", "northern"),
    batch(3, "netbook", "civic"),
    batch(3, "laptop", "civic"),
  ]
  expect outcome(north + south, inventory)
    == "a: 2 northern-netbook; b: 5 northern-laptop; c: 3 civic-laptop; d: 3 civic-netbook"
}

test "a site that gets its first call back frees its monitors too" {
  north = School { ..solar("a", 500, 6), region: "North" }
  desktops = [batch(6, "tower"), batch(2, "mini"), batch(4, "lcd"), batch(2, "led")]
  expect outcome(
    [north, solar("b", 500, 6), solar("c", 500, 2)],
    desktops + [batch(4, "netbook", "northern")],
  ) == "a: 4 northern-netbook; b: 4 open-tower, 2 open-led, 2 open-lcd; c: 2 open-tower, 2 open-lcd"
}

// With its first call back, a would choose the minis. Then d and e would gain, but b would lose.
test "it takes just the classroom that it left, if its first call would cost a needier school" {
  north = [solar("a", 500), solar("b", 500, 6), solar("c", 100, 8), school("e", 100, 6)]
  expect outcome(north.map(listed => School { ..listed, region: "North" }) + [solar("d", 500, 2)], [
    batch(4, "mini"),
    batch(3, "laptop"),
    batch(8, "netbook", "northern"),
    batch(4, "led"),
  ])
    == "a: 3 northern-netbook; b: 4 open-mini, 4 open-led; c: 5 northern-netbook; d: 2 open-laptop; "
      + "e waits"
}

const after_three = Policy { overdue_at: 3 }

// By need alone it would come last.
fn overdue(listed: School) -> School {
  School { ..listed, working_computers: 50, waiting_credit: 3 }
}

test "an overdue school is served before a needier one, and holds up nobody if it can't be" {
  inventory = [batch(3, "laptop")]
  expect outcome([school("a"), overdue(school("b"))], inventory) == "a: 3 open-laptop; b waits"
  expect outcome([school("a"), overdue(school("b"))], inventory, after_three)
    == "b: 3 open-laptop; a waits"
  expect outcome([school("a"), overdue(school("b", 134))], inventory, after_three)
    == "a: 3 open-laptop; b waits"
}

test "a solar site keeps its first call against an overdue school, unless that's a site too" {
  inventory = [batch(3, "netbook")]
  expect outcome([solar("a"), overdue(school("b"))], inventory, after_three)
    == "a: 3 open-netbook; b waits"
  expect outcome([solar("a"), overdue(solar("b"))], inventory, after_three)
    == "b: 3 open-netbook; a waits"
}

test "a site yields for an overdue one, though a needier site then has to wait" {
  first = School { ..solar("a", 500), waiting_credit: 4 }
  schools = [first, overdue(solar("b", class_size: 6)), solar("c", class_size: 2)]
  inventory = [batch(5, "netbook"), batch(3, "laptop")]
  expect outcome(schools, inventory) == "a: 3 open-netbook; c: 2 open-netbook; b waits"
  expect outcome(schools, inventory, after_three) == "a: 3 open-laptop; b: 4 open-netbook; c waits"
}

// What would be shipped and left if just these sites gave up their first call.
fn plan_if_yielding(request: Request, sites: [Text]) -> Plan {
  setup = Setup.new(request)
  plan_from(setup, setup.deal(setup.stances(site => sites.has(site.school.name))))
}

// The ranks of the sites that took a classroom that was left in stock, in place of choosing in
// turn.
pub fn ranks_that_went_back(request: Request) -> List<Int> {
  yielding.best_deal(Setup.new(request)).stances
    .filter((_, stance) => stance is :goes_back_for(_))
    .keys()
}

fn is_served(plan: Plan, name: Str) -> Bool { plan.shipments.any(sent => sent.school == name) }

fn gave_up_first_call(request: Request, plan: Plan, name: Str) -> Bool {
  plain.could_call_first(request, plan, name)
    and not plan.shipments.any(sent => sent.school == name and plain.had_first_call(request, sent))
}

// True if the neediest site that only one of the plans serves is served by `plan`.
fn is_better(plan: Plan, other: Plan, sites: [Text]) -> Bool {
  sites.first_where(site => is_served(plan, site) != is_served(other, site)) is some(neediest)
    and is_served(plan, neediest)
}

fn sites_by_rank(request: Request) -> List<Text> {
  request.schools
    .filter(listed => listed.supply is :solar)
    .map(site => "{site.name}")
    .sorted_by(site => plain.rank_of(request, site))
}

// Returns true if some site gave up its first call.
fn check_yielding(request: Request) -> Bool {
  sites = sites_by_rank(request)
  ordinary = plain.items_in(request.inventory).filter(item => not plain.is_low_power(request, item))
  strong = sites.filter(site => plain.can_equip(request, plain.named(request, site), ordinary))

  usual = plan_if_yielding(request, [])
  expect not sites.any(site => gave_up_first_call(request, usual, site))

  plan = allocate(request)
  expect plan.shipments == usual.shipments or is_better(plan, usual, sites)

  yielded = sites.filter(site => gave_up_first_call(request, plan, site))
  expect yielded.all(site => strong.has(site) and is_served(plan, site))
  expect yielded.is_empty()
    or sites.any(site => is_served(plan, site) and not is_served(usual, site))

  // Never yielding would pass all of the above.
  generous = plan_if_yielding(request, strong)
  expect strong.any(site => not is_served(generous, site)) or not is_better(generous, plan, sites)
  not yielded.is_empty()
}

test "a site yields only if it's served anyway, and that gets another served" (drawn: Rounds) {
  for request in drawn.requests() { _ = check_yielding(request) }
}

test "the same holds where sites compete for a few computers, and some do yield" {
  var rng = random.new(1), yields = 0
  for _ in 0..2000 {
    if check_yielding(rounds.contested_request(edit rng)) { yields += 1 }
  }

  expect yields >= 100
}

fn serves_more(plan: Plan, other: Plan) -> Bool {
  plan.shipments.size > other.shipments.size
    and other.shipments.all(sent => is_served(plan, sent.school))
}

// Deals again with each such site's first call back, whoever might then gain, and by way of whom.
fn check_each_yield(request: Request, budget: Int = yielding.work_budget) {
  plan = draw_up(request, budget)
  expect audit.passes(request, plan)

  setup = Setup.new(request)
  deal = yielding.best_deal(setup, budget)
  expect plan_from(setup, deal) == plan

  for sent in plan.shipments.filter(sent => plain.leaves_its_classroom(request, plan, sent)) {
    trial = setup.deal(deal.stances_with(sent.rank, :calls_first))
    expect not serves_more(plan_from(setup, trial), plan)
  }
}

test "no school waits just because a site left its low-power classroom in stock" (drawn: Rounds) {
  for request in drawn.requests() { check_each_yield(request) }
}

test "the same holds where sites compete, and several could yield" {
  var rng = random.new(2)
  for n in 0..2000 {
    check_each_yield(rounds.contested_request(edit rng, 4 + n % 4))
  }
}

test "the same holds where there's just enough for everyone" {
  var rng = random.new(4)
  for _ in 0..3000 { check_each_yield(rounds.tight_request(edit rng)) }
}

// A large round uses up its budget of work. With little or none, small rounds take the same
// shortcuts.
fn check_shortcuts(request: Request, budget: Int) {
  check_each_yield(request, budget)

  plan = draw_up(request, budget)
  usual = plan_if_yielding(request, [])
  expect plan.shipments == usual.shipments or is_better(plan, usual, sites_by_rank(request))

  // Unless it has tried each site, it leaves no such classroom while anyone might yet be served.
  everything = plain.items_in(request.inventory)
  expect budget > 0
    or not plan.shipments.any(sent => plain.leaves_its_classroom(request, plan, sent))
    or not plan.waiting.any(entry => {
      plain.can_equip(request, plain.named(request, entry.school), everything)
    })
}

test "a search that uses up its budget keeps the solar rules" {
  var rng = random.new(6)
  for n in 0..1500 {
    check_shortcuts(rounds.tight_request(edit rng), 8 * (n % 3))
    check_shortcuts(rounds.contested_request(edit rng, 7), 8 * (n % 3))
  }
}

test "whatever the budget, a site yields for a weak one, though others below it are stranded" {
  strong = ["a", "b", "c", "e", "f"].map(name => solar(name, 500))
  request = request_for(strong + [solar("d")], [batch(9, "netbook"), batch(6, "laptop")])
  expect not is_served(plan_if_yielding(request, []), "d")
  expect draw_up(request, each(0, yielding.work_budget)).waiting.map(entry => entry.school) == ["f"]
}

test "whatever the budget, the one low-power classroom goes to the site that's in a school's way" {
  north = School { ..solar("a", 500), region: "North" }
  request = request_for(
    [north, solar("b", 500), solar("c"), school("d", class_size: 6)],
    [batch(6, "netbook"), batch(3, "laptop", "northern"), batch(4, "laptop")],
  )
  expect draw_up(request, each(0, yielding.work_budget)).waiting.is_empty()
}
