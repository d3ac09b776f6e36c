// The library's entry point: shares donated computers among schools as whole classrooms.

pub module

import ./audit
import ./carry
import ./offers { Offer }
import ./plan { Plan, Shipment, Waiting }
import ./promises
import ./ranking
import ./request { Mistake, Request }
import ./runs
import ./shortfalls
import ./stock { Applicant, Shelf, Stock, units_in }

// Gives each school at most one classroom, starting with the overdue and then the neediest. Extra
// spares then come from what's left.
pub fn allocate(request: Request) -> Plan fails Mistake {
  claim succeeds == promises.is_valid(request)
  claim if succeeds { promises.are_kept(request, result) }

  request.validate()
  plan = draw_up(request)
  if not audit.passes(request, plan) { panic("the plan breaks a promise, so none of it is safe") }
  plan
}

// Returns the request for the following round, supposing that this one's plan is shipped in full.
pub fn next_request(request: Request) -> Request fails Mistake {
  claim succeeds == promises.is_valid(request)
  claim if succeeds { runs.follows(request, allocate(request), result) }

  plan = allocate(request)
  proof promises.each_school_is_listed_once(request, plan)
  carry.over(request, plan)
}

// The search for who should yield changes one site at a time, and each change takes a whole deal.
// Its patience is how many such deals it makes before it changes many sites at once, which is this
// over the number of schools.
const turns_of_patience = 50_000

fn draw_up(request: Request, turns: Int = turns_of_patience) -> Plan {
  ranked = ranking.rank(request.policy, request.schools)
  applicants = List.filled_by(ranked.size, at => Applicant.new(request, ranked[at], at + 1))
  var stock = Stock.new(request)
  stock.save_for_solar(applicants)
  stock.arrange_by(offers.count_demand(stock, applicants))

  var round = best_round(stock, applicants, turns)
  var shipments = round.shipments.sorted_by(shipment => shipment.rank)
  for edit shipment in shipments {
    add_extras(edit round.stock, applicants[shipment.rank - 1], edit shipment)
  }

  Plan {
    shipments,
    waiting: round.unserved.map(applicant => keep_waiting(round.stock, applicant)),
    unshipped: round.stock.remaining(),
  }
}

// The solar sites that give up their first call, by rank. Some have gone back for a low-power
// classroom that was left in stock, which they get if the first calls still leave it.
type Yields = Map<Int, Offer?>

// One attempt at sharing out the stock.
data Round { yields: Yields, stock: Stock, shipments: List<Shipment>, unserved: List<Applicant> }

// A solar site with power to spare can take the only computers that a weaker site could run. So if
// a site is left waiting, this also tries sending ordinary computers to the sites that can run
// them, and keeps whichever round serves the highest-ranked site that the other doesn't.
fn best_round(stock: Stock, applicants: [Applicant], turns: Int = turns_of_patience) -> Round {
  sites = applicants.filter(applicant => applicant.school.supply is :solar)
  usual = deal(stock, applicants, Map())
  if usual.serves(sites).all(is_served => is_served) { return usual }

  strong = sites.filter(
    site => offers.best_offer(stock, site, shelf => not shelf.is_low_power) is not none
  )
  if strong.is_empty() { return usual }

  patience = turns / applicants.size
  yields: Yields = Map.of(strong, site => (site.rank, none))
  var other = deal_stranding_none(stock, applicants, yields, patience)
  other.undo_needless_yields(stock, applicants, patience)
  if other.serves(sites) > usual.serves(sites) { other } else { usual }
}

// A site gives up its first call only if it's served without it.
fn deal_stranding_none(
  stock: Stock,
  applicants: [Applicant],
  take yields: Yields,
  patience: Int,
) -> Round {
  var deals = 0
  loop {
    round = deal(stock, applicants, yields)
    waiting = round.waiting_ranks()
    if not yields.any((rank, _) => waiting.has(rank)) { return round }
    yields.retain((rank, _) => not waiting.has(rank))

    // A stranded site's first call can strand a site that had low-power computers without one, and
    // so on up the list. Giving all of those theirs back goes straight to the end of that.
    deals += 1
    if deals > patience {
      yields.retain((rank, _) => not round.sends_low_power_to(rank))
    }
  }
}

// A site that was sent ordinary computers, though it could have had low-power ones from the stock.
data Unused {
  rank: Int,
  classrooms: List<Offer>,  // One of each such model, from the best down.
  is_in_the_way: Bool,      // What it was sent would make up a classroom for a waiting school.
}

// Goes on until no school waits because a site left a low-power classroom in stock. Each change
// leaves other machines unused, so the sites are looked at afresh each time.
fn Round.undo_needless_yields(edit self, stock: Stock, applicants: [Applicant], patience: Int) {
  var trials_left = patience, sweeps = 0
  while @has_waiting_school_for(stock) {
    var unused = @yields.keys().filter_map(rank => @unused_by(applicants[rank - 1]))
    unused.sort_by(site => (not site.is_in_the_way, site.rank))
    trials = unused.sum(site => 1 + site.classrooms.size)
    if trials > trials_left {
      // Once all those classrooms are taken, there's nothing left to try.
      sweeps += 1
      @send_all_back(applicants, unused, looks_ahead: sweeps > patience)
    } else {
      trials_left -= trials
      if @try_each(stock, applicants, unused) { continue }
      site = unused.first_where(listed => listed.is_in_the_way) else return
      @yields[site.rank] = some(site.classrooms[0])
    }

    self = deal_stranding_none(stock, applicants, @yields, patience)
  }
}

// Has each of the sites in turn go back for a low-power classroom, while the stock lasts. This sets
// the yields for the next deal, and uses up this round's stock in working them out.
fn Round.send_all_back(edit self, applicants: [Applicant], unused: [Unused], looks_ahead: Bool) {
  // Those that have one keep it. They'd only swap it for what's freed, and leave it unused in turn.
  for rank in @yields.keys() {
    if not @sends_low_power_to(rank) { continue }
    sent = @shipment_for(rank)
    @yields[rank] = some(Offer {
      computers: @stock.picks_for(sent.computers),
      monitors: @stock.picks_for(sent.monitors),
      watts: sent.watts,
    })
  }

  // What a site frees can spare a grid school its last resort, which leaves that for the next site,
  // and so on. Looking ahead saves a deal for each. It only guesses what the school will choose,
  // and a wrong guess can cost it its classroom, so it's kept for searches that drag on.
  var on_last_resort = List<Int>()
  for sent in reverse @shipments {
    is_grid = applicants[sent.rank - 1].school.supply is :grid
    if is_grid and @stock.is_low_power(sent.computers[0].model) { on_last_resort.push(sent.rank) }
  }

  for site in unused {
    offer = @exchange(applicants[site.rank - 1], shelf => shelf.is_low_power) else continue
    @yields[site.rank] = some(offer)
    while looks_ahead and on_last_resort.pop() is some(rank) {
      if @exchange(applicants[rank - 1], shelf => not shelf.is_low_power) is not none { break }
    }
  }
}

// Puts the school's machines back in stock, if it can then take out a considered classroom.
fn Round.exchange(edit self, applicant: Applicant, considers: fn(Shelf) -> Bool) -> Offer? {
  sent = @shipment_for(applicant.rank)
  borrowed = @stock.take_back(sent.computers + sent.monitors)
  found = offers.best_offer(@stock, applicant, considers)
  _ = @stock.hand_out(
    if found is some(offer) { offer.computers + offer.monitors } else { borrowed }
  )
  found
}

// It leaves the round as it was.
fn Round.unused_by(edit self, site: Applicant) -> Unused? {
  if @sends_low_power_to(site.rank) { return none }

  sent = @shipment_for(site.rank)
  borrowed = @stock.take_back(sent.computers + sent.monitors)
  classrooms = offers.ranked_offers(@stock, site, shelf => shelf.is_low_power)
  is_in_the_way = not classrooms.is_empty() and @has_waiting_school_for(@stock)
  _ = @stock.hand_out(borrowed)
  if classrooms.is_empty() { none } else { Unused { rank: site.rank, classrooms, is_in_the_way } }
}

// Deals again with each site's first call back. That may have it choose what another school needs,
// so it's also tried with each of the classrooms that it left. Keeps the first deal that serves a
// waiting school and costs no school its classroom, and returns false if there's none.
fn Round.try_each(edit self, stock: Stock, applicants: [Applicant], unused: [Unused]) -> Bool {
  for site in unused {
    yields = @yields.filter((rank, _) => rank != site.rank)
    if @keep_if_better(deal(stock, applicants, yields)) { return true }
  }

  for site in unused {
    var yields = copy @yields
    for classroom in site.classrooms {
      yields[site.rank] = some(classroom)
      if @keep_if_better(deal(stock, applicants, yields)) { return true }
    }
  }

  false
}

fn Round.keep_if_better(edit self, take trial: Round) -> Bool {
  is_better =
    trial.unserved.size < @unserved.size and @waiting_ranks().has_all(trial.waiting_ranks())
  if is_better { self = trial }
  is_better
}

fn Round.shipment_for(self, rank: Int) -> read Shipment {
  @shipments.first_where(shipment => shipment.rank == rank)
    else panic("a site yields only if it's served")
}

fn Round.sends_low_power_to(self, rank: Int) -> Bool {
  @stock.is_low_power(@shipment_for(rank).computers[0].model)
}

fn Round.has_waiting_school_for(self, stock: Stock) -> Bool {
  @unserved.any(applicant => offers.best_offer(stock, applicant, _ => true) is not none)
}

fn Round.waiting_ranks(self) -> Set<Int> { Set.of(@unserved.map(applicant => applicant.rank)) }

// Solar sites have first call on low-power computers, unless they yield. Next come the sites that
// have gone back for a classroom. Everything else goes by rank alone.
fn deal(stock: Stock, applicants: [Applicant], yields: Yields) -> Round {
  var round = Round { yields, stock, shipments: [], unserved: copy applicants }
  round.serve((left, applicant) => {
    if applicant.school.supply is :grid or yields.has(applicant.rank) { return none }
    offers.best_offer(left, applicant, shelf => shelf.is_low_power)
  })

  round.serve((left, applicant) => {
    some(some(offer)) = yields.get(applicant.rank) else return none
    if left.holds(offer.computers + offer.monitors) { offer } else { none }
  })

  round.serve((left, applicant) => offers.best_offer(left, applicant, _ => true))
  round
}

// Gives each unserved applicant in turn the classroom that's found for it in what's left, if any.
fn Round.serve(edit self, find: fn(Stock, Applicant) -> Offer?) {
  in_line = replace(edit @unserved, [])
  for applicant in take in_line {
    if find(@stock, applicant) is some(offer) {
      @shipments.push(ship(edit @stock, applicant, offer))
    } else {
      @unserved.push(applicant)
    }
  }
}

fn Round.serves(self, applicants: [Applicant]) -> List<Bool> {
  served = Set.of(@shipments.map(shipment => shipment.rank))
  applicants.map(applicant => served.has(applicant.rank))
}

fn ship(edit stock: Stock, applicant: Applicant, offer: Offer) -> Shipment {
  Shipment {
    school: applicant.school.name,
    rank: applicant.rank,
    is_overdue: applicant.is_overdue,
    seats: applicant.needs.seats,
    spares: applicant.needs.spares,
    watts: offer.watts,
    computers: stock.hand_out(offer.computers),
    monitors: stock.hand_out(offer.monitors),
  }
}

// This has to wait until every classroom is settled, so that extras can't cost a school its own.
fn add_extras(edit stock: Stock, applicant: Applicant, edit shipment: Shipment) {
  shelf = stock.shelves.first_where(listed => listed.name == shipment.computers[0].model)
    else panic("a classroom comes from a shelf")
  watts_left = applicant.school.available_watts - shipment.watts
  extras = offers.extras_from(stock, shelf, applicant, watts_left) else return
  shipment.spares += units_in(extras.computers)
  shipment.watts += extras.watts
  shipment.computers.append(stock.hand_out(extras.computers))
  shipment.monitors.append(stock.hand_out(extras.monitors))
}

fn keep_waiting(stock: Stock, applicant: Applicant) -> Waiting {
  Waiting {
    school: applicant.school.name,
    rank: applicant.rank,
    is_overdue: applicant.is_overdue,
    waiting_credit: applicant.school.waiting_credit,
    needs: applicant.needs,
    lacks: shortfalls.shortfalls_of(stock, applicant),
  }
}
