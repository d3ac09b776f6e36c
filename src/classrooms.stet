// The library's entry point: shares donated computers among schools as whole classrooms.

pub module

import ./audit
import ./carry
import ./offers { Offer }
import ./plan { Plan, Shipment, Waiting }
import ./promises
import ./ranking
import ./request { Mistake, Request }
import ./runs
import ./shortfalls
import ./stock { Applicant, Shelf, Stock, units_in }

// Gives each school at most one classroom, starting with the overdue and then the neediest. Extra
// spares then come from what's left.
pub fn allocate(request: Request) -> Plan fails Mistake {
  claim succeeds == promises.is_valid(request)
  claim if succeeds { promises.are_kept(request, result) }

  request.validate()
  plan = draw_up(request)
  if not audit.passes(request, plan) { panic("the plan breaks a promise, so none of it is safe") }
  plan
}

// Returns the request for the following round, supposing that this one's plan is shipped in full.
pub fn next_request(request: Request) -> Request fails Mistake {
  claim succeeds == promises.is_valid(request)
  claim if succeeds { runs.follows(request, allocate(request), result) }

  plan = allocate(request)
  proof promises.each_school_is_listed_once(request, plan)
  carry.over(request, plan)
}

fn draw_up(request: Request) -> Plan {
  ranked = ranking.rank(request.policy, request.schools)
  applicants = List.filled_by(ranked.size, at => Applicant.new(request, ranked[at], at + 1))
  var stock = Stock.new(request)
  stock.save_for_solar(applicants)
  stock.arrange_by(offers.count_demand(stock, applicants))

  var round = best_round(stock, applicants)
  var shipments = round.shipments.sorted_by(shipment => shipment.rank)
  for edit shipment in shipments {
    add_extras(edit round.stock, applicants[shipment.rank - 1], edit shipment)
  }

  Plan {
    shipments,
    waiting: round.unserved.map(applicant => keep_waiting(round.stock, applicant)),
    unshipped: round.stock.remaining(),
  }
}

// One attempt at sharing out the stock.
data Round {
  yielding: Set<Int>,  // The ranks of the solar sites that give up their first call.
  stock: Stock,
  shipments: List<Shipment>,
  unserved: List<Applicant>,
}

// A solar site with power to spare can take the only computers that a weaker site could run. So if
// a site is left waiting, this also tries sending ordinary computers to the sites that can run
// them, and keeps whichever round serves the highest-ranked site that the other doesn't.
fn best_round(stock: Stock, applicants: [Applicant]) -> Round {
  sites = applicants.filter(applicant => applicant.school.supply is :solar)
  usual = deal(stock, applicants, Set())
  if usual.serves(sites).all(is_served => is_served) { return usual }

  strong = sites.filter(
    site => offers.best_offer(stock, site, shelf => not shelf.is_low_power) is not none
  )
  var yielding = Set.of(strong.map(site => site.rank))
  while not yielding.is_empty() {
    var other = deal(stock, applicants, yielding)
    stranded = other.waiting_ranks().intersection(yielding)
    if stranded.is_empty() {
      other.undo_needless_yields(stock, applicants)
      return if other.serves(sites) > usual.serves(sites) { other } else { usual }
    }

    // A site gives up its first call only if it's served without it.
    yielding = yielding.difference(stranded)
  }

  usual
}

// Gives a site its first call back if that gets a waiting school served, and costs no school its
// classroom. That changes what's left for the other sites, so it goes on until none is given back.
fn Round.undo_needless_yields(edit self, stock: Stock, applicants: [Applicant]) {
  var is_settled = false
  while not is_settled {
    is_settled = true
    for rank in @yielding.keys() {
      if not @leaves_low_power_unused(applicants[rank - 1]) { continue }
      trial = deal(stock, applicants, @yielding.difference(Set.of([rank])))
      if trial.unserved.size < @unserved.size and @waiting_ranks().has_all(trial.waiting_ranks()) {
        self = trial
        is_settled = false
      }
    }
  }
}

// True if, with the site's ordinary computers sent back, the stock would have a low-power classroom
// for it. It leaves the round as it was.
fn Round.leaves_low_power_unused(edit self, site: Applicant) -> Bool {
  sent = @shipments.first_where(shipment => shipment.rank == site.rank)
    else panic("a site yields only if it's served")
  if @stock.is_low_power(sent.computers[0].model) { return false }

  borrowed = @stock.take_back(sent.computers + sent.monitors)
  has_one = offers.best_offer(@stock, site, shelf => shelf.is_low_power) is not none
  _ = @stock.hand_out(borrowed)
  has_one
}

fn Round.waiting_ranks(self) -> Set<Int> { Set.of(@unserved.map(applicant => applicant.rank)) }

// Solar sites have first call on low-power computers, unless their ranks are in `yielding`.
// Everything else goes by rank alone.
fn deal(stock: Stock, applicants: [Applicant], yielding: Set<Int>) -> Round {
  var round = Round { yielding, stock, shipments: [], unserved: copy applicants }
  round.serve((applicant, shelf) => {
    shelf.is_low_power and applicant.school.supply is :solar and not yielding.has(applicant.rank)
  })

  round.serve((_, _) => true)
  round
}

// Gives each unserved applicant in turn a classroom, if a shelf that's open to it has one.
fn Round.serve(edit self, is_open: fn(Applicant, Shelf) -> Bool) {
  in_line = replace(edit @unserved, [])
  for applicant in take in_line {
    if offers.best_offer(@stock, applicant, shelf => is_open(applicant, shelf)) is some(offer) {
      @shipments.push(ship(edit @stock, applicant, offer))
    } else {
      @unserved.push(applicant)
    }
  }
}

fn Round.serves(self, applicants: [Applicant]) -> List<Bool> {
  served = Set.of(@shipments.map(shipment => shipment.rank))
  applicants.map(applicant => served.has(applicant.rank))
}

fn ship(edit stock: Stock, applicant: Applicant, offer: Offer) -> Shipment {
  Shipment {
    school: applicant.school.name,
    rank: applicant.rank,
    is_overdue: applicant.is_overdue,
    seats: applicant.needs.seats,
    spares: applicant.needs.spares,
    watts: offer.watts,
    computers: stock.hand_out(offer.computers),
    monitors: stock.hand_out(offer.monitors),
  }
}

// This has to wait until every classroom is settled, so that extras can't cost a school its own.
fn add_extras(edit stock: Stock, applicant: Applicant, edit shipment: Shipment) {
  shelf = stock.shelves.first_where(listed => listed.name == shipment.computers[0].model)
    else panic("a classroom comes from a shelf")
  watts_left = applicant.school.available_watts - shipment.watts
  extras = offers.extras_from(stock, shelf, applicant, watts_left) else return
  shipment.spares += units_in(extras.computers)
  shipment.watts += extras.watts
  shipment.computers.append(stock.hand_out(extras.computers))
  shipment.monitors.append(stock.hand_out(extras.monitors))
}

fn keep_waiting(stock: Stock, applicant: Applicant) -> Waiting {
  Waiting {
    school: applicant.school.name,
    rank: applicant.rank,
    is_overdue: applicant.is_overdue,
    waiting_credit: applicant.school.waiting_credit,
    needs: applicant.needs,
    lacks: shortfalls.shortfalls_of(stock, applicant),
  }
}
