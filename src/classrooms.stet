// The library's entry point: shares donated computers among schools as whole classrooms.

pub module

import ./audit
import ./carry
import ./deals { Deal, Setup }
import ./offers { Offer }
import ./plan { Plan, Shipment, Waiting }
import ./promises
import ./request { Mistake, Request }
import ./runs
import ./shortfalls
import ./stock { Applicant, Stock, units_in }
import ./yielding

// Gives each school at most one classroom, starting with the overdue and then the neediest. Extra
// spares then come from what's left.
pub fn allocate(request: Request) -> Plan fails Mistake {
  claim succeeds == promises.is_valid(request)
  claim if succeeds { promises.are_kept(request, result) }

  request.validate()
  plan = draw_up(request)
  if not audit.passes(request, plan) { panic("the plan breaks a promise, so none of it is safe") }
  plan
}

// Returns the request for the following round, supposing that this one's plan is shipped in full.
pub fn next_request(request: Request) -> Request fails Mistake {
  claim succeeds == promises.is_valid(request)
  claim if succeeds { runs.follows(request, allocate(request), result) }

  plan = allocate(request)
  proof promises.each_school_is_listed_once(request, plan)
  carry.over(request, plan)
}

internal fn draw_up(request: Request, budget: Int = yielding.work_budget) -> Plan {
  setup = Setup.new(request)
  plan_from(setup, yielding.best_deal(setup, budget))
}

// Serial numbers leave in the order that the classrooms were dealt, and extras come after them all.
internal fn plan_from(setup: Setup, deal: Deal) -> Plan {
  var stock = copy setup.stock
  var shipments =
    deal.classrooms.map((rank, offer) => ship(edit stock, setup.applicant(rank), offer))
  shipments.sort_by(shipment => shipment.rank)
  for edit shipment in shipments {
    add_extras(edit stock, setup.applicant(shipment.rank), edit shipment)
  }

  Plan {
    shipments,
    waiting: deal.waiting.map(rank => keep_waiting(stock, setup.applicant(rank))),
    unshipped: stock.remaining(),
  }
}

fn ship(edit stock: Stock, applicant: Applicant, offer: Offer) -> Shipment {
  Shipment {
    school: applicant.school.name,
    rank: applicant.rank,
    is_overdue: applicant.is_overdue,
    seats: applicant.needs.seats,
    spares: applicant.needs.spares,
    watts: offer.watts,
    computers: stock.hand_out(offer.computers),
    monitors: stock.hand_out(offer.monitors),
  }
}

// This has to wait until every classroom is settled, so that extras can't cost a school its own.
fn add_extras(edit stock: Stock, applicant: Applicant, edit shipment: Shipment) {
  shelf = stock.shelves.first_where(listed => listed.name == shipment.computers[0].model)
    else panic("a classroom comes from a shelf")
  watts_left = applicant.school.available_watts - shipment.watts
  extras = offers.extras_from(stock, shelf, applicant, watts_left) else return
  shipment.spares += units_in(extras.computers)
  shipment.watts += extras.watts
  shipment.computers.append(stock.hand_out(extras.computers))
  shipment.monitors.append(stock.hand_out(extras.monitors))
}

fn keep_waiting(stock: Stock, applicant: Applicant) -> Waiting {
  Waiting {
    school: applicant.school.name,
    rank: applicant.rank,
    is_overdue: applicant.is_overdue,
    waiting_credit: applicant.school.waiting_credit,
    needs: applicant.needs,
    lacks: shortfalls.shortfalls_of(stock, applicant),
  }
}
