// The library's entry point: shares donated computers among schools as whole classrooms.
import ./audit
import ./offers { Offer }
import ./plan { Plan, Shipment, Waiting }
import ./promises
import ./ranking
import ./request { Mistake, Request }
import ./stock { Applicant, Stock }

// Gives each school at most one classroom, starting with the neediest.
pub fn allocate(request: Request) -> Plan fails Mistake {
  claim if succeeds { promises.are_kept(request, result) }

  request.validate()
  plan = draw_up(request)
  if not audit.passes(request, plan) { panic("the plan breaks a promise, so none of it is safe") }
  plan
}

fn draw_up(request: Request) -> Plan {
  var stock = Stock.new(request)
  var shipments = List<Shipment>(), waiting = List<Waiting>()
  for at, school in ranking.rank(request.schools) {
    applicant = Applicant.new(request, school, at + 1)
    if offers.best_offer(stock, applicant) is some(offer) {
      shipments.push(ship(edit stock, applicant, offer))
    } else {
      waiting.push(keep_waiting(applicant))
    }
  }

  Plan { shipments, waiting, unshipped: stock.remaining() }
}

fn ship(edit stock: Stock, applicant: Applicant, offer: Offer) -> Shipment {
  Shipment {
    school: applicant.school.name,
    rank: applicant.rank,
    seats: applicant.needs.seats,
    spares: applicant.needs.spares,
    watts: offer.watts,
    computers: stock.hand_out(offer.computers),
    monitors: stock.hand_out(offer.monitors),
  }
}

fn keep_waiting(applicant: Applicant) -> Waiting {
  Waiting {
    school: applicant.school.name,
    rank: applicant.rank,
    waiting_credit: applicant.school.waiting_credit,
    needs: applicant.needs,
  }
}
