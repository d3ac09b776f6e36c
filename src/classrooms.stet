// The library's entry point: shares donated computers among schools as whole classrooms.
import ./audit
import ./offers { Offer }
import ./plan { Plan, Shipment, Waiting }
import ./promises
import ./ranking
import ./request { Mistake, Request }
import ./shortfalls
import ./stock { Applicant, Shelf, Stock }

// Gives each school at most one classroom, starting with the neediest.
pub fn allocate(request: Request) -> Plan fails Mistake {
  claim if succeeds { promises.are_kept(request, result) }

  request.validate()
  plan = draw_up(request)
  if not audit.passes(request, plan) { panic("the plan breaks a promise, so none of it is safe") }
  plan
}

fn draw_up(request: Request) -> Plan {
  ranked = ranking.rank(request.schools)
  applicants = List.filled_by(ranked.size, at => Applicant.new(request, ranked[at], at + 1))
  var stock = Stock.new(request)
  stock.save_for_solar(applicants)
  stock.arrange_by(offers.count_demand(stock, applicants))

  // Solar sites have first call on low-power computers. Everything else goes by rank alone.
  var shipments = List<Shipment>()
  still_to_serve = serve(edit stock, edit shipments, applicants, (applicant, shelf) => {
    applicant.school.supply is :solar and shelf.is_low_power
  })

  unserved = serve(edit stock, edit shipments, still_to_serve, (_, _) => true)

  shipments.sort_by(shipment => shipment.rank)
  waiting = unserved.map(applicant => keep_waiting(stock, applicant))
  Plan { shipments, waiting, unshipped: stock.remaining() }
}

// Gives each applicant in turn a classroom from a shelf that's open to it, and returns the others.
fn serve(
  edit stock: Stock,
  edit shipments: List<Shipment>,
  applicants: [Applicant],
  is_open: fn(Applicant, Shelf) -> Bool,
) -> List<Applicant> {
  var unserved = List<Applicant>()
  for applicant in applicants {
    if offers.best_offer(stock, applicant, shelf => is_open(applicant, shelf)) is some(offer) {
      shipments.push(ship(edit stock, applicant, offer))
    } else {
      unserved.push(applicant)
    }
  }

  unserved
}

fn ship(edit stock: Stock, applicant: Applicant, offer: Offer) -> Shipment {
  Shipment {
    school: applicant.school.name,
    rank: applicant.rank,
    seats: applicant.needs.seats,
    spares: applicant.needs.spares,
    watts: offer.watts,
    computers: stock.hand_out(offer.computers),
    monitors: stock.hand_out(offer.monitors),
  }
}

fn keep_waiting(stock: Stock, applicant: Applicant) -> Waiting {
  Waiting {
    school: applicant.school.name,
    rank: applicant.rank,
    waiting_credit: applicant.school.waiting_credit,
    needs: applicant.needs,
    lacks: shortfalls.shortfalls_of(stock, applicant),
  }
}
