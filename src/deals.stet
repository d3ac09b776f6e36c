// Deals out the stock as classrooms, to one school at a time.
import ./offers { Offer }
import ./plan { Shipment }
import ./ranking
import ./request { Request }
import ./stock { Applicant, Stock }

// What every deal starts from. The applicants are in order of rank.
pub data Setup { stock: Stock, applicants: List<Applicant> }

// The request has to be valid.
pub fn Setup.new(request: Request) -> Setup {
  ranked = ranking.rank(request.policy, request.schools)
  applicants = List.filled_by(ranked.size, at => Applicant.new(request, ranked[at], at + 1))
  var stock = Stock.new(request)
  stock.save_for_solar(applicants)
  stock.arrange_by(offers.count_demand(stock, applicants))
  Setup { stock, applicants }
}

pub fn Setup.applicant(self, rank: Int) -> read Applicant { @applicants[rank - 1] }

// The solar sites that give up their first call, by rank. Some have gone back for a low-power
// classroom that was left in stock, which they get if the first calls still leave it.
pub type Yields = Map<Int, Offer?>

// One attempt at sharing out the stock.
pub data Deal { yields: Yields, stock: Stock, shipments: List<Shipment>, unserved: List<Applicant> }

// Solar sites have first call on low-power computers, unless they yield. Next come the sites that
// have gone back for a classroom. Everything else goes by rank alone.
pub fn Setup.deal(self, yields: Yields) -> Deal {
  var deal = Deal { yields, stock: @stock, shipments: [], unserved: @applicants }
  deal.serve((left, applicant) => {
    if applicant.school.supply is :grid or yields.has(applicant.rank) { return none }
    offers.best_offer(left, applicant, shelf => shelf.is_low_power)
  })

  deal.serve((left, applicant) => {
    some(some(offer)) = yields.get(applicant.rank) else return none
    if left.holds(offer.computers + offer.monitors) { offer } else { none }
  })

  deal.serve((left, applicant) => offers.best_offer(left, applicant, _ => true))
  deal
}

// Gives each unserved applicant in turn the classroom that's found for it in what's left, if any.
fn Deal.serve(edit self, find: fn(Stock, Applicant) -> Offer?) {
  in_line = replace(edit @unserved, [])
  for applicant in take in_line {
    if find(@stock, applicant) is some(offer) {
      @shipments.push(ship(edit @stock, applicant, offer))
    } else {
      @unserved.push(applicant)
    }
  }
}

fn ship(edit stock: Stock, applicant: Applicant, offer: Offer) -> Shipment {
  Shipment {
    school: applicant.school.name,
    rank: applicant.rank,
    is_overdue: applicant.is_overdue,
    seats: applicant.needs.seats,
    spares: applicant.needs.spares,
    watts: offer.watts,
    computers: stock.hand_out(offer.computers),
    monitors: stock.hand_out(offer.monitors),
  }
}

pub fn Deal.shipment_for(self, rank: Int) -> read Shipment {
  @shipments.first_where(shipment => shipment.rank == rank)
    else panic("a site yields only if it's served")
}

pub fn Deal.sends_low_power_to(self, rank: Int) -> Bool {
  @stock.is_low_power(@shipment_for(rank).computers[0].model)
}

pub fn Deal.has_waiting_school_for(self, stock: Stock) -> Bool {
  @unserved.any(applicant => offers.best_offer(stock, applicant, _ => true) is not none)
}

pub fn Deal.waiting_ranks(self) -> Set<Int> { Set.of(@unserved.map(applicant => applicant.rank)) }

pub fn Deal.serves(self, applicants: [Applicant]) -> List<Bool> {
  served = Set.of(@shipments.map(shipment => shipment.rank))
  applicants.map(applicant => served.has(applicant.rank))
}
