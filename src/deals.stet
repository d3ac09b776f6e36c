// Deals out the stock as classrooms, to one school at a time.
import ./offers { Offer }
import ./plan { Shipment }
import ./ranking
import ./request { Request }
import ./stock { Applicant, Stock }

// What every deal starts from. The applicants are in order of rank.
pub data Setup { stock: Stock, applicants: List<Applicant> }

// The request has to be valid.
pub fn Setup.new(request: Request) -> Setup {
  ranked = ranking.rank(request.policy, request.schools)
  applicants = List.filled_by(ranked.size, at => Applicant.new(request, ranked[at], at + 1))
  var stock = Stock.new(request)
  stock.save_for_solar(applicants)
  stock.arrange_by(offers.count_demand(stock, applicants))
  Setup { stock, applicants }
}

pub fn Setup.applicant(self, rank: Int) -> read Applicant { @applicants[rank - 1] }

// When a solar site gets to choose, and from what.
pub type Stance =
  | calls_first           // It has first call on low-power computers.
  | yields                // It gives that up, and chooses in its turn as a grid school does.
  | goes_back_for(Offer)  // It yields, but has this classroom if the first calls still leave it.

// The stance of every solar site, under its rank and in order of rank.
pub type Stances = Map<Int, Stance>

pub fn Setup.stances(self, yields: fn(Applicant) -> Bool) -> Stances {
  sites = @applicants.filter(applicant => applicant.school.supply is :solar)
  Map.of(sites, site => (site.rank, if yields(site) { Stance.yields } else { :calls_first }))
}

// One attempt at sharing out the stock.
pub data Deal {
  stances: Stances,
  stock: Stock,
  shipments: List<Shipment>,
  unserved: List<Applicant>,
}

// Solar sites have first call on low-power computers, unless they yield. Next come the sites that
// have gone back for a classroom. Everything else goes by rank alone.
pub fn Setup.deal(self, stances: Stances) -> Deal {
  var deal = Deal { stances, stock: @stock, shipments: [], unserved: @applicants }
  deal.serve((left, applicant) => {
    if stances.get(applicant.rank) is not some(:calls_first) { return none }
    offers.best_offer(left, applicant, shelf => shelf.is_low_power)
  })

  deal.serve((left, applicant) => {
    some(:goes_back_for(offer)) = stances.get(applicant.rank) else return none
    if left.holds(offer.computers + offer.monitors) { offer } else { none }
  })

  deal.serve((left, applicant) => offers.best_offer(left, applicant, _ => true))
  deal
}

// Gives each unserved applicant in turn the classroom that's found for it in what's left, if any.
fn Deal.serve(edit self, find: fn(Stock, Applicant) -> Offer?) {
  in_line = replace(edit @unserved, [])
  for applicant in take in_line {
    if find(@stock, applicant) is some(offer) {
      @shipments.push(ship(edit @stock, applicant, offer))
    } else {
      @unserved.push(applicant)
    }
  }
}

fn ship(edit stock: Stock, applicant: Applicant, offer: Offer) -> Shipment {
  Shipment {
    school: applicant.school.name,
    rank: applicant.rank,
    is_overdue: applicant.is_overdue,
    seats: applicant.needs.seats,
    spares: applicant.needs.spares,
    watts: offer.watts,
    computers: stock.hand_out(offer.computers),
    monitors: stock.hand_out(offer.monitors),
  }
}

pub fn Deal.shipment_for(self, rank: Int) -> read Shipment {
  @shipments.first_where(shipment => shipment.rank == rank)
    else panic("a site yields only if it's served")
}

pub fn Deal.sends_low_power_to(self, rank: Int) -> Bool {
  @stock.is_low_power(@shipment_for(rank).computers[0].model)
}

pub fn Deal.has_waiting_school_for(self, stock: Stock) -> Bool {
  @unserved.any(applicant => offers.best_offer(stock, applicant, _ => true) is not none)
}

pub fn Deal.waiting_ranks(self) -> Set<Int> { Set.of(@unserved.map(applicant => applicant.rank)) }

// Whether each solar site is served, in order of rank.
pub fn Deal.sites_served(self) -> List<Bool> {
  waiting = @waiting_ranks()
  @stances.map((rank, _) => not waiting.has(rank))
}

// The ranks of the sites that have given up their first call.
pub fn Deal.yielding_ranks(self) -> List<Int> {
  @stances.filter_map((rank, stance) => if stance is :calls_first { none } else { rank })
}

// The same stances, but for one site's.
pub fn Deal.stances_with(self, rank: Int, take stance: Stance) -> Stances {
  var stances = copy @stances
  stances[rank] = stance
  stances
}
