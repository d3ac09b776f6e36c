// Deals out the stock as classrooms, to one school at a time.
import ./offers { Offer }
import ./ranking
import ./request { Request }
import ./stock { Applicant, Stock }

// What every deal starts from. The applicants are in order of rank.
pub data Setup { stock: Stock, applicants: List<Applicant> }

// The request has to be valid.
pub fn Setup.new(request: Request) -> Setup {
  ranked = ranking.rank(request.policy, request.schools)
  applicants = List.filled_by(ranked.size, at => Applicant.new(request, ranked[at], at + 1))
  var stock = Stock.new(request)
  stock.save_for_solar(applicants)
  stock.arrange_by(offers.count_demand(stock, applicants))
  Setup { stock, applicants }
}

pub fn Setup.applicant(self, rank: Int) -> read Applicant { @applicants[rank - 1] }

// When a solar site gets to choose, and from what.
pub type Stance =
  | calls_first           // It has first call on low-power computers.
  | yields                // It gives that up, and chooses in its turn as a grid school does.
  | goes_back_for(Offer)  // It yields, but has this classroom if the first calls still leave it.

// The stance of every solar site, under its rank and in order of rank.
pub type Stances = Map<Int, Stance>

pub fn Setup.stances(self, yields: fn(Applicant) -> Bool) -> Stances {
  sites = @applicants.filter(applicant => applicant.school.supply is :solar)
  Map.of(sites, site => (site.rank, if yields(site) { Stance.yields } else { :calls_first }))
}

// One attempt at sharing out the stock. It counts machines, and leaves it to the plan to name them.
pub data Deal {
  stances: Stances,
  classrooms: Map<Int, Offer> = Map(),  // Under the school's rank, in the order they were dealt.
  waiting: List<Int> = [],              // The ranks of the other schools, in order.
  left: Stock,
}

// Solar sites have first call on low-power computers, unless they yield. Next come the sites that
// have gone back for a classroom. Everything else goes by rank alone.
pub fn Setup.deal(self, stances: Stances) -> Deal {
  var deal = Deal { stances, left: @stock }
  for rank, stance in stances {
    if stance is :calls_first
        and offers.best_offer(deal.left, @applicant(rank), shelf => shelf.is_low_power)
          is some(offer) {
      deal.give(rank, offer)
    }
  }

  for rank, stance in stances {
    if stance is :goes_back_for(offer) and deal.left.holds(offer.picks()) { deal.give(rank, offer) }
  }

  for applicant in @applicants {
    if deal.serves(applicant.rank) { continue }
    match offers.best_offer(deal.left, applicant, _ => true) {
      some(offer) => deal.give(applicant.rank, offer)
      none => deal.waiting.push(applicant.rank)
    }
  }

  deal
}

fn Deal.give(edit self, rank: Int, take offer: Offer) {
  @left.take_out(offer.picks())
  @classrooms[rank] = offer
}

pub fn Deal.serves(self, rank: Int) -> Bool { @classrooms.has(rank) }

// Whether each solar site is served, in order of rank.
pub fn Deal.sites_served(self) -> List<Bool> { @stances.map((rank, _) => @serves(rank)) }

// The ranks of the sites that have given up their first call.
pub fn Deal.yielding_ranks(self) -> List<Int> {
  @stances.filter_map((rank, stance) => if stance is :calls_first { none } else { rank })
}

// The same stances, but for one site's.
pub fn Deal.stances_with(self, rank: Int, take stance: Stance) -> Stances {
  var stances = copy @stances
  stances[rank] = stance
  stances
}
