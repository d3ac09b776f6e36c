// Searches for the solar sites that should yield, which is to give up their first call on low-power
// computers so that another site can be served.
import ./deals { Deal, Setup, Stances }
import ./offers { Offer }
import ./stock { Applicant, Stock }

// The search changes one site at a time, and each change takes a whole deal, which looks at every
// school. So a round can afford this many deals, divided by its number of schools.
pub const work_budget = 50_000

// How long each part of the search goes on, before it takes a shortcut that changes more at once.
data Limits {
  redeals: Int,       // Deals in a row that give only stranded sites their first call back.
  trials: Int,        // Deals in all that try a change to one site.
  plain_sweeps: Int,  // Times that the sites go back together with no looking ahead.
}

fn Limits.new(budget: Int, schools: Int) -> Limits {
  affordable = budget / schools
  Limits { redeals: affordable, trials: affordable, plain_sweeps: affordable }
}

// A solar site with power to spare can take the only computers that a weaker site could run. So if
// a site is left waiting, this also tries sending ordinary computers to the sites that can run
// them, and keeps whichever deal serves the highest-ranked site that the other doesn't.
pub fn best_deal(setup: Setup, budget: Int = work_budget) -> Deal {
  usual = setup.deal(setup.stances(_ => false))
  if usual.sites_served().all(is_served => is_served) { return usual }

  generous = setup.stances(site => can_have_ordinary(setup, site))
  if generous.all((_, stance) => stance is :calls_first) { return usual }

  limits = Limits(budget, setup.applicants.size)
  other = undo_needless_yields(setup, deal_stranding_none(setup, generous, limits), limits)
  if other.sites_served() > usual.sites_served() { other } else { usual }
}

fn can_have_ordinary(setup: Setup, site: Applicant) -> Bool {
  offers.best_offer(setup.stock, site, shelf => not shelf.is_low_power) is not none
}

// A site that yields and then isn't served is stranded, and gets its first call back.
fn deal_stranding_none(setup: Setup, take stances: Stances, limits: Limits) -> Deal {
  var redeals = 0
  loop {
    deal = setup.deal(stances)
    yielding = deal.yielding_ranks()
    if yielding.all(rank => deal.serves(rank)) { return deal }

    // A stranded site's first call can strand a site that had low-power computers without one, and
    // so on up the list. Giving all of those theirs back goes straight to the end of that.
    redeals += 1
    for rank in yielding {
      if not deal.serves(rank)
          or (redeals > limits.redeals and deal.classrooms[rank].is_low_power) {
        stances[rank] = :calls_first
      }
    }
  }
}

// A site that was sent ordinary computers, though it could have had low-power ones from the stock.
data Unused {
  rank: Int,
  classrooms: List<Offer>,  // One of each such model, from the best down.
  is_in_the_way: Bool,      // What it was sent would make up a classroom for a waiting school.
}

fn unused_by(setup: Setup, deal: Deal, rank: Int) -> Unused? {
  sent = deal.classrooms[rank]
  if sent.is_low_power { return none }

  freed = deal.left.with_returned(sent.picks())
  classrooms = offers.ranked_offers(freed, setup.applicant(rank), shelf => shelf.is_low_power)
  if classrooms.is_empty() { return none }
  Unused { rank, classrooms, is_in_the_way: could_serve_more(setup, deal, freed) }
}

// True if the stock has a classroom for a school that the deal leaves waiting.
fn could_serve_more(setup: Setup, deal: Deal, stock: Stock) -> Bool {
  deal.waiting.any(rank => offers.best_offer(stock, setup.applicant(rank), _ => true) is not none)
}

// Goes on until no school waits because one site left a low-power classroom in stock. Each change
// leaves other machines unused, so the sites are looked at afresh each time.
fn undo_needless_yields(setup: Setup, take deal: Deal, limits: Limits) -> Deal {
  var trials_left = limits.trials, sweeps = 0
  while could_serve_more(setup, deal, setup.stock) {
    var unused = deal.yielding_ranks().filter_map(rank => unused_by(setup, deal, rank))
    unused.sort_by(site => (not site.is_in_the_way, site.rank))
    trials = unused.sum(site => 1 + site.classrooms.size)
    if trials > trials_left {
      // Once all those classrooms are taken, there's nothing left to try.
      sweeps += 1
      stances = sweep(setup, deal, unused, looks_ahead: sweeps > limits.plain_sweeps)
      deal = deal_stranding_none(setup, stances, limits)
      continue
    }

    trials_left -= trials
    if try_each(setup, deal, unused) is some(better) {
      deal = better
      continue
    }

    site = unused.first_where(listed => listed.is_in_the_way) else break
    stances = deal.stances_with(site.rank, :goes_back_for(site.classrooms[0]))
    deal = deal_stranding_none(setup, stances, limits)
  }

  deal
}

// Deals again with each site's first call back. That may have it choose what another school needs,
// so it's also tried with each of the classrooms that it left. Returns the first deal that serves a
// waiting school and costs no school its classroom.
fn try_each(setup: Setup, deal: Deal, unused: [Unused]) -> Deal? {
  for site in unused {
    trial = setup.deal(deal.stances_with(site.rank, :calls_first))
    if improves_on(trial, deal) { return trial }
  }

  for site in unused {
    for classroom in site.classrooms {
      trial = setup.deal(deal.stances_with(site.rank, :goes_back_for(classroom)))
      if improves_on(trial, deal) { return trial }
    }
  }

  none
}

fn improves_on(trial: Deal, deal: Deal) -> Bool {
  trial.waiting.size < deal.waiting.size and not trial.waiting.any(rank => deal.serves(rank))
}

// The stances that have each of the sites in turn go back for a low-power classroom, for as long as
// the stock lasts.
//
// What a site frees can spare a grid school its last resort, which leaves that for the next site,
// and so on. Looking ahead to that saves a deal for each. It only guesses what the school will
// choose, and a wrong guess can cost it its classroom, so it's kept for searches that drag on.
fn sweep(setup: Setup, deal: Deal, unused: [Unused], looks_ahead: Bool) -> Stances {
  var stances = keeping_low_power(deal), left = copy deal.left
  var may_swap = if looks_ahead { on_last_resort(setup, deal).reversed() } else { [] }
  for site in unused {
    offer = exchange(setup, deal, edit left, site.rank, is_low_power: true) else continue
    stances[site.rank] = :goes_back_for(offer)
    while may_swap.pop() is some(rank) {
      if exchange(setup, deal, edit left, rank, is_low_power: false) is not none { break }
    }
  }

  stances
}

// The stances that hold each yielding site to the low-power classroom that it was dealt, if any. It
// would only swap that for what a sweep frees, and leave it unused in turn.
fn keeping_low_power(deal: Deal) -> Stances {
  var stances = copy deal.stances
  for rank in deal.yielding_ranks() {
    sent = deal.classrooms[rank]
    if sent.is_low_power { stances[rank] = :goes_back_for(sent) }
  }

  stances
}

// The ranks of the grid schools that were dealt low-power computers, in order.
fn on_last_resort(setup: Setup, deal: Deal) -> List<Int> {
  deal.classrooms.keys().filter(rank => {
    setup.applicant(rank).school.supply is :grid and deal.classrooms[rank].is_low_power
  })
}

// Swaps the classroom that the school was dealt for the best one of this kind, in `left`. If there
// would be none, it changes nothing.
fn exchange(setup: Setup, deal: Deal, edit left: Stock, rank: Int, is_low_power: Bool) -> Offer? {
  freed = left.with_returned(deal.classrooms[rank].picks())
  offer =
    try offers.best_offer(freed, setup.applicant(rank), shelf => shelf.is_low_power == is_low_power)
  left = freed
  left.take_out(offer.picks())
  offer
}
