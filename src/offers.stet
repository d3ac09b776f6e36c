// Finds the classrooms that the stock could give a school.
import ./stock { Applicant, Pick, Shelf, Stock, units_in }

pub data Offer { computers: List<Pick>, monitors: List<Pick>, watts: Int }

// Of the classrooms on the considered shelves, chooses the one that others will miss least. That's
// the one with the fewest saved computers, then the least in demand, and then the hungriest.
pub fn best_offer(stock: Stock, applicant: Applicant, considers: fn(Shelf) -> Bool) -> Offer? {
  found = stock.shelves.filter_map(shelf => {
    if considers(shelf) { offer_from(stock, shelf, applicant) } else { none }
  })

  found.min_by(offer => (saved_in(stock, offer), demand_for(stock, offer), -offer.watts))
}

fn saved_in(stock: Stock, offer: Offer) -> Int {
  offer.computers.sum(pick => if stock.lots[pick.lot].is_saved { pick.count } else { 0 })
}

// Computers count first. Monitors count against a set where they're in more demand than those.
fn demand_for(stock: Stock, offer: Offer) -> (Int, Int) {
  for_computers = stock.demand_for(offer.computers)
  (for_computers, max(for_computers, stock.demand_for(offer.monitors)))
}

// Counts, for each lot, the applicants who could use it if they were first in line.
pub fn count_demand(stock: Stock, applicants: [Applicant]) -> List<Int> {
  var demand = List.filled(stock.lots.size, 0)
  for applicant in applicants {
    var is_useful = List.filled(stock.lots.size, false)
    for shelf in stock.shelves {
      if offer_from(stock, shelf, applicant) is none { continue }
      for at in shelf.computers { is_useful[at] = true }

      share = watts_per_monitor(shelf, applicant)
      for at in shelf.monitors {
        if stock.lots[at].watts <= share { is_useful[at] = true }
      }
    }

    for at, lot in stock.lots {
      if is_useful[at] and applicant.may_have(lot) { demand[at] += 1 }
    }
  }

  demand
}

// Returns none only if no classroom of this model can be made for the school.
fn offer_from(stock: Stock, shelf: Shelf, applicant: Applicant) -> Offer? {
  wanted = applicant.needs.computers()
  limit = applicant.school.available_watts
  computer_watts = wanted * shelf.model.watts
  if computer_watts > limit { return none }

  computers = stock.gather(shelf.computers, wanted, lot => applicant.may_have(lot))
  if units_in(computers) < wanted { return none }
  if shelf.model.kind is :laptop {
    return Offer { computers, monitors: [], watts: computer_watts }
  }

  monitors = try monitors_for(stock, shelf, applicant)
  watts = computer_watts + stock.watts_of(monitors)
  if watts <= limit { Offer { computers, monitors, watts } } else { none }
}

// Prefers the monitors least in demand among those that keep each seat within its share of the
// power. With too few of those, it takes the lightest: if they draw too much, so would any others.
fn monitors_for(stock: Stock, shelf: Shelf, applicant: Applicant) -> List<Pick>? {
  wanted = applicant.needs.computers()
  share = watts_per_monitor(shelf, applicant)
  preferred =
    stock.gather(shelf.monitors, wanted, lot => applicant.may_have(lot) and lot.watts <= share)
  if units_in(preferred) == wanted { return preferred }

  lightest = stock.gather(shelf.lightest_monitors, wanted, lot => applicant.may_have(lot))
  if units_in(lightest) == wanted { lightest } else { none }
}

fn watts_per_monitor(shelf: Shelf, applicant: Applicant) -> Int {
  applicant.school.available_watts / applicant.needs.computers() - shelf.model.watts
}
