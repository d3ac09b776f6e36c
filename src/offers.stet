// Finds the classrooms that the stock could give a school.
import ./stock { Applicant, Pick, Shelf, Stock, units_in }

pub data Offer { computers: List<Pick>, monitors: List<Pick>, watts: Int }

// Of the classrooms on the considered shelves, chooses the one that uses the fewest saved
// computers, and then the one that draws the most, which leaves thrifty ones for weaker supplies.
pub fn best_offer(stock: Stock, applicant: Applicant, considers: fn(Shelf) -> Bool) -> Offer? {
  found = stock.shelves.filter_map(shelf => {
    if considers(shelf) { offer_from(stock, shelf, applicant) } else { none }
  })

  found.min_by(offer => (saved_in(stock, offer), -offer.watts))
}

fn saved_in(stock: Stock, offer: Offer) -> Int {
  offer.computers.sum(pick => if stock.lots[pick.lot].is_saved { pick.count } else { 0 })
}

// Returns none only if no classroom of this model can be made for the school.
fn offer_from(stock: Stock, shelf: Shelf, applicant: Applicant) -> Offer? {
  wanted = applicant.needs.computers()
  watts = wanted * shelf.model.watts
  watts_left = applicant.school.available_watts - watts
  if watts_left < 0 { return none }

  computers = stock.gather(shelf.computers, wanted, lot => applicant.may_have(lot))
  if units_in(computers) < wanted { return none }
  if shelf.model.kind is :laptop { return Offer { computers, monitors: [], watts } }

  monitors = try monitors_within(watts_left, stock, shelf, applicant)
  Offer { computers, monitors, watts: watts + stock.watts_of(monitors) }
}

fn monitors_within(watts: Int, stock: Stock, shelf: Shelf, applicant: Applicant) -> List<Pick>? {
  wanted = applicant.needs.computers()
  lightest = stock.gather(shelf.lightest_monitors, wanted, lot => applicant.may_have(lot))
  if units_in(lightest) == wanted and stock.watts_of(lightest) <= watts { lightest } else { none }
}
