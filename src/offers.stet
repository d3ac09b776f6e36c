// Finds the classrooms, and the extra spares, that the stock could give a school.
import ./classroom { Units }
import ./stock { Applicant, Pick, Shelf, Stock, units_in }

pub data Offer {
  computers: List<Pick>,
  monitors: List<Pick>,
  watts: Int,
  is_low_power: Bool,  // Its computers are.
}

pub fn Offer.picks(self) -> List<Pick> { @computers + @monitors }

// Of the classrooms on the considered shelves, chooses the one that others will miss least. That's
// the one with the fewest saved computers, then the least in demand, and then the hungriest.
pub fn best_offer(stock: Stock, applicant: Applicant, considers: fn(Shelf) -> Bool) -> Offer? {
  var best: Offer? = none, least: Loss? = none
  for shelf in stock.shelves {
    if not considers(shelf) { continue }
    computers = computers_from(stock, shelf, applicant) else continue

    // Looking for monitors takes the longest, and they can't make up for the computers.
    if least is some(known) and loss_of_computers(stock, computers) > known.computers { continue }
    offer = complete(stock, shelf, applicant, computers) else continue
    loss = loss_to_others(stock, offer)
    if least is some(known) and loss >= known { continue }
    best = offer
    least = loss
  }

  best
}

// The classroom that each of the considered shelves has, from the best down.
pub fn ranked_offers(
  stock: Stock,
  applicant: Applicant,
  considers: fn(Shelf) -> Bool,
) -> List<Offer> {
  found = stock.shelves.filter_map(shelf => {
    if considers(shelf) { offer_from(stock, shelf, applicant) } else { none }
  })

  found.sorted_by(offer => loss_to_others(stock, offer))
}

// What the other schools lose if one takes a classroom. Losses compare by their fields in order,
// and the school gets the classroom with the least.
data Loss {
  computers: ComputerLoss,
  demand_with_monitors: Int,  // The demand for its computers or its monitors, whichever is more.
  thrift: Int,                // Minus its watts, so that weak supplies are left what they can run.
}

data ComputerLoss {
  saved: Int,   // How many of them are saved for solar sites.
  demand: Int,  // How many schools could use each of them, added up.
}

Loss is Ordered
ComputerLoss is Ordered

fn loss_to_others(stock: Stock, offer: Offer) -> Loss {
  computers = loss_of_computers(stock, offer.computers)
  demand_with_monitors = max(computers.demand, stock.demand_for(offer.monitors))
  Loss { computers, demand_with_monitors, thrift: -offer.watts }
}

fn loss_of_computers(stock: Stock, computers: [Pick]) -> ComputerLoss {
  saved = computers.sum(pick => if stock.lots[pick.lot].is_saved { pick.count } else { 0 })
  ComputerLoss { saved, demand: stock.demand_for(computers) }
}

// Counts, for each lot, the applicants who could use it if they were first in line.
pub fn count_demand(stock: Stock, applicants: [Applicant]) -> List<Int> {
  var demand = List.filled(stock.lots.size, 0)
  for applicant in applicants {
    var is_useful = List.filled(stock.lots.size, false)
    for shelf in stock.shelves {
      if offer_from(stock, shelf, applicant) is none { continue }
      for at in shelf.computers { is_useful[at] = true }

      share =
        watts_per_monitor(shelf, applicant.needs.computers(), applicant.school.available_watts)
      for at in shelf.monitors {
        if stock.lots[at].watts <= share { is_useful[at] = true }
      }
    }

    for at, lot in stock.lots {
      if is_useful[at] and applicant.may_have(lot) { demand[at] += 1 }
    }
  }

  demand
}

// Returns none only if no classroom of this model can be made for the school.
fn offer_from(stock: Stock, shelf: Shelf, applicant: Applicant) -> Offer? {
  complete(stock, shelf, applicant, try computers_from(stock, shelf, applicant))
}

fn computers_from(stock: Stock, shelf: Shelf, applicant: Applicant) -> List<Pick>? {
  wanted = applicant.needs.computers()
  if wanted * shelf.model.watts > applicant.school.available_watts { return none }

  computers = stock.gather(shelf.computers, wanted, lot => applicant.may_have(lot))
  if units_in(computers) == wanted { computers } else { none }
}

// Adds monitors to a classroom's computers, if they need them.
fn complete(
  stock: Stock,
  shelf: Shelf,
  applicant: Applicant,
  take computers: List<Pick>,
) -> Offer? {
  wanted = applicant.needs.computers()
  limit = applicant.school.available_watts
  computer_watts = wanted * shelf.model.watts
  is_low_power = shelf.is_low_power
  if shelf.model.kind is :laptop {
    return Offer { computers, monitors: [], watts: computer_watts, is_low_power }
  }

  monitors = try monitors_for(stock, shelf, applicant, wanted, limit)
  watts = computer_watts + stock.watts_of(monitors)
  if watts <= limit { Offer { computers, monitors, watts, is_low_power } } else { none }
}

// Returns as many extra spares as the school asked for and may have, that draw at most `limit`.
pub fn extras_from(stock: Stock, shelf: Shelf, applicant: Applicant, limit: Int) -> Offer? {
  asked = try applicant.school.extra_spares
  most = try Units.of(min(asked, limit / shelf.model.watts))
  in_stock = stock.gather(shelf.computers, most, lot => applicant.may_have_as_extra(lot))
  var count = try Units.of(units_in(in_stock))
  var monitors = List<Pick>()
  if shelf.model.kind is :desktop {
    count = try Units.of(most_with_monitors(stock, shelf, applicant, count, limit))
    monitors =
      monitors_for(stock, shelf, applicant, count, limit) else panic("the monitors were counted")
  }

  Offer {
    computers: stock.gather(shelf.computers, count, lot => applicant.may_have_as_extra(lot)),
    monitors,
    watts: count * shelf.model.watts + stock.watts_of(monitors),
    is_low_power: shelf.is_low_power,
  }
}

// How many of the wanted desktops can each have a monitor, and draw at most `limit` in all.
fn most_with_monitors(
  stock: Stock,
  shelf: Shelf,
  applicant: Applicant,
  wanted: Units,
  limit: Int,
) -> Int {
  var pairs = 0, watts_left = limit
  for pick in stock.gather(shelf.lightest_monitors, wanted, lot => applicant.may_have(lot)) {
    pair_watts = shelf.model.watts + stock.lots[pick.lot].watts
    count = min(pick.count, watts_left / pair_watts)
    pairs += count
    watts_left -= count * pair_watts
  }

  pairs
}

// Prefers the monitors least in demand among those that keep each seat within its share of the
// power. With too few of those, it takes the lightest: if they draw too much, so would any others.
fn monitors_for(
  stock: Stock,
  shelf: Shelf,
  applicant: Applicant,
  wanted: Units,
  limit: Int,
) -> List<Pick>? {
  share = watts_per_monitor(shelf, wanted, limit)
  preferred =
    stock.gather(shelf.monitors, wanted, lot => applicant.may_have(lot) and lot.watts <= share)
  if units_in(preferred) == wanted { return preferred }

  lightest = stock.gather(shelf.lightest_monitors, wanted, lot => applicant.may_have(lot))
  if units_in(lightest) == wanted { lightest } else { none }
}

fn watts_per_monitor(shelf: Shelf, desktops: Units, limit: Int) -> Int {
  limit / desktops - shelf.model.watts
}
