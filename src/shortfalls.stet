// Works out what a waiting school still lacks, given what's left in stock.
import ./plan { Shortfall }
import ./stock { Applicant, Pick, Shelf, Stock, units_in }

// A monitor that has yet to be found is taken to draw this, if no listed model would fit.
const typical_monitor_watts = 20

// Returns the way to a classroom that needs the least extra power, and then, if it's another, the
// one that needs the least equipment. There's none only if no model of computer is listed.
pub fn shortfalls_of(stock: Stock, applicant: Applicant) -> List<Shortfall> {
  ways = stock.shelves.flat_map(shelf => ways_to_complete(stock, shelf, applicant))

  // In a tie, monitors are easier to find than computers.
  least_power = ways.min_by(way => (way.watts, units_for(way), way.computers)) else return []
  least_equipment = ways.min_by(way => (units_for(way), way.watts, way.computers))
    else panic("there's at least one way")
  if least_power == least_equipment { [least_power] } else { [least_power, least_equipment] }
}

fn units_for(way: Shortfall) -> Int { way.computers + way.monitors }

fn ways_to_complete(stock: Stock, shelf: Shelf, applicant: Applicant) -> List<Shortfall> {
  wanted = applicant.needs.computers()
  missing = wanted - units_in(stock.gather(shelf.computers, wanted, lot => applicant.may_have(lot)))
  ruled_out = stock.gather(shelf.computers, wanted, lot => not applicant.may_have(lot))
  watts_left = applicant.school.available_watts - wanted * shelf.model.watts
  computers_alone = Shortfall {
    model: shelf.name,
    computers: missing,
    computers_ruled_out: min(missing, units_in(ruled_out)),
    watts: max(0, -watts_left),
  }

  if shelf.model.kind is :laptop { return [computers_alone] }

  // It can use every monitor in stock, or pass over those that draw too much and find others.
  new_watts = shelf.thriftiest_monitor_watts else typical_monitor_watts
  in_stock = stock.gather(shelf.lightest_monitors, wanted, lot => applicant.may_have(lot))
  affordable = affordable_part(stock, in_stock, new_watts, watts_left - wanted * new_watts)
  [in_stock, affordable].map(kept => {
    monitors = wanted - units_in(kept)
    headroom = watts_left - stock.watts_of(kept) - monitors * new_watts
    Shortfall {
      ..computers_alone,
      monitors,
      watts_per_monitor: if monitors > 0 { new_watts + max(0, headroom) / monitors } else { none },
      watts: max(0, -headroom),
    }
  })
}

// `headroom` is the power that would be left if every monitor drew `new_watts`. Returns as many of
// the monitors, lightest first, as can take the place of those without needing more power.
fn affordable_part(stock: Stock, monitors: [Pick], new_watts: Int, headroom: Int) -> List<Pick> {
  var kept = List<Pick>(), left = max(0, headroom)
  for pick in monitors {
    extra = stock.lots[pick.lot].watts - new_watts
    count = if extra == 0 { pick.count } else { min(pick.count, left / extra) }
    kept.push(Pick { lot: pick.lot, count })
    left -= count * extra
  }

  kept
}
