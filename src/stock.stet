// The warehouse during a round, arranged so that a search counts lots and not single machines.
import ./classroom { Needs, Units }
import ./plan { Item }
import ./ranking
import ./request { Batch, Model, Name, Positive, Request, School }

// All the units of one model from one donor.
pub data Lot {
  model: Text,
  watts: Positive,
  donor: Text,
  donor_index: Size,       // The donor's position in the request.
  is_saved: Bool = false,  // It's low-power computers that a solar site on the list may have.
  demand: Int = 0,         // How many schools could use it, at the start of the round.
  serials: List<Name>,     // All that the round began with, in the order that they leave.
}

// One model of computer. Its lists hold positions in the stock's lots.
pub data Shelf {
  name: Text,
  model: Model,
  is_low_power: Bool,
  computers: List<Size>,  // In the order that they should be used up.
  monitors: List<Size>,  // Those that plug into it, in the order that they should be used up.
  lightest_monitors: List<Size>,  // The same, from the fewest watts up.
  thriftiest_monitor_watts: Positive?,  // Of the listed models that fit, whether in stock or not.
}

pub data Pick { lot: Size, count: Size }

// Only the counts change as machines leave, and copies share the rest, so a copy is cheap.
pub type Stock {
  pub readonly lots: Frozen<List<Lot>>,  // In order of model, and then of donor.
  pub readonly shelves: Frozen<List<Shelf>>,
  counts: List<Size>,  // How many of each lot are still here.
}

// A school, with what every search needs to know about it.
pub data Applicant {
  school: School,
  rank: Int,
  is_overdue: Bool,
  needs: Needs,
  allowed_donors: List<Bool>,
}

pub fn Applicant.new(request: Request, school: School, rank: Int) -> Applicant {
  allowed_donors = request.donors.map((_, conditions) => classroom.allows(conditions, school))
  Applicant {
    school,
    rank,
    is_overdue: ranking.is_overdue(request.policy, school),
    needs: classroom.needs_of(school, request.policy),
    allowed_donors,
  }
}

pub fn Applicant.may_have(self, lot: Lot) -> Bool { @allowed_donors[lot.donor_index] }

pub fn Applicant.may_have_as_extra(self, lot: Lot) -> Bool {
  @may_have(lot) and (@school.supply is :solar or not lot.is_saved)
}

// The request has to be valid. Everything is sorted, so the order of its lists doesn't matter.
pub fn Stock.new(request: Request) -> Stock {
  lots = lots_of(request)
  models = lots.map(lot => model_of(request, lot.model))
  var shelves = List<Shelf>()
  for name, model in request.models {
    if model.kind is :monitor { continue }
    is_low_power = model.watts <= request.policy.low_power_watts
    fitting = request.models.values().filter(monitor => classroom.plugs_into(monitor, model))
    var shelf = Shelf {
      name,
      model,
      is_low_power,
      computers: [],
      monitors: [],
      lightest_monitors: [],
      thriftiest_monitor_watts: fitting.map(monitor => monitor.watts).min(),
    }

    for at, lot in lots {
      if lot.model == name { shelf.computers.push(at) }
      if classroom.plugs_into(models[at], model) { shelf.monitors.push(at) }
    }

    shelf.lightest_monitors = shelf.monitors.sorted_by(at => lots[at].watts)
    shelves.push(shelf)
  }

  shelves.sort_by(shelf => shelf.name[..])
  counts: List<Size> = lots.map(lot => lot.serials.size)
  Stock { lots: Frozen.of(lots), shelves: Frozen.of(shelves), counts }
}

fn lots_of(request: Request) -> List<Lot> {
  var donor_indexes = Map<Text, Size>()
  for at, donor in request.donors.keys() { donor_indexes[donor] = at }

  var merged = Map<(Text, Text), List<Name>>()
  for batch in request.inventory {
    edit serials = merged.get_or_insert((batch.model, batch.donor), [])
    for serial in batch.serials { serials.push(serial) }
  }

  var lots = List<Lot>()
  for (model, donor), serials in merged {
    lots.push(Lot {
      model,
      watts: model_of(request, model).watts,
      donor,
      donor_index: donor_indexes.get(donor) else panic("a valid request lists each batch's donor"),
      serials: serials.sorted(),
    })
  }

  lots.sort_by(lot => (lot.model[..], lot.donor[..]))
  lots
}

fn model_of(request: Request, name: Str) -> Model {
  request.models.get(name) else panic("a valid request lists each batch's model")
}

// Marks the computers that are saved for solar sites.
pub fn Stock.save_for_solar(edit self, applicants: [Applicant]) {
  sites = applicants.filter(applicant => applicant.school.supply is :solar)
  @lots.edit_value(lots => {
    for shelf in @shelves {
      if not shelf.is_low_power { continue }
      for at in shelf.computers {
        lots[at].is_saved = sites.any(site => site.may_have(lots[at]))
      }
    }
  })
}

// Records each lot's demand, and brings forward what the fewest schools could use, such as a gift
// for one region or a monitor that's too hungry for most. Saved computers go to the back.
pub fn Stock.arrange_by(edit self, demand: [Int]) {
  @lots.edit_value(lots => {
    for at, count in demand { lots[at].demand = count }
  })

  @shelves.edit_value(shelves => {
    for edit shelf in shelves {
      shelf.computers.sort_by(at => (@lots[at].is_saved, demand[at]))
      shelf.monitors.sort_by(at => (demand[at], -@lots[at].watts))
      shelf.lightest_monitors.sort_by(at => (@lots[at].watts, demand[at]))
    }
  })
}

// Picks as many of the wanted units as it can from the accepted lots, going through them in order.
pub fn Stock.gather(self, order: [Size], wanted: Units, accepts: fn(Lot) -> Bool) -> List<Pick> {
  // This is the hottest loop. With slices of one size, it tests each position just once.
  lots = @lots.value[..]
  counts = @counts[..lots.size]
  var picks = List<Pick>(), missing = Int(wanted)
  for at in order {
    if counts[at] == 0 or not accepts(lots[at]) { continue }
    count = min(missing, counts[at])
    picks.push(Pick { lot: at, count })
    missing -= count
    if missing == 0 { break }
  }

  picks
}

pub fn Stock.holds(self, picks: [Pick]) -> Bool {
  picks.all(pick => pick.count <= @counts[pick.lot])
}

pub fn units_in(picks: [Pick]) -> Int { picks.sum(pick => pick.count) }

pub fn Stock.watts_of(self, picks: [Pick]) -> Int {
  picks.sum(pick => pick.count * @lots[pick.lot].watts)
}

pub fn Stock.demand_for(self, picks: [Pick]) -> Int {
  picks.sum(pick => pick.count * @lots[pick.lot].demand)
}

pub fn Stock.take_out(edit self, picks: [Pick]) {
  for pick in picks { @counts[pick.lot] -= pick.count }
}

// What the stock would be if these picks hadn't been taken out.
pub fn Stock.with_returned(self, picks: [Pick]) -> Stock {
  var stock = copy self
  for pick in picks { stock.counts[pick.lot] += pick.count }
  stock
}

// Takes out the picks, and says which machines they are.
pub fn Stock.hand_out(edit self, picks: [Pick]) -> List<Item> {
  var items = List<Item>()
  for pick in picks {
    lot = @lots[pick.lot]
    for serial in @serials_left(pick.lot)[..pick.count] {
      items.push(Item { serial, model: lot.model, donor: lot.donor })
    }
  }

  @take_out(picks)
  items
}

pub fn Stock.remaining(self) -> List<Batch> {
  var batches = List<Batch>()
  for at, lot in @lots {
    if @counts[at] == 0 { continue }
    batches.push(Batch { donor: lot.donor, model: lot.model, serials: copy @serials_left(at) })
  }

  batches
}

fn Stock.serials_left(self, lot: Size) -> [Name] { @lots[lot].serials.last_items(@counts[lot]) }
