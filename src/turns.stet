// The part of the audit that checks that no waiting school could have been served in its turn.
import ./classroom
import ./plan { Item, Plan, Shipment }
import ./promises { could_be_sent, had_no_chance, is_left_after }
import ./request { Model, Request, School }
import ./tallies { Tally }

// Machines of one model from one donor, which left in one turn. Counting these is far quicker than
// counting machines for each school.
data Pile { items: [Item], donor_index: Size, turn: Int }

// All the piles of one model.
data Row { name: Text, model: Model, piles: List<Pile> }

pub fn pass_nobody_over(request: Request, ranked: [School], plan: Plan, unshipped: [Item]) -> Bool {
  proved require promises.names_are_distinct(request), is_permutation(ranked, request.schools)
  proved require unshipped == promises.items_in(plan.unshipped)
  claim if result { promises.nobody_is_passed_over(request, plan) }

  donors = request.donors.keys()
  piles = piles_in(request, donors, plan, unshipped)
  rows = rows_of(request, donors, piles)
  plan.waiting.all(entry => {
    school = ranked[entry.rank - 1]
    school.name == entry.school and had_to_wait(request, plan, donors, rows, school, entry.rank)
  })
}

fn had_to_wait(
  request: Request,
  plan: Plan,
  donors: [Text],
  rows: [Row],
  school: School,
  rank: Int,
) -> Bool {
  proved require promises.names_are_distinct(request), request.schools.has(school)
  proved require rank <= request.schools.size
  proved require are_labeled(request, donors, rows)
  proved require every turn: Int, item: Item {
    if turn <= 2 * request.schools.size
        and is_left_after(request, plan, turn, item)
        and request.models.has(item.model) {
      is_in_rows(rows, turn, item)
    }
  }

  claim if result { had_no_chance(request, plan, school, rank) }

  is_ruled_out(request, donors, rows, school, rank + request.schools.size, Int.max_value())
    and (school.supply is :grid
      or is_ruled_out(request, donors, rows, school, rank, request.policy.low_power_watts))
}

// True if what's left after the turn has no classroom whose computers each draw up to `most_watts`.
fn is_ruled_out(
  request: Request,
  donors: [Text],
  rows: [Row],
  school: School,
  turn: Int,
  most_watts: Int,
) -> Bool {
  proved require are_labeled(request, donors, rows)
  claim every unsent: Shipment {
    if result
        and could_be_sent(request, school, unsent)
        and are_in_rows(rows, turn, unsent.computers + unsent.monitors) {
      unsent.computers.size > 0 and promises.draw(request, unsent.computers[0]) > most_watts
    }
  }

  left = tally(request, donors, rows, school, turn)
  prove every unsent: Shipment {
    if could_be_sent(request, school, unsent)
        and are_in_rows(rows, turn, unsent.computers + unsent.monitors) {
      tallies.is_made_from(request, school, left, unsent)
    }
  } by {
    prove are_available(request, rows, school, turn, unsent.computers)
    prove are_available(request, rows, school, turn, unsent.monitors)
  }

  left.all(computers => {
    computers.model.watts > most_watts or tallies.rule_out(request, school, left, computers)
  })
}

// Counts the machines of each model that are left after the turn, and that the school may have.
fn tally(request: Request, donors: [Text], rows: [Row], school: School, turn: Int) -> List<Tally> {
  proved require are_labeled(request, donors, rows)
  claim tallies.are_of_listed_models(request, result)
  claim every items: List<Item> {
    if are_available(request, rows, school, turn, items) { tallies.cover(result, items) }
  }

  allowed = donors.map(donor => gives_to(request, donor, school))
  counted = rows.map(row => {
    Tally { name: row.name, model: row.model, count: count_left(row.piles, allowed, turn) }
  })

  prove every items: List<Item> {
    if are_available(request, rows, school, turn, items) { tallies.cover(counted, items) }
  } by {
    prove every at in 0..rows.size {
      counted[at].name == rows[at].name
        and items.count(item => item.model == rows[at].name) <= counted[at].count
    } by {
      alike = items.filter(item => item.model == rows[at].name)
      prove every item in alike { is_in_piles(rows[at].piles, turn, item) }
      no_more_than_piled(rows[at].piles, allowed, turn, alike)
    }
  }

  counted
}

fn gives_to(request: Request, donor: Str, school: School) -> Bool {
  claim result == promises.gives_to(request, donor, school)

  request.donors.get(donor) is some(conditions) and classroom.allows(conditions, school)
}

fn count_left(piles: [Pile], allowed: [Bool], turn: Int) -> Size {
  claim result == open_piles(piles, allowed, turn).sum(pile => pile.items.size)

  piles.sum(pile => if pile.turn > turn and allowed[pile.donor_index] {
    pile.items.size
  } else {
    0
  })
}

fn rows_of(request: Request, donors: [Text], piles: [Pile]) -> List<Row> {
  proved require every pile in piles { is_uniform(donors, pile) }
  claim are_labeled(request, donors, result)
  claim every turn: Int, item: Item {
    if is_in_piles(piles, turn, item) and request.models.has(item.model) {
      is_in_rows(result, turn, item)
    }
  }

  request.models.entry_list().map(entry => Row {
    name: entry.key,
    model: entry.value,
    piles: piles.filter(pile => pile.items[0].model == entry.key),
  })
}

fn piles_in(request: Request, donors: [Text], plan: Plan, unshipped: [Item]) -> List<Pile> {
  proved require unshipped == promises.items_in(plan.unshipped)
  claim every pile in result { is_uniform(donors, pile) }
  claim every turn: Int, item: Item {
    if turn <= 2 * request.schools.size and is_left_after(request, plan, turn, item) {
      is_in_piles(result, turn, item)
    }
  }

  sites = Set.of(request.schools.filter(school => school.supply is :solar).map(site => site.name))
  var piles = piles_of(donors, unshipped, Int.max_value())
  for at, shipment in plan.shipments {
    invariant every pile in piles { is_uniform(donors, pile) }
    invariant are_piled(piles, Int.max_value(), unshipped)
    invariant every done in plan.shipments[..at] {
      are_piled_with_extras(request, piles, done, done.computers)
        and are_piled_with_extras(request, piles, done, done.monitors)
    }

    turn = turn_of(request, sites, shipment)
    extras = shipment.count_extras(request.policy)
    piles.append(piles_with_extras(donors, shipment.computers, extras, turn))
    piles.append(piles_with_extras(donors, shipment.monitors, extras, turn))
  }

  piles
}

// The extras, which come last, count as left after every turn.
fn piles_with_extras(donors: [Text], items: [Item], count: Size, turn: Int) -> List<Pile> {
  claim every pile in result { is_uniform(donors, pile) }
  claim are_piled(result, turn, items[..items.size - items.last_items(count).size])
  claim are_piled(result, Int.max_value(), items.last_items(count))

  extras = items.last_items(count)
  piles_of(donors, items[..items.size - extras.size], turn)
    + piles_of(donors, extras, Int.max_value())
}

fn turn_of(request: Request, sites: Set<request.Name>, shipment: Shipment) -> Int {
  proved require sites.has(shipment.school)
    == any school in request.schools { school.name == shipment.school and school.supply is :solar }
  claim result == promises.turn_of(request, shipment)

  is_first_call = sites.has(shipment.school) and shipment.computers.all(computer => {
    model = request.models.get(computer.model) else panic("the audit has checked each model")
    model.watts <= request.policy.low_power_watts
  })

  if is_first_call { shipment.rank } else { shipment.rank + request.schools.size }
}

fn piles_of(donors: [Text], items: [Item], turn: Int) -> List<Pile> {
  claim every pile in result { is_uniform(donors, pile) }
  claim are_piled(result, turn, items)

  items.chunks_by(item => (item.model[..], item.donor[..])).map(run => {
    donor_index = donors.find(run[0].donor) else panic("the audit has checked each donor")
    Pile { items: run, donor_index, turn }
  })
}

spec fn is_uniform(donors: [Text], pile: Pile) -> Bool {
  every item in pile.items {
    item.model == pile.items[0].model and donors.get(pile.donor_index) == item.donor
  }
}

spec fn are_labeled(request: Request, donors: [Text], rows: [Row]) -> Bool {
  every row in rows {
    request.models.get(row.name) == row.model
      and every pile in row.piles { is_uniform(donors, pile) }
  }
}

spec fn are_piled(piles: [Pile], turn: Int, items: [Item]) -> Bool {
  every item in items {
    any pile in piles { pile.turn == turn and pile.items.has(item) }
  }
}

spec fn are_piled_with_extras(
  request: Request,
  piles: [Pile],
  shipment: Shipment,
  items: [Item],
) -> Bool {
  extras = promises.extras_among(request.policy, shipment, items)
  are_piled(piles, promises.turn_of(request, shipment), items[..items.size - extras.size])
    and are_piled(piles, Int.max_value(), extras)
}

spec fn is_in_piles(piles: [Pile], turn: Int, item: Item) -> Bool {
  any pile in piles { pile.turn > turn and pile.items.has(item) }
}

spec fn is_in_rows(rows: [Row], turn: Int, item: Item) -> Bool {
  (any row in rows { row.name == item.model }) and every row in rows {
    if row.name == item.model { is_in_piles(row.piles, turn, item) }
  }
}

spec fn are_in_rows(rows: [Row], turn: Int, items: [Item]) -> Bool {
  every item in items { is_in_rows(rows, turn, item) }
}

spec fn are_available(
  request: Request,
  rows: [Row],
  school: School,
  turn: Int,
  items: [Item],
) -> Bool {
  items.all_distinct(item => item.serial)
    and are_in_rows(rows, turn, items)
    and every item in items { promises.gives_to(request, item.donor, school) }
}

spec fn open_piles(piles: [Pile], allowed: [Bool], turn: Int) -> [Pile] {
  piles.filter(pile => pile.turn > turn and allowed.get(pile.donor_index) == true)
}

proof fn no_more_than_piled(piles: [Pile], allowed: [Bool], turn: Int, items: [Item]) {
  require items.all_distinct(item => item.serial)
  require every item in items {
    any pile in piles {
      pile.turn > turn and allowed.get(pile.donor_index) == true and pile.items.has(item)
    }
  }

  claim items.size <= open_piles(piles, allowed, turn).sum(pile => pile.items.size)

  open = open_piles(piles, allowed, turn)

  sizes_add_up(open)
  pigeonhole(items, item => item, open.flat_map(pile => pile.items))
}

proof fn sizes_add_up(piles: [Pile]) {
  claim piles.flat_map(pile => pile.items).size == piles.sum(pile => pile.items.size)
}
