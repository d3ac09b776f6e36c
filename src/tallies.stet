// Shows from the number of each model that no classroom can be made, without trying each set.
import ./classroom
import ./plan { Item, Shipment }
import ./promises
import ./request { Model, Request, School }

pub data Tally { name: Text, model: Model, count: Size }

pub spec fn are_of_listed_models(request: Request, tallies: [Tally]) -> Bool {
  every tally in tallies { request.models.get(tally.name) == tally.model }
}

pub spec fn cover(tallies: [Tally], items: [Item]) -> Bool {
  (every item in items {
    any tally in tallies { tally.name == item.model }
  }) and every tally in tallies { items.count(item => item.model == tally.name) <= tally.count }
}

// True if the tallied machines hold no classroom of `computers` that would suit the school.
pub fn rule_out(request: Request, school: School, tallies: [Tally], computers: Tally) -> Bool {
  proved require are_of_listed_models(request, tallies), tallies.has(computers)
  claim every shipment: Shipment {
    if result and is_made_from(request, school, tallies, shipment) {
      shipment.computers[0].model != computers.name
    }
  }

  wanted = classroom.needs_of(school, request.policy).computers()
  watts_left = school.available_watts - wanted * computers.model.watts
  prove every shipment: Shipment {
    if is_made_from(request, school, tallies, shipment)
        and shipment.computers[0].model == computers.name {
      shipment.computers.size == wanted
        and wanted <= computers.count
        and 0 <= watts_of(request, shipment.monitors) <= watts_left
    }
  } by {
    prove shipment.computers.size == wanted
    prove shipment.computers.count(item => item.model == computers.name) == wanted
    draw_alike(request, shipment.computers, computers.model.watts)
  }

  if computers.model.kind is :monitor or computers.count < wanted or watts_left < 0 { return true }
  if computers.model.kind is :laptop { return false }

  screens = tallies.filter(tally => classroom.plugs_into(tally.model, computers.model))
  cutoff = watts_of_last_needed(screens, wanted) else (watts_left + 1)
  least_watts = wanted * cutoff - savings_below(screens, cutoff)
  prove every shipment: Shipment {
    if is_made_from(request, school, tallies, shipment)
        and shipment.computers[0].model == computers.name {
      watts_of(request, shipment.monitors) >= least_watts
    }
  } by {
    prove shipment.monitors.size == wanted
    prove cover(screens, shipment.monitors)
    draw_at_least(request, screens, shipment.monitors, cutoff)
  }

  least_watts > watts_left
}

pub spec fn is_made_from(
  request: Request,
  school: School,
  tallies: [Tally],
  shipment: Shipment,
) -> Bool {
  shipment.computers.size > 0
    and promises.is_classroom(request, school, shipment)
    and promises.count_extras(request.policy, shipment) == 0
    and promises.is_within_power(request, school, shipment)
    and cover(tallies, shipment.computers)
    and cover(tallies, shipment.monitors)
}

// What the last of the `wanted` lightest monitors draws, if there are that many.
fn watts_of_last_needed(screens: [Tally], wanted: Int) -> Int? {
  var missing = wanted
  for (watts, count) in screens.map(screen => (screen.model.watts, screen.count)).sorted() {
    missing -= count
    if missing <= 0 { return watts }
  }

  none
}

fn savings_below(screens: [Tally], cutoff: Int) -> Int {
  claim result == savings(screens, cutoff)

  screens.sum(screen => screen.count * max(0, cutoff - screen.model.watts))
}

spec fn savings(screens: [Tally], cutoff: Int) -> Int {
  screens.sum(screen => screen.count * max(0, cutoff - screen.model.watts))
}

spec fn watts_of(request: Request, items: [Item]) -> Int {
  items.sum(item => promises.draw(request, item))
}

proof fn draw_alike(request: Request, items: [Item], watts: Int) {
  require every item in items { promises.draw(request, item) == watts }

  claim watts_of(request, items) == items.size * watts
}

// Monitors draw at least `cutoff` each, less all that those below it could save. That's so for any
// cutoff, and at `watts_of_last_needed` it's exactly what the lightest set draws.
proof fn draw_at_least(request: Request, screens: [Tally], monitors: [Item], cutoff: Int) {
  require are_of_listed_models(request, screens), cover(screens, monitors)
  decreases monitors.size

  claim watts_of(request, monitors) >= monitors.size * cutoff - savings(screens, cutoff)

  if monitors.last() is some(last)
      and screens.find_where(screen => screen.name == last.model) is some(at) {
    others = monitors[..monitors.size - 1]

    fewer = screens.with_item_at(at, Tally { ..screens[at], count: screens[at].count - 1 })

    // Taking the last monitor out of its tally uses up just what that monitor saves.
    prove savings(fewer, cutoff)
      == savings(screens, cutoff) - max(0, cutoff - screens[at].model.watts)
    draw_at_least(request, fewer, others, cutoff)
  }
}
