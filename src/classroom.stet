// What a classroom is made of, and who may have one.

pub module

import ./request { Condition, Model, Policy, School }

pub type Units = Int where 1 <= it <= 2_000_000_000

// Every seat and every spare is one computer, and a monitor too if the computer is a desktop.
pub data Needs { seats: Units, spares: Units } where seats + spares <= 2_000_000_000

pub fn Needs.computers(self) -> Units { @seats + @spares }

pub fn needs_of(school: School, policy: Policy) -> Needs {
  // The class fits with no seat to spare, and likewise the spares cover the seats.
  claim result.seats * policy.pupils_per_seat >= school.class_size
  claim (result.seats - 1) * policy.pupils_per_seat < school.class_size
  claim result.spares * policy.seats_per_spare >= result.seats
  claim (result.spares - 1) * policy.seats_per_spare < result.seats

  seats = school.class_size.ceil_div(policy.pupils_per_seat)
  Needs { seats, spares: seats.ceil_div(policy.seats_per_spare) }
}

pub fn plugs_into(monitor: Model, computer: Model) -> Bool {
  monitor.kind is :monitor
    and computer.kind is :desktop
    and monitor.connectors.any(connector => computer.connectors.has(connector))
}

pub fn allows(conditions: [Condition], school: School) -> Bool {
  conditions.all(condition => match condition {
    :regions(regions) => regions.has(school.region)
    :tags(tags) => school.tags.any(tag => tags.has(tag))
    :schools(names) => names.has(school.name)
  })
}
