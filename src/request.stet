// What the charity knows before a round of shipments: its stock, its donors, its schools and what
// has already gone.

pub module

import json { Json }
import ./mistakes
import ./promises
import ./spelling

// The cap is far above any real figure. It keeps a count times a wattage exact in 64 bits.
pub const max_figure = 1_000_000_000

pub type Amount = Int where 0 <= it <= max_figure
pub type Positive = Int where 1 <= it <= max_figure
pub type Name = Text where not spelling.is_blank(it), "can't be blank"

pub data Request {
  round: Positive = 1,
  policy: Policy = Policy {},
  models: Map<Text, Model>,
  donors: Map<Text, List<Condition>>,  // A school has to meet all of a donor's conditions.
  inventory: List<Batch>,
  schools: List<School>,
  delivered: List<Delivery> = [],  // The record, which keeps a machine from being shipped again.
}

pub Request is Json

pub data Policy {
  pupils_per_seat: Positive = 2,
  seats_per_spare: Positive = 10,
  low_power_watts: Amount = 30,  // A computer that draws at most this is saved for solar sites.
  overdue_at: Positive? = none,  // A school with at least this much credit is overdue.
}

// Any two units of a model are interchangeable. `watts` is the most that one of them draws.
pub data Model { kind: Kind, watts: Positive, connectors: List<Connector> = [] }
  where kind is :laptop or connectors.size > 0, "a desktop or a monitor needs a connector"

// A laptop is any computer that has its own screen.
pub type Kind = laptop | desktop | monitor
pub type Connector = vga | dvi | hdmi | displayport | usb_c

// Each condition lists what's allowed, so a misspelling holds a gift back and can't misdirect it.
pub type Condition =
  | regions(List<Text>)  // The school is in one of these regions.
  | tags(List<Text>)     // It has one of these tags, such as "public" or "primary".
  | schools(List<Text>)  // It's one of these schools.

// Working units of one model from one donor.
pub data Batch { donor: Text, model: Text, serials: List<Name> }

// Units of one model from one donor that have gone. It may name what's no longer listed.
pub data Delivery { school: Text, round: Positive, donor: Text, model: Text, serials: List<Name> }

pub data School {
  name: Name,
  region: Text,
  tags: List<Text> = [],
  pupils: Positive,
  class_size: Positive,
  working_computers: Amount,
  supply: Supply,
  available_watts: Amount,  // What's left of the supply when its existing equipment is running.
  waiting_credit: Amount = 0,
  extra_spares: Amount? = none,  // None asks for as many as 0, but stays out of the next request.
} where class_size <= pupils, "class_size is more than pupils"

pub School is Json { null_is_none = false }

pub type Supply = grid | solar

pub type Mistake =
  | unknown_model(Text)
  | unknown_donor(Text)
  | repeated_serial(Text)
  | repeated_school(Text)
  | already_delivered(serial: Text, school: Text, round: Positive)
  | comma_in_serial(Text)

pub Mistake is Shown {
  fn text(self) -> Text {
    match self {
      :unknown_model(name) => "the inventory's model \"{name}\" isn't listed under models"
      :unknown_donor(name) => "the inventory's donor \"{name}\" isn't listed under donors"
      :repeated_serial(serial) => "the serial number \"{serial}\" is listed twice"
      :repeated_school(name) => "the school \"{name}\" is listed twice"
      :already_delivered(serial, school, round) =>
        "the serial number \"{serial}\" went to {school} in round {round}"
      :comma_in_serial(serial) =>
        "the serial number \"{serial}\" has a comma, so it may be a pasted list"
    }
  }
}

// Fails with the first mistake that it finds. Repeats are found however they were typed, since
// "ab1" and "AB1 " are one machine.
pub fn Request.validate(self) fails Mistake {
  claim succeeds == promises.is_valid(self)

  mistakes.refuse_any(self)
}
