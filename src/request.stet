// What the charity knows before a round of shipments: its stock, its donors, its schools and what
// has already gone.

pub module

import json { Json }
import ./promises
import ./spelling

// The cap is far above any real figure. It keeps a count times a wattage exact in 64 bits.
pub const max_figure = 1_000_000_000

pub type Amount = Int where 0 <= it <= max_figure
pub type Positive = Int where 1 <= it <= max_figure
pub type Name = Text where not spelling.is_blank(it), "can't be blank"

pub data Request {
  round: Positive = 1,
  policy: Policy = Policy {},
  models: Map<Text, Model>,
  donors: Map<Text, List<Condition>>,  // A school has to meet all of a donor's conditions.
  inventory: List<Batch>,
  schools: List<School>,
  delivered: List<Delivery> = [],  // The record, which keeps a machine from being shipped again.
}

pub Request is Json

pub data Policy {
  pupils_per_seat: Positive = 2,
  seats_per_spare: Positive = 10,
  low_power_watts: Amount = 30,  // A computer that draws at most this is saved for solar sites.
  overdue_at: Positive? = none,  // A school with at least this much credit is overdue.
}

// Any two units of a model are interchangeable. `watts` is the most that one of them draws.
pub data Model { kind: Kind, watts: Positive, connectors: List<Connector> = [] }
  where kind is :laptop or connectors.size > 0, "a desktop or a monitor needs a connector"

// A laptop is any computer that has its own screen.
pub type Kind = laptop | desktop | monitor
pub type Connector = vga | dvi | hdmi | displayport | usb_c

// Each condition lists what's allowed, so a misspelling holds a gift back and can't misdirect it.
pub type Condition =
  | regions(List<Text>)  // The school is in one of these regions.
  | tags(List<Text>)     // It has one of these tags, such as "public" or "primary".
  | schools(List<Text>)  // It's one of these schools.

// Working units of one model from one donor.
pub data Batch { donor: Text, model: Text, serials: List<Name> }

// Units of one model from one donor that have gone. It may name what's no longer listed.
pub data Delivery { school: Text, round: Positive, donor: Text, model: Text, serials: List<Name> }

pub data School {
  name: Name,
  region: Text,
  tags: List<Text> = [],
  pupils: Positive,
  class_size: Positive,
  working_computers: Amount,
  supply: Supply,
  available_watts: Amount,  // What's left of the supply when its existing equipment is running.
  waiting_credit: Amount = 0,
  extra_spares: Amount? = none,  // None asks for as many as 0, but stays out of the next request.
} where class_size <= pupils, "class_size is more than pupils"

pub School is Json { null_is_none = false }

pub type Supply = grid | solar

pub type Mistake =
  | unknown_model(Text)
  | unknown_donor(Text)
  | repeated_serial(Text)
  | repeated_school(Text)
  | already_delivered(serial: Text, school: Text, round: Positive)
  | comma_in_serial(Text)

pub Mistake is Shown {
  fn text(self) -> Text {
    match self {
      :unknown_model(name) => "the inventory's model \"{name}\" isn't listed under models"
      :unknown_donor(name) => "the inventory's donor \"{name}\" isn't listed under donors"
      :repeated_serial(serial) => "the serial number \"{serial}\" is listed twice"
      :repeated_school(name) => "the school \"{name}\" is listed twice"
      :already_delivered(serial, school, round) =>
        "the serial number \"{serial}\" went to {school} in round {round}"
      :comma_in_serial(serial) =>
        "the serial number \"{serial}\" has a comma, so it may be a pasted list"
    }
  }
}

// Repeats are found however they were typed, since "ab1" and "AB1 " are one machine.
pub fn Request.validate(self) fails Mistake {
  claim succeeds == promises.is_valid(self)

  spec in_stock = promises.serials_in(@inventory)
  spec recorded = promises.serials_gone(@delivered)
  proof distinct_together(in_stock, recorded)

  for batch in @inventory { refuse_commas(batch.serials) }
  for entry in @delivered { refuse_commas(entry.serials) }

  gone = index_by_serial(@delivered)
  var serials = Set<Text>()
  for at, batch in @inventory {
    invariant has_a_key_for_each(serials, promises.serials_in(@inventory[..at]))
    invariant every key in serials { not gone.has(key) }

    if not @models.has(batch.model) { fail :unknown_model(batch.model) }
    if not @donors.has(batch.donor) { fail :unknown_donor(batch.donor) }
    spec earlier = promises.serials_in(@inventory[..at])
    prove (earlier + batch.serials).is_prefix_of(in_stock)
    for position, serial in batch.serials {
      invariant has_a_key_for_each(serials, earlier + batch.serials[..position])

      key = spelling.key(serial)
      if gone.get(key) is some(entry) {
        fail :already_delivered(serial, @delivered[entry].school, @delivered[entry].round)
      }

      if not serials.add(key) { fail :repeated_serial(serial) }
    }
  }

  refuse_namesakes(@schools)
}

fn refuse_commas(serials: [Name]) fails Mistake {
  claim succeeds == promises.have_no_commas(serials)

  for serial in serials {
    if serial.contains(",") or serial.contains("，") { fail :comma_in_serial(serial) }
  }
}

fn refuse_namesakes(schools: [School]) fails Mistake {
  claim succeeds == schools.all_distinct(school => spelling.key(school.name))

  var names = Set<Text>()
  for at, school in schools {
    invariant every done in schools[..at] { names.has(spelling.key(done.name)) }
    invariant every key in names {
      any done in schools[..at] { spelling.key(done.name) == key }
    }

    if not names.add(spelling.key(school.name)) { fail :repeated_school(school.name) }
  }
}

// Maps the key of each serial number in the record to the position of its entry.
fn index_by_serial(record: [Delivery]) -> Map<Text, Size> fails Mistake {
  claim succeeds == promises.serials_gone(record).all_distinct(serial => spelling.key(serial))
  claim if succeeds { indexes(result, promises.serials_gone(record)) }

  var positions = Map<Text, Size>()
  for at, entry in record {
    invariant indexes(positions, promises.serials_gone(record[..at]))

    spec earlier = promises.serials_gone(record[..at])
    prove (earlier + entry.serials).is_prefix_of(promises.serials_gone(record))
    for position, serial in entry.serials {
      invariant indexes(positions, earlier + entry.serials[..position])

      key = spelling.key(serial)
      if positions.has(key) { fail :repeated_serial(serial) }
      positions[key] = at
    }
  }

  positions
}

spec fn indexes(positions: Map<Text, Size>, names: [Name]) -> Bool {
  names.all_distinct(name => spelling.key(name))
    and (every name in names { positions.has(spelling.key(name)) })
    and every key, _ in positions {
      any name in names { spelling.key(name) == key }
    }
}

proof fn distinct_together(first: [Name], second: [Name]) {
  claim (first + second).all_distinct(name => spelling.key(name))
    == (first.all_distinct(name => spelling.key(name))
      and second.all_distinct(name => spelling.key(name))
      and every a in first {
        every b in second { spelling.key(a) != spelling.key(b) }
      })
}

spec fn has_a_key_for_each(keys: Set<Text>, names: [Name]) -> Bool {
  names.all_distinct(name => spelling.key(name))
    and (every name in names { keys.has(spelling.key(name)) })
    and every key in keys {
      any name in names { spelling.key(name) == key }
    }
}
