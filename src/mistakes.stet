// Looks for the mistakes in a request. The order of the checks decides which of several is named.
import ./promises { serials_gone, serials_in }
import ./register { Register, Repeat, are_distinct }
import ./request { Delivery, Mistake, Name, Request, School }
import ./spelling

pub fn refuse_any(request: Request) fails Mistake {
  claim succeeds == promises.is_valid(request)

  proof register.distinct_either_way(serials_in(request.inventory), serials_gone(request.delivered))

  for batch in request.inventory { refuse_commas(batch.serials) }
  for entry in request.delivered { refuse_commas(entry.serials) }
  refuse_bad_batches(request, register_record(request.delivered))
  refuse_namesakes(request.schools)
}

fn refuse_commas(serials: [Name]) fails Mistake {
  claim succeeds == promises.have_no_commas(serials)

  for serial in serials {
    if serial.contains(",") or serial.contains("，") { fail :comma_in_serial(serial) }
  }
}

// Registers each serial number in the record under the position of its entry.
fn register_record(record: [Delivery]) -> Register fails Mistake {
  claim succeeds == are_distinct(serials_gone(record))
  claim if succeeds { result.names == serials_gone(record) }

  var serials = Register.new()
  for at, entry in record {
    invariant serials.names == serials_gone(record[..at])

    prove (serials.names + entry.serials).is_prefix_of(serials_gone(record))
    if serials.add(entry.serials, at) is some(repeat) { fail :repeated_serial(repeat.name) }
  }

  serials
}

// `serials` starts with those of the record.
fn refuse_bad_batches(request: Request, take serials: Register) fails Mistake {
  spec gone = old serials.names
  spec are_listed = every batch in request.inventory {
    request.models.has(batch.model) and request.donors.has(batch.donor)
  }

  claim succeeds == (are_listed and are_distinct(gone + serials_in(request.inventory)))

  for at, batch in request.inventory {
    invariant serials.names == gone + serials_in(request.inventory[..at])

    if not request.models.has(batch.model) { fail :unknown_model(batch.model) }
    if not request.donors.has(batch.donor) { fail :unknown_donor(batch.donor) }
    prove (serials.names + batch.serials).is_prefix_of(gone + serials_in(request.inventory))
    if serials.add(batch.serials) is some(repeat) { fail mistake_in_stock(request, repeat) }
  }
}

fn mistake_in_stock(request: Request, repeat: Repeat) -> Mistake {
  at = repeat.entry else return :repeated_serial(repeat.name)
  :already_delivered(repeat.name, request.delivered[at].school, request.delivered[at].round)
}

fn refuse_namesakes(schools: [School]) fails Mistake {
  claim succeeds == schools.all_distinct(school => spelling.key(school.name))

  var names = Register.new()
  if names.add(schools.map(school => school.name)) is some(repeat) {
    fail :repeated_school(repeat.name)
  }
}
