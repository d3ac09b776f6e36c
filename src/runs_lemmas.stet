// The steps toward the rules for a run of rounds.

part of runs

proof fn valid_machines_differ(request: Request) {
  require promises.is_valid(request)

  claim are_different(machines_in(request))

  serials_of_stock(request.inventory)
  serials_of_record(request.delivered)
}

proof fn serials_of_stock(batches: [Batch]) {
  decreases batches.size

  claim have_serials(items_in(batches), promises.serials_in(batches))

  if batches.size > 0 { serials_of_stock(batches[..batches.size - 1]) }
}

proof fn serials_of_record(record: [Delivery]) {
  decreases record.size

  claim have_serials(items_gone(record), promises.serials_gone(record))

  if record.size > 0 { serials_of_record(record[..record.size - 1]) }
}

spec fn have_serials(items: [Item], serials: [Name]) -> Bool {
  items.size == serials.size and every at in 0..items.size { items[at].serial == serials[at] }
}

proof fn ships_nothing_recorded(step: Step) {
  require is_sound(step)

  claim every gone in items_gone(step.request.delivered) {
    every item in shipped_items(step.plan) {
      spelling.key(item.serial) != spelling.key(gone.serial)
    }
  }

  valid_machines_differ(step.request)
  halves_differ(items_in(step.request.inventory), items_gone(step.request.delivered))
}

proof fn halves_differ(first: [Item], second: [Item]) {
  require are_different(first + second)

  claim every a in first {
    every b in second { spelling.key(a.serial) != spelling.key(b.serial) }
  }
}

proof fn machines_are_kept(step: Step) {
  require is_sound(step)

  claim is_permutation(machines_in(step.next), machines_in(step.request))
  claim are_different(machines_in(step.next))

  valid_machines_differ(step.request)
  same_items_are_a_permutation(promises.listed_items(step.plan), items_in(step.request.inventory))
  record_grows(step)
  permutation_distinct(
    machines_in(step.next),
    machines_in(step.request),
    item => spelling.key(item.serial),
  )
}

proof fn same_items_are_a_permutation(a: [Item], b: [Item]) {
  require a.all_distinct(item => item.serial), b.all_distinct(item => item.serial)
  require promises.have_same_items(a, b)

  claim is_permutation(a, b)
}

proof fn record_grows(step: Step) {
  require follows(step.request, step.plan, step.next)

  claim is_permutation(
    items_gone(step.next.delivered),
    items_gone(step.request.delivered) + shipped_items(step.plan),
  )
}

proof fn stays_in_the_record(steps: [Step], earlier: Int, later: Int) {
  require is_run(steps), 0 <= earlier < later < steps.size
  decreases later

  claim every item in shipped_items(steps[earlier].plan) {
    items_gone(steps[later].request.delivered).has(item)
  }

  record_grows(steps[later - 1])
  if earlier < later - 1 { stays_in_the_record(steps, earlier, later - 1) }
}

proof fn power_is_deducted(step: Step, school: School, carried: School) {
  require is_sound(step), is_carried(step.plan, school, carried)

  claim watts_sent(step, school.name) == school.available_watts - carried.available_watts

  promises.each_school_is_listed_once(step.request, step.plan)
}
