// Shows the plan for a request in a form that an example can compare.
import json
import ./classrooms { allocate }
import ./report
import ./request { Batch, Policy, Request, School }
import ./samples { request_for }

// Sums up a plan as "a: 3 open-tower, 3 open-lcd; b waits".
pub fn outcome(schools: [School], inventory: [Batch], policy: Policy = Policy {}) -> Text {
  plan = allocate(Request { ..request_for(schools, inventory), policy })
  sent = plan.shipments.map(shipment => {
    var counts = Map<Text, Int>()
    for item in shipment.computers + shipment.monitors {
      counts.increment("{item.donor}-{item.model}")
    }

    "{shipment.school}: {counts.map((lot, count) => "{count} {lot}").join(", ")}"
  })

  (sent + plan.waiting.map(entry => "{entry.school} waits")).join("; ")
}

// Reads the request from JSON and prints its plan, as the command does.
pub fn expect_plan(request: Request, plan: Str) {
  read = json.decode_strict<Request>(json.encode(request))
  expect report.render(allocate(read)) == "{plan}\n"
}
