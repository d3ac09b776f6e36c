import ./classroom { Needs }
import ./plan { Waiting }
import ./samples { batch, request_for, school }

fn item(number: Int, model: Str, donor: Str = "open") -> Item {
  Item { serial: "{donor}-{model}-{number}", model, donor }
}

fn pair(first: Int, model: Str) -> List<Item> { [item(first, model), item(first + 1, model)] }

fn shipment_to(name: Str, first: Int) -> Shipment {
  computers = pair(first, "mini")
  monitors = pair(first, "led")
  Shipment { school: name, rank: 1, seats: 1, spares: 1, watts: 60, computers, monitors }
}

// Each slip breaks just one promise.
type Slip =
  | serial_twice
  | unknown_serial
  | donor_ignored
  | donor_relabeled
  | no_spare
  | mixed_models
  | monitor_missing
  | wrong_connector
  | over_power
  | power_understated
  | unknown_school
  | school_dropped
  | credit_lost

test "a sound plan passes, and each slip is caught" {
  schools = [school("a", 200, 2), school("b", 200, 2), School { ..school("c"), waiting_credit: 3 }]
  others = [batch(1, "mini", "northern"), batch(1, "netbook"), batch(1, "lcd"), batch(2, "tower")]
  request = request_for(schools, [batch(4, "mini"), batch(4, "led")] + others)
  var plan = Plan {
    shipments: [shipment_to("a", 1), shipment_to("b", 3)],
    waiting: [
      Waiting {
        school: "c",
        rank: 3,
        waiting_credit: 3,
        needs: Needs { seats: 2, spares: 1 },
        lacks: [],
      },
    ],
    unshipped: [],
  }

  expect passes(request, plan)

  edit sent = plan.shipments[0]
  match each(Slip.all) {
    :serial_twice => sent.monitors[1] = item(3, "led")
    :unknown_serial => sent.computers[1] = item(9, "mini")
    :donor_ignored => sent.computers[1] = item(1, "mini", "northern")
    :donor_relabeled => sent.computers[1] = Item { ..item(1, "mini", "northern"), donor: "open" }
    :no_spare => {
      sent.computers.truncate(1)
      sent.monitors.truncate(1)
      sent = Shipment { ..sent, spares: 0, watts: 30 }
    }
    :mixed_models => sent = Shipment {
      ..sent,
      computers: [item(1, "mini"), item(1, "netbook")],
      watts: 55,
    }
    :monitor_missing => sent = Shipment { ..sent, monitors: [item(1, "led")], watts: 50 }
    :wrong_connector => sent = Shipment {
      ..sent,
      monitors: [item(1, "led"), item(1, "lcd")],
      watts: 80,
    }
    :over_power => sent = Shipment { ..sent, computers: pair(1, "tower"), watts: 220 }
    :power_understated => sent.computers = pair(1, "tower")
    :unknown_school => sent.school = "z"
    :school_dropped => plan.waiting.clear()
    :credit_lost => plan.waiting[0].waiting_credit = 0
  }

  expect not passes(request, plan)
}
