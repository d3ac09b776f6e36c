// Carries one round into the next, supposing that its plan was shipped in full.
import ./plan { Plan, Shipment }
import ./request { Amount, Delivery, Positive, Request, School, max_figure }

pub fn over(request: Request, plan: Plan) -> Request {
  shipments = Map.of(plan.shipments, shipment => (shipment.school, shipment))
  Request {
    ..request,
    round: raised(request.round, 1),
    inventory: plan.unshipped,
    schools: request.schools.map(school => match shipments.get(school.name) {
      some(shipment) => served(school, shipment)
      none => School { ..school, waiting_credit: raised(school.waiting_credit, 1) }
    }),
    delivered: request.delivered
      + plan.shipments.flat_map(shipment => entries_for(shipment, request.round)),
  }
}

fn served(school: School, shipment: Shipment) -> School {
  School {
    ..school,
    working_computers: raised(school.working_computers, shipment.seats),
    available_watts: school.available_watts - shipment.watts,
    waiting_credit: 0,
  }
}

fn entries_for(shipment: Shipment, round: Positive) -> List<Delivery> {
  shipment.lots().map(((model, donor), lot) => {
    Delivery { school: shipment.school, round, donor, model, serials: lot.map(item => item.serial) }
  })
}

// A figure stops at the most that a request may hold, so that the next one can be read.
fn raised(figure: Amount, gain: Int) -> Amount { min(figure + gain, max_figure) }
