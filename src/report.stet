// Writes a plan for people: a packing list for each shipment, and then the waiting list.

pub module

import printf
import ./plan { Plan, Shipment, Shortfall, Waiting }

const serials_per_line = 6

pub fn render(plan: Plan) -> Text {
  unshipped =
    plan.unshipped.map(batch => "  {batch.serials.size} x {batch.model} from {batch.donor}")
  lines = section("SHIPMENTS", plan.shipments.map(shipment_lines))
    + [""]
    + section("WAITING", plan.waiting.map(waiting_lines))
    + [""]
    + section("STILL IN STOCK", if unshipped.is_empty() { [] } else { [unshipped] })

  // Names come from other people's records, and mustn't be able to forge a line.
  lines.map(line => "{printf.replace_control_chars(line)}\n").join("")
}

fn section(title: Str, entries: [List<Text>]) -> List<Text> {
  if entries.is_empty() { return ["{title}: none"] }
  var lines: List<Text> = [title]
  for at, entry in entries {
    if at > 0 { lines.push("") }
    lines.extend(entry)
  }

  lines
}

fn shipment_lines(shipment: Shipment) -> List<Text> {
  size = classroom_size(shipment.seats, shipment.spares)
  school = label(shipment.rank, shipment.school, shipment.is_overdue)
  heading: List<Text> = ["{school}: {size}, {shipment.watts} W"]
  heading + item_lines(shipment)
}

fn item_lines(shipment: Shipment) -> List<Text> {
  var lines = List<Text>()
  for (model, donor), lot in shipment.lots() {
    lines.push("  {lot.size} x {model} from {donor}")
    for row in lot.chunks(serials_per_line) {
      lines.push("    {row.map(item => item.serial).join(", ")}")
    }
  }

  lines
}

fn waiting_lines(entry: Waiting) -> List<Text> {
  size = classroom_size(entry.needs.seats, entry.needs.spares)
  school = label(entry.rank, entry.school, entry.is_overdue)
  var lines: List<Text> = ["{school}: needs {size}, waiting credit {entry.waiting_credit}"]
  if entry.lacks.is_empty() {
    lines.push("  lacks {entry.needs.computers()} computers of one model")
  }

  for at, lack in entry.lacks {
    lines.push("  {if at == 0 { "lacks" } else { "or else" }} {describe(lack)}")
  }

  lines
}

fn describe(lack: Shortfall) -> Text {
  var parts = List<Text>()
  if lack.computers > 0 {
    ruled_out = lack.computers_ruled_out
    note = if ruled_out > 0 { " (donors' conditions rule out {ruled_out} in stock)" } else { "" }
    parts.push(lack.computers.with_noun("computer") + note)
  }

  if lack.watts_per_monitor is some(watts) {
    parts.push("{lack.monitors.with_noun("monitor")} of up to {watts} W")
  }

  if lack.watts > 0 { parts.push("{lack.watts} W of power") }

  "{parts.join(" and ")}, for a set of {lack.model}"
}

fn label(rank: Int, school: Str, is_overdue: Bool) -> Text {
  "#{rank} {school}{if is_overdue { " (overdue)" } else { "" }}"
}

fn classroom_size(seats: Int, spares: Int) -> Text {
  "{seats.with_noun("seat")} and {spares.with_noun("spare")}"
}
