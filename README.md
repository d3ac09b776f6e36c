# Donated Computer Classrooms

A library, with a small command, that shares refurbished computers among schools as whole
classrooms. It ranks schools by pupils per working computer, builds each a set of one model with
monitors and spares, keeps within donors' conditions and each school's power, and saves low-power
computers for solar sites. It returns the shipments, and what each waiting school still lacks.

## The command

    stet build
    tmp/main examples/request.json          # prints examples/plan.txt
    tmp/main --json < examples/request.json

It exits with 0 for a plan, even if schools wait, 1 for a mistake in the request, 2 for a wrong
option or a file that can't be read, and 3 if the output was lost.

## The request

[examples/request.json](examples/request.json) is one to start from. Unknown fields are refused.

| Field | What it holds |
|-|-|
| `models` | For each model's name: its `kind` (`laptop`, `desktop` or `monitor`), the most `watts` that one draws, and, unless it's a laptop, its `connectors` (`vga`, `dvi`, `hdmi`, `displayport`, `usb_c`). Give machines that can stand in for each other one name. List an all-in-one as a laptop. |
| `donors` | For each donor's name: the conditions, all of which a school has to meet. Each is `{"regions": […]}`, `{"tags": […]}` or `{"schools": […]}`, and is met by any one of its choices. |
| `inventory` | Batches of working units, each with a `donor`, a `model` and `serials`. |
| `schools` | Each has a `name`, `region`, `pupils`, `class_size`, `working_computers`, `supply` (`grid` or `solar`) and `available_watts`, which is what's left with its existing equipment running. `tags` and `waiting_credit` are optional. |
| `policy` | Optional: `pupils_per_seat` (2), `seats_per_spare` (10) and `low_power_watts` (30). |

## The library

Add it to a project with `stet add PATH/src charity/classrooms`, where PATH is this folder. It uses
no files, clock or network. [src/request.stet](src/request.stet) has what goes in, and
[src/plan.stet](src/plan.stet) what comes out.

```stet
import charity/classrooms
import charity/classrooms/request { Batch, Model, Request, School }

fn main() {
  plan = classrooms.allocate(Request {
    models: Map.of_pairs([("T440", Model { kind: :laptop, watts: 45 })]),
    donors: Map.of_pairs([("Bank", [:regions(["North"])])]),
    inventory: [Batch { donor: "Bank", model: "T440", serials: ["A1", "A2", "A3"] }],
    schools: [School {
      name: "Hilltop", region: "North", pupils: 80, class_size: 4,
      working_computers: 0, supply: :grid, available_watts: 500,
    }],
  })

  for shipment in plan.shipments { Console.print("{shipment.school}: {shipment.watts} W") }
}
```

## How far to trust it

**Checked on every call.** The search isn't proved. `allocate` audits each plan, and panics rather
than return one that fails. The audit is proved to pass a plan only if it keeps
[these promises](src/promises.stet):
- No serial number is shipped twice, and each is in the inventory, with its true model and donor.
- Every computer and monitor goes to a school that meets its donor's conditions.
- Every shipment has enough seats and spares, all of one model, and a monitor that fits each desktop.
- No shipment draws more than its school's available power, with the spares plugged in too.
- Every school has a shipment, or is on the waiting list with the credit that it came with.

**Proved.** The ranking keeps every school, and orders them by exact pupils per working computer and
then by waiting credit. The numbers of seats and spares are the fewest that meet the policy.

**Only tested.** That schools are served in that order, that none waits while its classroom sits in
stock, that solar sites get first call, and that no machine drops off the books: these are tried on
generated rounds, against a search of every subset. So is that making up what a school lacks gets it
a classroom. Refusing a bad request, such as one that lists a school twice, and reading and printing
are tested by examples. A round of 3,000 schools and 100,000 machines takes under a second.

Schools are served one at a time, each with what the others will miss least. That doesn't always
serve as many as the best possible split would. [NOTES.md](NOTES.md) has the finer rules.
