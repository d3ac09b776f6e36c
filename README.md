# Donated Computer Classrooms

A library, with a small command, that shares refurbished computers among schools as whole
classrooms. It ranks schools by pupils per working computer, builds each a set of one model with
monitors and spares, keeps within donors' conditions and each school's power, and saves low-power
computers for solar sites. It returns the shipments, and what each waiting school still lacks.

## The command

    stet build
    tmp/main examples/request.json          # prints examples/plan.txt
    tmp/main --json < examples/request.json

It exits with 0 for a plan, even if schools wait, 1 for a mistake in the request, 2 for a wrong
option or a file that can't be read, and 3 if the output was lost.

## The request

[examples/request.json](examples/request.json) is one to start from. Unknown fields are refused.

| Field | What it holds |
|-|-|
| `models` | For each model's name: its `kind` (`laptop`, `desktop` or `monitor`), the most `watts` that one draws, and, unless it's a laptop, its `connectors` (`vga`, `dvi`, `hdmi`, `displayport`, `usb_c`). Give machines that can stand in for each other one name. List an all-in-one as a laptop. |
| `donors` | For each donor's name: the conditions, all of which a school has to meet. Each is `{"regions": […]}`, `{"tags": […]}` or `{"schools": […]}`, and is met by any one of its choices. |
| `inventory` | Batches of working units, each with a `donor`, a `model` and `serials`. |
| `schools` | Each has a `name`, `region`, `pupils`, `class_size`, `working_computers`, `supply` (`grid` or `solar`) and `available_watts`, which is what's left with its existing equipment running. `tags` and `waiting_credit` are optional. |
| `policy` | Optional: `pupils_per_seat` (2), `seats_per_spare` (10) and `low_power_watts` (30). |

## The library

Add it to a project with `stet add PATH/src charity/classrooms`, where PATH is this folder. It uses
no files, clock or network. [src/request.stet](src/request.stet) has what goes in, and
[src/plan.stet](src/plan.stet) what comes out.

```stet
import charity/classrooms
import charity/classrooms/request { Batch, Model, Request, School }

fn main() {
  plan = classrooms.allocate(Request {
    models: Map.of_pairs([("T440", Model { kind: :laptop, watts: 45 })]),
    donors: Map.of_pairs([("Bank", [:regions(["North"])])]),
    inventory: [Batch { donor: "Bank", model: "T440", serials: ["A1", "A2", "A3"] }],
    schools: [School {
      name: "Hilltop", region: "North", pupils: 80, class_size: 4,
      working_computers: 0, supply: :grid, available_watts: 500,
    }],
  })

  for shipment in plan.shipments { Console.print("{shipment.school}: {shipment.watts} W") }
}
```

## How far to trust it

**Checked on every call.** The search isn't proved. `allocate` audits each plan, and panics rather
than return one that fails. The audit is proved to pass a plan only if it keeps
[these promises](src/promises.stet):
- Each machine in the inventory is listed exactly once, as shipped or as unshipped, with its true
  model and donor, and no other is listed. So a round whose inventory is what the last one left
  can't ship a serial number again.
- Every computer and monitor goes to a school that meets its donor's conditions.
- Every shipment has the fewest seats and spares that meet the policy, all of one model, and a
  monitor that fits each desktop.
- No shipment draws more than its school's available power, with the spares plugged in too.
- Each school is listed exactly once: with a shipment, or as waiting, with the credit that it came
  with and the seats and spares that it needs.
- Ranks go by exact pupils per working computer, and then by credit, pupils and name. Both lists are
  in order of rank.
- No school waits if a classroom for it could be made from what's unshipped and what went to less
  needy schools, leaving aside the low-power classrooms that went to solar sites.
- No solar site waits if a low-power classroom for it could be made from the inventory, leaving aside
  the low-power classrooms that went to needier solar sites.

**Proved.** `allocate` refuses a request just when a batch names an unlisted model or donor, or a
serial number or a school is listed twice. [Which spellings count as one name](src/spelling.stet)
is only tested.

**Where the proofs stop.** They cover the calls of `allocate` that return, from its request to its
plan. That it does return, and never fails its own audit, is only tested. It remembers no earlier
round, so it can't notice a serial number that has gone and is then typed into a new batch.

**Only tested.** These are tried on [generated rounds](src/rounds.tests) of up to six schools, with
varied models, policies, conditions and class sizes, against [a plain version](src/plain.tests):
- Each shortfall is just enough for a classroom, and those listed need the least extra power and the
  fewest machines.
- Solar sites give up their first call only in a round where that gets another site served. None
  leaves its low-power classroom in stock if taking it would free one for a waiting school, at no
  other school's cost. This test shares the library's code for dealing out the stock.
- A grid school gets what's saved for solar sites only as a last resort. Solar rules aside, no
  school could have had computers from the unshipped stock that fewer others could use than its
  own, or a set as good that spares monitors which more others could use.
- The order of the request's lists makes no difference.

The choice among monitors, the preference for hungrier sets, and reading and printing are tested by
examples.

A round of 3,000 schools and 100,000 machines, in batches of 20, takes about half a second, or up to
two if every school is solar. The time grows with the schools times the pairs of model and donor, so
the same machines from 20,000 donors take about ten seconds.

Schools are served one at a time, each with what the others will miss least. That doesn't always
serve as many as the best possible split would. [NOTES.md](NOTES.md) has the finer rules.
