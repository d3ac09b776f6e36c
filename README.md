# Donated Computer Classrooms

A library, with a small command, that shares refurbished computers among schools as whole
classrooms. It ranks schools by pupils per working computer, builds each a set of one model with
monitors and spares, keeps within donors' conditions and each school's power, and saves low-power
computers for solar sites. It returns the shipments, and what each waiting school still lacks.
It also writes the next round's request, with a record of what has gone.

## The command

    stet build
    tmp/main examples/request.json          # prints examples/plan.txt
    tmp/main --json < examples/request.json
    tmp/main --next examples/request.json   # prints examples/next.json

It exits with 0 for a plan or a next request, even if schools wait, 1 for a mistake in the request,
2 for a wrong option (such as `--next` with `--json`) or a file that can't be read, and 3 if the
output was lost.

## The request

[examples/request.json](examples/request.json) is one to start from. Unknown fields are refused.

| Field | What it holds |
|-|-|
| `models` | For each model's name: its `kind` (`laptop`, `desktop` or `monitor`), the most `watts` that one draws, and, unless it's a laptop, its `connectors` (`vga`, `dvi`, `hdmi`, `displayport`, `usb_c`). Give machines that can stand in for each other one name. List an all-in-one as a laptop. |
| `donors` | For each donor's name: the conditions, all of which a school has to meet. Each is `{"regions": […]}`, `{"tags": […]}` or `{"schools": […]}`, and is met by any one of its choices. |
| `inventory` | Batches of working units, each with a `donor`, a `model` and `serials`. |
| `schools` | Each has a `name`, `region`, `pupils`, `class_size`, `working_computers`, `supply` (`grid` or `solar`) and `available_watts`, which is what's left with its existing equipment running. `tags`, `waiting_credit` and `extra_spares` are optional. |
| `policy` | Optional: `pupils_per_seat` (2), `seats_per_spare` (10), `low_power_watts` (30) and `overdue_at` (none). |
| `round` | Optional: this round's number, from 1 (1). |
| `delivered` | Optional: the record of what has gone. Each entry has a `school`, `round`, `donor`, `model` and `serials`, and may name what's no longer listed. A serial number that's here can't be here again, or in the inventory. |

A school whose credit is at least `overdue_at` is overdue. Overdue schools rank above all others,
from the most credit down, though solar sites keep their first call on low-power computers. The plan
has `(overdue)` after their names, or `"overdue": true` in JSON.

A school that's far from the workshop can ask for `extra_spares`, a whole number from 0 to a billion.
Once every classroom is settled, each served school in order of rank gets up to that many more spares
of its classroom's model, from what's left, with a monitor for each desktop. It may get fewer or none:
extras keep to donors' conditions and the school's power, and a grid school's are never low-power
computers that a solar site on the list may have. They count in the shipment's figures, so
`4 seats and 1 spare` with two extras reads `4 seats and 3 spares`, and in JSON they come last. A
waiting school gets none, and what it lacks is measured once the extras have gone. `--next` keeps the
field, so take it out if the school shouldn't get extras with its next classroom too.

**Extras can keep even an overdue school waiting.** They never cost it a classroom in the same round,
but they use up leftovers that would have added up to one by a later round.

### Repeats

A serial number can be there only once, in the inventory and `delivered` together, and so can a
school's name in `schools`. In looking for repeats:
- Case, invisible characters and the way that an accent was typed are ignored.
- Spaces are ignored wherever they are, so `AB- 1` repeats `AB-1`.
- Every dash (Unicode's dash punctuation, and the minus sign) counts as a hyphen.
- A full-width character counts as its ordinary one.
- i, I, ı and İ count as one letter, so `IŞIK` repeats `Işık`.

Nothing else is ignored. Hyphens and accents matter, so `B1-11`, `B11-1` and `B111` are three
machines. Other look-alikes differ too, such as O and 0, or a Latin A and a Cyrillic one, so a machine
that's retyped with one of those can ship again. Everything is printed and ordered as typed, and
donors' conditions are matched exactly.

A serial number with a comma, ordinary or full-width, is refused too, in the inventory or in
`delivered`, since it may be a pasted list. Other names may have commas. A list that's pasted without
commas, such as `A1 A2 A3`, isn't noticed, and counts as one machine.

These refusals hold in the library too, and for a request that `--next` wrote earlier, which you then
have to correct by hand.

## From one round to the next

**Round 1.** Print the plan, ship it, and then write the next request from the same file. Give it a
new name, since the shell empties a file before the command can read it.

    cp examples/request.json round1.json
    tmp/main round1.json
    tmp/main --next round1.json > round2.json

[The plan](examples/plan.txt) serves Hilltop and Lakeside, and Market Road waits. So in
[round2.json](examples/next.json), the 14 machines that went are in `delivered`, and the inventory is
the four ThinkPads that are left. A served school gains its seats as working computers, loses the
watts of all that it was sent, spares included, and has no credit. A waiting school earns one credit.

**Round 2.** Add the new gifts to round2.json's `inventory`, and list any new models, donors or
schools. Do that before you print the plan, since `--next` records the plan of the file as it stands.

```json
{"donor": "City Library", "model": "Chromebook 11", "serials": ["C8", "C7", "C6", "C5"]},
{"donor": "Northbank", "model": "ThinkPad T440", "serials": ["T5"]}
```

    tmp/main round2.json
    tmp/main --next round2.json > round3.json

Market Road gets the Chromebooks, and Hilltop a second classroom, of ThinkPads. Lakeside waits, as it
has only 40 W left. Had you typed `c1` for `C5`, you'd have been told that
`the serial number "c1" went to Lakeside in round 1`.

| Computers, watts and credit | round1.json | round2.json | round3.json |
|-|-|-|-|
| Hilltop | 0, 2000, 0 | 4, 1425, 0 | 8, 1200, 0 |
| Lakeside | 3, 100, 0 | 6, 40, 0 | 6, 40, 1 |
| Market Road | 2, 150, 2 | 2, 150, 3 | 5, 90, 0 |

**A school goes on getting classrooms until you take it off the list,** however many computers it
has, while its power lasts. A solar site keeps its first call too, even against an overdue school.

`--next` supposes that the plan was shipped in full, and stayed there. If not, correct the newest
request by hand. The record never changes a school's figures, so correct those too.

**When a machine comes back,** and can be sent out again, take its serial number out of `delivered`
and add it to `inventory`, under the same model and donor, so that the donor's conditions still apply.
List those again if you've dropped them. If it's scrap, leave it in `delivered`. Either way, add its
watts back to the school's `available_watts`, and lower `working_computers` if the school is now a
seat short.

**When a shipment never leaves,** take that school's entries for that round out of `delivered`, and
add each to `inventory` without its `school` and `round`. Take the shipment's seats off
`working_computers`, and add its watts back to `available_watts`. Set `waiting_credit` as if the
school had waited: what it had in that round's request, plus one for that round and for each since.
For Lakeside in round2.json, that's 3 computers, 100 W and 1 credit.

## The library

Add it to a project with `stet add PATH/src charity/classrooms`, where PATH is this folder. It uses
no files, clock or network. [src/request.stet](src/request.stet) has what goes in, and
[src/plan.stet](src/plan.stet) what comes out.

```stet
import charity/classrooms
import charity/classrooms/request { Batch, Model, Request, School }

fn main() {
  first = Request {
    models: Map.of_pairs([("T440", Model { kind: :laptop, watts: 45 })]),
    donors: Map.of_pairs([("Bank", [:regions(["North"])])]),
    inventory: [Batch { donor: "Bank", model: "T440", serials: ["A1", "A2", "A3"] }],
    schools: [School {
      name: "Hilltop", region: "North", pupils: 80, class_size: 4,
      working_computers: 0, supply: :grid, available_watts: 500,
    }],
  }

  plan = classrooms.allocate(first)
  for shipment in plan.shipments { Console.print("{shipment.school}: {shipment.watts} W") }

  second = classrooms.next_request(first)
  Console.print("{second.schools[0].available_watts} W left for round {second.round}")
}
```

## How far to trust it

**Checked on every call.** The search for a plan isn't proved. So `allocate` audits each plan, and
panics rather than return one that fails. The audit is proved to pass a plan only if it keeps
[these promises](src/promises.stet):
- Each machine in the inventory is listed exactly once, as shipped or as unshipped, with its true
  model and donor. No other machine is listed.
- Every computer and monitor goes to a school that meets its donor's conditions.
- Every shipment has just the seats and spares that the policy calls for, plus no more extras than
  its school asked for. Its computers are of one model, and each desktop has a monitor that fits.
- No shipment draws more than its school's available power, with the spares and extras plugged in too.
- No grid school's extras include a low-power computer that a solar site on the list may have.
- Each school is listed exactly once, as served or as waiting. One that waits is listed with the
  credit that it came with, and the seats and spares that it needs.
- Overdue schools rank first, from the most credit down, and only they are marked overdue. Next come
  those with the most pupils per working computer. Ties go by credit, pupils and name. The shipments
  and the waiting list are in order of rank.
- No school waits if it could have had a classroom from the machines that stayed in stock, went as
  extras or went to schools of lower rank. The exception is a solar site's low-power classroom, which
  the site may keep whatever its rank.
- A solar site waits only if no low-power classroom could be made for it, once the solar sites of
  higher rank have had their low-power classrooms.

**Proved.** Once a request has been read, `allocate` and `next_request` refuse it for these mistakes,
and for no others:
- A batch names a model or a donor that isn't listed.
- A school is listed twice.
- A serial number is there twice, counting the inventory and `delivered` together.
- A serial number in either has a comma.

The next request has the next round's number, the plan's unshipped stock, and each school's new
computers, power and credit. `delivered` keeps its entries, and gains just what was shipped, under the
right school and round. Nothing else changes.

Since each plan is audited, [these hold](src/runs.stet) over any run of rounds, even with gifts and
schools added between them:
- Every machine is in stock or in `delivered` exactly once, and none is shipped in two rounds.
- All of a school's shipments together draw no more than the power that it began with.
- A school's credit never falls until it gets a classroom.

**Where the proofs stop.**
- That a plan comes back at all, and never fails the audit, is only tested.
- Reading the request and printing the result are only tested.
- A machine is known by its serial number, and a school by its name.
  [Which spellings count as the same](src/spelling.stet) is only tested, and has the limits that
  [Repeats](#repeats) gives.
- Each shipment's power is counted at the watts listed in its own round. If you later raise a model's
  `watts`, lower `available_watts` yourself for the schools that already have it.
- The rules for a run suppose that each round starts from the last one's `--next`. They don't cover a
  school or a `delivered` entry that you change by hand, or stock that you take out.

**Only tested.** These are tried on [generated rounds](src/rounds.tests) of up to seven schools, with
varied models, policies, conditions and class sizes, against [a plain version](src/plain.tests):
- Each shortfall is just enough for a classroom, and those listed need the least extra power and the
  fewest machines.
- Solar sites give up their first call only in a round where that gets another site served. None
  leaves its low-power classroom in stock if its first call would get a waiting school served, at no
  other school's cost, even by way of other schools. These tests share the library's code for dealing
  out the stock.
- Nor does a site leave it in stock if a waiting school could use what the site was sent.
- The shortcuts that large rounds take keep the promises, and leave no such classroom untried.
- A grid school gets what's saved for solar sites only as a last resort.
- Solar rules aside, a school gets the computers that the fewest other schools could use, compared
  with what stays in stock. Between sets that tie, it avoids monitors that are in more demand than
  its computers. This leaves out a solar site that went back for a classroom in stock.
- Asking for extras changes nobody's classroom, and nor does it change who's served.
  [Each school in turn](src/extras.tests) gets as many as it can, which come last in its shipment, and
  leave in order of serial number.
- The order of the request's lists makes no difference to the plan, and nor do the round's number and
  a record of other machines.
- Over [runs of five rounds](src/carry.tests), each next request reads back from its JSON and is
  accepted, and its new entries are grouped and ordered as on the packing lists.

The choice among monitors and among extras, the preference for sets that draw more power, and the
wording of mistakes are tested by examples.

A round of 3,000 schools and 100,000 machines, in batches of 20, takes about half a second. Where
solar sites yield, it usually takes up to three seconds, and the slowest of some 250 rounds that
were tried took five. [A script](test/solar.py), which needs Python 3, times some of them. The time
grows with the schools times the pairs of model and donor, so the same machines from 20,000 donors
take about ten seconds, and 30,000 schools with a million machines about twenty. A million delivered
serial numbers add half a second, or about a second and 800 MB with `--next` if each has an entry of
its own.

Schools are served one at a time, each with what the others will miss least. That doesn't always
serve as many as the best possible split would. In a large round, solar sites may take their unused
low-power classrooms together, in place of being tried one by one, and that can serve a few schools
more or fewer. [NOTES.md](NOTES.md) has the finer rules.
