# Donated Computer Classrooms

A charity receives refurbished computers in mixed batches, but a school needs enough similar
machines to teach a class. This library, and the small command that drives it, shares them out as
whole classrooms. You give it a *request*, which lists your stock, your donors and your schools. It
returns a *plan*, which says which machines go to which school, and what each waiting school lacks.

## A first plan

Save this request as first.json. It has seven laptops from one donor, and three schools.

```json
{
  "models": {
    "T440": {"kind": "laptop", "watts": 45},
    "Netbook": {"kind": "laptop", "watts": 15}
  },
  "donors": {"Bank": []},
  "inventory": [
    {"donor": "Bank", "model": "T440", "serials": ["T1", "T2", "T3", "T4"]},
    {"donor": "Bank", "model": "Netbook", "serials": ["N1", "N2", "N3"]}
  ],
  "schools": [
    {"name": "Ash", "region": "North", "pupils": 400, "class_size": 4,
     "working_computers": 1, "supply": "grid", "available_watts": 500},
    {"name": "Birch", "region": "North", "pupils": 300, "class_size": 4,
     "working_computers": 1, "supply": "grid", "available_watts": 500},
    {"name": "Cedar", "region": "North", "pupils": 200, "class_size": 4,
     "working_computers": 1, "supply": "solar", "available_watts": 100}
  ]
}
```

Then build the command and run it, from this folder.

    stet build
    tmp/main first.json

It prints this plan.

```text
SHIPMENTS
#1 Ash: 2 seats and 1 spare, 135 W
  3 x T440 from Bank
    T1, T2, T3

#3 Cedar: 2 seats and 1 spare, 45 W
  3 x Netbook from Bank
    N1, N2, N3

WAITING
#2 Birch: needs 2 seats and 1 spare, waiting credit 0
  lacks 2 computers, for a set of T440

STILL IN STOCK
  1 x T440 from Bank
```

Each class of four needs two seats and a spare, which is three laptops. Ash has the most pupils per
working computer, so it ranks first. Cedar ranks last, but it runs on solar power, so the Netbooks
are saved for it. That leaves one laptop, and Birch waits for two more.

## How a plan is made

**A classroom** is a set of computers of one model, with a monitor that fits for each desktop. It has
a seat for every two pupils of one class, and a spare for every ten seats, both rounded up. It keeps
to its donors' conditions, and to the school's power even with the spares plugged in. In one *round*
of shipments, a school gets one whole classroom or else waits.

**Schools are served in order of rank.** The school with the most pupils per working computer comes
first. A school earns one *credit* for each round that it waits. Ties go to more credit, then to more
pupils, and then by name. If you set `overdue_at`, a school with at least that much credit is
*overdue*. Overdue schools rank above all others, from the most credit down, and the plan has
`(overdue)` after their names. Without `overdue_at`, a school with some computers can wait forever.

**Low-power computers are saved for solar sites,** which are the schools that run on solar power. A
computer is low-power if it draws 30 W or less. Solar sites have *first call* on those, which means
that they choose among them before any grid school does, even an overdue one.

A site with power to spare could take the only computers that a weaker site can run. So it may
*yield*, which means that it gives up its first call and chooses in its turn. A site yields only if
it's served anyway, and only in a round where yielding gets another site served. If it then leaves a
low-power classroom in stock while a school waits, it may *go back* for that classroom, which frees
the computers that it would have had.

**Extra spares come last.** A school that's far from the workshop can ask for `extra_spares`. Once
every classroom is settled, each served school in order of rank gets as many of those as it can, from
what's left. They're of its classroom's model, with a monitor for each desktop. It may get fewer or
none, since extras keep to donors' conditions and to the school's power, even if they'll sit in a
cupboard. A grid school's extras are never low-power computers that a solar site on the list may
have. Extras count in a shipment's spares and watts, so with two of them, `4 seats and 1 spare` reads
`4 seats and 3 spares`. A waiting school gets none.

**Extras can keep even an overdue school waiting.** They never cost it a classroom in the same round,
but they use up leftovers that would have added up to one by a later round.

**For each waiting school,** the plan lists up to two ways to a classroom: the one that needs the
least extra power, and the one that needs the fewest machines. They're measured against what's still
in stock once the extras have gone.

[NOTES.md](NOTES.md) has the finer rules.

## The command

The command reads a request from a file, or else from standard input.
[examples/request.json](examples/request.json) is a fuller one to start from, with desktops and a
donor's conditions.

    tmp/main examples/request.json          # prints examples/plan.txt
    tmp/main --json < examples/request.json # prints that plan as JSON
    tmp/main --next examples/request.json   # prints the next round's request, examples/next.json

In JSON, an overdue school has `"overdue": true`, and extras come last among a shipment's computers
and monitors.

The command exits with 0 for a plan or a next request, even if schools wait. It exits with 1 for a
mistake in the request, 2 for a wrong option (such as `--next` with `--json`) or a file that can't be
read, and 3 if the output was lost.

## The request

A request has these fields, and any other is refused. Its figures are whole numbers, and none may be
over a billion.

| Field | What it holds |
|-|-|
| `models` | Under each model's name are its `kind` (`laptop`, `desktop` or `monitor`), the most `watts` that one draws, and, unless it's a laptop, its `connectors` (`vga`, `dvi`, `hdmi`, `displayport`, `usb_c`). Give machines that can stand in for each other one name. List an all-in-one as a laptop. |
| `donors` | Under each donor's name are the conditions, all of which a school has to meet. Each is `{"regions": […]}`, `{"tags": […]}` or `{"schools": […]}`, and is met by any one of its choices. |
| `inventory` | It lists batches of working machines, each with a `donor`, a `model` and `serials`. |
| `schools` | Each has a `name`, `region`, `pupils`, `class_size`, `working_computers`, `supply` (`grid` or `solar`) and `available_watts`, which is what's left with its existing equipment running. `tags`, `waiting_credit` and `extra_spares` are optional. |
| `policy` | This is optional. It can change `pupils_per_seat` (2 by default), `seats_per_spare` (10) and `low_power_watts` (30), and can set `overdue_at`. |
| `round` | This is the round's number, counting from 1, which is the default. |
| `delivered` | This is the record of what has gone, which is optional. Each entry has a `school`, `round`, `donor`, `model` and `serials`, and may name what's no longer listed. |

### Repeats

A serial number can be there only once, in the inventory and `delivered` together, and so can a
school's name in `schools`. In looking for repeats:
- Case, invisible characters and the way that an accent was typed are ignored.
- Spaces are ignored wherever they are, so `AB- 1` repeats `AB-1`.
- Every dash (Unicode's dash punctuation, and the minus sign) counts as a hyphen.
- A full-width character counts as its ordinary one.
- i, I, ı and İ count as one letter, so `IŞIK` repeats `Işık`.

Nothing else is ignored. Hyphens and accents matter, so `B1-11`, `B11-1` and `B111` are three
machines. Other look-alikes differ too, such as O and 0, or a Latin A and a Cyrillic one, so a machine
that's retyped with one of those can ship again. Everything is printed and ordered as typed, and
donors' conditions are matched exactly.

A serial number with a comma, ordinary or full-width, is refused too, in the inventory or in
`delivered`, since it may be a pasted list. Other names may have commas. A list that's pasted without
commas, such as `A1 A2 A3`, isn't noticed, and counts as one machine.

These refusals hold in the library too, and for a request that `--next` wrote earlier, which you then
have to correct by hand.

## From one round to the next

**Round 1.** Print the plan, ship it, and then write the next request from the same file. Give it a
new name, since the shell empties a file before the command can read it.

    cp examples/request.json round1.json
    tmp/main round1.json
    tmp/main --next round1.json > round2.json

[The plan](examples/plan.txt) serves Hilltop and Lakeside, and Market Road waits. So in
[round2.json](examples/next.json), the 14 machines that went are in `delivered`, and the inventory is
the four ThinkPads that are left. A served school gains its seats as working computers, loses the
watts of all that it was sent, spares included, and has no credit. A waiting school earns one credit.

**Round 2.** Add the new gifts to round2.json's `inventory`, and list any new models, donors or
schools. Do that before you print the plan, since `--next` records the plan of the file as it stands.

```json
{"donor": "City Library", "model": "Chromebook 11", "serials": ["C8", "C7", "C6", "C5"]},
{"donor": "Northbank", "model": "ThinkPad T440", "serials": ["T5"]}
```

    tmp/main round2.json
    tmp/main --next round2.json > round3.json

Market Road gets the Chromebooks, and Hilltop a second classroom, of ThinkPads. Lakeside waits, as it
has only 40 W left. Had you typed `c1` for `C5`, you'd have been told that
`the serial number "c1" went to Lakeside in round 1`.

| Computers, watts and credit | round1.json | round2.json | round3.json |
|-|-|-|-|
| Hilltop | 0, 2000, 0 | 4, 1425, 0 | 8, 1200, 0 |
| Lakeside | 3, 100, 0 | 6, 40, 0 | 6, 40, 1 |
| Market Road | 2, 150, 2 | 2, 150, 3 | 5, 90, 0 |

**A school goes on getting classrooms until you take it off the list,** however many computers it
has, while its power lasts. A solar site keeps its first call too, even against an overdue school.
`--next` also keeps `extra_spares`, so take that out if the school shouldn't get extras again.

### Corrections by hand

`--next` supposes that the plan was shipped in full, and stayed there. If not, correct the newest
request by hand. The record never changes a school's figures, so correct those too.

**When a machine comes back,** and can be sent out again, take its serial number out of `delivered`
and add it to `inventory`, under the same model and donor, so that the donor's conditions still apply.
List those again if you've dropped them. If it's scrap, leave it in `delivered`. Either way, add its
watts back to the school's `available_watts`, and lower `working_computers` if the school is now a
seat short.

**When a shipment never leaves,** take that school's entries for that round out of `delivered`, and
add each to `inventory` without its `school` and `round`. Take the shipment's seats off
`working_computers`, and add its watts back to `available_watts`. Set `waiting_credit` as if the
school had waited: what it had in that round's request, plus one for that round and for each since.
For Lakeside in round2.json, that's 3 computers, 100 W and 1 credit.

## The library

Add it to a project with `stet add PATH/src charity/classrooms`, where PATH is this folder. It uses
no files, clock or network. [src/request.stet](src/request.stet) has what goes in, and
[src/plan.stet](src/plan.stet) what comes out.

```stet
import charity/classrooms
import charity/classrooms/request { Batch, Model, Request, School }

fn main() {
  first = Request {
    models: Map.of_pairs([("T440", Model { kind: :laptop, watts: 45 })]),
    donors: Map.of_pairs([("Bank", [:regions(["North"])])]),
    inventory: [Batch { donor: "Bank", model: "T440", serials: ["A1", "A2", "A3"] }],
    schools: [School {
      name: "Hilltop", region: "North", pupils: 80, class_size: 4,
      working_computers: 0, supply: :grid, available_watts: 500,
    }],
  }

  plan = classrooms.allocate(first)
  for shipment in plan.shipments { Console.print("{shipment.school}: {shipment.watts} W") }

  second = classrooms.next_request(first)
  Console.print("{second.schools[0].available_watts} W left for round {second.round}")
}
```

## What is proved, and what is only tested

### Checked on every call

The search for a plan isn't proved. So `allocate` audits each plan, and panics rather than return
one that fails. The audit is proved to pass a plan only if it keeps
[these promises](src/promises.stet):
- Each machine in the inventory is listed exactly once, as shipped or as unshipped, with its true
  model and donor. No other machine is listed.
- Every computer and monitor goes to a school that meets its donor's conditions.
- Every shipment has just the seats and spares that the policy calls for, plus no more extras than
  its school asked for. Its computers are of one model, and each desktop has a monitor that fits.
- No shipment draws more than its school's available power, with the spares and extras plugged in too.
- No grid school's extras include a low-power computer that a solar site on the list may have.
- Each school is listed exactly once, as served or as waiting. One that waits is listed with the
  credit that it came with, and the seats and spares that it needs.
- Overdue schools rank first, from the most credit down, and only they are marked overdue. Next come
  those with the most pupils per working computer. Ties go by credit, pupils and name. The shipments
  and the waiting list are in order of rank.
- No school waits if it could have had a classroom from the machines that stayed in stock, went as
  extras or went to schools of lower rank. The exception is a solar site's low-power classroom, which
  the site may keep whatever its rank.
- A solar site waits only if no low-power classroom could be made for it, once the solar sites of
  higher rank have had their low-power classrooms.

### Proved

Once a request has been read, `allocate` and `next_request` refuse it for these mistakes, and for no
others:
- A batch names a model or a donor that isn't listed.
- A school is listed twice.
- A serial number is there twice, counting the inventory and `delivered` together.
- A serial number in either has a comma.

The next request has the next round's number, the plan's unshipped stock, and each school's new
computers, power and credit. `delivered` keeps its entries, and gains just what was shipped, under the
right school and round. Nothing else changes.

Since each plan is audited, [these hold](src/runs.stet) over any run of rounds, even with gifts and
schools added between them:
- Every machine is in stock or in `delivered` exactly once, and none is shipped in two rounds.
- All of a school's shipments together draw no more than the power that it began with.
- A school's credit never falls until it gets a classroom.

### Where the proofs stop

- That a plan comes back at all, and never fails the audit, is only tested.
- Reading the request and printing the result are only tested.
- A machine is known by its serial number, and a school by its name.
  [Which spellings count as the same](src/spelling.stet) is only tested, and has the limits that
  [Repeats](#repeats) gives.
- Each shipment's power is counted at the watts listed in its own round. If you later raise a model's
  `watts`, lower `available_watts` yourself for the schools that already have it.
- The rules for a run suppose that each round starts from the last one's `--next`. They don't cover a
  school or a `delivered` entry that you change by hand, or stock that you take out.

### Only tested

These rules are tried on [generated rounds](src/rounds.tests) of up to seven schools, with varied
models, policies, conditions and class sizes, against [a plain version](src/plain.tests):
- What a waiting school is said to lack is just enough for a classroom, and the ways that are listed
  need the least extra power and the fewest machines.
- [Solar sites yield](src/yielding.tests) only in a round where that gets another site served. No site
  leaves its low-power classroom in stock if its first call would get a waiting school served, at no
  other school's cost, even by way of other schools. These tests share the library's code for dealing
  out the stock.
- No site leaves its low-power classroom in stock if a waiting school could use what it was sent.
- The shortcuts that large rounds take keep the promises, and leave no such classroom untried.
- A grid school gets what's saved for solar sites only as a last resort.
- Solar rules aside, a school gets the computers that the fewest other schools could use, compared
  with what stays in stock. Between sets that tie, it avoids monitors that are in more demand than
  its computers. This leaves out a solar site that went back for a classroom and got it.
- Asking for extras changes nobody's classroom, and doesn't change who's served.
  [Each school in turn](src/extras.tests) gets as many as it can, which come last in its shipment, and
  leave in order of serial number.
- The order of the request's lists makes no difference to the plan, and nor do the round's number and
  a record of other machines.
- Over [runs of five rounds](src/carry.tests), each next request reads back from its JSON and is
  accepted, and its new entries are grouped and ordered as on the packing lists.

The choice among monitors and among extras, the preference for sets that draw more power, the wording
of mistakes, and which of several mistakes is named are tested by examples.

## Limits

**A plan doesn't always serve as many schools as it could.** Schools are served one at a time, each
with what the others will miss least, and there's no search for the best split. With 3 laptops of one
model and 5 of another, and schools that need 2, 3 and 3, the first may take 2 of the 3. Then the last
waits, though all could have been served.

**Solar sites are tried one at a time,** so a school can still wait where two sites would both have
to go back. Say that two sites each yield and get two T440s, and each leaves a pair of low-power
laptops in stock. A school that needs all four T440s waits, since neither site alone frees enough.

In a large round, solar sites may go back for their unused low-power classrooms together, in place of
being tried one by one. That can serve a few schools more or fewer.

**Large rounds take seconds.** A round of 3,000 schools and 100,000 machines, in batches of 20,
takes about half a second. Where solar sites yield, it usually takes up to three seconds, and the
slowest of some 250 rounds that were tried took five. [A script](test/solar.py), which needs Python
3, times some of them. The time grows with the schools times the pairs of model and donor, so the
same machines from 20,000 donors take about ten seconds, and 30,000 schools with a million machines
about twenty. A million delivered serial numbers add half a second, or about a second and 800 MB
with `--next` if each has an entry of its own.
