# Notes

## Open questions
None.

## Rules that must always hold
A run is any series of rounds joined by `--next`, with new gifts added between them.

1. No machine is promised twice, in a round or over a run. Each one that's shipped is one that we
   have, and every machine is in stock or in the record exactly once.
2. No machine goes to a school that its donor ruled out.
3. A school that gets anything can teach a class with it: enough computers of one model, a monitor
   that plugs into each desktop, and spares that can stand in for any seat.
4. A school that gets nothing stays on the list, and its credit never falls until it gets a classroom.
5. A school's shipments never draw more than the power that it began with, alone or together over a run.
6. No school waits while a classroom for it stays in the warehouse or goes to schools of lower rank,
   except that solar sites have first call on low-power computers.
7. No school gets more extras than it asked for, and asking never changes which schools are served in
   that round, or takes a machine from anyone's classroom.
8. No machine or school is accepted twice under spellings that count as the same.
9. No solar site leaves its low-power classroom in stock if taking it would get a waiting school
   served, at no other school's cost.

## Other rules
These add to SPEC.md and README.md, and use README.md's terms.

### Rank
- Every rule that favors one school over another follows rank.
- All schools with no working computer tie in need.
- A school that can't be served doesn't hold up those below it, even if it's overdue.

### Classrooms
- A school's existing computers set its rank, but don't count toward its classroom.
- A classroom may mix donors, and models of monitor.
- Of the sets that other schools would miss equally, a school gets the one that draws the most. A
  school counts as able to use a monitor if it has the power for one at every seat and spare.

### Solar sites
- Low-power computers aren't held back for a site that can't use them yet. A grid school may have
  them as its last resort.
- A site's first call includes the monitors for its low-power desktops. Low-power monitors aren't
  otherwise saved.
- The sites that can run ordinary computers start by yielding together, so one can get ordinary
  computers while a grid school gets low-power ones. A site that's then not served gets its first call
  back. In a round of hundreds of schools where that happens to one site after another, so do all
  those that got low-power computers anyway.
- A site never yields for a grid school. So a grid school of higher rank with a weak supply can wait,
  while ordinary computers that the site could have run stay in stock. Yielding may also cost a grid
  school its classroom, even for a site of lower rank.
- A site that leaves a low-power classroom in stock takes it in these cases, unless even the whole
  stock has no classroom for any waiting school:
  - A waiting school is then served, and no school loses its own. The site is tried with its first
    call back, and then with just that classroom.
  - A waiting school could use what the site was sent.
  - There are too many such sites to try, which takes a round of some dozens of schools at least.
    Then they all go back while the stock lasts, starting with those whose computers a waiting school
    could use, and then by rank.

  A site that goes back has its classroom after the first calls and before anyone else, and keeps it
  even if one that's in less demand is then left. If it's gone by then, the site chooses in its turn.
  The others choose again, so the school that gains needn't get the site's computers, and in the last
  two cases a school may lose its classroom.

### Extra spares
- Solar sites have no first call on extras. But a grid school's extras are never what's saved for a
  site, even if that site has been served or couldn't use it.
- A school takes the extras that the fewest schools could use for a classroom, but takes the lightest
  monitors if that gets it more. It doesn't look ahead to the extras that others ask for, and its
  classroom's monitors aren't swapped for thriftier ones to make room.
- `extra_spares` can't be `null`.

### What a school lacks
- It's measured for that school alone, so two schools may be counting on the same leftovers. Its own
  extras are no part of what it needs.
- It may name a listed model that isn't in stock.
- A missing monitor is taken to draw as little as the thriftiest listed model that fits, or 20 W if
  none does.

### The request and its record
- The spelling rule is only for finding repeats. Everything else is matched exactly, so a misspelled
  condition rules a school out.
- A serial number can't be blank, in the record or in stock.
- The record's names and rounds aren't compared with the rest of the request, so an entry may even be
  from a later round.

### The next request
- Batches of one model and donor are merged, and batches and serial numbers are sorted.
- The record gains an entry for each model and donor in a shipment, in order of rank and then as on
  the packing list.
- A round, a credit or a count of computers that would pass a billion stays at a billion.
