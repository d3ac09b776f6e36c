# Notes

## Open questions
None.

## Rules that must always hold
1. No machine is promised twice: each serial number goes to at most one school, and is one that we have.
2. No machine goes to a school that its donor ruled out.
3. A school that gets anything can teach a class with it: enough computers of one model, a monitor
   that plugs into each desktop, and spares that can stand in for any seat.
4. A school that gets nothing stays on the list, with its waiting credit intact.
5. No shipment draws more power than its school has.
6. No school waits while a classroom for it stays in the warehouse or goes to schools of lower rank,
   except that solar sites have first call on low-power computers.
7. Asking for extras never changes which schools are served in that round, or takes a machine from
   anyone's classroom.
8. No school gets more extras than it asked for.
9. No machine or school is accepted twice under spellings that count as the same.
10. No solar site leaves its low-power classroom in stock if taking it would get a waiting school
    served, at no other school's cost.

Over any run of rounds joined by `--next`, with new gifts added between them:

11. Every machine is in stock or in the record exactly once, so none is shipped twice.
12. All of a school's shipments together draw no more than the power that it began with.
13. A school's credit never falls until it gets a classroom.

## Other rules

### Rank
- Overdue schools come first, from the most credit down. Next comes need, and then credit, more
  pupils and name. Every rule that favors one school over another follows this rank.
- Unless a school is overdue, its credit only breaks ties in need, which includes every two schools
  with no working computer. So without `overdue_at`, a school with some computers can wait forever.
- A school that can't be served doesn't hold up those below it, even if it's overdue.
- The order of the request's lists never matters to the plan.

### Classrooms
- A usable classroom has a seat for every two pupils of one class, and a spare for every ten seats,
  both rounded up. The request can change both numbers.
- A school gets at most one classroom in a round. Its existing computers set its rank, but don't
  count toward the classroom.
- Spares count against the power limit, so a school that plugs in all that it was sent is still safe.
  A site that could run the seats but not the spares has to wait.
- A classroom may mix donors, and models of monitor. Each spare desktop has a spare monitor.
- Schools are served one at a time, with no search for the split that serves the most. With 3 laptops
  of one model and 5 of another, and schools that need 2, 3 and 3, the first may take 2 of the 3.
  Then the last waits, though all could have been served.
- Solar rules aside, a school gets the computers that the fewest schools on the list could use. In a
  tie it avoids a set whose monitors more schools could use than that, and then gets what draws the
  most. A school counts as able to use a monitor if it has the power for one at every seat and spare.

### Solar sites
- A solar site that can make a classroom of low-power computers comes before any grid school for
  them, however needy or overdue. They aren't held back for a site that can't use them yet, but a
  grid school gets those that a site on the list may have only as a last resort.
- A site's first call includes the monitors for its low-power desktops. Low-power monitors aren't
  otherwise saved.
- A solar site that can run ordinary computers gives up its first call only if it's served anyway,
  and only in a round where yielding gets another solar site served. The sites that can yield start
  by doing so together. In a round of hundreds of schools where one site after another is stranded,
  those that got low-power computers anyway all get their first call back too.
- A site whose low-power classroom would then stay in stock gets its first call back, or else goes
  back for just that classroom, if either gets a waiting school served and costs no school its own.
  The others choose again, so the school that gains needn't get the site's computers.
- It also goes back for it if a waiting school could use what the site was sent. What it frees then
  goes by rank, so a school may lose its classroom when the others choose again.
- Where there are too many such sites to try, which takes a round of some dozens of schools at least,
  they all go back, for as long as the stock lasts. Those whose computers a waiting school could use
  go first, and then it's by rank. That too may cost a school its classroom.
- No site goes back if the whole stock has no classroom for any waiting school.
- A site that goes back for a classroom has it after the first calls, and before anyone else. It
  keeps it even if one that's in less demand is then left in stock.
- A site never yields for a grid school. So a grid school of higher rank with a weak supply can wait,
  while ordinary computers that the site could have run stay in stock.
- Yielding may cost a grid school its classroom, even for a site of lower rank. And since sites start
  by yielding together, one can get ordinary computers while a grid school gets low-power ones.

### Extra spares
- Once every classroom is settled, each served school in order of rank gets as many extras as it can,
  up to its `extra_spares`. Solar sites have no first call here. A waiting school gets none.
- Extras are of the classroom's model, and each desktop has a monitor that fits. They keep to donors'
  conditions, and to the power that the classroom leaves. A classroom's monitors aren't swapped for
  thriftier ones to make room.
- A grid school never gets, as an extra, a low-power computer that a solar site on the list may have.
  That holds even if the site has been served, or couldn't use it. It may get any other.
- Extras count against the power limit, even if they'll sit in a cupboard. So a remote site with a
  weak supply may get none.
- A school takes the extras that the fewest schools could use for a classroom, but takes the lightest
  monitors if that gets it more. It doesn't look ahead to the extras that others ask for.
- Extras come last among a shipment's computers and monitors, and count in its spares and its watts.
- `extra_spares` can't be `null`. `--next` keeps it as given, so a school gets extras with each
  classroom until the field is taken out.

### What a school lacks
- It's measured against the stock that's left once the extras have gone, for that school alone, so
  two schools may be counting on the same leftovers. Its own extras are no part of what it needs.
- Up to two ways to a classroom are listed: the one that needs the least extra power, and the one
  that needs the fewest machines. They may name a listed model that isn't in stock.
- A missing monitor is taken to draw as little as the thriftiest listed model that fits, or 20 W if
  none does.

### The request and its record
- README.md says which spellings count as the same. That's only for finding repeats. Everything else
  is matched exactly, so a misspelled condition rules a school out.
- A serial number in `delivered` is refused if it's blank, is there twice, or is in the inventory too.
  Otherwise the record doesn't affect the plan. Its names and rounds aren't compared with the rest of
  the request, so an entry may even be from a later round.
- No figure in a request may be over a billion, which keeps the arithmetic exact. That includes
  rounds and `overdue_at`.

### The next request
- It supposes that the plan was shipped in full. A served school gains the seats as working computers,
  loses the watts of the whole shipment, and has no credit. A waiting school earns one credit,
  whatever kept it waiting.
- Its inventory is the plan's unshipped stock, so batches of one model and donor are merged, and
  batches and serial numbers are sorted.
- The record gains an entry for each model and donor in a shipment, in order of rank and then as on
  the packing list. Everything else is unchanged, and in the order given.
- A round, a credit or a count of computers that would pass a billion stays at a billion.
