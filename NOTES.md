# Notes

## Open questions
- **Do spares count against the power limit?** They do, so a school that plugs in all that it was
  sent is still safe. A site that could run the seats but not the spares has to wait.
- **How is waiting credit earned, and what is it worth?** The charity sets it, and it comes back
  unchanged. It only breaks ties in need, which includes every two schools with no working computer.
  So a school with some computers can wait forever while needier ones keep joining the list.
- **How far are low-power machines saved?** A solar site that can make a classroom of them comes
  before any grid school, however needy. They aren't held back for a solar site that can't use them
  yet, if a grid school has nothing else. So a solar site with 200 computers comes before a grid
  school with none. Low-power monitors aren't saved, except for low-power desktops.
- **Should a solar site that can run ordinary computers yield for a grid school too?** It yields only
  for solar sites. So a needier grid school with a weak supply can wait, while ordinary computers that
  the site could have run stay in stock.
- **May yielding cost a grid school its classroom?** It may, even for a solar site that's less needy.
  And since sites yield together, one can get ordinary computers while a grid school gets low-power
  ones. Forbidding that would serve fewer schools.
- **Should a round search for the split that serves the most schools?** It serves one school at a
  time. With 3 laptops of one model and 5 of another, and schools that need 2, 3 and 3, the first may
  take 2 of the 3. Then the last waits, though all could have been served.
- **Should it remember what earlier rounds shipped?** It doesn't, so a serial number that has gone and
  is typed into a new batch is shipped again. The request would need a list of those that have gone.
- **What's a usable classroom?** A seat for every two pupils of one class, and a spare for every ten
  seats, both rounded up. The request can change both numbers.

## Rules that must always hold
1. No machine is promised twice: each serial number goes to at most one school, and is one that we have.
2. No machine goes to a school that its donor ruled out.
3. A school that gets anything can teach a class with it: enough computers of one model, a monitor
   that plugs into each desktop, and spares that can stand in for any seat.
4. A school that gets nothing stays on the list, with its waiting credit intact.
5. No shipment draws more power than its school has.
6. No school waits while a classroom for it stays in the warehouse or goes to less needy schools,
   except that solar sites have first call on low-power computers.

## Other rules
- A school gets at most one classroom in a round. Its existing computers set its rank, but don't
  count toward the classroom.
- After need and credit, ties go to the school with more pupils, and then by name. The order of the
  request's lists never matters.
- A school that can't be served doesn't hold up those below it.
- A classroom may mix donors, and models of monitor. Each spare desktop has a spare monitor.
- A solar site's first call includes the monitors for its low-power desktops.
- A solar site that can run ordinary computers gives up its first call only if it's served anyway,
  and only in a round where yielding gets another solar site served. The sites that can yield do so
  together. One whose low-power classroom would then stay in stock keeps its first call, if that
  frees a classroom for a waiting school and costs no other school its own.
- A grid school gets low-power computers that a solar site on the list may have only as a last resort.
- Otherwise a school gets the computers that the fewest schools on the list could use. In a tie it
  avoids a set whose monitors more schools could use than that, and then gets what draws the most.
  A school counts as able to use a monitor if it has the power for one at every seat and spare.
- What a school lacks is measured against the stock that's left, for that school alone, so two
  schools may be counting on the same leftovers.
- Up to two ways to a classroom are listed: the one that needs the least extra power, and the one
  that needs the fewest machines. They may name a listed model that isn't in stock.
- A missing monitor is taken to draw as little as the thriftiest listed model that fits, or 20 W if
  none does.
- Serial numbers or school names are refused as repeats if they differ only in case, in surrounding
  spaces, in invisible characters, or in how an accent or a gap between words was typed. Look-alikes
  such as O and 0 count as different. Everything else is matched exactly, so a misspelled condition
  rules a school out.
- No figure in a request may be over a billion, which keeps the arithmetic exact.
