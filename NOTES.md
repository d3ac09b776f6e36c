# Notes

## Open questions
- **Do spares count against the power limit?** They do, so a school that plugs in all that it was
  sent is still safe. A site that could run the seats but not the spares has to wait.
- **How is waiting credit earned, and what is it worth?** The charity sets it, and it comes back
  unchanged. It only breaks ties in need, which includes every two schools with no working computer.
  So a school with some computers can wait forever while needier ones keep joining the list.
- **How far are low-power machines saved?** A solar site that can make a classroom of them comes
  before any grid school, however needy. They aren't held back for a solar site that can't use them
  yet, if a grid school has nothing else.
- **What's a usable classroom?** A seat for every two pupils of one class, and a spare for every ten
  seats, both rounded up. The request can change both numbers.

## Rules that must always hold
1. No machine is promised twice: each serial number goes to at most one school, and is one that we have.
2. No machine goes to a school that its donor ruled out.
3. A school that gets anything can teach a class with it: enough computers of one model, a monitor
   that plugs into each desktop, and spares that can stand in for any seat.
4. A school that gets nothing stays on the list, with its waiting credit intact.
5. No shipment draws more power than its school has.
6. No school waits while a classroom for it stays in the warehouse or goes to less needy schools,
   except that solar sites have first call on low-power computers.
