# Notes

## Rules that must always hold
1. A tower is never credited with more water than entered it, as far as its meters can tell.
2. Water that passes through nested meters is counted once, so the supply meters never count more
   than the utility supplied. A trim never raises a volume.
3. A tower with missing or contradictory readings gets only the tariff's fallback credit. Any other
   tower is credited with exactly its intake less its drainage, whatever the fallback's minimum is.
4. A strength surcharge is paid only on the excess over a limit, and nothing at or below it.
5. The bill adds up: each line is its quantity times its rate, and the total is the sum of the lines.
   Credits never come to more than the sewer charge that they reduce.
6. No tower is surcharged on more water than its ceiling, or on less than its drainage. A ceiling
   changes no intake, drainage, credit or basis.
7. Neither a ceiling nor a fallback minimum ever raises a bill's total.
8. Each warning that README.md lists appears just when its condition holds, and changes no figure. A
   tower that has some intake and no discharge always has one.
9. Given the same readings, resets and grace, a meter that's read in two adjoining periods has
   untrimmed volumes that add up to its volume over both.
10. A reading that's dated on one of its meter's resets, and shows exactly that reset's `from`, counts
    as that reset's `to`. Any other reading on a reset's date is the new register's.
11. Repeating a reading, a reset or a sample, or reordering the readings, changes nothing on the bill.
12. Every bill that the program saved still reads. One whose depths can't be those of nested meters is
    refused.

## Other rules
These are the ones that neither SPEC.md nor README.md gives.

**Readings and resets**
- If a meter lacks an opening or a closing reading, its note names the end of the period that has
  nothing near enough, the first if both have nothing. Where one date would be both, it names the
  period's first date, unless the meter was read on that.
- Readings before a meter's opening date, or after its closing one, are ignored.
- A reading or a `from` that's below the previous reading or `to` has run backward, on its own date.
  So has a register that rolled over or was replaced with no reset, if it shows less. Otherwise that
  isn't noticed.
- If a date has two different readings, or two different resets that apply, the note says "has
  different readings", even if a reading or a reset on that date also runs backward.
- A reset applies if it's dated after the opening reading and no later than the closing one. Others
  add no water, but a reading of one's `from` still counts as its `to`. A reset never stands in for a
  reading.
- A reading is moved to a new register only once, by the figure that it shows. With resets from 100 to
  12 and from 12 to 0 on the opening date, a reading of 100 counts as 12.

**Trims**
- Trims work from the outermost meters in, for both supply and drains. For each read meter, total the
  untrimmed volumes of the nearest read meters inside it, looking through unread ones. That total is
  tolerated if it exceeds the meter's untrimmed volume by no more than the tariff's tolerance, exactly.
- If the total is tolerated, and is above the meter's volume after any trim, each of those inner meters
  is multiplied by that volume over the total, rounding down to 0.001. Otherwise they're left.
- The notes on stand-ins, resets and trims come before all others, and are for read meters only, even
  those in doubt. They go meter by meter, in the tables' order: the opening stand-in, the closing one,
  each reset by date, and the trim, if it changed the volume.

**Meters in doubt**
- Submeters that total even 0.001 more than their parent, after any trim, are each in doubt and are
  reduced by the whole overrun. Meters further down are in doubt only if their water no longer fits.
- If a meter shows less than its submeters, its parent and its siblings are judged as if it had passed
  all that those show, at any depth. So if a tower's meter shows 1,000, its submeter 10 and the meter
  inside that 600, the fallback rests on an intake of 400.
- Meters below an unread one are checked against the nearest read meter above it.
- A meter with an unread submeter is in doubt, and counts no water, unless all that's unread there
  serves the same tower as it does, or none of them serves a tower.
- A fallback may exceed the credit that the readings would have given.

**Surcharges**
- Each of a tower's different samples counts equally in the mean. A repeated one is listed where it
  first appears.
- A tower with no sample of a substance keeps its credit, and pays no surcharge for that substance.
  That's only noted, and so is a sampled substance that the tariff doesn't limit.
- A tower that's unread on both sides pays no surcharge.
- A tower's ceiling takes three steps. It has none if it has no drain meter, or if step 1 finds nothing
  for one of them.
  1. For each of its drain meters, take the nearest *reliable* meter, itself or one downstream. That's
     one that's read and doesn't show less than its submeters, at any depth.
  2. Add up those meters' volumes, counting a shared one once and leaving out any that's inside another
     of them.
  3. Take off what's counted at every meter inside them, at any depth, that doesn't serve this tower.

**Input and numbers**
- Ids and substances are matched exactly.
- A charge that ends in half a cent is rounded up.
- A bill is refused as too large if a volume, a mass, a line or the running total doesn't fit in 64
  bits, or if a fixed charge is above 9,223,372,036,854.77. The volume in the warning about the
  drains is one of those, and so is a meter's untrimmed volume, but a ceiling isn't.
- The JSON reader refuses meters that are nested more than a few hundred deep. A site that's built in
  code has no such limit, but its time grows with the square of its depth.
