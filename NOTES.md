# Notes

## Rules that must always hold
1. A tower is never credited with more water than entered it, as far as its meters can tell.
2. Water that passes through nested meters is counted once.
3. A tower with missing or contradictory readings gets only the tariff's fallback credit. Any other
   tower is credited with exactly its intake less its drainage.
4. I pay a strength surcharge only on the excess over a limit, and nothing at or below it.
5. Credits never come to more than the sewer charge that they reduce.
6. The bill adds up: each line is its quantity times its rate, and the total is the sum of the lines.
7. No tower is surcharged on more water than its ceiling, or on less than its drainage.
8. A ceiling changes no intake, drainage, credit or basis, and never raises a bill's total.
9. Each warning that README.md lists appears just when its condition holds, and changes no figure.
10. A tariff with no grace and no tolerance, on a site with no resets, gives a bill with no stand-in,
    reset or trim.
11. A trim never raises a volume, and the supply meters never count more than the utility supplied.
12. Given the same readings, resets and grace, a meter that's read in two adjoining periods has
    untrimmed volumes that add up to its volume over both.
13. A tariff with no fallback minimum raises no credit, and its bills have no note about one.
14. A fallback minimum changes no measured tower's credit, and never raises a bill's total.
15. A reading that's dated on one of its meter's resets, and shows exactly that reset's `from`, counts
    as that reset's `to`. Any other reading on a reset's date is the new register's.
16. Repeating a reading, a reset or a sample, or reordering the readings, changes nothing on the bill.
17. A tower that has some intake and no discharge always has a warning.
18. Every bill that the program saved still reads. One whose depths can't be those of nested meters is
    refused.

## Other rules
- If one of the utility's own meters is unread, there's no bill. If its submeters show more than it
  does, it's still what the bill is based on.
- If a meter has no reading on the period's first or last date, its nearest reading within the
  tariff's days of grace stands in, the earlier on a tie. Nothing is prorated or estimated. The
  utility's own meters get no grace, and neither do samples. The outermost drain meters do.
- A meter is unread if it has no opening or no closing reading, or if one date would be both. Its note
  names the end of the period that has nothing near enough, the first if both have nothing. Where one
  date would be both, it names the period's first date, unless the meter was read on that.
- A meter is also unread if it has two different readings on one date, or runs backward, from its
  opening date through its closing date. Its other readings are ignored. The defect on the earliest
  date is the one that's reported.
- Two different readings on one date are reported as that, even if one of them, or a reset on that
  date, also runs backward.
- A reset applies if it's dated after the opening reading and no later than the closing one. Others
  add no water, but a reading of one's `from` still counts as its `to`. A reset never stands in for a
  reading.
- A reading is moved to a new register only once, by the figure that it shows. With resets from 100 to
  12 and from 12 to 0 on the opening date, a reading of 100 counts as 12.
- A meter's volume is its closing reading less its opening one, plus `from` less `to` for each reset
  that applies. A register that rolled over or was replaced, and has no reset, counts as running
  backward if it shows less, and otherwise isn't noticed.
- A reading or a `from` that's below the previous reading or `to` has run backward, on its own date.
- Two different resets that apply on one date are reported as different readings, even if one of them
  also runs backward.
- Samples before the period's first date, or on or after its last, belong to other bills and are
  ignored. The bill counts them. The ids in ignored samples, readings and resets still have to be known.
- Each of a tower's different samples counts equally in the mean. A repeated one is listed where it
  first appears.
- A missing sample is only noted. The tower keeps its credit, and pays no surcharge for that substance.
- The excess is that of a tower's mean for the period, so a weak sample offsets a strong one.
- Trims work from the outermost meters in, for both supply and drains. For each read meter, total the
  untrimmed volumes of the nearest read meters inside it, looking through unread ones. That total is
  tolerated if it exceeds the meter's untrimmed volume by no more than the tariff's tolerance, exactly.
- If the total is tolerated, and is above the meter's volume after any trim, each of those inner meters
  is multiplied by that volume over the total, rounding down to 0.001. Otherwise they're left.
- All the rules below use the trimmed volumes, and so do the warnings. Only "Metered" is untrimmed.
  Submeters that then total 0.001 more than their parent are contradictory.
- The notes on stand-ins, resets and trims come before all others, and are for read meters only, even
  those in doubt. They go meter by meter, in the tables' order: the opening stand-in, the closing one,
  each reset by date, and the trim, if it changed the volume.
- When submeters show more than their parent, each is in doubt and is reduced by the whole overrun.
  Meters further down are in doubt only if their water no longer fits.
- A meter that shows less than its submeters also puts its parent in doubt, since the parent's share
  is worked out from it. Its parent and its siblings are judged as if it had passed all that its
  submeters show, at any depth.
- Meters below an unread one are checked against the nearest read meter above it.
- A meter with an unread submeter is in doubt, and counts no water, unless all that's unread there
  serves the same tower as it does, or none of them serves a tower.
- A submeter doesn't inherit its parent's tower.
- A tower with no intake meter or no drain meter gets the fallback credit.
- The fallback is the tariff's share of the intake, or the tariff's minimum if that's more, but never
  more than the intake. That's the intake that was read and fits within the meters above it, so a
  tower whose only intake meter is unread gets nothing. It may exceed what the readings would have
  given.
- The minimum's note appears just if the credit is more than the rounded share. It gives the credit
  that the tower gets, which is its intake if that's less than the minimum.
- Where meters contradict, the fallback rests on what's left after the largest volume that a submeter
  implies. If a tower's meter shows 1,000, its submeter 10 and the meter inside that 600, it's 400.
- A shared drain that shows too much, or a drain meter that didn't move, costs no credit.
- A tower that's unread on both sides pays no surcharge.
- Surcharges are charged on a tower's metered drainage, even if that exceeds its intake. If its drain
  meters are missing or in doubt, they're charged on the intake that wasn't credited, or on what those
  meters do count if that's more. That discharge is then held to the tower's ceiling.
- A tower's ceiling takes three steps. For each of its drain meters, take the nearest meter, itself or
  one downstream, that's read and doesn't show less than its submeters, at any depth. Add up those
  meters' volumes, counting a shared one once and leaving out any that's inside another of them. Take
  off what's counted at every meter inside them, at any depth, that doesn't serve this tower.
- There's no ceiling if the tower has no drain meter, or if the first step finds nothing for one.
- Ids and substances are matched exactly. A repeated or unknown id is refused, and so is an unknown
  field. A sampled substance that the tariff doesn't limit is only noted on the bill.
- A charge is rounded to the nearest cent, with halves going up. Credits, fallback volumes and excess
  masses are rounded down.
- Fixed charges, water blocks and the fallback minimum aren't prorated by the period's length.
- A bill is refused as too large if a volume, a mass, a line or the running total doesn't fit in 64
  bits, or if a fixed charge is above 9,223,372,036,854.77. The volume in the warning about the
  drains is one of those, and so is a meter's untrimmed volume, but a ceiling isn't.
- The JSON reader refuses meters that are nested more than a few hundred deep. A site that's built in
  code has no such limit, but its time grows with the square of its depth.
