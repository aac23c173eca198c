# Notes

## Open questions about the spec
- **What is the fallback credit?** Here it's a share of the tower's intake, set by the tariff. A
  credit may never exceed what entered, so the share is of the intake that the readings confirm. A
  tower whose only intake meter is unread therefore gets nothing.
- **May the fallback be more than the readings would have given?** Here it may. A tariff with a
  generous share rewards an unread drain meter.
- **How far may meters disagree?** Here, not at all. Submeters that total 0.001 more than their
  parent are contradictory, though real meters differ by a percent or two.
- **Is a drain meter that didn't move contradictory?** Here it isn't, since some towers discharge
  nothing. Such a tower is credited with its whole intake.
- **Is a missing sample a missing reading?** Here it isn't. The tower keeps its credit, pays no
  surcharge for that substance, and the bill says so.
- **Is the excess taken sample by sample?** Here it's the excess of each tower's mean for the
  period, so a weak sample offsets a strong one of the same tower and substance.

## Rules that must always hold
1. A tower is never credited with more water than entered it.
2. Water that passes through nested meters is counted once.
3. A tower with missing or contradictory readings gets only the tariff's fallback credit. Any other
   tower is credited with exactly its intake less its drainage.
4. I pay a strength surcharge only on the excess over a limit, and nothing at or below it.
5. Credits never come to more than the sewer charge that they reduce.
6. The bill adds up: each line is its quantity times its rate, and the total is the sum of the lines.
