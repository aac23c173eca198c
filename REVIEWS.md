# Reviews

## 2027-01-07, after the fallback's minimum

**No bug found.**

### What was tried
- 20,000 random sites against a separately written model of the rules, mixing nested, unread and
  contradictory meters, grace, resets, trims, ceilings, the minimum and all three units. Each meter's
  volume, each tower's balance and each total agreed, and the printed lines added up.
- The ticket's cases, which all match.
- From another project, reading back 1,500 saved bills. Each prints as it first did, and still reads
  without its newer fields.
- Odd numbers and dates, repeated and misspelled fields, files that are cut short, doubled, swapped or
  not UTF-8, control characters in names, and a full disk. Each was billed rightly or refused.
- 50,000 towers under meters nested 200 deep (3 s), and one meter with 200,000 resets (under 1 s).

### For the owner to decide
These follow the rules in NOTES.md, but could cost someone money. They use the example tariff and this
site for July 2026: `main` shows 5,200, `plant` inside it 4,800, and `in-A` and `in-B` inside that
3,000 and 1,800. The drains `out-A` and `out-B` show 600 and 360, and each tower's TDS is 2,200. It
comes to 32,589.04.

1. **The minimum can make a lost reading pay.** With a minimum of 500, let B take in 300 and drain 200.
   It's credited with 100 and surcharged 140.11. With `out-B` unread, it's credited with all 300 and
   pays no surcharge, so the bill is 1,570.11 lower. Nothing warns that the surcharge has gone.
2. **The minimum stops at the intake,** though the ticket names no exception. That tower gets 300, and
   with `in-B` unread it gets nothing. SPEC.md supports this, and it's the open question in NOTES.md.
3. **A stuck outfall erases surcharges with no warning.** Put both drains, unread, inside an outfall
   that shows 0. Both discharges are held to 0. No note says that a ceiling applied, or that the outfall
   didn't move. If it shows 960, each tower is surcharged on all 960.
4. **Stand-ins can credit more than entered in the period.** Give 10 days of grace, and room in `main`
   and `plant`. Read `in-B` on June 21 and August 11 (2,961), and `out-B` on July 11 and 22 (128), which
   are July's daily flows. B gets a measured credit of 2,833, though it took in 1,800 in July. The notes
   give just the dates.
5. **Water can fall between two bills.** Give 3 days of grace. July closes `in-B` on July 30, at 1,680.
   A reading of 1,860 on August 2 then opens August, so neither bill's intake has the 180 between them.
   Billing July again, with the later reading, would take it in.
6. **A drain meter that sticks earns credit.** If `out-B` shows 0, B is credited with all 1,800, with a
   warning. If it shows 1, the credit is 1,799, with none. An outfall that shows 4,000 around the two
   read drains brings a warning, and costs no credit.
7. **One unread side branch costs the whole credit.** Put an unread meter that serves no tower inside
   `in-B`. B's intake and credit are then 0, although `in-B` was read, and the bill rises by 10,296.00.
8. **A fallback can exceed the real intake.** If B really took in 100 and `in-B` shows 5,000, B's intake
   is taken as the 1,800 that fits, and it's credited with 450, or 500 with the minimum. A gets nothing.
9. **Missing data cancels a surcharge.** A tower with no sample, or unread on both sides, pays none. The
   bill notes both.
