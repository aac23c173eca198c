# Reviews

The owner has since decided all the cases below. Cases 1 and 3 now bring a warning where the discharge
is 0. Cases 10, 15 and 16 were faults and are fixed, as is the absurd `depth`. The rest stand as built.

## 2027-01-07, after the fallback's minimum

**No bug found.**

### What was tried
- 20,000 random sites against a separately written model of the rules, mixing nested, unread and
  contradictory meters, grace, resets, trims, ceilings, the minimum and all three units. Each meter's
  volume, each tower's balance and each total agreed, and the printed lines added up.
- The ticket's cases, which all match.
- From another project, reading back 1,500 saved bills. Each prints as it first did, and still reads
  without its newer fields.
- Odd numbers and dates, repeated and misspelled fields, files that are cut short, doubled, swapped or
  not UTF-8, control characters in names, and a full disk. Each was billed rightly or refused.
- 50,000 towers under meters nested 200 deep (3 s), and one meter with 200,000 resets (under 1 s).

### For the owner to decide
These follow the rules in NOTES.md, but could cost someone money. They use the example tariff and this
site for July 2026: `main` shows 5,200, `plant` inside it 4,800, and `in-A` and `in-B` inside that
3,000 and 1,800. The drains `out-A` and `out-B` show 600 and 360, and each tower's TDS is 2,200. It
comes to 32,589.04.

1. **The minimum can make a lost reading pay.** With a minimum of 500, let B take in 300 and drain 200.
   It's credited with 100 and surcharged 140.11. With `out-B` unread, it's credited with all 300 and
   pays no surcharge, so the bill is 1,570.11 lower. Nothing warns that the surcharge has gone.
2. **The minimum stops at the intake,** though the ticket names no exception. That tower gets 300, and
   with `in-B` unread it gets nothing. SPEC.md supports this, and it's the open question in NOTES.md.
3. **A stuck outfall erases surcharges with no warning.** Put both drains, unread, inside an outfall
   that shows 0. Both discharges are held to 0. No note says that a ceiling applied, or that the outfall
   didn't move. If it shows 960, each tower is surcharged on all 960.
4. **Stand-ins can credit more than entered in the period.** Give 10 days of grace, and room in `main`
   and `plant`. Read `in-B` on June 21 and August 11 (2,961), and `out-B` on July 11 and 22 (128), which
   are July's daily flows. B gets a measured credit of 2,833, though it took in 1,800 in July. The notes
   give just the dates.
5. **Water can fall between two bills.** Give 3 days of grace. July closes `in-B` on July 30, at 1,680.
   A reading of 1,860 on August 2 then opens August, so neither bill's intake has the 180 between them.
   Billing July again, with the later reading, would take it in.
6. **A drain meter that sticks earns credit.** If `out-B` shows 0, B is credited with all 1,800, with a
   warning. If it shows 1, the credit is 1,799, with none. An outfall that shows 4,000 around the two
   read drains brings a warning, and costs no credit.
7. **One unread side branch costs the whole credit.** Put an unread meter that serves no tower inside
   `in-B`. B's intake and credit are then 0, although `in-B` was read, and the bill rises by 10,296.00.
8. **A fallback can exceed the real intake.** If B really took in 100 and `in-B` shows 5,000, B's intake
   is taken as the 1,800 that fits, and it's credited with 450, or 500 with the minimum. A gets nothing.
9. **Missing data cancels a surcharge.** A tower with no sample, or unread on both sides, pays none. The
   bill notes both.

## 2027-01-07, a second look

**No bug found.** This review looked where the one above didn't.

### What was tried
- 10,000 sites with volumes, rates and concentrations up to the 64-bit limit, and periods from one day
  to the years 1 through 9999. Each was billed or refused as too large, and none crashed.
- 4,000 sites, each billed again with its lists shuffled, its entries doubled, its registers offset,
  its dates moved, a second site beside it, and an unread outfall added. No tower's figures changed.
- 2,000 sites against builds of earlier commits. With no minimum, the text and the JSON are byte for
  byte those of the last ticket. Bills saved by three older builds still read, and print as they did.
- Saved bills with one number changed. An altered amount, total or supply is refused, though some other
  figures still read. An absurd `depth`, such as 9 * 10^15, makes `render` run out of memory.
- Wide, blank and very long names, direction marks, numbers with exponents or in quotes, a byte-order
  mark, and files reached through a link or a pipe.
- Eleven years of daily readings for 200 meters, 5,000 towers against 100 limits, and 100,000 utility
  meters (each under 1 s). Meters nested 20,000 deep in code take 15 s, which NOTES.md allows.

### For the owner to decide
These also follow NOTES.md. They use the same tariff and site as the list above, which come to
32,589.04, and carry on its numbers.

10. **A meter replaced on its reading day can be billed for its whole register.** `main` reads 81,200
    on July 1 and 86,400 on August 1, and is then replaced that day, `from` 86,400 `to` 0. The reading
    is taken as the new register's, so the supply is 91,600 and the bill is 1,030,509.04. The only sign
    is the usual note that it was reset. README.md doesn't say that the reading comes after the reset.
11. **One rollover entered under two dates counts twice.** `main` reads 98,000 and then 3,200, and its
    reset from 100,000 to 0 is dated both July 14 and July 15. The supply is 105,200 and the bill is
    1,187,589.04. Both resets are noted, with no warning.
12. **Grace can raise a bill, and cost another tower its credit.** Give a tolerance of 2, and close
    `in-A` on August 4 at 3,290, which is July's daily flow. With no grace, B stays measured and the
    bill is 49,749.04. With 3 days, the intakes no longer fit in `plant`, so both towers get the
    fallback and it's 51,983.42.
13. **A check meter with no `tower` turns drainage into credit.** Put one that shows 590 inside `out-A`.
    A's drainage becomes 10, its measured credit 2,990, and the bill falls by 4,631.83. The warning
    about the drains appears, but not if `main` shows 5,400.
14. **A contradiction can pay better than a sound reading.** If `out-B` shows 1,800, B gets no credit.
    If it shows 1,800.001, B gets the fallback of 450, and the bill is 3,217.50 lower.
15. **A repeated sample can cancel a surcharge.** Give A a second TDS sample, of 1,200, and it pays
    120.10. Enter that same sample three times and it pays nothing, with no note of the repeat.
16. **The order of the readings can change a note, though no figure.** `out-B` opens at 1,000 and has
    both 1,400 and 5 on August 1. Listed that way it "has different readings", and the other way it
    "has run backward", which hides the good reading. Two resets on one date always get the first note.
