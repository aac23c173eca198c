# Cooling tower water bill

This program calculates a data center's water and sewer bill. Cooling towers evaporate much of the
water that they take in, so the site shouldn't pay sewer rates on all of it. You supply the utility's
tariff and your meters, readings and discharge samples. The program credits the water that evaporated,
surcharges dissolved material above the tariff's limits, and returns an itemized bill with the water
balance behind it. It's a library, written in Stet, with a small command that drives it.

## Billing a site

From this folder, build the command, and give it a tariff and a site:

    stet build
    tmp/main examples/tariff.json examples/site.json

It prints [examples/bill.txt](examples/bill.txt), which begins with the charges:

    Riverton Data Center: water and sewer bill, 2026-07-01 to 2026-08-01
    Tariff: Riverton Water, Schedule C

    Charges                          Quantity        Rate      Amount
    Fixed charge: 6-inch service                               412.50
    Water: block 1                  2,000.000  kgal  3.85    7,700.00
    Water: block 2                  3,200.000  kgal  4.40   14,080.00
    Sewer: all water supplied       5,200.000  kgal  7.15   37,180.00
    Evaporation credit: tower CT-1  2,400.000  kgal  7.15  -17,160.00
    Fallback credit: tower CT-2       450.000  kgal  7.15   -3,217.50
    Surcharge: tower CT-1, TDS      3,502.800  lb    0.12      420.34
    Surcharge: tower CT-2, TDS      1,688.850  lb    0.12      202.66
    Total                                                   39,618.00

Tables of the meters, the towers and the samples follow. The bill ends with notes on anything that
you should look into before it's paid. Here they explain why tower CT-2's credit is so small:

    Note: meter blowdown-2 has no reading on 2026-08-01.
    Note: tower CT-2 gets the fallback credit, because meter blowdown-2 is in doubt.

To bill your own site, copy those two files and change them as [The input](#the-input) describes. To
get the bill as JSON, put `--json` before the files. The command exits with 1 if it refuses the input,
with 2 for a wrong argument or an unreadable file, and with 3 if it couldn't write all of its output.

## How a bill is worked out

**Meters.** A meter can have *submeters*, whose water also passes through it. Each drop is *counted*
at the innermost meter that it passes, and belongs to that meter's tower, if it names one. The
outermost supply meters are the utility's. What they show is the *supply*, even if their submeters
show more, and it's charged once as water and once as sewage.

A meter is *read* if it has an opening and a closing reading, and nothing from one to the other
conflicts or runs backward. Otherwise it's *unread*, and if it's the utility's, there's no bill. A
meter is *in doubt* if its own share of the water can't be relied on, because it's unread, it
disagrees with the meters inside it or around it, or an unread submeter may take its water elsewhere.

**Credits.** A tower's *intake* is the water that's counted at its supply meters, and its *drainage*
is what's counted at its drain meters. The tower is *measured* if it has meters of both kinds, none of
them is in doubt, and it drained no more than it took in. It's then credited, at the sewer rate, with
its intake less its drainage.

Any other tower gets the *fallback* credit. That's the tariff's share of its intake, or the tariff's
minimum if that's more, but never more than the intake. With a minimum of 500, a tower that took in
300 gets 300, and one whose only intake meter is unread gets nothing.

**Surcharges.** If the mean of a tower's samples is above a limit, the tower pays for the excess mass
in its *discharge*. That's its drainage, unless it has no drain meter or one that's in doubt. Then the
discharge rises to the intake that wasn't credited, up to a *ceiling*: the water that its own drain
meters, or those downstream, leave room for. The readings can't say how two unread towers split a
drain that they share. Each gets its own ceiling, so together they can be surcharged on more than that
drain shows.

Fixed charges, water blocks and the fallback's minimum aren't prorated by the period's length.
[NOTES.md](NOTES.md) has the finer rules.

## The input

The tariff is a JSON file like [this example](examples/tariff.json), with these fields.

| Field | Meaning |
|-|-|
| `name` | Shown on the bill. |
| `units` | `m3`, `kgal` or `ccf`, for all readings and rates. Masses are in kg with `m3`, and otherwise in lb. |
| `fixed_charges` | Optional. Each has a `name` and an `amount`. |
| `water_blocks` | Each `rate` applies to the water `above` a volume, as far as the next block. The first is above 0. |
| `sewer_rate` | Charged on all the water supplied, less the credits. |
| `fallback_credit_percent` | The share of its intake credited to a tower that gets the fallback. |
| `fallback_credit_minimum` | Optional, by default 0. The least volume credited to such a tower on each bill, but never more than its intake. |
| `strength_limits` | Optional. Each has a `substance`, its limit in `mg_per_l`, and a `rate` for each kg or lb of excess. |
| `reading_grace_days` | Optional, from 0 to 10. How far from the period's first or last date a meter may be read. The utility's own meters get no grace. |
| `meter_tolerance_percent` | Optional, from 0 to 100. How much more than a meter those inside it may show without being put in doubt. |

The site is a JSON file like [this example](examples/site.json), with these fields.

| Field | Meaning |
|-|-|
| `name`, `period` | The period has a `start` and an `end`. Each meter needs a reading on both dates, or within its grace. |
| `towers` | The towers' ids. |
| `supply_meters` | The utility's meters. A meter has an `id`, and may have `submeters` and a `tower`. The water that passes through it, and through none of its submeters, belongs to that tower. |
| `drain_meters` | Meters of the same form, on the towers' drains. Here a parent is downstream of its submeters. |
| `readings` | Each has a `meter`, a `date` and the cumulative `register`. |
| `resets` | Optional, for registers that rolled over or were replaced. Each has a `meter`, a `date`, the old register's last figure `from`, and the new one's first `to`. |
| `samples` | Each has a `tower`, a `date`, a `substance` and `mg_per_l`. |

Numbers are exact, with up to 3 decimal places for volumes, 4 for concentrations, 6 for rates and 2
for money and percentages. An unknown field is refused, and so is an id that's repeated or unknown,
even in an entry that's ignored for its date.

A sample that's dated before the period's first date, or on or after its last, belongs to another bill
and isn't used. A repeated reading, reset or sample counts once, everywhere on the bill. That includes
two real samples that agree in tower, date, substance and concentration, since nothing tells them
apart.

### Meters that are late, replaced or a little off

- If a meter has no reading on the period's first or last date, its nearest reading within the
  tariff's days of grace is a *stand-in* for it. Nothing is prorated or estimated. The utility's own
  meters get no grace, and neither do samples, but every other meter does.
- If a register rolled over or was replaced, enter a *reset*, and the meter keeps its volume.
- If submeters show more than their parent, by no more than the tariff's tolerance, they're *trimmed*
  in proportion to fit it, and aren't put in doubt.

[examples/as-read](examples/as-read) has all three. Its tariff gives 3 days of grace and a tolerance of
2%, and the site's plant meter shows 4,790 where its two intakes show 4,800. One of those reads 98,500
on June 29 and 1,500 on August 3, having rolled over:

    "resets": [{"meter": "in-A", "date": "2026-08-02", "from": 100000, "to": 0}]

Both towers keep their measured credit, and the notes on [the bill](examples/as-read/bill.txt) begin:

    Note: meter in-A was read on 2026-06-29 in place of 2026-07-01.
    Note: meter in-A was read on 2026-08-03 in place of 2026-08-01.
    Note: meter in-A was reset on 2026-08-02.
    Note: meter in-A is trimmed to 2,993.750 kgal.
    Note: meter in-B is trimmed to 1,796.250 kgal.

A meter can be read on the day of a reset. If the reading shows exactly that reset's `from`, it counts
as the reset's `to`. So a meter that reads 86,400, and is replaced that day with a reset from 86,400
to 0, closes one period on its old register and opens the next at 0. If that gives two figures for one
date, they conflict, and the meter is unread.

Any other reading on a reset's date is taken as the new register's. So if that meter was read at 86,399
earlier in the day, enter 86,400 in its place, or you'll be billed for another 86,399.

## Three limits to watch for

Each of these follows the rules, but can cost someone money. The figures are for the example tariff,
and a site like the one in examples/as-read whose meters agree, which comes to 32,589.04.

**A rollover that's entered under two dates counts twice.** Say that the utility's meter reads 98,000
and then 3,200, and its reset from 100,000 to 0 is dated both July 14 and July 15. The supply is then
105,200 in place of 5,200, and the bill is 1,187,589.04. Both resets are noted, with no warning. So
enter each reset under one date, and check that every reset in the bill's notes really happened.

**A check meter with no `tower` turns drainage into credit.** A submeter doesn't inherit its parent's
tower. If tower A's drain meter shows 600, and a second meter on the same pipe is entered inside it
and shows 590, A's drainage is only 10. It's credited with 2,990 in place of 2,400, and the bill falls
to 27,957.21. The bill warns only if the drains then show more than the supply less the credits. So
give a check meter the same `tower` as the meter that it checks.

**A late stand-in can overfill its parent, and cost another tower its credit.** Say that the tolerance
is 2%, and tower A's intake is closed on August 4, with three more days' water on it. With 3 days of
grace, the two intakes no longer fit in the plant's meter, so both towers get the fallback and the
bill is 51,983.42. With no grace, A gets nothing but B stays measured, and it's 49,749.04. So read a
meter and its submeters on the same day. If a bill notes a stand-in, and a meter that shows less than
its submeters do, compare the dates of their readings before you pay it.

## The bill's notes and warnings

The notes say which meters had a stand-in, a reset or a trim, which are in doubt, and why each tower
gets the fallback. If the minimum raised a tower's credit, that's noted directly after its fallback:

    Note: the tariff's minimum raises tower B's credit from 450.000 to 500.000 kgal.

A program needn't parse those notes. In the `Bill` and in its JSON, each meter has a row in
`water_balance.supply` or `water_balance.drains`, and each tower has one in `water_balance.towers`.

| Field | Meaning |
|-|-|
| A meter's `opening_stand_in`, `closing_stand_in` | The date of the reading that stands in, if one does. |
| A meter's `reset_dates` | The date of each reset that applies, in order. |
| A meter's `trimmed_to` | The volume that the bill uses, if a trim changed it. `metered` is always untrimmed. |
| A tower's `credit_raised_from` | What its `credit` would have been, if the minimum raised it. |

*Warnings* point out figures that follow the rules but look wrong. They end the notes, in the order of
this table. They change no figure, so a drain meter that didn't move costs no credit.

| Field | The bill warns if |
|-|-|
| `water_balance.towers[].drained_nothing` | A measured tower has some intake and no drainage. |
| `water_balance.towers[].metered_on_neither_side` | A tower's intake and drain both lack a meter or have one in doubt. |
| `water_balance.towers[].discharge_taken_as_zero` | A fallback tower has some intake and no discharge, and doesn't have the warning above. |
| `water_balance.unexplained_drainage` | The read drain meters with no read meter downstream total more than the supply less the credits, by this much. |
| `samples_outside_period` | This many samples are dated before the period's first date, or on or after its last. |

## The library

[waterbill.stet](waterbill.stet) is the library, which does no input or output. To use it in another
project, run `stet add PATH utility/waterbill` there, with this folder's path and any scope. Then
build a `Site` and a `Tariff`, or decode them from JSON, and call `calculate`:

```stet
import json
import utility/waterbill { Site, Tariff }

pub fn amount_due(site_json: Str, tariff_json: Str) -> Text {
  metering = json.decode_strict<Site>(site_json)
  prices = json.decode_strict<Tariff>(tariff_json)
  waterbill.calculate(metering, prices).total.text()
}
```

`calculate` fails with a `SiteError` or with `TooLarge`. `render` lays a bill out as text.

A `Bill` can be saved as JSON and read back. One that was saved before a field in the two tables above
existed is read as having no such note or warning. Reading refuses a bill whose lines don't add up to
its total, or whose depths can't be those of nested meters: in each list of meters the first row's
`depth` is 0, and no row is more than one deeper than the row before it. Not every altered figure is
noticed.

## What's proved

If you pay the bill, this is what you can rely on. The compiler has proved, for every site and tariff,
that no tower is credited with more water than its meters say it took in, and that water which passes
through several meters is counted once. A tower with missing or contradictory readings gets only the
fallback. You're surcharged only on the excess over a limit. Each line is its quantity times its rate,
and the lines add up to the total.

The proofs are about the readings, and not the real water. A wrong reading that fits with all the
others can't be noticed, and is billed as it stands. Where meters contradict each other, a fallback
can rest on the wrong one, and so exceed the real intake. Drains that show too much for the site as a
whole bring a warning, and cost no credit. With stand-ins, a tower's intake and drainage can cover
different days, so its credit can exceed what entered it in the period itself.

The full list follows. It holds for every bill that `calculate` returns, and so starts from the `Site`
and the `Tariff` and ends at the `Bill`. Reading the files and printing the bill are only tested.

**Readings**

- A reading that shows the `from` of one of its meter's resets, on that reset's date, counts as its
  `to`. Any other counts as it stands. The rest of this list is about those figures.
- A meter opens and closes on the readings nearest to the period's first and last dates, within the
  tariff's grace. The earlier wins a tie, and the utility's meters get no grace.
- A meter is *read* just if it opens and closes on different dates, and none of its readings or resets
  from one to the other conflict or run backward. Otherwise it's *unread*, and the defect that's
  reported is really there. If it's a contradiction, it's the one on the earliest date, and on that
  date different figures come before one that runs backward.
- A read meter's untrimmed volume is its closing reading less its opening one, plus `from` less `to`
  for each reset that applies, counting a repeated one once.
- A meter that's read in two adjoining periods is read over both, and its untrimmed volumes add up,
  provided that the bills use the same readings, resets and grace. If they don't, they can use
  different stand-ins, and the water between those is left out or counted twice.
- Submeters that show too much, but are within the tolerance, are trimmed in proportion to fit in
  their parent ([exact rule](src/trim_rules.stet)). No trim raises a volume. From here on, what a meter
  *shows* is its volume after any trim.
- A read meter's row lists exactly its stand-ins, the resets that apply and its trim. An unread one's
  lists none.
- With no grace, resets or tolerance, a meter is read just if it has a reading on the period's first
  and last dates, and none in the period disagree. It then shows the last less the first.

**Nested meters**

- The supply is the total of the utility's meters.
- Each meter has one row, with its own id, tower and volume. The row *counts* the water that passed
  through that meter and none of its submeters, as far as the meters around it leave room for it
  ([exact rule](src/meter_rules.stet)).
- The rows' depths are those of nested meters, so no bill is refused for them when it's read back.
- A meter is *in doubt* just if it's unread, it or one of its submeters shows less than the meters
  inside, it doesn't fit in the meters around it, or an unread submeter may take its water elsewhere.
- No meter counts more than it shows, less what any one meter inside it shows. An unread one counts
  nothing.
- No supply meter is in doubt if they're all read, and each one's submeters exceed it by no more than
  the tolerance, before any trim. The same goes for the drain meters.
- The supply meters together never count more water than the supply, and they count exactly that
  much if none is in doubt.
- The bill charges for the supply once as water and once as sewage.

**Credits**

- No tower is credited with more than its metered intake, and the towers' intakes together never
  exceed the supply.
- A tower is *measured* if it has an intake meter and a drain meter, none of its meters is in doubt,
  and it drained no more than it took in. It's credited with its intake less its drainage.
- Any other tower gets just the fallback: the tariff's share of its intake, rounded down, or the
  minimum if that's more, but no more than its intake.
- A tower's row has `credit_raised_from` just if the minimum changed its credit. It gives the credit
  that the tower would get with no minimum, which is just the share.
- Set against the same site's bill with no minimum, a minimum changes no measured tower's credit,
  lowers no credit, and raises no discharge and no total.
- A tower is only measured if its meters and their submeters are all read, and none of those shows
  less than the meters inside it. Its credit is then exactly what those readings show.

**Surcharges**

- Every tower is set against every limit, on just its own samples of that substance in the period.
  A repeated sample counts once, there and in the count of those outside the period.
- The surcharged mass is the discharge times the samples' mean excess over the limit, rounded down.
  It's zero if their mean is at or below the limit.
- The discharge is the tower's drainage, and never less. If the tower has no drain meter, or one in
  doubt, the discharge rises to the intake that wasn't credited, but not past any ceiling that the
  drains set ([exact rule](src/ceiling_rules.stet)).
- No one tower is surcharged on more than its *outfalls* show, if those are read and none shows less
  than its submeters. They're the last meters that its metered drains pass through.

**Lines**

- The bill names the site, the period, the tariff and the units that it was worked out from.
- The bill has exactly the lines that [src/charge_rules.stet](src/charge_rules.stet) lists: each
  fixed charge, each water block that's reached, the sewage, each tower's credit and each excess.
  Each has its own rate from the tariff.
- Each line is its quantity times its rate, to the nearest cent, or rounded down for a credit. The
  total is the sum of the lines.
- The credits never exceed the sewer charge, and the total is never negative.

**Warnings**

- Each warning's field is set just if its condition holds, with the right volume or count.
- A tower that has some intake and no discharge always has one of its own warning fields set.

**Refusals**

- A site is refused if it has no supply meter, repeats an id, names an unknown tower or meter, or has
  an unread utility meter. The only other refusal is `TooLarge`.

## What's only tested

These are checked only by tests, on examples or on generated sites.

- That the bill matches the real flows. Generated sites are checked against theirs, with sound
  readings, with lost, conflicting and backward ones, and with one meter that shows a wrong volume.
- That the ceiling, which is defined from the outfalls up, is what the three steps in NOTES.md give.
- That a read meter's volume is never negative, and that with resets it's the water that really
  passed, whether it was read before a reset or after. Which end of the period is named, if a meter
  lacks both readings.
- That repeating a reading, a reset or a sample, or reordering the readings or resets, leaves the whole
  bill as it was.
- That `TooLarge` is only given for a number that doesn't fit, which reason a refused site is given,
  and that a damaged site file causes no crash.
- The factors that turn a volume and a concentration into a mass.
- What only explains the bill: the reasons listed for a fallback, the mean that's displayed, and the
  substances that have no limit.
- That the fields for stand-ins, resets, trims, raised credits and warnings become the right notes, in
  the right order.
- Reading the JSON, the text and the JSON that are printed, and a site with 2,000 towers.
- That a saved bill with one altered number is refused, or prints in little time and memory.
- That the time stays short when a list in the input has 100,000 items.
- That another project can add the library and call it.

## What's checked as it runs

The program checks these each time, and refuses what fails.

- Each number's range, that the period ends after it starts, that the water blocks go up from 0, and
  that no substance has two limits. These are checked when a value is read or built.
- That a saved bill adds up, and has the depths of nested meters, when it's read.
- That sums and products fit in 64 bits.
