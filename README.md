# Cooling tower water bill

A Stet library, with a small command, that calculates a data center's water and sewer charges. It
balances each cooling tower's intake against its drainage, credits the water that evaporated, and
surcharges dissolved material above the tariff's limits. The result is an itemized bill with the
water balance behind it.

## The command

    stet build
    tmp/main examples/tariff.json examples/site.json
    tmp/main --json examples/tariff.json examples/site.json

The first run prints [examples/bill.txt](examples/bill.txt). The command exits with 1 if it refuses
the input, 2 for a wrong argument or an unreadable file, and 3 if the output was lost.

**The tariff** ([example](examples/tariff.json))

| Field | Meaning |
|-|-|
| `name` | Shown on the bill. |
| `units` | `m3`, `kgal` or `ccf`, for all readings and rates. Masses are in kg with `m3`, and otherwise in lb. |
| `fixed_charges` | Optional. Each has a `name` and an `amount`. |
| `water_blocks` | Each `rate` applies to the water `above` a volume, as far as the next block. The first is above 0. |
| `sewer_rate` | Charged on all the water supplied, less the credits. |
| `fallback_credit_percent` | The share of its intake credited to a tower with missing or contradictory readings. |
| `strength_limits` | Optional. Each has a `substance`, its limit in `mg_per_l`, and a `rate` for each kg or lb of excess. |

**The site** ([example](examples/site.json))

| Field | Meaning |
|-|-|
| `name`, `period` | The period has a `start` and an `end`. Each meter needs a reading on both dates. |
| `towers` | The towers' ids. |
| `supply_meters` | The utility's meters. A meter has an `id`, and may have `submeters` and a `tower`. The water that passes through it, and through none of its submeters, belongs to that tower. |
| `drain_meters` | Meters of the same form, on the towers' drains. Here a parent is downstream of its submeters. |
| `readings` | Each has a `meter`, a `date` and the cumulative `register`. |
| `samples` | Each has a `tower`, a `date`, a `substance` and `mg_per_l`. |

Numbers are exact, with up to 3 decimal places for volumes, 4 for concentrations, 6 for rates and 2
for money and percentages. [NOTES.md](NOTES.md) has the finer rules and the open questions.

## The library

Everything in src/ but main.stet is the library, which does no input or output. Build a `Site` and a
`Tariff`, or decode them from JSON, and call `bill.calculate`. From a file in src/:

```stet
import json
import ./bill
import ./site { Site }
import ./tariff { Tariff }

pub fn amount_due(site_json: Str, tariff_json: Str) -> Text {
  metering = json.decode_strict<Site>(site_json)
  prices = json.decode_strict<Tariff>(tariff_json)
  bill.calculate(metering, prices).total.text()
}
```

`calculate` fails with a `SiteError` or with `TooLarge`. `report.render` lays a bill out as text.

## What's proved

These hold for every bill that `calculate` returns.

- No tower is credited with more than its metered intake, and the towers' intakes together never
  exceed the supply.
- The supply meters together never count more water than the supply, and they count exactly that
  much if none is in doubt. The bill charges for it once as water and once as sewage.
- A tower gets its intake less its drainage if it's metered on both sides, none of its meters is in
  doubt, and it drained no more than it took in. Any other tower gets just the fallback share.
- The surcharged mass is the discharge times the samples' mean excess over the limit, rounded down.
  It's zero if their mean is at or below the limit.
- Each line is its quantity times its rate, and the total is the sum of the lines. The credits never
  exceed the sewer charge, and the total is never negative.

## What's only tested

- Finding each meter's readings (and so the supply), deciding which meters are in doubt, and how the
  supply is shared among the meters. Generated sites are checked against their real flows, with and
  without lost readings.
- Matching each tower with its samples and the tariff's limits, the discharge of a tower without
  sound drain readings, the unit conversions, and which rate each line takes from the tariff.
- That good input gets a bill, and that bad input is refused without a crash. Ranges are checked as
  the input is read, and sums and products as they're calculated.
- The text and the JSON that are printed, and a site with 2,000 towers.
