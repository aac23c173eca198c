import ./fixtures { city_tariff, meter, reading, readings_of, sample, tower_meter, two_towers }
import ./quantities { Rate, Volume }
import ./tariff { Block, FixedCharge, Limit }

fn itemized(bill: Bill) -> List<Text> {
  bill.lines.map(line => "{line.kind.name} {line.subject}: {line.amount}")
}

test "a bill has every charge and credit, and their total" {
  bill = calculate(two_towers(), city_tariff())
  expect itemized(bill) == [
    "fixed Service: 50.00",
    "water block 1: 400.00",
    "water block 2: 900.00",
    "sewer all water supplied: 2000.00",
    "evaporation_credit tower A: -900.00",
    "evaporation_credit tower B: -400.00",
  ]
  expect bill.total == 2050
}

test "a site with no towers pays sewer rates on all of its water" {
  site = Site {
    name: "Office",
    period: fixtures.july(),
    supply_meters: [meter("main")],
    readings: readings_of([("main", 100)]),
  }

  expect calculate(site, city_tariff()).total == 50 + 100 + 200
}

test "rounding can't make the credits exceed the sewer charge" {
  site = Site {
    ..two_towers(),
    supply_meters: [meter("main", [tower_meter("a-in", "A"), tower_meter("b-in", "B")])],
    readings: readings_of([("main", 2), ("a-in", 1), ("b-in", 1), ("a-out", 0), ("b-out", 0)]),
  }

  bill = calculate(site, Tariff { ..city_tariff(), sewer_rate: 0.015 })
  expect bill.lines.last_items(3).map(line => line.amount) == [0.03, -0.01, -0.01]
}

test "each tower is surcharged on its own samples of the limited substance" {
  samples = [sample("A", 9, "TDS", 3000), sample("A", 9, "tds", 9000), sample("B", 9, "TDS", 400)]

  bill = calculate(Site { ..two_towers(), samples }, city_tariff())
  expect itemized(bill)[6..] == ["surcharge tower A, TDS: 150.00"]
  expect bill.total == 2200
  expect bill.unlimited_substances == ["tds"]
}

test "a period has the samples from its first day up to, but not including, its last" {
  samples =
    [1, 2, 29, 30].map(number => sample("A", number, "TDS", quantities.Concentration(number)))
  bill = calculate(Site { ..two_towers(), samples }, city_tariff())
  expect bill.strengths.map(each => each.samples_mg_per_l) == [[2, 29], []]
}

test "every tower is set against every limit, and charged at that limit's rate" {
  var prices = city_tariff()
  prices.strength_limits.push(tariff.Limit { substance: "zinc", mg_per_l: 10, rate: 7 })
  samples = [
    sample("B", 9, "zinc", 30),
    sample("A", 9, "zinc", 110),
    sample("B", 9, "TDS", 1400),
    sample("A", 9, "TDS", 1000),
  ]

  expect itemized(calculate(Site { ..two_towers(), samples }, prices))[6..] == [
    "surcharge tower A, zinc: 105.00",
    "surcharge tower B, TDS: 20.00",
    "surcharge tower B, zinc: 14.00",
  ]
}

// One tower takes in this volume and drains all of it, with 1 kg of excess in each cubic meter.
fn site_draining(volume: Volume) -> Site {
  Site {
    name: "Test site",
    period: fixtures.july(),
    towers: ["A"],
    supply_meters: [meter("main", [tower_meter("in", "A")])],
    drain_meters: [tower_meter("out", "A")],
    readings: ["main", "in", "out"].flat_map(id => [reading(id, 2, 0), reading(id, 30, volume)]),
    samples: [sample("A", 9, "TDS", 2000)],
  }
}

// Water, sewage and the excess all have this rate.
fn flat_tariff(rate: Rate, fixed: Money = 0) -> Tariff {
  Tariff {
    ..city_tariff(),
    fixed_charges: [FixedCharge { name: "Service", amount: fixed }],
    water_blocks: [Block { above: 0, rate }],
    sewer_rate: rate,
    strength_limits: [Limit { substance: "TDS", mg_per_l: 1000, rate }],
  }
}

test "any volume is billed at any rate, unless the total doesn't fit" (volume: Volume, rate: Rate) {
  cents = 3 * ((i128(volume.units) * rate.units + 5_000_000) / 10_000_000)
  if Int.of(cents) is some(total) {
    expect calculate(site_draining(volume), flat_tariff(rate)).total.units == total
  } else {
    expect calculate(site_draining(volume), flat_tariff(rate)) fails TooLarge {}
  }
}

test "the largest volume, total and fixed charge are billed, and a cent more is refused" {
  expect calculate(site_draining(9_223_372_036_854_775.807), flat_tariff(1)).total
    == 27_670_116_110_564_327.43

  site = site_draining(3_074_457_345_618_258.602)
  expect calculate(site, flat_tariff(10, 0.01)).total == 92_233_720_368_547_758.07
  expect calculate(site, flat_tariff(10, 0.02)) fails TooLarge {}

  expect calculate(site, flat_tariff(0, 9_223_372_036_854.77)).total == 9_223_372_036_854.77
  expect calculate(site, flat_tariff(0, 9_223_372_036_854.78)) fails TooLarge {}
}
