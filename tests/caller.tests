// Outside src/, `import waterbill` shows just what another project would see. That has to be enough
// to build every input, read every part of a bill, and tell the refusals apart.
import time { Date }
import waterbill {
  Block, Defect, FaultyMeter, FixedCharge, Limit, LineKind, Meter, Period, Reading, Sample, Site,
  SiteError, Tariff, TooLarge, Volume, calculate,
}

fn day(number: Int) -> Date { Date.of(2026, 7, number) else panic("July has that day") }

// The tower's meter is the utility's, and its drain meter is unread.
fn site_using(volume: Volume) -> Site {
  Site {
    name: "Annex",
    period: Period { start: day(1), end: day(31) },
    towers: ["A"],
    supply_meters: [Meter { id: "main", tower: "A" }],
    drain_meters: [Meter { id: "out", tower: "A" }],
    readings: [
      Reading { meter: "main", date: day(1), register: 0 },
      Reading { meter: "main", date: day(31), register: volume },
    ],
    samples: [Sample { tower: "A", date: day(9), substance: "TDS", mg_per_l: 1500 }],
  }
}

fn flat_tariff() -> Tariff {
  Tariff {
    name: "Flat",
    units: :m3,
    fixed_charges: [FixedCharge { name: "Service", amount: 50 }],
    water_blocks: [Block { above: 0, rate: 100 }],
    sewer_rate: 2,
    fallback_credit_percent: 20,
    strength_limits: [Limit { substance: "TDS", mg_per_l: 1000, rate: 0.5 }],
  }
}

test "a caller can build a site and a tariff, and read their bill" {
  bill = calculate(site_using(100), flat_tariff())
  expect bill.lines.map(line => (line.kind, line.amount)) == [
    (LineKind.fixed, 50),
    (LineKind.water, 10_000),
    (LineKind.sewer, 200),
    (LineKind.fallback_credit, -40),
    (LineKind.surcharge, 20),
  ]
  expect bill.total == 10_230

  water = bill.water_balance
  defect = Defect { kind: :missing, date: day(1) }
  expect (water.supplied, water.credited(), water.supply[0].counted) == (100, 20, 100)
  expect water.towers[0].problems
    == [:faulty_meter(FaultyMeter { meter: "out", fault: :unread(defect) })]
  expect bill.strengths[0].mean() == 1500
  expect bill.strengths[0].excess_mass == 40
  expect waterbill.render(bill).starts_with("Annex: water and sewer bill")
}

test "a caller can tell why there's no bill" {
  expect calculate(
    Site { ..site_using(100), towers: [] },
    flat_tariff(),
  ) fails SiteError.unknown_tower("A")
  expect calculate(site_using(9_000_000_000_000_000), flat_tariff()) fails TooLarge {}
}

test "a caller can ask which dates a period covers" {
  period = site_using(100).period
  expect [1, 30, 31].map(number => period.has_sample_date(day(number))) == [true, true, false]
  expect site_using(100).readings.all(reading => period.has_reading(reading))
}
