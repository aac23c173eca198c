// A bill says so when its figures look wrong, and leaves them as they are.
import json
import time { Date }
import waterbill { Bill, Meter, Sample, calculate }
import ./helpers/bills { warnings }
import ./helpers/sites { outfall_site, read_as, tds_sample }
import ./helpers/tariffs { example_tariff }

test "a stuck drain meter keeps its credit, with a warning" {
  bill = calculate(outfall_site(["A"], [("outfall", 1000), ("A-out", 0)]), example_tariff())
  tower = bill.water_balance.towers[0]
  expect (tower.credit, tower.problems, bill.total) == (1000, [], 4262.50)
  expect warnings(bill) == [
    "tower A drained nothing, so check its drain meters.",
    "the drains show 1,000.000 kgal more than the supply less the credits.",
  ]
}

test "a tower that's unread on both sides has no credit and no surcharge, with a warning" {
  var site = outfall_site(["A"], [("outfall", 100)])
  read_as(edit site, "A-in", [])
  bill = calculate(site, example_tariff())
  expect (bill.water_balance.credited(), bill.strengths[0].excess_mass) == (0, 0)
  expect bill.total == 11_412.50
  expect warnings(bill)
    == ["tower A is soundly metered on neither side, so its surcharges may be too low."]
}

fn misdated_sample(year: Int) -> Sample {
  Sample {
    ..tds_sample("A", "07-15", 9000),
    date: Date.of(year, 7, 15) else panic("that's a date"),
  }
}

test "samples outside the period are counted, including one on its last date" {
  var site = outfall_site(["A"], [("outfall", 200), ("A-out", 200)])
  site.samples.append([misdated_sample(2025), tds_sample("A", "08-01", 9000)])
  bill = calculate(site, example_tariff())
  expect (bill.lines.last()?.amount, bill.total) == (200.16, 5892.66)
  expect warnings(bill) == ["samples dated outside the period, and not used: 2."]
}

test "the drains may not show even 0.001 more than the supply less the credits" {
  bill = calculate(outfall_site(["A"], [("outfall", 200.001), ("A-out", 200)]), example_tariff())
  expect bill.total == 5892.66
  expect warnings(bill) == ["the drains show 0.001 kgal more than the supply less the credits."]
}

test "a fallback credit counts against the drains too" {
  expect warnings(calculate(outfall_site(["A"], [("outfall", 900)]), example_tariff()))
    == ["the drains show 150.000 kgal more than the supply less the credits."]
}

test "a drain meter that's in doubt brings no warning by itself" {
  var nested = outfall_site(["A"], [("outfall", 100), ("second", 40)])
  nested.drain_meters[0].submeters.push(Meter { id: "second", tower: "A" })
  var apart = outfall_site(["A"], [("outfall", 100)])
  apart.drain_meters.push(Meter { id: "second", tower: "A" })
  sites = [
    outfall_site(["A"], []),
    outfall_site(["A"], [("outfall", 100)]),
    outfall_site(["A"], [("outfall", 190), ("A-out", 200)]),
    outfall_site(["A", "B"], [("outfall", 500)]),
    outfall_site(["A", "B"], [("outfall", 500), ("B-out", 300)]),
    nested,
    apart,
  ]

  for site in sites { expect warnings(calculate(site, example_tariff())) == [] }
}

// A's meters are both unread, B's drain meter stuck, and a sample has the wrong year.
fn suspect_bill() -> Bill {
  var site = outfall_site(["A", "B"], [("outfall", 1200), ("B-out", 0)])
  read_as(edit site, "A-in", [])
  site.samples.push(misdated_sample(2062))
  calculate(site, example_tariff())
}

test "a caller gets each warning without the text" {
  bill = suspect_bill()
  water = bill.water_balance
  expect water.towers.map(tower => tower.drained_nothing) == [false, true]
  expect water.towers.map(tower => tower.metered_on_neither_side) == [true, false]
  expect (water.unexplained_drainage, bill.samples_outside_period) == (200, 1)
}

test "so does a reader of the JSON" {
  printed = json.parse(json.encode(suspect_bill()))
  water = printed.at("water_balance")
  for at in 0..2 {
    expect water.at("towers").item(at).at("metered_on_neither_side").bool() == (at == 0)
    expect water.at("towers").item(at).at("drained_nothing").bool() == (at == 1)
  }

  expect water.at("unexplained_drainage").json() == "200.000"
  expect printed.at("samples_outside_period").json() == "1"
}

test "a bill that was saved without the warnings' fields can still be read" {
  bill = calculate(outfall_site(["A"], []), example_tariff())
  var saved = json.encode(bill)
  fields = [
    `,"drained_nothing":false`,
    `,"metered_on_neither_side":false`,
    `,"discharge_taken_as_zero":false`,
    `,"unexplained_drainage":0.000`,
    `,"samples_outside_period":0`,
  ]

  for field in fields {
    expect saved.contains(field)
    saved = saved.replace(field, "")
  }

  expect waterbill.render(json.decode_strict<Bill>(saved)) == waterbill.render(bill)
}
