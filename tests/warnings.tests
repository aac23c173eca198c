// A bill says so when its figures look wrong, and leaves them as they are.
import json
import time { Date }
import waterbill { Bill, Meter, Sample, Site, calculate }
import ./helpers/bills { credits, warnings }
import ./helpers/sites {
  outfall_site, plant_site, plant_with_unread, read_as, show, tds_sample, unread_in_outfall,
}
import ./helpers/tariffs { example_tariff, tariff_with_minimum }

test "a stuck drain meter keeps its credit, with a warning" {
  bill = calculate(outfall_site(["A"], [("outfall", 1000), ("A-out", 0)]), example_tariff())
  tower = bill.water_balance.towers[0]
  expect (tower.credit, tower.problems, bill.total) == (1000, [], 4262.50)
  expect warnings(bill) == [
    "tower A drained nothing, so check its drain meters.",
    "the drains show 1,000.000 kgal more than the supply less the credits.",
  ]
}

test "a tower that's unread on both sides has no credit and no surcharge, with a warning" {
  var site = outfall_site(["A"], [("outfall", 100)])
  read_as(edit site, "A-in", [])
  bill = calculate(site, example_tariff())
  expect (bill.water_balance.credited(), bill.strengths[0].excess_mass) == (0, 0)
  expect bill.total == 11_412.50
  expect warnings(bill)
    == ["tower A is soundly metered on neither side, so its surcharges may be too low."]
}

fn taken_as_zero(tower: Str) -> Text {
  "tower {tower}'s discharge is taken as 0, so its surcharges may be too low."
}

fn small_unread_tower() -> Site {
  var site = plant_with_unread(["out-B"])
  show(edit site, "in-B", 300)
  site
}

test "a minimum that credits all of the intake has the discharge taken as 0" {
  bill = calculate(small_unread_tower(), tariff_with_minimum(500))
  expect (bill.total, warnings(bill)) == (40_487.84, [taken_as_zero("B")])
  expect waterbill.render(bill).ends_with("Note: {taken_as_zero("B")}\n")
}

test "a share that leaves some discharge brings no warning" {
  bill = calculate(small_unread_tower(), example_tariff())
  expect (bill.water_balance.towers[1].discharge, bill.total, warnings(bill))
    == (225, 42_254.22, [])
}

test "a tower that's unread on both sides has only its own warning" {
  var site = small_unread_tower()
  read_as(edit site, "in-B", [])
  bill = calculate(site, tariff_with_minimum(500))
  expect bill.total == 42_632.84
  expect warnings(bill)
    == ["tower B is soundly metered on neither side, so its surcharges may be too low."]
}

test "an outfall that's stuck at 0 has each tower's discharge taken as 0, in order" {
  bill = calculate(unread_in_outfall(0), example_tariff())
  expect bill.total == 50_792.50
  expect waterbill.render(bill)
    .ends_with("Note: {taken_as_zero("A")}\nNote: {taken_as_zero("B")}\n")
}

test "an outfall that shows 0.001 brings no warning" {
  bill = calculate(unread_in_outfall(0.001), example_tariff())
  expect (bill.total, warnings(bill)) == (50_792.50, [])
}

test "a measured tower that drained nothing has only its own warning" {
  var site = plant_site()
  show(edit site, "out-B", 0)
  bill = calculate(site, example_tariff())
  expect bill.water_balance.towers[1].problems == []
  expect warnings(bill) == ["tower B drained nothing, so check its drain meters."]
}

test "a fallback tower whose drain shows 0 has its discharge taken as 0, and no other warning" {
  var site = plant_site()
  site.supply_meters[0].submeters.push(Meter { id: "spare", tower: "B" })
  show(edit site, "out-B", 0)
  bill = calculate(site, example_tariff())
  expect bill.water_balance.towers[1].problems != []
  expect (credits(bill), bill.total) == ([2400, 450], 39_415.34)
  expect warnings(bill) == [taken_as_zero("B")]
}

test "a tower on neither side is warned of first, even if it's later and has some intake" {
  var site = unread_in_outfall(0)
  site.supply_meters[0].submeters.push(Meter { id: "spare", tower: "B" })
  bill = calculate(site, example_tariff())
  expect bill.water_balance.towers.map(tower => (tower.intake, tower.discharge))
    == [(3000, 0), (1800, 0)]
  expect warnings(bill) == [
    "tower B is soundly metered on neither side, so its surcharges may be too low.",
    taken_as_zero("A"),
  ]
}

fn misdated_sample(year: Int) -> Sample {
  Sample {
    ..tds_sample("A", "07-15", 9000),
    date: Date.of(year, 7, 15) else panic("that's a date"),
  }
}

test "samples outside the period are counted, including one on its last date" {
  var site = outfall_site(["A"], [("outfall", 200), ("A-out", 200)])
  site.samples.append([misdated_sample(2025), tds_sample("A", "08-01", 9000)])
  bill = calculate(site, example_tariff())
  expect (bill.lines.last()?.amount, bill.total) == (200.16, 5892.66)
  expect warnings(bill) == ["samples dated outside the period, and not used: 2."]
}

test "the drains may not show even 0.001 more than the supply less the credits" {
  bill = calculate(outfall_site(["A"], [("outfall", 200.001), ("A-out", 200)]), example_tariff())
  expect bill.total == 5892.66
  expect warnings(bill) == ["the drains show 0.001 kgal more than the supply less the credits."]
}

test "a fallback credit counts against the drains too" {
  expect warnings(calculate(outfall_site(["A"], [("outfall", 900)]), example_tariff()))
    == ["the drains show 150.000 kgal more than the supply less the credits."]
}

test "a drain meter that's in doubt brings no warning by itself" {
  var nested = outfall_site(["A"], [("outfall", 100), ("second", 40)])
  nested.drain_meters[0].submeters.push(Meter { id: "second", tower: "A" })
  var apart = outfall_site(["A"], [("outfall", 100)])
  apart.drain_meters.push(Meter { id: "second", tower: "A" })
  sites = [
    outfall_site(["A"], []),
    outfall_site(["A"], [("outfall", 100)]),
    outfall_site(["A"], [("outfall", 190), ("A-out", 200)]),
    outfall_site(["A", "B"], [("outfall", 500)]),
    outfall_site(["A", "B"], [("outfall", 500), ("B-out", 300)]),
    nested,
    apart,
  ]

  for site in sites { expect warnings(calculate(site, example_tariff())) == [] }
}

// A's meters are both unread, B's drain meter stuck, and a sample has the wrong year.
fn suspect_bill() -> Bill {
  var site = outfall_site(["A", "B"], [("outfall", 1200), ("B-out", 0)])
  read_as(edit site, "A-in", [])
  site.samples.push(misdated_sample(2062))
  calculate(site, example_tariff())
}

test "a caller gets the warnings without the text" {
  bill = suspect_bill()
  water = bill.water_balance
  expect water.towers.map(tower => tower.drained_nothing) == [false, true]
  expect water.towers.map(tower => tower.metered_on_neither_side) == [true, false]
  expect (water.unexplained_drainage, bill.samples_outside_period) == (200, 1)
}

test "so does a reader of the JSON" {
  printed = json.parse(json.encode(suspect_bill()))
  water = printed.at("water_balance")
  for at in 0..2 {
    expect water.at("towers").item(at).at("metered_on_neither_side").bool() == (at == 0)
    expect water.at("towers").item(at).at("drained_nothing").bool() == (at == 1)
  }

  expect water.at("unexplained_drainage").json() == "200.000"
  expect printed.at("samples_outside_period").json() == "1"
}

test "a caller sees that a discharge is taken as 0, and so does a reader of the JSON" {
  bill = calculate(small_unread_tower(), tariff_with_minimum(500))
  expect bill.water_balance.towers.map(tower => tower.discharge_taken_as_zero) == [false, true]

  printed = json.parse(json.encode(bill))
  towers = printed.at("water_balance").at("towers")
  for at in 0..2 {
    expect towers.item(at).at("discharge_taken_as_zero").bool() == (at == 1)
  }
}
