// A bill says so when its figures look wrong, and leaves them as they are.
import json
import waterbill { Bill, Meter }
import ./outfall { bill_for, site_of, tds_sample }

// No tower here has a chloride sample, and the warnings come after the notes that say so.
fn warnings(bill: Bill) -> List<Text> {
  text = waterbill.render(bill)
  lines = text.lines()
  last_other = lines.find_last_where(line => line.contains("has no chloride sample"))
    else panic("that note is always there")
  lines[last_other + 1..].map(line => Text(line))
}

test "a stuck drain meter keeps its credit, with a warning" {
  bill = bill_for(site_of(["A"], [("outfall", 1000), ("A-out", 0)]))
  tower = bill.water_balance.towers[0]
  expect (tower.credit, tower.problems, bill.total) == (1000, [], 4262.50)
  expect warnings(bill) == [
    "Note: tower A drained nothing, so check its drain meters.",
    "Note: the drains show 1,000.000 kgal more than the supply less the credits.",
  ]
}

test "a tower that's unread on both sides has no credit and no surcharge, with a warning" {
  var site = site_of(["A"], [("outfall", 100)])
  site.readings.retain(reading => reading.meter != "A-in")
  bill = bill_for(site)
  expect (bill.water_balance.credited(), bill.strengths[0].excess_mass) == (0, 0)
  expect bill.total == 11_412.50
  expect warnings(bill)
    == ["Note: tower A is soundly metered on neither side, so its surcharges may be too low."]
}

test "samples outside the period are counted, including one on its last date" {
  var site = site_of(["A"], [("outfall", 200), ("A-out", 200)])
  for day in ["2025-07-15", "2026-08-01"] { site.samples.push(tds_sample("A", day, 9000)) }
  bill = bill_for(site)
  expect (bill.lines.last()?.amount, bill.total) == (200.16, 5892.66)
  expect warnings(bill) == ["Note: samples dated outside the period, and not used: 2."]
}

test "the drains may not show even 0.001 more than the supply less the credits" {
  bill = bill_for(site_of(["A"], [("outfall", 200.001), ("A-out", 200)]))
  expect bill.total == 5892.66
  expect warnings(bill)
    == ["Note: the drains show 0.001 kgal more than the supply less the credits."]
}

test "a fallback credit counts against the drains too" {
  expect warnings(bill_for(site_of(["A"], [("outfall", 900)])))
    == ["Note: the drains show 150.000 kgal more than the supply less the credits."]
}

test "a drain meter that's in doubt brings no warning by itself" {
  var nested = site_of(["A"], [("outfall", 100), ("second", 40)])
  nested.drain_meters[0].submeters.push(Meter { id: "second", tower: "A" })
  var apart = site_of(["A"], [("outfall", 100)])
  apart.drain_meters.push(Meter { id: "second", tower: "A" })
  sites = [
    site_of(["A"], []),
    site_of(["A"], [("outfall", 100)]),
    site_of(["A"], [("outfall", 190), ("A-out", 200)]),
    site_of(["A", "B"], [("outfall", 500)]),
    site_of(["A", "B"], [("outfall", 500), ("B-out", 300)]),
    nested,
    apart,
  ]

  for site in sites { expect warnings(bill_for(site)) == [] }
}

// A's meters are both unread, B's drain meter stuck, and a sample has the wrong year.
fn suspect_bill() -> Bill {
  var site = site_of(["A", "B"], [("outfall", 1200), ("B-out", 0)])
  site.readings.retain(reading => reading.meter != "A-in")
  site.samples.push(tds_sample("A", "2062-07-15", 9000))
  bill_for(site)
}

test "a caller gets each warning without the text" {
  bill = suspect_bill()
  water = bill.water_balance
  expect water.towers.map(tower => tower.drained_nothing) == [false, true]
  expect water.towers.map(tower => tower.metered_on_neither_side) == [true, false]
  expect (water.unexplained_drainage, bill.samples_outside_period) == (200, 1)
}

test "so does a reader of the JSON" {
  printed = json.parse(json.encode(suspect_bill()))
  water = printed.at("water_balance")
  for at in 0..2 {
    expect water.at("towers").item(at).at("metered_on_neither_side").bool() == (at == 0)
    expect water.at("towers").item(at).at("drained_nothing").bool() == (at == 1)
  }

  expect water.at("unexplained_drainage").json() == "200.000"
  expect printed.at("samples_outside_period").json() == "1"
}

test "a bill that was saved without the warnings' fields can still be read" {
  bill = bill_for(site_of(["A"], []))
  var saved = json.encode(bill)
  fields = [
    `,"drained_nothing":false`,
    `,"metered_on_neither_side":false`,
    `,"discharge_taken_as_zero":false`,
    `,"unexplained_drainage":0.000`,
    `,"samples_outside_period":0`,
  ]

  for field in fields {
    expect saved.contains(field)
    saved = saved.replace(field, "")
  }

  expect waterbill.render(json.decode_strict<Bill>(saved)) == waterbill.render(bill)
}
