// A bill says so when its figures look wrong, and leaves them as they are.
import waterbill { Bill, Meter }
import ./outfall { bill_for, site_of, tds_sample }

// No tower here has a chloride sample, and the warnings come after the notes that say so.
fn warnings(bill: Bill) -> List<Text> {
  text = waterbill.render(bill)
  lines = text.lines()
  last_other = lines.find_last_where(line => line.contains("has no chloride sample"))
    else panic("that note is always there")
  lines[last_other + 1..].map(line => Text(line))
}

test "a stuck drain meter keeps its credit, with a warning" {
  bill = bill_for(site_of(["A"], [("outfall", 1000), ("A-out", 0)]))
  tower = bill.water_balance.towers[0]
  expect (tower.credit, tower.problems, bill.total) == (1000, [], 4262.50)
  expect warnings(bill) == [
    "Note: tower A drained nothing, so check its drain meters.",
    "Note: the drains show 1,000.000 kgal more than the supply less the credits.",
  ]
}

test "a tower that's unread on both sides has no credit and no surcharge, with a warning" {
  var site = site_of(["A"], [("outfall", 100)])
  site.readings.retain(reading => reading.meter != "A-in")
  bill = bill_for(site)
  expect (bill.water_balance.credited(), bill.strengths[0].excess_mass) == (0, 0)
  expect bill.total == 11_412.50
  expect warnings(bill)
    == ["Note: tower A is soundly metered on neither side, so its surcharges may be too low."]
}

test "samples outside the period are counted, including one on its last date" {
  var site = site_of(["A"], [("outfall", 200), ("A-out", 200)])
  for day in ["2025-07-15", "2026-08-01"] { site.samples.push(tds_sample("A", day, 9000)) }
  bill = bill_for(site)
  expect (bill.lines.last()?.amount, bill.total) == (200.16, 5892.66)
  expect warnings(bill) == ["Note: samples dated outside the period, and not used: 2."]
}

test "the drains may not show even 0.001 more than the supply less the credits" {
  bill = bill_for(site_of(["A"], [("outfall", 200.001), ("A-out", 200)]))
  expect bill.total == 5892.66
  expect warnings(bill)
    == ["Note: the drains show 0.001 kgal more than the supply less the credits."]
}

test "a fallback credit counts against the drains too" {
  expect warnings(bill_for(site_of(["A"], [("outfall", 900)])))
    == ["Note: the drains show 150.000 kgal more than the supply less the credits."]
}

test "a drain meter that's in doubt brings no warning by itself" {
  var nested = site_of(["A"], [("outfall", 100), ("second", 40)])
  nested.drain_meters[0].submeters.push(Meter { id: "second", tower: "A" })
  var apart = site_of(["A"], [("outfall", 100)])
  apart.drain_meters.push(Meter { id: "second", tower: "A" })
  sites = [
    site_of(["A"], []),
    site_of(["A"], [("outfall", 100)]),
    site_of(["A"], [("outfall", 190), ("A-out", 200)]),
    site_of(["A", "B"], [("outfall", 500)]),
    site_of(["A", "B"], [("outfall", 500), ("B-out", 300)]),
    nested,
    apart,
  ]

  for site in sites { expect warnings(bill_for(site)) == [] }
}
