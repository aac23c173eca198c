// A fallback credit is raised to the tariff's minimum, as far as the tower's intake allows.
import json
import waterbill { Bill, LineKind, Meter, Site, Tariff, TowerBalance, Volume }
import ./plant { notes, plant_site, read_as, show }

const example_tariff: Str = embed "../examples/tariff.json"

fn tariff_with(minimum: Volume) -> Tariff {
  Tariff { ..json.decode<Tariff>(example_tariff), fallback_credit_minimum: minimum }
}

fn bill_for(site: Site, minimum: Volume) -> Bill { waterbill.calculate(site, tariff_with(minimum)) }

fn with_unread(meters: [Str]) -> Site {
  var site = plant_site()
  for meter in meters { read_as(edit site, meter, []) }
  site
}

fn tower_b(bill: Bill) -> read TowerBalance { bill.water_balance.towers[1] }
fn credits(bill: Bill) -> List<Volume> { bill.water_balance.towers.map(tower => tower.credit) }

test "a fallback below the minimum is raised to it, and less is discharged" {
  bill = bill_for(with_unread(["out-B"]), 500)
  expect (tower_b(bill).credit, tower_b(bill).discharge, bill.total) == (500, 1300, 39_968.57)

  line = bill.lines.first_where(line => line.subject == "tower B") else panic("B has a credit")
  expect (line.kind, line.quantity, line.rate) == (LineKind.fallback_credit, 500, 7.15)
}

test "no minimum, or one that the share just meets, changes nothing" {
  site = with_unread(["out-B"])
  plain = waterbill.calculate(site, json.decode<Tariff>(example_tariff))
  expect plain.total == 40_361.10
  expect json.encode(bill_for(site, each(0, 450))) == json.encode(plain)
}

test "a minimum that's 0.001 above the share raises it" {
  bill = bill_for(with_unread(["out-B"]), 450.001)
  expect (tower_b(bill).credit, bill.total) == (450.001, 40_361.10)
}

test "each tower has the minimum to itself" {
  site = with_unread(["out-A", "out-B"])
  one_raised = bill_for(site, 500)
  expect (credits(one_raised), one_raised.total) == ([750, 500], 52_921.99)

  both_raised = bill_for(site, 1000)
  expect (credits(both_raised), both_raised.total) == ([1000, 1000], 47_034.07)
}

test "a measured credit stays below the minimum" {
  bill = bill_for(plant_site(), 1500)
  expect (tower_b(bill).credit, bill.total, notes(bill)) == (1440, 32_589.04, [])
}

test "a tower that drained more than it took in gets the minimum, which counts against the drains" {
  var site = plant_site()
  show(edit site, "out-B", 1900)
  bill = bill_for(site, 500)
  expect (tower_b(bill).credit, tower_b(bill).discharge, bill.total) == (500, 1900, 40_388.90)
  expect notes(bill).last() == "the drains show 200.000 kgal more than the supply less the credits."
}

test "the discharge is still held to its ceiling" {
  var site = with_unread(["out-B"])
  site.drain_meters = [Meter { id: "outfall", submeters: site.drain_meters }]
  show(edit site, "outfall", 1000)
  bill = bill_for(site, 500)
  expect (tower_b(bill).credit, tower_b(bill).discharge, bill.total) == (500, 400, 39_338.06)
}

test "the share of a trimmed intake is raised" {
  var site = with_unread(["out-B"])
  show(edit site, "plant", 4790)
  bill = waterbill.calculate(site, Tariff { ..tariff_with(500), meter_tolerance_percent: 2 })
  expect (tower_b(bill).credit, tower_b(bill).discharge, bill.total) == (500, 1296.25, 40_010.63)
}

test "a tower that took in less than the minimum is credited with just its intake" {
  var site = with_unread(["out-B"])
  show(edit site, "in-B", 300)
  bill = bill_for(site, 500)
  expect (tower_b(bill).credit, tower_b(bill).discharge) == (300, 0)
}

test "a tower whose only intake meter is unread still gets nothing" {
  site = with_unread(["in-B"])
  expect credits(bill_for(site, 500)) == [2400, 0]
  expect json.encode(bill_for(site, 500)) == json.encode(bill_for(site, 0))
}

test "no minimum is large enough to make the credits exceed the sewer charge" {
  // That leaves 412.50 fixed, 21,780 for water, and sewage on the 400 that no tower took in.
  bill = bill_for(with_unread(["out-A", "out-B"]), 1_000_000)
  expect (credits(bill), bill.total) == ([3000, 1800], 25_052.50)
}
