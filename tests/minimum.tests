// A fallback credit is raised to the tariff's minimum, as far as the tower's intake allows.
import json
import waterbill { Bill, LineKind, Tariff, TowerBalance, calculate }
import ./helpers/bills { credits, notes, raises }
import ./helpers/sites { add_outfall, plant_site, plant_with_unread, show }
import ./helpers/tariffs { example_tariff, tariff_with_minimum }

fn tower_b(bill: Bill) -> read TowerBalance { bill.water_balance.towers[1] }

test "a fallback below the minimum is raised to it, and less is discharged" {
  bill = calculate(plant_with_unread(["out-B"]), tariff_with_minimum(500))
  expect (tower_b(bill).credit, tower_b(bill).discharge, bill.total) == (500, 1300, 39_968.57)
  expect notes(bill) == [
    "meter out-B has no reading on 2026-07-01.",
    "tower B gets the fallback credit, because meter out-B is in doubt.",
    "the tariff's minimum raises tower B's credit from 450.000 to 500.000 kgal.",
    "a fallback tower's intake and drainage leave out what's unread or doesn't fit.",
  ]

  line = bill.lines.first_where(line => line.subject == "tower B") else panic("B has a credit")
  expect (line.kind, line.quantity, line.rate) == (LineKind.fallback_credit, 500, 7.15)
}

test "no minimum, or one that the share just meets, changes nothing" {
  site = plant_with_unread(["out-B"])
  plain = calculate(site, example_tariff())
  expect (plain.total, raises(plain)) == (40_361.10, [])
  expect json.encode(calculate(site, tariff_with_minimum(each(0, 450)))) == json.encode(plain)
}

test "a minimum that's 0.001 above the share raises it" {
  bill = calculate(plant_with_unread(["out-B"]), tariff_with_minimum(450.001))
  expect (tower_b(bill).credit, bill.total) == (450.001, 40_361.10)
  expect raises(bill)
    == ["the tariff's minimum raises tower B's credit from 450.000 to 450.001 kgal."]
}

test "each tower has the minimum to itself" {
  site = plant_with_unread(["out-A", "out-B"])
  one_raised = calculate(site, tariff_with_minimum(500))
  expect (credits(one_raised), one_raised.total) == ([750, 500], 52_921.99)
  expect raises(one_raised)
    == ["the tariff's minimum raises tower B's credit from 450.000 to 500.000 kgal."]

  both_raised = calculate(site, tariff_with_minimum(1000))
  expect (credits(both_raised), both_raised.total) == ([1000, 1000], 47_034.07)
  expect notes(both_raised)[2..6] == [
    "tower A gets the fallback credit, because meter out-A is in doubt.",
    "the tariff's minimum raises tower A's credit from 750.000 to 1,000.000 kgal.",
    "tower B gets the fallback credit, because meter out-B is in doubt.",
    "the tariff's minimum raises tower B's credit from 450.000 to 1,000.000 kgal.",
  ]
}

test "a measured credit stays below the minimum" {
  bill = calculate(plant_site(), tariff_with_minimum(1500))
  expect (tower_b(bill).credit, bill.total, notes(bill)) == (1440, 32_589.04, [])
}

test "a tower that drained more than it took in gets the minimum, which counts against the drains" {
  var site = plant_site()
  show(edit site, "out-B", 1900)
  bill = calculate(site, tariff_with_minimum(500))
  expect (tower_b(bill).credit, tower_b(bill).discharge, bill.total) == (500, 1900, 40_388.90)
  expect notes(bill).last() == "the drains show 200.000 kgal more than the supply less the credits."
}

test "the discharge is still held to its ceiling" {
  var site = plant_with_unread(["out-B"])
  add_outfall(edit site, 1000)
  bill = calculate(site, tariff_with_minimum(500))
  expect (tower_b(bill).credit, tower_b(bill).discharge, bill.total) == (500, 400, 39_338.06)
}

test "the share of a trimmed intake is raised" {
  var site = plant_with_unread(["out-B"])
  show(edit site, "plant", 4790)
  bill = calculate(site, Tariff { ..tariff_with_minimum(500), meter_tolerance_percent: 2 })
  expect (tower_b(bill).credit, tower_b(bill).discharge, bill.total) == (500, 1296.25, 40_010.63)
  expect raises(bill)
    == ["the tariff's minimum raises tower B's credit from 449.062 to 500.000 kgal."]
}

test "a tower that took in less than the minimum is credited with just its intake" {
  var site = plant_with_unread(["out-B"])
  show(edit site, "in-B", 300)
  bill = calculate(site, tariff_with_minimum(500))
  expect (tower_b(bill).credit, tower_b(bill).discharge) == (300, 0)
  expect raises(bill)
    == ["the tariff's minimum raises tower B's credit from 75.000 to 300.000 kgal."]
}

test "a tower whose only intake meter is unread still gets nothing" {
  site = plant_with_unread(["in-B"])
  expect credits(calculate(site, tariff_with_minimum(500))) == [2400, 0]
  expect json.encode(calculate(site, tariff_with_minimum(500)))
    == json.encode(calculate(site, tariff_with_minimum(0)))
}

test "no minimum is large enough to make the credits exceed the sewer charge" {
  // That leaves 412.50 fixed, 21,780 for water, and sewage on the 400 that no tower took in.
  bill = calculate(plant_with_unread(["out-A", "out-B"]), tariff_with_minimum(1_000_000))
  expect (credits(bill), bill.total) == ([3000, 1800], 25_052.50)
}

test "the note is in the tariff's unit, and a share of nothing is raised too" {
  tariff = Tariff { ..tariff_with_minimum(500), units: :m3, fallback_credit_percent: 0 }
  expect raises(calculate(plant_with_unread(["out-B"]), tariff))
    == ["the tariff's minimum raises tower B's credit from 0.000 to 500.000 m3."]
}

test "a caller gets the raise without the text, and so does a reader of the JSON" {
  bill = calculate(plant_with_unread(["out-A", "out-B"]), tariff_with_minimum(500))
  expect bill.water_balance.towers.map(tower => tower.credit_raised_from) == [none, 450]

  printed = json.parse(json.encode(bill))
  towers = printed.at("water_balance").at("towers")
  expect not towers.item(0).json().contains("credit_raised_from")
  expect towers.item(1).at("credit_raised_from").json() == "450.000"
  expect towers.item(1).at("credit").json() == "500.000"
}
