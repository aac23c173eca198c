// A submeter's water belongs to its own tower, and not to its parent's.
import waterbill { Meter, Site, calculate }
import ./helpers/bills { notes, warnings }
import ./helpers/sites { plant_site, show }
import ./helpers/tariffs { example_tariff }

fn with_check_meter(take tower: Text?) -> Site {
  var site = plant_site()
  site.drain_meters[0].submeters.push(Meter { id: "check", tower })
  show(edit site, "check", 590)
  site
}

test "a check meter with no tower turns drainage into credit" {
  bill = calculate(with_check_meter(none), example_tariff())
  tower = bill.water_balance.towers[0]
  expect (tower.problems, tower.drainage, tower.credit, bill.total) == ([], 10, 2990, 27_957.21)
  expect warnings(bill) == ["the drains show 190.000 kgal more than the supply less the credits."]
}

test "a check meter that names its parent's tower leaves the charges as they were" {
  bill = calculate(with_check_meter("A"), example_tariff())
  expect (bill.total, notes(bill)) == (32_589.04, [])
}
