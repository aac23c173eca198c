// Meters that show a little more than the one around them are trimmed to fit.
import waterbill { Bill, Site, Tariff, Volume, calculate }
import ./helpers/bills { notes }
import ./helpers/sites { add_outfall, plant_site, read_as, reset, show }
import ./helpers/tariffs { lenient_tariff }

fn showing(volumes: [(Str, Volume)]) -> Site {
  var site = plant_site()
  for (meter, volume) in volumes { show(edit site, meter, volume) }
  site
}

fn measured_towers(bill: Bill) -> Int {
  bill.water_balance.towers.count(tower => tower.problems.is_empty())
}

fn has_trim(bill: Bill) -> Bool { notes(bill).any(note => note.contains("trimmed")) }

test "intakes that are a little over are trimmed, and still metered as they were" {
  bill = calculate(showing([("plant", 4790)]), lenient_tariff())
  expect bill.water_balance.supply.map(row => row.metered) == [5200, 4790, 3000, 1800]
  expect (measured_towers(bill), bill.total) == (2, 32_660.55)
  expect notes(bill)
    == ["meter in-A is trimmed to 2,993.750 kgal.", "meter in-B is trimmed to 1,796.250 kgal."]
}

test "with no tolerance they're contradictory" {
  strict = Tariff { ..lenient_tariff(), meter_tolerance_percent: 0 }
  bill = calculate(showing([("plant", 4790)]), strict)
  expect (has_trim(bill), bill.total) == (false, 51_500.80)
}

test "exactly the tolerance is trimmed, and the parent counts what's rounded off" {
  bill = calculate(showing([("in-B", 1896)]), lenient_tariff())
  expect (bill.water_balance.supply[1].counted, bill.total) == (0.001, 32_589.06)
  expect notes(bill)
    == ["meter in-A is trimmed to 2,941.176 kgal.", "meter in-B is trimmed to 1,858.823 kgal."]
}

test "0.001 more than the tolerance is contradictory" {
  bill = calculate(showing([("in-B", 1896.001)]), lenient_tariff())
  expect (has_trim(bill), measured_towers(bill), bill.total) == (false, 0, 51_636.65)
}

test "a trim is passed inward, with each step judged on untrimmed volumes" {
  bill = calculate(showing([("main", 4700), ("plant", 4750)]), lenient_tariff())
  expect (measured_towers(bill), bill.total) == (2, 27_529.05)
  expect notes(bill) == [
    "meter plant is trimmed to 4,700.000 kgal.",
    "meter in-A is trimmed to 2,937.500 kgal.",
    "meter in-B is trimmed to 1,762.500 kgal.",
  ]
}

test "a trim looks through an unread meter" {
  var site = showing([("main", 4750)])
  read_as(edit site, "plant", [])
  bill = calculate(site, lenient_tariff())
  expect (measured_towers(bill), bill.total) == (2, 27_749.05)
  expect notes(bill) == [
    "meter in-A is trimmed to 2,968.750 kgal.",
    "meter in-B is trimmed to 1,781.250 kgal.",
    "meter plant has no reading on 2026-07-01.",
  ]
}

test "drain meters are trimmed to their outfall" {
  var site = plant_site()
  add_outfall(edit site, 950)
  bill = calculate(site, lenient_tariff())
  expect bill.water_balance.towers.map(tower => (tower.discharge, tower.credit))
    == [(593.75, 2406.25), (356.25, 1443.75)]
  expect bill.total == 32_510.54
  expect notes(bill)
    == ["meter out-A is trimmed to 593.750 kgal.", "meter out-B is trimmed to 356.250 kgal."]
}

test "a meter that didn't move has no trim to note" {
  expect notes(calculate(showing([("in-A", 4810), ("in-B", 0), ("out-B", 0)]), lenient_tariff()))
    == ["meter in-A is trimmed to 4,800.000 kgal."]
}

test "a meter's stand-ins, resets and trim are noted in that order" {
  var site = Site { ..showing([("plant", 4790)]), resets: [reset("in-A", "08-02", 100_000, 0)] }
  read_as(edit site, "in-A", [("06-29", 98_500), ("08-03", 1500)])
  bill = calculate(site, lenient_tariff())
  expect bill.total == 32_660.55
  expect notes(bill) == [
    "meter in-A was read on 2026-06-29 in place of 2026-07-01.",
    "meter in-A was read on 2026-08-03 in place of 2026-08-01.",
    "meter in-A was reset on 2026-08-02.",
    "meter in-A is trimmed to 2,993.750 kgal.",
    "meter in-B is trimmed to 1,796.250 kgal.",
  ]
}
