// A reading that's a few days off stands in for the one that was due.
import waterbill { Defect, Site, SiteError, Tariff, calculate }
import ./helpers/bills { credits, notes }
import ./helpers/sites { date, plant_site, read_as, tds_sample }
import ./helpers/tariffs { lenient_tariff }

test "meters that are read on the period's dates need no note" {
  bill = calculate(plant_site(), lenient_tariff())
  expect (bill.total, notes(bill)) == (32_589.04, [])
}

fn read_off_schedule() -> Site {
  var site = plant_site()
  read_as(edit site, "in-A", [("07-01", 0), ("07-31", 2900), ("08-02", 3100)])
  read_as(edit site, "out-A", [("06-28", 0), ("08-01", 600)])
  site
}

test "a tower whose meters are read within the grace is measured" {
  bill = calculate(read_off_schedule(), lenient_tariff())
  tower = bill.water_balance.towers[0]
  expect (tower.credit, tower.problems, bill.total) == (2300, [], 33_304.04)
  expect notes(bill) == [
    "meter in-A was read on 2026-07-31 in place of 2026-08-01.",
    "meter out-A was read on 2026-06-28 in place of 2026-07-01.",
  ]
}

test "a reading that's a day beyond the grace leaves its meter unread" {
  bill = calculate(read_off_schedule(), Tariff { ..lenient_tariff(), reading_grace_days: 2 })
  expect (bill.water_balance.towers[0].credit, bill.total) == (725, 45_668.67)
  expect notes(bill) == [
    "meter in-A was read on 2026-07-31 in place of 2026-08-01.",
    "meter out-A has no reading on 2026-07-01.",
    "tower A gets the fallback credit, because meter out-A is in doubt.",
    "a fallback tower's intake and drainage leave out what's unread or doesn't fit.",
  ]
}

test "a late stand-in can overfill its parent, and cost another tower its credit" {
  var site = plant_site()
  read_as(edit site, "in-A", [("07-01", 0), ("08-04", 3290)])
  late = calculate(site, lenient_tariff())
  expect late.water_balance.towers.all(tower => not tower.problems.is_empty())
  expect (credits(late), late.total) == ([750, 377.5], 51_983.42)

  unread = calculate(site, Tariff { ..lenient_tariff(), reading_grace_days: 0 })
  expect unread.water_balance.towers[1].problems == []
  expect (credits(unread), unread.total) == ([0, 1440], 49_749.04)
}

test "an unread meter has no note for the stand-in that it does have" {
  var site = plant_site()
  read_as(edit site, "plant", [("06-30", 0)])
  expect notes(calculate(site, lenient_tariff())) == ["meter plant has no reading on 2026-08-01."]
}

test "the utility's meter gets no grace" {
  var site = read_off_schedule()
  read_as(edit site, "main", [("07-01", 0), ("07-31", 5200)])
  expect calculate(site, lenient_tariff()) fails SiteError.utility_meter_unread("main", Defect {
    kind: :missing,
    date: date("08-01"),
  })
}

test "nor does a sample" {
  var site = plant_site()
  read_as(edit site, "out-A", [("06-29", 0), ("08-03", 600)])
  for day in ["06-30", "08-02"] { site.samples.push(tds_sample("A", day, 9000)) }
  bill = calculate(site, lenient_tariff())
  expect (bill.samples_outside_period, bill.total) == (2, 32_589.04)
}
