// A tower is only surcharged on the water that the drains leave room for.
import waterbill { Bill, Meter, Volume, calculate }
import ./helpers/bills { credits }
import ./helpers/sites { outfall_site }
import ./helpers/tariffs { example_tariff }

fn discharges(bill: Bill) -> List<Volume> {
  bill.water_balance.towers.map(tower => tower.discharge)
}

test "with its drain meter unread, a tower is surcharged on no more than the outfall shows" {
  bill = calculate(outfall_site(["A"], [("outfall", 100)]), example_tariff())
  expect (credits(bill), discharges(bill), bill.total) == ([250], [100], 9725.08)
  expect bill.lines.last_items(1).map(line => (line.quantity, line.amount)) == [(834, 100.08)]
}

test "an outfall that's unread, or has room to spare, takes nothing off the discharge" {
  for site in [outfall_site(["A"], []), outfall_site(["A"], [("outfall", 900)])] {
    bill = calculate(site, example_tariff())
    expect (credits(bill), discharges(bill), bill.total) == ([250], [750], 10_375.60)
  }
}

test "another tower's metered drainage leaves less room in the outfall" {
  bill = calculate(outfall_site(["A", "B"], [("outfall", 500), ("B-out", 300)]), example_tariff())
  expect (credits(bill), discharges(bill), bill.total) == ([250, 700], [200, 300], 16_120.40)
}

test "two unread towers each have the whole outfall as their ceiling" {
  bill = calculate(outfall_site(["A", "B"], [("outfall", 500)]), example_tariff())
  expect (credits(bill), discharges(bill), bill.total) == ([250, 250], [500, 500], 19_838.30)
}

test "a read drain meter adds nothing to the outfall that it's inside" {
  var site = outfall_site(["A"], [("outfall", 100), ("second", 40)])
  site.drain_meters[0].submeters.insert(each(0, 1), Meter { id: "second", tower: "A" })
  bill = calculate(site, example_tariff())
  expect bill.water_balance.towers[0].drainage == 40
  expect (discharges(bill), bill.total) == ([100], 9725.08)
}

test "there's no ceiling if one of a tower's drains has no read meter" {
  var site = outfall_site(["A"], [("outfall", 100)])
  site.drain_meters.insert(each(0, 1), Meter { id: "second", tower: "A" })
  bill = calculate(site, example_tariff())
  expect (discharges(bill), bill.total) == ([750], 10_375.60)
}

test "a drain meter that shows more than the outfall is still its own ceiling" {
  bill = calculate(outfall_site(["A"], [("outfall", 190), ("A-out", 200)]), example_tariff())
  expect bill.water_balance.towers[0].drainage == 190
  expect (credits(bill), discharges(bill), bill.total) == ([250], [200], 9825.16)
  expect bill.lines.last_items(1).map(line => (line.quantity, line.amount)) == [(1668, 200.16)]
}

test "an outfall that didn't move leaves no room, unless a drain meter contradicts it" {
  expect discharges(calculate(outfall_site(["A"], [("outfall", 0)]), example_tariff())) == [0]
  expect discharges(
    calculate(outfall_site(["A"], [("outfall", 0), ("A-out", 0.001)]), example_tariff())
  ) == [0.001]
}
