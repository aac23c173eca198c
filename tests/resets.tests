// A register that's replaced, or rolls over, still gives a volume.
import waterbill { Bill, Defect, Reset, Site, SiteError, calculate }
import ./helpers/bills { notes }
import ./helpers/sites { date, plant_site, read_as, reset }
import ./helpers/tariffs { lenient_tariff }

fn rolled_over(take resets: List<Reset>) -> Site {
  var site = Site { ..plant_site(), resets }
  read_as(edit site, "in-A", [("07-01", 98_500), ("08-01", 1500)])
  site
}

test "a rollover, and a new register on the utility's meter, leave the bill as it was" {
  var site = rolled_over([reset("in-A", "07-15", 100_000, 0), reset("main", "07-20", 83_000, 12)])
  read_as(edit site, "main", [("07-01", 81_200), ("07-20", 12), ("08-01", 3412)])
  bill = calculate(site, lenient_tariff())
  expect bill.total == 32_589.04
  expect notes(bill)
    == ["meter main was reset on 2026-07-20.", "meter in-A was reset on 2026-07-15."]
}

test "a reset on the closing date applies, and counts once if it's listed twice" {
  rollover = reset("in-A", "08-01", 100_000, 0)
  bill = calculate(rolled_over([rollover, rollover]), lenient_tariff())
  expect (bill.total, notes(bill)) == (32_589.04, ["meter in-A was reset on 2026-08-01."])
}

fn expect_unread(bill: Bill, why: Str) {
  expect bill.total == 49_749.04
  expect notes(bill) == [
    "meter plant has an unread submeter, so its own share is unknown.",
    "meter in-A {why}.",
    "tower A gets the fallback credit, because meter in-A is in doubt.",
    "a fallback tower's intake and drainage leave out what's unread or doesn't fit.",
  ]
}

test "a reset on the opening date doesn't apply" {
  site = rolled_over([reset("in-A", "07-01", 100_000, 0)])
  expect_unread(calculate(site, lenient_tariff()), "has run backward on 2026-08-01")
}

test "a reset from less than the last reading has run backward" {
  site = rolled_over([reset("in-A", "07-15", 98_000, 0)])
  expect_unread(calculate(site, lenient_tariff()), "has run backward on 2026-07-15")
}

test "two different resets on one date are different readings" {
  site = rolled_over([reset("in-A", "07-15", 100_000, 0), reset("in-A", "07-15", 100_000, 5)])
  expect_unread(calculate(site, lenient_tariff()), "has different readings on 2026-07-15")
}

test "there's no bill if a reset contradicts the utility's meter, or names an unknown one" {
  expect calculate(
    rolled_over([reset("main", "07-15", 10, 5200.001)]),
    lenient_tariff(),
  ) fails SiteError.utility_meter_unread("main", Defect { kind: :backward, date: date("08-01") })
  expect calculate(
    rolled_over([reset("in-C", "07-15", 10, 0)]),
    lenient_tariff(),
  ) fails SiteError.unknown_reset_meter("in-C")
}
