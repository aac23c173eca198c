// A register that's replaced, or rolls over, still gives a volume. A meter can be read on the day
// that it's reset, on either its old register or its new one.
import waterbill { Bill, Defect, Period, Reading, Reset, Site, SiteError, Volume, calculate }
import ./helpers/bills { notes }
import ./helpers/sites { date, plant_site, read_as, reset }
import ./helpers/tariffs { example_tariff, lenient_tariff }

fn rolled_over(take resets: List<Reset>) -> Site {
  var site = Site { ..plant_site(), resets }
  read_as(edit site, "in-A", [("07-01", 98_500), ("08-01", 1500)])
  site
}

test "a rollover, and a new register on the utility's meter, leave the bill as it was" {
  var site = rolled_over([reset("in-A", "07-15", 100_000, 0), reset("main", "07-20", 83_000, 12)])
  read_as(edit site, "main", [("07-01", 81_200), ("07-20", 12), ("08-01", 3412)])
  bill = calculate(site, lenient_tariff())
  expect bill.total == 32_589.04
  expect notes(bill)
    == ["meter main was reset on 2026-07-20.", "meter in-A was reset on 2026-07-15."]
}

test "a reset on the closing date applies, and counts once if it's listed twice" {
  rollover = reset("in-A", "08-01", 100_000, 0)
  bill = calculate(rolled_over([rollover, rollover]), lenient_tariff())
  expect (bill.total, notes(bill)) == (32_589.04, ["meter in-A was reset on 2026-08-01."])
}

fn expect_unread(bill: Bill, why: Str) {
  expect bill.total == 49_749.04
  expect notes(bill) == [
    "meter plant has an unread submeter, so its own share is unknown.",
    "meter in-A {why}.",
    "tower A gets the fallback credit, because meter in-A is in doubt.",
    "a fallback tower's intake and drainage leave out what's unread or doesn't fit.",
  ]
}

test "a reset on the opening date doesn't apply" {
  site = rolled_over([reset("in-A", "07-01", 100_000, 0)])
  expect_unread(calculate(site, lenient_tariff()), "has run backward on 2026-08-01")
}

test "a reset from less than the last reading has run backward" {
  site = rolled_over([reset("in-A", "07-15", 98_000, 0)])
  expect_unread(calculate(site, lenient_tariff()), "has run backward on 2026-07-15")
}

test "two different resets on one date are different readings" {
  site = rolled_over([reset("in-A", "07-15", 100_000, 0), reset("in-A", "07-15", 100_000, 5)])
  expect_unread(calculate(site, lenient_tariff()), "has different readings on 2026-07-15")
}

test "there's no bill if a reset contradicts the utility's meter, or names an unknown one" {
  expect calculate(
    rolled_over([reset("main", "07-15", 10, 5200.001)]),
    lenient_tariff(),
  ) fails SiteError.utility_meter_unread("main", Defect { kind: :backward, date: date("08-01") })
  expect calculate(
    rolled_over([reset("in-C", "07-15", 10, 0)]),
    lenient_tariff(),
  ) fails SiteError.unknown_reset_meter("in-C")
}

fn with_main(registers: [(Str, Volume)], take resets: List<Reset>) -> Site {
  var site = Site { ..plant_site(), resets }
  read_as(edit site, "main", registers)
  site
}

test "one rollover that's entered under two dates counts twice" {
  rollovers = ["07-14", "07-15"].map(day => reset("main", day, 100_000, 0))
  var site = with_main([("07-01", 98_000), ("08-01", 3200)], rollovers)
  bill = calculate(site, example_tariff())
  expect (bill.water_balance.supplied, bill.total) == (105_200, 1_187_589.04)
  expect notes(bill)
    == ["meter main was reset on 2026-07-14.", "meter main was reset on 2026-07-15."]

  site.resets.remove(0)
  expect calculate(site, example_tariff()).total == 32_589.04
}

fn replaced_at_closing(closing: [Volume]) -> Site {
  var site = with_main([("07-01", 81_200)], [reset("main", "08-01", 86_400, 0)])
  for register in closing {
    site.readings.push(Reading { meter: "main", date: date("08-01"), register })
  }

  site
}

fn expect_main_disputed(site: Site, day: Str) {
  defect = Defect { kind: :conflicting, date: date(day) }
  expect calculate(site, example_tariff()) fails SiteError.utility_meter_unread("main", defect)
}

test "the old register's last figure closes a period, alone or beside the new one's first" {
  closings: List<List<Volume>> = [[86_400], [86_400, 0], [0, 86_400]]
  for closing in closings {
    bill = calculate(replaced_at_closing(closing), example_tariff())
    expect (bill.total, notes(bill)) == (32_589.04, ["meter main was reset on 2026-08-01."])
  }
}

test "the old register's last figure opens the next period too" {
  var site = replaced_at_closing([86_400])
  site.period = Period { start: date("08-01"), end: date("09-01") }
  site.readings.push(Reading { meter: "main", date: date("09-01"), register: 5000 })
  expect calculate(site, example_tariff()).water_balance.supplied == 5000
}

test "any other reading on that day is the new register's" {
  bill = calculate(replaced_at_closing([30]), example_tariff())
  expect (bill.water_balance.supplied, bill.total) == (5230, 32_935.54)
  expect calculate(replaced_at_closing([86_399.999]), example_tariff()).water_balance.supplied
    == 91_599.999
}

test "the old register's last figure and a later one from the new are different readings" {
  expect_main_disputed(replaced_at_closing([86_400, 30]), "08-01")
}

test "a reset on the opening date moves its reading to the new register, and isn't noted" {
  site = with_main([("07-01", 86_400), ("08-01", 5212)], [reset("main", "07-01", 86_400, 12)])
  bill = calculate(site, example_tariff())
  expect (bill.total, notes(bill)) == (32_589.04, [])
}

test "a reading that two resets move to different figures is different readings" {
  resets: List<Reset> = [reset("main", "07-01", 86_400, 12), reset("main", "07-01", 86_400, 0)]
  site = with_main([("07-01", 86_400), ("08-01", 5212)], resets)
  expect_main_disputed(site, "07-01")
}

test "a reading isn't moved by another meter's reset, or by one on another date" {
  resets: List<Reset> = [reset("plant", "07-01", 81_200, 0), reset("main", "06-30", 81_200, 0)]
  expect calculate(
    with_main([("07-01", 81_200), ("08-01", 86_400)], resets),
    example_tariff(),
  ).total == 32_589.04
}

test "a stand-in, or a reading within the period, can be the old register's last figure" {
  var site = plant_site()
  read_as(edit site, "in-A", [("07-01", 35_000), ("08-02", 38_000)])
  read_as(edit site, "out-A", [("07-01", 7020), ("07-15", 7300), ("08-01", 320)])
  site.resets = [reset("in-A", "08-02", 38_000, 0), reset("out-A", "07-15", 7300, 0)]
  bill = calculate(site, lenient_tariff())
  expect bill.water_balance.towers.all(tower => tower.problems.is_empty())
  expect bill.total == 32_589.04
  expect notes(bill) == [
    "meter in-A was read on 2026-08-02 in place of 2026-08-01.",
    "meter in-A was reset on 2026-08-02.",
    "meter out-A was reset on 2026-07-15.",
  ]
}
