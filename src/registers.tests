import ./fixtures { KeyDay, day, july, reading }
import ./readings { DefectKind }

fn usage_of(log: [(Int, Volume)], grace_days: GraceDays = 0, period: Period = july()) -> Usage {
  usage(log.map(((number, register)) => reading("m", number, register)), [], period, grace_days)
}

fn measured(volume: Volume, opened: Int? = none, closed: Int? = none) -> Usage {
  :measured(Measurement {
    volume,
    opening_stand_in: opened.map(number => day(number)),
    closing_stand_in: closed.map(number => day(number)),
  })
}

fn unread(kind: DefectKind, number: Int) -> Usage { :unread(Defect { kind, date: day(number) }) }

test "the volume is the closing reading less the opening one, in any order" {
  expect usage_of([(2, 100), (30, 350.5)]) == measured(250.5)
  expect usage_of([(30, 350.5), (15, 200), (2, 100)]) == measured(250.5)
  expect usage_of([(2, 100), (30, 100)]) == measured(0)
}

test "a repeated reading is harmless, and those outside the period are ignored" {
  expect usage_of([(2, 100), (2, 100), (30, 150)]) == measured(50)
  expect usage_of([(1, 999), (2, 100), (30, 150), (31, 0)]) == measured(50)
}

test "without grace, a nearby reading doesn't stand in for a missing one" {
  expect usage_of([]) == unread(:missing, 2)
  expect usage_of([(1, 90), (3, 110), (30, 150)]) == unread(:missing, 2)
  expect usage_of([(2, 100), (29, 140), (31, 160)]) == unread(:missing, 30)
}

test "readings that contradict each other give no volume" {
  expect usage_of([(2, 100), (30, 99.999)]) == unread(:backward, 30)
  expect usage_of([(2, 100), (10, 500), (20, 120), (30, 600)]) == unread(:backward, 20)
  expect usage_of([(2, 100), (30, 150), (30, 151)]) == unread(:conflicting, 30)
  expect usage_of([(2, 101), (2, 100), (30, 150)]) == unread(:conflicting, 2)
}

fn days(start: Int, end: Int) -> Period { Period { start: day(start), end: day(end) } }

test "the nearest reading within the grace stands in, and the earlier on a tie" {
  expect usage_of([(7, 1), (12, 4), (19, 20), (21, 50)], 3, days(10, 20)) == measured(16, 12, 19)
  expect usage_of([(23, 50), (13, 4), (7, 1)], 3, days(10, 20)) == measured(49, 7, 23)
  expect usage_of([(9, 1), (10, 4), (20, 20), (21, 50)], 3, days(10, 20)) == measured(16)
}

test "a meter is unread at the end that has nothing near enough" {
  expect usage_of([(6, 1), (14, 2), (20, 50)], 3, days(10, 20)) == unread(:missing, 10)
  expect usage_of([(9, 1), (16, 2), (24, 50)], 3, days(10, 20)) == unread(:missing, 20)
  expect usage_of([(15, 1)], 3, days(10, 20)) == unread(:missing, 10)
}

test "one date can't both open and close, even if another is near enough" {
  expect usage_of([(8, 0), (11, 1), (15, 2)], 3, days(10, 12)) == unread(:missing, 10)
  expect usage_of([(10, 1), (14, 2)], 3, days(10, 12)) == unread(:missing, 12)
  expect usage_of([(7, 1), (12, 2)], 3, days(10, 12)) == unread(:missing, 10)
}

test "readings are checked from the opening date through the closing one" {
  expect usage_of([(8, 5), (8, 6), (20, 50)], 3, days(10, 20)) == unread(:conflicting, 8)
  expect usage_of([(10, 5), (15, 60), (22, 50)], 3, days(10, 20)) == unread(:backward, 22)
  expect usage_of([(8, 99), (11, 5), (19, 50), (22, 0)], 3, days(10, 20)) == measured(45, 11, 19)
}

type Register = Int where 0 <= it <= 3

test "there's a volume just when both ends are read and no two readings disagree" (
  entries: List<(KeyDay, Register)>,
) {
  log = entries.map(((date, register)) => (date.number, Volume(register)))
  inside = log.filter(entry => 2 <= entry.0 <= 30)
  is_complete = inside.any(entry => entry.0 == 2) and inside.any(entry => entry.0 == 30)
  is_consistent = inside.all(a => inside.all(b => a.0 > b.0 or a.1 <= b.1))
  expect (usage_of(log) is :measured(_)) == (is_complete and is_consistent)
}

// Each reset is a day, a `from` and a `to`.
fn usage_across(log: [(Int, Volume)], resets: [(Int, Volume, Volume)]) -> Usage {
  usage(
    log.map(((number, register)) => reading("m", number, register)),
    resets.map(((number, from, to)) => Reset { meter: "m", date: day(number), from, to }),
    july(),
    0,
  )
}

fn measured_across(volume: Volume, reset_days: [Int]) -> Usage {
  :measured(Measurement { volume, reset_dates: reset_days.map(number => day(number)) })
}

test "each reset carries its water over once, in whatever order they're listed" {
  expect usage_across([(2, 90), (30, 510)], [(20, 7, 500), (10, 100, 0), (20, 7, 500)])
    == measured_across(27, [10, 20])
  expect usage_across([(2, 90), (30, 90)], [(10, 90, 90)]) == measured_across(0, [10])
}

test "a reading on a reset's date comes after it, unless it shows the reset's `from`" {
  expect usage_across([(2, 90), (10, 3), (30, 5)], [(10, 100, 0)]) == measured_across(15, [10])
  expect usage_across([(2, 90), (10, 100), (30, 5)], [(10, 100, 0)]) == measured_across(15, [10])
  expect usage_across([(2, 90), (10, 99.999), (30, 5)], [(10, 100, 0)]) == unread(:backward, 30)
  expect usage_across([(2, 90), (30, 5)], [(30, 100, 0)]) == measured_across(15, [30])
}

test "a reading is moved by what it shows, and not again by what it counts as" {
  expect usage_across([(2, 100), (30, 15)], [(2, 100, 12), (2, 12, 0)]) == measured(3)
}

test "resets that don't apply are ignored, even if they disagree" {
  number = each(1, 2, 31)
  expect usage_across([(2, 90), (30, 95)], [(number, 100, 0), (number, 7, 99)]) == measured(5)
}

test "a reading or a `from` can't be below the reading or the `to` before it" {
  expect usage_across([(2, 90), (30, 5)], [(10, 89.999, 0)]) == unread(:backward, 10)
  expect usage_across([(2, 90), (30, 5)], [(10, 100, 5.001)]) == unread(:backward, 30)
  expect usage_across([(2, 90), (30, 5)], [(10, 100, 8), (20, 7, 0)]) == unread(:backward, 20)
}

test "two resets on one date are different readings, even if one or both run backward" {
  (first, second) = (each(80, 100), each(85, 105))
  expect usage_across([(2, 90), (30, 5)], [(10, Volume(first), 0), (10, Volume(second), 0)])
    == unread(:conflicting, 10)
}

test "a reset doesn't stand in for a reading" {
  expect usage_across([(30, 5)], [(2, 100, 0)]) == unread(:missing, 2)
  expect usage_across([(2, 90)], [(30, 100, 0)]) == unread(:missing, 30)
}

test "resets are refused as too large only if they give a volume that is" {
  largest: Volume = 9_223_372_036_854_775.807
  resets = [(10, largest, Volume(0)), (20, largest, Volume(0))]
  expect usage_across([(2, largest), (30, 0)], resets) == measured_across(largest, [10, 20])
  expect usage_across([(2, largest), (30, 0.001)], resets) fails TooLarge {}
  expect usage_across([(2, 0), (25, 1), (30, 0)], resets) == unread(:backward, 30)
}
