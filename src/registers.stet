// Turns one meter's register readings into the volume that it passed in a billing period.
part proofs/registers

import time { Date, days_between }
import ./contradictions { Entry, first_contradiction, log_of }
import ./period { Period }
import ./quantities { Quantity, TooLarge, Volume }
import ./reading_rules {
  History, advance, agree, all_agree, applies, are_reset_dates, as_counted, carried_in, entries_in,
  follows_from, is_first_among, is_in, is_last_before, is_sound, nearest_date, register_on, span_of,
}
import ./readings { Defect, Reading, Reset }
import ./repeats { distinct, have_same_items, without_repeats }
import ./tariff { GraceDays }

// The volume that a meter's readings give, before any trim.
pub data Measurement {
  volume: Volume,
  // The dates of any readings that stand in for those of the period's first and last dates.
  opening_stand_in: Date? = none,
  closing_stand_in: Date? = none,
  reset_dates: List<Date> = [],
}

pub type Usage = measured(Measurement) | unread(Defect)

// Takes the readings and resets of one meter, in any order. Those dated before the opening reading
// or after the closing one are ignored.
pub fn usage(readings: [Reading], resets: [Reset], period: Period, grace_days: GraceDays) -> Usage {
  spec history = History { readings: as_counted(readings, resets), resets, period, grace_days }

  proved require are_of_one_meter(readings, resets)
  claim if succeeds { follows_from(result, history) }

  // Most meters have no resets, and then their readings needn't be copied.
  counted: [Reading] = if resets.is_empty() { readings } else { on_new_registers(readings, resets) }
  proof same_readings_are_as_near(counted, history.readings, period, grace_days)
  opening = nearest(counted, period.start, grace_days) else return missing(period.start)
  closing = nearest(counted, period.end, grace_days) else return missing(period.end)

  // In a short period, one date can be the nearest to both ends.
  if closing.date <= opening.date {
    return missing(if opening.date == period.start { period.end } else { period.start })
  }

  span = Period { start: opening.date, end: closing.date }
  applied = without_repeats(resets).filter(reset => span.has_reset(reset))
  log = log_of(counted, applied, span)
  proof log_tells_the_history(log, counted, applied, opening, closing, history)
  if first_contradiction(log) is some(defect) { return :unread(defect) }

  units = carried_over(applied) + closing.register.units - opening.register.units
  :measured(Measurement {
    volume: Quantity.units(Int.of(units) else fail TooLarge {}),
    opening_stand_in: if span.start == period.start { none } else { span.start },
    closing_stand_in: if span.end == period.end { none } else { span.end },
    reset_dates: dates_of(applied),
  })
}

fn missing(date: Date) -> Usage { :unread(Defect { kind: :missing, date }) }

// Moves each reading of an old register's last figure, on the day of its reset, to the new
// register's first. This doesn't depend on the period, so two bills that share a reading agree on
// it.
fn on_new_registers(readings: [Reading], resets: [Reset]) -> List<Reading> {
  proved require are_of_one_meter(readings, resets)
  claim have_same_items(result, as_counted(readings, resets))

  // Readings and resets are matched through a set in each direction. Searching one list for each
  // item of the other would take too long for a meter that has many of both.
  last_figures = Set.of(resets.map(reset => reset.reading_of(reset.from)))
  last_figures_read = Set.of(readings.filter(reading => last_figures.has(reading)))

  kept = readings.filter(reading => not last_figures.has(reading))
  resets_after_reading = resets.filter(reset => last_figures_read.has(reset.reading_of(reset.from)))
  moved = resets_after_reading.map(reset => reset.reading_of(reset.to))
  proof kept_and_moved_are_all(readings, resets, kept, resets_after_reading, moved)
  kept + moved
}

// Of two readings that are equally near, this returns the earlier.
fn nearest(readings: [Reading], due: Date, grace_days: GraceDays) -> read Reading? {
  claim result?.date == nearest_date(readings, due, grace_days)
  claim if result is some(found) { readings.has(found) }

  best = try readings.min_by(reading => (days_between(due, reading.date).abs(), reading.date))
  if days_between(due, best.date).abs() <= grace_days { best } else { none }
}

// The water that the old registers counted and the new ones don't show, in thousandths of a unit.
fn carried_over(resets: [Reset]) -> i128 {
  claim result == resets.sum(reset => reset.from.units - reset.to.units)

  resets.sum(reset => i128(reset.from.units) - reset.to.units)
}

fn dates_of(resets: [Reset]) -> List<Date> {
  proved require resets.all_distinct(reset => reset.date)
  claim are_dates_of(result, resets)

  resets.map(reset => reset.date).sorted()
}

// Each reset's date is listed once, in order.
spec fn are_dates_of(dates: [Date], resets: [Reset]) -> Bool {
  (every at in 1..dates.size { dates[at - 1] < dates[at] }) and every date: Date {
    dates.has(date) == any reset in resets { reset.date == date }
  }
}
