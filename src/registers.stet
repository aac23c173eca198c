// Turns one meter's register readings into the volume that it passed in a billing period.
part proofs/registers

import time { Date, days_between }
import ./period { Period }
import ./quantities { Quantity, TooLarge, Volume }
import ./reading_rules {
  History, advance, agree, all_agree, applies, are_reset_dates, as_counted, carried_in, conflict,
  entries_in, follows_from, is_first_among, is_before, is_last_before, is_sound, nearest_date,
  register_on, span_of,
}
import ./readings { Defect, DefectKind, Reading, Reset }
import ./repeats { distinct, have_same_items, without_repeats }
import ./tariff { GraceDays }

// A reading or a reset, with what the register showed just before it and just after.
pub data Entry { date: Date, is_reading: Bool, before: Volume, after: Volume }
  where not is_reading or before == after

// The volume that a meter's readings give, before any trim.
pub data Measurement {
  volume: Volume,
  // The dates of any readings that stand in for those of the period's first and last dates.
  opening_stand_in: Date? = none,
  closing_stand_in: Date? = none,
  reset_dates: List<Date> = [],
}

pub type Usage = measured(Measurement) | unread(Defect)

// Takes the readings and resets of one meter, in any order. Those dated before the opening reading
// or after the closing one are ignored.
pub fn usage(readings: [Reading], resets: [Reset], period: Period, grace_days: GraceDays) -> Usage {
  proved require are_of_one_meter(readings, resets)
  claim if succeeds {
    follows_from(result, History {
      readings: as_counted(readings, resets),
      resets,
      period,
      grace_days,
    })
  }

  // Most meters have no resets, and then their readings needn't be copied.
  counted: [Reading] = if resets.is_empty() { readings } else { on_new_registers(readings, resets) }
  spec history = History { readings: as_counted(readings, resets), resets, period, grace_days }
  proof same_readings_are_as_near(counted, history.readings, period.start, grace_days)
  proof same_readings_are_as_near(counted, history.readings, period.end, grace_days)
  opening = nearest(counted, period.start, grace_days) else return missing(period.start)
  closing = nearest(counted, period.end, grace_days) else return missing(period.end)

  // In a short period, one date can be the nearest to both ends.
  if closing.date <= opening.date {
    return missing(if opening.date == period.start { period.end } else { period.start })
  }

  span = Period { start: opening.date, end: closing.date }
  applied = without_repeats(resets).filter(reset => span.has_reset(reset))
  log = log_of(counted, applied, span)
  proof applied_resets_stand_for_all(resets, span, applied)
  proof same_records_give_same_entries(counted, applied, history, span)
  proof same_entries_agree(log, entries_in(history.readings, resets, span))
  if first_contradiction(log) is some(defect) { return :unread(defect) }

  prove span_of(history) == span and is_sound(history)
  proof sound_dates_have_one_figure(history, span, opening)
  proof sound_dates_have_one_figure(history, span, closing)
  proof sound_resets_have_their_own_dates(history, span, applied)

  units = carried_over(applied) + closing.register.units - opening.register.units
  reset_dates = dates_of(applied)
  proof dates_are_due(reset_dates, applied, history, span)
  :measured(Measurement {
    volume: Quantity.units(Int.of(units) else fail TooLarge {}),
    opening_stand_in: if span.start == period.start { none } else { span.start },
    closing_stand_in: if span.end == period.end { none } else { span.end },
    reset_dates,
  })
}

fn missing(date: Date) -> Usage { :unread(Defect { kind: :missing, date }) }

// Moves each reading of an old register's last figure, on the day of its reset, to the new
// register's first. This doesn't depend on the period, so two bills that share a reading agree on
// it.
fn on_new_registers(readings: [Reading], resets: [Reset]) -> List<Reading> {
  proved require are_of_one_meter(readings, resets)
  claim have_same_items(result, as_counted(readings, resets))

  last_figures = Set.of(resets.map(reset => reset.reading_of(reset.from)))
  shown = Set.of(readings.filter(reading => last_figures.has(reading)))
  kept = readings.filter(reading => not last_figures.has(reading))
  read_out = resets.filter(reset => shown.has(reset.reading_of(reset.from)))
  moved = read_out.map(reset => reset.reading_of(reset.to))
  proof kept_and_moved_are_all(readings, resets, kept, read_out, moved)
  kept + moved
}

// Of two readings that are equally near, this returns the earlier.
fn nearest(readings: [Reading], due: Date, grace_days: GraceDays) -> read Reading? {
  claim result?.date == nearest_date(readings, due, grace_days)
  claim if result is some(found) { readings.has(found) }

  best = try readings.min_by(reading => (days_between(due, reading.date).abs(), reading.date))
  if days_between(due, best.date).abs() <= grace_days { best } else { none }
}

// The water that the old registers counted and the new ones don't show, in thousandths of a unit.
fn carried_over(resets: [Reset]) -> i128 {
  claim result == resets.sum(reset => reset.from.units - reset.to.units)

  resets.sum(reset => i128(reset.from.units) - reset.to.units)
}

fn dates_of(resets: [Reset]) -> List<Date> {
  proved require resets.all_distinct(reset => reset.date)
  claim every at in 1..result.size { result[at - 1] < result[at] }
  claim every date: Date {
    result.has(date) == any reset in resets { reset.date == date }
  }

  resets.map(reset => reset.date).sorted()
}

// Lists the resets that apply and the span's readings, in the order in which they happened.
fn log_of(readings: [Reading], applied: [Reset], span: Period) -> List<Entry> {
  proved require every reset in applied { applies(reset, span) }
  claim is_in_order(result)
  claim every entry: Entry {
    result.has(entry) == entries_in(readings, applied, span).has(entry)
  }

  var log = applied.map(reset => Entry.of_reset(reset))
    + readings
      .filter(reading => span.has_reading(reading))
      .map(reading => Entry.of_reading(reading))
  prove log == entries_in(readings, applied, span)
  log.sort_by(entry => (entry.date, entry.is_reading))
  log
}

fn Entry.of_reading(reading: Reading) -> Entry {
  Entry { date: reading.date, is_reading: true, before: reading.register, after: reading.register }
}

fn Entry.of_reset(reset: Reset) -> Entry {
  Entry { date: reset.date, is_reading: false, before: reset.from, after: reset.to }
}

// They're two readings, or two resets, on one date.
fn Entry.coincides_with(self, other: Entry) -> Bool {
  @date == other.date and @is_reading == other.is_reading
}

// On one date, different figures are reported before one that runs backward, so that the order in
// which they were listed makes no difference.
fn first_contradiction(log: [Entry]) -> Defect? {
  proved require is_in_order(log)
  claim (result is none) == all_agree(log)
  claim if result is some(defect) { is_first_among(defect, log) }

  for at in 1..log.size {
    invariant every a in log.first_items(at) {
      every b in log.first_items(at) { agree(a, b, log) }
    }

    earlier = log[at - 1]
    later = log[at]
    if later.coincides_with(earlier) {
      if later != earlier { return Defect { kind: :conflicting, date: later.date } }
    } else if later.before < earlier.after {
      kind: DefectKind = if is_disputed(log, later.date) { :conflicting } else { :backward }
      return Defect { kind, date: later.date }
    }
  }

  none
}

// The date has two different readings, or two different resets.
fn is_disputed(log: [Entry], date: Date) -> Bool {
  claim result == any a in log {
    any b in log { b.date == date and conflict(a, b) }
  }

  readings = log.filter(entry => entry.date == date and entry.is_reading)
  resets = log.filter(entry => entry.date == date and not entry.is_reading)
  readings.any(entry => entry != readings[0]) or resets.any(entry => entry != resets[0])
}
