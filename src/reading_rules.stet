// When a meter is read, and what it then shows. None of this runs: it's what readings.stet is
// proved against. Volumes are in thousandths of a unit.
import time { Date, epoch_day }
import ./readings { Defect, Measurement, Period, Reading, Usage }

// One meter's readings, and the grace that it gets in a period.
pub spec data History { readings: List<Reading>, period: Period, grace_days: Int }

// There's a volume just if the readings are sound. Otherwise the defect that's reported is really
// there.
pub spec fn follows_from(usage: Usage, history: History) -> Bool {
  match usage {
    :measured(measurement) => is_sound(history) and is_measurement_of(measurement, history)
    :unread(defect) => not is_sound(history) and is_in(defect, history)
  }
}

spec fn is_measurement_of(measurement: Measurement, history: History) -> Bool {
  measurement.volume.units == advance(history)
    and measurement.opening_stand_in == stand_in(history, history.period.start)
    and measurement.closing_stand_in == stand_in(history, history.period.end)
}

// The date of the reading that's used for `due`, if there's one near enough.
pub spec fn nearest_date(readings: [Reading], due: Date, grace_days: Int) -> Date? {
  at = try readings.find_where(
    reading => distance(reading.date, due) <= grace_days
      and not any other in readings { is_preferred(other.date, reading.date, due) }
  )
  readings[at].date
}

spec fn is_preferred(date: Date, other: Date, due: Date) -> Bool {
  distance(date, due) < distance(other, due)
    or (distance(date, due) == distance(other, due) and date < other)
}

spec fn distance(a: Date, b: Date) -> Int {
  max(epoch_day(a) - epoch_day(b), epoch_day(b) - epoch_day(a))
}

pub spec fn stand_in(history: History, due: Date) -> Date? {
  used = try nearest_date(history.readings, due, history.grace_days)
  if used == due { none } else { used }
}

// From the meter's opening date to its closing one, if it has both and they differ.
spec fn span_of(history: History) -> Period? {
  start = try nearest_date(history.readings, history.period.start, history.grace_days)
  end = try nearest_date(history.readings, history.period.end, history.grace_days)
  if start < end { Period { start, end } } else { none }
}

// The meter has an opening and a closing date, and all its readings from one to the other agree.
pub spec fn is_sound(history: History) -> Bool {
  span_of(history) is some(span) and every a in history.readings {
    every b in history.readings {
      if is_within(a, span) and is_within(b, span) { agree(a, b) }
    }
  }
}

// How far the register moved, if the readings are sound.
pub spec fn advance(history: History) -> Int {
  span = span_of(history) else return 0
  register_on(history.readings, span.end) - register_on(history.readings, span.start)
}

spec fn register_on(readings: [Reading], date: Date) -> Int {
  if readings.find_where(reading => reading.date == date) is some(at) {
    readings[at].register.units
  } else {
    0
  }
}

spec fn is_read_on(readings: [Reading], date: Date) -> Bool {
  any reading in readings { reading.date == date }
}

spec fn is_within(reading: Reading, period: Period) -> Bool {
  period.start <= reading.date <= period.end
}

// Taken both ways round, this also makes two readings on one date equal.
pub spec fn agree(a: Reading, b: Reading) -> Bool {
  if a.date <= b.date { a.register <= b.register }
}

pub spec fn is_in(defect: Defect, history: History) -> Bool {
  History { readings, period, .. } = history
  if span_of(history) is some(span) {
    any a in readings {
      any b in readings {
        is_within(a, span) and is_within(b, span) and is_between(defect, a, b)
      }
    }
  } else {
    defect.kind == :missing
      and (defect.date == period.start or defect.date == period.end)
      and not is_read_on(readings, defect.date)
  }
}

pub spec fn is_between(defect: Defect, earlier: Reading, later: Reading) -> Bool {
  later.date == defect.date and match defect.kind {
    :missing => false
    :conflicting => earlier.date == later.date and earlier.register != later.register
    :backward => earlier.date < later.date and earlier.register > later.register
  }
}
