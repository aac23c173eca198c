// When a meter is read, and what it then shows. None of this runs: it's what readings.stet is
// proved against. Volumes are in thousandths of a unit.
import time { Date }
import ./readings { Defect, Period, Reading, Usage }

// There's a volume just if the readings are sound, and it's the closing one less the opening one.
// Otherwise the defect that's reported is really there.
pub spec fn follows_from(usage: Usage, readings: [Reading], period: Period) -> Bool {
  match usage {
    :measured(volume) => are_sound(readings, period) and volume.units == advance(readings, period)
    :unread(defect) => not are_sound(readings, period) and is_in(defect, readings, period)
  }
}

// The meter was read on the period's first and last dates, and all its readings in the period
// agree.
pub spec fn are_sound(readings: [Reading], period: Period) -> Bool {
  is_read_on(readings, period.start) and is_read_on(readings, period.end) and every a in readings {
    every b in readings {
      if is_within(a, period) and is_within(b, period) { agree(a, b) }
    }
  }
}

// How far the register moved in the period, if the readings are sound.
pub spec fn advance(readings: [Reading], period: Period) -> Int {
  register_on(readings, period.end) - register_on(readings, period.start)
}

spec fn register_on(readings: [Reading], date: Date) -> Int {
  if readings.find_where(reading => reading.date == date) is some(at) {
    readings[at].register.units
  } else {
    0
  }
}

spec fn is_read_on(readings: [Reading], date: Date) -> Bool {
  any reading in readings { reading.date == date }
}

spec fn is_within(reading: Reading, period: Period) -> Bool {
  period.start <= reading.date <= period.end
}

// Taken both ways round, this also makes two readings on one date equal.
pub spec fn agree(a: Reading, b: Reading) -> Bool {
  if a.date <= b.date { a.register <= b.register }
}

pub spec fn is_in(defect: Defect, readings: [Reading], period: Period) -> Bool {
  if defect.kind == :missing {
    (defect.date == period.start or defect.date == period.end)
      and not is_read_on(readings, defect.date)
  } else {
    any a in readings {
      any b in readings {
        is_within(a, period) and is_within(b, period) and is_between(defect, a, b)
      }
    }
  }
}

pub spec fn is_between(defect: Defect, earlier: Reading, later: Reading) -> Bool {
  later.date == defect.date and match defect.kind {
    :missing => false
    :conflicting => earlier.date == later.date and earlier.register != later.register
    :backward => earlier.date < later.date and earlier.register > later.register
  }
}
