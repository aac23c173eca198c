// When a meter is read, and what it then shows. None of this runs: it's what registers.stet and
// contradictions.stet are proved against. Volumes are in thousandths of a unit.
import time { Date, epoch_day }
import ./contradictions { Entry }
import ./period { Period }
import ./readings { Defect, Reading, Reset }
import ./registers { Measurement, Usage }
import ./repeats { distinct }

// One meter's resets, the figures that its readings count as, and the grace that it gets in a
// period.
pub spec data History {
  readings: List<Reading>,
  resets: List<Reset>,
  period: Period,
  grace_days: Int,
}

// A reading that shows the `from` of a reset on its own date counts as that reset's `to`. If there
// are several such resets, it counts as each one's.
pub spec fn as_counted(readings: [Reading], resets: [Reset]) -> [Reading] {
  opaque
  readings.flat_map(reading => {
    ending = resets.filter(reset => is_last_before(reading, reset))
    if ending.is_empty() {
      [reading]
    } else {
      ending.map(reset => Reading { ..reading, register: reset.to })
    }
  })
}

pub spec fn is_last_before(reading: Reading, reset: Reset) -> Bool {
  reading.date == reset.date and reading.register == reset.from
}

// There's a volume just if the readings are sound. Otherwise the defect that's reported is really
// there, and no contradiction comes before it.
pub spec fn follows_from(usage: Usage, history: History) -> Bool {
  match usage {
    :measured(measurement) => is_sound(history) and is_measurement_of(measurement, history)
    :unread(defect) => not is_sound(history) and is_in(defect, history)
  }
}

spec fn is_measurement_of(measurement: Measurement, history: History) -> Bool {
  measurement.volume.units == advance(history)
    and measurement.opening_stand_in == stand_in(history, history.period.start)
    and measurement.closing_stand_in == stand_in(history, history.period.end)
    and are_reset_dates(measurement.reset_dates, history)
}

// The date of each reset that applies is listed once, in order.
pub spec fn are_reset_dates(dates: [Date], history: History) -> Bool {
  opaque
  span_of(history) is some(span)
    and (every at in 1..dates.size { dates[at - 1] < dates[at] })
    and every date: Date {
      dates.has(date) == any reset in history.resets { applies(reset, span) and reset.date == date }
    }
}

// The date of the reading that's used for `due`, if there's one near enough.
pub spec fn nearest_date(readings: [Reading], due: Date, grace_days: Int) -> Date? {
  at = try readings.find_where(
    reading => distance(reading.date, due) <= grace_days
      and not any other in readings { is_preferred(other.date, reading.date, due) }
  )
  readings[at].date
}

spec fn is_preferred(date: Date, other: Date, due: Date) -> Bool {
  distance(date, due) < distance(other, due)
    or (distance(date, due) == distance(other, due) and date < other)
}

spec fn distance(a: Date, b: Date) -> Int {
  max(epoch_day(a) - epoch_day(b), epoch_day(b) - epoch_day(a))
}

pub spec fn stand_in(history: History, due: Date) -> Date? {
  used = try nearest_date(history.readings, due, history.grace_days)
  if used == due { none } else { used }
}

// From the meter's opening date to its closing one, if it has both and they differ.
pub spec fn span_of(history: History) -> Period? {
  start = try nearest_date(history.readings, history.period.start, history.grace_days)
  end = try nearest_date(history.readings, history.period.end, history.grace_days)
  if start < end { Period { start, end } } else { none }
}

// The meter has an opening and a closing date, and all its readings and resets from one to the
// other agree.
pub spec fn is_sound(history: History) -> Bool {
  span = span_of(history) else return false
  all_agree(entries_in(history.readings, history.resets, span))
}

pub spec fn all_agree(entries: [Entry]) -> Bool {
  opaque
  every a in entries {
    every b in entries { agree(a, b, entries) }
  }
}

// How far the registers moved, if the readings are sound.
pub spec fn advance(history: History) -> Int {
  span = span_of(history) else return 0
  register_on(history.readings, span.end)
    - register_on(history.readings, span.start)
    + carried_in(history.resets, span)
}

// A repeated reset counts once.
pub spec fn carried_in(resets: [Reset], span: Period) -> Int {
  opaque
  distinct(resets)
    .sum(reset => if applies(reset, span) { reset.from.units - reset.to.units } else { 0 })
}

pub spec fn register_on(readings: [Reading], date: Date) -> Int {
  if readings.find_where(reading => reading.date == date) is some(at) {
    readings[at].register.units
  } else {
    0
  }
}

spec fn is_read_on(readings: [Reading], date: Date) -> Bool {
  any reading in readings { reading.date == date }
}

spec fn is_within(reading: Reading, period: Period) -> Bool {
  period.start <= reading.date <= period.end
}

pub spec fn applies(reset: Reset, span: Period) -> Bool { span.start < reset.date <= span.end }

pub spec fn entries_in(readings: [Reading], resets: [Reset], span: Period) -> [Entry] {
  opaque
  applied = resets.filter(reset => applies(reset, span))
  within = readings.filter(reading => is_within(reading, span))
  applied.map(each => Entry {
    date: each.date,
    is_reading: false,
    before: each.from,
    after: each.to,
  })
    + within.map(each => Entry {
      date: each.date,
      is_reading: true,
      before: each.register,
      after: each.register,
    })
}

// A reading on a reset's date comes after it.
pub spec fn is_before(a: Entry, b: Entry) -> Bool {
  a.date < b.date or (a.date == b.date and not a.is_reading and b.is_reading)
}

pub spec fn agree(a: Entry, b: Entry, entries: [Entry]) -> Bool {
  not conflict(a, b) and not runs_backward(a, b, entries)
}

pub spec fn conflict(a: Entry, b: Entry) -> Bool {
  a.date == b.date and a.is_reading == b.is_reading and a != b
}

// With no reset between them, these two figures are from one register.
pub spec fn runs_backward(earlier: Entry, later: Entry, entries: [Entry]) -> Bool {
  is_before(earlier, later) and later.before < earlier.after and not any entry in entries {
    not entry.is_reading and is_before(earlier, entry) and is_before(entry, later)
  }
}

pub spec fn is_in(defect: Defect, history: History) -> Bool {
  if span_of(history) is some(span) {
    is_first_among(defect, entries_in(history.readings, history.resets, span))
  } else {
    defect.kind == :missing
      and (defect.date == history.period.start or defect.date == history.period.end)
      and not is_read_on(history.readings, defect.date)
  }
}

pub spec fn is_first_among(defect: Defect, entries: [Entry]) -> Bool {
  opaque
  (any a in entries {
    any b in entries { is_between(defect, a, b, entries) }
  })
    and every a in entries {
      every b in entries { agree(a, b, entries) or comes_no_later(defect, a, b) }
    }
}

// The earliest date comes first. On one date, different figures come before one that runs backward.
spec fn comes_no_later(defect: Defect, earlier: Entry, later: Entry) -> Bool {
  defect.date < later.date
    or (defect.date == later.date and (defect.kind == :conflicting or not conflict(earlier, later)))
}

spec fn is_between(defect: Defect, earlier: Entry, later: Entry, entries: [Entry]) -> Bool {
  later.date == defect.date and match defect.kind {
    :missing => false
    :conflicting => conflict(earlier, later)
    :backward => runs_backward(earlier, later, entries)
  }
}
