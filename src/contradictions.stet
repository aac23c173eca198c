// Finds the first place where one meter's readings and resets contradict each other.
import time { Date }
import ./period { Period }
import ./quantities { Volume }
import ./reading_rules {
  agree, all_agree, applies, conflict, entries_in, is_before, is_first_among, runs_backward,
}
import ./readings { Defect, Reading, Reset }

// A reading or a reset, with what the register showed just before it and just after.
pub data Entry { date: Date, is_reading: Bool, before: Volume, after: Volume }
  where not is_reading or before == after

pub fn Entry.of_reading(reading: Reading) -> Entry {
  Entry { date: reading.date, is_reading: true, before: reading.register, after: reading.register }
}

pub fn Entry.of_reset(reset: Reset) -> Entry {
  Entry { date: reset.date, is_reading: false, before: reset.from, after: reset.to }
}

// They're two readings, or two resets, on one date.
fn Entry.coincides_with(self, other: Entry) -> Bool {
  @date == other.date and @is_reading == other.is_reading
}

// Lists the resets that apply and the span's readings, in the order in which they happened.
pub fn log_of(readings: [Reading], applied: [Reset], span: Period) -> List<Entry> {
  proved require every reset in applied { applies(reset, span) }
  claim is_in_order(result)
  claim every entry: Entry {
    result.has(entry) == entries_in(readings, applied, span).has(entry)
  }

  var log = applied.map(reset => Entry.of_reset(reset)) + readings.filter_map(reading => {
    if span.has_reading(reading) { Entry.of_reading(reading) } else { none }
  })

  prove log == entries_in(readings, applied, span)
  log.sort_by(entry => (entry.date, entry.is_reading))
  log
}

// The earliest date comes first. On one date, different figures are reported before one that runs
// backward, so that the order in which they were listed makes no difference.
pub fn first_contradiction(log: [Entry]) -> Defect? {
  proved require is_in_order(log)
  claim (result is none) == all_agree(log)
  claim if result is some(defect) { is_first_among(defect, log) }

  disputed = first_dispute(log)
  fell = first_fall(log)
  if disputed is some(date) and date <= (fell else date) {
    Defect { kind: :conflicting, date }
  } else {
    Defect { kind: :backward, date: try fell }
  }
}

// The first date that has two different readings, or two different resets.
fn first_dispute(log: [Entry]) -> Date? {
  proved require is_in_order(log)
  claim if result is some(date) {
    any a in log {
      any b in log { b.date == date and conflict(a, b) }
    }
  }

  claim every a in log {
    every b in log {
      if conflict(a, b) { result is some(date) and date <= b.date }
    }
  }

  for at in 1..log.size {
    invariant every a in log.first_items(at) {
      every b in log.first_items(at) { not conflict(a, b) }
    }

    (earlier, later) = (log[at - 1], log[at])
    if later.coincides_with(earlier) and later != earlier { return later.date }
  }

  none
}

// The first date on which a figure is below the one before it. From the first dispute on, it isn't
// known which figure that is, so a fall may be missed.
fn first_fall(log: [Entry]) -> Date? {
  proved require is_in_order(log)
  claim if result is some(date) {
    any a in log {
      any b in log { b.date == date and runs_backward(a, b, log) }
    }
  }

  claim every a in log {
    every b in log {
      if runs_backward(a, b, log) and not is_disputed_by(b.date, log) {
        result is some(date) and date <= b.date
      }
    }
  }

  for at in 1..log.size {
    invariant every a in log.first_items(at) {
      every b in log.first_items(at) { not runs_backward(a, b, log) or is_disputed_by(b.date, log) }
    }

    (earlier, later) = (log[at - 1], log[at])
    if not later.coincides_with(earlier) and later.before < earlier.after { return later.date }
  }

  none
}

spec fn is_disputed_by(date: Date, log: [Entry]) -> Bool {
  any a in log {
    any b in log { b.date <= date and conflict(a, b) }
  }
}

pub spec fn is_in_order(log: [Entry]) -> Bool {
  every later in 0..log.size {
    every earlier in 0..later { not is_before(log[later], log[earlier]) }
  }
}
