// The lemmas behind reading_safeguards.stet.
part of reading_safeguards

import time { Date }
import ../contradictions { Entry }
import ../reading_rules {
  History, advance, agree, all_agree, carried_in, entries_in, is_sound, nearest_date, span_of,
}

proof fn histories_join(first: History, second: History, both: History) {
  require first.period.end == second.period.start
  require both.period.start == first.period.start and both.period.end == second.period.end
  require second == History { ..first, period: second.period }
  require both == History { ..first, period: both.period }
  require is_sound(first), is_sound(second)
  claim is_sound(both) and advance(both) == advance(first) + advance(second)

  if span_of(first) is some(early) and span_of(second) is some(late) {
    span = Period { start: early.start, end: late.end }
    spans_join(first, early, late, span)
    prove carried_in(first.resets, span)
      == carried_in(first.resets, early) + carried_in(first.resets, late)
  }
}

proof fn spans_join(history: History, early: Period, late: Period, span: Period) {
  spec first = entries_in(history.readings, history.resets, early)
  spec second = entries_in(history.readings, history.resets, late)
  spec both = entries_in(history.readings, history.resets, span)

  require early.end == late.start, span.start == early.start, span.end == late.end
  require any reading in history.readings { reading.date == early.end }
  require all_agree(first), all_agree(second)

  claim all_agree(both)

  registers.entries_are_listed(history.readings, history.resets, early)
  registers.entries_are_listed(history.readings, history.resets, late)
  registers.entries_are_listed(history.readings, history.resets, span)
  if history.readings.find_where(reading => reading.date == early.end) is some(at) {
    register = history.readings[at].register
    shared = Entry { date: early.end, is_reading: true, before: register, after: register }
    entries_join(first, second, both, shared)
  }
}

// The reading that the two periods share links the figures before it with those after.
proof fn entries_join(first: [Entry], second: [Entry], both: [Entry], shared: Entry) {
  require all_agree(first), all_agree(second), shared.is_reading, both.has(shared)
  require every entry: Entry {
    first.has(entry) == (both.has(entry) and not reading_rules.is_before(shared, entry))
  }

  require every entry: Entry {
    second.has(entry) == (both.has(entry) and not reading_rules.is_before(entry, shared))
  }

  claim all_agree(both)

  prove every a in both {
    every b in both { agree(a, b, both) }
  } by {
    prove if first.has(a) { agree(a, shared, first) }
    prove if second.has(b) { agree(shared, b, second) }
    prove if first.has(a) and first.has(b) { agree(a, b, first) }
    prove if second.has(a) and second.has(b) { agree(a, b, second) }
  }
}

proof fn no_grace_needs_the_date(own: [Reading], due: Date) {
  claim nearest_date(own, due, 0)
    == if (any reading in own { reading.date == due }) { some(due) } else { none }
}

proof fn plain_history_is_as_read(history: History) {
  spec own = history.readings
  spec period = history.period

  require history.grace_days == 0, history.resets.size == 0

  claim is_sound(history) == are_plainly_sound(own, period)
  claim if is_sound(history) {
    advance(history) == register_on(own, period.end) - register_on(own, period.start)
  }

  no_grace_needs_the_date(own, period.start)
  no_grace_needs_the_date(own, period.end)
  plain_entries_agree(history)
  prove carried_in(history.resets, period) == 0
}

proof fn plain_entries_agree(history: History) {
  spec own = history.readings
  spec period = history.period
  spec entries = entries_in(own, history.resets, period)

  require history.resets.size == 0

  claim all_agree(entries) == every a in own {
    every b in own {
      if period.start <= a.date <= b.date <= period.end { a.register <= b.register }
    }
  }

  prove every entry in entries { entry.is_reading }
  prove every each in own {
    if period.has_reading(each) {
      entries.has(Entry {
        date: each.date,
        is_reading: true,
        before: each.register,
        after: each.register,
      })
    }
  }
}
