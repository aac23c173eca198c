// Connects a meter's sorted log with its readings and resets, for the proofs in readings.stet.
part of readings

spec fn is_in_order(log: [Entry]) -> Bool {
  every later in 0..log.size {
    every earlier in 0..later { not is_before(log[later], log[earlier]) }
  }
}

spec fn are_of_one_meter(resets: [Reset]) -> Bool {
  every a in resets {
    every b in resets { a.meter == b.meter }
  }
}

proof fn same_entries_agree(log: [Entry], entries: [Entry]) {
  require every entry: Entry { log.has(entry) == entries.has(entry) }
  claim all_agree(log) == all_agree(entries)
  claim every defect: Defect {
    if is_among(defect, log) { is_among(defect, entries) }
  }

  prove every a: Entry {
    every b: Entry { agree(a, b, log) == agree(a, b, entries) }
  }
}

proof fn sound_dates_have_one_figure(history: History, span: Period, reading: Reading) {
  spec entries = entries_in(history.readings, history.resets, span)

  require all_agree(entries), history.readings.has(reading), span.has_reading(reading)

  claim register_on(history.readings, reading.date) == reading.register.units

  prove every other in history.readings {
    if other.date == reading.date { entries.has(other.entry()) }
  }
}

proof fn sound_resets_have_their_own_dates(history: History, span: Period, applied: [Reset]) {
  spec entries = entries_in(history.readings, history.resets, span)

  require all_agree(entries),
    applied == distinct(history.resets).filter(reset => span.has_reset(reset))

  require are_of_one_meter(history.resets)

  claim applied.all_distinct(reset => reset.date)

  prove applied.all_distinct(reset => reset.entry())
  prove every reset in applied { entries.has(reset.entry()) }
}

spec fn are_applied(applied: [Reset], resets: [Reset], span: Period) -> Bool {
  (every reset in applied { resets.has(reset) and applies(reset, span) })
    and every reset in resets {
      if applies(reset, span) { applied.has(reset) }
    }
}

proof fn applied_resets_stand_for_all(resets: [Reset], span: Period, applied: [Reset]) {
  require applied == distinct(resets).filter(reset => span.has_reset(reset))
  claim are_applied(applied, resets, span)
  claim applied.sum(reset => reset.from.units - reset.to.units) == carried_in(resets, span)
}

proof fn same_resets_give_same_entries(
  readings: [Reading],
  applied: [Reset],
  resets: [Reset],
  span: Period,
) {
  require are_applied(applied, resets, span)
  claim every entry: Entry {
    entries_in(readings, applied, span).has(entry) == entries_in(readings, resets, span).has(entry)
  }

  // Each list's entries depend only on which resets apply.
  entries_are_listed(readings, applied, span)
  entries_are_listed(readings, resets, span)
}

proof fn dates_are_due(dates: [Date], applied: [Reset], history: History, span: Period) {
  require span_of(history) == span, are_applied(applied, history.resets, span)
  require every at in 1..dates.size { dates[at - 1] < dates[at] }
  require every date: Date {
    dates.has(date) == any reset in applied { reset.date == date }
  }

  claim are_reset_dates(dates, history)
}

pub proof fn entries_are_listed(readings: [Reading], resets: [Reset], span: Period) {
  claim every entry: Entry {
    entries_in(readings, resets, span).has(entry)
      == ((any reset in resets { applies(reset, span) and entry == reset.entry() })
        or any reading in readings { span.has_reading(reading) and entry == reading.entry() })
  }
}
