// Connects a meter's sorted log with its readings and resets, for the proofs in registers.stet.
part of registers

spec fn are_of_one_meter(readings: [Reading], resets: [Reset]) -> Bool {
  every reset in resets {
    (every other in resets { other.meter == reset.meter })
      and every reading in readings { reading.meter == reset.meter }
  }
}

pub proof fn no_resets_move_nothing(readings: [Reading], resets: [Reset]) {
  claim if resets.size == 0 { as_counted(readings, resets) == readings }

  if readings.size > 0 {
    no_resets_move_nothing(readings[..readings.size - 1], resets)
  }
}

proof fn counted_readings_are_listed(readings: [Reading], resets: [Reset]) {
  claim every figure: Reading {
    as_counted(readings, resets).has(figure)
      == ((readings.has(figure) and not any reset in resets { is_last_before(figure, reset) })
        or any reset in resets {
          any reading in readings {
            is_last_before(reading, reset) and figure == Reading { ..reading, register: reset.to }
          }
        })
  }

  if readings.last() is some(last) {
    rest = readings[..readings.size - 1]
    counted_readings_are_listed(rest, resets)
    prove as_counted(readings, resets) == as_counted(rest, resets) + as_counted([last], resets)
  }
}

proof fn kept_and_moved_are_all(
  readings: [Reading],
  resets: [Reset],
  kept: [Reading],
  resets_after_reading: [Reset],
  moved: [Reading],
) {
  require are_of_one_meter(readings, resets)
  require every reading: Reading {
    kept.has(reading)
      == (readings.has(reading)
        and not any reset in resets { reading == reset.reading_of(reset.from) })
  }

  require every reset: Reset {
    resets_after_reading.has(reset)
      == (resets.has(reset) and readings.has(reset.reading_of(reset.from)))
  }

  require moved == resets_after_reading.map(reset => reset.reading_of(reset.to))

  claim have_same_items(kept + moved, as_counted(readings, resets))

  counted_readings_are_listed(readings, resets)
  prove every figure in kept { as_counted(readings, resets).has(figure) }
  prove every reset in resets_after_reading { moved.has(reset.reading_of(reset.to)) }
  prove every figure in as_counted(readings, resets) { kept.has(figure) or moved.has(figure) }
}

proof fn same_readings_are_as_near(
  first: [Reading],
  second: [Reading],
  period: Period,
  grace_days: Int,
) {
  require have_same_items(first, second)
  claim nearest_date(first, period.start, grace_days)
    == nearest_date(second, period.start, grace_days)
  claim nearest_date(first, period.end, grace_days) == nearest_date(second, period.end, grace_days)

  same_date_is_nearest(first, second, period.start, grace_days)

  // The closing reading is chosen in the same way.
  same_date_is_nearest(first, second, period.end, grace_days)
}

proof fn same_date_is_nearest(first: [Reading], second: [Reading], due: Date, grace_days: Int) {
  require have_same_items(first, second)
  claim nearest_date(first, due, grace_days) == nearest_date(second, due, grace_days)
}

// All that `usage` needs once it has an opening and a closing reading. The log has the history's
// contradictions, and if there are none, those readings and the applied resets give its volume.
proof fn log_tells_the_history(
  log: [Entry],
  counted: [Reading],
  applied: [Reset],
  opening: Reading,
  closing: Reading,
  history: History,
) {
  require opening.date < closing.date

  spec span = Period { start: opening.date, end: closing.date }

  require span_of(history) == span, are_of_one_meter([], history.resets)
  require have_same_items(counted, history.readings), counted.has(opening), counted.has(closing)
  require applied == distinct(history.resets).filter(reset => span.has_reset(reset))
  require every entry: Entry {
    log.has(entry) == entries_in(counted, applied, span).has(entry)
  }

  claim all_agree(log) == is_sound(history)
  claim every defect: Defect {
    if is_first_among(defect, log) { is_in(defect, history) }
  }

  claim if is_sound(history) {
    applied.all_distinct(reset => reset.date)
      and advance(history)
        == closing.register.units
          - opening.register.units
          + applied.sum(reset => reset.from.units - reset.to.units)
  }

  claim every dates: List<Date> {
    if are_dates_of(dates, applied) { are_reset_dates(dates, history) }
  }

  applied_resets_stand_for_all(history.resets, span, applied)
  same_records_give_same_entries(counted, applied, history, span)
  same_entries_agree(log, entries_in(history.readings, history.resets, span))
  if is_sound(history) {
    sound_dates_have_one_figure(history, span, opening)
    sound_dates_have_one_figure(history, span, closing)
    sound_resets_have_their_own_dates(history, span, applied)
  }
}

proof fn same_entries_agree(log: [Entry], entries: [Entry]) {
  require every entry: Entry { log.has(entry) == entries.has(entry) }
  claim all_agree(log) == all_agree(entries)
  claim every defect: Defect {
    if is_first_among(defect, log) { is_first_among(defect, entries) }
  }

  prove every a: Entry {
    every b: Entry { agree(a, b, log) == agree(a, b, entries) }
  }
}

proof fn sound_dates_have_one_figure(history: History, span: Period, reading: Reading) {
  spec entries = entries_in(history.readings, history.resets, span)

  require all_agree(entries), history.readings.has(reading), span.has_reading(reading)

  claim register_on(history.readings, reading.date) == reading.register.units

  prove every other in history.readings {
    if other.date == reading.date { entries.has(Entry.of_reading(other)) }
  }
}

proof fn sound_resets_have_their_own_dates(history: History, span: Period, applied: [Reset]) {
  spec entries = entries_in(history.readings, history.resets, span)

  require all_agree(entries),
    applied == distinct(history.resets).filter(reset => span.has_reset(reset))

  require are_of_one_meter([], history.resets)

  claim applied.all_distinct(reset => reset.date)

  prove applied.all_distinct(reset => Entry.of_reset(reset))
  prove every reset in applied { entries.has(Entry.of_reset(reset)) }
}

spec fn are_applied(applied: [Reset], resets: [Reset], span: Period) -> Bool {
  (every reset in applied { resets.has(reset) and applies(reset, span) })
    and every reset in resets {
      if applies(reset, span) { applied.has(reset) }
    }
}

proof fn applied_resets_stand_for_all(resets: [Reset], span: Period, applied: [Reset]) {
  require applied == distinct(resets).filter(reset => span.has_reset(reset))
  claim are_applied(applied, resets, span)
  claim applied.sum(reset => reset.from.units - reset.to.units) == carried_in(resets, span)
}

proof fn same_records_give_same_entries(
  readings: [Reading],
  applied: [Reset],
  history: History,
  span: Period,
) {
  require have_same_items(readings, history.readings), are_applied(applied, history.resets, span)
  claim have_same_items(
    entries_in(readings, applied, span),
    entries_in(history.readings, history.resets, span),
  )

  // Each list's entries depend only on which readings there are, and which resets apply.
  entries_are_listed(readings, applied, span)
  entries_are_listed(history.readings, history.resets, span)
}

pub proof fn entries_are_listed(readings: [Reading], resets: [Reset], span: Period) {
  claim every entry: Entry {
    entries_in(readings, resets, span).has(entry)
      == ((any reset in resets { applies(reset, span) and entry == Entry.of_reset(reset) })
        or any reading in readings {
          span.has_reading(reading) and entry == Entry.of_reading(reading)
        })
  }
}
