// The lemmas behind trim_safeguards.stet.
part of trim_safeguards

import ../meter_rules { are_rows_of, places }
import ../meter_safeguards { adds_up, all_add_up }
import ../meters { Flow }
import ../trim_rules { Ratio, is_trimmed_by, ratio_inside, scaled, trimmed, whole }

proof fn rows_are_lowered(rows: [Flow], outermost: [Meter], evidence: Evidence) {
  require are_rows_of(rows, places(outermost, evidence))
  require every id: Text { trimmed(id, evidence) <= untrimmed(id, evidence) }
  claim every row in rows {
    if row.trimmed_to is some(volume) { row.metered is some(before) and volume < before }
  }

  meter_safeguards.siblings_are_listed(outermost, 0, 0, evidence)
}

spec fn move_forward(meters: [Meter], evidence: Evidence) -> Bool {
  every meter in meters { untrimmed(meter.id, evidence) >= 0 }
}

proof fn close_rows_add_up(rows: [Flow], outermost: [Meter], evidence: Evidence) {
  spec meters = all_meters(outermost)

  require are_rows_of(rows, places(outermost, evidence))
  require every meter in outermost { is_trimmed_by(meter, whole(), evidence) }

  claim if are_close(meters, evidence) { all_add_up(outermost, evidence) }

  if are_close(meters, evidence) {
    meter_safeguards.siblings_are_listed(outermost, 0, 0, evidence)
    close_siblings_add_up(outermost, whole(), evidence)
  }
}

proof fn close_siblings_add_up(siblings: [Meter], ratio: Ratio, evidence: Evidence) {
  require are_close(all_meters(siblings), evidence), move_forward(all_meters(siblings), evidence)
  require ratio.numerator >= 0, ratio.denominator > 0
  require every meter in siblings { is_trimmed_by(meter, ratio, evidence) }
  claim all_add_up(siblings, evidence)
  claim siblings.sum(meter => trimmed(meter.id, evidence)) * ratio.denominator
    <= siblings.sum(meter => untrimmed(meter.id, evidence)) * ratio.numerator

  if siblings.last() is some(last) {
    rest = siblings[..siblings.size - 1]
    prove all_meters(siblings) == all_meters(rest) + [last] + all_meters(last.submeters)
    close_siblings_add_up(rest, ratio, evidence)
    prove trimmed(last.id, evidence) == scaled(untrimmed(last.id, evidence), ratio)
    close_tree_adds_up(last, ratio, evidence)
  }
}

proof fn close_tree_adds_up(meter: Meter, ratio: Ratio, evidence: Evidence) {
  spec inner = all_meters(meter.submeters)
  spec volume = trimmed(meter.id, evidence)
  spec total = meter.submeters.sum(each => untrimmed(each.id, evidence))

  require are_close([meter], evidence), are_close(inner, evidence), move_forward(inner, evidence)
  require is_trimmed_by(meter, ratio, evidence), volume >= 0

  claim adds_up(meter, evidence) and all_add_up(meter.submeters, evidence)

  meter_safeguards.submeters_are_listed(meter.submeters)
  prove every each in meter.submeters { is_read(each, evidence) }
  prove total == meter.submeters.sum(each => meter_rules.outermost_read(each, evidence))
  inside = ratio_inside(meter, volume, evidence)
  prove inside
    == if total > volume { Ratio { numerator: volume, denominator: total } } else { whole() }
  close_siblings_add_up(meter.submeters, inside, evidence)
  prove meter.submeters.sum(each => trimmed(each.id, evidence)) <= volume
}
