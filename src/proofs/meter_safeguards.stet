// The lemmas behind meter_safeguards.stet.
part of meter_safeguards

import ../meter_rules {
  Place, are_rows_of, implied, is_contradictory, is_row_of, places, places_among, places_within,
  shown, submetered, trusted_part,
}

proof fn tree_is_listed(meter: Meter, trusted: Int, depth: Int, evidence: Evidence) {
  require trusted <= shown(meter, evidence)
  claim are_places_of(
    places_within(meter, trusted, depth, evidence),
    meter.with_all_submeters(),
    evidence,
  )

  overrun = max(submetered(meter, evidence) - trusted, 0)
  siblings_are_listed(meter.submeters, overrun, depth + 1, evidence)
}

pub proof fn siblings_are_listed(siblings: [Meter], overrun: Int, depth: Int, evidence: Evidence) {
  claim are_places_of(
    places_among(siblings, overrun, depth, evidence),
    all_meters(siblings),
    evidence,
  )

  if siblings.last() is some(last) {
    siblings_are_listed(siblings[..siblings.size - 1], overrun, depth, evidence)
    tree_is_listed(last, trusted_part(last, overrun, evidence), depth, evidence)
  }
}

spec fn are_places_of(listed: [Place], meters: [Meter], evidence: Evidence) -> Bool {
  listed.size == meters.size and every at in 0..listed.size {
    listed[at].meter == meters[at]
      and listed[at].evidence == evidence
      and listed[at].trusted <= shown(meters[at], evidence)
  }
}

pub proof fn inner_meters_are_implied(meter: Meter, evidence: Evidence) {
  claim every inner in all_meters(meter.submeters) {
    implied(inner, evidence) <= submetered(meter, evidence)
  }

  prove every submeter in meter.submeters {
    every inner in submeter.with_all_submeters() {
      implied(inner, evidence) <= implied(submeter, evidence)
    }
  } by {
    inner_meters_are_implied(submeter, evidence)
  }
}

proof fn row_is_within_readings(row: Flow, place: Place) {
  require is_row_of(row, place), place.trusted <= shown(place.meter, place.evidence)
  claim is_within_readings(row, place.meter, place.evidence)

  inner_meters_are_implied(place.meter, place.evidence)
}

proof fn rows_are_within_readings(rows: [Flow], outermost: [Meter], evidence: Evidence) {
  require are_rows_of(rows, places(outermost, evidence))
  claim are_within_readings(rows, all_meters(outermost), evidence)

  siblings_are_listed(outermost, 0, 0, evidence)
  prove every at in 0..rows.size {
    is_within_readings(rows[at], all_meters(outermost)[at], evidence)
  } by {
    row_is_within_readings(rows[at], places(outermost, evidence)[at])
  }
}

proof fn submeters_are_within(root: Meter) {
  claim every meter in root.with_all_submeters() {
    every submeter in meter.submeters { root.with_all_submeters().has(submeter) }
  }

  submeters_are_listed(root.submeters)
}

pub proof fn submeters_are_listed(siblings: [Meter]) {
  claim every meter in siblings { all_meters(siblings).has(meter) }
  claim every meter in all_meters(siblings) {
    every submeter in meter.submeters { all_meters(siblings).has(submeter) }
  }

  if siblings.last() is some(last) {
    submeters_are_listed(siblings[..siblings.size - 1])
    submeters_are_within(last)
  }
}

spec fn is_clear(place: Place) -> Bool {
  opaque
  Place { meter, evidence, .. } = place
  is_read(meter, evidence)
    and place.trusted == shown(meter, evidence)
    and not is_contradictory(meter, evidence)
    and every submeter in meter.submeters {
      is_read(submeter, evidence) and not is_contradictory(submeter, evidence)
    }
}

proof fn sound_tree_is_clear(meter: Meter, depth: Int, evidence: Evidence) {
  require every inner in meter.with_all_submeters() { adds_up(inner, evidence) }
  claim is_read(meter, evidence) and not is_contradictory(meter, evidence)
  claim every place in places_within(meter, shown(meter, evidence), depth, evidence) {
    is_clear(place)
  }

  sound_siblings_are_clear(meter.submeters, depth + 1, evidence)
  prove submetered(meter, evidence) == meter.submeters.sum(submeter => passed(submeter, evidence))
}

proof fn sound_siblings_are_clear(siblings: [Meter], depth: Int, evidence: Evidence) {
  require all_add_up(siblings, evidence)
  claim every meter in siblings {
    is_read(meter, evidence) and not is_contradictory(meter, evidence)
  }

  claim every place in places_among(siblings, 0, depth, evidence) { is_clear(place) }

  if siblings.last() is some(last) {
    sound_siblings_are_clear(siblings[..siblings.size - 1], depth, evidence)
    sound_tree_is_clear(last, depth, evidence)
  }
}

proof fn sound_rows_are_faultless(rows: [Flow], outermost: [Meter], evidence: Evidence) {
  require are_rows_of(rows, places(outermost, evidence))
  claim if all_add_up(outermost, evidence) { is_faultless(rows) }

  if all_add_up(outermost, evidence) { sound_siblings_are_clear(outermost, 0, evidence) }
}
