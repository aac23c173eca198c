// The lemmas behind safeguards.stet.
part of safeguards

proof fn tree_is_listed(meter: Meter, trusted: Int, depth: Int, evidence: Evidence) {
  require trusted <= shown(meter, evidence)
  claim are_places_of(
    places_within(meter, trusted, depth, evidence),
    meter.with_all_submeters(),
    evidence,
  )

  overrun = max(submetered(meter, evidence) - trusted, 0)
  siblings_are_listed(meter.submeters, overrun, depth + 1, evidence)
}

proof fn siblings_are_listed(siblings: [Meter], overrun: Int, depth: Int, evidence: Evidence) {
  claim are_places_of(
    places_among(siblings, overrun, depth, evidence),
    all_meters(siblings),
    evidence,
  )

  if siblings.last() is some(last) {
    siblings_are_listed(siblings[..siblings.size - 1], overrun, depth, evidence)
    tree_is_listed(last, trusted_part(last, overrun, evidence), depth, evidence)
  }
}

spec fn are_places_of(listed: [Place], meters: [Meter], evidence: Evidence) -> Bool {
  listed.size == meters.size and every at in 0..listed.size {
    listed[at].meter == meters[at]
      and listed[at].evidence == evidence
      and listed[at].trusted <= shown(meters[at], evidence)
  }
}

proof fn inner_meters_are_implied(meter: Meter, evidence: Evidence) {
  claim every inner in all_meters(meter.submeters) {
    implied(inner, evidence) <= submetered(meter, evidence)
  }

  prove every submeter in meter.submeters {
    every inner in submeter.with_all_submeters() {
      implied(inner, evidence) <= implied(submeter, evidence)
    }
  } by {
    inner_meters_are_implied(submeter, evidence)
  }
}

proof fn row_is_within_readings(row: Flow, place: Place) {
  require is_row_of(row, place), place.trusted <= shown(place.meter, place.evidence)
  claim is_within_readings(row, place.meter, place.evidence)

  inner_meters_are_implied(place.meter, place.evidence)
}

proof fn rows_are_within_readings(rows: [Flow], outermost: [Meter], evidence: Evidence) {
  require are_rows_of(rows, places(outermost, evidence))
  claim are_within_readings(rows, all_meters(outermost), evidence)

  siblings_are_listed(outermost, 0, 0, evidence)
  prove every at in 0..rows.size {
    is_within_readings(rows[at], all_meters(outermost)[at], evidence)
  } by {
    row_is_within_readings(rows[at], places(outermost, evidence)[at])
  }
}
