// The lemmas behind safeguards.stet.
part of safeguards

proof fn tree_is_listed(meter: Meter, trusted: Int, depth: Int, evidence: Evidence) {
  require trusted <= shown(meter, evidence)
  claim are_places_of(
    places_within(meter, trusted, depth, evidence),
    meter.with_all_submeters(),
    evidence,
  )

  overrun = max(submetered(meter, evidence) - trusted, 0)
  siblings_are_listed(meter.submeters, overrun, depth + 1, evidence)
}

pub proof fn siblings_are_listed(siblings: [Meter], overrun: Int, depth: Int, evidence: Evidence) {
  claim are_places_of(
    places_among(siblings, overrun, depth, evidence),
    all_meters(siblings),
    evidence,
  )

  if siblings.last() is some(last) {
    siblings_are_listed(siblings[..siblings.size - 1], overrun, depth, evidence)
    tree_is_listed(last, trusted_part(last, overrun, evidence), depth, evidence)
  }
}

spec fn are_places_of(listed: [Place], meters: [Meter], evidence: Evidence) -> Bool {
  listed.size == meters.size and every at in 0..listed.size {
    listed[at].meter == meters[at]
      and listed[at].evidence == evidence
      and listed[at].trusted <= shown(meters[at], evidence)
  }
}

proof fn inner_meters_are_implied(meter: Meter, evidence: Evidence) {
  claim every inner in all_meters(meter.submeters) {
    implied(inner, evidence) <= submetered(meter, evidence)
  }

  prove every submeter in meter.submeters {
    every inner in submeter.with_all_submeters() {
      implied(inner, evidence) <= implied(submeter, evidence)
    }
  } by {
    inner_meters_are_implied(submeter, evidence)
  }
}

proof fn row_is_within_readings(row: Flow, place: Place) {
  require is_row_of(row, place), place.trusted <= shown(place.meter, place.evidence)
  claim is_within_readings(row, place.meter, place.evidence)

  inner_meters_are_implied(place.meter, place.evidence)
}

proof fn rows_are_within_readings(rows: [Flow], outermost: [Meter], evidence: Evidence) {
  require are_rows_of(rows, places(outermost, evidence))
  claim are_within_readings(rows, all_meters(outermost), evidence)

  siblings_are_listed(outermost, 0, 0, evidence)
  prove every at in 0..rows.size {
    is_within_readings(rows[at], all_meters(outermost)[at], evidence)
  } by {
    row_is_within_readings(rows[at], places(outermost, evidence)[at])
  }
}

proof fn submeters_are_within(root: Meter) {
  claim every meter in root.with_all_submeters() {
    every submeter in meter.submeters { root.with_all_submeters().has(submeter) }
  }

  submeters_are_listed(root.submeters)
}

pub proof fn submeters_are_listed(siblings: [Meter]) {
  claim every meter in siblings { all_meters(siblings).has(meter) }
  claim every meter in all_meters(siblings) {
    every submeter in meter.submeters { all_meters(siblings).has(submeter) }
  }

  if siblings.last() is some(last) {
    submeters_are_listed(siblings[..siblings.size - 1])
    submeters_are_within(last)
  }
}

proof fn uncontradicted_meter_covers(meter: Meter, evidence: Evidence) {
  require is_read(meter, evidence), not is_contradictory(meter, evidence)
  claim covers_its_submeters(meter, evidence)
  claim implied(meter, evidence) == passed(meter, evidence)

  inner_meters_are_implied(meter, evidence)
}

proof fn faultless_row_is_sound(row: Flow, place: Place) {
  spec meter = place.meter
  spec evidence = place.evidence

  require is_row_of(row, place), place.trusted <= shown(meter, evidence), row.fault is none
  require every submeter in meter.submeters {
    is_read(submeter, evidence) or submeter.tower != meter.tower
  }

  claim adds_up(meter, evidence) and row.counted.units == own_share(meter, evidence)
  claim every submeter in meter.submeters { covers_its_submeters(submeter, evidence) }

  prove every submeter in meter.submeters {
    covers_its_submeters(submeter, evidence)
      and implied(submeter, evidence) == passed(submeter, evidence)
  } by {
    uncontradicted_meter_covers(submeter, evidence)
  }
}

proof fn trusted_rows_are_sound(tower: Text, rows: [Flow], outermost: [Meter], evidence: Evidence) {
  spec meters = all_meters(outermost)

  require are_rows_of(rows, places(outermost, evidence)), is_metered(tower, rows)

  claim is_soundly_metered(tower, meters, evidence)
  claim water_of(tower, rows) == share_of(tower, meters, evidence)

  siblings_are_listed(outermost, 0, 0, evidence)
  submeters_are_listed(outermost)
  prove every at in 0..rows.size {
    rows[at].tower == meters[at].tower
      and (if rows[at].fault is none { is_read(meters[at], evidence) })
  }

  prove every at in 0..rows.size {
    if meters[at].tower == tower {
      adds_up(meters[at], evidence)
        and rows[at].counted.units == own_share(meters[at], evidence)
        and every submeter in meters[at].submeters { covers_its_submeters(submeter, evidence) }
    }
  } by {
    faultless_row_is_sound(rows[at], places(outermost, evidence)[at])
  }
}

spec fn is_clear(place: Place) -> Bool {
  opaque
  Place { meter, evidence, .. } = place
  is_read(meter, evidence)
    and place.trusted == shown(meter, evidence)
    and not is_contradictory(meter, evidence)
    and every submeter in meter.submeters {
      is_read(submeter, evidence) and not is_contradictory(submeter, evidence)
    }
}

proof fn sound_tree_is_clear(meter: Meter, depth: Int, evidence: Evidence) {
  require every inner in meter.with_all_submeters() { adds_up(inner, evidence) }
  claim is_read(meter, evidence) and not is_contradictory(meter, evidence)
  claim every place in places_within(meter, shown(meter, evidence), depth, evidence) {
    is_clear(place)
  }

  sound_siblings_are_clear(meter.submeters, depth + 1, evidence)
  prove submetered(meter, evidence) == meter.submeters.sum(submeter => passed(submeter, evidence))
}

proof fn sound_siblings_are_clear(siblings: [Meter], depth: Int, evidence: Evidence) {
  require all_add_up(siblings, evidence)
  claim every meter in siblings {
    is_read(meter, evidence) and not is_contradictory(meter, evidence)
  }

  claim every place in places_among(siblings, 0, depth, evidence) { is_clear(place) }

  if siblings.last() is some(last) {
    sound_siblings_are_clear(siblings[..siblings.size - 1], depth, evidence)
    sound_tree_is_clear(last, depth, evidence)
  }
}

proof fn sound_rows_are_faultless(rows: [Flow], outermost: [Meter], evidence: Evidence) {
  require are_rows_of(rows, places(outermost, evidence))
  claim if all_add_up(outermost, evidence) { is_faultless(rows) }

  if all_add_up(outermost, evidence) { sound_siblings_are_clear(outermost, 0, evidence) }
}

proof fn ceiling_fits_the_meter(tower: Text, meter: Meter, trusted: Int, evidence: Evidence) {
  claim ceiling_within(tower, meter, trusted, evidence)
    <= if carries(meter, tower) { implied(meter, evidence) } else { 0 }
}

proof fn ceiling_fits_the_outfalls(tower: Text, outfalls: [Meter], evidence: Evidence) {
  spec used = outfalls_of(tower, outfalls)

  claim if are_believable(used, evidence) {
    has_ceiling(tower, outfalls, evidence)
      and ceiling(tower, outfalls, evidence) <= used.sum(outfall => passed(outfall, evidence))
  }

  prove every meter in outfalls {
    ceiling_within(tower, meter, trusted_part(meter, 0, evidence), evidence)
      <= if carries(meter, tower) { implied(meter, evidence) } else { 0 }
  } by {
    ceiling_fits_the_meter(tower, meter, trusted_part(meter, 0, evidence), evidence)
  }
}
