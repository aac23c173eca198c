// Connects a tower's headroom with its ceiling and its drainage, for the proofs in ceilings.stet.
part of ceilings

spec fn is_survey_within(found: Survey, drain: Gauge, trusted: Int) -> Bool {
  found.counted == counted_within(drain, trusted) and every tower: Text {
    room_of(tower, found) == headroom_within(tower, drain, trusted)
      and found.headroom.has(tower) == is_bounded_within(tower, drain)
      and found.unbounded.has(tower) == is_unbounded_past(tower, drain)
  }
}

spec fn is_survey_among(found: Survey, siblings: [Gauge], overrun: Int) -> Bool {
  found.counted == counted_among(siblings, overrun) and every tower: Text {
    room_of(tower, found) == headroom_among(tower, siblings, overrun)
      and found.headroom.has(tower) == (any each in siblings { is_bounded_within(tower, each) })
      and found.unbounded.has(tower) == (any each in siblings { is_unbounded_past(tower, each) })
  }
}

spec fn room_of(tower: Text, found: Survey) -> Int { found.headroom.get(tower) else 0 }

spec fn is_unbounded_past(tower: Text, drain: Gauge) -> Bool {
  not is_reliable(drain.meter, drain.evidence) and reaches(tower, drain.meter, drain.evidence)
}

spec fn counted_within(drain: Gauge, trusted: Int) -> Int {
  overrun = max(drain.submetered.units - trusted, 0)
  share_at(drain.meter, trusted, drain.evidence)
    + drain.submeters.sum(inner => counted_within(inner, part_of(inner, overrun)))
}

spec fn counted_among(siblings: [Gauge], overrun: Int) -> Int {
  siblings.sum(inner => counted_within(inner, part_of(inner, overrun)))
}

spec fn part_of(drain: Gauge, overrun: Int) -> Int {
  trusted_part(drain.meter, overrun, drain.evidence)
}

spec fn headroom_within(tower: Text, drain: Gauge, trusted: Int) -> Int {
  overrun = max(drain.submetered.units - trusted, 0)
  if is_reliable(drain.meter, drain.evidence) and reaches(tower, drain.meter, drain.evidence) {
    own = if drain.tower == tower { share_at(drain.meter, trusted, drain.evidence) } else { 0 }
    drain.volume.units - counted_among(drain.submeters, overrun) - own
  } else {
    drain.submeters.sum(inner => headroom_within(tower, inner, part_of(inner, overrun)))
  }
}

spec fn headroom_among(tower: Text, siblings: [Gauge], overrun: Int) -> Int {
  siblings.sum(inner => headroom_within(tower, inner, part_of(inner, overrun)))
}

// This meter, or one inside it, is the nearest reliable one for one of the tower's.
spec fn is_bounded_within(tower: Text, drain: Gauge) -> Bool {
  claim if result { carries(drain.meter, tower) }

  (is_reliable(drain.meter, drain.evidence) and reaches(tower, drain.meter, drain.evidence))
    or any inner in drain.submeters { is_bounded_within(tower, inner) }
}

spec fn drainage_within(tower: Text, drain: Gauge, trusted: Int, depth: Int) -> Int {
  water_at(tower, places_within(drain.meter, trusted, depth, drain.evidence))
}

proof fn tree_adds_up(tower: Text, drain: Gauge, trusted: Int, depth: Int) {
  spec meter = drain.meter
  spec evidence = drain.evidence
  spec drainage = drainage_within(tower, drain, trusted, depth)

  claim counted_within(drain, trusted)
    == drainage + counted_for_others(tower, meter, trusted, evidence)
  claim if is_reliable(meter, evidence) or not reaches(tower, meter, evidence) {
    drainage + headroom_within(tower, drain, trusted)
        == ceiling_within(tower, meter, trusted, evidence)
      and is_bounded_within(tower, drain) == carries(meter, tower)
  }

  overrun = max(drain.submetered.units - trusted, 0)
  siblings_add_up(tower, drain.submeters, meter.submeters, evidence, overrun, depth + 1)
}

proof fn siblings_add_up(
  tower: Text,
  gauges: [Gauge],
  siblings: [Meter],
  evidence: Evidence,
  overrun: Int,
  depth: Int,
) {
  spec drainage = water_at(tower, places_among(siblings, overrun, depth, evidence))

  require meters.are_gauges_of(gauges, siblings, evidence)

  claim counted_among(gauges, overrun)
    == drainage + siblings.sum(
      inner => counted_for_others(tower, inner, trusted_part(inner, overrun, evidence), evidence)
    )
  claim if not is_passed_on(tower, siblings, evidence) {
    drainage + headroom_among(tower, gauges, overrun) == siblings.sum(
      inner => ceiling_within(tower, inner, trusted_part(inner, overrun, evidence), evidence)
    )
  }

  claim if not is_passed_on(tower, siblings, evidence) {
    (any inner in gauges { is_bounded_within(tower, inner) })
      == (any inner in siblings { carries(inner, tower) })
  }

  if gauges.last() is some(last) {
    rest = gauges.size - 1
    siblings_add_up(tower, gauges[..rest], siblings[..rest], evidence, overrun, depth)
    tree_adds_up(tower, last, part_of(last, overrun), depth)
  }
}
