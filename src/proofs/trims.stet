// Connects the trims that are recorded by id with the meters' places, for the proofs in trims.stet.
part of trims

spec fn ratio_of(squeeze: Squeeze?) -> Ratio {
  tight = squeeze else return whole()
  Ratio { numerator: tight.room.units, denominator: tight.total }
}

spec fn are_due(volumes: Map<Text, Volume>, evidence: Evidence) -> Bool {
  every id, volume in volumes {
    volume.units == trimmed(id, evidence) and volume.units < untrimmed(id, evidence)
  }
}

spec fn are_added(
  meters: [Meter],
  before: Map<Text, Volume>,
  after: Map<Text, Volume>,
  evidence: Evidence,
) -> Bool {
  (every id: Text {
    if before.has(id) { after.has(id) }
  })
    and every meter in meters {
      after.has(meter.id) or trimmed(meter.id, evidence) == untrimmed(meter.id, evidence)
    }
}

spec fn are_outcomes_of(listed: [Outcome], meters: [Meter]) -> Bool {
  listed.size == meters.size and every at in 0..listed.size { listed[at].id == meters[at].id }
}

spec fn are_found(listed: [Outcome], evidence: Evidence) -> Bool {
  every outcome in listed { trimmed(outcome.id, evidence) == outcome.volume }
}

spec fn are_unchanged(listed: [Outcome], evidence: Evidence) -> Bool {
  every outcome in listed { outcome.volume == untrimmed(outcome.id, evidence) }
}

proof fn tree_is_listed(meter: Meter, ratio: Ratio, evidence: Evidence) {
  spec listed = outcomes_within(meter, ratio, evidence)

  claim are_outcomes_of(listed, meter.with_all_submeters())
  claim if are_found(listed, evidence) { is_trimmed_by(meter, ratio, evidence) }
  claim if evidence.tolerance == 0 and ratio == whole() { are_unchanged(listed, evidence) }

  inside = if is_read(meter, evidence) {
    ratio_inside(meter, scaled(untrimmed(meter.id, evidence), ratio), evidence)
  } else {
    ratio
  }

  siblings_are_listed(meter.submeters, inside, evidence)
}

proof fn siblings_are_listed(siblings: [Meter], ratio: Ratio, evidence: Evidence) {
  spec listed = outcomes_among(siblings, ratio, evidence)

  claim are_outcomes_of(listed, all_meters(siblings))
  claim if are_found(listed, evidence) {
    every meter in siblings { is_trimmed_by(meter, ratio, evidence) }
  }

  claim if evidence.tolerance == 0 and ratio == whole() { are_unchanged(listed, evidence) }

  if siblings.last() is some(last) {
    rest = siblings[..siblings.size - 1]
    siblings_are_listed(rest, ratio, evidence)
    tree_is_listed(last, ratio, evidence)
  }
}

spec fn meters_in(evidence: Evidence) -> [Meter] {
  all_meters(evidence.supply_meters) + all_meters(evidence.drain_meters)
}

proof fn distinct_ids_follow_the_rule(evidence: Evidence) {
  require have_distinct_ids(meters_in(evidence))
  claim follows_trim_rule(evidence)

  siblings_are_listed(evidence.supply_meters, whole(), evidence)
  siblings_are_listed(evidence.drain_meters, whole(), evidence)
  prove are_outcomes_of(outcomes(evidence), meters_in(evidence))
}

proof fn only_meters_are_trimmed(evidence: Evidence) {
  claim every id: Text {
    has_id(meters_in(evidence), id) or trimmed(id, evidence) == untrimmed(id, evidence)
  }

  siblings_are_listed(evidence.supply_meters, whole(), evidence)
  siblings_are_listed(evidence.drain_meters, whole(), evidence)
}

pub proof fn no_tolerance_trims_nothing(evidence: Evidence) {
  claim if evidence.tolerance == 0 {
    every id: Text { trimmed(id, evidence) == untrimmed(id, evidence) }
  }

  siblings_are_listed(evidence.supply_meters, whole(), evidence)
  siblings_are_listed(evidence.drain_meters, whole(), evidence)
}
