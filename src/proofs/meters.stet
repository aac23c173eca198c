// Connects gauges with the meters that they were made from, for the proofs in meters.stet.
part of meters

pub spec fn are_gauges_of(gauges: [Gauge], meters: [Meter], evidence: Evidence) -> Bool {
  gauges.size == meters.size and every at in 0..gauges.size {
    gauges[at].meter == meters[at] and gauges[at].evidence == evidence
  }
}

// The places of the meters that these gauges were made from.
spec fn places_of(gauges: [Gauge], overrun: Int, depth: Int) -> [Place] {
  gauges.flat_map(
    each => places_within(
      each.meter,
      trusted_part(each.meter, overrun, each.evidence),
      depth,
      each.evidence,
    )
  )
}

proof fn places_agree(
  gauges: [Gauge],
  meters: [Meter],
  evidence: Evidence,
  overrun: Int,
  depth: Int,
) {
  require are_gauges_of(gauges, meters, evidence)
  claim places_of(gauges, overrun, depth)
    == meter_rules.places_among(meters, overrun, depth, evidence)
}
