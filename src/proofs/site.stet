// What the walk over a site's meters keeps true, for the proofs in site.stet.
part of site

// The meters' ids haven't been seen before, and their towers are known.
spec fn are_new(meters: [Meter], tower_ids: Set<Text>, seen: Set<Text>) -> Bool {
  have_distinct_ids(meters) and every meter in meters {
    not seen.has(meter.id) and (if meter.tower is some(id) { tower_ids.has(id) })
  }
}

spec fn are_added(meters: [Meter], before: Set<Text>, after: Set<Text>) -> Bool {
  every id: Text { after.has(id) == (before.has(id) or has_id(meters, id)) }
}

proof fn checks_in_parts(
  first: [Meter],
  rest: [Meter],
  tower_ids: Set<Text>,
  before: Set<Text>,
  between: Set<Text>,
) {
  claim if are_new(first + rest, tower_ids, before) { are_new(first, tower_ids, before) }
  claim if are_added(first, before, between) {
    are_new(first + rest, tower_ids, before)
      == (are_new(first, tower_ids, before) and are_new(rest, tower_ids, between))
  }
}
