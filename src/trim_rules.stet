// How meters that disagree a little are trimmed. None of this runs: it's what trims.stet is proved
// against. Volumes are in thousandths of a unit.
import ./evidence { Evidence }
import ./meter_rules { is_read, outermost_read }
import ./meters { Meter }
import ./reading_rules { advance }

pub spec data Ratio { numerator: Int, denominator: Int }

pub spec fn whole() -> Ratio { Ratio { numerator: 1, denominator: 1 } }

// The meters that have no read meter outside them keep their volumes, and the rest follow.
pub spec fn follows_trim_rule(evidence: Evidence) -> Bool {
  (every meter in evidence.supply_meters { is_trimmed_by(meter, whole(), evidence) })
    and every meter in evidence.drain_meters { is_trimmed_by(meter, whole(), evidence) }
}

// An unread meter passes the ratio on to those inside it.
pub spec fn is_trimmed_by(meter: Meter, ratio: Ratio, evidence: Evidence) -> Bool {
  own = untrimmed(meter.id, evidence)
  volume = trimmed(meter.id, evidence)
  inside = if is_read(meter, evidence) { ratio_inside(meter, volume, evidence) } else { ratio }
  volume == (if is_read(meter, evidence) { scaled(own, ratio) } else { own })
    and every inner in meter.submeters { is_trimmed_by(inner, inside, evidence) }
}

// Takes a read meter and its volume after any trim, and says what the nearest read meters inside it
// are multiplied by.
pub spec fn ratio_inside(meter: Meter, volume: Int, evidence: Evidence) -> Ratio {
  total = meter.submeters.sum(inner => outermost_read(inner, evidence))
  own = untrimmed(meter.id, evidence)
  is_tolerated = (total - own) * 10_000 <= own * evidence.tolerance.units
  if is_tolerated and total > volume {
    Ratio { numerator: volume, denominator: total }
  } else {
    whole()
  }
}

pub spec fn scaled(volume: Int, ratio: Ratio) -> Int {
  if ratio.denominator > 0 { volume * ratio.numerator / ratio.denominator } else { 0 }
}

pub spec data Outcome { id: Text, volume: Int }

// Lists the volume that each meter ends up with, with every parent before its submeters.
pub spec fn outcomes_within(meter: Meter, ratio: Ratio, evidence: Evidence) -> [Outcome] {
  own = untrimmed(meter.id, evidence)
  volume = if is_read(meter, evidence) { scaled(own, ratio) } else { own }
  inside = if is_read(meter, evidence) { ratio_inside(meter, volume, evidence) } else { ratio }
  [Outcome { id: meter.id, volume }]
    + meter.submeters.flat_map(inner => outcomes_within(inner, inside, evidence))
}

pub spec fn outcomes_among(siblings: [Meter], ratio: Ratio, evidence: Evidence) -> [Outcome] {
  siblings.flat_map(meter => outcomes_within(meter, ratio, evidence))
}

pub spec fn outcomes(evidence: Evidence) -> [Outcome] {
  outcomes_among(evidence.supply_meters, whole(), evidence)
    + outcomes_among(evidence.drain_meters, whole(), evidence)
}

// The volume of a read meter, after any trim. A site that's billed has one meter for each id.
pub spec fn trimmed(id: Text, evidence: Evidence) -> Int {
  opaque
  listed = outcomes(evidence)
  at = listed.find_where(outcome => outcome.id == id) else return untrimmed(id, evidence)
  listed[at].volume
}

// The volume of a read meter, before any trim.
pub spec fn untrimmed(id: Text, evidence: Evidence) -> Int {
  opaque
  advance(evidence.about(id))
}
