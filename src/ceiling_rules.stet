// The ceiling on a tower's discharge, in terms of the site's own drain meters and readings. None of
// this runs: it's what ceilings.stet is proved against. Volumes are in thousandths of a unit.
import ./evidence { Evidence }
import ./meter_rules { Place, is_contradictory, is_read, share_at, submetered, trusted_part }
import ./meters { Meter }
import ./trim_rules { trimmed }

// The tower has a drain meter, and each one that it has is reliable or drains to one that is.
pub spec fn has_ceiling(tower: Text, outfalls: [Meter], evidence: Evidence) -> Bool {
  (any outfall in outfalls { carries(outfall, tower) })
    and not is_passed_on(tower, outfalls, evidence)
}

// This meter serves the tower, or one inside it does.
pub spec fn carries(meter: Meter, tower: Text) -> Bool {
  meter.tower == tower or any submeter in meter.submeters { carries(submeter, tower) }
}

pub spec fn is_reliable(meter: Meter, evidence: Evidence) -> Bool {
  is_read(meter, evidence) and not is_contradictory(meter, evidence)
}

// This meter is one of the tower's, or there's no reliable meter on the way here from one.
pub spec fn reaches(tower: Text, meter: Meter, evidence: Evidence) -> Bool {
  claim if result { carries(meter, tower) }

  meter.tower == tower or any submeter in meter.submeters {
    not is_reliable(submeter, evidence) and reaches(tower, submeter, evidence)
  }
}

// Some of the tower's water gets past these meters without meeting a reliable one.
pub spec fn is_passed_on(tower: Text, siblings: [Meter], evidence: Evidence) -> Bool {
  any meter in siblings {
    not is_reliable(meter, evidence) and reaches(tower, meter, evidence)
  }
}

pub spec fn ceiling(tower: Text, outfalls: [Meter], evidence: Evidence) -> Int {
  outfalls.sum(meter => ceiling_within(tower, meter, trusted_part(meter, 0, evidence), evidence))
}

// Going upstream, this stops at the first meter that's the nearest reliable one for any of the
// tower's. So that one counts once, and none inside it does.
pub spec fn ceiling_within(tower: Text, meter: Meter, trusted: Int, evidence: Evidence) -> Int {
  overrun = max(submetered(meter, evidence) - trusted, 0)
  if is_reliable(meter, evidence) and reaches(tower, meter, evidence) {
    trimmed(meter.id, evidence) - meter.submeters.sum(
      inner => counted_for_others(tower, inner, trusted_part(inner, overrun, evidence), evidence)
    )
  } else {
    meter.submeters.sum(
      inner => ceiling_within(tower, inner, trusted_part(inner, overrun, evidence), evidence)
    )
  }
}

// What's counted at this meter and those inside it, apart from the ones that serve the tower.
pub spec fn counted_for_others(tower: Text, meter: Meter, trusted: Int, evidence: Evidence) -> Int {
  claim result >= 0

  overrun = max(submetered(meter, evidence) - trusted, 0)
  here = if meter.tower == tower { 0 } else { share_at(meter, trusted, evidence) }
  here + meter.submeters.sum(
    inner => counted_for_others(tower, inner, trusted_part(inner, overrun, evidence), evidence)
  )
}
