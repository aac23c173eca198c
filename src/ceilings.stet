// Works out how much water the drain meters leave room for each tower to have discharged.
part proofs/ceilings

import ./ceiling_rules {
  carries, ceiling, ceiling_within, counted_for_others, has_ceiling, is_passed_on, is_reliable,
  reaches,
}
import ./evidence { Evidence }
import ./logbook { Logbook }
import ./meter_rules { places, places_among, places_within, share_at, trusted_part, water_at }
import ./meters { Gauge, Meter }
import ./quantities { Volume, remainder }
import ./trims { Trims }

// How far a tower's ceiling is above its drainage, in thousandths of a unit. Several outfalls can
// leave more room than a Volume holds.
pub type Headroom = i128 where it >= 0

// A tower that has no ceiling is left out.
pub fn headroom_by_tower(outfalls: [Meter], logbook: Logbook, trims: Trims) -> Map<Text, Headroom> {
  spec evidence = logbook.evidence

  proved require trims.evidence == evidence

  claim if succeeds {
    every tower: Text { result.has(tower) == has_ceiling(tower, outfalls, evidence) }
  }

  claim if succeeds {
    every tower, room in result {
      water_at(tower, places(outfalls, evidence)) + room == ceiling(tower, outfalls, evidence)
    }
  }

  gauges = outfalls.map(meter => meters.gauge(meter, logbook, trims))
  var found = survey_among(gauges, 0)

  prove every tower: Text {
    if not is_passed_on(tower, outfalls, evidence) {
      found.headroom.has(tower) == has_ceiling(tower, outfalls, evidence)
        and water_at(tower, places(outfalls, evidence)) + (found.headroom.get(tower) else 0)
          == ceiling(tower, outfalls, evidence)
    }
  } by {
    siblings_add_up(tower, gauges, outfalls, evidence, 0, 0)
  }

  // A tower has no ceiling if some of its water leaves the site without passing a reliable meter.
  unbounded = Set.of(found.unbounded)
  found.headroom.retain((tower, _) => not unbounded.has(tower))
  found.headroom
}

// What some drain meters, and all those inside them, say about the towers' ceilings.
data Survey {
  // All the water that these meters count, in thousandths of a unit.
  counted: i128 = 0,
  // The room that the reliable ones leave each tower.
  headroom: Map<Text, Headroom> = Map(),
  // The tower of each meter whose water has passed no reliable meter yet.
  unbounded: List<Text> = [],
}

// Follows the water downstream as far as this meter, taking the three steps of a ceiling that
// NOTES.md gives.
fn survey_within(drain: Gauge, trusted: Volume) -> Survey {
  claim is_survey_within(result, drain, trusted.units)

  var found = survey_among(drain.submeters, remainder(drain.submetered, trusted))
  spec inside = found
  share = drain.share(trusted).units
  if drain.tower is some(tower) { found.unbounded.push(tower) }

  // Step 1: if this meter is reliable, it's the nearest such one for all that's still unbounded.
  if drain.is_reliable() {
    for at, tower in found.unbounded {
      invariant every other: Text {
        if found.unbounded[..at].has(other) {
          found.headroom.get(other) is some(room)
            and room == headroom_within(other, drain, trusted.units)
        } else {
          found.headroom.get(other) == inside.headroom.get(other)
        }
      }

      // Step 2 leaves out the meters inside this one, so its room replaces any that they gave.
      // Step 3 takes off what they count for others. Headroom is what's above the tower's own
      // drainage, so that comes off too, both inside this meter and at it.
      own = if drain.tower == tower { share } else { 0 }
      found.headroom[tower] = drain.volume.units - found.counted - own
    }

    found.unbounded.clear()
  }

  found.counted += share
  found
}

// None of these meters is inside another, so step 2 adds up the room that they leave.
fn survey_among(siblings: [Gauge], overrun: Volume) -> Survey {
  claim is_survey_among(result, siblings, overrun.units)

  var found = Survey {}
  for at, each in siblings {
    invariant is_survey_among(found, siblings[..at], overrun.units)

    found.add(survey_within(each, each.trusted_part(overrun)))
  }

  found
}

fn Survey.add(edit self, take other: Survey) {
  claim @counted == old @counted + old other.counted
  claim every tower: Text {
    (@headroom.get(tower) else 0)
      == ((old @headroom).get(tower) else 0) + ((old other).headroom.get(tower) else 0)
  }

  claim every tower: Text {
    @headroom.has(tower) == ((old @headroom).has(tower) or (old other).headroom.has(tower))
  }

  claim every tower: Text {
    @unbounded.has(tower) == ((old @unbounded).has(tower) or (old other).unbounded.has(tower))
  }

  // The smaller map goes into the larger, so that a tower isn't copied at every meter downstream.
  if other.headroom.size > @headroom.size { swap(edit @headroom, edit other.headroom) }
  for tower, room in other.headroom { @headroom.get_or_insert(tower, 0) += room }
  @counted += other.counted
  @unbounded.append(other.unbounded)
}
