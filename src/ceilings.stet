// Works out how much water the drain meters leave room for each tower to have discharged.
part proofs/ceilings

import ./ceiling_rules {
  carries, ceiling, ceiling_within, counted_for_others, has_ceiling, is_passed_on, is_reliable,
  reaches,
}
import ./evidence { Evidence }
import ./logbook { Logbook }
import ./meter_rules { places, places_among, places_within, share_at, trusted_part, water_at }
import ./meters { Gauge, Meter }
import ./quantities { Volume, remainder }
import ./trims { Trims }

// How far a tower's ceiling is above its drainage, in thousandths of a unit. Several outfalls can
// leave more room than a Volume holds.
pub type Headroom = i128 where it >= 0

// A tower that has no ceiling is left out.
pub fn headroom_by_tower(outfalls: [Meter], logbook: Logbook, trims: Trims) -> Map<Text, Headroom> {
  spec evidence = logbook.evidence

  proved require trims.evidence == evidence

  claim if succeeds {
    every tower: Text { result.has(tower) == has_ceiling(tower, outfalls, evidence) }
  }

  claim if succeeds {
    every tower, room in result {
      water_at(tower, places(outfalls, evidence)) + room == ceiling(tower, outfalls, evidence)
    }
  }

  gauges = outfalls.map(meter => meters.gauge(meter, logbook, trims))
  var headroom = Map<Text, Headroom>()
  _ = add_headroom_among(gauges, 0, edit headroom)

  prove every tower: Text {
    if not is_passed_on(tower, outfalls, evidence) {
      headroom.has(tower) == has_ceiling(tower, outfalls, evidence)
        and water_at(tower, places(outfalls, evidence)) + (headroom.get(tower) else 0)
          == ceiling(tower, outfalls, evidence)
    }
  } by {
    siblings_add_up(tower, gauges, outfalls, evidence, 0, 0)
  }

  unbounded = Set.of(towers_passed_on(gauges))
  headroom.retain((tower, _) => not unbounded.has(tower))
  headroom
}

// Adds the room that these meters leave each tower, and returns all the water that they and the
// meters inside them count.
fn add_headroom_among(
  siblings: [Gauge],
  overrun: Volume,
  edit headroom: Map<Text, Headroom>,
) -> i128 {
  claim result == counted_among(siblings, overrun.units)
  claim every tower: Text {
    (headroom.get(tower) else 0)
      == ((old headroom).get(tower) else 0) + headroom_among(tower, siblings, overrun.units)
  }

  claim every tower: Text {
    headroom.has(tower)
      == ((old headroom).has(tower) or any each in siblings { is_bounded_within(tower, each) })
  }

  var counted: i128 = 0
  for at, each in siblings {
    invariant counted == counted_among(siblings[..at], overrun.units)
    invariant every tower: Text {
      (headroom.get(tower) else 0)
        == ((old headroom).get(tower) else 0) + headroom_among(tower, siblings[..at], overrun.units)
    }

    counted += add_headroom_within(each, each.trusted_part(overrun), edit headroom)
  }

  counted
}

fn add_headroom_within(drain: Gauge, trusted: Volume, edit headroom: Map<Text, Headroom>) -> i128 {
  claim result == counted_within(drain, trusted.units)
  claim every tower: Text {
    (headroom.get(tower) else 0)
      == ((old headroom).get(tower) else 0) + headroom_within(tower, drain, trusted.units)
  }

  claim every tower: Text {
    headroom.has(tower) == ((old headroom).has(tower) or is_bounded_within(tower, drain))
  }

  // For the towers that this meter bounds, its room replaces any that's found further in.
  bounded = if drain.is_reliable() { towers_reaching(drain) } else { [] }
  found_elsewhere = bounded.map(tower => headroom.get(tower) else 0)

  inside = add_headroom_among(drain.submeters, remainder(drain.submetered, trusted), edit headroom)
  share = drain.share(trusted).units
  spec found_inside = headroom
  for at, tower in bounded {
    invariant every other: Text {
      if bounded[..at].has(other) {
        headroom.get(other) is some(room)
          and room
            == ((old headroom).get(other) else 0) + headroom_within(other, drain, trusted.units)
      } else {
        headroom.get(other) == found_inside.get(other)
      }
    }

    own = if drain.tower == tower { share } else { 0 }
    headroom[tower] = found_elsewhere[at] + drain.volume.units - inside - own
  }

  inside + share
}

// Lists the tower of each meter that drains to this one with no reliable meter before it.
fn towers_reaching(drain: Gauge) -> List<Text> {
  claim every tower: Text {
    result.has(tower) == reaches(tower, drain.meter, drain.evidence)
  }

  var towers = towers_passed_on(drain.submeters)
  if drain.tower is some(tower) { towers.push(tower) }
  towers
}

// The towers that these meters leave for one further downstream to bound.
fn towers_passed_on(siblings: [Gauge]) -> List<Text> {
  claim every tower: Text {
    result.has(tower) == any each in siblings {
      not is_reliable(each.meter, each.evidence) and reaches(tower, each.meter, each.evidence)
    }
  }

  siblings.flat_map(each => if each.is_reliable() { [] } else { towers_reaching(each) })
}
