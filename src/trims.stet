// Trims meters that show a little more than the meter around them, so that they fit within it.
part proofs/trims

import ./evidence { Evidence }
import ./logbook { Logbook }
import ./meter_rules { is_read }
import ./meters { Meter, all_meters, total_read }
import ./quantities { Percent, Quantity, Volume }
import ./site { Site, has_id, have_distinct_ids }
import ./tariff { Tariff }
import ./trim_rules {
  Outcome, Ratio, follows_trim_rule, is_trimmed_by, outcomes, outcomes_among, outcomes_within,
  ratio_inside, scaled, trimmed, untrimmed, whole,
}

// The new volume of each meter that a trim changes.
pub type Trims { volumes: Map<Text, Volume>, pub readonly evidence: ProofOnly<Evidence> }
  claim every id: Text {
    @volumes.has(id) == (trimmed(id, @evidence) != untrimmed(id, @evidence))
  }
  claim are_due(@volumes, @evidence)
  claim follows_trim_rule(@evidence)

pub fn Trims.new(site: Site, tariff: Tariff, logbook: Logbook) -> Trims {
  proved require site.is_valid() and logbook.evidence == site.evidence(tariff)
  claim if succeeds { result.evidence == logbook.evidence }

  proof distinct_ids_follow_the_rule(logbook.evidence)
  proof only_meters_are_trimmed(logbook.evidence)
  proof no_tolerance_trims_nothing(logbook.evidence)
  tolerance = tariff.meter_tolerance_percent
  var volumes = Map<Text, Volume>()

  // With no tolerance nothing is trimmed, so the readings needn't be gone through for it.
  if tolerance > 0 {
    trim_among(site.supply_meters, none, tolerance, logbook, edit volumes)
    trim_among(site.drain_meters, none, tolerance, logbook, edit volumes)
  }

  Trims { volumes, evidence: logbook.evidence }
}

// Returns none if the meter is unread, or keeps its volume.
pub fn Trims.volume_of(self, meter: Str) -> Volume? { @volumes.get(meter) }

// Meters that show `total` thousandths of a unit between them have to fit in `room`.
data Squeeze { room: Volume, total: i128 } where room.units < total

fn Squeeze.apply(self, volume: Volume) -> Volume {
  claim result.units == scaled(volume.units, ratio_of(self)) and result <= volume

  Quantity.units(Int(i128(volume.units) * @room.units / @total))
}

fn trim_among(
  siblings: [Meter],
  squeeze: Squeeze?,
  tolerance: Percent,
  logbook: Logbook,
  edit volumes: Map<Text, Volume>,
) {
  spec evidence = logbook.evidence

  proved require tolerance == evidence.tolerance and are_due(volumes, evidence)
  proved require every meter in siblings { is_trimmed_by(meter, ratio_of(squeeze), evidence) }
  claim if succeeds { are_due(volumes, evidence) }
  claim if succeeds {
    are_added(all_meters(siblings), old volumes, volumes, evidence)
  }

  for at, meter in siblings {
    invariant are_added(all_meters(siblings[..at]), old volumes, volumes, evidence)

    trim_within(meter, squeeze, tolerance, logbook, edit volumes)
  }
}

fn trim_within(
  meter: Meter,
  squeeze: Squeeze?,
  tolerance: Percent,
  logbook: Logbook,
  edit volumes: Map<Text, Volume>,
) {
  spec evidence = logbook.evidence

  proved require tolerance == evidence.tolerance and are_due(volumes, evidence)
  proved require is_trimmed_by(meter, ratio_of(squeeze), evidence)
  claim if succeeds { are_due(volumes, evidence) }
  claim if succeeds {
    are_added(meter.with_all_submeters(), old volumes, volumes, evidence)
  }

  prove meter.with_all_submeters() == [meter] + all_meters(meter.submeters)
  :measured(measurement) = logbook.usage_of(meter.id)
    else return trim_among(meter.submeters, squeeze, tolerance, logbook, edit volumes)
  own = measurement.volume
  room = if squeeze is some(outer) { outer.apply(own) } else { own }
  prove own.units == untrimmed(meter.id, evidence) and room.units == trimmed(meter.id, evidence)
  if room != own { volumes[meter.id] = room }

  total = total_read(meter.submeters, logbook)
  inside: Squeeze? = if total > room.units and is_tolerated(total, own, tolerance) {
    Squeeze { room, total }
  } else {
    none
  }

  trim_among(meter.submeters, inside, tolerance, logbook, edit volumes)
}

fn is_tolerated(total: i128, own: Volume, tolerance: Percent) -> Bool {
  (total - own.units) * 10_000 <= i128(own.units) * tolerance.units
}
