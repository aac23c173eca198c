// Trims meters that show a little more than the meter around them, so that they fit within it.
import ./meters { Meter, total_read }
import ./quantities { Percent, Quantity, Volume }
import ./readings { Evidence, Logbook }
import ./site { Site }
import ./tariff { Tariff }
import ./trim_rules { trimmed, untrimmed }

// The new volume of each meter that a trim changes.
pub type Trims { volumes: Map<Text, Volume>, pub readonly evidence: ProofOnly<Evidence> }
  claim every id: Text {
    @volumes.has(id) == (trimmed(id, @evidence) != untrimmed(id, @evidence))
  }
  claim every id, volume in @volumes { volume.units == trimmed(id, @evidence) }

pub fn Trims.new(site: Site, tariff: Tariff, logbook: Logbook) -> Trims {
  proved require site.is_valid() and logbook.evidence == site.evidence(tariff)
  claim if succeeds { result.evidence == logbook.evidence }

  tolerance = tariff.meter_tolerance_percent
  var volumes = Map<Text, Volume>()

  // With no tolerance nothing is trimmed, so the readings needn't be gone through for it.
  if tolerance > 0 {
    trim_among(site.supply_meters, none, tolerance, logbook, edit volumes)
    trim_among(site.drain_meters, none, tolerance, logbook, edit volumes)
  }

  Trims { volumes, evidence: logbook.evidence }
}

// Returns none if the meter is unread, or keeps its volume.
pub fn Trims.volume_of(self, meter: Str) -> Volume? { @volumes.get(meter) }

// Meters that show `total` thousandths of a unit between them have to fit in `room`.
data Squeeze { room: Volume, total: i128 } where room.units < total

fn Squeeze.apply(self, volume: Volume) -> Volume {
  Quantity.units(Int(i128(volume.units) * @room.units / @total))
}

fn trim_among(
  siblings: [Meter],
  squeeze: Squeeze?,
  tolerance: Percent,
  logbook: Logbook,
  edit volumes: Map<Text, Volume>,
) {
  for meter in siblings {
    trim_within(meter, squeeze, tolerance, logbook, edit volumes)
  }
}

fn trim_within(
  meter: Meter,
  squeeze: Squeeze?,
  tolerance: Percent,
  logbook: Logbook,
  edit volumes: Map<Text, Volume>,
) {
  :measured(measurement) = logbook.usage_of(meter.id)
    else return trim_among(meter.submeters, squeeze, tolerance, logbook, edit volumes)
  metered = measurement.volume
  room = if squeeze is some(outer) { outer.apply(metered) } else { metered }
  if room != metered { volumes[meter.id] = room }

  total = total_read(meter.submeters, logbook)
  inside: Squeeze? = if total > room.units and is_tolerated(total, metered, tolerance) {
    Squeeze { room, total }
  } else {
    none
  }

  trim_among(meter.submeters, inside, tolerance, logbook, edit volumes)
}

fn is_tolerated(total: i128, metered: Volume, tolerance: Percent) -> Bool {
  (total - metered.units) * 10_000 <= i128(metered.units) * tolerance.units
}
