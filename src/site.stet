// What the engineers supply about a site, and the mistakes in it that no bill can be made from.
part proofs/site

import json { Json }
import ./evidence { Evidence }
import ./meter_rules
import ./meters { Meter, all_meters }
import ./period { Period }
import ./readings { Defect, Reading, Reset }
import ./strength { Sample }
import ./tariff { Tariff }

pub data Site is Json {
  name: Text,
  period: Period,
  towers: List<Text> = [],
  // The outermost of these are the utility's meters, which the bill is based on.
  supply_meters: List<Meter>,
  // Here a parent is downstream of its submeters, as on a drain that several towers share.
  drain_meters: List<Meter> = [],
  readings: List<Reading> = [],
  samples: List<Sample> = [],
  resets: List<Reset> = [],
}

internal spec fn Site.evidence(self, tariff: Tariff) -> Evidence {
  Evidence {
    supply_meters: @supply_meters,
    drain_meters: @drain_meters,
    readings: @readings,
    resets: @resets,
    period: @period,
    grace_days: tariff.reading_grace_days,
    tolerance: tariff.meter_tolerance_percent,
  }
}

pub type SiteError =
  | no_supply_meter
  | duplicate_tower(Text)
  | duplicate_meter(Text)
  | unknown_tower(Text)
  | unknown_meter(Text)
  | unknown_reset_meter(Text)
  | utility_meter_unread(Text, Defect)

SiteError is Shown {
  fn text(self) -> Text {
    match self {
      :no_supply_meter => "the site has no supply meter"
      :duplicate_tower(id) => "tower {id} is listed twice"
      :duplicate_meter(id) => "meter {id} is listed twice"
      :unknown_tower(id) => "tower {id} isn't among the site's towers"
      :unknown_meter(id) => "there's a reading for meter {id}, which isn't among the site's meters"
      :unknown_reset_meter(id) =>
        "there's a reset for meter {id}, which isn't among the site's meters"
      :utility_meter_unread(id, defect) => "the utility's meter {id} {defect}"
    }
  }
}

// Fails unless every id names exactly one thing. A repeated id would count the same water twice,
// and a misspelled one would silently cost a tower its credit.
internal fn Site.check(self) {
  claim succeeds == @is_valid()

  if @supply_meters.is_empty() { fail SiteError.no_supply_meter }
  if first_repeated(@towers) is some(id) { fail SiteError.duplicate_tower(id) }

  tower_ids = Set.of(@towers)
  var meter_ids = Set<Text>()
  check_meters(@supply_meters, tower_ids, edit meter_ids)
  proof checks_in_parts(
    all_meters(@supply_meters),
    all_meters(@drain_meters),
    tower_ids,
    Set<Text>(),
    meter_ids,
  )
  check_meters(@drain_meters, tower_ids, edit meter_ids)
  for reading in @readings {
    if not meter_ids.has(reading.meter) { fail SiteError.unknown_meter(reading.meter) }
  }

  for reset in @resets {
    if not meter_ids.has(reset.meter) { fail SiteError.unknown_reset_meter(reset.meter) }
  }

  for sample in @samples {
    if not tower_ids.has(sample.tower) { fail SiteError.unknown_tower(sample.tower) }
  }
}

fn check_meters(meters: [Meter], tower_ids: Set<Text>, edit meter_ids: Set<Text>) {
  spec listed = all_meters(meters)
  claim succeeds == are_new(listed, tower_ids, old meter_ids)
  claim if succeeds { are_added(listed, old meter_ids, meter_ids) }

  for at, meter in meters {
    invariant are_new(all_meters(meters[..at]), tower_ids, old meter_ids)
    invariant are_added(all_meters(meters[..at]), old meter_ids, meter_ids)

    prove all_meters(meters[..at + 1])
      == all_meters(meters[..at]) + [meter] + all_meters(meter.submeters)
    prove listed == all_meters(meters[..at + 1]) + all_meters(meters[at + 1..])
    proof checks_in_parts(
      all_meters(meters[..at + 1]),
      all_meters(meters[at + 1..]),
      tower_ids,
      old meter_ids,
      meter_ids,
    )
    if meter_ids.has(meter.id) { fail SiteError.duplicate_meter(meter.id) }
    meter_ids.add(meter.id)
    if meter.tower is some(id) and not tower_ids.has(id) { fail SiteError.unknown_tower(id) }
    proof checks_in_parts(
      all_meters(meters[..at]) + [meter],
      all_meters(meter.submeters),
      tower_ids,
      old meter_ids,
      meter_ids,
    )
    check_meters(meter.submeters, tower_ids, edit meter_ids)
  }
}

// Its ids are in order, and the utility's own meters are read.
pub spec fn Site.is_billable(self, tariff: Tariff) -> Bool {
  @is_valid() and every meter in @supply_meters { meter_rules.is_read(meter, @evidence(tariff)) }
}

pub spec fn Site.is_valid(self) -> Bool {
  meters = all_meters(@supply_meters) + all_meters(@drain_meters)
  @supply_meters.size > 0
    and are_distinct(@towers)
    and have_distinct_ids(meters)
    and (every meter in meters {
      if meter.tower is some(id) { @towers.has(id) }
    })
    and (every reading in @readings { has_id(meters, reading.meter) })
    and (every reset in @resets { has_id(meters, reset.meter) })
    and (every sample in @samples { @towers.has(sample.tower) })
}

pub spec fn has_id(meters: [Meter], id: Text) -> Bool {
  any meter in meters { meter.id == id }
}

pub spec fn have_distinct_ids(meters: [Meter]) -> Bool {
  every later in 0..meters.size {
    every earlier in 0..later { meters[earlier].id != meters[later].id }
  }
}

pub spec fn are_distinct(ids: [Text]) -> Bool {
  every later in 0..ids.size { not ids[..later].has(ids[later]) }
}

fn first_repeated(ids: [Text]) -> Text? {
  claim (result is none) == are_distinct(ids)

  var seen = Set<Text>()
  for at, id in ids {
    prove seen.has(id) == ids[..at].has(ids[at])
    if seen.has(id) { return id }
    seen.add(id)
  }

  none
}
