// The harm that no bill may do. These are worded from the readings alone, and not from the rules in
// meter_rules.stet, so a mistake that those rules share with the code would still fail here.
part proofs/safeguards

import ./bill
import ./meter_rules {
  Place, are_rows_of, implied, is_read, is_row_of, metered, places, places_among, places_within,
  shown, submetered, trusted_part,
}
import ./meters { Flow, Meter, all_meters, is_faultless }
import ./readings { Evidence }
import ./site { Site }
import ./tariff { Tariff }

// Every meter has one row, and it counts no water that any reading says went further.
pub proof fn no_meter_counts_water_that_went_elsewhere(site: Site, tariff: Tariff) {
  claim if bill.calculate(site, tariff) returns itemized {
    are_within_readings(
      itemized.water_balance.supply,
      all_meters(site.supply_meters),
      site.evidence(),
    )
      and are_within_readings(
        itemized.water_balance.drains,
        all_meters(site.drain_meters),
        site.evidence(),
      )
  }

  if bill.calculate(site, tariff) returns itemized {
    rows_are_within_readings(itemized.water_balance.supply, site.supply_meters, site.evidence())
    rows_are_within_readings(itemized.water_balance.drains, site.drain_meters, site.evidence())
  }
}

spec fn are_within_readings(rows: [Flow], meters: [Meter], evidence: Evidence) -> Bool {
  rows.size == meters.size
    and every at in 0..rows.size { is_within_readings(rows[at], meters[at], evidence) }
}

spec fn is_within_readings(row: Flow, meter: Meter, evidence: Evidence) -> Bool {
  opaque
  passed = if is_read(meter, evidence) { metered(meter, evidence) } else { 0 }
  row.meter == meter.id
    and row.tower == meter.tower
    and row.counted.units <= passed
    and every inner in all_meters(meter.submeters) {
      if is_read(inner, evidence) {
        row.counted.units <= max(passed - metered(inner, evidence), 0)
      }
    }
}
