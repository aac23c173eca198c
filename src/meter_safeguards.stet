// The harm that may not be done in sharing out water among nested meters. These claims take
// `is_read` and `trimmed` from the rules, so they'd miss a mistake in reading or trimming a meter.
// They're independent of the rules for what each meter counts and when it's in doubt, so a mistake
// that those share with the code would still fail here.
part proofs/meter_safeguards

import ./bill
import ./evidence { Evidence }
import ./meter_rules { is_read }
import ./meters { Flow, Meter, all_meters, is_faultless }
import ./site { Site }
import ./tariff { Tariff }
import ./trim_rules { trimmed }

// Every meter has one row, and it counts no water that any reading says went further.
pub proof fn no_meter_counts_water_that_went_elsewhere(site: Site, tariff: Tariff) {
  claim if bill.calculate(site, tariff) returns itemized {
    are_within_readings(
      itemized.water_balance.supply,
      all_meters(site.supply_meters),
      site.evidence(tariff),
    )
      and are_within_readings(
        itemized.water_balance.drains,
        all_meters(site.drain_meters),
        site.evidence(tariff),
      )
  }

  if bill.calculate(site, tariff) returns itemized {
    rows_are_within_readings(
      itemized.water_balance.supply,
      site.supply_meters,
      site.evidence(tariff),
    )

    // The drains are traced in the same way.
    rows_are_within_readings(
      itemized.water_balance.drains,
      site.drain_meters,
      site.evidence(tariff),
    )
  }
}

spec fn are_within_readings(rows: [Flow], meters: [Meter], evidence: Evidence) -> Bool {
  rows.size == meters.size
    and every at in 0..rows.size { is_within_readings(rows[at], meters[at], evidence) }
}

spec fn is_within_readings(row: Flow, meter: Meter, evidence: Evidence) -> Bool {
  opaque
  row.meter == meter.id
    and row.tower == meter.tower
    and row.counted.units <= passed(meter, evidence)
    and every inner in all_meters(meter.submeters) {
      row.counted.units <= max(passed(meter, evidence) - passed(inner, evidence), 0)
    }
}

// If all the supply meters add up, none of them is in doubt, and the same goes for the drain
// meters.
pub proof fn sound_readings_are_never_doubted(site: Site, tariff: Tariff) {
  claim if bill.calculate(site, tariff) returns itemized {
    (if all_add_up(site.supply_meters, site.evidence(tariff)) {
      is_faultless(itemized.water_balance.supply)
    })
      and (if all_add_up(site.drain_meters, site.evidence(tariff)) {
        is_faultless(itemized.water_balance.drains)
      })
  }

  if bill.calculate(site, tariff) returns itemized {
    sound_rows_are_faultless(
      itemized.water_balance.supply,
      site.supply_meters,
      site.evidence(tariff),
    )

    // The drains are traced in the same way.
    sound_rows_are_faultless(
      itemized.water_balance.drains,
      site.drain_meters,
      site.evidence(tariff),
    )
  }
}

pub spec fn all_add_up(outermost: [Meter], evidence: Evidence) -> Bool {
  every meter in all_meters(outermost) { adds_up(meter, evidence) }
}

// The meter and its submeters are all read, and they show no more than it does.
pub spec fn adds_up(meter: Meter, evidence: Evidence) -> Bool {
  is_read(meter, evidence)
    and (every submeter in meter.submeters { is_read(submeter, evidence) })
    and own_share(meter, evidence) >= 0
}

pub spec fn own_share(meter: Meter, evidence: Evidence) -> Int {
  passed(meter, evidence) - meter.submeters.sum(submeter => passed(submeter, evidence))
}

// The water that a meter's own readings show, after any trim.
pub spec fn passed(meter: Meter, evidence: Evidence) -> Int {
  if is_read(meter, evidence) { trimmed(meter.id, evidence) } else { 0 }
}
