// The harm that trims may not do. These claims take `is_read` and `untrimmed` from the rules, and
// so trust reading_rules.stet. They're independent of how a trim is worked out.
part proofs/trim_safeguards

import ./bill
import ./evidence { Evidence }
import ./meter_rules { is_read }
import ./meter_safeguards
import ./meters { Meter, all_meters, is_faultless }
import ./site { Site }
import ./tariff { Tariff }
import ./trim_rules { untrimmed }

pub proof fn no_trim_raises_a_volume(site: Site, tariff: Tariff) {
  claim if bill.calculate(site, tariff) returns itemized {
    every row in itemized.water_balance.supply + itemized.water_balance.drains {
      if row.trimmed_to is some(volume) { row.metered is some(before) and volume < before }
    }
  }

  if bill.calculate(site, tariff) returns itemized {
    rows_are_lowered(itemized.water_balance.supply, site.supply_meters, site.evidence(tariff))
    rows_are_lowered(itemized.water_balance.drains, site.drain_meters, site.evidence(tariff))
  }
}

// If all the supply meters are read, and each agrees with its submeters to within the tolerance,
// none of them is in doubt. The same goes for the drain meters.
pub proof fn tolerated_readings_are_never_doubted(site: Site, tariff: Tariff) {
  spec evidence = site.evidence(tariff)

  claim if bill.calculate(site, tariff) returns itemized {
    (if are_close(all_meters(site.supply_meters), evidence) {
      is_faultless(itemized.water_balance.supply)
    })
      and (if are_close(all_meters(site.drain_meters), evidence) {
        is_faultless(itemized.water_balance.drains)
      })
  }

  if bill.calculate(site, tariff) returns itemized {
    close_rows_add_up(itemized.water_balance.supply, site.supply_meters, evidence)

    // The drains are trimmed in the same way.
    close_rows_add_up(itemized.water_balance.drains, site.drain_meters, evidence)
    meter_safeguards.sound_readings_are_never_doubted(site, tariff)
  }
}

spec fn are_close(meters: [Meter], evidence: Evidence) -> Bool {
  every meter in meters {
    is_read(meter, evidence)
      and meter.submeters.sum(inner => untrimmed(inner.id, evidence)) * 10_000
        <= untrimmed(meter.id, evidence) * (10_000 + evidence.tolerance.units)
  }
}
