// The harm that a tower's discharge may not do. The claim on outfalls takes from the rules what an
// outfall shows (`is_read` and `trimmed`), whether its submeters show more (`is_contradictory`) and
// which towers drain through it (`carries`). It's independent of how a ceiling is worked out. The
// claim on warnings is worded without any of the rules.
part proofs/discharge_safeguards

import ./bill
import ./ceiling_rules { carries }
import ./evidence { Evidence }
import ./meter_rules { is_contradictory, is_read }
import ./meter_safeguards { passed }
import ./meters { Meter }
import ./site { Site }
import ./tariff { Tariff }
import ./towers { TowerBalance }

// If the outfalls that a tower drains through can be believed, it isn't surcharged on more than
// they show, whatever is wrong with the meters inside them.
pub proof fn no_tower_is_surcharged_on_water_that_never_left(site: Site, tariff: Tariff) {
  claim if bill.calculate(site, tariff) returns itemized {
    every tower in itemized.water_balance.towers { fits_its_outfalls(tower, site, tariff) }
  }

  if bill.calculate(site, tariff) returns itemized {
    prove every tower in itemized.water_balance.towers {
      fits_its_outfalls(tower, site, tariff)
    } by {
      ceiling_fits_the_outfalls(tower.tower, site.drain_meters, site.evidence(tariff))
    }
  }
}

spec fn fits_its_outfalls(balance: TowerBalance, site: Site, tariff: Tariff) -> Bool {
  used = outfalls_of(balance.tower, site.drain_meters)
  if are_believable(used, site.evidence(tariff)) {
    balance.discharge.units <= used.sum(outfall => passed(outfall, site.evidence(tariff)))
  }
}

spec fn outfalls_of(tower: Text, outfalls: [Meter]) -> [Meter] {
  outfalls.filter(outfall => carries(outfall, tower))
}

spec fn are_believable(outfalls: [Meter], evidence: Evidence) -> Bool {
  outfalls.size > 0 and every outfall in outfalls {
    is_read(outfall, evidence) and not is_contradictory(outfall, evidence)
  }
}

// A tower that took in water can't go without a discharge, and so without any surcharge, unnoticed.
pub proof fn no_discharge_vanishes_unwarned(site: Site, tariff: Tariff) {
  claim if bill.calculate(site, tariff) returns itemized {
    every tower in itemized.water_balance.towers {
      if tower.intake > 0 and tower.discharge == 0 { has_a_warning(tower) }
    }
  }
}

spec fn has_a_warning(tower: TowerBalance) -> Bool {
  tower.drained_nothing or tower.metered_on_neither_side or tower.discharge_taken_as_zero
}
