// The harm that no bill may do. These are worded from the readings alone, and not from the rules in
// meter_rules.stet, so a mistake that those rules share with the code would still fail here.
part proofs/safeguards

import ./bill
import ./ceiling_rules { carries, ceiling, ceiling_within, has_ceiling }
import ./evidence { Evidence }
import ./meter_rules {
  Place, are_rows_of, implied, is_contradictory, is_read, is_row_of, places, places_among,
  places_within, shown, submetered, trusted_part,
}
import ./meters { Flow, Meter, all_meters, is_faultless }
import ./site { Site }
import ./tariff { Tariff }
import ./towers { TowerBalance, is_metered, water_of }
import ./trim_rules { trimmed }

// Every meter has one row, and it counts no water that any reading says went further.
pub proof fn no_meter_counts_water_that_went_elsewhere(site: Site, tariff: Tariff) {
  claim if bill.calculate(site, tariff) returns itemized {
    are_within_readings(
      itemized.water_balance.supply,
      all_meters(site.supply_meters),
      site.evidence(tariff),
    )
      and are_within_readings(
        itemized.water_balance.drains,
        all_meters(site.drain_meters),
        site.evidence(tariff),
      )
  }

  if bill.calculate(site, tariff) returns itemized {
    rows_are_within_readings(
      itemized.water_balance.supply,
      site.supply_meters,
      site.evidence(tariff),
    )

    // The drains are traced in the same way.
    rows_are_within_readings(
      itemized.water_balance.drains,
      site.drain_meters,
      site.evidence(tariff),
    )
  }
}

spec fn are_within_readings(rows: [Flow], meters: [Meter], evidence: Evidence) -> Bool {
  rows.size == meters.size
    and every at in 0..rows.size { is_within_readings(rows[at], meters[at], evidence) }
}

spec fn is_within_readings(row: Flow, meter: Meter, evidence: Evidence) -> Bool {
  opaque
  row.meter == meter.id
    and row.tower == meter.tower
    and row.counted.units <= passed(meter, evidence)
    and every inner in all_meters(meter.submeters) {
      row.counted.units <= max(passed(meter, evidence) - passed(inner, evidence), 0)
    }
}

// A tower only counts as measured if all the readings behind its credit are there and agree,
// and then the credit is just what they show.
pub proof fn no_measured_credit_rests_on_a_bad_reading(site: Site, tariff: Tariff) {
  claim if bill.calculate(site, tariff) returns itemized {
    every tower in itemized.water_balance.towers {
      if tower.problems.is_empty() { has_earned_its_credit(tower, site, tariff) }
    }
  }

  if bill.calculate(site, tariff) returns itemized {
    water = itemized.water_balance
    prove every tower in water.towers {
      if tower.problems.is_empty() { has_earned_its_credit(tower, site, tariff) }
    } by {
      trusted_rows_are_sound(tower.tower, water.supply, site.supply_meters, site.evidence(tariff))
      trusted_rows_are_sound(tower.tower, water.drains, site.drain_meters, site.evidence(tariff))
    }
  }
}

spec fn has_earned_its_credit(balance: TowerBalance, site: Site, tariff: Tariff) -> Bool {
  (tower, evidence) = (balance.tower, site.evidence(tariff))
  (supply, drains) = (all_meters(site.supply_meters), all_meters(site.drain_meters))
  is_soundly_metered(tower, supply, evidence)
    and is_soundly_metered(tower, drains, evidence)
    and balance.credit.units
      == share_of(tower, supply, evidence) - share_of(tower, drains, evidence)
}

// The tower has a meter here. Each that it has adds up, and none of their submeters is
// contradicted.
spec fn is_soundly_metered(tower: Text, meters: [Meter], evidence: Evidence) -> Bool {
  (any meter in meters { meter.tower == tower }) and every meter in meters {
    if meter.tower == tower {
      adds_up(meter, evidence)
        and every submeter in meter.submeters { covers_its_submeters(submeter, evidence) }
    }
  }
}

// The meter and its submeters are all read, and they show no more than it does.
pub spec fn adds_up(meter: Meter, evidence: Evidence) -> Bool {
  is_read(meter, evidence)
    and (every submeter in meter.submeters { is_read(submeter, evidence) })
    and own_share(meter, evidence) >= 0
}

// Of the meters that are read, its submeters don't total more than it, and none further in exceeds
// it.
spec fn covers_its_submeters(meter: Meter, evidence: Evidence) -> Bool {
  opaque
  own_share(meter, evidence) >= 0 and every inner in all_meters(meter.submeters) {
    passed(inner, evidence) <= passed(meter, evidence)
  }
}

spec fn share_of(tower: Text, meters: [Meter], evidence: Evidence) -> Int {
  meters.sum(meter => if meter.tower == tower { own_share(meter, evidence) } else { 0 })
}

spec fn own_share(meter: Meter, evidence: Evidence) -> Int {
  passed(meter, evidence) - meter.submeters.sum(submeter => passed(submeter, evidence))
}

// The water that a meter's own readings show, after any trim.
spec fn passed(meter: Meter, evidence: Evidence) -> Int {
  if is_read(meter, evidence) { trimmed(meter.id, evidence) } else { 0 }
}

// If all the supply meters add up, none of them is in doubt, and the same goes for the drain
// meters.
pub proof fn sound_readings_are_never_doubted(site: Site, tariff: Tariff) {
  claim if bill.calculate(site, tariff) returns itemized {
    (if all_add_up(site.supply_meters, site.evidence(tariff)) {
      is_faultless(itemized.water_balance.supply)
    })
      and (if all_add_up(site.drain_meters, site.evidence(tariff)) {
        is_faultless(itemized.water_balance.drains)
      })
  }

  if bill.calculate(site, tariff) returns itemized {
    sound_rows_are_faultless(
      itemized.water_balance.supply,
      site.supply_meters,
      site.evidence(tariff),
    )

    // The drains are traced in the same way.
    sound_rows_are_faultless(
      itemized.water_balance.drains,
      site.drain_meters,
      site.evidence(tariff),
    )
  }
}

pub spec fn all_add_up(outermost: [Meter], evidence: Evidence) -> Bool {
  every meter in all_meters(outermost) { adds_up(meter, evidence) }
}

// If the outfalls that a tower drains through can be believed, it isn't surcharged on more than
// they show, whatever is wrong with the meters inside them.
pub proof fn no_tower_is_surcharged_on_water_that_never_left(site: Site, tariff: Tariff) {
  claim if bill.calculate(site, tariff) returns itemized {
    every tower in itemized.water_balance.towers { fits_its_outfalls(tower, site, tariff) }
  }

  if bill.calculate(site, tariff) returns itemized {
    prove every tower in itemized.water_balance.towers {
      fits_its_outfalls(tower, site, tariff)
    } by {
      ceiling_fits_the_outfalls(tower.tower, site.drain_meters, site.evidence(tariff))
    }
  }
}

spec fn fits_its_outfalls(balance: TowerBalance, site: Site, tariff: Tariff) -> Bool {
  used = outfalls_of(balance.tower, site.drain_meters)
  if are_believable(used, site.evidence(tariff)) {
    balance.discharge.units <= used.sum(outfall => passed(outfall, site.evidence(tariff)))
  }
}

spec fn outfalls_of(tower: Text, outfalls: [Meter]) -> [Meter] {
  outfalls.filter(outfall => carries(outfall, tower))
}

spec fn are_believable(outfalls: [Meter], evidence: Evidence) -> Bool {
  outfalls.size > 0 and every outfall in outfalls {
    is_read(outfall, evidence) and not is_contradictory(outfall, evidence)
  }
}

// A tower that took in water can't go without a discharge, and so without any surcharge, unnoticed.
pub proof fn no_discharge_vanishes_unwarned(site: Site, tariff: Tariff) {
  claim if bill.calculate(site, tariff) returns itemized {
    every tower in itemized.water_balance.towers {
      if tower.intake > 0 and tower.discharge == 0 { has_a_warning(tower) }
    }
  }
}

spec fn has_a_warning(tower: TowerBalance) -> Bool {
  tower.drained_nothing or tower.metered_on_neither_side or tower.discharge_taken_as_zero
}
