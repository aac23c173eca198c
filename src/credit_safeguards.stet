// The harm that a tower's credit may not do. The claim on measured credits is in the words of
// meter_safeguards.stet, so it rests on `is_read` and `trimmed`, and is independent of what a meter
// counts and when it's in doubt. Those on the minimum are worded without any of the rules.
part proofs/credit_safeguards

import ./bill
import ./evidence { Evidence }
import ./meter_safeguards { adds_up, own_share, passed }
import ./meters { Meter, all_meters }
import ./site { Site }
import ./tariff { Tariff }
import ./towers { TowerBalance }

// A tower only counts as measured if all the readings behind its credit are there and agree,
// and then the credit is just what they show.
pub proof fn no_measured_credit_rests_on_a_bad_reading(site: Site, tariff: Tariff) {
  claim if bill.calculate(site, tariff) returns itemized {
    every tower in itemized.water_balance.towers {
      if tower.problems.is_empty() { has_earned_its_credit(tower, site, tariff) }
    }
  }

  if bill.calculate(site, tariff) returns itemized {
    water = itemized.water_balance
    prove every tower in water.towers {
      if tower.problems.is_empty() { has_earned_its_credit(tower, site, tariff) }
    } by {
      trusted_rows_are_sound(tower.tower, water.supply, site.supply_meters, site.evidence(tariff))
      trusted_rows_are_sound(tower.tower, water.drains, site.drain_meters, site.evidence(tariff))
    }
  }
}

spec fn has_earned_its_credit(balance: TowerBalance, site: Site, tariff: Tariff) -> Bool {
  (tower, evidence) = (balance.tower, site.evidence(tariff))
  (supply, drains) = (all_meters(site.supply_meters), all_meters(site.drain_meters))
  is_soundly_metered(tower, supply, evidence)
    and is_soundly_metered(tower, drains, evidence)
    and balance.credit.units
      == share_of(tower, supply, evidence) - share_of(tower, drains, evidence)
}

// The tower has a meter here. Each that it has adds up, and none of their submeters is
// contradicted.
spec fn is_soundly_metered(tower: Text, meters: [Meter], evidence: Evidence) -> Bool {
  (any meter in meters { meter.tower == tower }) and every meter in meters {
    if meter.tower == tower {
      adds_up(meter, evidence)
        and every submeter in meter.submeters { covers_its_submeters(submeter, evidence) }
    }
  }
}

// Of the meters that are read, its submeters don't total more than it, and none further in exceeds
// it.
spec fn covers_its_submeters(meter: Meter, evidence: Evidence) -> Bool {
  opaque
  own_share(meter, evidence) >= 0 and every inner in all_meters(meter.submeters) {
    passed(inner, evidence) <= passed(meter, evidence)
  }
}

spec fn share_of(tower: Text, meters: [Meter], evidence: Evidence) -> Int {
  meters.sum(meter => if meter.tower == tower { own_share(meter, evidence) } else { 0 })
}

// Set against the same tariff with no minimum, a bill's total is no higher, and each tower's credit
// is the same unless it's a fallback that says what it was raised from.
pub proof fn a_minimum_only_raises_fallbacks(site: Site, tariff: Tariff) {
  spec plain = Tariff { ..tariff, fallback_credit_minimum: 0 }

  claim if bill.calculate(site, plain) returns before
      and bill.calculate(site, tariff) returns after {
    after.total <= before.total
      and are_no_worse_off(before.water_balance.towers, after.water_balance.towers)
  }

  if bill.calculate(site, plain) returns before and bill.calculate(site, tariff) returns after {
    towers_are_no_worse_off(before.water_balance, after.water_balance, site, plain, tariff)
    bill_is_no_higher(before, after, site, plain, tariff)
  }
}

spec fn are_no_worse_off(before: [TowerBalance], after: [TowerBalance]) -> Bool {
  before.size == after.size
    and every at in 0..before.size { is_no_worse_off(before[at], after[at]) }
}

spec fn is_no_worse_off(before: TowerBalance, after: TowerBalance) -> Bool {
  after.tower == before.tower
    and after.problems.is_empty() == before.problems.is_empty()
    and after.discharge <= before.discharge
    and if after.credit_raised_from is some(credit) {
      not after.problems.is_empty() and credit == before.credit and after.credit > credit
    } else {
      after.credit == before.credit
    }
}

// With no minimum, a fallback is the tariff's share, and no credit is said to be raised.
pub proof fn no_credit_is_raised_unasked(site: Site, tariff: Tariff) {
  require tariff.fallback_credit_minimum == 0

  claim if bill.calculate(site, tariff) returns itemized {
    every tower in itemized.water_balance.towers {
      share = tower.intake.units * tariff.fallback_credit_percent.units / 10_000
      tower.credit_raised_from is none
        and (tower.problems.is_empty() or tower.credit.units == share)
    }
  }
}
