// The harm that a fallback minimum may not do, worded without the rule that defines it.
part proofs/minimum_safeguards

import ./bill { Bill }
import ./charge_rules { Item, credit_item, items_due, items_of, surcharge_items }
import ./lines { Line, cents_of, steps_per_cent }
import ./meter_rules { Place, are_rows_of, is_row_of, places }
import ./meters { Flow }
import ./quantities { Concentration, Rate }
import ./repeats { distinct }
import ./site { Site }
import ./strength { Pairing, Sample, Strength, are_assessments_of, pairings, results_for }
import ./tariff { Limit, Tariff, Units }
import ./towers { TowerBalance, is_metered, water_of }
import ./water { WaterBalance }

// Set against the same tariff with no minimum, a bill's total is no higher, and each tower's credit
// is the same unless it's a fallback that says what it was raised from.
pub proof fn a_minimum_only_raises_fallbacks(site: Site, tariff: Tariff) {
  spec plain = Tariff { ..tariff, fallback_credit_minimum: 0 }

  claim if bill.calculate(site, plain) returns before
      and bill.calculate(site, tariff) returns after {
    after.total <= before.total
      and are_no_worse_off(before.water_balance.towers, after.water_balance.towers)
  }

  if bill.calculate(site, plain) returns before and bill.calculate(site, tariff) returns after {
    towers_are_no_worse_off(before.water_balance, after.water_balance, site, plain, tariff)
    bill_is_no_higher(before, after, site, plain, tariff)
  }
}

spec fn are_no_worse_off(before: [TowerBalance], after: [TowerBalance]) -> Bool {
  before.size == after.size
    and every at in 0..before.size { is_no_worse_off(before[at], after[at]) }
}

spec fn is_no_worse_off(before: TowerBalance, after: TowerBalance) -> Bool {
  after.tower == before.tower
    and after.problems.is_empty() == before.problems.is_empty()
    and after.discharge <= before.discharge
    and if after.credit_raised_from is some(credit) {
      not after.problems.is_empty() and credit == before.credit and after.credit > credit
    } else {
      after.credit == before.credit
    }
}

// With no minimum, a fallback is the tariff's share, and no credit is said to be raised.
pub proof fn no_credit_is_raised_unasked(site: Site, tariff: Tariff) {
  require tariff.fallback_credit_minimum == 0

  claim if bill.calculate(site, tariff) returns itemized {
    every tower in itemized.water_balance.towers {
      share = tower.intake.units * tariff.fallback_credit_percent.units / 10_000
      tower.credit_raised_from is none
        and (tower.problems.is_empty() or tower.credit.units == share)
    }
  }
}
