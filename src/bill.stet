// `calculate` turns a site and a tariff into an itemized bill.
import json { Json }
import ./charge_rules
import ./charges
import ./lines { Line, cents_of, credited_by, quantity_of }
import ./period { Period }
import ./quantities { Money, TooLarge }
import ./repeats { distinct, without_repeats }
import ./site { Site }
import ./strength { Strength }
import ./tariff { Tariff, Units }
import ./trim_rules { follows_trim_rule, trimmed, untrimmed }
import ./water { WaterBalance }

pub type Bill {
  pub readonly site: Text,
  pub readonly tariff: Text,
  pub readonly period: Period,
  pub readonly units: Units,
  pub readonly lines: List<Line>,
  pub readonly total: Money,
  pub readonly water_balance: WaterBalance,
  pub readonly strengths: List<Strength>,
  // Substances that were sampled in the period, and that the tariff has no limit for.
  pub readonly unlimited_substances: List<Text>,
  // How many different samples weren't used because of their dates.
  pub readonly samples_outside_period: Size = 0,
}
  // The bill adds up, and the utility never ends up paying the site.
  claim @total.units == cents_of(@lines)
  claim @total >= 0

// The warnings, here and in the water balance, have defaults so that a bill which was saved without
// them can still be read.
pub Bill is Json

// Fails with a SiteError if the site can't be billed, or with TooLarge.
pub fn calculate(site: Site, tariff: Tariff) -> Bill {
  claim if succeeds { site.is_billable(tariff) }
  claim if site.is_billable(tariff) { succeeds or fails TooLarge }

  // The bill names its own site, tariff and period, and the unit that its figures are in.
  claim if succeeds {
    result.site == site.name
      and result.tariff == tariff.name
      and result.period == site.period
      and result.units == tariff.units
  }

  claim if succeeds { follows_trim_rule(site.evidence(tariff)) }
  claim if succeeds {
    every id: Text {
      trimmed(id, site.evidence(tariff)) <= untrimmed(id, site.evidence(tariff))
    }
  }

  claim if succeeds { result.water_balance.follows_readings(site, tariff) }
  claim if succeeds {
    result.water_balance.follows_credit_rules(site.towers, tariff)
  }

  claim if succeeds { result.water_balance.follows_discharge_rule(site, tariff) }
  claim if succeeds { result.assesses_every_discharge(site, tariff) }

  claim if succeeds {
    charge_rules.items_of(result.lines)
      == charge_rules.items_due(tariff, result.water_balance, result.strengths)
  }

  // The lines charge for the supply once as water and once as sewage, and credit what the towers
  // earned.
  claim if succeeds {
    quantity_of(result.lines, :water) == result.water_balance.supplied.units
      and quantity_of(result.lines, :sewer) == result.water_balance.supplied.units
      and credited_by(result.lines) == result.water_balance.credited().units
  }

  // The lines surcharge the excess, and nothing else.
  claim if succeeds {
    quantity_of(result.lines, :surcharge) == result.strengths.sum(each => each.excess_mass.units)
  }

  // Each warning is there just if its condition holds.
  claim if succeeds { result.water_balance.has_due_warnings(site, tariff) }
  claim if succeeds {
    result.samples_outside_period == distinct(site.samples)
      .count(sample => sample.date < site.period.start or sample.date >= site.period.end)
  }

  water_balance = water.balance(site, tariff)
  all_samples = without_repeats(site.samples)
  samples = all_samples.filter(sample => site.period.has_sample_date(sample.date))
  strengths =
    strength.assess_all(water_balance.towers, samples, tariff.strength_limits, tariff.units)

  all_lines = charges.all_lines(tariff, water_balance, strengths)

  Bill {
    site: site.name,
    tariff: tariff.name,
    period: site.period,
    units: tariff.units,
    total: lines.total(all_lines),
    lines: all_lines,
    water_balance,
    strengths,
    unlimited_substances: strength.unlimited_substances(samples, tariff.strength_limits),
    samples_outside_period: all_samples.size - samples.size,
  }
}

// Every tower is set against every limit, on the samples that belong to the period. One that's
// repeated counts once.
pub spec fn Bill.assesses_every_discharge(self, site: Site, tariff: Tariff) -> Bool {
  samples =
    distinct(site.samples).filter(sample => site.period.start <= sample.date < site.period.end)
  pairs = strength.pairings(@water_balance.towers, tariff.strength_limits)
  strength.are_assessments_of(@strengths, pairs, samples, tariff.units)
}
