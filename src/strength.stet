// Works out how much dissolved material each tower discharged above the tariff's limits.
import json { Json }
import time { Date }
import ./quantities { Concentration, Mass, Quantity, TooLarge }
import ./tariff { Limit, Units }
import ./towers { TowerBalance }

// One laboratory result for a tower's discharge.
pub data Sample { tower: Text, date: Date, substance: Text, mg_per_l: Concentration }

// One tower's discharge, set against one limit.
pub type Strength {
  pub readonly tower: Text,
  pub readonly limit: Limit,
  // If there are none, the limit couldn't be assessed.
  pub readonly samples_mg_per_l: List<Concentration>,
  pub readonly excess_mass: Mass,
}
  // Nothing is surcharged unless the samples average more than the limit.
  claim if @excess_mass > 0 { total_excess(@samples_mg_per_l, @limit.mg_per_l) > 0 }

pub Strength is Json

// This is rounded for display. The excess mass comes from the exact mean.
pub fn Strength.mean(self) -> Concentration? {
  mean = try exact_sum(@samples_mg_per_l).div_round(@samples_mg_per_l.size, :half_up)
  Concentration.units(Int(mean))
}

// Takes the period's samples, and returns a row for each tower and each limit.
pub fn assess_all(
  balances: [TowerBalance],
  samples: [Sample],
  limits: [Limit],
  units: Units,
) -> List<Strength> {
  claim if succeeds {
    are_assessments_of(result, pairings(balances, limits), samples, units)
  }

  by_tower = samples.group_by(sample => sample.tower)
  var strengths = List<Strength>()
  for at, tower in balances {
    invariant are_assessments_of(strengths, pairings(balances[..at], limits), samples, units)

    own = by_tower.get(tower.tower) else []
    prove own == samples.filter(sample => sample.tower == tower.tower)
    by_substance = own.group_by(sample => sample.substance)
    for done, limit in limits {
      invariant are_assessments_of(
        strengths,
        pairings(balances[..at], limits)
          + limits[..done].map(each => Pairing { tower, limit: each }),
        samples,
        units,
      )

      tested = by_substance.get(limit.substance) else []
      prove tested == own.filter(sample => sample.substance == limit.substance)
      results = tested.map(sample => sample.mg_per_l)
      strengths.push(assess(tower, results, limit, units))
    }
  }

  strengths
}

fn assess(tower: TowerBalance, results: [Concentration], limit: Limit, units: Units) -> Strength {
  claim if succeeds { result.is_assessment_of(tower, results, limit, units) }

  // Dividing by the number of samples comes last, so that the mean is never rounded.
  excess = exact_sum(results) - i128(limit.mg_per_l.units) * results.size
  var mass: Mass = 0
  if excess > 0 {
    scaled = (i128(tower.discharge.units) * units.mass_factor).checked_mul(excess)
      else fail TooLarge {}
    mass = Quantity.units(Int.of(scaled / (i128(results.size) * mass_scale)) else fail TooLarge {})
  }

  Strength { tower: tower.tower, limit, samples_mg_per_l: results, excess_mass: mass }
}

// A concentration has 4 decimal places, and a mass factor has 5.
const mass_scale = 1_000_000_000

fn exact_sum(results: [Concentration]) -> i128 { results.sum(each => i128(each.units)) }

spec fn total_excess(results: [Concentration], limit: Concentration) -> Int {
  results.sum(each => each.units) - limit.units * results.size
}

pub spec data Pairing { tower: TowerBalance, limit: Limit }

// Every tower with every limit.
pub spec fn pairings(balances: [TowerBalance], limits: [Limit]) -> [Pairing] {
  balances.flat_map(tower => limits.map(limit => Pairing { tower, limit }))
}

// Each pairing has its row, which is worked out from that tower's own samples of that substance.
pub spec fn are_assessments_of(
  strengths: [Strength],
  pairs: [Pairing],
  samples: [Sample],
  units: Units,
) -> Bool {
  strengths.size == pairs.size and every at, pair in pairs {
    results = results_for(pair.tower.tower, pair.limit.substance, samples)
    strengths[at].is_assessment_of(pair.tower, results, pair.limit, units)
  }
}

pub spec fn results_for(tower: Text, substance: Text, samples: [Sample]) -> [Concentration] {
  samples
    .filter(sample => sample.tower == tower)
    .filter(sample => sample.substance == substance)
    .map(sample => sample.mg_per_l)
}

// The mass is the discharge times the mean's excess over the limit, rounded down.
pub spec fn Strength.is_assessment_of(
  self,
  tower: TowerBalance,
  results: [Concentration],
  limit: Limit,
  units: Units,
) -> Bool {
  opaque
  excess = total_excess(results, limit.mg_per_l)
  mass = if excess <= 0 {
    0
  } else {
    tower.discharge.units * units.mass_factor * excess / (results.size * mass_scale)
  }

  @tower == tower.tower
    and @limit == limit
    and @samples_mg_per_l == results
    and @excess_mass.units == mass
}

// Lists the sampled substances that the tariff doesn't limit, since one may just be misspelled.
pub fn unlimited_substances(samples: [Sample], limits: [Limit]) -> List<Text> {
  sampled = Set.of(samples.map(sample => sample.substance))
  sampled.difference(Set.of(limits.map(limit => limit.substance))).keys()
}
