// The lemmas behind credit_safeguards.stet.
part of credit_safeguards

import ../bill { Bill }
import ../charge_rules { Item, credit_item, items_due, items_of, surcharge_items }
import ../lines { Line, cents_of, steps_per_cent }
import ../meter_rules {
  Place, are_rows_of, implied, is_contradictory, is_read, is_row_of, places, shown,
}
import ../meters { Flow }
import ../quantities { Concentration, Rate }
import ../repeats { distinct }
import ../strength { Pairing, Sample, Strength, are_assessments_of, pairings, results_for }
import ../tariff { Limit, Units }
import ../towers { is_metered, water_of }
import ../water { WaterBalance }

proof fn uncontradicted_meter_covers(meter: Meter, evidence: Evidence) {
  require is_read(meter, evidence), not is_contradictory(meter, evidence)
  claim covers_its_submeters(meter, evidence)
  claim implied(meter, evidence) == passed(meter, evidence)

  meter_safeguards.inner_meters_are_implied(meter, evidence)
}

proof fn faultless_row_is_sound(row: Flow, place: Place) {
  spec meter = place.meter
  spec evidence = place.evidence

  require is_row_of(row, place), place.trusted <= shown(meter, evidence), row.fault is none
  require every submeter in meter.submeters {
    is_read(submeter, evidence) or submeter.tower != meter.tower
  }

  claim adds_up(meter, evidence) and row.counted.units == own_share(meter, evidence)
  claim every submeter in meter.submeters { covers_its_submeters(submeter, evidence) }

  prove every submeter in meter.submeters {
    covers_its_submeters(submeter, evidence)
      and implied(submeter, evidence) == passed(submeter, evidence)
  } by {
    uncontradicted_meter_covers(submeter, evidence)
  }
}

proof fn trusted_rows_are_sound(tower: Text, rows: [Flow], outermost: [Meter], evidence: Evidence) {
  spec meters = all_meters(outermost)

  require are_rows_of(rows, places(outermost, evidence)), is_metered(tower, rows)

  claim is_soundly_metered(tower, meters, evidence)
  claim water_of(tower, rows) == share_of(tower, meters, evidence)

  meter_safeguards.siblings_are_listed(outermost, 0, 0, evidence)
  meter_safeguards.submeters_are_listed(outermost)
  prove every at in 0..rows.size {
    rows[at].tower == meters[at].tower
      and (if rows[at].fault is none { is_read(meters[at], evidence) })
  }

  prove every at in 0..rows.size {
    if meters[at].tower == tower {
      adds_up(meters[at], evidence)
        and rows[at].counted.units == own_share(meters[at], evidence)
        and every submeter in meters[at].submeters { covers_its_submeters(submeter, evidence) }
    }
  } by {
    faultless_row_is_sound(rows[at], places(outermost, evidence)[at])
  }
}

spec fn follows_rules(water: WaterBalance, site: Site, tariff: Tariff) -> Bool {
  water.follows_readings(site, tariff)
    and water.follows_credit_rules(site.towers, tariff)
    and water.follows_discharge_rule(site, tariff)
}

proof fn towers_are_no_worse_off(
  before: WaterBalance,
  after: WaterBalance,
  site: Site,
  plain: Tariff,
  tariff: Tariff,
) {
  require plain == Tariff { ..tariff, fallback_credit_minimum: 0 }
  require follows_rules(before, site, plain), follows_rules(after, site, tariff)
  claim are_no_worse_off(before.towers, after.towers)
  claim before.supplied == after.supplied

  spec evidence = site.evidence(tariff)
  prove every at in 0..site.towers.size {
    is_no_worse_off(before.towers[at], after.towers[at])
  } by {
    rows_agree(site.towers[at], before.supply, after.supply, places(site.supply_meters, evidence))
    rows_agree(site.towers[at], before.drains, after.drains, places(site.drain_meters, evidence))
  }
}

proof fn rows_agree(tower: Text, first: [Flow], second: [Flow], listed: [Place]) {
  require are_rows_of(first, listed), are_rows_of(second, listed)
  claim water_of(tower, first) == water_of(tower, second)
  claim is_metered(tower, first) == is_metered(tower, second)

  prove every at in 0..listed.size {
    first[at].tower == second[at].tower
      and first[at].counted == second[at].counted
      and (first[at].fault is none) == (second[at].fault is none)
  }
}

proof fn bill_is_no_higher(before: Bill, after: Bill, site: Site, plain: Tariff, tariff: Tariff) {
  spec first = before.water_balance
  spec second = after.water_balance

  require plain == Tariff { ..tariff, fallback_credit_minimum: 0 }
  require first.supplied == second.supplied, are_no_worse_off(first.towers, second.towers)
  require before.assesses_every_discharge(site, plain), after.assesses_every_discharge(site, tariff)
  require items_of(before.lines) == items_due(plain, first, before.strengths)
  require items_of(after.lines) == items_due(tariff, second, after.strengths)

  claim after.total <= before.total

  lines_cost_their_items(before.lines)
  lines_cost_their_items(after.lines)
  credits_are_no_less(first.towers, second.towers, tariff.sewer_rate)
  pairings_are_no_worse_off(first.towers, second.towers, tariff.strength_limits)
  excesses_are_no_more(
    before.strengths,
    after.strengths,
    pairings(first.towers, tariff.strength_limits),
    pairings(second.towers, tariff.strength_limits),
    distinct(site.samples).filter(sample => site.period.start <= sample.date < site.period.end),
    tariff.units,
  )
  surcharges_are_no_more(before.strengths, after.strengths)
}

spec fn cost_of(items: [Item]) -> Int { items.sum(item => cents_for(item)) }

spec fn cents_for(item: Item) -> Int {
  if item.kind.is_credit {
    -(item.quantity * item.rate / steps_per_cent)
  } else {
    (item.quantity * item.rate + steps_per_cent / 2) / steps_per_cent
  }
}

proof fn lines_cost_their_items(charged: [Line]) {
  claim cents_of(charged) == cost_of(items_of(charged))
}

proof fn credits_are_no_less(before: [TowerBalance], after: [TowerBalance], rate: Rate) {
  require are_no_worse_off(before, after)
  claim cost_of(after.map(tower => credit_item(tower, rate)))
    <= cost_of(before.map(tower => credit_item(tower, rate)))

  if before.size > 0 {
    credits_are_no_less(before[..before.size - 1], after[..after.size - 1], rate)
  }
}

spec fn discharge_no_more(before: [Pairing], after: [Pairing]) -> Bool {
  before.size == after.size and every at in 0..before.size {
    after[at].limit == before[at].limit
      and after[at].tower.tower == before[at].tower.tower
      and after[at].tower.discharge <= before[at].tower.discharge
  }
}

proof fn pairings_are_no_worse_off(before: [TowerBalance], after: [TowerBalance], limits: [Limit]) {
  require are_no_worse_off(before, after)
  claim discharge_no_more(pairings(before, limits), pairings(after, limits))

  if before.size > 0 {
    pairings_are_no_worse_off(before[..before.size - 1], after[..after.size - 1], limits)
  }
}

spec fn exceed_no_more(before: [Strength], after: [Strength]) -> Bool {
  before.size == after.size and every at in 0..before.size {
    after[at].limit == before[at].limit and after[at].excess_mass <= before[at].excess_mass
  }
}

proof fn excesses_are_no_more(
  before: [Strength],
  after: [Strength],
  first: [Pairing],
  second: [Pairing],
  samples: [Sample],
  units: Units,
) {
  require discharge_no_more(first, second)
  require are_assessments_of(before, first, samples, units)
  require are_assessments_of(after, second, samples, units)
  claim exceed_no_more(before, after)

  prove every at in 0..before.size {
    after[at].limit == before[at].limit and after[at].excess_mass <= before[at].excess_mass
  } by {
    spec results = results_for(first[at].tower.tower, first[at].limit.substance, samples)
    excess_is_no_more(before[at], after[at], first[at], second[at].tower, results, units)
  }
}

proof fn excess_is_no_more(
  before: Strength,
  after: Strength,
  pair: Pairing,
  raised: TowerBalance,
  results: [Concentration],
  units: Units,
) {
  require raised.discharge <= pair.tower.discharge
  require before.is_assessment_of(pair.tower, results, pair.limit, units)
  require after.is_assessment_of(raised, results, pair.limit, units)
  claim after.limit == before.limit and after.excess_mass <= before.excess_mass
}

proof fn surcharges_are_no_more(before: [Strength], after: [Strength]) {
  require exceed_no_more(before, after)
  claim cost_of(surcharge_items(after)) <= cost_of(surcharge_items(before))

  if before.size > 0 {
    surcharges_are_no_more(before[..before.size - 1], after[..after.size - 1])
  }
}
