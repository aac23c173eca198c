// The water balance of a whole site: what was supplied, where it went, and what's credited.
import json { Json }
import ./meters { Flow, Gauge, counted, gauge, trace }
import ./quantities { Percent, Volume, total_volume }
import ./site { Site, SiteError, are_distinct }
import ./towers { TowerBalance, water_of }

pub type WaterBalance {
  // What the utility's meters show.
  pub readonly supplied: Volume,
  pub readonly supply: List<Flow>,
  pub readonly drains: List<Flow>,
  pub readonly towers: List<TowerBalance>,
}
  // No water is counted twice, either by two meters or by two towers.
  claim counted(@supply) <= @supplied.units
  claim if meters.is_faultless(@supply) { counted(@supply) == @supplied.units }
  claim @towers.sum(tower => tower.intake.units) <= @supplied.units

pub WaterBalance is Json

pub fn WaterBalance.credited(self) -> Volume {
  claim result.units == @towers.sum(tower => tower.credit.units)
  claim result <= @supplied

  @towers.sum(tower => tower.credit)
}

pub fn balance(site: Site, fallback: Percent) -> WaterBalance {
  claim if succeeds { result.follows_credit_rules(site.towers, fallback) }

  site.check()
  logs = site.readings.group_by(reading => reading.meter)
  utility_meters = site.supply_meters.map(meter => gauge(meter, logs, site.period))
  supplied = total_supplied(utility_meters)
  supply = trace(utility_meters)
  drains = trace(site.drain_meters.map(meter => gauge(meter, logs, site.period)))
  balances = site.towers.map(tower => towers.balance(tower, supply, drains, fallback))

  proof towers_share_no_water(site.towers, supply)
  WaterBalance { supplied, supply, drains, towers: balances }
}

// Every tower is here, with the water of its own meters, and the credit that their state calls for.
pub spec fn WaterBalance.follows_credit_rules(self, ids: [Text], fallback: Percent) -> Bool {
  @towers.size == ids.size and every at in 0..ids.size {
    @towers[at].is_balance_of(ids[at], @supply, @drains)
      and @towers[at].follows_credit_rule(fallback)
  }
}

// The tariff has no fallback for the utility's own meters, so without them there's no bill.
fn total_supplied(utility_meters: [Gauge]) -> Volume {
  claim if succeeds { result.units == meters.shown(utility_meters) }

  for meter in utility_meters {
    if meter.defect is some(defect) { fail SiteError.utility_meter_unread(meter.id, defect) }
  }

  total_volume(utility_meters.map(meter => meter.volume))
}

proof fn towers_share_no_water(ids: [Text], flows: [Flow]) {
  require are_distinct(ids)
  claim ids.sum(id => water_of(id, flows))
    == flows.sum(flow => if flow.tower is some(id) and ids.has(id) {
      flow.counted.units
    } else {
      0
    })

  if ids.size > 0 { towers_share_no_water(ids[..ids.size - 1], flows) }
}
