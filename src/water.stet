// The water balance of a whole site: what was supplied, where it went, and what's credited.
import json { Json }
import ./ceiling_rules { ceiling, has_ceiling }
import ./ceilings { Headroom, headroom_by_tower }
import ./logbook { Logbook }
import ./meter_rules { Place, are_rows_of, is_read, outermost_read, places, water_at }
import ./meters { Flow, Meter, counted, total_read, trace }
import ./quantities { Quantity, TooLarge, Volume, total_volume }
import ./site { Site, SiteError, are_distinct }
import ./tariff { Tariff }
import ./towers { Side, TowerBalance, water_of }
import ./trim_rules { follows_trim_rule, trimmed, untrimmed }
import ./trims { Trims }

pub type WaterBalance {
  // What the utility's meters show.
  pub readonly supplied: Volume,
  pub readonly supply: List<Flow>,
  pub readonly drains: List<Flow>,
  pub readonly towers: List<TowerBalance>,
  // How much more the drains show than the supply less the credits, or 0 if they show no more.
  pub readonly unexplained_drainage: Volume = 0,
}
  // No water is counted twice, either by two meters or by two towers.
  claim counted(@supply) <= @supplied.units
  claim if meters.is_faultless(@supply) { counted(@supply) == @supplied.units }
  claim @towers.sum(tower => tower.intake.units) <= @supplied.units

  // A saved bill is tested against this as it's read, since a row is printed indented by its depth.
  claim meters.are_nested(@supply, 0) and meters.are_nested(@drains, 0)

pub WaterBalance is Json

pub fn WaterBalance.credited(self) -> Volume {
  claim result.units == @towers.sum(tower => tower.credit.units)
  claim result <= @supplied

  @towers.sum(tower => tower.credit)
}

pub fn balance(site: Site, tariff: Tariff) -> WaterBalance {
  claim if succeeds { site.is_billable(tariff) }
  claim if site.is_billable(tariff) { succeeds or fails TooLarge }
  claim if succeeds { result.follows_credit_rules(site.towers, tariff) }
  claim if succeeds { follows_trim_rule(site.evidence(tariff)) }
  claim if succeeds {
    every id: Text {
      trimmed(id, site.evidence(tariff)) <= untrimmed(id, site.evidence(tariff))
    }
  }

  claim if succeeds { result.follows_readings(site, tariff) }
  claim if succeeds { result.follows_discharge_rule(site, tariff) }
  claim if succeeds { result.has_due_warnings(site, tariff) }

  site.check()
  logbook = Logbook(site, tariff)
  supplied = total_supplied(site.supply_meters, logbook)
  trims = Trims(site, tariff, logbook)
  prove every meter in site.supply_meters {
    meter_rules.shown(meter, logbook.evidence) == untrimmed(meter.id, logbook.evidence)
  }

  prove supplied.units
    == site.supply_meters.sum(meter => meter_rules.shown(meter, logbook.evidence))
  supply = trace(site.supply_meters, logbook, trims)
  drains = trace(site.drain_meters, logbook, trims)
  headroom = headroom_by_tower(site.drain_meters, logbook, trims)
  balances = balance_towers(site.towers, supply, drains, tariff, headroom)
  prove every each in balances {
    each.drainage.units == water_at(each.tower, places(site.drain_meters, site.evidence(tariff)))
  } by {
    rows_hold_the_water(each.tower, drains, places(site.drain_meters, site.evidence(tariff)))
  }

  sewage = supplied - balances.sum(tower => tower.credit)
  unexplained = max(total_read(site.drain_meters, logbook) - sewage.units, 0)
  unexplained_drainage = Quantity.units(Int.of(unexplained) else fail TooLarge {})
  WaterBalance { supplied, supply, drains, towers: balances, unexplained_drainage }
}

// The supply is what the utility's meters read, and every meter has the row that its readings and
// its place call for.
pub spec fn WaterBalance.follows_readings(self, site: Site, tariff: Tariff) -> Bool {
  evidence = site.evidence(tariff)
  (every meter in site.supply_meters { is_read(meter, evidence) })
    and @supplied.units == site.supply_meters.sum(meter => untrimmed(meter.id, evidence))
    and are_rows_of(@supply, places(site.supply_meters, evidence))
    and are_rows_of(@drains, places(site.drain_meters, evidence))
}

// Every tower is here, with the water of its own meters, and the credit that their state calls for.
pub spec fn WaterBalance.follows_credit_rules(self, ids: [Text], tariff: Tariff) -> Bool {
  @towers.size == ids.size and every at in 0..ids.size {
    @towers[at].is_balance_of(ids[at], @supply, @drains) and @towers[at].follows_credit_rule(tariff)
  }
}

// Each tower's discharge is its estimate, or its ceiling if that's less.
pub spec fn WaterBalance.follows_discharge_rule(self, site: Site, tariff: Tariff) -> Bool {
  every each in @towers {
    each.discharge.units
      == if has_ceiling(each.tower, site.drain_meters, site.evidence(tariff)) {
        min(
          each.estimated_discharge(@drains),
          ceiling(each.tower, site.drain_meters, site.evidence(tariff)),
        )
      } else {
        each.estimated_discharge(@drains)
      }
  }
}

pub spec fn WaterBalance.has_due_warnings(self, site: Site, tariff: Tariff) -> Bool {
  drained = site.drain_meters.sum(meter => outermost_read(meter, site.evidence(tariff)))
  sewage = @supplied.units - @towers.sum(tower => tower.credit.units)
  @unexplained_drainage.units == max(drained - sewage, 0)
    and every tower in @towers { tower.has_due_warnings(@supply, @drains) }
}

fn balance_towers(
  ids: [Text],
  supply: [Flow],
  drains: [Flow],
  tariff: Tariff,
  headroom: Map<Text, Headroom>,
) -> List<TowerBalance> {
  proved require are_distinct(ids)
  claim if succeeds { result.sum(tower => tower.intake.units) <= counted(supply) }

  (supply_side, drain_side) = (Side(supply), Side(drains))
  balances =
    ids.map(tower => towers.balance(tower, supply_side, drain_side, tariff, headroom.get(tower)))
  proof towers_share_no_water(ids, supply)
  balances
}

// The tariff has no fallback for the utility's own meters, so without them there's no bill.
fn total_supplied(utility_meters: [Meter], logbook: Logbook) -> Volume {
  claim if succeeds {
    every meter in utility_meters { is_read(meter, logbook.evidence) }
  }

  claim if succeeds {
    result.units == utility_meters.sum(meter => untrimmed(meter.id, logbook.evidence))
  }

  claim if (every meter in utility_meters { is_read(meter, logbook.evidence) }) {
    succeeds or fails TooLarge
  }

  var volumes = List<Volume>()
  for meter in utility_meters { volumes.push(utility_volume(meter, logbook)) }
  total_volume(volumes)
}

fn utility_volume(meter: Meter, logbook: Logbook) -> Volume {
  claim if succeeds { is_read(meter, logbook.evidence) }
  claim if is_read(meter, logbook.evidence) { succeeds or fails TooLarge }
  claim if succeeds { result.units == untrimmed(meter.id, logbook.evidence) }

  match logbook.usage_of(meter.id) {
    :measured(measurement) => measurement.volume
    :unread(defect) => fail SiteError.utility_meter_unread(meter.id, defect)
  }
}

proof fn rows_hold_the_water(tower: Text, flows: [Flow], listed: [Place]) {
  require are_rows_of(flows, listed)
  claim water_of(tower, flows) == water_at(tower, listed)
}

proof fn towers_share_no_water(ids: [Text], flows: [Flow]) {
  require are_distinct(ids)
  claim ids.sum(id => water_of(id, flows))
    == flows.sum(flow => if flow.tower is some(id) and ids.has(id) {
      flow.counted.units
    } else {
      0
    })

  if ids.size > 0 { towers_share_no_water(ids[..ids.size - 1], flows) }
}
