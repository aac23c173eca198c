// The harm that stand-ins, resets and trims may not do, worded without the rules that define them.
part proofs/adjustment_safeguards

import time { Date }
import ./bill
import ./contradictions { Entry }
import ./evidence { Evidence }
import ./meter_rules { are_rows_of, is_read, is_row_of, places }
import ./meters { Flow, Meter, all_meters, is_faultless }
import ./period { Period }
import ./reading_rules {
  History, advance, agree, all_agree, carried_in, entries_in, is_sound, nearest_date, register_on,
  span_of, stand_in,
}
import ./readings { Reading }
import ./registers
import ./safeguards { adds_up, all_add_up }
import ./site { Site }
import ./tariff { Tariff }
import ./trim_rules { is_trimmed_by, ratio_inside, scaled, trimmed, untrimmed, whole, Ratio }
import ./trims

pub proof fn no_trim_raises_a_volume(site: Site, tariff: Tariff) {
  claim if bill.calculate(site, tariff) returns itemized {
    every row in itemized.water_balance.supply + itemized.water_balance.drains {
      if row.trimmed_to is some(volume) { row.metered is some(before) and volume < before }
    }
  }

  if bill.calculate(site, tariff) returns itemized {
    rows_are_lowered(itemized.water_balance.supply, site.supply_meters, site.evidence(tariff))
    rows_are_lowered(itemized.water_balance.drains, site.drain_meters, site.evidence(tariff))
  }
}

// If all the supply meters are read, and each agrees with its submeters to within the tolerance,
// none of them is in doubt. The same goes for the drain meters.
pub proof fn tolerated_readings_are_never_doubted(site: Site, tariff: Tariff) {
  spec evidence = site.evidence(tariff)

  claim if bill.calculate(site, tariff) returns itemized {
    (if are_close(all_meters(site.supply_meters), evidence) {
      is_faultless(itemized.water_balance.supply)
    })
      and (if are_close(all_meters(site.drain_meters), evidence) {
        is_faultless(itemized.water_balance.drains)
      })
  }

  if bill.calculate(site, tariff) returns itemized {
    close_rows_add_up(itemized.water_balance.supply, site.supply_meters, evidence)

    // The drains are trimmed in the same way.
    close_rows_add_up(itemized.water_balance.drains, site.drain_meters, evidence)
    safeguards.sound_readings_are_never_doubted(site, tariff)
  }
}

spec fn are_close(meters: [Meter], evidence: Evidence) -> Bool {
  every meter in meters {
    is_read(meter, evidence)
      and meter.submeters.sum(inner => untrimmed(inner.id, evidence)) * 10_000
        <= untrimmed(meter.id, evidence) * (10_000 + evidence.tolerance.units)
  }
}

// No water is lost or billed twice where one period ends and the next begins.
pub proof fn adjoining_periods_add_up(site: Site, tariff: Tariff, meter: Meter, next: Period) {
  require site.period.end == next.start

  spec first = site.evidence(tariff)
  spec second = Site { ..site, period: next }.evidence(tariff)
  spec both =
    Site { ..site, period: Period { start: site.period.start, end: next.end } }.evidence(tariff)

  claim if is_read(meter, first) and is_read(meter, second) {
    is_read(meter, both)
      and untrimmed(meter.id, both) == untrimmed(meter.id, first) + untrimmed(meter.id, second)
  }

  if is_read(meter, first) and is_read(meter, second) {
    histories_join(first.about(meter.id), second.about(meter.id), both.about(meter.id))
  }
}

// With no grace, resets or tolerance, a meter is read just if it has a reading on the period's own
// dates and none of its readings disagree. It's then billed on the last less the first.
pub proof fn nothing_is_adjusted_unasked(site: Site, tariff: Tariff, meter: Meter) {
  require tariff.reading_grace_days == 0,
    site.resets.is_empty(),
    tariff.meter_tolerance_percent == 0

  spec evidence = site.evidence(tariff)
  spec own = site.readings.filter(reading => reading.meter == meter.id)

  claim is_read(meter, evidence) == are_plainly_sound(own, site.period)
  claim if is_read(meter, evidence) {
    trimmed(meter.id, evidence)
      == register_on(own, site.period.end) - register_on(own, site.period.start)
  }

  trims.no_tolerance_trims_nothing(evidence)
  registers.no_resets_move_nothing(own, site.resets.filter(reset => reset.meter == meter.id))
  plain_history_is_as_read(evidence.about(meter.id))
}

spec fn are_plainly_sound(own: [Reading], period: Period) -> Bool {
  (any reading in own { reading.date == period.start })
    and (any reading in own { reading.date == period.end })
    and every a in own {
      every b in own {
        if period.start <= a.date <= b.date <= period.end { a.register <= b.register }
      }
    }
}
