// The harm that stand-ins and resets may not do. These claims aren't independent of the rules for
// reading a meter. They're about those rules, and hold them to what anyone would expect of them.
part proofs/reading_safeguards

import ./meter_rules { is_read }
import ./meters { Meter }
import ./period { Period }
import ./reading_rules { register_on }
import ./readings { Reading }
import ./registers
import ./site { Site }
import ./tariff { Tariff }
import ./trim_rules { trimmed, untrimmed }
import ./trims

// No water is lost or billed twice where one period ends and the next begins.
pub proof fn adjoining_periods_add_up(site: Site, tariff: Tariff, meter: Meter, next: Period) {
  require site.period.end == next.start

  spec first = site.evidence(tariff)
  spec second = Site { ..site, period: next }.evidence(tariff)
  spec both =
    Site { ..site, period: Period { start: site.period.start, end: next.end } }.evidence(tariff)

  claim if is_read(meter, first) and is_read(meter, second) {
    is_read(meter, both)
      and untrimmed(meter.id, both) == untrimmed(meter.id, first) + untrimmed(meter.id, second)
  }

  if is_read(meter, first) and is_read(meter, second) {
    histories_join(first.about(meter.id), second.about(meter.id), both.about(meter.id))
  }
}

// With no grace, resets or tolerance, a meter is read just if it has a reading on the period's own
// dates and none of its readings disagree. It's then billed on the last less the first.
pub proof fn nothing_is_adjusted_unasked(site: Site, tariff: Tariff, meter: Meter) {
  require tariff.reading_grace_days == 0,
    site.resets.is_empty(),
    tariff.meter_tolerance_percent == 0

  spec evidence = site.evidence(tariff)
  spec own = site.readings.filter(reading => reading.meter == meter.id)

  claim is_read(meter, evidence) == are_plainly_sound(own, site.period)
  claim if is_read(meter, evidence) {
    trimmed(meter.id, evidence)
      == register_on(own, site.period.end) - register_on(own, site.period.start)
  }

  trims.no_tolerance_trims_nothing(evidence)
  registers.no_resets_move_nothing(own, site.resets.filter(reset => reset.meter == meter.id))
  plain_history_is_as_read(evidence.about(meter.id))
}

spec fn are_plainly_sound(own: [Reading], period: Period) -> Bool {
  (any reading in own { reading.date == period.start })
    and (any reading in own { reading.date == period.end })
    and every a in own {
      every b in own {
        if period.start <= a.date <= b.date <= period.end { a.register <= b.register }
      }
    }
}
