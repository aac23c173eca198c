// Looks up any meter's usage in a site's readings and resets.
import ./evidence { Evidence }
import ./period { Period }
import ./reading_rules { follows_from }
import ./readings { Reading, Reset }
import ./registers { Usage, usage }
import ./site { Site }
import ./tariff { GraceDays, Tariff }

// They're arranged so that one meter's are quick to find.
pub type Logbook {
  period: Period,
  grace_days: GraceDays,
  utility_meters: Set<Text>,
  readings: Map<Text, List<Reading>>,
  resets: Map<Text, List<Reset>>,
  pub readonly evidence: ProofOnly<Evidence>,
}
  claim @period == @evidence.period and @grace_days == @evidence.grace_days
  claim every id: Text { @utility_meters.has(id) == @evidence.is_utility_meter(id) }
  claim every reading in @evidence.readings { @readings.has(reading.meter) }
  claim every meter, own in @readings { own == @evidence.readings_of(meter) }
  claim every reset in @evidence.resets { @resets.has(reset.meter) }
  claim every meter, own in @resets { own == @evidence.resets_of(meter) }

pub fn Logbook.new(site: Site, tariff: Tariff) -> Logbook {
  claim result.evidence == site.evidence(tariff)

  Logbook {
    period: site.period,
    grace_days: tariff.reading_grace_days,
    utility_meters: Set.of(site.supply_meters.map(meter => meter.id)),
    readings: site.readings.group_by(reading => reading.meter),
    resets: site.resets.group_by(reset => reset.meter),
    evidence: proof_only(site.evidence(tariff)),
  }
}

pub fn Logbook.usage_of(self, meter: Str) -> Usage {
  claim if succeeds { follows_from(result, @evidence.about(meter)) }

  grace_days = if @utility_meters.has(meter) { 0 } else { @grace_days }
  usage(@readings.get(meter) else [], @resets.get(meter) else [], @period, grace_days)
}
