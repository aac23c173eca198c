// Turns one meter's register readings into the volume that it passed in a billing period.
import json { Json }
import time { Date, days_between }
import ./meters { Meter }
import ./quantities { Volume }
import ./reading_rules { History, agree, follows_from, is_between, nearest_date }
import ./site { Site }
import ./tariff { GraceDays, Tariff }

// Meters are due to be read on both of these dates, so one period's end is the next one's start.
pub data Period { start: Date, end: Date } where start < end, "must end after it starts"

// What a meter's cumulative register showed on a date.
pub data Reading { meter: Text, date: Date, register: Volume }

// Why a meter's readings don't give a volume, and the date to look at.
pub data Defect is Json { kind: DefectKind, date: Date }

pub Defect is Shown {
  fn text(self) -> Text { "{@kind.description} on {@date}" }
}

pub table DefectKind | description: Str {
  missing            | "has no reading"
  conflicting        | "has different readings"
  backward           | "has run backward"
}

// The volume that a meter's readings give, before any trim.
pub data Measurement {
  volume: Volume,
  // The dates of any readings that stand in for those of the period's first and last dates.
  opening_stand_in: Date? = none,
  closing_stand_in: Date? = none,
}

pub type Usage = measured(Measurement) | unread(Defect)

pub fn Period.has_reading(self, reading: Reading) -> Bool { @start <= reading.date <= @end }

// A sample on the day that two periods share belongs to the later one, so it's only billed once.
pub fn Period.has_sample_date(self, date: Date) -> Bool { @start <= date < @end }

// All that a site and a tariff say about the meters' volumes, as claims see it.
pub spec data Evidence {
  supply_meters: List<Meter>,
  readings: List<Reading>,
  period: Period,
  grace_days: GraceDays,
}

pub spec fn Evidence.about(self, meter: Str) -> History {
  History {
    readings: @readings_of(meter),
    period: @period,
    grace_days: if @is_utility_meter(meter) { 0 } else { @grace_days },
  }
}

spec fn Evidence.readings_of(self, meter: Str) -> [Reading] {
  @readings.filter(reading => reading.meter == meter)
}

spec fn Evidence.is_utility_meter(self, id: Str) -> Bool {
  any meter in @supply_meters { meter.id == id }
}

// The same readings, arranged so that one meter's are quick to find.
pub type Logbook {
  period: Period,
  grace_days: GraceDays,
  utility_meters: Set<Text>,
  readings: Map<Text, List<Reading>>,
  pub readonly evidence: ProofOnly<Evidence>,
}
  claim @period == @evidence.period and @grace_days == @evidence.grace_days
  claim every id: Text { @utility_meters.has(id) == @evidence.is_utility_meter(id) }
  claim every reading in @evidence.readings { @readings.has(reading.meter) }
  claim every meter, own in @readings { own == @evidence.readings_of(meter) }

pub fn Logbook.new(site: Site, tariff: Tariff) -> Logbook {
  claim result.evidence == site.evidence(tariff)

  Logbook {
    period: site.period,
    grace_days: tariff.reading_grace_days,
    utility_meters: Set.of(site.supply_meters.map(meter => meter.id)),
    readings: site.readings.group_by(reading => reading.meter),
    evidence: proof_only(site.evidence(tariff)),
  }
}

pub fn Logbook.usage_of(self, meter: Str) -> Usage {
  claim follows_from(result, @evidence.about(meter))

  grace_days = if @utility_meters.has(meter) { 0 } else { @grace_days }
  usage(@readings.get(meter) else [], @period, grace_days)
}

// Takes the readings of one meter, in any order. Those before the opening one or after the closing
// one are ignored.
pub fn usage(readings: [Reading], period: Period, grace_days: GraceDays) -> Usage {
  claim follows_from(result, History { readings, period, grace_days })

  opening = nearest(readings, period.start, grace_days) else return missing(period.start)
  closing = nearest(readings, period.end, grace_days) else return missing(period.end)

  // In a short period, one date can be the nearest to both ends.
  if closing.date <= opening.date {
    return missing(if opening.date == period.start { period.end } else { period.start })
  }

  span = Period { start: opening.date, end: closing.date }
  log = readings.filter(reading => span.has_reading(reading)).sorted_by(reading => reading.date)
  if first_contradiction(log) is some(defect) { return :unread(defect) }

  :measured(Measurement {
    volume: closing.register - opening.register,
    opening_stand_in: if span.start == period.start { none } else { span.start },
    closing_stand_in: if span.end == period.end { none } else { span.end },
  })
}

fn missing(date: Date) -> Usage { :unread(Defect { kind: :missing, date }) }

// Of two readings that are equally near, this returns the earlier.
fn nearest(readings: [Reading], due: Date, grace_days: GraceDays) -> read Reading? {
  claim result?.date == nearest_date(readings, due, grace_days)
  claim if result is some(found) { readings.has(found) }

  best = try readings.min_by(reading => (days_between(due, reading.date).abs(), reading.date))
  if days_between(due, best.date).abs() <= grace_days { best } else { none }
}

// Takes readings in order of date.
fn first_contradiction(log: [Reading]) -> Defect? {
  proved require every later in 0..log.size {
    every earlier in 0..later { log[earlier].date <= log[later].date }
  }

  claim if result is none {
    every a in log {
      every b in log { agree(a, b) }
    }
  }

  claim if result is some(defect) {
    any a in log {
      any b in log { is_between(defect, a, b) }
    }
  }

  for at in 1..log.size {
    invariant every a in log.first_items(at) {
      every b in log.first_items(at) { agree(a, b) }
    }

    earlier = log[at - 1]
    later = log[at]
    if later.date == earlier.date and later.register != earlier.register {
      return Defect { kind: :conflicting, date: later.date }
    }

    if later.register < earlier.register { return Defect { kind: :backward, date: later.date } }
  }

  none
}
