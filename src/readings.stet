// Turns one meter's register readings into the volume that it passed in a billing period.
import json { Json }
import time { Date }
import ./quantities { Volume }
import ./reading_rules { agree, follows_from, is_between }

// Meters are read on both of these dates, so one period's end is the next one's start.
pub data Period { start: Date, end: Date } where start < end, "must end after it starts"

// What a meter's cumulative register showed on a date.
pub data Reading { meter: Text, date: Date, register: Volume }

// Why a meter's readings don't give a volume, and the date to look at.
pub data Defect is Json { kind: DefectKind, date: Date }

pub Defect is Shown {
  fn text(self) -> Text { "{@kind.description} on {@date}" }
}

pub table DefectKind | description: Str {
  missing            | "has no reading"
  conflicting        | "has different readings"
  backward           | "has run backward"
}

pub type Usage = measured(Volume) | unread(Defect)

pub fn Period.has_reading(self, reading: Reading) -> Bool { @start <= reading.date <= @end }

// A sample on the day that two periods share belongs to the later one, so it's only billed once.
pub fn Period.has_sample_date(self, date: Date) -> Bool { @start <= date < @end }

// All of a site's readings, and the period that they're for, as claims see them.
pub spec data Evidence { readings: List<Reading>, period: Period }

pub spec fn Evidence.about(self, meter: Str) -> [Reading] {
  @readings.filter(reading => reading.meter == meter)
}

// The same readings, arranged so that one meter's are quick to find.
pub type Logbook {
  period: Period,
  by_meter: Map<Text, List<Reading>>,
  pub readonly evidence: ProofOnly<Evidence>,
}
  claim @period == @evidence.period
  claim every reading in @evidence.readings { @by_meter.has(reading.meter) }
  claim every meter, log in @by_meter { log == @evidence.about(meter) }

pub fn Logbook.new(readings: [Reading], period: Period) -> Logbook {
  claim result.evidence == Evidence { readings, period }

  Logbook {
    period,
    by_meter: readings.group_by(reading => reading.meter),
    evidence: proof_only(Evidence { readings, period }),
  }
}

pub fn Logbook.usage_of(self, meter: Str) -> Usage {
  claim follows_from(result, @evidence.about(meter), @evidence.period)

  usage(@by_meter.get(meter) else [], @period)
}

// Takes the readings of one meter, in any order. Those outside the period are ignored.
pub fn usage(readings: [Reading], period: Period) -> Usage {
  claim follows_from(result, readings, period)

  log = readings.filter(reading => period.has_reading(reading)).sorted_by(reading => reading.date)
  opening = log.first_where(reading => reading.date == period.start)
    else return :unread(Defect { kind: :missing, date: period.start })
  closing = log.first_where(reading => reading.date == period.end)
    else return :unread(Defect { kind: :missing, date: period.end })
  if first_contradiction(log) is some(defect) { return :unread(defect) }

  :measured(closing.register - opening.register)
}

// Takes readings in order of date.
fn first_contradiction(log: [Reading]) -> Defect? {
  proved require every later in 0..log.size {
    every earlier in 0..later { log[earlier].date <= log[later].date }
  }

  claim if result is none {
    every a in log {
      every b in log { agree(a, b) }
    }
  }

  claim if result is some(defect) {
    any a in log {
      any b in log { is_between(defect, a, b) }
    }
  }

  for at in 1..log.size {
    invariant every a in log.first_items(at) {
      every b in log.first_items(at) { agree(a, b) }
    }

    earlier = log[at - 1]
    later = log[at]
    if later.date == earlier.date and later.register != earlier.register {
      return Defect { kind: :conflicting, date: later.date }
    }

    if later.register < earlier.register { return Defect { kind: :backward, date: later.date } }
  }

  none
}
