// Turns one meter's register readings into the volume that it passed in a billing period.
import json { Json }
import time { Date }
import ./quantities { Volume }

// Meters are read on both of these dates, so one period's end is the next one's start.
pub data Period { start: Date, end: Date } where start < end, "must end after it starts"

// What a meter's cumulative register showed on a date.
pub data Reading { meter: Text, date: Date, register: Volume }

// Why a meter's readings don't give a volume, and the date to look at.
pub data Defect is Json { kind: DefectKind, date: Date }

pub Defect is Shown {
  fn text(self) -> Text { "{@kind.description} on {@date}" }
}

pub table DefectKind | description: Str {
  missing            | "has no reading"
  conflicting        | "has different readings"
  backward           | "has run backward"
}

pub type Usage = measured(Volume) | unread(Defect)

pub fn Period.has_reading(self, reading: Reading) -> Bool { @start <= reading.date <= @end }

// A sample on the day that two periods share belongs to the later one, so it's only billed once.
pub fn Period.has_sample_date(self, date: Date) -> Bool { @start <= date < @end }

// Takes the readings of one meter, in any order. Those outside the period are ignored.
pub fn usage(readings: [Reading], period: Period) -> Usage {
  // A volume is always the difference between real readings on the period's first and last dates.
  claim if result is :measured(volume) {
    any opening in readings {
      any closing in readings {
        opening.date == period.start
          and closing.date == period.end
          and volume == closing.register - opening.register
      }
    }
  }

  log = readings.filter(reading => period.has_reading(reading)).sorted_by(reading => reading.date)
  opening = log.first_where(reading => reading.date == period.start)
    else return :unread(Defect { kind: :missing, date: period.start })
  closing = log.first_where(reading => reading.date == period.end)
    else return :unread(Defect { kind: :missing, date: period.end })
  if first_contradiction(log) is some(defect) { return :unread(defect) }

  :measured(closing.register - opening.register)
}

// Takes readings in order of date.
fn first_contradiction(log: [Reading]) -> Defect? {
  for at in 1..log.size {
    earlier = log[at - 1]
    later = log[at]
    if later.date == earlier.date and later.register != earlier.register {
      return Defect { kind: :conflicting, date: later.date }
    }

    if later.register < earlier.register { return Defect { kind: :backward, date: later.date } }
  }

  none
}
