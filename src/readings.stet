// What's recorded at a meter, and what can be wrong with that record.
import json { Json }
import time { Date }
import ./quantities { Volume }

// What a meter's cumulative register showed on a date.
pub data Reading { meter: Text, date: Date, register: Volume }

// A register that was replaced or rolled over, with the old one's last figure and the new one's
// first.
pub data Reset { meter: Text, date: Date, from: Volume, to: Volume }

internal fn Reset.reading_of(self, register: Volume) -> Reading {
  Reading { meter: @meter, date: @date, register }
}

// Why a meter's readings don't give a volume, and the date to look at.
pub data Defect is Json { kind: DefectKind, date: Date }

pub Defect is Shown {
  fn text(self) -> Text { "{@kind.description} on {@date}" }
}

pub table DefectKind | description: Str {
  missing            | "has no reading"
  conflicting        | "has different readings"
  backward           | "has run backward"
}
