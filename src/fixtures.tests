// Helpers that several modules' tests share.
import time { Date }
import ./meters { Meter }
import ./quantities { Volume }
import ./readings { Period, Reading }

pub fn day(number: Int) -> Date { Date.of(2026, 7, number) else panic("July has that day") }

// From July 2 to July 30, which leaves a day outside it at each end.
pub fn july() -> Period { Period { start: day(2), end: day(30) } }

pub fn reading(meter: Str, number: Int, register: Volume) -> Reading {
  Reading { meter, date: day(number), register }
}

// Gives each meter an opening and a closing reading that differ by its volume.
pub fn readings_of(volumes: [(Str, Volume)]) -> List<Reading> {
  volumes.flat_map(((id, volume)) => [reading(id, 2, 5000), reading(id, 30, 5000 + volume)])
}

pub fn meter(id: Str, take submeters: List<Meter> = []) -> Meter { Meter { id, submeters } }

pub fn tower_meter(id: Str, tower: Str, take submeters: List<Meter> = []) -> Meter {
  Meter { id, tower: Text(tower), submeters }
}
