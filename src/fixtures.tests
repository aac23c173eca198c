// Helpers that several modules' tests share.
import time { Date }
import ./quantities { Volume }
import ./readings { Period, Reading }

pub fn day(number: Int) -> Date { Date.of(2026, 7, number) else panic("July has that day") }

// From July 2 to July 30, which leaves a day outside it at each end.
pub fn july() -> Period { Period { start: day(2), end: day(30) } }

pub fn reading(meter: Str, number: Int, register: Volume) -> Reading {
  Reading { meter, date: day(number), register }
}
