// A billing period, and which of the entries dated at its ends belong to it.
import time { Date }
import ./readings { Reading, Reset }

// Meters are due to be read on both of these dates, so one period's end is the next one's start.
pub data Period { start: Date, end: Date } where start < end, "must end after it starts"

pub fn Period.has_reading(self, reading: Reading) -> Bool { @start <= reading.date <= @end }

// A reading on a reset's date comes after it, so a reset on the first date is the last period's.
internal fn Period.has_reset(self, reset: Reset) -> Bool { @start < reset.date <= @end }

// A sample on the day that two periods share belongs to the later one, so it's only billed once.
pub fn Period.has_sample_date(self, date: Date) -> Bool { @start <= date < @end }
