// Values that the tests of several modules share.
import time { Date }
import ./slots { ClockTime, Slot }

// Returns a day of 2027, counted from January 1. January 4 and 11 are Mondays.
pub fn jan(day: Int) -> Date {
  Date { year: 2027, month: 1, day: 1 }.plus_days(day - 1) else panic("tests stay near 2027")
}

pub fn at(text: Str) -> ClockTime { ClockTime.read(text) else panic("tests write valid times") }

pub fn slot(day: Int, start: Str, end: Str, counter: Str = "A") -> Slot {
  Slot { date: jan(day), counter, start: at(start), end: at(end) }
}
