// What the office tells the library about itself. Any of it may change from one run to the next.
import json { Json }
import time { Date }
import ./production { Production }
import ./reserves { PastCounts, Policy }
import ./slots { ClockTime, Slot }

pub data Office {
  shifts: List<Shift>,
  production: Production,
  past_urgent: PastCounts,
  policy: Policy = Policy {},
}

pub Office is Json

// The hours that one counter is open without a break, on each of some dates.
pub data Shift { counter: Text, opens: ClockTime, closes: ClockTime, dates: Set<Date> }
  where @opens.minute < @closes.minute, "must close after it opens"

pub spec fn counter_time(office: Office, date: Date) -> Int {
  office.shifts.sum(shift => {
    if shift.dates.has(date) { shift.closes.minute - shift.opens.minute } else { 0 }
  })
}

// Returns the dates from `first` on that have a shift, in order.
pub fn Office.open_dates(self, first: Date) -> List<Date> {
  var dates = Set<Date>()
  for shift in @shifts { dates.add_all(shift.dates) }
  dates.keys().filter(date => date >= first).sorted()
}

pub fn Office.shifts_on(self, date: Date) -> List<Slot> {
  claim result.sum(slot => slot.minutes()) == counter_time(self, date)

  @shifts
    .filter(shift => shift.dates.has(date))
    .map(shift => Slot { date, counter: shift.counter, start: shift.opens, end: shift.closes })
}

// Returns the minutes of the longest shift from `first` on, or none if there's no such shift.
pub fn Office.longest_shift(self, first: Date) -> Int? {
  @shifts
    .filter(shift => shift.dates.any(date => date >= first))
    .map(shift => shift.closes.minute - shift.opens.minute)
    .max()
}

pub fn Office.minutes_for(self, people: Size) -> Int { people * @policy.minutes_per_person }
