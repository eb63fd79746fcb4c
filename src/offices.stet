// What the office tells the library about itself. Any of it may change from one run to the next.
import json { Json }
import time { Date }
import ./production { Production, Service, can_finish_early }
import ./reserves { PastCounts, Policy }
import ./slots { ClockTime, Slot }

pub data Office {
  shifts: List<Shift>,
  production: Production,
  past_urgent: PastCounts,
  policy: Policy = Policy {},
}

pub Office is Json

// The hours that one counter is open without a break, on each of some dates.
pub data Shift { counter: Text, opens: ClockTime, closes: ClockTime, dates: Set<Date> }
  where @opens.minute < @closes.minute, "must close after it opens"

pub spec fn counter_time(office: Office, date: Date) -> Int {
  office.shifts.sum(shift => {
    if shift.dates.has(date) { shift.closes.minute - shift.opens.minute } else { 0 }
  })
}

// The minutes that a coming day should hold for emergencies, if it has that many free.
pub spec fn reserve_due(office: Office, today: Date, date: Date) -> Int {
  opaque
  policy = office.policy
  days_ahead = date.day_number() - today.day_number()
  policy.share_left(policy.full_reserve(office.past_urgent), days_ahead) * policy.minutes_per_person
}

// Says that the whole slot is inside one shift.
pub spec fn is_covered(office: Office, slot: Slot) -> Bool {
  any shift in office.shifts {
    shift.counter == slot.counter
      and shift.dates.has(slot.date)
      and shift.opens.minute <= slot.start.minute
      and slot.end.minute <= shift.closes.minute
  }
}

// Says that these slots cover just what the office's shifts do on this date.
pub spec fn has_shifts(office: Office, date: Date, shifts: [Slot]) -> Bool {
  opaque
  every slot: Slot {
    (any shift in shifts { slot.is_within(shift) })
      == (slot.date == date and is_covered(office, slot))
  }
}

pub spec fn is_open(office: Office, date: Date) -> Bool {
  any shift in office.shifts { shift.dates.has(date) }
}

// Says that a shift on this date lasts at least this many minutes.
pub spec fn has_shift_of(office: Office, date: Date, minutes: Int) -> Bool {
  any shift in office.shifts {
    shift.dates.has(date) and shift.closes.minute - shift.opens.minute >= minutes
  }
}

pub spec fn is_longest_shift(office: Office, date: Date, minutes: Int) -> Bool {
  has_shift_of(office, date, minutes) and not has_shift_of(office, date, minutes + 1)
}

// Returns the dates from `first` on that have a shift, in order.
pub fn Office.open_dates(self, first: Date) -> List<Date> {
  claim every date: Date { result.has(date) == (date >= first and is_open(self, date)) }
  claim result.strictly_sorted((a, b) => a < b)

  var dates = Set<Date>()
  for at, shift in @shifts {
    invariant every date: Date {
      dates.has(date) == any i in 0..at { @shifts[i].dates.has(date) }
    }

    dates.add_all(shift.dates)
  }

  dates.keys().filter(date => date >= first).sorted()
}

pub fn Office.shifts_on(self, date: Date) -> List<Slot> {
  claim result.sum(slot => slot.minutes()) == counter_time(self, date)
  claim every minutes: Int {
    has_shift_of(self, date, minutes) == any shift in result { shift.minutes() >= minutes }
  }

  claim every slot: Slot {
    (any shift in result { slot.is_within(shift) })
      == (slot.date == date and is_covered(self, slot))
  }

  @shifts
    .filter(shift => shift.dates.has(date))
    .map(shift => Slot { date, counter: shift.counter, start: shift.opens, end: shift.closes })
}

pub fn Office.covers(self, slot: Slot) -> Bool {
  claim result == is_covered(self, slot)

  @shifts.any(shift => {
    shift.counter == slot.counter
      and shift.opens <= slot.start
      and slot.end <= shift.closes
      and shift.dates.has(slot.date)
  })
}

// Returns the minutes of the longest shift from `first` on, or none if there's no such shift.
pub fn Office.longest_shift(self, first: Date) -> Int? {
  claim every shift in @shifts {
    every date in shift.dates {
      date < first
        or result is some(longest) and shift.closes.minute - shift.opens.minute <= longest
    }
  }

  @shifts
    .filter(shift => shift.dates.any(date => date >= first))
    .map(shift => shift.closes.minute - shift.opens.minute)
    .max()
}

pub fn Office.minutes_for(self, people: Size) -> Int { people * @policy.minutes_per_person }

pub fn Office.is_safe(self, service: Service, seen: Date, travel: Date) -> Bool {
  @production.is_safe(service, seen, travel, @policy.spare_days)
}

// Express production is used only for a trip that standard wouldn't be safe for.
pub fn Office.service_for(self, seen: Date, travel_date: Date?) -> Service {
  claim (result is :express) == needs_express(self, seen, travel_date)

  travel = travel_date else return :standard
  if @is_safe(:standard, seen, travel) { :standard } else { :express }
}

pub spec fn needs_express(office: Office, seen: Date, travel_date: Date?) -> Bool {
  travel_date is some(travel)
    and not can_finish_early(office.production, :standard, seen, travel, office.policy.spare_days)
}
