// The coming days on which the office is open, each with its reserve.
import time { Date }
import ./days { Day }
import ./offices {
  Office, counter_time, has_shifts, is_covered, is_longest_shift, is_open, reserve_due,
}
import ./refusals { Refusal }
import ./slots { ClockTime, Slot, are_apart }

pub type Calendar { pub readonly days: Map<Date, Day> }
  claim every j in 0..@days.size {
    every i in 0..j { @days.entry_list()[i].key < @days.entry_list()[j].key }
  }
  claim every date, day in @days {
    every slot: Slot {
      if day.is_free(slot) { slot.date == date }
    }
  }

pub spec fn Calendar.counter_on(self, date: Date) -> Int {
  if @days.get(date) is some(day) { day.counter_minutes } else { 0 }
}

pub spec fn Calendar.taken_on(self, date: Date) -> Int {
  if @days.get(date) is some(day) { day.taken_minutes } else { 0 }
}

pub spec fn Calendar.reserved_on(self, date: Date) -> Int {
  if @days.get(date) is some(day) { day.reserved_minutes() } else { 0 }
}

pub spec fn Calendar.is_free(self, slot: Slot) -> Bool {
  @days.get(slot.date) is some(day) and day.is_free(slot)
}

pub spec fn Calendar.covers(self, slot: Slot) -> Bool {
  @days.get(slot.date) is some(day) and day.covers(slot)
}

pub spec fn Calendar.has_days_of(self, other: Calendar) -> Bool {
  every date: Date {
    @days.has(date) == other.days.has(date)
      and identical(@days.get(date)?.shifts, other.days.get(date)?.shifts)
      and @days.get(date)?.longest_shift == other.days.get(date)?.longest_shift
      and @days.get(date)?.minutes_to_hold == other.days.get(date)?.minutes_to_hold
      and @days.get(date)?.minutes_per_person == other.days.get(date)?.minutes_per_person
  }
}

// Says that a slot is free, and that its day has that much time which isn't held or saved up.
pub spec fn Calendar.is_released(self, slot: Slot) -> Bool {
  @days.get(slot.date) is some(day) and day.is_free(slot) and slot.minutes() <= day.open_minutes()
}

pub spec fn Calendar.releases_no_more_than(self, earlier: Calendar) -> Bool {
  every slot: Slot {
    if @is_released(slot) { earlier.is_released(slot) }
  }
}

// Says that a slot can be taken out of released time alone.
pub spec fn Calendar.can_spare(self, slot: Slot) -> Bool {
  @days.get(slot.date) is some(day)
    and day.fits_neatly(slot)
    and slot.minutes() <= day.open_minutes()
}

// Says that the calendar has each day from today on that the office is open, with its reserve.
pub spec fn Calendar.follows(self, office: Office, today: Date) -> Bool {
  every date: Date {
    @days.has(date) == (date >= today and is_open(office, date))
      and if @days.get(date) is some(day) {
        day.counter_minutes == counter_time(office, date)
          and day.minutes_to_hold == reserve_due(office, today, date)
          and day.minutes_per_person == office.policy.minutes_per_person
          and is_longest_shift(office, date, day.longest_shift)
          and has_shifts(office, date, day.shifts)
      }
  }
}

// Lays out the days from today on, with nothing taken yet.
pub fn Calendar.new(office: Office, today: Date) -> Calendar {
  claim if fails refusal {
    refusal is :shifts_overlap(first, _)
      and first.date >= today
      and not are_apart(office.shifts_on(first.date))
  }

  claim if succeeds { result.follows(office, today) }
  claim if succeeds {
    every date: Date {
      result.taken_on(date) == 0 and result.counter_on(date) <= counter_time(office, date)
    }
  }

  claim if succeeds {
    every slot: Slot {
      result.is_free(slot) == (slot.date >= today and is_covered(office, slot))
    }
  }

  policy = office.policy
  full_reserve = policy.full_reserve(office.past_urgent)
  last_held = policy.places_to_hold(full_reserve, 1)
  var days = Map<Date, Day>()
  dates = office.open_dates(today)
  for at, date in dates {
    invariant every each: Date { days.has(each) == dates[..at].has(each) }
    invariant days.size == at and every i in 0..at { days.entry_list()[i].key == dates[i] }
    invariant every each, day in days {
      day.taken_minutes == 0 and day.counter_minutes == counter_time(office, each)
    }

    invariant every each, day in days {
      day.minutes_to_hold == reserve_due(office, today, each)
        and day.minutes_per_person == policy.minutes_per_person
        and is_longest_shift(office, each, day.longest_shift)
        and has_shifts(office, each, day.shifts)
    }

    invariant every each, day in days {
      every slot: Slot {
        day.is_free(slot) == (slot.date == each and is_covered(office, slot))
      }
    }

    shifts = office.shifts_on(date)
    refuse_overlaps(shifts)
    held = policy.places_to_hold(full_reserve, time.days_between(today, date))
    days[date] = Day.new(shifts, policy.minutes_per_person, held, last_held)
  }

  Calendar { days }
}

fn refuse_overlaps(shifts: [Slot]) {
  proved require every shift in shifts { shift.date == shifts[0].date }
  claim succeeds == are_apart(shifts)
  claim if fails refusal { refusal is :shifts_overlap(first, _) and shifts.has(first) }

  sorted = shifts.sorted_by(shift => (shift.counter[..], shift.start.minute))
  for at in 1..sorted.size {
    invariant every j in 0..min(at, sorted.size) {
      every i in 0..j {
        sorted[i].counter != sorted[j].counter or sorted[i].end.minute <= sorted[j].start.minute
      }
    }

    (earlier, later) = (sorted[at - 1], sorted[at])
    if earlier.counter == later.counter and later.start < earlier.end {
      fail Refusal.shifts_overlap(earlier, later)
    }
  }
}

// Says whether a day has a shift this long. One that's after the last listed day may yet get any.
pub fn Calendar.may_have_shift(self, date: Date, minutes: Int) -> Bool {
  if @days.get(date) is some(day) { return minutes <= day.longest_shift }
  @days.is_empty() or date > @days.key_at(@days.size - 1)
}

// Marks a slot as taken, and says whether all of it was free. If it wasn't, nothing changes.
pub fn Calendar.occupy(edit self, slot: Slot) -> Bool {
  claim @has_days_of(old self)
  claim every date: Date { @counter_on(date) == (old self).counter_on(date) }
  claim every date: Date {
    @taken_on(date)
      == (old self).taken_on(date) + if result and date == slot.date { slot.minutes() } else { 0 }
  }

  claim result == (old self).is_free(slot)
  claim if (old self).can_spare(slot) { @releases_no_more_than(old self) }
  claim if (old self).can_spare(slot) {
    every date: Date { @reserved_on(date) == (old self).reserved_on(date) }
  }

  claim every other: Slot {
    @is_free(other) == ((old self).is_free(other) and not (result and other.overlaps(slot)))
  }

  edit day = @days.get(slot.date) else return false
  day.occupy(slot)
}

// Frees a slot that was taken.
pub fn Calendar.vacate(edit self, slot: Slot) {
  proved require @covers(slot) and every other: Slot {
    if @is_free(other) { @covers(other) and not other.overlaps(slot) }
  }

  claim @has_days_of(old self)
  claim every date: Date { @counter_on(date) == (old self).counter_on(date) }
  claim every date: Date {
    @taken_on(date)
      == (old self).taken_on(date) - if date == slot.date { slot.minutes() } else { 0 }
  }

  claim every other: Slot {
    @is_free(other) == ((old self).is_free(other) or (old @days)[slot.date].lacks_only(slot, other))
  }

  @days[slot.date].vacate(slot)
}

pub fn Calendar.save_up(edit self, date: Date, minutes: Int) {
  claim @has_days_of(old self)
  claim every other: Date { @counter_on(other) == (old self).counter_on(other) }
  claim every other: Date { @taken_on(other) == (old self).taken_on(other) }
  claim @releases_no_more_than(old self)
  claim every other: Date { @reserved_on(other) == (old self).reserved_on(other) }
  claim every slot: Slot { @is_free(slot) == (old self).is_free(slot) }

  @days[date].save_up(minutes)
}

// Gives up the free time that has already gone by today.
pub fn Calendar.close_before(edit self, today: Date, now: ClockTime) {
  claim @has_days_of(old self)
  claim every date: Date { @counter_on(date) == (old self).counter_on(date) }
  claim every date: Date { @taken_on(date) == (old self).taken_on(date) }
  claim every slot: Slot {
    @is_free(slot)
      == ((old self).is_free(slot) and (slot.date != today or slot.start.minute >= now.minute))
  }

  if edit @days.get(today) is some(day) { day.close_before(now) }
}
