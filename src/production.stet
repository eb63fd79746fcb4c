// How long it takes to make a passport and deliver it, and so whether an appointment is in time.
import json { Json }
import time { Date, DayNumber }

const last_day = Date { year: 9999, month: 12, day: 31 }.day_number()

pub type Service = standard | express
pub type Weekday = monday | tuesday | wednesday | thursday | friday | saturday | sunday

// The times are in working days, counted from the day after the appointment.
pub data Production {
  standard_days: u16,
  express_days: u16,
  delivery_days: u16,
  weekend: List<Weekday> = [:saturday, :sunday],
  holidays: Set<Date> = Set(),
}
  where @express_days <= @standard_days, "express production can't be slower than standard",
    not Weekday.all.all(day => @weekend.has(day)), "the week needs a working day"

pub Production is Json

// The spec's meaning of "in time".
pub spec fn can_finish(production: Production, service: Service, seen: Date, travel: Date) -> Bool {
  can_finish_early(production, service, seen, travel, 0)
}

// Says that the appointment is before the travel date, and that the days strictly between the two
// include enough working days to make the passport and deliver it, with this many to spare.
pub spec fn can_finish_early(
  production: Production,
  service: Service,
  seen: Date,
  travel: Date,
  spare_days: Int,
) -> Bool {
  making = if service is :express { production.express_days } else { production.standard_days }
  seen.day_number() < travel.day_number()
    and working_days(production, seen.day_number() + 1, travel.day_number())
      >= making + production.delivery_days + spare_days
}

// Counts the working days from one day number up to, but not including, another.
pub spec fn working_days(production: Production, from: Int, to: Int) -> Int {
  range_list(from, to).count(day => DayNumber.of(day) is some(n) and production.works_on(n))
}

// The number that `Date.weekday` gives this day, whatever order Weekday's cases are in.
pub spec fn weekday_number(day: Weekday) -> Int {
  match day {
    :monday => 1
    :tuesday => 2
    :wednesday => 3
    :thursday => 4
    :friday => 5
    :saturday => 6
    :sunday => 7
  }
}

pub fn Production.works_on(self, day: DayNumber) -> Bool {
  claim result
    == not (@holidays.has(Date.from_day_number(day))
      or any off in @weekend { weekday_number(off) == Date.from_day_number(day).weekday() })

  date = Date.from_day_number(day)
  not @weekend.has(Weekday.all[date.weekday() - 1]) and not @holidays.has(date)
}

fn Production.days_for(self, service: Service) -> Size {
  making = match service {
    :standard => @standard_days
    :express => @express_days
  }

  Int(making) + @delivery_days
}

// Returns the day that's this many working days after `from`, or none if that's later than `last`.
// Much of a large run is spent here, which is why it's inline and counts down.
inline fn Production.count_on(self, from: DayNumber, days: Size, last: DayNumber) -> DayNumber? {
  proved require from <= last
  claim if result is some(day) { from <= day <= last }
  claim every end in from + 1..=last + 1 {
    (working_days(self, from + 1, end) >= days) == (result is some(day) and day < end)
  }

  if days == 0 { return from }
  var left = days
  for day in from + 1..last + 1 {
    if not @works_on(day) { continue }
    left -= 1
    if left == 0 { return day }
  }

  none
}

// Returns the day that a passport reaches an applicant who is seen on the given day, or none if
// that's after the year 9999.
pub fn Production.arrival(self, service: Service, seen: Date) -> Date? {
  claim every travel: Date {
    can_finish(self, service, seen, travel) == (result is some(date) and date < travel)
  }

  Date.from_day_number(try @count_on(seen.day_number(), @days_for(service), last_day))
}

// Says whether a passport ordered on the day `seen` arrives before the travel date. One that
// arrives on the travel date is too late, since the flight may leave before the mail comes.
pub fn Production.is_in_time(self, service: Service, seen: Date, travel: Date) -> Bool {
  claim result == can_finish(self, service, seen, travel)

  @arrival(service, seen) is some(date) and date < travel
}

// Says whether a passport would still be in time if it arrived `spare_days` working days later.
pub fn Production.is_safe(
  self,
  service: Service,
  seen: Date,
  travel: Date,
  spare_days: u16,
) -> Bool {
  claim result == can_finish_early(self, service, seen, travel, spare_days)

  needed = @days_for(service) + spare_days
  time.days_between(seen, travel) > needed
    and @count_on(seen.day_number(), needed, travel.day_number() - 1) is not none
}

// If an appointment would be in time, or safe, so would any earlier one.
pub proof fn sooner_can_finish(
  production: Production,
  service: Service,
  sooner: Date,
  later: Date,
  travel: Date,
  spare_days: Int,
) {
  about can_finish_early(production, service, sooner, travel, spare_days),
    can_finish_early(production, service, later, travel, spare_days)
  claim if sooner <= later and can_finish_early(production, service, later, travel, spare_days) {
    can_finish_early(production, service, sooner, travel, spare_days)
  }
}
