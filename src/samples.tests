// Values that the tests of several modules share.
import time { Date }
import ./offices { Office, Shift }
import ./parties { Application, Reply, Trip }
import ./planner { Intake }
import ./production { Production }
import ./reserves { Policy }
import ./slots { ClockTime, Slot, When }

// Returns a day of 2027, counted from January 1. January 4 and 11 are Mondays.
pub fn jan(day: Int) -> Date {
  Date { year: 2027, month: 1, day: 1 }.plus_days(day - 1) else panic("tests stay near 2027")
}

pub fn at(text: Str) -> ClockTime { ClockTime.read(text) else panic("tests write valid times") }

pub fn when(day: Int, time: Str) -> When { When { date: jan(day), time: at(time) } }

pub fn slot(day: Int, start: Str, end: Str, counter: Str = "A") -> Slot {
  Slot { date: jan(day), counter, start: at(start), end: at(end) }
}

pub fn shift(days: [Int], opens: Str, closes: Str, counter: Str = "A") -> Shift {
  Shift { counter, opens: at(opens), closes: at(closes), dates: Set.of(days.map(day => jan(day))) }
}

// Returns an office with four places on each of these days. The full reserve is released over two
// days, and an express passport arrives two days after the appointment, even over a weekend.
pub fn office(days: [Int], reserve: u32 = 0) -> Office {
  Office {
    shifts: [shift(days, "09:00", "10:00")],
    production: Production { standard_days: 10, express_days: 1, delivery_days: 1, weekend: [] },
    past_urgent: [reserve],
    policy: Policy { urgent_days: 2 },
  }
}

pub fn applicant(id: Str, size: Size = 1) -> Application {
  Application { id, people: List.filled_by(size, n => "{id} {n + 1}") }
}

pub fn traveler(id: Str, travel_day: Int, size: Size = 1) -> Application {
  Application { ..applicant(id, size), travel_date: jan(travel_day) }
}

pub fn away_on(take application: Application, days: [Int]) -> Application {
  Application { ..application, cannot_come: Set.of(days.map(day => jan(day))) }
}

pub fn travels_on(day: Int) -> Reply { :travel(Trip { travel_date: jan(day) }) }

pub fn intake_on(
  day: Int,
  take applicants: List<Application> = [],
  replies: [(Str, Reply)] = [],
  time: Str = "00:00",
  skip_to: Int? = none,
) -> Intake {
  var intake = Intake {
    date: jan(day),
    time: at(time),
    skip_to: skip_to.map(to => jan(to)),
    applicants,
  }

  for (id, reply) in replies { intake.replies[id] = reply }
  intake
}
