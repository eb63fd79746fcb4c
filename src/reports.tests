import ./offices { Office }
import ./parties { Application, Book }
import ./production { Production }
import ./samples { applicant, intake_on, jan, office, slot, traveler }

fn first_plan(hours: Office, take applicants: List<Application>) -> Plan {
  planner.plan(Book.empty(), hours, intake_on(4, applicants))
}

fn outlooks(desk: Report) -> List<Text> {
  desk.appointments.map(entry => "{entry.id} {entry.service} {entry.timing}")
}

test "a day's totals show what's booked, offered, reserved and open" {
  desk = report(first_plan(office([5, 6], reserve: 2), [traveler("ann", 9)]))
  expect desk.days.map(day => (day.date, day.counter_minutes)) == [(jan(5), 60), (jan(6), 60)]
  expect desk.days.map(day => [day.booked_minutes, day.offered_minutes]) == [[0, 15], [15, 0]]
  expect desk.days.map(day => [day.reserved_minutes, day.open_minutes]) == [[15, 30], [30, 15]]
  expect desk.offers == [
    EarlierOffer { id: "ann", slot: slot(5, "09:00", "09:15"), is_new: true, answer_by: jan(5) },
  ]
}

test "appointments are in order of time, and use express production only where it's needed" {
  applicants = [applicant("ann"), traveler("bo", 17), traveler("cy", 16), traveler("di", 8)]
  desk = report(first_plan(office([5, 7]), applicants))
  expect outlooks(desk)
    == ["di express in_time", "ann standard no_trip", "bo standard in_time", "cy express in_time"]
  expect desk.appointments.filter_map(entry => entry.arrives) == [jan(7), jan(16), jan(16), jan(7)]
}

test "travelers who can't be served in time are listed with the reason" {
  applicants = [
    traveler("ann", 8, 4),
    traveler("bo", 8),
    traveler("cy", 6),
    traveler("di", 40),
    applicant("ed"),
  ]
  desk = report(first_plan(office([5]), applicants))
  expect desk.not_in_time == [
    NotInTime { id: "bo", travel_date: jan(8), reason: :no_room },
    NotInTime { id: "cy", travel_date: jan(6), reason: :too_soon },
  ]

  expect desk.waiting
    == [Waiting { id: "di", travel_date: jan(40) }, Waiting { id: "ed", travel_date: none }]
}

test "an appointment stops counting as a success when production slows" {
  hours = office([5, 6], reserve: 8)
  book = first_plan(hours, [traveler("ann", 9, 4), traveler("bo", 40)]).book()
  slower = Office { ..hours, production: Production { ..hours.production, express_days: 2 } }
  desk = report(planner.plan(book, slower, intake_on(5)))
  expect desk.appointments.map(entry => (entry.timing, entry.is_new)) == [(:too_late, false)]
  expect desk.not_in_time
    == [NotInTime { id: "ann", travel_date: jan(9), reason: :must_accept_offer }]
}

test "once appointments have begun, their timing follows the service that was last named" {
  var hours = office([5])
  applicants = [traveler("ann", 17), traveler("bo", 9), traveler("cy", 18), traveler("di", 19)]
  book = first_plan(hours, applicants).book()
  hours.production = Production { ..hours.production, standard_days: 11, express_days: 3 }
  hours.policy.spare_days = 1
  desk = report(planner.plan(book, hours, intake_on(5, time: "12:00")))
  expect outlooks(desk)
    == ["bo express too_late", "ann standard too_late", "cy standard tight", "di standard in_time"]
  expect desk.not_in_time.map(entry => "{entry.id} {entry.reason}")
    == ["ann must_expedite", "bo too_soon"]
}

test "an appointment that has begun stays on express, even if its trip has gone by" {
  var hours = office([6]), book = first_plan(hours, [traveler("ann", 12)]).book()
  if each(false, true) {
    hours.production.standard_days = 1
  } else {
    book.parties[0].application.travel_date = jan(5)
  }

  for _ in 0..2 {
    planned = planner.plan(book, hours, intake_on(6, time: "12:00"))
    expect report(planned).appointments.map(entry => entry.service) == [:express]
    book = planned.book()
  }
}
