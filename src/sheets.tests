import ./offices { Office }
import ./parties { Book }
import ./planner { Intake, plan }
import ./samples { applicant, intake_on, jan, office, traveler }
import ./watches { Watch }

fn sheet_after(book: Book, hours: Office, intake: Intake) -> Text {
  sheet(reports.report(plan(book, hours, intake)))
}

test "the sheet flags an appointment that's too late, and shows the offer that would do" {
  var hours = office([5, 6], reserve: 8)
  book = plan(Book.empty(), hours, intake_on(4, [traveler("ann", 9)])).book()

  hours.production.express_days = 2
  expected = """
    Plan of 2027-01-05 (* marks what was made today)

    Cannot be served in time:
    id   travels     why
    ann  2027-01-09  the appointment is too late, but the offer would be in time

    Appointments:
    id   when                         people  service  arrives     travels
    ann  2027-01-06 09:00-09:15 at A  ann 1   express  2027-01-09  2027-01-09 TOO LATE

    Offers of earlier dates:
    id     when                         answer by
    ann *  2027-01-05 09:45-10:00 at A  2027-01-05

    Waiting: none

    Minutes:
    date        counter  booked  offered  reserved  saved  open
    2027-01-05       60       0       15         0      0    45
    2027-01-06       60      15        0        45      0     0

    """

  expect sheet_after(book, hours, intake_on(5)) == expected
}

test "the sheet shows the minutes that are saved up for a family" {
  intake = intake_on(4, [applicant("ann", 2)])
  printed = sheet_after(Book.empty(), office([9], reserve: 3), intake)
  expect printed.ends_with("2027-01-09       60       0        0        45     15     0\n")
}

test "an id or a name can't add a row to the sheet" {
  printed = ["ann\nbo", "ann"].map(
    id => sheet_after(Book.empty(), office([5]), intake_on(4, [applicant(id)]))
  )
  expect printed[0].lines().size == printed[1].lines().size
}

test "the sheet flags an appointment that's tight" {
  var hours = office([5])
  hours.policy.spare_days = 1
  intake = intake_on(4, [traveler("ann", 8), traveler("bo", 9)])

  printed = sheet_after(Book.empty(), hours, intake)
  expect printed.contains("ann 1   express  2027-01-07  2027-01-08 TIGHT\n")
  expect printed.contains("bo 1    express  2027-01-07  2027-01-09\n")
}

test "the sheet shows who is watched by travel date and id, and lists the late after the line" {
  var hours = office([30]), book = Book.empty()
  hours.policy.spare_days = 1
  for (id, travel_day) in [("ed", 30), ("di", 17), ("cy", 16), ("bo", 16), ("zoe", 10)] {
    book.watched.push(Watch { id, seen: jan(5), travel_date: jan(travel_day), ordered: :standard })
  }

  expected = """
    Plan of 2027-01-08 (* marks what was made today)

    Cannot be served in time:
    id   travels     why
    ann  2027-01-20  there's no room on a day that would be in time
    zoe  2027-01-10  the passports will be too late, even by express
    bo   2027-01-16  the passports will be too late, but expediting them today would be in time
    cy   2027-01-16  the passports will be too late, but expediting them today would be in time

    Appointments: none

    Offers of earlier dates: none

    Waiting: none

    Watched:
    id   service   arrives     travels
    zoe  standard  2027-01-16  2027-01-10 TOO LATE
    bo   standard  2027-01-16  2027-01-16 TOO LATE
    cy   standard  2027-01-16  2027-01-16 TOO LATE
    di   standard  2027-01-16  2027-01-17 TIGHT
    ed   standard  2027-01-16  2027-01-30

    Minutes:
    date        counter  booked  offered  reserved  saved  open
    2027-01-30       60       0        0         0      0    60

    """

  intake = intake_on(8, [traveler("ann", 20)])
  expect sheet_after(book, hours, intake) == expected
}
