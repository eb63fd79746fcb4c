// What the desk does in main.tests, on a simulated machine that has the files "book" and "office".
import json
import time { Date }
import server/scenarios { CommandResult, read_file, run_command, write_file }
import ./offices { Office, Shift }
import ./parties { Application }
import ./planner { Intake }
import ./production { Production }
import ./reports { Report }
import ./reserves { Policy }
import ./samples { intake_on, jan, shift }

// The weekdays from January 4 to February 5.
pub const weekdays: List<Int> =
  List.filled_by(33, n => 4 + n).filter(day => jan(day).weekday() <= 5)

pub const one_place_a_day: List<Shift> = [shift(weekdays, "09:00", "09:15")]
pub const two_places_a_day: List<Shift> = [shift(weekdays, "09:00", "09:30")]

pub fn write_office(
  take shifts: List<Shift> = two_places_a_day,
  reserve: u32 = 1,
  spare_days: u16 = 0,
  standard_days: u16 = 15,
  express_days: u16 = 2,
  holidays: [Int] = [],
) {
  production = Production {
    standard_days,
    express_days,
    delivery_days: 1,
    holidays: Set.of(holidays.map(day => jan(day))),
  }

  hours = Office { shifts, production, past_urgent: [reserve], policy: Policy { spare_days } }
  write_file("office", json.encode(hours))
}

pub fn run_intake(intake: Intake, options: Str = "") -> CommandResult {
  write_file("intake", json.encode(intake))
  run_command("plan book office intake {options}".trim())
}

// Runs an intake that has to succeed.
pub fn report_after(intake: Intake, options: Str = "") -> Report {
  outcome = run_intake(intake, "--json {options}")
  expect outcome.exit_code == 0
  json.decode<Report>(outcome.stdout)
}

pub fn dry_report(intake: Intake) -> Report { report_after(intake, "--dry-run") }

// Starts a new book, with these applicants in a run on January 4.
pub fn first_report(take applicants: List<Application>) -> Report {
  write_file("book", `{"parties":[]}`)
  report_after(intake_on(4, applicants))
}

// Runs an intake that has to be refused, also as a dry run, and returns the message.
pub fn refusal_of(intake: Intake) -> Text {
  before = read_file("book")
  outcome = run_intake(intake)
  expect outcome.exit_code == 1 and outcome.stdout == "" and read_file("book") == before
  expect run_intake(intake, "--dry-run") == outcome
  outcome.stderr
}

// Each of these shows one list of a report, with a line of text for each entry.

pub fn booked(desk: Report) -> List<Text> {
  desk.appointments.map(entry => "{entry.id} {entry.slot}")
}

pub fn timings(desk: Report) -> List<Text> {
  desk.appointments.map(entry => {
    "{entry.id} {entry.slot.date} {entry.service} {known(entry.arrives)} {entry.timing}"
  })
}

pub fn offered(desk: Report) -> List<Text> {
  desk.offers.map(offer => "{offer.id} {offer.slot.begins()} by {offer.answer_by}")
}

pub fn late_ones(desk: Report) -> List<Text> {
  desk.not_in_time.map(entry => "{entry.id} {entry.reason}")
}

pub fn watched(desk: Report) -> List<Text> {
  desk.watched.map(entry => "{entry.id} {entry.service} {known(entry.arrives)} {entry.timing}")
}

fn known(arrives: Date?) -> Date { arrives else panic("tests stay near 2027") }
