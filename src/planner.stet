// The library's entry point: `plan` takes the book, the office and the day's intake, and shares out
// the counter time.
import json { Json }
import time { Date }
import ./calendars { Calendar }
import ./offices { Office }
import ./parties { Application, Appointment, Book, Party }
import ./refusals { Refusal }
import ./slots { ClockTime, Slot, When }

// What has reached the desk since the last run.
pub data Intake {
  date: Date,
  time: ClockTime = ClockTime { minute: 0 },
  applicants: List<Application> = [],
}

pub Intake is Json

pub type Plan {
  pub readonly office: Office,
  pub readonly now: When,
  pub readonly parties: List<Party>,
  pub readonly calendar: Calendar,
}

// Fails with a Refusal if the inputs contradict each other.
pub fn plan(book: Book, office: Office, intake: Intake) -> Plan {
  now = When { date: intake.date, time: intake.time }
  if book.last_run is some(last) and now < last { fail Refusal.before_last_run(last) }

  // With a mistyped year, every appointment would otherwise leave the book as one that has passed.
  longest_shift = office.longest_shift(now.date) else fail Refusal.no_coming_shifts(now.date)

  newcomers = intake.applicants.map(application => Party { application })
  line = book.parties.filter_map(party => party.carried_to(now.date)) + newcomers
  refuse_repeated_ids(line)
  for application in intake.applicants {
    if office.minutes_for(application.people.size) > longest_shift {
      fail Refusal.longer_than_any_shift(application.id)
    }

    if application.travel_date is some(travel) and travel < now.date {
      fail Refusal.travel_date_passed(application.id)
    }
  }

  // Newcomers are at the end of the line, so each pass reaches them last.
  var planned = Plan.seat(office, now, line)
  for at in 0..planned.parties.size { planned.give_urgent_time(at) }
  for at in 0..planned.parties.size { planned.give_open_time(at) }
  planned
}

// Returns what to pass to the next run.
pub fn Plan.book(self) -> Book { Book { last_run: @now, parties: @parties } }

// A traveler is urgent if waiting for a day beyond the policy's `urgent_days` would be too late.
// Others can't use the reserve, or trips that are months away would drain it.
pub fn Plan.is_urgent(self, party: Party) -> Bool {
  if party.application.travel_date is none { return false }
  beyond = @now.date.plus_days(Int(@office.policy.urgent_days) + 1) else return true
  for date, _ in @calendar.days {
    if date >= beyond and party.can_come(date) {
      return not party.is_in_time(@office.production, date)
    }
  }

  not party.is_in_time(@office.production, beyond)
}

fn refuse_repeated_ids(line: [Party]) {
  var ids = Set<Text>()
  for party in line {
    if not ids.add(party.id()) { fail Refusal.id_in_use(party.id()) }
  }
}

// Starts a plan in which everyone has what they were already promised.
fn Plan.seat(office: Office, now: When, take line: List<Party>) -> Plan {
  var calendar = Calendar(office, now.date), displaced = List<Text>()
  for party in line {
    if party.appointment is some(appointment) and not calendar.occupy(appointment.slot) {
      displaced.push(party.id())
    }
  }

  if not displaced.is_empty() { fail Refusal.no_counter_for(displaced) }
  calendar.close_before(now.date, now.time)
  Plan { office, now, parties: line, calendar }
}

fn Plan.give_urgent_time(edit self, at: Size) {
  party = @parties[at]
  if party.appointment is not none or not @is_urgent(party) { return }
  if @last_slot_in_time(party) is some(slot) { @give(at, slot) }
}

// Taking the last day that will do leaves the nearer reserves for people who must leave sooner.
fn Plan.last_slot_in_time(self, party: Party) -> Slot? {
  minutes = @office.minutes_for(party.application.people.size)
  var last: Slot? = none
  for _, day in @calendar.days {
    slot = day.find(minutes, :reserve_too) else continue
    if not party.is_in_time(@office.production, slot.date) { break }
    if party.can_come(slot.date) { last = slot }
  }

  last
}

fn Plan.give_open_time(edit self, at: Size) {
  if @parties[at].appointment is not none { return }
  if @first_open_slot(@parties[at]) is some(slot) { @give(at, slot) }
}

// Today is left out, since people need notice. What's left of today is kept for emergencies.
fn Plan.first_open_slot(self, party: Party) -> Slot? {
  minutes = @office.minutes_for(party.application.people.size)
  for date, day in @calendar.days {
    if date == @now.date or not party.can_come(date) { continue }
    slot = day.find(minutes, :open_time) else continue
    return if party.is_in_time(@office.production, slot.date) { slot } else { none }
  }

  none
}

fn Plan.give(edit self, at: Size, slot: Slot) {
  if not @calendar.occupy(slot) { panic("a slot that was just found is free") }
  @parties[at].appointment = Appointment { slot, booked_on: @now.date }
}
