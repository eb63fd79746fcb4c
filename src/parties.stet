// The people who apply, and the book that remembers them from one run to the next.
import json { Json }
import time { Date }
import ./production { Production }
import ./slots { Slot, When }

pub type Id = Text where not it.is_blank(), "can't be blank"
pub type People = List<Text> where not it.is_empty(), "needs at least one name"

// One person, or a family that's seen together.
pub data Application {
  id: Id,
  people: People,
  travel_date: Date? = none,
  cannot_come: Set<Date> = Set(),
}

pub Application is Json

pub data Appointment { slot: Slot, booked_on: Date }

pub Appointment is Json

// An application, and what has come of it so far.
pub data Party { application: Application, appointment: Appointment? = none }

// The parties are in the order that they applied, which is their order in line.
pub data Book { last_run: When?, parties: List<Party> }

pub Book is Json { is_saved = true }

pub fn Book.empty() -> Book { Book { last_run: none, parties: [] } }

pub fn Party.id(self) -> Str { @application.id }

pub fn Party.can_come(self, date: Date) -> Bool { not @application.cannot_come.has(date) }

// Says whether an appointment on this date would get the party its passports before any trip.
pub fn Party.is_in_time(self, production: Production, seen: Date) -> Bool {
  travel = @application.travel_date else return true
  production.is_in_time(:express, seen, travel)
}

// Says whether the party has an appointment that's in time.
pub fn Party.is_served(self, production: Production) -> Bool {
  @appointment is some(appointment) and @is_in_time(production, appointment.slot.date)
}

// Returns the party as it stands on a later day, or none if its appointment has passed. A traveler
// whose trip has gone by still needs a passport, and keeps their place in line as a routine
// applicant.
pub fn Party.carried_to(take self, today: Date) -> Party? {
  if @appointment is some(appointment) and appointment.slot.date < today { return none }
  if @application.travel_date is some(travel) and travel < today { @application.travel_date = none }
  self
}
