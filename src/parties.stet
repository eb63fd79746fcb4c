// The people who apply, and the book that remembers them from one run to the next.
import json { Json }
import time { Date }
import ./slots { Slot, When }

pub type Id = Text where not it.is_blank(), "can't be blank"
pub type People = List<Text> where not it.is_empty(), "needs at least one name"

// One person, or a family that's seen together.
pub data Application { id: Id, people: People, cannot_come: Set<Date> = Set() }

pub Application is Json

pub data Appointment { slot: Slot, booked_on: Date }

pub Appointment is Json

// An application, and what has come of it so far.
pub data Party { application: Application, appointment: Appointment? = none }

// The parties are in the order that they applied, which is their order in line.
pub data Book { last_run: When?, parties: List<Party> }

pub Book is Json { is_saved = true }

pub fn Book.empty() -> Book { Book { last_run: none, parties: [] } }

pub fn Party.id(self) -> Str { @application.id }

pub fn Party.can_come(self, date: Date) -> Bool { not @application.cannot_come.has(date) }

// Returns the party as it stands on a later day, or none if its appointment has passed.
pub fn Party.carried_to(take self, today: Date) -> Party? {
  if @appointment is some(appointment) and appointment.slot.date < today { return none }
  self
}
