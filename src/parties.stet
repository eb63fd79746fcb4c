// The people who apply, and the book that remembers them from one run to the next.
import json { Json }
import time { Date }
import ./offices { Office }
import ./production { Production, Service }
import ./refusals { Refusal }
import ./slots { Slot, When }
import ./terms/promises { service_due }
import ./watches { Watch }

pub type Id = Text where not it.is_blank(), "can't be blank"
pub type People = List<Text> where not it.is_empty(), "needs at least one name"

// One person, or a family that's seen together.
pub data Application {
  id: Id,
  people: People,
  travel_date: Date? = none,
  cannot_come: Set<Date> = Set(),
  wants_earlier: Bool = true,
}

pub Application is Json

pub data Appointment { slot: Slot, booked_on: Date }

pub Appointment is Json

// An earlier slot that's kept for a party until it answers. Its appointment stands meanwhile.
pub data Offer {
  slot: Slot,
  made_on: Date,
  answer_by: Date,
  is_for_emergency: Bool = false,  // It was made to an emergency, and stands only while it's one.
}

pub Offer is Json

// An answer names the slot that it's about, so that a late or repeated one can't be taken as
// agreement to a slot that the applicant never saw.
pub type Reply =
  | accept(When)   // Move my appointment to this offer.
  | decline(When)  // I can't come on the day of this offer.
  | rebook(When)   // I give up this appointment, but not my place in line.
  | cancel         // I no longer need an appointment, or to be watched.
  | expedite       // My appointment has begun, and I want express in place of standard.
  | travel(Trip)   // This is now my travel date.

pub Reply is Json { tag = :member("answer") }

pub data Trip { travel_date: Date }

// A reply that gave up an appointment but not its day, and the run that took it. If its counter had
// closed, the party may be given the same time at another, which a repeat of that reply would
// match.
pub data Rebooking { named: When, run: When }

// An application, and what has come of it so far.
pub data Party {
  application: Application,
  appointment: Appointment? = none,
  offer: Offer? = none,
  rebookings: List<Rebooking> = [],
  service: Service? = none,  // The last run's, for a traveler's appointment or one that had begun.
}

// The parties are in the order that they applied, which is their order in line.
pub data Book { last_run: When?, parties: List<Party>, watched: List<Watch> = [] }

pub Book is Json { is_saved = true }

pub fn Book.empty() -> Book { Book { last_run: none, parties: [] } }

// Returns the first day with an appointment that's after the last run's date and before today.
pub fn Book.first_day_skipped(self, today: Date) -> Date? {
  @parties
    .filter_map(party => party.appointment?.slot.date)
    .filter(date => date < today and not (@last_run is some(last) and date <= last.date))
    .min()
}

// The minutes of a day that are booked for these parties or offered to them.
pub spec fn promised(parties: [Party], date: Date) -> Int {
  parties.sum(party => party.booked_on(date)) + parties.sum(party => party.offered_on(date))
}

pub spec fn Party.booked_on(self, date: Date) -> Int {
  if @appointment is some(held) and held.slot.date == date { held.slot.minutes() } else { 0 }
}

pub spec fn Party.offered_on(self, date: Date) -> Int {
  if @offer is some(held) and held.slot.date == date { held.slot.minutes() } else { 0 }
}

pub fn Party.id(self) -> Str { @application.id }

pub fn Party.can_come(self, date: Date) -> Bool { not @application.cannot_come.has(date) }

// Says whether an appointment on this date would get the party its passports before any trip.
pub fn Party.is_in_time(self, production: Production, seen: Date) -> Bool {
  travel = @application.travel_date else return true
  production.is_in_time(:express, seen, travel)
}

// Says whether it would also leave the office's days to spare.
pub fn Party.is_safe(self, office: Office, seen: Date) -> Bool {
  travel = @application.travel_date else return true
  office.is_safe(:express, seen, travel)
}

// Says whether the party has an appointment that's in time.
pub fn Party.is_served(self, production: Production) -> Bool {
  @appointment is some(appointment) and @is_in_time(production, appointment.slot.date)
}

// Says whether the party would be better off with an appointment that it doesn't have. One whose
// appointment has become too late for its trip always would.
pub fn Party.is_looking(self, production: Production) -> Bool {
  @offer is none and (@application.wants_earlier or not @is_served(production))
}

// Says whether a slot on this date would be of use to the party, leaving aside any trip.
pub fn Party.would_take(self, date: Date) -> Bool {
  @can_come(date) and not (@appointment is some(appointment) and appointment.slot.date <= date)
}

pub fn Party.has_begun(self, now: When) -> Bool {
  @appointment is some(held) and held.slot.begins() < now
}

pub fn Party.has_passed(self, today: Date) -> Bool {
  @appointment is some(held) and held.slot.date < today
}

// Returns the service of the party's appointment. Each run names it afresh until it has begun. The
// report, the book and a new watch all get it from here.
pub fn Party.service_at(self, now: When, office: Office) -> Service? {
  claim result == service_due(office, now, self)

  if @has_begun(now) and @service is some(fixed) { return fixed }
  office.service_for((try @appointment).slot.date, @application.travel_date)
}

// Returns the party with its service recorded, unless it has no trip and is still to be seen.
pub fn Party.with_service(self, now: When, office: Office) -> Party {
  is_recorded = @application.travel_date is not none or @has_begun(now)
  Party { ..self, service: if is_recorded { @service_at(now, office) } else { none } }
}

// Says whether the appointment is in time by express, but has begun with a service that isn't.
pub fn Party.must_expedite(self, now: When, office: Office) -> Bool {
  seen = @appointment?.slot.date else return false
  travel = @application.travel_date else return false
  @has_begun(now)
    and @is_served(office.production)
    and @service_at(now, office) is some(service)
    and not office.production.is_in_time(service, seen, travel)
}

// Returns the offer that the party has gained, or else the appointment.
pub fn Party.gained_since(self, was: Party) -> Slot? {
  if @offer is some(offer) and was.offer != offer { return offer.slot }
  if was.appointment is none { @appointment?.slot } else { none }
}

// Returns the party as it stands now, or none if it has canceled or its appointment has passed. The
// reply comes first, so an answer that reached the desk while the office was closed still counts,
// as does a request to rebook a missed appointment.
pub fn Party.carried_to(take self, reply: Reply?, now: When, office: Office) -> Party? {
  // A service that's fixed is recorded before the trip can change, in case the book lacks it.
  if @has_begun(now) { @service = @service_at(now, office) }
  if reply is some(answer) { self = try @after_reply(answer, now, office) }
  if @has_passed(now.date) { return none }

  // A traveler whose trip has gone by still needs a passport, and stays in line as a routine
  // applicant.
  if @application.travel_date is some(travel) and travel < now.date {
    @application.travel_date = none
  }

  if @offer is some(offer) {
    // Someone who never answers would otherwise tie up one released slot after another.
    has_lapsed = offer.answer_by < now.date or offer.slot.begins() < now
    if has_lapsed { @application.wants_earlier = false }
    if has_lapsed or not @is_in_time(office.production, offer.slot.date) { @offer = none }
  }

  self
}

// Returns the party after its reply, or none if it has canceled. Expediting and changing the trip
// leave any offer unanswered.
fn Party.after_reply(take self, reply: Reply, now: When, office: Office) -> Party? {
  match reply {
    :accept(named) => {
      slot = @offered_slot(named)
      if named < now { fail Refusal.offer_has_passed(@id()) }
      @appointment = Appointment { slot, booked_on: now.date }
    }
    :decline(named) => @application.cannot_come.add(@offered_slot(named).date)
    :rebook(named) => {
      slot = @booked_slot(named)
      rebooking = Rebooking { named, run: now }
      if @rebookings.has(rebooking) { fail Refusal.already_rebooked(@id(), named) }
      if not @has_begun(now) and office.covers(slot) {
        @application.cannot_come.add(named.date)
      } else {
        @rebookings.push(rebooking)
      }

      @appointment = none
    }
    :cancel => return none
    :expedite => {
      if not @has_begun(now) or @application.travel_date is none {
        fail Refusal.cannot_expedite(@id())
      }

      if @service_at(now, office) == :express { fail Refusal.already_express(@id()) }
      @service = :express
      return self
    }
    :travel(trip) => {
      @application.travel_date = trip.travel_date
      return self
    }
  }

  @offer = none
  self
}

fn Party.booked_slot(self, named: When) -> Slot {
  if @appointment is some(held) and held.slot.begins() == named { return held.slot }
  fail Refusal.no_such_appointment(@id(), named)
}

fn Party.offered_slot(self, named: When) -> Slot {
  if @offer is some(offer) and offer.slot.begins() == named { return offer.slot }
  fail Refusal.no_such_offer(@id(), named)
}
