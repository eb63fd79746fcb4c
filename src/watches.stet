// Travelers who have been seen, and whose trips are still to come.
import time { Date }
import ./offices { Office }
import ./parties { Id, Party, Reply }
import ./production { Production, Service }
import ./refusals { Refusal }
import ./slots { When }
import ./terms/grounds { watch_refuses_reply, watch_takes_reply }
import ./terms/promises { arrives_before, arrives_safely, first_watch, watch_after_reply }

pub data Watch {
  id: Id,
  seen: Date,
  travel_date: Date,
  ordered: Service,  // What was named for the appointment.
  expedited_on: Date? = none,
}

// Returns the watch of a traveler who leaves the line today because their appointment has passed.
// The reply can keep them in line, or give them a trip, but the watch hasn't taken it yet.
pub fn Watch.begin(party: Party, reply: Reply?, now: When, office: Office) -> Watch? {
  claim result
    == if reply is some(:accept(_) | :rebook(_)) {
      none
    } else {
      first_watch(office, party, reply, now.date)
    }

  if not party.has_passed(now.date) or reply is some(:accept(_) | :rebook(_)) { return none }
  travel_date = if reply is some(:travel(trip)) {
    trip.travel_date
  } else {
    try party.application.travel_date
  }

  Watch {
    id: party.application.id,
    seen: (try party.appointment).slot.date,
    travel_date,
    ordered: try party.service_at(now, office),
  }
}

// Each reply is taken once. Says whether that's by the party's new watch, and not by the line.
pub fn is_for_new_watch(reply: Reply?, party: Party, today: Date) -> Bool {
  party.has_passed(today) and match reply {
    some(:travel(_)) => true
    some(:cancel | :expedite) => party.application.travel_date is not none
    // Only the line has the slots that these name.
    some(:accept(_) | :decline(_) | :rebook(_)) | none => false
  }
}

// Returns the watch after the party's reply, or none if it has canceled.
pub fn Watch.after_reply(take self, reply: Reply?, today: Date) -> Watch? {
  claim if succeeds {
    result == watch_after_reply(old self, reply, today) and watch_takes_reply(old self, reply)
  }

  claim if fails refusal { watch_refuses_reply(refusal, old self, reply) }

  match reply {
    none => {}
    some(:cancel) => return none
    some(:expedite) => {
      if @service() is :express { fail Refusal.already_express(@id) }
      @expedited_on = today
    }
    some(:travel(trip)) => @travel_date = trip.travel_date
    some(:accept(_) | :decline(_) | :rebook(_)) => fail Refusal.has_left_line(@id)
  }

  self
}

pub fn Watch.service(self) -> Service {
  if @expedited_on is none { @ordered } else { :express }
}

// Expedited passports come by whichever service is sooner. This is none after the year 9999.
pub fn Watch.arrival(self, production: Production) -> Date? {
  claim every date: Date {
    arrives_before(production, self, date) == (result is some(arrives) and arrives < date)
  }

  as_ordered = production.arrival(@ordered, @seen)
  expedited_on = @expedited_on else return as_ordered
  by_express = production.arrival(:express, expedited_on) else return as_ordered
  if as_ordered is some(date) and date < by_express { date } else { by_express }
}

pub fn Watch.is_safe(self, office: Office) -> Bool {
  claim result == arrives_safely(office, self)

  office.is_safe(@ordered, @seen, @travel_date)
    or @expedited_on is some(date) and office.is_safe(:express, date, @travel_date)
}

// The arrival is only an estimate, which a later run may put off, so it doesn't end a watch.
pub fn Watch.has_ended(self, today: Date) -> Bool { @travel_date < today }
