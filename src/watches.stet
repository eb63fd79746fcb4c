// Travelers who have been seen, and whose passports are still on their way.
import time { Date }
import ./offices { Office }
import ./parties { Id, Party, Reply }
import ./production { Production, Service }
import ./refusals { Refusal }

pub data Watch { id: Id, seen: Date, travel_date: Date, ordered: Service }

// Returns the watch of a traveler who leaves the line today because their appointment has passed.
pub fn Watch.begin(party: Party, reply: Reply?, today: Date, office: Office) -> Watch? {
  seen = (try party.appointment).slot.date
  travel_date = try party.application.travel_date
  if seen >= today or reply is some(:accept(_) | :rebook(_) | :cancel) { return none }
  ordered = party.service else office.service_for(seen, travel_date)
  Watch { id: party.application.id, seen, travel_date, ordered }
}

pub fn Watch.arrival(self, production: Production) -> Date? { production.arrival(@ordered, @seen) }

pub fn Watch.is_in_time(self, production: Production) -> Bool {
  @arrival(production) is some(date) and date < @travel_date
}

pub fn Watch.is_safe(self, office: Office) -> Bool { office.is_safe(@ordered, @seen, @travel_date) }

pub fn Watch.has_ended(self, production: Production, today: Date) -> Bool {
  @travel_date < today or @arrival(production) is some(date) and date < today
}

// Returns the watch after the party's reply, or none if it has canceled.
pub fn Watch.after_reply(take self, reply: Reply?) -> Watch? {
  match reply {
    none => self
    some(:cancel) => none
    some(:accept(_) | :decline(_) | :rebook(_)) => fail Refusal.has_left_line(@id)
  }
}
