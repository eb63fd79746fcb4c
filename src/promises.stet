// The terms in which `planner.plan` states what it promises applicants. Only claims use them.
import time { Date }
import ./offices { Office }
import ./parties { Application, Party, Reply }
import ./production { can_finish }
import ./slots { Slot }

// A party may leave the book only by canceling, or once the day of its appointment has passed.
pub spec fn may_leave(was: Party, reply: Reply?, today: Date) -> Bool {
  match reply {
    some(:cancel) => true
    some(:accept(_)) | some(:rebook(_)) => false
    else => was.appointment is some(held) and held.slot.date < today
  }
}

// Says that `party` is the same people as `was`, with any trip that's still to come, and the
// appointment that they last agreed to.
pub spec fn honors(was: Party, reply: Reply?, today: Date, party: Party) -> Bool {
  party.application.id == was.application.id
    and party.application.people == was.application.people
    and (party.application.travel_date == was.application.travel_date
      or was.application.travel_date is some(travel) and travel < today)
    and match reply {
      some(:accept(named)) => was.offer is some(offer)
        and offer.slot.begins() == named
        and party.appointment?.slot == offer.slot
      some(:rebook(named)) => was.appointment is some(held) and held.slot.begins() == named
      else => was.appointment is none or party.appointment == was.appointment
    }
}

pub spec fn holds(party: Party, slot: Slot) -> Bool {
  party.appointment?.slot == slot or party.offer?.slot == slot
}

// Says that the party already held this slot before the run.
pub spec fn had(before: [Party], party: Party, slot: Slot) -> Bool {
  any was in before {
    was.application.id == party.application.id and holds(was, slot)
  }
}

// Says that a slot is as long as the whole family needs, on a day that they can come, and in time.
pub spec fn suits(office: Office, application: Application, slot: Slot) -> Bool {
  slot.end.minute - slot.start.minute == application.people.size * office.policy.minutes_per_person
    and not application.cannot_come.has(slot.date)
    and if application.travel_date is some(travel) {
      can_finish(office.production, :express, slot.date, travel)
    }
}

pub spec fn has_distinct_ids(parties: [Party]) -> Bool {
  every i in 0..parties.size {
    every j in 0..i { parties[i].application.id != parties[j].application.id }
  }
}
