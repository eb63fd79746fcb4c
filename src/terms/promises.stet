// The terms in which `planner.plan` states what it promises applicants.
import time { Date }
import ../offices { Office, has_shift_of, is_covered, is_open, needs_express }
import ../parties { Application, Book, Id, Party, Rebooking, Reply }
import ../production { Production, Service, can_finish, can_finish_early }
import ../slots { Slot, When }
import ../watches { Watch }

// A party leaves the line by canceling, or once the day of its appointment has passed.
pub spec fn leaves(was: Party, reply: Reply?, today: Date) -> Bool {
  match reply {
    some(:cancel) => true
    some(:accept(_)) | some(:rebook(_)) => false
    else => was.appointment is some(held) and held.slot.date < today
  }
}

// Those who stay in the line, in their order, and as they were before the run.
pub spec fn staying(parties: [Party], replies: Map<Id, Reply>, today: Date) -> [Party] {
  parties.filter(was => not leaves(was, replies.get(was.application.id), today))
}

// Says that `party` is the same people as `was`, with the appointment that they last agreed to, any
// service that's fixed, and nothing on a day that they've just turned down.
pub spec fn honors(office: Office, was: Party, reply: Reply?, now: When, party: Party) -> Bool {
  remembers(office, was, reply, now, party.application)
    and match reply {
      some(:accept(named)) => was.offer is some(offer)
        and offer.slot.begins() == named
        and party.appointment?.slot == offer.slot
      some(:decline(named)) => was.offer?.slot.begins() == named
        and party.offer?.slot.date != named.date
        and (was.appointment is none or party.appointment == was.appointment)
      some(:rebook(named)) => was.appointment?.slot.begins() == named
        and not was.rebookings.has(Rebooking { named, run: now })
        and if could_keep(office, was, now) {
          party.appointment?.slot.date != named.date and party.offer?.slot.date != named.date
        } else {
          party.rebookings.has(Rebooking { named, run: now })
        }
      else => was.appointment is none or party.appointment == was.appointment
    }
    and if keeps_begun_appointment(was, reply, now) {
      party.service == fixed_service(office, was, reply, now)
    }
}

pub spec fn has_begun(party: Party, now: When) -> Bool {
  party.appointment is some(held) and not is_to_come(held.slot, now)
}

// Says that the party's appointment has begun, and that its reply doesn't ask for another.
pub spec fn keeps_begun_appointment(was: Party, reply: Reply?, now: When) -> Bool {
  has_begun(was, now) and reply is not some(:accept(_) | :rebook(_))
}

// The service that such an appointment has once the reply is taken.
pub spec fn fixed_service(office: Office, was: Party, reply: Reply?, now: When) -> Service? {
  if reply is some(:expedite) { :express } else { service_due(office, now, was) }
}

// The service of a party's appointment. Once that has begun, it's the one that the book records.
pub spec fn service_due(office: Office, now: When, party: Party) -> Service? {
  named = service_named(office, (try party.appointment).slot.date, party.application.travel_date)
  if has_begun(party, now) { party.service else named } else { named }
}

pub spec fn service_named(office: Office, seen: Date, travel_date: Date?) -> Service {
  if needs_express(office, seen, travel_date) { :express } else { :standard }
}

// The travel date that a party has once its reply is taken.
pub spec fn latest_trip(was: Party, reply: Reply?) -> Date? {
  if reply is some(:travel(trip)) { trip.travel_date } else { was.application.travel_date }
}

pub spec fn leaves_offer(reply: Reply?) -> Bool { reply is none | some(:expedite | :travel(_)) }

// Says that an application still has all that the party has told the office. It loses a trip once
// that has gone by, and its wish for an earlier date only by leaving an offer unanswered.
pub spec fn remembers(
  office: Office,
  was: Party,
  reply: Reply?,
  now: When,
  application: Application,
) -> Bool {
  told = was.application
  travel_date = latest_trip(was, reply)
  has_gone_by = travel_date is some(travel) and travel < now.date
  application.id == told.id
    and application.people == told.people
    and application.travel_date == (if has_gone_by { none } else { travel_date })
    and (application.wants_earlier == told.wants_earlier
      or told.wants_earlier and was.offer is not none and leaves_offer(reply))
    and every date: Date {
      application.cannot_come.has(date)
        == (told.cannot_come.has(date) or turns_down(office, was, reply, now, date))
    }
}

pub spec fn turns_down(office: Office, was: Party, reply: Reply?, now: When, date: Date) -> Bool {
  match reply {
    some(:decline(named)) => named.date == date
    some(:rebook(named)) => named.date == date and could_keep(office, was, now)
    else => false
  }
}

// Says that the party's appointment hasn't begun, and that the shifts still cover it.
pub spec fn could_keep(office: Office, party: Party, now: When) -> Bool {
  party.appointment is some(held) and is_to_come(held.slot, now) and is_covered(office, held.slot)
}

// Says that a run with this reply, at this time, can't end or move the party's appointment.
pub spec fn is_settled(party: Party, reply: Reply?, now: When) -> Bool {
  not leaves(party, reply, now.date) and match reply {
    some(:accept(named)) => party.offer?.slot.begins() != named
    some(:rebook(named)) => party.appointment?.slot.begins() != named
      or party.rebookings.has(Rebooking { named, run: now })
    else => true
  }
}

pub spec fn has_slot(party: Party, slot: Slot) -> Bool {
  party.appointment?.slot == slot or party.offer?.slot == slot
}

// Says that the party's appointment or offer takes up some of this slot.
pub spec fn blocks(party: Party, slot: Slot) -> Bool {
  party.appointment is some(held) and held.slot.overlaps(slot)
    or party.offer is some(offer) and offer.slot.overlaps(slot)
}

// Says that no two appointments or offers have one counter at the same time.
pub spec fn has_no_clash(parties: [Party]) -> Bool {
  every at, party in parties {
    every other_at, other in parties {
      (at == other_at or not clash(party.appointment?.slot, other.appointment?.slot))
        and (at == other_at or not clash(party.offer?.slot, other.offer?.slot))
        and not clash(party.appointment?.slot, other.offer?.slot)
    }
  }
}

pub spec fn clash(first: Slot?, second: Slot?) -> Bool {
  first is some(one) and second is some(other) and one.overlaps(other)
}

pub spec fn are_covered(office: Office, parties: [Party]) -> Bool {
  every party in parties {
    (if party.appointment is some(held) { is_covered(office, held.slot) })
      and if party.offer is some(offer) { is_covered(office, offer.slot) }
  }
}

pub spec fn is_to_come(slot: Slot, now: When) -> Bool {
  slot.date > now.date or slot.date == now.date and slot.start.minute >= now.time.minute
}

// Says that what the party has gained is still to come, and that a new offer is of an earlier day.
pub spec fn is_timely(now: When, was: Party, party: Party) -> Bool {
  (if party.appointment is some(held) { has_slot(was, held.slot) or is_to_come(held.slot, now) })
    and if party.offer is some(offer) and was.offer != offer {
      is_to_come(offer.slot, now)
        and party.appointment is some(held)
        and offer.slot.date < held.slot.date
    }
}

// Says that an offer is unanswered, hasn't lapsed, and is still in time.
pub spec fn is_standing(production: Production, now: When, was: Party, reply: Reply?) -> Bool {
  was.offer is some(offer)
    and leaves_offer(reply)
    and offer.answer_by >= now.date
    and is_to_come(offer.slot, now)
    and if latest_trip(was, reply) is some(travel) {
      can_finish(production, :express, offer.slot.date, travel)
    }
}

// Says that a slot could be given out: it's inside a shift, hasn't begun, and is nobody's.
pub spec fn is_vacant(office: Office, now: When, parties: [Party], slot: Slot) -> Bool {
  is_covered(office, slot)
    and is_to_come(slot, now)
    and every party in parties { not blocks(party, slot) }
}

// Says that a slot is as long as the whole family needs, on a day that they can come, and in time.
pub spec fn suits(office: Office, application: Application, slot: Slot) -> Bool {
  slot.end.minute - slot.start.minute == application.people.size * office.policy.minutes_per_person
    and not application.cannot_come.has(slot.date)
    and is_in_time(office, application, slot.date)
}

pub spec fn is_in_time(office: Office, application: Application, seen: Date) -> Bool {
  travel = application.travel_date else return true
  can_finish(office.production, :express, seen, travel)
}

pub spec fn is_safe(office: Office, application: Application, seen: Date) -> Bool {
  travel = application.travel_date else return true
  can_finish_early(office.production, :express, seen, travel, office.policy.spare_days)
}

// Says that a traveler has to be seen within `urgent_days`: each later day on which they could be
// seen would be too late.
pub spec fn is_urgent(office: Office, today: Date, application: Application) -> Bool {
  opaque
  travel = application.travel_date else return false
  every date: Date {
    if is_later(office, today, date) and could_attend(office, application, date) {
      not can_finish(office.production, :express, date, travel)
    }
  }
}

pub spec fn is_later(office: Office, today: Date, date: Date) -> Bool {
  date.day_number() > today.day_number() + office.policy.urgent_days
}

// Says that the party can come on this day, and that it has a shift long enough for them all, or
// may yet get one because it's after every day that the office has listed.
pub spec fn could_attend(office: Office, application: Application, date: Date) -> Bool {
  not application.cannot_come.has(date)
    and (has_shift_of(office, date, application.people.size * office.policy.minutes_per_person)
      or every listed: Date {
        if is_open(office, listed) { listed < date }
      })
}

// Says that a run gave the party this slot. An offer that ends and is made again counts.
pub spec fn is_given(was: Party, party: Party, slot: Slot) -> Bool {
  opaque
  has_slot(party, slot) and not has_slot(was, slot)
    or party.offer is some(offer) and offer.slot == slot and was.offer != offer
}

// Says that a run gave the party this slot, and not because they're an emergency with no other
// appointment that's in time.
pub spec fn gets_in_turn(
  office: Office,
  today: Date,
  was: Party,
  party: Party,
  slot: Slot,
) -> Bool {
  is_given(was, party, slot)
    and (not is_urgent(office, today, party.application)
      or party.appointment is some(held)
        and held.slot != slot
        and is_in_time(office, party.application, held.slot.date))
}

// Says that the party, as a run leaves it, should rather have had this slot: it suits them, and
// either they have nothing, or it's on an earlier day than what they have. That leaves out those
// who have an older offer to answer, and those who asked to keep an appointment that's in time.
pub spec fn would_prefer(
  office: Office,
  today: Date,
  was: Party,
  party: Party,
  slot: Slot,
) -> Bool {
  suits(office, party.application, slot)
    and slot.date > today
    and match (party.appointment, party.offer) {
      (_, some(offer)) =>
        slot.date < offer.slot.date and gets_in_turn(office, today, was, party, offer.slot)
      (some(held), none) => slot.date < held.slot.date
        and (party.application.wants_earlier
          or not is_in_time(office, party.application, held.slot.date)
          or gets_in_turn(office, today, was, party, held.slot))
      (none, none) => true
    }
}

// An emergency is an urgent traveler with no appointment that's in time.
pub spec fn is_emergency(office: Office, today: Date, party: Party) -> Bool {
  is_urgent(office, today, party.application)
    and not (party.appointment is some(held)
      and is_in_time(office, party.application, held.slot.date))
}

// It's stranded if it has no offer either.
pub spec fn is_stranded(office: Office, today: Date, party: Party) -> Bool {
  party.offer is none and is_emergency(office, today, party)
}

// Says that the party has an offer that was made to it as an emergency, and is no longer one.
pub spec fn has_spent_offer(office: Office, today: Date, party: Party) -> Bool {
  party.offer is some(offer) and offer.is_for_emergency and not is_emergency(office, today, party)
}

// Says that no id is used twice, in the line or among the watches.
pub spec fn has_unique_ids(parties: [Party], watched: [Watch]) -> Bool {
  (every i in 0..parties.size {
    every j in 0..i { parties[i].application.id != parties[j].application.id }
  })
    and every at, watch in watched {
      (every party in parties { party.application.id != watch.id })
        and every i in 0..at { watched[i].id != watch.id }
    }
}

// Says that a watched party's passports arrive before this date.
pub spec fn arrives_before(production: Production, watch: Watch, date: Date) -> Bool {
  can_finish(production, watch.ordered, watch.seen, date)
    or watch.expedited_on is some(day) and can_finish(production, :express, day, date)
}

// Says that they'd still be in time if they arrived the policy's days to spare later.
pub spec fn arrives_safely(office: Office, watch: Watch) -> Bool {
  (production, spare_days) = (office.production, office.policy.spare_days)
  can_finish_early(production, watch.ordered, watch.seen, watch.travel_date, spare_days)
    or watch.expedited_on is some(day)
      and can_finish_early(production, :express, day, watch.travel_date, spare_days)
}

pub spec fn is_on_express(watch: Watch) -> Bool {
  watch.ordered is :express or watch.expedited_on is not none
}

// The watch that a traveler is due once their appointment's day has passed. A reply can give its
// travel date, but has no say in what was ordered.
pub spec fn first_watch(office: Office, was: Party, reply: Reply?, today: Date) -> Watch? {
  seen = (try was.appointment).slot.date
  travel_date = try latest_trip(was, reply)
  named = service_named(office, seen, was.application.travel_date)
  if seen < today {
    Watch { id: was.application.id, seen, travel_date, ordered: was.service else named }
  } else {
    none
  }
}

// A party that rebooks stays in line, and isn't watched.
pub spec fn watch_after_reply(watch: Watch?, reply: Reply?, today: Date) -> Watch? {
  was = try watch
  match reply {
    some(:cancel) | some(:accept(_)) | some(:rebook(_)) => none
    some(:expedite) => Watch { ..was, expedited_on: today }
    some(:travel(trip)) => Watch { ..was, travel_date: trip.travel_date }
    else => was
  }
}

// Those who are watched after a run: replies are taken, and then those whose trips have gone by
// are dropped.
pub spec fn watching(book: Book, office: Office, replies: Map<Id, Reply>, today: Date) -> [Watch] {
  opaque
  (
    kept_watches(book.watched, replies, today) + new_watches(office, book.parties, replies, today)
  ).filter(watch => watch.travel_date >= today)
}

pub spec fn kept_watches(watched: [Watch], replies: Map<Id, Reply>, today: Date) -> [Watch] {
  watched.filter_map(was => watch_after_reply(was, replies.get(was.id), today))
}

pub spec fn new_watches(
  office: Office,
  parties: [Party],
  replies: Map<Id, Reply>,
  today: Date,
) -> [Watch] {
  parties.filter_map(was => {
    reply = replies.get(was.application.id)
    watch_after_reply(first_watch(office, was, reply, today), reply, today)
  })
}
