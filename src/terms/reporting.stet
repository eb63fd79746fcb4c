// The terms in which `reports.report` says what the desk is shown.
import time { Date }
import ../offices { Office, counter_time, needs_express }
import ../parties { Party }
import ../planner { Plan }
import ../production { can_finish, can_finish_early }
import ../reports { Booking, DayTotals, EarlierOffer, NotInTime, Watched }
import ../slots { When }
import ../watches { Watch }
import ./promises {
  arrives_before, arrives_safely, has_begun, is_in_time, is_on_express, is_to_come, is_urgent,
  service_due,
}

pub spec fn has_right_service(office: Office, now: When, entry: Booking) -> Bool {
  (production, seen) = (office.production, entry.slot.date)
  is_safe = entry.travel_date is some(travel)
    and can_finish_early(production, entry.service, seen, travel, office.policy.spare_days)
  (if is_to_come(entry.slot, now) {
    (entry.service is :express) == needs_express(office, seen, entry.travel_date)
  })
    and (entry.timing is :in_time) == is_safe
    and (entry.timing is :no_trip) == (entry.travel_date is none)
    and every date: Date {
      (entry.arrives is some(arrives) and arrives < date)
        == can_finish(production, entry.service, seen, date)
    }
}

pub spec fn is_waiting(plan: Plan, party: Party) -> Bool {
  party.appointment is none and not is_urgent(plan.office, plan.now.date, party.application)
}

// Says that a traveler's appointment is too late, or that they're urgent and have none.
pub spec fn is_not_in_time(plan: Plan, party: Party) -> Bool {
  party.application.travel_date is not none and match party.appointment {
    some(held) =>
      not is_in_time(plan.office, party.application, held.slot.date) or must_expedite(plan, party)
    none => is_urgent(plan.office, plan.now.date, party.application)
  }
}

// Says that an appointment has begun on standard, and that only express would be in time.
pub spec fn must_expedite(plan: Plan, party: Party) -> Bool {
  has_begun(party, plan.now)
    and service_due(plan.office, plan.now, party) == :standard
    and party.appointment is some(held)
    and party.application.travel_date is some(travel)
    and not can_finish(plan.office.production, :standard, held.slot.date, travel)
    and can_finish(plan.office.production, :express, held.slot.date, travel)
}

pub spec fn shows_offer(plan: Plan, party: Party, entry: EarlierOffer) -> Bool {
  party.offer is some(offer)
    and entry.id == party.application.id
    and entry.slot == offer.slot
    and entry.answer_by == offer.answer_by
    and entry.is_new == (offer.made_on == plan.now.date)
}

pub spec fn shows_not_in_time(plan: Plan, party: Party, entry: NotInTime) -> Bool {
  today_would_do = is_in_time(plan.office, party.application, plan.now.date)
  entry.id == party.application.id
    and party.application.travel_date == entry.travel_date
    and (entry.reason is :must_expedite) == must_expedite(plan, party)
    and match entry.reason {
      :must_accept_offer => party.offer is not none
      :no_room => party.offer is none and today_would_do
      :too_soon => party.offer is none and not today_would_do
      :must_expedite => true
      :arrives_late => false
    }
}

pub spec fn lists_the_late(plan: Plan, watched: [Watched], listed: [NotInTime]) -> Bool {
  opaque
  in_line = plan.parties.filter(party => is_not_in_time(plan, party))
  late = watched.filter(entry => entry.timing is :too_late)
  listed.size == in_line.size + late.size
    and (every at, party in in_line { shows_not_in_time(plan, party, listed[at]) })
    and every at, entry in late { shows_delay(plan, entry, listed[in_line.size + at]) }
}

pub spec fn shows_delay(plan: Plan, late: Watched, entry: NotInTime) -> Bool {
  would_help = late.service is :standard
    and can_finish(plan.office.production, :express, plan.now.date, late.travel_date)
  entry.id == late.id
    and entry.travel_date == late.travel_date
    and if would_help { entry.reason is :must_expedite } else { entry.reason is :arrives_late }
}

pub spec fn shows_watches(plan: Plan, entries: [Watched]) -> Bool {
  opaque
  entries.size == plan.watched.size
    and (every watch in plan.watched {
      any entry in entries { shows_watch(plan.office, watch, entry) }
    })
    and (every entry in entries {
      any watch in plan.watched { shows_watch(plan.office, watch, entry) }
    })
    and every at in 1..entries.size {
      (entries[at - 1].travel_date, entries[at - 1].id[..])
        <= (entries[at].travel_date, entries[at].id[..])
    }
}

pub spec fn shows_watch(office: Office, watch: Watch, entry: Watched) -> Bool {
  is_in_time = arrives_before(office.production, watch, watch.travel_date)
  entry.id == watch.id
    and entry.travel_date == watch.travel_date
    and (entry.service is :express) == is_on_express(watch)
    and (every date: Date {
      (entry.arrives is some(arrives) and arrives < date)
        == arrives_before(office.production, watch, date)
    })
    and match entry.timing {
      :in_time => is_in_time and arrives_safely(office, watch)
      :tight => is_in_time and not arrives_safely(office, watch)
      :too_late => not is_in_time
      :no_trip => false
    }
}

pub spec fn adds_up(plan: Plan, day: DayTotals) -> Bool {
  planned = plan.calendar.days.get(day.date) else return false
  free = day.reserved_minutes + day.saved_minutes + day.open_minutes
  day.counter_minutes == counter_time(plan.office, day.date)
    and day.booked_minutes == plan.parties.sum(party => party.booked_on(day.date))
    and day.offered_minutes == plan.parties.sum(party => party.offered_on(day.date))
    and day.reserved_minutes == planned.reserved_minutes()
    and day.open_minutes == planned.open_minutes()
    and day.saved_minutes >= 0
    and day.open_minutes >= 0
    and free == planned.free_minutes()
    and day.booked_minutes + day.offered_minutes + free <= day.counter_minutes
}
