// What the desk gets from a plan. A report shows the whole book, so a lost one can be made again.
import json { Json }
import time { Date }
import ./offices { Office, is_open }
import ./parties { Party }
import ./planner { Plan }
import ./production { Production, Service, can_finish }
import ./slots { Slot, When }
import ./terms/promises { arrives_before, is_to_come, service_due }
import ./terms/reporting {
  adds_up, has_right_service, is_not_in_time, is_waiting, lists_the_late, shows_not_in_time,
  shows_offer, shows_watch, shows_watches,
}
import ./watches { Watch }

pub data Report {
  date: Date,
  days: List<DayTotals>,
  appointments: List<Booking>,  // These are in order of time, and the next three in order of line.
  offers: List<EarlierOffer>,
  waiting: List<Waiting>,
  not_in_time: List<NotInTime>,  // Watched parties come last, in their order below.
  watched: List<Watched>,        // These are in order of travel date, and then of id.
}

pub Report is Json

// Any counter time beyond the other five has gone by, or is in scraps too short for one person.
pub data DayTotals {
  date: Date,
  counter_minutes: Int,
  booked_minutes: Int,
  offered_minutes: Int,
  reserved_minutes: Int,
  saved_minutes: Int,  // This is released, and is being saved up for a family that needs more.
  open_minutes: Int,
}

// Passports that are `tight` are in time, but without all of the policy's days to spare.
pub type Timing = no_trip | in_time | tight | too_late

pub data Booking {
  id: Text,
  people: List<Text>,
  slot: Slot,
  is_new: Bool,  // It was made today.
  service: Service,
  arrives: Date?,
  travel_date: Date?,
  timing: Timing,
}

pub data EarlierOffer { id: Text, slot: Slot, is_new: Bool, answer_by: Date }
pub data Waiting { id: Text, travel_date: Date? }
pub data NotInTime { id: Text, travel_date: Date, reason: Reason }
pub data Watched { id: Text, service: Service, arrives: Date?, travel_date: Date, timing: Timing }

pub table Reason    | message: Str {
  too_soon          | "even an appointment today would be too late"
  no_room           | "there's no room on a day that would be in time"
  must_accept_offer | "the appointment is too late, but the offer would be in time"
  must_expedite     | "the passports will be too late, but expediting them today would be in time"
  arrives_late      | "the passports will be too late, even by express"
}

pub fn report(plan: Plan) -> Report {
  spec offered = plan.parties.filter(party => party.offer is not none)
  spec waiters = plan.parties.filter(party => is_waiting(plan, party))

  claim result.date == plan.now.date

  // Nobody is told that they're in time unless the service that's named can finish before the trip.
  claim every entry in result.appointments {
    (entry.timing is :in_time | :tight)
      == (entry.travel_date is some(travel)
        and can_finish(plan.office.production, entry.service, entry.slot.date, travel))
  }

  // And nobody who is still to be seen is told that they're too late if express would do.
  claim every entry in result.appointments {
    if is_to_come(entry.slot, plan.now)
        and entry.travel_date is some(travel)
        and can_finish(plan.office.production, :express, entry.slot.date, travel) {
      entry.timing is :in_time | :tight
    }
  }

  // Up to the start, express production is named only where standard isn't safe. `in_time` means
  // safe, and `arrives` is the day that production and delivery finish.
  claim every entry in result.appointments { has_right_service(plan.office, plan.now, entry) }

  // Every appointment is shown as it's in the book, and no others are.
  claim result.appointments.size == plan.parties.count(party => party.appointment is not none)
  claim every party in plan.parties {
    if party.appointment is some(held) {
      any entry in result.appointments {
        entry.id == party.application.id
          and entry.slot == held.slot
          and entry.people == party.application.people
          and entry.is_new == (held.booked_on == plan.now.date)
          and entry.travel_date == party.application.travel_date
          and service_due(plan.office, plan.now, party) == entry.service
      }
    }
  }

  // Each other list has just those who belong on it, in their order in line.
  claim result.offers.size == offered.size
    and every at, party in offered { shows_offer(plan, party, result.offers[at]) }

  claim result.waiting.size == waiters.size and every at, party in waiters {
    result.waiting[at].id == party.application.id
      and result.waiting[at].travel_date == party.application.travel_date
  }

  // Watched parties whose passports would be too late come after those in line.
  claim lists_the_late(plan, result.watched, result.not_in_time)

  claim every watch in plan.watched {
    arrives_before(plan.office.production, watch, watch.travel_date)
      or any entry in result.not_in_time { entry.id == watch.id }
  }

  // Everyone who is watched is shown, by travel date and then id.
  claim shows_watches(plan, result.watched)

  // Each coming day that has a shift is shown once, in order.
  claim every date: Date {
    (any day in result.days { day.date == date })
      == (date >= plan.now.date and is_open(plan.office, date))
  }

  claim every at in 1..result.days.size { result.days[at - 1].date < result.days[at].date }

  // The totals are those of the book, and never exceed the day's counter time.
  claim every day in result.days { adds_up(plan, day) }

  today = plan.now.date
  bookings = plan.parties.filter_map(party => booking(party, plan.office, plan.now))
  watched = watch_list(plan)
  Report {
    date: today,
    days: day_totals(plan),
    appointments: bookings.sorted_by(entry => entry.slot.begins()),
    offers: plan.parties.filter_map(party => earlier_offer(party, today)),
    waiting: plan.parties.filter_map(party => waiting(plan, party)),
    not_in_time: late_list(plan, watched),
    watched,
  }
}

fn day_totals(plan: Plan) -> List<DayTotals> {
  claim every day in result { adds_up(plan, day) }
  claim result.size == plan.calendar.days.size
    and every at, day in result { day.date == plan.calendar.days.entry_list()[at].key }

  var offered = Map<Date, Int>()
  for at, party in plan.parties {
    invariant every date: Date {
      (offered.get(date) else 0) == plan.parties[..at].sum(each => each.offered_on(date))
    }

    if party.offer is some(offer) {
      offered.get_or_insert(offer.slot.date, 0) += offer.slot.minutes()
    }
  }

  // Naming these facts makes the proof much quicker.
  prove every date, day in plan.calendar.days {
    day.taken_minutes == plan.calendar.taken_on(date)
      and day.counter_minutes == plan.calendar.counter_on(date)
  }

  plan.calendar.days.map((date, day) => {
    offered_minutes = offered.get(date) else 0
    DayTotals {
      date,
      counter_minutes: day.counter_minutes,
      booked_minutes: day.taken_minutes - offered_minutes,
      offered_minutes,
      reserved_minutes: day.reserved_minutes(),
      saved_minutes: day.saved_minutes(),
      open_minutes: day.open_minutes(),
    }
  })
}

fn booking(party: Party, office: Office, now: When) -> Booking? {
  appointment = try party.appointment
  seen = appointment.slot.date
  travel_date = party.application.travel_date
  service = try party.service_at(now, office)
  arrives = office.production.arrival(service, seen)

  // Until an appointment has begun, standard is only named where it's safe. That saves counting the
  // working days again.
  is_known_safe = service is :standard and not party.has_begun(now)
  Booking {
    id: party.id(),
    people: party.application.people,
    slot: appointment.slot,
    is_new: appointment.booked_on == now.date,
    service,
    arrives,
    travel_date,
    timing: timing(
      arrives,
      travel_date,
      travel => is_known_safe or office.is_safe(service, seen, travel),
    ),
  }
}

// `is_safe` has to count working days, so it's only asked about passports that are in time.
fn timing(arrives: Date?, travel_date: Date?, is_safe: fn(Date) -> Bool) -> Timing {
  travel = travel_date else return :no_trip
  if not (arrives is some(date) and date < travel) { return :too_late }
  if is_safe(travel) { :in_time } else { :tight }
}

fn earlier_offer(party: Party, today: Date) -> EarlierOffer? {
  offer = try party.offer
  EarlierOffer {
    id: party.id(),
    slot: offer.slot,
    is_new: offer.made_on == today,
    answer_by: offer.answer_by,
  }
}

// A traveler who isn't urgent yet is only waiting, since the reserves will open to them later.
fn waiting(plan: Plan, party: Party) -> Waiting? {
  if party.appointment is not none or plan.is_urgent(party) { return none }
  Waiting { id: party.id(), travel_date: party.application.travel_date }
}

fn late_list(plan: Plan, watched: [Watched]) -> List<NotInTime> {
  claim lists_the_late(plan, watched, result)
  claim every late in watched {
    if late.timing is :too_late {
      any entry in result { entry.id == late.id }
    }
  }

  in_line = plan.parties.filter_map(party => not_in_time(plan, party))
  late = watched.filter(entry => entry.timing is :too_late)
  in_line + late.map(entry => late_arrival(entry, plan.office.production, plan.now.date))
}

fn not_in_time(plan: Plan, party: Party) -> NotInTime? {
  claim (result is not none) == is_not_in_time(plan, party)
  claim if result is some(entry) { shows_not_in_time(plan, party, entry) }

  production = plan.office.production
  travel_date = try party.application.travel_date
  if party.must_expedite(plan.now, plan.office) {
    return NotInTime { id: party.id(), travel_date, reason: :must_expedite }
  }

  if party.is_served(production) or waiting(plan, party) is not none { return none }

  reason: Reason = if party.offer is not none {
    :must_accept_offer
  } else if party.is_in_time(production, plan.now.date) {
    :no_room
  } else {
    :too_soon
  }

  NotInTime { id: party.id(), travel_date, reason }
}

fn watch_list(plan: Plan) -> List<Watched> {
  claim shows_watches(plan, result)
  claim every watch in plan.watched {
    arrives_before(plan.office.production, watch, watch.travel_date)
      or any entry in result { entry.id == watch.id and entry.timing is :too_late }
  }

  entries = plan.watched.map(watch => watch_entry(watch, plan.office))
  entries.sorted_by(entry => (entry.travel_date, entry.id[..]))
}

fn watch_entry(watch: Watch, office: Office) -> Watched {
  claim shows_watch(office, watch, result)

  arrives = watch.arrival(office.production)
  Watched {
    id: watch.id,
    service: watch.service(),
    arrives,
    travel_date: watch.travel_date,
    timing: timing(arrives, watch.travel_date, _ => watch.is_safe(office)),
  }
}

fn late_arrival(entry: Watched, production: Production, today: Date) -> NotInTime {
  can_expedite =
    entry.service is :standard and production.is_in_time(:express, today, entry.travel_date)
  reason: Reason = if can_expedite { :must_expedite } else { :arrives_late }
  NotInTime { id: entry.id, travel_date: entry.travel_date, reason }
}
