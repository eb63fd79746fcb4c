// The terms in which `planner.plan` says when a run may be refused.
import time { Date }
import ../offices { Office, is_covered }
import ../parties { Book, Id, Party, Rebooking, Reply }
import ../planner { Intake }
import ../refusals { Refusal }
import ../slots { Slot, When, are_apart }
import ../watches { Watch }
import ./promises {
  clash, first_watch, has_begun, has_unique_ids, is_on_express, service_due, staying, watching,
}

pub spec fn is_justified(refusal: Refusal, book: Book, office: Office, intake: Intake) -> Bool {
  now = When { date: intake.date, time: intake.time }
  stayers = staying(book.parties, intake.replies, intake.date)
  newcomers = intake.applicants.map(application => Party { application })
  match refusal {
    :before_last_run(last) => book.last_run == last and now < last
    :skips_appointments(first_day) => intake.skip_to != intake.date
      and is_skipped(book, intake.date, first_day)
      and every date: Date {
        if is_skipped(book, intake.date, date) { first_day <= date }
      }
    :no_coming_shifts(_) => every shift in office.shifts {
      every date in shift.dates { date < intake.date }
    }
    :shifts_overlap(first, _) =>
      first.date >= intake.date and not are_apart(office.shifts_on(first.date))
    :no_counter_for(_) => cannot_seat(
      office,
      stayers.map(was => agreed_slot(was, intake.replies.get(was.application.id))),
    )
    :id_in_use(id) => not has_unique_ids(
      stayers + newcomers,
      watching(book, office, intake.replies, intake.date),
    )
      or intake.replies.get(id) is some(:cancel)
        and any application in intake.applicants { application.id == id }
    :longer_than_any_shift(id) => any application in intake.applicants {
      application.id == id and every shift in office.shifts {
        shift.closes.minute - shift.opens.minute
            < application.people.size * office.policy.minutes_per_person
          or every date in shift.dates { date < intake.date }
      }
    }
    :travel_date_passed(id) => (any application in intake.applicants {
      application.id == id and application.travel_date is some(travel) and travel < intake.date
    }) or intake.replies.get(id) is some(:travel(trip)) and trip.travel_date < intake.date
    :not_in_book(id) => (any sender, _ in intake.replies { sender == id })
      and (every was in book.parties { was.application.id != id })
      and every was in book.watched { was.id != id }
    :no_such_offer(_, _)
      | :no_such_appointment(_, _)
      | :already_rebooked(_, _)
      | :cannot_expedite(_)
      | :offer_has_passed(_) => is_about_line(refusal, book.parties, office, intake.replies, now)
    :has_left_line(_) => is_about_watch(refusal, book, office, intake.replies, intake.date)
    :already_express(_) => is_about_line(refusal, book.parties, office, intake.replies, now)
      or is_about_watch(refusal, book, office, intake.replies, intake.date)
  }
}

pub spec fn is_about_line(
  refusal: Refusal,
  parties: [Party],
  office: Office,
  replies: Map<Id, Reply>,
  now: When,
) -> Bool {
  any was in parties {
    replies.get(was.application.id) is some(reply) and is_mismatch(refusal, office, was, reply, now)
  }
}

pub spec fn is_about_watch(
  refusal: Refusal,
  book: Book,
  office: Office,
  replies: Map<Id, Reply>,
  today: Date,
) -> Bool {
  (any was in book.watched { watch_refuses_reply(refusal, was, replies.get(was.id)) })
    or refusal is :already_express(id)
      and replies.get(id) is some(:expedite)
      and any was in book.parties {
        was.application.id == id and first_watch(office, was, :expedite, today)?.ordered == :express
      }
}

// Says that this reply, if there is one, works for a party that was watched in an earlier run.
pub spec fn watch_takes_reply(was: Watch, reply: Reply?) -> Bool {
  reply is none | some(:cancel | :travel(_)) or reply is some(:expedite) and not is_on_express(was)
}

// Says that the refusal names what's wrong with a watched party's reply.
pub spec fn watch_refuses_reply(refusal: Refusal, was: Watch, reply: Reply?) -> Bool {
  match refusal {
    :has_left_line(id) => id == was.id and reply is some(:accept(_) | :decline(_) | :rebook(_))
    :already_express(id) => id == was.id and reply is some(:expedite) and is_on_express(was)
    else => false
  }
}

// Says that a day before today has a confirmed appointment, and that no run has reached it.
pub spec fn is_skipped(book: Book, today: Date, date: Date) -> Bool {
  date < today
    and (if book.last_run is some(last) { last.date < date })
    and any party in book.parties { party.appointment?.slot.date == date }
}

// Says that the refusal names something that's wrong with this party's reply.
pub spec fn is_mismatch(
  refusal: Refusal,
  office: Office,
  was: Party,
  reply: Reply,
  now: When,
) -> Bool {
  match refusal {
    :no_such_offer(id, _) => id == was.application.id
      and reply is :accept(named) | :decline(named)
      and was.offer?.slot.begins() != named
    :no_such_appointment(id, _) => id == was.application.id
      and reply is :rebook(named)
      and was.appointment?.slot.begins() != named
    :already_rebooked(id, _) => id == was.application.id
      and reply is :rebook(named)
      and was.rebookings.has(Rebooking { named, run: now })
    :cannot_expedite(id) =>
      id == was.application.id and reply is :expedite and not may_ask_to_expedite(was, now)
    :already_express(id) => id == was.application.id
      and reply is :expedite
      and may_ask_to_expedite(was, now)
      and service_due(office, now, was) == :express
    :offer_has_passed(id) => id == was.application.id and reply is :accept(named) and named < now
    else => false
  }
}

// Says that the party is a traveler, and that its appointment has begun.
pub spec fn may_ask_to_expedite(was: Party, now: When) -> Bool {
  was.application.travel_date is not none and has_begun(was, now)
}

// The appointment that a party has once its reply is taken.
pub spec fn agreed_slot(was: Party, reply: Reply?) -> Slot? {
  match reply {
    some(:accept(_)) => was.offer?.slot
    some(:rebook(_)) => none
    else => was.appointment?.slot
  }
}

pub spec fn cannot_seat(office: Office, appointments: [Slot?]) -> Bool {
  any at, appointment in appointments {
    appointment is some(slot)
      and (not is_covered(office, slot) or any i in 0..at { clash(appointments[i], slot) })
  }
}
