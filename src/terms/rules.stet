// The rules that `planner.plan` claims to keep, in the order of its claims. promises.stet defines
// the words that they use.
import time { Date }
import ../offices { Office, counter_time, is_covered, is_open, reserve_due }
import ../parties { Book, Party, promised }
import ../planner { Intake, Plan }
import ../slots { Slot }
import ./grounds { may_ask_to_expedite, watch_takes_reply }
import ./promises {
  gets_in_turn, has_spent_offer, honors, is_emergency, is_given, is_in_time, is_settled,
  is_standing, is_stranded, is_timely, is_to_come, service_due, suits, would_prefer,
}

// Booked, offered and reserved minutes never exceed a day's counter time.
pub spec fn fits_counter_time(plan: Plan) -> Bool {
  every date: Date {
    promised(plan.parties, date) + plan.calendar.reserved_on(date)
      <= counter_time(plan.office, date)
  }
}

// Those who stay keep their order. A confirmed appointment never moves without agreement, and no
// day that a party has ruled out is forgotten.
pub spec fn honors_replies(plan: Plan, stayers: [Party], intake: Intake) -> Bool {
  plan.parties.size >= stayers.size and every at, was in stayers {
    honors(plan.office, was, intake.replies.get(was.application.id), plan.now, plan.parties[at])
  }
}

// A new travel date is taken, and never costs a party its appointment.
pub spec fn takes_new_trips(plan: Plan, book: Book, intake: Intake) -> Bool {
  every was in book.parties {
    if intake.replies.get(was.application.id) is some(:travel(trip))
        and not (was.appointment is some(held) and held.slot.date < intake.date) {
      any party in plan.parties {
        party.application.id == was.application.id
          and party.application.travel_date == trip.travel_date
          and (was.appointment is none or party.appointment == was.appointment)
      }
    }
  }
}

// There's nothing left for this intake to end or move, if it's run again.
pub spec fn is_safe_to_repeat(plan: Plan, intake: Intake) -> Bool {
  every party in plan.parties {
    is_settled(party, intake.replies.get(party.application.id), plan.now)
  }
}

// The day of an appointment is never left behind without a run, unless the desk confirms it.
pub spec fn skips_no_day(book: Book, intake: Intake) -> Bool {
  intake.skip_to == intake.date or every was in book.parties {
    if was.appointment is some(held) and held.slot.date < intake.date {
      book.last_run is some(last) and held.slot.date <= last.date
    }
  }
}

// Newcomers join at the end of the line, in the intake's order.
pub spec fn ends_with_newcomers(plan: Plan, stayers: [Party], intake: Intake) -> Bool {
  plan.parties.size >= stayers.size + intake.applicants.size
    and every at, application in intake.applicants {
      identical(plan.parties[stayers.size + at].application, application)
    }
}

// A party whose counter the office takes away can still be given that day.
pub spec fn keeps_day_of_closed_counter(plan: Plan, stayers: [Party]) -> Bool {
  plan.parties.size >= stayers.size and every at, was in stayers {
    if was.appointment is some(held) and not is_covered(plan.office, held.slot) {
      plan.parties[at].application.cannot_come.has(held.slot.date)
        == was.application.cannot_come.has(held.slot.date)
    }
  }
}

// So can one that misses its appointment. Only an edited book has an offer on that day to decline.
pub spec fn keeps_day_of_missed_appointment(plan: Plan, stayers: [Party]) -> Bool {
  plan.parties.size >= stayers.size and every at, was in stayers {
    if was.appointment is some(held)
        and not is_to_come(held.slot, plan.now)
        and was.offer?.slot.date != held.slot.date {
      plan.parties[at].application.cannot_come.has(held.slot.date)
        == was.application.cannot_come.has(held.slot.date)
    }
  }
}

// Whatever is newly booked or offered sees the whole family together, in time for any trip.
pub spec fn gives_suitable_slots(plan: Plan, before: [Party]) -> Bool {
  plan.parties.size == before.size and every at, party in plan.parties {
    every slot: Slot {
      if is_given(before[at], party, slot) { suits(plan.office, party.application, slot) }
    }
  }
}

// No new slot has already begun, and a new offer is for an earlier day.
pub spec fn gives_timely_slots(plan: Plan, before: [Party]) -> Bool {
  plan.parties.size == before.size
    and every at, party in plan.parties { is_timely(plan.now, before[at], party) }
}

pub spec fn has_offers_in_time(plan: Plan) -> Bool {
  every party in plan.parties {
    if party.offer is some(offer) { is_in_time(plan.office, party.application, offer.slot.date) }
  }
}

// An offer is kept until it's answered, lapses, is too late or loses its counter, or the emergency
// that it was made to is over.
pub spec fn keeps_standing_offers(plan: Plan, stayers: [Party], intake: Intake) -> Bool {
  plan.parties.size >= stayers.size and every at, was in stayers {
    if is_standing(plan.office.production, plan.now, was, intake.replies.get(was.application.id))
        and was.offer is some(offer)
        and is_covered(plan.office, offer.slot)
        and (not offer.is_for_emergency
          or is_emergency(plan.office, intake.date, plan.parties[at])) {
      plan.parties[at].offer == offer
    }
  }
}

// Held time isn't left on offer to someone who is no longer an emergency. No offer is spent, and
// each one that's new or changed is marked as an emergency's if its party is one.
pub spec fn marks_offers(office: Office, today: Date, before: [Party], after: [Party]) -> Bool {
  after.size == before.size and every at, party in after {
    not has_spent_offer(office, today, party)
      and if party.offer is some(offer) and before[at].offer != offer {
        offer.is_for_emergency == is_emergency(office, today, party)
      }
  }
}

// Each coming day holds the reserve that the past counts call for, or else every free place.
pub spec fn holds_due_reserves(plan: Plan, office: Office, today: Date) -> Bool {
  every date: Date {
    plan.calendar.days.has(date) == (date >= today and is_open(office, date))
      and if plan.calendar.days.get(date) is some(day) {
        day.reserved_minutes() == min(reserve_due(office, today, date), day.free_minutes())
      }
  }
}

// Held time goes only to emergencies. Only the first `turns` parties have been given anything but
// an emergency's slot, and only on later days that still have their whole reserve.
pub spec fn keeps_reserves(plan: Plan, line: [Party], turns: Int) -> Bool {
  plan.parties.size == line.size and every at, party in plan.parties {
    every slot: Slot {
      if gets_in_turn(plan.office, plan.now.date, line[at], party, slot) {
        at < turns
          and slot.date > plan.now.date
          and plan.calendar.reserved_on(slot.date)
            == reserve_due(plan.office, plan.now.date, slot.date)
      }
    }
  }
}

// No slot which suits a stranded traveler among the first `turns` parties is vacant, or was given
// in this run to anyone but an emergency ahead of them.
pub spec fn turns_away_fairly(plan: Plan, line: [Party], turns: Int) -> Bool {
  plan.parties.size == line.size and every at, party in plan.parties {
    every wanted: Slot {
      if at < turns
          and is_stranded(plan.office, plan.now.date, party)
          and suits(plan.office, party.application, wanted) {
        not plan.calendar.is_free(wanted) and every other_at, other in plan.parties {
          every given: Slot {
            if is_given(line[other_at], other, given) and wanted.is_within(given) {
              other_at < at
                and not gets_in_turn(plan.office, plan.now.date, line[other_at], other, given)
            }
          }
        }
      }
    }
  }
}

// Those already waiting go before newcomers. Nothing which the first `turns` parties would prefer
// is open, or has gone to someone behind them but an emergency.
pub spec fn keeps_order(plan: Plan, line: [Party], turns: Int) -> Bool {
  plan.parties.size == line.size and every at, party in plan.parties {
    every wanted: Slot {
      if at < turns and would_prefer(plan.office, plan.now.date, line[at], party, wanted) {
        not plan.calendar.is_released(wanted) and every behind in at + 1..line.size {
          every given: Slot {
            if gets_in_turn(plan.office, plan.now.date, line[behind], plan.parties[behind], given) {
              not wanted.is_within(given)
            }
          }
        }
      }
    }
  }
}

// After its first run, a watch takes only `cancel`, `expedite` and `travel`.
pub spec fn watches_take_replies(book: Book, intake: Intake) -> Bool {
  every was in book.watched { watch_takes_reply(was, intake.replies.get(was.id)) }
}

// Only a traveler on standard whose appointment has begun can expedite.
pub spec fn expedites_only_standard(plan: Plan, book: Book, intake: Intake) -> Bool {
  every was in book.parties {
    if intake.replies.get(was.application.id) is some(:expedite) {
      may_ask_to_expedite(was, plan.now) and service_due(plan.office, plan.now, was) == :standard
    }
  }
}

// No new travel date is before the run's.
pub spec fn has_no_past_trip(intake: Intake) -> Bool {
  every _, reply in intake.replies {
    if reply is :travel(trip) { trip.travel_date >= intake.date }
  }
}
