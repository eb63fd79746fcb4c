// The library's entry point: `plan` takes the book, the office and the day's intake, and shares out
// the counter time.
part planner/checks, planner/carrying, planner/seating, planner/emergencies, planner/moves
part planner/released_time, terms/steps

import json { Json }
import time { Date }
import ./calendars { Calendar }
import ./offices { Office, counter_time, is_covered, reserve_due }
import ./parties { Application, Appointment, Book, Id, Offer, Party, Reply, promised }
import ./refusals { Refusal }
import ./slots { ClockTime, Slot, When, are_apart }
import ./terms/grounds {
  agreed_slot, cannot_seat, is_about_line, is_about_watch, is_justified, may_ask_to_expedite,
  watch_takes_reply,
}
import ./terms/promises {
  are_covered, clash, could_attend, first_watch, gets_in_turn, has_begun, has_no_clash, has_slot,
  has_spent_offer, has_unique_ids, honors, is_emergency, is_given, is_in_time, is_safe, is_settled,
  is_standing, is_stranded, is_timely, is_to_come, is_urgent, is_vacant, kept_watches, leaves_offer,
  marks_offers, new_watches, service_due, staying, suits, watching, would_prefer,
}
import ./terms/rules { keeps_order, keeps_reserves, turns_away_fairly }
import ./watches { Watch, is_for_new_watch }

// What has reached the desk since the last run.
pub data Intake {
  date: Date,
  time: ClockTime,
  skip_to: Date? = none,  // If this is `date`, the desk confirms that it has missed a run.
  replies: Map<Id, Reply> = Map(),
  applicants: List<Application> = [],
}

pub Intake is Json

pub type Plan {
  pub readonly office: Office,
  pub readonly now: When,
  pub readonly parties: List<Party>,
  pub readonly watched: List<Watch>,
  pub readonly calendar: Calendar,
}
  claim every date: Date { @calendar.taken_on(date) == promised(@parties, date) }
  claim every date: Date { @calendar.counter_on(date) <= counter_time(@office, date) }
  claim @calendar.follows(@office, @now.date)
  claim every slot: Slot {
    @calendar.is_free(slot) == is_vacant(@office, @now, @parties, slot)
  }
  claim has_no_clash(@parties)
  claim are_covered(@office, @parties)

// Fails with a Refusal if the inputs contradict each other.
pub fn plan(book: Book, office: Office, intake: Intake) -> Plan {
  // Each party in the result is at the same place in `before`, as it was before the run.
  spec stayers = staying(book.parties, intake.replies, intake.date)
  spec before = stayers + intake.applicants.map(application => Party { application })

  claim if succeeds { identical(result.office, office) }
  claim if succeeds {
    result.now.date == intake.date and result.now.time == intake.time
  }

  // Booked, offered and reserved minutes never exceed a day's counter time.
  claim if succeeds {
    every date: Date {
      promised(result.parties, date) + result.calendar.reserved_on(date)
        <= counter_time(office, date)
    }
  }

  // Each coming day holds the reserve that the past counts call for, or else every free place.
  claim if succeeds {
    every date: Date {
      result.calendar.days.has(date) == (date >= intake.date and offices.is_open(office, date))
        and if result.calendar.days.get(date) is some(day) {
          day.reserved_minutes() == min(reserve_due(office, intake.date, date), day.free_minutes())
        }
    }
  }

  // Held time goes only to emergencies: if anyone else is given a slot, it's not today, and its day
  // still has the whole of its reserve.
  claim if succeeds { keeps_reserves(result, before, before.size) }

  // Nor is it left on offer to someone who is no longer one. An offer records whether it was made
  // to an emergency, and if it was, its party still is one.
  claim if succeeds { marks_offers(office, intake.date, before, result.parties) }

  // Those already waiting go before newcomers. If a party would have preferred some slot, it wasn't
  // given to anyone further back in line but an emergency, and it isn't left open either.
  claim if succeeds { keeps_order(result, before, before.size) }

  // An emergency is turned away only if no slot that would do is vacant, or was given in this run
  // to anyone but an emergency ahead of them.
  claim if succeeds { turns_away_fairly(result, before, before.size) }

  // No two parties are sent to one counter at the same time, or to one that's closed.
  claim if succeeds {
    has_no_clash(result.parties) and are_covered(office, result.parties)
  }

  // The line keeps its order, nobody drops out of it, and newcomers join at its end. A confirmed
  // appointment never moves without agreement, and no day that a party has ruled out is forgotten.
  claim if succeeds { result.parties.size == stayers.size + intake.applicants.size }
  claim if succeeds {
    every at, was in stayers {
      honors(office, was, intake.replies.get(was.application.id), result.now, result.parties[at])
    }
  }

  claim if succeeds {
    every at, application in intake.applicants {
      identical(result.parties[stayers.size + at].application, application)
    }
  }

  // A new travel date is taken unless it has passed, and never costs a party its appointment.
  claim if succeeds {
    every _, reply in intake.replies {
      if reply is :travel(trip) { trip.travel_date >= intake.date }
    }
  }

  claim if succeeds {
    every was in book.parties {
      if intake.replies.get(was.application.id) is some(:travel(trip))
          and not (was.appointment is some(held) and held.slot.date < intake.date) {
        any party in result.parties {
          party.application.id == was.application.id
            and party.application.travel_date == trip.travel_date
            and (was.appointment is none or party.appointment == was.appointment)
        }
      }
    }
  }

  // A party whose counter the office takes away can still be given that day.
  claim if succeeds {
    every at, was in stayers {
      if was.appointment is some(held) and not is_covered(office, held.slot) {
        result.parties[at].application.cannot_come.has(held.slot.date)
          == was.application.cannot_come.has(held.slot.date)
      }
    }
  }

  // So can one that misses its appointment. Only an edited book has an offer on that day to
  // decline.
  claim if succeeds {
    every at, was in stayers {
      if was.appointment is some(held)
          and not is_to_come(held.slot, result.now)
          and was.offer?.slot.date != held.slot.date {
        result.parties[at].application.cannot_come.has(held.slot.date)
          == was.application.cannot_come.has(held.slot.date)
      }
    }
  }

  // The day of an appointment is never left behind without a run, unless the desk confirms it.
  claim if succeeds and intake.skip_to != intake.date {
    every was in book.parties {
      if was.appointment is some(held) and held.slot.date < intake.date {
        book.last_run is some(last) and held.slot.date <= last.date
      }
    }
  }

  // Whatever is newly booked or offered sees the whole family together, in time for any trip.
  claim if succeeds {
    every at, party in result.parties {
      every slot: Slot {
        if is_given(before[at], party, slot) { suits(office, party.application, slot) }
      }
    }
  }

  // No new slot has already begun, a new offer is for an earlier day, and every offer is in time.
  claim if succeeds {
    every at, party in result.parties { is_timely(result.now, before[at], party) }
  }

  claim if succeeds {
    every party in result.parties {
      if party.offer is some(offer) { is_in_time(office, party.application, offer.slot.date) }
    }
  }

  // An offer is kept until it's answered, lapses, is too late or loses its counter, or the
  // emergency that it was made to is over.
  claim if succeeds and has_no_clash(stayers) {
    every at, was in stayers {
      if is_standing(office.production, result.now, was, intake.replies.get(was.application.id))
          and was.offer is some(offer)
          and is_covered(office, offer.slot)
          and (not offer.is_for_emergency
            or is_emergency(office, intake.date, result.parties[at])) {
        result.parties[at].offer == offer
      }
    }
  }

  // An id stands for one party, so a reply can't be taken for a namesake's.
  claim if succeeds { has_unique_ids(result.parties, result.watched) }

  // A traveler is watched from the first run after their appointment's day until they cancel, or
  // the trip has gone by.
  claim if succeeds {
    result.watched == watching(book, office, intake.replies, intake.date)
  }

  // After that first run they can only cancel, expedite or change their trip. Only a traveler on
  // standard whose appointment has begun can expedite.
  claim if succeeds {
    every was in book.watched { watch_takes_reply(was, intake.replies.get(was.id)) }
  }

  claim if succeeds {
    every was in book.parties {
      if intake.replies.get(was.application.id) is some(:expedite) {
        may_ask_to_expedite(was, result.now) and service_due(office, result.now, was) == :standard
      }
    }
  }

  // There's nothing left for this intake to end or move, if it's run again.
  claim if succeeds {
    every party in result.parties {
      is_settled(party, intake.replies.get(party.application.id), result.now)
    }
  }

  // A run is refused only for a reason that's true of its inputs.
  claim if fails refusal { is_justified(refusal, book, office, intake) }

  now = When { date: intake.date, time: intake.time }
  refuse_bad_date(book, intake, now)
  longest_shift = office.longest_shift(now.date) else fail Refusal.no_coming_shifts(now.date)
  refuse_bad_replies(book, intake)

  newcomers = intake.applicants.map(application => Party { application })
  line = carried_over(book.parties, intake.replies, now, office) + newcomers
  watched = still_watched(book, intake.replies, now, office)
  refuse_repeated_ids(line, watched)
  refuse_bad_applicants(office, intake, longest_shift)

  planned = share_out(office, now, line, watched)
  proof carrying_gives_nothing(before, line, planned.parties)
  planned
}

// Newcomers are at the end of the line, so each pass reaches them last.
fn share_out(office: Office, now: When, line: [Party], watched: [Watch]) -> Plan {
  proved require has_none_passed(line, now)
  claim if fails refusal { is_about_shifts(refusal, office, now.date, line) }
  claim if succeeds {
    identical(result.office, office) and result.now == now and result.watched == watched
  }

  claim if succeeds { result.has_shared_out(line) }

  var planned = Plan.seat(office, now, copy line, watched)
  planned.withdraw_spent_offers()
  planned.place_emergencies(line)
  planned.move_tight_slots(line)  // Every emergency has had its turn, so this can't strand one.
  planned.share_released_time(line)
  planned
}

// Returns what to pass to the next run.
pub fn Plan.book(self) -> Book {
  claim result.last_run == @now and identical(result.watched, @watched)
  claim result.parties.size == @parties.size and every at, party in result.parties {
    identical(party, Party { ..@parties[at], service: party.service })
      and party.service
        == if party.application.travel_date is none and not has_begun(party, @now) {
          none
        } else {
          service_due(@office, @now, @parties[at])
        }
  }

  parties = @parties.map(party => party.with_service(@now, @office))
  Book { last_run: @now, parties, watched: @watched }
}
