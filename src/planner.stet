// The library's entry point: `plan` takes the book, the office and the day's intake, and shares out
// the counter time.
part planner/checks, planner/carrying, planner/seating, planner/emergencies, planner/moves
part planner/released_time, terms/steps

import json { Json }
import time { Date }
import ./calendars { Calendar }
import ./offices { Office, counter_time, is_covered, reserve_due }
import ./parties { Application, Appointment, Book, Id, Offer, Party, Reply, promised }
import ./refusals { Refusal }
import ./slots { ClockTime, Slot, When, are_apart }
import ./terms/grounds {
  agreed_slot, cannot_seat, is_about_line, is_about_watch, is_justified, may_ask_to_expedite,
  watch_takes_reply,
}
import ./terms/promises {
  are_covered, clash, could_attend, first_watch, gets_in_turn, has_begun, has_no_clash, has_slot,
  has_spent_offer, has_unique_ids, honors, is_emergency, is_given, is_in_time, is_safe, is_standing,
  is_stranded, is_timely, is_to_come, is_urgent, is_vacant, kept_watches, leaves_offer, new_watches,
  service_due, staying, suits, watching, would_prefer,
}
import ./terms/rules {
  ends_with_newcomers, expedites_only_standard, fits_counter_time, gives_suitable_slots,
  gives_timely_slots, has_no_past_trip, has_offers_in_time, holds_due_reserves, honors_replies,
  is_safe_to_repeat, keeps_day_of_closed_counter, keeps_day_of_missed_appointment, keeps_order,
  keeps_reserves, keeps_standing_offers, marks_offers, skips_no_day, takes_new_trips,
  turns_away_fairly, watches_take_replies,
}
import ./watches { Watch, is_for_new_watch }

// What has reached the desk since the last run.
pub data Intake {
  date: Date,
  time: ClockTime,
  skip_to: Date? = none,  // If this is `date`, the desk confirms that it has missed a run.
  replies: Map<Id, Reply> = Map(),
  applicants: List<Application> = [],
}

pub Intake is Json

pub type Plan {
  pub readonly office: Office,
  pub readonly now: When,
  pub readonly parties: List<Party>,
  pub readonly watched: List<Watch>,
  pub readonly calendar: Calendar,
}
  claim every date: Date { @calendar.taken_on(date) == promised(@parties, date) }
  claim every date: Date { @calendar.counter_on(date) <= counter_time(@office, date) }
  claim @calendar.follows(@office, @now.date)
  claim every slot: Slot {
    @calendar.is_free(slot) == is_vacant(@office, @now, @parties, slot)
  }
  claim has_no_clash(@parties)
  claim are_covered(@office, @parties)

// Fails with a Refusal if the inputs contradict each other. The claims are under the names of the
// rules that they keep, as README.md gives them, and src/terms/rules.stet defines their terms.
pub fn plan(book: Book, office: Office, intake: Intake) -> Plan {
  // Each party in the result is at the same place in `before`, as it was before the run.
  spec stayers = staying(book.parties, intake.replies, intake.date)
  spec before = stayers + intake.applicants.map(application => Party { application })

  claim if succeeds { identical(result.office, office) }
  claim if succeeds {
    result.now.date == intake.date and result.now.time == intake.time
  }

  // Counter time
  claim if succeeds { fits_counter_time(result) }
  claim if succeeds {
    has_no_clash(result.parties) and are_covered(office, result.parties)
  }

  // Confirmed appointments
  claim if succeeds { honors_replies(result, stayers, intake) }
  claim if succeeds { takes_new_trips(result, book, intake) }
  claim if succeeds { is_safe_to_repeat(result, intake) }
  claim if succeeds { skips_no_day(book, intake) }

  // The line, whose order `honors_replies` keeps too
  claim if succeeds { result.parties.size == stayers.size + intake.applicants.size }
  claim if succeeds { ends_with_newcomers(result, stayers, intake) }
  claim if succeeds { has_unique_ids(result.parties, result.watched) }

  // Ruled-out days, which `honors_replies` gives exactly
  claim if succeeds { keeps_day_of_closed_counter(result, stayers) }
  claim if succeeds { keeps_day_of_missed_appointment(result, stayers) }

  // New slots
  claim if succeeds { gives_suitable_slots(result, before) }
  claim if succeeds { gives_timely_slots(result, before) }

  // Offers
  claim if succeeds { has_offers_in_time(result) }
  claim if succeeds and has_no_clash(stayers) { keeps_standing_offers(result, stayers, intake) }
  claim if succeeds { marks_offers(office, intake.date, before, result.parties) }

  // The reserve
  claim if succeeds { holds_due_reserves(result, office, intake.date) }
  claim if succeeds { keeps_reserves(result, before, before.size) }

  // Emergencies. `move_tight_slots` claims that no move strands one.
  claim if succeeds { turns_away_fairly(result, before, before.size) }

  // Released time
  claim if succeeds { keeps_order(result, before, before.size) }

  // Services and watches
  claim if succeeds {
    result.watched == watching(book, office, intake.replies, intake.date)
  }

  claim if succeeds { watches_take_replies(book, intake) }
  claim if succeeds { expedites_only_standard(result, book, intake) }

  // Refusals
  claim if succeeds { has_no_past_trip(intake) }
  claim if fails refusal { is_justified(refusal, book, office, intake) }

  now = When { date: intake.date, time: intake.time }
  refuse_bad_date(book, intake, now)
  longest_shift = office.longest_shift(now.date) else fail Refusal.no_coming_shifts(now.date)
  refuse_bad_replies(book, intake)

  newcomers = intake.applicants.map(application => Party { application })
  line = carried_over(book.parties, intake.replies, now, office) + newcomers
  watched = still_watched(book, intake.replies, now, office)
  refuse_repeated_ids(line, watched)
  refuse_bad_applicants(office, intake, longest_shift)

  planned = share_out(office, now, line, watched)
  proof carrying_gives_nothing(before, line, planned.parties)
  planned
}

// Newcomers are at the end of the line, so each pass reaches them last.
fn share_out(office: Office, now: When, line: [Party], watched: [Watch]) -> Plan {
  proved require has_none_passed(line, now)
  claim if fails refusal { is_about_shifts(refusal, office, now.date, line) }
  claim if succeeds {
    identical(result.office, office) and result.now == now and result.watched == watched
  }

  claim if succeeds { result.has_shared_out(line) }

  var planned = Plan.seat(office, now, copy line, watched)
  planned.withdraw_spent_offers()
  planned.place_emergencies(line)
  planned.move_tight_slots(line)  // Every emergency has had its turn, so this can't strand one.
  planned.share_released_time(line)
  planned
}

// Returns what to pass to the next run.
pub fn Plan.book(self) -> Book {
  claim result.last_run == @now and identical(result.watched, @watched)
  claim result.parties.size == @parties.size and every at, party in result.parties {
    identical(party, Party { ..@parties[at], service: party.service })
      and party.service
        == if party.application.travel_date is none and not has_begun(party, @now) {
          none
        } else {
          service_due(@office, @now, @parties[at])
        }
  }

  parties = @parties.map(party => party.with_service(@now, @office))
  Book { last_run: @now, parties, watched: @watched }
}
