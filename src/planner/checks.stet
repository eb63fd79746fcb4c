// The checks that refuse an intake which contradicts the book or the office.
part of planner

fn refuse_bad_date(book: Book, intake: Intake, now: When) {
  if book.last_run is some(last) and now < last { fail Refusal.before_last_run(last) }

  // With a mistyped date, appointments would otherwise leave the line as ones that have passed.
  if intake.skip_to != now.date and book.first_day_skipped(now.date) is some(date) {
    fail Refusal.skips_appointments(date)
  }
}

// A reply that doesn't match its own party or watch is refused later, when that's carried over.
fn refuse_bad_replies(book: Book, intake: Intake) {
  // If such an intake were run again, it would cancel the application that it had made.
  for application in intake.applicants {
    if intake.replies.get(application.id) is some(:cancel) {
      fail Refusal.id_in_use(application.id)
    }
  }

  refuse_strangers(book, intake.replies)
  for id, reply in intake.replies {
    if reply is :travel(trip) and trip.travel_date < intake.date {
      fail Refusal.travel_date_passed(id)
    }
  }
}

fn refuse_strangers(book: Book, replies: Map<Id, Reply>) {
  claim if succeeds {
    every id, _ in replies {
      (any was in book.parties { was.application.id == id })
        or any was in book.watched { was.id == id }
    }
  }

  claim if fails refusal {
    refusal is :not_in_book(id)
      and (any sender, _ in replies { sender == id })
      and (every was in book.parties { was.application.id != id })
      and every was in book.watched { was.id != id }
  }

  known =
    Set.of(book.parties.map(party => party.application.id) + book.watched.map(watch => watch.id))
  for id, _ in replies {
    if not known.has(id) { fail Refusal.not_in_book(id) }
  }
}

fn refuse_repeated_ids(line: [Party], watched: [Watch]) {
  claim succeeds == has_unique_ids(line, watched)
  claim if fails refusal { refusal is :id_in_use(_) }

  var ids = Set<Text>()
  for party in line {
    if not ids.add(party.id()) { fail Refusal.id_in_use(party.id()) }
  }

  for at, watch in watched {
    invariant every id: Text {
      ids.has(id)
        == ((any party in line { party.application.id == id })
          or any j in 0..at { watched[j].id == id })
    }

    if not ids.add(watch.id) { fail Refusal.id_in_use(watch.id) }
  }
}

fn refuse_bad_applicants(office: Office, intake: Intake, longest_shift: Int) {
  for application in intake.applicants {
    if office.minutes_for(application.people.size) > longest_shift {
      fail Refusal.longer_than_any_shift(application.id)
    }

    if application.travel_date is some(travel) and travel < intake.date {
      fail Refusal.travel_date_passed(application.id)
    }
  }
}
