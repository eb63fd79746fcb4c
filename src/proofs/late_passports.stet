// What a delay in production can't do to a traveler. This is here to be proved, and isn't run.
import ../offices { Office }
import ../parties { Book, Party }
import ../planner { Intake, plan }
import ../reports { Report, report }
import ../terms/promises { arrives_before, first_watch, watch_after_reply, watching }
import ../watches { Watch }

// From the first run after the appointment's day until the trip, the desk is told of passports that
// would be too late, unless their traveler cancels or rebooks. Late or not, they're in the next
// book, so the same holds of the next run, whatever this one's office said.
pub fn tells_the_desk(book: Book, office: Office, intake: Intake) -> ProofOnly<Bool> {
  claim if succeeds { result }

  planned = plan(book, office, intake)
  desk = report(planned)
  saved = planned.book()
  prove every was in book.watched { is_kept(saved.watched, intake, was) } by {
    keeps_watch(book, office, intake, was)
  }

  prove every was in book.parties {
    if first_watch(office, was, intake.replies.get(was.application.id), intake.date)
        is some(watch) {
      is_kept(saved.watched, intake, watch)
    }
  } by {
    begins_watch(book, office, intake, was)
  }

  proof_only(
    (every was in book.watched { is_told(desk, saved, office, intake, was) })
      and every was in book.parties {
        if first_watch(office, was, intake.replies.get(was.application.id), intake.date)
            is some(watch) {
          is_told(desk, saved, office, intake, watch)
        }
      }
  )
}

spec fn is_told(desk: Report, saved: Book, office: Office, intake: Intake, was: Watch) -> Bool {
  watch = watch_after_reply(was, intake.replies.get(was.id), intake.date) else return true
  watch.travel_date < intake.date
    or saved.watched.has(watch)
      and (arrives_before(office.production, watch, watch.travel_date)
        or any entry in desk.not_in_time { entry.id == was.id })
}

spec fn is_kept(watched: [Watch], intake: Intake, was: Watch) -> Bool {
  watch = watch_after_reply(was, intake.replies.get(was.id), intake.date) else return true
  watch.travel_date < intake.date or watched.has(watch)
}

proof fn keeps_watch(book: Book, office: Office, intake: Intake, was: Watch) {
  require book.watched.has(was)
  claim is_kept(watching(book, office, intake.replies, intake.date), intake, was)
}

proof fn begins_watch(book: Book, office: Office, intake: Intake, was: Party) {
  require book.parties.has(was)
  claim if first_watch(office, was, intake.replies.get(was.application.id), intake.date)
      is some(watch) {
    is_kept(watching(book, office, intake.replies, intake.date), intake, watch)
  }
}
