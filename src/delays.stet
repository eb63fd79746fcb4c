// What a delay in production can't do to a traveler. This is here to be proved, and isn't run.
import time
import ./offices { Office }
import ./parties { Book, Party }
import ./planner { Intake, plan }
import ./promises { answered, arrives_before, begun, continued, first_watch, watching }
import ./reports { Report, report }
import ./watches { Watch }

// From the first run after the appointment's day until the trip, the desk is told of passports that
// would be too late, unless their traveler cancels or rebooks. Late or not, they're in the next
// book, so the same holds of the next run, whatever this one's office said.
pub fn tells_the_desk(book: Book, office: Office, intake: Intake) -> ProofOnly<Bool> {
  claim if succeeds { result }

  planned = plan(book, office, intake)
  desk = report(planned)
  saved = planned.book()
  prove every was in book.watched { is_kept(planned.watched, office, intake, was) } by {
    keeps_late_watch(book, office, intake, was)
  }

  prove every was in book.parties {
    if first_watch(office, was, intake.replies.get(was.application.id), intake.date)
        is some(watch) {
      is_kept(planned.watched, office, intake, watch)
    }
  } by {
    begins_late_watch(book, office, intake, was)
  }

  proof_only(
    (every was in book.watched { is_told(desk, saved, office, intake, was) })
      and every was in book.parties {
        if first_watch(office, was, intake.replies.get(was.application.id), intake.date)
            is some(watch) {
          is_told(desk, saved, office, intake, watch)
        }
      }
  )
}

spec fn is_told(desk: Report, saved: Book, office: Office, intake: Intake, was: Watch) -> Bool {
  watch = answered(was, intake.replies.get(was.id), intake.date) else return true
  watch.travel_date < intake.date
    or saved.watched.has(watch)
      and (arrives_before(office.production, watch, watch.travel_date)
        or any entry in desk.not_in_time { entry.id == was.id })
}

spec fn is_kept(watched: [Watch], office: Office, intake: Intake, was: Watch) -> Bool {
  watch = answered(was, intake.replies.get(was.id), intake.date) else return true
  watch.travel_date < intake.date
    or arrives_before(office.production, watch, watch.travel_date)
    or watched.has(watch)
}

proof fn keeps_late_watch(book: Book, office: Office, intake: Intake, was: Watch) {
  require book.watched.has(was)
  claim is_kept(watching(book, office, intake.replies, intake.date), office, intake, was)

  if answered(was, intake.replies.get(was.id), intake.date) is some(watch) {
    outlasts_run(book, office, intake, watch)
  }
}

proof fn begins_late_watch(book: Book, office: Office, intake: Intake, was: Party) {
  require book.parties.has(was)
  claim if first_watch(office, was, intake.replies.get(was.application.id), intake.date)
      is some(watch) {
    is_kept(watching(book, office, intake.replies, intake.date), office, intake, watch)
  }

  if answered(
    first_watch(office, was, intake.replies.get(was.application.id), intake.date),
    intake.replies.get(was.application.id),
    intake.date,
  ) is some(watch) {
    outlasts_run(book, office, intake, watch)
  }
}

// Passports that would be too late haven't arrived before the trip, so their watch isn't over.
proof fn outlasts_run(book: Book, office: Office, intake: Intake, watch: Watch) {
  require continued(book.watched, intake.replies, intake.date).has(watch)
    or begun(office, book.parties, intake.replies, intake.date).has(watch)
  claim watch.travel_date < intake.date
    or arrives_before(office.production, watch, watch.travel_date)
    or watching(book, office, intake.replies, intake.date).has(watch)

  time.epoch_day_is_monotonic(watch.travel_date, intake.date)
  time.epoch_day_is_monotonic(intake.date, watch.travel_date)
  prove if intake.date <= watch.travel_date
      and arrives_before(office.production, watch, intake.date) {
    arrives_before(office.production, watch, watch.travel_date)
  }
}
