// What can't happen to a service once its appointment has begun. This is here to be proved, and
// isn't run.
import ../offices { Office }
import ../parties { Book, Party, Reply }
import ../planner { Intake, plan }
import ../production { Service }
import ../reports { report }
import ../slots { When }
import ../terms/promises { keeps_begun_appointment, staying }

// Whatever happens to production or the trip, the desk's sheet and the next book both have the
// service that was last named, or express if the party expedites.
pub fn keeps_services(book: Book, office: Office, intake: Intake) -> ProofOnly<Bool> {
  claim if succeeds { result }

  planned = plan(book, office, intake)
  desk = report(planned)
  saved = planned.book()
  proof_only(
    every at,
    was in staying(book.parties, intake.replies, intake.date) {
      if ordered(was, intake.replies.get(was.application.id), planned.now) is some(service) {
        saved.parties[at].service == service and any entry in desk.appointments {
          entry.id == was.application.id and entry.service == service
        }
      }
    },
  )
}

// The service that a party is owed if it keeps an appointment that has begun. A book records none
// for a party with no trip that was still to be seen, since that's always standard.
spec fn ordered(was: Party, reply: Reply?, now: When) -> Service? {
  if not keeps_begun_appointment(was, reply, now) { return none }
  if reply is some(:expedite) { return :express }
  if was.service is none and was.application.travel_date is none { :standard } else { was.service }
}
