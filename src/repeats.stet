// What happens if the desk runs an intake a second time. This is here to be proved, and isn't run.
import ./offices { Office }
import ./parties { Book }
import ./planner { Intake, plan }
import ./promises

// Whatever the office has become, the second run is refused or leaves each appointment as it was.
pub fn keeps_appointments(
  book: Book,
  office: Office,
  later_office: Office,
  intake: Intake,
) -> ProofOnly<Bool> {
  claim if succeeds { result }

  first = plan(book, office, intake)
  second = plan(first.book(), later_office, intake)
  prove identical(promises.staying(first.parties, intake.replies, intake.date), first.parties[..])
  proof_only(
    second.parties.size >= first.parties.size and every at,
    party in first.parties {
      second.parties[at].application.id == party.application.id
        and (party.appointment is none or second.parties[at].appointment == party.appointment)
    },
  )
}
