// What happens if the desk runs an intake a second time. This is here to be proved, and isn't run.
import ./offices { Office }
import ./parties { Book, Party }
import ./planner { Intake, plan }
import ./promises { staying }

// Whatever the office has become, the second run is refused or leaves each appointment as it was.
pub fn keeps_appointments(
  book: Book,
  office: Office,
  later_office: Office,
  intake: Intake,
) -> ProofOnly<Bool> {
  claim if succeeds { result }

  first = plan(book, office, intake)
  second = plan(first.book(), later_office, intake)
  prove identical(staying(first.parties, intake.replies, intake.date), first.parties[..])
  proof_only(has_same_appointments(first.parties, second.parties))
}

spec fn has_same_appointments(before: [Party], after: [Party]) -> Bool {
  after.size >= before.size and every at, was in before {
    after[at].application.id == was.application.id
      and (was.appointment is none or after[at].appointment == was.appointment)
  }
}
