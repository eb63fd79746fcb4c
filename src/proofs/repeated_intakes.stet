// What happens if the desk runs an intake a second time. This is here to be proved, and isn't run.
import ../offices { Office }
import ../parties { Book, Party }
import ../planner { Intake, plan }
import ../terms/promises { is_settled, staying }

// Whatever the office has become, the second run is refused or leaves each appointment as it was.
pub fn keeps_appointments(
  book: Book,
  office: Office,
  later_office: Office,
  intake: Intake,
) -> ProofOnly<Bool> {
  claim if succeeds { result }

  first = plan(book, office, intake)
  saved = first.book()
  second = plan(saved, later_office, intake)
  prove every at, party in saved.parties {
    party.application.id == first.parties[at].application.id
      and party.appointment == first.parties[at].appointment
      and is_settled(party, intake.replies.get(party.application.id), first.now)
  }

  prove identical(staying(saved.parties, intake.replies, intake.date), saved.parties[..])
  prove has_same_appointments(saved.parties, second.parties)
  proof_only(has_same_appointments(first.parties, second.parties))
}

spec fn has_same_appointments(before: [Party], after: [Party]) -> Bool {
  after.size >= before.size and every at, was in before {
    after[at].application.id == was.application.id
      and (was.appointment is none or after[at].appointment == was.appointment)
  }
}
