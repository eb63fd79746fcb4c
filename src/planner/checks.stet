// The checks that refuse an intake which contradicts the book or the office.
part of planner

fn refuse_strangers(book: Book, replies: Map<Id, Reply>) {
  claim if succeeds {
    every id, _ in replies {
      (any was in book.parties { was.application.id == id })
        or any was in book.watched { was.id == id }
    }
  }

  claim if fails refusal {
    refusal is :not_in_book(id)
      and (any sender, _ in replies { sender == id })
      and (every was in book.parties { was.application.id != id })
      and every was in book.watched { was.id != id }
  }

  known =
    Set.of(book.parties.map(party => party.application.id) + book.watched.map(watch => watch.id))
  for id, _ in replies {
    if not known.has(id) { fail Refusal.not_in_book(id) }
  }
}

fn refuse_repeated_ids(line: [Party], watched: [Watch]) {
  claim succeeds == has_unique_ids(line, watched)
  claim if fails refusal { refusal is :id_in_use(_) }

  var ids = Set<Text>()
  for party in line {
    if not ids.add(party.id()) { fail Refusal.id_in_use(party.id()) }
  }

  for at, watch in watched {
    invariant every id: Text {
      ids.has(id)
        == ((any party in line { party.application.id == id })
          or any j in 0..at { watched[j].id == id })
    }

    if not ids.add(watch.id) { fail Refusal.id_in_use(watch.id) }
  }
}
