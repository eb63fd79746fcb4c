// Carries the book over from the last run: who is still in line, and who is watched.
part of planner

// Returns those who are still in line, after their replies.
fn carried_over(
  parties: [Party],
  replies: Map<Id, Reply>,
  now: When,
  office: Office,
) -> List<Party> {
  claim if succeeds {
    carries(office, staying(parties, replies, now.date), replies, now, result)
  }

  claim if succeeds {
    every party in result {
      if party.offer is some(offer) { party.is_in_time(office.production, offer.slot.date) }
    }
  }

  claim if succeeds { has_none_passed(result, now) }
  claim if succeeds {
    every was in parties {
      if replies.get(was.application.id) is some(:accept(_) | :rebook(_)) {
        any party in result { party.application.id == was.application.id }
      }
    }
  }

  claim if succeeds {
    every was in parties {
      if replies.get(was.application.id) is some(:expedite) {
        may_ask_to_expedite(was, now)
          and (was.appointment?.slot.date != now.date or service_due(office, now, was) == :standard)
      }
    }
  }

  claim if succeeds {
    every at, was in staying(parties, replies, now.date) {
      result[at].appointment?.slot == agreed_slot(was, replies.get(was.application.id))
    }
  }

  claim if fails refusal { is_about_line(refusal, parties, office, replies, now) }

  claim if succeeds {
    every at, was in staying(parties, replies, now.date) {
      (result[at].offer is none
          and not is_standing(office.production, now, was, replies.get(was.application.id)))
        or result[at].offer == was.offer and leaves_offer(replies.get(was.application.id))
    }
  }

  var line = List<Party>()
  for at, party in parties {
    invariant carries(office, staying(parties[..at], replies, now.date), replies, now, line)

    reply = replies.get(party.id())
    if is_for_new_watch(reply, party, now.date) { continue }
    line.push(party.carried_to(reply, now, office) else continue)
  }

  line
}

// Returns those who were watched, and then those who have just left the line, but for the watches
// that end today.
fn still_watched(book: Book, replies: Map<Id, Reply>, now: When, office: Office) -> List<Watch> {
  claim if succeeds { result == watching(book, office, replies, now.date) }
  claim if fails refusal { is_about_watch(refusal, book, office, replies, now.date) }
  claim if succeeds {
    every was in book.watched { watch_takes_reply(was, replies.get(was.id)) }
  }

  claim if succeeds {
    every was in book.parties {
      if replies.get(was.application.id) is some(:expedite) {
        first_watch(office, was, :expedite, now.date)?.ordered != :express
      }
    }
  }

  var watched = List<Watch>()
  for at, watch in book.watched {
    invariant watched == kept_watches(book.watched[..at], replies, now.date)

    watched.push(watch.after_reply(replies.get(watch.id), now.date) else continue)
  }

  for at, party in book.parties {
    invariant watched
      == kept_watches(book.watched, replies, now.date)
        + new_watches(office, book.parties[..at], replies, now.date)

    reply = replies.get(party.id())
    watch = Watch.begin(party, reply, now, office) else continue
    own_reply: Reply? = if is_for_new_watch(reply, party, now.date) { reply } else { none }
    watched.push(watch.after_reply(own_reply, now.date) else continue)
  }

  watched.filter(watch => not watch.has_ended(now.date))
}
