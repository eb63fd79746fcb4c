// Seats everyone where the book has them, and gives and takes back single slots.
part of planner

// Starts a plan in which everyone has what they were already promised.
fn Plan.seat(office: Office, now: When, take line: List<Party>, watched: [Watch]) -> Plan {
  proved require has_none_passed(line, now)
  claim if fails refusal { is_about_shifts(refusal, office, now.date, old line) }
  claim if succeeds {
    identical(result.office, office)
      and result.now == now
      and result.watched == watched
      and only_adds(office, old line, result.parties)
  }

  claim if succeeds {
    every at, party in result.parties {
      every slot: Slot {
        if has_slot(party, slot) { has_slot((old line)[at], slot) }
      }
    }
  }

  claim if succeeds { keeps_offers(office, now.date, old line, result.parties) }
  claim if succeeds {
    every at, party in result.parties { has_gained_nothing((old line)[at], party) }
  }

  var calendar = Calendar(office, now.date), displaced = List<Text>()
  for at, party in line {
    invariant every date: Date { calendar.counter_on(date) <= counter_time(office, date) }
    invariant if displaced.is_empty() {
      every date: Date {
        calendar.taken_on(date) == line[..at].sum(each => each.booked_on(date))
      }
    }

    invariant if displaced.is_empty() { is_seated(office, now.date, calendar, line, at, 0) }
    invariant displaced.is_empty() or cannot_seat(office, line.map(each => each.appointment?.slot))

    if party.appointment is some(appointment) and not calendar.occupy(appointment.slot) {
      displaced.push(party.id())
    }
  }

  if not displaced.is_empty() { fail Refusal.no_counter_for(displaced) }

  // An offer isn't confirmed, so it's just withdrawn if its counter has closed.
  for at in 0..line.size {
    invariant only_adds(office, old line, line)
    invariant keeps_offers(office, now.date, old line, line)
    invariant every i, party in line {
      party.appointment == (old line)[i].appointment
        and (party.offer is none or party.offer == (old line)[i].offer)
    }

    invariant is_seated(office, now.date, calendar, line, line.size, at)
    invariant every date: Date { calendar.counter_on(date) <= counter_time(office, date) }
    invariant every date: Date {
      calendar.taken_on(date)
        == line.sum(each => each.booked_on(date)) + line[..at].sum(each => each.offered_on(date))
    }

    if line[at].offer is some(offer) and not calendar.occupy(offer.slot) { line[at].offer = none }
  }

  calendar.close_before(now.date, now.time)
  Plan { office, now, parties: line, watched, calendar }
}

// Books the slot for a party that has no appointment, and only offers it to one that has.
fn Plan.give(edit self, at: Size, slot: Slot) {
  require @parties[at].offer is none
  proved require suits(@office, @parties[at].application, slot)
    and @parties[at].would_take(slot.date)
  claim @only_serves(old self, at)
  claim if (old @parties)[at].appointment is none {
    @parties[at].appointment?.slot == slot and @parties[at].offer is none
  } else {
    @parties[at].offer?.slot == slot
  }

  claim if (old @calendar).can_spare(slot) {
    every date: Date {
      @calendar.reserved_on(date) == (old @calendar).reserved_on(date)
    }
  }

  claim if (old @calendar).can_spare(slot) { @calendar.releases_no_more_than(old @calendar) }

  is_for_emergency = @is_emergency(@parties[at])
  if not @calendar.occupy(slot) { panic("a slot that was just found is free") }
  today = @now.date
  edit party = @parties[at]
  if party.appointment is none {
    party.appointment = Appointment { slot, booked_on: today }
  } else {
    days_to_answer = min(time.days_between(today, slot.date), @office.policy.offer_days)
    answer_by = today.plus_days(days_to_answer) else panic("it's no later than the slot")
    party.offer = Offer { slot, made_on: today, answer_by, is_for_emergency }
  }
}

// Frees the party's offer, or else its appointment. A move does that to a slot that was given in
// this run, and a withdrawal to an earlier run's offer.
fn Plan.take_back(edit self, at: Size, slot: Slot) {
  proved require at < @parties.size
    and is_to_come(slot, @now)
    and slot == (@parties[at].offer?.slot else @parties[at].appointment?.slot)
  claim identical(@office, old @office) and @now == old @now
  claim @parties.size == (old @parties).size and every other in 0..@parties.size {
    other == at or identical(@parties[other], (old @parties)[other])
  }

  claim identical(
    @parties[at],
    if (old @parties)[at].offer is none {
      Party { ..(old @parties)[at], appointment: none }
    } else {
      Party { ..(old @parties)[at], offer: none }
    },
  )

  claim every other: Slot {
    if other.date != slot.date { @calendar.is_free(other) == (old @calendar).is_free(other) }
  }

  prove every other: Slot {
    @calendar.covers(other) == (other.date >= @now.date and is_covered(@office, other))
  }

  @calendar.vacate(slot)
  edit party = @parties[at]
  if party.offer is none { party.appointment = none } else { party.offer = none }
}
