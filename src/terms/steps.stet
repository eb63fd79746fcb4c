// The terms in which the planner's helpers and loops say what they've done so far.
part of planner

// Says that the line is those who stay, in order, and that none of them has gained a slot.
spec fn carries(
  office: Office,
  stayers: [Party],
  replies: Map<Id, Reply>,
  now: When,
  line: [Party],
) -> Bool {
  line.size == stayers.size and every at, was in stayers {
    honors(office, was, replies.get(was.application.id), now, line[at]) and every slot: Slot {
      if has_slot(line[at], slot) { has_slot(was, slot) }
    }
  }
}

spec fn has_none_passed(line: [Party], now: When) -> Bool {
  every party in line {
    (if party.appointment is some(held) { held.slot.date >= now.date })
      and if party.offer is some(offer) { is_to_come(offer.slot, now) }
  }
}

spec fn is_about_shifts(refusal: Refusal, office: Office, today: Date, line: [Party]) -> Bool {
  match refusal {
    :shifts_overlap(first, _) => first.date >= today and not are_apart(office.shifts_on(first.date))
    :no_counter_for(_) => cannot_seat(office, line.map(party => party.appointment?.slot))
    else => false
  }
}

// Says that the calendar has the appointments of the first `booked` parties, the offers of the
// first `offered`, and nothing else.
spec fn is_seated(
  office: Office,
  today: Date,
  calendar: Calendar,
  line: [Party],
  booked: Int,
  offered: Int,
) -> Bool {
  calendar.follows(office, today)
    and (every slot: Slot {
      calendar.is_free(slot)
        == (slot.date >= today and is_covered(office, slot) and every at, party in line {
          not (at < booked and clash(party.appointment?.slot, slot))
            and not (at < offered and clash(party.offer?.slot, slot))
        })
    })
    and every at, party in line {
      (if at < booked and party.appointment is some(held) {
        is_covered(office, held.slot)
          and every i in 0..at { not clash(line[i].appointment?.slot, held.slot) }
      })
        and if at < offered and party.offer is some(offer) {
          is_covered(office, offer.slot) and every i, other in line {
            not clash(other.appointment?.slot, offer.slot)
              and not (i < at and clash(other.offer?.slot, offer.slot))
          }
        }
    }
}

// Says that a step of planning left everyone in place, with any appointment that they had, and
// gave them only slots that suit them.
spec fn only_adds(office: Office, before: [Party], after: [Party]) -> Bool {
  after.size == before.size and every at in 0..before.size { gains(office, before[at], after[at]) }
}

spec fn differs_only_in_slots(was: Party, party: Party) -> Bool {
  identical(party.application, was.application)
    and identical(party.rebookings, was.rebookings)
    and party.service == was.service
}

spec fn gains(office: Office, was: Party, party: Party) -> Bool {
  differs_only_in_slots(was, party)
    and (party.appointment == was.appointment
      or was.appointment is none
        and party.appointment is some(held)
        and suits(office, party.application, held.slot))
    and if party.offer is some(offer) {
      was.offer == offer
        or party.appointment is not none and suits(office, party.application, offer.slot)
    }
}

// Says that a step has changed no party but this one, and has only given it a free slot.
spec fn Plan.only_serves(self, earlier: Plan, at: Size) -> Bool {
  identical(@office, earlier.office)
    and @now == earlier.now
    and at < @parties.size
    and @parties.size == earlier.parties.size
    and gains(@office, earlier.parties[at], @parties[at])
    and is_timely(@now, earlier.parties[at], @parties[at])
    and (if earlier.parties[at].offer is none and @parties[at].offer is some(offer) {
      offer.is_for_emergency == is_emergency(@office, @now.date, @parties[at])
    })
    and (earlier.parties[at].offer is none or identical(@parties[at], earlier.parties[at]))
    and (every slot: Slot {
      if @calendar.is_free(slot) or is_given(earlier.parties[at], @parties[at], slot) {
        earlier.calendar.is_free(slot)
      }
    })
    and every other in 0..@parties.size {
      other == at or identical(@parties[other], earlier.parties[other])
    }
}

// Says that each offer whose counter is open has been kept, unless it was spent or the line was
// double-booked.
spec fn keeps_offers(office: Office, today: Date, before: [Party], after: [Party]) -> Bool {
  after.size == before.size
    and if has_no_clash(before) {
      every at, was in before {
        if was.offer is some(offer)
            and is_covered(office, offer.slot)
            and not has_spent_offer(office, today, was) {
          after[at].offer == offer
        }
      }
    }
}

// Says that the first `count` parties have lost any spent offer, and that nothing else has changed.
spec fn Plan.has_withdrawn(self, earlier: Plan, count: Int) -> Bool {
  identical(@office, earlier.office)
    and @now == earlier.now
    and @parties.size == earlier.parties.size
    and every at, was in earlier.parties {
      is_withdrawn = at < count and has_spent_offer(@office, @now.date, was)
      identical(@parties[at], if is_withdrawn { Party { ..was, offer: none } } else { was })
    }
}

// Says that each emergency has had its turn, and that nobody else has been given anything.
spec fn Plan.has_placed_emergencies(self, line: [Party]) -> Bool {
  @parties.size == line.size
    and (every at, party in @parties {
      (has_gained_nothing(line[at], party) or is_placed(@office, @now, line[at], party))
        and @has_no_room_for(party, none)
    })
    and keeps_offers(@office, @now.date, line, @parties)
    and marks_offers(@office, @now.date, line, @parties)
    and serves_in_order(@office, @now.date, line, @parties)
}

// Says that everyone has had their turn, and has been treated by the rules.
spec fn Plan.has_shared_out(self, line: [Party]) -> Bool {
  only_adds(@office, line, @parties)
    and keeps_reserves(self, line, line.size)
    and keeps_order(self, line, line.size)
    and turns_away_fairly(self, line, line.size)
    and keeps_offers(@office, @now.date, line, @parties)
    and marks_offers(@office, @now.date, line, @parties)
    and every at, party in @parties { is_timely(@now, line[at], party) }
}

spec fn has_gained_nothing(was: Party, party: Party) -> Bool {
  differs_only_in_slots(was, party)
    and party.appointment == was.appointment
    and (party.offer is none or party.offer == was.offer)
}

// Says that an emergency with no appointment that's in time has been given one slot that suits it.
spec fn is_placed(office: Office, now: When, was: Party, party: Party) -> Bool {
  differs_only_in_slots(was, party)
    and is_urgent(office, now.date, party.application)
    and match (was.appointment, party.appointment, party.offer) {
      (none, some(held), none) =>
        suits(office, party.application, held.slot) and is_to_come(held.slot, now)
      (some(held), some(kept), some(offer)) => kept == held
        and not is_in_time(office, party.application, held.slot.date)
        and suits(office, party.application, offer.slot)
        and is_to_come(offer.slot, now)
        and offer.slot.date < held.slot.date
        and offer.is_for_emergency
      else => false
    }
}

// Says that if the party is stranded, no slot that suits it is free, unless it's on the day `but`.
spec fn Plan.has_no_room_for(self, party: Party, but: Date?) -> Bool {
  every wanted: Slot {
    if is_stranded(@office, @now.date, party) and suits(@office, party.application, wanted) {
      but == wanted.date or not @calendar.is_free(wanted)
    }
  }
}

// Says that no slot which suits a stranded traveler has been given to anyone behind them.
spec fn serves_in_order(office: Office, today: Date, before: [Party], after: [Party]) -> Bool {
  after.size == before.size and every at, party in after {
    every wanted: Slot {
      if is_stranded(office, today, party) and suits(office, party.application, wanted) {
        every other_at, other in after {
          every given: Slot {
            if is_given(before[other_at], other, given) and wanted.is_within(given) {
              other_at < at
            }
          }
        }
      }
    }
  }
}

spec fn Plan.is_safe_choice(self, party: Party, slot: Slot) -> Bool {
  slot.date > @now.date
    and @calendar.is_free(slot)
    and suits(@office, party.application, slot)
    and is_safe(@office, party.application, slot.date)
}

spec fn serves_stranded(office: Office, now: When, before: [Party], after: [Party]) -> Bool {
  after.size == before.size and every at, party in after {
    identical(party, before[at])
      or is_stranded(office, now.date, before[at]) and is_placed(office, now, before[at], party)
  }
}

spec fn strands_nobody(office: Office, today: Date, before: [Party], after: [Party]) -> Bool {
  after.size == before.size and every at, party in after {
    if is_stranded(office, today, party) { is_stranded(office, today, before[at]) }
  }
}

// Says that `places` is where the stranded are among the first `count` parties, in order.
spec fn lists_stranded(
  office: Office,
  today: Date,
  parties: [Party],
  count: Int,
  places: [Size],
) -> Bool {
  count <= parties.size
    and (every j in 0..places.size {
      every i in 0..j { places[i] < places[j] }
    })
    and (every at in places { at < count and is_stranded(office, today, parties[at]) })
    and every at in 0..count {
      if is_stranded(office, today, parties[at]) { places.has(at) }
    }
}

// A day that was turned down is ruled out, so no slot that suits the party can be on it.
proof fn gains_honor_replies(
  office: Office,
  was: Party,
  reply: Reply?,
  now: When,
  carried: Party,
  party: Party,
) {
  about honors(office, was, reply, now, carried), gains(office, carried, party)
  claim if honors(office, was, reply, now, carried) and gains(office, carried, party) {
    honors(office, was, reply, now, party)
  }
}

// Carrying over gives nobody a slot, so one that's new in a run was given after that.
proof fn carrying_gives_nothing(before: [Party], line: [Party], after: [Party]) {
  require line.size == before.size and after.size == before.size and every at, party in line {
    (party.offer is none or party.offer == before[at].offer) and every slot: Slot {
      if has_slot(party, slot) { has_slot(before[at], slot) }
    }
  }

  claim every at, party in after {
    every slot: Slot {
      if is_given(before[at], party, slot) { is_given(line[at], party, slot) }
    }
  }
}
