// The terms in which the planner's helpers and loops say what they've done so far.
part of planner

// Says that the line is those who stay, in order, and that none of them has gained a slot.
spec fn carries(
  office: Office,
  stayers: [Party],
  replies: Map<Id, Reply>,
  now: When,
  line: [Party],
) -> Bool {
  line.size == stayers.size and every at, was in stayers {
    honors(office, was, replies.get(was.application.id), now, line[at]) and every slot: Slot {
      if holds(line[at], slot) { holds(was, slot) }
    }
  }
}

spec fn has_none_passed(line: [Party], today: Date) -> Bool {
  every party in line {
    (if party.appointment is some(held) { held.slot.date >= today })
      and if party.offer is some(offer) { offer.slot.date >= today }
  }
}

spec fn is_about_shifts(refusal: Refusal, office: Office, today: Date, line: [Party]) -> Bool {
  match refusal {
    :shifts_overlap(first, _) => first.date >= today and not are_apart(office.shifts_on(first.date))
    :no_counter_for(_) => cannot_seat(office, line.map(party => party.appointment?.slot))
    else => false
  }
}

// Says that the calendar has the appointments of the first `booked` parties, the offers of the
// first `offered`, and nothing else.
spec fn is_seated(
  office: Office,
  today: Date,
  calendar: Calendar,
  line: [Party],
  booked: Int,
  offered: Int,
) -> Bool {
  calendar.follows(office, today)
    and (every slot: Slot {
      calendar.is_free(slot)
        == (slot.date >= today and is_staffed(office, slot) and every at, party in line {
          not (at < booked and clash(party.appointment?.slot, slot))
            and not (at < offered and clash(party.offer?.slot, slot))
        })
    })
    and every at, party in line {
      (if at < booked and party.appointment is some(held) {
        is_staffed(office, held.slot)
          and every i in 0..at { not clash(line[i].appointment?.slot, held.slot) }
      })
        and if at < offered and party.offer is some(offer) {
          is_staffed(office, offer.slot) and every i, other in line {
            not clash(other.appointment?.slot, offer.slot)
              and not (i < at and clash(other.offer?.slot, offer.slot))
          }
        }
    }
}

// Says that a step of planning left everyone in place, with any appointment that they had, and
// gave them only slots that suit them.
spec fn only_adds(office: Office, before: [Party], after: [Party]) -> Bool {
  after.size == before.size and every at in 0..before.size { gains(office, before[at], after[at]) }
}

spec fn gains(office: Office, was: Party, party: Party) -> Bool {
  identical(party.application, was.application)
    and identical(party.rebookings, was.rebookings)
    and (party.appointment == was.appointment
      or was.appointment is none
        and party.appointment is some(held)
        and suits(office, party.application, held.slot))
    and if party.offer is some(offer) {
      was.offer == offer
        or party.appointment is not none and suits(office, party.application, offer.slot)
    }
}

// Says that a step has changed no party but this one, and has only given it a free slot.
spec fn Plan.only_serves(self, earlier: Plan, at: Size) -> Bool {
  identical(@office, earlier.office)
    and @now == earlier.now
    and at < @parties.size
    and @parties.size == earlier.parties.size
    and gains(@office, earlier.parties[at], @parties[at])
    and is_timely(@now, earlier.parties[at], @parties[at])
    and (earlier.parties[at].offer is none or identical(@parties[at], earlier.parties[at]))
    and (every slot: Slot {
      if @calendar.is_free(slot)
          or holds(@parties[at], slot) and not holds(earlier.parties[at], slot) {
        earlier.calendar.is_free(slot)
      }
    })
    and every other in 0..@parties.size {
      other == at or identical(@parties[other], earlier.parties[other])
    }
}

// Says that each offer whose counter is open has been kept, unless the line was double-booked.
spec fn keeps_offers(office: Office, before: [Party], after: [Party]) -> Bool {
  after.size == before.size
    and if has_no_clash(before) {
      every at, was in before {
        if was.offer is some(offer) and is_staffed(office, offer.slot) { after[at].offer == offer }
      }
    }
}

// A reply can only drop a slot, or turn an offer into the appointment, and newcomers have neither.
proof fn replies_cause_no_clash(stayers: [Party], line: [Party]) {
  require every at, party in line {
    if at < stayers.size {
      (party.offer is none or party.offer == stayers[at].offer)
        and (party.appointment is none
          or party.appointment?.slot == stayers[at].appointment?.slot
          or party.offer is none and party.appointment?.slot == stayers[at].offer?.slot)
    } else {
      party.appointment is none and party.offer is none
    }
  }

  claim if has_no_clash(stayers) { has_no_clash(line) }
}

// A day that was turned down is ruled out, so no slot that suits the party can be on it.
proof fn gains_honor_replies(
  office: Office,
  was: Party,
  reply: Reply?,
  now: When,
  carried: Party,
  party: Party,
) {
  about honors(office, was, reply, now, carried), gains(office, carried, party)
  claim if honors(office, was, reply, now, carried) and gains(office, carried, party) {
    honors(office, was, reply, now, party)
  }
}
