// Says who is an emergency, and places them.
part of planner

// A traveler is urgent if waiting for a day beyond the policy's `urgent_days` would be too late.
// Others can't use the reserve, or trips that are months away would drain it.
pub fn Plan.is_urgent(self, party: Party) -> Bool {
  claim result == is_urgent(@office, @now.date, party.application)

  travel = party.application.travel_date else return false
  minutes = @office.minutes_for(party.application.people.size)
  beyond = Int(@now.date.day_number()) + @office.policy.urgent_days + 1
  for number in beyond..travel.day_number() {
    invariant every other: Date {
      if beyond <= other.day_number() < number {
        not could_attend(@office, party.application, other)
      }
    }

    date = Date.from_day_number(number)
    prove date.day_number() == number by { time.date_round_trip_from_day(number) }
    prove every other: Date {
      (other.day_number() < number) == (other < date)
        and (number < other.day_number()) == (date < other)
    } by {
      time.epoch_day_is_monotonic(other, date)
      time.epoch_day_is_monotonic(date, other)
    }

    if party.can_come(date) and @calendar.may_have_shift(date, minutes) {
      return not party.is_in_time(@office.production, date)
    }
  }

  true
}

// Says whether the party is an emergency: urgent, and with no appointment that's in time.
fn Plan.is_emergency(self, party: Party) -> Bool {
  claim result == is_emergency(@office, @now.date, party)

  not party.is_served(@office.production) and @is_urgent(party)
}

fn Plan.is_stranded(self, party: Party) -> Bool {
  claim result == is_stranded(@office, @now.date, party)

  party.offer is none and @is_emergency(party)
}

// An emergency's offer may be of held time, so it's taken back once the emergency is over.
fn Plan.withdraw_spent_offers(edit self) {
  proved require has_none_passed(@parties, @now)
  claim @has_withdrawn(old self, @parties.size)

  for at in 0..@parties.size {
    invariant @has_withdrawn(old self, at)

    offer = @parties[at].offer else continue
    if offer.is_for_emergency and not @is_emergency(@parties[at]) { @take_back(at, offer.slot) }
  }
}

// Gives each emergency its turn, in line order. `line` is as it was before anyone was seated.
fn Plan.place_emergencies(edit self, line: [Party]) {
  proved require keeps_offers(@office, @now.date, line, @parties)
    and marks_offers(@office, @now.date, line, @parties)
    and every at, party in @parties { has_gained_nothing(line[at], party) }
  claim identical(@office, old @office) and @now == old @now and @has_placed_emergencies(line)

  for at in 0..line.size {
    invariant keeps_reserves(self, line, 0)
    invariant turns_away_fairly(self, line, at)
    invariant every i, party in @parties {
      has_gained_nothing(line[i], party) or i < at and is_placed(@office, @now, line[i], party)
    }

    @place_emergency(at)
  }
}

fn Plan.place_emergency(edit self, at: Size) {
  require at < @parties.size
  claim @only_serves(old self, at)
  claim every slot: Slot {
    not gets_in_turn(@office, @now.date, (old @parties)[at], @parties[at], slot)
  }

  claim serves_stranded(@office, @now, old @parties, @parties)

  claim every wanted: Slot {
    if is_stranded(@office, @now.date, @parties[at])
        and suits(@office, @parties[at].application, wanted) {
      not @calendar.is_free(wanted)
    }
  }

  party = @parties[at]
  if @is_stranded(party) and @last_slot_in_time(party) is some(slot) { @give(at, slot) }
}

// Taking the last day that will do leaves the nearer reserves for people who must leave sooner.
fn Plan.last_slot_in_time(self, party: Party) -> Slot? {
  claim if result is some(slot) { party.would_take(slot.date) }
  claim every wanted: Slot {
    if suits(@office, party.application, wanted)
        and party.would_take(wanted.date)
        and @calendar.is_free(wanted) {
      result is not none
    }
  }

  claim if result is some(slot) { suits(@office, party.application, slot) }

  minutes = @office.minutes_for(party.application.people.size)
  var last: Slot? = none
  for date, day in @calendar.days {
    invariant if last is some(slot) {
      suits(@office, party.application, slot) and party.would_take(slot.date)
    }

    invariant every wanted: Slot {
      if suits(@office, party.application, wanted)
          and party.would_take(wanted.date)
          and @calendar.is_free(wanted) {
        last is not none or _rest.has(wanted.date)
      }
    }

    // An offer lapses when it begins, so one for today is as late as it can be.
    is_offer_for_today = date == @now.date and party.appointment is not none
    found = if is_offer_for_today {
      day.find_last(minutes)
    } else {
      day.find(minutes, :reserve_too)
    }

    slot = found else continue
    if not party.is_in_time(@office.production, slot.date) { break }
    if party.would_take(slot.date) { last = slot }
  }

  last
}
