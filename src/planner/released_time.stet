// Shares the released time in line order, and saves it up for families.
part of planner

// Gives each party its turn, in line order. `line` is as it was before anyone was seated. This is
// inline because its searches are compiled to fewer instructions that way.
inline fn Plan.share_released_time(edit self, line: [Party]) {
  proved require @has_placed_emergencies(line)
  claim identical(@office, old @office) and @now == old @now and @has_shared_out(line)

  for at in 0..line.size {
    invariant every i, party in @parties { is_timely(@now, line[i], party) }
    invariant only_adds(@office, line, @parties)
    invariant keeps_offers(@office, @now.date, line, @parties)
    invariant keeps_reserves(self, line, at)
    invariant marks_offers(@office, @now.date, line, @parties)
    invariant keeps_order(self, line, at)
    invariant turns_away_fairly(self, line, line.size)

    spec earlier = @parties[at]
    @give_open_time(at)
    prove every slot: Slot {
      if is_given(line[at], @parties[at], slot) {
        is_given(line[at], earlier, slot) or is_given(earlier, @parties[at], slot)
      }
    }

    prove every slot: Slot {
      if gets_in_turn(@office, @now.date, line[at], @parties[at], slot) {
        gets_in_turn(@office, @now.date, earlier, @parties[at], slot)
      }
    }

    prove every slot: Slot {
      if would_prefer(@office, @now.date, line[at], @parties[at], slot) {
        would_prefer(@office, @now.date, earlier, @parties[at], slot)
      }
    }

    prove keeps_reserves(self, line, at + 1)
    prove keeps_order(self, line, at + 1)
    prove turns_away_fairly(self, line, line.size)
    @save_up_for(at)
  }
}

fn Plan.give_open_time(edit self, at: Size) {
  require at < @parties.size
  claim @only_serves(old self, at)
  claim every date: Date {
    @calendar.reserved_on(date) == (old @calendar).reserved_on(date)
  }

  claim every slot: Slot {
    if is_given((old @parties)[at], @parties[at], slot) {
      slot.date > @now.date
        and @calendar.reserved_on(slot.date) == reserve_due(@office, @now.date, slot.date)
    }
  }

  claim @calendar.releases_no_more_than(old @calendar)
  claim every slot: Slot {
    if is_given((old @parties)[at], @parties[at], slot) { (old @calendar).is_released(slot) }
  }

  claim every wanted: Slot {
    if would_prefer(@office, @now.date, (old @parties)[at], @parties[at], wanted) {
      not (old @calendar).is_released(wanted)
    }
  }

  if not @parties[at].is_looking(@office.production) { return }
  if @first_open_slot(@parties[at]) is some(slot) { @give(at, slot) }
}

// Today is left out, since people need notice. What's left of today is kept for emergencies.
fn Plan.first_open_slot(self, party: Party) -> Slot? {
  claim if result is some(slot) { slot.date > @now.date and @calendar.can_spare(slot) }
  claim if result is some(slot) { party.would_take(slot.date) }
  claim every wanted: Slot {
    if suits(@office, party.application, wanted)
        and wanted.date > @now.date
        and party.would_take(wanted.date)
        and @calendar.is_released(wanted) {
      result is some(slot) and slot.date <= wanted.date
    }
  }

  claim if result is some(slot) { suits(@office, party.application, slot) }

  minutes = @office.minutes_for(party.application.people.size)
  for _, day in @calendar.days {
    slot = day.find(minutes, :open_time) else continue
    if slot.date == @now.date or not party.would_take(slot.date) { continue }
    return if party.is_in_time(@office.production, slot.date) { slot } else { none }
  }

  none
}

// Time is released a little at a time, so smaller parties further back in line would take each
// piece before there was enough for a family. So it's saved up, on the first day that will fit.
fn Plan.save_up_for(edit self, at: Size) {
  claim identical(@office, old @office) and @now == old @now and identical(@parties, old @parties)
  claim every slot: Slot { @calendar.is_free(slot) == (old @calendar).is_free(slot) }
  claim @calendar.releases_no_more_than(old @calendar)
  claim every date: Date {
    @calendar.reserved_on(date) == (old @calendar).reserved_on(date)
  }

  party = @parties[at]
  if not party.is_looking(@office.production) { return }
  minutes = @office.minutes_for(party.application.people.size)
  date = @first_day_to_fit(party, minutes) else return
  if party.is_in_time(@office.production, date) { @calendar.save_up(date, minutes) }
}

fn Plan.first_day_to_fit(self, party: Party, minutes: Int) -> Date? {
  for date, day in @calendar.days {
    if day.will_fit(minutes) and date != @now.date and party.would_take(date) { return date }
  }

  none
}
