// Moves the emergencies that were just given a tight slot to a safer day.
part of planner

// Moves what emergencies have just been given, if it's tight. `line` is as it was before that.
fn Plan.move_tight_slots(edit self, line: [Party]) {
  proved require @has_placed_emergencies(line)
  claim identical(@office, old @office) and @now == old @now and @has_placed_emergencies(line)

  // No move leaves an emergency with nothing, and with no days to spare there are no moves.
  claim strands_nobody(@office, @now.date, old @parties, @parties)
  claim if @office.policy.spare_days == 0 { identical(self, old self) }

  if @office.policy.spare_days == 0 { return }

  var stranded = List<Size>()
  for at, party in @parties {
    invariant lists_stranded(@office, @now.date, @parties, at, stranded)

    if @is_stranded(party) { stranded.push(at) }
  }

  for at in 0..line.size {
    invariant @has_placed_emergencies(line)
    invariant lists_stranded(@office, @now.date, @parties, @parties.size, stranded)
    invariant strands_nobody(@office, @now.date, old @parties, @parties)

    given = @parties[at].gained_since(line[at]) else continue
    safer = @safer_slot(@parties[at], given.date) else continue
    prove every party in @parties {
      every wanted: Slot {
        if is_stranded(@office, @now.date, party) and suits(@office, party.application, wanted) {
          not wanted.is_within(safer)
        }
      }
    }

    @take_back(at, given)
    @give(at, safer)
    prove is_placed(@office, @now, line[at], @parties[at])
    prove every slot: Slot {
      if is_given(line[at], @parties[at], slot) { slot == safer }
    }

    prove serves_in_order(@office, @now.date, line, @parties)
    prove marks_offers(@office, @now.date, line, @parties)
    spec moved = @parties
    stranded = @try_again(stranded, given.date)
    prove every i, party in @parties {
      every slot: Slot {
        if is_given(line[i], party, slot) {
          is_given(line[i], moved[i], slot) or is_given(moved[i], party, slot)
        }
      }
    }

    prove serves_in_order(@office, @now.date, line, @parties)
  }
}

// If the day `given` is tight, returns a slot on the last safe day with room. Failing that, it's on
// the first day with room, if the passports would arrive sooner.
fn Plan.safer_slot(self, party: Party, given: Date) -> Slot? {
  proved require is_in_time(@office, party.application, given)
  claim if result is some(slot) {
    @now.date < slot.date < given
      and suits(@office, party.application, slot)
      and @calendar.is_free(slot)
  }

  claim if is_safe(@office, party.application, given) { result is none }
  claim every wanted: Slot {
    if not is_safe(@office, party.application, given) and @is_safe_choice(party, wanted) {
      result is some(slot) and @is_safe_choice(party, slot) and wanted.date <= slot.date
    }
  }

  if party.is_safe(@office, given) { return none }

  minutes = @office.minutes_for(party.application.people.size)
  var last_safe: Slot? = none
  for date, day in @calendar.days {
    invariant if last_safe is some(slot) {
      @now.date < slot.date < given
        and suits(@office, party.application, slot)
        and @calendar.is_free(slot)
    }

    invariant if last_safe is some(slot) {
      @is_safe_choice(party, slot) and not _rest.has(slot.date)
    }

    invariant every wanted: Slot {
      if @is_safe_choice(party, wanted) and not _rest.has(wanted.date) {
        last_safe is some(slot) and wanted.date <= slot.date
      }
    }

    if date >= given { break }
    slot = day.find(minutes, :reserve_too) else continue
    if date == @now.date or not party.can_come(date) { continue }
    if party.is_safe(@office, date) {
      last_safe = slot
    } else {
      is_sooner =
        @office.production.arrival(:express, date) != @office.production.arrival(:express, given)
      return if last_safe is none and is_sooner { slot } else { last_safe }
    }
  }

  last_safe
}

// Tries the stranded again, and returns those who still are. This runs after every move, so it
// searches only for those who could use the day that has gained room.
fn Plan.try_again(edit self, stranded: [Size], freed: Date) -> List<Size> {
  proved require lists_stranded(@office, @now.date, @parties, @parties.size, stranded)
  proved require every at in 0..@parties.size { @has_no_room_for(@parties[at], freed) }
  claim identical(@office, old @office) and @now == old @now
  claim lists_stranded(@office, @now.date, @parties, @parties.size, result)
  claim every at in 0..@parties.size { @has_no_room_for(@parties[at], none) }
  claim serves_stranded(@office, @now, old @parties, @parties)
  claim serves_in_order(@office, @now.date, old @parties, @parties)

  arrives = @office.production.arrival(:express, freed) else panic("the day was in time")
  var left = List<Size>(), longest = @calendar.days[freed].longest_gap()
  for done, at in stranded {
    spec next = stranded.get(done) else @parties.size

    invariant serves_stranded(@office, @now, old @parties, @parties)
    invariant serves_in_order(@office, @now.date, old @parties, @parties)
    invariant lists_stranded(@office, @now.date, @parties, next, left)
    invariant every i in next..@parties.size { identical(@parties[i], (old @parties)[i]) }
    invariant every i in 0..@parties.size { @has_no_room_for(@parties[i], freed) }
    invariant every i in 0..next { @has_no_room_for(@parties[i], none) }
    invariant every slot: Slot {
      if slot.date == freed and @calendar.is_free(slot) { slot.minutes() <= longest }
    }

    party = @parties[at]
    could_use = @office.minutes_for(party.application.people.size) <= longest
      and party.application.travel_date is some(travel)
      and arrives < travel
      and party.can_come(freed)
    if could_use and @last_slot_in_time(party) is some(slot) {
      @give(at, slot)
      longest = @calendar.days[freed].longest_gap()
    } else {
      left.push(at)
    }
  }

  left
}
