// One day's counter time: what's taken, what's held for emergencies and what's open to anyone.
import ./reserves { Positive }
import ./slots { ClockTime, Minute, Slot, are_apart }

pub type Access = open_time | reserve_too

// The reserve is an amount and not particular slots. It's whatever is free, up to the amount to
// hold, so emergencies draw it down only when nothing else is left, and a cancellation refills it
// first.
pub type Day {
  pub readonly counter_minutes: Int,
  pub readonly longest_shift: Minute,
  pub readonly taken_minutes: Int,
  pub readonly minutes_to_hold: Size,
  last_to_hold: Size,    // What will be held on the day before, after the last release.
  awaited_minutes: Int,  // What the parties that are waiting for this day's releases need.
  // The gaps' lengths once those parties are seated, shortest first, or none if there are no such
  // parties.
  spare_lengths: List<Int>?,
  pub readonly minutes_per_person: Positive,
  pub readonly shifts: List<Slot>,
  gaps: List<Slot>,  // These are in the order of their shifts, which settles a tie between them.
  room: Room,        // This saves a search of the gaps on a day that's full.
}
  claim @taken_minutes + @gaps.sum(gap => gap.minutes()) <= @counter_minutes
  claim @room == measure(@gaps, @minutes_per_person)
  claim are_apart(@gaps) and are_apart(@shifts)
  claim @awaited_minutes >= 0

pub spec fn Day.is_free(self, slot: Slot) -> Bool {
  any gap in @gaps { slot.is_within(gap) }
}

pub spec fn Day.covers(self, slot: Slot) -> Bool {
  any shift in @shifts { slot.is_within(shift) }
}

// Says that a slot is in one shift, and that `taken` is all that keeps it from being free.
pub spec fn Day.lacks_only(self, taken: Slot, slot: Slot) -> Bool {
  slot.overlaps(taken)
    and @covers(slot)
    and (if slot.start.minute < taken.start.minute { @is_free(Slot { ..slot, end: taken.start }) })
    and if taken.end.minute < slot.end.minute { @is_free(Slot { ..slot, start: taken.end }) }
}

// The free minutes that make up whole places.
pub spec fn Day.free_minutes(self) -> Int {
  @gaps.sum(gap => in_whole_places(gap.minutes(), @minutes_per_person))
}

pub spec fn in_whole_places(minutes: Int, minutes_per_person: Positive) -> Int {
  minutes - minutes % minutes_per_person
}

proof fn taking_places(gap: Int, taken: Int, minutes_per_person: Positive) {
  require 0 <= taken <= gap
  claim if taken % minutes_per_person == 0 {
    in_whole_places(gap - taken, minutes_per_person)
      == in_whole_places(gap, minutes_per_person) - taken
  }
}

// Says that a slot is whole places at the start of a gap, so that taking it spoils no other place.
pub spec fn Day.fits_neatly(self, slot: Slot) -> Bool {
  slot.minutes() % @minutes_per_person == 0
    and any gap in @gaps { slot.is_within(gap) and slot.start == gap.start }
}

// `usable` leaves out the ends of gaps that are too short for one more person.
data Room { usable: Int, longest: Minute }

fn measure(gaps: [Slot], minutes_per_person: Positive) -> Room {
  claim result.usable == gaps.sum(gap => in_whole_places(gap.minutes(), minutes_per_person))
  claim every gap in gaps { gap.minutes() <= result.longest }
  claim 0 <= result.usable <= gaps.sum(gap => gap.minutes())

  var room = Room { usable: 0, longest: 0 }
  for gap in gaps {
    room.usable += gap.minutes() - gap.minutes() % minutes_per_person
    room.longest = max(room.longest, gap.minutes())
  }

  room
}

// The shifts have to be on one date.
pub fn Day.new(
  shifts: [Slot],
  minutes_per_person: Positive,
  places_to_hold: u32,
  last_places: u32,
) -> Day {
  proved require are_apart(shifts)
  claim result.counter_minutes == shifts.sum(shift => shift.minutes())
  claim result.taken_minutes == 0 and identical(result.shifts[..], shifts)
  claim every shift in shifts { shift.minutes() <= result.longest_shift }
  claim shifts.is_empty() or any shift in shifts { shift.minutes() == result.longest_shift }
  claim every slot: Slot {
    result.is_free(slot) == any shift in shifts { slot.is_within(shift) }
  }

  Day {
    counter_minutes: shifts.sum(shift => Int(shift.minutes())),
    longest_shift: shifts.map(shift => shift.minutes()).max() else 0,
    taken_minutes: 0,
    minutes_to_hold: Int(places_to_hold) * minutes_per_person,
    last_to_hold: Int(last_places) * minutes_per_person,
    awaited_minutes: 0,
    spare_lengths: none,
    minutes_per_person,
    shifts: copy shifts,
    gaps: copy shifts,
    room: measure(shifts, minutes_per_person),
  }
}

pub fn Day.reserved_minutes(self) -> Int {
  claim result == min(@minutes_to_hold, @free_minutes())
  claim result >= 0 and @taken_minutes + result <= @counter_minutes

  min(@minutes_to_hold, @room.usable)
}

pub fn Day.longest_gap(self) -> Minute {
  claim every slot: Slot {
    if @is_free(slot) { slot.minutes() <= result }
  }

  @room.longest
}

// Returns the released time that's being saved up for parties who need more of it.
pub fn Day.saved_minutes(self) -> Int { min(@awaited_minutes, @room.usable - @reserved_minutes()) }

pub fn Day.open_minutes(self) -> Int {
  claim result == max(@free_minutes() - @minutes_to_hold - @awaited_minutes, 0)

  @room.usable - @reserved_minutes() - @saved_minutes()
}

// Says whether the releases that are still to come will make room for a party, after those that
// time is already saved up for, unless emergencies use them up.
pub fn Day.will_fit(self, minutes: Int) -> Bool {
  longest = @spare_lengths?.last() else @room.longest
  minutes <= longest and minutes <= @room.usable - @last_to_hold - @awaited_minutes
}

// Keeps this many minutes of released time from everyone but emergencies.
pub fn Day.save_up(edit self, minutes: Int) {
  require minutes > 0 and @will_fit(minutes)
  claim @counter_minutes == old @counter_minutes and @taken_minutes == old @taken_minutes
  claim every slot: Slot { @is_free(slot) == (old self).is_free(slot) }

  // As in `find`, the party takes the shortest gap that fits.
  var lengths = @spare_lengths.take() else @gaps.map(gap => Int(gap.minutes())).sorted()
  lengths[lengths.partition_point(length => length < minutes)] -= minutes
  @spare_lengths = lengths.sorted()
  @awaited_minutes += minutes
}

// Finds a slot in the shortest gap that fits, which leaves the long gaps for families.
pub fn Day.find(self, minutes: Int, access: Access) -> Slot? {
  require minutes > 0
  claim if result is some(slot) { slot.minutes() == minutes }
  claim if result is some(slot) and minutes % @minutes_per_person == 0 { @fits_neatly(slot) }
  claim if result is not none and access is :open_time { minutes <= @open_minutes() }
  claim if result is none and (access is :reserve_too or minutes <= @open_minutes()) {
    every slot: Slot { slot.minutes() != minutes or not @is_free(slot) }
  }

  if minutes > @room.longest or (access is :open_time and minutes > @open_minutes()) { return none }
  gap = try @gaps.min_by(each => (each.minutes() < minutes, each.minutes(), each.start.minute))
  if gap.minutes() < minutes { panic("the longest gap fits") }
  Slot { ..gap, end: ClockTime { minute: gap.start.minute + minutes } }
}

// Finds the slot that begins last, whether or not its time is held.
pub fn Day.find_last(self, minutes: Int) -> Slot? {
  require minutes > 0
  claim if result is some(slot) { slot.minutes() == minutes and @is_free(slot) }
  claim every slot: Slot {
    if slot.minutes() == minutes and @is_free(slot) {
      result is some(last) and slot.start.minute <= last.start.minute
    }
  }

  if minutes > @room.longest { return none }
  gap = try @gaps.max_by(each => (each.minutes() >= minutes, each.end.minute))
  if gap.minutes() < minutes { panic("the longest gap fits") }
  Slot { ..gap, start: ClockTime { minute: gap.end.minute - minutes } }
}

// Marks a slot as taken, and says whether all of it was free. If it wasn't, nothing changes.
pub fn Day.occupy(edit self, slot: Slot) -> Bool {
  // Emergencies are placed before any time is saved up, and a day that has some has none open.
  require @spare_lengths is none
  claim @counter_minutes == old @counter_minutes
  claim @taken_minutes == old @taken_minutes + if result { slot.minutes() } else { 0 }
  claim result == (old self).is_free(slot)
  claim if (old self).fits_neatly(slot) {
    @free_minutes() == (old self).free_minutes() - slot.minutes()
  }

  claim every other: Slot {
    @is_free(other) == ((old self).is_free(other) and not (result and other.overlaps(slot)))
  }

  at = @gaps.find_where(gap => gap.contains(slot)) else return false
  proof taking_places(@gaps[at].minutes(), slot.minutes(), @minutes_per_person)
  gap = @gaps.remove(at)
  if slot.end.minute < gap.end.minute { @gaps.insert(at, Slot { ..gap, start: slot.end }) }
  if gap.start.minute < slot.start.minute { @gaps.insert(at, Slot { ..gap, end: slot.start }) }
  @taken_minutes += slot.minutes()
  @room = measure(@gaps, @minutes_per_person)
  true
}

// Frees a slot that was taken, and joins it to the gaps beside it in its shift.
pub fn Day.vacate(edit self, slot: Slot) {
  require @spare_lengths is none
  proved require @covers(slot) and every other: Slot {
    if @is_free(other) { @covers(other) and not other.overlaps(slot) }
  }

  claim @taken_minutes == old @taken_minutes - slot.minutes()
  claim every other: Slot {
    @is_free(other) == ((old self).is_free(other) or (old self).lacks_only(slot, other))
  }

  place = @shifts.find_where(shift => shift.contains(slot)) else panic("it was taken from a shift")
  shift = @shifts[place]

  prove every gap in @gaps {
    not gap.overlaps(slot) and if gap.overlaps(shift) { gap.is_within(shift) }
  }

  joined = take_neighbors(edit @gaps, shift, slot)
  prove every other: Slot {
    if other.is_within(joined) {
      (old self).is_free(other) or (old self).lacks_only(slot, other)
    }
  }

  prove every other: Slot {
    if (old self).lacks_only(slot, other) { other.is_within(joined) }
  }

  at = @gaps.partition_point(gap => @shifts[..place].any(earlier => earlier.contains(gap)))
  @gaps.insert(at, joined)
  @taken_minutes -= slot.minutes()
  @room = measure(@gaps, @minutes_per_person)
}

// Removes the gaps that touch a slot in its shift, and returns the stretch that they make with it.
fn take_neighbors(edit gaps: List<Slot>, shift: Slot, slot: Slot) -> Slot {
  proved require are_apart(gaps)
    and slot.is_within(shift)
    and every gap in gaps { not gap.overlaps(slot) }

  claim slot.is_within(result) and result.is_within(shift)
  claim are_apart(gaps) and every gap in gaps { not gap.overlaps(result) and (old gaps).has(gap) }
  claim gaps.sum(gap => gap.minutes()) + result.minutes()
    == (old gaps).sum(gap => gap.minutes()) + slot.minutes()
  claim every gap in old gaps {
    if gap.is_within(shift) and (gap.end == slot.start or gap.start == slot.end) {
      gap.is_within(result)
    } else {
      gaps.has(gap)
    }
  }

  claim result.start == slot.start or any gap in old gaps {
    gap.is_within(shift) and gap.start == result.start and gap.end == slot.start
  }

  claim result.end == slot.end or any gap in old gaps {
    gap.is_within(shift) and gap.start == slot.end and gap.end == result.end
  }

  var joined = slot
  if gaps.find_where(gap => gap.end == slot.start and shift.contains(gap)) is some(at) {
    joined = Slot { ..joined, start: gaps.remove(at).start }
  }

  if gaps.find_where(gap => gap.start == slot.end and shift.contains(gap)) is some(at) {
    joined = Slot { ..joined, end: gaps.remove(at).end }
  }

  joined
}

// Gives up the free time that has already gone by.
pub fn Day.close_before(edit self, now: ClockTime) {
  claim @counter_minutes == old @counter_minutes and @taken_minutes == old @taken_minutes
  claim every slot: Slot {
    @is_free(slot) == ((old self).is_free(slot) and slot.start.minute >= now.minute)
  }

  var left = List<Slot>()
  for at, gap in @gaps {
    invariant left.sum(each => each.minutes()) <= @gaps[..at].sum(each => each.minutes())
    invariant are_apart(left)

    invariant every slot: Slot {
      (any kept in left { slot.is_within(kept) })
        == (slot.start.minute >= now.minute and any i in 0..at { slot.is_within(@gaps[i]) })
    }

    if gap.end.minute <= now.minute { continue }
    left.push(Slot { ..gap, start: ClockTime { minute: max(gap.start.minute, now.minute) } })
  }

  @gaps = left
  @room = measure(@gaps, @minutes_per_person)
}
