import ./samples { at, slot }

test "only an emergency can take the reserve" {
  var day = Day.new([slot(4, "09:00", "10:00")], 15, 3, 0)
  expect day.reserved_minutes() == 45 and day.open_minutes() == 15
  expect day.find(30, :open_time) is none
  expect day.find(15, :open_time) == slot(4, "09:00", "09:15")
  expect day.find(30, :reserve_too) == slot(4, "09:00", "09:30")

  expect day.occupy(slot(4, "09:00", "09:30"))
  expect day.reserved_minutes() == 30 and day.open_minutes() == 0
}

test "scraps that are too short for anyone don't count as a reserve" {
  day = Day.new([slot(4, "09:00", "09:25"), slot(4, "10:00", "10:10")], 15, 9, 0)
  expect day.counter_minutes == 35 and day.reserved_minutes() == 15
}

test "a family isn't split over a break or two counters" {
  shifts = [slot(4, "09:00", "09:30"), slot(4, "09:30", "10:00", "B"), slot(4, "13:00", "13:30")]
  expect Day.new(shifts, 15, 0, 0).find(45, :reserve_too) is none
}

test "one person takes the short gap, and leaves the long one for a family" {
  day = Day.new([slot(4, "09:00", "10:00"), slot(4, "13:00", "13:15")], 15, 0, 0)
  expect day.find(15, :open_time) == slot(4, "13:00", "13:15")
}

test "a slot can be taken only once, and only inside a shift" {
  var day = Day.new([slot(4, "09:00", "10:00")], 15, 0, 0)
  expect day.occupy(slot(4, "09:15", "09:30"))
  expect not day.occupy(slot(4, "09:20", "09:35"))
  expect not day.occupy(slot(4, "09:50", "10:05"))
  expect not day.occupy(slot(4, "09:00", "09:15", "B"))
  expect day.occupy(slot(4, "09:00", "09:15")) and day.occupy(slot(4, "09:30", "10:00"))
  expect day.taken_minutes == 60
}

test "a slot that's vacated joins the gaps beside it, but not those of another shift" {
  var day = Day.new([slot(4, "09:00", "09:45"), slot(4, "09:45", "10:15")], 15, 0, 0)
  expect day.occupy(slot(4, "09:15", "09:30")) and day.occupy(slot(4, "09:45", "10:00"))
  day.vacate(slot(4, "09:15", "09:30"))
  day.vacate(slot(4, "09:45", "10:00"))
  expect day.find(45, :reserve_too) == slot(4, "09:00", "09:45")
  expect day.find(30, :reserve_too) == slot(4, "09:45", "10:15")
  expect day.find(60, :reserve_too) is none
  expect day.taken_minutes == 0 and day.open_minutes() == 75
}

test "time that has gone by isn't given out" {
  var day = Day.new([slot(4, "08:00", "08:30"), slot(4, "09:00", "10:00")], 15, 0, 0)
  day.close_before(at("09:40"))
  expect day.find(15, :open_time) == slot(4, "09:40", "09:55")
  expect day.find(30, :reserve_too) is none
}

test "time that's saved up is kept from everyone but emergencies" {
  var day = Day.new([slot(4, "09:00", "10:00")], 15, 3, 1)
  expect day.will_fit(45) and not day.will_fit(60)
  day.save_up(30)
  expect day.saved_minutes() == 15 and day.reserved_minutes() == 45
  expect day.will_fit(15) and not day.will_fit(30)
  expect day.find(15, :open_time) is none and day.find(60, :reserve_too) is not none
}

type Places = Int where 1 <= it <= 6
type FewPlaces = List<Places> where it.size <= 8

// `eve` is the same day after its last release, on which each party that's saved for is seated.
test "time is saved up for just the parties that the last release will seat" (
  gaps: FewPlaces,
  parties: FewPlaces,
  last_places: Places,
) {
  shifts = List.filled_by(gaps.size, n => {
    Slot { ..slot(4, "00:00", "24:00", "{n}"), end: ClockTime { minute: gaps[n] * 15 + n } }
  })

  var day = Day.new(shifts, 15, 99, u32(last_places))
  var eve = Day.new(shifts, 15, u32(last_places), u32(last_places))
  for places in parties {
    seat = eve.find(places * 15, :open_time)
    expect day.will_fit(places * 15) == (seat is not none)
    if seat is some(taken) {
      day.save_up(places * 15)
      expect eve.occupy(taken)
    }
  }
}

test "a slot that's vacated might as well never have been taken" (parties: FewPlaces) {
  shifts = [
    slot(4, "10:00", "11:00", "B"),
    slot(4, "09:00", "10:00"),
    slot(4, "10:00", "11:00"),
    slot(4, "09:00", "10:00", "B"),
  ]

  var day = Day.new(shifts, 15, 2, 0), kept = Day.new(shifts, 15, 2, 0), taken = List<Slot>()
  for places in parties {
    found = day.find(places * 15, :reserve_too) else continue
    expect day.occupy(found)
    taken.push(found)
  }

  keep_every = each(2, 3, 9)
  for n, held in taken {
    if (n + 1) % keep_every == 0 { expect kept.occupy(held) } else { day.vacate(held) }
  }

  expect day.taken_minutes == kept.taken_minutes and day.open_minutes() == kept.open_minutes()
  for places in 1..=5 {
    expect day.find(places * 15, :reserve_too) == kept.find(places * 15, :reserve_too)
    expect day.find_last(places * 15) == kept.find_last(places * 15)
  }
}
