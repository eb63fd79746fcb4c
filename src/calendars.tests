import ./samples { jan, office, shift, slot }

test "each coming day has a reserve, which is smaller the nearer the day is" {
  calendar = Calendar(office([9, 3, 4, 5, 6], reserve: 2), jan(4))
  expect calendar.days.keys() == [jan(4), jan(5), jan(6), jan(9)]
  expect calendar.days.map((_, day) => day.reserved_minutes()) == [0, 15, 30, 30]
}

test "a reserve is never more than the day has" {
  calendar = Calendar(office([9], reserve: 4_000_000_000), jan(4))
  expect calendar.days[jan(9)].reserved_minutes() == 60
}

test "a day's counter time is that of all its shifts" {
  shifts = [
    shift([5, 6], "09:00", "10:00"),
    shift([5], "10:00", "10:30"),
    shift([5], "09:00", "09:45", "B"),
  ]

  calendar = Calendar(Office { ..office([]), shifts }, jan(4))
  expect calendar.days.map((_, day) => day.counter_minutes) == [135, 60]
}

test "a counter can't have two shifts at once" {
  shifts = [shift([5, 6], "09:30", "11:00"), shift([6], "09:00", "10:00")]
  expect Calendar(Office { ..office([]), shifts }, jan(4)) fails Refusal.shifts_overlap(
    slot(6, "09:00", "10:00"),
    slot(6, "09:30", "11:00"),
  )
}

test "nothing can be taken on a day that's closed" {
  var calendar = Calendar(office([5]), jan(4))
  expect not calendar.occupy(slot(6, "09:00", "09:15"))
  expect calendar.occupy(slot(5, "09:00", "09:15"))
}
