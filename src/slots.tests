test "every time reads back as it's written" {
  for minute in 0..=1440 {
    expect ClockTime.read("{ClockTime { minute }}") == ClockTime { minute }
  }
}

test "only times of day are read" {
  expect ClockTime.read("9:05") == ClockTime { minute: 545 }
  expect ClockTime.read(each("", "9", ":30", "9:5", "09:60", "24:01", "-1:00", "09:00:00")) is none
}
