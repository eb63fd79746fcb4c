import ./samples { jan }

const usual = Production { standard_days: 10, express_days: 2, delivery_days: 1 }

test "production and delivery skip weekends and holidays" {
  expect usual.arrival(:express, jan(4)) == jan(7)
  expect usual.arrival(:express, jan(7)) == jan(12)
  expect usual.arrival(:express, jan(9)) == jan(13)
  expect usual.arrival(:standard, jan(4)) == jan(19)
  expect Production { ..usual, holidays: Set.of([jan(5)]) }.arrival(:express, jan(4)) == jan(8)
  expect Production { ..usual, weekend: [:friday] }.arrival(:express, jan(7)) == jan(11)
}

test "a passport that arrives on the travel date is too late" {
  expect usual.is_in_time(:express, jan(4), jan(8))
  expect not usual.is_in_time(:express, jan(4), jan(7))
  expect not usual.is_in_time(:express, jan(4), jan(1))
}

test "even a passport made on the spot has to be ordered before the travel date" {
  instant = Production { standard_days: 0, express_days: 0, delivery_days: 0 }
  expect instant.is_in_time(:express, jan(4), jan(5))
  expect not instant.is_in_time(:express, jan(4), jan(4))
}

test "nothing arrives after the last date that there is" {
  last = Date { year: 9999, month: 12, day: 31 }
  expect usual.arrival(:express, last) is none
  expect not usual.is_in_time(:express, last, last)
}

test "times that make no sense are refused" {
  slow_express = `{"standard_days":1,"express_days":2,"delivery_days":0}`
  expect json.decode<Production>(slow_express) fails json.Error { .. }

  week = `["monday","tuesday","wednesday","thursday","friday","saturday","sunday"]`
  idle = `{"standard_days":1,"express_days":1,"delivery_days":0,"weekend":` + week + "}"
  expect json.decode<Production>(idle) fails json.Error { .. }
}

test "days to spare are working days" {
  expect usual.is_safe(:express, jan(4), jan(9), 1)
  expect not usual.is_safe(:express, jan(4), jan(each(8, 1)), 1)
  expect not usual.is_safe(:express, jan(5), jan(11), 1)
  expect usual.is_safe(:express, jan(5), jan(12), 1)
  expect not Production { ..usual, holidays: Set.of([jan(11)]) }.is_safe(
    :express,
    jan(5),
    jan(12),
    1,
  )
}

test "the most days to spare take over 251 years, and never pass the last date" {
  expect not usual.is_safe(:express, jan(4), Date { year: 2278, month: 1, day: 1 }, 65_535)
  expect usual.is_safe(:express, jan(4), Date { year: 2279, month: 1, day: 1 }, 65_535)
  last = Date { year: 9999, month: 12, day: 31 }
  expect not usual.is_safe(:express, Date { ..last, day: 1 }, last, each(25, 65_535))
}
