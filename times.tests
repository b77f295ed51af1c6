fn use_at(local: Str, holidays: [time.Date] = []) -> TimeOfUse {
  TimeOfUse.of(zone.LocalTime.read(local) else panic("a local time"), holidays)
}

test "a time of use has the local month, day and minute" {
  expect use_at("2026-07-06T14:45:00") == TimeOfUse { month: 7, day: :mon, minute: 885 }
  expect "{use_at("2026-12-06T00:15:00")}" == "sun 00:15 in December"
}

test "a holiday isn't a weekday" {
  christmas = time.Date { year: 2026, month: 12, day: 25 }
  expect use_at("2026-12-25T09:00:00", [christmas]).day == :holiday
  expect use_at("2026-12-24T23:45:00", [christmas]).day == :thu
}

test "a span covers its months and days, from its start until its end" {
  span = Span {
    months: [7],
    days: [:mon],
    from: ClockTime { minute: 14 * 60 },
    to: ClockTime { minute: 19 * 60 },
  }

  expect span.covers(use_at(each("2026-07-06T14:00:00", "2026-07-06T18:45:00")))
  expect not span.covers(use_at(each("2026-07-06T13:45:00", "2026-07-06T19:00:00")))
  expect not span.covers(use_at(each("2026-07-07T15:00:00", "2026-08-03T15:00:00")))
}

test "a clock time reads back" (clock: ClockTime) { expect ClockTime.read("{clock}") == clock }

test "a clock time has to be a quarter hour of one day" {
  expect ClockTime.read(each("07:10", "24:15", "7:00", "07:00:30", "06:60", "")) is none
}
