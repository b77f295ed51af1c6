import ./samples { moment_of, period_of }

fn reading_at(start: Str, imported: IntervalKwh = 1) -> Reading {
  Reading { start: moment_of(start), imported, exported: 0.5, reactive: 0.25 }
}

test "readings come in any order and with any offset, and other months are left out" {
  february = period_of("2026-02")
  slots = place(february, [
    reading_at("2026-02-28T23:45:00Z", 2),
    reading_at("2026-03-01T00:00:00Z", 40),
    reading_at("2026-02-01T01:00:00+01:00", 1),
    reading_at("2026-01-31T23:45:00Z", 80),
  ])

  expect imported_in(slots[0]) == 1 and imported_in(slots[28 * 96 - 1]) == 2
  expect totals(slots) == Totals { imported: 3, exported: 1, reactive: 0.5 }
}

test "a reading of zero isn't missing, and the month's first and last quarter hours can be" {
  february = period_of("2026-02")
  readings = List.filled_by(28 * 96 - 2, index => Reading {
    start: february.start_of(index + 1),
    imported: 0,
  })

  expect missing(february, place(february, readings))
    == [moment_of("2026-02-01T00:00:00Z"), moment_of("2026-02-28T23:45:00Z")]
}

test "with no readings, the whole month is missing" {
  february = period_of("2026-02")
  expect missing(february, place(february, [])).size == 28 * 96
}

test "two readings for one quarter hour are refused, however its time is written" {
  readings = [reading_at("2026-02-03T10:00:00Z"), reading_at("2026-02-03T05:00:00-05:00")]
  expect place(period_of("2026-02"), readings) fails :repeated(_)
}

test "a reading between quarter hours is refused" {
  start = each("2026-02-03T10:05:00Z", "2026-02-03T10:00:00.001Z", "2026-02-28T23:59:59Z")
  expect place(period_of("2026-02"), [reading_at(start)]) fails :off_the_quarter_hour(_)
}

test "missing quarter hours that follow one another are one gap" {
  february = period_of("2026-02")
  at = List.filled_by(6, index => february.start_of(index))
  expect gaps([]) == []
  expect gaps([at[0], at[1], at[2], at[4]]) == [
    Gap { start: at[0], end: at[3], quarters: 3 },
    Gap { start: at[4], end: at[5], quarters: 1 },
  ]
}
