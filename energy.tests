import ./meter { Reading }
import ./samples { between, date_of, moment_of, period_of }
import ./times { ClockTime }

fn weekdays(from_hour: Int, to_hour: Int) -> Span {
  Span {
    days: [:mon, :tue, :wed, :thu, :fri],
    from: ClockTime { minute: from_hour * 60 },
    to: ClockTime { minute: to_hour * 60 },
  }
}

fn band(name: Str, take times: Spans? = none) -> Band { Band { name, rate: 0.1, times } }

const christmas = time.Date { year: 2026, month: 12, day: 25 }

test "a reading is priced by the local time at which it starts" {
  december = period_of("2026-12", "America/New_York")
  slots = meter.place(december, [
    Reading { start: moment_of("2026-12-24T07:45:00-05:00"), imported: 1 },
    Reading { start: moment_of("2026-12-24T08:00:00-05:00"), imported: 2 },
    Reading { start: moment_of("2026-12-25T00:45:00Z"), imported: 4 },  // 19:45 on the 24th
    Reading { start: moment_of("2026-12-24T20:00:00-05:00"), imported: 8 },
    Reading { start: moment_of("2026-12-25T12:00:00-05:00"), imported: 16 },  // a holiday
    Reading { start: moment_of("2026-12-26T12:00:00-05:00"), imported: 32 },  // a Saturday
  ])

  bands = [band("Other"), band("Peak", [weekdays(8, 20)])]
  whens = times_of_use(december, [christmas])
  expect bands.map(one => one.imports(bands, whens, slots).sum()) == [57, 6]
}

test "bands may meet, and a band's own spans may overlap" {
  day = band("Day", [weekdays(8, 12), weekdays(10, 16)])
  check_bands([day, band("Evening", [weekdays(16, 20)]), band("Other")], [christmas])
}

test "bands that overlap are refused" {
  bands = [band("Day", [weekdays(8, 17)]), band("Evening", [weekdays(16, 20)]), band("Other")]
  expect check_bands(bands, []) fails :two_bands(
    TimeOfUse { month: 1, day: :mon, minute: 960 },
    "Day",
    "Evening",
  )
  expect check_bands([band("One"), band("Another")], []) fails :two_bands(_, "One", "Another")
}

test "a time with no band is refused" {
  expect check_bands([], []) fails :no_band(_)
  expect check_bands([band("Weekdays", [weekdays(0, 24)])], []) fails :no_band(TimeOfUse {
    month: 1,
    day: :sat,
    minute: 0,
  })
}

test "holidays need a band only if there are some" {
  bands = [band("Weekdays", [weekdays(0, 24)]), band("Weekends", [Span { days: [:sat, :sun] }])]
  check_bands(bands, [])
  expect check_bands(bands, [christmas]) fails :no_band(TimeOfUse {
    month: 12,
    day: :holiday,
    minute: 0,
  })
}

test "a weekend holiday is listed from the period's first day through its last" {
  bands = [band("Other"), band("Weekends", [Span { days: [:sat, :sun] }])]
  holidays = ["2026-07-26", "2026-07-25", "2026-07-19", "2026-07-18"].map(day => date_of(day))
  expect weekend_holidays(bands, holidays, between("2026-07-19", "2026-07-26"))
    == [date_of("2026-07-19"), date_of("2026-07-25")]
}

test "one span that names a weekend day without holidays is enough, whatever its months" {
  spans: Spans = [Span { days: [:sat, :sun, :holiday] }, Span { months: [1], days: [:sun] }]
  holidays = [date_of("2026-07-18"), date_of("2026-07-19")]
  expect weekend_holidays([band("Weekends", spans)], holidays, between("2026-07-01", "2026-08-01"))
    == [date_of("2026-07-19")]
}
