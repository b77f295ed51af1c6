import tzdata
import ./samples { between, moment_of, month_of, period_of }

test "a month runs from one local midnight to another" {
  january = period_of("2026-01", "America/New_York")
  expect january.start == moment_of("2026-01-01T05:00:00Z")
  expect january.quarters == 31 * 96
  expect not january.contains(moment_of("2025-12-31T23:59:59-05:00"))
  expect january.contains(moment_of("2026-01-01T00:00:00-05:00"))
  expect january.contains(moment_of("2026-01-31T23:59:59-05:00"))
  expect not january.contains(moment_of("2026-02-01T00:00:00-05:00"))
}

test "leap days and clock changes alter a month's length" {
  expect period_of("2028-02").quarters == 29 * 96
  expect period_of("2026-03", "America/New_York").quarters == 31 * 96 - 4
  expect period_of("2026-10", "Europe/London").quarters == 31 * 96 + 4
  expect period_of("2026-04", "Australia/Lord_Howe").quarters == 30 * 96 + 2
  expect period_of("2011-12", "Pacific/Apia").quarters == 30 * 96  // It skipped the 30th.
}

test "a repeated hour is shown with two offsets" {
  november = period_of("2026-11", "America/New_York")
  expect november.local_time(4) == november.local_time(8)
  expect november.show(november.start_of(4)) == "2026-11-01 01:00 -04:00"
  expect november.show(november.start_of(8)) == "2026-11-01 01:00 -05:00"
}

test "a month that has no row of quarter hours is refused" {
  expect period_of("1883-11", "America/New_York") fails UnbillablePeriod { problem: :uneven, .. }
  expect period_of(each("0000-01", "9999-12"), "Asia/Tokyo") fails UnbillablePeriod {
    problem: :year,
    ..,
  }
}

// The proofs take the tz database as it comes, so this shows that its months can all be billed.
test "in every zone, each month from 1980 to 2040 runs between its own local midnights" {
  for name in tzdata.names() {
    clocks = tzdata.load(name) else panic("a listed zone")
    for month in month_of("1980-01").through(month_of("2040-12")) {
      period = Period(month, clocks)
      expect period.local_time(0).date.year_month() == month
      expect period.local_time(period.quarters - 1).date.year_month() == month
      expect period.local_time(period.quarters).date.year_month() == month.plus_months(1)
    }
  }
}

test "given dates run from when the clocks first reach one until they first reach the other" {
  autumn = period_of("2026-11", "America/New_York", between("2026-10-15", "2026-11-14"))
  expect autumn.start == moment_of("2026-10-15T00:00:00-04:00")
  expect autumn.start_of(autumn.quarters) == moment_of("2026-11-14T00:00:00-05:00")
  expect autumn.quarters == 2884 and autumn.dates.days() == 30

  // These clocks went back past midnight at 00:01, which is after the period has ended.
  expect period_of("2009-10", "America/St_Johns", between("2009-10-31", "2009-11-01")).quarters
    == 96
}

test "a period has 1 to 45 days, and its month is from its first date's through its last date's" {
  (month, from, to, problem): (Str, Str, Str, PeriodProblem?) = each(
    ("2026-07", "2026-07-15", "2026-07-16", none),
    ("2026-07", "2026-07-15", "2026-07-15", :days),
    ("2026-07", "2026-07-15", "2026-07-14", :days),
    ("2026-08", "2026-07-15", "2026-08-29", none),
    ("2026-08", "2026-07-15", "2026-08-30", :days),
    ("2026-06", "2026-07-15", "2026-08-14", :outside_its_dates),
    ("2026-09", "2026-07-15", "2026-08-14", :outside_its_dates),
    ("2026-08", "2026-07-31", "2026-09-01", none),
    ("2026-09", "2026-07-31", "2026-09-01", none),
    ("0001-01", "0001-01-01", "0001-01-02", none),
    ("0001-01", "0000-12-31", "0001-01-02", :year),
    ("9998-12", "9998-12-15", "9999-01-01", none),
    ("9998-12", "9998-12-15", "9999-01-02", :year),
    ("9999-01", "9998-12-15", "9999-01-01", :year),
  )

  _ = period_of(month, "UTC", between(from, to)) catch refusal {
    expect refusal.problem == problem
    return
  }

  expect problem is none
}

test "a period that the clocks skip altogether is refused" {
  expect period_of(
    "2011-12",
    "Pacific/Apia",
    between("2011-12-30", "2011-12-31"),
  ) fails UnbillablePeriod { problem: :length, .. }
}
