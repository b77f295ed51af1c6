import ./samples { moment_of, month_of, period_of, summer_reads }

const ratchet = Ratchet { percent: 80, months: 11 }

fn past(month: Str, kw: PeakKw) -> PastPeak { PastPeak { month: month_of(month), kw } }

fn carried_into_july(history: [PastPeak]) -> Carried? {
  ratchet.carry(month_of("2026-07"), history)
}

test "a share of the highest peak in reach is carried, to the nearest watt" {
  expect carried_into_july([past("2026-06", 300), past("2025-08", 500.001), past("2026-01", 400)])
    == Carried { kw: 400.001, percent: 80, from: past("2025-08", 500.001) }
}

test "nothing is carried from too long ago, from this month or from the future" {
  expect carried_into_july([past(each("2025-07", "2026-07", "2026-08", "9999-12"), 900)]) is none
  expect carried_into_july([]) is none
}

test "the earliest of equal past peaks is named, whatever their order" {
  history = [past("2026-03", 500), past("2025-12", 500), past("2026-05", 500)]
  expect carried_into_july(history)?.from == past("2025-12", 500)
}

test "months in reach that have no peak are listed" {
  history = [past("2025-12", 1), past("2026-02", 1)]
  expect Ratchet { percent: 80, months: 3 }.unknown_months(month_of("2026-02"), history)
    == [month_of("2025-11"), month_of("2026-01")]

  endless = Ratchet { percent: 80, months: Int.max_value() }
  expect endless.unknown_months(month_of("2026-02"), history).size == 2026 * 12
}

fn decided(measured: Kw, carried: Kw, minimum: Kw) -> (Kw, Source) {
  demand = decide(
    Peak { kw: measured, start: Moment.epoch(), end: Moment.epoch() + 15m },
    Carried { kw: carried, percent: 80, from: past("2026-01", 1) },
    minimum,
  )

  (demand.billed, demand.set_by)
}

test "the greatest of the three is billed, and a tie goes to the first" {
  expect decided(300, 200, 100) == (300, :measured)
  expect decided(200, 300, 100) == (300, :carried)
  expect decided(100, 200, 300) == (300, :minimum)
  expect decided(300, 300, 300) == (300, :measured)
  expect decided(100, 300, 300) == (300, :carried)
}

test "a history that contradicts itself is refused" {
  july = period_of("2026-07", "America/New_York")
  expect check_history(july, [past("2026-01", 1), past("2026-01", 2)]) fails :repeated(_)

  late_on_the_31st = moment_of("2026-02-01T04:45:00Z")
  check_history(july, [PastPeak { ..past("2026-01", 1), start: late_on_the_31st }])
  expect check_history(july, [
    PastPeak { ..past("2026-02", 1), start: late_on_the_31st },
  ]) fails :starts_in_another_month(_)
}

// At 00:01 on 1 November 2009, Newfoundland's clocks went back to 23:01 on 31 October.
test "a peak is in the month that billed it, even if the clocks had gone back to the one before" {
  november = period_of("2009-11", "America/St_Johns")
  start = november.start_of(1)
  expect november.show(start) == "2009-10-31 23:15 -03:30"

  december = period_of("2009-12", "America/St_Johns")
  expect check_history(december, [PastPeak { ..past("2009-11", 1), start }]) succeeds
  expect check_history(december, [
    PastPeak { ..past("2009-10", 1), start },
  ]) fails :starts_in_another_month(_)
}

test "with dates, a peak that can't be carried may start up to two months from its own" {
  august = period_of("2026-08", "America/New_York", summer_reads())
  (month, terms): (Str, Ratchet?) =
    each(("2026-07", none), ("2026-08", ratchet), ("2025-08", ratchet))
  first = period_of("{month_of(month).plus_months(-2) else panic("a month")}", "America/New_York")
  next = period_of("{month_of(month).plus_months(3) else panic("a month")}", "America/New_York")
  for start in [first.start, next.start - 1us] {
    expect check_history(august, [PastPeak { ..past(month, 1), start }], terms) succeeds
  }

  for start in [first.start - 1us, next.start] {
    expect check_history(
      august,
      [PastPeak { ..past(month, 1), start }],
      terms,
    ) fails :starts_far_from_its_month(_)
  }
}
