import ./samples { between, february, june, moment_of, month_of, period_of, summer_reads }
import ./samples { flat_tariff, full_tariff, plain_tariff, solar_tariff }
import ./samples { june_bill, solar_june, steady, steady_bill }

// February 2026 has 2,688 quarter hours. Of those, 48 on each of 19 working days are peak.
test "a bill that was worked out by hand" {
  var readings = steady(february(), 10, 1, 10)
  readings[96 + 56].imported = 30  // Monday the 2nd at 14:00
  readings[96 + 57].imported = 30
  bill = build(full_tariff(), month_of("2026-02"), readings, [
    PastPeak { month: month_of("2026-01"), kw: 100 },
  ])

  dates = february().dates
  expect bill.energy == [
    lines.EnergyLine { band: "Peak", dates, kwh: 9160, rate: 0.2, amount: 1832 },
    lines.EnergyLine { band: "Off-peak", dates, kwh: 17_760, rate: 0.1, amount: 1776 },
  ]
  expect bill.demand.billed == 120 and bill.demand.set_by == :measured
  expect bill.demand.measured.start == moment_of("2026-02-02T14:00:00-05:00")
  expect bill.excess_reactive == 6690  // 26,880, less three quarters of 26,920
  expect bill.charges == Charges { fixed: 50, energy: 3608, demand: 1200, reactive: 133.80 }
  expect bill.credit.applied == 134.40
  expect bill.total == 4857.40
  expect bill.missing.is_empty() and bill.unknown_peaks == [month_of("2025-12")]
}

test "a site that only exports still pays its protected charges" {
  bill = build(full_tariff(), month_of("2026-02"), steady(february(), 0, 100, 0), [])
  expect bill.total == 300 and bill.credit.unused == 13_440
}

test "with no readings, the bill has the contract minimum and says what's missing" {
  bill = build(full_tariff(), month_of("2026-03"), steady(february(), 10, 1, 10), [])
  expect bill.total == 300 and bill.demand.set_by == :minimum
  expect bill.missing.size == 31 * 96 - 4 and bill.ignored_readings == 2688
}

test "the hour that the clocks repeat is billed twice" {
  readings = steady(period_of("2026-11", "America/New_York"), 1, 0, 0)
  bill = build(full_tariff(), month_of("2026-11"), readings, [])
  expect bill.energy.map(line => line.kwh) == [1008, 1876] and bill.missing.is_empty()
}

test "the largest readings at the largest rates fit" {
  tariff = Tariff {
    ..full_tariff(),
    fixed_charge: 1_000_000_000_000_000,
    energy: [energy.Band { name: "All", rate: 1_000_000 }],
    demand: demand.Terms { rate: 1_000_000 },
    power_factor: power_factor.Terms { threshold: 1, rate: 1_000_000 },
    export: credit.Terms { rate: 1_000_000, protected: [] },
  }

  readings = steady(period_of("2026-01", "America/New_York"), 10_000_000, 10_000_000, 10_000_000)
  expect build(tariff, month_of("2026-01"), readings, []).total == 30_800_000_000_000_000
}

test "a time zone that doesn't exist is refused" {
  tariff = Tariff { ..full_tariff(), time_zone: "America/Gotham" }
  expect build(tariff, month_of("2026-02"), [], []) fails UnknownTimeZone { .. }
}

test "a solar site is penalized only if its tariff counts what it draws while exporting" {
  ignored = june_bill(flat_tariff(:ignored), solar_june())
  expect ignored.charges.reactive == 0 and ignored.total == 1160 and ignored.power_factor == 0.995
  expect ignored.counted_reactive() == 960 and ignored.ignored_reactive == 4800
  expect ignored.usage.reactive == 5760

  counted = june_bill(flat_tariff(:counted), solar_june())
  expect counted.excess_reactive == 2604.633 and counted.charges.reactive == 130.23
  expect counted.total == 1290.23 and counted.ignored_reactive == 0
}

test "a quarter hour that exports as much as it imports isn't exporting, even at zero" {
  even = june_bill(flat_tariff(:ignored), steady(june(), 5, 5, 5))
  expect even.excess_reactive == 9666.949 and even.charges.reactive == 483.35
  expect even.total == 2123.35 and even.ignored_reactive == 0

  idle = june_bill(flat_tariff(:ignored), steady(june(), 0, 0, 1))
  expect idle.charges.reactive == 144 and idle.total == 144 and idle.ignored_reactive == 0
}

test "a quarter hour that exports one watt-hour more than it imports is exporting" {
  bill = june_bill(flat_tariff(:ignored), steady(june(), 5, 5.001, 5))
  expect bill.charges.reactive == 0 and bill.total == 1640
  expect bill.power_factor == 1 and bill.ignored_reactive == 14_400
}

test "a site that only exports has no power factor if its reactive energy is ignored" {
  bill = june_bill(flat_tariff(:ignored), steady(june(), 0, 50, 5))
  expect bill.total == 0 and bill.power_factor is none and bill.ignored_reactive == 14_400
}

test "the imports of an exporting quarter hour still earn free kvarh" {
  bill = june_bill(flat_tariff(:ignored), [
    Reading { start: moment_of("2026-06-01T12:00:00Z"), imported: 100, exported: 101, reactive: 7 },
    Reading { start: moment_of("2026-06-01T23:00:00Z"), imported: 0, reactive: 50 },
  ])

  expect bill.excess_reactive == 17.132 and bill.ignored_reactive == 7  // 32.868 are free.
}

test "holidays are stale if there are some, but none in the billed year, and that costs nothing" {
  (years, is_stale): (List<Int>, Bool) = each(
    ([], false),
    ([2026], false),
    ([2027, 2026, 2025], false),
    ([2025], true),
    ([9999], true),
    ([2027, 2025], true),
  )

  (month, readings) = (month_of("2026-02"), steady(february(), 10, 1, 10))
  holidays = years.map(year => time.Date { year, month: 12, day: 25 })
  bill = build(Tariff { ..full_tariff(), holidays }, month, readings, [])
  expect bill.has_stale_holidays == is_stale

  without = build(Tariff { ..full_tariff(), holidays: [] }, month, readings, [])
  expect bill.charges == without.charges and bill.total == without.total
}

test "the year of holidays is the billed month's, even where it starts in UTC's year before" {
  tariff = Tariff { ..full_tariff(), time_zone: "Pacific/Auckland" }
  expect not build(tariff, month_of("2026-01"), [], []).has_stale_holidays
  expect build(tariff, month_of("2027-01"), [], []).has_stale_holidays
}

test "any period pays one whole fixed charge and demand charge" {
  (to, total): (Str, Money) = each(("2026-08-01", 1076), ("2026-08-14", 1700), ("2026-08-18", 1892))
  bill = steady_bill(plain_tariff(), between("2026-07-15", to))
  expect bill.charges.fixed == 60 and bill.charges.demand == 200 and bill.total == total
}

test "only the period's readings are billed, or can be missing or refused" {
  july = steady(period_of("2026-07"), 5, 0, 0)
  bill = build(plain_tariff(), month_of("2026-08"), july + [july[0]], [], summer_reads())
  expect bill.usage.imported == 8160 and bill.ignored_readings == 14 * 96 + 1
  expect bill.missing.size == 13 * 96 and bill.missing[0] == moment_of("2026-08-01T00:00:00Z")
}

fn after_a_peak_at(start: Str, dates: Dates?) -> Bill {
  var tariff = plain_tariff()
  tariff.demand.ratchet = demand.Ratchet { percent: 80, months: 1 }
  july = PastPeak { month: month_of("2026-07"), kw: 100, start: moment_of(start) }
  readings = steady(period_of("2026-08", "UTC", dates), 5, 0, 0)
  build(tariff, month_of("2026-08"), readings, [july], dates)
}

test "with dates, a peak is carried from near its month, if it started before the period" {
  start = each("2026-05-01T00:00:00Z", "2026-06-20T12:00:00Z", "2026-07-14T23:45:00Z")
  bill = after_a_peak_at(start, summer_reads())
  expect bill.demand.billed == 80 and bill.total == 2300
}

test "a peak is refused if it's too early for its month, or too late for the period" {
  expect after_a_peak_at("2026-04-30T23:45:00Z", summer_reads()) fails demand.BadHistory(
    :starts_far_from_its_month(_)
  )
  expect after_a_peak_at("2026-07-15T00:00:00Z", summer_reads()) fails demand.BadHistory(
    :starts_too_late(_)
  )
  expect after_a_peak_at("2026-06-20T12:00:00Z", none) fails demand.BadHistory(
    :starts_in_another_month(_)
  )
}

test "credit that's brought forward is used with the period's own, down to a total of zero" {
  (brought_forward, total, unused): (BroughtForward, Money, Money) =
    each((0, 1556, 0), (1555.99, 0.01, 0), (1556, 0, 0), (1556.01, 0, 0.01), (2000, 0, 444))
  bill = steady_bill(solar_tariff(), exported: 1, brought_forward: brought_forward)
  expect bill.total == total
  expect bill.credit
    == Credit { exported: 2880, earned: 144, brought_forward, applied: 1700 - total, unused }
}

test "credit that's brought forward never cancels a protected charge" {
  bill = steady_bill(solar_tariff([:fixed, :demand]), exported: each(0, 1), brought_forward: 2000)
  expect bill.total == 260 and bill.credit.unused == 560 + bill.credit.earned
}

test "credit is brought forward without dates, and with no export in the tariff" {
  expect steady_bill(plain_tariff(), none, brought_forward: 100).total == 1648
}

test "one bill's unused credit comes off the next" {
  august = steady_bill(solar_tariff(), exported: 20)
  expect august.credit.unused == 1180

  dates = between("2026-08-14", "2026-09-13")
  expect steady_bill(solar_tariff(), dates, "2026-09", 1, august.credit.unused).total == 376
}
