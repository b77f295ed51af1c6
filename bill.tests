import ./samples { full_tariff, moment_of, month_of, period_of, steady }

fn february() -> Period { period_of("2026-02", "America/New_York") }

// February 2026 has 2,688 quarter hours. Of those, 48 on each of 19 working days are peak.
test "a bill that was worked out by hand" {
  var readings = steady(february(), 10, 1, 10)
  readings[96 + 56].imported = 30  // Monday the 2nd at 14:00
  readings[96 + 57].imported = 30
  bill = build(full_tariff(), month_of("2026-02"), readings, [
    PastPeak { month: month_of("2026-01"), kw: 100 },
  ])

  expect bill.energy == [
    EnergyLine { band: "Peak", kwh: 9160, rate: 0.2, amount: 1832 },
    EnergyLine { band: "Off-peak", kwh: 17_760, rate: 0.1, amount: 1776 },
  ]
  expect bill.demand.billed == 120 and bill.demand.set_by == :measured
  expect bill.demand.measured.start == moment_of("2026-02-02T14:00:00-05:00")
  expect bill.excess_reactive == 6690  // 26,880, less three quarters of 26,920
  expect bill.charges == Charges { fixed: 50, energy: 3608, demand: 1200, reactive: 133.80 }
  expect bill.credit.applied == 134.40
  expect bill.total == 4857.40
  expect bill.missing.is_empty() and bill.unknown_peaks == [month_of("2025-12")]
}

test "a site that only exports still pays its protected charges" {
  bill = build(full_tariff(), month_of("2026-02"), steady(february(), 0, 100, 0), [])
  expect bill.total == 300 and bill.credit.unused == 13_440
}

test "with no readings, the bill has the contract minimum and says what's missing" {
  bill = build(full_tariff(), month_of("2026-03"), steady(february(), 10, 1, 10), [])
  expect bill.total == 300 and bill.demand.set_by == :minimum
  expect bill.missing.size == 31 * 96 - 4 and bill.ignored_readings == 2688
}

test "the hour that the clocks repeat is billed twice" {
  readings = steady(period_of("2026-11", "America/New_York"), 1, 0, 0)
  bill = build(full_tariff(), month_of("2026-11"), readings, [])
  expect bill.energy.map(line => line.kwh) == [1008, 1876] and bill.missing.is_empty()
}

test "the largest readings at the largest rates fit" {
  tariff = Tariff {
    ..full_tariff(),
    fixed_charge: 1_000_000_000_000_000,
    energy: [energy.Band { name: "All", rate: 1_000_000 }],
    demand: demand.Terms { rate: 1_000_000 },
    power_factor: power_factor.Terms { threshold: 1, rate: 1_000_000 },
    export: credit.Terms { rate: 1_000_000, protected: [] },
  }

  readings = steady(period_of("2026-01", "America/New_York"), 10_000_000, 10_000_000, 10_000_000)
  expect build(tariff, month_of("2026-01"), readings, []).total == 30_800_000_000_000_000
}

test "a time zone that doesn't exist is refused" {
  tariff = Tariff { ..full_tariff(), time_zone: "America/Gotham" }
  expect build(tariff, month_of("2026-02"), [], []) fails UnknownTimeZone { .. }
}
