#!/bin/sh
# Adds the library to a new project, as a user would, and calls it from there.
set -eu
library=$(cd "$(dirname "$0")/.." && pwd)
caller=$(mktemp -d)
trap 'rm -rf "$caller"' EXIT
cd "$caller"

stet new . tool empty
stet add "$library" power/bill
cat > src/caller.stet <<'STET'
import time
import power/bill
import power/bill/credit
import power/bill/demand
import power/bill/energy
import power/bill/formats
import power/bill/lines
import power/bill/meter
import power/bill/peak
import power/bill/period
import power/bill/power_factor
import power/bill/prices
import power/bill/report
import power/bill/tariff { Prorate, Tariff }
import power/bill/times
import power/bill/units

const february = time.YearMonth { year: 2026, month: 2 }

test "a bill is built from text" {
  tariff = formats.read_tariff(`
    {"name": "Flat", "currency": "GBP", "time_zone": "UTC",
     "energy": [{"name": "All day", "rate": 0.25}], "demand": {"rate": 10}}
    `)
  readings = formats.read_readings(
    "start,import_kwh,export_kwh,reactive_kvarh\n2026-02-10T09:00:00Z,1,0,0\n"
  )

  built = bill.build(tariff, february, readings, formats.read_peaks("month,peak_kw\n"))
  expect built.total == 40.25
  expect report.itemize(built).starts_with("Flat: bill for 2026-02, in GBP\n")
}

// This sets every field of every input, so none of them can become private unnoticed.
fn full_tariff() -> Tariff {
  mornings = times.Span {
    months: [2],
    days: [:tue],
    from: times.ClockTime { minute: 360 },
    to: times.ClockTime { minute: 720 },
  }

  Tariff {
    name: "Full",
    currency: "GBP",
    time_zone: "UTC",
    holidays: [time.Date { year: 2026, month: 12, day: 25 }],
    fixed_charge: 5,
    energy: [
      energy.Band { name: "Morning", rate: 2, times: [mornings] },
      energy.Band { name: "Other", rate: 1 },
    ],
    demand: demand.Terms {
      rate: 10,
      window: peak.Window { minutes: 30, alignment: :fixed },
      ratchet: demand.Ratchet { percent: 50, months: 1 },
      minimum_kw: 1,
    },
    power_factor: power_factor.Terms { threshold: 0.8, rate: 1, while_exporting: :ignored },
    export: credit.Terms { rate: 3, protected: [:fixed] },
  }
}

test "a bill is built from records, and each refusal can be told from the others" {
  tariff = full_tariff()
  start = time.parse("2026-02-10T09:00:00Z") else panic("a timestamp")
  reading = meter.Reading { start, imported: 4, exported: 1, reactive: 5 }
  january = time.YearMonth { year: 2026, month: 1 }
  past = demand.PastPeak { month: january, kw: 20, start: start - 20 * 24h }

  built = bill.build(tariff, february, [reading], [past])
  expect built.charges == credit.Charges { fixed: 5, energy: 8, demand: 100, reactive: 2 }
  expect built.total == units.Money.units(11_200) and built.demand.set_by == :carried
  expect meter.gaps(built.missing).map(gap => gap.quarters) == [900, 1787]

  expect bill.build(Tariff { ..tariff, time_zone: "" }, february, [], [])
    fails bill.UnknownTimeZone { .. }
  expect bill.build(Tariff { ..tariff, energy: [] }, february, [], [])
    fails energy.BadBands(:no_band(_))
  expect bill.build(tariff, time.YearMonth { year: 0, month: 1 }, [], [])
    fails period.UnbillableMonth { problem: :year, .. }
  expect bill.build(tariff, february, [reading, reading], []) fails meter.BadReading(:repeated(_))
  expect bill.build(tariff, february, [], [past, past]) fails demand.BadHistory(:repeated(_))
}

test "a caller gets the reactive energy that was left out, and the whole" {
  start = time.parse("2026-02-10T09:00:00Z") else panic("a timestamp")
  readings = [
    meter.Reading { start, imported: 1, exported: 4, reactive: 5 },
    meter.Reading { start: start + 15m, imported: 4, reactive: 2 },
  ]

  built = bill.build(full_tariff(), february, readings, [])
  expect built.ignored_reactive == 5 and built.counted_reactive() == 2 and built.usage.reactive == 7
}

test "a caller can tell that the holidays have run out" {
  next_year = time.YearMonth { year: 2027, month: 2 }
  expect not bill.build(full_tariff(), february, [], []).has_stale_holidays
  expect bill.build(full_tariff(), next_year, [], []).has_stale_holidays
}

test "a caller brings credit forward, and reads it back" {
  built = bill.build(full_tariff(), february, [], [], brought_forward: 25)
  expect built.credit.brought_forward == 25 and built.credit.applied == 10 and built.total == 5

  left = credit.BroughtForward.of(built.credit.unused) else panic("it's at most 10^15")
  expect bill.build(full_tariff(), february, [], [], none, left).credit.unused == 5
}

fn on(day: Int) -> time.Date { february.first_day().with_day(day) }

test "a caller gets the months of the earlier peaks that weren't carried" {
  past = demand.PastPeak { month: february, kw: 20, start: on(2).start_of_day() }
  built = bill.build(full_tariff(), february, [], [past], period.Dates { from: on(5), to: on(25) })
  expect built.uncarried_peaks == [february] and built.demand.carried is none
}

test "a caller gets the holidays that weren't priced as weekends" {
  var tariff = Tariff { ..full_tariff(), holidays: [on(14), on(16)] }
  saturdays = times.Span { days: [:sat] }
  tariff.energy.push(energy.Band { name: "Saturday", rate: 1, times: [saturdays] })
  expect bill.build(tariff, february, [], []).weekend_holidays == [on(14)]
}

test "a caller bills between two dates, and gets each line's figures" {
  change = prices.Change {
    from: on(11),
    fixed_charge: 30,
    energy: [prices.BandRate { name: "Other", rate: 4 }],
    demand: prices.NewRate { rate: 30 },
    power_factor: prices.NewRate { rate: 2 },
    export: prices.NewRate { rate: 5 },
  }

  prorate = Prorate { min_days: 27, max_days: 33, base_days: 30 }
  tariff = Tariff { ..full_tariff(), changes: [change], prorate }
  reading = meter.Reading { start: on(12).start_of_day(), imported: 4, exported: 1, reactive: 5 }
  built = bill.build(tariff, february, [reading], [], period.Dates { from: on(5), to: on(25) })

  dates = period.Dates { from: on(11), to: on(25) }
  (of_base, of_period) = (units.Share { days: 14, out_of: 30 }, units.Share { days: 14, out_of: 20 })
  expect built.fixed_lines[1] == lines.FixedLine { dates, share: of_base, fee: 30, amount: 14 }
  expect built.energy[2] == bill.EnergyLine { band: "Other", dates, kwh: 4, rate: 4, amount: 16 }
  expect built.demand.billed == 8 and built.excess_reactive == 2
  expect built.demand_lines[1] == lines.SharedLine { dates, share: of_base, rate: 30, amount: 112 }
  expect built.reactive_lines[1] == lines.SharedLine { dates, share: of_period, rate: 2, amount: 2.8 }
  expect built.export_lines[1] == lines.MeteredLine { dates, kwh: 1, rate: 5, amount: 5 }
  expect built.period.dates.days() == 20 and built.stale_holiday_years.is_empty()

  expect bill.build(Tariff { ..tariff, changes: [change, change] }, february, [], [])
    fails prices.BadChange { problem: :out_of_order, .. }
  expect bill.build(tariff, february, [], [], period.Dates { from: on(5), to: on(5) })
    fails period.UnbillableMonth { problem: :days, .. }
}

fn problem_with(dates: period.Dates) -> period.MonthProblem? {
  _ = bill.build(full_tariff(), february, [], [], dates) catch e {
    return match e {
      period.UnbillableMonth(refusal) => refusal.problem
      else => none
    }
  }

  none
}

test "the names that are kept for older callers mean the same as the new ones" {
  no_days = period.Dates { from: on(5), to: on(5) }
  expect problem_with(no_days) == period.MonthProblem.days
  expect period.MonthProblem.all == period.PeriodProblem.all
  expect period.UnbillableMonth { month: february, problem: :year }
    == period.UnbillablePeriod { month: february, problem: :year }
  expect bill.build(full_tariff(), february, [], [], no_days)
    fails period.UnbillablePeriod { problem: :days, .. }

  energy_lines: List<lines.EnergyLine> = bill.build(full_tariff(), february, [], []).energy
  expect energy_lines[0] is bill.EnergyLine { band: "Morning", .. }
}
STET
stet test src/caller.stet

# README.md's sample works as it's shown.
sed -n '/^```stet$/,/^```$/p' "$library/README.md" | grep -v '^```' > src/sample.stet
cat >> src/sample.stet <<'STET'

test "the sample sums up a bill" {
  tariff = `
    {"name": "Flat", "currency": "GBP", "time_zone": "UTC",
     "energy": [{"name": "All day", "rate": 0.25}], "demand": {"rate": 10}}
    `
  readings = "start,import_kwh,export_kwh,reactive_kvarh\n2026-02-10T09:00:00Z,1,0,0\n"
  expect summary(time.YearMonth { year: 2026, month: 2 }, tariff, readings, "month,peak_kw\n")
    == "40.25 for 4.000 kW, with 2687 readings missing"
}
STET
stet test src/sample.stet
