// Short ways for tests to write months, moments and periods, and a tariff that has every feature.
import time
import tzdata
import ./bill { Bill }
import ./credit
import ./demand { Ratchet }
import ./energy { Band }
import ./meter { Reading }
import ./peak { Window }
import ./period { Dates, Period }
import ./power_factor { WhileExporting }
import ./prices { BandRate, Change, NewRate }
import ./tariff { Prorate, Tariff }
import ./times { ClockTime, Span }
import ./units { IntervalKvarh, IntervalKwh }

pub fn month_of(text: Str) -> time.YearMonth { time.YearMonth.parse(text) else panic("a month") }

pub fn moment_of(text: Str) -> Moment { time.parse(text) else panic("a timestamp") }

pub fn date_of(text: Str) -> time.Date { time.Date.parse(text) else panic("a date") }

pub fn between(from: Str, to: Str) -> Dates { Dates { from: date_of(from), to: date_of(to) } }

pub fn period_of(month: Str, time_zone: Str = "UTC", dates: Dates? = none) -> Period {
  Period(month_of(month), tzdata.load(time_zone) else panic("a time zone"), dates)
}

// February 2026 by the full tariff's clocks, and June 2026 by the flat one's.
pub fn february() -> Period { period_of("2026-02", "America/New_York") }
pub fn june() -> Period { period_of("2026-06") }

// The same reading in each of a period's quarter hours.
pub fn steady(
  period: Period,
  imported: IntervalKwh,
  exported: IntervalKwh,
  reactive: IntervalKvarh,
) -> List<Reading> {
  List.filled_by(period.quarters, index => Reading {
    start: period.start_of(index),
    imported,
    exported,
    reactive,
  })
}

pub fn full_tariff() -> Tariff {
  working_hours = Span {
    days: [:mon, :tue, :wed, :thu, :fri],
    from: ClockTime { minute: 8 * 60 },
    to: ClockTime { minute: 20 * 60 },
  }

  Tariff {
    name: "Business",
    currency: "USD",
    time_zone: "America/New_York",
    holidays: [time.Date { year: 2026, month: 2, day: 16 }],
    fixed_charge: 50,
    energy: [
      Band { name: "Peak", rate: 0.2, times: [working_hours] },
      Band { name: "Off-peak", rate: 0.1 },
    ],
    demand: demand.Terms {
      rate: 10,
      window: Window { minutes: 30 },
      ratchet: Ratchet { percent: 80, months: 2 },
      minimum_kw: 25,
    },
    power_factor: power_factor.Terms { threshold: 0.8, rate: 0.02 },
    export: credit.Terms { rate: 0.05, protected: [:fixed, :demand] },
  }
}

// One band in UTC, with a penalty and no credit.
pub fn flat_tariff(while_exporting: WhileExporting) -> Tariff {
  Tariff {
    name: "Flat",
    currency: "USD",
    time_zone: "UTC",
    energy: [Band { name: "All day", rate: 0.1 }],
    demand: demand.Terms { rate: 10 },
    power_factor: power_factor.Terms { threshold: 0.95, rate: 0.05, while_exporting },
  }
}

// June 2026 at a site that exports from 08:00 to 16:00 UTC. Each quarter hour's power factor is
// 0.995.
pub fn solar_june() -> List<Reading> {
  (day, night) = (steady(june(), 0, 50, 5), steady(june(), 5, 0, 0.5))
  List.filled_by(day.size, index => if 32 <= index % 96 < 64 { day[index] } else { night[index] })
}

pub fn june_bill(take tariff: Tariff, readings: [Reading]) -> Bill {
  bill.build(tariff, june().month, readings, [])
}

// One band in UTC, with no penalty and no credit.
pub fn plain_tariff() -> Tariff {
  Tariff {
    name: "Plain",
    currency: "USD",
    time_zone: "UTC",
    fixed_charge: 60,
    energy: [Band { name: "All", rate: 0.1 }],
    demand: demand.Terms { rate: 10 },
  }
}

// The plain tariff, with all three of its prices raised.
pub fn with_the_rise(from: Str = "2026-08-01") -> Tariff {
  rise = Change {
    from: date_of(from),
    fixed_charge: 90,
    energy: [BandRate { name: "All", rate: 0.12 }],
    demand: NewRate { rate: 13 },
  }

  Tariff { ..plain_tariff(), changes: [rise] }
}

pub fn prorated(take tariff: Tariff) -> Tariff {
  Tariff { ..tariff, prorate: Prorate { min_days: 27, max_days: 33, base_days: 30 } }
}

// With this tariff, exporting 1 kWh in every quarter hour of 30 days earns 144.00.
pub fn solar_tariff(take protected: List<credit.Charge> = []) -> Tariff {
  Tariff { ..plain_tariff(), export: credit.Terms { rate: 0.05, protected } }
}

// The 30 days between two meter reads, which are billed as August.
pub fn summer_reads() -> Dates { between("2026-07-15", "2026-08-14") }

// Bills a site that imports 5 kWh in every quarter hour, which is 20 kW.
pub fn steady_bill(
  take tariff: Tariff,
  dates: Dates? = summer_reads(),
  month: Str = "2026-08",
  exported: IntervalKwh = 0,
  brought_forward: credit.BroughtForward = 0,
) -> Bill {
  readings = steady(period_of(month, tariff.time_zone, dates), 5, exported, 0)
  bill.build(tariff, month_of(month), readings, [], dates, brought_forward)
}
