import ./bill
import ./credit
import ./meter { Reading }
import ./prices { BandRate, Change, NewRate }
import ./tariff { Prorate }
import ./samples { between, date_of, full_tariff, moment_of, month_of, plain_tariff }
import ./samples { period_of, prorated, steady, steady_bill, summer_reads, with_the_rise }

fn july() -> Dates { between("2026-07-15", "2026-08-01") }
fn august() -> Dates { between("2026-08-01", "2026-08-14") }

test "energy is priced as it was when it was drawn" {
  expect steady_bill(with_the_rise()).energy == [
    EnergyLine { band: "All", dates: july(), kwh: 8160, rate: 0.1, amount: 816 },
    EnergyLine { band: "All", dates: august(), kwh: 6240, rate: 0.12, amount: 748.80 },
  ]
}

test "a band's lines come together, and other bands aren't split" {
  change = Change { from: date_of("2026-08-01"), energy: [BandRate { name: "Peak", rate: 1 }] }
  built = steady_bill(Tariff { ..full_tariff(), changes: [change] })
  expect built.energy.map(line => (line.band, line.dates, line.kwh)) == [
    ("Peak", july(), 3120),  // 13 working days of 48 quarter hours
    ("Peak", august(), 2160),
    ("Off-peak", summer_reads(), 9120),
  ]
}

// At 00:01 on 1 November 2009, Newfoundland's clocks went back to 23:01 on 31 October.
test "a new price holds from when the clocks first reach its date, even if they then go back" {
  var tariff = with_the_rise("2009-11-01")
  tariff.time_zone = "America/St_Johns"
  tariff.export = credit.Terms { rate: 1, protected: [] }
  tariff.changes[0].export = NewRate { rate: 2 }
  readings = [
    Reading { start: moment_of("2009-10-31T23:45:00-02:30"), imported: 1, exported: 10 },
    Reading { start: moment_of("2009-11-01T00:00:00-02:30"), imported: 2, exported: 20 },
    Reading { start: moment_of("2009-10-31T23:45:00-03:30"), imported: 4, exported: 40 },
  ]

  built = bill.build(tariff, month_of("2009-11"), readings, [], between("2009-10-15", "2009-11-14"))
  expect built.energy.map(line => line.kwh) == [1, 6]
  expect built.export_lines.map(line => line.amount) == [10, 120] and built.credit.earned == 130
}

test "each part of the credit is rounded by itself" {
  tariff = Tariff {
    ..plain_tariff(),
    export: credit.Terms { rate: 0.005, protected: [] },
    changes: [Change { from: date_of("2026-08-01"), export: NewRate { rate: 0.015 } }],
  }

  readings = ["2026-07-31T23:45:00Z", "2026-08-01T00:00:00Z"].map(start => Reading {
    start: moment_of(start),
    imported: 0,
    exported: 1,
  })

  expect bill.build(tariff, month_of("2026-08"), readings, [], summer_reads()).credit.earned == 0.03
}

test "a line is split only where its own price changes inside the period" {
  var only_demand = with_the_rise()
  only_demand.changes[0].fixed_charge = 60
  only_demand.changes[0].energy = []
  (tariff, counts, total): (Tariff, (Int, Int, Int), Money) = each(
    (with_the_rise(), (2, 2, 2), 1863.80),
    (with_the_rise("2026-07-15"), (1, 1, 1), 2078),
    (with_the_rise("2026-08-14"), (1, 1, 1), 1700),
    (only_demand, (1, 1, 2), 1726),
  )

  built = steady_bill(tariff)
  expect (built.fixed_lines.size, built.energy.size, built.demand_lines.size) == counts
  expect built.total == total
}

test "a calendar month is shared by days too" {
  built = steady_bill(with_the_rise("2026-08-11"), none)
  shares = [Share { days: 10, out_of: 31 }, Share { days: 21, out_of: 31 }]
  expect built.fixed_lines.map(line => line.share) == shares
  expect built.demand_lines.map(line => line.share) == shares
  expect built.total == 2010.57
}

test "a demand window can cross a change of price" {
  var tariff = with_the_rise()
  tariff.demand.window.minutes = 30
  var readings = steady(period_of("2026-08", "UTC", summer_reads()), 5, 0, 0)
  for index in [17 * 96 - 1, 17 * 96] { readings[index].imported = 100 }

  built = bill.build(tariff, month_of("2026-08"), readings, [], summer_reads())
  peak = built.demand.measured
  expect peak.kw == 400 and peak.start == moment_of("2026-07-31T23:45:00Z")
  expect peak.end == moment_of("2026-08-01T00:15:00Z")
  expect built.demand_lines.map(line => line.amount) == [2266.67, 2253.33]
  expect built.total == 6178.70
}

test "a day of 25 hours is one day" {
  tariff = Tariff { ..with_the_rise("2026-11-01"), time_zone: "America/New_York" }
  built = steady_bill(tariff, between("2026-10-15", "2026-11-14"), "2026-11")
  expect built.demand_lines.map(line => (line.share.days, line.share.out_of))
    == [(17, 30), (13, 30)]
  expect built.period.quarters == 2884 and built.energy[1].kwh == 6260 and built.total == 1866.20
}

test "only a period that's short or long is prorated" {
  (to, share, total): (Str, (Int, Int), Money) = each(
    ("2026-08-10", (26, 30), 1473.33),
    ("2026-08-11", (27, 27), 1556),
    ("2026-08-17", (33, 33), 1844),
    ("2026-08-18", (34, 30), 1926.67),
  )

  built = steady_bill(prorated(plain_tariff()), between("2026-07-15", to))
  expect built.fixed_lines.map(line => (line.share.days, line.share.out_of)) == [share]
  expect built.demand_lines.map(line => (line.share.days, line.share.out_of)) == [share]
  expect built.demand.billed == 20 and built.total == total
}

test "the parts of a prorated line are each out of the base days" {
  built = steady_bill(prorated(with_the_rise()), between("2026-07-15", "2026-08-18"))
  shares = built.fixed_lines.map(line => line.share) + built.demand_lines.map(line => line.share)
  expect shares == List.filled(4, Share { days: 17, out_of: 30 }) and built.total == 2140.86
}

test "a calendar month is prorated too" {
  prorate = Prorate { min_days: 29, max_days: 30, base_days: 30 }
  (month, fixed): (Str, Money) = each(("2026-02", 56), ("2028-02", 60), ("2026-08", 62))
  expect steady_bill(Tariff { ..plain_tariff(), prorate }, none, month).charges.fixed == fixed
}
