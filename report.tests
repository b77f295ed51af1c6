import ./credit
import ./demand { PastPeak }
import ./energy
import ./meter { Reading }
import ./power_factor
import ./prices { Change, NewRate }
import ./samples { between, date_of, february, june, moment_of, month_of, period_of, summer_reads }
import ./samples { flat_tariff, full_tariff, plain_tariff, prorated, solar_tariff, with_the_rise }
import ./samples { june_bill, solar_june, steady, steady_bill }
import ./tariff { Tariff }
import ./times { Span }

fn itemized(readings: [Reading], history: [PastPeak], take tariff: Tariff = full_tariff()) -> Text {
  itemize(bill.build(tariff, month_of("2026-02"), readings, history))
}

test "a bill has each charge, and names the interval that set the demand" {
  var readings = steady(february(), 10, 1, 10)
  readings[96 + 56].imported = 30
  readings[96 + 57].imported = 30
  history = [
    PastPeak { month: month_of("2026-01"), kw: 100 },
    PastPeak { month: month_of("2025-12"), kw: 90 },
  ]

  expect itemized(readings, history) == """
    Business: bill for 2026-02, in USD

    Item                Quantity         Rate    Amount
    Fixed charge                                  50.00
    Energy: Peak       9,160.000  kWh     0.2  1,832.00
    Energy: Off-peak  17,760.000  kWh     0.1  1,776.00
    Demand               120.000  kW       10  1,200.00
    Reactive penalty   6,690.000  kvarh  0.02    133.80
    Export credit      2,688.000  kWh    0.05   -134.40
    Total                                      4,857.40

    Demand was set by the measured peak
      Measured peak     120.000 kW  2026-02-02 14:00 -05:00 to 2026-02-02 14:30 -05:00
      Carried peak       80.000 kW  80% of 100.000 kW in 2026-01
      Contract minimum   25.000 kW

    Power factor was 0.707, below 0.800
      26,880.000 kvarh with 26,920.000 kWh, where 20,190.000 kvarh are free

    """
}

test "a bill explains a carried peak, unused credit and each gap" {
  var readings = steady(february(), 1, 100, 0)
  readings.remove_range(100, 104)
  _ = readings.remove(0)
  _ = readings.pop()
  readings.push(Reading { start: moment_of("2026-03-01T05:00:00Z"), imported: 500 })
  past = PastPeak { month: month_of("2026-01"), kw: 100, start: moment_of("2026-01-09T15:00:00Z") }

  expect itemized(readings, [past]) == """
    Business: bill for 2026-02, in USD
    INCOMPLETE: no reading for 6 of 2,688 quarter hours. Nothing was estimated.

    Item                  Quantity         Rate      Amount
    Fixed charge                                      50.00
    Energy: Peak           912.000  kWh     0.2      182.40
    Energy: Off-peak     1,770.000  kWh     0.1      177.00
    Demand                  80.000  kW       10      800.00
    Reactive penalty         0.000  kvarh  0.02        0.00
    Export credit      268,200.000  kWh    0.05  -13,410.00
    Credit not usable                             13,050.60
    Total                                            850.00

    Demand was set by the carried peak
      Measured peak      4.000 kW  2026-02-01 00:15 -05:00 to 2026-02-01 00:45 -05:00
      Carried peak      80.000 kW  80% of 100.000 kW at 2026-01-09 10:00 -05:00
      Contract minimum  25.000 kW

    Power factor was 1.000, which meets 0.800
      0.000 kvarh with 2,682.000 kWh

    Only 359.40 of the export credit could be used
      The tariff protects these charges: fixed, demand.

    Missing readings
      2026-02-01 00:00 -05:00 to 2026-02-01 00:15 -05:00 (1 quarter hour)
      2026-02-02 01:00 -05:00 to 2026-02-02 02:00 -05:00 (4 quarter hours)
      2026-02-28 23:45 -05:00 to 2026-03-01 00:00 -05:00 (1 quarter hour)

    Notes
      The carried peak may be too low, as no peak was given for 2025-12.
      Left out 1 reading from other months.

    """
}

test "what a tariff doesn't have is left off, and its names can't forge a line" {
  tariff = Tariff {
    name: "Flat\nTotal 0.00",
    currency: "EUR",
    time_zone: "America/New_York",
    energy: [energy.Band { name: "All\n", rate: 0.123456 }],
    demand: demand.Terms { rate: 1000, minimum_kw: 2 },
  }

  expect itemized(steady(february(), 0, 0, 1), [], tariff) == """
    Flat\u{fffd}Total 0.00: bill for 2026-02, in EUR

    Item          Quantity           Rate    Amount
    Energy: All\u{fffd}     0.000  kWh  0.123456      0.00
    Demand           2.000  kW      1,000  2,000.00
    Total                                  2,000.00

    Demand was set by the contract minimum
      Measured peak     0.000 kW  nothing was imported
      Contract minimum  2.000 kW

    """
}

test "ignored reactive energy is in the notes, and not under the power factor" {
  expect itemize(june_bill(flat_tariff(:ignored), solar_june())).ends_with("""
    Power factor was 0.995, which meets 0.950
      960.000 kvarh with 9,600.000 kWh

    Notes
      Left out 4,800.000 kvarh drawn while exporting.

    """)
}

test "if all reactive energy is left out, the power factor is 1, or absent with no imports" {
  note = "\nNotes\n  Left out 14,400.000 kvarh drawn while exporting.\n"
  with_imports = itemize(june_bill(flat_tariff(:ignored), steady(june(), 5, 5.001, 5)))
  expect with_imports.contains("Power factor was 1.000") and with_imports.ends_with(note)

  without_imports = itemize(june_bill(flat_tariff(:ignored), steady(june(), 0, 50, 5)))
  expect not without_imports.contains("Power factor") and without_imports.ends_with(note)
}

test "there's no note on reactive energy if none was left out, or the threshold is zero" {
  var no_threshold = flat_tariff(:ignored)
  no_threshold.power_factor = power_factor.Terms {
    ..no_threshold.power_factor_terms(),
    threshold: 0,
  }

  (tariff, readings) = each(
    (flat_tariff(:counted), solar_june()),
    (flat_tariff(:ignored), steady(june(), 5, 5, 5)),
    (flat_tariff(:ignored), steady(june(), 0, 0, 1)),
    (flat_tariff(:ignored), steady(june(), 0, 50, 0)),
    (no_threshold, solar_june()),
  )

  expect not itemize(june_bill(tariff, readings)).contains("Notes")
}

test "the notes are on peaks, other months, reactive energy and holidays, in that order" {
  var tariff = full_tariff()
  tariff.power_factor = power_factor.Terms {
    ..tariff.power_factor_terms(),
    while_exporting: :ignored,
  }

  var readings = steady(period_of("2027-02", "America/New_York"), 0, 1, 1)
  readings.push(Reading {
    start: moment_of("2027-03-01T05:00:00Z"),
    imported: 0,
    exported: 1,
    reactive: 9,
  })

  expect itemize(bill.build(tariff, month_of("2027-02"), readings, [])).ends_with("""
    Notes
      The carried peak may be too low, as no peak was given for 2026-12, 2027-01.
      Left out 1 reading from other months.
      Left out 2,688.000 kvarh drawn while exporting.
      The tariff lists no holidays in 2027, so it may be out of date.

    """)
}

test "the notes on earlier peaks and then on weekend holidays follow the others" {
  var tariff = Tariff { ..full_tariff(), holidays: [date_of("2026-12-26")] }
  tariff.energy.push(energy.Band { name: "Saturday", rate: 0.05, times: [Span { days: [:sat] }] })
  past = PastPeak { month: month_of("2026-12"), kw: 1, start: moment_of("2026-12-10T15:00:00Z") }
  built = bill.build(tariff, month_of("2026-12"), [], [past], between("2026-12-15", "2027-01-14"))
  expect itemize(built).ends_with("""
    Notes
      The carried peak may be too low, as no peak was given for 2026-10, 2026-11.
      The tariff lists no holidays in 2027, so it may be out of date.
      The peak for 2026-12 came before the period, but wasn't carried, as its month isn't before the bill's.
      2026-12-26 was priced as a holiday, and not as a Saturday.

    """)
}

test "dates are under the title, and the note on other readings speaks of the period" {
  readings = steady(period_of("2026-07"), 5, 0, 0)
  printed = itemize(bill.build(plain_tariff(), month_of("2026-08"), readings, [], summer_reads()))
  expect printed.starts_with("""
    Plain: bill for 2026-08, in USD
    From 2026-07-15 to 2026-08-14, 30 days
    INCOMPLETE: no reading for 1,248 of 2,880 quarter hours. Nothing was estimated.

    """)
  expect printed.ends_with("Notes\n  Left out 1,344 readings from outside the period.\n")

  one_day = steady_bill(plain_tariff(), between("2026-08-01", "2026-08-02"))
  expect itemize(one_day).lines()[1] == "From 2026-08-01 to 2026-08-02, 1 day"
}

test "each year of the period's days that has no holidays gets a note" {
  (holiday, from, to, years): (Str, Str, Str, List<Int>) = each(
    ("2026-12-25", "2026-12-15", "2027-01-14", [2027]),
    ("2026-12-25", "2026-12-02", "2027-01-01", []),
    ("2027-12-25", "2026-12-15", "2027-01-14", [2026]),
    ("2025-12-25", "2026-12-15", "2027-01-02", [2026, 2027]),
  )

  tariff = Tariff { ..plain_tariff(), holidays: [date_of(holiday)] }
  built = steady_bill(tariff, between(from, to), "2027-01")
  expect built.has_stale_holidays == not years.is_empty()
  expect itemize(built).lines().filter(line => line.contains("holidays")).map(line => Text(line))
    == years.map(year => "  The tariff lists no holidays in {year}, so it may be out of date.")
}

test "the parts of a line come together, and each shows its date and any fraction" {
  expect itemize(steady_bill(with_the_rise())) == """
    Plain: bill for 2026-08, in USD
    From 2026-07-15 to 2026-08-14, 30 days

    Item                                    Quantity       Rate    Amount
    Fixed charge, from 2026-07-15 (17/30)                    60     34.00
    Fixed charge, from 2026-08-01 (13/30)                    90     39.00
    Energy: All, from 2026-07-15           8,160.000  kWh   0.1    816.00
    Energy: All, from 2026-08-01           6,240.000  kWh  0.12    748.80
    Demand, from 2026-07-15 (17/30)           20.000  kW     10    113.33
    Demand, from 2026-08-01 (13/30)           20.000  kW     13    112.67
    Total                                                        1,863.80

    Demand was set by the measured peak
      Measured peak  20.000 kW  2026-07-15 00:00 +00:00 to 2026-07-15 00:15 +00:00

    """
}

test "a fixed charge of 0 is shown only if it's more on other days" {
  expect not itemize(steady_bill(Tariff { ..with_the_rise("2026-08-14"), fixed_charge: 0 }))
    .contains("Fixed")
  expect itemize(steady_bill(Tariff { ..with_the_rise(), fixed_charge: 0 })).count("Fixed") == 2
}

test "a prorated line shows its fraction, and a whole one doesn't" {
  short = itemize(steady_bill(prorated(plain_tariff()), between("2026-07-15", "2026-08-10")))
  expect short.contains("""
    Item                    Quantity       Rate    Amount
    Fixed charge (26/30)                     60     52.00
    Energy: All           12,480.000  kWh   0.1  1,248.00
    Demand (26/30)            20.000  kW     10    173.33
    Total                                        1,473.33
    """)

  usual = between("2026-07-15", each("2026-08-11", "2026-08-17"))
  expect not itemize(steady_bill(prorated(plain_tariff()), usual)).contains("/")

  long = steady_bill(prorated(with_the_rise("2026-08-14")), between("2026-07-15", "2026-08-18"))
  expect itemize(long).contains("Demand, from 2026-07-15 (30/30)")
}

test "the penalty is never prorated, and credit is applied once to the whole bill" {
  tariff = Tariff {
    ..prorated(plain_tariff()),
    power_factor: power_factor.Terms { threshold: 0.8, rate: 0.05 },
    export: credit.Terms { rate: 0.02, protected: [:fixed, :demand] },
    changes: [
      Change {
        from: date_of("2026-08-01"),
        power_factor: NewRate { rate: 0.07 },
        export: NewRate { rate: 0.05 },
      },
    ],
  }

  dates = between("2026-07-15", "2026-08-18")
  readings = steady(period_of("2026-08", "UTC", dates), 5, 20, 5)
  expect itemize(bill.build(tariff, month_of("2026-08"), readings, [], dates)).contains("""
    Item                                         Quantity         Rate     Amount
    Fixed charge (34/30)                                            60      68.00
    Energy: All                                16,320.000  kWh     0.1   1,632.00
    Demand (34/30)                                 20.000  kW       10     226.67
    Reactive penalty, from 2026-07-15 (17/34)   4,080.000  kvarh  0.05     102.00
    Reactive penalty, from 2026-08-01 (17/34)   4,080.000  kvarh  0.07     142.80
    Export credit, from 2026-07-15             32,640.000  kWh    0.02    -652.80
    Export credit, from 2026-08-01             32,640.000  kWh    0.05  -1,632.00
    Credit not usable                                                      408.00
    Total                                                                  294.67
    """)
}

test "credit that's brought forward follows the charges, even if nothing was exported" {
  tariff = each(plain_tariff(), solar_tariff())
  expect itemize(steady_bill(tariff, brought_forward: 250.5)).contains("""
    Demand                      20.000  kW     10    200.00
    Credit brought forward                          -250.50
    Total                                          1,449.50
    """)
}

test "credit that's brought forward is never split or prorated" {
  change = Change { from: date_of("2026-08-01"), export: NewRate { rate: 0.02 } }
  tariff = Tariff { ..prorated(solar_tariff()), changes: [change] }
  dates = between("2026-07-15", "2026-08-18")
  expect itemize(steady_bill(tariff, dates, exported: 1, brought_forward: 100)).contains("""
    Item                              Quantity       Rate    Amount
    Fixed charge (34/30)                               60     68.00
    Energy: All                     16,320.000  kWh   0.1  1,632.00
    Demand (34/30)                      20.000  kW     10    226.67
    Export credit, from 2026-07-15   1,632.000  kWh  0.05    -81.60
    Export credit, from 2026-08-01   1,632.000  kWh  0.02    -32.64
    Credit brought forward                                  -100.00
    Total                                                  1,712.43
    """)
}

fn itemized_solar(brought_forward: credit.BroughtForward) -> Text {
  itemize(steady_bill(solar_tariff(), exported: 1, brought_forward: brought_forward))
}

test "all that's brought forward is shown, and one line has the unused credit of both kinds" {
  printed = itemized_solar(2000)
  expect printed.contains("""
    Export credit            2,880.000  kWh  0.05    -144.00
    Credit brought forward                         -2,000.00
    Credit not usable                                 444.00
    Total                                               0.00
    """)
  expect printed.ends_with("""
    Only 1,700.00 of the export credit could be used
      Credit can't take a bill below zero.

    """)
}

test "a line of credit is left off at zero, and shown for one cent" {
  expect not itemized_solar(0).contains("Credit")
  expect itemized_solar(0.01).contains("Credit brought forward                            -0.01\n")
  expect not itemized_solar(1556).contains("Credit not usable")
  expect itemized_solar(1556.01)
    .contains("Credit not usable                                   0.01\n")
}

test "the most credit can be brought forward" {
  expect itemize(steady_bill(plain_tariff(), brought_forward: 1_000_000_000_000_000)).contains("""
    Credit brought forward                         -1,000,000,000,000,000.00
    Credit not usable                                 999,999,999,998,300.00
    Total                                                               0.00
    """)
}
