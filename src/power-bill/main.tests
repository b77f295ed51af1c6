// These tests run the real main on a simulated machine.
import json
import server/scenarios { CommandResult, run_command, start_command, write_file }
import /samples { between, moment_of, period_of, summer_reads }

// Flat has a ratchet, a penalty and a credit. Plain has none, and tests add what they need to it.
const flat_json = `
  {"name": "Flat", "currency": "GBP", "time_zone": "Europe/London",
   "energy": [{"name": "All day", "rate": 0.25}],
   "demand": {"rate": 10, "ratchet": {"percent": 50, "months": 1}},
   "power_factor": {"threshold": 0.9, "rate": 1}, "export": {"rate": 1, "protected": ["demand"]}}
  `
const plain_json = `
  {"name": "Plain", "currency": "USD", "time_zone": "UTC", "fixed_charge": 60,
   "energy": [{"name": "All", "rate": 0.10}], "demand": {"rate": 10}}
  `
const changes_and_proration = `
  "changes": [{"from": "2026-02-10", "fixed_charge": 9, "energy": [{"name": "All day", "rate": 1}]},
              {"from": "2026-02-20", "demand": {"rate": 2}, "export": {"rate": 3}}],
  "prorate": {"min_days": 29, "max_days": 33, "base_days": 30},
  `

const heading = "start,import_kwh,export_kwh,reactive_kvarh\n"
const one_reading = "2026-02-10T09:00:00Z,1,2,3\n"
const peaks_csv = "month,peak_kw,start\n2026-01,30,2026-01-20T17:00:00Z\n"
const no_peaks = "month,peak_kw\n"
const files = "--tariff tariff.json --readings readings.csv --peaks peaks.csv"
const february = "2026-02 " + files

// The files start with the flat tariff, January's peak and no readings.
fn with_tool(scene: fn()) {
  contents = [("tariff.json", flat_json), ("readings.csv", heading), ("peaks.csv", peaks_csv)]
  scenarios.run(main, autostart: false, files: contents.map(x => (x.0, x.1.bytes)), scene)
}

fn with_field(field: Str, tariff: Str = plain_json) -> Text {
  tariff.replace(`"currency"`, field + `, "currency"`)
}

fn with_demand(field: Str, tariff: Str = plain_json) -> Text {
  tariff.replace(`"rate": 10`, `"rate": 10, ` + field)
}

fn with_a_ratchet(tariff: Str = plain_json) -> Text {
  with_demand(`"ratchet": {"percent": 80, "months": 1}`, tariff)
}

// `days` are those of a band at half price, if there's one.
fn with_holidays(dates: List<Text>, days: Str? = `"sat", "sun"`) -> Text {
  tariff = with_field(`"holidays": ` + json.encode(dates))
  band = `{"name": "Weekend", "rate": 0.05, "times": [{"days": [DAYS]}]}`
  tariff.replace("0.10}", "0.10}, " + band.replace("DAYS", days else return tariff))
}

// The same values in each of a period's quarter hours, but for the first few.
fn steady_readings(billed: period.Period, values: Str, left_out: Size = 0) -> Text {
  rows = List.filled_by(billed.quarters, index => "{billed.start_of(index)},{values}\n")
  heading + rows[left_out..].join("")
}

fn february_readings() -> Text { steady_readings(period_of("2026-02"), "1,0,0") }

fn summer_readings(values: Str = "5,0,0", left_out: Size = 0) -> Text {
  steady_readings(period_of("2026-08", "UTC", summer_reads()), values, left_out)
}

fn june_and_july(july_start: Str, first_row: Str = "") -> Text {
  "month,peak_kw,start\n{first_row}2026-06,20,\n2026-07,100,{july_start}\n"
}

fn run_between(
  dates: period.Dates,
  month: Str,
  tariff: Str,
  readings: Str,
  peaks: Str = no_peaks,
  options: Str = "",
) -> CommandResult {
  write_file("tariff.json", tariff)
  write_file("peaks.csv", peaks)
  write_file("readings.csv", readings)
  run_command("{month} {files} --from {dates.from} --to {dates.to} {options}")
}

// Bills 15 July to 14 August. With the plain tariff and these defaults, that's 1,700.00.
fn run_summer(
  tariff: Str,
  peaks: Str = no_peaks,
  month: Str = "2026-08",
  readings: Text? = none,
  options: Str = "",
) -> CommandResult {
  run_between(summer_reads(), month, tariff, readings else summer_readings(), peaks, options)
}

// The exit code, the total and the notes.
fn outcome(result: CommandResult) -> (Int, Text, List<Text>) {
  total = result.stdout.lines().filter_map(line => line.strip_prefix("Total")?.trim()).join("")
  notes = result.stdout.cut_text("\nNotes\n").1 else ""
  (result.exit_code, total, notes.lines().map(line => Text(line.trim())))
}

// The printed lines that have these words, with single spaces between their columns.
fn lines_with(words: Str, result: CommandResult) -> List<Text> {
  result.stdout.lines()
    .filter(line => line.contains(words))
    .map(line => line.words().list().join(" "))
}

fn refusal(message: Str) -> CommandResult {
  CommandResult { exit_code: 2, stderr: "power-bill: {message}\n" }
}

fn uncarried(month: Str) -> Text {
  "The peak for {month} came before the period, but wasn't carried, "
    + "as its month isn't before the bill's."
}

test "a whole month is billed" with scenarios {
  with_tool(() => {
    write_file("readings.csv", february_readings())
    stdout = """
      Flat: bill for 2026-02, in GBP

      Item               Quantity         Rate  Amount
      Energy: All day   2,688.000  kWh    0.25  672.00
      Demand               15.000  kW       10  150.00
      Reactive penalty      0.000  kvarh     1    0.00
      Total                                     822.00

      Demand was set by the carried peak
        Measured peak   4.000 kW  2026-02-01 00:00 +00:00 to 2026-02-01 00:15 +00:00
        Carried peak   15.000 kW  50% of 30.000 kW at 2026-01-20 17:00 +00:00

      Power factor was 1.000, which meets 0.900
        0.000 kvarh with 2,688.000 kWh

      """
    expect run_command(february) == CommandResult { stdout }

    without_peaks = run_command("2026-02 --tariff tariff.json --readings readings.csv")
    expect without_peaks.exit_code == 0
    expect without_peaks.stdout.contains("no peak was given for 2026-01")
  })
}

test "a bill with missing readings is printed, and exits with 1" with scenarios {
  with_tool(() => {
    write_file("readings.csv", heading + one_reading)
    result = run_command(february)
    expect result.exit_code == 1
    expect result.stdout.contains("INCOMPLETE: no reading for 2,687 of 2,688 quarter hours")
    expect result.stderr == "power-bill: the bill is incomplete, because readings are missing\n"
  })
}

test "one missing reading is enough to exit with 1" with scenarios {
  with_tool(() => {
    row = "{period_of("2026-02").start_of(2687)},1,0,0\n"
    write_file(
      "readings.csv",
      february_readings().replace(row, each("", row.replace("1,0,0", ",,"))),
    )
    result = run_command(february)
    expect result.exit_code == 1
    expect result.stdout.contains("INCOMPLETE: no reading for 1 of 2,688 quarter hours")
  })
}

test "a refusal names the input that's at fault, and prints no bill" with scenarios {
  (file, contents, message) = each(
    (
      "tariff.json",
      flat_json.replace("London", "Leeds"),
      `tariff: "Europe/Leeds" isn't a time zone's name, such as Europe/London`,
    ),
    (
      "tariff.json",
      flat_json.replace("0.25", `0.25, "times": [{"from": "06:00"}]`),
      "tariff: no energy band covers mon 00:00 in January",
    ),
    (
      "tariff.json",
      flat_json.replace("0.25}", `0.25}, {"name": "Also", "rate": 1}`),
      `tariff: the energy bands "All day" and "Also" both cover mon 00:00 in January`,
    ),
    (
      "tariff.json",
      flat_json.replace("50", "101"),
      `tariff: "demand.ratchet.percent": must be 0 to 100`,
    ),
    (
      "tariff.json",
      flat_json.replace("0.9,", `0.9, "while_exporting": "no",`),
      `tariff: "power_factor.while_exporting": must be counted or ignored`,
    ),
    (
      "readings.csv",
      heading + one_reading.replace("09:00", "09:05"),
      "readings: the reading at 2026-02-10T09:05:00Z is off the quarter hour",
    ),
    (
      "readings.csv",
      heading + one_reading + one_reading,
      "readings: there's more than one reading at 2026-02-10T09:00:00Z",
    ),
    (
      "readings.csv",
      heading + one_reading.replace(",3", ",x"),
      "readings: reactive_kvarh: must be a number with at most 3 decimal places, on line 2",
    ),
    ("peaks.csv", peaks_csv + "2026-01,4,\n", "peaks: there's more than one peak for 2026-01"),
    (
      "peaks.csv",
      peaks_csv.replace("01-20", "02-01"),
      "peaks: the peak for 2026-01 starts in another month",
    ),
  )

  with_tool(() => {
    write_file(file, contents)
    expect run_command(february) == refusal(message)
  })
}

test "of several faults, the first in a fixed order is the reason" with scenarios {
  reasons: List<Text> = [
    `tariff: "Europe/Leeds" isn't a time zone's name, such as Europe/London`,
    "dates: 2026-06, from 2026-07-15 to 2026-08-14, "
      + "isn't the month of either date, or one between them",
    `tariff: the energy bands "All" and "Also" both cover mon 00:00 in January`,
    "tariff: the change from 2026-08-01 prices export, which the tariff doesn't have",
    "peaks: there's more than one peak for 2026-05",
    "readings: there's more than one reading at 2026-07-15T00:00:00Z",
  ]

  // Each fault is put in ahead of those that the input already has.
  with_tool(() => {
    var tariff: Text = plain_json, peaks: Text = no_peaks, month: Str = "2026-08"
    readings = summer_readings() + "2026-07-15T00:00:00Z,5,0,0\n"
    for fault, reason in reverse reasons {
      match fault {
        0 => tariff = tariff.replace("UTC", "Europe/Leeds")
        1 => month = "2026-06"
        2 => tariff = tariff.replace("0.10}", `0.10}, {"name": "Also", "rate": 1}`)
        3 => tariff = with_field(`"changes": [{"from": "2026-08-01", "export": {"rate": 1}}]`)
        4 => peaks += "2026-05,1\n2026-05,2\n"
        else => {}
      }

      expect run_summer(tariff, peaks, month, readings) == refusal(reason)
    }
  })
}

test "a bad change of price is refused, even if it's after the period" with scenarios {
  (prices, reason) = each(
    (`}, {"from": "2026-08-01"`, "isn't later than the one before it"),
    (`, "energy": [{"name": "Night", "rate": 1}]`, `names "Night", which isn't an energy band`),
    (
      `, "energy": [{"name": "All", "rate": 1}, {"name": "All", "rate": 1}]`,
      `names the band "All" twice`,
    ),
    (`, "energy": [{"name": "Two", "rate": 1}]`, `names "Two", which is more than one energy band`),
    (`, "power_factor": {"rate": 1}`, "prices power_factor, which the tariff doesn't have"),
    (`, "export": {"rate": 1}`, "prices export, which the tariff doesn't have"),
  )

  with_tool(() => {
    write_file(
      "tariff.json",
      `
        {"name": "Flat", "currency": "GBP", "time_zone": "UTC", "demand": {"rate": 10},
         "energy": [{"name": "All", "rate": 1}, {"name": "Two", "rate": 1, "times": [{"months": [1]}]},
                    {"name": "Two", "rate": 1, "times": [{"months": [2]}]}],
         "changes": [{"from": "2026-08-01"PRICES}]}
        `.replace("PRICES", prices),
    )
    expect run_command(february) == refusal("tariff: the change from 2026-08-01 {reason}")
  })
}

test "a wrong command line is refused" with scenarios {
  with_tool(() => {
    expect run_command(february.replace("peaks.csv", "x"))
      == refusal(`peaks: "x": no such file or folder`)
    for month in ["0000-06", "9999-01", "9999-12"] {
      expect run_command("{month} {files}")
        == refusal("month: {month} isn't in the years 1 to 9998")
    }

    // London's clocks moved by 75 seconds.
    expect run_command("1847-12 {files}")
      == refusal("month: 1847-12 can't be divided into quarter hours in the tariff's time zone")
    expect run_command("February {files}").exit_code == 2
    expect run_command("--help").stdout.contains("usage")
  })
}

test "dates that make no period for the month are refused" with scenarios {
  (month, to, reason) = each(
    ("2026-07", "2026-07-15", "must have 1 to 45 days"),
    ("2026-08", "2026-08-30", "must have 1 to 45 days"),
    ("2026-06", "2026-08-14", "isn't the month of either date, or one between them"),
    ("2026-09", "2026-08-14", "isn't the month of either date, or one between them"),
  )

  with_tool(() => {
    expect run_command("{month} {files} --from 2026-07-15 --to {to}")
      == refusal("dates: {month}, from 2026-07-15 to {to}, {reason}")
  })
}

test "one date is refused without the other" with scenarios {
  with_tool(() => {
    for option in ["from", "to"] {
      expect run_command("{february} --{option} 2026-02-10")
        == refusal("give both --from and --to, or neither (see --help)")
    }
  })
}

test "with dates, a peak that starts at the wrong time is refused" with scenarios {
  (start, reason) = each(
    ("2025-10-31", "starts more than two calendar months before or after it"),
    ("2026-01-20", "is in the look-back, but doesn't start before the period"),
  )

  with_tool(() => {
    write_file("peaks.csv", peaks_csv.replace("2026-01-20", start))
    expect run_command("{february} --from 2026-01-20 --to 2026-02-20")
      == refusal("peaks: the peak for 2026-01 {reason}")
  })
}

test "a second file for one input is refused, and never replaces the first" with scenarios {
  (option, contents) =
    each(("peaks", "month,peak_kw\n2025-12,5\n"), ("readings", heading), ("tariff", flat_json))
  with_tool(() => {
    write_file("readings.csv", february_readings())
    write_file("other", contents)
    expect run_command("{february} --{option} other")
      == refusal("--{option} was given twice (see --help)")
  })
}

test "credit is brought forward in plain digits, with up to two decimal places" with scenarios {
  (amount, shown) = each(
    ("100", "-100.00"),
    ("250.5", "-250.50"),
    ("0.01", "-0.01"),
    ("007.10", "-7.10"),
    ("1000000000000000", "-1,000,000,000,000,000.00"),
    ("1000000000000000.00", "-1,000,000,000,000,000.00"),
  )

  with_tool(() => {
    write_file("readings.csv", february_readings())
    result = run_command("{february} --credit {amount}")
    expect result.exit_code == 0
    expect result.stdout.lines()
        .filter_map(line => { line.strip_prefix("Credit brought forward")?.trim() })
      == [shown]
  })
}

test "any other amount of credit is refused" with scenarios {
  with_tool(() => {
    for amount in [
      "-1", "1.005", "1,000", "ten", "1000000000000000.01", "99999999999999999999", "+5", "-0",
      "1e3", "1.e3", "1.500", ".5", "5.", ".", "1.2.3", "",
    ] {
      expect run_command("{february} --credit={amount}") == refusal(
        "--credit must be 0 to 10^15, in plain digits with up to two decimal places (see --help)"
      )
    }

    expect run_command("{february} --credit -1") == run_command("{february} --credit=-1")
    expect run_command("{february} --credit 1 --credit 1")
      == refusal("--credit was given twice (see --help)")
  })
}

test "any amount of credit is read back from its text" (money: BroughtForward) {
  expect Amount.read("{money}") == Amount { money }
}

test "credit comes off an incomplete bill, which still exits with 1" with scenarios {
  with_tool(() => {
    result = run_summer(plain_json, readings: summer_readings(left_out: 1), options: "--credit 100")
    expect result.exit_code == 1
    expect result.stdout.contains("Total                                          1,599.50\n")
  })
}

test "peaks with no start column are refused if they have any other" with scenarios {
  other = each("Start", "start_time", "note", "")
  tariff = each(with_a_ratchet(), Text(plain_json))
  with_tool(() => {
    expect run_summer(tariff, "month,peak_kw,{other}\n2026-07,100,2026-08-20T12:00:00Z\n")
      == refusal(
        "peaks: start: there's no column with this name, so only month and peak_kw are allowed "
          + "(not \"{other}\"), on line 1"
      )
  })
}

test "peaks need no start column, and may have others beside one" with scenarios {
  (peaks, source) = each(
    ("month,peak_kw\n2026-07,100\n", "in 2026-07"),
    (
      "month,peak_kw,start,note\n2026-07,100,2026-07-10T12:00:00Z,chiller\n",
      "at 2026-07-10 12:00 +00:00",
    ),
  )

  with_tool(() => {
    result = run_summer(with_a_ratchet(), peaks)
    expect outcome(result) == (0, "2,300.00", [])
    expect result.stdout.contains("80% of 100.000 kW {source}\n")
  })
}

test "an earlier peak is carried or gets a note, whichever month names the bill" with scenarios {
  peaks = june_and_july(each("2026-07-10T12:00:00Z", "2026-07-14T23:45:00Z"))
  with_tool(() => {
    expect outcome(run_summer(with_a_ratchet(), peaks, "2026-08")) == (0, "2,300.00", [])
    expect outcome(run_summer(with_a_ratchet(), peaks, "2026-07"))
      == (0, "1,700.00", [uncarried("2026-07")])
  })
}

test "a peak gets no note without a ratchet, or a start that's before the period" with scenarios {
  (tariff, start): (Text, Str) = each(
    (with_a_ratchet(), "2026-07-15T00:00:00Z"),
    (with_a_ratchet(), ""),
    (plain_json, "2026-07-10T12:00:00Z"),
  )

  with_tool(() => {
    expect outcome(run_summer(tariff, june_and_july(start), "2026-07")) == (0, "1,700.00", [])
  })
}

test "the notes on peaks that weren't carried are in order of month" with scenarios {
  peaks = june_and_july("2026-07-10T12:00:00Z", first_row: "2026-08,5,2026-07-01T00:00:00Z\n")
  with_tool(() => {
    expect outcome(run_summer(with_a_ratchet(), peaks, "2026-07"))
      == (0, "1,700.00", [uncarried("2026-07"), uncarried("2026-08")])
  })
}

test "each holiday that loses a weekend's rate gets one note, in order" with scenarios {
  saturday = "2026-07-18 was priced as a holiday, and not as a Saturday."
  sunday = "2026-07-19 was priced as a holiday, and not as a Sunday."
  with_tool(() => {
    expect outcome(run_summer(with_holidays(["2026-07-18"]))) == (0, "1,532.00", [saturday])
    expect outcome(run_summer(with_holidays(["2026-07-19", "2026-07-18", "2026-07-18"])))
      == (0, "1,556.00", [saturday, sunday])
  })
}

test "a holiday that loses no weekend's rate gets no note" with scenarios {
  (tariff, total) = each(
    (with_holidays(["2026-07-18"], `"sat", "sun", "holiday"`), "1,508.00"),
    (with_holidays(["2026-07-18"], none), "1,700.00"),
    (with_holidays(["2026-07-17", "2026-08-15"]), "1,508.00"),
  )

  with_tool(() => { expect outcome(run_summer(tariff)) == (0, total, []) })
}

test "a bill says that nothing was imported only if it has every reading" with scenarios {
  (readings, exit_code, words): (Text, Int, Str) = each(
    (heading, 1, "no reading shows an import"),
    (summer_readings("0,0,0", left_out: 1), 1, "no reading shows an import"),
    (summer_readings("0,0,0"), 0, "nothing was imported"),
  )

  with_tool(() => {
    result = run_summer(plain_json, readings: readings)
    expect outcome(result) == (exit_code, "60.00", [])
    expect result.stdout.lines().first_where(line => line.contains("Measured peak"))
      == "  Measured peak  0.000 kW  {words}"
  })
}

test "a peak may start at a time as a bill prints it, with the usual checks" with scenarios {
  row = "month,peak_kw,start\n2026-07,100,"
  with_tool(() => {
    result = run_summer(with_a_ratchet(), row + "2026-07-10 15:00 -04:00")
    expect outcome(result) == (0, "2,300.00", [])
    expect result.stdout.contains("80% of 100.000 kW at 2026-07-10 19:00 +00:00\n")

    expect run_summer(with_a_ratchet(), row + "2026-07-14 20:00 -04:00") == refusal(
      "peaks: the peak for 2026-07 is in the look-back, but doesn't start before the period"
    )

    for start in ["2026-07-10 15:00", "2026-07-10 25:00 -04:00"] {
      expect run_summer(with_a_ratchet(), row + start)
        == refusal("peaks: start: must be a date and time, such as 2026-01-02T03:04:05Z, on line 2")
    }
  })
}

test "one bill can have all six notes, and shows exports that earn nothing" with scenarios {
  tariff = with_field(
    `"power_factor": {"threshold": 0.95, "rate": 0.05, "while_exporting": "ignored"}`,
    with_a_ratchet(with_holidays(["2026-12-26"])),
  )
  dates = between("2026-12-15", "2027-01-14")
  readings =
    steady_readings(period_of("2026-12", "UTC", dates), "5,6,1") + "2027-01-14T00:00:00Z,5,6,1\n"
  peaks = "month,peak_kw,start\n2026-12,100,2026-12-10T12:00:00Z\n"
  notes: List<Text> = [
    "The carried peak may be too low, as no peak was given for 2026-11.",
    "Left out 1 reading from outside the period.",
    "Left out 2,880.000 kvarh drawn while exporting.",
    "The tariff lists no holidays in 2027, so it may be out of date.",
    uncarried("2026-12"),
    "2026-12-26 was priced as a holiday, and not as a Saturday.",
  ]

  with_tool(() => {
    result = run_between(dates, "2026-12", tariff, readings, peaks)
    expect outcome(result) == (0, "1,532.00", notes)
    expect lines_with("Export credit", result) == ["Export credit 17,280.000 kWh 0 0.00"]
  })
}

test "a draw that crosses a period's end counts for half on each bill" with scenarios {
  (month, dates, window) = each(
    ("2026-08", summer_reads(), "2026-08-13 23:30 +00:00 to 2026-08-14 00:00 +00:00"),
    (
      "2026-09",
      between("2026-08-14", "2026-09-13"),
      "2026-08-14 00:00 +00:00 to 2026-08-14 00:30 +00:00",
    ),
  )

  tariff = with_demand(`"window": {"minutes": 30, "alignment": "rolling"}`)
  var readings = steady_readings(period_of(month, "UTC", dates), "0,0,0")
  for start in [moment_of("2026-08-13T23:45:00Z"), moment_of("2026-08-14T00:00:00Z")] {
    readings = readings.replace("{start},0,0,0\n", "") + "{start},100,0,0\n"
  }

  with_tool(() => {
    result = run_between(dates, month, tariff, readings)
    expect outcome(result) == (0, "2,070.00", ["Left out 1 reading from outside the period."])
    expect lines_with("Measured peak", result) == ["Measured peak 200.000 kW {window}"]
  })
}

test "a blank row hides no reading, and a row outside the period only has to be readable"
    with scenarios {
  row = "2026-09-01T00:00:00Z,5,0,0\n"
  outside = row + row + row.replace("00:00:00", "00:05:00")
  with_tool(() => {
    expect outcome(
      run_summer(plain_json, readings: summer_readings() + "2026-07-15T00:00:00Z,,,\n")
    ) == (0, "1,700.00", [])
    expect outcome(run_summer(plain_json, readings: summer_readings() + outside))
      == (0, "1,700.00", ["Left out 3 readings from outside the period."])
    expect run_summer(plain_json, readings: summer_readings() + "2026-09-01T00:00:00Z,x,0,0\n")
      == refusal(
        "readings: import_kwh: must be a number with at most 3 decimal places, on line 2882"
      )
  })
}

test "two bands with one name each get their own line" with scenarios {
  with_tool(() => {
    result = run_summer(with_holidays([]).replace("Weekend", "All"))
    expect outcome(result) == (0, "1,508.00", [])
    expect lines_with("Energy", result)
      == ["Energy: All 10,560.000 kWh 0.1 1,056.00", "Energy: All 3,840.000 kWh 0.05 192.00"]
  })
}

test "EST has no daylight saving time, and Etc/GMT-4 is ahead of UTC" with scenarios {
  (time_zone, offset) =
    each(("EST", "-05:00"), ("America/New_York", "-04:00"), ("Etc/GMT-4", "+04:00"))
  readings = steady_readings(period_of("2026-08", time_zone, summer_reads()), "5,0,0")
  with_tool(() => {
    result = run_summer(plain_json.replace("UTC", time_zone), readings: readings)
    expect outcome(result) == (0, "1,700.00", [])
    expect lines_with("Measured peak", result)
      == ["Measured peak 20.000 kW 2026-07-15 00:00 {offset} to 2026-07-15 00:15 {offset}"]
  })
}

test "a peak is written in plain digits, though the bill prints it with a comma" with scenarios {
  with_tool(() => {
    result = run_summer(with_a_ratchet(), no_peaks + "2026-07,1000\n")
    expect outcome(result) == (0, "9,500.00", [])
    expect lines_with("Carried peak", result)
      == ["Carried peak 800.000 kW 80% of 1,000.000 kW in 2026-07"]

    for kw in [`"1,000"`, "1e3"] {
      expect run_summer(with_a_ratchet(), no_peaks + "2026-07,{kw}\n")
        == refusal("peaks: peak_kw: must be a number with at most 3 decimal places, on line 2")
    }
  })
}

test "a ratchet's percent of 0.8 is 0.8%, and not 80%" with scenarios {
  with_tool(() => {
    result = run_summer(with_a_ratchet().replace("80", "0.8"), no_peaks + "2026-07,100\n")
    expect outcome(result) == (0, "1,700.00", [])
    expect lines_with("Carried peak", result)
      == ["Carried peak 0.800 kW 0.8% of 100.000 kW in 2026-07"]
  })
}

test "a bill that can't be written exits with 3" with scenarios {
  with_tool(() => {
    process = start_command(february)
    process.close_output()
    expect process.wait_for_exit(1m) == 3
  })
}

// Changes one byte of one of the inputs, or cuts the input off there.
test "damaged input is billed or refused, and never panics" (position: u16, new_byte: u8?) {
  written = each(Text(flat_json), flat_json.replace(`"GBP",`, `"GBP",` + changes_and_proration))
  var inputs: List<List<u8>> =
    [written, heading + one_reading, peaks_csv].map(text => concat([text]))
  edit input = inputs[each(0..3)]
  index = Int(position) % input.size
  if new_byte is some(byte) { input[index] = byte } else { input.truncate(index) }

  tariff = formats.read_tariff(inputs[0].utf8_lossy()) catch _ { return }
  readings = formats.read_readings(inputs[1].utf8_lossy()) catch _ { return }
  history = formats.read_peaks(inputs[2].utf8_lossy()) catch _ { return }
  built = bill.build(tariff, samples.month_of("2026-02"), readings, history) catch _ { return }
  expect report.itemize(built).contains("\nTotal ")
}
