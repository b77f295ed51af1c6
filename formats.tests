import zone
import ./power_factor
import ./prices { BandRate, Change, NewRate }
import ./samples { date_of, full_tariff, moment_of, month_of }
import ./times { Day, TimeOfUse }

const tariff_json = `
  {
    "name": "Business", "currency": "USD", "time_zone": "America/New_York",
    "holidays": ["2026-02-16"],
    "fixed_charge": 50,
    "energy": [
      {"name": "Peak", "rate": 0.2,
       "times": [{"days": ["mon", "tue", "wed", "thu", "fri"], "from": "08:00", "to": "20:00"}]},
      {"name": "Off-peak", "rate": 0.1}
    ],
    "demand": {"rate": 10, "window": {"minutes": 30}, "minimum_kw": 25,
               "ratchet": {"percent": 80, "months": 2}},
    "power_factor": {"threshold": 0.8, "rate": 0.02},
    "export": {"rate": 0.05, "protected": ["fixed", "demand"]}
  }
  `

test "a tariff is read" { expect read_tariff(tariff_json) == full_tariff() }

test "what a tariff leaves out has the value that README.md gives" {
  shortest = `
    {"name": "T", "currency": "USD", "time_zone": "UTC",
     "energy": [{"name": "All", "rate": 1, "times": [{}]}], "demand": {"rate": 1}}
    `
  written_out = `
    {"name": "T", "currency": "USD", "time_zone": "UTC", "holidays": [], "fixed_charge": 0,
     "energy": [{"name": "All", "rate": 1, "times": [{
       "months": [1, 2, 3, 4, 5, 6, 7, 8, 9, 10, 11, 12],
       "days": ["mon", "tue", "wed", "thu", "fri", "sat", "sun", "holiday"],
       "from": "00:00", "to": "24:00"}]}],
     "demand": {"rate": 1, "window": {"minutes": 15, "alignment": "rolling"}, "ratchet": null,
                "minimum_kw": 0},
     "power_factor": {"threshold": 0, "rate": 0, "while_exporting": "counted"},
     "export": {"rate": 0, "protected": []}, "changes": []}
    `
  (short, long) = (read_tariff(shortest), read_tariff(written_out))
  expect short.power_factor is none and short.export is none
  expect Tariff { ..short, power_factor: short.power_factor_terms(), export: short.export_terms() }
    == long
}

// The reason that a reader gives for refusing a text.
fn refusal<T, E: Shown>(reader: fn(Str) -> T fails E, text: Str) -> Text {
  _ = reader(text) catch e { return "{e}" }
  "it was accepted"
}

fn tariff_error(good: Str, bad: Str) -> Text {
  refusal(read_tariff, tariff_json.replace(good, bad))
}

test "a slip in a tariff is refused, and its place is named" {
  expect tariff_error("ratchet", "rachet")
    == `"demand": line 11: rachet isn't allowed here. Did you mean ratchet?`
  expect tariff_error("80,", "101,") == `"demand.ratchet.percent": must be 0 to 100`
  expect tariff_error("0.2,", "-0.2,") == `"energy[0].rate": must be 0 to 1000000`
  expect tariff_error("0.2,", "0.2000001,")
    == `"energy[0].rate": must have at most 6 digits after the point`
  expect tariff_error("30", "45") == `"demand.window.minutes": must be 15, 30 or 60`
  expect tariff_error("08:00", "08:10")
    == `"energy[0].times[0].from": must be a quarter hour from 00:00 to 24:00`
  expect tariff_error("08:00", "22:00")
    == `"energy[0].times[0]": must end after it starts, so split a night in two at 24:00`
  expect tariff_error(`, "protected": ["fixed", "demand"]`, "") == `"export.protected": is needed`
}

test "a power factor or an export may be left out, but can't be null" {
  expect tariff_error(`{"threshold": 0.8, "rate": 0.02}`, "null") == `"power_factor": is null`
  expect tariff_error(`{"rate": 0.05, "protected": ["fixed", "demand"]}`, "null")
    == `"export": is null`
}

test "a band whose list of times is empty is refused, and doesn't get all the others" {
  expect tariff_error(`"rate": 0.1}`, `"rate": 0.1, "times": []}`)
    == `"energy[1].times": can't be empty`
  expect tariff_error(`"rate": 0.1}`, `"rate": 0.1, "times": null}`) == `"energy[1].times": is null`
}

test "reactive energy is counted while exporting, unless the tariff says that it's ignored" {
  (field, expected) = each(
    ("", power_factor.WhileExporting.counted),
    (`, "while_exporting": "counted"`, :counted),
    (`, "while_exporting": "ignored"`, :ignored),
  )

  expect read_tariff(tariff_json.replace("0.02", "0.02{field}")).power_factor?.while_exporting
    == expected
}

test "any other value of while_exporting is refused" {
  value = each(
    `"no"`,
    `"Ignored"`,
    `""`,
    "null",
    "true",
    "1",
    `["ignored"]`,
    `{"ignored": []}`,
    `{"ignored": null}`,
    `{"ignored": {}}`,
  )
  expect read_tariff(
    tariff_json.replace("0.02", "0.02, \"while_exporting\": {value}")
  ) fails json.Error { path: "power_factor.while_exporting", .. }
}

fn read_with(field: Str) -> Tariff {
  read_tariff(tariff_json.replace(`"fixed_charge": 50`, `"fixed_charge": 50, ` + field))
}

test "changes of price are read, and only their dates are required" {
  tariff = read_with(`
    "changes": [
      {"from": "2026-08-01", "fixed_charge": 90,
       "energy": [{"name": "Peak", "rate": 0.12}], "demand": {"rate": 13},
       "power_factor": {"rate": 0.07}, "export": {"rate": 0.05}},
      {"from": "2026-09-01"}]
    `)
  expect tariff.changes == [
    Change {
      from: date_of("2026-08-01"),
      fixed_charge: 90,
      energy: [BandRate { name: "Peak", rate: 0.12 }],
      demand: NewRate { rate: 13 },
      power_factor: NewRate { rate: 0.07 },
      export: NewRate { rate: 0.05 },
    },
    Change { from: date_of("2026-09-01") },
  ]
}

test "only prices can change, and within their limits" {
  field = each(
    `"time_zone": "UTC"`,
    `"demand": {"rate": 1, "minimum_kw": 5}`,
    `"power_factor": {"rate": 1, "threshold": 0.9}`,
    `"export": {"rate": 1, "protected": []}`,
    `"energy": [{"name": "Peak", "rate": 1, "times": [{}]}]`,
    `"energy": [{"name": "Peak"}]`,
    `"demand": {}`,
    `"demand": null`,
    `"fixed_charge": null`,
    `"fixed_charge": 0.001`,
    `"fixed_charge": 1000000000000000.01`,
    `"energy": [{"name": "Peak", "rate": -1}]`,
    `"export": {"rate": 1000000.000001}`,
  )

  expect read_with(`"changes": [{"from": "2026-08-01", ` + field + "}]") fails json.Error { .. }
  expect read_with(`"changes": [{"fixed_charge": 1}]`) fails json.Error {
    path: "changes[0].from",
    ..,
  }
}

test "proration needs all three counts, with 28 to 31 base days that are within the others" {
  field = `"prorate": {"min_days": 27, "max_days": 33, "base_days": 30}`
  expect read_with(field) == samples.prorated(full_tariff())

  (good, bad, message) = each(
    ("30", "27", `"prorate.base_days": must be 28 to 31`),
    ("30", "32", `"prorate.base_days": must be 28 to 31`),
    ("27", "31", `"prorate": base_days must be from min_days through max_days`),
    ("33", "29", `"prorate": base_days must be from min_days through max_days`),
    ("27", "-1", `"prorate.min_days": must be at least 0`),
    (`"min_days": 27, `, "", `"prorate.min_days": is needed`),
    (`"max_days": 33, `, "", `"prorate.max_days": is needed`),
    (`, "base_days": 30`, "", `"prorate.base_days": is needed`),
  )

  expect tariff_error(`"fixed_charge": 50`, field.replace(good, bad)) == message
}

type Hour = Int where 0 <= it < 24

data WrittenSpan { months: List<time.Month>, days: List<Day>, first_hour: Hour, last_hour: Hour }
  where first_hour <= last_hour

fn WrittenSpan.json(self) -> Text {
  (months, days) = (json.encode(@months), json.encode(@days.map(day => Text(day.name))))
  clock =
    "\"from\": \"{@first_hour.zero_pad(2)}:00\", \"to\": \"{(@last_hour + 1).zero_pad(2)}:00\""
  "\{\"months\": {months}, \"days\": {days}, {clock}}"
}

// The proofs start from a Band, so they can't see times that a band gains on its way there.
test "a band that lists its times applies at just those" (spans: List<WrittenSpan>) {
  listed = spans.map(span => span.json()).join(", ")
  text = tariff_json.replace(`"rate": 0.1`, "\"rate\": 0.1, \"times\": [{listed}]")
  tariff = read_tariff(text) catch _ {
    expect spans.is_empty() or spans.any(span => span.months.is_empty() or span.days.is_empty())
    return
  }

  for month in 1..=12 {
    for day in Day.all {
      for hour in 0..24 {
        when = TimeOfUse { month, day, minute: 60 * hour }
        expect tariff.energy[1].applies(tariff.energy, when) == spans.any(span => {
          span.months.has(month)
            and span.days.has(day)
            and span.first_hour <= hour <= span.last_hour
        })
      }
    }
  }
}

const heading = "start,import_kwh,export_kwh,reactive_kvarh\n"

test "readings are read by their columns' names, and a blank row is left out" {
  text = "meter, reactive_kvarh, start, export_kwh, import_kwh\r\n"
    + "A1, 0.5, 2026-02-01T00:00:00-05:00, 0, 1.2340\r\n"
    + "A1, , 2026-02-01T00:15:00-05:00, , \r\n"
  expect read_readings(text)
    == [Reading { start: moment_of("2026-02-01T05:00:00Z"), imported: 1.234, reactive: 0.5 }]
}

type Offset = Int where -48 <= it <= 56  // in quarter hours

// The proofs start from a Reading, so they can't see a value that changes on its way there.
test "any readings are read as they were written, at any offset" (
  rows: List<(u32, Offset, (IntervalKwh, IntervalKwh, IntervalKvarh)?)>,
) {
  var text: Text = heading, expected = List<Reading>()
  for (seconds, offset, values) in rows {
    start = Moment.from_seconds(seconds)
    text += zone.Offset { seconds: offset * 15 * 60, name: "" }.format("%FT%T%:z", start)
    if values is some((imported, exported, reactive)) {
      text += ",{imported},{exported},{reactive}\n"
      expected.push(Reading { start, imported, exported, reactive })
    } else {
      text += ",,,\n"
    }
  }

  expect read_readings(text) == expected
}

test "a reading that would have to be guessed at is refused" {
  expect refusal(read_readings, heading + "2026-02-01T00:00:00Z," + each("1,,0", ",0,0", "1,0,"))
    == "give all three values, or leave them all blank for a missing reading, on line 2"
  expect refusal(read_readings, heading + "2026-02-01T00:00:00,1,0,0")
    == "start: must be a date and time, such as 2026-01-02T03:04:05Z, on line 2"
  expect refusal(read_readings, heading + "2026-02-01T00:00:00Z,-1,0,0")
    == "import_kwh: must be 0 to 10000000, on line 2"
  expect refusal(read_readings, heading + "2026-02-01T00:00:00Z,1.2345,0,0")
    == "import_kwh: must be a number with at most 3 decimal places, on line 2"
  expect refusal(read_readings, heading + "2026-02-01T00:00:00Z,1,234,0,0")
    == "a row has a different number of cells than the header, on line 2"
}

test "readings need their heading" {
  expect read_readings(each("", "2026-02-01T00:00:00Z,1,2,3")) fails csv.RecordError {
    column: "start",
    ..,
  }

  expect read_readings(heading.replace("export_kwh", "exports")) fails csv.RecordError {
    column: "export_kwh",
    ..,
  }
}

test "past peaks are read, with or without their starts" {
  expect read_peaks("month,peak_kw\n2026-01,410.5\n")
    == [PastPeak { month: month_of("2026-01"), kw: 410.5 }]
  expect read_peaks("month,peak_kw,start\n2026-01,1,2026-01-05T09:00:00Z\n2025-12,2,\n")
      .map(past => past.start)
    == [moment_of("2026-01-05T09:00:00Z"), none]
  expect read_peaks("month,peak_kw\n2026-13,1\n") fails csv.RecordError { line: 2, .. }
}

test "any past peaks are read as they were written" (rows: List<(time.YearMonth, PeakKw, u32?)>) {
  peaks = rows.map(((month, kw, seconds)) => PastPeak {
    month,
    kw,
    start: seconds.map(n => Moment.from_seconds(n)),
  })

  lines = peaks.map(past => "{past.month},{past.kw},{past.start.map(start => "{start}") else ""}\n")
  expect read_peaks("month,peak_kw,start\n" + lines.join("")) == peaks
}

fn peak_start(text: Str) -> Moment? {
  read_peaks("month,peak_kw,start\n2026-07,1,{text}\n")[0].start
}

test "a peak's start may be written in any way that a reading's may" {
  text = each(
    "2026-07-10T15:00:00-04:00",
    "2026-07-10t19:00:00.0000001z",
    "2026-07-10T15:00-04:00",
    "2026-07-10 15:00:00 -0400",
    "2026-07-10 15:00:00-04",
    "2026-07-10 19:00:00 UTC",
  )

  expect read_readings("{heading}{text},1,0,0\n")[0].start == moment_of("2026-07-10T19:00:00Z")
  expect peak_start(text) == moment_of("2026-07-10T19:00:00Z")
}

test "a peak's start may be written as a bill prints it, but a reading's may not" {
  text = each("2026-07-10 15:00 -04:00", "2026-07-11 00:45 +05:45", "2026-07-10 19:00 -00:00")
  expect peak_start(text) == moment_of("2026-07-10T19:00:00Z")
  expect read_readings("{heading}{text},1,0,0\n") fails csv.RecordError { column: "start", .. }
}

test "a start that's only nearly as a bill prints it is refused" {
  text = each(
    "2026-07-10 15:00",
    "2026-07-10 15:00 Z",
    "2026-07-10 15:00 UTC",
    "2026-07-10 15:00 -0400",
    "2026-07-10 15:00-04:00",
    "2026-07-10 15:00 \u{2212}04:00",
    "2026-07-10  15:00 -04:00",
    "2026-07-10 15:00\t-04:00",
    "2026-07-10 5:00 -04:00",
    "2026-02-30 15:00 -04:00",
    "2026-07-10 24:00 -04:00",
    "2026-07-10 15:60 -04:00",
    "2026-07-10 15:00 -04:60",
    "2026-07-10 15:00 -04:00 to 2026-07-10 15:15 -04:00",
  )

  expect peak_start(text) fails csv.RecordError { column: "start", line: 2, .. }
}

test "each heading that could be a misspelled start is quoted, whatever the rows have" {
  expect refusal(read_peaks, "\u{feff}\nnote, month ,peak_kw, Start,\n" + each("", "2026-07,100\n"))
    == "start: there's no column with this name, so only month and peak_kw are allowed "
      + `(not "note" or "Start" or ""), on line 2`
}

test "peaks that lack a required column are told which, and not that they have no start" {
  expect refusal(read_peaks, "Month,peak_kw\n")
    == "month: there's no column with this name (no field matches 'Month'), on line 1"
  expect refusal(read_peaks, "month,kw,Start\n")
    == "peak_kw: there's no column with this name (no field matches 'kw' or 'Start'), on line 1"
}

// Most of these can't be seen in a spreadsheet, and the CSV reader trims only some of them.
const strays: List<Text> = ["", " ", "\t", "\n", "\r", "\u{c}", "\u{a0}", "\u{feff}", "\"", "s"]

type Stray = Int where 0 <= it < 10
type Column = Int where 0 <= it <= 2

test "whatever their heading, peaks' starts are read or refused, and never dropped" (
  before: Stray,
  word: Text?,
  after: Stray,
  column: Column,
) {
  name = strays[before] + (word else "start") + strays[after]
  start = moment_of("2026-07-10T12:00:00Z")
  var names: List<Text> = ["month", "peak_kw"], cells: List<Text> = ["2026-07", "100"]
  names.insert(column, name)
  cells.insert(column, "{start}")

  var file = csv.Writer.for_programs(',')
  file.write_row(names)
  file.write_row(cells)
  peaks = read_peaks(file.take_text()) catch _ {
    expect name.trim_chars(ascii_set(" \t")) != "start"
    return
  }

  expect peaks == [PastPeak { month: month_of("2026-07"), kw: 100, start }]
}
