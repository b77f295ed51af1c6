// Reads generated bills back from their printed text, and checks them as a user would.
import zone
import ./bill { Bill, build }
import ./formats
import ./report
import ./scenes { Scene }
import ./tariff { Tariff }
import ./units { Kwh }

// A printed figure in units of its last place, as 1,234.5 is 123,450 to two places.
fn units_of(figure: Str, places: Int) -> Int {
  (whole, fraction) = figure.replace(",", "").cut('.')
  digits = fraction else ""
  expect digits.size <= places
  "{whole}{digits.pad_end(places, '0')}".to_int() else panic("a figure")
}

// The lines of the section whose title starts so, with each split into its columns.
fn section(printed: Str, title: Str) -> List<List<Text>> {
  found = printed.split_text("\n\n").first_where(text => text.starts_with(title)) else return []
  found.lines().map(line => {
    line.split_text("  ").filter(cell => not cell.is_blank()).map(cell => Text(cell.trim()))
  })
}

// A time is printed with its offset, so it can be read without knowing the zone.
fn printed_moment(printed: Str) -> Moment {
  zone.parse("%F %H:%M %:z", printed)?.moment() else panic("a time")
}

fn printed_interval(printed: Str) -> (Moment, Moment) {
  (start, some(end)) = printed.cut_text(" to ") else panic("an interval")
  (printed_moment(start), printed_moment(end))
}

// Takes apart a label such as "Demand, from 2026-07-15 (17/30)".
fn parts_of(label: Str) -> (Str, Str?, (Int, Int)?) {
  (dated, fraction) = label.cut_text(" (")
  (item, from) = dated.cut_text(", from ")
  (days, some(out_of)) = (fraction else "").trim_suffix(")").cut('/') else return (item, from, none)
  (item, from, (units_of(days, 0), units_of(out_of, 0)))
}

test "each printed amount follows from its line, and they add up to the total" (scene: Scene) {
  bill = scene.bill()
  rows = section(report.itemize(bill), "Item")
  var sum = 0, quantities = Map<Text, List<Int>>()
  for row in rows[1..rows.size - 1] {
    amount = units_of(row[row.size - 1], 2)
    sum += amount
    (item, _, fraction) = parts_of(row[0])
    exact = match row {
      [_, quantity, unit, rate, _] => {
        quantities.get_or_insert("{item}, {unit}", []).push(units_of(quantity, 3))
        units_of(quantity, 3) * units_of(rate, 6)
      }
      [_, fee, _] if item == "Fixed charge" and fraction is not none => units_of(fee, 9)
      else => {
        expect row.size == 2
        expect row[0] is "Fixed charge" | "Credit brought forward" | "Credit not usable"
        continue
      }
    }

    (days, out_of) = fraction else (1, 1)
    cents = (exact * days + 5_000_000 * out_of) / (10_000_000 * out_of)
    expect amount == cents * if item == "Export credit" { -1 } else { 1 }
  }

  expect rows.last()?.first() == "Total"
  expect units_of(rows[rows.size - 1][1], 2) == sum and sum == bill.total.units

  // A line may be left off only if there's none of it.
  for band, lines in bill.energy.group_by(line => line.band) {
    expect quantities.get("Energy: {band}, kWh") == lines.map(line => line.kwh.units)
  }

  expect quantities.get("Demand, kW") == bill.demand_lines.map(_ => bill.demand.billed.units)
  expect (quantities.get("Reactive penalty, kvarh") else [0]).all(
    varh => varh == bill.excess_reactive.units
  )
  expect (quantities.get("Export credit, kWh") else []).sum() == bill.usage.exported.units
}

test "the printed parts of a line come together, in order, and count each day once" (scene: Scene) {
  rows = section(report.itemize(scene.bill()), "Item")
  items = rows.map(row => Text(parts_of(row[0]).0))
  for item in Set.of(items) {
    first = items.find(item) else panic("a listed item")
    labels = rows[first..first + items.count(other => other == item)].map(row => row[0])
    var day = scene.first_day(), last_from = ""
    for at, label in labels {
      (named, from, fraction) = parts_of(label)
      expect named == item and (from is none) == (labels.size == 1)
      if from is some(date) {
        expect date > last_from
        if at == 0 or fraction is not none { expect date == "{scene.site.date(day)}" }
        last_from = date
      }

      if fraction is some((days, _)) { day += days }
    }

    if parts_of(labels[0]).2 is not none { expect day == scene.end_day() }
  }
}

test "the printed demand is the greatest of those shown, and its source is named" (scene: Scene) {
  bill = scene.bill()
  printed = report.itemize(bill)
  lines = section(printed, "Demand was set")
  sources = lines[1..]
  greatest = sources.max_by(row => units_of(row[1].trim_suffix(" kW"), 3)) else panic("a source")
  expect lines[0] == ["Demand was set by the {greatest[0].lower_ascii()}"]
  expect units_of(greatest[1].trim_suffix(" kW"), 3) == bill.demand.billed.units

  // The readings of the interval that's named give the measured peak.
  watts = units_of(sources[0][1].trim_suffix(" kW"), 3)
  expect sources[0][0] == "Measured peak" and watts == bill.demand.measured.kw.units
  if watts == 0 {
    is_complete = bill.missing.is_empty()
    expect sources[0][2]
      == if is_complete { "nothing was imported" } else { "no reading shows an import" }
    expect bill.usage.imported == 0
  } else {
    (start, end) = printed_interval(sources[0][2])
    (first, last) = ((start - scene.start()) / 15m, (end - scene.start()) / 15m)
    expect last == min(first + scene.minutes / 15, scene.quarters())
    uses = scene.uses()
    expect List.filled_by(last - first, at => Int(uses.get(first + at)?.wh else 0)).sum() * 60
      == watts * scene.minutes
  }

  // The carried peak is the share that's shown of that month's peak.
  carried = sources.first_where(row => row[0] == "Carried peak")
  expect (carried is none) == (bill.demand.carried is none)
  if carried is some(row) {
    (share, some(when)) = row[2].cut_text(" kW ") else panic("a share of a peak, and its time")
    [percent, "of", kw] = share.words().list() else panic("a share of a peak")
    expect scene.past_watts.any((age, past) => {
      past == units_of(kw, 3) and match scene.peak_start(age) {
        some(start) => when.strip_prefix("at ").map(time => printed_moment(time)) == start
        none => when == "in {scene.site.months_ago(age)}"
      }
    })

    exact = units_of(percent.trim_suffix("%"), 2) * units_of(kw, 3)
    expect units_of(row[1].trim_suffix(" kW"), 3) == (exact + 5000) / 10_000
  }
}

test "a measured peak's printed time can be copied into the peaks" (scene: Scene) {
  bill = scene.bill()
  interval = section(report.itemize(bill), "Demand was set")[1][2]
  (start, some(_)) = interval.cut_text(" to ") else return

  peaks = formats.read_peaks("month,peak_kw,start\n{bill.period.month},1,{start}\n")
  expect peaks.map(past => past.start) == [bill.demand.measured.start]
}

test "losing readings never makes a bill say that nothing was imported" (scene: Scene) {
  whole = scene.bill()
  (tariff, period) = (whole.tariff, whole.period)
  idle = whole.slots.filter_map(slot => slot).filter(reading => reading.imported == 0)
  printed = report.itemize(build(tariff, period.month, idle, [], period.dates))
  expect printed.contains("nothing was imported") == (idle.size == scene.quarters())
}

test "the printed gaps cover just the quarter hours that have no reading" (scene: Scene) {
  printed = report.itemize(scene.bill())
  var covered = List<Int>()
  for at, row in section(printed, "Missing readings") {
    if at == 0 { continue }

    (interval, some(length)) = row[0].cut_text(" (") else panic("a gap and its length")
    (start, end) = printed_interval(interval)
    (first, last) = ((start - scene.start()) / 15m, (end - scene.start()) / 15m)
    expect start == scene.start() + 15m * first and end == start + 15m * (last - first)
    expect first < last and units_of(length.cut(' ').0, 0) == last - first
    expect covered.last() != first - 1  // or else one gap was printed as two
    for index in first..last { covered.push(index) }
  }

  (uses, quarters) = (scene.uses(), scene.quarters())
  missing = List.filled_by(quarters, index => index).filter(index => not uses.has(index))
  expect covered == missing

  warning = "INCOMPLETE: no reading for {missing.size.with_commas()} of {quarters.with_commas()} "
  expect if missing.is_empty() {
    not printed.contains("INCOMPLETE")
  } else {
    printed.lines()[if scene.reads is none { 1 } else { 2 }].starts_with(warning)
  }
}

test "the printed power factor is below the threshold just when there's a penalty" (scene: Scene) {
  bill = scene.bill()
  lines = section(report.itemize(bill), "Power factor")
  expect lines.is_empty()
    == (scene.threshold == 0 or bill.usage.imported == 0 and bill.counted_reactive() == 0)
  [[title], [details]] = lines else return

  (verdict, figures) = (title.words().list(), details.words().list())
  (factor, threshold) =
    (units_of(verdict[3].trim_suffix(","), 3), units_of(verdict[verdict.size - 1], 3))
  expect threshold == scene.threshold and factor == bill.power_factor?.units
  expect (verdict[4] == "below") == (factor < threshold)
  expect units_of(figures[0], 3) == bill.counted_reactive().units
  expect units_of(figures[3], 3) == bill.usage.imported.units

  free = units_of(figures[if factor < threshold { 6 } else { 0 }], 3)
  expect units_of(figures[0], 3) - free == bill.excess_reactive.units
}

test "credit that can't be used is explained, with the charges that are protected" (scene: Scene) {
  bill = scene.bill()
  lines = section(report.itemize(bill), "Only")
  expect lines.is_empty() == (bill.credit.unused == 0)
  [[title], [reason]] = lines else return

  expect units_of(title.words().list()[1], 2) == bill.credit.applied.units
  expect (reason == "Credit can't take a bill below zero.") == scene.protected.is_empty()
  for word in ["fixed", "energy", "demand", "reactive"] {
    expect reason.contains(word) == scene.protected.any(charge => charge.name == word)
  }
}

// The amounts of the rows for an item, in cents.
fn amounts_of(item: Str, rows: [List<Text>]) -> List<Int> {
  rows.filter(row => parts_of(row[0]).0 == item).map(row => units_of(row[row.size - 1], 2))
}

test "credit that's brought forward is printed whole, and changes no other line" (scene: Scene) {
  rows = section(report.itemize(scene.bill()), "Item")
  without = section(report.itemize(Scene { ..scene, brought_cents: none }.bill()), "Item")
  own = without.filter(row => row[0] is not "Credit not usable" | "Total")
  expect rows[..own.size] == own

  brought = Int(scene.brought_cents else 0)
  if brought == 0 {
    expect rows == without
  } else {
    expect rows[own.size][0] == "Credit brought forward"
    expect amounts_of("Credit brought forward", rows) == [-brought]
  }

  // Each cent of it lowers the total, or is left for the next bill.
  saved = amounts_of("Total", without).sum() - amounts_of("Total", rows).sum()
  unused = amounts_of("Credit not usable", rows)
  expect saved >= 0 and unused.size <= 1
  expect saved + unused.sum() - amounts_of("Credit not usable", without).sum() == brought
}

fn notes_of(bill: Bill) -> List<Text> { section(report.itemize(bill), "Notes").map(row => row[0]) }

fn is_on_a_peak(note: Str) -> Bool { note.starts_with("The peak for ") }

test "a peak from before the period is in the look-back, older, or in a note" (scene: Scene) {
  noted = notes_of(scene.bill()).filter(note => is_on_a_peak(note))
  (_, months) = scene.ratchet else {
    expect noted.is_empty()
    return
  }

  for age, _ in scene.past_watts {
    start = scene.peak_start(age) else continue
    in_notes = noted.count(note => note.contains("{scene.site.months_ago(age)}"))
    if start < scene.start() {
      expect [1 <= age <= months, age > months, in_notes == 1].count(holds => holds) == 1
    } else {
      expect in_notes == 0
    }
  }
}

fn is_on_a_holiday(note: Str) -> Bool { note.contains(" was priced as a holiday") }

fn kwh_in(band: Str, bill: Bill) -> Kwh {
  bill.energy.filter(line => line.band == band).sum(line => line.kwh)
}

test "no holiday takes a weekend's energy from a band that names it, without a note" (
  scene: Scene,
) {
  listed = scene.bill()
  (tariff, period) = (listed.tariff, listed.period)
  readings = listed.slots.filter_map(slot => slot)
  unlisted = build(Tariff { ..tariff, holidays: [] }, period.month, readings, [], period.dates)
  is_taken = tariff.energy.any(band => {
    band.times is not none and kwh_in(band.name, listed) < kwh_in(band.name, unlisted)
  })

  noted = notes_of(listed).filter(note => is_on_a_holiday(note))
  date = scene.site.date(scene.holiday)
  if date.weekday() <= 5 {
    expect noted.is_empty()
  } else if is_taken {
    day = if date.weekday() == 6 { "Saturday" } else { "Sunday" }
    expect noted == ["{date} was priced as a holiday, and not as a {day}."]
  }
}

test "the notes name each month that has no peak, and count the other readings" (scene: Scene) {
  notes = notes_of(scene.bill())
    .filter(note => not is_on_a_peak(note) and not is_on_a_holiday(note))
    .join("\n")
  months = scene.ratchet.map(ratchet => ratchet.1) else 0
  for age in -1..=14 {
    is_absent = 1 <= age <= months and not scene.past_watts.has(age)
    expect notes.contains("{scene.site.months_ago(age)}") == is_absent
  }

  others = scene.uses().count((index, _) => index < 0 or index >= scene.quarters())
  expect if others == 0 {
    notes.count("Left out") == notes.count("kvarh drawn while exporting")
  } else {
    notes.contains("Left out {others} reading")
  }
}

test "the kvarh under the power factor and in the notes add up to the period's" (scene: Scene) {
  bill = scene.bill()
  printed = report.itemize(bill)
  noted = section(printed, "Notes")
    .filter(row => row[0].ends_with(" kvarh drawn while exporting."))
    .map(row => units_of(row[0].words().list()[2], 3))
  expect noted.size == if scene.threshold > 0 and bill.ignored_reactive > 0 { 1 } else { 0 }
  if scene.threshold == 0 { return }

  shown = section(printed, "Power factor").last().map(row => units_of(row[0].cut(' ').0, 3)) else 0
  expect shown + noted.sum() == bill.usage.reactive.units
}
