// Compares whole bills with a slow model that's written from the spec's words, in watt-hours, watts
// and cents. The model calls none of the library.
import time
import ./bill { Bill }
import ./credit { Charge }
import ./demand { Source }
import ./period { Dates }
import ./scenes { Multiple, NewPrices, Reads, Scene, Site, band_rates, demand_rate, reactive_rate }
import ./times { Day }
import ./units { Money }

// The days from `first` up to `end`, with a price in cents or millionths, and an amount in cents.
data Line { first: Int, end: Int, price: Int, cents: Int = 0 }

data Summary {
  lines: List<List<Line>>,  // for the fixed charge, energy, demand, the penalty and exports
  energy_wh: List<(Text, Int)>,
  peak: (Int, Moment, Moment),  // in watts, with its start and end
  carried: (Int, time.YearMonth)?,
  billed_watts: Int,
  set_by: Source,
  whole_varh: Int,
  ignored_varh: Int,
  excess_varh: Int,
  cents: List<Int>,  // for each kind of charge
  total: Int,
  unused_credit: Int,
  missing: List<Moment>,
  unknown_peaks: List<time.YearMonth>,
  uncarried_peaks: List<time.YearMonth>,
  weekend_holidays: List<time.Date>,
  ignored_readings: Int,
}

fn line_of(bill: Bill, dates: Dates, price: Int, amount: Money) -> Line {
  day_zero = bill.period.month.first_day()
  (first, end) = (time.days_between(day_zero, dates.from), time.days_between(day_zero, dates.to))
  Line { first, end, price, cents: amount.units }
}

fn summary_of(bill: Bill) -> Summary {
  (demand, charges) = (bill.demand, bill.charges)
  Summary {
    lines: [
      bill.fixed_lines.map(line => line_of(bill, line.dates, line.fee.units, line.amount)),
      bill.energy.map(line => line_of(bill, line.dates, line.rate.units, line.amount)),
      bill.demand_lines.map(line => line_of(bill, line.dates, line.rate.units, line.amount)),
      bill.reactive_lines.map(line => line_of(bill, line.dates, line.rate.units, line.amount)),
      bill.export_lines.map(line => line_of(bill, line.dates, line.rate.units, line.amount)),
    ],
    energy_wh: bill.energy.map(line => (line.band, line.kwh.units)),
    peak: (demand.measured.kw.units, demand.measured.start, demand.measured.end),
    carried: demand.carried.map(carried => (carried.kw.units, carried.from.month)),
    billed_watts: demand.billed.units,
    set_by: demand.set_by,
    whole_varh: bill.usage.reactive.units,
    ignored_varh: bill.ignored_reactive.units,
    excess_varh: bill.excess_reactive.units,
    cents: [
      charges.fixed.units,
      charges.energy.units,
      charges.demand.units,
      charges.reactive.units,
    ],
    total: bill.total.units,
    unused_credit: bill.credit.unused.units,
    missing: bill.missing,
    unknown_peaks: bill.unknown_peaks,
    uncarried_peaks: bill.uncarried_peaks,
    weekend_holidays: bill.weekend_holidays,
    ignored_readings: bill.ignored_readings,
  }
}

fn rounded(amount: Int, divisor: Int) -> Int { (amount + divisor / 2) / divisor }

fn cents_for(thousandths: Int, millionths: Int) -> Int {
  rounded(thousandths * millionths, 10_000_000)
}

// Goes through the days in order, and starts a line on each one whose price isn't the last day's.
fn lines_for(scene: Scene, own_price: Int, multiple: fn(NewPrices) -> Multiple?) -> List<Line> {
  var lines = List<Line>(), price = own_price
  for day in -22..scene.end_day() {
    if scene.changes.get(day) is some(new) and multiple(new) is some(times) {
      price = times * own_price
    }

    if day < scene.first_day() { continue }

    if edit lines.last() is some(line) and line.price == price {
      line.end = day + 1
    } else {
      lines.push(Line { first: day, end: day + 1, price })
    }
  }

  lines
}

// `scale` takes a line's price to billionths of a whole charge.
fn by_days(lines: [Line], scale: Int, out_of: Int) -> List<Line> {
  lines.map(line => Line {
    ..line,
    cents: rounded(scale * line.price * (line.end - line.first), 10_000_000 * out_of),
  })
}

fn wh_during(scene: Scene, line: Line, wh: [Int]) -> Int {
  wh[
    scene.site.reaches(line.first) - scene.offset()..scene.site.reaches(line.end) - scene.offset()
  ].sum()
}

fn by_meter(scene: Scene, line: Line, wh: [Int]) -> Line {
  Line { ..line, cents: cents_for(wh_during(scene, line, wh), line.price) }
}

// `index` and `day` count from the start of the site's month.
fn band_of(scene: Scene, month: time.Month, index: Int) -> Int {
  (site, bands) = (scene.site, scene.bands)
  on_the_clock = index + if index >= site.change { site.shift / 15 } else { 0 }
  (day, quarter) = (on_the_clock.floor_div(96), on_the_clock.floor_mod(96))
  kind = if day == scene.holiday {
    Day.holiday
  } else {
    Day.all[(Int(site.first_day) + day).floor_mod(7)]
  }

  months_later = if day < 0 { -1 } else if day < site.days { 0 } else { 1 }
  bands.owner(
    bands.season.has((month - 1 + months_later).floor_mod(12) + 1),
    bands.working_days.has(kind),
    [bands.morning, bands.evening].count(cut => cut <= quarter),
  )
}

// Each cell that has any time is a span, unless it's in the band that has no times. A span's days
// are all the working days, or all the others.
fn weekend_holidays(scene: Scene) -> List<time.Date> {
  (bands, day) = (scene.bands, Day.all[(Int(scene.site.first_day) + scene.holiday) % 7])
  is_working_day = bands.working_days.has(day)
  if scene.holiday < scene.first_day() or scene.holiday >= scene.end_day() { return [] }
  if day is not :sat | :sun or bands.working_days.has(:holiday) == is_working_day { return [] }

  for month in 1..=12 {
    for part in 0..3 {
      owner = bands.owner(bands.season.has(month), is_working_day, part)
      if bands.last_has_no_times and owner == bands.count - 1 { continue }
      if bands.cuts()[part] < bands.cuts()[part + 1] { return [scene.site.date(scene.holiday)] }
    }
  }

  []
}

// Returns the watts of the first of the highest windows, with its start and end.
fn highest_window(scene: Scene, wh: [Int]) -> (Int, Moment, Moment) {
  length = scene.minutes / 15
  var highest = 0, best = 0
  for first in 0..wh.size {
    if scene.alignment == :fixed and first % length != 0 { continue }
    watts = wh[first..min(first + length, wh.size)].sum() * 60 / scene.minutes
    if watts > highest { (highest, best) = (watts, first) }
  }

  start = scene.start()
  (highest, start + 15m * best, start + 15m * min(best + length, wh.size))
}

// Returns what's carried, and the months that have no peak.
fn look_back(scene: Scene) -> ((Int, time.YearMonth)?, List<time.YearMonth>) {
  (points, months) = scene.ratchet else return (none, [])
  var highest = -1, carried: (Int, time.YearMonth)? = none, unknown = List<time.YearMonth>()
  for age in reverse 1..=months {
    month = scene.site.months_ago(age)
    watts = scene.past_watts.get(age) else {
      unknown.push(month)
      continue
    }

    if watts > highest {
      (highest, carried) = (Int(watts), (rounded(points * watts, 10_000), month))
    }
  }

  (carried, unknown)
}

// No scene has a peak that's more than one month after the site's.
fn uncarried(scene: Scene) -> List<time.YearMonth> {
  var months = List<time.YearMonth>()
  for age in [0, -1] {
    if scene.ratchet is none or not scene.past_watts.has(age) { continue }

    start = scene.peak_start(age) else continue
    if start < scene.start() { months.push(scene.site.months_ago(age)) }
  }

  months
}

// By Pythagoras, a power factor of t allows sqrt(1 - t²) / t var-hours for each watt-hour.
fn excess_of(threshold: Int, wh: Int, varh: Int) -> Int {
  if threshold == 0 { return 0 }

  free_squared = i128(wh) * wh * (1_000_000 - threshold * threshold) / (threshold * threshold)
  varh - Int(min(free_squared, i128(varh) * varh)).isqrt()
}

fn model(scene: Scene) -> Summary {
  (uses, start, month) = (scene.uses(), scene.start(), scene.site.month().month)
  var wh = List.filled(scene.quarters(), 0)
  var band_wh = List.filled(scene.bands.count, wh), exported_wh = copy wh
  var varh = 0, ignored_varh = 0, missing = List<Moment>()
  for index in 0..scene.quarters() {
    use = uses.get(index) else {
      missing.push(start + 15m * index)
      continue
    }

    wh[index] = use.wh
    band_wh[band_of(scene, month, index + scene.offset())][index] = use.wh
    exported_wh[index] = use.exported_wh
    if scene.while_exporting == :ignored and use.exported_wh > use.wh {
      ignored_varh += use.varh
    } else {
      varh += use.varh
    }
  }

  peak = highest_window(scene, wh)
  (carried, unknown_peaks) = look_back(scene)
  sources = [peak.0, carried.map(held => held.0) else 0, Int(scene.minimum_watts)]
  billed_watts = max(sources[0], max(sources[1], sources[2]))
  set_by = [Source.measured, :carried, :minimum][sources.find(billed_watts) else never]

  excess_varh = excess_of(scene.threshold, wh.sum(), varh)
  var energy = List<Line>(), energy_wh = List<(Text, Int)>()
  for at, imports in band_wh {
    for line in lines_for(scene, band_rates[at], new => new.bands[at]) {
      energy.push(by_meter(scene, line, imports))
      energy_wh.push(("Band {at}", wh_during(scene, line, imports)))
    }
  }

  days = scene.end_day() - scene.first_day()
  out_of = match scene.proration {
    some(terms) if terms.base - days > terms.under or days - terms.base > terms.over => terms.base
    else => days
  }

  charges: List<List<Line>> = [
    by_days(lines_for(scene, scene.fixed_cents, new => new.fixed), 10_000_000, out_of),
    energy,
    by_days(lines_for(scene, demand_rate, new => new.demand), billed_watts, out_of),
    by_days(lines_for(scene, reactive_rate, new => new.reactive), excess_varh, days),
  ]
  exports = lines_for(scene, scene.export_rate.millionths, new => new.export)
    .map(line => by_meter(scene, line, exported_wh))

  cents = charges.map(lines => lines.sum(line => line.cents))
  var protected = 0
  for at, charge in [Charge.fixed, Charge.energy, Charge.demand, Charge.reactive] {
    if scene.protected.has(charge) { protected += cents[at] }
  }

  balance = cents.sum() - exports.sum(line => line.cents) - Int(scene.brought_cents else 0)
  Summary {
    total: max(balance, protected),
    unused_credit: max(protected - balance, 0),
    ignored_readings: uses.count((index, _) => index < 0 or index >= wh.size),
    uncarried_peaks: uncarried(scene),
    weekend_holidays: weekend_holidays(scene),
    whole_varh: varh + ignored_varh,
    lines: charges + [exports],
    energy_wh,
    peak,
    carried,
    billed_watts,
    set_by,
    ignored_varh,
    excess_varh,
    cents,
    missing,
    unknown_peaks,
  }
}

test "a bill matches the model" (scene: Scene) { expect summary_of(scene.bill()) == model(scene) }

// A generated scene may be sparse or have one band, so this puts every quarter hour to the test.
test "at each site, a full period in four bands matches the model" {
  rise = NewPrices { fixed: 2, bands: [2, none, 3, 1], demand: 2, reactive: 3, export: 2 }
  fall = NewPrices { fixed: none, bands: [1, 0, 3, 2], demand: 1, reactive: 0, export: 1 }
  (reads, changes): (Reads?, List<(scenes.ChangeDay, NewPrices)>) = each(
    (none, []),
    (Reads { first: -12, end: 33 }, [(0, rise), (25, fall), (29, rise), (30, fall)]),
  )

  scene = Scene {
    site: each(Site.all),
    reads,
    changes: Map.of_pairs(changes),
    proration: reads.map(_ => scenes.Proration { base: 30, under: 3, over: 3 }),
    bands: scenes.Bands {
      count: 4,
      last_has_no_times: each(false, true),
      season: Set.of([time.Month(3), 4, 10]),
      working_days: Set.of([Day.mon, :tue, :wed, :thu, :fri]),
      morning: 6,
      evening: 80,
      offsets: [0; 12],
    },
    holiday: 15,
    background: :uneven,
    samples: [],
    past_watts: Map.of_pairs([(scenes.Age(1), u16(9000)), (12, 9000), (13, 20_000)]),
    past_starts: [none; 16],
    minutes: 60,
    alignment: each(:rolling, :fixed),
    ratchet: (8000, 12),
    minimum_watts: 1000,
    threshold: 950,
    while_exporting: each(:counted, :ignored),
    fixed_cents: 5000,
    export_rate: :usual,
    protected: [:fixed],
    brought_cents: reads.map(_ => u32(12_345)),
  }

  expect summary_of(scene.bill()) == model(scene)
}
