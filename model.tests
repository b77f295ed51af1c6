// Compares whole bills with a slow model that's written from the spec's words, in watt-hours, watts
// and cents. The model calls none of the library.
import time
import ./bill { Bill }
import ./credit { Charge }
import ./demand { Source }
import ./scenes { Scene, Site, band_rates, demand_rate, reactive_rate }
import ./times { Day }

data Summary {
  band_wh: List<Int>,
  peak: (Int, Moment, Moment),  // in watts, with its start and end
  carried: (Int, time.YearMonth)?,
  billed_watts: Int,
  set_by: Source,
  whole_varh: Int,
  ignored_varh: Int,
  excess_varh: Int,
  cents: List<Int>,  // for each kind of charge
  total: Int,
  missing: List<Moment>,
  unknown_peaks: List<time.YearMonth>,
  ignored_readings: Int,
}

fn summary_of(bill: Bill) -> Summary {
  (demand, charges) = (bill.demand, bill.charges)
  Summary {
    band_wh: bill.energy.map(line => line.kwh.units),
    peak: (demand.measured.kw.units, demand.measured.start, demand.measured.end),
    carried: demand.carried.map(carried => (carried.kw.units, carried.from.month)),
    billed_watts: demand.billed.units,
    set_by: demand.set_by,
    whole_varh: bill.usage.reactive.units,
    ignored_varh: bill.ignored_reactive.units,
    excess_varh: bill.excess_reactive.units,
    cents: [
      charges.fixed.units,
      charges.energy.units,
      charges.demand.units,
      charges.reactive.units,
    ],
    total: bill.total.units,
    missing: bill.missing,
    unknown_peaks: bill.unknown_peaks,
    ignored_readings: bill.ignored_readings,
  }
}

fn rounded(amount: Int, divisor: Int) -> Int { (amount + divisor / 2) / divisor }

fn cents_for(thousandths: Int, millionths: Int) -> Int {
  rounded(thousandths * millionths, 10_000_000)
}

// `day` is -1 if the clocks have gone back into the month before.
fn band_of(scene: Scene, month: time.Month, index: Int) -> Int {
  (site, bands) = (scene.site, scene.bands)
  on_the_clock = index + if index >= site.change { site.shift / 15 } else { 0 }
  (day, quarter) = (on_the_clock.floor_div(96), on_the_clock.floor_mod(96))
  kind = if day == scene.holiday {
    Day.holiday
  } else {
    Day.all[(Int(site.first_day) + day).floor_mod(7)]
  }

  bands.owner(
    bands.season.has(if day < 0 { month - 1 } else { month }),
    bands.working_days.has(kind),
    [bands.morning, bands.evening].count(cut => cut <= quarter),
  )
}

// Returns the watts of the first of the highest windows, with its start and end.
fn highest_window(scene: Scene, wh: [Int]) -> (Int, Moment, Moment) {
  length = scene.minutes / 15
  var highest = 0, best = 0
  for first in 0..wh.size {
    if scene.alignment == :fixed and first % length != 0 { continue }
    watts = wh[first..min(first + length, wh.size)].sum() * 60 / scene.minutes
    if watts > highest { (highest, best) = (watts, first) }
  }

  start = scene.site.start()
  (highest, start + 15m * best, start + 15m * min(best + length, wh.size))
}

// Returns what's carried, and the months that have no peak.
fn look_back(scene: Scene) -> ((Int, time.YearMonth)?, List<time.YearMonth>) {
  (share, months) = scene.ratchet else return (none, [])
  var highest = -1, carried: (Int, time.YearMonth)? = none, unknown = List<time.YearMonth>()
  for age in reverse 1..=months {
    month = scene.site.months_ago(age)
    watts = scene.past_watts.get(age) else {
      unknown.push(month)
      continue
    }

    if watts > highest {
      (highest, carried) = (Int(watts), (rounded(share * watts, 10_000), month))
    }
  }

  (carried, unknown)
}

// By Pythagoras, a power factor of t allows sqrt(1 - t²) / t var-hours for each watt-hour.
fn excess_of(threshold: Int, wh: Int, varh: Int) -> Int {
  if threshold == 0 { return 0 }

  free_squared = i128(wh) * wh * (1_000_000 - threshold * threshold) / (threshold * threshold)
  varh - Int(min(free_squared, i128(varh) * varh)).isqrt()
}

fn model(scene: Scene) -> Summary {
  (uses, start, month) = (scene.uses(), scene.site.start(), scene.site.month().month)
  var wh = List.filled(scene.site.quarters(), 0), band_wh = List.filled(scene.bands.count, 0)
  var exported_wh = 0, varh = 0, ignored_varh = 0, missing = List<Moment>()
  for index in 0..scene.site.quarters() {
    use = uses.get(index) else {
      missing.push(start + 15m * index)
      continue
    }

    wh[index] = use.wh
    band_wh[band_of(scene, month, index)] += use.wh
    exported_wh += use.exported_wh
    if scene.while_exporting == :ignored and use.exported_wh > use.wh {
      ignored_varh += use.varh
    } else {
      varh += use.varh
    }
  }

  peak = highest_window(scene, wh)
  (carried, unknown_peaks) = look_back(scene)
  sources = [peak.0, carried.map(held => held.0) else 0, Int(scene.minimum_watts)]
  billed_watts = max(sources[0], max(sources[1], sources[2]))
  set_by = [Source.measured, :carried, :minimum][sources.find(billed_watts) else never]

  excess_varh = excess_of(scene.threshold, wh.sum(), varh)
  cents: List<Int> = [
    scene.fixed_cents,
    List.filled_by(band_wh.size, at => cents_for(band_wh[at], band_rates[at])).sum(),
    cents_for(billed_watts, demand_rate),
    cents_for(excess_varh, reactive_rate),
  ]
  var protected = 0
  for at, charge in [Charge.fixed, Charge.energy, Charge.demand, Charge.reactive] {
    if scene.protected.has(charge) { protected += cents[at] }
  }

  Summary {
    total: max(cents.sum() - cents_for(exported_wh, scene.export_rate.millionths), protected),
    ignored_readings: uses.count((index, _) => index < 0 or index >= wh.size),
    whole_varh: varh + ignored_varh,
    band_wh,
    peak,
    carried,
    billed_watts,
    set_by,
    ignored_varh,
    excess_varh,
    cents,
    missing,
    unknown_peaks,
  }
}

test "a bill matches the model" (scene: Scene) { expect summary_of(scene.bill()) == model(scene) }

// A generated scene may be sparse or have one band, so this puts every quarter hour to the test.
test "at each site, a full month in four bands matches the model" {
  scene = Scene {
    site: each(Site.all),
    bands: scenes.Bands {
      count: 4,
      last_has_no_times: each(false, true),
      season: Set.of([time.Month(3), 4, 10]),
      working_days: Set.of([Day.mon, :tue, :wed, :thu, :fri]),
      morning: 6,
      evening: 80,
      offsets: [0; 12],
    },
    holiday: 15,
    background: :uneven,
    samples: [],
    past_watts: Map.of_pairs([(scenes.Age(1), u16(9000)), (12, 9000), (13, 20_000)]),
    minutes: 60,
    alignment: each(:rolling, :fixed),
    ratchet: (8000, 12),
    minimum_watts: 1000,
    threshold: 950,
    while_exporting: each(:counted, :ignored),
    fixed_cents: 5000,
    export_rate: :usual,
    protected: [:fixed],
  }

  expect summary_of(scene.bill()) == model(scene)
}
