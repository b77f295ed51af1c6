// Compares whole bills with a slow model that's written from the spec's words, in watt-hours, watts
// and cents. The model calls none of the library.
import ./bill
import ./credit { Charge }
import ./demand { PastPeak, Ratchet }
import ./meter { Reading }
import ./peak { Alignment, Minutes, Window }
import ./samples { full_tariff, moment_of, month_of }
import ./tariff { Tariff }
import ./units { Kvarh, Kw, Kwh }

const quarters = 28 * 96  // in February 2026, which starts on a Sunday

// Readings cluster around the edges of the month and of the peak band, so that they often touch.
table Edge    | index: Int {
  month_start | 0
  peak_start  | 96 + 8 * 4
  peak_end    | 5 * 96 + 20 * 4
  saturday    | 6 * 96 + 12 * 4
  holiday     | 15 * 96 + 8 * 4
  month_end   | quarters
}

type Nearby = Int where -3 <= it <= 3
type Age = Int where -1 <= it <= 4
type WholePercent = Int where 0 <= it <= 100

data Sample { edge: Edge, offset: Nearby, wh: u16, exported_wh: u16, varh: u16 }

data Scene {
  samples: List<Sample>,
  past_watts: Map<Age, u16>,  // by the number of months before February
  minutes: Minutes,
  alignment: Alignment,
  percent: WholePercent,
  minimum_watts: u16,
  protected: List<Charge>,
}

// A later sample replaces an earlier one for the same quarter hour.
fn Scene.by_index(self) -> Map<Int, Sample> {
  Map.of(@samples, sample => (sample.edge.index + sample.offset, sample))
}

fn start_of(index: Int) -> Moment { moment_of("2026-02-01T00:00:00-05:00") + 15m * index }

fn real_bill(scene: Scene) -> bill.Bill {
  var tariff: Tariff = full_tariff()
  tariff.demand.window = Window { minutes: scene.minutes, alignment: scene.alignment }
  tariff.demand.ratchet = Ratchet { percent: demand.Hundredths(scene.percent), months: 3 }
  tariff.demand.minimum_kw = Kw.units(scene.minimum_watts)
  tariff.export = credit.Terms { rate: 9, protected: scene.protected }

  readings = scene.by_index().map((index, sample) => Reading {
    start: start_of(index),
    imported: Kwh.units(sample.wh),
    exported: Kwh.units(sample.exported_wh),
    reactive: Kvarh.units(sample.varh),
  })

  history = scene.past_watts.map((age, watts) => PastPeak {
    month: month_of(["2026-03", "2026-02", "2026-01", "2025-12", "2025-11", "2025-10"][age + 1]),
    kw: Kw.units(watts),
  })

  bill.build(tariff, month_of("2026-02"), readings, history)
}

data Summary { cents: List<Int>, total: Int, billed_watts: Int, peak_start: Moment, missing: Int }

fn rounded(amount: Int, divisor: Int) -> Int { (amount + divisor / 2) / divisor }

fn model(scene: Scene) -> Summary {
  samples = scene.by_index()
  var wh = List.filled(quarters, 0), peak_wh = 0, exported_wh = 0, varh = 0, missing = 0
  for index in 0..quarters {
    sample = samples.get(index) else {
      missing += 1
      continue
    }

    (day, hour) = (index / 96, index % 96 / 4)
    if 1 <= day % 7 <= 5 and day != 15 and 8 <= hour < 20 { peak_wh += sample.wh }
    wh[index] = sample.wh
    exported_wh += sample.exported_wh
    varh += sample.varh
  }

  length = scene.minutes / 15
  var measured = 0, peak_index = 0
  for first in 0..=quarters - length {
    if scene.alignment == :fixed and first % length != 0 { continue }
    watts = wh[first..first + length].sum() * 60 / scene.minutes
    if watts > measured { (measured, peak_index) = (watts, first) }
  }

  var billed_watts = max(measured, Int(scene.minimum_watts))
  for age, watts in scene.past_watts {
    if 1 <= age <= 3 {
      billed_watts = max(billed_watts, rounded(scene.percent * watts, 100))
    }
  }

  // A power factor of 0.8 is a 3-4-5 triangle.
  excess_varh = max(varh - wh.sum() * 3 / 4, 0)
  cents: List<Int> = [
    5000,
    rounded(peak_wh * 20, 1000) + rounded((wh.sum() - peak_wh) * 10, 1000),
    billed_watts,
    rounded(excess_varh * 2, 1000),
  ]
  var protected = 0
  for at, charge in [Charge.fixed, Charge.energy, Charge.demand, Charge.reactive] {
    if scene.protected.has(charge) { protected += cents[at] }
  }

  total = max(cents.sum() - rounded(exported_wh * 900, 1000), protected)
  Summary { cents, total, billed_watts, peak_start: start_of(peak_index), missing }
}

test "a bill matches the model" (scene: Scene) {
  real = real_bill(scene)
  charges = real.charges
  summary = Summary {
    cents: [
      charges.fixed.units,
      charges.energy.units,
      charges.demand.units,
      charges.reactive.units,
    ],
    total: real.total.units,
    billed_watts: real.demand.billed.units,
    peak_start: real.demand.measured.start,
    missing: real.missing.size,
  }

  expect summary == model(scene)
}
