// Generated inputs for whole bills. A scene is plain numbers, which a model can read without
// calling the library.
import time
import ./bill { Bill }
import ./credit { Charge }
import ./demand { PastPeak, Ratchet }
import ./energy { Band }
import ./meter { Reading }
import ./peak { Alignment, Minutes, Window }
import ./period { Dates }
import ./power_factor { Thousandths, WhileExporting }
import ./prices { BandRate, Change, NewRate }
import ./samples { moment_of, month_of }
import ./tariff { BaseDays, Prorate, Tariff }
import ./times { ClockTime, Day, Span }
import ./units { Kvarh, Kw, Kwh, Money, PerUnit }

// Each month is written out by hand, so that the model needs no tz database. From the quarter hour
// `change` on, the clocks are `shift` minutes ahead. `midnight` is by the clocks before that.
pub table Site | time_zone: Str | midnight: Str | first_day: Day | days: Int | change: Int
    | shift: Int {
  plain          | "America/New_York"    | "2026-02-01T00:00:00-05:00" | :sun | 28 | 0           | 0
  clocks_forward | "America/New_York"    | "2026-03-01T00:00:00-05:00" | :sun | 31 | 7 * 96 + 8  | 60
  clocks_back    | "Europe/London"       | "2026-10-01T00:00:00+01:00" | :thu | 31 | 24 * 96 + 8 | -60
  half_hour_back | "Australia/Lord_Howe" | "2026-04-01T00:00:00+11:00" | :wed | 30 | 4 * 96 + 8  | -30
  leap_day       | "Asia/Kathmandu"      | "2028-02-01T00:00:00+05:45" | :tue | 29 | 0           | 0
  new_year       | "Pacific/Auckland"    | "2027-01-01T00:00:00+13:00" | :fri | 31 | 0           | 0
  no_midnight    | "America/Asuncion"    | "2023-10-01T00:00:00-04:00" | :sun | 31 | 0           | 60
  back_a_month   | "America/St_Johns"    | "2009-11-01T00:00:00-02:30" | :sun | 30 | 1           | -60
  day_skipped    | "Pacific/Apia"        | "2011-12-01T00:00:00-10:00" | :thu | 31 | 29 * 96     | 1440
}

pub fn Site.month(self) -> time.YearMonth { month_of(@midnight[..7]) }

// Days and quarter hours are counted from the start of the site's month, and may lie outside it.
pub fn Site.date(self, day: Int) -> time.Date {
  @month().first_day().plus_days(day) else panic("a date near the site's month")
}

// The quarter hour at which the clocks first reach a day.
pub fn Site.reaches(self, day: Int) -> Int {
  if day * 96 < @change { day * 96 } else { max(@change, day * 96 - @shift / 15) }
}

pub fn Site.months_ago(self, age: Int) -> time.YearMonth {
  @month().plus_months(-age) else panic("a month near the site's")
}

// The year is cut into 12 cells, by season, kind of day and part of the day, and each cell is given
// to one band. So these bands never overlap or leave a hole.
pub data Bands {
  count: BandCount,
  last_has_no_times: Bool,
  season: Set<time.Month>,
  working_days: Set<Day>,
  morning: QuarterOfDay,
  evening: QuarterOfDay,
  offsets: [u8; 12],  // These vary which band gets each cell.
}

pub type BandCount = Int where 1 <= it <= 4
pub type QuarterOfDay = Int where 0 <= it <= 96

// The quarter hours at which the day's three parts start and end. A part may be empty.
pub fn Bands.cuts(self) -> [Int; 4] { [0, min(@morning, @evening), max(@morning, @evening), 96] }

pub fn Bands.owner(self, is_in_season: Bool, is_working_day: Bool, part: Int) -> Int {
  cell = (if is_in_season { 6 } else { 0 }) + (if is_working_day { 3 } else { 0 }) + part
  (cell + cell / 3 + cell / 6 + Int(@offsets[cell])) % @count
}

// Rates are in millionths.
pub const band_rates = [214_000, 67_500, 1_118_237, 5000]
pub const demand_rate = 14_750_000
pub const reactive_rate = 120_001

// The higher rates earn more credit than a bill has room for.
pub table ExportRate | millionths: Int {
  unpaid             | 0
  usual              | 45_000
  high               | 9_000_000
  huge               | 1_000_000_000
}

// A band that got no cell is given a time that never comes, since its times can't be empty.
fn Bands.written(self, holiday_month: time.Month) -> List<Band> {
  var times = List.filled(@count, List<Span>())
  for is_in_season in [false, true] {
    months = List
      .filled_by(12, at => time.Month(at + 1))
      .filter(month => @season.has(month) == is_in_season)
    for is_working_day in [false, true] {
      days = Day.all.filter(day => @working_days.has(day) == is_working_day)
      for part in 0..3 {
        (from, to) = (@cuts()[part] * 15, @cuts()[part + 1] * 15)
        if months.is_empty() or days.is_empty() or from == to { continue }

        times[@owner(is_in_season, is_working_day, part)].push(Span {
          months: copy months,
          days: copy days,
          from: ClockTime { minute: from },
          to: ClockTime { minute: to },
        })
      }
    }
  }

  never_comes = Span { months: [holiday_month % 12 + 1], days: [:holiday] }
  for edit spans in times {
    if spans.is_empty() { spans.push(never_comes) }
  }

  List.filled_by(@count, at => Band {
    name: "Band {at}",
    rate: PerUnit.units(band_rates[at]),
    times: if @last_has_no_times and at == @count - 1 { none } else { times[at] },
  })
}

pub data Use { wh: u16, exported_wh: u16, varh: u16 }

// What the quarter hours have, apart from those that a scene sets by itself.
pub type Background = no_readings | steady(Use) | uneven

// Readings cluster around these places, so that they often touch.
pub type Edge =
  | period_start
  | period_end
  | clock_change
  | price_change
  | morning(DayIndex)
  | evening(DayIndex)
  | holiday

pub type DayIndex = Int where 0 <= it < 28
pub type Nearby = Int where -5 <= it <= 5

// With no `use`, the quarter hour has no reading.
pub data Sample { edge: Edge, offset: Nearby, use: Use? }

pub type Age = Int where -1 <= it <= 14
pub type LookBack = Int where 1 <= it <= 13
pub type BasisPoints = Int where 0 <= it <= 10_000  // hundredths of a percent
pub type Threshold = Int where 0 <= it <= 1000

// No site's clocks change a second time between these days.
pub type FirstDay = Int where -20 <= it <= 20
pub type EndDay = Int where 0 <= it <= 35
pub data Reads { first: FirstDay, end: EndDay } where 1 <= end - first <= 45

// A new price is a small multiple of the tariff's own, so that it's often the same as before.
pub type Multiple = Int where 0 <= it <= 3
pub type ChangeDay = Int where -22 <= it <= 37

pub data NewPrices {
  fixed: Multiple?,
  bands: [Multiple?; 4],
  demand: Multiple?,
  reactive: Multiple?,
  export: Multiple?,
}

pub type Leeway = Int where 0 <= it <= 5

// A period is prorated if it's more than `under` days below `base`, or `over` days above.
pub data Proration { base: BaseDays, under: Leeway, over: Leeway }

pub data Scene {
  site: Site,
  reads: Reads?,
  changes: Map<ChangeDay, NewPrices>,
  proration: Proration?,
  bands: Bands,
  holiday: DayIndex,
  background: Background,
  samples: List<Sample>,
  past_watts: Map<Age, u16>,   // by the number of months before the site's
  past_starts: [Nearby?; 16],  // by age, from -1
  minutes: Minutes,
  alignment: Alignment,
  ratchet: (BasisPoints, LookBack)?,
  minimum_watts: u16,
  threshold: Threshold,
  while_exporting: WhileExporting,
  fixed_cents: u16,
  export_rate: ExportRate,
  protected: List<Charge>,
  brought_cents: u32?,  // the credit from earlier bills
}

pub fn Scene.first_day(self) -> Int { @reads?.first else 0 }
pub fn Scene.end_day(self) -> Int { @reads?.end else @site.days }

// How many quarter hours the period starts after the site's month does.
pub fn Scene.offset(self) -> Int { @site.reaches(@first_day()) }
pub fn Scene.quarters(self) -> Int { @site.reaches(@end_day()) - @offset() }
pub fn Scene.start(self) -> Moment { moment_of(@site.midnight) + 15m * @offset() }

// The readings, by their quarter hours' indexes in the period. Some are outside it, and they're in
// no order.
pub fn Scene.uses(self) -> Map<Int, Use> {
  var uses = Map<Int, Use>()
  for index in reverse 0..@quarters() {
    match @background {
      :no_readings => {}
      :steady(use) => uses[index] = use
      :uneven => uses[index] = Use { wh: u16(index * index % 1009), exported_wh: 7, varh: 300 }
    }
  }

  for sample in @samples {
    index = sample.offset - @offset() + match sample.edge {
      :period_start => @offset()
      :period_end => @site.reaches(@end_day())
      :price_change => @site.reaches(@changes.keys().first() else 0)
      :clock_change => @site.change
      :morning(day) => day * 96 + @bands.morning
      :evening(day) => day * 96 + @bands.evening
      :holiday => @holiday * 96
    }

    if sample.use is some(use) { uses[index] = use } else { _ = uses.swap_remove(index) }
  }

  uses
}

// With dates, the peaks of the site's month and the next start on either side of the period's
// start. The others start early in their own months.
pub fn Scene.peak_start(self, age: Age) -> Moment? {
  offset = 15m * try @past_starts[age + 1]
  if @reads is not none and age <= 0 { return @start() + offset }

  @site.months_ago(age).first_day().with_day(3).start_of_day() + offset
}

fn new_rate(multiple: Multiple?, millionths: Int) -> NewRate? {
  multiple.map(times => NewRate { rate: PerUnit.units(times * millionths) })
}

fn Scene.change(self, day: Int, new: NewPrices) -> Change {
  var energy = List<BandRate>()
  for at in reverse 0..@bands.count {
    if new_rate(new.bands[at], band_rates[at]) is some(found) {
      energy.push(BandRate { name: "Band {at}", rate: found.rate })
    }
  }

  Change {
    from: @site.date(day),
    fixed_charge: new.fixed.map(times => Money.units(times * Int(@fixed_cents))),
    energy,
    demand: new_rate(new.demand, demand_rate),
    power_factor: new_rate(new.reactive, reactive_rate),
    export: new_rate(new.export, @export_rate.millionths),
  }
}

fn Scene.tariff(self) -> Tariff {
  month = @site.month()
  Tariff {
    name: "Generated",
    currency: "USD",
    time_zone: @site.time_zone,
    holidays: [month.first_day().with_day(@holiday + 1)],
    fixed_charge: Money.units(@fixed_cents),
    energy: @bands.written(month.month),
    demand: demand.Terms {
      rate: PerUnit.units(demand_rate),
      window: Window { minutes: @minutes, alignment: @alignment },
      ratchet: @ratchet.map(((points, months)) => Ratchet {
        percent: demand.Hundredths.units(points),
        months,
      }),
      minimum_kw: Kw.units(@minimum_watts),
    },
    power_factor: power_factor.Terms {
      threshold: Thousandths.units(@threshold),
      rate: PerUnit.units(reactive_rate),
      while_exporting: @while_exporting,
    },
    export: credit.Terms { rate: PerUnit.units(@export_rate.millionths), protected: @protected },
    changes: @changes.map((day, new) => @change(day, new)).sorted_by(change => change.from),
    prorate: @proration.map(terms => Prorate {
      min_days: terms.base - terms.under,
      max_days: terms.base + terms.over,
      base_days: terms.base,
    }),
  }
}

pub fn Scene.bill(self) -> Bill {
  start = @start()
  readings = @uses().map((index, use) => Reading {
    start: start + 15m * index,
    imported: Kwh.units(use.wh),
    exported: Kwh.units(use.exported_wh),
    reactive: Kvarh.units(use.varh),
  })

  history = @past_watts.map((age, watts) => PastPeak {
    month: @site.months_ago(age),
    kw: Kw.units(watts),
    start: @peak_start(age),
  })

  dates = @reads.map(reads => Dates { from: @site.date(reads.first), to: @site.date(reads.end) })
  brought_forward = Money.units(@brought_cents else 0)
  bill.build(@tariff(), @site.month(), readings, history, dates, brought_forward)
}
