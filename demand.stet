// Decides the billed demand, from this period's peak, earlier peaks and the contract.
pub module

import time
import zone
import ./peak { Peak, Window }
import ./period { Dates, Period, is_in_month, is_near_month }
import ./units { Kw, PeakKw, Rate }

pub type Hundredths = Decimal(2)
pub type Percent = Hundredths where 0 <= it <= 100
pub type MonthCount = Int where it >= 1

// Holds demand up to `percent` of the highest peak in the `months` before the one that's billed.
pub data Ratchet { percent: Percent, months: MonthCount }

pub data Terms {
  rate: Rate,  // per kW
  window: Window = Window {},
  ratchet: Ratchet? = none,
  minimum_kw: PeakKw = 0,
}

// What was measured in an earlier month, and not what was billed. `start` changes no amount.
pub data PastPeak { month: time.YearMonth, kw: PeakKw, start: Moment? = none }

pub data Carried { kw: Kw, percent: Percent, from: PastPeak }

pub type Source = measured | carried | minimum

pub data Demand { billed: Kw, set_by: Source, measured: Peak, carried: Carried?, minimum: Kw }

pub type BadHistory =
  | repeated(time.YearMonth)
  | starts_in_another_month(time.YearMonth)
  | starts_far_from_its_month(time.YearMonth)
  | starts_too_late(time.YearMonth)

pub BadHistory is Shown {
  fn text(self) -> Text {
    match self {
      :repeated(month) => "there's more than one peak for {month}"
      :starts_in_another_month(month) => "the peak for {month} starts in another month"
      :starts_far_from_its_month(month) =>
        "the peak for {month} starts more than two calendar months before or after it"
      :starts_too_late(month) =>
        "the peak for {month} is in the look-back, but doesn't start before the period"
    }
  }
}

// No month has two peaks, and each peak starts in its own month. With dates, it only has to start
// near that month, and before the period if the ratchet could carry it.
pub spec fn is_valid(
  history: [PastPeak],
  ratchet: Ratchet?,
  month: time.YearMonth,
  dates: Dates?,
  clocks: zone.Zone,
) -> Bool {
  every at, past in history {
    (every earlier in 0..at { history[earlier].month != past.month })
      and if past.start is some(start) {
        match dates {
          none => is_in_month(start, past.month, clocks)
          some(given) => is_near_month(start, past.month, clocks)
            and if ratchet is some(terms) and terms.reaches(month, past.month) {
              start < clocks.start_of_day(given.from)
            }
        }
      }
  }
}

pub spec fn BadHistory.is_true_of(
  self,
  history: [PastPeak],
  ratchet: Ratchet?,
  billed: time.YearMonth,
  dates: Dates?,
  clocks: zone.Zone,
) -> Bool {
  match self {
    :repeated(month) => any at, past in history {
      past.month == month and any earlier in 0..at { history[earlier].month == month }
    }
    :starts_in_another_month(month) => any past in history {
      past.month == month and past.start is some(start) and not is_in_month(start, month, clocks)
    }
    :starts_far_from_its_month(month) => any past in history {
      past.month == month and past.start is some(start) and not is_near_month(start, month, clocks)
    }
    :starts_too_late(month) => ratchet is some(terms)
      and terms.reaches(billed, month)
      and dates is some(given)
      and any past in history {
        past.month == month
          and past.start is some(start)
          and start >= clocks.start_of_day(given.from)
      }
  }
}

pub fn check_history(period: Period, history: [PastPeak], ratchet: Ratchet? = none)
    fails BadHistory {
  spec dates = if period.has_given_dates { some(period.dates) } else { none }

  claim succeeds == is_valid(history, ratchet, period.month, dates, period.clocks)
  claim if fails refusal {
    refusal.is_true_of(history, ratchet, period.month, dates, period.clocks)
  }

  var seen = Set<time.YearMonth>()
  for at, past in history {
    invariant every month in seen {
      any earlier in 0..at { history[earlier].month == month }
    }

    if seen.has(past.month) { fail BadHistory.repeated(past.month) }
    seen.add(past.month)
    start = past.start else continue
    if not period.has_given_dates {
      if not period.falls_in(start, past.month) {
        fail BadHistory.starts_in_another_month(past.month)
      }
    } else if not period.falls_near(start, past.month) {
      fail BadHistory.starts_far_from_its_month(past.month)
    } else if start >= period.start and ratchet?.reaches(period.month, past.month) == true {
      fail BadHistory.starts_too_late(past.month)
    }
  }
}

pub fn Ratchet.reaches(self, month: time.YearMonth, past: time.YearMonth) -> Bool {
  claim result == (1 <= (month.year - past.year) * 12 + month.month - past.month <= @months)

  1 <= past.months_until(month) <= @months
}

// Of past peaks that tie, the earliest is named.
pub fn Ratchet.carry(self, month: time.YearMonth, history: [PastPeak]) -> Carried? {
  claim @is_carried(result, month, history)

  from = try history
    .filter(past => @reaches(month, past.month))
    .max_by(past => (past.kw, past.month.months_until(month)))
  watts = from.kw.units.mul_div(@percent.units, 10_000, :half_up) else never
  Carried { kw: Kw.units(watts), percent: @percent, from }
}

// The carried peak is the ratchet's share, to the nearest watt, of the highest peak in its reach.
// No earlier month in its reach has a peak that's as high.
pub spec fn Ratchet.is_carried(
  self,
  carried: Carried?,
  month: time.YearMonth,
  history: [PastPeak],
) -> Bool {
  some(Carried { kw, percent, from }) = carried
    else return every past in history { not @reaches(month, past.month) }

  history.has(from)
    and @reaches(month, from.month)
    and percent == @percent
    and -5000 < kw.units * 10_000 - from.kw.units * percent.units <= 5000
    and every past in history {
      if @reaches(month, past.month) {
        past.kw < from.kw or (past.kw == from.kw and past.month >= from.month)
      }
    }
}

// The months in the ratchet's reach that have no peak, in order. One of them may have been higher.
pub fn Ratchet.unknown_months(
  self,
  month: time.YearMonth,
  history: [PastPeak],
) -> List<time.YearMonth> {
  claim @lists_unknown(result, month, history)

  known = Set.of(history.map(past => past.month))
  earliest = month.plus_months(-@months) else time.YearMonth { year: 0, month: 1 }
  prove every past in history { known.has(past.month) }
  prove every other in known {
    any past in history { past.month == other }
  }

  candidates = earliest.through(month)
  prove candidates.size == earliest.months_until(month) + 1
  prove every at, other in candidates { earliest.months_until(other) == at }
  prove every other: time.YearMonth {
    if @reaches(month, other) { candidates.has(other) }
  } by {
    prove 0 <= earliest.months_until(other) < candidates.size
    prove candidates[earliest.months_until(other)] == other
  }

  candidates.filter(past => @reaches(month, past) and not known.has(past))
}

pub spec fn Ratchet.lists_unknown(
  self,
  unknown: [time.YearMonth],
  month: time.YearMonth,
  history: [PastPeak],
) -> Bool {
  every other: time.YearMonth {
    unknown.has(other) == (@reaches(month, other) and every past in history { past.month != other })
  }
}

// The months of the peaks that started before the period, but aren't before the bill's month.
pub fn uncarried_months(period: Period, history: [PastPeak]) -> List<time.YearMonth> {
  claim lists_uncarried(result, period, history)

  history
    .filter(past => {
      past.month >= period.month and past.start is some(start) and start < period.start
    })
    .map(past => past.month)
    .sorted()
}

pub spec fn lists_uncarried(months: [time.YearMonth], period: Period, history: [PastPeak]) -> Bool {
  uncarried = history.filter(past => {
    past.started_before(period) and period.month.months_until(past.month) >= 0
  })

  months.size == uncarried.size
    and (every at in 1..months.size { months[at - 1] <= months[at] })
    and every month: time.YearMonth {
      months.has(month) == any past in uncarried { past.month == month }
    }
}

pub spec fn PastPeak.started_before(self, period: Period) -> Bool {
  @start is some(start) and start < period.clocks.start_of_day(period.dates.from)
}

// The contract or the past is blamed only if it raised the bill, so a tie goes to the measured
// peak, and then to the carried one.
pub fn decide(measured: Peak, carried: Carried?, minimum: Kw) -> Demand {
  claim result.is_greatest()
  claim result.measured == measured and result.carried == carried and result.minimum == minimum

  var billed = measured.kw, set_by = Source.measured
  if carried is some(held) and held.kw > billed { (billed, set_by) = (held.kw, :carried) }
  if minimum > billed { (billed, set_by) = (minimum, :minimum) }
  Demand { billed, set_by, measured, carried, minimum }
}

// Billed demand is no less than any of the three, and equals the one that's named. That one is
// above those that come before it.
pub spec fn Demand.is_greatest(self) -> Bool {
  @billed >= @measured.kw
    and @billed >= @minimum
    and (if @carried is some(held) { @billed >= held.kw })
    and match @set_by {
      :measured => @billed == @measured.kw
      :carried => @carried is some(held) and @billed == held.kw and @billed > @measured.kw
      :minimum => @billed == @minimum
        and @billed > @measured.kw
        and if @carried is some(held) { @billed > held.kw }
    }
}
