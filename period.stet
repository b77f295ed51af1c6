// A billing month, as a row of quarter hours. Each is known by its index in that row, so an hour
// that the clocks repeat is still two different hours.
pub module

import time
import zone

pub const quarter_hour = 15m

// No calendar month is longer, whatever its clocks do.
pub type QuarterCount = Int where 1 <= it <= 32 * 96

pub type Period {
  pub readonly month: time.YearMonth,
  pub readonly start: Moment,
  pub readonly quarters: QuarterCount,
  pub readonly clocks: zone.Zone,
} where time.min_millis <= start.ms() <= time.max_millis
  claim 0 < @month.year < 9999 and (@start + 15m * @quarters).ms() <= time.max_millis
  claim @start == midnight_before(@month, @clocks)
  claim @start + 15m * @quarters == midnight_after(@month, @clocks)

pub spec fn midnight_before(month: time.YearMonth, clocks: zone.Zone) -> Moment {
  clocks.start_of_day(time.Date { year: month.year, month: month.month, day: 1 })
}

// The calendar's last month has no end, and gets its start.
pub spec fn midnight_after(month: time.YearMonth, clocks: zone.Zone) -> Moment {
  midnight_before(month.plus_months(1) else month, clocks)
}

pub spec fn is_in_month(moment: Moment, month: time.YearMonth, clocks: zone.Zone) -> Bool {
  midnight_before(month, clocks) <= moment
    and (moment < midnight_after(month, clocks) or (month.year, month.month) == (9999, 12))
}

pub spec fn is_billable(month: time.YearMonth, clocks: zone.Zone) -> Bool {
  length = midnight_after(month, clocks) - midnight_before(month, clocks)
  0 < month.year < 9999 and length % 15m == 0s and 0s < length <= 32 * 24h
}

pub table MonthProblem | message: Str {
  year                 | "isn't in the years 1 to 9998"
  uneven               | "can't be divided into quarter hours in the tariff's time zone"
  length               | "is empty or longer than 32 days in the tariff's time zone"
}

pub data UnbillableMonth { month: time.YearMonth, problem: MonthProblem }

pub UnbillableMonth is Shown {
  fn text(self) -> Text { "{@month} {@problem.message}" }
}

pub spec fn UnbillableMonth.is_true_of(self, month: time.YearMonth, clocks: zone.Zone) -> Bool {
  length = midnight_after(month, clocks) - midnight_before(month, clocks)
  @month == month and match @problem {
    :year => not (1 <= month.year <= 9998)
    :uneven => length % 15m != 0s
    :length => length <= 0s or length > 32 * 24h
  }
}

// Fails for the calendar's first and last years, and for the few months of long ago in which a
// zone's clocks moved by an odd number of minutes.
pub fn Period.new(month: time.YearMonth, take clocks: zone.Zone) -> Period fails UnbillableMonth {
  claim if succeeds {
    result.month == month and identical(result.clocks, old clocks)
  }

  claim succeeds == is_billable(month, old clocks)
  claim if fails refusal { refusal.is_true_of(month, old clocks) }

  if month.year is 0 | 9999 { fail UnbillableMonth { month, problem: :year } }

  next = month.plus_months(1) else panic("only the year 9999 has a last month")
  start = clocks.start_of_day(month.first_day())
  length = clocks.start_of_day(next.first_day()) - start
  if length % quarter_hour != 0s { fail UnbillableMonth { month, problem: :uneven } }

  quarters = QuarterCount.of(length / quarter_hour)
    else fail UnbillableMonth { month, problem: :length }
  Period { month, start, quarters, clocks }
}

// When the quarter hour with this index starts. For `@quarters`, that's the end of the month.
pub fn Period.start_of(self, index: Int) -> Moment {
  claim result == @start + 15m * index

  @start + quarter_hour * index
}

pub fn Period.contains(self, moment: Moment) -> Bool {
  claim result == (midnight_before(@month, @clocks) <= moment < midnight_after(@month, @clocks))

  @start <= moment and moment - @start < quarter_hour * @quarters
}

// What the site's clocks and calendar show when a quarter hour starts.
pub fn Period.local_time(self, index: Int) -> zone.LocalTime { @clocks.to_local(@start_of(index)) }

// Whether a moment belongs on the bill for `month`, by the same clocks. Its local date can't settle
// that, since clocks may go back past the month's first midnight.
pub fn Period.falls_in(self, moment: Moment, month: time.YearMonth) -> Bool {
  claim result == is_in_month(moment, month, @clocks)
  claim every billed: Period {
    if billed.month == month and identical(billed.clocks, @clocks) {
      result == billed.contains(moment)
    }
  }

  if moment < @clocks.start_of_day(month.first_day()) { return false }

  next = month.plus_months(1) else return true
  moment < @clocks.start_of_day(next.first_day())
}

// Writes a moment in local time. The offset tells apart the two hours on which clocks go back.
pub fn Period.show(self, moment: Moment) -> Text { @clocks.format("%F %H:%M %:z", moment) }

// A period starts at the first moment when its clocks show its month, or have skipped past it.
pub proof fn starts_when_the_clocks_reach_its_month(period: Period, earlier: Moment) {
  claim period.clocks.to_local(period.start).date.year_month() >= period.month
  claim if earlier < period.start {
    period.clocks.to_local(earlier).date.year_month() < period.month
  }
}

// No moment is left out between one month and the next.
pub proof fn months_meet(first: Period, second: Period, moment: Moment) {
  require identical(first.clocks, second.clocks), first.month.months_until(second.month) == 1
  claim first.start_of(first.quarters) == second.start
  claim (first.contains(moment) or second.contains(moment))
    == (first.start <= moment < second.start_of(second.quarters))
}

// No moment is in two months, however far apart they are.
pub proof fn months_never_overlap(one: Period, other: Period, moment: Moment) {
  require identical(one.clocks, other.clocks), one.month < other.month
  claim not (one.contains(moment) and other.contains(moment))
}
