// A billing period, as a row of quarter hours. Each is known by its index in that row, so an hour
// that the clocks repeat is still two different hours.
pub module

import time
import zone
import ./limits { max_days, max_quarters }

pub const quarter_hour = 15m

// The days from `from` up to `to`, which isn't one of them.
pub data Dates { from: time.Date, to: time.Date }

pub fn Dates.days(self) -> Int {
  claim result == time.epoch_day(@to) - time.epoch_day(@from)

  time.days_between(@from, @to)
}

// The years that have any of these days, in order.
pub fn Dates.years(self) -> List<time.Year> {
  require @from < @to
  claim never panics
  claim every at, year in result { year == @from.year + at }
  claim every year: time.Year {
    result.has(year) == (@from.year <= year and time.Date { year, month: 1, day: 1 } < @to)
  }

  last = @to.plus_days(-1) else panic("`from` is an earlier date")
  years = List.filled_by(last.year - @from.year + 1, at => time.Year(@from.year + at))

  prove every year: time.Year {
    if @from.year <= year <= last.year { years.has(year) }
  } by {
    prove years[year - @from.year] == year
  }

  years
}

pub type QuarterCount = Int where 1 <= it <= max_quarters

pub type Period {
  pub readonly month: time.YearMonth,  // This names the bill, and anchors the look-back.
  pub readonly has_given_dates: Bool,  // If not, it's the calendar month.
  pub readonly dates: Dates,
  pub readonly start: Moment,
  pub readonly quarters: QuarterCount,
  pub readonly clocks: zone.Zone,
} where time.min_millis <= start.ms() <= time.max_millis
  claim is_in_the_calendar(@month, @dates) and (@start + 15m * @quarters).ms() <= time.max_millis
  claim 1 <= @dates.days() <= max_days
  claim @has_given_dates or @dates == dates_of(@month, none)
  claim @start == @clocks.start_of_day(@dates.from)
  claim @start + 15m * @quarters == @clocks.start_of_day(@dates.to)

// The calendar's last month has no end, and gets its start.
pub spec fn dates_of(month: time.YearMonth, given: Dates?) -> Dates {
  next = month.plus_months(1) else month
  given else Dates {
    from: time.Date { year: month.year, month: month.month, day: 1 },
    to: time.Date { year: next.year, month: next.month, day: 1 },
  }
}

// From when the clocks first reach one date until they first reach the other.
pub spec fn is_during(moment: Moment, dates: Dates, clocks: zone.Zone) -> Bool {
  clocks.start_of_day(dates.from) <= moment < clocks.start_of_day(dates.to)
}

pub spec fn is_in_month(moment: Moment, month: time.YearMonth, clocks: zone.Zone) -> Bool {
  dates = dates_of(month, none)
  clocks.start_of_day(dates.from) <= moment
    and (moment < clocks.start_of_day(dates.to) or (month.year, month.month) == (9999, 12))
}

pub spec fn is_near_month(moment: Moment, month: time.YearMonth, clocks: zone.Zone) -> Bool {
  every other: time.YearMonth {
    midnight = clocks.start_of_day(time.Date { year: other.year, month: other.month, day: 1 })
    (if other.months_until(month) == 2 { midnight <= moment })
      and if month.months_until(other) == 3 { moment < midnight }
  }
}

spec fn is_in_the_calendar(month: time.YearMonth, dates: Dates) -> Bool {
  1 <= month.year <= 9998
    and dates.from.year >= 1
    and (dates.to.year <= 9998 or (dates.to.month, dates.to.day) == (1, 1))
}

spec fn can_name(month: time.YearMonth, dates: Dates) -> Bool {
  12 * dates.from.year + dates.from.month
    <= 12 * month.year + month.month
    <= 12 * dates.to.year + dates.to.month
}

pub spec fn is_billable(month: time.YearMonth, dates: Dates, clocks: zone.Zone) -> Bool {
  length = clocks.start_of_day(dates.to) - clocks.start_of_day(dates.from)
  is_in_the_calendar(month, dates)
    and 1 <= time.epoch_day(dates.to) - time.epoch_day(dates.from) <= 45
    and can_name(month, dates)
    and length % 15m == 0s
    and 0s < length <= 46 * 24h
}

pub table PeriodProblem | message: Str {
  year                  | "isn't in the years 1 to 9998"
  days                  | "must have 1 to 45 days"
  outside_its_dates     | "isn't the month of either date, or one between them"
  uneven                | "can't be divided into quarter hours in the tariff's time zone"
  length                | "is empty or longer than 46 days in the tariff's time zone"
}

// `dates` are those that were given for it, if any.
pub data UnbillablePeriod { month: time.YearMonth, dates: Dates? = none, problem: PeriodProblem }

pub UnbillablePeriod is Shown {
  fn text(self) -> Text {
    between = @dates.map(dates => ", from {dates.from} to {dates.to},") else ""
    "{@month}{between} {@problem.message}"
  }
}

pub spec fn UnbillablePeriod.is_true_of(
  self,
  month: time.YearMonth,
  given: Dates?,
  clocks: zone.Zone,
) -> Bool {
  dates = dates_of(month, given)
  length = clocks.start_of_day(dates.to) - clocks.start_of_day(dates.from)
  @month == month and @dates == given and match @problem {
    :year => not is_in_the_calendar(month, dates)
    :days => not (1 <= time.epoch_day(dates.to) - time.epoch_day(dates.from) <= 45)
    :outside_its_dates => not can_name(month, dates)
    :uneven => length % 15m != 0s
    :length => length <= 0s or length > 46 * 24h
  }
}

// Use the names on the right. These date from when every period was a month, and are kept only for
// older callers.
pub type UnbillableMonth = UnbillablePeriod
pub type MonthProblem = PeriodProblem

const first_date = time.Date { year: 1, month: 1, day: 1 }
const last_end = time.Date { year: 9999, month: 1, day: 1 }

// Without dates, the period is the calendar month. Even that fails for the calendar's first and
// last years, and for the few months of long ago in which a zone's clocks moved by an odd number of
// minutes.
pub fn Period.new(month: time.YearMonth, take clocks: zone.Zone, given: Dates? = none) -> Period
    fails UnbillablePeriod {
  claim if succeeds {
    result.month == month
      and result.has_given_dates == (given is not none)
      and result.dates == dates_of(month, given)
      and identical(result.clocks, old clocks)
  }

  claim succeeds == is_billable(month, dates_of(month, given), old clocks)
  claim if fails refusal { refusal.is_true_of(month, given, old clocks) }

  Period.lay_out(month, clocks, given) catch problem {
    fail UnbillablePeriod { month, dates: given, problem }
  }
}

fn Period.lay_out(month: time.YearMonth, take clocks: zone.Zone, given: Dates?) -> Period
    fails PeriodProblem {
  if month.year is 0 | 9999 { fail :year }

  next = month.plus_months(1) else panic("only the year 9999 has a last month")
  dates = given else Dates { from: month.first_day(), to: next.first_day() }
  if not (1 <= dates.days() <= max_days) { fail :days }
  if dates.from < first_date or dates.to > last_end { fail :year }
  if month < dates.from.year_month() or month > dates.to.year_month() { fail :outside_its_dates }

  start = clocks.start_of_day(dates.from)
  length = clocks.start_of_day(dates.to) - start
  if length % quarter_hour != 0s { fail :uneven }

  quarters = QuarterCount.of(length / quarter_hour) else fail :length
  Period { month, has_given_dates: given is not none, dates, start, quarters, clocks }
}

// When the quarter hour with this index starts. For `@quarters`, that's the end of the period.
pub fn Period.start_of(self, index: Int) -> Moment {
  claim result == @start + 15m * index

  @start + quarter_hour * index
}

pub fn Period.contains(self, moment: Moment) -> Bool {
  claim result == is_during(moment, @dates, @clocks)

  @start <= moment and moment - @start < quarter_hour * @quarters
}

// What the site's clocks and calendar show when a quarter hour starts.
pub fn Period.local_time(self, index: Int) -> zone.LocalTime { @clocks.to_local(@start_of(index)) }

// Whether a moment is in the calendar month, by the same clocks. Its local date can't settle
// that, since clocks may go back past the month's first midnight.
pub fn Period.falls_in(self, moment: Moment, month: time.YearMonth) -> Bool {
  claim result == is_in_month(moment, month, @clocks)
  claim every billed: Period {
    if not billed.has_given_dates and billed.month == month and identical(billed.clocks, @clocks) {
      result == billed.contains(moment)
    }
  }

  if moment < @clocks.start_of_day(month.first_day()) { return false }

  next = month.plus_months(1) else return true
  moment < @clocks.start_of_day(next.first_day())
}

// Whether a moment is at most two calendar months before or after `month`, by the same clocks.
pub fn Period.falls_near(self, moment: Moment, month: time.YearMonth) -> Bool {
  claim result == is_near_month(moment, month, @clocks)

  if month.plus_months(-2) is some(first) and moment < @clocks.start_of_day(first.first_day()) {
    return false
  }

  next = month.plus_months(3) else return true
  moment < @clocks.start_of_day(next.first_day())
}

// The offset tells apart the two hours on which clocks go back.
const printed_pattern = "%F %H:%M %:z"

// Writes a moment in local time, as a bill prints it.
pub fn Period.show(self, moment: Moment) -> Text { @clocks.format(printed_pattern, moment) }

// Reads a moment back from just the form that `Period.show` writes.
internal fn read_shown(text: Str) -> Moment? {
  // The pattern alone would also take other spacing, and numbers that have lost a zero.
  shape = text.bytes.map(byte => if byte.is_digit() { '0' } else { byte })
  if shape != "0000-00-00 00:00 +00:00" and shape != "0000-00-00 00:00 -00:00" { return none }

  zone.parse(printed_pattern, text)?.moment()
}

// A period starts at the first moment when its clocks show its first date, or have skipped past it.
pub proof fn starts_when_the_clocks_reach_its_date(period: Period, earlier: Moment) {
  claim period.clocks.to_local(period.start).date >= period.dates.from
  claim if earlier < period.start { period.clocks.to_local(earlier).date < period.dates.from }
}

// The dates of two calendar months meet if one follows the other, and they never overlap.
pub proof fn months_are_in_order(first: Period, second: Period) {
  require not first.has_given_dates, not second.has_given_dates
  claim if first.month.months_until(second.month) == 1 { first.dates.to == second.dates.from }
  claim if first.month < second.month { first.dates.to <= second.dates.from }
}

// No moment is left out between two periods whose dates meet.
pub proof fn periods_meet(first: Period, second: Period, moment: Moment) {
  require identical(first.clocks, second.clocks), first.dates.to == second.dates.from
  claim first.start_of(first.quarters) == second.start
  claim (first.contains(moment) or second.contains(moment))
    == (first.start <= moment < second.start_of(second.quarters))
}

// No moment is in two periods that share no day, however far apart they are.
pub proof fn periods_never_overlap(one: Period, other: Period, moment: Moment) {
  require identical(one.clocks, other.clocks), one.dates.to <= other.dates.from
  claim not (one.contains(moment) and other.contains(moment))
}
