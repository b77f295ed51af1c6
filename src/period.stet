// A billing month, as a row of quarter hours. Each is known by its index in that row, so an hour
// that the clocks repeat is still two different hours.
pub module

import time
import zone

pub const quarter_hour = 15m

// No calendar month is longer, whatever its clocks do.
pub type QuarterCount = Int where 1 <= it <= 32 * 96

pub type Period {
  pub readonly month: time.YearMonth,
  pub readonly start: Moment,
  pub readonly quarters: QuarterCount,
  clocks: zone.Zone,
} where time.min_millis <= start.ms() <= time.max_millis

pub data UnbillableMonth { month: time.YearMonth }

pub UnbillableMonth is Shown {
  fn text(self) -> Text {
    "{@month} can't be divided into quarter hours in the tariff's time zone"
  }
}

// Fails for the calendar's first and last years, and for the few months of long ago in which a
// zone's clocks moved by an odd number of minutes.
pub fn Period.new(month: time.YearMonth, take clocks: zone.Zone) -> Period fails UnbillableMonth {
  if month.year is 0 | 9999 { fail UnbillableMonth { month } }

  next = month.plus_months(1) else panic("only the year 9999 has a last month")
  start = clocks.start_of_day(month.first_day())
  length = clocks.start_of_day(next.first_day()) - start
  if length % quarter_hour != 0s { fail UnbillableMonth { month } }

  quarters = QuarterCount.of(length / quarter_hour) else fail UnbillableMonth { month }
  Period { month, start, quarters, clocks }
}

// When the quarter hour with this index starts. For `@quarters`, that's the end of the month.
pub fn Period.start_of(self, index: Int) -> Moment { @start + quarter_hour * index }

pub fn Period.contains(self, moment: Moment) -> Bool {
  @start <= moment and moment - @start < quarter_hour * @quarters
}

// What the site's clocks and calendar show when a quarter hour starts.
pub fn Period.local_time(self, index: Int) -> zone.LocalTime { @clocks.to_local(@start_of(index)) }

pub fn Period.month_of(self, moment: Moment) -> time.YearMonth {
  @clocks.to_local(moment).date.year_month()
}

// Writes a moment in local time. The offset tells apart the two hours on which clocks go back.
pub fn Period.show(self, moment: Moment) -> Text { @clocks.format("%F %H:%M %:z", moment) }
