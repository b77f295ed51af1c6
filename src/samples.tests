// Short ways for tests to write months, moments and periods.
import time
import tzdata
import ./period { Period }

pub fn month_of(text: Str) -> time.YearMonth { time.YearMonth.parse(text) else panic("a month") }

pub fn moment_of(text: Str) -> Moment { time.parse(text) else panic("a timestamp") }

pub fn period_of(month: Str, time_zone: Str = "UTC") -> Period {
  Period(month_of(month), tzdata.load(time_zone) else panic("a time zone"))
}
