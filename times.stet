// The times of use that a tariff can name, such as summer weekdays from 14:00 to 19:00.
pub module

import time
import zone

// A holiday is a kind of day by itself, so a span that lists only weekdays leaves it out.
pub type Day = mon | tue | wed | thu | fri | sat | sun | holiday

// A date's day of the week, even if it's a holiday.
internal fn weekday_of(date: time.Date) -> Day { Day.all[date.weekday() - 1] }

// Minutes since midnight, up to 24:00. A reading can't be split, so it's on a quarter hour.
pub type Minute = Int where 0 <= it <= 1440 and it % 15 == 0
pub data ClockTime { minute: Minute }

fn clock_text(minute: Int) -> Text { "{(minute / 60).zero_pad(2)}:{(minute % 60).zero_pad(2)}" }

pub ClockTime is Shown, FromText {
  misfit = "must be a quarter hour from 00:00 to 24:00"

  fn text(self) -> Text { clock_text(@minute) }

  fn read(text: Str) -> ClockTime? {
    if text == "24:00" { return ClockTime { minute: 1440 } }
    if text.size != 5 { return none }

    parsed = try time.TimeOfDay.parse(text)
    ClockTime { minute: try Minute.of(parsed.hour * 60 + parsed.minute) }
  }
}

// All that an energy band may ask about a quarter hour.
pub data TimeOfUse { month: time.Month, day: Day, minute: Int }

pub TimeOfUse is Shown {
  fn text(self) -> Text {
    "{@day.name} {clock_text(@minute)} in {time.month_names[@month - 1]}"
  }
}

pub fn TimeOfUse.of(local: zone.LocalTime, holidays: [time.Date]) -> TimeOfUse {
  TimeOfUse {
    month: local.date.month,
    day: if holidays.has(local.date) { :holiday } else { weekday_of(local.date) },
    minute: local.time.hour * 60 + local.time.minute,
  }
}

// A moment's time of use, worked out from the zone's offset and not by `TimeOfUse.of`.
pub spec fn time_of_use_at(moment: Moment, clocks: zone.Zone, holidays: [time.Date]) -> TimeOfUse {
  opaque

  shown = moment + 1s * clocks.offset_at(moment).seconds
  date = time.date(shown)

  // 1 January 1970 was a Thursday.
  weekday: Day = match time.epoch_day(date).floor_mod(7) {
    0 => :thu
    1 => :fri
    2 => :sat
    3 => :sun
    4 => :mon
    5 => :tue
    else => :wed
  }

  TimeOfUse {
    month: date.month,
    day: if any holiday in holidays { holiday == date } { :holiday } else { weekday },
    minute: time.time_of_day(shown).ms_since_midnight() / 60_000,
  }
}

pub proof fn agrees_with_the_offset(moment: Moment, clocks: zone.Zone, holidays: [time.Date]) {
  require time.min_millis <= moment.ms() <= time.max_millis
  claim TimeOfUse.of(clocks.to_local(moment), holidays) == time_of_use_at(moment, clocks, holidays)
}

pub type Months = List<time.Month> where not it.is_empty(), "can't be empty"
pub type Days = List<Day> where not it.is_empty(), "can't be empty"

// A span can't cross midnight, since "Friday, 22:00 to 06:00" could mean either of two mornings.
pub data Span {
  months: Months = [1, 2, 3, 4, 5, 6, 7, 8, 9, 10, 11, 12],
  days: Days = [:mon, :tue, :wed, :thu, :fri, :sat, :sun, :holiday],
  from: ClockTime = ClockTime { minute: 0 },
  to: ClockTime = ClockTime { minute: 1440 },
} where from.minute < to.minute, "must end after it starts, so split a night in two at 24:00"

// A span includes its start, and not its end.
pub fn Span.covers(self, when: TimeOfUse) -> Bool {
  claim result == is_in_span(when, self)

  @months.has(when.month) and @days.has(when.day) and @from.minute <= when.minute < @to.minute
}

pub spec fn is_in_span(when: TimeOfUse, span: Span) -> Bool {
  (any month in span.months { month == when.month })
    and (any day in span.days { day == when.day })
    and not (when.minute < span.from.minute or when.minute >= span.to.minute)
}
