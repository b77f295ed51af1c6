// The times of use that a tariff can name, such as summer weekdays from 14:00 to 19:00.
pub module

import time
import zone

// A holiday is a kind of day by itself, so a span that lists only weekdays leaves it out.
pub type Day = mon | tue | wed | thu | fri | sat | sun | holiday

// Minutes since midnight, up to 24:00. A reading can't be split, so it's on a quarter hour.
pub type Minute = Int where 0 <= it <= 1440 and it % 15 == 0
pub data ClockTime { minute: Minute }

pub ClockTime is Shown, FromText {
  misfit = "must be a quarter hour from 00:00 to 24:00"

  fn text(self) -> Text { "{(@minute / 60).zero_pad(2)}:{(@minute % 60).zero_pad(2)}" }

  fn read(text: Str) -> ClockTime? {
    if text == "24:00" { return ClockTime { minute: 1440 } }
    if text.size != 5 { return none }

    parsed = try time.TimeOfDay.parse(text)
    ClockTime { minute: try Minute.of(parsed.hour * 60 + parsed.minute) }
  }
}

// All that an energy band may ask about a quarter hour.
pub data TimeOfUse { month: time.Month, day: Day, minute: Int }

pub TimeOfUse is Shown {
  fn text(self) -> Text {
    clock = "{(@minute / 60).zero_pad(2)}:{(@minute % 60).zero_pad(2)}"
    "{@day.name} {clock} in {time.month_names[@month - 1]}"
  }
}

pub fn TimeOfUse.of(local: zone.LocalTime, holidays: [time.Date]) -> TimeOfUse {
  TimeOfUse {
    month: local.date.month,
    day: if holidays.has(local.date) { :holiday } else { Day.all[local.date.weekday() - 1] },
    minute: local.time.hour * 60 + local.time.minute,
  }
}

pub type Months = List<time.Month> where not it.is_empty(), "can't be empty"
pub type Days = List<Day> where not it.is_empty(), "can't be empty"

// A span can't cross midnight, since "Friday, 22:00 to 06:00" could mean either of two mornings.
pub data Span {
  months: Months = [1, 2, 3, 4, 5, 6, 7, 8, 9, 10, 11, 12],
  days: Days = [:mon, :tue, :wed, :thu, :fri, :sat, :sun, :holiday],
  from: ClockTime = ClockTime { minute: 0 },
  to: ClockTime = ClockTime { minute: 1440 },
} where from.minute < to.minute, "must end after it starts, so split a night in two at 24:00"

// A span includes its start, and not its end.
pub fn Span.covers(self, when: TimeOfUse) -> Bool {
  @months.has(when.month) and @days.has(when.day) and @from.minute <= when.minute < @to.minute
}
