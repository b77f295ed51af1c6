// Sorts imported energy into the tariff's bands.
pub module

import json { Json }
import time
import zone
import ./meter { Slot, imported_in }
import ./period { Dates, Period }
import ./times { Day, Span, TimeOfUse, is_in_span, time_of_use_at }
import ./units { IntervalKwh, Rate }

// An empty list could mean no times, or all that are left over.
pub type Spans = List<Span> where not it.is_empty(), "can't be empty"

// A band whose times are left out has all those that no other band names.
pub data Band { name: Text, rate: Rate, times: Spans? = none }

pub Band is Json { null_is_none = false }

// The order of the bands never settles an overlap, since that would hide a slip in the tariff.
pub type BadBands = no_band(TimeOfUse) | two_bands(TimeOfUse, Text, Text)

pub BadBands is Shown {
  fn text(self) -> Text {
    match self {
      :no_band(when) => "no energy band covers {when}"
      :two_bands(when, one, other) => "the energy bands \"{one}\" and \"{other}\" both cover {when}"
    }
  }
}

fn Band.names(self, when: TimeOfUse) -> Bool {
  @times is some(spans) and spans.any(span => span.covers(when))
}

pub fn Band.applies(self, bands: [Band], when: TimeOfUse) -> Bool {
  claim result == is_in_band(when, self, bands)

  if @times is none { not bands.any(band => band.names(when)) } else { @names(when) }
}

// A time is in a band if it's in one of the band's spans, or if the band's times are left out and
// the time is in nobody else's.
pub spec fn is_in_band(when: TimeOfUse, band: Band, bands: [Band]) -> Bool {
  match band.times {
    some(spans) => any span in spans { is_in_span(when, span) }
    none => every other in bands {
      if other.times is some(spans) {
        every span in spans { not is_in_span(when, span) }
      }
    }
  }
}

pub spec fn has_one_band(when: TimeOfUse, bands: [Band]) -> Bool {
  (any band in bands { is_in_band(when, band, bands) }) and every at, band in bands {
    every earlier in 0..at {
      not (is_in_band(when, bands[earlier], bands) and is_in_band(when, band, bands))
    }
  }
}

// A quarter hour of any kind of day in any month, but of a holiday only in a month that has one.
pub spec fn is_in_the_year(when: TimeOfUse, holidays: [time.Date]) -> Bool {
  0 <= when.minute < 24 * 60
    and when.minute % 15 == 0
    and if when.day == :holiday {
      any date in holidays { date.month == when.month }
    }
}

pub spec fn cover_the_year(bands: [Band], holidays: [time.Date]) -> Bool {
  every when: TimeOfUse {
    if is_in_the_year(when, holidays) { has_one_band(when, bands) }
  }
}

pub spec fn BadBands.time(self) -> TimeOfUse {
  match self {
    :no_band(when) | :two_bands(when, _, _) => when
  }
}

pub spec fn BadBands.is_true_of(self, bands: [Band]) -> Bool {
  match self {
    :no_band(when) => every band in bands { not is_in_band(when, band, bands) }
    :two_bands(when, one, other) => any at, band in bands {
      band.name == other and is_in_band(when, band, bands) and any earlier in 0..at {
        bands[earlier].name == one and is_in_band(when, bands[earlier], bands)
      }
    }
  }
}

// Returns the position of the one band that applies.
fn band_at(bands: [Band], when: TimeOfUse) -> Size fails BadBands {
  claim succeeds == has_one_band(when, bands)
  claim if fails refusal { refusal.time() == when and refusal.is_true_of(bands) }
  claim if succeeds {
    result < bands.size
      and every at, band in bands { is_in_band(when, band, bands) == (at == result) }
  }

  first = bands.find_where(band => band.applies(bands, when)) else fail BadBands.no_band(when)
  for other in first + 1..bands.size {
    if bands[other].applies(bands, when) {
      fail BadBands.two_bands(when, bands[first].name, bands[other].name)
    }
  }

  first
}

// Tries every time of the year, so that a tariff's hole in July is found in January.
pub fn check_bands(bands: [Band], holidays: [time.Date]) fails BadBands {
  claim succeeds == cover_the_year(bands, holidays)
  claim if fails refusal {
    is_in_the_year(refusal.time(), holidays) and refusal.is_true_of(bands)
  }

  for month in 1..13 {
    for at, day in Day.all {
      if day == :holiday and not holidays.any(date => date.month == month) { continue }
      for quarter in 0..96 {
        invariant are_covered_before(month, at, 15 * quarter, bands, holidays)

        _ = band_at(bands, TimeOfUse { month, day, minute: 15 * quarter })
      }
    }
  }
}

spec fn are_covered_before(
  month: Int,
  day: Int,
  minute: Int,
  bands: [Band],
  holidays: [time.Date],
) -> Bool {
  every when: TimeOfUse {
    is_before = when.month < month
      or when.month == month
        and (Int(when.day) < day or Int(when.day) == day and when.minute < minute)
    if is_before and is_in_the_year(when, holidays) { has_one_band(when, bands) }
  }
}

// Bands that passed `check_bands` have one for any moment, even on clocks that are off the quarter
// hour.
proof fn cover_every_moment(
  bands: [Band],
  holidays: [time.Date],
  moment: Moment,
  clocks: zone.Zone,
) {
  require cover_the_year(bands, holidays)
  claim has_one_band(time_of_use_at(moment, clocks, holidays), bands)

  // Spans start and end on quarter hours, so a time has the same bands as its quarter hour.
  when = time_of_use_at(moment, clocks, holidays)
  quarter = TimeOfUse { ..when, minute: when.minute / 15 * 15 }
  prove is_in_the_year(quarter, holidays)
}

pub proof fn cover_every_period(bands: [Band], holidays: [time.Date], period: Period) {
  claim if cover_the_year(bands, holidays) {
    every when in times_in(period, holidays) { has_one_band(when, bands) }
  } by {
    prove every index in 0..period.quarters {
      has_one_band(times_in(period, holidays)[index], bands)
    } by {
      cover_every_moment(bands, holidays, period.start_of(index), period.clocks)
    }
  }
}

// If there are holidays, the years of these days that have none.
internal fn stale_years(holidays: [time.Date], dates: Dates) -> List<time.Year> {
  require dates.from < dates.to
  claim lists_stale_years(result, holidays, dates)

  if holidays.is_empty() { return [] }

  dates.years().filter(year => not holidays.any(date => date.year == year))
}

internal spec fn lists_stale_years(
  years: [time.Year],
  holidays: [time.Date],
  dates: Dates,
) -> Bool {
  (every at in 1..years.size { years[at - 1] < years[at] }) and every year: time.Year {
    years.has(year)
      == (holidays.size > 0
        and dates.from.year <= year
        and time.Date { year, month: 1, day: 1 } < dates.to
        and every date in holidays { date.year != year })
  }
}

// The holidays among these days that are on a Saturday or a Sunday which some span names without
// `holiday`. A holiday isn't its weekday, so such a span leaves them out.
pub fn weekend_holidays(bands: [Band], holidays: [time.Date], dates: Dates) -> List<time.Date> {
  claim lists_weekend_holidays(result, bands, holidays, dates)

  dates.from.through(dates.to).filter(date => {
    day = times.weekday_of(date)
    date < dates.to and day is :sat | :sun and holidays.has(date) and omit_holidays_on(day, bands)
  })
}

fn omit_holidays_on(day: Day, bands: [Band]) -> Bool {
  claim result == is_named_without_holidays(day, bands)

  bands.any(band => {
    band.times is some(spans)
      and spans.any(span => span.days.has(day) and not span.days.has(:holiday))
  })
}

spec fn is_named_without_holidays(day: Day, bands: [Band]) -> Bool {
  any band in bands {
    band.times is some(spans) and any span in spans {
      (any named in span.days { named == day }) and every named in span.days { named != :holiday }
    }
  }
}

pub spec fn lists_weekend_holidays(
  listed: [time.Date],
  bands: [Band],
  holidays: [time.Date],
  dates: Dates,
) -> Bool {
  (every at in 1..listed.size { listed[at - 1] < listed[at] }) and every date: time.Date {
    // 1 January 1970 was a Thursday.
    is_left_out = match time.epoch_day(date).floor_mod(7) {
      2 => is_named_without_holidays(:sat, bands)
      3 => is_named_without_holidays(:sun, bands)
      else => false
    }

    listed.has(date) == (holidays.has(date) and dates.from <= date < dates.to and is_left_out)
  }
}

// The time of use of each of the period's quarter hours.
pub fn times_of_use(period: Period, holidays: [time.Date]) -> List<TimeOfUse> {
  claim result == times_in(period, holidays)

  prove every index in 0..period.quarters {
    TimeOfUse.of(period.local_time(index), holidays) == times_in(period, holidays)[index]
  } by {
    times.agrees_with_the_offset(period.start_of(index), period.clocks, holidays)
  }

  List.filled_by(period.quarters, index => TimeOfUse.of(period.local_time(index), holidays))
}

pub spec fn times_in(period: Period, holidays: [time.Date]) -> [TimeOfUse] {
  range_list(0, period.quarters)
    .map(index => time_of_use_at(period.start + 15m * index, period.clocks, holidays))
}

// What each slot imported in this band. `whens` has each slot's time of use.
pub fn Band.imports(self, bands: [Band], whens: [TimeOfUse], slots: [Slot]) -> List<IntervalKwh> {
  require whens.size == slots.size
  claim result == imports_under(self, bands, whens, slots)

  List.filled_by(slots.size, index => if @applies(bands, whens[index]) {
    imported_in(slots[index])
  } else {
    0
  })
}

// What was imported at the times when a band applies, and nothing at the others.
pub spec fn imports_under(
  band: Band,
  bands: [Band],
  whens: [TimeOfUse],
  slots: [Slot],
) -> [IntervalKwh] {
  range_list(0, min(whens.size, slots.size))
    .map(index => if is_in_band(whens[index], band, bands) { imported_in(slots[index]) } else { 0 })
}

// If each time has one band, the bands have every imported watt-hour once.
pub proof fn bands_lose_nothing(bands: [Band], whens: [TimeOfUse], slots: [Slot]) {
  require whens.size == slots.size, every when in whens { has_one_band(when, bands) }
  claim bands.sum(band => imports_under(band, bands, whens, slots).sum())
    == slots.sum(slot => imported_in(slot))

  // Adding up by band gives the same as by quarter hour, where just one band gets anything.
  sum_by_rows_or_columns(
    bands,
    range_list(0, slots.size),
    (band, index) => wh_under(band, index, bands, whens, slots),
    band => imports_under(band, bands, whens, slots).sum().units,
    index => meter.imported_in(slots.get(index) else none).units,
  )
}

spec fn wh_under(band: Band, index: Int, bands: [Band], whens: [TimeOfUse], slots: [Slot]) -> Int {
  if 0 <= index < min(whens.size, slots.size) and is_in_band(whens[index], band, bands) {
    imported_in(slots[index]).units
  } else {
    0
  }
}
