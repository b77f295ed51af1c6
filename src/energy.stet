// Sorts imported energy into the tariff's bands.
pub module

import time
import ./meter { Slot, imported_in }
import ./period { Period }
import ./times { Day, Span, TimeOfUse, is_in_span, time_of_use_at }
import ./units { Kwh, Rate }

// A band with no times has all those that no other band names.
pub data Band { name: Text, rate: Rate, times: List<Span> = [] }

// The order of the bands never settles an overlap, since that would hide a slip in the tariff.
pub type BadBands = no_band(TimeOfUse) | two_bands(TimeOfUse, Text, Text)

pub BadBands is Shown {
  fn text(self) -> Text {
    match self {
      :no_band(when) => "no energy band covers {when}"
      :two_bands(when, one, other) => "the energy bands \"{one}\" and \"{other}\" both cover {when}"
    }
  }
}

fn Band.names(self, when: TimeOfUse) -> Bool { @times.any(span => span.covers(when)) }

pub fn Band.applies(self, bands: [Band], when: TimeOfUse) -> Bool {
  claim result == is_in_band(when, self, bands)

  if @times.is_empty() { not bands.any(band => band.names(when)) } else { @names(when) }
}

// A time is in a band if it's in one of the band's spans, or if the band has none and the time is
// in nobody else's.
pub spec fn is_in_band(when: TimeOfUse, band: Band, bands: [Band]) -> Bool {
  (any span in band.times { is_in_span(when, span) })
    or band.times.size == 0 and every other in bands {
      every span in other.times { not is_in_span(when, span) }
    }
}

// Returns the position of the one band that applies.
fn band_at(bands: [Band], when: TimeOfUse) -> Size fails BadBands {
  claim if succeeds {
    result < bands.size
      and every at, band in bands { is_in_band(when, band, bands) == (at == result) }
  }

  first = bands.find_where(band => band.applies(bands, when)) else fail BadBands.no_band(when)
  for other in first + 1..bands.size {
    if bands[other].applies(bands, when) {
      fail BadBands.two_bands(when, bands[first].name, bands[other].name)
    }
  }

  first
}

// Tries every time of the year, so that a tariff's hole in July is found in January.
pub fn check_bands(bands: [Band], holidays: [time.Date]) fails BadBands {
  for month in 1..=12 {
    for day in Day.all {
      if day == :holiday and not holidays.any(date => date.month == month) { continue }
      for minute in 0..1440 by 15 { _ = band_at(bands, TimeOfUse { month, day, minute }) }
    }
  }
}

// The time of use of each of the month's quarter hours.
pub fn times_of_use(period: Period, holidays: [time.Date]) -> List<TimeOfUse> {
  claim result == times_in(period, holidays)

  prove every index in 0..period.quarters {
    TimeOfUse.of(period.local_time(index), holidays) == times_in(period, holidays)[index]
  } by {
    times.agrees_with_the_offset(period.start_of(index), period.clocks, holidays)
  }

  List.filled_by(period.quarters, index => TimeOfUse.of(period.local_time(index), holidays))
}

pub spec fn times_in(period: Period, holidays: [time.Date]) -> [TimeOfUse] {
  range_list(0, period.quarters)
    .map(index => time_of_use_at(period.start + 15m * index, period.clocks, holidays))
}

// Returns the energy that was imported in each band. `whens` has each slot's time of use.
pub fn by_band(bands: [Band], whens: [TimeOfUse], slots: [Slot]) -> List<Kwh> fails BadBands {
  require whens.size == slots.size

  // Each band gets what was imported while it applied, and together they get everything once.
  claim if succeeds {
    result.size == bands.size
      and every at, band in bands { result[at] == imported_under(band, bands, whens, slots) }
  }

  claim if succeeds { result.sum() == slots.sum(slot => imported_in(slot)) }

  var energy = List<Kwh>.filled(bands.size, 0)
  for index, slot in slots {
    invariant energy.size == bands.size and every at, band in bands {
      energy[at] == imported_under(band, bands, whens[..index], slots[..index])
    }

    energy[band_at(bands, whens[index])] += imported_in(slot)
  }

  energy
}

// What was imported at the times when a band applies.
pub spec fn imported_under(band: Band, bands: [Band], whens: [TimeOfUse], slots: [Slot]) -> Kwh {
  range_list(0, min(whens.size, slots.size))
    .sum(index => if is_in_band(whens[index], band, bands) { imported_in(slots[index]) } else { 0 })
}
