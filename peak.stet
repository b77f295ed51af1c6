// Finds the period's highest sustained draw.
pub module

import ./meter { Slot, imported_in }
import ./period { Period }
import ./units { Kw }

pub type Minutes = Int where it == 15 or it == 30 or it == 60, "must be 15, 30 or 60"

// Rolling windows start at every quarter hour. Fixed ones lie end to end from the period's start.
pub type Alignment = rolling | fixed

// How long a draw has to last to count in full.
pub data Window { minutes: Minutes = 15, alignment: Alignment = :rolling }

// The average draw in the window from `start`. It lasts until `end`, unless the period's end cut it
// short, and then the rest counts as no draw.
pub data Peak { kw: Kw, start: Moment, end: Moment }

pub fn Window.can_start_at(self, index: Int) -> Bool {
  claim result == is_a_start(index, self)

  @alignment == :rolling or index % (@minutes / 15) == 0
}

// By the minutes since the period began, a fixed window starts where a whole number of them end.
pub spec fn is_a_start(index: Int, window: Window) -> Bool {
  minutes = 15 * index
  match window.alignment {
    :rolling => true
    :fixed => match window.minutes {
      15 => true
      30 => minutes % 30 == 0
      else => minutes % 60 == 0
    }
  }
}

// What's missing from a window, or lies past the period's end, counts as no draw. So a gap never
// makes a short burst look sustained.
pub fn Window.draw_from(self, slots: [Slot], first: Size) -> Kw {
  require first < slots.size
  claim result >= 0
  claim result.units * @minutes
    == 60 * slots[first..].first_items(@minutes / 15).sum(slot => imported_in(slot).units)

  claim result.units == watts_from(first, self, slots)

  energy = slots[first..].first_items(@minutes / 15).sum(slot => imported_in(slot).units)
  Kw.units(energy * (60 / @minutes))
}

// A window's average draw, with each length of window written out.
pub spec fn watts_from(first: Int, window: Window, slots: [Slot]) -> Int {
  match window.minutes {
    15 => 4 * wh_at(first, slots)
    30 => 2 * (wh_at(first, slots) + wh_at(first + 1, slots))
    else => wh_at(first, slots)
      + wh_at(first + 1, slots)
      + wh_at(first + 2, slots)
      + wh_at(first + 3, slots)
  }
}

pub spec fn wh_at(index: Int, slots: [Slot]) -> Int {
  if 0 <= index < slots.size and slots[index] is some(reading) { reading.imported.units } else { 0 }
}

// Of windows that tie, the earliest sets the peak.
pub fn measure(window: Window, period: Period, slots: [Slot]) -> Peak {
  require slots.size == period.quarters
  claim is_measured(result, window, period, slots)

  var best = 0
  for first in 1..slots.size {
    invariant 0 <= best < first and is_highest(best, first, window, slots)

    if not window.can_start_at(first) { continue }
    if window.draw_from(slots, first) > window.draw_from(slots, best) { best = first }
  }

  Peak {
    kw: window.draw_from(slots, best),
    start: period.start_of(best),
    end: period.start_of(min(best + window.minutes / 15, slots.size)),
  }
}

// The peak names a window of the period that drew just that much, and is the first of the highest.
pub spec fn is_measured(peak: Peak, window: Window, period: Period, slots: [Slot]) -> Bool {
  any best in 0..slots.size {
    is_highest(best, slots.size, window, slots)
      and peak.kw.units == watts_from(best, window, slots)
      and peak.start == period.start + 15m * best
      and peak.end == period.start + 1m * min(15 * best + window.minutes, 15 * slots.size)
  }
}

// Whether the window at `best` is the first of the highest, among those that start before `end`.
pub spec fn is_highest(best: Int, end: Int, window: Window, slots: [Slot]) -> Bool {
  0 <= best < end <= slots.size and is_a_start(best, window) and every other in 0..end {
    if is_a_start(other, window) {
      watts_from(other, window, slots) <= watts_from(best, window, slots)
        and if other < best {
          watts_from(other, window, slots) != watts_from(best, window, slots)
        }
    }
  }
}

// However the windows lie, no quarter hour escapes them all, and the peak is never above what the
// site drew in its busiest one.
pub proof fn is_within_the_readings(peak: Peak, window: Window, period: Period, slots: [Slot]) {
  require is_measured(peak, window, period, slots)
  claim every index in 0..slots.size { 60 * wh_at(index, slots) <= peak.kw.units * window.minutes }
  claim any index in 0..slots.size { peak.kw.units <= 4 * wh_at(index, slots) }
}
