// Finds the month's highest sustained draw.
pub module

import ./meter { Slot, imported_in }
import ./period { Period }
import ./units { Kw }

pub type Minutes = Int where it == 15 or it == 30 or it == 60, "must be 15, 30 or 60"

// Rolling windows start at every quarter hour. Fixed ones lie end to end from the month's start.
pub type Alignment = rolling | fixed

// How long a draw has to last to count in full.
pub data Window { minutes: Minutes = 15, alignment: Alignment = :rolling }

// The average draw from `start` until `end`.
pub data Peak { kw: Kw, start: Moment, end: Moment }

pub fn Window.can_start_at(self, index: Int) -> Bool {
  @alignment == :rolling or index % (@minutes / 15) == 0
}

// What's missing from a window, or lies past the month's end, counts as no draw. So a gap never
// makes a short burst look sustained.
pub fn Window.draw_from(self, slots: [Slot], first: Size) -> Kw {
  require first < slots.size
  claim result >= 0
  claim result.units * @minutes
    == 60 * slots[first..].first_items(@minutes / 15).sum(slot => imported_in(slot).units)

  energy = slots[first..].first_items(@minutes / 15).sum(slot => imported_in(slot).units)
  Kw.units(energy * (60 / @minutes))
}

// Of windows that tie, the earliest sets the peak.
pub fn measure(window: Window, period: Period, slots: [Slot]) -> Peak {
  require slots.size == period.quarters
  claim is_measured(result, window, period, slots)

  var best = 0
  for first in 1..slots.size {
    invariant 0 <= best < first and is_highest(best, first, window, slots)

    if not window.can_start_at(first) { continue }
    if window.draw_from(slots, first) > window.draw_from(slots, best) { best = first }
  }

  Peak {
    kw: window.draw_from(slots, best),
    start: period.start_of(best),
    end: period.start_of(min(best + window.minutes / 15, slots.size)),
  }
}

// The peak names a window of the month that drew just that much, and is the first of the highest.
pub spec fn is_measured(peak: Peak, window: Window, period: Period, slots: [Slot]) -> Bool {
  any best in 0..slots.size {
    is_highest(best, slots.size, window, slots)
      and peak.kw == window.draw_from(slots, best)
      and peak.start == period.start_of(best)
      and peak.end == period.start_of(min(best + window.minutes / 15, slots.size))
  }
}

// Whether the window at `best` is the first of the highest, among those that start before `end`.
pub spec fn is_highest(best: Int, end: Int, window: Window, slots: [Slot]) -> Bool {
  0 <= best < end <= slots.size and window.can_start_at(best) and every other in 0..end {
    if window.can_start_at(other) {
      window.draw_from(slots, other) <= window.draw_from(slots, best)
        and if other < best {
          window.draw_from(slots, other) != window.draw_from(slots, best)
        }
    }
  }
}
