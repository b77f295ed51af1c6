// Sets a meter's readings against the quarter hours of a period, and finds those that are missing.
pub module

import time
import zone
import ./limits { max_reading_units }
import ./period { Dates, Period, is_during, quarter_hour }
import ./units { IntervalKvarh, IntervalKwh, Kvarh, Kwh }

// What the meter recorded in the quarter hour from `start`.
pub data Reading {
  start: Moment,
  imported: IntervalKwh,
  exported: IntervalKwh = 0,
  reactive: IntervalKvarh = 0,  // Lagging only.
}

pub spec fn Reading.is_exporting(self) -> Bool { @exported > @imported }

// A quarter hour's reading, or none if it's missing.
pub type Slot = Reading?

// Either of these could bill some energy twice, since there's no telling what the readings share.
pub type BadReading = off_the_quarter_hour(Moment) | repeated(Moment)

pub BadReading is Shown {
  fn text(self) -> Text {
    match self {
      :off_the_quarter_hour(start) =>
        "the reading at {time.Timestamp.of(start)} is off the quarter hour"
      :repeated(start) => "there's more than one reading at {time.Timestamp.of(start)}"
    }
  }
}

// The period's readings are all on its quarter hours, and no two are on the same one.
pub spec fn are_valid(readings: [Reading], dates: Dates, clocks: zone.Zone) -> Bool {
  every at, reading in readings {
    if is_during(reading.start, dates, clocks) {
      (reading.start - clocks.start_of_day(dates.from)) % 15m == 0s
        and every earlier in 0..at { readings[earlier].start != reading.start }
    }
  }
}

pub spec fn BadReading.is_true_of(
  self,
  readings: [Reading],
  dates: Dates,
  clocks: zone.Zone,
) -> Bool {
  match self {
    :off_the_quarter_hour(start) => is_during(start, dates, clocks)
      and (start - clocks.start_of_day(dates.from)) % 15m != 0s
      and any reading in readings { reading.start == start }
    :repeated(start) =>
      is_during(start, dates, clocks) and readings.count(reading => reading.start == start) > 1
  }
}

// A missing reading is never estimated, so nothing is billed for it.
pub fn imported_in(slot: Slot) -> IntervalKwh {
  claim if slot is some(reading) { result == reading.imported } else { result == 0 }

  slot?.imported else 0
}

pub fn exported_in(slot: Slot) -> IntervalKwh {
  claim if slot is some(reading) { result == reading.exported } else { result == 0 }

  slot?.exported else 0
}

fn reactive_in(slot: Slot) -> IntervalKvarh { slot?.reactive else 0 }

fn exporting_reactive_in(slot: Slot) -> IntervalKvarh {
  if exported_in(slot) > imported_in(slot) { reactive_in(slot) } else { 0 }
}

// Returns a slot for each quarter hour of the period. The readings may come in any order, and those
// outside it are left out.
pub fn place(period: Period, readings: [Reading]) -> List<Slot> fails BadReading {
  claim succeeds == are_valid(readings, period.dates, period.clocks)
  claim if fails refusal { refusal.is_true_of(readings, period.dates, period.clocks) }
  claim if succeeds { is_placed(result, period, readings) }

  // No watt-hour or var-hour of the period is lost, or counted twice.
  claim if succeeds {
    result.sum(slot => imported_in(slot)) == imported_during(period, readings)
      and result.sum(slot => exported_in(slot)) == exported_during(period, readings)
      and result.sum(slot => reactive_in(slot)) == reactive_during(period, readings)
      and result.sum(slot => exporting_reactive_in(slot))
        == exporting_reactive_during(period, readings)
  }

  var slots = List<Slot>.filled(period.quarters, none)
  for at, reading in readings {
    invariant is_placed(slots, period, readings[..at])
    invariant are_valid(readings[..at], period.dates, period.clocks)

    // A reading only ever fills an empty slot, so each total grows by just that reading.
    invariant slots.sum(slot => imported_in(slot)) == imported_during(period, readings[..at])
    invariant slots.sum(slot => exported_in(slot)) == exported_during(period, readings[..at])
    invariant slots.sum(slot => reactive_in(slot)) == reactive_during(period, readings[..at])
    invariant slots.sum(slot => exporting_reactive_in(slot))
      == exporting_reactive_during(period, readings[..at])

    if not period.contains(reading.start) { continue }

    index = (reading.start - period.start) / quarter_hour
    if period.start_of(index) != reading.start {
      fail BadReading.off_the_quarter_hour(reading.start)
    }

    if slots[index] is not none { fail BadReading.repeated(reading.start) }
    slots[index] = reading
  }

  slots
}

// Each slot holds the reading that starts when it does, and is empty only if there isn't one.
pub spec fn is_placed(slots: [Slot], period: Period, readings: [Reading]) -> Bool {
  slots.size == period.quarters and every index, slot in slots {
    match slot {
      some(reading) => reading.start == period.start_of(index) and readings.has(reading)
      none => every reading in readings { reading.start != period.start_of(index) }
    }
  }
}

pub spec fn imported_during(period: Period, readings: [Reading]) -> Kwh {
  readings.sum(reading => if period.contains(reading.start) { reading.imported } else { 0 })
}

pub spec fn exported_during(period: Period, readings: [Reading]) -> Kwh {
  readings.sum(reading => if period.contains(reading.start) { reading.exported } else { 0 })
}

pub spec fn reactive_during(period: Period, readings: [Reading]) -> Kvarh {
  readings.sum(reading => if period.contains(reading.start) { reading.reactive } else { 0 })
}

pub spec fn exporting_reactive_during(period: Period, readings: [Reading]) -> Kvarh {
  readings.sum(reading => if period.contains(reading.start) and reading.is_exporting() {
    reading.reactive
  } else {
    0
  })
}

// The same readings, but for the reactive energy of those that are exporting.
pub spec fn differ_only_while_exporting(readings: [Reading], others: [Reading]) -> Bool {
  readings.size == others.size and every at, reading in readings {
    other = others[at]
    other.start == reading.start
      and other.imported == reading.imported
      and other.exported == reading.exported
      and (other.reactive == reading.reactive or reading.is_exporting())
  }
}

pub proof fn have_the_same_totals(period: Period, readings: [Reading], others: [Reading]) {
  require differ_only_while_exporting(readings, others)
  claim imported_during(period, readings) == imported_during(period, others)
  claim exported_during(period, readings) == exported_during(period, others)
  claim reactive_during(period, readings) - exporting_reactive_during(period, readings)
    == reactive_during(period, others) - exporting_reactive_during(period, others)

  last = readings.size - 1
  if last >= 0 {
    have_the_same_totals(period, readings[..last], others[..last])
  }
}

pub proof fn have_the_same_flows(
  period: Period,
  readings: [Reading],
  others: [Reading],
  slots: [Slot],
  other_slots: [Slot],
) {
  require differ_only_while_exporting(readings, others)
  require are_valid(readings, period.dates, period.clocks)
  require is_placed(slots, period, readings), is_placed(other_slots, period, others)
  claim flow_the_same(slots, other_slots)
}

// Each quarter hour imports and exports as much in one list as in the other.
pub spec fn flow_the_same(slots: [Slot], others: [Slot]) -> Bool {
  slots.size == others.size and every index, slot in slots {
    imported_in(slot) == imported_in(others[index])
      and exported_in(slot) == exported_in(others[index])
  }
}

// Two periods whose dates meet share out all that was imported from the start of one to the end of
// the other.
pub proof fn periods_lose_nothing(first: Period, second: Period, readings: [Reading]) {
  require identical(first.clocks, second.clocks), first.dates.to == second.dates.from
  claim imported_during(first, readings) + imported_during(second, readings)
    == imported_between(first.start, second.start_of(second.quarters), readings)
}

pub spec fn imported_between(start: Moment, end: Moment, readings: [Reading]) -> Kwh {
  readings.sum(reading => if start <= reading.start < end { reading.imported } else { 0 })
}

// Returns the start of each quarter hour that has no reading, in order.
pub fn missing(period: Period, slots: [Slot]) -> List<Moment> {
  require slots.size == period.quarters
  claim every index, slot in slots { result.has(period.start_of(index)) == (slot is none) }
  claim result.size == slots.count(slot => slot is none)
  claim is_in_order(result)
  claim every start in result {
    any index in 0..slots.size { start == period.start_of(index) }
  }

  var starts = List<Moment>()
  for index, slot in slots {
    invariant is_in_order(starts)
      and every start in starts { start + 15m <= period.start_of(index) }

    if slot is none { starts.push(period.start_of(index)) }
  }

  starts
}

// Each quarter hour has ended by the time that the next one starts.
pub spec fn is_in_order(starts: [Moment]) -> Bool {
  every at in 1..starts.size { starts[at - 1] + 15m <= starts[at] }
}

// Quarter hours that follow one another, and that all have no reading.
pub data Gap { start: Moment, end: Moment, quarters: Size }

// Joins missing quarter hours into gaps.
pub fn gaps(missing_starts: [Moment]) -> List<Gap> {
  claim are_gaps_of(result, missing_starts)

  var found = List<Gap>()
  for at, start in missing_starts {
    invariant if found.last() is some(gap) { at > 0 and gap.end == missing_starts[at - 1] + 15m }

    end = start + quarter_hour
    if edit found.last() is some(gap) and gap.end == start {
      gap.end = end
      gap.quarters += 1
    } else {
      found.push(Gap { start, end, quarters: 1 })
    }
  }

  found
}

// The gaps cover just the missing quarter hours, and each has its true length. If those are in
// order, so are the gaps, and no two touch.
pub spec fn are_gaps_of(gaps: [Gap], starts: [Moment]) -> Bool {
  gaps.sum(gap => gap.quarters) == starts.size
    and (every gap in gaps {
      gap.quarters > 0 and gap.end == gap.start + 15m * gap.quarters
    })
    and (every moment: Moment {
      (any gap in gaps { gap.start <= moment < gap.end })
        == any start in starts { start <= moment < start + 15m }
    })
    and if is_in_order(starts) {
      every at in 1..gaps.size { gaps[at - 1].end < gaps[at].start }
    }
}

pub data Totals { imported: Kwh, exported: Kwh, reactive: Kvarh }

pub fn totals(slots: [Slot]) -> Totals {
  // These only rule out overflow. `bill.build` claims the totals themselves.
  claim 0 <= result.imported.units <= max_reading_units * slots.size
  claim 0 <= result.exported.units <= max_reading_units * slots.size
  claim 0 <= result.reactive.units <= max_reading_units * slots.size

  Totals {
    imported: slots.sum(slot => imported_in(slot)),
    exported: slots.sum(slot => exported_in(slot)),
    reactive: slots.sum(slot => reactive_in(slot)),
  }
}

// Adds up the quarter hours that start during these dates. `amounts` has one for each slot.
pub fn total_during(dates: Dates, period: Period, amounts: [IntervalKwh]) -> Kwh {
  require amounts.size == period.quarters
  claim never panics
  claim result == sum_during(dates, period, amounts)
  claim 0 <= result.units <= max_reading_units * amounts.size

  (start, end) = (period.clocks.start_of_day(dates.from), period.clocks.start_of_day(dates.to))
  var total: Kwh = 0
  for index, amount in amounts {
    if start <= period.start_of(index) < end { total += amount }
  }

  total
}

pub spec fn sum_during(dates: Dates, period: Period, amounts: [IntervalKwh]) -> Kwh {
  range_list(0, amounts.size)
    .sum(index => if is_during(period.start + 15m * index, dates, period.clocks) {
      amounts[index]
    } else {
      0
    })
}

// Cutting some of a period's days in two loses no quarter hour, and repeats none.
pub proof fn days_lose_nothing(
  dates: Dates,
  cut: time.Date,
  period: Period,
  amounts: [IntervalKwh],
) {
  require amounts.size == period.quarters
  require period.dates.from <= dates.from <= cut < dates.to <= period.dates.to
  claim sum_during(Dates { ..dates, to: cut }, period, amounts)
      + sum_during(Dates { ..dates, from: cut }, period, amounts)
    == sum_during(dates, period, amounts)

  prove period.clocks.start_of_day(dates.from) <= period.clocks.start_of_day(cut)
  prove dates.to == period.dates.to
    or period.clocks.start_of_day(cut) <= period.clocks.start_of_day(dates.to)
}

// The reactive energy of the quarter hours that export more than they import.
pub fn exporting_reactive(slots: [Slot]) -> Kvarh {
  claim 0 <= result <= slots.sum(slot => reactive_in(slot))

  slots.sum(slot => exporting_reactive_in(slot))
}
