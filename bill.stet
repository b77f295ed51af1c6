// The library's entry point, which builds a bill. It reads no file and no clock.
pub module

part claims/one_bill, claims/two_bills

import time
import tzdata
import ./credit { BroughtForward, Charges, Credit }
import ./demand { Demand, PastPeak }
import ./energy
import ./limits { max_charges, max_demand_charge, max_energy, max_energy_charge, max_fixed_charge }
import ./limits { max_kw, max_penalty, max_quarters }
import ./lines { FixedLine, MeteredLine, SharedLine }
import ./meter { Reading, Slot, Totals }
import ./peak
import ./period { Dates, Period, dates_of, is_billable, is_during }
import ./power_factor { Factor }
import ./prices
import ./tariff { Tariff }
import ./units { Kvarh, Kwh, Money }

// A bill keeps everything that's needed to work it out again.
pub data Bill {
  tariff: Tariff,
  period: Period,
  slots: List<Slot>,
  usage: Totals,
  fixed_lines: List<FixedLine>,
  energy: List<lines.EnergyLine>,  // By the tariff's order of bands, and then by date.
  demand: Demand,
  demand_lines: List<SharedLine>,  // Each is for all of `demand.billed`.
  // What the tariff leaves out of `usage.reactive`, as drawn while exporting.
  ignored_reactive: Kvarh,
  power_factor: Factor?,
  excess_reactive: Kvarh,
  reactive_lines: List<SharedLine>,  // Each is for all of `excess_reactive`.
  charges: Charges,
  export_lines: List<MeteredLine>,
  credit: Credit,
  total: Money,
  missing: List<Moment>,                // The quarter hours that have no reading, in order.
  unknown_peaks: List<time.YearMonth>,  // The months in the ratchet's reach that have no peak.
  ignored_readings: Size,               // How many were outside the period.
  // If the tariff lists holidays, the years of the period's days that have none, in order.
  stale_holiday_years: List<time.Year>,
  // Use `stale_holiday_years`. This says whether it has any, and is kept for older callers.
  has_stale_holidays: Bool,
  // With a ratchet, the months from the bill's on whose peaks started before the period, in order.
  uncarried_peaks: List<time.YearMonth>,
  // The period's holidays on a Saturday or a Sunday that a span names without `holiday`, in order.
  weekend_holidays: List<time.Date>,
}

// The reactive energy that the power factor and the penalty are worked out from.
pub fn Bill.counted_reactive(self) -> Kvarh { @usage.reactive - @ignored_reactive }

// Use `lines.EnergyLine`. This second name is kept only for older callers.
pub type EnergyLine = lines.EnergyLine

pub data UnknownTimeZone { name: Text }

pub UnknownTimeZone is Shown {
  fn text(self) -> Text {
    "\"{@name}\" isn't a time zone's name, such as Europe/London"
  }
}

// Bills the calendar month, or if there are `dates`, the period between them.
// `brought_forward` is export credit from earlier bills, such as the last one's `credit.unused`.
//
// Missing readings don't stop a bill, so look at `missing` before you rely on its total.
pub fn build(
  take tariff: Tariff,
  month: time.YearMonth,
  readings: [Reading],
  history: [PastPeak],
  dates: Dates? = none,
  brought_forward: BroughtForward = 0,
) -> Bill
    fails UnknownTimeZone | demand.BadHistory | energy.BadBands | meter.BadReading | period.UnbillablePeriod | prices.BadChange {
  // Valid input always gets a bill, and the reason that's given for a refusal is true.
  claim never panics
  claim terminates
  claim succeeds == is_valid(old tariff, month, readings, history, dates)
  claim if fails UnknownTimeZone { name } {
    name == (old tariff).time_zone and tzdata.load(name) is none
  }

  claim if fails energy.BadBands(refusal) {
    energy.is_in_the_year(refusal.time(), (old tariff).holidays)
      and refusal.is_true_of((old tariff).energy)
  }

  claim if fails prices.BadChange(refusal) { refusal.is_true_of(old tariff) }
  claim if fails period.UnbillablePeriod(refusal) {
    tzdata.load((old tariff).time_zone) is some(clocks) and refusal.is_true_of(month, dates, clocks)
  }

  claim if fails demand.BadHistory(refusal) {
    tzdata.load((old tariff).time_zone) is some(clocks)
      and refusal.is_true_of(history, (old tariff).demand.ratchet, month, dates, clocks)
  }

  claim if fails meter.BadReading(refusal) {
    tzdata.load((old tariff).time_zone) is some(clocks)
      and refusal.is_true_of(readings, dates_of(month, dates), clocks)
  }

  claim if succeeds { result.tariff == old tariff and result.period.month == month }
  claim if succeeds {
    result.period.dates == dates_of(month, dates)
      and result.period.has_given_dates == (dates is not none)
  }

  claim if succeeds {
    identical(tzdata.load(result.tariff.time_zone), some(result.period.clocks))
  }

  claim if succeeds { result.accounts_for(readings) }
  claim if succeeds { result.reports_what_is_missing_from(readings) }
  claim if succeeds { result.prices_energy_once(readings) }
  claim if succeeds { result.prices_exports_once(readings) }
  claim if succeeds { result.bills_the_greatest_demand(history) }
  claim if succeeds { result.counts_reactive_as_the_tariff_says(readings) }
  claim if succeeds { result.shows_the_true_power_factor() }
  claim if succeeds { result.penalizes_only_the_excess() }
  claim if succeeds { result.shares_by_days() }
  claim if succeeds { result.adds_up() }
  claim if succeeds { result.has_true_notes(readings, history) }
  claim if succeeds { result.drops_no_earlier_peak(history) }

  // Each cent that's brought forward or earned comes off the total, or else is left over.
  claim if succeeds { result.credit.brought_forward == brought_forward }
  claim if succeeds {
    brought_forward + result.export_lines.sum(line => line.amount)
      == (result.charges.total() - result.total) + result.credit.unused
  }

  // However much credit there is, the utility gets its protected charges, and never owes anything.
  claim if succeeds {
    result.total
      >= credit.protected_part(result.charges, result.tariff.export_terms().protected)
      >= 0
  }

  // Whatever is left out, a site whose whole period meets the threshold pays no penalty.
  claim if succeeds { result.spares_a_good_power_factor() }

  clocks = tzdata.load(tariff.time_zone) else fail UnknownTimeZone { name: tariff.time_zone }
  period = Period(month, clocks, dates)
  energy.check_bands(tariff.energy, tariff.holidays)
  prices.check_changes(tariff)
  ratchet = tariff.demand.ratchet
  demand.check_history(period, history, ratchet)
  slots = meter.place(period, readings)
  usage = meter.totals(slots)

  energy_lines = lines.for_energy(tariff, period, slots)
  billed_demand = demand.decide(
    peak.measure(tariff.demand.window, period, slots),
    ratchet?.carry(month, history),
    tariff.demand.minimum_kw,
  )

  // limits.stet bounds each quantity, so no price or sum below can overflow.
  prove 0 <= billed_demand.measured.kw <= max_kw
  prove 0 <= billed_demand.billed <= max_kw
  prove energy_lines.sum(line => line.kwh) == usage.imported
  prove 0 <= energy_lines.sum(line => line.amount) <= max_energy_charge

  ignored_reactive = reactive_to_ignore(tariff.power_factor_terms(), slots)
  counted_reactive = usage.reactive - ignored_reactive
  prove 0 <= ignored_reactive <= usage.reactive
  prove 0 <= counted_reactive <= max_energy
  prove 0 <= usage.imported <= max_energy
  (factor, excess) =
    factor_and_excess(tariff.power_factor_terms().threshold, usage.imported, counted_reactive)
  prove 0 <= excess <= max_energy

  by_days = lines.by_days(tariff, period.dates, billed_demand.billed, excess)
  charges = add_up(by_days, energy_lines)
  exports = credit_exports(tariff, period, slots, charges, brought_forward)
  stale_holiday_years = energy.stale_years(tariff.holidays, period.dates)

  Bill {
    energy: energy_lines,
    demand: billed_demand,
    ignored_reactive,
    power_factor: factor,
    excess_reactive: excess,
    total: charges.total() - exports.credit.applied,
    charges,
    fixed_lines: by_days.fixed,
    demand_lines: by_days.demand,
    reactive_lines: by_days.reactive,
    export_lines: exports.lines,
    credit: exports.credit,
    missing: meter.missing(period, slots),
    unknown_peaks: ratchet?.unknown_months(month, history) else [],
    ignored_readings: readings.count(reading => not period.contains(reading.start)),
    has_stale_holidays: not stale_holiday_years.is_empty(),
    stale_holiday_years,
    uncarried_peaks: if ratchet is none { [] } else { demand.uncarried_months(period, history) },
    weekend_holidays: energy.weekend_holidays(tariff.energy, tariff.holidays, period.dates),
    usage,
    slots,
    period,
    tariff,
  }
}

fn reactive_to_ignore(terms: power_factor.Terms, slots: [Slot]) -> Kvarh {
  proved require slots.size <= max_quarters
  claim never panics

  match terms.while_exporting {
    :counted => 0
    :ignored => meter.exporting_reactive(slots)
  }
}

fn factor_and_excess(threshold: Factor, imported: Kwh, reactive: Kvarh) -> (Factor?, Kvarh) {
  // A period's totals are never so large that their squares overflow.
  proved require 0 <= imported <= max_energy and 0 <= reactive <= max_energy
  claim never panics

  (power_factor.measure(imported, reactive), power_factor.excess(threshold, imported, reactive))
}

fn add_up(by_days: lines.ByDays, energy: [lines.EnergyLine]) -> Charges {
  // No amount is negative, and limits.stet bounds each charge, so no sum overflows.
  proved require (every line in by_days.fixed { line.amount >= 0 })
    and by_days.fixed.sum(line => line.amount) <= max_fixed_charge
  proved require (every line in energy { line.amount >= 0 })
    and energy.sum(line => line.amount) <= max_energy_charge
  proved require (every line in by_days.demand { line.amount >= 0 })
    and by_days.demand.sum(line => line.amount) <= max_demand_charge
  proved require (every line in by_days.reactive { line.amount >= 0 })
    and by_days.reactive.sum(line => line.amount) <= max_penalty
  claim never panics
  claim result.fixed + result.energy + result.demand + result.reactive <= max_charges

  Charges {
    fixed: by_days.fixed.sum(line => line.amount),
    energy: energy.sum(line => line.amount),
    demand: by_days.demand.sum(line => line.amount),
    reactive: by_days.reactive.sum(line => line.amount),
  }
}

data Exports { lines: List<MeteredLine>, credit: Credit }

// The credit is added up, and applied once to all the charges.
fn credit_exports(
  tariff: Tariff,
  period: Period,
  slots: [Slot],
  charges: Charges,
  brought_forward: BroughtForward,
) -> Exports {
  require slots.size == period.quarters
  proved require charges.fixed + charges.energy + charges.demand + charges.reactive <= max_charges
  claim never panics
  claim lines.are_metered(
    result.lines,
    :export,
    slots.map(slot => meter.exported_in(slot)),
    tariff,
    period,
  )
  claim result.credit.exported == slots.sum(slot => meter.exported_in(slot))
  claim result.credit.exported == result.lines.sum(line => line.kwh)
  claim result.credit.earned == result.lines.sum(line => line.amount)
  claim result.credit.brought_forward == brought_forward
  claim result.credit.is_fair(tariff.export_terms(), charges)

  exported = slots.map(slot => meter.exported_in(slot))
  found = lines.metered(:export, exported, tariff, period)
  earned = found.sum(line => line.amount)
  Exports {
    lines: found,
    credit: credit.apply(tariff.export_terms(), exported.sum(), earned, charges, brought_forward),
  }
}
