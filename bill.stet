// The library's entry point, which builds a bill. It reads no file and no clock.
pub module

import time
import tzdata
import ./credit { BroughtForward, Charges, Credit }
import ./demand { Demand, PastPeak }
import ./energy
import ./lines { FixedLine, MeteredLine, SharedLine }
import ./meter { Reading, Slot, Totals }
import ./peak
import ./period { Dates, Period, dates_of, is_billable, is_during }
import ./power_factor { Factor }
import ./prices
import ./tariff { Tariff }
import ./units { Kvarh, Kw, Kwh, Money }

// A bill keeps everything that's needed to work it out again.
pub data Bill {
  tariff: Tariff,
  period: Period,
  slots: List<Slot>,
  usage: Totals,
  fixed_lines: List<FixedLine>,
  energy: List<lines.EnergyLine>,  // By the tariff's order of bands, and then by date.
  demand: Demand,
  demand_lines: List<SharedLine>,  // Each is for all of `demand.billed`.
  // What the tariff leaves out of `usage.reactive`, as drawn while exporting.
  ignored_reactive: Kvarh,
  power_factor: Factor?,
  excess_reactive: Kvarh,
  reactive_lines: List<SharedLine>,  // Each is for all of `excess_reactive`.
  charges: Charges,
  export_lines: List<MeteredLine>,
  credit: Credit,
  total: Money,
  missing: List<Moment>,                // The quarter hours that have no reading, in order.
  unknown_peaks: List<time.YearMonth>,  // The months in the ratchet's reach that have no peak.
  ignored_readings: Size,               // How many were outside the period.
  // If the tariff lists holidays, the years of the period's days that have none, in order.
  stale_holiday_years: List<time.Year>,
  // Use `stale_holiday_years`. This says whether it has any, and is kept for older callers.
  has_stale_holidays: Bool,
  // With a ratchet, the months from the bill's on whose peaks started before the period, in order.
  uncarried_peaks: List<time.YearMonth>,
  // The period's holidays on a Saturday or a Sunday that a span names without `holiday`, in order.
  weekend_holidays: List<time.Date>,
}

// The reactive energy that the power factor and the penalty are worked out from.
pub fn Bill.counted_reactive(self) -> Kvarh { @usage.reactive - @ignored_reactive }

// Use `lines.EnergyLine`. This second name is kept only for older callers.
pub type EnergyLine = lines.EnergyLine

pub data UnknownTimeZone { name: Text }

pub UnknownTimeZone is Shown {
  fn text(self) -> Text {
    "\"{@name}\" isn't a time zone's name, such as Europe/London"
  }
}

// Bills the calendar month, or if there are `dates`, the period between them.
// `brought_forward` is export credit from earlier bills, such as the last one's `credit.unused`.
//
// Missing readings don't stop a bill, so look at `missing` before you rely on its total.
pub fn build(
  take tariff: Tariff,
  month: time.YearMonth,
  readings: [Reading],
  history: [PastPeak],
  dates: Dates? = none,
  brought_forward: BroughtForward = 0,
) -> Bill
    fails UnknownTimeZone | demand.BadHistory | energy.BadBands | meter.BadReading | period.UnbillablePeriod | prices.BadChange {
  // Valid input always gets a bill, and the reason that's given for a refusal is true.
  claim never panics
  claim terminates
  claim succeeds == is_valid(old tariff, month, readings, history, dates)
  claim if fails UnknownTimeZone { name } {
    name == (old tariff).time_zone and tzdata.load(name) is none
  }

  claim if fails energy.BadBands(refusal) {
    energy.is_in_the_year(refusal.time(), (old tariff).holidays)
      and refusal.is_true_of((old tariff).energy)
  }

  claim if fails prices.BadChange(refusal) { refusal.is_true_of(old tariff) }
  claim if fails period.UnbillablePeriod(refusal) {
    tzdata.load((old tariff).time_zone) is some(clocks) and refusal.is_true_of(month, dates, clocks)
  }

  claim if fails demand.BadHistory(refusal) {
    tzdata.load((old tariff).time_zone) is some(clocks)
      and refusal.is_true_of(history, (old tariff).demand.ratchet, month, dates, clocks)
  }

  claim if fails meter.BadReading(refusal) {
    tzdata.load((old tariff).time_zone) is some(clocks)
      and refusal.is_true_of(readings, dates_of(month, dates), clocks)
  }

  claim if succeeds { result.tariff == old tariff and result.period.month == month }
  claim if succeeds {
    result.period.dates == dates_of(month, dates)
      and result.period.has_given_dates == (dates is not none)
  }

  claim if succeeds {
    identical(tzdata.load(result.tariff.time_zone), some(result.period.clocks))
  }

  claim if succeeds { result.accounts_for(readings) }
  claim if succeeds { result.reports_what_is_missing_from(readings) }
  claim if succeeds { result.prices_energy_once(readings) }
  claim if succeeds { result.prices_exports_once(readings) }
  claim if succeeds { result.bills_the_greatest_demand(history) }
  claim if succeeds { result.counts_reactive_as_the_tariff_says(readings) }
  claim if succeeds { result.penalizes_only_the_excess() }
  claim if succeeds { result.shares_by_days() }
  claim if succeeds { result.adds_up() }
  claim if succeeds { result.has_true_notes(readings, history) }
  claim if succeeds { result.drops_no_earlier_peak(history) }

  // Each cent that's brought forward or earned comes off the total, or else is left over.
  claim if succeeds { result.credit.brought_forward == brought_forward }
  claim if succeeds {
    brought_forward + result.export_lines.sum(line => line.amount)
      == (result.charges.total() - result.total) + result.credit.unused
  }

  // However much credit there is, the utility gets its protected charges, and never owes anything.
  claim if succeeds {
    result.total
      >= credit.protected_part(result.charges, result.tariff.export_terms().protected)
      >= 0
  }

  // Whatever is left out, a site whose whole period meets the threshold pays no penalty.
  claim if succeeds { result.spares_a_good_power_factor() }

  clocks = tzdata.load(tariff.time_zone) else fail UnknownTimeZone { name: tariff.time_zone }
  period = Period(month, clocks, dates)
  energy.check_bands(tariff.energy, tariff.holidays)
  prices.check_changes(tariff)
  ratchet = tariff.demand.ratchet
  demand.check_history(period, history, ratchet)
  slots = meter.place(period, readings)
  usage = meter.totals(slots)

  energy_lines = lines.for_energy(tariff, period, slots)
  billed_demand = demand.decide(
    peak.measure(tariff.demand.window, period, slots),
    ratchet?.carry(month, history),
    tariff.demand.minimum_kw,
  )

  // The limits in units.stet bound each quantity, so no price or sum below can overflow.
  prove 0 <= billed_demand.measured.kw <= 40_000_000
  prove 0 <= billed_demand.billed <= 40_000_000
  prove energy_lines.sum(line => line.kwh) == usage.imported
  prove 0 <= energy_lines.sum(line => line.amount) <= 44_160_000_000_000_000

  ignored_reactive = reactive_to_ignore(tariff.power_factor_terms(), slots)
  counted_reactive = usage.reactive - ignored_reactive
  prove 0 <= ignored_reactive <= usage.reactive
  prove 0 <= counted_reactive <= 44_160_000_000
  prove 0 <= usage.imported <= 44_160_000_000
  (factor, excess) =
    factor_and_excess(tariff.power_factor_terms().threshold, usage.imported, counted_reactive)
  prove 0 <= excess <= 44_160_000_000

  (fixed_lines, demand_lines, reactive_lines) =
    lines_by_days(tariff, period.dates, billed_demand.billed, excess)
  charges = add_up(fixed_lines, energy_lines, demand_lines, reactive_lines)
  (export_lines, export_credit) = credit_exports(tariff, period, slots, charges, brought_forward)
  stale_holiday_years = stale_years(tariff.holidays, period.dates)

  Bill {
    energy: energy_lines,
    demand: billed_demand,
    ignored_reactive,
    power_factor: factor,
    excess_reactive: excess,
    total: charges.total() - export_credit.applied,
    charges,
    fixed_lines,
    demand_lines,
    reactive_lines,
    export_lines,
    credit: export_credit,
    missing: meter.missing(period, slots),
    unknown_peaks: ratchet?.unknown_months(month, history) else [],
    ignored_readings: readings.count(reading => not period.contains(reading.start)),
    has_stale_holidays: not stale_holiday_years.is_empty(),
    stale_holiday_years,
    uncarried_peaks: if ratchet is none { [] } else { demand.uncarried_months(period, history) },
    weekend_holidays: energy.weekend_holidays(tariff.energy, tariff.holidays, period.dates),
    usage,
    slots,
    period,
    tariff,
  }
}

// All that the inputs have to meet. Missing readings and absent peaks are no reason to refuse them.
pub spec fn is_valid(
  tariff: Tariff,
  month: time.YearMonth,
  readings: [Reading],
  history: [PastPeak],
  dates: Dates?,
) -> Bool {
  tzdata.load(tariff.time_zone) is some(clocks)
    and is_billable(month, dates_of(month, dates), clocks)
    and energy.cover_the_year(tariff.energy, tariff.holidays)
    and prices.are_valid(tariff)
    and demand.is_valid(history, tariff.demand.ratchet, month, dates, clocks)
    and meter.are_valid(readings, dates_of(month, dates), clocks)
}

// Bills whose dates meet have each watt-hour of their periods once, even if their tariffs differ.
pub proof fn bills_meet(
  tariffs: (Tariff, Tariff),
  months: (time.YearMonth, time.YearMonth),
  readings: [Reading],
  histories: (List<PastPeak>, List<PastPeak>),
  dates: (Dates?, Dates?),
) {
  require tariffs.0.time_zone == tariffs.1.time_zone
  require dates_of(months.0, dates.0).to == dates_of(months.1, dates.1).from
  claim every credits: (BroughtForward, BroughtForward) {
    if build(tariffs.0, months.0, readings, histories.0, dates.0, credits.0) returns first {
      if build(tariffs.1, months.1, readings, histories.1, dates.1, credits.1) returns second {
        (start, end) = (first.period.start, second.period.start_of(second.period.quarters))
        first.energy.sum(line => line.kwh) + second.energy.sum(line => line.kwh)
          == meter.imported_between(start, end, readings)
      }
    }
  } by {
    if build(tariffs.0, months.0, readings, histories.0, dates.0, credits.0) returns first {
      if build(tariffs.1, months.1, readings, histories.1, dates.1, credits.1) returns second {
        meter.periods_share_out(first.period, second.period, readings)
      }
    }
  }
}

// Whatever the changes of price are, the billed demand and the penalized kvarh are the same.
pub proof fn changes_alter_no_quantity(
  tariff: Tariff,
  changes: List<prices.Change>,
  month: time.YearMonth,
  readings: [Reading],
  history: [PastPeak],
  dates: Dates?,
) {
  spec changed = Tariff { ..tariff, changes }

  claim every brought: BroughtForward {
    if build(tariff, month, readings, history, dates, brought) returns first {
      if build(changed, month, readings, history, dates, brought) returns second {
        first.demand.billed == second.demand.billed
          and first.excess_reactive == second.excess_reactive
      }
    }
  } by {
    if build(tariff, month, readings, history, dates, brought) returns first {
      if build(changed, month, readings, history, dates, brought) returns second {
        prove identical(first.period, second.period)
        prove first.usage == second.usage and first.ignored_reactive == second.ignored_reactive
        meter.have_the_same_flows(first.period, readings, readings, first.slots, second.slots)
        imports_set_the_demand(first, second, history)
        less_reactive_is_no_worse(first, second)
        less_reactive_is_no_worse(second, first)
      }
    }
  }
}

// If two tariffs differ only in `while_exporting`, the penalty with `ignored` is never the greater.
pub proof fn ignoring_never_costs_more(
  tariff: Tariff,
  month: time.YearMonth,
  readings: [Reading],
  history: [PastPeak],
  dates: Dates?,
) {
  require tariff.power_factor_terms().while_exporting == :counted

  spec ignoring = Tariff {
    ..tariff,
    power_factor: power_factor.Terms { ..tariff.power_factor_terms(), while_exporting: :ignored },
  }

  claim every brought: BroughtForward {
    if build(ignoring, month, readings, history, dates, brought) returns ignored {
      if build(tariff, month, readings, history, dates, brought) returns counted {
        ignored.charges.reactive <= counted.charges.reactive
      }
    }
  } by {
    if build(ignoring, month, readings, history, dates, brought) returns ignored {
      if build(tariff, month, readings, history, dates, brought) returns counted {
        prove identical(ignored.period, counted.period)
        prove ignored.usage == counted.usage
        less_reactive_is_no_worse(ignored, counted)
        less_excess_costs_no_more(ignored, counted)
      }
    }
  }
}

// With `ignored`, no reactive energy that's drawn while exporting changes what's paid.
pub proof fn ignored_reactive_is_free(
  tariff: Tariff,
  month: time.YearMonth,
  readings: [Reading],
  others: [Reading],
  history: [PastPeak],
  dates: Dates?,
) {
  require tariff.power_factor_terms().while_exporting == :ignored
  require meter.differ_only_while_exporting(readings, others)
  claim every brought: BroughtForward {
    if build(tariff, month, readings, history, dates, brought) returns first {
      if build(tariff, month, others, history, dates, brought) returns second {
        first.charges == second.charges and first.total == second.total
      }
    }
  } by {
    if build(tariff, month, readings, history, dates, brought) returns first {
      if build(tariff, month, others, history, dates, brought) returns second {
        // Both bills have the same imports, exports and counted reactive energy, and those fix
        // every amount.
        prove identical(first.period, second.period)
        meter.have_the_same_totals(first.period, readings, others)
        meter.have_the_same_flows(first.period, readings, others, first.slots, second.slots)
        imports_set_the_demand(first, second, history)
        less_reactive_is_no_worse(first, second)
        less_reactive_is_no_worse(second, first)
        flows_set_the_metered_lines(first, second, readings, others)
        quantities_set_the_shared_lines(first, second)
        lines_set_the_total(first, second)
      }
    }
  }
}

// Bringing more credit forward changes no line of a charge or of exports, and never raises the
// total.
pub proof fn credit_changes_no_charge(
  tariff: Tariff,
  month: time.YearMonth,
  readings: [Reading],
  history: [PastPeak],
  dates: Dates?,
  less: BroughtForward,
  more: BroughtForward,
) {
  require less <= more
  claim if build(tariff, month, readings, history, dates, less) returns first {
    if build(tariff, month, readings, history, dates, more) returns second {
      first.fixed_lines == second.fixed_lines
        and first.energy == second.energy
        and first.demand_lines == second.demand_lines
        and first.reactive_lines == second.reactive_lines
        and first.export_lines == second.export_lines
        and first.charges == second.charges
        and second.total <= first.total
    }
  }

  if build(tariff, month, readings, history, dates, less) returns first {
    if build(tariff, month, readings, history, dates, more) returns second {
      prove identical(first.period, second.period)
      prove first.usage == second.usage and first.ignored_reactive == second.ignored_reactive
      meter.have_the_same_flows(first.period, readings, readings, first.slots, second.slots)
      imports_set_the_demand(first, second, history)
      less_reactive_is_no_worse(first, second)
      less_reactive_is_no_worse(second, first)
      flows_set_the_metered_lines(first, second, readings, readings)
      quantities_set_the_shared_lines(first, second)
      lines_set_the_total(first, second)
    }
  }
}

proof fn less_reactive_is_no_worse(less: Bill, more: Bill) {
  require less.penalizes_only_the_excess(), more.penalizes_only_the_excess()
  require less.tariff.power_factor_terms().threshold == more.tariff.power_factor_terms().threshold
  require less.usage.imported == more.usage.imported
  require less.counted_reactive() <= more.counted_reactive()
  claim less.excess_reactive <= more.excess_reactive

  power_factor.less_is_no_worse(
    more.tariff.power_factor_terms().threshold,
    more.usage.imported,
    (less.counted_reactive(), more.counted_reactive()),
    (less.excess_reactive, more.excess_reactive),
  )
}

proof fn less_excess_costs_no_more(less: Bill, more: Bill) {
  require less.shares_by_days(), more.shares_by_days(), less.adds_up(), more.adds_up()
  require less.tariff.power_factor_terms().rate == more.tariff.power_factor_terms().rate
  require less.tariff.changes == more.tariff.changes, less.period.dates == more.period.dates
  require less.excess_reactive <= more.excess_reactive
  claim less.charges.reactive <= more.charges.reactive

  lines.less_costs_no_more(
    less.reactive_lines,
    more.reactive_lines,
    :reactive,
    (less.excess_reactive.units, more.excess_reactive.units),
    (less.tariff, more.tariff),
    more.period.dates,
    more.period.dates.days(),
  )
}

proof fn imports_set_the_demand(first: Bill, second: Bill, history: [PastPeak]) {
  require meter.flow_the_same(first.slots, second.slots)
  require first.tariff.demand == second.tariff.demand, first.period.month == second.period.month
  require first.bills_the_greatest_demand(history), second.bills_the_greatest_demand(history)
  claim first.demand.billed == second.demand.billed

  prove every index: Int {
    peak.wh_at(index, first.slots) == peak.wh_at(index, second.slots)
  }
}

proof fn flows_set_the_metered_lines(
  first: Bill,
  second: Bill,
  readings: [Reading],
  others: [Reading],
) {
  require meter.flow_the_same(first.slots, second.slots)
  require first.tariff == second.tariff, identical(first.period, second.period)
  require first.prices_energy_once(readings), second.prices_energy_once(others)
  require first.prices_exports_once(readings), second.prices_exports_once(others)
  claim first.energy == second.energy and first.export_lines == second.export_lines

  lines.imports_set_the_lines(
    first.energy, second.energy, first.tariff.energy, first.tariff, first.period, first.slots,
    second.slots,
  )
  prove first.slots.map(slot => meter.exported_in(slot))
    == second.slots.map(slot => meter.exported_in(slot))
}

proof fn quantities_set_the_shared_lines(first: Bill, second: Bill) {
  require first.tariff == second.tariff, first.period.dates == second.period.dates
  require first.demand.billed == second.demand.billed,
    first.excess_reactive == second.excess_reactive
  require first.shares_by_days(), second.shares_by_days()
  claim first.fixed_lines == second.fixed_lines
  claim first.demand_lines == second.demand_lines
  claim first.reactive_lines == second.reactive_lines
}

proof fn lines_set_the_total(first: Bill, second: Bill) {
  require first.tariff == second.tariff, first.adds_up(), second.adds_up()
  require first.fixed_lines == second.fixed_lines, first.energy == second.energy
  require first.demand_lines == second.demand_lines, first.reactive_lines == second.reactive_lines
  require first.export_lines == second.export_lines
  claim first.charges == second.charges
  claim if first.credit.brought_forward == second.credit.brought_forward {
    first.total == second.total
  }

  claim if first.credit.brought_forward <= second.credit.brought_forward {
    first.total >= second.total
  }
}

fn reactive_to_ignore(terms: power_factor.Terms, slots: [Slot]) -> Kvarh {
  proved require slots.size <= 46 * 96
  claim never panics

  match terms.while_exporting {
    :counted => 0
    :ignored => meter.exporting_reactive(slots)
  }
}

fn factor_and_excess(threshold: Factor, imported: Kwh, reactive: Kvarh) -> (Factor?, Kvarh) {
  // A period's totals are never so large that their squares overflow.
  proved require 0 <= imported <= 44_160_000_000 and 0 <= reactive <= 44_160_000_000
  claim never panics

  (power_factor.measure(imported, reactive), power_factor.excess(threshold, imported, reactive))
}

// The lines of the fixed charge, demand and the penalty.
fn lines_by_days(
  tariff: Tariff,
  dates: Dates,
  billed: Kw,
  excess: Kvarh,
) -> (List<FixedLine>, List<SharedLine>, List<SharedLine>) {
  require 1 <= dates.days() <= 45, 0 <= billed <= 40_000_000, 0 <= excess <= 44_160_000_000
  claim never panics
  claim are_shared_by_days(result.0, result.1, result.2, tariff, dates, billed, excess)
  claim if excess == 0 { result.2.sum(line => line.amount) == 0 }
  claim (every line in result.0 { line.amount >= 0 })
    and result.0.sum(line => line.amount) <= 1_610_000_000_000_000
  claim (every line in result.1 { line.amount >= 0 })
    and result.1.sum(line => line.amount) <= 70_000_000_000_000
  claim (every line in result.2 { line.amount >= 0 })
    and result.2.sum(line => line.amount) <= 44_160_000_000_000_001

  out_of = tariff.whole_charge_days(dates.days())
  (
    lines.for_fixed(tariff, dates, out_of),
    lines.share_out(:demand, billed.units, tariff, dates, out_of),
    lines.share_out(:reactive, excess.units, tariff, dates, dates.days()),
  )
}

// Only the fixed charge and demand are ever prorated.
spec fn are_shared_by_days(
  fixed: [FixedLine],
  demand: [SharedLine],
  reactive: [SharedLine],
  tariff: Tariff,
  dates: Dates,
  billed: Kw,
  excess: Kvarh,
) -> Bool {
  days = time.epoch_day(dates.to) - time.epoch_day(dates.from)
  out_of = match tariff.prorate {
    some(prorate) if days < prorate.min_days or days > prorate.max_days => prorate.base_days
    else => days
  }

  lines.are_for_fixed(fixed, tariff, dates, out_of)
    and lines.are_shares(demand, :demand, billed.units, tariff, dates, out_of)
    and lines.are_shares(reactive, :reactive, excess.units, tariff, dates, days)
}

fn add_up(
  fixed: [FixedLine],
  energy: [lines.EnergyLine],
  demand: [SharedLine],
  reactive: [SharedLine],
) -> Charges {
  // No amount is negative, and the limits in units.stet bound each charge, so no sum overflows.
  proved require (every line in fixed { line.amount >= 0 })
    and fixed.sum(line => line.amount) <= 1_610_000_000_000_000
  proved require (every line in energy { line.amount >= 0 })
    and energy.sum(line => line.amount) <= 44_160_000_000_000_000
  proved require (every line in demand { line.amount >= 0 })
    and demand.sum(line => line.amount) <= 70_000_000_000_000
  proved require (every line in reactive { line.amount >= 0 })
    and reactive.sum(line => line.amount) <= 44_160_000_000_000_001
  claim never panics
  claim result.fixed + result.energy + result.demand + result.reactive <= 91_000_000_000_000_000

  Charges {
    fixed: fixed.sum(line => line.amount),
    energy: energy.sum(line => line.amount),
    demand: demand.sum(line => line.amount),
    reactive: reactive.sum(line => line.amount),
  }
}

// The credit is added up, and applied once to all the charges.
fn credit_exports(
  tariff: Tariff,
  period: Period,
  slots: [Slot],
  charges: Charges,
  brought_forward: BroughtForward,
) -> (List<MeteredLine>, Credit) {
  require slots.size == period.quarters
  proved require charges.fixed + charges.energy + charges.demand + charges.reactive
    <= 91_000_000_000_000_000
  claim never panics
  claim lines.are_metered(
    result.0,
    :export,
    slots.map(slot => meter.exported_in(slot)),
    tariff,
    period,
  )
  claim result.1.exported == slots.sum(slot => meter.exported_in(slot))
  claim result.1.exported == result.0.sum(line => line.kwh)
  claim result.1.earned == result.0.sum(line => line.amount)
  claim result.1.brought_forward == brought_forward
  claim result.1.is_fair(tariff.export_terms(), charges)

  exports = slots.map(slot => meter.exported_in(slot))
  found = lines.metered(:export, exports, tariff, period)
  earned = found.sum(line => line.amount)
  (found, credit.apply(tariff.export_terms(), exports.sum(), earned, charges, brought_forward))
}

fn stale_years(holidays: [time.Date], dates: Dates) -> List<time.Year> {
  require dates.from < dates.to
  claim lists_stale_years(result, holidays, dates)

  if holidays.is_empty() { return [] }

  dates.years().filter(year => not holidays.any(date => date.year == year))
}

spec fn lists_stale_years(years: [time.Year], holidays: [time.Date], dates: Dates) -> Bool {
  (every at in 1..years.size { years[at - 1] < years[at] }) and every year: time.Year {
    years.has(year)
      == (holidays.size > 0
        and dates.from.year <= year
        and time.Date { year, month: 1, day: 1 } < dates.to
        and every date in holidays { date.year != year })
  }
}

spec fn Bill.accounts_for(self, readings: [Reading]) -> Bool {
  meter.is_placed(@slots, @period, readings)
    and @usage.imported == meter.imported_during(@period, readings)
    and @usage.exported == meter.exported_during(@period, readings)
    and @usage.reactive == meter.reactive_during(@period, readings)
}

spec fn Bill.reports_what_is_missing_from(self, readings: [Reading]) -> Bool {
  @missing.size == @slots.count(slot => slot is none)
    and meter.is_in_order(@missing)
    and (every start in @missing {
      any index in 0..@period.quarters { start == @period.start_of(index) }
    })
    and every index in 0..@period.quarters {
      @missing.has(@period.start_of(index))
        == every reading in readings { reading.start != @period.start_of(index) }
    }
}

spec fn Bill.prices_energy_once(self, readings: [Reading]) -> Bool {
  @energy.sum(line => line.kwh) == meter.imported_during(@period, readings)
    and lines.are_for_bands(@energy, @tariff.energy, @tariff, @period, @slots)
}

spec fn Bill.prices_exports_once(self, readings: [Reading]) -> Bool {
  @export_lines.sum(line => line.kwh) == meter.exported_during(@period, readings)
    and lines.are_metered(
      @export_lines,
      :export,
      @slots.map(slot => meter.exported_in(slot)),
      @tariff,
      @period,
    )
}

spec fn Bill.bills_the_greatest_demand(self, history: [PastPeak]) -> Bool {
  terms = @tariff.demand
  @demand.is_greatest()
    and peak.is_measured(@demand.measured, terms.window, @period, @slots)
    and @demand.minimum == terms.minimum_kw
    and match terms.ratchet {
      some(ratchet) => ratchet.is_carried(@demand.carried, @period.month, history)
      none => @demand.carried is none
    }
}

spec fn Bill.counts_reactive_as_the_tariff_says(self, readings: [Reading]) -> Bool {
  @counted_reactive() + @ignored_reactive == meter.reactive_during(@period, readings)
    and match @tariff.power_factor_terms().while_exporting {
      :counted => @ignored_reactive == 0
      :ignored => @ignored_reactive == meter.exporting_reactive_during(@period, readings)
    }
}

spec fn Bill.penalizes_only_the_excess(self) -> Bool {
  terms = @tariff.power_factor_terms()
  power_factor.is_excess(@excess_reactive, terms.threshold, @usage.imported, @counted_reactive())
}

spec fn Bill.spares_a_good_power_factor(self) -> Bool {
  threshold = @tariff.power_factor_terms().threshold
  if power_factor.is_at_least(threshold.units, @usage.imported.units, @usage.reactive.units) {
    @excess_reactive == 0 and @charges.reactive == 0
  }
}

spec fn Bill.shares_by_days(self) -> Bool {
  are_shared_by_days(
    @fixed_lines, @demand_lines, @reactive_lines, @tariff, @period.dates, @demand.billed,
    @excess_reactive,
  )
}

spec fn Bill.adds_up(self) -> Bool {
  @charges.fixed == @fixed_lines.sum(line => line.amount)
    and @charges.demand == @demand_lines.sum(line => line.amount)
    and @charges.reactive == @reactive_lines.sum(line => line.amount)
    and @charges.energy == @energy.sum(line => line.amount)
    and @credit.exported == @usage.exported
    and @credit.earned == @export_lines.sum(line => line.amount)
    and @credit.is_fair(@tariff.export_terms(), @charges)
    and @total
      == @charges.fixed + @charges.energy + @charges.demand + @charges.reactive - @credit.applied
}

// What a bill tells its reader without charging for it.
spec fn Bill.has_true_notes(self, readings: [Reading], history: [PastPeak]) -> Bool {
  power_factor.is_measured(@power_factor, @usage.imported, @counted_reactive())
    and @ignored_readings
      == readings.count(reading => not is_during(reading.start, @period.dates, @period.clocks))
    and lists_stale_years(@stale_holiday_years, @tariff.holidays, @period.dates)
    and @has_stale_holidays == (@stale_holiday_years.size > 0)
    and energy.lists_weekend_holidays(
      @weekend_holidays, @tariff.energy, @tariff.holidays, @period.dates,
    )
    and match @tariff.demand.ratchet {
      some(ratchet) => ratchet.lists_unknown(@unknown_peaks, @period.month, history)
        and demand.lists_uncarried(@uncarried_peaks, @period, history)
      none => @unknown_peaks.size == 0 and @uncarried_peaks.size == 0
    }
}

// With a ratchet, a peak from before the period is in the look-back, older than it, or listed.
spec fn Bill.drops_no_earlier_peak(self, history: [PastPeak]) -> Bool {
  if @tariff.demand.ratchet is some(ratchet) {
    every past in history {
      if past.started_before(@period) {
        ratchet.reaches(@period.month, past.month)
          or past.month.months_until(@period.month) > ratchet.months
          or @uncarried_peaks.has(past.month)
      }
    }
  }
}
