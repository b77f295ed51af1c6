// Claims that compare two bills, followed by the lemmas that their proofs use.
part of bill

// Bills whose dates meet have each watt-hour of their periods once, even if their tariffs differ.
pub proof fn bills_meet(
  tariffs: (Tariff, Tariff),
  months: (time.YearMonth, time.YearMonth),
  readings: [Reading],
  histories: (List<PastPeak>, List<PastPeak>),
  dates: (Dates?, Dates?),
) {
  require tariffs.0.time_zone == tariffs.1.time_zone
  require dates_of(months.0, dates.0).to == dates_of(months.1, dates.1).from
  claim every credits: (BroughtForward, BroughtForward) {
    if build(tariffs.0, months.0, readings, histories.0, dates.0, credits.0) returns first {
      if build(tariffs.1, months.1, readings, histories.1, dates.1, credits.1) returns second {
        (start, end) = (first.period.start, second.period.start_of(second.period.quarters))
        first.energy.sum(line => line.kwh) + second.energy.sum(line => line.kwh)
          == meter.imported_between(start, end, readings)
      }
    }
  } by {
    if build(tariffs.0, months.0, readings, histories.0, dates.0, credits.0) returns first {
      if build(tariffs.1, months.1, readings, histories.1, dates.1, credits.1) returns second {
        meter.periods_lose_nothing(first.period, second.period, readings)
      }
    }
  }
}

// Whatever the changes of price are, the billed demand and the penalized kvarh are the same.
pub proof fn changes_alter_no_quantity(
  tariff: Tariff,
  changes: List<prices.Change>,
  month: time.YearMonth,
  readings: [Reading],
  history: [PastPeak],
  dates: Dates?,
) {
  spec changed = Tariff { ..tariff, changes }

  claim every brought: BroughtForward {
    if build(tariff, month, readings, history, dates, brought) returns first {
      if build(changed, month, readings, history, dates, brought) returns second {
        first.demand.billed == second.demand.billed
          and first.excess_reactive == second.excess_reactive
      }
    }
  } by {
    if build(tariff, month, readings, history, dates, brought) returns first {
      if build(changed, month, readings, history, dates, brought) returns second {
        // Both quantities follow from the readings, and from terms that no change can touch.
        readings_set_the_quantities(first, second, readings, readings, history)
      }
    }
  }
}

// If two tariffs differ only in `while_exporting`, the penalty with `ignored` is never the greater.
pub proof fn ignoring_never_costs_more(
  tariff: Tariff,
  month: time.YearMonth,
  readings: [Reading],
  history: [PastPeak],
  dates: Dates?,
) {
  require tariff.power_factor_terms().while_exporting == :counted

  spec ignoring = Tariff {
    ..tariff,
    power_factor: power_factor.Terms { ..tariff.power_factor_terms(), while_exporting: :ignored },
  }

  claim every brought: BroughtForward {
    if build(ignoring, month, readings, history, dates, brought) returns ignored {
      if build(tariff, month, readings, history, dates, brought) returns counted {
        ignored.charges.reactive <= counted.charges.reactive
      }
    }
  } by {
    if build(ignoring, month, readings, history, dates, brought) returns ignored {
      if build(tariff, month, readings, history, dates, brought) returns counted {
        prove identical(ignored.period, counted.period)
        prove ignored.usage == counted.usage
        less_reactive_is_no_worse(ignored, counted)
        less_excess_costs_no_more(ignored, counted)
      }
    }
  }
}

// With `ignored`, no reactive energy that's drawn while exporting changes what's paid.
pub proof fn ignored_reactive_is_free(
  tariff: Tariff,
  month: time.YearMonth,
  readings: [Reading],
  others: [Reading],
  history: [PastPeak],
  dates: Dates?,
) {
  require tariff.power_factor_terms().while_exporting == :ignored
  require meter.differ_only_while_exporting(readings, others)
  claim every brought: BroughtForward {
    if build(tariff, month, readings, history, dates, brought) returns first {
      if build(tariff, month, others, history, dates, brought) returns second {
        first.charges == second.charges and first.total == second.total
      }
    }
  } by {
    if build(tariff, month, readings, history, dates, brought) returns first {
      if build(tariff, month, others, history, dates, brought) returns second {
        readings_set_the_amounts(first, second, readings, others, history)
      }
    }
  }
}

// Bringing more credit forward changes no line of a charge or of exports, and never raises the
// total.
pub proof fn credit_changes_no_charge(
  tariff: Tariff,
  month: time.YearMonth,
  readings: [Reading],
  history: [PastPeak],
  dates: Dates?,
  less: BroughtForward,
  more: BroughtForward,
) {
  require less <= more
  claim if build(tariff, month, readings, history, dates, less) returns first {
    if build(tariff, month, readings, history, dates, more) returns second {
      first.fixed_lines == second.fixed_lines
        and first.energy == second.energy
        and first.demand_lines == second.demand_lines
        and first.reactive_lines == second.reactive_lines
        and first.export_lines == second.export_lines
        and first.charges == second.charges
        and second.total <= first.total
    }
  }

  if build(tariff, month, readings, history, dates, less) returns first {
    if build(tariff, month, readings, history, dates, more) returns second {
      readings_set_the_amounts(first, second, readings, readings, history)
    }
  }
}

// What the proofs below need of `build`'s claims.
spec fn Bill.follows_from(self, readings: [Reading], history: [PastPeak]) -> Bool {
  meter.are_valid(readings, @period.dates, @period.clocks)
    and 0 <= @ignored_reactive <= @usage.reactive
    and @accounts_for(readings)
    and @prices_energy_once(readings)
    and @prices_exports_once(readings)
    and @bills_the_greatest_demand(history)
    and @counts_reactive_as_the_tariff_says(readings)
    and @penalizes_only_the_excess()
    and @shares_by_days()
    and @adds_up()
}

// The readings differ in nothing that the tariff counts.
spec fn count_the_same(readings: [Reading], others: [Reading], tariff: Tariff) -> Bool {
  meter.differ_only_while_exporting(readings, others)
    and (readings == others or tariff.power_factor_terms().while_exporting == :ignored)
}

proof fn readings_set_the_quantities(
  first: Bill,
  second: Bill,
  readings: [Reading],
  others: [Reading],
  history: [PastPeak],
) {
  require first.follows_from(readings, history), second.follows_from(others, history)
  require identical(first.period, second.period), count_the_same(readings, others, first.tariff)
  require first.tariff.demand == second.tariff.demand
  require first.tariff.power_factor == second.tariff.power_factor
  claim meter.flow_the_same(first.slots, second.slots)
  claim first.demand.billed == second.demand.billed
  claim first.excess_reactive == second.excess_reactive

  meter.have_the_same_totals(first.period, readings, others)
  meter.have_the_same_flows(first.period, readings, others, first.slots, second.slots)
  imports_set_the_demand(first, second, history)
  less_reactive_is_no_worse(first, second)
  less_reactive_is_no_worse(second, first)
}

// With one tariff, the same quantities give the same lines. Only old credit can move the total.
proof fn readings_set_the_amounts(
  first: Bill,
  second: Bill,
  readings: [Reading],
  others: [Reading],
  history: [PastPeak],
) {
  require first.follows_from(readings, history), second.follows_from(others, history)
  require identical(first.period, second.period), count_the_same(readings, others, first.tariff)
  require first.tariff == second.tariff
  claim first.fixed_lines == second.fixed_lines, first.energy == second.energy
  claim first.demand_lines == second.demand_lines, first.reactive_lines == second.reactive_lines
  claim first.export_lines == second.export_lines, first.charges == second.charges
  claim if first.credit.brought_forward == second.credit.brought_forward {
    first.total == second.total
  }

  claim if first.credit.brought_forward <= second.credit.brought_forward {
    first.total >= second.total
  }

  readings_set_the_quantities(first, second, readings, others, history)
  flows_set_the_metered_lines(first, second, readings, others)
  quantities_set_the_shared_lines(first, second)
}

proof fn less_reactive_is_no_worse(less: Bill, more: Bill) {
  require less.penalizes_only_the_excess(), more.penalizes_only_the_excess()
  require less.tariff.power_factor_terms().threshold == more.tariff.power_factor_terms().threshold
  require less.usage.imported == more.usage.imported
  require less.counted_reactive() <= more.counted_reactive()
  claim less.excess_reactive <= more.excess_reactive

  power_factor.less_is_no_worse(
    more.tariff.power_factor_terms().threshold,
    more.usage.imported,
    (less.counted_reactive(), more.counted_reactive()),
    (less.excess_reactive, more.excess_reactive),
  )
}

proof fn less_excess_costs_no_more(less: Bill, more: Bill) {
  require less.shares_by_days(), more.shares_by_days(), less.adds_up(), more.adds_up()
  require less.tariff.power_factor_terms().rate == more.tariff.power_factor_terms().rate
  require less.tariff.changes == more.tariff.changes, less.period.dates == more.period.dates
  require less.excess_reactive <= more.excess_reactive
  claim less.charges.reactive <= more.charges.reactive

  lines.less_costs_no_more(
    less.reactive_lines,
    more.reactive_lines,
    :reactive,
    (less.excess_reactive.units, more.excess_reactive.units),
    (less.tariff, more.tariff),
    more.period.dates,
    more.period.dates.days(),
  )
}

proof fn imports_set_the_demand(first: Bill, second: Bill, history: [PastPeak]) {
  require meter.flow_the_same(first.slots, second.slots)
  require first.tariff.demand == second.tariff.demand, first.period.month == second.period.month
  require first.bills_the_greatest_demand(history), second.bills_the_greatest_demand(history)
  claim first.demand.billed == second.demand.billed

  prove every index: Int {
    peak.wh_at(index, first.slots) == peak.wh_at(index, second.slots)
  }
}

proof fn flows_set_the_metered_lines(
  first: Bill,
  second: Bill,
  readings: [Reading],
  others: [Reading],
) {
  require meter.flow_the_same(first.slots, second.slots)
  require first.tariff == second.tariff, identical(first.period, second.period)
  require first.prices_energy_once(readings), second.prices_energy_once(others)
  require first.prices_exports_once(readings), second.prices_exports_once(others)
  claim first.energy == second.energy and first.export_lines == second.export_lines

  lines.imports_set_the_lines(
    first.energy, second.energy, first.tariff.energy, first.tariff, first.period, first.slots,
    second.slots,
  )
  prove first.slots.map(slot => meter.exported_in(slot))
    == second.slots.map(slot => meter.exported_in(slot))
}

proof fn quantities_set_the_shared_lines(first: Bill, second: Bill) {
  require first.tariff == second.tariff, first.period.dates == second.period.dates
  require first.demand.billed == second.demand.billed,
    first.excess_reactive == second.excess_reactive
  require first.shares_by_days(), second.shares_by_days()
  claim first.fixed_lines == second.fixed_lines
  claim first.demand_lines == second.demand_lines
  claim first.reactive_lines == second.reactive_lines
}
