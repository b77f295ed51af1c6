// The terms that `build`'s claims are written in. They judge the code, so they state each rule in
// their own way, and must never be merged with it.
part of bill

// All that the inputs have to meet. Missing readings and absent peaks are no reason to refuse them.
pub spec fn is_valid(
  tariff: Tariff,
  month: time.YearMonth,
  readings: [Reading],
  history: [PastPeak],
  dates: Dates?,
) -> Bool {
  tzdata.load(tariff.time_zone) is some(clocks)
    and is_billable(month, dates_of(month, dates), clocks)
    and energy.cover_the_year(tariff.energy, tariff.holidays)
    and prices.are_valid(tariff)
    and demand.is_valid(history, tariff.demand.ratchet, month, dates, clocks)
    and meter.are_valid(readings, dates_of(month, dates), clocks)
}

spec fn Bill.accounts_for(self, readings: [Reading]) -> Bool {
  meter.is_placed(@slots, @period, readings)
    and @usage.imported == meter.imported_during(@period, readings)
    and @usage.exported == meter.exported_during(@period, readings)
    and @usage.reactive == meter.reactive_during(@period, readings)
}

spec fn Bill.reports_what_is_missing_from(self, readings: [Reading]) -> Bool {
  @missing.size == @slots.count(slot => slot is none)
    and meter.is_in_order(@missing)
    and (every start in @missing {
      any index in 0..@period.quarters { start == @period.start_of(index) }
    })
    and every index in 0..@period.quarters {
      @missing.has(@period.start_of(index))
        == every reading in readings { reading.start != @period.start_of(index) }
    }
}

spec fn Bill.prices_energy_once(self, readings: [Reading]) -> Bool {
  @energy.sum(line => line.kwh) == meter.imported_during(@period, readings)
    and lines.are_for_bands(@energy, @tariff.energy, @tariff, @period, @slots)
}

spec fn Bill.prices_exports_once(self, readings: [Reading]) -> Bool {
  @export_lines.sum(line => line.kwh) == meter.exported_during(@period, readings)
    and lines.are_metered(
      @export_lines,
      :export,
      @slots.map(slot => meter.exported_in(slot)),
      @tariff,
      @period,
    )
}

spec fn Bill.bills_the_greatest_demand(self, history: [PastPeak]) -> Bool {
  terms = @tariff.demand
  @demand.is_greatest()
    and peak.is_measured(@demand.measured, terms.window, @period, @slots)
    and @demand.minimum == terms.minimum_kw
    and match terms.ratchet {
      some(ratchet) => ratchet.is_carried(@demand.carried, @period.month, history)
      none => @demand.carried is none
    }
}

spec fn Bill.counts_reactive_as_the_tariff_says(self, readings: [Reading]) -> Bool {
  @counted_reactive() + @ignored_reactive == meter.reactive_during(@period, readings)
    and match @tariff.power_factor_terms().while_exporting {
      :counted => @ignored_reactive == 0
      :ignored => @ignored_reactive == meter.exporting_reactive_during(@period, readings)
    }
}

spec fn Bill.shows_the_true_power_factor(self) -> Bool {
  power_factor.is_measured(@power_factor, @usage.imported, @counted_reactive())
}

spec fn Bill.penalizes_only_the_excess(self) -> Bool {
  terms = @tariff.power_factor_terms()
  power_factor.is_excess(@excess_reactive, terms.threshold, @usage.imported, @counted_reactive())
}

spec fn Bill.spares_a_good_power_factor(self) -> Bool {
  threshold = @tariff.power_factor_terms().threshold
  if power_factor.is_at_least(threshold.units, @usage.imported.units, @usage.reactive.units) {
    @excess_reactive == 0 and @charges.reactive == 0
  }
}

spec fn Bill.shares_by_days(self) -> Bool {
  by_days = lines.ByDays { fixed: @fixed_lines, demand: @demand_lines, reactive: @reactive_lines }
  by_days.are_for(@tariff, @period.dates, @demand.billed, @excess_reactive)
}

spec fn Bill.adds_up(self) -> Bool {
  @charges.fixed == @fixed_lines.sum(line => line.amount)
    and @charges.demand == @demand_lines.sum(line => line.amount)
    and @charges.reactive == @reactive_lines.sum(line => line.amount)
    and @charges.energy == @energy.sum(line => line.amount)
    and @credit.exported == @usage.exported
    and @credit.earned == @export_lines.sum(line => line.amount)
    and @credit.is_fair(@tariff.export_terms(), @charges)
    and @total
      == @charges.fixed + @charges.energy + @charges.demand + @charges.reactive - @credit.applied
}

// What a bill tells its reader without charging for it.
spec fn Bill.has_true_notes(self, readings: [Reading], history: [PastPeak]) -> Bool {
  @ignored_readings
      == readings.count(reading => not is_during(reading.start, @period.dates, @period.clocks))
    and energy.lists_stale_years(@stale_holiday_years, @tariff.holidays, @period.dates)
    and @has_stale_holidays == (@stale_holiday_years.size > 0)
    and energy.lists_weekend_holidays(
      @weekend_holidays, @tariff.energy, @tariff.holidays, @period.dates,
    )
    and match @tariff.demand.ratchet {
      some(ratchet) => ratchet.lists_unknown(@unknown_peaks, @period.month, history)
        and demand.lists_uncarried(@uncarried_peaks, @period, history)
      none => @unknown_peaks.size == 0 and @uncarried_peaks.size == 0
    }
}

// With a ratchet, a peak from before the period is in the look-back, older than it, or listed.
spec fn Bill.drops_no_earlier_peak(self, history: [PastPeak]) -> Bool {
  if @tariff.demand.ratchet is some(ratchet) {
    every past in history {
      if past.started_before(@period) {
        ratchet.reaches(@period.month, past.month)
          or past.month.months_until(@period.month) > ratchet.months
          or @uncarried_peaks.has(past.month)
      }
    }
  }
}
