// A bill's priced lines. An item has a line for each run of days on which it has one price.
pub module

import time
import ./energy { Band }
import ./limits { max_cents_per_thousandth, max_days, max_demand_charge, max_energy, max_fee_cents }
import ./limits { max_fixed_charge, max_kw, max_penalty, rounding_cents }
import ./meter { Slot }
import ./period { Dates, Period }
import ./prices { Item, Part, split, split_fixed }
import ./tariff { Tariff }
import ./units { DayCount, Fee, IntervalKwh, Kvarh, Kw, Kwh, Money, Rate, Share }
import ./units { is_price, price }

// What was imported or exported on some days.
pub data MeteredLine { dates: Dates, kwh: Kwh, rate: Rate, amount: Money }
pub data EnergyLine { band: Text, dates: Dates, kwh: Kwh, rate: Rate, amount: Money }

pub data FixedLine { dates: Dates, share: Share, fee: Fee, amount: Money }

// A share of the demand charge or the penalty, whose quantity is the whole period's.
pub data SharedLine { dates: Dates, share: Share, rate: Rate, amount: Money }

// Prices each quarter hour by when it starts. `amounts` has one for each of them.
internal fn metered(
  item: Item,
  amounts: [IntervalKwh],
  tariff: Tariff,
  period: Period,
) -> List<MeteredLine> {
  require amounts.size == period.quarters
  claim never panics
  claim are_metered(result, item, amounts, tariff, period)
  claim result.sum(line => line.kwh) == amounts.sum()
  claim every line in result { line.amount >= 0 }
  claim result.sum(line => line.amount.units)
    <= max_cents_per_thousandth * result.sum(line => line.kwh.units)

  parts = split(period.dates, tariff, item)
  proof parts_lose_nothing(parts, period.dates, period, amounts)
  prove meter.sum_during(period.dates, period, amounts) == amounts.sum()
  parts.map(part => {
    (kwh, rate) = (meter.total_during(part.dates, period, amounts), part.price)
    MeteredLine { dates: part.dates, kwh, rate, amount: price(kwh.units, rate) }
  })
}

pub spec fn are_metered(
  lines: [MeteredLine],
  item: Item,
  amounts: [IntervalKwh],
  tariff: Tariff,
  period: Period,
) -> Bool {
  opaque

  parts = split(period.dates, tariff, item)
  lines.size == parts.size and every at, line in lines {
    Part { dates: line.dates, price: line.rate } == parts[at]
      and line.kwh == meter.sum_during(line.dates, period, amounts)
      and is_price(line.amount, line.kwh.units, line.rate)
  }
}

proof fn parts_lose_nothing(
  parts: [Part<Rate>],
  dates: Dates,
  period: Period,
  amounts: [IntervalKwh],
) {
  require prices.cover(parts, dates), amounts.size == period.quarters
  require dates.from == period.dates.from, dates.to <= period.dates.to
  claim parts.sum(part => meter.sum_during(part.dates, period, amounts))
    == meter.sum_during(dates, period, amounts)

  if parts.last() is some(last) {
    parts_lose_nothing(
      parts[..parts.size - 1],
      Dates { ..dates, to: last.dates.from },
      period,
      amounts,
    )
    meter.days_lose_nothing(dates, last.dates.from, period, amounts)
  }
}

// The bands come in the tariff's order, and each band's lines in date order.
internal fn for_energy(tariff: Tariff, period: Period, slots: [Slot]) -> List<EnergyLine> {
  require slots.size == period.quarters
  proved require energy.cover_the_year(tariff.energy, tariff.holidays)
  claim never panics
  claim are_for_bands(result, tariff.energy, tariff, period, slots)
  claim result.sum(line => line.kwh) == slots.sum(slot => meter.imported_in(slot))
  claim every line in result { line.amount >= 0 }
  claim result.sum(line => line.amount.units)
    <= max_cents_per_thousandth * result.sum(line => line.kwh.units)

  whens = energy.times_of_use(period, tariff.holidays)
  proof energy.cover_every_period(tariff.energy, tariff.holidays, period)
  proof energy.bands_lose_nothing(tariff.energy, whens, slots)
  var found = List<EnergyLine>()
  for at, band in tariff.energy {
    invariant are_for_bands(found, tariff.energy[..at], tariff, period, slots)
    invariant found.sum(line => line.kwh) == tariff.energy[..at].sum(
      done => energy.imports_under(done, tariff.energy, whens, slots).sum()
    )
    invariant found.sum(line => line.amount.units)
      <= max_cents_per_thousandth * found.sum(line => line.kwh.units)

    parts = metered(:energy(band), band.imports(tariff.energy, whens, slots), tariff, period)
    found.append(parts.map(part => EnergyLine {
      band: band.name,
      dates: part.dates,
      kwh: part.kwh,
      rate: part.rate,
      amount: part.amount,
    }))
  }

  found
}

// The lines are those of each of these bands in turn.
pub spec fn are_for_bands(
  lines: [EnergyLine],
  bands: [Band],
  tariff: Tariff,
  period: Period,
  slots: [Slot],
) -> Bool {
  opaque

  band = bands.last() else return lines.size == 0
  parts = split(period.dates, tariff, :energy(band))
  imports =
    energy.imports_under(band, tariff.energy, energy.times_in(period, tariff.holidays), slots)
  first = lines.size - parts.size
  first >= 0
    and are_for_bands(lines[..first], bands[..bands.size - 1], tariff, period, slots)
    and every at, line in lines[first..] {
      line.band == band.name
        and Part { dates: line.dates, price: line.rate } == parts[at]
        and line.kwh == meter.sum_during(line.dates, period, imports)
        and is_price(line.amount, line.kwh.units, line.rate)
    }
}

// The same imports get the same lines.
pub proof fn imports_set_the_lines(
  lines: [EnergyLine],
  others: [EnergyLine],
  bands: [Band],
  tariff: Tariff,
  period: Period,
  slots: [Slot],
  other_slots: [Slot],
) {
  require meter.flow_the_same(slots, other_slots)
  require are_for_bands(lines, bands, tariff, period, slots)
  require are_for_bands(others, bands, tariff, period, other_slots)
  claim lines == others

  if bands.last() is some(band) {
    count = split(period.dates, tariff, :energy(band)).size
    whens = energy.times_in(period, tariff.holidays)
    imports_set_the_lines(
      lines[..lines.size - count],
      others[..others.size - count],
      bands[..bands.size - 1],
      tariff,
      period,
      slots,
      other_slots,
    )
    prove energy.imports_under(band, tariff.energy, whens, slots)
      == energy.imports_under(band, tariff.energy, whens, other_slots)
  }
}

// The lines of the charges that are shared by days.
internal data ByDays {
  fixed: List<FixedLine>,
  demand: List<SharedLine>,
  reactive: List<SharedLine>,
}

internal fn by_days(tariff: Tariff, dates: Dates, billed: Kw, excess: Kvarh) -> ByDays {
  require 1 <= dates.days() <= max_days, 0 <= billed <= max_kw, 0 <= excess <= max_energy
  claim never panics
  claim result.are_for(tariff, dates, billed, excess)
  claim if excess == 0 { result.reactive.sum(line => line.amount) == 0 }
  claim (every line in result.fixed { line.amount >= 0 })
    and result.fixed.sum(line => line.amount) <= max_fixed_charge
  claim (every line in result.demand { line.amount >= 0 })
    and result.demand.sum(line => line.amount) <= max_demand_charge
  claim (every line in result.reactive { line.amount >= 0 })
    and result.reactive.sum(line => line.amount) <= max_penalty

  out_of = tariff.whole_charge_days(dates.days())
  ByDays {
    fixed: for_fixed(tariff, dates, out_of),
    demand: shared(:demand, billed.units, tariff, dates, out_of),
    reactive: shared(:reactive, excess.units, tariff, dates, dates.days()),
  }
}

// Only the fixed charge and demand are ever prorated.
internal spec fn ByDays.are_for(
  self,
  tariff: Tariff,
  dates: Dates,
  billed: Kw,
  excess: Kvarh,
) -> Bool {
  days = time.epoch_day(dates.to) - time.epoch_day(dates.from)
  out_of = match tariff.prorate {
    some(prorate) if days < prorate.min_days or days > prorate.max_days => prorate.base_days
    else => days
  }

  are_for_fixed(@fixed, tariff, dates, out_of)
    and are_shared(@demand, :demand, billed.units, tariff, dates, out_of)
    and are_shared(@reactive, :reactive, excess.units, tariff, dates, days)
}

// Each line pays for its days, out of `out_of`.
fn for_fixed(tariff: Tariff, dates: Dates, out_of: DayCount) -> List<FixedLine> {
  require 1 <= dates.days() <= max_days
  claim never panics
  claim are_for_fixed(result, tariff, dates, out_of)
  claim every line in result { line.amount >= 0 }
  claim result.sum(line => line.amount.units) * out_of
    <= (max_fee_cents + rounding_cents) * dates.days()

  found = split_fixed(dates, tariff).map(part => {
    share = Share { days: part.dates.days(), out_of }
    FixedLine { dates: part.dates, share, fee: part.price, amount: share.of_fee(part.price) }
  })

  proof bound_the_sum(
    found,
    line => line.amount.units,
    line => line.share.days,
    out_of,
    max_fee_cents + rounding_cents,
  )
  found
}

pub spec fn are_for_fixed(lines: [FixedLine], tariff: Tariff, dates: Dates, out_of: Int) -> Bool {
  opaque

  parts = split_fixed(dates, tariff)
  lines.size == parts.size
    and lines.sum(line => line.share.days) == dates.days()
    and every at, line in lines {
      Part { dates: line.dates, price: line.fee } == parts[at]
        and (line.share.days, line.share.out_of) == (line.dates.days(), out_of)
        and line.share.comes_to(line.amount, line.fee.units * 10_000_000)
    }
}

// Each line pays for the whole quantity, times its days out of `out_of`.
fn shared(
  item: Item,
  thousandths: Int,
  tariff: Tariff,
  dates: Dates,
  out_of: DayCount,
) -> List<SharedLine> {
  require 1 <= dates.days() <= max_days
  proved require Share { days: dates.days(), out_of }.fits(thousandths)
  claim never panics
  claim are_shared(result, item, thousandths, tariff, dates, out_of)
  claim if thousandths == 0 { result.sum(line => line.amount) == 0 }
  claim every line in result { line.amount >= 0 }
  claim result.sum(line => line.amount.units) * out_of
    <= (max_cents_per_thousandth * thousandths + rounding_cents) * dates.days()

  found = split(dates, tariff, item).map(part => {
    (share, rate) = (Share { days: part.dates.days(), out_of }, part.price)

    // A part has no more days than the period, so its share fits too.
    prove share.days <= dates.days()
    prove share.fits(thousandths)

    SharedLine { dates: part.dates, share, rate, amount: share.of_price(thousandths, rate) }
  })

  proof bound_the_sum(
    found,
    line => line.amount.units,
    line => line.share.days,
    out_of,
    max_cents_per_thousandth * thousandths + rounding_cents,
  )
  found
}

pub spec fn are_shared(
  lines: [SharedLine],
  item: Item,
  thousandths: Int,
  tariff: Tariff,
  dates: Dates,
  out_of: Int,
) -> Bool {
  opaque

  parts = split(dates, tariff, item)
  lines.size == parts.size
    and lines.sum(line => line.share.days) == dates.days()
    and every at, line in lines {
      Part { dates: line.dates, price: line.rate } == parts[at]
        and (line.share.days, line.share.out_of) == (line.dates.days(), out_of)
        and line.share.comes_to(line.amount, thousandths * line.rate.units)
    }
}

// If no line pays more than its share of `most` cents, nor do they all together.
proof fn bound_the_sum<Line>(
  lines: [Line],
  cents: fn(Line) -> Int,
  days: fn(Line) -> Int,
  out_of: Int,
  most: Int,
) {
  require every line in lines { cents(line) * out_of <= most * days(line) }
  claim lines.sum(cents) * out_of <= most * lines.sum(days)

  if lines.size > 0 {
    bound_the_sum(lines[..lines.size - 1], cents, days, out_of, most)
  }
}

// At the same prices, a smaller quantity never costs more.
pub proof fn less_costs_no_more(
  less: [SharedLine],
  more: [SharedLine],
  item: Item,
  thousandths: (Int, Int),
  tariffs: (Tariff, Tariff),
  dates: Dates,
  out_of: Int,
) {
  require thousandths.0 <= thousandths.1
  require split(dates, tariffs.0, item) == split(dates, tariffs.1, item)
  require are_shared(less, item, thousandths.0, tariffs.0, dates, out_of)
  require are_shared(more, item, thousandths.1, tariffs.1, dates, out_of)
  claim less.sum(line => line.amount) <= more.sum(line => line.amount)

  prove every at, line in less { line.amount <= more[at].amount }
}
