// A bill's priced lines. An item has a line for each run of days on which it has one price.
pub module

import ./energy
import ./meter { Slot }
import ./period { Dates, Period }
import ./prices { Item, Part, split }
import ./tariff { Tariff }
import ./units { DayCount, Fee, Kwh, Money, PerUnit, Rate, Share, is_price, price }

pub data EnergyLine { band: Text, dates: Dates, kwh: Kwh, rate: Rate, amount: Money }
pub data ExportLine { dates: Dates, kwh: Kwh, rate: Rate, amount: Money }

pub data FixedLine { dates: Dates, share: Share, fee: Fee, amount: Money }

// A share of the demand charge or the penalty, whose quantity is the whole period's.
pub data SharedLine { dates: Dates, share: Share, rate: Rate, amount: Money }

// The bands come in the tariff's order, and each band's lines in date order.
pub fn for_energy(tariff: Tariff, period: Period, slots: [Slot]) -> List<EnergyLine> {
  require slots.size == period.quarters
  claim are_for_bands(result, tariff.energy, tariff, period, slots)

  whens = energy.times_of_use(period, tariff.holidays)
  var found = List<EnergyLine>()
  for band in tariff.energy {
    imports = band.imports(tariff.energy, whens, slots)
    for part in split(period.dates, tariff, :energy(band)) {
      (kwh, rate) = (meter.total_during(part.dates, period, imports), PerUnit.units(part.price))
      found.push(EnergyLine {
        band: band.name,
        dates: part.dates,
        kwh,
        rate,
        amount: price(kwh.units, rate),
      })
    }
  }

  found
}

// The lines are those of each of these bands in turn.
pub spec fn are_for_bands(
  lines: [EnergyLine],
  bands: [energy.Band],
  tariff: Tariff,
  period: Period,
  slots: [Slot],
) -> Bool {
  band = bands.last() else return lines.size == 0
  parts = split(period.dates, tariff, :energy(band))
  imports =
    energy.imports_under(band, tariff.energy, energy.times_in(period, tariff.holidays), slots)
  first = lines.size - parts.size
  first >= 0
    and are_for_bands(lines[..first], bands[..bands.size - 1], tariff, period, slots)
    and every at, part in parts {
      line = lines[first + at]
      line.band == band.name
        and Part { dates: line.dates, price: line.rate.units } == part
        and line.kwh == meter.sum_during(part.dates, period, imports)
        and is_price(line.amount, line.kwh.units, line.rate)
    }
}

pub fn for_exports(tariff: Tariff, period: Period, slots: [Slot]) -> List<ExportLine> {
  claim are_for_exports(result, tariff, period, slots)

  exports: List<Kwh> = slots.map(slot => meter.exported_in(slot))
  split(period.dates, tariff, :export).map(part => {
    (kwh, rate) = (meter.total_during(part.dates, period, exports), PerUnit.units(part.price))
    ExportLine { dates: part.dates, kwh, rate, amount: price(kwh.units, rate) }
  })
}

pub spec fn are_for_exports(
  lines: [ExportLine],
  tariff: Tariff,
  period: Period,
  slots: [Slot],
) -> Bool {
  parts = split(period.dates, tariff, :export)
  lines.size == parts.size and every at, line in lines {
    Part { dates: line.dates, price: line.rate.units } == parts[at]
      and line.kwh
        == meter.sum_during(line.dates, period, slots.map(slot => meter.exported_in(slot)))
      and is_price(line.amount, line.kwh.units, line.rate)
  }
}

// Each line pays for its days, out of `out_of`.
pub fn for_fixed(tariff: Tariff, dates: Dates, out_of: DayCount) -> List<FixedLine> {
  claim are_for_fixed(result, tariff, dates, out_of)

  split(dates, tariff, :fixed).map(part => {
    (share, fee) = (Share { days: part.dates.days(), out_of }, Money.units(part.price))
    FixedLine { dates: part.dates, share, fee, amount: share.of_fee(fee) }
  })
}

pub spec fn are_for_fixed(lines: [FixedLine], tariff: Tariff, dates: Dates, out_of: Int) -> Bool {
  parts = split(dates, tariff, :fixed)
  lines.size == parts.size and every at, line in lines {
    Part { dates: line.dates, price: line.fee.units } == parts[at]
      and (line.share.days, line.share.out_of) == (line.dates.days(), out_of)
      and line.share.comes_to(line.amount, line.fee.units * 10_000_000)
  }
}

// Each line pays for the whole quantity, times its days out of `out_of`.
pub fn share_out(
  item: Item,
  thousandths: Int,
  tariff: Tariff,
  dates: Dates,
  out_of: DayCount,
) -> List<SharedLine> {
  require item is not :fixed, thousandths >= 0
  claim are_shares(result, item, thousandths, tariff, dates, out_of)

  split(dates, tariff, item).map(part => {
    (share, rate) = (Share { days: part.dates.days(), out_of }, PerUnit.units(part.price))
    SharedLine { dates: part.dates, share, rate, amount: share.of_price(thousandths, rate) }
  })
}

pub spec fn are_shares(
  lines: [SharedLine],
  item: Item,
  thousandths: Int,
  tariff: Tariff,
  dates: Dates,
  out_of: Int,
) -> Bool {
  parts = split(dates, tariff, item)
  lines.size == parts.size and every at, line in lines {
    Part { dates: line.dates, price: line.rate.units } == parts[at]
      and (line.share.days, line.share.out_of) == (line.dates.days(), out_of)
      and line.share.comes_to(line.amount, thousandths * line.rate.units)
  }
}
