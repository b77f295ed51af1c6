// A bill's priced lines. An item has a line for each run of days on which it has one price.
pub module

import ./energy
import ./meter { Slot }
import ./period { Dates, Period }
import ./prices { Part, split }
import ./tariff { Tariff }
import ./units { Kwh, Money, PerUnit, Rate, is_price, price }

pub data EnergyLine { band: Text, dates: Dates, kwh: Kwh, rate: Rate, amount: Money }
pub data ExportLine { dates: Dates, kwh: Kwh, rate: Rate, amount: Money }

// The bands come in the tariff's order, and each band's lines in date order.
pub fn for_energy(tariff: Tariff, period: Period, slots: [Slot]) -> List<EnergyLine> {
  require slots.size == period.quarters
  claim are_for_bands(result, tariff.energy, tariff, period, slots)

  whens = energy.times_of_use(period, tariff.holidays)
  var found = List<EnergyLine>()
  for band in tariff.energy {
    imports = band.imports(tariff.energy, whens, slots)
    for part in split(period.dates, tariff, :energy(band)) {
      (kwh, rate) = (meter.total_during(part.dates, period, imports), PerUnit.units(part.price))
      found.push(EnergyLine {
        band: band.name,
        dates: part.dates,
        kwh,
        rate,
        amount: price(kwh.units, rate),
      })
    }
  }

  found
}

// The lines are those of each of these bands in turn.
pub spec fn are_for_bands(
  lines: [EnergyLine],
  bands: [energy.Band],
  tariff: Tariff,
  period: Period,
  slots: [Slot],
) -> Bool {
  band = bands.last() else return lines.size == 0
  parts = split(period.dates, tariff, :energy(band))
  imports =
    energy.imports_under(band, tariff.energy, energy.times_in(period, tariff.holidays), slots)
  first = lines.size - parts.size
  first >= 0
    and are_for_bands(lines[..first], bands[..bands.size - 1], tariff, period, slots)
    and every at, part in parts {
      line = lines[first + at]
      line.band == band.name
        and Part { dates: line.dates, price: line.rate.units } == part
        and line.kwh == meter.sum_during(part.dates, period, imports)
        and is_price(line.amount, line.kwh.units, line.rate)
    }
}

pub fn for_exports(tariff: Tariff, period: Period, slots: [Slot]) -> List<ExportLine> {
  claim are_for_exports(result, tariff, period, slots)

  exports: List<Kwh> = slots.map(slot => meter.exported_in(slot))
  split(period.dates, tariff, :export).map(part => {
    (kwh, rate) = (meter.total_during(part.dates, period, exports), PerUnit.units(part.price))
    ExportLine { dates: part.dates, kwh, rate, amount: price(kwh.units, rate) }
  })
}

pub spec fn are_for_exports(
  lines: [ExportLine],
  tariff: Tariff,
  period: Period,
  slots: [Slot],
) -> Bool {
  parts = split(period.dates, tariff, :export)
  lines.size == parts.size and every at, line in lines {
    Part { dates: line.dates, price: line.rate.units } == parts[at]
      and line.kwh
        == meter.sum_during(line.dates, period, slots.map(slot => meter.exported_in(slot)))
      and is_price(line.amount, line.kwh.units, line.rate)
  }
}
