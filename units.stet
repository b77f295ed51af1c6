// The quantities on a bill. All are exact decimals, and nothing here is ever a float.
pub module

import ./limits { max_cents_per_thousandth, max_days, max_energy_charge, max_energy_units, max_fee }
import ./limits { max_fee_cents, max_kw, max_rate, max_reading, rounding_cents }

pub type Kwh = Decimal(3)    // Energy, to the watt-hour.
pub type Kvarh = Decimal(3)  // Reactive energy, to the var-hour.
pub type Kw = Decimal(3)     // Power, to the watt.
pub type Money = Decimal(2)
pub type PerUnit = Decimal(6)

pub type IntervalKwh = Kwh where 0 <= it <= max_reading
pub type IntervalKvarh = Kvarh where 0 <= it <= max_reading
pub type PeakKw = Kw where 0 <= it <= max_kw
pub type Rate = PerUnit where 0 <= it <= max_rate  // The price of one kWh, kvarh or kW.
pub type Fee = Money where 0 <= it <= max_fee

// Whether `amount` is the exact price to the nearest cent, where half a cent rounds up.
pub spec fn is_price(amount: Money, thousandths: Int, rate: Rate) -> Bool {
  -5_000_000 < amount.units * 10_000_000 - thousandths * rate.units <= 5_000_000
}

// Prices a quantity that's given in thousandths of the rate's unit, as `kwh.units` is.
pub fn price(thousandths: Int, rate: Rate) -> Money {
  require thousandths >= 0
  claim is_price(result, thousandths, rate)
  claim result >= 0
  claim result.units <= max_cents_per_thousandth * thousandths

  Share { days: 1, out_of: 1 }.of(i128(thousandths) * rate.units)
}

pub type DayCount = Int where 1 <= it <= max_days

// The fraction of a charge that some days pay. It's never reduced.
pub data Share { days: DayCount, out_of: DayCount }

// Whether `amount` is this share of an exact price, to the nearest cent, where half a cent rounds
// up. The price is in billionths, as thousandths of a unit at a rate in millionths are.
pub spec fn Share.comes_to(self, amount: Money, billionths: Int) -> Bool {
  -5_000_000 * @out_of
    < amount.units * 10_000_000 * @out_of - billionths * @days
    <= 5_000_000 * @out_of
}

internal fn Share.of_price(self, thousandths: Int, rate: Rate) -> Money {
  proved require @fits(thousandths)
  claim never panics
  claim @comes_to(result, thousandths * rate.units)
  claim 0 <= result.units
    and result.units * @out_of <= (max_cents_per_thousandth * thousandths + rounding_cents) * @days

  // A quantity that fits has a price that does.
  prove thousandths * rate.units * @days <= max_energy_charge.units * billionths_per_cent * @out_of

  @of(i128(thousandths) * rate.units)
}

// This share of the quantity is no more than the longest period can draw.
pub spec fn Share.fits(self, thousandths: Int) -> Bool {
  0 <= thousandths and thousandths * @days <= max_energy_units * @out_of
}

internal fn Share.of_fee(self, fee: Fee) -> Money {
  claim never panics
  claim @comes_to(result, fee.units * 10_000_000)
  claim 0 <= result.units and result.units * @out_of <= (max_fee_cents + rounding_cents) * @days

  @of(i128(fee.units) * billionths_per_cent)
}

const billionths_per_cent = 10_000_000

// Every amount of money is rounded here.
fn Share.of(self, billionths: i128) -> Money {
  require billionths >= 0
  claim @comes_to(result, billionths)

  divisor = billionths_per_cent * @out_of
  cents = (billionths * @days + divisor / 2) / divisor
  Money.units(Int.of(cents) else panic("the limits on readings and rates keep a price in range"))
}
