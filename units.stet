// The quantities on a bill. All are exact decimals, and nothing here is ever a float.
pub module

pub type Kwh = Decimal(3)    // Energy, to the watt-hour.
pub type Kvarh = Decimal(3)  // Reactive energy, to the var-hour.
pub type Kw = Decimal(3)     // Power, to the watt.
pub type Money = Decimal(2)
pub type PerUnit = Decimal(6)

// The spec has no limits. These come from the arithmetic: the longest period at the largest reading
// and the largest rate has to fit in 64 bits. They allow a site that draws 40 GW.
pub type IntervalKwh = Kwh where 0 <= it <= 10_000_000
pub type IntervalKvarh = Kvarh where 0 <= it <= 10_000_000
pub type PeakKw = Kw where 0 <= it <= 40_000_000
pub type Rate = PerUnit where 0 <= it <= 1_000_000  // The price of one kWh, kvarh or kW.
pub type Fee = Money where 0 <= it <= 1_000_000_000_000_000

// Whether `amount` is the exact price to the nearest cent, where half a cent rounds up.
pub spec fn is_price(amount: Money, thousandths: Int, rate: Rate) -> Bool {
  -5_000_000 < amount.units * 10_000_000 - thousandths * rate.units <= 5_000_000
}

// Prices a quantity that's given in thousandths of the rate's unit, as `kwh.units` is.
pub fn price(thousandths: Int, rate: Rate) -> Money {
  require thousandths >= 0
  claim is_price(result, thousandths, rate)
  claim result >= 0
  claim result.units <= 100_000 * thousandths

  Share { days: 1, out_of: 1 }.of_price(thousandths, rate)
}

pub type DayCount = Int where 1 <= it <= 45

// The fraction of a charge that some days pay. It's never reduced.
pub data Share { days: DayCount, out_of: DayCount }

// Whether `amount` is this share of an exact price, to the nearest cent, where half a cent rounds
// up. The price is in billionths, as thousandths of a unit at a rate in millionths are.
pub spec fn Share.comes_to(self, amount: Money, billionths: Int) -> Bool {
  -5_000_000 * @out_of
    < amount.units * 10_000_000 * @out_of - billionths * @days
    <= 5_000_000 * @out_of
}

// This panics only if the quantity is one that `fits` rules out.
internal fn Share.of_price(self, thousandths: Int, rate: Rate) -> Money {
  require thousandths >= 0
  claim @comes_to(result, thousandths * rate.units)
  claim 0 <= result.units and result.units * @out_of <= (100_000 * thousandths + 45) * @days

  prove if @fits(thousandths) {
    thousandths * rate.units * @days <= 44_160_000_000_000 * 1_000_000_000_000 * @out_of
  }

  @of(i128(thousandths) * rate.units)
}

// This share of the quantity is no more than the longest period can draw.
pub spec fn Share.fits(self, thousandths: Int) -> Bool {
  0 <= thousandths and thousandths * @days <= 44_160_000_000_000 * @out_of
}

internal fn Share.of_fee(self, fee: Fee) -> Money {
  claim never panics
  claim @comes_to(result, fee.units * 10_000_000)
  claim 0 <= result.units and result.units * @out_of <= 100_000_000_000_000_045 * @days

  @of(i128(fee.units) * 10_000_000)
}

// Every amount of money is rounded here.
fn Share.of(self, billionths: i128) -> Money {
  require billionths >= 0
  claim @comes_to(result, billionths)

  cents = (billionths * @days + 5_000_000 * @out_of) / (10_000_000 * @out_of)
  Money.units(Int.of(cents) else panic("the limits on readings and rates keep a price in range"))
}
