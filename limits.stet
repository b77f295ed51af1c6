// The limits on a bill's inputs, and the bounds that follow from them. The spec has no limits, so
// these come from the arithmetic: the longest period, at the largest readings and prices, has to
// fit in 64 bits of cents. They allow a site that draws 40 GW.
//
// To move a limit, change it in this first group. The rest follow, and `stet prove` says whether
// everything still fits. The rules for a valid period, the refusals, the tests and the documents
// spell out their own numbers, so change those too.
import ./units { Money }

internal const max_reading = 10_000_000  // kWh or kvarh in one quarter hour
internal const max_rate = 1_000_000      // for one kWh, kvarh or kW
internal const max_fee = 1_000_000_000_000_000
internal const max_brought_forward = 1_000_000_000_000_000
internal const max_days = 45       // in a period
internal const min_base_days = 28  // the fewest days that a prorated charge is shared over

// Quantities. A period gets one day to spare, whatever its clocks do.
internal const max_quarters = (max_days + 1) * 96
internal const max_kw = 4 * max_reading
internal const max_energy = max_quarters * max_reading  // kWh or kvarh in a period

// The same, in the thousandths and cents that a Decimal's `units` count.
internal const max_reading_units = 1000 * max_reading
internal const max_energy_units = 1000 * max_energy
internal const max_fee_cents = 100 * max_fee
internal const max_cents_per_thousandth = 100 * max_rate / 1000

// A charge that's shared by days has up to a line a day, and rounding adds under a cent to each.
internal const rounding_cents = max_days
const rounding = Money.units(rounding_cents)

// Charges. Only the last two can be prorated.
internal const max_energy_charge = Money(max_energy * max_rate)
internal const max_penalty = Money(max_energy * max_rate) + rounding
internal const max_fixed_charge = most_prorated(Money(max_fee) + rounding)
internal const max_demand_charge = most_prorated(Money(max_kw * max_rate) + rounding)

fn most_prorated(whole: Money) -> Money {
  Money.units((whole.units * max_days).ceil_div(min_base_days))
}

// This is about 9.0 * 10^16, and the most that Money holds is about 9.2 * 10^16.
internal const max_charges = max_energy_charge + max_penalty + max_fixed_charge + max_demand_charge
