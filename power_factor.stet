// Finds the reactive energy that a poor power factor is penalized for.
//
// The power factor is kWh / sqrt(kWh² + kvarh²). It's only ever compared, in squares of whole
// numbers, so no rounding can put a site on the wrong side of the threshold.
pub module

import ./limits { max_energy, max_energy_units }
import ./units { Kvarh, Kwh, Rate }

pub type Thousandths = Decimal(3)
pub type Factor = Thousandths where 0 <= it <= 1

// Whether reactive energy counts in a quarter hour that exports more than it imports.
pub type WhileExporting = counted | ignored

pub data Terms {
  threshold: Factor,  // The lowest power factor that has no penalty.
  rate: Rate,         // per kvarh of excess
  while_exporting: WhileExporting = :counted,
}

fn reaches(factor: Factor, imported: Kwh, reactive: Kvarh) -> Bool {
  claim result == is_at_least(factor.units, imported.units, reactive.units)

  // The squares of a period's totals leave plenty of room in 128 bits.
  spec max_squared = max_energy_units * max_energy_units
  prove if 0 <= imported <= max_energy { 0 <= imported.units * imported.units <= max_squared }
  prove if 0 <= reactive <= max_energy { 0 <= reactive.units * reactive.units <= max_squared }
  prove 0 <= factor.units * factor.units <= 1_000_000

  real_squared = i128(imported.units) * imported.units
  apparent_squared = real_squared + i128(reactive.units) * reactive.units
  real_squared * 1_000_000 >= apparent_squared * (factor.units * factor.units)
}

// Whether these watt-hours and var-hours have a power factor of at least `thousandths`.
pub spec fn is_at_least(thousandths: Int, wh: Int, varh: Int) -> Bool {
  wh * wh * 1_000_000 >= (wh * wh + varh * varh) * (thousandths * thousandths)
}

// Returns the reactive energy that the site would have had to avoid to reach the threshold.
pub fn excess(threshold: Factor, imported: Kwh, reactive: Kvarh) -> Kvarh {
  require reactive >= 0
  claim is_excess(result, threshold, imported, reactive)

  allowed = last_passing(reactive.units, varh => reaches(threshold, imported, Kvarh.units(varh)))
  reactive - Kvarh.units(allowed)
}

// There's an excess only below the threshold. Avoiding it would have been enough, and avoiding one
// var-hour less wouldn't.
pub spec fn is_excess(excess: Kvarh, threshold: Factor, imported: Kwh, reactive: Kvarh) -> Bool {
  allowed = reactive.units - excess.units
  0 <= excess <= reactive
    and (excess == 0) == is_at_least(threshold.units, imported.units, reactive.units)
    and is_at_least(threshold.units, imported.units, allowed)
    and (excess == 0 or not is_at_least(threshold.units, imported.units, allowed + 1))
}

// Counting less reactive energy never makes more of it an excess.
pub proof fn less_is_no_worse(
  threshold: Factor,
  imported: Kwh,
  reactive: (Kvarh, Kvarh),
  excesses: (Kvarh, Kvarh),
) {
  require reactive.0 <= reactive.1
  require is_excess(excesses.0, threshold, imported, reactive.0)
  require is_excess(excesses.1, threshold, imported, reactive.1)
  claim excesses.0 <= excesses.1

  allowed = (reactive.0.units - excesses.0.units, reactive.1.units - excesses.1.units)
  holds_with_less(threshold.units, imported.units, allowed.0 + 1, allowed.1)
}

proof fn holds_with_less(thousandths: Int, wh: Int, less: Int, more: Int) {
  claim if 0 <= less <= more and is_at_least(thousandths, wh, more) {
    is_at_least(thousandths, wh, less)
  }
}

// Rounds down, so that a site that's penalized is never shown as having reached the threshold.
// There's no power factor if nothing was drawn.
pub fn measure(imported: Kwh, reactive: Kvarh) -> Factor? {
  claim is_measured(result, imported, reactive)

  if imported == 0 and reactive == 0 { return none }

  Thousandths.units(last_passing(1000, n => reaches(Thousandths.units(n), imported, reactive)))
}

// The site reached this power factor, and not one that's a thousandth higher.
pub spec fn is_measured(factor: Factor?, imported: Kwh, reactive: Kvarh) -> Bool {
  some(shown) = factor else return imported == 0 and reactive == 0

  (imported != 0 or reactive != 0)
    and is_at_least(shown.units, imported.units, reactive.units)
    and (shown == 1 or not is_at_least(shown.units + 1, imported.units, reactive.units))
}

// Searches 0 to `top` by halves. `passes` has to hold for 0, and up to some number but not past it.
fn last_passing(top: Int, passes: pure fn(Int) -> Bool) -> Int {
  require top >= 0

  if passes(top) { return top }

  var low = 0, high = top
  while high - low > 1 {
    invariant 0 <= low <= high <= top and (low == 0 or passes(low)) and not passes(high)

    middle = low + (high - low) / 2
    if passes(middle) { low = middle } else { high = middle }
  }

  low
}
