// Credits exported energy, from this period or earlier ones, against the charges that the tariff
// doesn't protect.
pub module

import ./limits { max_brought_forward }
import ./units { Kwh, Money, Rate }

pub type Charge = fixed | energy | demand | reactive

pub data Terms {
  rate: Rate,               // per kWh exported
  protected: List<Charge>,  // This has no default, since forgetting it would change the bill.
}

// What a period is charged, before any credit.
pub data Charges { fixed: Money, energy: Money, demand: Money, reactive: Money }
  where fixed >= 0 and energy >= 0 and demand >= 0 and reactive >= 0

pub fn Charges.total(self) -> Money { @fixed + @energy + @demand + @reactive }

fn Charges.amount(self, charge: Charge) -> Money {
  match charge {
    :fixed => @fixed
    :energy => @energy
    :demand => @demand
    :reactive => @reactive
  }
}

// The most that credit can take off these charges.
fn Charges.unprotected(self, protected: [Charge]) -> Money {
  Charge.all.sum(charge => if protected.has(charge) { 0 } else { @amount(charge) })
}

pub spec fn protected_part(charges: Charges, protected: [Charge]) -> Money {
  (if protected.has(:fixed) { charges.fixed } else { 0 })
    + (if protected.has(:energy) { charges.energy } else { 0 })
    + (if protected.has(:demand) { charges.demand } else { 0 })
    + (if protected.has(:reactive) { charges.reactive } else { 0 })
}

// The export credit that's left over from earlier bills.
pub type BroughtForward = Money where 0 <= it <= max_brought_forward

// `applied` comes off the bill, and `unused` is the rest of what was earned or brought forward.
pub data Credit {
  exported: Kwh,
  earned: Money,
  brought_forward: BroughtForward = 0,
  applied: Money,
  unused: Money,
}

pub fn apply(
  terms: Terms,
  exported: Kwh,
  earned: Money,
  charges: Charges,
  brought_forward: BroughtForward = 0,
) -> Credit {
  require earned >= 0
  claim result.exported == exported and result.earned == earned and result.is_fair(terms, charges)
  claim result.brought_forward == brought_forward

  room = charges.unprotected(terms.protected)
  available = earned + brought_forward
  applied = min(available, room)
  Credit { exported, earned, brought_forward, applied, unused: available - applied }
}

// The protected charges are left whole, and credit goes unused only if nothing else is left.
pub spec fn Credit.is_fair(self, terms: Terms, charges: Charges) -> Bool {
  left = charges.fixed + charges.energy + charges.demand + charges.reactive - @applied
  @applied >= 0
    and @unused >= 0
    and @applied + @unused == @earned + @brought_forward
    and left >= protected_part(charges, terms.protected)
    and (@unused == 0 or left == protected_part(charges, terms.protected))
}
