// The utility's prices and rules.
pub module

import json { Json }
import time
import ./credit
import ./demand
import ./energy { Band }
import ./limits { min_base_days }
import ./power_factor
import ./prices { Change }
import ./units { DayCount, Fee }

pub data Tariff {
  name: Text,
  currency: Text,   // This is only shown. Every currency has two decimal places here.
  time_zone: Text,  // An IANA name, such as Europe/London.
  holidays: List<time.Date> = [],
  fixed_charge: Fee = 0,  // for each bill
  energy: List<Band>,
  demand: demand.Terms,
  power_factor: power_factor.Terms? = none,
  export: credit.Terms? = none,
  changes: List<Change> = [],  // The prices above hold until these change them.
  prorate: Prorate? = none,
}

pub Tariff is Json { null_is_none = false }

pub type DayLimit = Int where it >= 0
pub type BaseDays = Int where min_base_days <= it <= 31

// A period with fewer days than `min_days`, or more than `max_days`, is prorated.
pub data Prorate { min_days: DayLimit, max_days: DayLimit, base_days: BaseDays }
  where min_days <= base_days <= max_days, "base_days must be from min_days through max_days"

// How many days pay one whole fixed charge and demand charge, in a period of this length.
pub fn Tariff.whole_charge_days(self, days: DayCount) -> DayCount {
  prorate = @prorate else return days
  if prorate.min_days <= days <= prorate.max_days { days } else { prorate.base_days }
}

// Every power factor meets a threshold of 0, so a tariff without these terms has no penalty.
pub fn Tariff.power_factor_terms(self) -> power_factor.Terms {
  claim if @power_factor is some(terms) { result == terms } else { result.threshold == 0 }

  @power_factor else power_factor.Terms { threshold: 0, rate: 0 }
}

// A tariff without these terms pays nothing for exports, and protects no charge from old credit.
pub fn Tariff.export_terms(self) -> credit.Terms {
  claim if @export is some(terms) {
    result == terms
  } else {
    result.rate == 0 and result.protected.is_empty()
  }

  @export else credit.Terms { rate: 0, protected: [] }
}
