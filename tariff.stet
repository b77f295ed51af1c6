// The utility's prices and rules.
pub module

import json { Json }
import time
import ./credit
import ./demand
import ./energy { Band }
import ./power_factor
import ./prices { Change }
import ./units { Fee }

pub data Tariff {
  name: Text,
  currency: Text,   // This is only shown. Every currency has two decimal places here.
  time_zone: Text,  // An IANA name, such as Europe/London.
  holidays: List<time.Date> = [],
  fixed_charge: Fee = 0,  // for each bill
  energy: List<Band>,
  demand: demand.Terms,
  power_factor: power_factor.Terms? = none,
  export: credit.Terms? = none,
  changes: List<Change> = [],  // The prices above hold until these change them.
}

pub Tariff is Json { null_is_none = false }

// Every power factor meets a threshold of 0, so a tariff without these terms has no penalty.
pub fn Tariff.power_factor_terms(self) -> power_factor.Terms {
  @power_factor else power_factor.Terms { threshold: 0, rate: 0 }
}

pub fn Tariff.export_terms(self) -> credit.Terms {
  @export else credit.Terms { rate: 0, protected: [] }
}
