// A tariff's changes of price, and the price that's in force on each day.
pub module

import json { Json }
import time
import ./energy { Band }
import ./period { Dates }
import ./tariff { Tariff }
import ./units { Fee, Rate }

// Each price that's given holds from this date until it's changed again.
pub data Change {
  from: time.Date,
  fixed_charge: Fee? = none,
  energy: List<BandRate> = [],
  demand: NewRate? = none,
  power_factor: NewRate? = none,
  export: NewRate? = none,
}

pub Change is Json { null_is_none = false }

pub data BandRate { name: Text, rate: Rate }
pub data NewRate { rate: Rate }

pub type ChangeProblem =
  | out_of_order
  | repeated_band(Text)
  | unknown_band(Text)
  | shared_band_name(Text)
  | no_power_factor
  | no_export

pub data BadChange { from: time.Date, problem: ChangeProblem }

pub BadChange is Shown {
  fn text(self) -> Text {
    "the change from {@from} " + match @problem {
      :out_of_order => "isn't later than the one before it"
      :repeated_band(name) => "names the band \"{name}\" twice"
      :unknown_band(name) => "names \"{name}\", which isn't an energy band"
      :shared_band_name(name) => "names \"{name}\", which is more than one energy band"
      :no_power_factor => "prices power_factor, which the tariff doesn't have"
      :no_export => "prices export, which the tariff doesn't have"
    }
  }
}

// The dates increase, and each change prices only what the tariff has, and nothing twice.
pub spec fn are_valid(tariff: Tariff) -> Bool {
  every at, change in tariff.changes {
    (at == 0 or tariff.changes[at - 1].from < change.from) and change.fits(tariff)
  }
}

spec fn Change.fits(self, tariff: Tariff) -> Bool {
  (@power_factor is none or tariff.power_factor is not none)
    and (@export is none or tariff.export is not none)
    and every at, new in @energy {
      tariff.energy.count(band => band.name == new.name) == 1
        and every earlier in 0..at { @energy[earlier].name != new.name }
    }
}

pub spec fn BadChange.is_true_of(self, tariff: Tariff) -> Bool {
  any at, change in tariff.changes {
    change.from == @from and match @problem {
      :out_of_order => at > 0 and change.from <= tariff.changes[at - 1].from
      else => @problem.is_true_of(change, tariff)
    }
  }
}

spec fn ChangeProblem.is_true_of(self, change: Change, tariff: Tariff) -> Bool {
  match self {
    :out_of_order => false
    :repeated_band(name) => any at, new in change.energy {
      new.name == name and any earlier in 0..at { change.energy[earlier].name == name }
    }
    :unknown_band(name) => (any new in change.energy { new.name == name })
      and tariff.energy.count(band => band.name == name) == 0
    :shared_band_name(name) => (any new in change.energy { new.name == name })
      and tariff.energy.count(band => band.name == name) > 1
    :no_power_factor => change.power_factor is not none and tariff.power_factor is none
    :no_export => change.export is not none and tariff.export is none
  }
}

// Tries every change, so that a slip in next year's is found today.
pub fn check_changes(tariff: Tariff) fails BadChange {
  claim succeeds == are_valid(tariff)
  claim if fails refusal { refusal.is_true_of(tariff) }

  for at, change in tariff.changes {
    if at > 0 and change.from <= tariff.changes[at - 1].from {
      fail BadChange { from: change.from, problem: :out_of_order }
    }

    if change.problem(tariff) is some(problem) { fail BadChange { from: change.from, problem } }
  }
}

fn Change.problem(self, tariff: Tariff) -> ChangeProblem? {
  claim (result is none) == @fits(tariff)
  claim if result is some(problem) { problem.is_true_of(self, tariff) }

  for at, new in @energy {
    if @energy[..at].any(earlier => earlier.name == new.name) { return :repeated_band(new.name) }

    bands = tariff.energy.count(band => band.name == new.name)
    if bands == 0 { return :unknown_band(new.name) }
    if bands > 1 { return :shared_band_name(new.name) }
  }

  if @power_factor is not none and tariff.power_factor is none { return :no_power_factor }
  if @export is not none and tariff.export is none { return :no_export }
  none
}

// What a line of a bill is for.
pub type Item = fixed | energy(Band) | demand | reactive | export

// A price in its smallest units: cents for the fixed charge, and millionths for every other item.
pub type Price = Int

fn own_price(tariff: Tariff, item: Item) -> Price {
  match item {
    :fixed => tariff.fixed_charge.units
    :energy(band) => band.rate.units
    :demand => tariff.demand.rate.units
    :reactive => tariff.power_factor_terms().rate.units
    :export => tariff.export_terms().rate.units
  }
}

fn Change.price_of(self, item: Item) -> Price? {
  match item {
    :fixed => @fixed_charge?.units
    :energy(band) => @energy.first_where(new => new.name == band.name)?.rate.units
    :demand => @demand?.rate.units
    :reactive => @power_factor?.rate.units
    :export => @export?.rate.units
  }
}

pub fn price_on(date: time.Date, tariff: Tariff, item: Item) -> Price {
  for change in reverse tariff.changes {
    if change.from <= date and change.price_of(item) is some(price) { return price }
  }

  own_price(tariff, item)
}

// Days on which an item has one price.
pub data Part { dates: Dates, price: Price }

// Cuts the days wherever the item's own price changes, and nowhere else.
pub fn split(dates: Dates, tariff: Tariff, item: Item) -> List<Part> {
  var parts = List<Part>(), from = dates.from, price = price_on(dates.from, tariff, item)
  for day in 1..dates.days() {
    date = dates.from.plus_days(day) else panic("this is before `dates.to`")
    new_price = price_on(date, tariff, item)
    if new_price != price {
      parts.push(Part { dates: Dates { from, to: date }, price })
      (from, price) = (date, new_price)
    }
  }

  parts.push(Part { dates: Dates { from, to: dates.to }, price })
  parts
}
