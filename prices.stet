// A tariff's changes of price, and the price that's in force on each day.
pub module

import json { Json }
import time
import ./energy { Band }
import ./period { Dates }
import ./tariff { Tariff }
import ./units { Fee, Rate }

// Each price that's given holds from this date until it's changed again.
pub data Change {
  from: time.Date,
  fixed_charge: Fee? = none,
  energy: List<BandRate> = [],
  demand: NewRate? = none,
  power_factor: NewRate? = none,
  export: NewRate? = none,
}

pub Change is Json { null_is_none = false }

pub data BandRate { name: Text, rate: Rate }
pub data NewRate { rate: Rate }

pub type ChangeProblem =
  | out_of_order
  | repeated_band(Text)
  | unknown_band(Text)
  | shared_band_name(Text)
  | no_power_factor
  | no_export

pub data BadChange { from: time.Date, problem: ChangeProblem }

pub BadChange is Shown {
  fn text(self) -> Text {
    "the change from {@from} " + match @problem {
      :out_of_order => "isn't later than the one before it"
      :repeated_band(name) => "names the band \"{name}\" twice"
      :unknown_band(name) => "names \"{name}\", which isn't an energy band"
      :shared_band_name(name) => "names \"{name}\", which is more than one energy band"
      :no_power_factor => "prices power_factor, which the tariff doesn't have"
      :no_export => "prices export, which the tariff doesn't have"
    }
  }
}

// The dates increase, and each change prices only what the tariff has, and nothing twice.
pub spec fn are_valid(tariff: Tariff) -> Bool {
  every at, change in tariff.changes {
    (at == 0 or tariff.changes[at - 1].from < change.from) and change.fits(tariff)
  }
}

spec fn Change.fits(self, tariff: Tariff) -> Bool {
  (@power_factor is none or tariff.power_factor is not none)
    and (@export is none or tariff.export is not none)
    and every at, new in @energy {
      tariff.energy.count(band => band.name == new.name) == 1
        and every earlier in 0..at { @energy[earlier].name != new.name }
    }
}

pub spec fn BadChange.is_true_of(self, tariff: Tariff) -> Bool {
  any at, change in tariff.changes {
    change.from == @from and match @problem {
      :out_of_order => at > 0 and change.from <= tariff.changes[at - 1].from
      else => @problem.is_true_of(change, tariff)
    }
  }
}

spec fn ChangeProblem.is_true_of(self, change: Change, tariff: Tariff) -> Bool {
  match self {
    :out_of_order => false
    :repeated_band(name) => any at, new in change.energy {
      new.name == name and any earlier in 0..at { change.energy[earlier].name == name }
    }
    :unknown_band(name) => (any new in change.energy { new.name == name })
      and tariff.energy.count(band => band.name == name) == 0
    :shared_band_name(name) => (any new in change.energy { new.name == name })
      and tariff.energy.count(band => band.name == name) > 1
    :no_power_factor => change.power_factor is not none and tariff.power_factor is none
    :no_export => change.export is not none and tariff.export is none
  }
}

// Tries every change, so that a slip in next year's is found today.
pub fn check_changes(tariff: Tariff) fails BadChange {
  claim succeeds == are_valid(tariff)
  claim if fails refusal { refusal.is_true_of(tariff) }

  for at, change in tariff.changes {
    if at > 0 and change.from <= tariff.changes[at - 1].from {
      fail BadChange { from: change.from, problem: :out_of_order }
    }

    if change.problem(tariff) is some(problem) { fail BadChange { from: change.from, problem } }
  }
}

fn Change.problem(self, tariff: Tariff) -> ChangeProblem? {
  claim (result is none) == @fits(tariff)
  claim if result is some(problem) { problem.is_true_of(self, tariff) }

  for at, new in @energy {
    if @energy[..at].any(earlier => earlier.name == new.name) { return :repeated_band(new.name) }

    bands = tariff.energy.count(band => band.name == new.name)
    if bands == 0 { return :unknown_band(new.name) }
    if bands > 1 { return :shared_band_name(new.name) }
  }

  if @power_factor is not none and tariff.power_factor is none { return :no_power_factor }
  if @export is not none and tariff.export is none { return :no_export }
  none
}

// What a line of a bill is for.
pub type Item = fixed | energy(Band) | demand | reactive | export

// A price in its smallest units: cents for the fixed charge, and millionths for every other item.
pub type Price = Int

spec fn Item.highest_price(self) -> Int {
  if self is :fixed { 100_000_000_000_000_000 } else { 1_000_000_000_000 }
}

fn own_price(tariff: Tariff, item: Item) -> Price {
  claim is_own_price(result, tariff, item)

  match item {
    :fixed => tariff.fixed_charge.units
    :energy(band) => band.rate.units
    :demand => tariff.demand.rate.units
    :reactive => tariff.power_factor_terms().rate.units
    :export => tariff.export_terms().rate.units
  }
}

spec fn is_own_price(price: Int, tariff: Tariff, item: Item) -> Bool {
  match item {
    :fixed => price == tariff.fixed_charge.units
    :energy(band) => price == band.rate.units
    :demand => price == tariff.demand.rate.units
    :reactive => price == if tariff.power_factor is some(terms) { terms.rate.units } else { 0 }
    :export => price == if tariff.export is some(terms) { terms.rate.units } else { 0 }
  }
}

fn Change.price_of(self, item: Item) -> Price? {
  claim (result is not none) == @prices(item)
  claim if result is some(price) { @sets(item, price) and 0 <= price <= item.highest_price() }

  match item {
    :fixed => @fixed_charge?.units
    :energy(band) => @energy.first_where(new => new.name == band.name)?.rate.units
    :demand => @demand?.rate.units
    :reactive => @power_factor?.rate.units
    :export => @export?.rate.units
  }
}

spec fn Change.prices(self, item: Item) -> Bool {
  match item {
    :fixed => @fixed_charge is not none
    :energy(band) => any new in @energy { new.name == band.name }
    :demand => @demand is not none
    :reactive => @power_factor is not none
    :export => @export is not none
  }
}

spec fn Change.sets(self, item: Item, price: Int) -> Bool {
  match item {
    :fixed => @fixed_charge is some(fee) and fee.units == price
    :energy(band) => any new in @energy { new.name == band.name and new.rate.units == price }
    :demand => @demand is some(new) and new.rate.units == price
    :reactive => @power_factor is some(new) and new.rate.units == price
    :export => @export is some(new) and new.rate.units == price
  }
}

// `own` is the item's price before any change.
fn price_on(date: time.Date, item: Item, own: Price, changes: [Change]) -> Price {
  claim is_in_force(result, date, item, own, changes)
  claim result == own or 0 <= result <= item.highest_price()

  for at, change in reverse changes {
    invariant are_silent(changes, at, date, item)

    if change.from <= date and change.price_of(item) is some(price) { return price }
  }

  own
}

// The price was set by the last change that priced the item on or before this date, or else it's
// the tariff's own.
spec fn is_in_force(price: Int, date: time.Date, item: Item, own: Int, changes: [Change]) -> Bool {
  opaque

  (price == own and are_silent(changes, 0, date, item)) or any at, change in changes {
    change.from <= date and change.sets(item, price) and are_silent(changes, at + 1, date, item)
  }
}

// From the change at `first` on, none has priced the item by this date.
spec fn are_silent(changes: [Change], first: Int, date: time.Date, item: Item) -> Bool {
  every at, change in changes { at < first or date < change.from or not change.prices(item) }
}

// Days on which an item has one price.
pub data Part { dates: Dates, price: Price }

// Cuts the days wherever the item's own price changes, and nowhere else.
pub fn split(dates: Dates, tariff: Tariff, item: Item) -> List<Part> {
  claim never panics
  claim if dates.from < dates.to {
    cover(result, dates) and are_priced(result, item, own_price(tariff, item), tariff.changes)
  }

  claim result.sum(part => part.dates.days()) == dates.days()
  claim every part in result { 0 <= part.price <= item.highest_price() }

  cut(dates, item, own_price(tariff, item), tariff.changes)
}

fn cut(dates: Dates, item: Item, own: Price, changes: [Change]) -> List<Part> {
  claim never panics
  claim if dates.from < dates.to {
    cover(result, dates) and are_priced(result, item, own, changes)
  }

  claim result.sum(part => part.dates.days()) == dates.days()
  claim every part in result { part.price == own or 0 <= part.price <= item.highest_price() }

  var parts = List<Part>(), from = dates.from, price = price_on(dates.from, item, own, changes)
  for day in 1..dates.days() {
    invariant parts.size < day and time.epoch_day(from) < time.epoch_day(dates.from) + day
    invariant cover(parts, Dates { from: dates.from, to: from })
    invariant are_priced(parts, item, own, changes)
    invariant if parts.last() is some(last) { last.price != price }
    invariant every date: time.Date {
      if time.epoch_day(from) <= time.epoch_day(date) < time.epoch_day(dates.from) + day {
        is_in_force(price, date, item, own, changes)
      }
    }

    invariant parts.sum(part => part.dates.days())
      == time.epoch_day(from) - time.epoch_day(dates.from)
    invariant price == own or 0 <= price <= item.highest_price()
    invariant every part in parts { part.price == own or 0 <= part.price <= item.highest_price() }

    date = dates.from.plus_days(day) else panic("this is before `dates.to`")
    new_price = price_on(date, item, own, changes)
    if new_price != price {
      parts.push(Part { dates: Dates { from, to: date }, price })
      (from, price) = (date, new_price)
    }
  }

  parts.push(Part { dates: Dates { from, to: dates.to }, price })
  parts
}

// The parts lie end to end over just these dates, and none is empty.
pub spec fn cover(parts: [Part], dates: Dates) -> Bool {
  if parts.size == 0 { return dates.from == dates.to }

  parts[0].dates.from == dates.from
    and parts[parts.size - 1].dates.to == dates.to
    and (every at in 1..parts.size { parts[at - 1].dates.to == parts[at].dates.from })
    and (every part in parts { dates.from <= part.dates.from < part.dates.to <= dates.to })
    and every at, part in parts {
      every earlier in 0..at { parts[earlier].dates.to <= part.dates.from }
    }
}

// Each part's price is in force on all its days, and isn't that of the part before.
spec fn are_priced(parts: [Part], item: Item, own: Int, changes: [Change]) -> Bool {
  (every at in 1..parts.size { parts[at - 1].price != parts[at].price }) and every part in parts {
    every date: time.Date {
      if part.dates.from <= date < part.dates.to {
        is_in_force(part.price, date, item, own, changes)
      }
    }
  }
}

// No day of a split is in two parts, and none is left out.
pub proof fn each_day_is_in_one_part(parts: [Part], dates: Dates, date: time.Date) {
  require cover(parts, dates)
  claim parts.count(part => part.dates.from <= date < part.dates.to)
    == if dates.from <= date < dates.to { 1 } else { 0 }

  if parts.last() is some(last) {
    each_day_is_in_one_part(parts[..parts.size - 1], Dates { ..dates, to: last.dates.from }, date)
  }
}
