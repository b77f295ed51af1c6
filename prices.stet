// A tariff's changes of price, and the price that's in force on each day.
pub module

import json { Json }
import time
import ./energy { Band }
import ./period { Dates }
import ./tariff { Tariff }
import ./units { Fee, Rate }

// Each price that's given holds from this date until it's changed again.
pub data Change {
  from: time.Date,
  fixed_charge: Fee? = none,
  energy: List<BandRate> = [],
  demand: NewRate? = none,
  power_factor: NewRate? = none,
  export: NewRate? = none,
}

pub Change is Json { null_is_none = false }

pub data BandRate { name: Text, rate: Rate }
pub data NewRate { rate: Rate }

pub type ChangeProblem =
  | out_of_order
  | repeated_band(Text)
  | unknown_band(Text)
  | shared_band_name(Text)
  | no_power_factor
  | no_export

pub data BadChange { from: time.Date, problem: ChangeProblem }

pub BadChange is Shown {
  fn text(self) -> Text {
    "the change from {@from} " + match @problem {
      :out_of_order => "isn't later than the one before it"
      :repeated_band(name) => "names the band \"{name}\" twice"
      :unknown_band(name) => "names \"{name}\", which isn't an energy band"
      :shared_band_name(name) => "names \"{name}\", which is more than one energy band"
      :no_power_factor => "prices power_factor, which the tariff doesn't have"
      :no_export => "prices export, which the tariff doesn't have"
    }
  }
}

// The dates increase, and each change prices only what the tariff has, and nothing twice.
pub spec fn are_valid(tariff: Tariff) -> Bool {
  every at, change in tariff.changes {
    (at == 0 or tariff.changes[at - 1].from < change.from) and change.fits(tariff)
  }
}

spec fn Change.fits(self, tariff: Tariff) -> Bool {
  (@power_factor is none or tariff.power_factor is not none)
    and (@export is none or tariff.export is not none)
    and every at, new in @energy {
      tariff.energy.count(band => band.name == new.name) == 1
        and every earlier in 0..at { @energy[earlier].name != new.name }
    }
}

pub spec fn BadChange.is_true_of(self, tariff: Tariff) -> Bool {
  any at, change in tariff.changes {
    change.from == @from and match @problem {
      :out_of_order => at > 0 and change.from <= tariff.changes[at - 1].from
      else => @problem.is_true_of(change, tariff)
    }
  }
}

spec fn ChangeProblem.is_true_of(self, change: Change, tariff: Tariff) -> Bool {
  match self {
    :out_of_order => false
    :repeated_band(name) => any at, new in change.energy {
      new.name == name and any earlier in 0..at { change.energy[earlier].name == name }
    }
    :unknown_band(name) => (any new in change.energy { new.name == name })
      and tariff.energy.count(band => band.name == name) == 0
    :shared_band_name(name) => (any new in change.energy { new.name == name })
      and tariff.energy.count(band => band.name == name) > 1
    :no_power_factor => change.power_factor is not none and tariff.power_factor is none
    :no_export => change.export is not none and tariff.export is none
  }
}

// Tries every change, so that a slip in next year's is found today.
pub fn check_changes(tariff: Tariff) fails BadChange {
  claim succeeds == are_valid(tariff)
  claim if fails refusal { refusal.is_true_of(tariff) }

  for at, change in tariff.changes {
    if at > 0 and change.from <= tariff.changes[at - 1].from {
      fail BadChange { from: change.from, problem: :out_of_order }
    }

    if change.problem(tariff) is some(problem) { fail BadChange { from: change.from, problem } }
  }
}

fn Change.problem(self, tariff: Tariff) -> ChangeProblem? {
  claim (result is none) == @fits(tariff)
  claim if result is some(problem) { problem.is_true_of(self, tariff) }

  for at, new in @energy {
    if @energy[..at].any(earlier => earlier.name == new.name) { return :repeated_band(new.name) }

    bands = tariff.energy.count(band => band.name == new.name)
    if bands == 0 { return :unknown_band(new.name) }
    if bands > 1 { return :shared_band_name(new.name) }
  }

  if @power_factor is not none and tariff.power_factor is none { return :no_power_factor }
  if @export is not none and tariff.export is none { return :no_export }
  none
}

// What a line of a bill can have a rate for. The fixed charge has a fee instead.
pub type Item = energy(Band) | demand | reactive | export

// Days on which there's one price, which is a Rate or a Fee.
pub data Part<Price> { dates: Dates, price: Price }

// Cuts the days wherever the item's own rate changes, and nowhere else.
pub fn split(dates: Dates, tariff: Tariff, item: Item) -> List<Part<Rate>> {
  claim never panics
  claim if dates.from < dates.to {
    cover(result, dates)
      and are_priced(result, own_rate(tariff, item), tariff.changes, change => change.rate_of(item))
  }

  claim result.sum(part => part.dates.days()) == dates.days()

  cut(dates, own_rate(tariff, item), tariff.changes, change => change.rate_of(item))
}

// Cuts the days wherever the fixed charge changes, and nowhere else.
pub fn split_fixed(dates: Dates, tariff: Tariff) -> List<Part<Fee>> {
  claim never panics
  claim if dates.from < dates.to {
    cover(result, dates)
      and are_priced(result, tariff.fixed_charge, tariff.changes, change => change.fixed_charge)
  }

  claim result.sum(part => part.dates.days()) == dates.days()

  cut(dates, tariff.fixed_charge, tariff.changes, change => change.fixed_charge)
}

fn own_rate(tariff: Tariff, item: Item) -> Rate {
  claim is_own_rate(result, tariff, item)

  match item {
    :energy(band) => band.rate
    :demand => tariff.demand.rate
    :reactive => tariff.power_factor_terms().rate
    :export => tariff.export_terms().rate
  }
}

spec fn is_own_rate(rate: Rate, tariff: Tariff, item: Item) -> Bool {
  match item {
    :energy(band) => rate == band.rate
    :demand => rate == tariff.demand.rate
    :reactive => rate == if tariff.power_factor is some(terms) { terms.rate } else { 0 }
    :export => rate == if tariff.export is some(terms) { terms.rate } else { 0 }
  }
}

fn Change.rate_of(self, item: Item) -> Rate? {
  claim (result is not none) == @prices(item)
  claim if result is some(rate) { @sets(item, rate) }

  match item {
    :energy(band) => @energy.first_where(new => new.name == band.name)?.rate
    :demand => @demand?.rate
    :reactive => @power_factor?.rate
    :export => @export?.rate
  }
}

spec fn Change.prices(self, item: Item) -> Bool {
  match item {
    :energy(band) => any new in @energy { new.name == band.name }
    :demand => @demand is not none
    :reactive => @power_factor is not none
    :export => @export is not none
  }
}

spec fn Change.sets(self, item: Item, rate: Rate) -> Bool {
  match item {
    :energy(band) => any new in @energy { new.name == band.name and new.rate == rate }
    :demand => @demand is some(new) and new.rate == rate
    :reactive => @power_factor is some(new) and new.rate == rate
    :export => @export is some(new) and new.rate == rate
  }
}

// Gives the price that a change sets for one charge, or none if it leaves that alone.
type PriceIn<Price> = pure fn(Change) -> Price?

// `own` is the price before any change.
fn cut<Price: Plain + Equal>(
  dates: Dates,
  own: Price,
  changes: [Change],
  price_in: PriceIn<Price>,
) -> List<Part<Price>> {
  claim never panics
  claim if dates.from < dates.to {
    cover(result, dates) and are_priced(result, own, changes, price_in)
  }

  claim result.sum(part => part.dates.days()) == dates.days()

  var parts = List<Part<Price>>(), from = dates.from
  var price = price_on(dates.from, own, changes, price_in)
  for day in 1..dates.days() {
    invariant parts.size < day and time.epoch_day(from) < time.epoch_day(dates.from) + day
    invariant cover(parts, Dates { from: dates.from, to: from })
    invariant are_priced(parts, own, changes, price_in)
    invariant if parts.last() is some(last) { last.price != price }
    invariant every date: time.Date {
      if time.epoch_day(from) <= time.epoch_day(date) < time.epoch_day(dates.from) + day {
        is_in_force(price, date, own, changes, price_in)
      }
    }

    invariant parts.sum(part => part.dates.days())
      == time.epoch_day(from) - time.epoch_day(dates.from)

    date = dates.from.plus_days(day) else panic("this is before `dates.to`")
    new_price = price_on(date, own, changes, price_in)
    if new_price != price {
      parts.push(Part { dates: Dates { from, to: date }, price })
      (from, price) = (date, new_price)
    }
  }

  parts.push(Part { dates: Dates { from, to: dates.to }, price })
  parts
}

fn price_on<Price: Plain + Equal>(
  date: time.Date,
  own: Price,
  changes: [Change],
  price_in: PriceIn<Price>,
) -> Price {
  claim is_in_force(result, date, own, changes, price_in)

  for change in reverse changes {
    if change.from <= date and price_in(change) is some(price) { return price }
  }

  own
}

// The price was set by the last change that gave one on or before this date, or else it's the
// tariff's own.
spec fn is_in_force<Price: Equal>(
  price: Price,
  date: time.Date,
  own: Price,
  changes: [Change],
  price_in: PriceIn<Price>,
) -> Bool {
  opaque

  (price == own and are_silent(changes, 0, date, price_in)) or any at, change in changes {
    change.from <= date
      and price_in(change) == price
      and are_silent(changes, at + 1, date, price_in)
  }
}

// From the change at `first` on, none has given a price by this date.
spec fn are_silent<Price>(
  changes: [Change],
  first: Int,
  date: time.Date,
  price_in: PriceIn<Price>,
) -> Bool {
  every at, change in changes { at < first or date < change.from or price_in(change) is none }
}

// The parts lie end to end over just these dates, and none is empty.
pub spec fn cover<Price>(parts: [Part<Price>], dates: Dates) -> Bool {
  if parts.size == 0 { return dates.from == dates.to }

  parts[0].dates.from == dates.from
    and parts[parts.size - 1].dates.to == dates.to
    and (every at in 1..parts.size { parts[at - 1].dates.to == parts[at].dates.from })
    and (every part in parts { dates.from <= part.dates.from < part.dates.to <= dates.to })
    and every at, part in parts {
      every earlier in 0..at { parts[earlier].dates.to <= part.dates.from }
    }
}

// Each part's price is in force on all its days, and isn't that of the part before.
spec fn are_priced<Price: Equal>(
  parts: [Part<Price>],
  own: Price,
  changes: [Change],
  price_in: PriceIn<Price>,
) -> Bool {
  (every at in 1..parts.size { parts[at - 1].price != parts[at].price }) and every part in parts {
    every date: time.Date {
      if part.dates.from <= date < part.dates.to {
        is_in_force(part.price, date, own, changes, price_in)
      }
    }
  }
}

// No day of a split is in two parts, and none is left out.
pub proof fn each_day_is_in_one_part<Price>(parts: [Part<Price>], dates: Dates, date: time.Date) {
  require cover(parts, dates)
  claim parts.count(part => part.dates.from <= date < part.dates.to)
    == if dates.from <= date < dates.to { 1 } else { 0 }

  if parts.last() is some(last) {
    each_day_is_in_one_part(parts[..parts.size - 1], Dates { ..dates, to: last.dates.from }, date)
  }
}
