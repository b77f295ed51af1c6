import ./formats
import ./samples { between, date_of, full_tariff, plain_tariff, summer_reads }

fn on(date: Str) -> Change { Change { from: date_of(date) } }

fn check_with(take changes: List<Change>, take tariff: Tariff = plain_tariff()) {
  check_changes(Tariff { ..tariff, changes })
}

test "the dates of changes have to increase" {
  check_with([on("0000-01-01"), on("2026-08-01"), on("2026-08-02"), on("9999-12-31")])
  expect check_with([
    on("2026-07-01"),
    on("2026-08-01"),
    on(each("2026-08-01", "2026-07-31")),
  ]) fails BadChange { problem: :out_of_order, .. }
}

fn pricing(names: List<Text>) -> List<Change> {
  [Change { ..on("2026-08-01"), energy: names.map(name => BandRate { name, rate: 1 }) }]
}

test "a change names each band at most once, by a name that's just one band's" {
  check_with(pricing(["Off-peak", "Peak"]), full_tariff())
  expect check_with(pricing(["All", "Night"])) fails BadChange {
    problem: :unknown_band("Night"),
    ..,
  }

  expect check_with(pricing(["all"])) fails BadChange { problem: :unknown_band("all"), .. }
  expect check_with(pricing(["Peak", "Off-peak", "Peak"]), full_tariff()) fails BadChange {
    problem: :repeated_band("Peak"),
    ..,
  }

  var twins = full_tariff()
  twins.energy.push(Band { ..twins.energy[0] })
  check_with(pricing(["Off-peak"]), twins)
  expect check_with(pricing(["Peak"]), twins) fails BadChange {
    problem: :shared_band_name("Peak"),
    ..,
  }
}

test "a change can price a penalty or a credit only if the tariff has one, even at 0" {
  penalty = Change { ..on("2026-08-01"), power_factor: NewRate { rate: 1 } }
  credit = Change { ..on("2026-09-01"), export: NewRate { rate: 1 } }
  expect check_with([penalty]) fails BadChange { problem: :no_power_factor, .. }
  expect check_with([credit]) fails BadChange { problem: :no_export, .. }

  check_with([penalty, credit], formats.read_tariff(`
    {"name": "T", "currency": "USD", "time_zone": "UTC",
     "energy": [{"name": "All", "rate": 1}], "demand": {"rate": 1},
     "power_factor": {"threshold": 0, "rate": 0}, "export": {"rate": 0, "protected": []}}
    `))
}

// The parts of the fixed charge, which is 60 until these changes.
fn fixed_parts(fees: List<(Str, Fee?)>) -> List<Part<Fee>> {
  changes = fees.map(((date, fixed_charge)) => Change { ..on(date), fixed_charge })
  split_fixed(summer_reads(), Tariff { ..plain_tariff(), changes })
}

fn part(from: Str, to: Str, fee: Fee) -> Part<Fee> { Part { dates: between(from, to), price: fee } }

test "a price holds from its date until it's changed again" {
  expect fixed_parts([("0000-01-01", 1), ("2026-07-15", 2), ("2026-08-14", 3), ("9999-12-31", 4)])
    == [part("2026-07-15", "2026-08-14", 2)]
  expect fixed_parts([("2026-07-16", 0), ("2026-08-01", none), ("2026-08-13", 60)]) == [
    part("2026-07-15", "2026-07-16", 60),
    part("2026-07-16", "2026-08-13", 0),
    part("2026-08-13", "2026-08-14", 60),
  ]
}

test "a change that repeats the price in force splits nothing" {
  expect fixed_parts([("2026-07-20", 60)]) == [part("2026-07-15", "2026-08-14", 60)]
  expect fixed_parts([("2026-01-01", 90), ("2026-07-01", none), ("2026-08-01", 90)])
    == [part("2026-07-15", "2026-08-14", 90)]
}

test "a change to one band leaves every other price alone" {
  tariff = Tariff { ..full_tariff(), changes: pricing(["Off-peak"]) }
  items: List<Item> = [
    :energy(tariff.energy[0]),
    :energy(tariff.energy[1]),
    :demand,
    :reactive,
    :export,
  ]
  expect items.map(item => split(summer_reads(), tariff, item).map(found => found.price))
    == [[0.2], [0.1, 1], [10], [0.02], [0.05]]
  expect split_fixed(summer_reads(), tariff).map(found => found.price) == [50]
}
