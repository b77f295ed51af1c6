// Writes a bill for people to read, with every figure that they need to check it.
pub module

import printf
import unicode
import ./bill { Bill }
import ./credit { Charge }
import ./demand { Carried }
import ./lines { FixedLine }
import ./meter
import ./period { Dates }
import ./times
import ./units { Money, Rate, Share }

pub fn itemize(bill: Bill) -> Text {
  sections = [
    heading(bill),
    charges(bill),
    demand_details(bill),
    power_factor_details(bill),
    credit_details(bill),
    missing_readings(bill),
    notes(bill),
  ]

  sections.filter(section => not section.is_empty()).join("\n")
}

fn heading(bill: Bill) -> Text {
  tariff = bill.tariff
  title = "{tariff.name}: bill for {bill.period.month}, in {tariff.currency}"
  var text = printf.replace_control_chars(title) + "\n"
  if bill.period.has_given_dates {
    dates = bill.period.dates
    text += "From {dates.from} to {dates.to}, {dates.days().with_noun("day", "days")}\n"
  }

  if not bill.missing.is_empty() {
    text += "INCOMPLETE: no reading for {bill.missing.size.with_commas()} of "
      + "{bill.period.quarters.with_commas()} quarter hours. Nothing was estimated.\n"
  }

  text
}

fn charges(bill: Bill) -> Text {
  credit = bill.credit
  var rows: List<List<Text>> = [["Item", "Quantity", "", "Rate", "Amount"]]
  if bill.fixed_lines.any(line => line.fee > 0) {
    for line in bill.fixed_lines { rows.push(fixed_row(bill, line)) }
  }

  for line in bill.energy {
    item = dated(bill, "Energy: {line.band}", line.dates)
    rows.push(priced_row(item, line.kwh, "kWh", line.rate, line.amount))
  }

  for line in bill.demand_lines {
    item = shared(bill, "Demand", line.dates, line.share)
    rows.push(priced_row(item, bill.demand.billed, "kW", line.rate, line.amount))
  }

  if bill.tariff.power_factor_terms().threshold > 0 {
    for line in bill.reactive_lines {
      item = shared(bill, "Reactive penalty", line.dates, line.share)
      rows.push(priced_row(item, bill.excess_reactive, "kvarh", line.rate, line.amount))
    }
  }

  if credit.exported > 0 {
    for line in bill.export_lines {
      item = dated(bill, "Export credit", line.dates)
      rows.push(priced_row(item, line.kwh, "kWh", line.rate, -line.amount))
    }
  }

  if credit.brought_forward > 0 {
    rows.push(flat_row("Credit brought forward", -credit.brought_forward))
  }

  if credit.unused > 0 { rows.push(flat_row("Credit not usable", credit.unused)) }
  rows.push(flat_row("Total", bill.total))
  unicode.format_table(rows, [:left, :right, :left, :right, :right])
}

// A line that has only some of the period's days says where they start.
fn dated(bill: Bill, item: Str, dates: Dates) -> Text {
  if dates == bill.period.dates { item } else { "{item}, from {dates.from}" }
}

fn is_whole(bill: Bill, dates: Dates, share: Share) -> Bool {
  dates == bill.period.dates and share.days == share.out_of
}

fn shared(bill: Bill, item: Str, dates: Dates, share: Share) -> Text {
  if is_whole(bill, dates, share) { return item }

  "{dated(bill, item, dates)} ({share.days}/{share.out_of})"
}

// The fee is shown as a rate only if the amount is a share of it.
fn fixed_row(bill: Bill, line: FixedLine) -> List<Text> {
  item = shared(bill, "Fixed charge", line.dates, line.share)
  if is_whole(bill, line.dates, line.share) { return flat_row(item, line.amount) }

  [item, "", "", figure(line.fee).without_trailing_zeros(), figure(line.amount)]
}

fn priced_row<Q: Decimal>(
  item: Str,
  quantity: Q,
  unit: Str,
  rate: Rate,
  amount: Money,
) -> List<Text> {
  [item, figure(quantity), unit, figure(rate).without_trailing_zeros(), figure(amount)]
}

fn flat_row(item: Str, amount: Money) -> List<Text> { [item, "", "", "", figure(amount)] }

fn figure<D: Decimal>(number: D) -> Text { number.text().with_commas() }

fn demand_details(bill: Bill) -> Text {
  (demand, period) = (bill.demand, bill.period)
  interval = if demand.measured.kw == 0 {
    if bill.missing.is_empty() { "nothing was imported" } else { "no reading shows an import" }
  } else {
    "{period.show(demand.measured.start)} to {period.show(demand.measured.end)}"
  }

  var rows: List<List<Text>> = [["Measured peak", "{figure(demand.measured.kw)} kW", interval]]
  if demand.carried is some(carried) {
    rows.push(["Carried peak", "{figure(carried.kw)} kW", carried_from(bill, carried)])
  }

  if demand.minimum > 0 {
    rows.push(["Contract minimum", "{figure(demand.minimum)} kW"])
  }

  source = match demand.set_by {
    :measured => "measured peak"
    :carried => "carried peak"
    :minimum => "contract minimum"
  }

  table = unicode.format_table(rows, [:left, :right])
  section("Demand was set by the {source}", table.lines())
}

fn carried_from(bill: Bill, carried: Carried) -> Text {
  share = "{carried.percent.text().without_trailing_zeros()}% of {figure(carried.from.kw)} kW"
  match carried.from.start {
    some(start) => "{share} at {bill.period.show(start)}"
    none => "{share} in {carried.from.month}"
  }
}

fn power_factor_details(bill: Bill) -> Text {
  threshold = bill.tariff.power_factor_terms().threshold
  factor = bill.power_factor else return ""
  if threshold == 0 { return "" }

  reactive = bill.counted_reactive()
  drawn = "{figure(reactive)} kvarh with {figure(bill.usage.imported)} kWh"
  if bill.excess_reactive == 0 {
    return section("Power factor was {factor}, which meets {threshold}", [drawn])
  }

  allowed = figure(reactive - bill.excess_reactive)
  section("Power factor was {factor}, below {threshold}", [
    "{drawn}, where {allowed} kvarh are free",
  ])
}

fn credit_details(bill: Bill) -> Text {
  if bill.credit.unused == 0 { return "" }

  protected = Charge.all.filter(charge => bill.tariff.export_terms().protected.has(charge))
  reason = if protected.is_empty() {
    "Credit can't take a bill below zero."
  } else {
    "The tariff protects these charges: {protected.map(charge => charge.name).join(", ")}."
  }

  section("Only {figure(bill.credit.applied)} of the export credit could be used", [reason])
}

fn missing_readings(bill: Bill) -> Text {
  lines = meter.gaps(bill.missing).map(gap => {
    length = gap.quarters.with_noun("quarter hour", "quarter hours")
    "{bill.period.show(gap.start)} to {bill.period.show(gap.end)} ({length})"
  })

  section("Missing readings", lines)
}

fn notes(bill: Bill) -> Text {
  var lines = List<Text>()
  if not bill.unknown_peaks.is_empty() {
    months = bill.unknown_peaks.map(month => "{month}").join(", ")
    lines.push("The carried peak may be too low, as no peak was given for {months}.")
  }

  if bill.ignored_readings > 0 {
    source = if bill.period.has_given_dates { "outside the period" } else { "other months" }
    lines.push("Left out {bill.ignored_readings.with_noun("reading", "readings")} from {source}.")
  }

  if bill.ignored_reactive > 0 and bill.tariff.power_factor_terms().threshold > 0 {
    lines.push("Left out {figure(bill.ignored_reactive)} kvarh drawn while exporting.")
  }

  for year in bill.stale_holiday_years {
    lines.push("The tariff lists no holidays in {year}, so it may be out of date.")
  }

  for month in bill.uncarried_peaks {
    lines.push(
      "The peak for {month} came before the period, but wasn't carried, "
        + "as its month isn't before the bill's."
    )
  }

  for date in bill.weekend_holidays {
    day = if times.weekday_of(date) == :sat { "Saturday" } else { "Sunday" }
    lines.push("{date} was priced as a holiday, and not as a {day}.")
  }

  section("Notes", lines)
}

// A section with no lines is left out.
fn section<L: Shown>(title: Str, lines: [L]) -> Text {
  if lines.is_empty() { return "" }

  "{title}\n" + lines.map(line => "  {line}\n").join("")
}
