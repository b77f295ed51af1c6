// power-bill MONTH --tariff FILE --readings FILE [--peaks FILE] [--from DATE --to DATE]
//   [--credit AMOUNT]
//
// Reads the three files, passes them to the library, and prints the bill.
import bill { Bill }
import cli
import io
import system
import time
import bill/credit { BroughtForward }
import bill/demand { PastPeak }
import bill/energy
import bill/formats
import bill/meter
import bill/period
import bill/prices
import bill/report
import bill/units { Money }

// Prints the itemized electricity bill for MONTH, such as 2026-07. Exits with 1 if the bill was
// printed but readings are missing, and with 2 if the input was refused.
data Options {
  month: time.YearMonth,
  tariff: cli.File,    // the utility's tariff, in JSON
  readings: cli.File,  // quarter-hour readings, in CSV
  peaks: cli.File?,    // earlier monthly peaks, in CSV
  from: time.Date?,    // the first day to bill, if not the month's
  to: time.Date?,      // the day after the last one to bill
  credit: Amount?,     // the export credit that's left over from earlier bills
} where (from is none) == (to is none), "give both --from and --to, or neither"

fn Options.dates(self) -> period.Dates? { period.Dates { from: try @from, to: try @to } }

Options is cli.Cli { month as "MONTH", credit as "--credit AMOUNT" }

// Money in plain digits. A plain Decimal would also be read from +5, 1e3 or 1.500.
data Amount { money: BroughtForward }

Amount is Shown, FromText {
  misfit = "must be 0 to 10^15, in plain digits with up to two decimal places"

  fn text(self) -> Text { @money.text() }

  fn read(text: Str) -> Amount? {
    (whole, fraction) = text.cut('.')
    if not is_digits(whole) { return none }
    if fraction is some(places) and not (is_digits(places) and places.size <= 2) { return none }

    Amount { money: try BroughtForward.of(try Money.read(text)) }
  }
}

fn is_digits(text: Str) -> Bool {
  not text.is_empty() and text.bytes.all(byte => byte.is_digit())
}

// `input` says which of the inputs is at fault.
data Refused { input: Text, reason: Text }

fn refused<E: Shown>(input: Str, reason: E) -> Refused { Refused { input, reason: "{reason}" } }

fn read_history(file: cli.File?) -> List<PastPeak> {
  named = file else return []
  formats.read_peaks(io.read_text(named.path())) catch e { fail refused("peaks", e) }
}

fn build_bill(options: Options) -> Bill {
  tariff = formats.read_tariff(io.read_text(options.tariff.path())) catch e {
    fail refused("tariff", e)
  }

  readings = formats.read_readings(io.read_text(options.readings.path())) catch e {
    fail refused("readings", e)
  }

  history = read_history(options.peaks)
  brought_forward = options.credit?.money else 0

  bill.build(tariff, options.month, readings, history, options.dates(), brought_forward) catch e {
    input = match e {
      bill.UnknownTimeZone(_) | energy.BadBands(_) | prices.BadChange(_) => "tariff"
      meter.BadReading(_) => "readings"
      demand.BadHistory(_) => "peaks"
      period.UnbillablePeriod(refusal) => if refusal.dates is none { "month" } else { "dates" }
    }

    fail refused(input, e)
  }
}

fn main() -> u8 {
  // Using only the last of two files would leave the other's peaks or readings off the bill.
  options = cli.read<Options>("power-bill", reject_repeats: true) catch e { return cli.report(e) }
  built = build_bill(options) catch e {
    return io.report(2, "power-bill: {e.input}: {system.unquoted_line(e.reason)}")
  }

  io.write_stdout(report.itemize(built)) catch e {
    return io.report(3, "power-bill: output was lost: {e}")
  }

  if built.missing.is_empty() { return 0 }

  io.report(1, "power-bill: the bill is incomplete, because readings are missing")
}
