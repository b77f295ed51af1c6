// power-bill MONTH --tariff FILE --readings FILE [--peaks FILE] [--from DATE --to DATE]
//
// Reads the three files, passes them to the library, and prints the bill.
import bill { Bill }
import cli
import io
import system
import time
import bill/demand { PastPeak }
import bill/energy
import bill/formats
import bill/meter
import bill/period
import bill/prices
import bill/report

// Prints the itemized electricity bill for MONTH, such as 2026-07. Exits with 1 if the bill was
// printed but readings are missing, and with 2 if the input was refused.
data Options {
  month: time.YearMonth,
  tariff: cli.File,    // the utility's tariff, in JSON
  readings: cli.File,  // quarter-hour readings, in CSV
  peaks: cli.File?,    // earlier monthly peaks, in CSV
  from: time.Date?,    // the first day to bill, if not the month's
  to: time.Date?,      // the day after the last one to bill
} where (from is none) == (to is none), "give both --from and --to, or neither"

fn Options.dates(self) -> period.Dates? { period.Dates { from: try @from, to: try @to } }

Options is cli.Cli { month as "MONTH" }

// `input` says which of the inputs is at fault.
data Refused { input: Text, reason: Text }

fn refused<E: Shown>(input: Str, reason: E) -> Refused { Refused { input, reason: "{reason}" } }

fn read_history(file: cli.File?) -> List<PastPeak> {
  named = file else return []
  formats.read_peaks(io.read_text(named.path())) catch e { fail refused("peaks", e) }
}

fn build_bill(options: Options) -> Bill {
  tariff = formats.read_tariff(io.read_text(options.tariff.path())) catch e {
    fail refused("tariff", e)
  }

  readings = formats.read_readings(io.read_text(options.readings.path())) catch e {
    fail refused("readings", e)
  }

  history = read_history(options.peaks)

  bill.build(tariff, options.month, readings, history, options.dates()) catch e {
    input = match e {
      bill.UnknownTimeZone(_) | energy.BadBands(_) | prices.BadChange(_) => "tariff"
      meter.BadReading(_) => "readings"
      demand.BadHistory(_) => "peaks"
      period.UnbillableMonth(refusal) => if refusal.dates is none { "month" } else { "dates" }
    }

    fail refused(input, e)
  }
}

fn main() -> u8 {
  // Using only the last of two files would leave the other's peaks or readings off the bill.
  options = cli.read<Options>("power-bill", reject_repeats: true) catch e { return cli.report(e) }
  built = build_bill(options) catch e {
    return io.report(2, "power-bill: {e.input}: {system.unquoted_line(e.reason)}")
  }

  io.write_stdout(report.itemize(built)) catch e {
    return io.report(3, "power-bill: output was lost: {e}")
  }

  if built.missing.is_empty() { return 0 }

  io.report(1, "power-bill: the bill is incomplete, because readings are missing")
}
