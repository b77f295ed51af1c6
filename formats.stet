// Reads a tariff from JSON, and readings and past peaks from CSV.
pub module

import csv
import format
import json
import time
import ./demand { PastPeak }
import ./meter { Reading }
import ./period
import ./tariff { Tariff }
import ./units { IntervalKvarh, IntervalKwh, PeakKw }

// An unknown name is refused, since a misspelled "ratchet" would silently change the bill.
pub fn read_tariff(text: Str) -> Tariff fails json.Error { json.decode_strict<Tariff>(text) }

// Every column is required, since a misspelled heading would silently lose a credit or a penalty.
data ReadingRow {
  start: Moment,
  import_kwh: IntervalKwh?,
  export_kwh: IntervalKwh?,
  reactive_kvarh: IntervalKvarh?,
}
  where (import_kwh is none) == (export_kwh is none)
      and (import_kwh is none) == (reactive_kvarh is none),
    "give all three values, or leave them all blank for a missing reading"

ReadingRow is csv.Csv

// A row whose values are blank is a missing reading, as if it weren't there.
pub fn read_readings(text: Str) -> List<Reading> fails csv.ParseError | csv.RecordError {
  rows = csv.decode<ReadingRow>(text, ',', csv.RecordOptions { trim_cells: true })
  rows.filter_map(row => Reading {
    start: row.start,
    imported: try row.import_kwh,
    exported: try row.export_kwh,
    reactive: try row.reactive_kvarh,
  })
}

// A time in any form that a reading's may have, or as `Period.show` prints it on a bill.
data PeakStart { moment: Moment }

PeakStart is csv.Csv {
  fn put_to(self, edit out: csv.Out, depth: format.Levels) {
    csv.Csv.put_to(@moment, edit out, depth)
  }

  fn get_from<I: format.Reader of csv.In>(edit input: I, depth: format.Levels) -> PeakStart? {
    if period.read_shown(try input.text_to_read()) is some(moment) { return PeakStart { moment } }

    // Any other cell is read again, as a reading's start is.
    moment: Moment? = csv.Csv.get_from(edit input, depth)
    PeakStart { moment: try moment }
  }
}

data PeakRow { month: time.YearMonth, peak_kw: PeakKw, start: PeakStart? }

PeakRow is csv.Csv

pub fn read_peaks(text: Str) -> List<PastPeak> fails csv.ParseError | csv.RecordError {
  check_peak_headings(text)
  options = csv.RecordOptions { allow_missing: ["start"], trim_cells: true }
  rows = csv.decode<PeakRow>(text, ',', options)
  rows.map(row => PastPeak { month: row.month, kw: row.peak_kw, start: row.start?.moment })
}

// What `trim_cells` takes off a heading. `trim` would take line breaks too.
const padding = ascii_set(" \t")

// With no `start`, any other column could be that one misspelled. Its peaks would then be taken on
// trust, even one that came after the period.
fn check_peak_headings(text: Str) fails csv.ParseError | csv.RecordError {
  var file = csv.reader(text, ',')
  if not file.next() { return }

  headings = file.row.map(cell => cell.trim_chars(padding))

  // `decode` refuses a file that lacks one of these, and says which.
  if not headings.has("month") or not headings.has("peak_kw") { return }

  others = headings.filter(heading => heading is not "month" | "peak_kw")
  if others.is_empty() or others.has("start") { return }

  fail csv.RecordError {
    column: "start",
    line: file.line,
    message: "there's no column with this name, so only month and peak_kw are allowed",
    hint: "not " + others.map(heading => "\"{heading}\"").join(" or "),
  }
}
