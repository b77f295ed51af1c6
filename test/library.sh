#!/bin/sh
# Adds the library to a new project, as a user would, and calls it from there.
set -eu
library=$(cd "$(dirname "$0")/.." && pwd)
caller=$(mktemp -d)
trap 'rm -rf "$caller"' EXIT
cd "$caller"

stet new . tool empty
stet add "$library" power/bill
cat > src/caller.stet <<'STET'
import time
import power/bill
import power/bill/formats
import power/bill/report

const february = time.YearMonth { year: 2026, month: 2 }

test "a bill is built from text" {
  tariff = formats.read_tariff(`
    {"name": "Flat", "currency": "GBP", "time_zone": "UTC",
     "energy": [{"name": "All day", "rate": 0.25}], "demand": {"rate": 10}}
    `)
  readings = formats.read_readings(
    "start,import_kwh,export_kwh,reactive_kvarh\n2026-02-10T09:00:00Z,1,0,0\n"
  )

  built = bill.build(tariff, february, readings, formats.read_peaks("month,peak_kw\n"))
  expect built.total == 40.25
  expect report.itemize(built).starts_with("Flat: bill for 2026-02, in GBP\n")
}
STET
stet test src/caller.stet
