#!/bin/sh
# Bills the README's example with the built program, $PROGRAM.
set -eu
example=$(cd "$(dirname "$0")/../example" && pwd)
work=$(mktemp -d)
trap 'rm -rf "$work"' EXIT
cd "$work"

# Bills July from these readings into the file bill, and checks the exit code.
expect_exit() {
  code=0
  "$PROGRAM" 2026-07 --tariff "$example/tariff.json" --peaks "$example/peaks.csv" \
    --readings "$2" > bill 2> err || code=$?
  if [ "$code" != "$1" ]; then
    echo "$2: expected exit code $1, but got $code: $(cat err)"
    exit 1
  fi
}

python3 "$example/readings.py" > readings.csv
expect_exit 0 readings.csv
diff "$example/bill.txt" bill

grep -v 2026-07-09T03 readings.csv > gap.csv
expect_exit 1 gap.csv
grep -qF '2026-07-09 03:00 -04:00 to 2026-07-09 04:00 -04:00 (4 quarter hours)' bill

expect_exit 2 absent.csv
grep -qF 'no such file or folder' err

sed 's/"rate": 0.012/&, "while_exporting": "ignored"/' "$example/tariff.json" > ignored.json
"$PROGRAM" 2026-07 --tariff ignored.json --readings readings.csv --peaks "$example/peaks.csv" > bill
grep -q '^Reactive penalty  *5,359.355  kvarh  *0.012  *64.31$' bill
grep -q '^Total  *11,731.24$' bill
grep -qF 'Power factor was 0.920, below 0.950' bill
grep -qF 'Left out 1,166.738 kvarh drawn while exporting.' bill
