#!/bin/sh
# Bills the example, and variations on it, with the built program, $PROGRAM.
set -eu
example=$(cd "$(dirname "$0")/../example" && pwd)
work=$(mktemp -d)
trap 'rm -rf "$work"' EXIT
cd "$work"
cp "$example/tariff.json" "$example/peaks.csv" .
python3 "$example/readings.py" > readings.csv

# expect_exit CODE MONTH TARIFF READINGS [OPTION...]
# Writes the program's output to the files bill and err, and checks its exit code.
expect_exit() {
  expected=$1 month=$2 tariff=$3 readings=$4 code=0
  shift 4
  "$PROGRAM" "$month" --tariff "$tariff" --readings "$readings" "$@" > bill 2> err || code=$?
  if [ "$code" != "$expected" ]; then
    echo "$month by $tariff from $readings: expected exit code $expected, but got $code: $(cat err)"
    exit 1
  fi
}

expect_exit 0 2026-07 tariff.json readings.csv --peaks peaks.csv
diff "$example/bill.txt" bill

grep -v 2026-07-09T03 readings.csv > gap.csv
expect_exit 1 2026-07 tariff.json gap.csv --peaks peaks.csv
grep -qF '2026-07-09 03:00 -04:00 to 2026-07-09 04:00 -04:00 (4 quarter hours)' bill

expect_exit 2 2026-07 tariff.json absent.csv --peaks peaks.csv
grep -qF 'no such file or folder' err

# Credit that's brought forward adds a line and lowers the total, and 0 changes nothing.
expect_exit 0 2026-07 tariff.json readings.csv --credit 500 --peaks peaks.csv
tr -s ' ' < "$example/bill.txt" | sed '/^Total/c\
Credit brought forward -500.00\
Total 11,245.24' > credited
tr -s ' ' < bill | diff credited -

expect_exit 0 2026-07 tariff.json readings.csv --credit 0 --peaks peaks.csv
diff "$example/bill.txt" bill

# A month's own dates add a line under the title, and change nothing else.
expect_exit 0 2026-07 tariff.json readings.csv --peaks peaks.csv --from 2026-07-01 --to 2026-08-01
sed '1a\
From 2026-07-01 to 2026-08-01, 31 days' "$example/bill.txt" | diff - bill

sed 's/2026, 7, 1/2026, 7, 15/' "$example/readings.py" | python3 - > mid-month.csv
expect_exit 0 2026-08 tariff.json mid-month.csv --peaks peaks.csv --from 2026-07-15 --to 2026-08-14
grep -q '^Energy: Summer peak  *17,452.652  kWh' bill
grep -q '^Energy: Night  *12,956.640  kWh' bill
grep -q '^Energy: Standard  *24,019.786  kWh' bill
grep -q '^Demand  *273.800  kW' bill
grep -q '^Total  *11,503.38$' bill
cat > notes <<'NOTES'
Notes
  The carried peak may be too low, as no peak was given for 2026-07.
  Left out 96 readings from outside the period.
NOTES
tail -n 3 bill | diff notes -

sed 's/"rate": 0.012/&, "while_exporting": "ignored"/' tariff.json > ignored.json
expect_exit 0 2026-07 ignored.json readings.csv --peaks peaks.csv
grep -q '^Reactive penalty  *5,359.355  kvarh  *0.012  *64.31$' bill
grep -q '^Total  *11,731.24$' bill
grep -qF 'Power factor was 0.920, below 0.950' bill
grep -qF 'Left out 1,166.738 kvarh drawn while exporting.' bill

# The example's tariff lists only 2026's holidays. The warning leaves the exit code at 0.
sed 's/2026/2027/' "$example/readings.py" | python3 - > next-year.csv
expect_exit 0 2027-07 tariff.json next-year.csv
grep -q '^Total  *11,412.39$' bill
cat > notes <<'NOTES'
Notes
  The carried peak may be too low, as no peak was given for 2027-04, 2027-05, 2027-06.
  The tariff lists no holidays in 2027, so it may be out of date.
NOTES
tail -n 3 bill | diff notes -

# Checks a month's note on holidays. It has no readings, so the exit code is 1.
expect_holiday_note() {
  expect_exit 1 "$1" "$2" readings.csv
  note=$(sed -n 's/^ *//; /holidays/p' bill)
  if [ "$note" != "$3" ]; then
    echo "$1 by $2: got the note '$note'"
    exit 1
  fi
}

expect_holiday_note 2026-02 tariff.json ''
expect_holiday_note 2025-12 tariff.json \
  'The tariff lists no holidays in 2025, so it may be out of date.'
sed '/"holidays"/d' tariff.json > no-holidays.json
expect_holiday_note 2025-12 no-holidays.json ''
sed 's/"holidays": .*/"holidays": [],/' tariff.json > empty-holidays.json
expect_holiday_note 2025-12 empty-holidays.json ''
