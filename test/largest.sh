#!/bin/sh
# Bills the longest month and the longest period at the largest readings and rates, from a file that
# has ten years of them.
set -eu
work=$(mktemp -d)
trap 'rm -rf "$work"' EXIT
cd "$work"

python3 - > readings.csv <<'PYTHON'
from datetime import datetime, timedelta

print("start,import_kwh,export_kwh,reactive_kvarh")
for index in range(3653 * 96):
    start = datetime(2020, 1, 1) + timedelta(minutes=15 * index)
    print(f"{start.isoformat()}Z,10000000,10000000,10000000")
PYTHON

printf 'month,peak_kw\n2026-09,40000000\n' > peaks.csv
cat > tariff.json <<'JSON'
{
  "name": "Largest", "currency": "GBP", "time_zone": "Europe/London",
  "fixed_charge": 1000000000000000,
  "energy": [{"name": "All day", "rate": 1000000}],
  "demand": {"rate": 1000000, "window": {"minutes": 60}, "minimum_kw": 40000000,
             "ratchet": {"percent": 100, "months": 9223372036854775807}},
  "power_factor": {"threshold": 1, "rate": 1000000},
  "export": {"rate": 1000000, "protected": []}
}
JSON

# October has 2,980 quarter hours, since the clocks go back. The credit equals the energy charge,
# which leaves the fixed charge, the demand charge and the penalty.
"$PROGRAM" 2026-10 --tariff tariff.json --readings readings.csv --peaks peaks.csv > bill
grep -q '^Total  *30,840,000,000,000,000.00$' bill
grep -qF 'Left out 347,708 readings from other months.' bill

# The longest period has 45 days and an extra hour, and pays 45/28 of the fixed charge and demand.
cat > prorated.json <<'JSON'
{
  "name": "Largest", "currency": "GBP", "time_zone": "Europe/London",
  "fixed_charge": 1000000000000000,
  "energy": [{"name": "All day", "rate": 1000000}],
  "demand": {"rate": 1000000},
  "power_factor": {"threshold": 1, "rate": 1000000},
  "prorate": {"min_days": 28, "max_days": 28, "base_days": 28}
}
JSON

"$PROGRAM" 2026-10 --from 2026-10-01 --to 2026-11-15 --tariff prorated.json \
  --readings readings.csv > bill
grep -q '^Total  *88,151,428,571,428,571.43$' bill

# The most credit is brought forward, on top of the most that can be earned.
sed 's/"prorate"/"export": {"rate": 1000000, "protected": ["energy", "reactive"]}, &/' \
  prorated.json > credited.json
"$PROGRAM" 2026-10 --from 2026-10-01 --to 2026-11-15 --tariff credited.json \
  --readings readings.csv --credit 1000000000000000 > bill
grep -q '^Credit brought forward  *-1,000,000,000,000,000.00$' bill
grep -q '^Credit not usable  *42,568,571,428,571,428.57$' bill
grep -q '^Total  *86,480,000,000,000,000.00$' bill
