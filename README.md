# Business electricity bill

This library helps a facilities manager to reproduce a power bill. It takes quarter-hour meter
readings, earlier monthly peaks and the utility's tariff. It charges for energy, demand and poor
power factor, credits exports, and shows every figure that you need to check the result. A small
command, `power-bill`, drives it.

## Bill a month

From this folder, build the command and bill July for a made-up workshop that has solar panels.

```sh
stet build src/power-bill/main.stet -o tmp/power-bill
python3 example/readings.py > tmp/readings.csv
tmp/power-bill 2026-07 --tariff example/tariff.json --readings tmp/readings.csv \
  --peaks example/peaks.csv
```

```text
General Service Time of Use: bill for 2026-07, in USD

Item                   Quantity           Rate     Amount
Fixed charge                                        85.00
Energy: Summer peak  17,452.268  kWh     0.214   3,734.79
Energy: Night        13,387.032  kWh    0.0675     903.62
Energy: Standard     25,797.538  kWh    0.1182   3,049.27
Demand                  273.800  kW      14.75   4,038.55
Reactive penalty      6,526.093  kvarh   0.012      78.31
Export credit         3,206.638  kWh     0.045    -144.30
Total                                           11,745.24

Demand was set by the carried peak
  Measured peak     264.474 kW  2026-07-21 16:30 -04:00 to 2026-07-21 17:00 -04:00
  Carried peak      273.800 kW  80% of 342.250 kW at 2026-06-23 15:00 -04:00
  Contract minimum  100.000 kW

Power factor was 0.913, below 0.950
  25,141.721 kvarh with 56,636.838 kWh, where 18,615.628 kvarh are free
```

Demand is the site's highest sustained draw. You pay for the greatest of three figures: the peak
that was measured in this period, a share of an earlier peak that the tariff's *ratchet* carries
forward, and the contract minimum. The *look-back* is the months that the ratchet can carry from.

The command exits with 0 for a complete bill, 1 for a bill that was printed but has missing
readings, 2 for input that was refused, and 3 if the bill couldn't be written.

### From one meter read to the next

Give both `--from` and `--to` to bill 1 to 45 days, from the start of one date to the start of the
other. The month still names the bill and anchors the look-back, and it has to lie from `--from`'s
month through `--to`'s. In this example, the prices rise on 1 August.

```sh
python3 example/steady.py > tmp/steady.csv
tmp/power-bill 2026-08 --from 2026-07-15 --to 2026-08-14 --tariff example/price-rise.json \
  --readings tmp/steady.csv
```

```text
Plain: bill for 2026-08, in USD
From 2026-07-15 to 2026-08-14, 30 days

Item                                    Quantity       Rate    Amount
Fixed charge, from 2026-07-15 (17/30)                    60     34.00
Fixed charge, from 2026-08-01 (13/30)                    90     39.00
Energy: All, from 2026-07-15           8,160.000  kWh   0.1    816.00
Energy: All, from 2026-08-01           6,240.000  kWh  0.12    748.80
Demand, from 2026-07-15 (17/30)           20.000  kW     10    113.33
Demand, from 2026-08-01 (13/30)           20.000  kW     13    112.67
Total                                                        1,863.80

Demand was set by the measured peak
  Measured peak  20.000 kW  2026-07-15 00:00 +00:00 to 2026-07-15 00:15 +00:00
```

With dates or without, a line is split where its own price changes. Imports and exports take the
price in force when their quarter hour starts. Billed demand and the penalized kvarh are found once
for the whole period, and those charges and the fixed one are shared among the parts by their days.

### With credit from earlier bills

Export credit never cancels a charge that the tariff protects, or takes a bill below zero. What's
left is shown as `Credit not usable`. Give that figure to the next bill as `--credit`, without its
commas. Here the workshop still pays its fixed and demand charges, which are protected.

```sh
tmp/power-bill 2026-07 --tariff example/tariff.json --readings tmp/readings.csv \
  --peaks example/peaks.csv --credit 20000 | grep -E '^(Export|Credit|Total)'
```

```text
Export credit            3,206.638  kWh     0.045     -144.30
Credit brought forward                             -20,000.00
Credit not usable                                   12,378.31
Total                                                4,123.55
```

## The input files

The **readings** are CSV, with the columns `start`, `import_kwh`, `export_kwh` and `reactive_kvarh`.
`start` is when the quarter hour begins, with its offset, as in `2026-07-01T00:15:00-04:00`.

The **peaks** are CSV, like [example/peaks.csv](example/peaks.csv), with the columns `month` and
`peak_kw`, and optionally `start`. With `start`, the bill can name the interval that a carried peak
came from. Write it like a reading's, or just as a bill prints it, as in `2026-07-10 15:00 -04:00`.

The **tariff** is JSON, like [example/tariff.json](example/tariff.json), and has these fields.

| Field | Meaning | If it's left out |
|-|-|-|
| `name`, `currency` | Shown on the bill | required |
| `time_zone` | An IANA name, whose clocks set the period, the bands and the changes | required |
| `holidays` | Dates that count as `holiday`, and not as their weekday | none |
| `fixed_charge` | An amount for each bill | 0 |
| `energy` | Bands, each with a `name`, a `rate` per kWh and `times` | required |
| `energy[].times` | Spans, each with any of `months` (1 to 12), `days` (`mon` to `sun`, `holiday`), `from` and `to` (`00:00` to `24:00`) | all the times that no other band names |
| `demand.rate` | The price per kW | required |
| `demand.window` | The `minutes` (15, 30 or 60) that a draw is averaged over, and an `alignment` of `rolling` or `fixed` | 15, rolling |
| `demand.ratchet` | The `percent` that's carried of the highest peak in the previous `months` | nothing is carried |
| `demand.minimum_kw` | The contract minimum | 0 |
| `power_factor` | A `threshold`, and a `rate` per kvarh beyond what it allows | no penalty |
| `power_factor.while_exporting` | Whether the reactive energy of a quarter hour that exports more than it imports is `counted` or `ignored` | `counted` |
| `export` | A `rate` per kWh, and the charges that are `protected` from credit: any of `fixed`, `energy`, `demand` and `reactive` | exports earn nothing, and no charge is protected |
| `changes` | Changes of price, in order of their `from` dates, as in [example/price-rise.json](example/price-rise.json). Each may set `fixed_charge`, and the `rate` of `demand`, `power_factor`, `export` or a named band in `energy` | none |
| `prorate` | `min_days`, `max_days`, and between them `base_days` (28 to 31). In a period or month that's shorter than `min_days` or longer than `max_days`, the fixed and demand charges divide their days by `base_days` | every bill pays one whole fixed and demand charge |

[NOTES.md](NOTES.md) has the finer rules, such as rounding, ties and limits.

### Slips that can cost you money

- **Readings have to be for quarter hours.** Half-hourly ones are taken for quarter hours with gaps
  between them, and overstate demand. With 15-minute windows, they double it.
- **Missing readings are never estimated,** so an incomplete bill can be too low or too high.
- **Give the peaks that were measured,** and not the demand that was billed. A peak with no `start`
  is taken on trust, by its month.
- **The look-back goes by `month`.** A peak that came before the period isn't carried if its month
  is the bill's or a later one. With a ratchet, it gets a note if it has a `start`.
- **Write numbers in plain digits,** such as `1000` or `342.25`, since `"1,000"` and `1e3` are
  refused in a CSV file. A file that's cut off inside its last number can't be noticed, so 342.25
  could be read as 34.
- **A ratchet's `percent` runs to 100,** so 80% is `80`, and `0.8` is 0.8%. The power factor's
  `threshold` is a fraction, such as `0.95`.
- **Name the time zone by its city.** `EST` and `MST` have no daylight saving time, and `Etc/GMT-4`
  is four hours ahead of UTC, and not behind.
- **Holidays don't repeat,** so list every year's. A note warns only if the tariff has some, but
  none in a year of the period's days.
- **A weekend span should name `holiday` too,** as in `["sat", "sun", "holiday"]`, or else a holiday
  on a weekend loses the weekend's rate. Each such holiday in the period gets a note.

## Use the library

Add this folder to your project with `stet add FOLDER power/bill`. `formats` reads the three inputs
from text, `bill.build` turns them into a `Bill`, and `report.itemize` prints it as above. You can
also make the inputs yourself, as they're plain records. The library reads no file and no clock.

```stet
import time
import power/bill
import power/bill/formats

fn summary(month: time.YearMonth, tariff: Str, readings: Str, peaks: Str) -> Text {
  built = bill.build(
    formats.read_tariff(tariff),
    month,
    formats.read_readings(readings),
    formats.read_peaks(peaks),
  )

  "{built.total} for {built.demand.billed} kW, with {built.missing.size} readings missing"
}
```

`build` also takes `dates: period.Dates { from, to }` and `brought_forward: amount`, which do what
the command's options do. It fails with a reason if the input is refused. Missing readings don't
stop it, so look at `missing` before you rely on the total.

Every quantity and amount in a `Bill` is an exact decimal. [bill.stet](bill.stet) lists every
field, and these are the main ones.

| Fields | What they hold |
|-|-|
| `total`, `charges` | What you pay, and each charge before credit |
| `fixed_lines`, `energy`, `demand_lines`, `reactive_lines`, `export_lines` | Each line's `dates`, price and `amount`, and its `kwh` or its `share` of days |
| `demand` | The `billed` kW of every demand line, what it was `set_by`, and the three figures |
| `usage` | All that the period imported, exported and drew as reactive energy |
| `ignored_reactive`, `counted_reactive()`, `excess_reactive` | The kvarh that were left out, the rest, and the quantity of every penalty line |
| `credit` | What was `brought_forward` and `earned`, which add up to what's `applied` and `unused` |
| `missing` | The quarter hours that have no reading |
| `unknown_peaks`, `ignored_readings`, `stale_holiday_years`, `uncarried_peaks`, `weekend_holidays` | What the printed notes are about |

`formats` and the command refuse a value that's outside its limits, but one that your own code makes
is a panic. So check a number with its type's `of`, as in `credit.BroughtForward.of(amount)`, which
gives none outside 0 to 10^15. The functions that `build` calls can also panic, if you call them
with values that it would never pass.

## What's proved, and what's only tested

`stet prove` proves these of `bill.build`, for any input whose values are within their limits.

- It always ends, and never overflows or panics. It returns a bill just when the input meets the
  rules for the zone, the period, the bands, the changes, the peaks and the readings. The reason
  that it gives for a refusal is true.
- Every watt-hour of the period is priced once, at the price in force when its quarter hour started,
  and an import is in the one band that covers that time. In one time zone, two bills whose dates
  meet have each imported watt-hour once between them.
- Billed demand is the greatest of the three figures, and the bill names the one that set it. The
  measured peak is the highest window. The carried peak is the ratchet's share of the highest peak
  whose `month` is in the look-back.
- The power factor is that of the imports and the reactive energy that the tariff counts. There's a
  penalty only below the threshold, and only on what had to be avoided to meet it. With `ignored`,
  reactive energy that's drawn while exporting changes no charge, and the penalty is never more than
  with `counted`.
- Each charge's lines cover each day of the period once, and are prorated as the tariff says. A
  change of price never alters the billed demand or the penalized kvarh.
- Each amount is its quantity times its price and any share of days, to the nearest cent. The total
  is the sum of the charges, less the credit that was used.
- The total is never below the protected charges or zero, and credit goes unused only when nothing
  but those charges is left. A tariff with no `export` protects no charge. No cent of credit is
  lost, and bringing more forward changes no charge and never raises the total.
- The bill lists just the quarter hours that have no reading, and just the months, years and
  holidays that call for a note. It counts the readings from outside the period. With a ratchet,
  each peak that starts before the period is in the look-back, older than it, or listed.

The proofs begin with the records that `build` is given, and end with the `Bill`. They rely on
Stet's calendar and time zone libraries, and take the built-in tz database as it is, right or wrong.
They don't cover running out of memory, or a `Bill` that you make or change yourself. The exact
claims are at the top of `build` and in [claims/](claims).

The rest is only tested, by `stet test --scripts`.

- Reading the files is tested with examples, generated values and damaged input.
- The printed bill is tested by reading generated bills back from their text, and checking their
  figures as a user would. The line of dates, the note on years with no holidays and the order of
  the notes are tested by examples.
- The command's options, its exit codes and the wording of its refusals are tested by examples.
- Scripts run this page's examples, bill the largest input, and call the library from another
  project.
- A test lays out every month from 1980 to 2040, in every zone of the database.

The tests also compare generated bills with a separate model, which has nine months in eight time
zones, with their clock changes written out by hand.
