# Business electricity bill

A library that builds a month's electricity bill from quarter-hour readings, earlier monthly peaks
and a tariff. It charges for energy, demand and poor power factor, credits exports, and shows every
figure that you need to check the result. A small command, `power-bill`, drives it.

## Try it

    stet build src/power-bill/main.stet -o tmp/power-bill
    python3 example/readings.py > tmp/readings.csv
    tmp/power-bill 2026-07 --tariff example/tariff.json --readings tmp/readings.csv \
      --peaks example/peaks.csv

```text
General Service Time of Use: bill for 2026-07, in USD

Item                   Quantity           Rate     Amount
Fixed charge                                        85.00
Energy: Summer peak  17,452.268  kWh     0.214   3,734.79
Energy: Night        13,387.032  kWh    0.0675     903.62
Energy: Standard     25,797.538  kWh    0.1182   3,049.27
Demand                  273.800  kW      14.75   4,038.55
Reactive penalty      6,526.093  kvarh   0.012      78.31
Export credit         3,206.638  kWh     0.045    -144.30
Total                                           11,745.24

Demand was set by the carried peak
  Measured peak     264.474 kW  2026-07-21 16:30 -04:00 to 2026-07-21 17:00 -04:00
  Carried peak      273.800 kW  80% of 342.250 kW at 2026-06-23 15:00 -04:00
  Contract minimum  100.000 kW

Power factor was 0.913, below 0.950
  25,141.721 kvarh with 56,636.838 kWh, where 18,615.628 kvarh are free
```

It exits with 0 for a complete bill, 1 for a bill that was printed but has missing readings, 2 for
input that was refused, and 3 if the bill couldn't be written.

## The inputs

**Readings** are CSV, with the columns `start`, `import_kwh`, `export_kwh` and `reactive_kvarh`.
`start` is when the quarter hour begins, with its offset, as in `2026-07-01T00:15:00-04:00`.
Readings must be for quarter hours. Half-hourly ones are taken for quarter hours with gaps between
them, and overstate demand: with 15-minute windows, they double it.

**Peaks** are CSV, with the columns `month` and `peak_kw`, and optionally `start`. Give what was
measured in each month, and not what was billed. With `start`, the bill can name the interval that a
carried peak came from.

In both CSV files, write numbers in plain digits, such as `1000` or `342.25`, as `1e3` is refused. A
file that's cut off inside its last number can't be noticed, so 342.25 could be read as 34.

**The tariff** is JSON, like [example/tariff.json](example/tariff.json).

| Field | Meaning | If it's left out |
|-|-|-|
| `name`, `currency` | Shown on the bill | required |
| `time_zone` | An IANA name, for the month and the bands | required |
| `holidays` | Dates that count as `holiday`, and not as their weekday. They don't repeat, so a note warns if there are some, but none in the billed year | none |
| `fixed_charge` | An amount for each month | 0 |
| `energy` | Bands, each with a `name`, a `rate` per kWh and `times` | required |
| `energy[].times` | Spans, each with any of `months` (1 to 12), `days` (`mon` to `sun`, `holiday`), `from` and `to` (`00:00` to `24:00`) | all the times that no other band names |
| `demand.rate` | The price per kW | required |
| `demand.window` | The `minutes` (15, 30 or 60) that a draw is averaged over, and an `alignment` of `rolling` or `fixed` | 15, rolling |
| `demand.ratchet` | The `percent` that's carried of the highest peak in the previous `months` | nothing is carried |
| `demand.minimum_kw` | The contract minimum | 0 |
| `power_factor` | A `threshold`, and a `rate` per kvarh beyond what it allows | no penalty |
| `power_factor.while_exporting` | Whether the reactive energy of a quarter hour that exports more than it imports is `counted` or `ignored` | `counted` |
| `export` | A `rate` per kWh, and the charges that are `protected` from it: any of `fixed`, `energy`, `demand` and `reactive` | no credit |

[NOTES.md](NOTES.md) has the finer rules.

## The library

`bill.build` takes plain records and returns a `Bill`, with each quantity and amount as an exact
decimal. It reads no file and no clock. `formats` reads the three inputs from text, and
`report.itemize` writes a bill as above. Add this folder to your project with
`stet add FOLDER power/bill`, and then:

```stet
import time
import power/bill
import power/bill/formats

fn summary(month: time.YearMonth, tariff: Str, readings: Str, peaks: Str) -> Text {
  built = bill.build(
    formats.read_tariff(tariff),
    month,
    formats.read_readings(readings),
    formats.read_peaks(peaks),
  )

  "{built.total} for {built.demand.billed} kW, with {built.missing.size} readings missing"
}
```

To ignore reactive energy while exporting, set `while_exporting: :ignored` in the tariff's
`power_factor.Terms`. A bill's `usage.reactive` is always the month's whole reactive energy.
`ignored_reactive` is the part that was left out, and `counted_reactive()` is the rest.
`has_stale_holidays` is true if the tariff lists holidays, but none in the billed month's year.

## What's proved, and what's tested

These are proved of `bill.build`, for any input.

- It always ends, and never overflows or panics.
- It returns a bill if all of these hold, and only then: the time zone is known; the month is in the
  years 1 to 9998 and is a whole number of quarter hours, up to 32 days; each time of the year has
  one band; the month's readings are on different quarter hours; and each past peak is the only one
  for its month, and starts in it.
- The reason that it gives for a refusal is true of the input.

These are proved of every `Bill` that it returns.

- The month starts when the clocks of the tariff's time zone first reach it, and ends where the next
  one starts. In one time zone, no moment is in two months, and the bills for two months in a row
  have each of their watt-hours once.
- The energy lines add up to exactly the watt-hours that were imported in the month. Each line has
  just the quarter hours that start in its band, by the local month, day, holidays and clock.
- Billed demand is the greatest of the measured peak, the carried peak and the contract minimum. The
  bill names the first of those three that's as high.
- The measured peak is the earliest of the highest windows, and has that window's times. Fixed
  windows lie end to end from the month's start, and leave out no quarter hour. Any part of a window
  that has no reading, or is past the month's end, counts as no draw.
- The carried peak is the tariff's percentage of the earliest of the highest peaks in the look-back,
  and never comes from an older month, the billed month or a later one.
- The total is never below the protected charges, or below zero. Credit goes unused only when
  nothing but protected charges is left.
- The missing readings are just the month's quarter hours that have none, in order. The gaps that
  `meter.gaps` joins them into cover just those, and no two gaps touch.
- With `counted`, all the month's reactive energy is counted. With `ignored`, just that of the
  quarter hours that export more than they import is left out.
- The bill's power factor is that of all the month's imports and the counted reactive energy,
  rounded down. If readings are missing, it may not be the site's. The counted reactive energy is
  penalized only below the threshold, and only as much as had to be avoided. There's no penalty if
  the month's readings meet the threshold with nothing left out.
- With `ignored`, changing the reactive energy of exporting quarter hours changes no charge and not
  the total, and the penalty is never more than with `counted`.
- Each priced amount is its quantity times its rate, to the nearest cent, and the total is the
  charges less the credit that was applied.
- It lists just the months of the look-back that have no peak, and counts just the readings of other
  months. It marks the holidays as stale just when there are some, but none in the month's year.

**Where the proofs stop.** They begin with the records that `bill.build` is given, and end with the
`Bill`. They rely on Stet's calendar and time zone libraries, and take each zone's offsets from the
built-in tz database, right or wrong. They don't cover running out of memory, or a `Bill` that you
make or change yourself.

**Checked at run time.** The limits on readings, rates and other fields are checked as each value is
read or made. The functions below `bill.build` check their `require` lines, and can panic if you
call them yourself with values that it would never pass.

**Only tested:**

- Reading the files. Generated readings and peaks are written as CSV and read back. The tariff's
  JSON has generated times, and examples for its other fields and their defaults. All three are
  tried with damage.
- The printed bill. Generated bills are read back from their text, to check that each amount is its
  quantity times its rate, that the amounts add up to the total, that the gaps cover just the
  missing quarter hours, and that the demand, power factor, credit and notes are the bill's. The
  note on holidays is tested by examples.
- The wording of refusals, and the exit codes.
- That another project can add the library and call it.
- That every month from 1980 to 2040 can be billed, in every zone of the database.

The tests also compare whole bills with a separate model, on generated readings, bands, thresholds
and past peaks, with both values of `while_exporting`. It has nine months in eight time zones, with
their clock changes written out by hand.
