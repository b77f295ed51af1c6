# Business electricity bill

A library that builds an electricity bill from quarter-hour readings, earlier monthly peaks and a
tariff, for a calendar month or from one meter read to the next. It charges for energy, demand and
poor power factor, credits exports, and shows every figure that you need to check the result. A
small command, `power-bill`, drives it.

## Try it

    stet build src/power-bill/main.stet -o tmp/power-bill
    python3 example/readings.py > tmp/readings.csv
    tmp/power-bill 2026-07 --tariff example/tariff.json --readings tmp/readings.csv \
      --peaks example/peaks.csv

```text
General Service Time of Use: bill for 2026-07, in USD

Item                   Quantity           Rate     Amount
Fixed charge                                        85.00
Energy: Summer peak  17,452.268  kWh     0.214   3,734.79
Energy: Night        13,387.032  kWh    0.0675     903.62
Energy: Standard     25,797.538  kWh    0.1182   3,049.27
Demand                  273.800  kW      14.75   4,038.55
Reactive penalty      6,526.093  kvarh   0.012      78.31
Export credit         3,206.638  kWh     0.045    -144.30
Total                                           11,745.24

Demand was set by the carried peak
  Measured peak     264.474 kW  2026-07-21 16:30 -04:00 to 2026-07-21 17:00 -04:00
  Carried peak      273.800 kW  80% of 342.250 kW at 2026-06-23 15:00 -04:00
  Contract minimum  100.000 kW

Power factor was 0.913, below 0.950
  25,141.721 kvarh with 56,636.838 kWh, where 18,615.628 kvarh are free
```

It exits with 0 for a complete bill, 1 for a bill that was printed but has missing readings, 2 for
input that was refused, and 3 if the bill couldn't be written.

## From one meter read to the next

Give both `--from DATE` and `--to DATE` to bill from when the tariff's clocks first reach one date
until they first reach the other. That period must have 1 to 45 days. The month still names the bill
and anchors the look-back, and must lie from `--from`'s month through `--to`'s.

With dates or without, a line is split where its own price changes inside the period:

```text
Plain: bill for 2026-08, in USD
From 2026-07-15 to 2026-08-14, 30 days

Item                                    Quantity       Rate    Amount
Fixed charge, from 2026-07-15 (17/30)                    60     34.00
Fixed charge, from 2026-08-01 (13/30)                    90     39.00
Energy: All, from 2026-07-15           8,160.000  kWh   0.1    816.00
Energy: All, from 2026-08-01           6,240.000  kWh  0.12    748.80
Demand, from 2026-07-15 (17/30)           20.000  kW     10    113.33
Demand, from 2026-08-01 (13/30)           20.000  kW     13    112.67
Total                                                        1,863.80
```

Imports and exports take the price in force when their quarter hour starts. Billed demand and the
penalized kvarh are found once, for the whole period. For those and the fixed charge, each part pays
the whole quantity times its price, times its days over the period's. Credit is added up, and
applied once to the whole bill.

## Credit from earlier bills

`--credit AMOUNT` brings forward the export credit that earlier bills couldn't use. Give the last
bill's `Credit not usable` figure without its commas: from 0 to 10^15, in plain digits with up to
two decimal places. With `--credit 2000`:

```text
Item                      Quantity       Rate     Amount
Fixed charge                                       60.00
Energy: All             14,400.000  kWh   0.1   1,440.00
Demand                      20.000  kW     10     200.00
Export credit            2,880.000  kWh  0.05    -144.00
Credit brought forward                         -2,000.00
Credit not usable                                 444.00
Total                                               0.00
```

It's shown whole, and comes off the total along with the period's own credit, even if nothing was
exported or the tariff has no `export`. Like that credit, it never cancels a `protected` charge or
takes the total below zero. Whatever is left of both is the one figure to give the next bill.

## The inputs

**Readings** are CSV, with the columns `start`, `import_kwh`, `export_kwh` and `reactive_kvarh`.
`start` is when the quarter hour begins, with its offset, as in `2026-07-01T00:15:00-04:00`.
Readings must be for quarter hours. Half-hourly ones are taken for quarter hours with gaps between
them, and overstate demand: with 15-minute windows, they double it.

**Peaks** are CSV, with the columns `month` and `peak_kw`, and optionally `start`. Give what was
measured in each month, and not what was billed. With `start`, the bill can name the interval that a
carried peak came from. Write it like a reading's `start`, or just as the bill prints it, as in
`2026-07-10 15:00 -04:00`. A peak has to start in its own month. With dates, it may start up to two
calendar months before or after that, but one in the look-back has to start before the period.
A peak that gives no `start` is taken on trust, by its month, as nothing shows when it came. So a
file with no `start` column may have no other column either, even one with a blank heading, in case
that's `start` misspelled. A file that has `start` may have others, and so may the readings.

The look-back goes by `month`, so a peak that starts before the period isn't carried if its month is
the bill's or a later one. With a ratchet, each such peak gets a note, in order of month. That
changes no amount and no exit code.

In both CSV files, write numbers in plain digits, such as `1000` or `342.25`, as `1e3` is refused. A
file that's cut off inside its last number can't be noticed, so 342.25 could be read as 34.

**The tariff** is JSON, like [example/tariff.json](example/tariff.json).

| Field | Meaning | If it's left out |
|-|-|-|
| `name`, `currency` | Shown on the bill | required |
| `time_zone` | An IANA name, for the period, the bands and the changes. `Etc/GMT-4` is four hours ahead of UTC, and not behind | required |
| `holidays` | Dates that count as `holiday`, and not as their weekday. They don't repeat, so a note warns if there are some, but none in a year of the period's days | none |
| `fixed_charge` | An amount for each bill | 0 |
| `energy` | Bands, each with a `name`, a `rate` per kWh and `times` | required |
| `energy[].times` | Spans, each with any of `months` (1 to 12), `days` (`mon` to `sun`, `holiday`), `from` and `to` (`00:00` to `24:00`) | all the times that no other band names |
| `demand.rate` | The price per kW | required |
| `demand.window` | The `minutes` (15, 30 or 60) that a draw is averaged over, and an `alignment` of `rolling` or `fixed` | 15, rolling |
| `demand.ratchet` | The `percent` that's carried of the highest peak in the previous `months`. `percent` runs to 100, so 80% is `80`, and `0.8` is 0.8% | nothing is carried |
| `demand.minimum_kw` | The contract minimum | 0 |
| `power_factor` | A `threshold`, which is a fraction such as `0.95`, and a `rate` per kvarh beyond what it allows | no penalty |
| `power_factor.while_exporting` | Whether the reactive energy of a quarter hour that exports more than it imports is `counted` or `ignored` | `counted` |
| `export` | A `rate` per kWh, and the charges that are `protected` from it: any of `fixed`, `energy`, `demand` and `reactive` | no credit |
| `changes` | Changes of price, in order of their `from` dates, as below | none |
| `prorate` | `min_days`, `max_days`, and between them `base_days` (28 to 31). In a period or month that's shorter than `min_days` or longer than `max_days`, the fixed and demand charges divide their days by `base_days` | every bill pays one whole fixed and demand charge |

A weekend span should name `holiday` too, as in `["sat", "sun", "holiday"]`, or else a holiday on a
weekend loses the weekend's rate. Each of the period's holidays on a Saturday or a Sunday gets a
note if some span's `days` names that day but not `holiday`. That changes no amount or exit code.

A change needs only its `from`, and can set just these prices. Each holds until it's changed again.
A band's name has to be exactly one band's, and `power_factor` or `export` can be priced only if the
tariff has it.

```json
{"from": "2026-08-01", "fixed_charge": 90,
 "energy": [{"name": "All", "rate": 0.12}], "demand": {"rate": 13},
 "power_factor": {"rate": 0.07}, "export": {"rate": 0.05}}
```

[NOTES.md](NOTES.md) has the finer rules.

## The library

`bill.build` takes plain records and returns a `Bill`, with each quantity and amount as an exact
decimal. It reads no file and no clock. `formats` reads the three inputs from text, and
`report.itemize` writes a bill as above. Add this folder to your project with
`stet add FOLDER power/bill`, and then:

```stet
import time
import power/bill
import power/bill/formats

fn summary(month: time.YearMonth, tariff: Str, readings: Str, peaks: Str) -> Text {
  built = bill.build(
    formats.read_tariff(tariff),
    month,
    formats.read_readings(readings),
    formats.read_peaks(peaks),
  )

  "{built.total} for {built.demand.billed} kW, with {built.missing.size} readings missing"
}
```

To bill between two dates, pass `period.Dates { from, to }` as `build`'s fifth argument. A bill's
`fixed_lines`, `energy`, `demand_lines`, `reactive_lines` and `export_lines` have each line's
`dates`, price and `amount`, and its `kwh` or its `share` of days. The quantity of every demand line
is `demand.billed`, and that of every penalty line is `excess_reactive`.

To bring credit forward, pass `brought_forward: amount` to `build`. The bill's `credit` has
`brought_forward` and `earned`, which add up to `applied` and `unused`. An amount outside 0 to 10^15
panics, so check one with `credit.BroughtForward.of(amount)`, which gives none for those.

To ignore reactive energy while exporting, set `while_exporting: :ignored` in the tariff's
`power_factor.Terms`. A bill's `usage.reactive` is always the period's whole reactive energy.
`ignored_reactive` is the part that was left out, and `counted_reactive()` is the rest. If the
tariff lists holidays, `stale_holiday_years` has each year of the period's days that has none, and
`has_stale_holidays` says whether there's any such year. `uncarried_peaks` has the months of the
earlier peaks that get a note, and `weekend_holidays` has the dates of the holidays that do.

## What's proved, and what's tested

These are proved of `bill.build`, for any input whose values are within their limits.

- It always ends, and never overflows or panics.
- The reason that it gives for a refusal is true of the input.
- It returns a bill if all of these hold, and only then:
  - The time zone is known.
  - The period has 1 to 45 days, and the month lies from `from`'s month through `to`'s. Those days
    and the month are in the years 1 to 9998.
  - By the zone's clocks, the period is a whole number of quarter hours, from one up to 46 days'
    worth.
  - Each time of the year has one energy band.
  - The changes of price are in order, and price only what the tariff has, once each.
  - Each of the period's readings starts on a quarter hour, and no two on the same one.
  - No month has two past peaks, and each `start` is one that [The inputs](#the-inputs) allows.

These are proved of every `Bill` that it returns.

**The period and its readings**

- The period runs from when the tariff's clocks first reach its first day until they first reach the
  day after its last. In one time zone, no moment is in two periods that share no day, and two bills
  whose dates meet have each of their watt-hours once.
- The missing readings are just the period's quarter hours that have none, in order. The gaps that
  `meter.gaps` joins them into cover just those, and no two gaps touch.
- The bill lists just the months of the look-back that have no peak, and counts the readings that it
  left out as outside the period. If the tariff has holidays, the bill lists just the years of the
  period's days that have none.
- The bill lists just the period's holidays on a Saturday or a Sunday that some span names without
  `holiday`, once each and in order.

**Lines and amounts**

- The lines of each charge, and of each band, cover each day of the period once, in order. A line's
  price is the one in force on all its days, and differs from that of the line before.
- The energy lines add up to exactly the watt-hours that were imported in the period, and the export
  lines to those that were exported. Each line has just the quarter hours that start on its days. An
  energy line has just those that start in its band, by the local month, day, holidays and clock.
- A line of the fixed charge, demand or the penalty pays for its days out of the period's. If the
  tariff prorates a short or long period, the fixed charge and demand are out of `base_days`
  instead. The penalty is never prorated.
- Each amount is its quantity times its price and any share of days, to the nearest cent. Each
  charge is the sum of its lines, as is the credit earned. The total is the charges less the credit
  that was used.
- No change of price alters the billed demand or the penalized reactive energy.

**Demand**

- Billed demand is the greatest of the measured peak, the carried peak and the contract minimum. The
  bill names the one that set it, or in a tie, the first in that order.
- The measured peak is the highest window, or the earliest of those that tie, and has that window's
  times. Fixed windows lie end to end from the period's start, and leave out no quarter hour. Any
  part of a window that has no reading, or is past the period's end, counts as no draw.
- The carried peak is the tariff's percentage of the highest peak in the look-back, or the earliest
  of those that tie. It's never one that you gave for an older month, the billed month or a later
  one. This goes by the peak's `month`: with dates, its `start` may be outside the look-back.
- With a ratchet, each peak whose `start` is before the period is in the look-back, older than it,
  or in `uncarried_peaks`. That lists just those whose month is the bill's or a later one, in order,
  and without a ratchet it's empty.

**Power factor**

- With `counted`, all the period's reactive energy is counted. With `ignored`, just that of the
  quarter hours that export more than they import is left out.
- The bill's power factor is that of all the period's imports and the counted reactive energy,
  rounded down. If readings are missing, it may not be the site's.
- There's a penalty only below the threshold, and only on the reactive energy that had to be avoided
  to meet it. There's none if the period's readings meet the threshold with nothing left out.
- With `ignored`, changing the reactive energy of exporting quarter hours changes no charge and not
  the total, and the penalty is never more than with `counted`.

**Credit**

- The total is never below the protected charges, or below zero. Credit goes unused only when
  nothing but protected charges is left. A tariff with no `export` protects no charge.
- The credit that was brought forward is the amount that was given. That and the credit earned add
  up to exactly what came off the total and what's unused.
- Bringing credit forward, or more of it, never raises the total. It changes no charge, and no line
  of a charge or of exports.

**Where the proofs stop.** They begin with the records that `bill.build` is given, and end with the
`Bill`. They rely on Stet's calendar and time zone libraries, and take each zone's offsets from the
built-in tz database, right or wrong. They don't cover running out of memory, or a `Bill` that you
make or change yourself.

**Checked at run time.** The limits on readings, rates, credit and other values are checked as each
is read or made. `formats` and the command refuse a value that's outside them, but one that your own
code makes or passes is a panic. The functions that `bill.build` calls can also panic, if you call
them yourself with values that it would never pass.

**Only tested:**

- Reading the files. Generated readings and peaks are written as CSV and read back. The tariff's
  JSON has generated times, and examples for its other fields and their defaults. All three are
  tried with damage. Generated headings check that peaks' starts are read or refused, and generated
  bills that a measured peak's printed time is read back.
- The printed bill. Generated bills are read back from their text, to check that each amount is its
  quantity times its rate and fraction, that a line's parts are in order and count each day once,
  that the amounts add up to the total, that the gaps cover just the missing quarter hours, and that
  the demand, power factor, credit and notes are the bill's. Each is also printed without its credit
  brought forward, to check that every cent of that lowers the total or is shown as not usable. It's
  printed without its imports, to check when it says that nothing was imported, and built without
  its holiday, to check that a weekend's loss gets a note. The line of dates, the note on years with
  no holidays and the order of the notes are tested by examples.
- Reading the command's options, such as the dates and the amount of `--credit`, and passing them to
  `bill.build`.
- The wording of refusals, and the exit codes.
- That another project can add the library and call it.
- That every month from 1980 to 2040 can be billed, in every zone of the database.

The tests also compare whole bills with a separate model, on generated readings, dates, bands,
changes of price, proration, thresholds, past peaks and credit brought forward, with both values of
`while_exporting`. It has nine months in eight time zones, and the days around them, with their
clock changes written out by hand.
