# Notes

## Open questions about the spec
None.

## Rules that must always hold
1. Every watt-hour that I import is in exactly one month, and bills whose dates meet have it exactly
   once. It's priced once there, in exactly one energy band, at the price in force when I drew it.
2. My billed demand is the greatest of my measured peak, the carried peak and my contract minimum,
   and the bill names what set it.
3. A peak that's older than the tariff's look-back, or isn't in the past, never raises my bill.
4. Export credits, whether earned now or brought forward, never cancel a charge that the tariff
   protects or take my total below zero. I get all the credit that the other charges leave room for.
5. Every quarter hour that has no reading is reported, and no other is.
6. I pay no reactive penalty if the power factor of the period's readings meets the tariff's
   threshold.
7. I can reproduce my bill: each amount is its printed quantity times its rate and any fraction of
   days, to the nearest cent, and the amounts add up to the total.
8. Valid input always gets me a bill, and the reason that I'm given for a refusal is true.
9. If my tariff's `while_exporting` is `ignored`, no reactive energy that I draw while exporting
   changes what I pay, and all my other reactive energy is counted.
10. My penalty with `ignored` is never more than with `counted`.
11. If my tariff says `counted`, or leaves the field out, all my reactive energy is counted.
12. A change of price never alters my billed kW or my penalized kvarh.
13. Each charge that's shared by days counts each day of the period once.
14. No cent of my credit is lost or counted twice: what I bring forward plus what I earn equals
    what's used plus what's shown as not usable.
15. Bringing credit forward changes no charge, and never raises my total.
16. However I misspell the `start` heading, my peaks' starts are never silently dropped.
17. With a ratchet, every peak that started before the period is in the look-back, older than it, or
    named in a note.

## Other rules that a user would notice
- A bill's period is its calendar month, or else runs between the dates that it's given.
- The command takes one file for each input, and refuses an option that's given twice.
- An energy band is a time of use, such as weekday afternoons, and never a block of volume, such as
  the first 1,000 kWh.
- A tariff is refused if any time of the year has no energy band, or has two. So is an unknown
  field.
- A band's `times`, and a span's `months` and `days`, may be left out, but an empty list is refused.
- A null `ratchet` is no ratchet.
- A span includes its start and not its end, and can't cross midnight. Write a night as two spans.
- A quarter hour is in the band that applies when it starts, by the local clock.
- Each holiday is one date, and doesn't repeat. If a tariff lists some, each year of the period's
  days that has none gets its own note, in order. That changes no amount and no exit code.
- The note on a weekend holiday goes by spans' `days` alone. So it's given even if the span is for
  other months, or another span gives the holiday the same rate.
- Two readings for one quarter hour of the period are refused, even if they agree. So is one that
  starts between quarter hours.
- Readings may come in any order. Those outside the period are left out, and the bill counts them.
- A row that can't be read is refused even outside the period, and so is a bad peak of any age.
- A row with all three values blank is a missing reading, unless another row gives that quarter
  hour's values. A row with only some blank is refused.
- A file's last line needs no line ending.
- Times are read to the microsecond, and further digits are dropped.
- A bill prints offsets to the minute. So where one had seconds, as in Liberia until 1972, a time
  that's copied from a bill is out by those seconds.
- Imports and exports are never netted, even within a quarter hour.
- Reactive energy is lagging only.
- Poor power factor is charged by each kvarh of the period beyond what the threshold allows. It
  never raises the billed demand.
- A quarter hour is exporting if it exports more than it imports. One where they're equal, even at
  zero, isn't.
- With `ignored`, the reactive energy of exporting quarter hours is left out of the power factor,
  the penalty and the kvarh shown under the power factor. Their imports still earn free kvarh. A
  note gives what was left out, if that and the threshold are both above zero.
- Nothing is billed for a missing reading. It's never estimated, and the bill says that it's
  incomplete. The total can then be too low or too high: missing exports lose their credit, and the
  readings that are left can have a poor power factor when the whole period's was good.
- A missing reading counts as no draw in a demand window.
- A measured peak of zero says `nothing was imported`, or if any reading is missing,
  `no reading shows an import`.
- A demand window doesn't cross a period's end. So with 30-minute rolling windows, 400 kW from 23:45
  to 00:15 there counts as 200 kW on each bill. It does cross a change of price.
- Fixed windows lie end to end from the period's first midnight, and don't follow the clock. Where
  clocks move by half an hour, as on Lord Howe Island, 60-minute windows then start at half past,
  and the period's last one is 30 minutes long but is still averaged over 60.
- The past peaks that are carried are the measured ones, and not what was billed.
- A note names each month of the look-back that has no peak. The bill is still complete, and the
  exit code is 0.
- Of equal windows or equal past peaks, the earliest is named. If the sources of demand tie, the
  measured peak is named before the carried one, and that before the minimum.
- A month is a calendar month in the tariff's time zone, and starts when the clocks first reach it.
  If they then go back past that midnight, the time that's repeated is in the new month, for
  readings and for past peaks. The same goes for a period's dates, and for a change of price.
- Days are counted on the calendar, however long the clocks make them, and even if they skip one.
- Two peaks for one month are refused. Without dates, so is a peak whose start is in another month.
- With dates, a peak of any age is refused if it starts more than two calendar months from its own.
  Only one in the ratchet's look-back has to start before the period.
- Every change of price is checked, even one that's outside the period. Its `demand`,
  `power_factor` and `export` each need their `rate`, and nothing in it may be null.
- A tariff that writes out `power_factor` or `export` has it, even with a rate of 0, so a change may
  price it.
- A change that repeats the price in force splits nothing. A price that goes back to what it was
  starts a new part.
- The fixed charge has no quantity. Its line is left off only if its price is 0 on every day.
- A part of a split line always shows its fraction, even if that's 30/30 in a prorated period.
- Credit that can't be used, old or new, is shown as one figure. It isn't paid out, and reaches a
  later bill only if it's given to that bill. Neither kind is used before the other.
- `--credit` takes digits, and then perhaps a point and one or two more. So `+5`, `-0`, `1e3`, `.5`,
  `5.`, `1.500` and `1,000` are refused. Leading zeros are allowed. An amount over 10^15 is refused,
  even if it was a bill's `Credit not usable`.
- A bill's notes come in this order: absent peaks, readings outside the period, reactive energy that
  was left out, years with no holidays, earlier peaks that weren't carried, and weekend holidays.
- Every currency has two decimal places, so yen are billed in hundredths, and Kuwaiti dinars lose
  their third place.
- Each line is rounded once, after any fraction, and half a cent rounds up. So is each part of a
  split line. The carried peak is rounded to the nearest watt. The free reactive energy and the
  power factor that's shown are rounded down.
- Quantities have up to 3 decimal places, rates 6, and money and percentages 2. More are refused,
  and never rounded. Nothing may be negative.
- To keep the sums in 64 bits, a reading is at most 10,000,000 kWh or kvarh, a peak 40,000,000 kW, a
  rate 1,000,000 and the fixed charge 10^15.
- A period is refused if it isn't a whole number of quarter hours, if the clocks skip all of it, or
  if its month or any of its days is in the year 0 or 9999.
- The time zones EST and MST have no daylight saving time, unlike America/New_York and
  America/Denver.
- Time zones come from a copy of the tz database that's built in, so a new clock rule needs a new
  build.
