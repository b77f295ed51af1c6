# Notes

## Open questions about the spec
None.

## Rules that must always hold
1. Every watt-hour that I import is in exactly one month, and bills whose dates meet have it exactly
   once. It's priced once there, in exactly one energy band, at the price in force when I drew it.
2. My billed demand is the greatest of my measured peak, the carried peak and my contract minimum,
   and the bill names what set it.
3. A peak that's older than the tariff's look-back, or isn't in the past, never raises my bill.
4. My past peaks are never silently dropped. With a ratchet, each one that started before the period
   is in the look-back, older than it, or named in a note. However I misspell the `start` heading,
   their starts are read or the file is refused.
5. No cent of my export credit is lost or counted twice: what I bring forward plus what I earn
   equals what's used plus what's shown as not usable. I get all that my charges leave room for, but
   it never cancels a protected charge or takes my total below zero. Bringing it forward changes no
   charge, and never raises my total.
6. Every quarter hour that has no reading is reported, and no other is.
7. I pay no reactive penalty if the power factor of the period's readings meets the tariff's
   threshold.
8. All my reactive energy is counted, except what I draw while exporting if my tariff's
   `while_exporting` is `ignored`. That part never changes what I pay, and my penalty with `ignored`
   is never more than with `counted`.
9. A change of price never alters my billed kW or my penalized kvarh, and each charge that's shared
   by days counts each day of the period once.
10. I can reproduce my bill: each amount is its printed quantity times its rate and any fraction of
    days, to the nearest cent, and the amounts add up to the total.
11. Valid input always gets me a bill, and the reason that I'm given for a refusal is true.

## Other rules that a user would notice

### The period
- A month, a period's dates and a change of price each start when the tariff's clocks first reach
  their day. If the clocks then go back past that midnight, the time that's repeated is on the new
  side, for readings and for past peaks.
- Days are counted on the calendar, however long the clocks make them, and even if they skip one.
- A period is refused if it isn't a whole number of quarter hours, if the clocks skip all of it or
  stretch it past 46 days, or if its month or any of its days is in the year 0 or 9999.
- Time zones come from a copy of the tz database that's built in, so a new clock rule needs a new
  build.

### Readings
- Readings may come in any order. Those outside the period are left out, and the bill counts them.
- Two readings for one quarter hour of the period are refused, even if they agree. So is one that
  starts between its quarter hours.
- A row with all three values blank is a missing reading, unless another row gives that quarter
  hour's values. A row with only some blank is refused.
- Nothing is billed for a missing reading, and the bill says that it's incomplete. Missing exports
  lose their credit, and the readings that are left can have a poor power factor when the whole
  period's was good.
- Imports and exports are never netted, even within a quarter hour.

### Energy bands and holidays
- An energy band is a time of use, such as weekday afternoons, and never a block of volume, such as
  the first 1,000 kWh. A quarter hour is in the band that applies when it starts, by the local
  clock.
- A tariff is refused if any time of the year has no energy band, or has two.
- A span includes its start and not its end, and can't cross midnight. Write a night as two spans.
- A band's `times`, and a span's `months` and `days`, may be left out, but an empty list is refused.
- A holiday on a Saturday or a Sunday gets its note if some span's `days` names that day but not
  `holiday`, even if that span is for other months, or another gives the holiday the same rate.

### Demand
- A missing reading counts as no draw in a demand window.
- A demand window can cross a change of price, but not a period's end. So with 30-minute rolling
  windows, 400 kW from 23:45 to 00:15 there counts as 200 kW on each bill.
- Fixed windows lie end to end from the period's first midnight, and don't follow the clock. Where
  clocks move by half an hour, as on Lord Howe Island, 60-minute windows then start at half past,
  and the period's last one is 30 minutes long but is still averaged over 60.
- Of equal windows or equal past peaks, the earliest is named. If the sources of demand tie, the
  measured peak is named before the carried one, and that before the minimum.
- Two peaks for one month are refused, and so is a bad peak of any age, even one that the ratchet
  doesn't reach.
- A peak's `start` has to be in its own month. With dates, it may be up to two calendar months
  before or after that, but a peak in the look-back has to start before the period.
- A peaks file with no `start` column may have no other column, even one with a blank heading, in
  case that's `start` misspelled. A file that has `start` may have others, and so may the readings.
- A note names each month of the look-back that has no peak. The bill is still complete, and the
  exit code is 0.
- A null `ratchet` is no ratchet.

### Power factor
- Reactive energy is lagging only.
- The power factor is that of the whole period's imports and counted reactive energy. A poor one
  never raises the billed demand, and its penalty is never prorated.
- With `ignored`, the reactive energy of exporting quarter hours is left out of the power factor,
  the penalty and the kvarh shown under the power factor. Their imports still earn free kvarh. A
  note gives what was left out, if that and the threshold are both above zero.
- A quarter hour whose exports equal its imports isn't exporting, even if both are zero.

### Changes of price
- A change needs only its `from`, and can set nothing but prices. Each holds until it's changed
  again.
- Every change is checked, even one that's outside the period. Its date has to be later than the one
  before. Its `demand`, `power_factor` and `export` each need their `rate`, and nothing in it may be
  null. It may name a band only once, by a name that's exactly one band's.
- A change may price `power_factor` or `export` only if the tariff writes that out, even with a rate
  of 0.
- A change that repeats the price in force splits nothing. A price that goes back to what it was
  starts a new part.

### Credit
- Credit is added up, and applied once to the whole bill. What's brought forward is shown whole, and
  is used even if nothing was exported or the tariff has no `export`.
- Credit that can't be used, old or new, is shown as one figure. It isn't paid out, and reaches a
  later bill only if it's given to that bill. Neither kind is used before the other.
- `--credit` takes digits, and then perhaps a point and one or two more. So `+5`, `-0`, `1e3`, `.5`,
  `5.`, `1.500` and `1,000` are refused. Leading zeros are allowed. An amount over 10^15 is refused,
  even if it was a bill's `Credit not usable`.

### The printed bill
- The fixed charge has no quantity. Its line is left off only if its price is 0 on every day.
- A part of a split line always shows its fraction, even if that's 30/30 in a prorated period.
- Missing quarter hours that follow one another are shown as one gap.
- A measured peak of zero says `nothing was imported`, or if any reading is missing,
  `no reading shows an import`.
- A bill prints offsets to the minute. So where one had seconds, as in Liberia until 1972, a time
  that's copied from a bill is out by those seconds.
- A bill's notes come in this order: absent peaks, readings outside the period, reactive energy that
  was left out, years with no holidays, earlier peaks that weren't carried, and weekend holidays.
  The last three have a note for each year, month or date, in order. No note changes an amount or
  the exit code.

### Numbers and files
- Each line is rounded once, after any fraction, and half a cent rounds up. So is each part of a
  split line. The carried peak is rounded to the nearest watt. The free reactive energy and the
  power factor that's shown are rounded down.
- Quantities have up to 3 decimal places, rates 6, and money and percentages 2. More are refused,
  and never rounded. Nothing may be negative.
- Every currency has two decimal places, so yen are billed in hundredths, and Kuwaiti dinars lose
  their third place.
- To keep the sums in 64 bits, a reading is at most 10,000,000 kWh or kvarh, a peak 40,000,000 kW, a
  rate 1,000,000 and the fixed charge 10^15.
- Times are read to the microsecond, and further digits are dropped.
- An unknown field of the tariff is refused. So is a row that can't be read, even outside the
  period. A file's last line needs no line ending.
- The command takes one file for each input, and refuses an option that's given twice.
