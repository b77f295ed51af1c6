# Notes

## Open questions about the spec
The spec is a brief, so each of these was decided here. The owner may want another answer.

- **What is an energy band?** It's taken to be a time of use, such as weekday afternoons. Blocks
  that are priced by volume, such as the first 1,000 kWh, aren't supported.
- **What is billed for a missing reading?** Nothing. It's never estimated, and the bill says that
  it's incomplete. The total can then be too low or too high: missing exports lose their credit, and
  the readings that are left can have a poor power factor when the whole month's was good. A file of
  half-hour readings is taken for quarter hours with gaps, which doubles a 15-minute demand.
- **How is poor power factor charged?** By each kvarh of the month beyond what the tariff's lowest
  power factor allows. Some utilities raise the billed demand instead, but the spec's rule for
  billed demand leaves no room for that.
- **Does reactive energy count while the site exports?** Yes, and only imports earn free kvarh. So a
  solar site can be penalized though every quarter hour's power factor is above 0.99. The
  alternative is to count only the quarter hours that import.
- **What becomes of credit that can't be used?** The bill shows it. It isn't paid out, and it isn't
  carried to the next month, since the spec gives no balance as an input.
- **Which past peaks are carried?** The measured ones, and not what was billed. Otherwise one peak
  would keep renewing itself.
- **Is a bill complete if a past peak is absent?** Yes. A note names each month of the look-back
  that has no peak, but the exit code is 0. Without its peaks, the README's bill is 137.56 too low.
  The alternative is to mark it incomplete, which would do the same to a new site's first bills.
- **What is a month?** A calendar month on the clocks of the tariff's time zone.
- **May a demand window cross into another month?** No. So with 30-minute rolling windows, 400 kW
  from 23:45 to 00:15 at a month's end counts as 200 kW on each bill. The alternative needs the
  other month's readings.
- **Do fixed windows follow the clock?** No, they lie end to end from the month's first midnight.
  That matters for 60-minute windows where clocks move by half an hour, as on Lord Howe Island.
  After the change they start at half past, and the month's last one is 30 minutes long but is
  still averaged over 60.
- **Do holidays repeat each year?** No, each is one date. A tariff that lists none in the billed
  year prices its holidays as ordinary days, with no warning, as the example's would in 2027. The
  alternative is a note on the bill, or dates between which a tariff is valid.
- **Does every currency have two decimal places?** Here it does, so yen are billed in hundredths,
  and Kuwaiti dinars lose their third place. The alternative is a field in the tariff.
- **May a file's last line have no line ending?** Yes, as CSV allows. So a file that was cut off in
  its last number is believed, and a peak of 342.25 can be read as 34. Refusing such files would
  also refuse some whole ones.

## Rules that must always hold
1. Every watt-hour that I import is in exactly one month, and is priced once there, in exactly one
   energy band.
2. My billed demand is the greatest of my measured peak, the carried peak and my contract minimum,
   and the bill names what set it.
3. A peak that's older than the tariff's look-back, or isn't in the past, never raises my bill.
4. Export credits never cancel a charge that the tariff protects, and I get all the credit that the
   other charges leave room for.
5. Every quarter hour that has no reading is reported, and no other is.
6. I pay no reactive penalty if the power factor of the month's readings meets the tariff's
   threshold.
7. I can reproduce my bill: each amount is its quantity times its rate, to the nearest cent, and
   the amounts add up to the total.
8. Valid input always gets me a bill, and the reason that I'm given for a refusal is true.

## Other rules that a user would notice
- The command takes one file for each input, and refuses an option that's given twice.
- A tariff is refused if any time of the year has no energy band, or has two. So is an unknown
  field.
- A band's `times`, and a span's `months` and `days`, may be left out, but an empty list is refused.
- A span includes its start and not its end, and can't cross midnight. Write a night as two spans.
- A quarter hour is in the band that applies when it starts, by the local clock.
- Two readings for one quarter hour of the month are refused, even if they agree. So is one that
  starts between quarter hours.
- Readings may come in any order. Those of other months are left out, and the bill counts them.
- A row that can't be read is refused even in another month, and so is a bad peak of any age.
- A row with all three values blank is a missing reading, unless another row gives that quarter
  hour's values. A row with only some blank is refused.
- Times are read to the microsecond, and further digits are dropped.
- Imports and exports are never netted, even within a quarter hour.
- Reactive energy is lagging only.
- A missing reading counts as no draw in a demand window.
- Of equal windows or equal past peaks, the earliest is named. If the sources of demand tie, the
  measured peak is named before the carried one, and that before the minimum.
- A month starts when the clocks first reach it. If they then go back past that midnight, the time
  that's repeated is in the new month, for readings and for past peaks.
- Two peaks for one month are refused, and so is a peak whose start is in another month.
- Each line is rounded once, and half a cent rounds up. The carried peak is rounded to the nearest
  watt. The free reactive energy and the power factor that's shown are rounded down.
- Quantities have up to 3 decimal places, rates 6, and money and percentages 2. More are refused,
  and never rounded. Nothing may be negative.
- To keep the sums in 64 bits, a reading is at most 10,000,000 kWh or kvarh, a peak 40,000,000 kW, a
  rate 1,000,000 and the fixed charge 10^15.
- A month is refused if it isn't a whole number of quarter hours, or is in the year 0 or 9999.
- The time zones EST and MST have no daylight saving time, unlike America/New_York and
  America/Denver.
- Time zones come from a copy of the tz database that's built in, so a new clock rule needs a new
  build.
