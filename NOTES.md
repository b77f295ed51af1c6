# Notes

## Open questions about the spec
The spec is a brief, so each of these was decided here. The owner may want another answer.

- **What is an energy band?** It's taken to be a time of use, such as weekday afternoons. Blocks
  that are priced by volume, such as the first 1,000 kWh, aren't supported.
- **What is billed for a missing reading?** Nothing. It's never estimated, and the bill says that
  it's incomplete. The total can then be too low, or too high if exports are missing.
- **How is poor power factor charged?** By each kvarh of the month beyond what the tariff's lowest
  power factor allows. Some utilities raise the billed demand instead, but the spec's rule for
  billed demand leaves no room for that.
- **What becomes of credit that can't be used?** The bill shows it. It isn't paid out, and it isn't
  carried to the next month, since the spec gives no balance as an input.
- **Which past peaks are carried?** The measured ones, and not what was billed. Otherwise one peak
  would keep renewing itself.
- **What is a month?** A calendar month on the clocks of the tariff's time zone.

## Rules that must always hold
1. Every watt-hour that I import in the month is priced once, in exactly one energy band.
2. My billed demand is the greatest of my measured peak, the carried peak and my contract minimum,
   and the bill names what set it.
3. A peak that's older than the tariff's look-back, or isn't in the past, never raises my bill.
4. Export credits never cancel a charge that the tariff protects, and I get all the credit that the
   other charges leave room for.
5. Every quarter hour that has no reading is reported, and no other is.
6. I pay no reactive penalty if my power factor meets the tariff's threshold.
7. I can reproduce my bill: each amount is its quantity times its rate, to the nearest cent, and
   the amounts add up to the total.
