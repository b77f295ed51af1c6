# Reviews

## 2027-01-07, of 8b6095d

**No bug found.**

### What I tried
- 3,000 random bills through the command, against a separate model in Python with its own tz data.
  Every printed line of charges and credit agreed, as did the peak's time and the exit code. They
  had 19 zones, clock changes, 1 to 45 days, changes of price, proration, gaps, ties and protected
  charges, with `--credit` at, a cent under and a cent over what the bill could use.
- Twelve bills in a row, each given the last one's `Credit not usable`. No cent was lost.
- Odd amounts and options, times with no offset, exponents, nulls, repeated names, control
  characters, a byte-order mark, CRLF, UTF-16, and files that were doubled, cut short, linked or
  piped. Also a full disk, and the years 1 and 9998.
- The largest bill with 10^15 brought forward. Thirty years of readings and 120,000 peaks each took
  under 1 s. The slowest was 9,216 bands, all repriced on each of 30 days, at 16 s.
- A caller in another project, with README.md's sample, credit at its limits, and tied peaks.

### For the owner to decide
These follow README.md or NOTES.md, but could cost a user money. Unless it says otherwise, each is
the credit ticket's plain bill of 1,700.00, from 2026-07-15 to 2026-08-14. A ratchet is 80% over one
month.

Not settled yet:
1. **A misspelled `start` heading in the peaks turns off the checks on when a peak came.** With a
   ratchet, the row `2026-07,100,2026-08-20T12:00:00Z` is refused under `month,peak_kw,start`, as it
   comes after the period. Under `Start` or `start_time` it's carried, for 2,300.00 with exit code 0
   and no note. A peak with no `start` is taken on trust, but this user gave one. Should an unknown
   column in that file be refused, as an unknown field of the tariff is?
2. **Old credit can't pay a protected charge** (open in NOTES.md). README.md's example with
   `--credit 20000` still asks for 4,123.55, and shows 12,378.31 as not usable.
3. **`Credit not usable` can't be pasted into `--credit`** (open in NOTES.md), because of its
   commas. The largest bill also leaves 44,240,000,000,000,000.00, which is over the limit. Both are
   refused with a reason.

Settled by earlier tickets, or stated in NOTES.md, and still so. These give exit code 0 and no
warning:
- A peaks file that's cut from `342.25` to `34` bills 1,772.00, and not 4,238.00.
- One holiday in a year silences the note on holidays. The example's July 2027 with only 1 January
  listed is 11,412.39, where adding 5 July gives 11,336.86.
- The example in the zone `EST` is 11,629.83, where `America/New_York` gives 11,745.24.
- With 30-minute windows, 400 kW from 23:45 to 00:15 across a period's end is 200 kW on each bill.
- On Lord Howe Island in April, 400 kW from 12:00 to 13:00 is 200 kW in fixed 60-minute windows.
- Yen are billed in hundredths, and a credit of 1.125 Kuwaiti dinars is refused.

These do warn:
- An absent past peak gets a note, but exit code 0. Without the peak of 342.25 above, the bill is
  2,538.00 lower.
- Half-hourly readings double the demand charge, to 400.00. The bill says INCOMPLETE.
- Missing readings can bring a penalty (109.13, where the whole period had none), or shrink the
  credit for the next bill (1,132.00 for 1,180.00, with a day missing). The bill says INCOMPLETE.

## 2027-01-07, of cca4201

A second review of the same code, which looked where the one above didn't. **No bug found.**

### What I tried
- The text below the table: the measured and carried peaks, the power factor, the gaps and the
  notes, with each hourly band's kWh. I compared 5,382 bills with a new model in Python, in 598
  zones and nine years from 1996 to 2051, around a clock change where the year had one.
  All but 37 agreed. Those were from 2025 on, in Morocco, Western Sahara, Moldova, Cuba and parts of
  Canada. They look like changes between the model's tz data (2025b) and the program's (2026f), but
  I had no other copy to confirm that.
- Times and numbers as other programs write them, such as `+0530`, `24:00`, a leap second, epoch
  seconds, `"1,234"`, `N/A` and numbers that would wrap in 64 bits. Also repeated, blank and 2,000
  extra columns, a row of totals, and values of the wrong type in the tariff. Each was read rightly
  or refused.
- Names that are empty, in other scripts, or look like a line of the bill. Rates of 0, no readings
  at all, and a look-back of 2^63 - 1 months.
- Ten years of daily prices for 96 bands, and 100,000 holidays, each in under 1 s. A band with
  20,000 spans took 4 s.
- README.md's example in a fresh clone, and under another `TZ`. In another project, generated
  tariffs were written as JSON and read back unchanged, and a caller passed `stet release`.

### For the owner to decide
The three questions above are still open. These are new, and follow README.md or NOTES.md. Unless it
says otherwise, each is the same plain bill of 1,700.00, and gives exit code 0 and no note.

1. **A peak from before the period is dropped if its month is the bill's own.** Take a ratchet, 20 kW
   for 2026-06, and 100 kW for 2026-07 that starts on 10 July. The bill from 15 July is 2,300.00
   when it's named 2026-08, and 1,700.00 when it's named 2026-07. Both names are allowed. A site
   with two bills in one month, as after an extra meter read, can meet this. Should a note name such
   a peak?
2. **A holiday on a weekend loses the weekend's rate.** Add a band at 0.05 for `sat` and `sun`, and
   the bill is 1,508.00. List Saturday 18 July as a holiday, and it's 1,532.00, as that day falls to
   the band that has no `times`. Should a note say when a tariff lists holidays, but no span's `days`
   names `holiday`?
3. **`Etc/GMT-4` is four hours ahead of UTC, and not behind.** Take the example's tariff and peaks
   for July, with readings that run past both ends of the month, of 50 kWh from 16:00 to 23:00 UTC
   and otherwise 5. That zone gives 9,128.32, where `America/New_York` gives 13,198.43. It's the tz
   database's rule, but NOTES.md warns only of `EST` and `MST`.
4. **A ratchet's `"percent": 0.8` is 0.8%,** though the power factor's `threshold` is a fraction.
   With a past peak of 100 kW the bill is 1,700.00, and not 2,300.00. It does print `0.8% of`.

These two cost nothing:
- A peak's time as the bill prints it, `2026-06-23 15:00 -04:00`, is refused as a `start` in the
  peaks, because it has no seconds.
- With no readings at all, the measured peak says `nothing was imported`, which isn't known. The
  bill does say INCOMPLETE.
