# Reviews

## 2027-01-07, of 8b6095d

**No bug found.**

### What I tried
- 3,000 random bills through the command, against a separate model in Python with its own tz data.
  Every printed line of charges and credit agreed, as did the peak's time and the exit code. They
  had 19 zones, clock changes, 1 to 45 days, changes of price, proration, gaps, ties and protected
  charges, with `--credit` at, a cent under and a cent over what the bill could use.
- Twelve bills in a row, each given the last one's `Credit not usable`. No cent was lost.
- Odd amounts and options, times with no offset, exponents, nulls, repeated names, control
  characters, a byte-order mark, CRLF, UTF-16, and files that were doubled, cut short, linked or
  piped. Also a full disk, and the years 1 and 9998.
- The largest bill with 10^15 brought forward. Thirty years of readings and 120,000 peaks each took
  under 1 s. The slowest was 9,216 bands, all repriced on each of 30 days, at 16 s.
- A caller in another project, with README.md's sample, credit at its limits, and tied peaks.

### For the owner to decide
These follow README.md or NOTES.md, but could cost a user money. Unless it says otherwise, each is
the credit ticket's plain bill of 1,700.00, from 2026-07-15 to 2026-08-14. A ratchet is 80% over one
month.

Not settled yet:
1. **A misspelled `start` heading in the peaks turns off the checks on when a peak came.** With a
   ratchet, the row `2026-07,100,2026-08-20T12:00:00Z` is refused under `month,peak_kw,start`, as it
   comes after the period. Under `Start` or `start_time` it's carried, for 2,300.00 with exit code 0
   and no note. A peak with no `start` is taken on trust, but this user gave one. Should an unknown
   column in that file be refused, as an unknown field of the tariff is?
2. **Old credit can't pay a protected charge** (open in NOTES.md). README.md's example with
   `--credit 20000` still asks for 4,123.55, and shows 12,378.31 as not usable.
3. **`Credit not usable` can't be pasted into `--credit`** (open in NOTES.md), because of its
   commas. The largest bill also leaves 44,240,000,000,000,000.00, which is over the limit. Both are
   refused with a reason.

Settled by earlier tickets, or stated in NOTES.md, and still so. These give exit code 0 and no
warning:
- A peaks file that's cut from `342.25` to `34` bills 1,772.00, and not 4,238.00.
- One holiday in a year silences the note on holidays. The example's July 2027 with only 1 January
  listed is 11,412.39, where adding 5 July gives 11,336.86.
- The example in the zone `EST` is 11,629.83, where `America/New_York` gives 11,745.24.
- With 30-minute windows, 400 kW from 23:45 to 00:15 across a period's end is 200 kW on each bill.
- On Lord Howe Island in April, 400 kW from 12:00 to 13:00 is 200 kW in fixed 60-minute windows.
- Yen are billed in hundredths, and a credit of 1.125 Kuwaiti dinars is refused.

These do warn:
- An absent past peak gets a note, but exit code 0. Without the peak of 342.25 above, the bill is
  2,538.00 lower.
- Half-hourly readings double the demand charge, to 400.00. The bill says INCOMPLETE.
- Missing readings can bring a penalty (109.13, where the whole period had none), or shrink the
  credit for the next bill (1,132.00 for 1,180.00, with a day missing). The bill says INCOMPLETE.
