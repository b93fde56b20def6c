# fleet-rates

Compares batches of storage drives by failures per year of service. It adjusts for age and hall
before it names a poor batch, and estimates next quarter's spares.

    stet build -o tmp/fleet-rates
    python3 examples/make_fleet.py 1000000 8 3 > tmp/fleet.csv    # a made-up fleet
    tmp/fleet-rates tmp/fleet.csv --as-of 2026-12-31
    tmp/fleet-rates tmp/fleet.csv --as-of 2026-12-31 --totals     # CSV by batch, hall and age

Here is part of that report. B002 fails often because it's old and in a hot hall. B008 is alone in
its hall, so nothing can be said of it.

    As of 2026-12-31: 8 batches, 1 poor, 1 unassessable.

    batch  verdict        drives  running   drive-days  failures  per year  compared  observed  expected  ratio
    B004   POOR          124,379   83,626  201,741,657    28,987     5.25%      100%    28,987   11486.9   2.52
    B002   not flagged   124,957   55,792  263,636,458    27,964     3.87%      100%    27,964   34203.8   0.82
    B008   unassessable  125,478  118,341   53,829,617     7,137     4.84%        0%         -         -      -

    hall          drives  running     drive-days  failures  per year  next quarter  spares
    hall-01      258,604  199,791    406,943,255    21,887     1.96%        1846.9   1,921
    all halls  1,000,000  736,827  1,461,631,530   125,586     3.14%       10451.5  10,627

On four cores with AVX-512, that takes about 0.02 s and 13 MB. An asset export of ten million drives
in 20,000 batches (670 MB, from examples/make_export.py) takes 0.14 to 0.25 s and 86 MB, depending
on how busy the machine is, and about a quarter longer with only AVX2. With a batch for each of a
million drives, it takes 1.1 s and 740 MB. Input from a pipe is held in memory. A file with a bad
record is read again on one core to find it, which takes about 0.7 s and 150 MB for a million drives.

## Input
The file is CSV with one row for each drive, or `-` for standard input. Columns can be in any order,
and others are ignored.

    serial,batch,hall,installed,removed,failed
    SN1,B001,east,2024-03-01,,
    SN2,B001,east,2024-03-01,2026-05-04,2026-05-02
    SN3,B002,west,2021-07-15,2026-01-10,

SN1 is running, SN2 failed, and SN3 retired healthy. A drive serves from the day it's installed
through the day it fails or is removed. `--as-of` is the last day that the records cover, and
whatever happened later is ignored.

The exit code is 0 for a report, even one with a poor batch, 1 for a bad record, 2 for a bad command
line or a file that can't be read, and 3 if output was lost.

## Reading the report
- **per year** is failures per drive-year, with no adjustment.
- **compared** is the share of the batch's drive-days that has *peers*: drives of other batches that
  served in the same hall and age band. The bands are the first 91 days, the rest of the first year,
  each year up to six, and all later ages.
- **observed** is the batch's failures on those days, and **expected** is what it would have had at
  its peers' rates. It's a Poisson fit, in which a hall and age with few peers has little weight.
- **POOR** means that the **ratio** of the two is above 1.25, by more than chance explains. That has
  to hold with the benefit of the doubt about age too: leaving out all service after six years, and
  as if the running drives had finished their first 91 days with no more failures. If drives fail
  independently and no batch is truly above 1.25 in any band, at most 1 report in 20 blames any.
- **not flagged** may only mean that there's too little evidence, or that age could explain a high
  ratio. **unassessable** means no peers.
- **next quarter** is the failures expected among running drives in the next 91 days, from their
  ages, halls and batches. **spares** covers them 95% of the time, if those rates hold and the fleet
  neither grows nor shrinks. One shared stock needs fewer than the halls' stocks together.

## What's proved, and what's tested
The program has a fast reader, and a plain one that takes over if a file may be damaged.

Proved, for every input:
- No day falls in two age bands, and a drive's days in all the bands add up to its service.
- In the plain reader, a drive's service is exactly the days described above. It counts as failed
  exactly when it failed in service, so a healthy retirement never does.
- In the plain reader, the vector sums for the drives filed under one batch and hall give exactly the
  drive-days and failures in each band that a plain sum over those drives gives.
- In the fast reader, given one drive's service, the vector that's added to the totals has exactly
  its days in each band, and has a failure only if it failed, in the band of its last day.
- Given the totals, a batch is unassessable, and so not blamed, exactly when it has no peers.
- A batch is only blamed if it has a failure, and its fitted ratio is above 1.25.

Checked on every run: dates are real and in order, no serial repeats, and a batch has one set of
totals for each hall, so it's never its own peer.

Only tested: that the fast reader agrees with the plain one. That's how every good file is read, and
it covers the CSV, the dates, each drive's service, filing it under its batch and hall, adding up
the vectors, and finding repeated serials. The fit and its odds, the forecast and printing are only
tested too, each beside a plain version. The plain totals are compared with a version that counts a
day at a time.

test/million.sh runs a million drives against another plain version, in Python, and checks that only
the bad batch is blamed and that a forecast comes within 5% of what followed. test/export.sh checks
an asset export's totals and verdicts, and slow/ten_million.sh does so at full size.
