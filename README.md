# fleet-rates

Compares batches of storage drives by failures per year of service. It adjusts for age and hall
before it names a poor batch, and estimates next quarter's spares.

    stet build -o tmp/fleet-rates
    python3 examples/make_fleet.py 1000000 8 3 > tmp/fleet.csv    # a made-up fleet
    tmp/fleet-rates tmp/fleet.csv --as-of 2026-12-31
    tmp/fleet-rates tmp/fleet.csv --as-of 2026-12-31 --totals     # CSV by batch, hall and age

Here is part of that report. B002 fails often because it's old and in a hot hall. B008 is alone in
its hall, so nothing can be said of it.

    As of 2026-12-31: 8 batches, 1 poor, 1 unassessable.

    batch  verdict        drives  running   drive-days  failures  per year  compared  observed  expected  ratio
    B004   POOR          124,379   83,626  201,741,657    28,987     5.25%      100%    28,987   11495.5   2.52
    B002   not flagged   124,957   55,792  263,636,458    27,964     3.87%      100%    27,964   34403.9   0.81
    B008   unassessable  125,478  118,341   53,829,617     7,137     4.84%        0%         -         -      -

    hall          drives  running     drive-days  failures  per year  next quarter  spares
    hall-01      258,604  199,791    406,943,255    21,887     1.96%        1826.5   1,903
    all halls  1,000,000  736,827  1,461,631,530   125,586     3.14%       10378.9  10,575

On four cores with AVX-512, that takes about 0.02 s and 14 MB. An asset export of ten million drives
in 20,000 batches (670 MB, from examples/make_export.py) takes 0.33 to 0.40 s and 117 MB, depending
on how busy the machine is, and about a quarter longer with only AVX2. With a batch for each of a
million drives, it takes 1.6 s and 980 MB, and with a hall for each, 14 s and 2.1 GB. Input from a
pipe is held in memory. A file with a bad record is read again on one core to find it, which takes
about 0.4 s and 120 MB for a million drives.

## Input
The file is CSV with one row for each drive, or `-` for standard input. It has each of these columns
once, in any order, and others are ignored.

    serial,batch,hall,installed,removed,failed
    SN1,B001,east,2024-03-01,,
    SN2,B001,east,2024-03-01,2026-05-04,2026-05-02
    SN3,B002,west,2021-07-15,2026-01-10,

SN1 is running, SN2 failed, and SN3 retired healthy. A drive serves from the day it's installed
through the day it fails or is removed. `--as-of` is the last day that the records cover, and
whatever happened later is ignored.

The exit code is 0 for a report, even one with a poor batch, 1 for a bad record, 2 for a bad command
line or a file that can't be read or that changes while it's read, and 3 if output was lost. A
pipe that closes early, as with `| head`, ends it quietly with 141.

## Reading the report
- **per year** is failures per drive-year, with no adjustment.
- **compared** is the share of the batch's drive-days that has *peers*: drives of other batches that
  served in the same hall and age band. There are 32 bands: `0-1d`, `1-7d`, `7-30d` and `1-3m`, then
  quarters up to one year, half years up to three, quarters up to eight, and `8y+`. src/bands.stet
  has their days.
- **observed** is the batch's failures on those days, and **expected** is what it would have had at
  its peers' rates. It's a Poisson fit, in which a hall and age with few peers has little weight.
- **POOR** means that the **ratio** of the two is above 1.25, by more than chance explains. That has
  to hold with the benefit of the doubt about age too: leaving out service in `8y+`, and as if each
  of the batch's drives whose last day is in one of the first four bands had served to the end of
  that band, with no more failures. Peers' days stay as served. If drives fail independently and no
  batch is truly above 1.25 in any band, at most 1 report in 20 blames any.
- **not flagged** may only mean that there's too little evidence, or that age could explain a high
  ratio. **unassessable** means no peers.
- **next quarter** is the failures expected among running drives in the next 91 days, from their
  ages, halls and batches. Every drive's first day is left out of those rates.
- **spares** covers them about 95% of the time, if the rates are steady and the fleet neither grows
  nor shrinks. It's larger if the running drives are of a batch, hall or age whose rate rests on few
  failures. The last row is for one shared stock.

## Limits
- A steep change of rate inside one band can still mislead, and failures after eight years are never
  enough for blame.
- Similar drives are those of other batches in the same hall and band, whatever the calendar date.
  So a hall whose heat has changed can mislead.
- A poor batch remains a peer, and can hide a milder one. One peer drive is enough to compare with,
  so a batch with very few is "not flagged" and not "unassessable".
- Names that differ in case or by an invisible mark are different.
- A failure that's dated after removal is a retirement. The report says how many there were.
- The margin is always 1.25, and next quarter is the 91 days after `--as-of`. A serial has one row,
  so a drive can't move between halls.
- The spares don't allow for a jump in the rate at an age that no drive has reached. In a small
  fleet, many failures in the days just after arrival can still raise a new delivery's forecast.
- The spares don't cover drives that are dead on arrival, even among the spares themselves. If 2%
  arrive dead, about 2% more will be used.

## What's proved, and what's tested
The program has a fast reader, which reads every good file, and a plain one that takes over if a
file may be damaged. The *figures* of a batch in a hall are its drives, its running drives, and each
band's drive-days, failures, days in the next quarter and days added by the benefit of the doubt.
Each proof is for every input, and is about the calls that return.

**Both readers.** No day falls in two age bands. A drive's days in the bands add up to its service,
and are what counting them one at a time gives. A drive that failed counts once, in the band of its
last day. Given a header's cells, they're accepted exactly when each of the six names is there once.

**The plain reader** is proved from the rows after the header to the totals. If it accepts them,
every row has all its cells, its names and real dates in order, no serial repeats, and each batch
and hall has exactly the figures of its own rows. A drive counts as failed exactly when it failed in
service, so a healthy retirement never does. That it accepts a good file, the few lines that pass on
the header and the totals, and the words of its refusals are only tested.

**The fast reader** is proved a stage at a time:
- Each byte after the header is in exactly one piece, provided that the file doesn't change. A
  change is noticed by the file's size and time, which is only tested.
- Given where its cells are, each date is read as the calendar has it, or else raises a doubt. A core
  never gives two different names one number, and a serial has one hash however it's written.
- Given its dates, each drive gets exactly the plain reader's service, so a healthy retirement is
  never a failure here either. Dates that are out of order raise a doubt.
- Given the ids of its names, a core hands each drive on once, to its own batch's shard, or counts
  it as installed later. An inbox neither loses nor repeats one.
- A shard adds each drive that it's given to the figures of its own batch and hall, and to no
  others, for any number of drives. No lane overflows. The totals list those figures under the
  right names.
- Among the hashes that it's given, the search for repeats misses none, in any piece.

These parts of it are only tested, against the plain reader and against counting a day at a time:
- Finding the rows and cells in a piece, and noticing that a piece was cut inside quotes.
- Turning a name's spellings into its id, and looking again at the serials whose hashes match.
- The code in src/reader.stet that joins the stages and the cores, and so that the two readers give
  the same answer. That's tested with the cores in different orders, and on a disk that fails.
- That it doesn't give up on a good file, and the count of drives that failed after removal.

That a zero byte is refused is only tested, in both readers.

**Verdicts,** given the totals:
- A batch is unassessable, and so not blamed, exactly when it has no peers.
- Its observed failures and compared days are its own, in just the halls and bands where it has
  peers. Each is set beside the days and failures of all the other batches in that hall and band.
- It's blamed exactly when the fit gives a ratio above 1.25 and a small enough chance, both as it
  served and with the benefit of the doubt. That takes a failure of a drive under eight years old,
  at an age and in a hall where it has peers.

The fit and its chance are only tested, so it's only tested that this keeps a batch from being
blamed for its age or its hall. Those tests have sound batches of many ages, in halls that differ up
to fivefold. Some drives die in their first days, some are retired at any age, and the rates grow by
up to half in a year, and by up to three times a year after the sixth. In others the rate jumps at
an age that the peers stopped well short of. It's also only tested that a batch that's far worse is
blamed, whether it's days old or goes bad in its eighth year.

**Checked on every run:** no batch or hall is listed twice, and a batch has one set of totals for
each hall, so it's never its own peer. Every such hall is listed.

**Also only tested,** each beside a plain version: the fast fit, the forecast and printing, which
includes the report's sums by batch, hall and age. The first two rest on how floats round. The
spares are also counted against simulated quarters, in small fleets and in those with a new batch,
hall or age.

test/million.sh runs a million drives against another plain version, in Python, and checks that only
the bad batch is blamed and that a forecast comes within 5% of what followed. test/export.sh checks
an asset export's totals and verdicts, and slow/ten_million.sh does so at full size.
