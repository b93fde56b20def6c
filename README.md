# fleet-rates

fleet-rates is a command for people who look after many storage drives. It reads each drive's dates,
and says which batches fail unusually often and how many spares each hall needs for next quarter. Old
drives fail more and some halls run hotter, so it only names a batch that does worse than other drives
of the same age in the same hall.

The rules for counting a drive's days and failures are proved, and so is the rule that a batch with
nothing to compare it with is never blamed. The statistics and the forecast are only tested, as are
parts of reading the file. [What's proved, and what's tested](#whats-proved-and-whats-tested) has the
details. Read [Limits](#limits) before you act on a report.

## A first run
These commands build the program, make up a fleet of a million drives, and report on it. Run them from
the top of the project. They need Stet and Python 3.

    stet build -o tmp/fleet-rates
    python3 examples/make_fleet.py 1000000 8 3 > tmp/fleet.csv
    tmp/fleet-rates tmp/fleet.csv --as-of 2026-12-31

The report begins like this, and ends with a table of failures by age.

    As of 2026-12-31: 8 batches, 1 poor, 1 unassessable.

    batch  verdict        drives  running   drive-days  failures  per year  compared  observed  expected  ratio
    B004   POOR          124,379   83,626  201,741,657    28,987     5.25%      100%    28,987   11495.5   2.52
    B001   not flagged   124,794   42,476  284,820,610    27,063     3.47%       97%    25,115   30396.0   0.83
    B002   not flagged   124,957   55,792  263,636,458    27,964     3.87%      100%    27,964   34403.9   0.81
    B007   not flagged   124,496  121,251   96,049,997     3,245     1.23%      100%     3,245    4080.0   0.80
    B006   not flagged   124,846  119,480  137,302,516     5,366     1.43%      100%     5,366    6808.5   0.79
    B003   not flagged   125,644   79,370  246,066,496    17,338     2.57%      100%    17,338   22029.1   0.79
    B005   not flagged   125,406  116,491  178,184,179     8,486     1.74%      100%     8,486   10926.2   0.78
    B008   unassessable  125,478  118,341   53,829,617     7,137     4.84%        0%         -         -      -

    hall          drives  running     drive-days  failures  per year  next quarter  spares
    hall-01      258,604  199,791    406,943,255    21,887     1.96%        1765.0   1,878
    hall-02      258,093  190,926    399,262,545    32,031     2.93%        2515.5   2,653
    hall-03      357,825  227,769    601,596,113    64,531     3.92%        4502.0   4,706
    lab          125,478  118,341     53,829,617     7,137     4.84%        1494.8   1,596
    all halls  1,000,000  736,827  1,461,631,530   125,586     3.14%       10277.3  10,584

B004 is POOR, since it fails about two and a half times as often as similar drives. B002 fails often
too, but only because it's old and in a hot hall. B008 is alone in its hall, so nothing can be said of
it. If the halls share one stock, they need 10,584 spares.

To get the exact drive-days and failures by batch, hall and age as CSV, add `--totals`. Later sections
cover `--since`, for a quarterly review, and `--log-lag`, for failures that are logged late.

## Input
The file is CSV with one row for each drive. Give `-` in place of its name to read standard input. It
has each of these columns once, in any order, and others are ignored.

    serial,batch,hall,installed,removed,failed
    SN1,B001,east,2024-03-01,,
    SN2,B001,east,2024-03-01,2026-05-04,2026-05-02
    SN3,B002,west,2021-07-15,2026-01-10,

SN1 is running, SN2 failed, and SN3 retired healthy. A drive serves from the day it's installed
through the day it fails or is removed. `--as-of` is the last day that the records cover, and
whatever happened later is ignored, except for the late logging of a failure under `--log-lag`.

The exit code is 0 for a report, even one with a poor batch, 1 for a bad record, 2 for a bad command
line or a file that can't be read or that changes while it's read, and 3 if output was lost. A
pipe that closes early, as with `| head`, ends it quietly with 141.

## Reading the report
- **per year** is failures per drive-year, with no adjustment.
- **compared** is the share of the batch's drive-days that has *peers*: drives of other batches that
  served in the same hall and age band. There are 32 bands: `0-1d`, `1-7d`, `7-30d` and `1-3m`, then
  quarters up to one year, half years up to three, quarters up to eight, and `8y+`. src/bands.stet
  has their days.
- **observed** is the batch's failures on those days, and **expected** is what it would have had at
  its peers' rates. It's a Poisson fit, in which a hall and age with few peers has little weight.
- **POOR** means that the **ratio** of the two is above 1.25, by more than chance explains. That has
  to hold with the benefit of the doubt about age too: leaving out service in `8y+`, and as if each
  of the batch's drives whose last day is in one of the first four bands had served to the end of
  that band, with no more failures. Peers' days stay as served. If drives fail independently and no
  batch is truly above 1.25 in any band, at most 1 report in 20 blames any.
- **not flagged** may only mean that there's too little evidence, or that age could explain a high
  ratio. **unassessable** means that the batch has no peers.
- **next quarter** is the failures expected among running drives in the next 91 days, from their
  ages, halls and batches. Where a batch's record at its present age departs from that, in one hall
  or in all, the forecast follows the record. Every drive's first week is left out of those rates.
- **spares** covers the drives that are running on `--as-of` about 95% of the time, if the rates are
  steady. It doesn't cover their replacements' early failures, and "Where the spares run out" has the
  other exceptions. It's larger if the running drives are of a batch, hall or age whose rate rests on
  few failures. The last row is for one shared stock.
- Neither figure is ever more than its row's `running`. `next quarter` in the last row adds up the
  halls' figures after that.

## A quarterly review
`--since DATE` reports on the *period* from that day through `--as-of`. Both days count, and they may
be the same. Only the period's drive-days and failures are in the tables and in `--totals`, though
ages still run from installation, and every row is still checked. Here is part of a review:

    $ tmp/fleet-rates tmp/fleet.csv --as-of 2026-12-31 --since 2026-10-01
    From 2026-10-01 to 2026-12-31: 8 batches, 0 poor (0 newly), 3 unassessable.

    batch  verdict        drives  running  drive-days  failures  per year  compared  observed  expected  ratio  earlier           was
    B004   not flagged    89,444   83,626   7,960,860     2,385    10.94%        3%        83      41.1   2.02     2.52          POOR
    B003   unassessable   84,596   79,370   7,541,560     1,267     6.14%        0%         -         -      -     0.79   not flagged

    hall        drives  running  drive-days  failures  per year  next quarter  spares  compared  observed  expected  change
    hall-01    205,641  199,791  18,651,948     1,619     3.17%        1764.0   1,906       98%     1,571    1463.0    1.07
    all halls  761,222  736,827  68,931,606     9,770     5.18%       10441.2  10,836       98%     9,588    8793.6    1.09

    Left out: 238,778 drives whose service ended earlier.

- **drives** are those that served on any day of the period. A batch, hall or band with none has no
  row.
- *Peers* have to be in the same hall and band during the period. A period can miss a band's stormy
  start, so the benefit of the doubt also leaves out a drive's service in any of the first four bands
  that it entered before the period, whether it's the batch's or a peer's.
- **earlier** and **was** are the batch's ratio and verdict in the report without `--since`, as of
  the day before the period. It's *newly* poor if it's POOR and wasn't then.
- **change** is worked out like a ratio, with all of the hall's own earlier service in each band in
  place of peers. So 3.00 means three times its old rate, age for age. The last row is one fit over
  every hall's bands. A hall gets no verdict.
- **next quarter** and **spares** rest on the period's service alone, and need a failure in it.

**A short period has fewer peers.** B004 hasn't got better. Only 3% of its quarter had drives of the
same age beside it, which is too few for blame, and from `--since 2026-07-01` it's POOR. So read
`compared` before taking comfort, and lengthen the period if it's low. Even 100% can mislead for a
batch in its first 91 days, as [Limits](#verdicts) says.

**A poor batch raises its hall's `change`.** These halls are no hotter than they were. They show 1.07
and more because B004 has reached ages at which their record is from sound batches.

## Failures that are logged after the swap
A dead drive is often pulled first, and its failure is logged a day or two afterward. That looks like
a healthy retirement, which can hide a poor batch and get a sound one beside it blamed. If many
drives are `Counted as retired`, give `--log-lag DAYS`, for how long the logging may take. DAYS is a
whole number from 0 to 90, and 0 is the same as no option.

A drive is *logged late* if its failure is dated 1 to DAYS days after its removal. It counts as having
failed on the day of removal, in that day's age band, wherever any other failure counts. That
includes `earlier`, `was` and `change`. The counts of drives, running drives and drive-days never
change. The report's notes say how many failures were within the lag and how many were beyond it,
among the drives that it covers:

    Counted as failed: 40 drives with a failure logged late.
    Counted as retired: 1 drive with a failure dated after removal.

The day of removal decides which report has the failure. So a drive that was removed by `--as-of`
counts even if it was logged afterward, and no failure is lost between one quarter and the next.

**Let the logging catch up.** A dead drive that isn't logged yet looks healthy, so set `--as-of` at
least DAYS before the day of the export. Otherwise the rates and spares come out low, most of all in a
short period: if logging takes two days, the last week lacks two sevenths of its failures.

## Limits

### The records
- An `--as-of` that's later than the export adds healthy days, and so lowers the spares with no
  warning. A placeholder date, such as 1970-01-01, is taken as real.
- Names that differ in case or by an invisible mark are different. So serials that differ in case are
  different drives, and one failure can count twice.
- A serial has one row, so a drive can't move between halls.
- Two notes that are each a lone `"` hide the rows between them, since that's one quoted cell in CSV.
- A file that's cut short can pass for a whole one, if it's cut after a row or inside its last cell.
- A failure that's dated more than `--log-lag` days after removal is a retirement. The report says how
  many there were. Within the lag, a drive that retired healthy and then died on the shelf can't be
  told from one that was logged late, so keep the lag no longer than the logging takes.

### Verdicts
- A sound batch can be POOR after one accident, such as the loss of a rack, or beside one unusually
  good batch.
- A poor batch remains a peer, and can hide a milder one. One peer drive is enough to compare with,
  so a batch with very few is "not flagged" and not "unassessable".
- A steep change of rate inside one band can still mislead, and failures after eight years are never
  enough for blame. In a period of a few weeks, a batch and its peers may be at opposite ends of a
  band, so a rise of more than a quarter across the band is steep enough.
- Similar drives are those of other batches in the same hall and band, on any date that the report
  covers. So a hall whose heat has changed in that time can mislead. Its `change` points to that, and
  a period that starts afterward avoids it.
- A period that starts inside one of the first four bands can hide a batch at fifty times the rate,
  even with `compared` at 100%. A poor delivery can stop being POOR for a while from its 31st day.
  Both come from the benefit of the doubt.
- A batch can be newly poor in two reviews running, since `was` covers all the earlier history, and
  not just the last review.
- The margin is always 1.25.

### Printing
- A hall named `all halls` differs from the total only in not being last.
- One very long name pads every row of its table.

### The forecast
- Next quarter is always the 91 days after `--as-of`.
- Failures in a drive's first week don't count toward the forecast, unless the report has no failure
  at a later age. Then those after the first day do, and a delivery's duds can make it far too high.
- The rest of a new delivery's first week is forecast at the rate of `7-30d`, since the totals can't
  show whether its duds have already failed. So the spares don't cover duds that are yet to fail.
- A period's forecast takes even its age curve from the period alone. Where no drives show that the
  rate falls from one band to the next, it's taken not to. So a delivery that's still in its stormy
  first months can get far too many spares, as can a period with only a few failures.
- Where batches have only a handful of drives in each hall, the forecast can be up to 6% high.

### Where the spares run out
These are the kinds of fleet with steady rates in which the spares are known to run out in more than
1 quarter in 20. Each share is from 100 to 1,000 simulated quarters, and rates are yearly.

| Kind of fleet | What was simulated | Ran out |
|-|-|-|
| Kept at one size, so replacements fail early | A million slots, at 8% in a drive's first month and then 2% | 83% |
| A delivery whose first week is still ahead | A tenth of the fleet came on `--as-of`, and 2% of it fails a day later | 100% |
| | It came a day before, and fails at 20% for a week and then at 1% | 19% |
| A hot hall or poor batch with few failures after its first week | Five times the usual rate, with about 11, 7 or 4 on record | 8%, 13%, 25% |
| | The same, with no drive past its first week | 100% |
| | Two or three times the usual rate, with 4 to 7 on record | 12% |
| | Five times, with 3 in a week's period | 33% |
| A period with under ten failures in all | One rate, with half the drives ten days old | 9% |
| | The same, with those in a new batch and hall, for a week's period | 13% |
| A small fleet with ordinary wear, in a quarter's period | One batch of 3,000 in one hall, installed over 2,600 days, at the rates of examples/make_fleet.py | 8% (32 of 400) |
| A poor batch that's new to a hall, when little shows whether it or its old hall was to blame | Three times the rate, beside 100 other drives in its old hall, or none | 12%, 93% |
| Wear at an age that no drive has reached | The rate is about to jump fourfold | 100% |
| | It grows by half each year, with 300 failures a quarter | 18% |
| A rate that has risen within the present band | Fourfold, two months ago, in `1.5-2y` | 100% |
| | By a point each year, in `8y+` | 100% |
| A hall that wears drives out early | A second batch is about to reach the age at which the first went up fourfold | 100% |
| | Sixty batches of all ages go up fourfold there at four years | 8% |
| A small lot that fails only in its hall | 2,000 drives at four times the rate, for 200 days | 8% |
| Many tiny batches that wear out before the older ones did | 1,000 batches of 50, at four times the rate | 59% |

Drives that are dead on arrival aren't covered either, even among the spares themselves. If 2% arrive
dead, about 2% more will be used.

## Time and memory
On four cores with AVX-512, the first run above takes about 0.02 s and 14 MB. An asset export of ten
million drives in 20,000 batches (670 MB, from examples/make_export.py) takes 0.33 to 0.40 s and 117
MB, depending on how busy the machine is, and about a quarter longer with only AVX2. With a batch for
each of a million drives, it takes 1.6 s and 980 MB, and with a hall for each, 14 s and 1.9 GB. Input
from a pipe is held in memory. A file with a bad record is read again on one core to find it, which
takes about 0.4 s and 120 MB for a million drives.

With `--since`, the file is still read once. For the last quarter or year, those ten million drives
take about 0.6 s and up to 210 MB, which is 1.7 times as long as without it. A million batches take
3.4 s and 1.5 GB, and a million halls 17 s and 2.2 GB. `--log-lag` takes no more time or memory.

## What's proved, and what's tested
The program has two readers. The fast one reads every good file, and the plain one takes over if a
file may be damaged. In short:

- **It's proved** that the rules for counting a drive put no day in two age bands, and never take a
  healthy retirement for a failure.
- **It's proved** that the plain reader's totals are exact for the rows that it accepts. The fast one
  is proved only a stage at a time, so **it's only tested that an ordinary run's totals are exact.**
- **It's proved** that, given the totals, a batch is set beside just its peers, and that one with no
  peers is unassessable and never blamed.
- **It's only tested** that a batch isn't blamed for its age or its hall, that a poor one is blamed,
  that the spares last, and that the report prints what was worked out.

`stet prove --thorough` checks the proofs, and `stet test --thorough --scripts` runs the tests. The
rest of this page says just what they cover.

Each proof is for every input, but doesn't rule out a crash or a hang. The proofs take the bands'
edges, the 1.25 margin, the 1-in-20 allowance and the quarter's 91 days from the code, so those numbers
are only tested. It's also only tested that the readers get the options as you gave them, that the
counts in the report's notes are right, and that a zero byte is refused.

### Counting a drive
These rules are proved, with any `--log-lag`:
- No day falls in two age bands. A drive's days in the bands add up to its service, and are what
  counting them one at a time gives.
- A drive that failed counts once, in the band of its last day. One with no failure date, or with one
  more than the lag after its removal, never counts as failed.
- Split a period at any day, and a drive's days and failures in the two parts add up to the whole's,
  in every band. A drive that didn't serve in a period adds nothing to it.
- A lag can only add failures, and changes no count of drives or days. A lag of 0 changes nothing.

### The plain reader
This reader is proved from the rows after the header to the totals, for any period and lag.
If it accepts the rows:
- Every row has all its cells, a serial, a batch, a hall and real dates in order. No serial repeats.
- Each batch in each hall has exactly the totals of its own rows. Those are its drives, running drives,
  drive-days and failures, and the counts behind the forecast and the benefit of the doubt.
- A drive counts as failed exactly when it failed in service or was logged late.

Both readers accept a header's cells exactly when each of the six names is there once. That the plain
one accepts a good file is only tested. So are the words of its refusals, and the few lines that join
its steps and read the service before a period.

### The fast reader
This reader cuts the file into pieces, which the cores share. These stages are proved, each
on the assumption that the stage before it was right:
- Given where the header ends, each later byte is in exactly one piece, if the file doesn't change.
- Each date is read as the calendar has it. One that isn't real, or is out of order, stops this reader.
- A core never takes one name for another. Quotes or spaces around a serial don't change its hash, and
  the search for repeats misses no hash that's there twice.
- Each drive gets exactly the plain reader's service, with any lag, so a healthy retirement is never
  a failure here either.
- A core hands each drive on to be summed exactly once, or counts it as installed later.
- Each drive that's summed is added to its own batch and hall, and to no other, under the right names.
  The vector sums never overflow.
- A period is worked out by subtracting the earlier service from the whole. That rule gives each drive
  exactly the plain reader's totals for the period.

These parts of it are only tested, against the plain reader and against counting a day at a time:
- Finding the end of the header, the rows and the cells, and noticing a piece that's cut inside quotes.
- Matching up the spellings of one name, and checking whether serials with the same hash are the same.
- Joining the stages and the cores, in src/reader.stet, and so that the two readers give the same
  answer. That's tested with the cores in different orders, and on a disk that fails.
- For a period, gathering the sums to subtract, pairing them up by batch and hall, and dropping the
  batches and halls with no service.
- That it doesn't give up on a good file, and that it notices a file that changes during the run.

### Comparing batches
These rules are proved, given the totals:
- A batch is unassessable, and so not blamed, exactly when it has no peers.
- Its observed failures and compared days are its own, in just the halls and bands where it has
  peers. Each is set beside the days and failures of all the other batches in that hall and band.
  The benefit of the doubt leaves out the early bands that were entered before a period, on both sides.
- It's blamed exactly when its ratio is above the margin by more than chance explains, both as it
  served and with the benefit of the doubt. That takes a failure of a drive under eight years old, at
  an age and in a hall where it has peers.

Working out that ratio and that chance is only tested, so it's only tested that a batch isn't blamed
for its age or its hall. Those tests have sound batches of many ages, in halls that differ up
to fivefold. Some drives die in their first days, some are retired at any age, and the rates grow by
up to half in a year, and by up to three times a year after the sixth. In others the rate jumps at
an age that the peers stopped well short of. It's also only tested that a batch that's far worse is
blamed, whether it's days old or goes bad in its eighth year. Sound batches are tried in periods of
up to 400 days too, and the fast code for the ratio is compared with a plain version.

It's checked on every run that no batch or hall is listed twice, and that no hall with totals is left
off the list. A batch has just one set of totals in each hall, so it's never its own peer.

### The forecast and the spares
The forecast and the spares are only tested, apart from their limit. It's proved that the search
for spares never gives more than the count of running drives that it's handed, and `next quarter` is
checked against that count on every run. That it's the row's `running` is only tested.

The fast fit by age, hall and batch is compared with a plain version. The curves that both go on to,
the sizing of the spares, and the forecast for drives that have only failed on arrival have only one
version.

The spares are counted against simulated quarters, with and without a period: in small fleets, in
those with a new batch, hall or age, and in those whose rates differ by batch, hall and age, or whose
batches age in their own ways. Most of those tests fail if the spares run out in more than 1 quarter
in 10.

### The rest
These are only tested too:
- Printing, which includes the report's sums by batch, hall and age.
- `earlier`, `was`, the count of newly poor batches and a hall's `change`.
- That service outside a period changes nothing else in its tables.
- That failures logged within the lag give the same tables as prompt ones.

test/million.sh runs a million drives against another plain version, in Python, and checks that only
the bad batch is blamed and that a forecast comes within 5% of what followed. test/export.sh checks
an asset export's totals and verdicts, and slow/ten_million.sh does so at full size. Each does
so for a period too, though an export's period is only checked for false blame. The export is also
run with its failures logged late. test/spares.sh checks the orders for large fleets with known rates.
