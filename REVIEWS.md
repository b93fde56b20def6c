# Reviews

## 2027-01-08, at f3b9225
Three bugs, all of them too few spares. They break rule 7 of NOTES.md: "With steady rates, the spares
last about 95% of quarters, in small fleets too." I found none in the totals, the verdicts or
`--log-lag`.

### What I tried
- 1,600 drawn files against a Python model of my own, with periods, lags, band edges, odd names,
  spaces, quotes, CRLF and notes that look like rows. Totals, verdicts, ratios, `earlier`, `was`, each
  hall's `change` and the notes' counts all matched.
- Ten million drives, with and without a repeat at the end. 20,000 columns, an export given twice or
  inside another's note, and a file that's cut, zeroed, or replaced or rewritten during the run.
- Links, pipes, its own output as input, and odd values of `--log-lag`.
- The spares, against the next quarter's failures in about 25 kinds of simulated fleet.

### Bugs
This is `lots.py`. Each argument is `batch,hall,drives,days since installed,percent failing a year`.
A lot's rate is the same at every age and date, and its failures are evenly spread, so luck plays no
part. The file goes on through the next quarter, in which no drive is added.

    import datetime, math, sys
    ago = lambda days: datetime.date(2026, 12, 31) - datetime.timedelta(days)
    print("serial,batch,hall,installed,removed,failed")
    for lot, words in enumerate(sys.argv[1:]):
        batch, hall, *numbers = words.split(",")
        drives, age, percent = map(int, numbers)
        for n in range(drives):
            life = int(-math.log(1 - (n + 0.5) / drives) * 36525 / percent)
            print(f"{lot}-{n},{batch},{hall},{ago(age)},,{ago(age - life) if life <= age + 91 else ''}")

**1. A hall that has just been given a known poor batch gets too few spares.** The halls are alike.
A fails at 2% a year, and B at 6%. B has long served in east, and more of it came to west ten days ago.

    python3 lots.py A,west,50000,1000,2 A,east,1000,1000,2 \
      B,east,100000,1000,6 B,west,50000,10,6 > x.csv
    fleet-rates x.csv --as-of 2026-12-31                       # the forecast
    fleet-rates x.csv --since 2027-01-01 --as-of 2027-04-01    # what followed

- Right: west has 47,333 of A and 49,910 of B running, so about 980 failures and at least 1,030
  spares. The record is ample: the report itself has B as POOR at 3.01, on 15,253 failures.
- Seen: west's `next quarter` is 839.3, with **899 spares, and 976 fail**. The shared stock is 2,220,
  and 2,240 fail.
- With failures drawn at random, west ran out in 179 of 200 quarters, and the shared stock in 120.
- More drives don't help. With lots of 250000, 5000, 500000 and 245000, west gets 4,252 spares and
  4,806 fail.

**2. A hot hall with a short record gets too few spares, even once it has had 20 failures.** With the
same two commands:

    python3 lots.py A,main,30000,400,2 A,hot,5000,14,10 > x.csv

- Right: hot has had 20 failures, where main's rate would give 4, and its row shows 9.76% a year. At
  that rate its 4,980 running drives bring about 120 failures, which takes at least 140 spares.
- Seen: `next quarter` is 77.1, with **111 spares, and 123 fail**. With failures drawn at random, hot
  ran out in 62% of 200 quarters, and the shared stock in 37%. At 6% a year, hot ran out in 38%.
- A period does the same to an old hall. For `A,main,30000,700,2 A,hot,2000,700,10`, drawn at random,
  hot ran out in 34% with `--since 2026-12-01`, and in 56% with `--since 2026-12-25`. README.md's
  limits give 8% and 9%.
- NOTES.md says that a hall with few failures is forecast at close to the fleet's rate. That may
  excuse `next quarter`, but README.md says that the spares allow for a rate that rests on few.

**3. A quarterly review gives a small fleet with ordinary wear too few spares.** Take one batch of
3,000 drives in one hall, installed at random in the last 2,600 days, with no retirements. Draw their
failures by age from `FAILURES_PER_YEAR` in examples/make_fleet.py. Run it with
`--as-of 2026-12-31 --since 2026-10-01`.

- Right: the spares run out in about 5% of quarters, or up to 8% by README.md's limits. Each step in
  that curve is at an age that the period covers.
- Seen: they ran out in **71 of 400 quarters, or 18%**. `next quarter` averaged 14.8, and 17.9 failed.
  Without `--since` they ran out in 9%.

### For the owner to decide
I saw each of these, with exit code 0. The first seven are limits that README.md or NOTES.md gives.

- **A hall that turns hot gets its newest batch blamed.** With every drive going from 2% to 6% a year
  180 days ago, a sound batch installed 170 days ago is POOR at 3.01. Only `--since` gives a hint.
- **A short period can blame a batch for its age.** Two like batches go from 1% to 8% at 1,950 days,
  and are 2,005 and 1,948 days old. In the last month the older is POOR at 8.07, with 100% compared.
- **A poor batch can go unflagged.** Of three equal batches at 2%, 6% and 20%, the second has a ratio of
  0.59. A batch at ten times the rate is "not flagged" if its only peer is one day-old drive, or if
  all of its period is after eight years.
- **`--log-lag` gives no warning about failures that aren't logged yet.** With two days' lag and
  `--as-of` on the day of the export, a week's report has 886 spares in place of 1,187, for some 970
  failures, and a `change` of 0.72.
- **Smooth wear outruns the spares of a batch that's the oldest on record.** For 30,000 drives a
  little over five years old, whose rate grows by half each year, they ran out in 14 of 100 quarters.
  README.md warns only of a jump.
- **`east` and `East` are two halls,** which left a batch at ten times the rate unassessable.
- **A file that's cut short can pass for a whole one,** and not only after a whole row. If `batch` is
  the last column, a cut inside `B12` makes a batch `B1`.
- **Two ditto marks hide the rows between them.** If a note is a lone `"`, every row up to and
  including the next such one is read as part of that note, failures and all. It's valid CSV.
- **`next quarter` can be more than the running drives,** since it takes each failed one to be
  replaced, which README.md doesn't say. Three drives installed 11 days ago, of which one failed on
  its third day, give 7.4 for the other two.

## 2027-01-08, second review, at ca5023d
Two more bugs, both in the forecast. I found none in the totals, verdicts, refusals or printing. The
code is the same as in the review above, so its three bugs are still open.

### What I tried
- 40,000 files with a few bytes changed, against a strict Python reader of my own. A quarter were long
  enough to be damaged where two pieces meet. The two agreed on which to refuse, on the line of a row
  with a bad cell, and on each batch's days and failures in each hall.
- Every Unicode character but zero in a name, in the report and in `--totals`.
- One to four cores, and no AVX-512 (under valgrind). A slow, non-blocking, full or closed output, and
  an input that stalls or has been partly read.
- A million drives in 1,000 batches by 1,000 halls, in 20,000 halls, or with a note of eight million
  lines. 20,000 odd fleets, with ties on the bands' edges, gave no panic.
- 2,000 drawn fleets of sound batches, each with and without a period. No batch was blamed.
- Forecasts for batches that age differently, for new deliveries, and for a fleet that's kept full.

### Bugs
This is `curves.py`. Each argument is `batch,hall,drives,days since installed`, and then steps of
`age in days:percent failing a year from that age on`. Failures are evenly spread, so luck plays no
part, and the file goes on through the next quarter. Run it with the two commands of bug 1.

    import datetime, math, sys
    ago = lambda days: datetime.date(2026, 12, 31) - datetime.timedelta(days)
    print("serial,batch,hall,installed,removed,failed")
    for lot, words in enumerate(sys.argv[1:]):
        batch, hall, drives, age, *steps = words.split(",")
        drives, age, rates = int(drives), int(age), dict(map(int, s.split(":")) for s in steps)
        failed, risk, rate = [], 0, 0
        for day in range(age + 92):
            rate = rates.get(day, rate)
            risk += rate / 36525
            failed += [ago(age - day)] * (round(drives * (1 - math.exp(-risk))) - len(failed))
        for n, date in enumerate(failed + [""] * (drives - len(failed))):
            print(f"{lot}-{n},{batch},{hall},{ago(age)},,{date}")

**4. A batch that wears out sooner than its peers gets far too few spares.** Both batches fail at 2% a
year, but B has failed at 8% since it turned six, ten months ago.

    python3 curves.py A,east,50000,2700,0:2 B,east,50000,2500,0:2,2191:8 > x.csv

- Right: 43,126 of A and 41,436 of B are running, so about 1,030 failures and at least 1,080 spares,
  by rule 7. No drive's rate changes next quarter, and B's rests on 3,157 failures. README.md
  only excuses a jump at an age that no drive has reached.
- Seen: `next quarter` is 611.2, with **669 spares, and 1,032 fail**. The quarter just ended had 1,061.
  With failures drawn at random, the spares ran out in 100 of 100 quarters.
- More drives don't help. A million get 6,280 spares, and 10,320 fail.
- If the batches are of one age, the total is right but the spares go to the wrong hall. With both at
  2,500 days, and west holding 5,000 of A and 45,000 of B, west gets 635 spares for 757 failures, and
  east gets 524 for 277.

**5. A million drives get four times the spares they need if a delivery's duds die a day late.** Both
batches fail at 1% a year. B came nine days ago, and 2% of it failed on the day after installation.

    python3 curves.py A,east,900000,729,0:1 B,east,100000,9,0:1,1:738,2:1 > x.csv

- Right: about 2,440, since B has failed at A's rate for the eight days since. The program gives
  2441.6 if the duds are dated one day earlier (`B,east,100000,9,0:738,1:1`). The ticket at d7a8746
  calls such an excess after a delivery a wrong answer, and README.md allows it only in a small fleet.
- Seen: `next quarter` is 10660.9, with **11,100 spares, and 2,439 fail**. If B came 180 days ago, it's
  still 3427.1 for 2,438.
- If A had the same duds and B came two days ago, it's 6864.7 for 2,394. With `--since 2026-10-01`
  that fleet gets **96,677 spares**. README.md's limits on a steep band and a period's age curve bear on
  these two, but it warns of "far too many" only with a few failures, and this period has 4,187.

### For the owner to decide
I saw each of these, with exit code 0. The first seven follow from rules or limits that README.md or
NOTES.md gives.

- **A fleet that's kept at one size outruns its spares.** Take a million slots, with each drive replaced
  when it fails or turns five. Drives fail at 8% a year in their first month, and then at 2%. The
  spares averaged 5,143 for 5,231 failures, and ran out in 36 of 40 quarters. They do cover the drives
  that are running, but not the replacements' first month. Should rule 7 hold for such a fleet?
- **A monthly review can miss a new batch at fifty times the rate.** With `A,east,50000,65,0:2
  B,east,50000,65,0:2,35:100` and `--since 2026-12-01`, B has 4,061 failures to A's 84, and the
  headline says 0 poor. `compared` is 100%, so README.md's advice to check it gives false comfort.
- **A poor delivery stops being POOR on its 31st day.** With `A,east,100000,400,0:2
  B,east,100000,29,0:6`, B is POOR on 2026-12-31, "not flagged" on January 1 and 10, and POOR again by
  January 20. Its ratio is 3.00 throughout.
- **Drives well past eight years get too few spares.** `A,east,50000,3830,0:2,2922:3,3287:4,3652:5`
  gets 398 for 480 failures. Its last quarter also shows a `change` of 1.37, from age alone.
- **A batch can be newly poor in two reviews running,** since `was` covers all of history. B is, in the
  last two quarters of `A,east,20000,2500,0:2 B,east,20000,2500,0:2,2317:8`.
- **One accident can get a sound batch blamed.** Of two like batches of 5,000, the one that loses about
  100 drives on a single day, as with one rack, is POOR at 1.91.
- **So can a long `--log-lag`.** A sound batch is retired, and 2% of it is logged as failed 20 days
  later, as when it's wiped. `--log-lag 30` takes it from 0.91 to POOR at 3.79, and the spares for the
  other batch's drives from 29 to 177.
- **An `--as-of` that's later than the export gets no warning.** For a million drives reviewed from
  December 1, eight days too many took the spares from 4,073 to 3,237, and a mistyped year to 285.
- **A placeholder date is taken as real.** With 5% of a poor batch installed on 1970-01-01, its
  `per year` falls from 6% to 1.65%, below its sound peer's. It's still POOR.
- **Serials `ab1` and `AB1` are two drives,** so one failure can count twice.
- **One early failure can make a run slow.** A million drives installed on the `--as-of` day, beside one
  that failed on its second day, take 20 s, where `--totals` takes 0.02 s.
