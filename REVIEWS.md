# Reviews

## 2027-01-08, at f3b9225
Three bugs, all of them too few spares. They break rule 7 of NOTES.md: "With steady rates, the spares
last about 95% of quarters, in small fleets too." I found none in the totals, the verdicts or
`--log-lag`.

### What I tried
- 1,600 drawn files against a Python model of my own, with periods, lags, band edges, odd names,
  spaces, quotes, CRLF and notes that look like rows. Totals, verdicts, ratios, `earlier`, `was`, each
  hall's `change` and the notes' counts all matched.
- Ten million drives, with and without a repeat at the end. 20,000 columns, an export given twice or
  inside another's note, and a file that's cut, zeroed, or replaced or rewritten during the run.
- Links, pipes, its own output as input, and odd values of `--log-lag`.
- The spares, against the next quarter's failures in about 25 kinds of simulated fleet.

### Bugs
This is `lots.py`. Each argument is `batch,hall,drives,days since installed,percent failing a year`.
A lot's rate is the same at every age and date, and its failures are evenly spread, so luck plays no
part. The file goes on through the next quarter, in which no drive is added.

    import datetime, math, sys
    ago = lambda days: datetime.date(2026, 12, 31) - datetime.timedelta(days)
    print("serial,batch,hall,installed,removed,failed")
    for lot, words in enumerate(sys.argv[1:]):
        batch, hall, *numbers = words.split(",")
        drives, age, percent = map(int, numbers)
        for n in range(drives):
            life = int(-math.log(1 - (n + 0.5) / drives) * 36525 / percent)
            print(f"{lot}-{n},{batch},{hall},{ago(age)},,{ago(age - life) if life <= age + 91 else ''}")

**1. A hall that has just been given a known poor batch gets too few spares.** The halls are alike.
A fails at 2% a year, and B at 6%. B has long served in east, and more of it came to west ten days ago.

    python3 lots.py A,west,50000,1000,2 A,east,1000,1000,2 \
      B,east,100000,1000,6 B,west,50000,10,6 > x.csv
    fleet-rates x.csv --as-of 2026-12-31                       # the forecast
    fleet-rates x.csv --since 2027-01-01 --as-of 2027-04-01    # what followed

- Right: west has 47,333 of A and 49,910 of B running, so about 980 failures and at least 1,030
  spares. The record is ample: the report itself has B as POOR at 3.01, on 15,253 failures.
- Seen: west's `next quarter` is 839.3, with **899 spares, and 976 fail**. The shared stock is 2,220,
  and 2,240 fail.
- With failures drawn at random, west ran out in 179 of 200 quarters, and the shared stock in 120.
- More drives don't help. With lots of 250000, 5000, 500000 and 245000, west gets 4,252 spares and
  4,806 fail.

**2. A hot hall with a short record gets too few spares, even once it has had 20 failures.** With the
same two commands:

    python3 lots.py A,main,30000,400,2 A,hot,5000,14,10 > x.csv

- Right: hot has had 20 failures, where main's rate would give 4, and its row shows 9.76% a year. At
  that rate its 4,980 running drives bring about 120 failures, which takes at least 140 spares.
- Seen: `next quarter` is 77.1, with **111 spares, and 123 fail**. With failures drawn at random, hot
  ran out in 62% of 200 quarters, and the shared stock in 37%. At 6% a year, hot ran out in 38%.
- A period does the same to an old hall. For `A,main,30000,700,2 A,hot,2000,700,10`, drawn at random,
  hot ran out in 34% with `--since 2026-12-01`, and in 56% with `--since 2026-12-25`. README.md's
  limits give 8% and 9%.
- NOTES.md says that a hall with few failures is forecast at close to the fleet's rate. That may
  excuse `next quarter`, but README.md says that the spares allow for a rate that rests on few.

**3. A quarterly review gives a small fleet with ordinary wear too few spares.** Take one batch of
3,000 drives in one hall, installed at random in the last 2,600 days, with no retirements. Draw their
failures by age from `FAILURES_PER_YEAR` in examples/make_fleet.py. Run it with
`--as-of 2026-12-31 --since 2026-10-01`.

- Right: the spares run out in about 5% of quarters, or up to 8% by README.md's limits. Each step in
  that curve is at an age that the period covers.
- Seen: they ran out in **71 of 400 quarters, or 18%**. `next quarter` averaged 14.8, and 17.9 failed.
  Without `--since` they ran out in 9%.

### For the owner to decide
I saw each of these, with exit code 0. The first seven are limits that README.md or NOTES.md gives.

- **A hall that turns hot gets its newest batch blamed.** With every drive going from 2% to 6% a year
  180 days ago, a sound batch installed 170 days ago is POOR at 3.01. Only `--since` gives a hint.
- **A short period can blame a batch for its age.** Two like batches go from 1% to 8% at 1,950 days,
  and are 2,005 and 1,948 days old. In the last month the older is POOR at 8.07, with 100% compared.
- **A poor batch can go unflagged.** Of three equal batches at 2%, 6% and 20%, the second has a ratio of
  0.59. A batch at ten times the rate is "not flagged" if its only peer is one day-old drive, or if
  all of its period is after eight years.
- **`--log-lag` gives no warning about failures that aren't logged yet.** With two days' lag and
  `--as-of` on the day of the export, a week's report has 886 spares in place of 1,187, for some 970
  failures, and a `change` of 0.72.
- **Smooth wear outruns the spares of a batch that's the oldest on record.** For 30,000 drives a
  little over five years old, whose rate grows by half each year, they ran out in 14 of 100 quarters.
  README.md warns only of a jump.
- **`east` and `East` are two halls,** which left a batch at ten times the rate unassessable.
- **A file that's cut short can pass for a whole one,** and not only after a whole row. If `batch` is
  the last column, a cut inside `B12` makes a batch `B1`.
- **Two ditto marks hide the rows between them.** If a note is a lone `"`, every row up to and
  including the next such one is read as part of that note, failures and all. It's valid CSV.
- **`next quarter` can be more than the running drives,** since it takes each failed one to be
  replaced, which README.md doesn't say. Three drives installed 11 days ago, of which one failed on
  its third day, give 7.4 for the other two.
