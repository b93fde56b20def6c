# Notes

## Rules that must always hold
Each holds for a period (`--since`) just as it does for all of history.

1. Drive-days and failure counts are exactly what counting one day at a time would give, with each
   day in one age band and never in two. So split a period at any day, and the two parts add up to
   the whole, for every batch, hall and band.
2. A healthy retirement never counts as a failure. That's a drive with no failure date, or with one
   more than `--log-lag` days after its removal. A failure on the day of removal does count.
3. `--log-lag` never changes a count of drives, running drives or drive-days.
4. A damaged or repeated row stops the run, even if its drive didn't serve in the days that the
   report covers. It's never skipped, or counted twice.
5. A batch with no comparable drives elsewhere is marked unassessable, and is never blamed.
6. Within the limits that README.md gives, a sound batch isn't blamed for being old or new, for being
   retired early, or for being in a hot hall.
7. With steady rates, even ones that differ by batch, hall and age, the spares last about 95% of
   quarters, in small fleets too. That's for the drives running on `--as-of`. README.md gives each
   kind of fleet where they're known not to, and how often they ran out.
8. No row's `next quarter` or `spares` is more than its `running`.
9. Service outside the period never changes a verdict on it, or its spares. That goes for the
   forecast's age curve too.

## Other rules
These are the ones that neither SPEC.md nor README.md gives.

### Input
- `--as-of` has no default, since today's date would add healthy days to a stale export.
- Spaces around a cell are dropped, including no-break ones and the rest of Unicode's.
- The file has to be UTF-8 with no zero byte, even in a column that isn't used, since a crash can
  leave zeros in place of rows.
- A file has changed during the run if its size or time has, even if it only grew. A writer that has
  paused or died goes unnoticed.

### The report
- A batch or hall isn't listed if none of its drives served in the days that the report covers, and
  that batch takes no share of the 1-in-20 allowance.
- Poor batches are listed first and unassessable ones last, each by falling ratio and then by name.
  `earlier` and `was` play no part in that. Halls, and the rows of `--totals`, go by name.
- If the rule about bands entered before the period leaves a batch nothing to compare, it's "not
  flagged", and not "unassessable". That rule doesn't touch `ratio` or `change`.
- A year is 365.25 days. `compared` is rounded down, and the last row's `next quarter` adds up the
  halls' before they're rounded.
- `ratio` is `-` if no peer has failed. So is `change`, if the hall had no earlier failure in the
  bands that are compared.
- The notes count the drives installed later, then those whose service ended earlier, then those
  logged late, and then those counted as retired. The last two cover only drives that served in the
  period, and the last only failures dated by `--as-of`.
- `--totals` writes names as they came, for programs to read. The report replaces control characters.

### The forecast
- A report with no failure gets no estimate of spares. If drives have only failed on their first day,
  the forecast takes that as one failure in all the service that the report covers.
- An age at which the report has no service is forecast at the rate of the band before it, and is
  taken to be as sure.
- A record counts for more, the more failures it has. A hall or batch with few is forecast at close to
  the fleet's rate, unless all but one of them already show a higher one. The more a batch has had at
  its present age, the less its earlier life counts.
- Where next quarter should bring more failures than its rate rests on, the spares allow for up to one
  more on record, to keep rule 7.
