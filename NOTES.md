# Notes

## Open questions
- **Should the spares cover the rest of a new delivery's first week at that week's own rate?** They
  don't: those days are forecast at the rate of `7-30d`. The totals can't show whether a two-day-old
  delivery's duds have already failed, and the ticket's order for one leaves no room for more.

## Rules that must always hold
1. Drive-days and failure counts are exactly what counting one day at a time would give.
2. Each day of a drive's service falls in one age band, and never in two.
3. A healthy retirement never counts as a failure. That's a drive with no failure date, or with one
   more than `--log-lag` days after its removal.
4. A batch with no comparable drives elsewhere is marked unassessable, and is never blamed.
5. Within the limits that README.md gives, a sound batch isn't blamed for being old or new, for being
   retired early, or for being in a hot hall.
6. A damaged or repeated row stops the run. It's never skipped, or counted twice.
7. With steady rates, even ones that differ by batch, hall and age, the spares last about 95% of
   quarters, in small fleets too. That's for the drives running on `--as-of`. README.md gives each
   kind of fleet where they're known not to, and how often they ran out.
8. Split a period at any day, and the two parts' drive-days and failures add up exactly to the
   whole's, for every batch, hall and band.
9. Service outside the period never changes a verdict on it, or its spares. That goes for the
   forecast's age curve too.
10. `--log-lag` never changes a count of drives, running drives or drive-days.
11. No row's `next quarter` or `spares` is more than its `running`.

Rules 1 to 7 and 11 hold for a period (`--since`) just as they do for all of history.

## Other rules
- A failure on the day of removal counts as a failure. One that's dated 1 to `--log-lag` days later
  is *logged late*, and counts everywhere as a failure on the day of removal, even if it's dated
  after `--as-of`.
- `--as-of` has no default, since today's date would add healthy days to a stale export.
- Spaces around a cell are dropped, including no-break ones and the rest of Unicode's.
- The file has to be UTF-8 with no zero byte, even in a column that isn't used, since a crash can
  leave zeros in place of rows.
- A file is refused if its size or time changes during the run, even if it only grew. A writer that
  has paused or died goes unnoticed, as does a file that ends after any whole row.
- A row is checked even if its drive was installed after `--as-of`, or its service ended before
  `--since`. A batch or hall that has only such drives isn't listed, and that batch takes no share of
  the 1-in-20 allowance.
- The report's notes count the drives installed later, then those whose service ended earlier, then
  those logged late, and then those counted as retired. The last two cover only drives that served in
  the period, and the last only failures dated by `--as-of`.
- Poor batches are listed first and unassessable ones last, each by falling ratio and then by name.
  `earlier` and `was` play no part in that. Halls, and the rows of `--totals`, go by name.
- A year is 365.25 days. `compared` is rounded down, and `ratio` is `-` if no peer has failed. So is
  `change`, if the hall had no earlier failure in the bands that are compared.
- If the rule about bands entered before the period leaves a batch nothing to compare, it's "not
  flagged", and not "unassessable". That rule doesn't touch `ratio` or `change`.
- A fleet with no failure on record, or none in the period, gets no estimate of spares. If drives
  have only failed on their first day, the forecast takes that as one failure in all the service
  that the report covers.
- An age at which the report has no service is forecast at the rate of the band before it, and is
  taken to be as sure. A hall or batch with few failures is forecast at close to the fleet's rate,
  unless all but one of them already show a higher one.
- The more failures a batch has had at its present age, the less its earlier life counts.
- Where next quarter should bring more failures than its rate rests on, the spares allow for up to one
  more on record, to keep rule 7.
- The last row's `next quarter` adds up the halls' before they're rounded.
- `--totals` writes names as they came, for programs to read. The report replaces control characters.
