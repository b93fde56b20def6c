# Notes

## Open questions
- **Should the spares cover new drives that are dead on arrival?** They don't, even for the spares
  themselves, since the forecast leaves out every drive's first day. If 2% arrive dead, about 2% more
  will be used.

## Rules that must always hold
1. Drive-days and failure counts are exactly what counting one day at a time would give.
2. Each day of a drive's service falls in one age band, and never in two.
3. A healthy retirement never counts as a failure.
4. A batch with no comparable drives elsewhere is marked unassessable, and is never blamed.
5. Within the limits that README.md gives, a sound batch isn't blamed for being old or new, for being
   retired early, or for being in a hot hall.
6. A damaged or repeated row stops the run. It's never skipped, or counted twice.
7. With steady rates, the spares last about 95% of quarters, in small fleets too.

## Other rules
- A failure on the day of removal counts as a failure.
- `--as-of` has no default, since today's date would add healthy days to a stale export.
- Spaces around a cell are dropped, including no-break ones and the rest of Unicode's.
- The file has to be UTF-8 with no zero byte, even in a column that isn't used, since a crash can
  leave zeros in place of rows.
- A file is refused if its size or time changes during the run, even if it only grew. A writer that
  has paused or died goes unnoticed, as does a file that ends after any whole row.
- A row is checked even if its drive was installed after `--as-of`. A batch that has only such
  drives isn't listed.
- Poor batches are listed first and unassessable ones last, each by falling ratio and then by name.
  Halls, and the rows of `--totals`, go by name.
- A year is 365.25 days. `compared` is rounded down, and `ratio` is `-` if no peer has failed.
- A fleet with no failure on record gets no estimate of spares. If drives have only failed on their
  first day, the forecast takes that as one failure in all of the fleet's service.
- An age that no drive has reached is forecast at the rate of the band before it, and is taken to
  be as sure. A hall or batch with few failures is forecast at close to the fleet's rate.
- `--totals` writes names as they came, for programs to read. The report replaces control characters.
