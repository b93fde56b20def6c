# Notes

## Open questions
SPEC.md is a brief, so these were decided here. The owner may want another answer.
- **Which drives are "similar"?** Those of other batches, in the same hall and the same age band.
  The spec names only age and location, so model, workload and calendar date are ignored.
- **How far can the bands be trusted to even out age?** Not at either end of life, where a sound
  batch could be blamed for its age alone. So a batch has to be poor with the benefit of that doubt
  too (README.md). The price is that a batch that only goes bad after six years is never blamed, and
  one that's under 91 days old needs more failures. In between, rule 5 takes it that the rate of
  failure never falls steeply, and grows by at most half in a year. More bands would ease all of
  this, but would change `--totals`.
- **Is a drive that's found dead after its removal a failure?** No. It left service healthy, so
  it's a retirement. If failures are logged days after the swap, they'll be missed, so the report
  says how many such drives there were.
- **How poor is "unusually poor"?** Over 1.25 times the rate of similar drives, beyond what chance
  explains. The margin is there because drives in one band still differ a little in age.
- **Is "next quarter" a calendar quarter?** No, it's the 91 days after the report's date.
- **Do drives move between halls?** It's assumed that they don't. A serial has one row.

## Rules that must always hold
1. Drive-days and failure counts are exactly what counting one day at a time would give.
2. Each day of a drive's service falls in one age band, and never in two.
3. A healthy retirement never counts as a failure.
4. A batch with no comparable drives elsewhere is marked unassessable, and is never blamed.
5. A batch isn't blamed for being old or new, for being retired early, or for being in a hot hall.
6. A damaged or repeated row stops the run. It's never skipped, or counted twice.

## Other rules
- A failure on the day of removal counts as a failure.
- `--as-of` has no default, since today's date would add healthy days to a stale export.
- Spaces around a cell are dropped, including no-break ones and the rest of Unicode's. Apart from
  that, names must match exactly, including their case.
- The file has to be UTF-8 with no zero byte, even in a column that isn't used, since a crash can
  leave zeros in place of rows.
- A row is checked even if its drive was installed after `--as-of`. A batch that has only such
  drives isn't listed.
- Poor batches are listed first and unassessable ones last, each by falling ratio and then by name.
  Halls, and the rows of `--totals`, go by name.
- A year is 365.25 days. `compared` is rounded down, and `ratio` is `-` if no peer has failed.
- A batch's peers include any poor batches, so one very poor batch can hide a milder one beside it.
- A fleet with no failure on record gets no estimate of spares.
- An age that no drive has reached is forecast at the rate of the band before it. A hall or batch
  with few failures is forecast at close to the fleet's rate.
- `--totals` writes names as they came, for programs to read. The report replaces control characters.
