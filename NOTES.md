# Notes

## Open questions
SPEC.md is a brief, so these were decided here. The owner may want another answer.
- **Which drives are "similar"?** Those of other batches, in the same hall and the same age band.
  The spec names only age and location, so model, workload and calendar date are ignored. So if a
  hall used to run hot, a batch that was there then is blamed beside one that came later. The
  alternative is to match by calendar period too, which would leave many more batches without peers.
- **How far can the bands be trusted to even out age?** Not at either end of life, where a sound
  batch could be blamed for its age alone. So a batch has to be poor with the benefit of that doubt
  too (README.md). The price is that a batch that only goes bad after six years is never blamed, and
  one that's under 91 days old needs more failures. Up to six years, rule 5 takes it that the rate
  of failure grows by at most half in a year, and never falls steeply after the first 91 days.
  **Where that's false, a sound batch can be blamed.** If all drives go from 1% to 8% a year at 5.3
  years, a six-year-old batch is POOR at 1.45 beside one that's just short of that age. More bands
  would ease all of this, but would change `--totals`.
- **Is a drive that's found dead after its removal a failure?** No. It left service healthy, so
  it's a retirement. If failures are logged days after the swap, they'll be missed, so the report
  says how many such drives there were.
- **How poor is "unusually poor"?** Over 1.25 times the rate of similar drives, beyond what chance
  explains. The margin is there because drives in one band still differ a little in age.
- **Should one very poor batch be left out of the others' peers?** It isn't, so it can hide a milder
  one. Of three batches that fail at 10, 3 and 1 times the usual rate, only the first is blamed.
  Judging again without it would find the second, but would void the bound on false alarms.
- **Is one peer drive enough to compare with?** Yes. A batch is unassessable only if it has no peer
  at all, so with very few it's "not flagged", however often it fails. The alternative is a minimum.
- **Are names that only look alike the same?** No. If they differ in case, or by an invisible mark,
  they're two batches, and are compared with each other. Two such serials are two drives.
- **Is "next quarter" a calendar quarter?** No, it's the 91 days after the report's date.
- **Do drives move between halls?** It's assumed that they don't. A serial has one row.

## Rules that must always hold
1. Drive-days and failure counts are exactly what counting one day at a time would give.
2. Each day of a drive's service falls in one age band, and never in two.
3. A healthy retirement never counts as a failure.
4. A batch with no comparable drives elsewhere is marked unassessable, and is never blamed.
5. A batch isn't blamed for being old or new, for being retired early, or for being in a hot hall.
6. A damaged or repeated row stops the run. It's never skipped, or counted twice.

## Other rules
- A failure on the day of removal counts as a failure.
- `--as-of` has no default, since today's date would add healthy days to a stale export.
- Spaces around a cell are dropped, including no-break ones and the rest of Unicode's.
- The file has to be UTF-8 with no zero byte, even in a column that isn't used, since a crash can
  leave zeros in place of rows.
- A file is refused if its size or time changes during the run, even if it only grew. A writer that
  has paused or died goes unnoticed, as does a file that ends after any whole row.
- A row is checked even if its drive was installed after `--as-of`. A batch that has only such
  drives isn't listed.
- Poor batches are listed first and unassessable ones last, each by falling ratio and then by name.
  Halls, and the rows of `--totals`, go by name.
- A year is 365.25 days. `compared` is rounded down, and `ratio` is `-` if no peer has failed.
- A fleet with no failure on record gets no estimate of spares. If drives have only failed on their
  first day, the forecast takes that as one failure in all of the fleet's service.
- An age that no drive has reached is forecast at the rate of the band before it, and is taken to
  be as sure. A hall or batch with few failures is forecast at close to the fleet's rate.
- `--totals` writes names as they came, for programs to read. The report replaces control characters.
