# Notes

## Open questions
SPEC.md is a brief, so these were decided here. The owner may want another answer.
- **Which drives are "similar"?** Those of other batches, in the same hall and the same age band.
  The spec names only age and location, so model, workload and calendar date are ignored.
- **Is a drive that's found dead after its removal a failure?** No. It left service healthy, so
  it's a retirement. If failures are logged days after the swap, they'll be missed, so the report
  says how many such drives there were.
- **How poor is "unusually poor"?** Over 1.25 times the rate of similar drives, beyond what chance
  explains. The margin is there because drives in one band still differ a little in age.
- **Is "next quarter" a calendar quarter?** No, it's the 91 days after the report's date.
- **Do drives move between halls?** It's assumed that they don't. A serial has one row.

## Rules that must always hold
1. Drive-days and failure counts are exactly what counting one day at a time would give.
2. Each day of a drive's service falls in one age band, and never in two.
3. A healthy retirement never counts as a failure.
4. A batch with no comparable drives elsewhere is marked unassessable, and is never blamed.
5. A batch isn't blamed for being old, or for being in a hot hall.
6. A damaged or repeated row stops the run. It's never skipped, or counted twice.
