// The report for people.
import parallel
import time { Date }
import ./bands { Band }
import ./changes { Change }
import ./forecast
import ./odds { Fit }
import ./tables { Writer }
import ./totals { Batch, Placement, Census, Tallies, Tally, Totals, prefetch_placements }
import ./verdicts { Assessment }

const days_per_year = 365.25

// The report is printed a part at a time, since joining the parts would copy them.
type Parts = List<List<u8>>

// The totals of any set of placements.
data Summary { drives: Int = 0, running: Int = 0, tally: Tally = Tally {} }

fn Summary.of(placement: Placement) -> Summary {
  Summary { drives: placement.drives, running: placement.running, tally: placement.total() }
}

fn Summary.add(edit self, other: Summary) {
  @drives += other.drives
  @running += other.running
  @tally.add(other.tally)
}

// The sums that the three tables show, for a run of batches or for all of them.
data Overview {
  by_batch: List<Summary> = [],
  by_hall: List<Summary>,
  by_band: Tallies = [Tally {}; bands.count],
}

fn Overview.of_run(batches: [Batch], hall_count: Size) -> Overview {
  var overview = Overview { by_hall: List.filled(hall_count, Summary {}) }
  for at, batch in batches {
    prefetch_placements(batches, at + 2)
    var of_batch = Summary {}
    for placement in batch.placements {
      summary = Summary.of(placement)
      of_batch.add(summary)
      overview.by_hall[placement.hall].add(summary)
      for band, tally in placement.by_band { overview.by_band[band].add(tally) }
    }

    overview.by_batch.push(of_batch)
  }

  overview
}

fn Overview.of(totals: Totals) -> Overview {
  var whole = Overview.of_run([], totals.halls.size)
  for part in parallel.map(totals.runs(), run => Overview.of_run(run, totals.halls.size)) {
    whole.by_batch.extend(part.by_batch)
    for hall, summary in part.by_hall { whole.by_hall[hall].add(summary) }
    for band, tally in part.by_band { whole.by_band[band].add(tally) }
  }

  whole
}

const tally_headings: List<Text> = ["drive-days", "failures", "per year"]

fn add_tally(edit writer: Writer, tally: Tally) {
  percent = 100.0 * F64(tally.failures) * days_per_year / F64(tally.days)
  writer.add_count(tally.days)
  writer.add_count(tally.failures)
  writer.add(if tally.days == 0 { "-" } else { "{percent.to_fixed(2)}%" })
}

const summary_headings: List<Text> = ["drives", "running"] + tally_headings

fn add_summary(edit writer: Writer, summary: Summary) {
  writer.add_count(summary.drives)
  writer.add_count(summary.running)
  add_tally(edit writer, summary.tally)
}

fn ratio_text(fit: Fit) -> Text {
  if fit.expected == 0.0 { "-" } else { fit.ratio.to_fixed(2) }
}

fn add_comparison(edit writer: Writer, compared_days: Int, fit: Fit, all_days: Int) {
  if compared_days == 0 {
    for text in ["0%", "-", "-", "-"] { writer.add(text) }
    return
  }

  percent = 100 * compared_days / all_days
  writer.add(if percent == 0 { "<1%" } else { "{percent}%" })
  writer.add_count(fit.observed)
  writer.add(fit.expected.to_fixed(1))
  writer.add(ratio_text(fit))
}

const comparison_headings: List<Text> = ["compared", "observed", "expected"]

// What the earlier report made of each batch. It's none if there's no period.
type History = List<Assessment?>?

fn add_earlier(edit writer: Writer, earlier: Assessment?) {
  writer.add(if earlier is some(one) { ratio_text(one.fit) } else { "-" })
  writer.add(earlier?.verdict.label else "-")
}

// Poor batches come first and unassessable ones last. Within a verdict, the worst ratio is first.
fn batch_order(assessments: [Assessment]) -> List<Size> {
  var order = List<Size>.filled_by(assessments.size, at => at)

  // A ratio is never negative, so it sorts as its bits do.
  order.sort_by_int(at => -Int(assessments[at].fit.ratio.bits()))
  order.sort_by_int(at => Int(assessments[at].verdict))
  order
}

fn batch_table(
  batches: [Batch],
  summaries: [Summary],
  assessments: [Assessment],
  history: History,
) -> Parts {
  order = batch_order(assessments)
  var headings: List<Text> =
    ["batch", "verdict"] + summary_headings + comparison_headings + ["ratio"]
  if history is not none { headings += ["earlier", "was"] }
  tables.format(headings, 2, order.size, (row, edit writer) => {
    at = order[row]
    writer.add_name(batches[at].name)
    writer.add(assessments[at].verdict.label)
    add_summary(edit writer, summaries[at])
    add_comparison(
      edit writer,
      assessments[at].compared_days,
      assessments[at].fit,
      summaries[at].tally.days,
    )
    if history is some(earlier) { add_earlier(edit writer, earlier[at]) }
  })
}

fn hall_table(census: Census, summaries: [Summary]) -> Parts {
  (totals, has_period) = (census.totals, census.scope.since is not none)
  var whole = Summary {}
  for summary in summaries { whole.add(summary) }

  outlooks = forecast.outlooks(totals) else []
  hall_changes: List<Change> = if has_period {
    changes.of_halls(totals, census.earlier)
  } else {
    []
  }

  var headings: List<Text> = ["hall"] + summary_headings + ["next quarter", "spares"]
  if has_period { headings += comparison_headings + ["change"] }
  tables.format(headings, 1, summaries.size + 1, (row, edit writer) => {
    writer.add_name(if row < summaries.size { totals.halls[row] } else { "all halls" })
    summary = summaries.get(row) else whole
    add_summary(edit writer, summary)
    if outlooks.get(row) is some(outlook) {
      writer.add(outlook.failures)
      writer.add_count(outlook.spares)
    } else {
      writer.add("-")
      writer.add("-")
    }

    if hall_changes.get(row) is some(change) {
      add_comparison(edit writer, change.compared_days, change.fit, summary.tally.days)
    }
  })
}

fn age_table(by_band: Tallies) -> Parts {
  reached = Band.all.filter(band => by_band[Int(band)].days > 0)
  headings: List<Text> = ["age"] + tally_headings
  tables.format(headings, 1, reached.size, (row, edit writer) => {
    writer.add(reached[row].label)
    add_tally(edit writer, by_band[Int(reached[row])])
  })
}

fn headline(census: Census, assessments: [Assessment], history: History) -> Text {
  as_of = Date.from_day_number(census.scope.as_of)
  batches = assessments.size.with_noun("batch", "batches")
  poor = assessments.count(one => one.verdict is :poor)
  unassessable = assessments.count(one => one.verdict is :unassessable)
  (some(since), some(earlier)) = (census.scope.since, history)
    else return "As of {as_of}: {batches}, {poor} poor, {unassessable} unassessable.\n"

  var newly = 0
  for at, one in assessments {
    newly += Int(one.verdict is :poor and earlier[at]?.verdict != :poor)
  }

  "From {Date.from_day_number(since)} to {as_of}: "
    + "{batches}, {poor} poor ({newly} newly), {unassessable} unassessable.\n"
}

fn notes(census: Census, has_forecast: Bool) -> Text {
  counts = census.counts
  var lines = ""
  if counts.installed_later > 0 {
    lines += "Left out: {counts.installed_later.with_noun("drive", "drives")} installed later.\n"
  }

  if counts.ended_earlier > 0 {
    count = counts.ended_earlier.with_noun("drive", "drives")
    lines += "Left out: {count} whose service ended earlier.\n"
  }

  if counts.logged_late > 0 {
    count = counts.logged_late.with_noun("drive", "drives")
    lines += "Counted as failed: {count} with a failure logged late.\n"
  }

  if counts.failed_after_removal > 0 {
    count = counts.failed_after_removal.with_noun("drive", "drives")
    lines += "Counted as retired: {count} with a failure dated after removal.\n"
  }

  if not has_forecast {
    lines += if census.scope.since is none {
      "Spares can't be estimated until a drive has failed.\n"
    } else {
      "Spares can't be estimated without a failure in the period.\n"
    }
  }

  lines
}

fn add_section(edit parts: Parts, take section: Parts) {
  parts.push(['\n'])
  parts.append(section)
}

// The report on batches, halls and ages.
pub fn parts_of(census: Census) -> Parts {
  totals = census.totals
  overview = Overview.of(totals)
  assessments = verdicts.assess(totals)
  history = census.scope.since.map(_ => changes.earlier_assessments(totals, census.earlier))
  var parts: Parts = [headline(census, assessments, history).into_bytes()]
  if not totals.batches.is_empty() {
    add_section(edit parts, batch_table(totals.batches, overview.by_batch, assessments, history))
    add_section(edit parts, hall_table(census, overview.by_hall))
    add_section(edit parts, age_table(overview.by_band))
  }

  remarks = notes(census, overview.by_band.any(tally => tally.failures > 0))
  if not remarks.is_empty() { add_section(edit parts, [remarks.into_bytes()]) }
  parts
}
