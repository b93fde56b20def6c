// The report for people.
import time { Date }
import unicode { Align }
import ./bands { Band }
import ./fleet { Cell, Census, Totals }
import ./forecast { Outlook }
import ./group { Tally }
import ./verdicts { Assessment }

const days_per_year = 365.25

// The totals of any set of cells.
data Summary { drives: Int = 0, running: Int = 0, tally: Tally = Tally {} }

fn Summary.add(edit self, cell: Cell) {
  @drives += cell.drives
  @running += cell.running
  @tally.add(cell.total())
}

const tally_headings: List<Text> = ["drive-days", "failures", "per year"]

fn tally_cells(tally: Tally) -> List<Text> {
  percent = 100.0 * F64(tally.failures) * days_per_year / F64(tally.days)
  rate = if tally.days == 0 { "-" } else { "{percent.to_fixed(2)}%" }
  [tally.days.with_commas(), tally.failures.with_commas(), rate]
}

const summary_headings: List<Text> = ["drives", "running"] + tally_headings

fn Summary.cells(self) -> List<Text> {
  counts: List<Text> = [@drives.with_commas(), @running.with_commas()]
  counts + tally_cells(@tally)
}

// The first `names` columns are aligned left, and the rest are numbers.
fn format_table(rows: [List<Text>], names: Int) -> Text {
  alignments =
    List<Align>.filled_by(rows[0].size, column => if column < names { :left } else { :right })
  unicode.format_table(rows, alignments)
}

fn comparison_cells(assessment: Assessment, all_days: Int) -> List<Text> {
  if assessment.verdict is :unassessable { return ["0%", "-", "-", "-"] }
  fit = assessment.fit
  percent = 100 * assessment.compared_days / all_days
  [
    if percent == 0 { "<1%" } else { "{percent}%" },
    fit.observed.with_commas(),
    fit.expected.to_fixed(1),
    if fit.expected == 0.0 { "-" } else { fit.ratio.to_fixed(2) },
  ]
}

// Poor batches come first and unassessable ones last. Within a verdict, the worst ratio is first.
fn batch_table(totals: Totals, assessments: [Assessment]) -> Text {
  var order = List.filled_by(assessments.size, at => at)
  order.sort_by(at => (Int(assessments[at].verdict), -assessments[at].fit.ratio))

  var rows: List<List<Text>> = [["batch", "verdict"]]
  rows[0] += summary_headings + ["compared", "observed", "expected", "ratio"]
  for at in order {
    batch = totals.batches[at]
    var summary = Summary {}
    for cell in batch.cells { summary.add(cell) }
    names: List<Text> = [batch.name, assessments[at].verdict.label]
    rows.push(names + summary.cells() + comparison_cells(assessments[at], summary.tally.days))
  }

  format_table(rows, 2)
}

fn hall_row(name: Str, summary: Summary, outlook: Outlook?) -> List<Text> {
  var row: List<Text> = [name]
  row += summary.cells()
  ahead = outlook else return row + ["-", "-"]
  row + [ahead.failures, ahead.spares.with_commas()]
}

fn hall_table(totals: Totals) -> Text {
  var by_hall = List.filled(totals.halls.size, Summary {}), whole = Summary {}
  for batch in totals.batches {
    for cell in batch.cells {
      by_hall[cell.hall].add(cell)
      whole.add(cell)
    }
  }

  outlooks = forecast.outlooks(totals, by_hall.map(summary => summary.tally.failures)) else []
  var rows: List<List<Text>> = [["hall"]]
  rows[0] += summary_headings + ["next quarter", "spares"]
  for hall, name in totals.halls { rows.push(hall_row(name, by_hall[hall], outlooks.get(hall))) }
  rows.push(hall_row("all halls", whole, outlooks.last()))
  format_table(rows, 1)
}

fn age_table(totals: Totals) -> Text {
  var rows: List<List<Text>> = [["age"]]
  rows[0] += tally_headings
  for band, tally in totals.by_band() {
    label: List<Text> = [Band.all[band].label]
    if tally.days > 0 { rows.push(label + tally_cells(tally)) }
  }

  format_table(rows, 1)
}

fn headline(as_of: Date, assessments: [Assessment]) -> Text {
  batches = assessments.size.with_noun("batch", "batches")
  poor = assessments.count(one => one.verdict is :poor)
  unassessable = assessments.count(one => one.verdict is :unassessable)
  "As of {as_of}: {batches}, {poor} poor, {unassessable} unassessable.\n"
}

fn notes(census: Census, has_forecast: Bool) -> Text {
  var lines = ""
  if census.installed_later > 0 {
    lines += "Left out: {census.installed_later.with_noun("drive", "drives")} installed later.\n"
  }

  if census.failed_after_removal > 0 {
    count = census.failed_after_removal.with_noun("drive", "drives")
    lines += "Counted as retired: {count} with a failure dated after removal.\n"
  }

  if not has_forecast {
    lines += "Spares can't be estimated until a drive has failed.\n"
  }

  lines
}

// The report for people: batches, halls and ages.
pub fn summary_text(census: Census) -> Text {
  totals = census.totals
  assessments = verdicts.assess(totals)
  var sections: List<Text> = [headline(Date.from_day_number(census.as_of), assessments)]
  if not totals.batches.is_empty() {
    sections += [batch_table(totals, assessments), hall_table(totals), age_table(totals)]
  }

  sections.push(notes(census, totals.by_band().any(tally => tally.failures > 0)))
  sections.filter(section => not section.is_empty()).join("\n")
}
