import sim
import ./day_by_day { Drive, Offset, file_of }
import ./fleet { Fleet }
import ./fleets { Lot, Name, totals_of }
import ./odds { Fit }
import ./records
import ./scope { Scope }
import ./service { Dates, LogLag }
import ./verdicts { Verdict }

type Age = Int where 0 <= it <= 3200
type Copies = Int where 1 <= it <= 200

data Drives {
  batch: Name,
  hall: Name,
  age: Age,
  copies: Copies,
  is_removed: Bool,
  has_failed: Bool,
}

test "any fleet gets a report whose figures are all finite" (lots: List<Drives>) {
  var drives = Fleet(Scope { as_of: 0 })
  for lot in lots {
    dates = Dates {
      installed: -lot.age,
      removed: if lot.is_removed { 0 } else { none },
      failed: if lot.has_failed { 0 } else { none },
    }

    for _ in 0..lot.copies { drives.add(lot.batch.name, lot.hall.name, dates) }
  }

  text = parts_of(drives.census()).flatten().lower_ascii()
  expect not text.contains("nan") and not text.contains("inf")
}

type Ratio = Int where 0 <= it <= 12

test "batches go by verdict, then by falling ratio, then by name" (rows: List<(Verdict, Ratio)>) {
  assessments = rows.map(((verdict, ratio)) => Assessment {
    compared_days: 1,
    fit: Fit { observed: 1, expected: 1.0, ratio: F64(ratio).powi(9) / 1000.0 },
    verdict,
  })

  var plain = List<Size>.filled_by(assessments.size, at => at)
  plain.sort_by(at => (Int(assessments[at].verdict), -assessments[at].fit.ratio))
  expect batch_order(assessments) == plain
}

// Returns the values of the report's row that begins with this name.
fn row_in(report: Str, name: Str) -> List<Text> {
  line = report.lines().first_where(line => line.starts_with("{name}  "))
    else panic("there's such a row")
  line[name.size..].words().map(word => copy word)
}

fn report_of(lots: [Lot]) -> Text {
  census = Census { scope: Scope { as_of: 0 }, totals: totals_of(lots) }
  parts_of(census).flatten().utf8_lossy()
}

// The drives, running drives, drive-days and failures of these lots, as the report writes them.
fn counts_of(lots: [Lot]) -> List<Text> {
  [
    lots.sum(lot => lot.drives),
    lots.sum(lot => lot.drives - lot.failures - lot.retired),
    lots.sum(lot => lot.drives * lot.days),
    lots.sum(lot => lot.failures),
  ].map(count => count.with_commas())
}

test "a fleet that's summed in several runs has exact counts in all three tables" {
  (batches, halls) = (List.filled_by(400, n => "b{n}"), ["east", "north", "west"])
  lots = List.filled_by(1200, n => Lot {
    batch: batches[n / 3],
    hall: halls[n % 3],
    days: 1 + n * 7 % 360,
    drives: 3 + n % 4,
    failures: Int(n % 5 == 0),
    retired: n % 2,
  })

  expect totals_of(lots).runs().size > 1
  report = report_of(lots)
  expect row_in(report, "all halls")[..4] == counts_of(lots)
  for hall in halls {
    expect row_in(report, hall)[..4] == counts_of(lots.filter(lot => lot.hall == hall))
  }

  for at, batch in batches {
    expect row_in(report, batch)[2..6] == counts_of(lots[3 * at..3 * at + 3])
  }

  new_days = lots.sum(lot => lot.drives * (lot.days.clamp(30, 91) - 30))
  new_failures = lots.sum(lot => if 30 < lot.days <= 91 { lot.failures } else { 0 })
  expect row_in(report, "1-3m")[..2] == [new_days.with_commas(), new_failures.with_commas()]
}

test "a batch with peers for only some of its service shows what was compared" {
  beside = Lot { batch: "a", hall: "h", days: 100, drives: 200, failures: 4 }
  alone = Lot { ..beside, hall: "lab", drives: 100, failures: 50 }
  peers = Lot { ..beside, batch: "b", failures: 2 }
  expect row_in(report_of([beside, alone, peers]), "a").last_items(4) == ["66%", "4", "2.0", "2.00"]
  expect row_in(
    report_of([beside, Lot { ..alone, drives: 30_000 }, Lot { ..peers, failures: 0 }]),
    "a",
  ).last_items(4) == ["<1%", "4", "0.0", "-"]
}

fn report_on(drives: [Drive], as_of: Int, since: Offset? = none, lag: LogLag = 0) -> Text {
  parts_of(records.census_of(file_of(drives), Scope { as_of, since, lag })).flatten().utf8_lossy()
}

// Returns the rows of the first, second or third table, by their first values. It's empty if the
// report has no tables.
fn table_in(report: Str, number: Int) -> Map<Text, List<Text>> {
  sections = report
    .replace("not flagged", "not_flagged")
    .replace("all halls", "all_halls")
    .split_text("\n\n")
    .map(one => copy one)
  if sections.size < 4 { return Map() }
  rows = sections[number].lines()[1..].map(line => line.words().map(word => copy word))
  Map.of(rows, row => (copy row[0], copy row[1..]))
}

type Month = Int where 0 <= it <= 14
type Few = Int where 1 <= it <= 12

// Some drives of one batch and hall, with the month of their installation and their age in months
// when they fail. A few of these are enough to make a batch poor.
type Alike = (Name, Bool, Month, Month?, Few)
type Delivered = List<Alike> where it.size <= 10

fn drives_of(lots: [Alike]) -> List<Drive> {
  lots.flat_map(((batch, is_east, installed, failed_at, copies)) => List.filled(copies, Drive {
    batch,
    hall: if is_east { :a } else { :b },
    installed: 30 * installed,
    removed_at: none,
    failed_at: failed_at.map(months => 29 * months),
  }))
}

test "earlier and was are as the report of the day before prints them" (
  lots: Delivered,
  month: Month,
) {
  (drives, since) = (drives_of(lots), 30 * month)
  (report, before) = (report_on(drives, 500, since), table_in(report_on(drives, since - 1), 1))
  var newly = 0
  for batch, row in table_in(report, 1) {
    was: List<Text> = if before.get(batch) is some(old_row) {
      [old_row[9], old_row[0]]
    } else {
      ["-", "-"]
    }

    expect row[10..] == was
    newly += Int(row[0] == "POOR" and was[1] != "POOR")
  }

  expect report.contains(" poor ({newly} newly), ")
}

test "service outside a period changes nothing but the columns that look back" (
  lots: Delivered,
  others: Delivered,
  month: Month,
) {
  (drives, since) = (drives_of(lots), 30 * month + 1)

  // Some of the others are gone before the period, and the rest come after it.
  outside = drives_of(others).map(drive => if drive.installed < since {
    Drive { ..drive, removed_at: since - 1 - drive.installed }
  } else {
    Drive { ..drive, installed: drive.installed + 501 }
  })

  // Nor does it matter what becomes of a drive afterward.
  doomed =
    drives.map(drive => Drive { ..drive, failed_at: drive.failed_at else (501 - drive.installed) })
  (report, changed) = (report_on(drives, 500, since), report_on(outside + doomed, 500, since))
  for (number, columns) in [(1, 10), (2, 7), (3, 3)] {
    expect table_in(report, number).map((name, row) => (copy name, copy row[..columns]))
      == table_in(changed, number).map((name, row) => (copy name, copy row[..columns]))
  }
}

test "given the lag, late logging changes nothing in the tables" (
  lots: Delivered,
  month: Month?,
  lag: LogLag,
) {
  prompt = drives_of(lots)
  late = prompt.map(drive => Drive {
    ..drive,
    removed_at: drive.failed_at,
    failed_at: drive.failed_at.map(age => age + Sim.below(lag + 1)),
  })

  since: Offset? = month.map(months => 30 * months)
  (report, changed) = (report_on(prompt, 500, since), report_on(late, 500, since, lag))
  for number in 1..=3 { expect table_in(report, number) == table_in(changed, number) }
}

type Young = Int where 0 <= it <= 100

// Some drives of one batch and hall, with their age and the age at which they failed. Such short
// lives make for extreme rates.
type ShortLived = List<(Name, Name, Young, Young?, Few)> where it.size <= 10

fn number_in(value: Str) -> F64 {
  value.replace(",", "").to_float() else panic("it's a number")
}

test "no row's forecast or spares are above its running drives, and the halls' forecasts add up" (
  lots: ShortLived,
  period: Young?,
) {
  drives = lots.flat_map(((batch, hall, age, failed_at, copies)) => {
    List.filled(copies, Drive { batch, hall, installed: 100 - age, removed_at: none, failed_at })
  })

  since: Offset? = period.map(days => 100 - days)
  halls = table_in(report_on(drives, 100, since), 2)
  whole = halls.get("all_halls") else return
  if whole[5] == "-" { return }

  var sum = 0.0
  for hall, row in halls {
    expect number_in(row[5]) <= number_in(row[1]) and number_in(row[6]) <= number_in(row[1])
    if hall != "all_halls" { sum += number_in(row[5]) }
  }

  // Each figure is rounded to a tenth.
  expect (sum - number_in(whole[5])).abs() <= 0.05 * F64(halls.size)
}
