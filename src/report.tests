import ./fleet { Fleet }
import ./odds { Fit }
import ./service { Dates }
import ./verdicts { Verdict }

type Name = a | b | c
type Age = Int where 0 <= it <= 2400
type Copies = Int where 1 <= it <= 200

data Drives {
  batch: Name,
  hall: Name,
  age: Age,
  copies: Copies,
  is_removed: Bool,
  has_failed: Bool,
}

test "any fleet gets a report whose figures are all finite" (lots: List<Drives>) {
  var drives = Fleet(0)
  for lot in lots {
    dates = Dates {
      installed: -lot.age,
      removed: if lot.is_removed { 0 } else { none },
      failed: if lot.has_failed { 0 } else { none },
    }

    for _ in 0..lot.copies { drives.add(lot.batch.name, lot.hall.name, dates) }
  }

  text = parts_of(drives.census()).flatten().lower_ascii()
  expect not text.contains("nan") and not text.contains("inf")
}

type Ratio = Int where 0 <= it <= 12

test "batches go by verdict, then by falling ratio, then by name" (rows: List<(Verdict, Ratio)>) {
  assessments = rows.map(((verdict, ratio)) => Assessment {
    compared_days: 1,
    fit: Fit { observed: 1, expected: 1.0, ratio: F64(ratio).powi(9) / 1000.0 },
    verdict,
  })

  var plain = List<Size>.filled_by(assessments.size, at => at)
  plain.sort_by(at => (Int(assessments[at].verdict), -assessments[at].fit.ratio))
  expect batch_order(assessments) == plain
}
