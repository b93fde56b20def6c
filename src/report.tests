import ./fleet { Fleet }
import ./service { Dates }

type Name = a | b | c
type Age = Int where 0 <= it <= 2400
type Copies = Int where 1 <= it <= 200

data Drives {
  batch: Name,
  hall: Name,
  age: Age,
  copies: Copies,
  is_removed: Bool,
  has_failed: Bool,
}

test "any fleet gets a report whose figures are all finite" (lots: List<Drives>) {
  var drives = Fleet(0)
  for lot in lots {
    dates = Dates {
      installed: -lot.age,
      removed: if lot.is_removed { 0 } else { none },
      failed: if lot.has_failed { 0 } else { none },
    }

    for _ in 0..lot.copies { drives.add(lot.batch.name, lot.hall.name, dates) }
  }

  text = summary_text(drives.census()).lower_ascii()
  expect not text.contains("nan") and not text.contains("inf")
}
