// The plain version walks through the calendar a day at a time. It has its own copy of the bands,
// and calls nothing of the program's.
fn plain_band(age: Int) -> Int {
  [91, 365, 730, 1096, 1461, 1826, 2191].count(edge => age >= edge)
}

type Name = a | b | c
type Offset = Int where 0 <= it <= 2400
data Drive { batch: Name, hall: Name, installed: Offset, removed_at: Offset?, failed_at: Offset? }

fn plain_totals(drives: [Drive], as_of: Int) -> Map<(Text, Text, Int), Tally> {
  var totals = Map<(Text, Text, Int), Tally>()
  for drive in drives {
    for day in drive.installed..=as_of {
      age = day - drive.installed
      key: (Text, Text, Int) = (drive.batch.name, drive.hall.name, plain_band(age))
      edit tally = totals.get_or_insert(key, Tally {})
      tally.days += 1
      if drive.failed_at == age { tally.failures += 1 }
      if drive.failed_at == age or drive.removed_at == age { break }
    }
  }

  totals
}

fn fast_totals(drives: [Drive], as_of: DayNumber) -> Map<(Text, Text, Int), Tally> {
  var fleet = Fleet(as_of)
  for drive in drives {
    fleet.add(drive.batch.name, drive.hall.name, Dates {
      installed: drive.installed,
      removed: drive.removed_at.map(age => drive.installed + age),
      failed: drive.failed_at.map(age => drive.installed + age),
    })
  }

  totals = fleet.totals()
  var flat = Map<(Text, Text, Int), Tally>()
  for batch in totals.batches {
    for cell in batch.cells {
      for band, tally in cell.by_band {
        if tally != Tally {} { flat[(batch.name, totals.halls[cell.hall], band)] = tally }
      }
    }
  }

  flat
}

test "totals match the plain version" (drives: List<Drive>, as_of: Offset) {
  expect fast_totals(drives, as_of) == plain_totals(drives, as_of)
}

test "totals match the plain version on each side of each band's edge" {
  age: Offset = each(91, 365, 730, 1096, 1461, 1826, 2191) + each(-1, 0, 1)
  drive = Drive { batch: :b, hall: :b, installed: 0, removed_at: none, failed_at: none }
  drives = [
    Drive { ..drive, failed_at: age },
    Drive { ..drive, hall: :a, removed_at: age },
    Drive { ..drive, batch: :a, removed_at: age, failed_at: age + 1 },
    Drive { ..drive, batch: :c, installed: 2400 - age },
  ]
  expect fast_totals(drives, 2400) == plain_totals(drives, 2400)
}

test "drives that are left out, or that failed after removal, are counted" {
  var fleet = Fleet(100)
  fleet.add("later", "h", Dates { installed: 101 })
  fleet.add("a", "h", Dates { installed: 0, removed: 5, failed: 6 })
  fleet.add("a", "h", Dates { installed: 0, removed: 5, failed: 101 })
  fleet.add("a", "h", Dates { installed: 0, removed: 5, failed: 5 })
  expect (fleet.installed_later, fleet.failed_after_removal) == (1, 1)
  expect fleet.totals().batches.map(batch => batch.cells[0].total())
    == [Tally { days: 18, failures: 1 }]
}
