import ./day_by_day { Drive, Offset, edges, flattened, plain_totals }

fn fast_totals(drives: [Drive], as_of: DayNumber) -> Map<(Text, Text, Int), Tally> {
  var fleet = Fleet(as_of)
  for drive in drives {
    fleet.add(drive.batch.name, drive.hall.name, Dates {
      installed: drive.installed,
      removed: drive.removed_at.map(age => drive.installed + age),
      failed: drive.failed_at.map(age => drive.installed + age),
    })
  }

  flattened(fleet.totals())
}

test "totals match the plain version" (drives: List<Drive>, as_of: Offset) {
  expect fast_totals(drives, as_of) == plain_totals(drives, as_of)
}

test "totals match the plain version on each side of each band's edge" {
  age: Offset = each(edges) + each(-1, 0, 1)
  drive = Drive { batch: :b, hall: :b, installed: 0, removed_at: none, failed_at: none }
  drives = [
    Drive { ..drive, failed_at: age },
    Drive { ..drive, hall: :a, removed_at: age },
    Drive { ..drive, batch: :a, removed_at: age, failed_at: age + 1 },
    Drive { ..drive, batch: :c, installed: 3200 - age },
  ]
  expect fast_totals(drives, 3200) == plain_totals(drives, 3200)
}

test "drives that are left out, or that failed after removal, are counted" {
  var fleet = Fleet(100)
  fleet.add("later", "h", Dates { installed: 101 })
  fleet.add("a", "h", Dates { installed: 0, removed: 5, failed: 6 })
  fleet.add("a", "h", Dates { installed: 0, removed: 5, failed: 101 })
  fleet.add("a", "h", Dates { installed: 0, removed: 5, failed: 5 })
  expect (fleet.installed_later, fleet.failed_after_removal) == (1, 1)
  expect fleet.totals().batches.map(batch => batch.cells[0].total())
    == [Tally { days: 18, failures: 1 }]
}
