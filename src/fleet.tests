import time { DayNumber }
import ./day_by_day { Drive, Offset, Soon, Swap, edges, flattened, counted_totals }
import ./service { LogLag }
import ./totals { Tally }

fn plain_totals(
  drives: [Drive],
  as_of: DayNumber,
  since: DayNumber? = none,
  lag: LogLag = 0,
) -> Map<(Text, Text, Int), Tally> {
  var fleet = Fleet(Scope { as_of, since, lag })
  for drive in drives {
    fleet.add(drive.batch.name, drive.hall.name, Dates {
      installed: drive.installed,
      removed: drive.removed_at.map(age => drive.installed + age),
      failed: drive.failed_at.map(age => drive.installed + age),
    })
  }

  flattened(fleet.totals())
}

test "totals match counting a day at a time" (drives: List<Drive>, as_of: Offset) {
  expect plain_totals(drives, as_of) == counted_totals(drives, as_of)
}

test "totals match counting a day at a time on each side of each band's edge" {
  age: Offset = each(edges) + each(-1, 0, 1)
  drive = Drive { batch: :b, hall: :b, installed: 0, removed_at: none, failed_at: none }
  drives = [
    Drive { ..drive, failed_at: age },
    Drive { ..drive, hall: :a, removed_at: age },
    Drive { ..drive, batch: :a, removed_at: age, failed_at: age + 1 },
    Drive { ..drive, batch: :c, installed: 3200 - age },
  ]
  expect plain_totals(drives, 3200) == counted_totals(drives, 3200)
}

test "drives that are left out, or that failed after removal, are counted" {
  var fleet = Fleet(Scope { as_of: 100 })
  fleet.add("later", "h", Dates { installed: 101 })
  fleet.add("a", "h", Dates { installed: 0, removed: 5, failed: 6 })
  fleet.add("a", "h", Dates { installed: 0, removed: 5, failed: 101 })
  fleet.add("a", "h", Dates { installed: 0, removed: 5, failed: 5 })
  expect (fleet.counts.installed_later, fleet.counts.failed_after_removal) == (1, 1)
  expect fleet.totals().batches.map(batch => batch.placements[0].total())
    == [Tally { days: 18, failures: 1 }]
}

test "a period's totals match counting a day at a time" (
  drives: List<Drive>,
  a: Offset,
  b: Offset,
) {
  (since, as_of) = (min(a, b), max(a, b))
  expect plain_totals(drives, as_of, since) == counted_totals(drives, as_of, since)
}

test "a period's totals match counting a day at a time when it starts beside each band's edge" {
  since: Offset = each(edges) + each(-1, 0, 1)
  drive = Drive { batch: :a, hall: :a, installed: 0, removed_at: none, failed_at: none }
  drives = [
    drive,
    Drive { ..drive, batch: :b, failed_at: since },
    Drive { ..drive, batch: :c, failed_at: max(since - 1, 0) },
    Drive { ..drive, hall: :b, removed_at: since, failed_at: since + 1 },
  ]
  expect plain_totals(drives, since + 2, since) == counted_totals(drives, since + 2, since)
}

test "a drive whose service ended before the period is only counted as left out" {
  var fleet = Fleet(Scope { as_of: 100, since: 50 })
  fleet.add("gone", "closed", Dates { installed: 0, removed: 49, failed: 50 })
  fleet.add("a", "h", Dates { installed: 0, removed: 60, failed: 49 })
  fleet.add("a", "h", Dates { installed: 0, removed: 50, failed: 51 })
  expect (fleet.counts.ended_earlier, fleet.counts.failed_after_removal) == (2, 1)
  expect fleet.totals().halls == ["h"]
  expect fleet.totals().batches
      .map(batch => (batch.placements[0].drives, batch.placements[0].total()))
    == [(1, Tally { days: 1 })]
}

test "totals with a lag match counting a day at a time" (
  swaps: List<Swap>,
  since: Soon,
  days: Soon,
  lag: Soon,
) {
  (drives, as_of) = (day_by_day.drives_of(swaps), since + days)
  expect plain_totals(drives, as_of, since, lag) == counted_totals(drives, as_of, since, lag)
}

test "a drive is counted as logged late only if it was removed in the period" {
  var fleet = Fleet(Scope { as_of: 100, since: 50, lag: 3 })
  for removed in [49, 50, 100, 101] {
    fleet.add("a", "h", Dates { installed: 0, removed, failed: removed + 3 })
    fleet.add("b", "h", Dates { installed: 0, removed, failed: removed + 4 })
  }

  expect (fleet.counts.ended_earlier, fleet.counts.logged_late, fleet.counts.failed_after_removal)
    == (2, 2, 1)
  expect fleet.totals().batches.map(batch => batch.placements[0].total().failures) == [2, 0]
}
