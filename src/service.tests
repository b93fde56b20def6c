import ./bands

fn on_day_100(dates: Dates) -> Service? { dates.service(100) }

test "service counts its first and last days" {
  expect on_day_100(Dates { installed: 10 }) == Service { days: 91, status: :running }
  expect on_day_100(Dates { installed: 100 }) == Service { days: 1, status: :running }
  expect on_day_100(Dates { installed: 10, failed: 10 }) == Service { days: 1, status: :failed }
}

test "a failure counts up to the day of removal, and no later" {
  removed = Dates { installed: 10, removed: 19 }
  expect on_day_100(removed) == Service { days: 10, status: :retired }
  expect on_day_100(Dates { ..removed, failed: 15 }) == Service { days: 6, status: :failed }
  expect on_day_100(Dates { ..removed, failed: 19 }) == Service { days: 10, status: :failed }
  expect on_day_100(Dates { ..removed, failed: 20 }) == Service { days: 10, status: :retired }
}

test "what happens after the report's date is left out" {
  expect on_day_100(Dates { installed: 101 }) is none
  expect on_day_100(Dates { installed: 1, failed: 100 }) == Service { days: 100, status: :failed }
  expect on_day_100(Dates { installed: 1, removed: 102, failed: 101 })
    == Service { days: 100, status: :running }
}

test "a failure that's logged within the lag moves to the day of removal" {
  removed = Dates { installed: 10, removed: 19 }
  expect Dates { ..removed, failed: each(20, 22) }.backdated(3) == Dates { ..removed, failed: 19 }
}

test "a lag leaves a drive's dates alone unless its failure was logged late" {
  dates = Dates {
    installed: 10,
    removed: each<DayNumber?>(none, 19),
    failed: each<DayNumber?>(none, 18, 19, 23),
  }

  expect dates.backdated(3) == dates and not dates.is_logged_late(3)
}

test "a drive may serve for the whole calendar" {
  first = time.Date { year: 0, month: 1, day: 1 }.day_number()
  last = time.Date { year: 9999, month: 12, day: 31 }.day_number()
  expect Dates { installed: first }.service(last)?.days == bands.max_days
}
