import ./group { Group }
import ./service { Status }

fn expect_plain_sums(services: [Service]) {
  var sums = empty, plain = Group.new()
  for drive in services {
    add(edit sums, pack(drive))
    plain.add(drive)
  }

  expect (drives(sums), running(sums)) == (plain.size(), plain.running.size)
  for at, band in Band.all {
    expect tally(sums, at) == plain.tally(band)
    expect days_ahead(sums, at) == plain.days_ahead(band)
    if at < bands.early_count { expect grace_days(sums, at) == plain.grace_days(band) }
  }
}

type Short = i32 where 1 <= it <= 3200

test "the lanes match the plain sums" (rows: List<(Short, Status)>) {
  expect_plain_sums(rows.first_items(max_drives).map(((days, status)) => Service { days, status }))
}

test "the lanes match the plain sums at every length" {
  status = each(Status.all)
  for days in 1..3200 { expect_plain_sums([Service { days: i32(days), status }]) }
}

test "a full set of drives doesn't overflow a lane" {
  days: bands.Days = each(1, 2, 8, 31, 100, bands.max_days - quarter_days, bands.max_days)
  expect_plain_sums(List.filled(max_drives, Service { days, status: each(Status.all) }))
}
