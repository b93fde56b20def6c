import ./bands

type Short = i32 where 0 <= it <= 40

test "the sums match counting each day" (drives: List<Short>, a: Short, b: Short) {
  lengths: List<Days> = drives.map(length => length)
  (start, end) = (min(a, b), max(a, b))
  var days = 0, endings = 0
  for length in lengths {
    for age in 0..Int(length) {
      if not start <= age < end { continue }
      days += 1
      if age == length - 1 { endings += 1 }
    }
  }

  expect days_between(lengths, start, end) == days
  expect endings_between(lengths, start, end) == endings
}

test "the longest lengths don't overflow a lane, wherever the blocks end" {
  count = each(0, 1, 511, 512, 513, 1024, 2000)
  lengths = List<Days>.filled(count, bands.max_days)
  expect days_between(lengths, 0, bands.max_days) == count * bands.max_days
  expect endings_between(lengths, 0, bands.max_days) == count
}
