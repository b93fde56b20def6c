// The plain reader's vector sums. They take each drive's length of service, so a drive of length n
// was in service at the ages 0 to n - 1.
import ./bands { Days, Edge }

// This many lengths add up within a 32-bit lane, so the sums only widen once in each block.
const block_size = 512

// The number of ages in start..end that a drive of this length lived through.
pub spec fn overlap(length: Int, start: Int, end: Int) -> Int { max(min(length, end) - start, 0) }

// Returns the drive-days that were served at ages from `start` up to `end`.
pub simd fn days_between(lengths: [Days], start: Days, end: Edge) -> Int {
  require start <= end
  claim result == lengths.sum(length => overlap(length, start, end))

  var total = 0, at = 0
  while at < lengths.size {
    block = lengths[at..min(at + block_size, lengths.size)]
    var days: i32 = 0
    for i, length in block {
      invariant 0 <= days <= i * bands.max_days  // So the lanes can't overflow.
      invariant days == block[..i].sum(each => overlap(each, start, end))

      days += min(max(length, start), end) - start
    }

    total += days
    at += block.size
  }

  total
}

// Returns how many drives had their last day at an age from `start` up to `end`.
pub simd fn endings_between(lengths: [Days], start: Days, end: Edge) -> Int {
  claim result == lengths.count(length => start <= length - 1 < end)

  var total = 0
  for length in lengths { total += Int((start < length) & (length <= end)) }
  total
}
