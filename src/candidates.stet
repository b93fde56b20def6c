// Finds the values that are repeated in one bucket, by way of two Bloom filters.
part of serials

// A value's place in a Bloom filter is two bits of one word.
inline fn filter_bits(value: u32) -> u32 {
  (u32(1) << Int(value >> 27)) | (u32(1) << Int((value >> 22) & 31))
}

// Whether a Bloom filter has a value's two bits.
spec fn may_have(filter: [u32], value: u32) -> Bool {
  0 < filter.size <= 1 << 32
    and filter_bits(value) & ~filter[Int(value & u32(filter.size - 1))] == 0
}

// Adds a value to a Bloom filter, and returns whether it seemed to be there already.
inline fn add_to_filter(edit filter: [u32], value: u32) -> Bool {
  claim result == may_have(old filter, value) and may_have(filter, value)
  claim every other: u32 {
    if may_have(old filter, other) { may_have(filter, other) }
  }

  edit word = filter[Int(value & u32(filter.size - 1))]
  was_there = filter_bits(value) & ~word == 0
  prove every bits: u32 {
    if bits & ~word == 0 { bits & ~(word | filter_bits(value)) == 0 }
  }

  word |= filter_bits(value)
  was_there
}

// Whether the value at this position is at another one too.
spec fn is_repeated(values: [u32], at: Int) -> Bool {
  0 <= at < values.size
    and any other in 0..values.size { other != at and values[other] == values[at] }
}

// Returns every value that's repeated, and a few others.
inline fn seen_twice(values: [u32], edit filter: [u32]) -> List<u32> {
  claim every at in 0..values.size {
    if is_repeated(values, at) { result.has(values[at]) }
  }

  var seen_before = List<u32>()
  filter.fill(0)
  for done, value in values {
    invariant every at in 0..done { may_have(filter, values[at]) }

    if add_to_filter(edit filter, value) { seen_before.push(value) }
  }

  seen_before
}

// A candidate has a value in its high half, and that value's position in its low half.
inline fn candidate_of(value: u32, at: u32) -> u64 {
  claim result == Int(value) * (1 << 32) + at

  (u64(value) << 32) | u64(at)
}

spec fn lists(candidates: [u64], values: [u32], at: Int) -> Bool {
  0 <= at < values.size and at < 1 << 32 and candidates.has(candidate_of(values[at], u32(at)))
}

// Returns a candidate for each of the first `size` values that the filter may have.
inline fn candidates_in(all: [u32], size: Size, filter: [u32]) -> List<u64> {
  require size <= all.size
  claim every at in 0..size {
    if may_have(filter, all[at]) { lists(result, all, at) }
  }

  last_word = u32(filter.size - 1)
  var candidates = List<u64>(), first: Size = 0
  while first < size {
    invariant every at in 0..min(first, size) {
      if may_have(filter, all[at]) { lists(candidates, all, at) }
    }

    var values = [u32(0); lanes], words = [u32(0); lanes]
    row = all[first..first + lanes]
    for k in 0..lanes { values[k] = row[k] }
    for k in 0..lanes { words[k] = filter[Int(values[k] & last_word)] }
    var found = u64(masks.bitmask_x16(k => filter_bits(values[k]) & ~words[k] == 0))
    while found != 0 {
      invariant every at in 0..min(first + lanes, size) {
        if may_have(filter, all[at]) { has_bit(found, at - first) or lists(candidates, all, at) }
      }

      at = first + masks.first_set_bit(found)
      if at < size { candidates.push(candidate_of(all[at], u32(at))) }
      found = masks.clear_first_set_bit(found)
    }

    first += lanes
  }

  candidates
}

// Returns a candidate for every value that's repeated, and for a few others.
simd fn Bucket.candidates(self, edit scratch: List<u32>) -> List<u64> {
  claim @size <= @values.size
  claim every at in 0..@size {
    if is_repeated(@values[..@size], at) { lists(result, @values, at) }
  }

  simd512.enable()
  simd.enable_gathers()
  scratch.grow_to(1 << max(u64(@size).bit_width() - 1, 0), 0)
  seen_before = seen_twice(@values[..@size], edit scratch)

  // A second filter has just those. It's far smaller, so it's quick to test every value against.
  edit second = scratch[..max(scratch.size / 8, 1)]
  second.fill(0)
  for done, value in seen_before {
    invariant every one in seen_before[..done] { may_have(second, one) }

    _ = add_to_filter(edit second, value)
  }

  candidates_in(@values, @size, second)
}

// Returns the candidates that share their value with another.
fn alike_in(take candidates: List<u64>) -> List<u64> {
  claim every one in old candidates {
    every other in old candidates {
      if one != other and one >> 32 == other >> 32 { result.has(one) }
    }
  }

  numbers.sort_u64s(edit candidates)
  var alike = List<u64>()
  for at, one in candidates {
    invariant every i in 0..at {
      if has_like_neighbor(candidates, i) { alike.has(candidates[i]) }
    }

    if has_like_neighbor(candidates, at) { alike.push(one) }
  }

  prove every i in 0..candidates.size {
    every j in 0..candidates.size {
      if i != j and candidates[i] >> 32 == candidates[j] >> 32 { has_like_neighbor(candidates, i) }
    }
  } by {
    like_neighbors(candidates, i, j)
  }

  alike
}

fn has_like_neighbor(candidates: [u64], at: Int) -> Bool {
  require 0 <= at < candidates.size

  value = candidates[at] >> 32
  (at > 0 and candidates[at - 1] >> 32 == value)
    or (at + 1 < candidates.size and candidates[at + 1] >> 32 == value)
}
