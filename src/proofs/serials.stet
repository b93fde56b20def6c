part of serials

spec fn in_bucket(hashes: [u64], bucket: Int) -> Int { hashes.count(hash => hash >> 56 == bucket) }

spec fn low_bits_in(hashes: [u64], bucket: Int) -> [u32] {
  opaque

  claim result.size == in_bucket(hashes, bucket)

  last = hashes.last() else return []
  earlier = low_bits_in(hashes[..hashes.size - 1], bucket)
  if last >> 56 == bucket { earlier + [u32.wrap(last >> 24)] } else { earlier }
}

proof fn one_more_hash(hashes: [u64], at: Int) {
  require 0 <= at < hashes.size

  spec own = Int(hashes[at] >> 56)
  claim in_bucket(hashes[..at], own) < in_bucket(hashes, own)
  claim low_bits_in(hashes[..at + 1], own)
    == low_bits_in(hashes[..at], own) + [u32.wrap(hashes[at] >> 24)]
  claim every other in 0..bucket_count {
    other == own or low_bits_in(hashes[..at + 1], other) == low_bits_in(hashes[..at], other)
  }
}

proof fn low_bits_count(hashes: [u64], print: u64) {
  claim low_bits_in(hashes, Int(print >> 32)).count_of(u32.wrap(print))
    == hashes.count(hash => fingerprint(hash) == print)

  if hashes.last() is some(last) { low_bits_count(hashes[..hashes.size - 1], print) }
}

proof fn one_more_piece(before: Bucket, after: Bucket, all: [Fingerprints], n: Int, number: Int) {
  require 0 <= n < all.size,
    before.is_from(all[..n], number),
    after.extends(before, all[n].bucket(number))
  claim after.is_from(all[..n + 1], number)
}

// In a sorted list, whatever is between two candidates for one value is for that value too.
proof fn like_neighbors(sorted: [u64], i: Int, j: Int) {
  require 0 <= i < sorted.size <= 1 << 48,
    0 <= j < sorted.size,
    every k in 1..sorted.size { sorted[k - 1] <= sorted[k] }
  claim if i != j and sorted[i] >> 32 == sorted[j] >> 32 { has_like_neighbor(sorted, i) }
}

proof fn repeat_is_in_bucket(bucket: Bucket, all: [Fingerprints], n: Int, print: u64) {
  require bucket.is_from(all, Int(print >> 32)), is_twice(all, n, print)
  claim any at in bucket.start(n)..bucket.ends[n] {
    bucket.values[at] == u32.wrap(print) and is_repeated(bucket.values[..bucket.size], at)
  }
}

// A short serial with nothing to take off has the hash of its key.
proof fn bare_serial(key: Key, cell: [u8]) {
  require key.is_of(cell), cells.is_bare(cell)
  claim is_hash_of(mix(key.head, key.tail), cell)

  keys.one_key(key, Key.of(cell), cell)
}
