// Finds the serials that may be repeated, from 40 bits of each one's hash. Eight of those pick a
// bucket, so a serial takes four bytes. Ten million different serials have some 45 false matches,
// which the reader clears by looking at those few pieces again.
import masks
import parallel
import xxh
import cpu/simd
import cpu/simd512
import sorted/numbers
import ./cells { Column, block_rows }
import ./input { InDoubt }
import ./keys { Key, Words, lanes }

const bucket_count = 256

// A bucket is copied in runs of this many, which is usually all that a piece has in it.
const run = 32

inline fn mix(head: u64, tail: u64) -> u64 {
  first = head *% 0x9e37_79b9_7f4a_7c15
  second = ((first ^ (first >> 32)) +% tail) *% 0xc2b2_ae3d_27d4_eb4f
  (second ^ (second >> 32)) *% 0xd6e8_feb8_6659_fd93
}

fn hash_of(cell: [u8]) -> u64 {
  serial = cells.content(cell)
  if serial.is_empty() { fail InDoubt {} }
  if serial.size > keys.max_size { return xxh.xxh64(serial, 0) }
  key = Key.of(serial)
  mix(key.head, key.tail)
}

// Writes the hash of each cell's serial. Fails if one is empty.
pub simd fn hash_column(column: Column, edit hashes: [u64]) {
  require hashes.size == block_rows

  simd512.enable()
  simd.enable_gathers()
  var odd: u64 = 0
  for first in 0..block_rows by lanes {
    sizes = keys.sizes_at(column, first)
    (heads, tails) = (keys.heads_at(column, first, sizes), keys.tails_at(column, first, sizes))
    for k in 0..lanes { hashes[first + k] = mix(heads[k], tails[k]) }

    // A quote, and everything that's trimmed, sorts before '#'.
    var least: Words = [0; lanes]
    for k in 0..lanes {
      size = Int(sizes[k])
      last_word = if size > 8 { tails[k] } else { heads[k] }
      least[k] = min(heads[k] & 0xff, (last_word >> (8 * ((size - 1) & 7))) & 0xff)
    }

    misfits = masks.bitmask_x16(k => (sizes[k] == 0) | (sizes[k] > keys.max_size))
    odd |= u64(misfits | masks.bitmask_x16(k => least[k] < '#')) << first
  }

  while odd != 0 {
    row = masks.first_set_bit(odd)
    hashes[row] = hash_of(column.cell(row))
    odd = masks.clear_first_set_bit(odd)
  }
}

pub fn fingerprint(hash: u64) -> u64 { hash >> 24 }

// One piece's fingerprints. Bucket b has the low bits at `starts[b]..starts[b + 1]`.
pub type Fingerprints { piece: Size, starts: [u16; bucket_count + 1], low_bits: List<u32> }

pub fn Fingerprints.of(piece: Size, hashes: [u64]) -> Fingerprints {
  require hashes.size <= u16.max_value()

  var counts = [0; bucket_count]
  for hash in hashes { counts[Int(hash >> 56)] += 1 }

  var starts = [u16(0); bucket_count + 1], next = [0; bucket_count], total = 0
  for bucket, count in counts {
    next[bucket] = total
    total += count
    starts[bucket + 1] = u16(total)
  }

  var low_bits = List<u32>.filled(hashes.size + run, 0)
  for hash in hashes {
    edit at = next[Int(hash >> 56)]
    low_bits[at] = u32.wrap(fingerprint(hash))
    at += 1
  }

  Fingerprints { piece, starts, low_bits }
}

// One bucket of every piece. The first `size` values are in use, and the nth piece's end at
// `ends[n]`.
data Bucket { values: List<u32> = [], size: Size = 0, ends: List<Size> = [] }

// Neighboring buckets share pages and cache lines, so this many are collected together.
const group_size = 4

simd fn collect(edit buckets: [Bucket; group_size], all: [Fingerprints], first: Size) {
  require first + group_size <= bucket_count

  simd512.enable()
  for edit bucket in buckets {
    bucket.size = 0
    bucket.ends.clear()
  }

  for n, one in all {
    if all.get(n + 16) is some(later) { later.starts.prefetch(first) }
    if all.get(n + 8) is some(later) {
      for line in 0..5 { later.low_bits.prefetch(later.starts[first] + 16 * line) }
    }

    for at, edit bucket in buckets {
      (start, end) = (Int(one.starts[first + at]), Int(one.starts[first + at + 1]))
      bucket.add(one.low_bits[start..], end - start)
    }
  }
}

inline fn Bucket.add(edit self, values: [u32], count: Size) {
  if @values.size < @size + count + run { @values.grow_by(count + 4096, 0) }
  for at in 0..count by run { copy_run(values[at..at + run], edit @values[@size + at..]) }
  @size += count
  @ends.push(@size)
}

inline fn copy_run(from: [u32], edit to: [u32]) {
  require from.size == run, to.size >= run

  for k in 0..run { to[k] = from[k] }
}

// A value's place in a Bloom filter is two bits of one word.
inline fn filter_bits(value: u32) -> u32 {
  (u32(1) << Int(value >> 27)) | (u32(1) << Int((value >> 22) & 31))
}

// Returns the position of every value that's repeated, and of a few others, with the value in the
// high half of the word.
simd fn Bucket.candidates(self, edit scratch: List<u32>) -> List<u64> {
  simd512.enable()
  simd.enable_gathers()
  scratch.grow_to(1 << max(u64(@size).bit_width() - 1, 0), 0)
  edit filter = scratch[..]
  last_word = u32(filter.size - 1)
  values_in_use = @values[..@size]
  var seen_before = List<u32>()
  filter.fill(0)
  for value in values_in_use {
    edit word = filter[Int(value & last_word)]
    if filter_bits(value) & ~word == 0 { seen_before.push(value) }
    word |= filter_bits(value)
  }

  // A second filter has just those. It's far smaller, so it's quick to test every value against.
  edit second = filter[..max(filter.size / 8, 1)]
  last_of_second = u32(second.size - 1)
  second.fill(0)
  for value in seen_before { second[Int(value & last_of_second)] |= filter_bits(value) }

  var candidates = List<u64>()
  for first in 0..@size by lanes {
    var values = [u32(0); lanes], words = [u32(0); lanes]
    row = @values[first..first + lanes]
    for k in 0..lanes { values[k] = row[k] }
    for k in 0..lanes { words[k] = second[Int(values[k] & last_of_second)] }
    var found = u64(masks.bitmask_x16(k => filter_bits(values[k]) & ~words[k] == 0))
    while found != 0 {
      at = first + masks.first_set_bit(found)
      if at < @size { candidates.push((u64(@values[at]) << 32) | u64(u32(at))) }
      found = masks.clear_first_set_bit(found)
    }
  }

  candidates
}

// A fingerprint that this piece has, and that's there again, in this piece or another.
pub data Match { piece: Size, fingerprint: u64 }

fn Bucket.matches(self, number: Size, pieces: [Size], edit scratch: List<u32>) -> List<Match> {
  var candidates = @candidates(edit scratch), found = List<Match>()
  numbers.sort_u64s(edit candidates)
  for alike in candidates.chunks_by(candidate => candidate >> 32) {
    if alike.size == 1 { continue }
    for candidate in alike {
      piece = pieces[@ends.partition_point(end => end <= u32.wrap(candidate))]
      found.push(Match { piece, fingerprint: (u64(number) << 32) | (candidate >> 32) })
    }
  }

  found
}

// A job uses its scratch space for this many buckets.
const job_size = 16

pub fn matches(all: [Fingerprints]) -> List<Match> {
  pieces = all.map(one => one.piece)
  parallel
    .filled_by(bucket_count / job_size, job => {
      var found = List<Match>(), scratch = List<u32>()
      var buckets = [Bucket {}, Bucket {}, Bucket {}, Bucket {}]
      for first in job * job_size..(job + 1) * job_size by group_size {
        collect(edit buckets, all, first)
        for at, bucket in buckets {
          found.append(bucket.matches(first + at, pieces, edit scratch))
        }
      }

      found
    })
    .flatten()
}
