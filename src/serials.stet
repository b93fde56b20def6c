// Finds the serials that may be repeated, from 40 bits of each one's hash. Eight of those pick a
// bucket, so a serial takes four bytes. Ten million different serials have some 45 false matches,
// which the reader clears by looking at those few pieces again.
part candidates, proofs/serials

import masks
import parallel
import xxh
import cpu/simd
import cpu/simd512
import sorted/numbers
import ./cells { Column, block_rows }
import ./input { InDoubt }
import ./keys { Key, Words, lanes }

const bucket_count = 256

// A bucket is copied in runs of this many, which is usually all that a piece has in it.
const run = 32

inline fn mix(head: u64, tail: u64) -> u64 {
  first = head *% 0x9e37_79b9_7f4a_7c15
  second = ((first ^ (first >> 32)) +% tail) *% 0xc2b2_ae3d_27d4_eb4f
  (second ^ (second >> 32)) *% 0xd6e8_feb8_6659_fd93
}

fn serial_hash(serial: [u8]) -> u64 {
  if serial.size > keys.max_size { return xxh.xxh64(serial, 0) }
  key = Key.of(serial)
  mix(key.head, key.tail)
}

// Whether the cell has a serial, and this is its hash.
spec fn is_hash_of(hash: u64, cell: [u8]) -> Bool {
  opaque
  cells.content_of(cell).size > 0 and hash == serial_hash(cells.content_of(cell))
}

fn hash_of(cell: [u8]) -> u64 {
  claim if succeeds { is_hash_of(result, cell) }

  serial = cells.content(cell)
  if serial.is_empty() { fail InDoubt {} }
  serial_hash(serial)
}

// With its top bit flipped, a byte that may be part of a quote or a space sorts before this.
const least_bare = '#' ^ 0x80

// Returns the lesser of a cell's first and last bytes, with their top bits flipped.
inline fn least_end(head: u64, tail: u64, size: Int) -> u64 {
  claim every cell: List<u8> {
    if cell.size == size and size > 0 and Key { head, tail }.is_of(cell) {
      (result >= least_bare) == cells.is_bare(cell)
    }
  }

  last_word = if size > 8 { tail } else { head }
  min((head & 0xff) ^ 0x80, ((last_word >> (8 * ((size - 1) & 7))) & 0xff) ^ 0x80)
}

// Writes the hashes from row `first` on, and returns a bit for each that has to be done again.
inline fn hash_lanes(column: Column, first: Size, edit hashes: [u64]) -> u16 {
  require hashes.size == lanes
  claim every k in 0..lanes {
    if column.has(first + k) and not has_bit(result, k) {
      is_hash_of(hashes[k], column.cell(first + k))
    }
  }

  sizes = keys.sizes_at(column, first)
  (heads, tails) = (keys.heads_at(column, first, sizes), keys.tails_at(column, first, sizes))
  for k in 0..lanes { hashes[k] = mix(heads[k], tails[k]) }

  var least: Words = [0; lanes]
  for k in 0..lanes { least[k] = least_end(heads[k], tails[k], Int(sizes[k])) }
  prove every k in 0..lanes {
    if column.has(first + k) and 0 < sizes[k] <= keys.max_size and least[k] >= least_bare {
      is_hash_of(hashes[k], column.cell(first + k))
    }
  } by {
    bare_serial(Key { head: heads[k], tail: tails[k] }, column.cell(first + k))
  }

  misfits = masks.bitmask_x16(k => (sizes[k] == 0) | (sizes[k] > keys.max_size))
  misfits | masks.bitmask_x16(k => least[k] < least_bare)
}

// Writes the hash of each cell's serial. Fails if one is empty.
pub simd fn hash_column(column: Column, edit hashes: [u64]) {
  require hashes.size == block_rows

  // A serial has one hash, however it's quoted or spaced.
  claim every row in 0..block_rows {
    if succeeds and column.has(row) { is_hash_of(hashes[row], column.cell(row)) }
  }

  simd512.enable()
  simd.enable_gathers()
  var odd: u64 = 0
  for first in 0..block_rows by lanes {
    invariant every row in 0..first {
      if column.has(row) and not has_bit(odd, row) { is_hash_of(hashes[row], column.cell(row)) }
    }

    odd |= u64(hash_lanes(column, first, edit hashes[first..first + lanes])) << first
  }

  while odd != 0 {
    invariant every row in 0..block_rows {
      if column.has(row) and not has_bit(odd, row) { is_hash_of(hashes[row], column.cell(row)) }
    }

    row = masks.first_set_bit(odd)
    hashes[row] = hash_of(column.cell(row))
    odd = masks.clear_first_set_bit(odd)
  }
}

pub fn fingerprint(hash: u64) -> u64 { hash >> 24 }

// One piece's fingerprints. Bucket b has the low bits at `starts[b]..starts[b + 1]`.
pub type Fingerprints { piece: Size, starts: [u16; bucket_count + 1], low_bits: List<u32> }

spec fn Fingerprints.bucket(self, number: Int) -> [u32] {
  if not 0 <= number < bucket_count { return [] }
  (start, end) = (Int(@starts[number]), Int(@starts[number + 1]))
  if start <= end <= @low_bits.size { @low_bits[start..end] } else { [] }
}

// How many of the piece's serials have this fingerprint.
pub spec fn Fingerprints.count_of(self, print: u64) -> Int {
  @bucket(Int(print >> 32)).count_of(u32.wrap(print))
}

// Returns where each bucket starts, and where the last one ends.
fn bucket_starts(hashes: [u64]) -> [u16; bucket_count + 1] {
  require hashes.size <= u16.max_value()
  claim every bucket in 0..bucket_count {
    result[bucket + 1] == result[bucket] + in_bucket(hashes, bucket)
  }

  claim every b in 0..=bucket_count {
    every a in 0..b { result[a] <= result[b] }
  }

  claim result[bucket_count] == hashes.size

  var counts = [0; bucket_count]
  for done, hash in hashes {
    invariant every bucket in 0..bucket_count {
      counts[bucket] == in_bucket(hashes[..done], bucket)
    }

    invariant counts.sum() == done

    counts[Int(hash >> 56)] += 1
  }

  var starts = [u16(0); bucket_count + 1], total = 0
  for bucket, count in counts {
    invariant total == counts[..bucket].sum() and starts[bucket] == total
    invariant every b in 0..bucket { starts[b + 1] == starts[b] + counts[b] }

    total += count
    starts[bucket + 1] = u16(total)
  }

  starts
}

pub fn Fingerprints.of(piece: Size, hashes: [u64]) -> Fingerprints {
  require hashes.size <= u16.max_value()
  claim result.piece == piece
  claim every print: u64 {
    result.count_of(print) == hashes.count(hash => fingerprint(hash) == print)
  }

  starts = bucket_starts(hashes)
  var next = [0; bucket_count], low_bits = List<u32>.filled(hashes.size + run, 0)
  for bucket in 0..bucket_count { next[bucket] = Int(starts[bucket]) }
  for done, hash in hashes {
    invariant every bucket in 0..bucket_count {
      next[bucket] == starts[bucket] + in_bucket(hashes[..done], bucket)
        and starts[bucket] <= next[bucket] <= starts[bucket + 1]
    }

    invariant every bucket in 0..bucket_count {
      low_bits[Int(starts[bucket])..next[bucket]] == low_bits_in(hashes[..done], bucket)
    }

    proof one_more_hash(hashes, done)
    edit at = next[Int(hash >> 56)]
    low_bits[at] = u32.wrap(fingerprint(hash))
    at += 1
  }

  prove every print: u64 {
    low_bits_in(hashes, Int(print >> 32)).count_of(u32.wrap(print))
      == hashes.count(hash => fingerprint(hash) == print)
  } by {
    low_bits_count(hashes, print)
  }

  Fingerprints { piece, starts, low_bits }
}

// One bucket of every piece. The first `size` values are in use, and the nth piece's end at
// `ends[n]`.
data Bucket { values: List<u32> = [], size: Size = 0, ends: List<Size> = [] }

spec fn Bucket.start(self, n: Int) -> Int {
  if 0 < n <= @ends.size { @ends[n - 1] } else { 0 }
}

spec fn Bucket.is_valid(self) -> Bool {
  @size <= @values.size and @size == @start(@ends.size) and every n in 0..@ends.size {
    @ends[n] <= @size and every m in 0..n { @ends[m] <= @ends[n] }
  }
}

// Whether it has just what these pieces have in the bucket of this number.
spec fn Bucket.is_from(self, all: [Fingerprints], number: Int) -> Bool {
  opaque
  @is_valid()
    and @ends.size == all.size
    and every n in 0..all.size { @values[@start(n)..@ends[n]] == all[n].bucket(number) }
}

// Neighboring buckets share pages and cache lines, so this many are collected together.
const group_size = 4

simd fn collect(edit buckets: [Bucket; group_size], all: [Fingerprints], first: Size) {
  require first + group_size <= bucket_count
  claim every at, bucket in buckets { bucket.is_from(all, first + at) }

  simd512.enable()
  for edit bucket in buckets {
    bucket.size = 0
    bucket.ends.clear()
  }

  for n, one in all {
    if all.get(n + 16) is some(later) { later.starts.prefetch(first) }
    if all.get(n + 8) is some(later) {
      for line in 0..5 { later.low_bits.prefetch(later.starts[first] + 16 * line) }
    }

    for at, edit bucket in buckets {
      invariant every i in 0..group_size {
        buckets[i].is_from(all[..if i < at { n + 1 } else { n }], first + i)
      }

      spec before = bucket
      (start, end) = (Int(one.starts[first + at]), Int(one.starts[first + at + 1]))
      bucket.add(one.low_bits[start..], end - start)
      proof one_more_piece(before, bucket, all, n, first + at)
    }
  }
}

spec fn Bucket.extends(self, before: Bucket, values: [u32]) -> Bool {
  @size == before.size + values.size
    and @size <= @values.size
    and before.size <= before.values.size
    and @ends == before.ends + [@size]
    and @values[..before.size] == before.values[..before.size]
    and @values[before.size..@size] == values
}

inline fn Bucket.add(edit self, values: [u32], count: Size) {
  require count <= values.size, @size <= @values.size
  claim @extends(old self, values[..count])

  if @values.size < @size + count + run { @values.grow_by(count + 4096, 0) }
  var at: Size = 0
  while at < count {
    copy_run(values[at..at + run], edit @values[@size + at..@size + at + run])
    at += run
  }

  @size += count
  @ends.push(@size)
}

inline fn copy_run(from: [u32], edit to: [u32]) {
  require from.size == run, to.size == run
  claim to == from

  for k in 0..run { to[k] = from[k] }
}

// A fingerprint that this piece has, and that's there again, in this piece or another.
pub data Match { piece: Size, fingerprint: u64 }

// Returns the number of the piece that a position came from.
fn Bucket.source_of(self, at: Int) -> Size {
  proved require @is_valid()
  claim every n in 0..@ends.size {
    if @start(n) <= at < @ends[n] { result == n }
  }

  @ends.partition_point(end => end <= at)
}

fn Bucket.matches(self, number: u8, pieces: [Size], edit scratch: List<u32>) -> List<Match> {
  proved require @is_valid() and pieces.size == @ends.size
  claim every n in 0..@ends.size {
    every at in @start(n)..@ends[n] {
      if is_repeated(@values[..@size], at) {
        result.has(Match { piece: pieces[n], fingerprint: candidate_of(u32(number), @values[at]) })
      }
    }
  }

  alike = alike_in(@candidates(edit scratch))
  prove every at in 0..@size {
    if is_repeated(@values[..@size], at) { lists(alike, @values, at) }
  }

  var found = List<Match>()
  for done, candidate in alike {
    invariant every n in 0..@ends.size {
      every at in @start(n)..@ends[n] {
        if lists(alike[..done], @values, at) {
          found.has(Match { piece: pieces[n], fingerprint: candidate_of(u32(number), @values[at]) })
        }
      }
    }

    piece = pieces[@source_of(Int(candidate % (1 << 32)))]
    found.push(Match { piece, fingerprint: candidate_of(u32(number), u32(candidate >> 32)) })
  }

  found
}

// A job uses its scratch space for this many buckets.
const job_size = 16

// Whether the nth piece has this fingerprint twice, or shares it with another piece.
pub spec fn is_twice(all: [Fingerprints], n: Int, print: u64) -> Bool {
  0 <= n < all.size
    and all[n].count_of(print) > 0
    and (all[n].count_of(print) > 1
      or any m in 0..all.size { m != n and all[m].count_of(print) > 0 })
}

// Whether it has every match in the buckets `from..to`.
spec fn covers(found: [Match], all: [Fingerprints], from: Int, to: Int) -> Bool {
  every n in 0..all.size {
    every print: u64 {
      if from <= print >> 32 < to and is_twice(all, n, print) {
        found.has(Match { piece: all[n].piece, fingerprint: print })
      }
    }
  }
}

fn matches_from(all: [Fingerprints], pieces: [Size], start: Size) -> List<Match> {
  proved require pieces == all.map(one => one.piece)
  claim covers(result, all, start, start + job_size)

  var found = List<Match>(), scratch = List<u32>()
  var buckets = [Bucket {}, Bucket {}, Bucket {}, Bucket {}]
  for group in 0..job_size / group_size {
    first = start + group * group_size
    collect(edit buckets, all, first)
    for at, bucket in buckets {
      invariant covers(found, all, start, first + at)

      of_bucket = bucket.matches(u8(first + at), pieces, edit scratch)
      prove covers(of_bucket, all, first + at, first + at + 1) by {
        prove every n in 0..all.size {
          every print: u64 {
            if print >> 32 == first + at and is_twice(all, n, print) {
              of_bucket.has(Match { piece: all[n].piece, fingerprint: print })
            }
          }
        } by {
          repeat_is_in_bucket(bucket, all, n, print)
        }
      }

      found.append(of_bucket)
    }
  }

  found
}

pub fn matches(all: [Fingerprints]) -> List<Match> {
  // No repeat is missed, in any of the pieces that have it.
  claim every n in 0..all.size {
    every print: u64 {
      if is_twice(all, n, print) {
        result.has(Match { piece: all[n].piece, fingerprint: print })
      }
    }
  }

  pieces = all.map(one => one.piece)
  by_job =
    parallel.filled_by(bucket_count / job_size, job => matches_from(all, pieces, job * job_size))
  var found = List<Match>()
  for job, of_job in by_job {
    invariant covers(found, all, 0, job * job_size)

    found.extend(of_job)
  }

  found
}
