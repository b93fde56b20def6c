// The running totals of every batch in every hall. All cores share them, in shards that each have a
// lock and some of the batches. Drives reach a shard in bulk, by way of backlog.stet.
part listing, proofs/shards

import masks
import parallel
import cpu/simd
import cpu/simd512
import ./bands
import ./figures { Figure }
import ./lane_sums { LaneSums, Packed, figure_in, part_of }
import ./totals { Batch, Placement, Sheet, Totals, batch_figure, hall_figure }

pub const count = 64

// The fast reader leaves a fleet with more batches or halls than these to the plain one.
const hall_bits = 20
const max_halls = 1 << hall_bits
const max_batches = count << 20

// A drive's batch within its shard, its hall, and its service in the low 24 bits.
pub type Entry = u64

pub type BatchId = u32 where it < max_batches
pub type HallId = u32 where it < max_halls

pub inline fn shard_of(batch: BatchId) -> u32 { batch % count }

pub inline fn entry_of(batch: BatchId, hall: HallId, drive: Packed) -> Entry {
  // The three fields don't run into each other.
  claim batch_of(key_of(result)) * count + shard_of(batch) == batch
  claim hall_of(key_of(result)) == hall and service_of(result) == drive

  (((u64(batch / count) << hall_bits) | u64(hall)) << 24) | u64(drive)
}

fn key_of(entry: Entry) -> u64 { entry >> 24 }

fn batch_of(key: u64) -> Int { Int(key >> hall_bits) }

fn hall_of(key: u64) -> Int { Int(key % max_halls) }

type SlotBits = Int where 0 < it < 64

// `slots` is a hash table of positions in the other lists. Their first item matches no key, so 0
// marks a free slot. When a key's sums are full, it gets another position.
pub locked type Shard {
  slot_bits: SlotBits = 1,
  slots: List<u32> = [0, 0],
  keys: List<u64> = [u64.max_value()],
  sums: List<LaneSums> = [lane_sums.empty],
}
  claim @keys.size == @sums.size and @keys.size > 0 and @keys[0] == u64.max_value()
  claim every sums in @sums { lane_sums.is_sound(sums) }

// A figure of the drives that have this key.
spec fn figure_at(keys: [u64], sums: [LaneSums], key: u64, figure: Figure) -> Int {
  opaque

  require keys.size == sums.size

  range_list(0, keys.size).sum(at => if keys[at] == key { figure_in(sums[at], figure) } else { 0 })
}

spec fn Shard.figure(self, key: u64, figure: Figure) -> Int { figure_at(@keys, @sums, key, figure) }

spec fn entry_part(entry: Entry, key: u64, figure: Figure) -> Int {
  opaque
  if key_of(entry) == key { part_of(figure, service_of(entry)) } else { 0 }
}

spec fn figure_of(entries: [Entry], key: u64, figure: Figure) -> Int {
  entries.sum(entry => entry_part(entry, key, figure))
}

pub fn Shard.new() -> Shard {
  claim every key: u64, figure: Figure { result.figure(key, figure) == 0 }

  Shard {}
}

// The first Int picks the shard.
pub port Shards {
  add(shard: Int, entries: [Entry])
}

pub Shard is Shards {
  fn add(edit self, _shard: Int, entries: [Entry]) {
    // Each drive is added once, to the figures of its own batch and hall, and to no others.
    claim every key: u64, figure: Figure {
      @figure(key, figure) == (old self).figure(key, figure) + figure_of(entries, key, figure)
    }

    @add_entries(entries)
  }
}

// A key's first slot is the top bits of this.
inline fn hash(key: u64) -> u64 { key *% 0x9e37_79b9_7f4a_7c15 }

// Returns the slot that has this key, or else a free one.
inline fn Shard.slot_of(self, key: u64) -> Size {
  claim result < @slots.size
  claim @slots[result] == 0 or @keys.get(Int(@slots[result])) == key

  var slot = Int(hash(key) >> (64 - @slot_bits))
  while @keys[Int(@slots[slot])] != key and @slots[slot] != 0 {
    slot = if slot + 1 < @slots.size { slot + 1 } else { 0 }
  }

  slot
}

// Returns the position of sums that have this key and room for a drive.
fn Shard.find_room(edit self, key: u64) -> u32 {
  claim result < @keys.size and @keys[Int(result)] == key
  claim lane_sums.drives(@sums[Int(result)]) < lane_sums.max_drives
  claim (old @keys).is_prefix_of(@keys)
  claim every other: u64, figure: Figure {
    @figure(other, figure) == (old self).figure(other, figure)
  }

  proof lane_sums.empty_has_nothing()
  if @keys.size * 3 > @slots.size {
    @slot_bits += 1
    @slots = List.filled(1 << @slot_bits, 0)
    for at in 1..@keys.size { @slots[@slot_of(@keys[at])] = u32(at) }
  }

  slot = @slot_of(key)
  if @slots[slot] == 0 or lane_sums.drives(@sums[Int(@slots[slot])]) == lane_sums.max_drives {
    @slots[slot] = u32(@keys.size)
    @keys.push(key)
    @sums.push(lane_sums.empty)
  }

  @slots[slot]
}

// Memory is much quicker to read in order than at random.
inline fn prefetch_all<T: Any>(items: [T], per_line: Size) {
  for at in 0..items.size by per_line { items.prefetch(at) }
}

const lanes = 16
const block_size = 64

// Writes the position in each entry's first slot, and returns a bit for each that's another key's.
inline fn Shard.try_first_slots(self, block: [Entry], edit places: [u32; block_size]) -> u64 {
  require block.size <= block_size
  claim every at, entry in block {
    has_bit(result, at) or @keys.get(Int(places[at])) == key_of(entry)
  }

  (slots, known_keys, shift) = (@slots[..], @keys[..], 64 - @slot_bits)
  var missed: u64 = 0, first: Size = 0
  while first < block.size {
    row = block[first..first + lanes]
    var tried = [u64(0); lanes], found = [u32(0); lanes], other = [u64(0); lanes]
    for k in 0..lanes { tried[k] = hash(key_of(row[k])) >> shift }
    for k in 0..lanes { found[k] = slots[Int(tried[k])] }
    for k in 0..lanes { other[k] = known_keys[Int(found[k])] ^ key_of(row[k]) }
    for k in 0..lanes { places[first + k] = found[k] }
    prove every k in 0..lanes {
      other[k] != 0 or known_keys.get(Int(places[first + k])) == key_of(block[first + k])
    }

    missed |= u64(masks.bitmask_x16(k => other[k] != 0)) << first
    first += lanes
  }

  missed
}

// Writes the position of each entry's sums. Those may be full.
inline fn Shard.find_block(edit self, block: [Entry], edit places: [u32; block_size]) {
  claim every at, entry in block {
    at < block_size and @keys.get(Int(places[at])) == key_of(entry)
  }

  claim every key: u64, figure: Figure { @figure(key, figure) == (old self).figure(key, figure) }

  var missed = @try_first_slots(block, edit places)
  while missed != 0 {
    invariant every at, entry in block {
      at < block_size and (has_bit(missed, at) or @keys.get(Int(places[at])) == key_of(entry))
    }

    at = masks.first_set_bit(missed)
    missed = masks.clear_first_set_bit(missed)
    places[at] = @slots[@slot_of(key_of(block[at]))]
    if places[at] == 0 { places[at] = @find_room(key_of(block[at])) }
  }
}

simd fn Shard.add_entries(edit self, entries: [Entry]) {
  claim every key: u64, figure: Figure {
    @figure(key, figure) == (old self).figure(key, figure) + figure_of(entries, key, figure)
  }

  simd512.enable()
  simd.enable_gathers()
  if @keys.size < entries.size {
    prefetch_all(@slots, 16)
    prefetch_all(@keys, 8)
    for sums in @sums { lane_sums.prefetch(sums) }
  }

  whole = entries.size - entries.size % lanes
  var places = [u32(0); block_size]
  for first in 0..whole by block_size {
    invariant every key: u64, figure: Figure {
      @figure(key, figure)
        == (old self).figure(key, figure) + figure_of(entries[..min(first, whole)], key, figure)
    }

    for at in 0..block_size by 8 { entries.prefetch(first + 4 * block_size + at) }
    block = entries[first..min(first + block_size, whole)]
    @find_block(block, edit places)
    full = add_where_room(@keys, edit @sums, block, places)
    @add_chosen(block, full)
  }

  for at, entry in entries[whole..] {
    invariant every key: u64, figure: Figure {
      @figure(key, figure)
        == (old self).figure(key, figure) + figure_of(entries[..whole + at], key, figure)
    }

    @add_entry(entry)
  }
}

// Adds each entry to the sums at its place, and returns a bit for each that found them full.
inline fn add_where_room(
  keys: [u64],
  edit sums: [LaneSums],
  block: [Entry],
  places: [u32; block_size],
) -> u64 {
  proved require keys.size == sums.size and every one in sums { lane_sums.is_sound(one) }
  proved require every at, entry in block {
    at < block_size and keys.get(Int(places[at])) == key_of(entry)
  }

  claim every one in sums { lane_sums.is_sound(one) }
  claim every key: u64, figure: Figure {
    figure_at(keys, sums, key, figure) + figure_of_bits(block, result, key, figure)
      == figure_at(keys, old sums, key, figure) + figure_of(block, key, figure)
  }

  var full: u64 = 0
  for at, entry in block {
    invariant every k in at..64 { not has_bit(full, k) }
    invariant every key: u64, figure: Figure {
      figure_at(keys, sums, key, figure) + figure_of_bits(block, full, key, figure)
        == figure_at(keys, old sums, key, figure) + figure_of(block[..at], key, figure)
    }

    spec before = sums
    edit of_key = sums[Int(places[at])]
    if lane_sums.drives(of_key) < lane_sums.max_drives {
      lane_sums.add(edit of_key, service_of(entry))
      proof added_at(keys, before, sums, Int(places[at]), entry)
    } else {
      proof one_more_bit(block, full, at, full | (u64(1) << at))
      full |= u64(1) << at
    }
  }

  full
}

// Adds the entries whose bits are set.
inline fn Shard.add_chosen(edit self, block: [Entry], bits: u64) {
  claim every key: u64, figure: Figure {
    @figure(key, figure)
      == (old self).figure(key, figure) + figure_of_bits(block, bits, key, figure)
  }

  var rest = bits
  while rest != 0 {
    invariant every key: u64, figure: Figure {
      @figure(key, figure) + figure_of_bits(block, rest, key, figure)
        == (old self).figure(key, figure) + figure_of_bits(block, bits, key, figure)
    }

    @add_entry(block[masks.first_set_bit(rest)])
    proof one_more_bit(block, masks.clear_first_set_bit(rest), masks.first_set_bit(rest), rest)
    rest = masks.clear_first_set_bit(rest)
  }

  proof no_bits(block)
}

inline fn Shard.add_entry(edit self, entry: Entry) {
  claim every key: u64, figure: Figure {
    @figure(key, figure) == (old self).figure(key, figure) + entry_part(entry, key, figure)
  }

  at = @find_room(key_of(entry))
  spec before = @sums
  lane_sums.add(edit @sums[Int(at)], service_of(entry))
  proof added_at(@keys, before, @sums, Int(at), entry)
}

fn service_of(entry: Entry) -> Packed { u32(entry % (1 << 24)) }
