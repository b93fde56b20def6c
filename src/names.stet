// Numbers the names of batches and halls. Each core numbers the spellings that it meets, with no
// lock, and after each piece it asks a shared registry which names the new ones are.
import masks
import cpu/simd
import cpu/simd512
import ./cells { Column, block_rows }
import ./input { InDoubt }
import ./keys { Key, Words, lanes }

// Gives each name an id, counting from 0.
pub port type Registry { ids: Map<Text, u32> = Map() }

pub fn Registry.new() -> Registry { Registry {} }

pub fn Registry.ids_of(edit self, names: [Text]) -> List<u32> {
  names.map(name => {
    unused = u32(@ids.size)
    @ids.get_or_insert(name, unused)
  })
}

// Returns the names in the order of their ids.
pub fn Registry.names(self) -> List<Text> { @ids.keys() }

// No cell begins with this word, since UTF-8 has no byte 0xfe.
const no_head: u64 = 0xfe

// A table with few names is still this large, so that they seldom share a slot.
const min_slot_bits = 12

type SlotBits = Int where min_slot_bits <= it <= 32

// A block that's being looked up: each row's key and first slot.
data Lookup {
  too_long: u64 = 0,
  heads: [u64; block_rows] = [0; block_rows],
  tails: [u64; block_rows] = [0; block_rows],
  slots: [u32; block_rows] = [0; block_rows],
}

// `slots` is a hash table of numbers, by which the other lists are indexed. Number 0 matches no
// cell, and marks a free slot. Until `has_wide`, every tail has been blank.
pub type Spellings {
  slot_bits: SlotBits = min_slot_bits,
  slots: List<u32> = List.filled(1 << min_slot_bits, 0),
  heads: List<u64> = [no_head],
  tails: List<u64> = [keys.blank],
  has_wide: Bool = false,
  long_ones: Map<List<u8>, u32> = Map(),
  unregistered: List<Text> = [],
  lookup: Lookup = Lookup {},
}

pub fn Spellings.new() -> Spellings { Spellings {} }

// A key's first slot is the top bits of this.
inline fn hash(head: u64, tail: u64) -> u64 {
  mixed = (head +% tail.rotate_left(23)) *% 0xc2b2_ae3d_27d4_eb4f
  ((mixed ^ (mixed >> 32)) +% tail) *% 0x9e37_79b9_7f4a_7c15
}

// Returns the slot that has this key, or else a free one.
inline fn Spellings.slot_of(self, key: Key) -> Size {
  var slot = Int(hash(key.head, key.tail) >> (64 - @slot_bits))
  loop {
    number = Int(@slots[slot])
    if (@heads[number] == key.head and @tails[number] == key.tail) or number == 0 { return slot }
    slot = if slot + 1 < @slots.size { slot + 1 } else { 0 }
  }
}

fn Spellings.grow(edit self) {
  @slot_bits += 1
  @slots = List.filled(1 << @slot_bits, 0)
  for number, head in @heads {
    if head != no_head {
      @slots[@slot_of(Key { head, tail: @tails[number] })] = u32(number)
    }
  }
}

fn Spellings.add(edit self, cell: [u8], key: Key) -> u32 {
  name = cells.content(cell).utf8() else fail InDoubt {}
  if name.is_empty() { fail InDoubt {} }
  @unregistered.push(if name.has('"') { name.replace("\"\"", "\"") } else { name })
  @heads.push(key.head)
  @tails.push(key.tail)
  u32(@heads.size - 1)
}

fn Spellings.add_short(edit self, cell: [u8], key: Key) -> u32 {
  if @heads.size * 3 > @slots.size { @grow() }
  slot = @slot_of(key)
  @slots[slot] = @add(cell, key)
  @slots[slot]
}

fn Spellings.number_long(edit self, cell: [u8]) -> u32 {
  if @long_ones.get(cell) is some(number) { return number }
  number = @add(cell, Key { head: no_head, tail: keys.blank })
  @long_ones[copy cell] = number
  number
}

fn Spellings.number_any(edit self, cell: [u8]) -> u32 {
  if cell.size > keys.max_size { return @number_long(cell) }
  key = Key.of(cell)
  known = @slots[@slot_of(key)]
  if known != 0 { known } else { @add_short(cell, key) }
}

inline fn Spellings.read_keys(edit self, column: Column) {
  edit lookup = @lookup
  shift = 64 - @slot_bits
  lookup.too_long = 0
  for first in 0..column.size by lanes {
    sizes = keys.sizes_at(column, first)
    heads = keys.heads_at(column, first, sizes)
    var tails = [keys.blank; lanes]
    if masks.bitmask_x16(k => sizes[k] > 8) != 0 {
      tails = keys.tails_at(column, first, sizes)
      lookup.too_long |= u64(masks.bitmask_x16(k => sizes[k] > keys.max_size)) << first
      @has_wide = true
    }

    for k in 0..lanes { lookup.heads[first + k] = heads[k] }
    for k in 0..lanes { lookup.tails[first + k] = tails[k] }
    for k in 0..lanes {
      lookup.slots[first + k] = u32(hash(heads[k], tails[k]) >> shift)
    }
  }
}

// Writes the number in each key's first slot, and returns a bit for each that's another key's. Each
// table has a loop of its own, so that its cache misses overlap.
inline fn Spellings.try_first_slots(self, size: Size, edit numbers: [u32; block_rows]) -> u64 {
  (lookup, slots, heads, tails) = (@lookup, @slots[..], @heads[..], @tails[..])
  for first in 0..size by lanes {
    var found = [u32(0); lanes]
    for k in 0..lanes { found[k] = lookup.slots[first + k] }
    for k in 0..lanes { found[k] = slots[Int(found[k])] }
    for k in 0..lanes { numbers[first + k] = found[k] }
  }

  var missed: u64 = 0
  for first in 0..size by lanes {
    var found = [u32(0); lanes], other: Words = [0; lanes]
    for k in 0..lanes { found[k] = numbers[first + k] }
    for k in 0..lanes { other[k] = heads[Int(found[k])] }
    for k in 0..lanes { other[k] ^= lookup.heads[first + k] }
    if @has_wide {
      var known: Words = [0; lanes]
      for k in 0..lanes { known[k] = tails[Int(found[k])] }
      for k in 0..lanes { other[k] |= known[k] ^ lookup.tails[first + k] }
    }

    missed |= u64(masks.bitmask_x16(k => other[k] != 0)) << first
  }

  missed
}

// Writes the number of each cell's spelling. Fails if a name is empty.
pub simd fn Spellings.number(edit self, column: Column, edit numbers: [u32; block_rows]) {
  simd512.enable()
  simd.enable_gathers()
  @read_keys(column)
  var missed = @try_first_slots(column.size, edit numbers)
  (lookup, slots, heads, tails) = (@lookup, @slots[..], @heads[..], @tails[..])

  // The rest try their next slots in rounds. With no branch on what they find, their loads overlap.
  var left = lookup.too_long, step = 1
  missed &= ~left
  while missed != 0 {
    var rest = replace(edit missed, 0)
    while rest != 0 {
      row = masks.first_set_bit(rest)
      rest = masks.clear_first_set_bit(rest)
      number = slots[(Int(lookup.slots[row]) + step) & (slots.size - 1)]
      numbers[row] = number
      tail = if @has_wide { tails[Int(number)] } else { keys.blank }
      is_other = (heads[Int(number)] != lookup.heads[row]) | (tail != lookup.tails[row])
      left |= u64(Int(number == 0)) << row
      missed |= u64(Int(is_other & (number != 0))) << row
    }

    step += 1
  }

  while left != 0 {
    row = masks.first_set_bit(left)
    left = masks.clear_first_set_bit(left)
    numbers[row] = @number_any(column.cell(row))
  }
}

// Brings `ids`, which has an item for each number, up to date. Fails if an id doesn't fit its type.
pub fn Spellings.register<Id>(
  edit self,
  edit ids: List<Id>,
  ids_of: fn([Text]) -> List<u32>,
  narrow: fn(u32) -> Id?,
) {
  if @unregistered.is_empty() { return }
  for id in ids_of(@unregistered) { ids.push(narrow(id) else fail InDoubt {}) }
  @unregistered.clear()
}
