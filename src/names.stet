// Numbers the names of batches and halls. Each core numbers the spellings that it meets, with no
// lock, and after each piece it asks a shared registry which names the new ones are.
import masks
import cpu/simd
import cpu/simd512
import ./cells { Column, block_rows }
import ./input { InDoubt }
import ./keys { Key, Keys }

// Gives each name an id, counting from 0.
pub port type Registry { ids: Map<Text, u32> = Map() }

pub fn Registry.new() -> Registry { Registry {} }

pub fn Registry.ids_of(edit self, names: [Text]) -> List<u32> {
  names.map(name => {
    unused = u32(@ids.size)
    @ids.get_or_insert(name, unused)
  })
}

// Returns the names in the order of their ids.
pub fn Registry.names(self) -> List<Text> { @ids.keys() }

// No cell begins with this word, since UTF-8 has no byte 0xfe.
const no_head: u64 = 0xfe

// A table with few names is still this large, so that they seldom share a slot.
const min_slot_bits = 12

type SlotBits = Int where min_slot_bits <= it < 64

// `slots` is a hash table of numbers, by which the other lists are indexed. Number 0 matches no
// cell, and marks a free slot. `ids` goes on with the ids of `unregistered`, once they're known.
pub type Spellings {
  slot_bits: SlotBits = min_slot_bits,
  slots: List<u32> = List.filled(1 << min_slot_bits, 0),
  heads: List<u64> = [no_head],
  tails: List<u64> = [keys.blank],
  has_wide: Bool = false,
  long_ones: Map<List<u8>, u32> = Map(),
  pub readonly ids: List<u32> = [0],
  unregistered: List<Text> = [],
  block: Keys = Keys {},
}

pub fn Spellings.new() -> Spellings { Spellings {} }

inline fn first_slot(head: u64, tail: u64, slot_bits: SlotBits) -> u64 {
  ((head ^ (tail *% 0xc2b2_ae3d_27d4_eb4f)) *% 0x9e37_79b9_7f4a_7c15) >> (64 - slot_bits)
}

// Returns the slot that has this key, or else a free one.
inline fn Spellings.slot_of(self, key: Key) -> Size {
  var slot = Int(first_slot(key.head, key.tail, @slot_bits))
  loop {
    number = Int(@slots[slot])
    if (@heads[number] == key.head and @tails[number] == key.tail) or number == 0 { return slot }
    slot = if slot + 1 < @slots.size { slot + 1 } else { 0 }
  }
}

fn Spellings.grow(edit self) {
  @slot_bits += 1
  @slots = List.filled(1 << @slot_bits, 0)
  for number, head in @heads {
    if head != no_head {
      @slots[@slot_of(Key { head, tail: @tails[number] })] = u32(number)
    }
  }
}

fn Spellings.add(edit self, cell: [u8], key: Key) -> u32 {
  name = cells.content(cell).utf8() else fail InDoubt {}
  if name.is_empty() { fail InDoubt {} }
  @unregistered.push(if name.has('"') { name.replace("\"\"", "\"") } else { name })
  @heads.push(key.head)
  @tails.push(key.tail)
  u32(@heads.size - 1)
}

fn Spellings.add_short(edit self, cell: [u8], key: Key) -> u32 {
  if @heads.size * 3 > @slots.size { @grow() }
  slot = @slot_of(key)
  @slots[slot] = @add(cell, key)
  if key.tail != keys.blank { @has_wide = true }
  @slots[slot]
}

fn Spellings.number_long(edit self, cell: [u8]) -> u32 {
  if @long_ones.get(cell) is some(number) { return number }
  number = @add(cell, Key { head: no_head, tail: keys.blank })
  @long_ones[copy cell] = number
  number
}

// Writes the number of each cell's spelling. Fails if a name is empty.
pub simd fn Spellings.number(edit self, column: Column, edit numbers: [u32; block_rows]) {
  simd512.enable()
  simd.enable_gathers()
  @block.read(column)

  // The vectors only try each key's first slot.
  var missed: u64 = 0
  if @block.is_wide or @has_wide {
    for k in 0..block_rows {
      numbers[k] = @slots[Int(first_slot(@block.heads[k], @block.tails[k], @slot_bits))]
    }

    missed = @block.too_long | masks.bitmask_x64(k => @tails[Int(numbers[k])] != @block.tails[k])
  } else {
    for k in 0..block_rows {
      numbers[k] = @slots[Int(first_slot(@block.heads[k], keys.blank, @slot_bits))]
    }
  }

  missed |= masks.bitmask_x64(k => @heads[Int(numbers[k])] != @block.heads[k])
  while missed != 0 {
    row = masks.first_set_bit(missed)
    missed = masks.clear_first_set_bit(missed)
    if @block.sizes[row] > keys.max_size {
      numbers[row] = @number_long(column.cell(row))
    } else {
      key = Key { head: @block.heads[row], tail: @block.tails[row] }
      known = @slots[@slot_of(key)]
      numbers[row] = if known != 0 { known } else { @add_short(column.cell(row), key) }
    }
  }
}

// Brings `ids` up to date. Fails if an id isn't below `limit`.
pub fn Spellings.register(edit self, limit: Int, ids_of: fn([Text]) -> List<u32>) {
  if @unregistered.is_empty() { return }
  ids = ids_of(@unregistered)
  if ids.any(id => Int(id) >= limit) { fail InDoubt {} }
  @ids.extend(ids)
  @unregistered.clear()
}
