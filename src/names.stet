// Numbers the names of batches and halls. Each core numbers the spellings that it meets, with no
// lock, and after each piece it asks a shared registry which names the new ones are.
import masks
import cpu/simd
import cpu/simd512
import ./cells { Column, block_rows }
import ./input { InDoubt }
import ./keys { Key, Words, lanes }
import ./shards

// Gives each name an id, counting from 0.
pub port type Registry { ids: Map<Text, u32> = Map() }
  claim every id, entry in @ids.entry_list() { entry.value == id }

pub fn Registry.new() -> Registry { Registry {} }

pub fn Registry.ids_of(edit self, names: [Text]) -> List<u32> {
  // Each name gets its own id, and keeps it.
  claim result.size == names.size
  claim every at, id in result { @ids.entry_list().get(Int(id))?.key == names[at] }
  claim (old @ids).entry_list().is_prefix_of(@ids.entry_list())

  var found = List<u32>()
  for name in names {
    unused = u32(@ids.size)
    found.push(@ids.get_or_insert(name, unused))
  }

  found
}

// Returns the names in the order of their ids.
pub fn Registry.names(self) -> List<Text> {
  claim result == @ids.entry_list().map(entry => entry.key)
  claim shards.are_distinct(result)

  @ids.keys()
}

// No cell begins with this word, since UTF-8 has no byte 0xfe.
const no_head: u64 = 0xfe

// A table with few names is still this large, so that they seldom share a slot.
const min_slot_bits = 12

type SlotBits = Int where min_slot_bits <= it <= 32

// A block that's being looked up: each row's key and first slot.
data Lookup {
  too_long: u64 = 0,
  heads: [u64; block_rows] = [0; block_rows],
  tails: [u64; block_rows] = [0; block_rows],
  slots: [u32; block_rows] = [0; block_rows],
}

// `slots` is a hash table of numbers, by which the other lists are indexed. Number 0 matches no
// cell, and marks a free slot. Until `has_wide`, every tail has been blank.
pub type Spellings {
  slot_bits: SlotBits = min_slot_bits,
  slots: List<u32> = List.filled(1 << min_slot_bits, 0),
  heads: List<u64> = [no_head],
  tails: List<u64> = [keys.blank],
  has_wide: Bool = false,
  long_ones: Map<List<u8>, u32> = Map(),
  unregistered: List<Text> = [],
  lookup: Lookup = Lookup {},
  written: ProofOnly<List<List<u8>>> = proof_only([[]]),
}
  claim @heads.size == @tails.size == @written.size and @heads.size > 0 and @heads[0] == no_head
  claim every number, cell in @written {
    @heads[number] == no_head
      or (is_text(cell) and Key { head: @heads[number], tail: @tails[number] }.is_of(cell))
  }
  claim @has_wide or every tail in @tails { tail == keys.blank }
  claim every cell, number in @long_ones { number > 0 and @written.get(Int(number)) == cell }

// UTF-8 has neither of the two highest bytes.
spec fn is_text(cell: [u8]) -> Bool {
  every byte in cell { byte < 0xfe }
}

// Whether this number was given to a cell that's written just like this one.
spec fn Spellings.is_number_of(self, number: u32, cell: [u8]) -> Bool {
  number > 0 and @written.get(Int(number)) == cell
}

spec fn Spellings.has_key(self, number: u32, key: Key) -> Bool {
  @heads.get(Int(number)) == key.head and @tails.get(Int(number)) == key.tail
}

// Whether it only differs from `before` by more spellings.
spec fn Spellings.extends(self, before: Spellings) -> Bool { before.written.is_prefix_of(@written) }

proof fn found_by_key(spellings: Spellings, number: u32, key: Key, cell: [u8]) {
  claim if spellings.has_key(number, key) and key.is_of(cell) and is_text(cell) {
    spellings.is_number_of(number, cell)
  }
}

pub fn Spellings.new() -> Spellings { Spellings {} }

// A key's first slot is the top bits of this.
inline fn hash(head: u64, tail: u64) -> u64 {
  mixed = (head +% tail.rotate_left(23)) *% 0xc2b2_ae3d_27d4_eb4f
  ((mixed ^ (mixed >> 32)) +% tail) *% 0x9e37_79b9_7f4a_7c15
}

// Returns the slot that has this key, or else a free one.
inline fn Spellings.slot_of(self, key: Key) -> Size {
  claim result < @slots.size and (@slots[result] == 0 or @has_key(@slots[result], key))

  var slot = Int(hash(key.head, key.tail) >> (64 - @slot_bits))
  loop {
    number = Int(@slots[slot])
    if (@heads[number] == key.head and @tails[number] == key.tail) or number == 0 { return slot }
    slot = if slot + 1 < @slots.size { slot + 1 } else { 0 }
  }
}

fn Spellings.grow(edit self) {
  claim @written == old @written

  @slot_bits += 1
  @slots = List.filled(1 << @slot_bits, 0)
  for number, head in @heads {
    if head != no_head {
      @slots[@slot_of(Key { head, tail: @tails[number] })] = u32(number)
    }
  }
}

fn Spellings.add(edit self, cell: [u8], key: Key) -> u32 {
  proved require key.head == no_head or key.is_of(cell)
  claim @extends(old self)
  claim if succeeds { @is_number_of(result, cell) }

  name = cells.content(cell).utf8() else fail InDoubt {}
  if name.is_empty() or cell.any(byte => byte >= 0xfe) { fail InDoubt {} }
  if key.tail != keys.blank { @has_wide = true }
  @written = proof_only(@written + [cell])
  @unregistered.push(if name.has('"') { name.replace("\"\"", "\"") } else { name })
  @heads.push(key.head)
  @tails.push(key.tail)
  u32(@heads.size - 1)
}

fn Spellings.add_short(edit self, cell: [u8], key: Key) -> u32 {
  proved require key.is_of(cell)
  claim @extends(old self)
  claim if succeeds { @is_number_of(result, cell) }

  if @heads.size * 3 > @slots.size { @grow() }
  slot = @slot_of(key)
  @slots[slot] = @add(cell, key)
  @slots[slot]
}

fn Spellings.number_long(edit self, cell: [u8]) -> u32 {
  claim @extends(old self)
  claim if succeeds { @is_number_of(result, cell) }

  if @long_ones.get(cell) is some(number) { return number }
  number = @add(cell, Key { head: no_head, tail: keys.blank })
  @long_ones[copy cell] = number
  number
}

fn Spellings.number_any(edit self, cell: [u8]) -> u32 {
  claim @extends(old self)
  claim if succeeds and is_text(cell) { @is_number_of(result, cell) }

  if cell.size > keys.max_size { return @number_long(cell) }
  key = Key.of(cell)
  known = @slots[@slot_of(key)]
  if known != 0 { known } else { @add_short(cell, key) }
}

spec fn Lookup.key(self, row: Int) -> Key {
  if 0 <= row < block_rows {
    Key { head: @heads[row], tail: @tails[row] }
  } else {
    Key { head: 0, tail: 0 }
  }
}

// Whether it has a row's key, unless that's too long to have one.
spec fn Lookup.has_row(self, column: Column, row: Int, has_wide: Bool) -> Bool {
  0 <= row < block_rows
    and (has_wide or @tails[row] == keys.blank)
    and (not column.has(row) or has_bit(@too_long, row) or @key(row).is_of(column.cell(row)))
}

// Returns whether any cell may have a tail.
inline fn Lookup.read_keys(edit self, column: Column, shift: Int) -> Bool {
  claim every row in 0..column.size { @has_row(column, row, result) }

  var is_wide = false, first: Size = 0
  @too_long = 0
  while first < column.size {
    sizes = keys.sizes_at(column, first)
    heads = keys.heads_at(column, first, sizes)
    var tails = [keys.blank; lanes]
    if masks.bitmask_x16(k => sizes[k] > 8) != 0 {
      tails = keys.tails_at(column, first, sizes)
      @too_long |= u64(masks.bitmask_x16(k => sizes[k] > keys.max_size)) << first
      is_wide = true
    } else {
      prove every k in 0..lanes { sizes[k] <= 8 }
    }

    prove every k in 0..lanes {
      not column.has(first + k)
        or has_bit(@too_long, first + k)
        or Key { head: heads[k], tail: tails[k] }.is_of(column.cell(first + k))
    }

    for k in 0..lanes { @heads[first + k] = heads[k] }
    for k in 0..lanes { @tails[first + k] = tails[k] }
    for k in 0..lanes { @slots[first + k] = u32(hash(heads[k], tails[k]) >> shift) }
    first += lanes
  }

  is_wide
}

// Whether a number has a row's key. Until `has_wide`, there's no need to look at the tails.
spec fn Spellings.fits(self, number: u32, row: Int) -> Bool {
  0 <= row < block_rows
    and @heads.get(Int(number)) == @lookup.heads[row]
    and (not @has_wide or @tails.get(Int(number)) == @lookup.tails[row])
}

// Writes the number in each key's first slot, and returns a bit for each that's another key's. Each
// table has a loop of its own, so that its cache misses overlap.
inline fn Spellings.try_first_slots(self, size: Size, edit numbers: [u32; block_rows]) -> u64 {
  require size <= block_rows
  claim every row in 0..size { has_bit(result, row) or @fits(numbers[row], row) }

  (lookup, slots, heads, tails) = (@lookup, @slots[..], @heads[..], @tails[..])
  for first in 0..size by lanes {
    var found = [u32(0); lanes]
    for k in 0..lanes { found[k] = lookup.slots[first + k] }
    for k in 0..lanes { found[k] = slots[Int(found[k])] }
    for k in 0..lanes { numbers[first + k] = found[k] }
  }

  var missed: u64 = 0, first: Size = 0
  while first < size {
    invariant first <= block_rows and first % lanes == 0

    var found = [u32(0); lanes], other: Words = [0; lanes]
    for k in 0..lanes { found[k] = numbers[first + k] }
    for k in 0..lanes { other[k] = heads[Int(found[k])] }
    for k in 0..lanes { other[k] ^= lookup.heads[first + k] }
    if @has_wide {
      var known: Words = [0; lanes]
      for k in 0..lanes { known[k] = tails[Int(found[k])] }
      for k in 0..lanes { other[k] |= known[k] ^ lookup.tails[first + k] }
    }

    prove every k in 0..lanes { other[k] != 0 or @fits(numbers[first + k], first + k) }
    missed |= u64(masks.bitmask_x16(k => other[k] != 0)) << first
    first += lanes
  }

  missed
}

// The rows whose bits are set try their next slots in rounds. With no branch on what they find,
// their loads overlap. Returns a bit for each that came to a free slot.
inline fn Spellings.try_later_slots(self, rows: u64, edit numbers: [u32; block_rows]) -> u64 {
  claim every row in 0..block_rows {
    has_bit(result, row)
      or if has_bit(rows, row) {
        @fits(numbers[row], row)
      } else {
        numbers[row] == (old numbers)[row]
      }
  }

  (lookup, slots, heads, tails) = (@lookup, @slots[..], @heads[..], @tails[..])
  var missed = rows, left: u64 = 0, step = 1
  while missed != 0 {
    var rest = replace(edit missed, 0)
    while rest != 0 {
      invariant every row in 0..block_rows {
        if has_bit(rows, row) {
          has_bit(rest, row)
            or has_bit(missed, row)
            or has_bit(left, row)
            or @fits(numbers[row], row)
        } else {
          not has_bit(rest, row) and not has_bit(missed, row) and numbers[row] == (old numbers)[row]
        }
      }

      row = masks.first_set_bit(rest)
      rest = masks.clear_first_set_bit(rest)
      number = slots[(Int(lookup.slots[row]) + step) & (slots.size - 1)]
      numbers[row] = number
      tail = if @has_wide { tails[Int(number)] } else { keys.blank }
      is_other = (heads[Int(number)] != lookup.heads[row]) | (tail != lookup.tails[row])
      left |= u64(Int(number == 0)) << row
      missed |= u64(Int(is_other & (number != 0))) << row
    }

    step += 1
  }

  left
}

// Writes the number of each cell's spelling. Fails if a name is empty.
pub simd fn Spellings.number(edit self, column: Column, edit numbers: [u32; block_rows]) {
  // No name is taken for another, whatever their hashes, and a number never changes its meaning.
  claim every row in 0..column.size {
    if succeeds and column.has(row) and is_text(column.cell(row)) {
      @is_number_of(numbers[row], column.cell(row))
    }
  }

  claim @extends(old self)

  simd512.enable()
  simd.enable_gathers()
  if @lookup.read_keys(column, 64 - @slot_bits) { @has_wide = true }
  missed = @try_first_slots(column.size, edit numbers)
  var left = @lookup.too_long | @try_later_slots(missed & ~@lookup.too_long, edit numbers)
  prove every row in 0..column.size {
    if not has_bit(left, row) and column.has(row) and is_text(column.cell(row)) {
      @is_number_of(numbers[row], column.cell(row))
    }
  } by {
    found_by_key(self, numbers[row], @lookup.key(row), column.cell(row))
  }

  while left != 0 {
    invariant every row in 0..column.size {
      if not has_bit(left, row) and column.has(row) and is_text(column.cell(row)) {
        @is_number_of(numbers[row], column.cell(row))
      }
    }

    row = masks.first_set_bit(left)
    left = masks.clear_first_set_bit(left)
    numbers[row] = @number_any(column.cell(row))
  }
}

// Brings `ids`, which has an item for each number, up to date. Fails if an id doesn't fit its type.
pub fn Spellings.register<Id>(
  edit self,
  edit ids: List<Id>,
  ids_of: fn([Text]) -> List<u32>,
  narrow: fn(u32) -> Id?,
) {
  if @unregistered.is_empty() { return }
  for id in ids_of(@unregistered) { ids.push(narrow(id) else fail InDoubt {}) }
  @unregistered.clear()
}
