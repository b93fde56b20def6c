// Holds a short cell in two words, so that vectors can hash and compare a block of them.
import ./cells { Column }

pub const max_size = 16

// The bytes past a cell's end are 0xff, which UTF-8 never has. So two cells of up to `max_size`
// bytes have the same key only if they're equal.
pub data Key { head: u64, tail: u64 }

pub const blank = u64.max_value()

// Whether a word has the cell's eight bytes from `skip` on, with 0xff for any past its end.
pub spec fn is_word_of(word: u64, cell: [u8], skip: Int) -> Bool {
  every k in 0..8 { byte_of(word, k) == (cell.get(skip + k) else 0xff) }
}

pub spec fn Key.is_of(self, cell: [u8]) -> Bool {
  cell.size <= max_size and is_word_of(@head, cell, 0) and is_word_of(@tail, cell, 8)
}

// A cell has only one key.
pub proof fn one_key(a: Key, b: Key, cell: [u8]) {
  claim if a.is_of(cell) and b.is_of(cell) { a == b }
}

// Two cells of text never share a key.
pub proof fn one_cell(key: Key, a: [u8], b: [u8]) {
  claim if key.is_of(a) and key.is_of(b) and not a.has(0xff) and not b.has(0xff) { a == b }
}

// Keeps the first `size` bytes of a word, if any.
inline fn filled(word: u64, size: Int) -> u64 {
  claim every k in 0..8 {
    byte_of(result, k) == if k < size { byte_of(word, k) } else { 0xff }
  }

  word | if size >= 8 { 0 } else { blank <<% (8 * size.clamp(0, 7)) }
}

pub fn Key.of(cell: [u8]) -> Key {
  require cell.size <= max_size
  claim result.is_of(cell)

  (head, tail) = (cell.first_items(8), cell[min(cell.size, 8)..])
  Key {
    head: filled(head.load_le64_padded(), head.size),
    tail: filled(tail.load_le64_padded(), tail.size),
  }
}

// The vector code takes this many rows of a block at a time.
pub const lanes = 16

pub type Words = [u64; lanes]

pub type Sizes = [i32; lanes]

pub spec fn are_sizes_at(column: Column, first: Int, sizes: Sizes) -> Bool {
  0 <= first <= cells.block_rows - lanes and every k in 0..lanes {
    sizes[k] == column.after[first + k] - column.before[first + k] - 1
  }
}

// The sizes of the cells from row `first` on.
pub inline fn sizes_at(column: Column, first: Size) -> Sizes {
  claim are_sizes_at(column, first, result)

  (before, after) = (column.before[first..first + lanes], column.after[first..first + lanes])
  var sizes: Sizes = [0; lanes]
  for k in 0..lanes { sizes[k] = i32(after[k]) - i32(before[k]) - 1 }
  sizes
}

inline fn words_at(column: Column, first: Size, sizes: Sizes, skip: Size) -> Words {
  claim every k in 0..lanes {
    if are_sizes_at(column, first, sizes) and column.has(first + k) {
      is_word_of(result[k], column.cell(first + k), skip)
    }
  }

  (text, before) = (column.text[1 + skip..], column.before[first..first + lanes])
  var words: Words = [0; lanes], offsets = [u32(0); lanes]
  for k in 0..lanes { offsets[k] = before[k] }
  for k in 0..lanes { words[k] = text.load_le64(Int(offsets[k])) }
  prove every k in 0..lanes {
    every at in 0..8 {
      column.text.get(Int(column.before[first + k]) + 1 + skip + at) == byte_of(words[k], at)
    }
  } by {
    loaded_word_has_bytes(text, Int(offsets[k]))
  }

  for k in 0..lanes { words[k] = filled(words[k], Int(sizes[k]) - skip) }

  words
}

pub inline fn heads_at(column: Column, first: Size, sizes: Sizes) -> Words {
  words_at(column, first, sizes, 0)
}

pub inline fn tails_at(column: Column, first: Size, sizes: Sizes) -> Words {
  words_at(column, first, sizes, 8)
}
