// Holds a short cell in two words, so that vectors can hash and compare a block of them.
import ./cells { Column }

pub const max_size = 16

// The bytes past a cell's end are 0xff, which UTF-8 never has. So two cells of up to `max_size`
// bytes have the same key only if they're equal.
pub data Key { head: u64, tail: u64 }

pub const blank = u64.max_value()

// Keeps the first `size` bytes of a word, if any.
inline fn filled(word: u64, size: Int) -> u64 {
  word | if size >= 8 { 0 } else { blank <<% (8 * size.clamp(0, 7)) }
}

pub fn Key.of(cell: [u8]) -> Key {
  require cell.size <= max_size

  (head, tail) = (cell.first_items(8), cell[min(cell.size, 8)..])
  Key {
    head: filled(head.load_le64_padded(), head.size),
    tail: filled(tail.load_le64_padded(), tail.size),
  }
}

// The vector code takes this many rows of a block at a time.
pub const lanes = 16

pub type Words = [u64; lanes]

pub type Sizes = [i32; lanes]

// The sizes of the cells from row `first` on.
pub inline fn sizes_at(column: Column, first: Size) -> Sizes {
  (before, after) = (column.before[first..first + lanes], column.after[first..first + lanes])
  var sizes: Sizes = [0; lanes]
  for k in 0..lanes { sizes[k] = i32(after[k]) - i32(before[k]) - 1 }
  sizes
}

inline fn words_at(column: Column, first: Size, sizes: Sizes, skip: Size) -> Words {
  (text, before) = (column.text[1 + skip..], column.before[first..first + lanes])
  var words: Words = [0; lanes], offsets = [u32(0); lanes]
  for k in 0..lanes { offsets[k] = before[k] }
  for k in 0..lanes { words[k] = text.load_le64(Int(offsets[k])) }
  for k in 0..lanes { words[k] = filled(words[k], Int(sizes[k]) - skip) }
  words
}

pub inline fn heads_at(column: Column, first: Size, sizes: Sizes) -> Words {
  words_at(column, first, sizes, 0)
}

pub inline fn tails_at(column: Column, first: Size, sizes: Sizes) -> Words {
  words_at(column, first, sizes, 8)
}
