// Holds a short cell in two words, so that vectors can hash and compare a block of them.
import masks
import ./cells { Column, block_rows }

pub const max_size = 16

// The bytes past a cell's end are 0xff, which UTF-8 never has. So two cells of up to `max_size`
// bytes have the same key only if they're equal.
pub data Key { head: u64, tail: u64 }

pub const blank = u64.max_value()

// Keeps the first `size` bytes of a word.
inline fn filled(word: u64, size: u64) -> u64 {
  word | if size >= 8 { 0 } else { blank <<% Int(8 * (size % 8)) }
}

pub fn Key.of(cell: [u8]) -> Key {
  require cell.size <= max_size

  (head, tail) = (cell.first_items(8), cell[min(cell.size, 8)..])
  Key {
    head: filled(head.load_le64_padded(), u64(head.size)),
    tail: filled(tail.load_le64_padded(), u64(tail.size)),
  }
}

// A block's keys. If no cell is over 8 bytes, `is_wide` is false and the tails are blank.
// `too_long` has a bit for each cell that doesn't fit.
pub data Keys {
  heads: [u64; block_rows] = [0; block_rows],
  tails: [u64; block_rows] = [blank; block_rows],
  sizes: [u32; block_rows] = [0; block_rows],
  is_wide: Bool = false,
  too_long: u64 = 0,
}

pub inline fn Keys.read(edit self, column: Column) {
  (at_head, at_tail) = (column.text[1..], column.text[9..])
  for k in 0..block_rows { @sizes[k] = column.after[k] - column.before[k] - 1 }
  for k in 0..block_rows {
    @heads[k] = filled(at_head.load_le64(Int(column.before[k])), u64(@sizes[k]))
  }

  was_wide = @is_wide
  @is_wide = masks.bitmask_x64(k => @sizes[k] > 8) != 0
  @too_long = masks.bitmask_x64(k => @sizes[k] > max_size)
  if @is_wide {
    for k in 0..block_rows {
      rest = max(@sizes[k], 8) - 8
      @tails[k] = filled(at_tail.load_le64(Int(column.before[k])), u64(rest))
    }
  } else if was_wide {
    @tails = [blank; block_rows]
  }
}
