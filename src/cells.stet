// Finds the cells in a piece of CSV with vectors, and checks its syntax. One pass marks the
// separators, and a second follows those marks along many rows at once, a row in each lane.
import masks
import unicode
import cpu/simd
import cpu/simd512
import ./input { InDoubt }
import ./pieces { padding }

pub const block_rows = 64

// Offsets have 32 bits, so a piece with a row that's longer than this is left to the plain reader.
const max_text = 1 << 29

// An offset in the piece's text, or in the marks after it.
pub type Offset = u32 where it <= 2 * max_text

pub type Offsets = [Offset; block_rows]

// Returns a bit for each row. On lanes that are wider than a byte, this is quicker than one mask
// of 64.
pub inline fn rows_where(test: fn(masks.Lane64) -> Bool) -> u64 {
  claim every row in 0..block_rows { has_bit(result, row) == test(row) }

  var rows: u64 = 0
  for first in 0..block_rows by 16 {
    rows |= u64(masks.bitmask_x16(k => test(first + k))) << first
  }

  rows
}

// One column of a block. Each cell lies between two separators, which are at these offsets. The
// lanes from `size` on repeat the first row.
pub data Column { text: [u8], before: read Offsets, after: read Offsets, size: Size }
  where size <= block_rows

// Whether a row's offsets are in order, and within the text.
pub spec fn Column.has(self, row: Int) -> Bool {
  0 <= row < block_rows and @before[row] < @after[row] <= @text.size
}

// A row's cell as it was written.
pub fn Column.cell(self, row: Int) -> [u8] { @text[Int(@before[row]) + 1..Int(@after[row])] }

// Whether it begins and ends with ASCII that can't be a quote or a space.
pub fn is_bare(cell: [u8]) -> Bool {
  cell.size > 0 and '#' <= cell[0] < 0x80 and '#' <= cell[cell.size - 1] < 0x80
}

fn trimmed(bytes: [u8]) -> [u8] {
  if is_bare(bytes) { return bytes }
  unicode.trim(bytes.utf8() else panic("the scanner only passes on UTF-8")).bytes
}

spec fn trim_of(bytes: [u8]) -> [u8] {
  if bytes.utf8() is some(text) { unicode.trim(text).bytes } else { bytes }
}

pub spec fn content_of(cell: [u8]) -> [u8] {
  trim_of(if cell.size >= 2 and cell[0] == '"' { cell[1..cell.size - 1] } else { cell })
}

// A cell without the quotes or spaces around it. Any quotes inside it are still doubled, which is
// the only way to write them, so two cells mean the same exactly when their contents are equal.
pub fn content(cell: [u8]) -> [u8] {
  claim result == content_of(cell)

  trimmed(if cell.first() == '"' { cell[1..cell.size - 1] } else { cell })
}

pub data Block { text: [u8], edges: [Offsets], size: Size } where size <= block_rows

pub fn Block.column(self, at: Size) -> Column {
  Column { text: @text, before: @edges[at], after: @edges[at + 1], size: @size }
}

// Scratch space. `separators` has a bit for each comma, CR and LF that's outside quotes, and
// `breaks` lists those CRs and LFs. So a CR LF has a blank line in the middle.
pub type Scanner { separators: List<u8> = [], breaks: List<Offset> = [], edges: List<Offsets> = [] }

pub fn Scanner.new() -> Scanner { Scanner {} }

inline fn places_of(byte: u8, bytes: [u8]) -> u64 {
  require bytes.size >= 64

  masks.bitmask_x64(k => bytes[k] == byte)
}

// Sets each bit that has an odd number of set bits at or below it.
inline fn running_parity(bits: u64) -> u64 {
  var parity = bits
  parity ^= parity <<% 1
  parity ^= parity <<% 2
  parity ^= parity <<% 4
  parity ^= parity <<% 8
  parity ^= parity <<% 16
  parity ^ (parity <<% 32)
}

// Marks the separators, and returns the number of breaks. It may count some of the padding's.
simd fn mark(text: [u8], edit separators: [u8], edit breaks: List<Offset>) -> Size {
  require padding <= text.size <= max_text, separators.size * 8 >= text.size

  simd512.enable()
  var count: Size = 0, is_ascii = true

  // Every bit of this is set between quotes.
  var quoted: u64 = 0
  for at in 0..=text.size - padding by 64 {
    bytes = text[at..at + 65]
    var commas = places_of(',', bytes), ends = places_of('\n', bytes)

    // This finds quotes, control characters and what isn't ASCII, which is negative. Flipping a bit
    // moves the quote below the space.
    unusual = masks.bitmask_x64(k => i8.wrap(bytes[k] ^ 2) <= 0x20) ^ ends
    if (unusual | quoted) != 0 {
      quotes = places_of('"', bytes)
      inside = running_parity(quotes) ^ quoted
      quoted = if inside >> 63 == 1 { u64.max_value() } else { 0 }
      returns = places_of('\r', bytes)

      // A quote that opens follows a separator or a quote, and one that closes comes before one.
      edges = commas | ends | returns | quotes
      after_edge = (edges <<% 1) | u64(Int(at == 0 or text[at - 1] is ',' | '\n' | '"'))
      before_edge = (edges >> 1) | (u64(Int(bytes[64] is ',' | '\n' | '\r' | '"')) << 63)
      misplaced = (quotes & inside & ~after_edge)
        | (quotes & ~inside & ~before_edge)
        | (returns & ~inside & ~places_of('\n', bytes[1..]))
      if (misplaced | places_of(0, bytes)) != 0 { fail InDoubt {} }

      if masks.bitmask_x64(k => bytes[k] >= 128) != 0 { is_ascii = false }
      commas &= ~inside
      ends = (ends | returns) & ~inside
    }

    separators.store_le64(at / 8, commas | ends)
    if breaks.size < count + 64 { breaks.grow_to(2 * count + 64, 0) }

    // Two are always written, since a branch on their number would be hard to predict.
    found = ends.count_ones()
    breaks[count] = u32(at + masks.first_set_bit(ends))
    ends = masks.clear_first_set_bit(ends)
    breaks[count + 1] = u32(at + masks.first_set_bit(ends))
    if found > 2 {
      for n in 2..found {
        ends = masks.clear_first_set_bit(ends)
        breaks[count + n] = u32(at + masks.first_set_bit(ends))
      }
    }

    count += found
  }

  if quoted != 0 or not (is_ascii or text.utf8() is not none) { fail InDoubt {} }
  count
}

// Takes up to a block of rows that aren't blank, from the break at `next` on. It writes the breaks
// before and after each, and returns how many there are.
simd fn take_rows(
  breaks: [Offset],
  edit next: Size,
  edit before: Offsets,
  edit after: Offsets,
) -> Size {
  if next + block_rows < breaks.size {
    before.copy_from(breaks[next..next + block_rows])
    after.copy_from(breaks[next + 1..next + 1 + block_rows])
    if rows_where(k => before[k] + 1 == after[k]) == 0 {
      next += block_rows
      return block_rows
    }
  }

  var size: Size = 0, at = next
  while size < block_rows and at + 1 < breaks.size {
    (before[size], after[size]) = (breaks[at], breaks[at + 1])
    size += Int(breaks[at + 1] > breaks[at] + 1)
    at += 1
  }

  next = at
  for k in size..block_rows { (before[k], after[k]) = (before[0], after[0]) }
  size
}

const lanes = 32

// A lane holds at least this many bits of `separators`: a 32-bit load, shifted by up to 7.
const window = 25

// Given the edge before each row in `edges[0]`, fills the others with the separators that follow.
simd fn follow_rows(separators: [u8], edit edges: [Offsets]) {
  simd512.enable()
  simd.enable_gathers()
  for first in 0..block_rows by lanes {
    // `bits` has the separators from `base` on that haven't been passed, and `base + step` is where
    // to look for more.
    var base = [u32(0); lanes], bits = [u32(0); lanes], step = [u32(1); lanes]
    for k in 0..lanes { base[k] = edges[0][first + k] }
    for edit edge in edges[1..] {
      while masks.bitmask_x32(k => bits[k] == 0) != 0 {
        for k in 0..lanes { base[k] += step[k] }
        for k in 0..lanes {
          bits[k] = separators.load_le32(Int(base[k] >> 3)) >> Int(base[k] & 7)
        }

        for k in 0..lanes { step[k] = min(u32(bits[k].trailing_zeros()), window) }
      }

      var ends = [u32(0); lanes]
      for k in 0..lanes { step[k] = u32(bits[k].trailing_zeros()) }
      for k in 0..lanes { ends[k] = base[k] + step[k] }
      for k in 0..lanes { edge[first + k] = ends[k] }
      for k in 0..lanes { (step[k], bits[k]) = (step[k] + 1, bits[k] & (bits[k] -% 1)) }
    }
  }
}

// Passes the rows to `visit` in blocks. Fails unless the text is valid, and every row that isn't
// blank has `width` cells. The text is what `Pieces.read` gives.
pub fn Scanner.each_block<E>(
  edit self,
  text: [u8],
  width: Size,
  visit: fn(Block) fails E | InDoubt,
) {
  if text.size > max_text { fail InDoubt {} }

  // A row that's short of cells runs on into later ones, and at worst into these extra marks.
  marked = ((text.size - padding) / 64 + 1) * 8
  @separators.grow_to(marked + (width + padding) / 8 + 8, 0)
  @separators[marked..].fill(0xff)
  @edges.grow_to(width + 1, [0; block_rows])
  count = mark(text, edit @separators, edit @breaks)

  var next: Size = 0, row_ends: Offsets = [0; block_rows]
  loop {
    size = take_rows(@breaks[..count], edit next, edit @edges[0], edit row_ends)
    if size == 0 { return }
    follow_rows(@separators, edit @edges[..width + 1])
    if @edges[width] != row_ends { fail InDoubt {} }
    visit(Block { text, edges: @edges, size })
  }
}
