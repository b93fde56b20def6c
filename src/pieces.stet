// Cuts the input into pieces of whole rows, which cores read in any order. Each piece has a stretch
// of the input, and takes the rows that begin after the line breaks in that stretch.
part proofs/pieces

import cores
import csv
import ./input { InDoubt, Input }
import ./records { Columns }

// A piece's text ends with this many blank lines, so that vector loads can run past its last row.
pub const padding = 192

// A first read goes this far past its stretch, which is usually enough to finish the last row.
const overrun = 512

// `start` is the offset of the header's line break. `quoted` says whether each stretch begins
// inside quotes. Without it, the first line break of each is taken to end a row. If one doesn't,
// the piece before it has a quote that isn't closed, so a wrong guess can't give a wrong answer.
pub type Pieces {
  pub readonly columns: Columns,
  pub readonly count: Size,
  start: Size,
  stretch: Size,
  quoted: List<Bool>? = none,
}

// Whether an odd number of quotes lie in `from..to`.
spec fn flips(text: [u8], from: Int, to: Int) -> Bool {
  0 <= from <= to <= text.size and text[from..to].count(byte => byte == '"') % 2 == 1
}

spec fn ends_row(bytes: [u8], starts_quoted: Bool?, at: Int) -> Bool {
  0 <= at < bytes.size
    and bytes[at] == '\n'
    and (starts_quoted is none or starts_quoted == flips(bytes, 0, at))
}

fn find_row_end(bytes: [u8], starts_quoted: Bool?) -> Int? {
  claim if result is some(end) { ends_row(bytes, starts_quoted, end) }
  claim every at in 0..(result else bytes.size) { not ends_row(bytes, starts_quoted, at) }

  var is_quoted = starts_quoted else return bytes.find('\n')
  for at, byte in bytes {
    invariant is_quoted == (starts_quoted != flips(bytes, 0, at))

    if byte == '"' { is_quoted = not is_quoted }
    if byte == '\n' and not is_quoted { return at }
  }

  none
}

spec fn terminated(contents: [u8]) -> [u8] { contents + ['\n'] }

// Reads up to `most` bytes, as if the input had one more line break at its end, and returns how
// many there were. It leaves room for the padding after them.
fn read_terminated(input: Input, at: Size, most: Size, edit buffer: List<u8>) -> Size {
  claim if succeeds {
    result == min(most, input.size() - at) or result == input.size() - at + 1
  }

  claim if succeeds { result + padding <= buffer.size }
  claim every contents: List<u8> {
    if succeeds and input.holds(contents) {
      buffer[..result] == terminated(contents)[at..at + result]
    }
  }

  size = min(most, input.size() - at)
  buffer.grow_to(size + 1 + padding, 0)
  input.read(at, edit buffer[..size])
  if size == most { return size }

  // The line break mustn't make a stray CR valid. A stretch may start too late to see that CR, but
  // the piece with the last row reads it.
  if buffer[..size].ends_with("\r") { fail InDoubt {} }
  buffer[size] = '\n'
  size + 1
}

// Reads from `at` into the buffer, until `find` finds a place in what's been read.
inline fn read_until<Place: Owned>(
  input: Input,
  at: Size,
  least: Size,
  edit buffer: List<u8>,
  find: fn([u8]) -> Place?,
) -> Place {
  var most = least
  loop {
    size = read_terminated(input, at, most, edit buffer)
    if find(buffer[..size]) is some(found) { return found }
    if at + size > input.size() { fail InDoubt {} }
    most *= 2
  }
}

const line_breaks = ascii_set("\r\n")

fn find_header_end(bytes: [u8]) -> Int? {
  claim if result is some(end) { bytes.get(end) == '\n' }

  after_mark = bytes.size - (bytes.strip_prefix("\u{feff}") else bytes).size
  start = bytes.skip(after_mark, line_breaks)
  start + try find_row_end(bytes[start..], false)
}

// Where a piece's stretch begins.
spec fn Pieces.edge(self, contents: [u8], number: Int) -> Int {
  min(@start + number * @stretch, contents.size)
}

// Whether it was made for these contents.
pub spec fn Pieces.are_of(self, contents: [u8]) -> Bool {
  @stretch > 0
    and terminated(contents).get(@start) == '\n'
    and @start + @count * @stretch >= contents.size
    and (@count == 0 or @start + (@count - 1) * @stretch < contents.size)
    and if @quoted is some(quoted) {
      quoted.size == @count + 1 and every number in 0..=@count {
        quoted[number] == flips(contents, @start, @edge(contents, number))
      }
    } else {
      true
    }
}

// Whether a row is taken to end here.
spec fn Pieces.is_break(self, contents: [u8], at: Int) -> Bool {
  opaque
  @start <= at <= contents.size
    and terminated(contents)[at] == '\n'
    and (@quoted is none or not flips(contents, @start, at))
}

// Returns the first such place from `at` on, or else the end.
spec fn Pieces.next_break(self, contents: [u8], at: Int) -> Int {
  opaque

  decreases contents.size - at
  claim min(at, contents.size) <= result <= contents.size
  claim result == contents.size or @is_break(contents, result)
  claim every between in at..result { not @is_break(contents, between) }

  if at >= contents.size { return contents.size }
  if @is_break(contents, at) { at } else { @next_break(contents, at + 1) }
}

// A piece's rows, each with the line break before it.
pub spec fn Pieces.rows(self, contents: [u8], number: Int) -> [u8] {
  (from, to) = (
    @next_break(contents, @edge(contents, number)),
    @next_break(contents, @edge(contents, number + 1)),
  )
  if 0 <= from <= to { contents[from..to] } else { [] }
}

// Each byte after the header is in exactly one piece.
pub proof fn rows_are_shared_out(pieces: Pieces, contents: [u8]) {
  require pieces.are_of(contents)
  claim range_list(0, pieces.count).flat_map(number => pieces.rows(contents, number))
    == contents[pieces.start..]

  rows_up_to(pieces, contents, pieces.count)
}

pub fn Pieces.of(input: Input, stretch: Size) -> Pieces {
  require stretch > 0
  claim every contents: List<u8> {
    if succeeds and input.holds(contents) { result.are_of(contents) }
  }

  var buffer = List<u8>()
  start = read_until(input, 0, overrun, edit buffer, find_header_end)
  var header = csv.reader(records.as_text(buffer[..start + 1]), ',')
  count = (input.size() - start).ceil_div(stretch)
  Pieces { columns: records.read_header(edit header), count, start, stretch }
}

// Takes away the guess about where rows end, at the cost of reading the whole input.
pub fn Pieces.count_quotes(edit self, input: Input) {
  claim if succeeds { @quoted is not none and @start == old @start }
  claim every contents: List<u8> {
    if succeeds and input.holds(contents) and (old self).are_of(contents) { @are_of(contents) }
  }

  flipped =
    cores.map(List.filled_by(@count, number => number), number => @stretch_flips(input, number))
  prove every contents: List<u8> {
    if input.holds(contents) {
      every n in 0..@count {
        flipped[n] == flips(contents, @edge(contents, n), @edge(contents, n + 1))
      }
    }
  }

  var quoted: List<Bool> = [false]
  for number, is_flipped in flipped {
    invariant quoted.size == number + 1
    invariant every contents: List<u8> {
      if input.holds(contents) and @are_of(contents) {
        every n in 0..=number { quoted[n] == flips(contents, @start, @edge(contents, n)) }
      }
    }

    quoted.push(quoted[number] != is_flipped)
  }

  @quoted = quoted
}

fn Pieces.stretch_flips(self, input: Input, number: Int) -> Bool {
  claim every contents: List<u8> {
    if succeeds and input.holds(contents) {
      result == flips(contents, @edge(contents, number), @edge(contents, number + 1))
    }
  }

  at = @start + number * @stretch
  var bytes = List<u8>.filled(min(@stretch, input.size() - at), 0)
  input.read(at, edit bytes)
  bytes.count(byte => byte == '"') % 2 == 1
}

fn Pieces.starts_quoted(self, number: Size) -> Bool? {
  if @quoted is some(quoted) { quoted[number] } else { none }
}

// Returns where the piece's rows lie in bytes that begin with its stretch, which has `own` of them.
// It's none if the bytes end before its last row does.
fn Pieces.find_rows(self, number: Size, bytes: [u8], own: Size) -> (Int, Int)? {
  require number < @count
  claim if result is some((first, last)) { 0 <= first <= last <= bytes.size }
  claim every contents: List<u8> {
    if result is some((first, last))
        and @are_of(contents)
        and @is_read_from(contents, number, bytes, own) {
      bytes[first..last] == @rows(contents, number)
    }
  } by {
    if result is some((first, last)) {
      rows_between(self, contents, number, bytes, own, first, last)
    }
  }

  first = find_row_end(bytes[..own], @starts_quoted(number)) else return (own, own)
  (first, own + try find_row_end(bytes[own..], @starts_quoted(number + 1)))
}

spec fn Pieces.is_read_from(self, contents: [u8], number: Int, bytes: [u8], own: Int) -> Bool {
  appears_at(terminated(contents), bytes, @edge(contents, number))
    and own == @edge(contents, number + 1) - @edge(contents, number)
}

// Returns where the piece's text starts and ends in the buffer. That text is a line break, the rows
// and the padding.
pub fn Pieces.read(self, input: Input, number: Size, edit buffer: List<u8>) -> (Int, Int) {
  require number < @count
  claim every contents: List<u8> {
    if succeeds and input.holds(contents) and @are_of(contents) {
      buffer[result.0..result.1] == @rows(contents, number) + repeated_byte('\n', padding)
    }
  }

  at = @start + number * @stretch
  own = min(@stretch, input.size() - at)
  (first, last) =
    read_until(input, at, own + overrun, edit buffer, bytes => @find_rows(number, bytes, own))

  buffer[last..last + padding].fill('\n')
  (first, last + padding)
}
