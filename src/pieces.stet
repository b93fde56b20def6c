// Cuts the input into pieces of whole rows, which cores read in any order. Each piece has a stretch
// of the input, and takes the rows that begin after the line breaks in that stretch.
import cores
import csv
import ./input { InDoubt, Input }
import ./records { Columns }

// A piece's text ends with this many blank lines, so that vector loads can run past its last row.
pub const padding = 192

// A first read goes this far past its stretch, which is usually enough to finish the last row.
const overrun = 512

// `start` is the offset of the header's line break. `quoted` says whether each stretch begins
// inside quotes. Without it, the first line break of each is taken to end a row. If one doesn't,
// the piece before it has a quote that isn't closed, so a wrong guess can't give a wrong answer.
pub type Pieces {
  pub readonly columns: Columns,
  pub readonly width: Size,
  pub readonly count: Size,
  start: Size,
  stretch: Size,
  quoted: List<Bool>? = none,
}

fn find_row_end(bytes: [u8], starts_quoted: Bool?) -> Int? {
  var is_quoted = starts_quoted else return bytes.find('\n')
  for at, byte in bytes {
    if byte == '"' { is_quoted = not is_quoted }
    if byte == '\n' and not is_quoted { return at }
  }

  none
}

// Reads up to `most` bytes, as if the input had one more line break at its end, and returns how
// many there were. It leaves room for the padding after them.
fn read_terminated(input: Input, at: Size, most: Size, edit buffer: List<u8>) -> Size {
  size = min(most, input.size() - at)
  buffer.grow_to(size + 1 + padding, 0)
  input.read(at, edit buffer[..size])
  if size == most { return size }

  // The line break mustn't make a stray CR valid. A stretch may start too late to see that CR, but
  // the piece with the last row reads it.
  if buffer[..size].ends_with("\r") { fail InDoubt {} }
  buffer[size] = '\n'
  size + 1
}

// Reads from `at` into the buffer, until `find` finds a place in what's been read.
fn read_until(
  input: Input,
  at: Size,
  least: Size,
  edit buffer: List<u8>,
  find: fn([u8]) -> Int?,
) -> Int {
  var most = least
  loop {
    size = read_terminated(input, at, most, edit buffer)
    if find(buffer[..size]) is some(found) { return found }
    if at + size > input.size() { fail InDoubt {} }
    most *= 2
  }
}

const line_breaks = ascii_set("\r\n")

fn find_header_end(bytes: [u8]) -> Int? {
  after_mark = bytes.size - (bytes.strip_prefix("\u{feff}") else bytes).size
  start = bytes.skip(after_mark, line_breaks)
  start + try find_row_end(bytes[start..], false)
}

pub fn Pieces.of(input: Input, stretch: Size) -> Pieces {
  require stretch > 0

  var buffer = List<u8>()
  start = read_until(input, 0, overrun, edit buffer, find_header_end)
  header = csv.named_reader(buffer[..start + 1].utf8() else fail InDoubt {}, ',').names
  count = (input.size() - start).ceil_div(stretch)
  Pieces { columns: Columns.of(header), width: header.size, count, start, stretch }
}

// Takes away the guess about where rows end, at the cost of reading the whole input.
pub fn Pieces.count_quotes(edit self, input: Input) {
  counts = cores.map(List.filled_by(@count, number => @start + number * @stretch), at => {
    var bytes = List<u8>.filled(min(@stretch, input.size() - at), 0)
    input.read(at, edit bytes)
    bytes.count(byte => byte == '"')
  })

  var quoted: List<Bool> = [false]
  for number, count in counts { quoted.push(quoted[number] != (count % 2 == 1)) }
  @quoted = quoted
}

fn Pieces.starts_quoted(self, number: Size) -> Bool? {
  if @quoted is some(quoted) { quoted[number] } else { none }
}

// Returns where the piece's text starts and ends in the buffer. That text is a line break, the rows
// and the padding.
pub fn Pieces.read(self, input: Input, number: Size, edit buffer: List<u8>) -> (Int, Int) {
  require number < @count

  at = @start + number * @stretch
  own = min(@stretch, input.size() - at)
  last = read_until(input, at, own + overrun, edit buffer, bytes => {
    if find_row_end(bytes[..own], @starts_quoted(number)) is none { return own }
    own + try find_row_end(bytes[own..], @starts_quoted(number + 1))
  })

  first = find_row_end(buffer[..own], @starts_quoted(number)) else last
  buffer[last..last + padding].fill('\n')
  (first, last + padding)
}
