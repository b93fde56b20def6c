// Reads the drive records on all cores. It gives the answers of the plain reader in records.stet,
// and leaves any input that may be damaged to that one.
import cores
import csv
import time { DayNumber }
import xxh
import sorted/numbers
import ./fleet { Fleet }
import ./input { InDoubt, Input }
import ./pieces { Pieces }
import ./records { Columns }

// A piece of this size stays in a core's own cache while it's read.
const piece_bytes = 1 << 18

// Hands out the pieces' numbers.
locked port Queue = Counter

port type Counter { next: Size = 0 }

pub fn Counter.take_number(edit self) -> Size {
  @next += 1
  @next - 1
}

// What one core has read. It keeps only a hash of each serial.
data Share { drives: Fleet, serial_hashes: List<u64> }

fn read_share(input: Input, pieces: Pieces, as_of: DayNumber) -> Share {
  columns = Columns.of(pieces.header)
  var share = Share { drives: Fleet(as_of), serial_hashes: [] }, buffer = List<u8>()
  loop {
    number = Queue.take_number()
    if number >= pieces.count { return share }
    (start, end) = pieces.read(input, number, edit buffer)
    text = buffer[start..end].utf8() else fail InDoubt {}
    var rows = csv.reader(text, ',')
    while rows.next() {
      if rows.row.size != pieces.header.size { fail InDoubt {} }
      serial = records.add_row(edit share.drives, columns, rows.row)
      share.serial_hashes.push(xxh.xxh64(serial, 0))
    }
  }
}

fn has_repeat(take hashes: List<u64>) -> Bool {
  numbers.sort_u64s(edit hashes)
  for at in 1..hashes.size {
    if hashes[at - 1] == hashes[at] { return true }
  }

  false
}

fn read_pieces(input: Input, pieces: Pieces, as_of: DayNumber) -> Fleet {
  workers = List.filled(min(cores.count(), pieces.count + 1), ())
  shares = with Queue = Counter {} { cores.map(workers, _ => read_share(input, pieces, as_of)) }

  var drives = Fleet(as_of), hashes = List<u64>()
  for share in shares {
    drives.merge(share.drives)
    hashes.extend(share.serial_hashes)
  }

  if has_repeat(hashes) { fail InDoubt {} }
  drives
}

fn read_fast(input: Input, as_of: DayNumber, stretch: Size) -> Fleet {
  var pieces = Pieces.of(input, stretch)
  read_pieces(input, pieces, as_of) catch _ {
    // A piece may have begun at a line break inside a cell.
    pieces.count_quotes(input)
    read_pieces(input, pieces, as_of)
  }
}

// Fails at the first bad row, since a skipped row could hide a failure.
pub fn read_fleet(take input: Input, as_of: DayNumber, stretch: Size = piece_bytes) -> Fleet {
  read_fast(input, as_of, stretch) catch _ { records.read_in_order(input.read_all(), as_of) }
}
