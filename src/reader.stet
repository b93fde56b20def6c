// Reads the drive records on all cores. It gives the answers of the plain reader in records.stet,
// and leaves any input that may be damaged to that one.
import cores
import csv
import time { DayNumber }
import xxh
import ./fleet { Fleet }
import ./input { InDoubt, Input }
import ./pieces { Pieces }
import ./records { Columns }
import ./serials { Fingerprints }

// A piece of this size stays in a core's own cache while it's read.
const piece_bytes = 1 << 18

// Only tests use smaller pieces.
pub type Stretch = Int where 0 < it <= piece_bytes

// Hands out the pieces' numbers.
locked port Queue = Counter

port type Counter { next: Size = 0 }

pub fn Counter.take_number(edit self) -> Size {
  @next += 1
  @next - 1
}

// What one core has read.
data Share { drives: Fleet, fingerprints: List<Fingerprints> }

fn read_share(input: Input, pieces: Pieces, as_of: DayNumber) -> Share {
  columns = Columns.of(pieces.header)
  var share = Share { drives: Fleet(as_of), fingerprints: [] }, buffer = List<u8>()
  loop {
    number = Queue.take_number()
    if number >= pieces.count { return share }
    (start, end) = pieces.read(input, number, edit buffer)
    text = buffer[start..end].utf8() else fail InDoubt {}
    var rows = csv.reader(text, ','), hashes = List<u64>()
    while rows.next() {
      if rows.row.size != pieces.header.size { fail InDoubt {} }
      hashes.push(xxh.xxh64(records.add_row(edit share.drives, columns, rows.row), 0))
    }

    share.fingerprints.push(Fingerprints.of(number, hashes))
  }
}

// Returns a piece's serials that have one of these fingerprints.
fn serials_among(input: Input, pieces: Pieces, number: Size, wanted: Set<u64>) -> List<Text> {
  column = Columns.of(pieces.header).serial
  var buffer = List<u8>(), found = List<Text>()
  (start, end) = pieces.read(input, number, edit buffer)
  var rows = csv.reader(buffer[start..end].utf8() else fail InDoubt {}, ',')
  while rows.next() {
    serial = (rows.row.get(column) else fail InDoubt {}).trim()
    if wanted.has(serials.fingerprint(xxh.xxh64(serial, 0))) { found.push(serial) }
  }

  found
}

fn has_repeated_serial(input: Input, pieces: Pieces, fingerprints: [Fingerprints]) -> Bool {
  var wanted = Map<Size, Set<u64>>()
  for one in serials.matches(fingerprints) {
    wanted.get_or_insert(one.piece, Set()).add(one.fingerprint)
  }

  found = cores
    .map(wanted.entry_list(), entry => { serials_among(input, pieces, entry.key, entry.value) })
    .flatten()
  Set.of(found).size < found.size
}

fn read_pieces(input: Input, pieces: Pieces, as_of: DayNumber) -> Fleet {
  workers = List.filled(min(cores.count(), pieces.count + 1), ())
  shares = with Queue = Counter {} { cores.map(workers, _ => read_share(input, pieces, as_of)) }

  var drives = Fleet(as_of), fingerprints = List<Fingerprints>()
  for share in take shares {
    drives.merge(share.drives)
    fingerprints.append(share.fingerprints)
  }

  if has_repeated_serial(input, pieces, fingerprints) { fail InDoubt {} }
  drives
}

fn read_fast(input: Input, as_of: DayNumber, stretch: Stretch) -> Fleet {
  var pieces = Pieces.of(input, stretch)
  read_pieces(input, pieces, as_of) catch _ {
    // A piece may have begun at a line break inside a cell.
    pieces.count_quotes(input)
    read_pieces(input, pieces, as_of)
  }
}

// Fails at the first bad row, since a skipped row could hide a failure.
pub fn read_fleet(take input: Input, as_of: DayNumber, stretch: Stretch = piece_bytes) -> Fleet {
  read_fast(input, as_of, stretch) catch _ { records.read_in_order(input.read_all(), as_of) }
}
