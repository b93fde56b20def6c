// Reads the drive records on all cores. It gives the answers of the plain reader in records.stet,
// and leaves any input that may be damaged to that one.
import cores
import ./backlog { Drives, Inbox, Inboxes }
import ./cells { Block, Scanner, block_rows }
import ./dates { BlockDates }
import ./input { InDoubt, Input }
import ./layers { Feed, Layer }
import ./names { Registry, Spellings }
import ./periods
import ./pieces { Pieces }
import ./records { BadRecord, Columns }
import ./scope { Scope }
import ./serials { Fingerprints, Match }
import ./shards { BatchId, HallId, Shard, Shards }
import ./totals { Census, NoteCounts, Totals }

// A piece of this size stays in a core's own cache while it's read.
const piece_bytes = 1 << 18

// Only tests use smaller pieces.
pub type Stretch = Int where 0 < it <= piece_bytes

// Hands out the pieces' numbers.
locked port Queue = Counter

port type Counter { next: Size = 0 }

pub fn Counter.take_number(edit self) -> Size {
  claim result == old @next and @next == result + 1

  @next += 1
  @next - 1
}

locked port Batches = Registry
locked port Halls = Registry

// What one core has found, apart from what it adds to the shards.
data Share { counts: NoteCounts = NoteCounts {}, fingerprints: List<Fingerprints> = [] }

// One core's state. The ids are listed by its own numbers for the names, which start at 1. The
// current piece has the first `rows` of `hashes`, and `drives` has its latest block.
data Worker {
  columns: Columns,
  scope: Scope,
  feeds: List<Feed>,
  batches: Spellings = Spellings.new(),
  halls: Spellings = Spellings.new(),
  batch_ids: List<BatchId> = [0],
  hall_ids: List<HallId> = [0],
  share: Share = Share {},
  rows: Size = 0,
  hashes: List<u64> = [],
  drives: Drives = Drives {},
  block_dates: BlockDates = BlockDates {},
}

fn Worker.feed(self, layer: Layer) -> edit Feed { @feeds[Int(layer)] }

// Only a piece's last block may be short.
fn Worker.read_block(edit self, block: Block) {
  @hashes.grow_to(@rows + block_rows, 0)
  serials.hash_column(block.column(@columns.serial), edit @hashes[@rows..@rows + block_rows])

  @drives.size = block.size
  dates.read_column(block.column(@columns.installed), edit @block_dates.installed)
  dates.read_column(block.column(@columns.removed), edit @block_dates.removed)
  dates.read_column(block.column(@columns.failed), edit @block_dates.failed)
  if @scope.lag > 0 {
    @share.counts.logged_late += @block_dates.backdate(@scope, block.size)
  }

  @share.counts.failed_after_removal += @block_dates.serve(
    @scope,
    block.size,
    edit @drives.services,
  )

  @batches.number(block.column(@columns.batch), edit @drives.batches)
  @halls.number(block.column(@columns.hall), edit @drives.halls)
  @rows += block.size
  @feed(:whole).push(@drives)

  if @scope.earlier() is some(before) {
    var earlier = copy @drives, stayers = copy @drives
    _ = @block_dates.serve(before, block.size, edit earlier.services)
    periods.keep_stayers(edit stayers.services, earlier.services)
    @feed(:earlier).push(earlier)
    @feed(:stayers).push(stayers)
  }
}

fn Worker.finish_piece(edit self, number: Size) {
  @share.fingerprints.push(Fingerprints.of(number, @hashes[..@rows]))
  @batches.register(edit @batch_ids, added => Batches.ids_of(added), id => BatchId.of(id))
  @halls.register(edit @hall_ids, added => Halls.ids_of(added), id => HallId.of(id))
  for edit feed in @feeds { feed.finish_piece(@batch_ids, @hall_ids) }
  @rows = 0
}

fn read_share(input: Input, pieces: Pieces, scope: Scope, first_shard: Size) -> Share {
  feeds = layers.needed_for(scope).map(layer => Feed(layer))
  var worker = Worker { columns: pieces.columns, scope, feeds }
  var buffer = List<u8>(), scanner = Scanner.new()
  loop {
    number = Queue.take_number()
    if number >= pieces.count { break }
    (start, end) = pieces.read(input, number, edit buffer)
    scanner.each_block(buffer[start..end], pieces.columns.width, block => worker.read_block(block))
    worker.finish_piece(number)
  }

  for edit feed in worker.feeds {
    left_out = feed.finish(first_shard)
    if feed.layer is :whole { worker.share.counts.installed_later = left_out }
  }

  take worker.share
}

// Returns a piece's serials that have one of these fingerprints.
fn serials_among(input: Input, pieces: Pieces, number: Size, wanted: Set<u64>) -> List<List<u8>> {
  var buffer = List<u8>(), scanner = Scanner.new(), found = List<List<u8>>()
  var hashes = [u64(0); block_rows]
  (start, end) = pieces.read(input, number, edit buffer)
  scanner.each_block(buffer[start..end], pieces.columns.width, block => {
    column = block.column(pieces.columns.serial)
    serials.hash_column(column, edit hashes)
    for row, hash in hashes[..block.size] {
      if wanted.has(serials.fingerprint(hash)) { found.push(copy cells.content(column.cell(row))) }
    }
  })

  found
}

fn has_repeat_among(input: Input, pieces: Pieces, matches: [Match]) -> Bool {
  var wanted = Map<Size, Set<u64>>()
  for one in matches { wanted.get_or_insert(one.piece, Set()).add(one.fingerprint) }

  found = cores
    .map(wanted.entry_list(), entry => { serials_among(input, pieces, entry.key, entry.value) })
    .flatten()
  Set.of(found).size < found.size
}

fn has_repeated_serial(
  input: Input,
  pieces: Pieces,
  take fingerprints: List<Fingerprints>,
) -> Bool {
  matches = serials.matches(fingerprints)

  // If a whole export was appended twice, the first pair is enough to show it.
  has_repeat_among(input, pieces, matches.first_items(2))
    or has_repeat_among(input, pieces, matches)
}

// What all the cores have read. The names are listed by their ids.
data Reading { found: Share, sums: List<Shard>, batches: List<Text>, halls: List<Text> }

fn read_pieces(input: Input, pieces: Pieces, scope: Scope) -> Reading {
  var sums = List.filled_by(layers.needed_for(scope).size * shards.count, _ => Shard.new())
  var inboxes = List.filled_by(sums.size, _ => Inbox.new())
  workers = min(cores.count(), pieces.count)
  first_shards = List.filled_by(workers, worker => worker * shards.count / workers)
  var found = Share {}
  with Queue = Counter {}, Batches = Registry.new(), Halls = Registry.new() {
    with Shards = edit sums, Inboxes = edit inboxes {
      shares = cores.map(first_shards, first => read_share(input, pieces, scope, first))
      for share in take shares {
        found.counts.add(share.counts)
        found.fingerprints.append(share.fingerprints)
      }
    }

    Reading { found, sums, batches: Batches.names(), halls: Halls.names() }
  }
}

// Returns the totals within the scope, and those of the service before it.
fn totals_of(
  take sums: List<Shard>,
  batches: [Text],
  halls: [Text],
  scope: Scope,
) -> (Totals, Totals) {
  if scope.earlier() is none {
    return (Layer.whole.take_totals(edit sums, batches, halls), Totals { halls: [], batches: [] })
  }

  // Any order would do, but listing the smallest first takes the least memory.
  stayers = Layer.stayers.take_totals(edit sums, batches, halls)
  earlier = Layer.earlier.take_totals(edit sums, batches, halls)
  whole = Layer.whole.take_totals(edit sums, batches, halls)
  (periods.totals(whole, earlier, stayers), earlier)
}

fn read_fast(input: Input, scope: Scope, stretch: Stretch) -> Census {
  claim if succeeds { has_repeated_serial returned false }

  var pieces = Pieces.of(input, stretch)
  reading = read_pieces(input, pieces, scope) catch _ {
    // A piece may have begun at a line break inside a cell.
    pieces.count_quotes(input)
    read_pieces(input, pieces, scope)
  }

  Reading { found, sums, batches, halls } = take reading
  Share { counts, fingerprints } = take found
  if has_repeated_serial(input, pieces, fingerprints) { fail InDoubt {} }
  input.check_unchanged()

  (totals, earlier) = totals_of(sums, batches, halls, scope)
  ended_earlier = periods.ended_count(earlier)
  Census { scope, counts: NoteCounts { ..counts, ended_earlier }, totals, earlier }
}

// Fails at the first bad row, since a skipped row could hide a failure.
pub fn read_census(take input: Input, scope: Scope, stretch: Stretch = piece_bytes) -> Census {
  require (scope.since else scope.as_of) <= scope.as_of
  tested claim if old input is :bytes(bytes) {
    if records.census_of(bytes, scope) returns plain { succeeds and result == plain }
  }

  tested claim if old input is :bytes(bytes) {
    if records.census_of(bytes, scope) fails refusal {
      fails BadRecord(record) and record == refusal
    }
  }

  read_fast(input, scope, stretch) catch _ { records.census_of(input.read_all(), scope) }
}
