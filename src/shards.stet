// The running totals of every batch in every hall. All cores share them, in shards that each have a
// lock and some of the batches. A core saves up drives for a shard, and adds many at once.
import parallel
import cpu/simd512
import ./bands
import ./fleet { Batch, Cell, Totals }
import ./group { Tally }
import ./lane_sums { LaneSums, Packed }

pub const count = 64

// The fast reader leaves a fleet with more batches or halls than these to the plain one.
const hall_bits = 20
pub const max_halls = 1 << hall_bits
pub const max_batches = count << 20

// A drive's batch within its shard, its hall, and its service in the low 24 bits.
pub type Entry = u64

pub fn shard_of(batch: u32) -> Int { Int(batch % count) }

pub fn entry_of(batch: u32, hall: u32, drive: Packed) -> Entry {
  require batch < max_batches, hall < max_halls

  (((u64(batch / count) << hall_bits) | u64(hall)) << 24) | u64(drive)
}

// The batch, hall and counts of the drives in one LaneSums. When that's full, another is begun.
data Label { key: u64, drives: u32 = 0, running: u32 = 0 }

fn Label.batch(self) -> Int { Int(@key >> hall_bits) }

fn Label.hall(self) -> Int { Int(@key % max_halls) }

// `slots` is a hash table of positions in the other lists. Their first item matches no key, so 0
// marks a free slot.
pub locked type Shard {
  slots: List<u32> = [0],
  labels: List<Label> = [Label { key: u64.max_value() }],
  sums: List<LaneSums> = [lane_sums.empty],
}

pub fn Shard.new() -> Shard { Shard {} }

// The first Int picks the shard.
pub port Shards {
  add(shard: Int, entries: [Entry])
}

pub Shard is Shards {
  fn add(edit self, _shard: Int, entries: [Entry]) {
    for block in entries.chunks(block_size) { @add_block(block) }
  }
}

inline fn first_slot(key: u64, slot_count: Size) -> Size {
  Int((key *% 0x9e37_79b9_7f4a_7c15).mul_high(u64(slot_count)))
}

// Returns the slot that has this key, or else a free one.
fn Shard.slot_of(self, key: u64) -> Size {
  var slot = first_slot(key, @slots.size)
  while @slots[slot] != 0 and @labels[Int(@slots[slot])].key != key {
    slot = if slot + 1 < @slots.size { slot + 1 } else { 0 }
  }

  slot
}

// Returns the position of sums that have this key and room for a drive.
fn Shard.find_room(edit self, key: u64) -> Int {
  if @labels.size * 3 > @slots.size {
    @slots = List.filled(@labels.size * 6, 0)
    for at in 1..@labels.size { @slots[@slot_of(@labels[at].key)] = u32(at) }
  }

  slot = @slot_of(key)
  if @slots[slot] == 0 or @labels[Int(@slots[slot])].drives == lane_sums.max_drives {
    @slots[slot] = u32(@labels.size)
    @labels.push(Label { key })
    @sums.push(lane_sums.empty)
  }

  Int(@slots[slot])
}

const block_size = 256

// The first loop finds each drive's sums and starts to fetch them, so the second doesn't wait.
simd fn Shard.add_block(edit self, entries: [Entry]) {
  require entries.size <= block_size

  simd512.enable()
  var places = [u32(0); block_size]
  for n, entry in entries {
    key = entry >> 24
    var at = Int(@slots[first_slot(key, @slots.size)])
    if @labels[at].key != key or @labels[at].drives == lane_sums.max_drives { at = @find_room(key) }

    @sums.prefetch(at)
    edit label = @labels[at]
    label.drives += 1
    label.running += u32(Int(lane_sums.is_running(service_of(entry))))
    places[n] = u32(at)
  }

  for n, entry in entries { lane_sums.add(edit @sums[Int(places[n])], service_of(entry)) }
}

fn service_of(entry: Entry) -> Packed { u32(entry % (1 << 24)) }

fn add_to_cell(edit cell: Cell, label: Label, sums: LaneSums) {
  cell.drives += Int(label.drives)
  cell.running += Int(label.running)
  for band in 0..bands.count {
    cell.by_band[band].add(lane_sums.tally(sums, band))
    cell.days_ahead[band] += lane_sums.days_ahead(sums, band)
  }
}

const empty_cell = Cell {
  hall: 0,
  drives: 0,
  running: 0,
  by_band: [Tally {}; bands.count],
  days_ahead: [0; bands.count],
}

// `places` has each hall's position in the sorted list of halls.
fn Shard.batches(self, shard: Int, names: [Text], places: [Size]) -> List<Batch> {
  var order = List.filled_by(@labels.size - 1, at => at + 1)
  order.sort_by_int(at => @labels[at].batch() * places.size + places[@labels[at].hall()])
  order.chunks_by(at => @labels[at].batch()).map(of_batch => {
    var cells = List<Cell>()
    cells.reserve_exact(min(of_batch.size, places.size))
    for at in of_batch {
      hall = places[@labels[at].hall()]
      if cells.last()?.hall != hall { cells.push(Cell { ..empty_cell, hall }) }
      add_to_cell(edit cells[cells.size - 1], @labels[at], @sums[at])
    }

    Batch { name: names[@labels[of_batch[0]].batch() * count + shard], cells }
  })
}

// The names are listed by the numbers that the entries had. One with no drives is left out.
pub fn totals(take all: List<Shard>, batch_names: [Text], hall_names: [Text]) -> Totals {
  var is_used = List.filled(hall_names.size, false)
  for shard in all {
    for label in shard.labels[1..] { is_used[label.hall()] = true }
  }

  var used = List.filled_by(hall_names.size, hall => hall).filter(hall => is_used[hall])
  used.sort_by(hall => hall_names[hall][..])
  var places = List<Size>.filled(hall_names.size, 0)
  for place, hall in used { places[hall] = place }

  var batches = List<Batch>()
  for some_batches in parallel.filled_by(all.size, n => all[n].batches(n, batch_names, places)) {
    batches.append(some_batches)
  }

  parallel.sort_owned(edit batches, (a, b) => a.name < b.name)
  Totals { halls: used.map(hall => hall_names[hall]), batches }
}

// A core saves up this many entries for each shard, so that a visit adds to most sums a few times.
const backlog_size = 4096

// The entries that one core hasn't added yet.
pub type Backlog { by_shard: List<List<Entry>> = List.filled(count, []) }

pub fn Backlog.new() -> Backlog { Backlog {} }

pub inline fn Backlog.add(edit self, batch: u32, hall: u32, drive: Packed) {
  edit entries = @by_shard[shard_of(batch)]
  entries.push(entry_of(batch, hall, drive))
  if entries.size == backlog_size {
    Shards.add(shard_of(batch), entries)
    entries.clear()
  }
}

pub fn Backlog.finish(take self) {
  for shard, entries in @by_shard { Shards.add(shard, entries) }
}
