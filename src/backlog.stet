// Sorts a core's drives by shard, and passes them on in bulk.
import cpu/simd
import cpu/simd512
import ./cells { block_rows }
import ./lane_sums { Packed }
import ./shards { BatchId, Entry, HallId, Shards }

// A core's backlog stays in its own cache. It goes on to an inbox that all the cores share, which
// is large enough that a visit to the shard adds to most of its sums several times.
const backlog_size = 256
const inbox_size = 16_384

pub locked type Inbox { entries: List<Entry> = [] }

pub fn Inbox.new() -> Inbox { Inbox {} }

// An inbox has its own lock, so that it stays open while a core is adding to its shard.
pub port Inboxes {
  // If the inbox then has at least `least` entries, it trades them for `spare`, which is empty.
  deliver(shard: Int, entries: [Entry], least: Size, edit spare: List<Entry>)
}

pub Inbox is Inboxes {
  fn deliver(edit self, _shard: Int, entries: [Entry], least: Size, edit spare: List<Entry>) {
    if not @entries.is_empty() { @entries.reserve_exact(inbox_size - @entries.size) }
    @entries.extend(entries)
    if @entries.size >= least { swap(edit @entries, edit spare) }
  }
}

// A block's drives, with one core's own numbers for their names. A service is packed, or is 0 for a
// drive that was installed too late.
pub data Drives {
  size: Size = 0,
  batches: [u32; block_rows] = [0; block_rows],
  halls: [u32; block_rows] = [0; block_rows],
  services: [Packed; block_rows] = [0; block_rows],
}

// There's a bin for each shard, and one for the drives that are only counted.
const later_bin = shards.count
const bin_count = shards.count + 1

// The bins aren't a power of two apart, or they'd compete for the same few cache lines.
const stride = backlog_size + 8

// The entries that one core hasn't delivered yet.
pub type Backlog {
  sizes: [Size; bin_count] = [0; bin_count],
  entries: List<Entry> = List.filled(bin_count * stride, 0),
  spare: List<Entry> = [],
  installed_later: Int = 0,
}

pub fn Backlog.new() -> Backlog { Backlog {} }

fn Backlog.deliver(edit self, bin: Int, least: Size) {
  size = replace(edit @sizes[bin], 0)
  if bin == later_bin {
    @installed_later += size
    return
  }

  Inboxes.deliver(bin, @entries.chunk(bin, stride)[..size], least, edit @spare)
  if not @spare.is_empty() { Shards.add(bin, @spare) }
  @spare.clear()
}

const lanes = 16

// The ids are listed by the core's own numbers.
simd fn make_entries(
  drives: Drives,
  batch_ids: [BatchId],
  hall_ids: [HallId],
  edit bins: [u32; block_rows],
  edit entries: [Entry; block_rows],
) {
  simd512.enable()
  simd.enable_gathers()
  for first in 0..block_rows by lanes {
    var own = [u32(0); lanes]
    var batches: [BatchId; lanes] = [0; lanes]
    var halls: [HallId; lanes] = [0; lanes]
    for k in 0..lanes { own[k] = drives.batches[first + k] }
    for k in 0..lanes { batches[k] = batch_ids[Int(own[k])] }
    for k in 0..lanes { own[k] = drives.halls[first + k] }
    for k in 0..lanes { halls[k] = hall_ids[Int(own[k])] }
    services = drives.services[first..first + lanes]
    for k in 0..lanes {
      entries[first + k] = shards.entry_of(batches[k], halls[k], services[k])
    }

    for k in 0..lanes {
      bins[first + k] = if services[k] == 0 { later_bin } else { shards.shard_of(batches[k]) }
    }
  }
}

// Puts the entries from `first` on in their bins, and stops after one that fills its bin.
fn Backlog.fill_bins(edit self, bins: [u32], entries: [Entry], first: Size) -> Size {
  edit binned = @entries[..bin_count * stride]
  for row in first..bins.size {
    bin = Int(bins[row])
    size = @sizes[bin]
    binned[bin * stride + size] = entries[row]
    @sizes[bin] = size + 1
    if size + 1 == backlog_size { return row }
  }

  bins.size
}

pub fn Backlog.add(edit self, blocks: [Drives], batch_ids: [BatchId], hall_ids: [HallId]) {
  var bins = [u32(0); block_rows], entries: [Entry; block_rows] = [0; block_rows]
  for drives in blocks {
    make_entries(drives, batch_ids, hall_ids, edit bins, edit entries)
    var row = @fill_bins(bins[..drives.size], entries, 0)
    while row < drives.size {
      @deliver(Int(bins[row]), inbox_size - backlog_size + 1)
      row = @fill_bins(bins[..drives.size], entries, row + 1)
    }
  }
}

// Empties the inboxes too, and returns the number of drives that were installed too late. Cores
// that finish together should start at different bins.
pub fn Backlog.finish(edit self, first_bin: Size) -> Int {
  for step in 0..bin_count { @deliver((first_bin + step) % bin_count, 0) }
  @installed_later
}
