// Sorts a core's drives by shard, and passes them on in bulk.
part bins

import cpu/simd
import cpu/simd512
import ./cells { block_rows }
import ./lane_sums { Packed }
import ./shards { BatchId, Entry, HallId, Shards }

// A core's backlog stays in its own cache. It goes on to an inbox that all the cores share, which
// is large enough that a visit to the shard adds to most of its sums several times.
const backlog_size = 256
const inbox_size = 16_384

pub locked type Inbox { entries: List<Entry> = [] }

pub fn Inbox.new() -> Inbox { Inbox {} }

// An inbox has its own lock, so that it stays open while a core is adding to its shard.
pub port Inboxes {
  // If the inbox then has at least `least` entries, it trades them for `spare`, which is empty.
  // Otherwise it returns `spare`.
  deliver(shard: Int, entries: [Entry], least: Size, take spare: List<Entry>) -> List<Entry>
}

pub Inbox is Inboxes {
  fn deliver(
    edit self,
    _shard: Int,
    entries: [Entry],
    least: Size,
    take spare: List<Entry>,
  ) -> List<Entry> {
    // Each entry is kept or handed back, and never both.
    claim if (old spare).is_empty() { result + @entries == old @entries + entries }
    claim if (old spare).is_empty() and least == 0 { @entries.is_empty() }

    if not @entries.is_empty() { @entries.reserve_exact(inbox_size - @entries.size) }
    @entries.extend(entries)
    if @entries.size >= least { swap(edit @entries, edit spare) }
    spare
  }
}

// A block's drives, with one core's own numbers for their names. A service is packed, or is 0 for a
// drive that was installed too late.
pub data Drives {
  size: Size = 0,
  batches: [u32; block_rows] = [0; block_rows],
  halls: [u32; block_rows] = [0; block_rows],
  services: [Packed; block_rows] = [0; block_rows],
}

const lanes = 16

// Whether a row's drive belongs to this shard, and has this entry.
spec fn Drives.is_filed(
  self,
  row: Int,
  batch_ids: [BatchId],
  hall_ids: [HallId],
  shard: Int,
  entry: Entry,
) -> Bool {
  0 <= row < block_rows
    and batch_ids.get(Int(@batches[row])) is some(batch)
    and hall_ids.get(Int(@halls[row])) is some(hall)
    and shard == shards.shard_of(batch)
    and entry == shards.entry_of(batch, hall, @services[row])
}

// The ids are listed by the core's own numbers.
simd fn make_entries(
  drives: Drives,
  batch_ids: [BatchId],
  hall_ids: [HallId],
  edit bins: [u32; block_rows],
  edit entries: [Entry; block_rows],
) {
  claim every row in 0..block_rows {
    if drives.services[row] == 0 {
      bins[row] == later_bin
    } else {
      drives.is_filed(row, batch_ids, hall_ids, Int(bins[row]), entries[row])
    }
  }

  simd512.enable()
  simd.enable_gathers()
  for first in 0..block_rows by lanes {
    var own = [u32(0); lanes]
    var batches: [BatchId; lanes] = [0; lanes]
    var halls: [HallId; lanes] = [0; lanes]
    for k in 0..lanes { own[k] = drives.batches[first + k] }
    for k in 0..lanes { batches[k] = batch_ids[Int(own[k])] }
    for k in 0..lanes { own[k] = drives.halls[first + k] }
    for k in 0..lanes { halls[k] = hall_ids[Int(own[k])] }
    services = drives.services[first..first + lanes]
    for k in 0..lanes {
      entries[first + k] = shards.entry_of(batches[k], halls[k], services[k])
    }

    for k in 0..lanes {
      bins[first + k] = if services[k] == 0 { later_bin } else { shards.shard_of(batches[k]) }
    }
  }
}

pub type Backlog { bins: Bins = Bins {} }
  claim @bins.is_valid() and @bins.has_room(-1)

pub fn Backlog.new() -> Backlog {
  claim result.bins.later() == 0
  claim every shard: Int, entry: Entry { result.bins.waiting(shard, entry) == 0 }

  Backlog {}
}

// How many of a block's drives belong to this shard, and have this entry.
spec fn Drives.count_of(
  self,
  batch_ids: [BatchId],
  hall_ids: [HallId],
  shard: Int,
  entry: Entry,
) -> Int {
  opaque
  range_list(0, @size)
    .count(row => @is_filed(row, batch_ids, hall_ids, shard, entry) and @services.get(row) != 0)
}

spec fn Drives.later(self) -> Int {
  opaque
  range_list(0, @size).count(row => @services.get(row) == 0)
}

pub fn Backlog.add(edit self, blocks: [Drives], batch_ids: [BatchId], hall_ids: [HallId]) {
  // Each drive is either counted as installed later, or is on its way to its own shard, once.
  claim @bins.later() == (old @bins).later() + blocks.sum(drives => drives.later())
  claim every shard: Int, entry: Entry {
    delivered(shard, entry) + @bins.waiting(shard, entry)
      == (old @bins).waiting(shard, entry)
        + blocks.sum(drives => drives.count_of(batch_ids, hall_ids, shard, entry))
  }

  // What an inbox hands back is added to its shard, and nothing else is.
  claim every shard: Int, entry: Entry { added(shard, entry) == handed_back(shard, entry) }

  var bins = [u32(0); block_rows], entries: [Entry; block_rows] = [0; block_rows]
  for done, drives in blocks {
    invariant @bins.is_valid() and @bins.has_room(-1)
    invariant @bins.later() == (old @bins).later() + blocks[..done].sum(one => one.later())
    invariant every shard: Int, entry: Entry {
      delivered(shard, entry) + @bins.waiting(shard, entry)
        == (old @bins).waiting(shard, entry)
          + blocks[..done].sum(one => one.count_of(batch_ids, hall_ids, shard, entry))
    }

    invariant every shard: Int, entry: Entry { added(shard, entry) == handed_back(shard, entry) }

    make_entries(drives, batch_ids, hall_ids, edit bins, edit entries)
    @bins.add(bins[..drives.size], entries)
    prove later_rows(bins[..drives.size], 0, drives.size) == drives.later()
    prove every shard: Int, entry: Entry {
      rows_with(bins[..drives.size], entries, 0, drives.size, shard, entry)
        == drives.count_of(batch_ids, hall_ids, shard, entry)
    }
  }
}

// Empties the inboxes too, and returns the number of drives that were installed too late. Cores
// that finish together should start at different bins.
pub fn Backlog.finish(edit self, first_bin: Size) -> Int {
  claim result == (old @bins).later()
  claim every shard: Int, entry: Entry {
    delivered(shard, entry) == (old @bins).waiting(shard, entry)
  }

  claim every shard: Int, entry: Entry { added(shard, entry) == handed_back(shard, entry) }
  claim before Inboxes.deliver(_, _, least, _) { least == 0 }

  for step in 0..bin_count {
    invariant every bin in 0..bin_count {
      (bin - first_bin % bin_count + bin_count) % bin_count >= step or @bins.sizes[bin] == 0
    }

    invariant every shard: Int, entry: Entry {
      delivered(shard, entry) + @bins.waiting(shard, entry) == (old @bins).waiting(shard, entry)
    }

    @bins.deliver((first_bin + step) % bin_count, 0)
  }

  @bins.installed_later
}
