// The bins in which one core's entries wait for their shards.
part of backlog

// There's a bin for each shard, and one for the drives that are only counted.
const later_bin = shards.count
const bin_count = shards.count + 1

// The bins aren't a power of two apart, or they'd compete for the same few cache lines.
const stride = backlog_size + 8

// The entries that one core hasn't delivered yet.
type Bins {
  sizes: [Size; bin_count] = [0; bin_count],
  entries: List<Entry> = List.filled(bin_count * stride, 0),
  spare: List<Entry> = [],
  installed_later: Int = 0,
}

spec fn Bins.is_valid(self) -> Bool {
  @entries.size == bin_count * stride
    and @spare.size == 0
    and every size in @sizes { size <= backlog_size }
}

// Whether no bin is full, apart from this one.
spec fn Bins.has_room(self, apart_from: Int) -> Bool {
  every bin in 0..bin_count { bin == apart_from or @sizes[bin] < backlog_size }
}

// How many copies of an entry are waiting for a shard.
spec fn Bins.waiting(self, shard: Int, entry: Entry) -> Int {
  opaque
  if not (0 <= shard < shards.count and shard * stride + @sizes[shard] <= @entries.size) {
    return 0
  }

  @entries[shard * stride..shard * stride + @sizes[shard]].count_of(entry)
}

spec fn Bins.later(self) -> Int { @installed_later + @sizes[later_bin] }

// How many have been given to the shard's inbox, been handed back by it, and been added to the
// shard.
spec fn delivered(shard: Int, entry: Entry) -> Int {
  Inboxes.deliver.calls.sum(call => if call.args.shard == shard {
    call.args.entries.count_of(entry)
  } else {
    0
  })
}

spec fn handed_back(shard: Int, entry: Entry) -> Int {
  Inboxes.deliver.calls.sum(call => if call.args.shard == shard and call.result is some(back) {
    back.count_of(entry)
  } else {
    0
  })
}

spec fn added(shard: Int, entry: Entry) -> Int {
  Shards.add.calls.sum(call => if call.args.shard == shard {
    call.args.entries.count_of(entry)
  } else {
    0
  })
}

fn Bins.deliver(edit self, bin: Int, least: Size) {
  proved require @is_valid()
  claim @is_valid() and @later() == (old self).later()
  claim 0 <= bin < bin_count and @sizes == (old @sizes).with_item_at(bin, 0)
  claim every shard: Int, entry: Entry {
    delivered(shard, entry) + @waiting(shard, entry) == (old self).waiting(shard, entry)
  }

  claim every shard: Int, entry: Entry { added(shard, entry) == handed_back(shard, entry) }
  claim before Inboxes.deliver(_, _, _, spare) { spare.is_empty() }

  size = replace(edit @sizes[bin], 0)
  if bin == later_bin {
    @installed_later += size
    return
  }

  @spare =
    Inboxes.deliver(bin, @entries.chunk(bin, stride)[..size], least, replace(edit @spare, []))
  if not @spare.is_empty() { Shards.add(bin, @spare) }
  @spare.clear()
}

// How many of the rows in `from..to` have this bin and entry.
spec fn rows_with(
  bins: [u32],
  entries: [Entry],
  from: Int,
  to: Int,
  shard: Int,
  entry: Entry,
) -> Int {
  opaque
  range_list(from, to).count(
    row => 0 <= shard < shards.count and bins.get(row) == shard and entries.get(row) == entry
  )
}

spec fn later_rows(bins: [u32], from: Int, to: Int) -> Int {
  opaque
  range_list(from, to).count(row => bins.get(row) == later_bin)
}

// Puts the entries from `first` on in their bins, and stops after one that fills its bin.
fn Bins.fill(edit self, bins: [u32], entries: [Entry], first: Size) -> Size {
  proved require @is_valid() and @has_room(-1) and first <= bins.size
  spec end = min(result + 1, bins.size)
  claim first <= result <= bins.size and @is_valid()
  claim @has_room(if result < bins.size { Int(bins[result]) } else { -1 })
  claim @later() == (old self).later() + later_rows(bins, first, end)
  claim every shard: Int, entry: Entry {
    @waiting(shard, entry)
      == (old self).waiting(shard, entry) + rows_with(bins, entries, first, end, shard, entry)
  }

  for row in first..bins.size {
    invariant @later() == (old self).later() + later_rows(bins, first, row)
    invariant every shard: Int, entry: Entry {
      @waiting(shard, entry)
        == (old self).waiting(shard, entry) + rows_with(bins, entries, first, row, shard, entry)
    }

    if @put(Int(bins[row]), entries[row]) { return row }
  }

  bins.size
}

// Returns true if that fills the bin.
inline fn Bins.put(edit self, bin: Int, entry: Entry) -> Bool {
  proved require @is_valid() and @has_room(-1)
  claim 0 <= bin < bin_count and @is_valid() and @has_room(if result { bin } else { -1 })
  claim @later() == (old self).later() + Int(bin == later_bin)
  claim every shard: Int, one: Entry {
    @waiting(shard, one)
      == (old self).waiting(shard, one) + Int(shard == bin and bin != later_bin and one == entry)
  }

  size = @sizes[bin]
  @entries[bin * stride + size] = entry
  @sizes[bin] = size + 1
  size + 1 == backlog_size
}

fn Bins.add(edit self, bins: [u32], entries: [Entry]) {
  proved require @is_valid() and @has_room(-1)
  claim @is_valid() and @has_room(-1)
  claim @later() == (old self).later() + later_rows(bins, 0, bins.size)
  claim every shard: Int, entry: Entry {
    delivered(shard, entry) + @waiting(shard, entry)
      == (old self).waiting(shard, entry) + rows_with(bins, entries, 0, bins.size, shard, entry)
  }

  claim every shard: Int, entry: Entry { added(shard, entry) == handed_back(shard, entry) }

  var row = @fill(bins, entries, 0)
  while row < bins.size {
    invariant @is_valid() and @has_room(if row < bins.size { Int(bins[row]) } else { -1 })
    invariant @later() == (old self).later() + later_rows(bins, 0, min(row + 1, bins.size))
    invariant every shard: Int, entry: Entry {
      delivered(shard, entry) + @waiting(shard, entry)
        == (old self).waiting(shard, entry)
          + rows_with(bins, entries, 0, min(row + 1, bins.size), shard, entry)
    }

    invariant every shard: Int, entry: Entry { added(shard, entry) == handed_back(shard, entry) }

    @deliver(Int(bins[row]), inbox_size - backlog_size + 1)
    row = @fill(bins, entries, row + 1)
  }
}
