import cores
import random
import ./fleet { Fleet }
import ./lane_sums
import ./scope { Scope }
import ./service { Dates }
import ./shards { Shard }

fn names(size: Int) -> List<Text> { List.filled_by(size, n => "n{(n * 7) % size}") }

data Drive { batch: u32, hall: u32, dates: Dates }

fn any_drives(seed: Int, size: Int, batches: Int, halls: Int) -> List<Drive> {
  var rng = random.new(seed)
  List.filled_by(size, _ => {
    is_later = rng.chance(0.1)
    Drive {
      batch: u32(rng.below(batches)),
      hall: u32(rng.below(halls)),
      dates: Dates {
        installed: if is_later { 1 } else { -rng.below(3000) },
        removed: if rng.chance(0.3) { Int(is_later) } else { none },
        failed: if rng.chance(0.2) { Int(is_later) } else { none },
      },
    }
  })
}

fn block_of(drives: [Drive]) -> Drives {
  var block = Drives { size: drives.size }
  for row, drive in drives {
    (block.batches[row], block.halls[row]) = (drive.batch, drive.hall)
    if drive.dates.service(0) is some(served) { block.services[row] = lane_sums.pack(served) }
  }

  block
}

test "cores that add drives at the same time get the plain totals" {
  // One fleet fills its sums and an inbox, and the other has many placements and some unused names.
  (size, batches, halls) = each((7000, 1, 2), (400, 900, 300))
  shares = List.filled_by(3, core => any_drives(core, size, batches, halls))
  var all = List.filled_by(shards.count, _ => Shard.new())
  var inboxes = List.filled_by(shards.count, _ => Inbox.new())
  later = with Shards = edit all, Inboxes = edit inboxes {
    cores.map(shares, drives => {
      var backlog = Backlog.new()
      batch_ids = List<BatchId>.filled_by(batches, n => u32(n))
      hall_ids = List<HallId>.filled_by(halls, n => u32(n))
      backlog.add(drives.chunks(block_rows).map(block_of), batch_ids, hall_ids)
      backlog.finish(7)
    })
  }

  (batch_names, hall_names) = (names(batches), names(halls))
  var plain = Fleet(Scope { as_of: 0 })
  for drive in shares.flatten() {
    plain.add(batch_names[Int(drive.batch)], hall_names[Int(drive.hall)], drive.dates)
  }

  expect later.sum() == plain.counts.installed_later
  expect shards.totals(all, batch_names, hall_names) == plain.totals()
}
