import cores
import random
import ./fleet { Fleet }
import ./service { Dates }

fn names(size: Int) -> List<Text> { List.filled_by(size, n => "n{(n * 7) % size}") }

data Drive { batch: u32, hall: u32, dates: Dates }

fn any_drives(seed: Int, size: Int, batches: Int, halls: Int) -> List<Drive> {
  var rng = random.new(seed)
  List.filled_by(size, _ => Drive {
    batch: u32(rng.below(batches)),
    hall: u32(rng.below(halls)),
    dates: Dates {
      installed: -rng.below(3000),
      removed: if rng.chance(0.3) { 0 } else { none },
      failed: if rng.chance(0.2) { 0 } else { none },
    },
  })
}

test "cores that add drives at the same time get the plain totals" {
  // One fleet fills its sums and an inbox, and the other has many cells and some unused names.
  (size, batches, halls) = each((6000, 1, 2), (400, 900, 300))
  shares = List.filled_by(3, core => any_drives(core, size, batches, halls))
  var all = List.filled_by(count, _ => Shard.new())
  var inboxes = List.filled_by(count, _ => Inbox.new())
  with Shards = edit all, Inboxes = edit inboxes {
    _ = cores.map(shares, drives => {
      var backlog = Backlog.new()
      for drive in drives {
        served = drive.dates.service(0) else panic("it was installed by day 0")
        backlog.add(drive.batch, drive.hall, lane_sums.pack(served))
      }

      backlog.finish(0)
    })
  }

  (batch_names, hall_names) = (names(batches), names(halls))
  var plain = Fleet(0)
  for drive in shares.flatten() {
    plain.add(batch_names[Int(drive.batch)], hall_names[Int(drive.hall)], drive.dates)
  }

  expect totals(all, batch_names, hall_names) == plain.totals()
}
