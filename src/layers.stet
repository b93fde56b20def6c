// For a period, the fast reader sums the same drives in more than one way. Each of those layers has
// shards and inboxes of its own, which follow the last layer's in the same two lists.
import ./backlog { Backlog, Drives, Inboxes }
import ./shards { BatchId, Entry, HallId, Shards }

// Passes each call on to the shard of that number in one layer.
type Route { first_shard: Size }

Route is Inboxes {
  fn deliver(
    self,
    shard: Int,
    entries: [Entry],
    least: Size,
    take spare: List<Entry>,
  ) -> List<Entry> {
    Inboxes.deliver(@first_shard + shard, entries, least, spare)
  }
}

Route is Shards {
  fn add(self, shard: Int, entries: [Entry]) { Shards.add(@first_shard + shard, entries) }
}

// One core's drives on their way to a layer. `blocks` has those of the current piece.
pub type Layer { number: Size, backlog: Backlog = Backlog.new(), blocks: List<Drives> = [] }

pub fn Layer.new(number: Size) -> Layer { Layer { number } }

pub fn Layer.push(edit self, drives: Drives) { @blocks.push(drives) }

pub fn Layer.finish_piece(edit self, batch_ids: [BatchId], hall_ids: [HallId]) {
  with Inboxes, Shards = Route { first_shard: @number * shards.count } {
    @backlog.add(@blocks, batch_ids, hall_ids)
  }

  @blocks.clear()
}

pub fn Layer.finish(edit self, first_bin: Size) {
  with Inboxes, Shards = Route { first_shard: @number * shards.count } {
    _ = @backlog.finish(first_bin)
  }
}
