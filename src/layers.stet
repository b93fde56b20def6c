// The fast reader sums the same drives in up to three ways. Each of those layers has shards and
// inboxes of its own, which follow the last layer's in the same two lists.
import ./backlog { Backlog, Drives, Inboxes }
import ./scope { Scope }
import ./shards { BatchId, Entry, HallId, Shard, Shards }
import ./totals { Totals }

pub type Layer =
  | whole    // Each drive's service from its installation on.
  | earlier  // The part of that which came before the period.
  | stayers  // The whole service of the drives that periods.stet calls stayers.

// Returns the layers in order. Only a period with days before it needs more than the first.
pub fn needed_for(scope: Scope) -> List<Layer> {
  if scope.earlier() is none { [:whole] } else { copy Layer.all }
}

fn Layer.first_shard(self) -> Size { Int(self) * shards.count }

// Lists this layer's totals, and frees its shards by leaving empty ones in their place.
pub fn Layer.take_totals(self, edit all: [Shard], batches: [Text], halls: [Text]) -> Totals {
  own = List.filled_by(shards.count, n => replace(edit all[@first_shard() + n], Shard.new()))
  shards.totals(own, batches, halls)
}

// Passes each call on to the shard of that number in one layer.
type Route { first_shard: Size }

Route is Inboxes {
  fn deliver(
    self,
    shard: Int,
    entries: [Entry],
    least: Size,
    take spare: List<Entry>,
  ) -> List<Entry> {
    Inboxes.deliver(@first_shard + shard, entries, least, spare)
  }
}

Route is Shards {
  fn add(self, shard: Int, entries: [Entry]) { Shards.add(@first_shard + shard, entries) }
}

// One core's drives on their way to a layer. `blocks` has those of the current piece.
pub type Feed {
  pub readonly layer: Layer,
  backlog: Backlog = Backlog.new(),
  blocks: List<Drives> = [],
}

pub fn Feed.new(layer: Layer) -> Feed { Feed { layer } }

pub fn Feed.push(edit self, drives: Drives) { @blocks.push(drives) }

pub fn Feed.finish_piece(edit self, batch_ids: [BatchId], hall_ids: [HallId]) {
  with Inboxes, Shards = Route { first_shard: @layer.first_shard() } {
    @backlog.add(@blocks, batch_ids, hall_ids)
  }

  @blocks.clear()
}

// Returns how many of the drives had no service in this layer.
pub fn Feed.finish(edit self, first_bin: Size) -> Int {
  with Inboxes, Shards = Route { first_shard: @layer.first_shard() } { @backlog.finish(first_bin) }
}
