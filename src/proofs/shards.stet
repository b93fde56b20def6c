part of shards

// Adding an entry to sums that have its key adds it to that key's figures, and to no other's.
proof fn added_at(keys: [u64], before: [LaneSums], after: [LaneSums], at: Int, entry: Entry) {
  require keys.size == before.size == after.size, 0 <= at < keys.size, keys[at] == key_of(entry)
  require every other in 0..keys.size { other == at or after[other] == before[other] }
  require every figure: Figure {
    figure_in(after[at], figure)
      == figure_in(before[at], figure) + part_of(figure, service_of(entry))
  }

  claim every key: u64, figure: Figure {
    figure_at(keys, after, key, figure)
      == figure_at(keys, before, key, figure) + entry_part(entry, key, figure)
  } by {
    sum_differs_at(
      range_list(0, keys.size),
      at,
      i => if keys[i] == key { figure_in(after[i], figure) } else { 0 },
      i => if keys[i] == key { figure_in(before[i], figure) } else { 0 },
    )
  }
}

// What the entries whose bits are set add to a figure.
spec fn figure_of_bits(block: [Entry], bits: u64, key: u64, figure: Figure) -> Int {
  opaque
  range_list(0, block.size)
    .sum(at => if has_bit(bits, at) { entry_part(block[at], key, figure) } else { 0 })
}

proof fn no_bits(block: [Entry]) {
  claim every key: u64, figure: Figure { figure_of_bits(block, 0, key, figure) == 0 }
}

proof fn one_more_bit(block: [Entry], without: u64, at: Int, with_it: u64) {
  require 0 <= at < block.size, not has_bit(without, at), has_bit(with_it, at)
  require every k in 0..64 { k == at or has_bit(with_it, k) == has_bit(without, k) }
  claim every key: u64, figure: Figure {
    figure_of_bits(block, with_it, key, figure)
      == figure_of_bits(block, without, key, figure) + entry_part(block[at], key, figure)
  } by {
    sum_differs_at(
      range_list(0, block.size),
      at,
      i => if has_bit(with_it, i) { entry_part(block[i], key, figure) } else { 0 },
      i => if has_bit(without, i) { entry_part(block[i], key, figure) } else { 0 },
    )
  }
}

// What the sums at a position add to a figure of the hall that has this name.
spec fn Shard.hall_part(
  self,
  at: Int,
  places: [Size],
  halls: [Text],
  hall: Str,
  figure: Figure,
) -> Int {
  opaque
  key = @keys.get(at) else return 0
  if places.get(hall_of(key)) is some(place) and halls.get(place) == hall {
    figure_in(@sums[at], figure)
  } else {
    0
  }
}

spec fn Shard.batch_part(
  self,
  at: Int,
  shard: Int,
  names: [Text],
  places: [Size],
  halls: [Text],
  batch: Str,
  hall: Str,
  figure: Figure,
) -> Int {
  opaque
  key = @keys.get(at) else return 0
  number = batch_of(key) * count + shard
  if 0 <= number < names.size and names[number] == batch {
    @hall_part(at, places, halls, hall, figure)
  } else {
    0
  }
}

// Whether `places` leads from each of the shard's halls to its name in `halls`.
spec fn Shard.is_placed(self, names: [Text], places: [Size], halls: [Text]) -> Bool {
  every at in 1..@keys.size {
    hall = hall_of(@keys[at])
    hall < names.size and hall < places.size and halls.get(places[hall]) == names[hall]
  }
}

// If no name has two numbers, a batch's and a hall's names pick out one key of one shard.
proof fn names_pick_key(
  shard: Shard,
  n: Int,
  batch_names: [Text],
  hall_names: [Text],
  places: [Size],
  halls: [Text],
  batch: BatchId,
  hall: HallId,
  figure: Figure,
) {
  require 0 <= n < count, batch < batch_names.size, hall < hall_names.size
  require are_distinct(batch_names),
    are_distinct(hall_names),
    shard.is_placed(hall_names, places, halls)

  spec (batch_name, hall_name) = (batch_names[Int(batch)], hall_names[Int(hall)])
  spec key = key_of(entry_of(batch, hall, 0))
  claim range_list(1, shard.keys.size)
      .sum(at => shard.batch_part(at, n, batch_names, places, halls, batch_name, hall_name, figure))
    == if n == shard_of(batch) { shard.figure(key, figure) } else { 0 }

  prove every at in 1..shard.keys.size {
    shard.batch_part(at, n, batch_names, places, halls, batch_name, hall_name, figure)
      == if n == shard_of(batch) and shard.keys[at] == key {
        figure_in(shard.sums[at], figure)
      } else {
        0
      }
  }

  prove shard.figure(key, figure)
    == range_list(1, shard.keys.size)
      .sum(at => if shard.keys[at] == key { figure_in(shard.sums[at], figure) } else { 0 })
}
