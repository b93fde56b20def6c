part of shards

// Adding an entry to sums that have its key adds it to that key's figures, and to no other's.
proof fn added_at(keys: [u64], before: [LaneSums], after: [LaneSums], at: Int, entry: Entry) {
  require keys.size == before.size == after.size, 0 <= at < keys.size, keys[at] == key_of(entry)
  require every other in 0..keys.size { other == at or after[other] == before[other] }
  require every figure: Figure {
    figure_in(after[at], figure)
      == figure_in(before[at], figure) + part_of(figure, service_of(entry))
  }

  claim every key: u64, figure: Figure {
    figure_at(keys, after, key, figure)
      == figure_at(keys, before, key, figure) + entry_part(entry, key, figure)
  } by {
    sum_differs_at(
      range_list(0, keys.size),
      at,
      i => if keys[i] == key { figure_in(after[i], figure) } else { 0 },
      i => if keys[i] == key { figure_in(before[i], figure) } else { 0 },
    )
  }
}

// What the entries whose bits are set add to a figure.
spec fn figure_of_bits(block: [Entry], bits: u64, key: u64, figure: Figure) -> Int {
  opaque
  range_list(0, block.size)
    .sum(at => if has_bit(bits, at) { entry_part(block[at], key, figure) } else { 0 })
}

proof fn no_bits(block: [Entry]) {
  claim every key: u64, figure: Figure { figure_of_bits(block, 0, key, figure) == 0 }
}

proof fn one_more_bit(block: [Entry], without: u64, at: Int, with_it: u64) {
  require 0 <= at < block.size, not has_bit(without, at), has_bit(with_it, at)
  require every k in 0..64 { k == at or has_bit(with_it, k) == has_bit(without, k) }
  claim every key: u64, figure: Figure {
    figure_of_bits(block, with_it, key, figure)
      == figure_of_bits(block, without, key, figure) + entry_part(block[at], key, figure)
  } by {
    sum_differs_at(
      range_list(0, block.size),
      at,
      i => if has_bit(with_it, i) { entry_part(block[i], key, figure) } else { 0 },
      i => if has_bit(without, i) { entry_part(block[i], key, figure) } else { 0 },
    )
  }
}
