// Turns the shards' sums into totals that are listed by name.
part of shards

fn add_to_sheet(edit sheet: Sheet, sums: LaneSums) {
  claim sheet.hall == old sheet.hall
  claim every figure: Figure {
    sheet.figure(figure) == (old sheet).figure(figure) + figure_in(sums, figure)
  }

  sheet.drives += lane_sums.drives(sums)
  sheet.running += lane_sums.running(sums)
  for band in 0..bands.count {
    sheet.by_band[band].add(lane_sums.tally(sums, band))
    sheet.days_ahead[band] += lane_sums.days_ahead(sums, band)
  }

  for band in 0..bands.early_count { sheet.grace_days[band] += lane_sums.grace_days(sums, band) }
}

// Returns a placement for each hall of one batch, whose positions are sorted by hall. `places` has
// each hall's position in the sorted list of halls.
fn Shard.placements(self, positions: [Int], places: [Size]) -> List<Placement> {
  claim every halls: List<Text>, hall: Text, figure: Figure {
    hall_figure(result, halls, hall, figure)
      == positions.sum(at => @hall_part(at, places, halls, hall, figure))
  }

  var placements = List<Placement>()
  placements.reserve_exact(min(positions.size, places.size))
  var sheet = Sheet { hall: places[hall_of(@keys[positions[0]])] }
  for done, at in positions {
    invariant every halls: List<Text>, name: Text, figure: Figure {
      hall_figure(placements, halls, name, figure)
          + (if halls.get(sheet.hall) == name { sheet.figure(figure) } else { 0 })
        == positions[..done].sum(one => @hall_part(one, places, halls, name, figure))
    }

    hall = places[hall_of(@keys[at])]
    if sheet.hall != hall {
      placements.push(Placement.of(sheet))
      sheet = Sheet { hall }
    }

    add_to_sheet(edit sheet, @sums[at])
  }

  placements.push(Placement.of(sheet))
  placements
}

fn Shard.batches(self, shard: Int, names: [Text], places: [Size]) -> List<Batch> {
  claim every halls: List<Text>, batch: Text, hall: Text, figure: Figure {
    batch_figure(result, halls, batch, hall, figure) == range_list(1, @keys.size)
      .sum(at => @batch_part(at, shard, names, places, halls, batch, hall, figure))
  }

  var order = List.filled_by(@keys.size - 1, at => at + 1)
  prove order == range_list(1, @keys.size)
  order.sort_by_int(at => batch_of(@keys[at]) * places.size + places[hall_of(@keys[at])])
  prove is_permutation(order, range_list(1, @keys.size))
  runs = order.chunks_by(at => batch_of(@keys[at]))
  var batches = List<Batch>()
  batches.reserve_exact(runs.size)
  for done, run in runs {
    invariant every halls: List<Text>, batch: Text, hall: Text, figure: Figure {
      batch_figure(batches, halls, batch, hall, figure) == runs[..done].sum(
        one => one.sum(at => @batch_part(at, shard, names, places, halls, batch, hall, figure))
      )
    }

    name = names[batch_of(@keys[run[0]]) * count + shard]
    prove every at in run {
      0 <= at < @keys.size and batch_of(@keys[at]) == batch_of(@keys[run[0]])
    }

    prove every halls: List<Text>, batch: Text, hall: Text, figure: Figure {
      run.sum(at => @batch_part(at, shard, names, places, halls, batch, hall, figure))
        == if name == batch {
          run.sum(at => @hall_part(at, places, halls, hall, figure))
        } else {
          0
        }
    }

    batches.push(Batch { name, placements: @placements(run, places) })
  }

  prove every halls: List<Text>, batch: Text, hall: Text, figure: Figure {
    runs.sum(
      one => one.sum(at => @batch_part(at, shard, names, places, halls, batch, hall, figure))
    ) == order.sum(at => @batch_part(at, shard, names, places, halls, batch, hall, figure))
  } by {
    sum_by_pieces(
      order,
      runs,
      at => @batch_part(at, shard, names, places, halls, batch, hall, figure),
    )
  }

  batches
}

// Returns the names of the halls that have drives, in order, and each one's position among them.
fn halls_in_use(all: [Shard], names: [Text]) -> (List<Text>, List<Size>) {
  claim every shard in all { shard.is_placed(names, result.1, result.0) }

  var is_used = List.filled(names.size, false)
  for done, shard in all {
    invariant every one in all[..done] {
      every at in 1..one.keys.size { is_used.get(hall_of(one.keys[at])) == true }
    }

    for at in 1..shard.keys.size {
      invariant every one in all[..done] {
        every i in 1..one.keys.size { is_used.get(hall_of(one.keys[i])) == true }
      }

      is_used[hall_of(shard.keys[at])] = true
    }
  }

  var used = List.filled_by(names.size, hall => hall).filter(hall => is_used[hall])
  used.sort_by(hall => names[hall][..])
  var places = List<Size>.filled(names.size, 0)
  for place, hall in used {
    invariant every one in used[..place] { 0 <= one < names.size and used.get(places[one]) == one }

    places[hall] = place
  }

  prove every hall in 0..names.size { not is_used[hall] or used.get(places[hall]) == hall }
  (used.map(hall => names[hall]), places)
}

pub spec fn are_distinct(names: [Text]) -> Bool {
  every i in 0..names.size {
    every j in 0..names.size { i == j or names[i] != names[j] }
  }
}

// The names are listed by the numbers that the entries had. One with no drives is left out.
pub fn totals(take all: List<Shard>, batch_names: [Text], hall_names: [Text]) -> Totals {
  require all.size == count

  // Each batch and hall is listed under its own names, with just the figures that its shard has.
  claim every batch: BatchId, hall: HallId, figure: Figure {
    if are_distinct(batch_names)
        and are_distinct(hall_names)
        and batch < batch_names.size
        and hall < hall_names.size {
      result.figure(batch_names[Int(batch)], hall_names[Int(hall)], figure)
        == all[Int(shard_of(batch))].figure(key_of(entry_of(batch, hall, 0)), figure)
    }
  }

  (halls, places) = halls_in_use(all, hall_names)
  by_shard = parallel.filled_by(all.size, n => all[n].batches(n, batch_names, places))
  spec lists = by_shard
  var batches = List<Batch>()
  for n, some_batches in take by_shard {
    invariant every batch: Text, hall: Text, figure: Figure {
      batch_figure(batches, halls, batch, hall, figure)
        == range_list(0, n).sum(i => batch_figure(lists[i], halls, batch, hall, figure))
    }

    batches.append(some_batches)
  }

  parallel.sort_owned(edit batches, (a, b) => a.name < b.name)

  prove every batch: BatchId, hall: HallId, figure: Figure {
    if are_distinct(batch_names)
        and are_distinct(hall_names)
        and batch < batch_names.size
        and hall < hall_names.size {
      batch_figure(batches, halls, batch_names[Int(batch)], hall_names[Int(hall)], figure)
        == all[Int(shard_of(batch))].figure(key_of(entry_of(batch, hall, 0)), figure)
    }
  } by {
    prove every n in 0..count {
      batch_figure(lists[n], halls, batch_names[Int(batch)], hall_names[Int(hall)], figure)
        == if n == shard_of(batch) {
          all[n].figure(key_of(entry_of(batch, hall, 0)), figure)
        } else {
          0
        }
    } by {
      names_pick_key(all[n], n, batch_names, hall_names, places, halls, batch, hall, figure)
    }

    sum_differs_at(
      range_list(0, count),
      Int(shard_of(batch)),
      i => batch_figure(lists[i], halls, batch_names[Int(batch)], hall_names[Int(hall)], figure),
      _ => 0,
    )
  }

  Totals { halls, batches }
}
