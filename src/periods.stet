// The fast reader only sums drives from their installation on. It gets a period's totals by taking
// those of the day before from those of the last day.
import ./bands { Band }
import ./cells { block_rows }
import ./fleet { Batch, Cell, Totals }
import ./group { Tally }
import ./lane_sums { Packed }

// Keeps just the drives that stayed in an early band: those whose last day is in a band of the
// first four that they entered before the period. `earlier` has their services as of the day before
// it.
pub simd fn keep_stayers(edit services: [Packed; block_rows], earlier: [Packed; block_rows]) {
  for k in 0..block_rows {
    (days, earlier_days) = (i32(services[k] >> 2), i32(earlier[k] >> 2))
    var has_stayed = false
    for at in 0..bands.early_count {
      has_stayed |= (Band.all[at].start < earlier_days) & (days <= Band.all[at].end)
    }

    services[k] = if has_stayed { services[k] } else { 0 }
  }
}

// `past` is the same batch in the same hall, as it stood on the day before the period, and
// `stayers` has those of its drives that stayed in an early band.
fn take_away(edit cell: Cell, past: Cell, stayers: read Cell?) {
  // Days of grace are those that drives have left in their band. So those that were carried into
  // the period are what was left on the day before it, less what's still left to the drives that
  // stayed.
  var carried = [Tally {}; bands.early_count]
  for band in 0..bands.early_count {
    still_left = if stayers is some(stayed) { stayed.grace_days[band] } else { 0 }
    failures = if stayers is some(stayed) { stayed.tally(band).failures } else { 0 }
    carried[band] = Tally {
      days: past.grace_days[band] - still_left,
      failures: failures - past.tally(band).failures,
    }

    cell.grace_days[band] -= still_left
  }

  cell.carried = copy fleet.trimmed(carried)
  cell.drives -= past.drives - past.running
  for band, tally in past.by_band { cell.by_band[band].subtract(tally) }
  cell.by_band.truncate(fleet.trimmed(cell.by_band).size)
}

// Returns what's left of one batch's cells. Each one's hall is still a position in `halls`.
fn cells_in_period(
  name: Str,
  take cells: List<Cell>,
  halls: [Text],
  earlier: Totals,
  stayers: Totals,
) -> List<Cell> {
  (past_cells, stayer_cells) = (earlier.cells_of(name), stayers.cells_of(name))
  for edit cell in cells {
    hall = halls[cell.hall]
    if earlier.cell_in(past_cells, hall) is some(past) {
      take_away(edit cell, past, stayers.cell_in(stayer_cells, hall))
    }
  }

  cells.retain(cell => cell.drives > 0)
  cells
}

fn renumbered(take cells: List<Cell>, places: [Size]) -> List<Cell> {
  for edit cell in cells { cell.hall = places[cell.hall] }
  cells
}

// Lists just the halls that have a cell.
fn with_halls_in_use(take batches: List<Batch>, halls: [Text]) -> Totals {
  var is_used = List.filled(halls.size, false)
  for batch in batches {
    for cell in batch.cells { is_used[cell.hall] = true }
  }

  var used = List<Text>(), places = List<Size>()
  for hall, name in halls {
    places.push(used.size)
    if is_used[hall] { used.push(name) }
  }

  if used.size < halls.size {
    for edit batch in batches {
      batch.cells = renumbered(replace(edit batch.cells, []), places)
    }
  }

  Totals { halls: used, batches }
}

// A batch or hall with no service in the period is left out.
pub fn totals(take whole: Totals, earlier: Totals, stayers: Totals) -> Totals {
  halls = take whole.halls
  var batches = take whole.batches
  batches.parallel_each((_, edit batch) => {
    batch.cells =
      cells_in_period(batch.name, replace(edit batch.cells, []), halls, earlier, stayers)
  })

  batches.retain(batch => not batch.cells.is_empty())
  with_halls_in_use(batches, halls)
}

// Returns how many drives' service ended before the period.
pub fn ended_count(earlier: Totals) -> Int {
  earlier.batches.sum(batch => batch.cells.sum(cell => cell.drives - cell.running))
}
