// Adds up what all the batches have served, by hall and band.
import parallel
import ./bands
import ./fleet { Batch, Cell }
import ./group { Tally }

pub type ByBand = [Tally; bands.count]

// One of a tally's two numbers.
pub type Count = days | failures

pub spec fn count_in(tally: Tally, count: Count) -> Int {
  if count is :days { tally.days } else { tally.failures }
}

// What these cells have in one hall and band.
pub spec fn cells_total(cells: [Cell], hall: Int, band: Int, count: Count) -> Int {
  require 0 <= band < bands.count

  cells.sum(cell => if cell.hall == hall { count_in(cell.tally(band), count) } else { 0 })
}

pub spec fn batches_total(batches: [Batch], hall: Int, band: Int, count: Count) -> Int {
  require 0 <= band < bands.count

  batches.sum(batch => cells_total(batch.cells, hall, band, count))
}

pub spec fn is_pool_of(pooled: [ByBand], batches: [Batch]) -> Bool {
  every hall in 0..pooled.size {
    every band in 0..bands.count {
      every count: Count {
        count_in(pooled[hall][band], count) == batches_total(batches, hall, band, count)
      }
    }
  }
}

fn add_cell(edit pooled: [ByBand], cell: Cell) {
  claim every hall in 0..pooled.size {
    every band in 0..bands.count {
      every count: Count {
        count_in(pooled[hall][band], count)
          == count_in((old pooled)[hall][band], count)
            + if cell.hall == hall { count_in(cell.tally(band), count) } else { 0 }
      }
    }
  }

  for band, tally in cell.by_band { pooled[cell.hall][band].add(tally) }
}

// Adds up these batches, for each hall.
fn pool_run(batches: [Batch], hall_count: Size) -> List<ByBand> {
  claim result.size == hall_count and is_pool_of(result, batches)

  var pooled = List<ByBand>.filled(hall_count, [Tally {}; bands.count])
  for i, batch in batches {
    invariant is_pool_of(pooled, batches[..i])

    fleet.prefetch_cells(batches, i + 2)
    for j, cell in batch.cells {
      invariant every hall in 0..pooled.size {
        every band in 0..bands.count {
          every count: Count {
            count_in(pooled[hall][band], count)
              == batches_total(batches[..i], hall, band, count)
                + cells_total(batch.cells[..j], hall, band, count)
          }
        }
      }

      add_cell(edit pooled, cell)
    }
  }

  pooled
}

fn add_pool(edit pooled: [ByBand], part: [ByBand]) {
  require part.size == pooled.size
  claim every hall in 0..pooled.size {
    every band in 0..bands.count {
      every count: Count {
        count_in(pooled[hall][band], count)
          == count_in((old pooled)[hall][band], count) + count_in(part[hall][band], count)
      }
    }
  }

  for hall, by_band in part {
    for band, tally in by_band { pooled[hall][band].add(tally) }
  }
}

// Does the same on all cores, by halving the batches until they make one run.
pub fn pool(batches: [Batch], hall_count: Size, run_size: Size) -> List<ByBand> {
  require run_size > 0
  decreases batches.size
  claim result.size == hall_count and is_pool_of(result, batches)

  if batches.size <= run_size { return pool_run(batches, hall_count) }
  middle = batches.size / 2
  (first, second) = parallel.both_complete(
    () => pool(batches[..middle], hall_count, run_size),
    () => pool(batches[middle..], hall_count, run_size),
  )

  var pooled = first
  add_pool(edit pooled, second)
  pooled
}
