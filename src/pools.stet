// Adds up what all the batches have served, by hall and band.
import parallel
import ./bands
import ./totals { Batch, Cell, Tallies, Tally, Totals, prefetch_cells }

// One of a tally's two numbers.
pub type Count = days | failures

pub spec fn count_in(tally: Tally, count: Count) -> Int {
  if count is :days { tally.days } else { tally.failures }
}

// The bands don't even out age at either end of life, so a batch is only blamed if it's also poor
// when it's given the benefit of that doubt.
pub type View = as_served | benefit_of_doubt

// A period can miss a band's stormy start, so the benefit of the doubt leaves out what was carried
// into it, whether that's a batch's or a peer's.
pub spec fn cell_total(cell: Cell, band: Int, count: Count, view: View) -> Int {
  count_in(cell.tally(band), count)
    - if view is :as_served { 0 } else { count_in(cell.carried_in(band), count) }
}

pub inline fn in_view(cell: Cell, band: Int, view: View) -> Tally {
  claim every count: Count {
    count_in(result, count) == cell_total(cell, band, count, view)
  }

  var tally = cell.by_band[band]
  if view is :benefit_of_doubt { tally.subtract(cell.carried_in(band)) }
  tally
}

// What these cells have in one hall and band.
pub spec fn cells_total(cells: [Cell], hall: Int, band: Int, count: Count, view: View) -> Int {
  require 0 <= band < bands.count

  cells.sum(cell => if cell.hall == hall { cell_total(cell, band, count, view) } else { 0 })
}

pub spec fn batches_total(batches: [Batch], hall: Int, band: Int, count: Count, view: View) -> Int {
  require 0 <= band < bands.count

  batches.sum(batch => cells_total(batch.cells, hall, band, count, view))
}

pub spec fn is_pool_of(pooled: [Tallies], batches: [Batch], view: View) -> Bool {
  every hall in 0..pooled.size {
    every band in 0..bands.count {
      every count: Count {
        count_in(pooled[hall][band], count) == batches_total(batches, hall, band, count, view)
      }
    }
  }
}

fn add_cell(edit pooled: [Tallies], cell: Cell, view: View) {
  claim every hall in 0..pooled.size {
    every band in 0..bands.count {
      every count: Count {
        count_in(pooled[hall][band], count)
          == count_in((old pooled)[hall][band], count)
            + if cell.hall == hall { cell_total(cell, band, count, view) } else { 0 }
      }
    }
  }

  for band in 0..cell.by_band.size { pooled[cell.hall][band].add(in_view(cell, band, view)) }
}

// Adds up these batches, for each hall.
fn pool_run(batches: [Batch], hall_count: Size, view: View) -> List<Tallies> {
  claim result.size == hall_count and is_pool_of(result, batches, view)

  var pooled = List<Tallies>.filled(hall_count, [Tally {}; bands.count])
  for i, batch in batches {
    invariant is_pool_of(pooled, batches[..i], view)

    prefetch_cells(batches, i + 2)
    for j, cell in batch.cells {
      invariant every hall in 0..pooled.size {
        every band in 0..bands.count {
          every count: Count {
            count_in(pooled[hall][band], count)
              == batches_total(batches[..i], hall, band, count, view)
                + cells_total(batch.cells[..j], hall, band, count, view)
          }
        }
      }

      add_cell(edit pooled, cell, view)
    }
  }

  pooled
}

fn add_pool(edit pooled: [Tallies], part: [Tallies]) {
  require part.size == pooled.size
  claim every hall in 0..pooled.size {
    every band in 0..bands.count {
      every count: Count {
        count_in(pooled[hall][band], count)
          == count_in((old pooled)[hall][band], count) + count_in(part[hall][band], count)
      }
    }
  }

  for hall, by_band in part {
    for band, tally in by_band { pooled[hall][band].add(tally) }
  }
}

// Does the same on all cores, by halving the batches until they make one run.
pub fn pool(
  batches: [Batch],
  hall_count: Size,
  run_size: Size,
  view: View = :as_served,
) -> List<Tallies> {
  require run_size > 0
  decreases batches.size
  claim result.size == hall_count and is_pool_of(result, batches, view)

  if batches.size <= run_size { return pool_run(batches, hall_count, view) }
  middle = batches.size / 2
  (first, second) = parallel.both_complete(
    () => pool(batches[..middle], hall_count, run_size, view),
    () => pool(batches[middle..], hall_count, run_size, view),
  )

  var pooled = first
  add_pool(edit pooled, second)
  pooled
}

// The pools for both views. If nothing was carried into a period, they're the same, and one is
// kept.
pub data Pools { as_served: List<Tallies>, without_carried: List<Tallies>? }

pub fn Pools.in_doubt(self) -> [Tallies] {
  if @without_carried is some(pooled) { pooled } else { @as_served }
}

pub fn Pools.of(totals: Totals) -> Pools {
  claim is_pool_of(result.as_served, totals.batches, :as_served)
  claim is_pool_of(result.in_doubt(), totals.batches, :benefit_of_doubt)

  (batches, hall_count, run_size) = (totals.batches, totals.halls.size, totals.run_size())
  has_carried = batches.any(batch => batch.cells.any(cell => not cell.carried.is_empty()))
  if not has_carried {
    proof views_agree(batches)
  }

  Pools {
    as_served: pool(batches, hall_count, run_size),
    without_carried: if has_carried {
      pool(batches, hall_count, run_size, :benefit_of_doubt)
    } else {
      none
    },
  }
}

proof fn views_agree(batches: [Batch]) {
  require every batch in batches {
    every cell in batch.cells { cell.carried.is_empty() }
  }

  claim every hall: Int, band: Int, count: Count {
    if 0 <= band < bands.count {
      batches_total(batches, hall, band, count, :benefit_of_doubt)
        == batches_total(batches, hall, band, count, :as_served)
    }
  } by {
    prove every batch in batches {
      cells_total(batch.cells, hall, band, count, :benefit_of_doubt)
        == cells_total(batch.cells, hall, band, count, :as_served)
    }
  }
}
