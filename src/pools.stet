// Adds up what all the batches have served, by hall and band.
import parallel
import ./bands
import ./totals { Batch, Placement, Tallies, Tally, Totals, prefetch_placements }

// One of a tally's two numbers.
pub type Count = days | failures

pub spec fn count_in(tally: Tally, count: Count) -> Int {
  if count is :days { tally.days } else { tally.failures }
}

// The bands don't even out age at either end of life, so a batch is only blamed if it's also poor
// when it's given the benefit of that doubt.
pub type View = as_served | benefit_of_doubt

// A period can miss a band's stormy start, so the benefit of the doubt leaves out what was carried
// into it, whether that's a batch's or a peer's.
pub spec fn placement_total(placement: Placement, band: Int, count: Count, view: View) -> Int {
  count_in(placement.tally(band), count)
    - if view is :as_served { 0 } else { count_in(placement.carried_in(band), count) }
}

pub inline fn in_view(placement: Placement, band: Int, view: View) -> Tally {
  claim every count: Count {
    count_in(result, count) == placement_total(placement, band, count, view)
  }

  var tally = placement.by_band[band]
  if view is :benefit_of_doubt { tally.subtract(placement.carried_in(band)) }
  tally
}

// What these placements have in one hall and band.
pub spec fn placements_total(
  placements: [Placement],
  hall: Int,
  band: Int,
  count: Count,
  view: View,
) -> Int {
  require 0 <= band < bands.count

  placements.sum(placement => if placement.hall == hall {
    placement_total(placement, band, count, view)
  } else {
    0
  })
}

pub spec fn batches_total(batches: [Batch], hall: Int, band: Int, count: Count, view: View) -> Int {
  require 0 <= band < bands.count

  batches.sum(batch => placements_total(batch.placements, hall, band, count, view))
}

pub spec fn is_pool_of(pooled: [Tallies], batches: [Batch], view: View) -> Bool {
  every hall in 0..pooled.size {
    every band in 0..bands.count {
      every count: Count {
        count_in(pooled[hall][band], count) == batches_total(batches, hall, band, count, view)
      }
    }
  }
}

fn add_placement(edit pooled: [Tallies], placement: Placement, view: View) {
  claim every hall in 0..pooled.size {
    every band in 0..bands.count {
      every count: Count {
        count_in(pooled[hall][band], count)
          == count_in((old pooled)[hall][band], count)
            + if placement.hall == hall { placement_total(placement, band, count, view) } else { 0 }
      }
    }
  }

  for band in 0..placement.by_band.size {
    pooled[placement.hall][band].add(in_view(placement, band, view))
  }
}

// Adds up these batches, for each hall.
fn pool_run(batches: [Batch], hall_count: Size, view: View) -> List<Tallies> {
  claim result.size == hall_count and is_pool_of(result, batches, view)

  var pooled = List<Tallies>.filled(hall_count, [Tally {}; bands.count])
  for i, batch in batches {
    invariant is_pool_of(pooled, batches[..i], view)

    prefetch_placements(batches, i + 2)
    for j, placement in batch.placements {
      invariant every hall in 0..pooled.size {
        every band in 0..bands.count {
          every count: Count {
            count_in(pooled[hall][band], count)
              == batches_total(batches[..i], hall, band, count, view)
                + placements_total(batch.placements[..j], hall, band, count, view)
          }
        }
      }

      add_placement(edit pooled, placement, view)
    }
  }

  pooled
}

fn add_pool(edit pooled: [Tallies], part: [Tallies]) {
  require part.size == pooled.size
  claim every hall in 0..pooled.size {
    every band in 0..bands.count {
      every count: Count {
        count_in(pooled[hall][band], count)
          == count_in((old pooled)[hall][band], count) + count_in(part[hall][band], count)
      }
    }
  }

  for hall, by_band in part {
    for band, tally in by_band { pooled[hall][band].add(tally) }
  }
}

// Does the same on all cores, by halving the batches until they make one run.
pub fn pool(
  batches: [Batch],
  hall_count: Size,
  run_size: Size,
  view: View = :as_served,
) -> List<Tallies> {
  require run_size > 0
  decreases batches.size
  claim result.size == hall_count and is_pool_of(result, batches, view)

  if batches.size <= run_size { return pool_run(batches, hall_count, view) }
  middle = batches.size / 2
  (first, second) = parallel.both_complete(
    () => pool(batches[..middle], hall_count, run_size, view),
    () => pool(batches[middle..], hall_count, run_size, view),
  )

  var pooled = first
  add_pool(edit pooled, second)
  pooled
}

// The pools for both views. If nothing was carried into a period, they're the same, and one is
// kept.
pub data Pools { as_served: List<Tallies>, without_carried: List<Tallies>? }

pub fn Pools.in_doubt(self) -> [Tallies] {
  if @without_carried is some(pooled) { pooled } else { @as_served }
}

pub fn Pools.of(totals: Totals) -> Pools {
  claim is_pool_of(result.as_served, totals.batches, :as_served)
  claim is_pool_of(result.in_doubt(), totals.batches, :benefit_of_doubt)

  (batches, hall_count, run_size) = (totals.batches, totals.halls.size, totals.run_size())
  has_carried =
    batches.any(batch => batch.placements.any(placement => not placement.carried.is_empty()))
  if not has_carried {
    proof views_agree(batches)
  }

  Pools {
    as_served: pool(batches, hall_count, run_size),
    without_carried: if has_carried {
      pool(batches, hall_count, run_size, :benefit_of_doubt)
    } else {
      none
    },
  }
}

proof fn views_agree(batches: [Batch]) {
  require every batch in batches {
    every placement in batch.placements { placement.carried.is_empty() }
  }

  claim every hall: Int, band: Int, count: Count {
    if 0 <= band < bands.count {
      batches_total(batches, hall, band, count, :benefit_of_doubt)
        == batches_total(batches, hall, band, count, :as_served)
    }
  } by {
    prove every batch in batches {
      placements_total(batch.placements, hall, band, count, :benefit_of_doubt)
        == placements_total(batch.placements, hall, band, count, :as_served)
    }
  }
}
