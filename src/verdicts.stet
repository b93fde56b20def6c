// Sets each batch beside similar drives of other batches, and decides whether to blame it.
import parallel
import ./bands { Band }
import ./fleet { Batch, Cell, Totals }
import ./group { Tally }
import ./odds { Fit, Matchup }

// Drives in one band still differ a little in age, so a batch may be this much worse than its
// peers.
pub const fair_ratio = 1.25

// The most that a report may risk blaming any batch that's fair.
const false_alarm_chance = 0.05

pub table Verdict | label: Str {
  poor            | "POOR"
  not_flagged     | "not flagged"
  unassessable    | "unassessable"
}

// `compared_days` and `fit` cover only the service for which the batch has peers.
pub data Assessment { compared_days: Int, fit: Fit, verdict: Verdict }

// Each batch is another chance of a false alarm, so they share the allowance.
fn judge(matchups: [Matchup], batch_count: Int) -> Assessment {
  claim (result.verdict is :unassessable) == matchups.is_empty()
  claim if result.verdict is :poor { result.fit.observed > 0 and result.fit.ratio > fair_ratio }

  fit = odds.fit(matchups)
  verdict: Verdict = if matchups.is_empty() {
    :unassessable
  } else if fit.ratio > fair_ratio
      and fit.chance(matchups, fair_ratio) < false_alarm_chance / F64(batch_count) {
    :poor
  } else {
    :not_flagged
  }

  Assessment { compared_days: matchups.sum(matchup => matchup.own.days), fit, verdict }
}

type ByBand = [Tally; bands.count]

// The drive-days that these cells have in one hall and band.
spec fn days_in(cells: [Cell], hall: Int, band: Int) -> Int {
  require 0 <= band < bands.count

  cells.sum(cell => if cell.hall == hall { cell.by_band[band].days } else { 0 })
}

spec fn all_days_in(batches: [Batch], hall: Int, band: Int) -> Int {
  require 0 <= band < bands.count

  batches.sum(batch => days_in(batch.cells, hall, band))
}

// Whether another batch has served in one of this batch's halls, at an age that this one did there.
spec fn has_peers(batches: [Batch], at: Int) -> Bool {
  require 0 <= at < batches.size

  any cell in batches[at].cells {
    any band in 0..bands.count {
      cell.by_band[band].days > 0
        and all_days_in(batches[..at], cell.hall, band)
            + all_days_in(batches[at + 1..], cell.hall, band)
          > 0
    }
  }
}

fn add_cell(edit pooled: [ByBand], cell: Cell) {
  claim every hall in 0..pooled.size {
    every band in 0..bands.count {
      pooled[hall][band].days
        == (old pooled)[hall][band].days
          + if cell.hall == hall { cell.by_band[band].days } else { 0 }
    }
  }

  for band, tally in cell.by_band { pooled[cell.hall][band].add(tally) }
}

// Adds up these batches, for each hall.
fn pool_run(batches: [Batch], hall_count: Size) -> List<ByBand> {
  claim result.size == hall_count
  claim every hall in 0..result.size {
    every band in 0..bands.count { result[hall][band].days == all_days_in(batches, hall, band) }
  }

  var pooled = List<ByBand>.filled(hall_count, [Tally {}; bands.count])
  for i, batch in batches {
    invariant every hall in 0..pooled.size {
      every band in 0..bands.count {
        pooled[hall][band].days == all_days_in(batches[..i], hall, band)
      }
    }

    fleet.prefetch_cells(batches, i + 2)
    for j, cell in batch.cells {
      invariant every hall in 0..pooled.size {
        every band in 0..bands.count {
          pooled[hall][band].days
            == all_days_in(batches[..i], hall, band) + days_in(batch.cells[..j], hall, band)
        }
      }

      add_cell(edit pooled, cell)
    }
  }

  pooled
}

fn add_pool(edit pooled: [ByBand], part: [ByBand]) {
  require part.size == pooled.size
  claim every hall in 0..pooled.size {
    every band in 0..bands.count {
      pooled[hall][band].days == (old pooled)[hall][band].days + part[hall][band].days
    }
  }

  for hall, by_band in part {
    for band, tally in by_band { pooled[hall][band].add(tally) }
  }
}

// Does the same on all cores, by halving the batches until they make one run.
fn pool(batches: [Batch], hall_count: Size, run_size: Size) -> List<ByBand> {
  require run_size > 0
  decreases batches.size
  claim result.size == hall_count
  claim every hall in 0..result.size {
    every band in 0..bands.count { result[hall][band].days == all_days_in(batches, hall, band) }
  }

  if batches.size <= run_size { return pool_run(batches, hall_count) }
  middle = batches.size / 2
  (first, second) = parallel.both_complete(
    () => pool(batches[..middle], hall_count, run_size),
    () => pool(batches[middle..], hall_count, run_size),
  )

  var pooled = first
  add_pool(edit pooled, second)
  pooled
}

// The bands don't even out age at either end of life, so a batch is only blamed if it's also poor
// when it's given the benefit of that doubt.
type View = as_served | benefit_of_doubt

// Returns the cell's service in a band, as it's held against its batch.
fn counted(cell: Cell, band: Int, view: View) -> Tally {
  require 0 <= band < bands.count

  served = cell.by_band[band]
  match (view, Band.all[band]) {
    // A new batch has had its drives that were dead on arrival, but not yet the calm days after.
    (:benefit_of_doubt, :new) => Tally { ..served, days: served.days + cell.days_ahead[band] }

    // This band has no end, so a batch may be years older than its peers in it.
    (:benefit_of_doubt, :older) => Tally {}
    else => served
  }
}

// Whether the cell has some, but not all, of its hall's service in a band.
spec fn is_shared(cell: Cell, pooled: [ByBand]) -> Bool {
  cell.hall < pooled.size
    and any band in 0..bands.count { 0 < cell.by_band[band].days < pooled[cell.hall][band].days }
}

fn matchups_of(batch: Batch, pooled: [ByBand], view: View) -> List<Matchup> {
  claim every cell in batch.cells { cell.hall < pooled.size }
  claim if view is :as_served {
    (result.size > 0) == any cell in batch.cells { is_shared(cell, pooled) }
  }

  var matchups = List<Matchup>()
  matchups.reserve_exact(batch.cells.size * bands.count)
  for cell in batch.cells {
    in_hall = pooled[cell.hall]
    for band, served in cell.by_band {
      (all, own) = (in_hall[band], counted(cell, band, view))
      peers = Tally { days: all.days - served.days, failures: all.failures - served.failures }
      if own.days > 0 and peers.days > 0 { matchups.push(Matchup { own, peers }) }
    }
  }

  matchups
}

// What's left of a hall's days, once a cell's are taken away, belongs to other batches.
proof fn pooled_days(batches: [Batch], at: Int, cell_at: Int, band: Int) {
  require 0 <= at < batches.size, 0 <= cell_at < batches[at].cells.size, 0 <= band < bands.count

  spec cell = batches[at].cells[cell_at]
  claim all_days_in(batches, cell.hall, band)
    == cell.by_band[band].days
      + all_days_in(batches[..at], cell.hall, band)
      + all_days_in(batches[at + 1..], cell.hall, band)
}

fn assess_batch(batches: [Batch], at: Size, pooled: [ByBand]) -> Assessment {
  require at < batches.size
  proved require every hall in 0..pooled.size {
    every band in 0..bands.count { pooled[hall][band].days == all_days_in(batches, hall, band) }
  }

  claim (result.verdict is :unassessable) == not has_peers(batches, at)

  fleet.prefetch_cells(batches, at + 1)
  batch = batches[at]
  matchups = matchups_of(batch, pooled, :as_served)
  prove (matchups.size > 0) == has_peers(batches, at) by {
    prove every i in 0..batch.cells.size {
      every band in 0..bands.count {
        pooled[batch.cells[i].hall][band].days
          == batch.cells[i].by_band[band].days
            + all_days_in(batches[..at], batch.cells[i].hall, band)
            + all_days_in(batches[at + 1..], batch.cells[i].hall, band)
      }
    } by {
      pooled_days(batches, at, i, band)
    }
  }

  assessment = judge(matchups, batches.size)
  if assessment.verdict is not :poor { return assessment }
  in_doubt = judge(matchups_of(batch, pooled, :benefit_of_doubt), batches.size)
  if in_doubt.verdict is :poor {
    assessment
  } else {
    Assessment { ..assessment, verdict: :not_flagged }
  }
}

// Returns an assessment for each of `totals.batches`.
pub fn assess(totals: Totals) -> List<Assessment> {
  claim result.size == totals.batches.size
  claim every at in 0..result.size {
    (result[at].verdict is :unassessable) == not has_peers(totals.batches, at)
  }

  pooled = pool(totals.batches, totals.halls.size, totals.run_size())
  parallel.filled_by(totals.batches.size, at => assess_batch(totals.batches, at, pooled))
}
