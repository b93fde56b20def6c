// Which of the failures on record the forecast counts, and how far it believes a few of them.
import ../bands { Band }
import ../totals { Placement, Totals }

// Each estimate starts with this many failures' worth of belief in a broader one, so that one
// unlucky drive in a new hall or batch doesn't set the rate for thousands.
pub const prior_failures = 3

// Rises from 0 to 1 with a placement's size, and is a half at `half`.
pub inline fn trust(size: F64, half: F64) -> F64 { size * size / (size * size + half * half) }

// Returns the youngest band that the rates are fitted to. Duds that die in their first week say
// nothing of how the rest will last, so that week only counts if no drive has failed later. The
// first day never does, since every running drive is past it. Returns none if no drive has failed
// after that day, and so there's nothing to fit.
pub fn first_band_of(totals: Totals) -> Size? {
  for band in [Int(Band.month_1), Int(Band.week_1)] {
    if totals.batches.any(
      batch => batch.placements.any(placement => past_failures(placement, band) > 0)
    ) {
      return band
    }
  }

  none
}

pub fn past_failures(placement: Placement, first_band: Size) -> Int {
  var failures = 0
  for band in first_band..placement.by_band.size { failures += placement.by_band[band].failures }
  failures
}

// Returns about how many drives a placement's record is from. Its duds are left out, as are retired
// drives.
pub fn drives_on_record(placement: Placement, first_band: Size) -> F64 {
  F64(placement.running + past_failures(placement, first_band))
}

// The variance of some expected failures, if they're in proportion to a rate that was estimated
// from `past` failures.
pub fn variance(expected: F64, past: F64) -> F64 {
  expected * expected / (past + F64(prior_failures))
}
