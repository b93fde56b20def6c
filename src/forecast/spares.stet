// Sizes a stock of spares, given how many failures to expect and how sure that is.

// How sure a stock of spares is to last the quarter.
const coverage = 0.95

// Next quarter's mean number of failures, which is as sure as if it rested on `evidence` past ones.
// The spares allow for `extra` more of those, which is at most one.
pub data Estimate { running: Size, mean: F64, evidence: F64, extra: F64 = 0.0 }
  where mean <= F64(running)

// A short record forecasts many failures from a few, which may have been few by luck.
pub fn Estimate.allowing_for_luck(running: Size, mean: F64, evidence: F64) -> Estimate {
  Estimate { running, mean, evidence, extra: max(1.0 - evidence / mean, 0.0) }
}

pub fn Estimate.spares(self) -> Size {
  claim result <= @running

  to_stock(@mean * (1.0 + @extra / @evidence), @evidence + @extra, @running)
}

// Returns the fewest spares that cover a quarter with this mean number of failures, or else one for
// each running drive. The mean is only as sure as the count of past failures that it rests on,
// which is `evidence`, so the number of failures is negative binomial. With much evidence, that
// comes close to Poisson.
pub fn to_stock(mean: F64, evidence: F64, running: Size) -> Size {
  require mean >= 0.0, evidence > 0.0
  claim result <= running

  // The chance of no failures can be too small for a float, so the chances are in a unit that
  // grows with them.
  var log_unit = -evidence * (mean / evidence).log1p(), chance = 1.0, covered = 0.0
  var needed = coverage / log_unit.exp()
  share = mean / (mean + evidence)
  for spares in 0..running {
    covered += chance
    if covered >= needed { return spares }
    chance *= (F64(spares) + evidence) / F64(spares + 1) * share
    if chance > 1e100 {
      log_unit += chance.ln()
      (chance, covered, needed) = (1.0, covered / chance, coverage / log_unit.exp())
    }
  }

  running
}
