// Estimates next quarter's failures, and the spares that will cover them. A drive's daily rate is
// its age band's rate, times a factor for its hall, times a factor for its batch.
import ./bands
import ./fleet { Cell, Totals }

// How sure a stock of spares is to last the quarter.
const coverage = 0.95

// Each estimate starts with this many failures' worth of belief in a broader one, so that one
// unlucky drive in a new hall or batch doesn't set the rate for thousands.
const prior_failures = 3.0

fn factor(observed: Int, expected: F64) -> F64 {
  (F64(observed) + prior_failures) / (expected + prior_failures)
}

// Failures per drive-day, in each band.
type Rates = [F64; bands.count]

// Each band starts from the one before it, which also gives a rate to ages that no drive has
// reached. Returns none if there's no failure to estimate from.
fn rates_by_age(totals: Totals) -> Rates? {
  by_band = totals.by_band()
  failures = by_band.sum(tally => tally.failures)
  if failures == 0 { return none }

  var rate = F64(failures) / F64(by_band.sum(tally => tally.days)), rates = [0.0; bands.count]

  // This weight is fixed, or a band with no failures would outweigh the next one's own record.
  prior_days = prior_failures / rate
  for band, tally in by_band {
    rate = (F64(tally.failures) + rate * prior_days) / (F64(tally.days) + prior_days)
    rates[band] = rate
  }

  rates
}

fn failures_at(rates: Rates, days_in: fn(Int) -> Int) -> F64 {
  var failures = 0.0
  for band, rate in rates { failures += rate * F64(days_in(band)) }
  failures
}

fn expected_so_far(cell: Cell, rates: Rates) -> F64 {
  failures_at(rates, band => cell.by_band[band].days)
}

fn hall_factors(totals: Totals, rates: Rates) -> List<F64> {
  var observed = List.filled(totals.halls.size, 0), expected = List.filled(totals.halls.size, 0.0)
  for batch in totals.batches {
    for cell in batch.cells {
      observed[cell.hall] += cell.total().failures
      expected[cell.hall] += expected_so_far(cell, rates)
    }
  }

  List.filled_by(totals.halls.size, hall => factor(observed[hall], expected[hall]))
}

// Returns next quarter's expected failures in each of `totals.halls`, or none if no drive has ever
// failed. A drive that fails is taken to be replaced by one like it.
pub fn expected_failures(totals: Totals) -> List<F64>? {
  rates = try rates_by_age(totals)
  halls = hall_factors(totals, rates)
  var expected = List.filled(totals.halls.size, 0.0)
  for batch in totals.batches {
    batch_factor = factor(
      batch.cells.sum(cell => cell.total().failures),
      batch.cells.sum(cell => halls[cell.hall] * expected_so_far(cell, rates)),
    )
    for cell in batch.cells {
      ahead = failures_at(rates, band => cell.days_ahead[band])
      expected[cell.hall] += batch_factor * halls[cell.hall] * ahead
    }
  }

  expected
}

// Returns the fewest spares that cover a Poisson number of failures with this mean.
pub fn to_stock(mean: F64) -> Int {
  require mean >= 0.0

  if mean == 0.0 { return 0 }

  // The counts more than ten standard deviations below the mean add nothing to the sum.
  lowest = (mean - 10.0 * mean.sqrt()).to_int() else panic("a mean is finite")
  var spares = max(lowest, 0), covered = 0.0
  var chance = (F64(spares) * mean.ln() - mean - F64(spares + 1).ln_gamma()).exp()
  loop {
    covered += chance
    if covered >= coverage { return spares }
    spares += 1
    chance *= mean / F64(spares)
  }
}
