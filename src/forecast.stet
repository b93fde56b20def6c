// Next quarter's failures and spares, as the report shows them. They come from the fast fit, but a
// figure that's about to round the other way is left to the plain one.
import parallel
import ./forecast/demand { Demand, Forecast }
import ./forecast/evidence
import ./forecast/fast_fit
import ./forecast/plain_fit
import ./forecast/spares { Estimate }
import ./totals { Ahead, Totals }

// Drives that have only failed on arrival count as one failure in all the service, and every drive
// gets that rate. Returns none if no drive has failed at all.
fn forecast_from_arrivals(totals: Totals) -> Forecast? {
  served = totals.by_band()
  if served.all(tally => tally.failures == 0) { return none }

  rate = 1.0 / F64(served.sum(tally => tally.days))
  var halls = List.filled(totals.halls.size, Demand {})
  for batch in totals.batches {
    for placement in batch.placements {
      edit hall = halls[placement.hall]
      hall.running += placement.running
      for Ahead { band, days } in placement.days_ahead { hall.ahead[band] += rate * F64(days) }
    }
  }

  Forecast { halls }
}

// `fit` is the fast one or the plain one. Returns none if no drive has failed.
pub fn estimates_by(fit: fn(Totals, Size) -> Forecast, totals: Totals) -> List<Estimate>? {
  first_band =
    evidence.first_band_of(totals) else return forecast_from_arrivals(totals)?.estimates()
  fit(totals, first_band).estimates()
}

// Next quarter's failures to one decimal place, and the spares that cover them.
pub data Outlook { failures: Text, spares: Int }

// The two fits differ by some 1e-14 of their size, so this margin is ample.
const margin = 1e-9

// Returns the outlook for each estimate, with each mean times each factor.
fn outlooks_at(estimates: [Estimate], factors: [F64]) -> List<List<Outlook>> {
  rows = estimates.size
  all = parallel.filled_by(rows * factors.size, job => {
    // The fleet's is by far the longest job, so the rows are done last to first.
    estimate = estimates[rows - 1 - job / factors.size]
    mean = min(estimate.mean * factors[job % factors.size], F64(estimate.running))
    Outlook { failures: mean.to_fixed(1), spares: Estimate { ..estimate, mean }.spares() }
  })

  List.filled_by(factors.size, at => {
    List.filled_by(rows, row => copy all[(rows - 1 - row) * factors.size + at])
  })
}

fn plain_outlooks(totals: Totals) -> List<Outlook>? {
  estimates = try estimates_by(plain_fit.forecast_of, totals)
  outlooks_at(estimates, [1.0]).pop()
}

// Returns the outlook for each hall and then for the whole fleet, or none if no drive has failed.
pub fn outlooks(totals: Totals) -> List<Outlook>? {
  tested claim result == plain_outlooks(totals)

  estimates = try estimates_by(fast_fit.forecast_of, totals)
  var bounds = outlooks_at(estimates, [1.0 - margin, 1.0 + margin])
  if bounds[0] == bounds[1] { bounds.pop() } else { plain_outlooks(totals) }
}
