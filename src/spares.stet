// Estimates next quarter's failures, and the spares that will cover them. A drive's daily rate is
// its age band's rate, times a factor for its hall, times a factor for its batch. This is the
// plain fit, and forecast.stet has the fast one.
import ./bands
import ./fleet { Totals }

// How sure a stock of spares is to last the quarter.
const coverage = 0.95

// Each estimate starts with this many failures' worth of belief in a broader one, so that one
// unlucky drive in a new hall or batch doesn't set the rate for thousands.
pub const prior_failures = 3

data Record { observed: Int = 0, expected: F64 = 0.0 }

// Turns each hall's or batch's record into a factor. They're scaled to average 1 over the fleet's
// service, so that one with a short record stays close to the typical drive.
fn factors(records: [Record]) -> List<F64> {
  raw = records.map(
    record => F64(record.observed + prior_failures) / (record.expected + F64(prior_failures))
  )
  var weighted = 0.0
  for at, record in records { weighted += raw[at] * record.expected }
  average = weighted / records.sum(record => record.expected)
  raw.map(factor => factor / average)
}

// Old batches and hot halls overlap, so each part of the model is fitted in turn with the others
// held still, this many times over.
pub const fitting_rounds = 30

// `by_age` is in failures per drive-day. The other two are factors.
data Model { by_age: [F64; bands.count], by_hall: List<F64>, by_batch: List<F64> }

// The failures that these days of service would bring, before the hall's and batch's factors.
fn Model.failures_by_age(self, days_in: fn(Int) -> Int) -> F64 {
  var failures = 0.0
  for band, rate in @by_age { failures += rate * F64(days_in(band)) }
  failures
}

// Each band starts from the one before it, which also gives a rate to ages that no drive has
// reached.
fn Model.fit_ages(edit self, totals: Totals, fleet_rate: F64) {
  var failures = [0; bands.count], days = [0.0; bands.count]
  for at, batch in totals.batches {
    for cell in batch.cells {
      for band, tally in cell.by_band {
        failures[band] += tally.failures
        days[band] += @by_batch[at] * @by_hall[cell.hall] * F64(tally.days)
      }
    }
  }

  // This weight is fixed, or a band with no failures would outweigh the next one's own record.
  prior_days = F64(prior_failures) / fleet_rate
  var rate = fleet_rate
  for band in 0..bands.count {
    rate = (F64(failures[band]) + rate * prior_days) / (days[band] + prior_days)
    @by_age[band] = rate
  }
}

fn Model.fit_halls(edit self, totals: Totals) {
  var records = List.filled(totals.halls.size, Record {})
  for at, batch in totals.batches {
    for cell in batch.cells {
      edit record = records[cell.hall]
      record.observed += cell.total().failures
      record.expected += @by_batch[at] * @failures_by_age(band => cell.by_band[band].days)
    }
  }

  @by_hall = factors(records)
}

fn Model.fit_batches(edit self, totals: Totals) {
  var records = List.filled(totals.batches.size, Record {})
  for at, batch in totals.batches {
    for cell in batch.cells {
      edit record = records[at]
      record.observed += cell.total().failures
      record.expected += @by_hall[cell.hall] * @failures_by_age(band => cell.by_band[band].days)
    }
  }

  @by_batch = factors(records)
}

// Returns none if there's no failure to estimate from.
fn Model.fit(totals: Totals) -> Model? {
  by_band = totals.by_band()
  failures = by_band.sum(tally => tally.failures)
  if failures == 0 { return none }

  fleet_rate = F64(failures) / F64(by_band.sum(tally => tally.days))
  var model = Model {
    by_age: [fleet_rate; bands.count],
    by_hall: List.filled(totals.halls.size, 1.0),
    by_batch: List.filled(totals.batches.size, 1.0),
  }

  for _ in 0..fitting_rounds {
    model.fit_ages(totals, fleet_rate)
    model.fit_halls(totals)
    model.fit_batches(totals)
  }

  model
}

// Returns next quarter's expected failures in each of `totals.halls`, or none if no drive has ever
// failed. A drive that fails is taken to be replaced by one like it.
pub fn expected_failures(totals: Totals) -> List<F64>? {
  model = try Model.fit(totals)
  var expected = List.filled(totals.halls.size, 0.0)
  for at, batch in totals.batches {
    for cell in batch.cells {
      ahead = model.failures_by_age(band => cell.days_ahead[band])
      failures = model.by_batch[at] * model.by_hall[cell.hall] * ahead

      // Extreme factors can multiply to more than a failure on every day, which can't happen.
      expected[cell.hall] += min(failures, F64(cell.days_ahead.sum()))
    }
  }

  expected
}

// Returns the fewest spares that cover a quarter with this mean number of failures. The mean is
// only as sure as the count of past failures that it rests on, which is `evidence`, so the number
// of failures is negative binomial. With much evidence, that comes close to Poisson.
pub fn to_stock(mean: F64, evidence: Int) -> Int {
  require mean >= 0.0, evidence > 0

  if mean == 0.0 { return 0 }

  // The chance of no failures can be too small for a float, so the chances are kept as logarithms.
  shape = F64(evidence)
  var spares = 0, covered = 0.0, log_chance = -shape * (mean / shape).log1p()
  loop {
    covered += log_chance.exp()
    if covered >= coverage { return spares }
    log_chance += ((F64(spares) + shape) / F64(spares + 1) * mean / (mean + shape)).ln()
    spares += 1
  }
}

// The evidence for one hall's mean, which also draws a little on the rest of the fleet's failures.
pub fn evidence(own_failures: Int, fleet_failures: Int) -> Int {
  min(own_failures + prior_failures, fleet_failures)
}
