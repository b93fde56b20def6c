// A drive's daily rate is its age band's rate, times a factor for its hall, times a factor for its
// batch. This is the plain fit of those, which says what's right. fast_fit.stet is its fast twin.
import ../bands { ByBand }
import ../totals { Placement, Tallies, Tally, Totals }
import ./ages { AgeCurve }
import ./curves { Basis }
import ./demand { Demand, Forecast }
import ./evidence { past_failures, prior_failures, variance }
import ./rounds { fitting_rounds, most_rounds, settled_move }

// Returns the service that the rates are fitted to.
fn counted(served: [Tally], first_band: Size) -> Tallies {
  var by_band = [Tally {}; bands.count]
  for band in first_band..served.size { by_band[band] = served[band] }
  by_band
}

data Record { observed: Int = 0, expected: F64 = 0.0 }

// The factor starts from 1, or from what all but one of the failures show if that's more. So one
// drive can't move it far, and a rate that's plainly high isn't held down.
fn Record.factor(self) -> F64 {
  shown = F64(@observed - 1)
  per_failure = if shown > @expected { @expected / shown } else { 1.0 }
  F64(@observed + prior_failures) / (@expected + F64(prior_failures) * per_failure)
}

// Turns each hall's or batch's record into a factor. They're scaled to average 1 over the fleet's
// service, so that one with a short record stays close to the typical drive.
fn factors(records: [Record]) -> List<F64> {
  raw = records.map(record => record.factor())
  var weighted = 0.0
  for at, record in records { weighted += raw[at] * record.expected }
  average = weighted / records.sum(record => record.expected)
  raw.map(factor => factor / average)
}

// `fleet_rate` and `by_age` are in failures per drive-day. The other two are factors.
data Model {
  first_band: Size,
  fleet_rate: F64,
  by_age: ByBand,
  by_hall: List<F64>,
  by_batch: List<F64>,
}

// The failures that a placement's service would bring, before the hall's and batch's factors.
fn Model.failures_by_age(self, placement: Placement) -> F64 {
  var failures = 0.0
  for band, tally in counted(placement.by_band, @first_band) {
    failures += @by_age[band] * F64(tally.days)
  }

  failures
}

// Each band's service, with each day counted by its hall's and batch's factors.
fn Model.weighted_days(self, totals: Totals) -> ByBand {
  var days = [0.0; bands.count]
  for at, batch in totals.batches {
    for placement in batch.placements {
      for band, tally in counted(placement.by_band, @first_band) {
        days[band] += @by_batch[at] * @by_hall[placement.hall] * F64(tally.days)
      }
    }
  }

  days
}

// Each band starts from the one before it, which also gives a rate to ages that no drive has
// reached. The ages before the first band take its rate.
fn Model.fit_ages(edit self, totals: Totals) {
  failures = counted(totals.by_band(), @first_band).map(tally => tally.failures)
  days = @weighted_days(totals)

  // This weight is fixed, or a band with no failures would outweigh the next one's own record.
  prior_days = F64(prior_failures) / @fleet_rate
  var rate = @fleet_rate
  for band in 0..bands.count {
    rate = (F64(failures[band]) + rate * prior_days) / (days[band] + prior_days)
    @by_age[band] = rate
  }

  for band in 0..@first_band { @by_age[band] = @by_age[@first_band] }

  // Rates that rise with age lag behind their record, so they're scaled to account for it all.
  var expected = 0.0
  for band, served in days { expected += @by_age[band] * served }
  for edit of_band in @by_age { of_band *= F64(failures.sum()) / expected }
}

// Returns whether the halls' factors have settled.
fn Model.fit_halls(edit self, totals: Totals) -> Bool {
  var records = List.filled(totals.halls.size, Record {})
  for at, batch in totals.batches {
    for placement in batch.placements {
      edit record = records[placement.hall]
      record.observed += past_failures(placement, @first_band)
      record.expected += @by_batch[at] * @failures_by_age(placement)
    }
  }

  before = replace(edit @by_hall, factors(records))
  var has_settled = true
  for hall, record in records {
    moved = (@by_hall[hall] / before[hall] - 1.0) * F64(record.observed)
    if moved.abs() >= settled_move { has_settled = false }
  }

  has_settled
}

fn Model.fit_batches(edit self, totals: Totals) {
  var records = List.filled(totals.batches.size, Record {})
  for at, batch in totals.batches {
    for placement in batch.placements {
      edit record = records[at]
      record.observed += past_failures(placement, @first_band)
      record.expected += @by_hall[placement.hall] * @failures_by_age(placement)
    }
  }

  @by_batch = factors(records)
}

fn Model.fit(totals: Totals, first_band: Size) -> Model {
  served = counted(totals.by_band(), first_band)
  fleet_rate = F64(served.sum(tally => tally.failures)) / F64(served.sum(tally => tally.days))
  var model = Model {
    first_band,
    fleet_rate,
    by_age: [fleet_rate; bands.count],
    by_hall: List.filled(totals.halls.size, 1.0),
    by_batch: List.filled(totals.batches.size, 1.0),
  }

  for round in 1..=most_rounds(totals) {
    model.fit_ages(totals)
    has_settled = model.fit_halls(totals)
    model.fit_batches(totals)
    if has_settled and round >= fitting_rounds { break }
  }

  model
}

// Some drive has to have failed in `first_band` or later. A drive that fails next quarter is taken
// to be replaced by one like it.
pub fn forecast_of(totals: Totals, first_band: Size) -> Forecast {
  model = Model.fit(totals, first_band)
  by_age = AgeCurve(totals, first_band, model.by_age, model.weighted_days(totals))
  basis = Basis(totals, first_band, by_age, model.by_hall)
  var forecast = Forecast { halls: List.filled(totals.halls.size, Demand {}) }
  for band, tally in counted(totals.by_band(), first_band) {
    forecast.usual[band] = F64(tally.days) * model.fleet_rate
  }

  for at, batch in totals.batches {
    past = F64(batch.placements.sum(placement => past_failures(placement, first_band)))
    var of_batch = 0.0
    curve_variance = basis.forecast(batch, model.by_batch[at], (placement, prospect) => {
      edit demand = forecast.halls[placement.hall]
      demand.running += placement.running
      for band, tally in counted(placement.by_band, first_band) {
        demand.past[band] += F64(tally.failures)
      }

      for band, failures in prospect.ahead { demand.ahead[band] += failures }
      of_placement = min(prospect.ahead.sum(), F64(placement.running))
      demand.curve_variance += prospect.variance
      demand.batch_variance += variance(of_placement, past)
      of_batch += of_placement

      // The batch's factor rests on `weight` failures, of which this hall had `here`.
      here = F64(past_failures(placement, first_band))
      weight = past + F64(prior_failures)

      // The batch sets this hall beside others by the ratio of its failures here to the rest. A
      // ratio of two counts, a and b, is as sure as one count of a * b / (a + b).
      demand.linked += here * (weight - here) / weight

      // The forecast is imported as far as the factor rests on failures in other halls.
      demand.imported += of_placement * (past - here) / weight
    })

    forecast.curve_variance += curve_variance
    forecast.batch_variance += variance(of_batch, past)
  }

  forecast
}
