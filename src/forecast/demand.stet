// What a fit expects of each hall, and how sure that leaves the failures to stock for.
import ../bands { ByBand }
import ./evidence { prior_failures, variance }
import ./spares { Estimate }

// One hall's failures in each band: those on record, and those that are expected next quarter.
// `batch_variance` is how unsure the batches' factors leave the sum of the latter, and
// `curve_variance` is the same for their curves. `linked` is the failures that set the hall beside
// others, through batches that have served in both, and `imported` is the part of the forecast that
// rests on those batches' record elsewhere.
pub data Demand {
  running: Size = 0,
  past: ByBand = [0.0; bands.count],
  ahead: ByBand = [0.0; bands.count],
  batch_variance: F64 = 0.0,
  curve_variance: F64 = 0.0,
  linked: F64 = 0.0,
  imported: F64 = 0.0,
}

// No more drives can fail than are running.
fn Demand.mean(self) -> F64 { min(@ahead.sum(), F64(@running)) }

// A batch's error is the same in all its halls, so the fleet's variance isn't the sum of theirs.
// `usual` has the failures that each band would have had at the fleet's rate.
pub data Forecast {
  halls: List<Demand>,
  batch_variance: F64 = 0.0,
  curve_variance: F64 = 0.0,
  usual: ByBand = [0.0; bands.count],
}

// `fleet` has the failures on record in each band. The mean is never surer than all of those make
// it, and is less sure as far as it rests on batches, halls or bands that have had few.
fn Forecast.estimate_for(
  self,
  halls: [Demand],
  batch_variance: F64,
  curve_variance: F64,
  fleet: ByBand,
) -> Estimate {
  (running, mean) = (halls.sum(hall => hall.running), halls.sum(hall => hall.mean()))
  on_record = max(fleet.sum(), 1.0)
  if mean == 0.0 { return Estimate { running, mean, evidence: on_record } }

  hall_variance = halls.sum(hall => {
    max(variance(hall.mean(), hall.past.sum()), variance(hall.imported, hall.linked))
  })

  var ahead = [0.0; bands.count]
  for hall in halls {
    if hall.mean() == 0.0 { continue }
    share = hall.mean() / hall.ahead.sum()
    for band, failures in hall.ahead { ahead[band] += failures * share }
  }

  // A band with a short record borrows much of its rate from the one before it, and that share of
  // its forecast rests on the lender's record.
  var age_variance = 0.0, resting = 0.0
  for band, past in reverse fleet {
    borrowed = F64(prior_failures) / (max(past, @usual[band]) + F64(prior_failures))
    resting += ahead[band]
    age_variance += variance(resting, past) * (1.0 - borrowed * borrowed)
    resting *= borrowed
  }

  least = mean * mean / on_record
  more =
    [batch_variance, curve_variance, hall_variance, age_variance].sum(one => max(one - least, 0.0))
  evidence = mean * mean / (least + more)

  // A short record forecasts many failures from a few, which may have been few by luck.
  extra = max(1.0 - evidence / mean, 0.0)
  Estimate { running, mean, evidence, extra }
}

// Returns an estimate for each hall, and then one for the whole fleet.
pub fn Forecast.estimates(self) -> List<Estimate> {
  var fleet = [0.0; bands.count]
  for band in 0..bands.count { fleet[band] = @halls.sum(hall => hall.past[band]) }

  var all =
    @halls.map(hall => @estimate_for([hall], hall.batch_variance, hall.curve_variance, fleet))
  all.push(@estimate_for(@halls, @batch_variance, @curve_variance, fleet))
  all
}
