// What a fit expects of each hall, and how sure that leaves the failures to stock for.
import ../bands { ByBand }
import ./evidence { prior_failures, variance }
import ./spares { Estimate }

// What one hall has had, and is expected to have next quarter.
pub data Demand {
  running: Size = 0,
  past: ByBand = [0.0; bands.count],   // These failures are on record.
  ahead: ByBand = [0.0; bands.count],  // These are expected.

  // How unsure the batches' factors, and the curves, leave the sum of `ahead`.
  batch_variance: F64 = 0.0,
  curve_variance: F64 = 0.0,

  // `imported` is the part of the forecast that rests on its batches' record in other halls. That
  // carries over only as surely as this hall can be set beside those, which takes batches that have
  // failed in both. `linked` is how many failures that comparison is worth.
  linked: F64 = 0.0,
  imported: F64 = 0.0,
}

// No more drives can fail than are running.
fn Demand.mean(self) -> F64 { min(@ahead.sum(), F64(@running)) }

// A hall's factor rests on its own record and on its links to other halls, and the weaker counts.
fn Demand.hall_variance(self) -> F64 {
  max(variance(@mean(), @past.sum()), variance(@imported, @linked))
}

// Adds up the halls' failures ahead in each band, with each hall's scaled down to its mean.
fn ahead_in(halls: [Demand]) -> ByBand {
  var ahead = [0.0; bands.count]
  for hall in halls {
    if hall.mean() == 0.0 { continue }
    share = hall.mean() / hall.ahead.sum()
    for band, failures in hall.ahead { ahead[band] += failures * share }
  }

  ahead
}

// The whole fleet's failures in each band, and those that it would have had at the fleet's rate.
data FleetRecord { past: ByBand, usual: ByBand }

// A band with a short record borrows much of its rate from the one before it, and that share of its
// forecast rests on the lender's record.
fn FleetRecord.age_variance(self, ahead: ByBand) -> F64 {
  var total = 0.0, passed_down = 0.0
  for band, past in reverse @past {
    borrowed = F64(prior_failures) / (max(past, @usual[band]) + F64(prior_failures))
    resting = passed_down + ahead[band]
    total += variance(resting, past) * (1.0 - borrowed * borrowed)
    passed_down = resting * borrowed
  }

  total
}

// Returns how many past failures would leave a mean as unsure as these variances do. It's never
// surer than all those on record make it, so each variance only counts for what it adds to theirs.
fn evidence_for(mean: F64, on_record: F64, variances: [F64; 4]) -> F64 {
  least = mean * mean / on_record
  mean * mean / (least + variances.sum(one => max(one - least, 0.0)))
}

// Returns the estimate for a stock that these halls share.
fn estimate_for(
  halls: [Demand],
  batch_variance: F64,
  curve_variance: F64,
  record: FleetRecord,
) -> Estimate {
  (running, mean) = (halls.sum(hall => hall.running), halls.sum(hall => hall.mean()))
  on_record = max(record.past.sum(), 1.0)
  if mean == 0.0 { return Estimate { running, mean, evidence: on_record } }

  hall_variance = halls.sum(hall => hall.hall_variance())
  variances = [batch_variance, curve_variance, hall_variance, record.age_variance(ahead_in(halls))]
  Estimate.allowing_for_luck(running, mean, evidence_for(mean, on_record, variances))
}

// A batch's error is the same in all its halls, so the fleet's variance isn't the sum of theirs.
// `usual` has the failures that each band would have had at the fleet's rate.
pub data Forecast {
  halls: List<Demand>,
  batch_variance: F64 = 0.0,
  curve_variance: F64 = 0.0,
  usual: ByBand = [0.0; bands.count],
}

// Returns an estimate for each hall, and then one for the whole fleet.
pub fn Forecast.estimates(self) -> List<Estimate> {
  var past = [0.0; bands.count]
  for band in 0..bands.count { past[band] = @halls.sum(hall => hall.past[band]) }
  record = FleetRecord { past, usual: @usual }

  var all =
    @halls.map(hall => estimate_for([hall], hall.batch_variance, hall.curve_variance, record))
  all.push(estimate_for(@halls, @batch_variance, @curve_variance, record))
  all
}
