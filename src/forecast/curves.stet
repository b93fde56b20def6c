// One factor can't describe a batch that wears out early, or that only one hall is hard on. So each
// batch, and then each of its placements, gets a curve of its own, as a ratio to the rates that it
// would otherwise have. Each band's ratio starts from the one before, and follows the band's own
// record.
import ../bands { ByBand }
import ../totals { Ahead, Batch, Placement, Tally, Totals }
import ./ages { AgeCurve }
import ./evidence

// In a batch's curve, a band starts with this many failures' worth of belief in the ratio of the
// one before.
const batch_belief = 15.0

// A hall's placements share this much, so that many small ones are followed as closely as a large
// one.
const hall_belief = 30.0

// A large placement adds this share of next quarter's failures, so that a day or two in a new band
// doesn't set its ratio.
const belief_in_quarters = 0.1

// The drives that are running have a good record just by having lasted, so one drive's share of a
// placement's service is left out of it. That's rough in a placement of a few drives, and so its
// curve counts half with this many of them to a band.
const half_trusted_drives = 10.0

// A placement with no record of its own may be a tenth off the rate that it's given.
const untried_variance = 0.01

// `expected` has the failures that each band's record was set against.
data Curve {
  belief: F64,
  trust: F64 = 1.0,
  expected: ByBand = [0.0; bands.count],
  ratio: ByBand = [1.0; bands.count],
}

// How far a forecast rests on a curve's record. `variance` is what that record's luck adds to its
// sum, and `inherited` has the failures that still rest on the rates that the curve started from.
data Reliance { variance: F64, inherited: ByBand }

// `ahead` has the failures in each band before `end`, at a ratio of 1.
inline fn Curve.reliance(self, ahead: ByBand, end: Size) -> Reliance {
  var variance = 0.0, inherited = ahead, passed_down = 0.0
  for band in reverse 0..end {
    per_failure = (passed_down + ahead[band]) / (@expected[band] + @belief)
    variance += (@trust * per_failure).powi(2) * @expected[band] * @ratio[band]
    inherited[band] -= @trust * per_failure * @expected[band]
    passed_down = per_failure * @belief
  }

  Reliance { variance, inherited }
}

// The fit that the curves start from. `running` has each hall's drives.
pub type Basis { first_band: Size, ages: AgeCurve, by_hall: List<F64>, running: List<Int> }

pub fn Basis.new(
  totals: Totals,
  first_band: Size,
  take ages: AgeCurve,
  take by_hall: List<F64>,
) -> Basis {
  var running = List.filled(totals.halls.size, 0)
  for batch in totals.batches {
    for placement in batch.placements { running[placement.hall] += placement.running }
  }

  Basis { first_band, ages, by_hall, running }
}

inline fn Basis.record(self, placement: Placement, band: Size) -> Tally {
  if band < @first_band { Tally {} } else { placement.tally(band) }
}

// One placement's part in its batch's curve, in the latest band.
data Track { rate: F64 = 0.0, expected: F64 = 0.0, ratio: F64 = 1.0 }

// Each placement's own ratio is allowed for, or the batch's would move as its halls' shares do.
fn Basis.batch_curve(self, placements: [Placement], factor: F64, end: Size) -> Curve {
  var curve = Curve { belief: batch_belief }
  var ratio = 1.0
  var tracks = List.filled(placements.size, Track {})
  for band in 0..end {
    var failures = 0, expected = 0.0
    for at, edit track in tracks {
      record = @record(placements[at], band)
      track.rate = @ages.rate_in(placements[at], band, track.rate)
      track.expected = track.rate * factor * @by_hall[placements[at].hall] * F64(record.days)
      failures += record.failures
      expected += track.expected * track.ratio
    }

    ratio = (F64(failures) + batch_belief * ratio) / (expected + batch_belief)
    (curve.expected[band], curve.ratio[band]) = (expected, ratio)
    for at, edit track in tracks {
      track.ratio = (F64(@record(placements[at], band).failures) + batch_belief * track.ratio)
        / (track.expected * ratio + batch_belief)
    }
  }

  curve
}

// `rates` has the placement's daily rates, with its batch's curve, and `ahead` the failures that
// they bring next quarter.
fn Basis.placement_curve(
  self,
  placement: Placement,
  rates: ByBand,
  ahead: F64,
  end: Size,
) -> Curve {
  others = 1.0 - 1.0 / evidence.drives_on_record(placement, @first_band)
  share = F64(placement.running) / F64(@running[placement.hall])
  var ratio = 1.0
  var curve = Curve {
    belief: hall_belief * share + belief_in_quarters * ahead,
    trust: evidence.trust(
      F64(placement.running) / F64(placement.days_ahead.size),
      half_trusted_drives,
    ),
  }

  for band in 0..end {
    record = @record(placement, band)
    expected = rates[band] * F64(record.days) * others
    ratio = (F64(record.failures) + curve.belief * ratio) / (expected + curve.belief)
    (curve.expected[band], curve.ratio[band]) = (expected, ratio)
  }

  curve
}

// Returns the band after the oldest that the placement's running drives will reach next quarter.
fn end_of(placement: Placement) -> Size { (placement.days_ahead.last()?.band else -1) + 1 }

// `ahead` has a placement's failures next quarter in each band. `own_variance` leaves out the
// batch's curve, and `on_batch` has the failures that rest on that curve, at a ratio of 1.
data Projection { ahead: ByBand, own_variance: F64, on_batch: ByBand }

// `factor` and `shared` are the batch's factor and curve. The placement has to have running drives.
inline fn Basis.project(
  self,
  placement: Placement,
  factor: F64,
  shared: Curve,
  end: Size,
) -> Projection {
  var rates = @ages.rates_of(placement), like_batch = [0.0; bands.count]
  for band, edit rate in rates {
    rate *= factor * @by_hall[placement.hall] * shared.ratio[band]
  }

  for Ahead { band, days } in placement.days_ahead { like_batch[band] = rates[band] * F64(days) }

  own = @placement_curve(placement, rates, like_batch.sum(), end)
  var ahead = like_batch
  for band, edit failures in ahead { failures *= 1.0 + own.trust * (own.ratio[band] - 1.0) }

  // No more can fail than are running, so an excess adds no doubt.
  within = F64(placement.running) / max(ahead.sum(), F64(placement.running))
  var possible = copy like_batch
  for edit failures in possible { failures *= within }

  Reliance { variance, inherited } = own.reliance(possible, end)
  var on_batch = inherited
  for band in 0..end { on_batch[band] /= shared.ratio[band] }
  own_variance = variance + untried_variance * inherited.sum().powi(2)
  Projection { ahead, own_variance, on_batch }
}

// A placement's failures next quarter in each band, and the variance that both curves add to their
// sum.
pub data Prospect { ahead: ByBand = [0.0; bands.count], variance: F64 = 0.0 }

// Passes each of the batch's placements to `add`, with its prospect. `factor` is the batch's.
// Returns the variance for them all, which isn't the sum of theirs, since they share the batch's
// curve.
pub fn Basis.forecast(self, batch: Batch, factor: F64, add: fn(Placement, Prospect)) -> F64 {
  var batch_end = 0
  for placement in batch.placements { batch_end = max(batch_end, end_of(placement)) }
  shared = @batch_curve(batch.placements, factor, batch_end)

  var all_own_variance = 0.0, all_on_batch = [0.0; bands.count]
  for placement in batch.placements {
    if placement.running == 0 {
      add(placement, Prospect {})
      continue
    }

    end = end_of(placement)
    Projection { ahead, own_variance, on_batch } = @project(placement, factor, shared, end)
    add(placement, Prospect {
      ahead,
      variance: own_variance + shared.reliance(on_batch, end).variance,
    })

    all_own_variance += own_variance
    for band in 0..end { all_on_batch[band] += on_batch[band] }
  }

  all_own_variance + shared.reliance(all_on_batch, batch_end).variance
}
