// Estimates next quarter's failures, and the spares that will cover them. A drive's daily rate is
// its age band's rate, times a factor for its hall, times a factor for its batch. This is the
// plain fit of those, and forecast.stet has the fast one. Both go on to ages.stet and curves.stet,
// which follow a batch or a cell whose record departs from the fit.
import ./ages { AgeCurve }
import ../bands { Band, ByBand }
import ./curves { Basis }
import ../fleet { Cell, Totals }
import ../group { Tally }

// How sure a stock of spares is to last the quarter.
const coverage = 0.95

// Each estimate starts with this many failures' worth of belief in a broader one, so that one
// unlucky drive in a new hall or batch doesn't set the rate for thousands.
pub const prior_failures = 3

// Rises from 0 to 1 with a cell's size, and is a half at `half`.
pub inline fn trust(size: F64, half: F64) -> F64 { size * size / (size * size + half * half) }

// Returns the youngest band that the rates are fitted to. Duds that die in their first week say
// nothing of how the rest will last, so that week only counts if no drive has failed later. The
// first day never does, since every running drive is past it. So if drives have only failed on that
// day, no band counts.
pub fn first_band_of(totals: Totals) -> Size {
  for band in [Int(Band.month_1), Int(Band.week_1)] {
    if totals.batches.any(batch => batch.cells.any(cell => past_failures(cell, band) > 0)) {
      return band
    }
  }

  bands.count
}

// Returns the service that the rates are fitted to.
fn counted(served: [Tally], first_band: Size) -> [Tally; bands.count] {
  var by_band = [Tally {}; bands.count]
  for band in first_band..served.size { by_band[band] = served[band] }
  by_band
}

pub fn past_failures(cell: Cell, first_band: Size) -> Int {
  var failures = 0
  for band in first_band..cell.by_band.size { failures += cell.by_band[band].failures }
  failures
}

// Returns about how many drives a cell's record is from. Its duds are left out, as are retired
// drives.
pub fn drives_on_record(cell: Cell, first_band: Size) -> F64 {
  F64(cell.running + past_failures(cell, first_band))
}

data Record { observed: Int = 0, expected: F64 = 0.0 }

// The factor starts from 1, or from what all but one of the failures show if that's more. So one
// drive can't move it far, and a rate that's plainly high isn't held down.
fn Record.factor(self) -> F64 {
  shown = F64(@observed - 1)
  per_failure = if shown > @expected { @expected / shown } else { 1.0 }
  F64(@observed + prior_failures) / (@expected + F64(prior_failures) * per_failure)
}

// Turns each hall's or batch's record into a factor. They're scaled to average 1 over the fleet's
// service, so that one with a short record stays close to the typical drive.
fn factors(records: [Record]) -> List<F64> {
  raw = records.map(record => record.factor())
  var weighted = 0.0
  for at, record in records { weighted += raw[at] * record.expected }
  average = weighted / records.sum(record => record.expected)
  raw.map(factor => factor / average)
}

// Old batches and hot halls overlap, so each part of the model is fitted in turn with the others
// held still, at least this many times over.
pub const fitting_rounds = 30

// Where halls share few drives of any batch, each round moves their factors only a little of the
// way. So the fit goes on while a round still changes some hall's failures by this many.
pub const settled_move = 0.1

// A fleet gets as many more rounds as fit in some hundredths of a second. In the fast fit, a hall
// costs as much as about 50 cells.
pub fn most_rounds(totals: Totals) -> Int {
  cost = totals.batches.sum(batch => batch.cells.size) + 50 * totals.halls.size
  (10_000_000 / cost).clamp(fitting_rounds, 1000)
}

// `fleet_rate` and `by_age` are in failures per drive-day. The other two are factors.
data Model {
  first_band: Size,
  fleet_rate: F64,
  by_age: ByBand,
  by_hall: List<F64>,
  by_batch: List<F64>,
}

// The failures that a cell's service would bring, before the hall's and batch's factors.
fn Model.failures_by_age(self, cell: Cell) -> F64 {
  var failures = 0.0
  for band, tally in counted(cell.by_band, @first_band) {
    failures += @by_age[band] * F64(tally.days)
  }

  failures
}

// Each band's service, with each day counted by its hall's and batch's factors.
fn Model.weighted_days(self, totals: Totals) -> ByBand {
  var days = [0.0; bands.count]
  for at, batch in totals.batches {
    for cell in batch.cells {
      for band, tally in counted(cell.by_band, @first_band) {
        days[band] += @by_batch[at] * @by_hall[cell.hall] * F64(tally.days)
      }
    }
  }

  days
}

// Each band starts from the one before it, which also gives a rate to ages that no drive has
// reached. The ages before the first band take its rate.
fn Model.fit_ages(edit self, totals: Totals) {
  failures = counted(totals.by_band(), @first_band).map(tally => tally.failures)
  days = @weighted_days(totals)

  // This weight is fixed, or a band with no failures would outweigh the next one's own record.
  prior_days = F64(prior_failures) / @fleet_rate
  var rate = @fleet_rate
  for band in 0..bands.count {
    rate = (F64(failures[band]) + rate * prior_days) / (days[band] + prior_days)
    @by_age[band] = rate
  }

  for band in 0..@first_band { @by_age[band] = @by_age[@first_band] }

  // Rates that rise with age lag behind their record, so they're scaled to account for it all.
  var expected = 0.0
  for band, served in days { expected += @by_age[band] * served }
  for edit of_band in @by_age { of_band *= F64(failures.sum()) / expected }
}

// Returns whether the halls' factors have settled.
fn Model.fit_halls(edit self, totals: Totals) -> Bool {
  var records = List.filled(totals.halls.size, Record {})
  for at, batch in totals.batches {
    for cell in batch.cells {
      edit record = records[cell.hall]
      record.observed += past_failures(cell, @first_band)
      record.expected += @by_batch[at] * @failures_by_age(cell)
    }
  }

  before = replace(edit @by_hall, factors(records))
  var has_settled = true
  for hall, record in records {
    moved = (@by_hall[hall] / before[hall] - 1.0) * F64(record.observed)
    if moved.abs() >= settled_move { has_settled = false }
  }

  has_settled
}

fn Model.fit_batches(edit self, totals: Totals) {
  var records = List.filled(totals.batches.size, Record {})
  for at, batch in totals.batches {
    for cell in batch.cells {
      edit record = records[at]
      record.observed += past_failures(cell, @first_band)
      record.expected += @by_hall[cell.hall] * @failures_by_age(cell)
    }
  }

  @by_batch = factors(records)
}

// Returns none if there's no failure to estimate from.
fn Model.fit(totals: Totals) -> Model? {
  served = totals.by_band()
  if served.all(tally => tally.failures == 0) { return none }

  first_band = first_band_of(totals)

  // If drives have only failed on arrival there's nothing to fit, and they count as one failure.
  failures = counted(served, first_band).sum(tally => tally.failures)
  fleet_rate = if failures == 0 {
    1.0 / F64(served.sum(tally => tally.days))
  } else {
    F64(failures) / F64(counted(served, first_band).sum(tally => tally.days))
  }

  var model = Model {
    first_band,
    fleet_rate,
    by_age: [fleet_rate; bands.count],
    by_hall: List.filled(totals.halls.size, 1.0),
    by_batch: List.filled(totals.batches.size, 1.0),
  }

  if failures == 0 { return model }
  for round in 1..=most_rounds(totals) {
    model.fit_ages(totals)
    has_settled = model.fit_halls(totals)
    model.fit_batches(totals)
    if has_settled and round >= fitting_rounds { break }
  }

  model
}

// One hall's failures in each band: those on record, and those that are expected next quarter.
// `batch_variance` is how unsure the batches' factors leave the sum of the latter, and
// `curve_variance` is the same for their curves. `linked` is the failures that set the hall beside
// others, through batches that have served in both, and `imported` is the part of the forecast that
// rests on those batches' record elsewhere.
pub data Demand {
  running: Size = 0,
  past: ByBand = [0.0; bands.count],
  ahead: ByBand = [0.0; bands.count],
  batch_variance: F64 = 0.0,
  curve_variance: F64 = 0.0,
  linked: F64 = 0.0,
  imported: F64 = 0.0,
}

// No more drives can fail than are running.
fn Demand.mean(self) -> F64 { min(@ahead.sum(), F64(@running)) }

// A batch's error is the same in all its halls, so the fleet's variance isn't the sum of theirs.
// `usual` has the failures that each band would have had at the fleet's rate.
pub data Forecast {
  halls: List<Demand>,
  batch_variance: F64 = 0.0,
  curve_variance: F64 = 0.0,
  usual: ByBand = [0.0; bands.count],
}

// The variance of some expected failures, if they're in proportion to a rate that was estimated
// from `past` failures.
pub fn variance(expected: F64, past: F64) -> F64 {
  expected * expected / (past + F64(prior_failures))
}

// Returns none if no drive has ever failed. A drive that fails is taken to be replaced by one like
// it.
pub fn forecast_of(totals: Totals) -> Forecast? {
  model = try Model.fit(totals)
  by_age = AgeCurve(totals, model.first_band, model.by_age, model.weighted_days(totals))
  basis = Basis(totals, model.first_band, by_age, model.by_hall)
  var forecast = Forecast { halls: List.filled(totals.halls.size, Demand {}) }
  for band, tally in counted(totals.by_band(), model.first_band) {
    forecast.usual[band] = F64(tally.days) * model.fleet_rate
  }

  for at, batch in totals.batches {
    past = F64(batch.cells.sum(cell => past_failures(cell, model.first_band)))
    var of_batch = 0.0
    curve_variance = basis.forecast(batch, model.by_batch[at], (cell, prospect) => {
      edit demand = forecast.halls[cell.hall]
      demand.running += cell.running
      for band, tally in counted(cell.by_band, model.first_band) {
        demand.past[band] += F64(tally.failures)
      }

      for band, failures in prospect.ahead { demand.ahead[band] += failures }
      of_cell = min(prospect.ahead.sum(), F64(cell.running))
      demand.curve_variance += prospect.variance
      demand.batch_variance += variance(of_cell, past)
      of_batch += of_cell

      failures = F64(past_failures(cell, model.first_band))
      weight = past + F64(prior_failures)
      demand.linked += failures * (weight - failures) / weight
      demand.imported += of_cell * (past - failures) / weight
    })

    forecast.curve_variance += curve_variance
    forecast.batch_variance += variance(of_batch, past)
  }

  forecast
}

// Next quarter's mean number of failures, which is as sure as if it rested on `evidence` past ones.
// The spares allow for `extra` more of those, which is at most one.
pub data Estimate { running: Size, mean: F64, evidence: F64, extra: F64 = 0.0 }
  where mean <= F64(running)

// `fleet` has the failures on record in each band. The mean is never surer than all of those make
// it, and is less sure as far as it rests on batches, halls or bands that have had few.
fn Forecast.estimate_for(
  self,
  halls: [Demand],
  batch_variance: F64,
  curve_variance: F64,
  fleet: ByBand,
) -> Estimate {
  (running, mean) = (halls.sum(hall => hall.running), halls.sum(hall => hall.mean()))
  on_record = max(fleet.sum(), 1.0)
  if mean == 0.0 { return Estimate { running, mean, evidence: on_record } }

  hall_variance = halls.sum(hall => {
    max(variance(hall.mean(), hall.past.sum()), variance(hall.imported, hall.linked))
  })

  var ahead = [0.0; bands.count]
  for hall in halls {
    if hall.mean() == 0.0 { continue }
    share = hall.mean() / hall.ahead.sum()
    for band, failures in hall.ahead { ahead[band] += failures * share }
  }

  // A band with a short record borrows much of its rate from the one before it, and that share of
  // its forecast rests on the lender's record.
  var age_variance = 0.0, resting = 0.0
  for band, past in reverse fleet {
    borrowed = F64(prior_failures) / (max(past, @usual[band]) + F64(prior_failures))
    resting += ahead[band]
    age_variance += variance(resting, past) * (1.0 - borrowed * borrowed)
    resting *= borrowed
  }

  least = mean * mean / on_record
  more =
    [batch_variance, curve_variance, hall_variance, age_variance].sum(one => max(one - least, 0.0))
  evidence = mean * mean / (least + more)

  // A short record forecasts many failures from a few, which may have been few by luck.
  extra = max(1.0 - evidence / mean, 0.0)
  Estimate { running, mean, evidence, extra }
}

// Returns an estimate for each hall, and then one for the whole fleet.
pub fn Forecast.estimates(self) -> List<Estimate> {
  var fleet = [0.0; bands.count]
  for band in 0..bands.count { fleet[band] = @halls.sum(hall => hall.past[band]) }

  var all =
    @halls.map(hall => @estimate_for([hall], hall.batch_variance, hall.curve_variance, fleet))
  all.push(@estimate_for(@halls, @batch_variance, @curve_variance, fleet))
  all
}

pub fn Estimate.spares(self) -> Size {
  claim result <= @running

  to_stock(@mean * (1.0 + @extra / @evidence), @evidence + @extra, @running)
}

// Returns the fewest spares that cover a quarter with this mean number of failures, or else one for
// each running drive. The mean is only as sure as the count of past failures that it rests on,
// which is `evidence`, so the number of failures is negative binomial. With much evidence, that
// comes close to Poisson.
pub fn to_stock(mean: F64, evidence: F64, running: Size) -> Size {
  require mean >= 0.0, evidence > 0.0
  claim result <= running

  // The chance of no failures can be too small for a float, so the chances are in a unit that
  // grows with them.
  var log_unit = -evidence * (mean / evidence).log1p(), chance = 1.0, covered = 0.0
  var needed = coverage / log_unit.exp()
  share = mean / (mean + evidence)
  for spares in 0..running {
    covered += chance
    if covered >= needed { return spares }
    chance *= (F64(spares) + evidence) / F64(spares + 1) * share
    if chance > 1e100 {
      log_unit += chance.ln()
      (chance, covered, needed) = (1.0, covered / chance, coverage / log_unit.exp())
    }
  }

  running
}
