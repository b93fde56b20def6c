// The fast twin of plain_fit.stet. It works on all cores, with one pass over the placements in each
// round. That adds its floats in another order, so the two can differ in their last bits.
import parallel
import cpu/simd512
import ../bands { ByBand }
import ../totals { Batch, Totals, prefetch_placements }
import ./ages { AgeCurve }
import ./curves { Basis }
import ./demand { Demand, Forecast }
import ./evidence { past_failures, prior_failures, variance }
import ./rounds { fitting_rounds, most_rounds, settled_move }

const zeros: ByBand = [0.0; bands.count]

// It keeps eight sums, so that each addition needn't wait for the last.
inline fn dot(a: ByBand, b: ByBand) -> F64 {
  var terms = [0.0; 8]
  for first in 0..bands.count by 8 {
    for k in 0..8 { terms[k] += a[first + k] * b[first + k] }
  }

  ((terms[0] + terms[4]) + (terms[2] + terms[6])) + ((terms[1] + terms[5]) + (terms[3] + terms[7]))
}

inline fn add(edit sum: ByBand, row: ByBand) {
  for band in 0..bands.count { sum[band] += row[band] }
}

inline fn factor_for(failures: F64, expected: F64) -> F64 {
  prior = F64(prior_failures)
  if failures - 1.0 > expected {
    (failures + prior) / (expected + prior * expected / (failures - 1.0))
  } else {
    (failures + prior) / (expected + prior)
  }
}

// A batch's factor isn't yet scaled to average 1. Its rows end at `end`.
data Member { at: Size, end: Size, failures: F64, factor: F64 = 1.0 }

// A run of batches, packed to stay in one core's cache. A placement takes one row of `halls` and
// `days`, or more if its days don't fit. The last three fields are the sums from the latest pass.
data Part {
  members: List<Member> = [],
  halls: List<u32> = [],
  days: List<[i32; bands.count]> = [],
  failures: List<ByBand>,
  weighted_days: List<ByBand>,
  expected: F64 = 0.0,
  weighted_expected: F64 = 0.0,
}

fn Part.of(batches: [Batch], hall_count: Size, first_band: Size) -> Part {
  var part = Part {
    failures: List.filled(hall_count, zeros),
    weighted_days: List.filled(hall_count, zeros),
  }

  placement_count = batches.sum(batch => batch.placements.size)
  part.halls.reserve_exact(placement_count)
  part.days.reserve_exact(placement_count)

  // With batches of one size together, the loops over their rows are easy to predict.
  var order = List.filled_by(batches.size, at => at)
  order.sort_by_int(at => batches[at].placements.size)
  for place, at in order {
    if order.get(place + 2) is some(later) { prefetch_placements(batches, later) }
    var failures = 0
    for placement in batches[at].placements {
      var rest = [0; bands.count]
      for band, tally in placement.by_band {
        if band < first_band { continue }
        rest[band] = tally.days
        failures += tally.failures
        part.failures[placement.hall][band] += F64(tally.failures)
        part.weighted_days[placement.hall][band] += F64(tally.days)
      }

      loop {
        var row = [i32(0); bands.count]
        for band in 0..bands.count {
          row[band] = i32(min(rest[band], Int(i32.max_value())))
          rest[band] -= Int(row[band])
        }

        part.halls.push(u32(placement.hall))
        part.days.push(row)
        if rest.sum() == 0 { break }
      }
    }

    part.members.push(Member { at, end: part.days.size, failures: F64(failures) })
  }

  part
}

// Fits each batch to these rates by hall and band, and adds up its days for the next round.
simd fn Part.fit_batches(edit self, rates: [ByBand]) {
  simd512.enable()
  @weighted_days.fill(zeros)
  var start = 0, all_expected = 0.0, weighted_expected = 0.0
  for edit member in @members {
    (halls, days) = (@halls[start..member.end], @days[start..member.end])
    var by_band = zeros
    for row, hall in halls {
      (rate, served) = (rates[Int(hall)], days[row])
      for band in 0..bands.count { by_band[band] += rate[band] * F64(served[band]) }
    }

    expected = dot(by_band, [1.0; bands.count])
    factor = factor_for(member.failures, expected)
    for row, hall in halls {
      edit sums = @weighted_days[Int(hall)]
      served = days[row]
      for band in 0..bands.count { sums[band] += factor * F64(served[band]) }
    }

    (member.factor, start) = (factor, member.end)
    all_expected += expected
    weighted_expected += factor * expected
  }

  (@expected, @weighted_expected) = (all_expected, weighted_expected)
}

// Adds up each hall's row over all the parts.
fn pooled(parts: [Part], hall_count: Size, row_of: fn(Part, Size) -> ByBand) -> List<ByBand> {
  var sums = List.filled(hall_count, zeros)
  for part in parts {
    for hall, edit sum in sums { add(edit sum, row_of(part, hall)) }
  }

  sums
}

fn fit_ages(
  failures: [ByBand],
  days: [ByBand],
  by_hall: [F64],
  fleet_rate: F64,
  first_band: Size,
) -> ByBand {
  var failed = zeros, served = zeros
  for hall, factor in by_hall {
    add(edit failed, failures[hall])
    add(edit served, scaled(days[hall], factor))
  }

  prior_days = F64(prior_failures) / fleet_rate
  var by_age = zeros, rate = fleet_rate
  for band in 0..bands.count {
    rate = (failed[band] + rate * prior_days) / (served[band] + prior_days)
    by_age[band] = rate
  }

  for band in 0..first_band { by_age[band] = by_age[first_band] }
  scaled(by_age, failed.sum() / dot(by_age, served))
}

fn fit_halls(failures: [ByBand], days: [ByBand], by_age: ByBand) -> List<F64> {
  var factors = List<F64>(), all_expected = 0.0, weighted_expected = 0.0
  for hall, served in days {
    expected = dot(by_age, served)
    factor = factor_for(failures[hall].sum(), expected)
    factors.push(factor)
    all_expected += expected
    weighted_expected += factor * expected
  }

  factors.map(factor => factor * all_expected / weighted_expected)
}

fn have_settled(failures: [ByBand], before: [F64], after: [F64]) -> Bool {
  for hall, row in failures {
    if (after[hall] / before[hall] - 1.0).abs() * row.sum() >= settled_move { return false }
  }

  true
}

fn scaled(take row: ByBand, factor: F64) -> ByBand {
  for edit item in row { item *= factor }
  row
}

fn Part.forecast(self, batches: [Batch], basis: Basis, scale: F64, first_band: Size) -> Forecast {
  var forecast = Forecast { halls: @failures.map(past => Demand { past }) }
  for place, member in @members {
    if @members.get(place + 2) is some(later) { prefetch_placements(batches, later.at) }
    var of_batch = 0.0
    curve_variance = basis.forecast(
      batches[member.at],
      member.factor * scale,
      (placement, prospect) => {
        edit demand = forecast.halls[placement.hall]
        demand.running += placement.running
        add(edit demand.ahead, prospect.ahead)
        of_placement = min(prospect.ahead.sum(), F64(placement.running))
        demand.curve_variance += prospect.variance
        demand.batch_variance += variance(of_placement, member.failures)
        of_batch += of_placement

        // `plain_fit.forecast_of` gives the reasons for these two formulas.
        here = F64(past_failures(placement, first_band))
        weight = member.failures + F64(prior_failures)
        demand.linked += here * (weight - here) / weight
        demand.imported += of_placement * (member.failures - here) / weight
      },
    )

    forecast.curve_variance += curve_variance
    forecast.batch_variance += variance(of_batch, member.failures)
  }

  forecast
}

fn joined(parts: [Forecast], hall_count: Size, usual: ByBand) -> Forecast {
  var whole = Forecast { halls: List.filled(hall_count, Demand {}), usual }
  for part in parts {
    whole.batch_variance += part.batch_variance
    whole.curve_variance += part.curve_variance
    for hall, edit demand in whole.halls {
      demand.running += part.halls[hall].running
      add(edit demand.past, part.halls[hall].past)
      add(edit demand.ahead, part.halls[hall].ahead)
      demand.batch_variance += part.halls[hall].batch_variance
      demand.curve_variance += part.halls[hall].curve_variance
      demand.linked += part.halls[hall].linked
      demand.imported += part.halls[hall].imported
    }
  }

  whole
}

// Returns what `plain_fit.forecast_of` does, apart from rounding.
pub fn forecast_of(totals: Totals, first_band: Size) -> Forecast {
  (runs, hall_count) = (totals.runs(), totals.halls.size)
  var parts = parallel.map(runs, run => Part.of(run, hall_count, first_band))
  failures = pooled(parts, hall_count, (part, hall) => part.failures[hall])
  var days = pooled(parts, hall_count, (part, hall) => part.weighted_days[hall])
  fleet_rate = failures.sum(row => row.sum()) / days.sum(row => row.sum())
  var usual = zeros
  for row in days { add(edit usual, scaled(row, fleet_rate)) }

  var by_hall = List.filled(hall_count, 1.0), by_age = zeros, scale = 1.0
  for round in 1..=most_rounds(totals) {
    by_age = fit_ages(failures, days, by_hall, fleet_rate, first_band)
    before = replace(edit by_hall, fit_halls(failures, days, by_age))
    rates = by_hall.map(factor => scaled(by_age, factor))
    parts.parallel_each((_, edit part) => part.fit_batches(rates))
    scale = parts.sum(part => part.expected) / parts.sum(part => part.weighted_expected)
    days = pooled(parts, hall_count, (part, hall) => scaled(part.weighted_days[hall], scale))
    if round >= fitting_rounds and have_settled(failures, before, by_hall) { break }
  }

  var weighted_days = zeros
  for hall, factor in by_hall { add(edit weighted_days, scaled(days[hall], factor)) }
  basis = Basis(totals, first_band, AgeCurve(totals, first_band, by_age, weighted_days), by_hall)
  joined(
    parallel.filled_by(parts.size, at => parts[at].forecast(runs[at], basis, scale, first_band)),
    hall_count,
    usual,
  )
}
