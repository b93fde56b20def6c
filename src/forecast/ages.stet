// How a placement's rate changes as its drives age. Different batches and halls make up each band's
// record, so the fitted rates can rise or fall between two bands where no drive's own rate does.
// Each step is therefore checked against the placements that served on both sides of it.
import parallel
import ../bands { Band, ByBand }
import ../totals { Batch, Placement, Totals, prefetch_placements }
import ./evidence { prior_failures }

// A band's record, and its link to the band before. `above` and `below` are each placement's
// failures on the two sides, weighted by its share of days on the other, so their ratio is the step
// within placements (Mantel and Haenszel's estimate). `overlap` is the days that this rests on, and
// `trusted` is the part that's from placements large enough to count.
data Border {
  days: F64 = 0.0,
  failures: F64 = 0.0,
  overlap: F64 = 0.0,
  trusted: F64 = 0.0,
  above: F64 = 0.0,
  below: F64 = 0.0,
}

// A drive that fails has served the band before, and doesn't serve the next. That alone looks like
// a rise, so its own days are left out of its weight. That's rough in a placement of a few drives,
// and so a placement counts half with this much overlap, as about 50 drives give.
const half_trusted_days = 2000.0

type Borders = [Border; bands.count]

fn borders_in(batches: [Batch], first_band: Size) -> Borders {
  var borders = [Border {}; bands.count]
  for at, batch in batches {
    prefetch_placements(batches, at + 2)
    for placement in batch.placements {
      if placement.by_band.size <= first_band { continue }
      served = placement.by_band[first_band..]
      var before = 0.0, failed_before = 0.0
      per_drive =
        F64(served.sum(tally => tally.days)) / evidence.drives_on_record(placement, first_band)
      for band in first_band..placement.by_band.size {
        (days, failures) =
          (F64(placement.by_band[band].days), F64(placement.by_band[band].failures))
        edit border = borders[band]
        border.days += days
        border.failures += failures
        if days > 0.0 and before > 0.0 {
          share = days / (days + before)
          overlap = before * share
          trust = evidence.trust(overlap, half_trusted_days)
          border.overlap += overlap
          border.trusted += overlap * trust
          own_days = min(per_drive, F64(Band.all[band - 1].end - Band.all[band - 1].start))
          border.above += failures * (1.0 - share) * trust * max(1.0 - own_days / before, 0.0)
          border.below += failed_before * share * trust
        }

        (before, failed_before) = (days, failures)
      }
    }
  }

  borders
}

fn borders_of(totals: Totals, first_band: Size) -> Borders {
  var borders = [Border {}; bands.count]
  for part in parallel.map(totals.runs(), run => borders_in(run, first_band)) {
    for band, edit border in borders {
      border.days += part[band].days
      border.failures += part[band].failures
      border.overlap += part[band].overlap
      border.trusted += part[band].trusted
      border.above += part[band].above
      border.below += part[band].below
    }
  }

  borders
}

// From 0, if no placement served in both bands, to 1 if all split their days between them alike.
fn Border.linkage(self, before: Border) -> F64 {
  if @overlap == 0.0 { 0.0 } else { @overlap * (@days + before.days) / (@days * before.days) }
}

// Returns the factor by which the mix of placements has moved the fitted `step` into this band.
// `share` is the band's part of the two bands' weighted days. The fitted step is smoothed, and
// that's kept, since it's set beside what the same sums would give if every placement failed at the
// pooled rates.
fn Border.distortion(self, before: Border, step: F64, share: F64) -> F64 {
  if @trusted == 0.0 { return 1.0 }
  (prior_above, prior_below) =
    (F64(prior_failures) * step.sqrt(), F64(prior_failures) / step.sqrt())
  weight = @linkage(before) * @trusted / @overlap
  pooled = (@failures * (1.0 - share) * weight + prior_above)
    / (before.failures * share * weight + prior_below)
  within_placements = (@above + prior_above) / (@below + prior_below)
  (pooled / within_placements).pow(@trusted / @overlap)
}

// A lower rate may only mean that the band's drives were better, or their hall cooler, as when a
// period sees each batch at ages of its own. Returns the share of a fall that isn't believed, which
// is all of it if no placement links the bands. `rate` is the band's own.
fn Border.doubt(self, before: Border, rate: F64) -> F64 {
  (1.0 - @linkage(before)).powi(2) * F64(prior_failures) / (@overlap * rate + F64(prior_failures))
}

// `fitted` is in failures per drive-day, and `steps` has each band's ratio to the one before.
pub type AgeCurve { fitted: ByBand, steps: ByBand }

// `weighted_days` is each band's service, with each day counted by its hall's and batch's factors.
pub fn AgeCurve.new(
  totals: Totals,
  first_band: Size,
  fitted: ByBand,
  weighted_days: ByBand,
) -> AgeCurve {
  borders = borders_of(totals, first_band)
  var steps = [1.0; bands.count]
  for band in 1..bands.count {
    (border, before) = (borders[band], borders[band - 1])
    var step = fitted[band] / fitted[band - 1]
    if border.days > 0.0 {
      share = weighted_days[band] / (weighted_days[band] + weighted_days[band - 1])
      step /= border.distortion(before, step, share)
      if step < 1.0 { step += (1.0 - step) * border.doubt(before, fitted[band]) }
    }

    steps[band] = step
  }

  AgeCurve { fitted, steps }
}

// Returns a placement's daily rate in a band, before any factors, given that in the band before.
// It's the fitted rate wherever a stretch of the placement's service starts.
pub inline fn AgeCurve.rate_in(self, placement: Placement, band: Size, before: F64) -> F64 {
  is_start = placement.tally(band).days > 0 and placement.tally(band - 1).days == 0
  min(if is_start { @fitted[band] } else { before * @steps[band] }, 1.0)
}

pub fn AgeCurve.rates_of(self, placement: Placement) -> ByBand {
  var rates = [0.0; bands.count], rate = 0.0
  for band in 0..bands.count {
    rate = @rate_in(placement, band, rate)
    rates[band] = rate
  }

  rates
}
