// How a cell's rate changes as its drives age. Different batches and halls make up each band's
// record, so the fitted rates can rise or fall between two bands where no drive's own rate does.
// Each step is therefore checked against the cells that served on both sides of it.
import parallel
import ./bands { ByBand }
import ./fleet { Batch, Cell, Totals }
import ./spares { prior_failures }

// A band's record, and its link to the band before. `above` and `below` are each cell's failures on
// the two sides, weighted by its share of days on the other, so their ratio is the step within
// cells (Mantel and Haenszel's estimate).
data Border {
  days: F64 = 0.0,
  failures: F64 = 0.0,
  overlap: F64 = 0.0,
  above: F64 = 0.0,
  below: F64 = 0.0,
}

type Borders = [Border; bands.count]

fn borders_in(batches: [Batch], first_band: Size) -> Borders {
  var borders = [Border {}; bands.count]
  for at, batch in batches {
    fleet.prefetch_cells(batches, at + 2)
    for cell in batch.cells {
      var before = 0.0, failed_before = 0.0
      for band in first_band..cell.by_band.size {
        (days, failures) = (F64(cell.by_band[band].days), F64(cell.by_band[band].failures))
        edit border = borders[band]
        border.days += days
        border.failures += failures
        if days > 0.0 and before > 0.0 {
          share = days / (days + before)
          border.overlap += before * share
          border.above += failures * (1.0 - share)
          border.below += failed_before * share
        }

        (before, failed_before) = (days, failures)
      }
    }
  }

  borders
}

fn borders_of(totals: Totals, first_band: Size) -> Borders {
  var borders = [Border {}; bands.count]
  for part in parallel.map(totals.runs(), run => borders_in(run, first_band)) {
    for band, edit border in borders {
      border.days += part[band].days
      border.failures += part[band].failures
      border.overlap += part[band].overlap
      border.above += part[band].above
      border.below += part[band].below
    }
  }

  borders
}

// From 0, if no cell served in both bands, to 1 if all split their days between them alike.
fn Border.linkage(self, before: Border) -> F64 {
  if @overlap == 0.0 { 0.0 } else { @overlap * (@days + before.days) / (@days * before.days) }
}

// Returns `above / below`, or close to `usual` if they're few.
fn step_of(above: F64, below: F64, usual: F64) -> F64 {
  (above + F64(prior_failures) * usual.sqrt()) / (below + F64(prior_failures) / usual.sqrt())
}

// `fitted` is in failures per drive-day, and `steps` has each band's ratio to the one before.
pub type AgeCurve { fitted: ByBand, steps: ByBand }

// `weighted_days` is each band's service, with each day counted by its hall's and batch's factors.
pub fn AgeCurve.new(
  totals: Totals,
  first_band: Size,
  fitted: ByBand,
  weighted_days: ByBand,
) -> AgeCurve {
  borders = borders_of(totals, first_band)
  var steps = [1.0; bands.count]
  for band in 1..bands.count {
    (border, before) = (borders[band], borders[band - 1])
    (step, linkage) = (fitted[band] / fitted[band - 1], border.linkage(before))

    // A lower rate may only mean that the band's drives were better, or their hall cooler, as when
    // a period sees each batch at ages of its own. So a fall needs a link to be believed.
    usual = if border.days > 0.0 {
      max(step, step + (1.0 - step) * (1.0 - linkage).powi(2))
    } else {
      step
    }

    if linkage == 0.0 {
      steps[band] = usual
      continue
    }

    // The fitted step is smoothed, and that's kept. Only what the mix of cells did to it is undone.
    share = weighted_days[band] / (weighted_days[band] + weighted_days[band - 1])
    pooled =
      step_of(border.failures * (1.0 - share) * linkage, before.failures * share * linkage, step)
    steps[band] = step * step_of(border.above, border.below, usual) / pooled
  }

  AgeCurve { fitted, steps }
}

// Returns a cell's daily rate in a band, before any factors, given that in the band before. It's
// the fitted rate wherever a stretch of the cell's service starts.
pub inline fn AgeCurve.rate_in(self, cell: Cell, band: Size, before: F64) -> F64 {
  is_start = cell.tally(band).days > 0 and cell.tally(band - 1).days == 0
  min(if is_start { @fitted[band] } else { before * @steps[band] }, 1.0)
}

pub fn AgeCurve.rates_of(self, cell: Cell) -> ByBand {
  var rates = [0.0; bands.count], rate = 0.0
  for band in 0..bands.count {
    rate = @rate_in(cell, band, rate)
    rates[band] = rate
  }

  rates
}
