// A period can see each batch at ages of its own, with little overlap. The fit can then hardly tell
// a batch's rate from its age's, which matters when drives move into a band that older ones served.
import ./bands
import ./fleet { Cell, Totals }
import ./spares { after_arrival, fitting_rounds, prior_failures }

// For each band, the variance that this adds to a forecast there, as a share of its square.
pub type Gaps = [F64; bands.count]

// A band's drive-days in the period and next quarter. In the `_young` sums, a cell's days are
// weighted by the share of its service that was at younger ages. `spanning` is the service that
// links the band to those ages, from cells that have some on both sides of its start.
data Border {
  served: F64 = 0.0,
  served_young: F64 = 0.0,
  ahead: F64 = 0.0,
  ahead_young: F64 = 0.0,
  spanning: F64 = 0.0,
}

fn add_cell(edit borders: [Border; bands.count], cell: Cell) {
  by_band = after_arrival(cell.by_band)[..cell.by_band.size]
  all_days = F64(by_band.sum(tally => tally.days))
  if all_days == 0.0 { return }

  var younger = [1.0; bands.count], days = 0.0
  for band, tally in by_band {
    younger[band] = days / all_days
    borders[band].served += F64(tally.days)
    borders[band].served_young += F64(tally.days) * younger[band]
    borders[band].spanning += days * (1.0 - younger[band])
    days += F64(tally.days)
  }

  for next in cell.days_ahead {
    borders[next.band].ahead += F64(next.days)
    borders[next.band].ahead_young += F64(next.days) * younger[next.band]
  }
}

// `rate` is the fleet's, in failures per drive-day.
fn Border.gap(self, rate: F64) -> F64 {
  if @ahead == 0.0 or @served == 0.0 { return 0.0 }

  // The forecast only leans on the link as far as its drives are younger than the band's record,
  // and the band has a record to go by.
  (record, link) = (@served * rate, @spanning * rate)
  leaning =
    (@ahead_young / @ahead - @served_young / @served) * record / (record + F64(prior_failures))

  // The priors, and the fit's few rounds, keep it from following a very weak link.
  damped = link + F64(prior_failures) + record / F64(fitting_rounds)
  leaning * leaning * link / (damped * damped)
}

// Returns none if the totals follow every drive from its first day, as they do without a period.
pub fn of(totals: Totals) -> Gaps? {
  if totals.batches.all(batch => batch.cells.all(cell => cell.tally(0).days == cell.drives)) {
    return none
  }

  var borders = [Border {}; bands.count], failures = 0
  for at, batch in totals.batches {
    fleet.prefetch_cells(totals.batches, at + 2)
    for cell in batch.cells {
      add_cell(edit borders, cell)
      failures += spares.past_failures(cell)
    }
  }

  served = borders.sum(border => border.served)
  var gaps = [0.0; bands.count]
  for band, border in borders { gaps[band] = border.gap(F64(failures) / served) }
  gaps
}
