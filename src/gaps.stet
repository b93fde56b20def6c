// A period can see each batch at ages of its own, with little overlap. The fit can then hardly tell
// a batch's rate from its age's, which matters when drives move into a band that older ones served.
import ./bands
import ./fleet { Cell, Totals }
import ./spares { counted, fitting_rounds, prior_failures }

// `weakness` goes from 0, if a band is well linked to younger ages, to 1 if it isn't at all.
// `young_share` is how much of their service the drives that served in it had at those ages.
pub data Gap { weakness: F64 = 0.0, young_share: F64 = 0.0 }

pub type Gaps = [Gap; bands.count]

// A band's drive-days. In `served_young`, a cell's are weighted by the share of its service that
// was at younger ages. `spanning` is the service that links the band to those ages, from cells that
// have some on both sides of its start.
data Border { served: F64 = 0.0, served_young: F64 = 0.0, spanning: F64 = 0.0 }

fn add_cell(edit borders: [Border; bands.count], cell: Cell, first_band: Size) {
  by_band = counted(cell.by_band, first_band)[..cell.by_band.size]
  all_days = F64(by_band.sum(tally => tally.days))
  if all_days == 0.0 { return }

  var younger_days = 0.0
  for band, tally in by_band {
    younger = younger_days / all_days
    borders[band].served += F64(tally.days)
    borders[band].served_young += F64(tally.days) * younger
    borders[band].spanning += younger_days * (1.0 - younger)
    younger_days += F64(tally.days)
  }
}

// `rate` is the fleet's, in failures per drive-day. The fit only follows a link as far as that
// outweighs its priors, and is enough to move the band's record in so few rounds.
fn Border.gap(self, rate: F64) -> Gap {
  if @served == 0.0 { return Gap {} }
  drag = F64(prior_failures) + @served * rate / F64(fitting_rounds)
  Gap { weakness: drag / (@spanning * rate + drag), young_share: @served_young / @served }
}

// Returns none if the totals follow every drive from its first day, as they do without a period.
pub fn of(totals: Totals) -> Gaps? {
  if totals.batches.all(batch => batch.cells.all(cell => cell.tally(0).days == cell.drives)) {
    return none
  }

  first_band = spares.first_band_of(totals)
  var borders = [Border {}; bands.count], failures = 0
  for at, batch in totals.batches {
    fleet.prefetch_cells(totals.batches, at + 2)
    for cell in batch.cells {
      add_cell(edit borders, cell, first_band)
      failures += spares.past_failures(cell, first_band)
    }
  }

  served = borders.sum(border => border.served)
  var gaps = [Gap {}; bands.count]
  for band, border in borders { gaps[band] = border.gap(F64(failures) / served) }
  gaps
}

// Returns the share by which a cell's forecast in a band may be too low. If the band's rate is
// below the last one's, that may only be because its drives were better, or their hall cooler. So
// as far as the link is weak, the cell's drives are taken to keep their rate. `rates` is by band.
pub fn shortfall(
  gaps: Gaps,
  cell: Cell,
  band: Int,
  rates: [F64; bands.count],
  first_band: Size,
) -> F64 {
  require band > 0  // Every running drive is past its first day.

  if rates[band - 1] <= rates[band] { return 0.0 }
  by_band = counted(cell.by_band, first_band)
  all_days = by_band.sum(tally => tally.days)
  younger = if all_days == 0 {
    1.0
  } else {
    F64(by_band[..band].sum(tally => tally.days)) / F64(all_days)
  }

  max(younger - gaps[band].young_share, 0.0) * gaps[band].weakness
    * (rates[band - 1] / rates[band] - 1.0)
}
