// Sets each batch beside similar drives of other batches, and decides whether to blame it.
import ./bands
import ./fleet { Batch, Totals }
import ./group { Tally }
import ./odds { Fit, Matchup }

// Drives in one band still differ a little in age, so a batch may be this much worse than its
// peers.
pub const fair_ratio = 1.25

// The most that a report may risk blaming any batch that's fair.
const false_alarm_chance = 0.05

pub table Verdict | label: Str {
  poor            | "POOR"
  not_flagged     | "not flagged"
  unassessable    | "unassessable"
}

// `compared_days` and `fit` cover only the service for which the batch has peers.
pub data Assessment { compared_days: Int, fit: Fit, verdict: Verdict }

// Each batch is another chance of a false alarm, so they share the allowance.
fn judge(matchups: [Matchup], batch_count: Int) -> Assessment {
  claim (result.verdict is :unassessable) == matchups.is_empty()
  claim if result.verdict is :poor { result.fit.observed > 0 and result.fit.ratio > fair_ratio }

  fit = odds.fit(matchups)
  verdict: Verdict = if matchups.is_empty() {
    :unassessable
  } else if fit.ratio > fair_ratio
      and fit.chance(matchups, fair_ratio) < false_alarm_chance / F64(batch_count) {
    :poor
  } else {
    :not_flagged
  }

  Assessment { compared_days: matchups.sum(matchup => matchup.own.days), fit, verdict }
}

type ByBand = [Tally; bands.count]

// Adds up all the batches, for each hall.
fn pool(totals: Totals) -> List<ByBand> {
  var pooled = List<ByBand>.filled(totals.halls.size, [Tally {}; bands.count])
  for batch in totals.batches {
    for cell in batch.cells {
      for band, tally in cell.by_band { pooled[cell.hall][band].add(tally) }
    }
  }

  pooled
}

fn matchups_of(batch: Batch, pooled: [ByBand]) -> List<Matchup> {
  var matchups = List<Matchup>()
  for cell in batch.cells {
    for band, own in cell.by_band {
      all = pooled[cell.hall][band]
      peers = Tally { days: all.days - own.days, failures: all.failures - own.failures }
      if own.days > 0 and peers.days > 0 { matchups.push(Matchup { own, peers }) }
    }
  }

  matchups
}

// Returns an assessment for each of `totals.batches`.
pub fn assess(totals: Totals) -> List<Assessment> {
  pooled = pool(totals)
  totals.batches.map(batch => judge(matchups_of(batch, pooled), totals.batches.size))
}
