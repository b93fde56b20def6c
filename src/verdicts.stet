// Sets each batch beside similar drives of other batches, and decides whether to blame it.
part peers

import parallel
import ./bands { Band }
import ./odds { Fit, Matchup }
import ./pools { Count, Pools, View, batches_total, placement_total, count_in, is_pool_of }
import ./totals { Batch, Placement, Tallies, Tally, Totals, prefetch_placements }

// Drives in one band still differ a little in age, so a batch may be this much worse than its
// peers.
pub const fair_ratio = 1.25

// The most that a report may risk blaming any batch that's fair.
const false_alarm_chance = 0.05

pub table Verdict | label: Str {
  poor            | "POOR"
  not_flagged     | "not flagged"
  unassessable    | "unassessable"
}

// `compared_days` and `fit` cover only the service for which the batch has peers.
pub data Assessment { compared_days: Int, fit: Fit, verdict: Verdict }

// Each batch is another chance of a false alarm, so they share the allowance.
spec fn looks_poor(matchups: [Matchup], batch_count: Int) -> Bool {
  opaque
  fit = odds.fit(matchups)
  fit.ratio > fair_ratio
    and fit.chance(matchups, fair_ratio) < false_alarm_chance / F64(batch_count)
}

fn judge(matchups: [Matchup], batch_count: Int) -> Assessment {
  claim (result.verdict is :unassessable) == matchups.is_empty()
  claim if result.verdict is :poor { result.fit.observed > 0 and result.fit.ratio > fair_ratio }
  claim (result.verdict is :poor) == looks_poor(matchups, batch_count)
  claim identical(result.fit, odds.fit(matchups))
  claim result.fit.observed == matchups.sum(matchup => matchup.own.failures)
  claim result.compared_days == matchups.sum(matchup => matchup.own.days)

  fit = odds.fit(matchups)
  verdict: Verdict = if matchups.is_empty() {
    :unassessable
  } else if fit.ratio > fair_ratio
      and fit.chance(matchups, fair_ratio) < false_alarm_chance / F64(batch_count) {
    :poor
  } else {
    :not_flagged
  }

  Assessment { compared_days: matchups.sum(matchup => matchup.own.days), fit, verdict }
}

// Whether an assessment is the one that's due to the batch at `at`.
spec fn is_due(assessment: Assessment, batches: [Batch], at: Int) -> Bool {
  (any matchups: List<Matchup> {
    are_matchups(matchups, batches, at, :as_served)
      and identical(assessment.fit, odds.fit(matchups))
  })
    and if assessment.verdict is :poor {
      every view: View {
        any matchups: List<Matchup> {
          are_matchups(matchups, batches, at, view) and looks_poor(matchups, batches.size)
        }
      }
    } else {
      any view: View, matchups: List<Matchup> {
        are_matchups(matchups, batches, at, view) and not looks_poor(matchups, batches.size)
      }
    }
}

fn assess_batch(batches: [Batch], at: Size, pooled: Pools) -> Assessment {
  require at < batches.size
  proved require is_pool_of(pooled.as_served, batches, :as_served)
  proved require is_pool_of(pooled.in_doubt(), batches, :benefit_of_doubt)
  claim (result.verdict is :unassessable) == not has_peers(batches, at)
  claim result.compared_days == compared(batches, at, :days, :as_served, bands.count)
  claim result.fit.observed == compared(batches, at, :failures, :as_served, bands.count)
  claim is_due(result, batches, at)
  claim if result.verdict is :poor {
    result.fit.ratio > fair_ratio
      and compared(batches, at, :failures, :benefit_of_doubt, Int(Band.older)) > 0
  }

  prefetch_placements(batches, at + 1)
  assessment = judge(matchups_of(batches, at, pooled.as_served, :as_served), batches.size)
  if assessment.verdict is not :poor { return assessment }
  in_doubt = judge(matchups_of(batches, at, pooled.in_doubt(), :benefit_of_doubt), batches.size)
  if in_doubt.verdict is :poor {
    assessment
  } else {
    Assessment { ..assessment, verdict: :not_flagged }
  }
}

// Returns an assessment for each of `totals.batches`.
pub fn assess(totals: Totals) -> List<Assessment> {
  claim result.size == totals.batches.size
  claim every at in 0..result.size {
    (result[at].verdict is :unassessable) == not has_peers(totals.batches, at)
  }

  // The days and failures that are compared are the batch's own.
  claim every at, one in result {
    one.compared_days == compared(totals.batches, at, :days, :as_served, bands.count)
      and one.fit.observed == compared(totals.batches, at, :failures, :as_served, bands.count)
  }

  // It's fitted against the other batches in the same halls and bands, and is blamed exactly if it
  // looks poor in both views.
  claim every at, one in result { is_due(one, totals.batches, at) }

  // It's never blamed for a small excess, for failures where it has no peers, or only for those
  // after eight years.
  claim every at, one in result {
    if one.verdict is :poor {
      one.fit.ratio > fair_ratio
        and compared(totals.batches, at, :failures, :benefit_of_doubt, Int(Band.older)) > 0
    }
  }

  pooled = Pools.of(totals)
  parallel.filled_by(totals.batches.size, at => assess_batch(totals.batches, at, pooled))
}
