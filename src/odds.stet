// The statistics of one batch against its peers. In the model, each hall and age band has a failure
// rate of its own, and the batch fails at some ratio of that rate, which is the same in all of
// them.
import ./totals { Tally }

// One hall and age band, in which both the batch and other batches have served.
pub data Matchup { own: Tally, peers: Tally } where own.days > 0, peers.days > 0

fn Matchup.failures(self) -> F64 { F64(@own.failures + @peers.failures) }

// All the days that were served here, with each of the batch's counted `ratio` times.
fn Matchup.weighted_days(self, ratio: F64) -> F64 { ratio * F64(@own.days) + F64(@peers.days) }

// How often the batch would have failed at its peers' rates, if those are estimated for this ratio.
fn expected_at(matchups: [Matchup], ratio: F64) -> F64 {
  matchups.sum(matchup => F64(matchup.own.days) * matchup.failures() / matchup.weighted_days(ratio))
}

// `ratio` is `observed / expected`. It's only large, and not infinite, if no peer has failed.
pub data Fit { observed: Int, expected: F64, ratio: F64 }

// Counts fit in 64 bits, so any finite ratio of two rates is between e^-100 and e^100.
const max_log_ratio = 100.0

// Finds the most likely ratio, by bisection. Simply applying each matchup's peer rate would let one
// peer that was dead on arrival predict a failure per drive per day, and so hide a bad batch. In
// the fit, a matchup with little service on either side has little weight.
fn plain_fit(matchups: [Matchup]) -> Fit {
  claim result.observed > 0 or result.ratio == 0.0

  observed = matchups.sum(matchup => matchup.own.failures)
  if observed == 0 {
    return Fit { observed, expected: expected_at(matchups, 0.0), ratio: 0.0 }
  }

  if matchups.all(matchup => matchup.peers.failures == 0) {
    return Fit { observed, expected: 0.0, ratio: max_log_ratio.exp() }
  }

  var low = -max_log_ratio, high = max_log_ratio
  for _ in 0..60 {
    middle = (low + high) / 2.0
    is_too_low = middle.exp() * expected_at(matchups, middle.exp()) < F64(observed)
    if is_too_low { low = middle } else { high = middle }
  }

  ratio = high.exp()
  Fit { observed, expected: F64(observed) / ratio, ratio }
}

const lanes = 8

// Several matchups as floats. A lane with no matchup has no failures, and so adds nothing.
data Terms {
  own_days: [F64; lanes] = [0.0; lanes],
  peer_days: [F64; lanes] = [1.0; lanes],
  own_days_by_failures: [F64; lanes] = [0.0; lanes],
}

fn terms_of(matchups: [Matchup]) -> List<Terms> {
  var all = List.filled(matchups.size.ceil_div(lanes), Terms {})
  for at, matchup in matchups {
    edit terms = all[at / lanes]
    terms.own_days[at % lanes] = F64(matchup.own.days)
    terms.peer_days[at % lanes] = F64(matchup.peers.days)
    terms.own_days_by_failures[at % lanes] = F64(matchup.own.days) * matchup.failures()
  }

  all
}

// Returns the failures that the batch would get at this ratio, rounded as in the plain bisection.
simd fn share_at(all: [Terms], log_ratio: F64) -> F64 {
  ratio = log_ratio.exp()
  var expected = 0.0
  for terms in all {
    var parts = [0.0; lanes]
    for k in 0..lanes {
      parts[k] = terms.own_days_by_failures[k] / (ratio * terms.own_days[k] + terms.peer_days[k])
    }

    for part in parts { expected += part }
  }

  ratio * expected
}

// Returns about the same share, and how fast it grows with the ratio.
simd fn share_and_slope(all: [Terms], ratio: F64) -> (F64, F64) {
  var expected = [0.0; lanes], slopes = [0.0; lanes]
  for terms in all {
    for k in 0..lanes {
      per_day = 1.0 / (ratio * terms.own_days[k] + terms.peer_days[k])
      part = terms.own_days_by_failures[k] * per_day
      expected[k] += part
      slopes[k] += part * terms.peer_days[k] * per_day
    }
  }

  (ratio * expected.sum(), slopes.sum())
}

// Returns a narrow range of logarithms, outside of which the bisection's test has a known answer.
// Newton's method proposes it. The share only grows with the ratio, so it's enough to check that at
// each end the share is off by more than rounding could explain.
fn unsure_range(all: [Terms], observed: F64) -> (F64, F64) {
  rounding = observed * F64(all.size * lanes + 12) * F64.epsilon()
  var ratio = 0.0
  for _ in 0..30 {
    (share, slope) = share_and_slope(all, ratio)
    step = (observed - share) / slope
    ratio += step
    if step.abs() < ratio * 1e-8 {
      reach = 1.25 * rounding / (slope * ratio)
      (low, high) = (ratio.ln() - reach, ratio.ln() + reach)
      is_bracket =
        share_at(all, low) < observed - rounding and share_at(all, high) > observed + rounding
      if is_bracket { return (low, high) }
      break
    }
  }

  (-max_log_ratio, max_log_ratio)
}

// For this many steps the bisection's arithmetic is exact, so its ends lie on an even grid.
const exact_steps = 48

// Returns the bisection's ends, and its number of steps, just before a middle is first in the
// range.
fn skip_to(least: F64, most: F64) -> (F64, F64, Int) {
  if -max_log_ratio < least and most < max_log_ratio {
    for steps in reverse 1..=exact_steps {
      width = 2.0 * max_log_ratio / F64(1 << steps)
      low = (least / width).floor() * width
      if low < least and most < low + width { return (low, low + width, steps) }
    }
  }

  (-max_log_ratio, max_log_ratio, 0)
}

// Takes the plain bisection's steps, but only works out the last few.
pub fn fit(matchups: [Matchup]) -> Fit {
  claim result.observed == matchups.sum(matchup => matchup.own.failures)
  claim result.observed > 0 or result.ratio == 0.0
  tested claim same as plain_fit

  observed = matchups.sum(matchup => matchup.own.failures)
  if observed == 0 or matchups.all(matchup => matchup.peers.failures == 0) {
    return plain_fit(matchups)
  }

  terms = terms_of(matchups)
  (least, most) = unsure_range(terms, F64(observed))
  (start, end, skipped) = skip_to(least, most)
  var low = start, high = end
  for _ in skipped..60 {
    middle = (low + high) / 2.0
    is_too_low = middle < least or (middle <= most and share_at(terms, middle) < F64(observed))
    if is_too_low { low = middle } else { high = middle }
  }

  ratio = high.exp()
  Fit { observed, expected: F64(observed) / ratio, ratio }
}

// Bounds the chance that a batch whose true ratio is at most `fair_ratio` gets this many of the
// failures. Given how many there were in a matchup, the batch's share is binomial, and this is the
// Chernoff bound on the sum of those shares. It holds for counts of any size, however small.
pub fn Fit.chance(self, matchups: [Matchup], fair_ratio: F64) -> F64 {
  if @ratio <= fair_ratio { return 1.0 }
  log_growth = matchups.sum(matchup => {
    matchup.failures() * (matchup.weighted_days(@ratio) / matchup.weighted_days(fair_ratio)).ln()
  })

  (log_growth - F64(@observed) * (@ratio / fair_ratio).ln()).exp()
}
