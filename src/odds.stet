// The statistics of one batch against its peers. In the model, each hall and age band has a failure
// rate of its own, and the batch fails at some ratio of that rate, which is the same in all of
// them.
import ./group { Tally }

// One hall and age band, in which both the batch and other batches have served.
pub data Matchup { own: Tally, peers: Tally } where own.days > 0, peers.days > 0

fn Matchup.failures(self) -> F64 { F64(@own.failures + @peers.failures) }

// All the days that were served here, with each of the batch's counted `ratio` times.
fn Matchup.weighted_days(self, ratio: F64) -> F64 { ratio * F64(@own.days) + F64(@peers.days) }

// How often the batch would have failed at its peers' rates, if those are estimated for this ratio.
fn expected_at(matchups: [Matchup], ratio: F64) -> F64 {
  matchups.sum(matchup => F64(matchup.own.days) * matchup.failures() / matchup.weighted_days(ratio))
}

// `ratio` is `observed / expected`. It's only large, and not infinite, if no peer has failed.
pub data Fit { observed: Int, expected: F64, ratio: F64 }

// Counts fit in 64 bits, so any finite ratio of two rates is between e^-100 and e^100.
const max_log_ratio = 100.0

// Finds the most likely ratio, by bisection. Simply applying each matchup's peer rate would let one
// peer that was dead on arrival predict a failure per drive per day, and so hide a bad batch. In
// the fit, a matchup with little service on either side has little weight.
pub fn fit(matchups: [Matchup]) -> Fit {
  observed = matchups.sum(matchup => matchup.own.failures)
  if observed == 0 {
    return Fit { observed, expected: expected_at(matchups, 0.0), ratio: 0.0 }
  }

  if matchups.all(matchup => matchup.peers.failures == 0) {
    return Fit { observed, expected: 0.0, ratio: max_log_ratio.exp() }
  }

  var low = -max_log_ratio, high = max_log_ratio
  for _ in 0..60 {
    middle = (low + high) / 2.0
    is_too_low = middle.exp() * expected_at(matchups, middle.exp()) < F64(observed)
    if is_too_low { low = middle } else { high = middle }
  }

  ratio = high.exp()
  Fit { observed, expected: F64(observed) / ratio, ratio }
}

// Bounds the chance that a batch whose true ratio is at most `fair_ratio` gets this many of the
// failures. Given how many there were in a matchup, the batch's share is binomial, and this is the
// Chernoff bound on the sum of those shares. It holds for counts of any size, however small.
pub fn Fit.chance(self, matchups: [Matchup], fair_ratio: F64) -> F64 {
  if @ratio <= fair_ratio { return 1.0 }
  log_growth = matchups.sum(matchup => {
    matchup.failures() * (matchup.weighted_days(@ratio) / matchup.weighted_days(fair_ratio)).ln()
  })

  (log_growth - F64(@observed) * (@ratio / fair_ratio).ln()).exp()
}
