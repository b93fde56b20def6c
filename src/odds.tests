import random

fn matchup(own: (Int, Int), peers: (Int, Int)) -> Matchup {
  Matchup {
    own: Tally { failures: own.0, days: own.1 },
    peers: Tally { failures: peers.0, days: peers.1 },
  }
}

test "expected failures are the batch's days at its peers' rates" {
  tripled = fit([matchup((30, 1000), (20, 2000)), matchup((6, 2000), (1, 1000))])
  expect tripled.observed == 36
  expect tripled.expected.is_near(12.0, 1e-9) and tripled.ratio.is_near(3.0, 1e-9)
}

test "a batch or its peers may have no failures" {
  expect fit([matchup((0, 1000), (20, 2000))]) == Fit { observed: 0, expected: 10.0, ratio: 0.0 }
  expect fit([matchup((0, 1), (0, 1))]) == Fit { observed: 0, expected: 0.0, ratio: 0.0 }

  // With equal service, five failures all land on one side once in 32 times.
  even = [matchup((5, 1000), (0, 1000))]
  expect fit(even).expected == 0.0 and fit(even).chance(even, 1.0).is_near(1.0 / 32.0, 1e-9)
}

test "one peer that was dead on arrival doesn't hide a bad batch" {
  matchups = [matchup((300, 1_000_000), (100, 1_000_000)), matchup((9, 90_000), (1, 1))]
  expect 2.9 < fit(matchups).ratio < 3.1
  expect fit(matchups).chance(matchups, 1.25) < 1e-9
}

test "one healthy peer isn't evidence against a batch" {
  matchups = [matchup((300, 1_000_000), (0, 365))]
  expect fit(matchups).chance(matchups, 1.25) > 0.9
}

type Few = Int where 0 <= it <= 12
type Exposure = Int where 12 <= it <= 100_000

// Deals each failure to the batch or its peers in turn, and adds up the deals that are this bad.
fn exact_chance(matchups: [Matchup], ratio: F64) -> F64 {
  var chances: List<F64> = [1.0], observed = 0
  for one in matchups {
    observed += one.own.failures
    share = ratio * F64(one.own.days) / (ratio * F64(one.own.days) + F64(one.peers.days))
    for _ in 0..one.own.failures + one.peers.failures {
      chances = List.filled_by(chances.size + 1, own => {
        (chances.get(own) else 0.0) * (1.0 - share) + (chances.get(own - 1) else 0.0) * share
      })
    }
  }

  chances[observed..].sum()
}

test "the chance is never understated, and is within 30 times the exact one" (
  rows: [(Few, Exposure, Few, Exposure); 3],
) {
  matchups = rows.map(row => matchup((row.0, row.1), (row.2, row.3)))
  exact = exact_chance(matchups, 1.25)
  expect exact * (1.0 - 1e-9) <= fit(matchups).chance(matchups, 1.25) <= exact * 30.0
}

test "the fit is the plain one to the last bit, and seldom needs every step" {
  var rng = random.new(1), narrow = 0
  for _ in 0..300 {
    peer_days = 1 << rng.between(8, 30)
    matchups = List.filled_by(rng.between(1, 60), _ => {
      matchup((rng.below(4), rng.between(1, 30_000)), (rng.below(999), rng.between(1, peer_days)))
    })

    expect fit(matchups) == plain_fit(matchups)
    (low, high) = unsure_range(terms_of(matchups), F64(fit(matchups).observed))
    narrow += Int(high - low < 1e-11)
  }

  expect narrow > 280
}

type Scale = Int where 0 <= it <= 40

test "the fit is the plain one for counts of any size" (
  rows: List<(Few, Few, Scale, Scale, Scale)>,
) {
  matchups = rows.map(((own, peers, own_days, peer_days, scale)) => {
    matchup(
      (own << min(scale, own_days), 12 << own_days),
      (peers << min(scale, peer_days), 12 << peer_days),
    )
  })

  expect fit(matchups) == plain_fit(matchups)
}

test "the fit is the plain one when the ratio is just where the bisection looks" {
  // The first middle is a ratio of 1, and the sixth is e^3.125, which is 22.76.
  failures = each(1, 7, 1_000_000)
  own = each(failures - 1, failures, failures + 1, failures * 22_759_895 / 1_000_000)
  matchups = List.filled(each(1, 8, 9), matchup((own, 1 << 30), (failures, 1 << 30)))
  expect fit(matchups) == plain_fit(matchups)
}
