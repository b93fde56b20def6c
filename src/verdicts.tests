import random
import ./fleets { Lot, totals_of }

fn verdicts_of(lots: [Lot]) -> List<Verdict> { assess(totals_of(lots)).map(one => one.verdict) }

const lot = Lot { batch: "a", hall: "cool", days: 300, drives: 1000 }

test "a batch that fails far more than similar drives is blamed" {
  lots = [Lot { ..lot, failures: 60 }, Lot { ..lot, batch: "b", failures: 20 }]
  expect verdicts_of(lots) == [:poor, :not_flagged]
  expect assess(totals_of(lots))[0].fit.expected.is_near(20.0, 1e-9)
}

test "a batch isn't blamed on a few failures, or for a small excess" {
  (own, peers) = each((3, 0), (6, 2), (9600, 8000))
  large = Lot { ..lot, drives: 10_000 }
  expect verdicts_of([Lot { ..large, failures: own }, Lot { ..large, batch: "b", failures: peers }])
    == [:not_flagged, :not_flagged]
}

test "a batch isn't blamed for its hall" {
  expect verdicts_of([
    Lot { ..lot, hall: "hot", drives: 2000, failures: 400 },
    Lot { ..lot, drives: 100, failures: 1 },
    Lot { ..lot, batch: "b", hall: "hot", drives: 100, failures: 20 },
    Lot { ..lot, batch: "b", drives: 2000, failures: 20 },
  ]) == [:not_flagged, :not_flagged]
}

test "a batch isn't blamed for its age" {
  expect verdicts_of([
    Lot { ..lot, days: 2500, drives: 2000, failures: 400 },
    Lot { ..lot, batch: "b", days: 2500, drives: 100, failures: 20 },
    Lot { ..lot, batch: "b", days: 700, drives: 8000, failures: 20 },
  ]) == [:not_flagged, :not_flagged]
}

test "a batch isn't blamed for its retirements" {
  expect verdicts_of([Lot { ..lot, retired: 1000 }, Lot { ..lot, batch: "b" }])
    == [:not_flagged, :not_flagged]
}

test "a batch with no peers is unassessable, however many of its drives fail" {
  dead = Lot { ..lot, failures: 1000 }
  expect verdicts_of([dead, Lot { ..lot, hall: "hot" }]) == [:unassessable]
  expect verdicts_of([dead, Lot { ..lot, batch: "b", hall: "hot" }])
    == [:unassessable, :unassessable]
}

test "failures at an age that no peer has reached aren't held against a batch" {
  lots = [Lot { ..lot, days: 400, failures: 1000 }, Lot { ..lot, batch: "b", days: 365 }]
  oldest = assess(totals_of(lots))[0]
  expect (oldest.verdict, oldest.fit.observed, oldest.compared_days) == (:not_flagged, 0, 365_000)
}

test "the more batches there are, the more evidence it takes" {
  var lots: List<Lot> = [Lot { ..lot, failures: 10 }, Lot { ..lot, batch: "b" }]
  expect verdicts_of(lots)[0] == :poor
  names = List.filled_by(50, n => "c{n}")
  for name in names {
    lots.push(Lot { ..lot, batch: name, hall: "other", drives: 1 })
  }

  expect verdicts_of(lots)[0] == :not_flagged
}

test "fleets with no bad batch seldom raise an alarm, even with one at the margin" {
  var rng = random.new(1), alarms = 0
  for _ in 0..100 {
    var lots = List<Lot>()
    for (batch, ratio) in [("a", fair_ratio), ("b", 1.0), ("c", 1.0)] {
      for (hall, chance) in [("cool", 0.05), ("hot", 0.3)] {
        drives = rng.between(1, 300)
        var failures = 0
        for _ in 0..drives { failures += Int(rng.chance(ratio * chance)) }
        lots.push(Lot { ..lot, batch, hall, drives, failures })
      }
    }

    alarms += Int(verdicts_of(lots).has(:poor))
  }

  expect alarms <= 5
}
