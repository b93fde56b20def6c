import ../fleets { Lot, totals_of }
import ../forecast { estimates_by, estimates_of }

// Returns each hall's mean.
fn means_of(lots: [Lot]) -> List<F64> {
  all = estimates_of(lots)
  all[..all.size - 1].map(estimate => estimate.mean)
}

const lot = Lot { batch: "a", hall: "cool", days: 500, drives: 10_000 }

test "next quarter's days are split between the bands that a drive passes through" {
  totals = totals_of([
    Lot {
      ..lot,
      days: each(1, 6, 29, 90, 91, 300, 2190, 2921, 5000),
      drives: 3,
      failures: 1,
      retired: 1,
    },
  ])
  placement = totals.batches[0].placements[0]
  age = placement.total().days / 3
  for at, band in bands.Band.all {
    expect placement.days_ahead.sum(one => if one.band == at { one.days } else { 0 })
      == List.filled_by(91, day => age + day).count(next => band.holds(next))
  }
}

test "running drives are forecast at their age's rate" {
  // 1,000 failures in 1,350,000 days of the second year, and 9,000 drives with 91 days to go, give
  // 606.7. The curves overshoot by 1%, since the bands before had no failure at all.
  expect means_of([Lot { ..lot, failures: 1000 }])[0].is_near(613.3, 0.1)
}

test "drives that are about to reach a worse age need more spares" {
  history = Lot { ..lot, days: 800, failures: 2000, retired: 8000 }
  young = means_of([history, Lot { ..lot, days: 500, drives: 100 }])[0]
  aging = means_of([history, Lot { ..lot, days: 729, drives: 100 }])[0]
  expect young < 0.1 and 24.0 < aging < 27.0
}

test "an age that no drive has reached takes the rate of the one before" {
  // 1,000 failures in 1,820,000 days of the last band give 450, and the curves add 1% again.
  expect means_of([Lot { ..lot, days: 730, failures: 1000 }])[0].is_near(454.0, 3.0)
}

test "a hot hall needs more spares, and an empty one needs none" {
  [cool, empty, hot] = means_of([
    Lot { ..lot, failures: 200, retired: 400 },
    Lot { ..lot, hall: "empty", failures: 400, retired: 9600 },
    Lot { ..lot, hall: "hot", failures: 600 },
  ]) else panic("there are three halls")
  expect empty == 0.0 and (hot / cool).is_near(3.0, 0.05)
}

test "a poor batch needs fewer spares once it's retired" {
  good = Lot { ..lot, failures: 100, retired: 800 }
  poor = Lot { ..lot, batch: "b", failures: 900 }
  without_good = means_of([Lot { ..good, retired: 9900 }, poor])[0]
  without_poor = means_of([good, Lot { ..poor, retired: 9100 }])[0]
  expect (without_good / without_poor).is_near(9.0, 0.3)
}

test "one drive that's dead on arrival doesn't set a new hall's rate" {
  new_hall = Lot { ..lot, batch: "b", hall: "new", days: 1, drives: 100, failures: 1 }
  expect means_of([Lot { ..lot, days: 91, failures: 100 }, new_hall])[1] < 2.0
}

test "there's no estimate without a failure" {
  expect estimates_by(forecast_of, totals_of([lot])) is none
}

test "a poor young batch in another hall doesn't change this hall's forecast" {
  // Each of 99,000 drives has 65 days ahead at 1,000 failures in 30,100,000 days, and then 26 at
  // 1,000 in 18,200,000.
  young = Lot { ..lot, days: 483, drives: 100_000, failures: 1000 }
  older = Lot { ..young, days: 730, retired: 99_000 }
  poor = Lot { ..young, batch: "b", hall: "hot", failures: 20_000 }
  expect means_of([young, older])[0].is_near(355.2, 2.0)
  expect means_of([young, older, poor])[0].is_near(355.2, 2.0)
}

test "no forecast is above one failure for each running drive" {
  // The first batch dies at once. The second is sound, until its 92nd day.
  deadly = Lot { ..lot, days: each(1, 2), drives: 1000, failures: 999 }
  late = Lot { ..lot, batch: "b", days: 92, drives: 1000, failures: 1000 }
  expect means_of([deadly, late])[0] <= 1.0
}
