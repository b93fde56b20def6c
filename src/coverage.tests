// Counts how often the spares run out in fleets whose rates are steady, but differ by batch, hall
// and age.
import random
import ./cohorts { Cohort, Outcome }
import ./forecast

const quarters = 300

// In each hall and in the whole fleet, the spares may run out in a tenth of the quarters, and
// average up to `most_stocked` times the failures.
fn expect_covered(fleet: [Cohort], most_stocked: F64, period: Int? = none) {
  rows = cohorts.evenly(fleet).followed.size
  var short = List.filled(rows, 0), stocked = List.filled(rows, 0), used = List.filled(rows, 0)
  var rng = random.new(1)
  for _ in 0..quarters {
    Outcome { totals, followed } = cohorts.drawn(fleet, period, edit rng)
    outlooks = forecast.outlooks(totals) else panic("some drives have failed")
    for row, outlook in outlooks {
      short[row] += Int(followed[row] > outlook.spares)
      stocked[row] += outlook.spares
      used[row] += followed[row]
    }
  }

  for row in 0..rows {
    expect short[row] <= quarters / 10
    expect F64(stocked[row]) / F64(used[row]) <= most_stocked
  }
}

fn steady(batch: Str, hall: Str, drives: Int, age: Int, percent: Int) -> Cohort {
  Cohort { batch, hall, drives, age, rates: [(0, percent)] }
}

test "the spares last in a new hall or batch at any rate, once about ten drives have failed" {
  (batch, hall) = each(("a", "new"), ("b", "main"), ("b", "new"))
  (drives, age, percent) = each((5000, 14, 10), (1500, 14, 40), (5000, 30, 4), (500, 60, 16))
  expect_covered(
    [steady("a", "main", 30_000, 400, 2), steady(batch, hall, drives, age, percent)],
    2.3,
  )
}

test "and in an old one, from a period in which about ten did" {
  (batch, hall) = each(("a", "hot"), ("b", "main"))
  (period, drives, percent) = each((30, 1500, 10), (7, 3000, 40), (60, 1500, 5))
  fleet = [steady("a", "main", 30_000, 700, 2), steady(batch, hall, drives, 700, percent)]
  expect_covered(fleet, 2.0, period)
}

// The rates of examples/make_fleet.py, rounded.
const wear: List<(Int, Int)> = [(0, 1), (1096, 2), (1461, 3), (1826, 4), (2191, 6)]

test "the spares last in a small fleet of all ages that wears out, with few failures in each band" {
  (drives, period) = each<(Int, Int?)>((60, 92), (30, 183), (120, 31), (20, none))
  fleet =
    List.filled_by(50, n => Cohort { batch: "a", hall: "h", drives, age: 26 + 52 * n, rates: wear })
  expect_covered(fleet, 2.2, period)
}

// Each batch has served mostly in one hall. Only `shared` drives, and the delivery, show whether
// it's the batch or the hall that's worse.
test "the spares last in a hall that has just received a batch, however little the halls overlap" {
  (in_west, in_east, of_b) = each((1, 1, 3), (1, 3, 1), (2, 1, 2))
  (shared, age) = each((1000, 10), (1000, 0), (300, 20))
  expect_covered(
    [
      steady("a", "west", 25_000, 1000, 2 * in_west),
      steady("a", "east", shared, 1000, 2 * in_east),
      steady("b", "east", 50_000, 1000, 2 * in_east * of_b),
      steady("b", "west", 25_000, age, 2 * in_west * of_b),
    ],
    1.4,
  )
}

const halls: List<Text> = ["h0", "h1", "h2", "h3", "h4", "h5", "h6", "h7"]

// Batch b's rate changes at an age that it has passed. The other is older, younger or as old.
test "the spares last where a batch ages differently from its peers, in any number of halls" {
  (age, rates) = each<(Int, List<(Int, Int)>)>(
    (2500, [(0, 2), (2191, 8)]),
    (2230, [(0, 2), (2191, 8)]),
    (900, [(0, 2), (548, 6)]),
    (900, [(0, 8), (365, 2)]),
  )
  (peers_age, hall_count) = each((age + 200, 1), (age - 20, 1), (age + 200, 8))
  fleet = halls[..hall_count].flat_map(hall => {
    drives = 24_000 / hall_count
    [steady("a", hall, drives, peers_age, 2), Cohort { batch: "b", hall, drives, age, rates }]
  })

  expect_covered(fleet, if hall_count == 1 { 1.45 } else { 1.7 })
}

test "and where that's so of one hall, one batch in one hall, or many small batches" {
  worn = Cohort { batch: "b", hall: "west", drives: 20_000, age: 2500, rates: [(0, 2), (2191, 8)] }
  sound = steady("a", "east", 20_000, 2700, 2)
  names = List.filled_by(20, n => "n{n}")
  fleet: List<Cohort> = match each(0..5) {
    0 => [sound, worn]
    1 => [sound, Cohort { ..worn, batch: "a" }]
    2 => [
      sound,
      Cohort { ..sound, hall: "west" },
      Cohort { ..sound, batch: "b" },
      steady("b", "west", 20_000, 200, 8),
    ]

    // The batch is about to reach the age at which it wore out in the other hall.
    3 => [sound, Cohort { ..worn, hall: "east" }, Cohort { ..worn, age: 2185 }]
    else => [Cohort { ..sound, hall: "west" }]
      + names.map(batch => Cohort { ..worn, batch, drives: 1000 })
  }

  expect_covered(fleet, 1.4)
}

test "a fleet of many small batches is forecast at its rate, however few drives a cell has" {
  (drives, period) = (each(1, 3, 10, 30, 100), each<Int?>(none, 92))
  names = List.filled_by(40_000 / drives / 4, n => "n{n}")
  var rng = random.new(1), fleet = List<Cohort>()
  for batch in names {
    age = rng.below(700)
    for hall in halls[..4] { fleet.push(steady(batch, hall, drives, age, 10)) }
  }

  totals = cohorts.drawn(fleet, period, edit rng).totals
  running = totals.batches.sum(batch => batch.cells.sum(cell => cell.running))
  outlook = forecast.outlooks(totals)?.last() else panic("some drives have failed")
  failures = outlook.failures.to_float() else panic("it's a number")
  expect (failures / (F64(running) * 0.1 * 91.0 / 365.25)).is_near(1.0, 0.1)
}
