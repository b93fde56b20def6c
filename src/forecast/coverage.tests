// Counts how often the spares run out in simulated fleets whose rates are steady.
import random
import time { DayNumber }
import ../cohorts { Cohort, Outcome, steady }
import ../fleets { Lot, totals_of }
import ../forecast

// What came of one row's spares, over the quarters that had an estimate. They ran out in `short`.
data Stock { quarters: Int = 0, short: Int = 0, stocked: Int = 0, used: Int = 0 }

fn Stock.per_failure(self) -> F64 { F64(@stocked) / F64(@used) }

// Draws a fleet and its next quarter this many times. Returns each hall's stock, and then the
// shared one.
fn stocks_after(quarters: Int, draw: fn(edit random.Rng) -> Outcome) -> List<Stock> {
  var rng = random.new(1), stocks = List<Stock>()
  for _ in 0..quarters {
    Outcome { totals, followed } = draw(edit rng)
    stocks.grow_to(followed.size, Stock {})

    // A short period may have had no failure, and then there are no spares to judge.
    if totals.by_band().all(tally => tally.failures == 0) { continue }
    outlooks = forecast.outlooks(totals) else panic("some drives have failed")
    for row, edit stock in stocks {
      stock.quarters += 1
      stock.short += Int(followed[row] > outlooks[row].spares)
      stock.stocked += outlooks[row].spares
      stock.used += followed[row]
    }
  }

  stocks
}

// In each hall and in the whole fleet, the spares may run out in a tenth of the quarters, and
// average up to `most_stocked` times the failures.
fn expect_covered(fleet: [Cohort], most_stocked: F64, period: Int? = none) {
  for stock in stocks_after(300, (edit rng) => cohorts.drawn(fleet, period, edit rng)) {
    expect stock.quarters == 300 and stock.short <= 30
    expect stock.per_failure() <= most_stocked
  }
}

test "the spares last in a new hall or batch at any rate, once about ten drives have failed" {
  (batch, hall) = each(("a", "new"), ("b", "main"), ("b", "new"))
  (drives, age, percent) = each((5000, 14, 10), (1500, 14, 40), (5000, 30, 4), (500, 60, 16))
  expect_covered(
    [steady("a", "main", 30_000, 400, 2), steady(batch, hall, drives, age, percent)],
    2.3,
  )
}

test "the spares last in an old hall or batch at any rate, from a period with about ten failures" {
  (batch, hall) = each(("a", "hot"), ("b", "main"))
  (period, drives, percent) = each((30, 1500, 10), (7, 3000, 40), (60, 1500, 5))
  fleet = [steady("a", "main", 30_000, 700, 2), steady(batch, hall, drives, 700, percent)]
  expect_covered(fleet, 2.0, period)
}

// The rates of examples/make_fleet.py, rounded.
const wear: List<(Int, Int)> = [(0, 1), (1096, 2), (1461, 3), (1826, 4), (2191, 6)]

test "the spares last in a small fleet of all ages that wears out, with few failures in each band" {
  (drives, period) = each<(Int, Int?)>((60, 92), (30, 183), (120, 31), (20, none))
  fleet =
    List.filled_by(50, n => Cohort { batch: "a", hall: "h", drives, age: 26 + 52 * n, rates: wear })
  expect_covered(fleet, 2.2, period)
}

// Each batch has served mostly in one hall. Only `shared` drives, and the delivery, show whether
// it's the batch or the hall that's worse.
test "the spares last in a hall that has just received a batch, however little the halls overlap" {
  (in_west, in_east, of_b) = each((1, 1, 3), (1, 3, 1), (2, 1, 2))
  (shared, age) = each((1000, 10), (1000, 0), (300, 20))
  expect_covered(
    [
      steady("a", "west", 25_000, 1000, 2 * in_west),
      steady("a", "east", shared, 1000, 2 * in_east),
      steady("b", "east", 50_000, 1000, 2 * in_east * of_b),
      steady("b", "west", 25_000, age, 2 * in_west * of_b),
    ],
    1.4,
  )
}

const halls: List<Text> = ["h0", "h1", "h2", "h3", "h4", "h5", "h6", "h7"]

// Batch b's rate changes at an age that it has passed. The other is older, younger or as old.
test "the spares last where a batch ages differently from its peers, in any number of halls" {
  (age, rates) = each<(Int, List<(Int, Int)>)>(
    (2500, [(0, 2), (2191, 8)]),
    (2230, [(0, 2), (2191, 8)]),
    (900, [(0, 2), (548, 6)]),
    (900, [(0, 8), (365, 2)]),
  )
  (peers_age, hall_count) = each((age + 200, 1), (age - 20, 1), (age + 200, 8))
  fleet = halls[..hall_count].flat_map(hall => {
    drives = 24_000 / hall_count
    [steady("a", hall, drives, peers_age, 2), Cohort { batch: "b", hall, drives, age, rates }]
  })

  expect_covered(fleet, if hall_count == 1 { 1.45 } else { 1.7 })
}

test "the spares last where one hall, one batch in one hall or many small batches age differently" {
  worn = Cohort { batch: "b", hall: "west", drives: 20_000, age: 2500, rates: [(0, 2), (2191, 8)] }
  sound = steady("a", "east", 20_000, 2700, 2)
  names = List.filled_by(20, n => "n{n}")
  fleet: List<Cohort> = match each(0..5) {
    0 => [sound, worn]
    1 => [sound, Cohort { ..worn, batch: "a" }]
    2 => [
      sound,
      Cohort { ..sound, hall: "west" },
      Cohort { ..sound, batch: "b" },
      steady("b", "west", 20_000, 200, 8),
    ]

    // The batch is about to reach the age at which it wore out in the other hall.
    3 => [sound, Cohort { ..worn, hall: "east" }, Cohort { ..worn, age: 2185 }]
    else => [Cohort { ..sound, hall: "west" }]
      + names.map(batch => Cohort { ..worn, batch, drives: 1000 })
  }

  expect_covered(fleet, 1.4)
}

test "a fleet of many small batches is forecast at its rate, however few drives a placement has" {
  (drives, period) = (each(1, 3, 10, 30, 100), each<Int?>(none, 92))
  names = List.filled_by(40_000 / drives / 4, n => "n{n}")
  var rng = random.new(1), fleet = List<Cohort>()
  for batch in names {
    age = rng.below(700)
    for hall in halls[..4] { fleet.push(steady(batch, hall, drives, age, 10)) }
  }

  totals = cohorts.drawn(fleet, period, edit rng).totals
  running = totals.batches.sum(batch => batch.placements.sum(placement => placement.running))
  outlook = forecast.outlooks(totals)?.last() else panic("some drives have failed")
  failures = outlook.failures.to_float() else panic("it's a number")
  expect (failures / (F64(running) * 0.1 * 91.0 / 365.25)).is_near(1.0, 0.1)
}

// In the tests from here on, every drive has this chance of failing each day, whatever its batch,
// hall and age.
const daily_chance = 0.001

fn days_to_failure(edit rng: random.Rng) -> Int {
  ((1.0 - rng.float()).ln() / (1.0 - daily_chance).ln()).floor().to_int_clamped(0, 1 << 20) + 1
}

// Returns the lot's drives one by one, with failures drawn. Those that last are all running, or are
// all retired if any is.
fn drawn(lot: Lot, edit rng: random.Rng) -> List<Lot> {
  List.filled_by(lot.drives, _ => {
    days = days_to_failure(edit rng)
    if days <= lot.days {
      Lot { ..lot, days, drives: 1, failures: 1, retired: 0, ago: lot.days - days }
    } else {
      Lot { ..lot, drives: 1, retired: min(lot.retired, 1) }
    }
  })
}

// Each drive that fails is replaced.
fn failures_next_quarter(running: Int, edit rng: random.Rng) -> Int {
  var failures = 0, served = days_to_failure(edit rng)
  while served <= 91 * running {
    failures += 1
    served += days_to_failure(edit rng)
  }

  failures
}

fn outcome_at_one_rate(plan: [Lot], since: DayNumber?, edit rng: random.Rng) -> Outcome {
  lots = plan.flat_map(lot => drawn(lot, edit rng))
  totals = totals_of(lots, since)
  by_hall = totals.halls.map(hall => {
    running = lots.count(lot => lot.hall == hall and lot.failures + lot.retired == 0)
    failures_next_quarter(running, edit rng)
  })

  Outcome { totals, followed: by_hall + [by_hall.sum()] }
}

// Returns the last hall's stock and the shared one, over 200 quarters.
fn stocks_at_one_rate(plan: [Lot], since: DayNumber? = none) -> (Stock, Stock) {
  stocks = stocks_after(200, (edit rng) => outcome_at_one_rate(plan, since, edit rng))
  if since is none { expect stocks[0].quarters == 200 }
  (stocks[stocks.size - 2], stocks[stocks.size - 1])
}

// Ten short quarters in 200 are to be expected, and more than this would come by chance less than
// once in 100.
const most_short = 18

type Event = nothing | refresh | new_batch | new_hall | new_age | everything

fn fleet_after(event: Event, new_days: Int = 16) -> List<Lot> {
  settled = Lot { batch: "a", hall: "h", days: 900, drives: 600 }
  new = Lot { ..settled, days: new_days }
  match event {
    :nothing => [settled, Lot { ..settled, batch: "b", hall: "j", days: 550 }]
    :refresh => [Lot { ..settled, retired: 600 }, Lot { ..new, batch: "b" }]
    :new_batch => [settled, Lot { ..new, batch: "b" }]
    :new_hall => [settled, Lot { ..new, hall: "j" }]
    :new_age => [Lot { ..settled, days: 740, drives: 1200 }]
    :everything => [Lot { ..settled, days: 740 }, Lot { ..new, batch: "b", hall: "j" }]
  }
}

test "spares last about 19 quarters in 20, however little is on record for the running drives" {
  event = each(Event.all)
  (hall, shared) = stocks_at_one_rate(fleet_after(event))
  expect hall.short <= most_short and shared.short <= most_short

  // Nor are they far more than it takes.
  expect shared.per_failure() < match event {
    :nothing => 1.35
    :refresh => 2.1
    else => 2.0
  }
}

test "spares from one period's record last about 19 quarters in 20" {
  set_time_limit(120s)
  (event, since) = (each(Event.all), each<DayNumber>(-6, -20, -90, -364))
  (hall, shared) = stocks_at_one_rate(fleet_after(event), since)
  expect hall.short <= most_short and shared.short <= most_short
}

test "spares last at least about 9 quarters in 10, with only three days on record for new drives" {
  set_time_limit(120s)
  event = each<Event>(:refresh, :new_batch, :new_hall, :everything)
  since = each<DayNumber?>(none, -6, -20, -90, -364)
  (hall, shared) = stocks_at_one_rate(fleet_after(event, new_days: 10), since)

  // Only some of the periods with a handful of failures fall below 19 quarters in 20.
  (most_in_hall, most_in_shared) = match (event, since) {
    (:refresh | :everything, some(-20)) => (28, 28)
    (:new_hall, some(-20)) | (:everything, some(-6)) => (28, most_short)
    else => (most_short, most_short)
  }

  expect hall.short <= most_in_hall and shared.short <= most_in_shared
}

test "a small fleet's spares run out now and then, and no more, at any age" {
  (drives, days) = each((40, 200), (100, 365), (400, 91), (400, 730), (150, 1200), (600, 1461))
  (_, shared) = stocks_at_one_rate([Lot { batch: "a", hall: "h", days, drives }])
  expect 2 <= shared.short <= most_short
}

test "a small fleet's spares from one period run out now and then, and no more" {
  (drives, days, since) = each<(Int, Int, DayNumber)>(
    (100, 365, -182),
    (400, 730, -29),
    (400, 100, -29),
    (300, 1461, -90),
  )
  (_, shared) = stocks_at_one_rate([Lot { batch: "a", hall: "h", days, drives }], since)
  expect 2 <= shared.short <= most_short
}
