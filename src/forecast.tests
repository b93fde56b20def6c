import random
import time { DayNumber }
import ./cohorts { Cohort, Outcome }
import ./fleets { Lot, totals_of }

fn expect_plain_forecast(lots: [Lot], since: DayNumber? = none) {
  expect_plain_on(totals_of(lots, since))
}

fn expect_plain_on(totals: Totals) {
  expect outlooks(totals) == plain_outlooks(totals)
  fast = estimates_by(fast_fit.forecast_of, totals) else []
  for row, plain in estimates_by(plain_fit.forecast_of, totals) else [] {
    expect (fast[row].mean - plain.mean).abs() <= plain.mean * margin / 1000.0
    expect (fast[row].evidence - plain.evidence).abs() <= plain.evidence * margin / 1000.0
  }
}

type Name = a | b | c
type Served = Int where 1 <= it <= 3200
type Few = Int where 0 <= it <= 60

test "any fleet gets the plain forecast" (lots: List<(Name, Name, Served, Few, Few, Few)>) {
  expect_plain_forecast(lots.map(((batch, hall, days, drives, failures, retired)) => {
    Lot { batch: batch.name, hall: hall.name, days, drives, failures, retired }
  }))
}

test "a fleet of several parts gets the plain forecast" {
  var rng = random.new(1)
  names = List.filled_by(400, n => "n{n}")
  lots = List.filled_by(1500, _ => Lot {
    batch: names[rng.below(400)],
    hall: names[rng.below(5)],
    days: rng.between(1, 3000),
    drives: 4,
    failures: rng.below(3),
  })

  expect totals_of(lots).runs().size > 1
  expect_plain_forecast(lots)
}

test "a fit that takes hundreds of rounds to settle gets the plain forecast" {
  (shared, period) = (each(1, 100, 1000), each<Int?>(none, 92))
  sound = Cohort { batch: "a", hall: "west", drives: 50_000, age: 1000, rates: [(0, 2)] }
  poor = Cohort { ..sound, batch: "b", hall: "east", rates: [(0, 6)] }
  fleet = [
    sound,
    poor,
    Cohort { ..sound, hall: "east", drives: shared },
    Cohort { ..poor, hall: "west", age: 8 },
  ]
  expect_plain_on(cohorts.evenly(fleet, period).totals)
}

test "a cell may have more days than fit in 32 bits" {
  lot = Lot { batch: "a", hall: "h", days: 700_000, drives: 7000, failures: 700 }
  expect_plain_forecast([lot, Lot { ..lot, batch: "b", drives: 1000 }])
}

test "a forecast that's halfway between two figures is rounded as the plain one is" {
  for drives in 2..=40 {
    for days in [1, 2, 5, 10, 91] {
      expect_plain_forecast([Lot { batch: "a", hall: "h", days, drives, failures: 1 }])
    }
  }
}

fn fleet_outlook(lots: [Lot]) -> Outlook {
  (outlooks(totals_of(lots)) else []).last() else panic("the lots have failures")
}

test "a retired batch's long record doesn't make the spares for a new batch any surer" {
  // The new batch has had 10 failures, so its next 90 could easily be 130.
  first = Lot { batch: "old", hall: "h", days: 90, drives: 900, failures: 900 }
  second = Lot { ..first, days: 200, drives: 9100, failures: 1000, retired: 8100 }
  new = Lot { batch: "new", hall: "h", days: 10, drives: 1000, failures: 10 }
  expect fleet_outlook([new]).spares > 130
  expect fleet_outlook([first, second, new]).spares > 130
}

test "an age that no drive has reached is as sure as the one that it takes its rate from" {
  // The second year had 1,000 failures, and about 225 will follow at that rate.
  lot = Lot { batch: "a", hall: "h", days: 730, drives: 10_000, failures: 500 }
  expect 240 < fleet_outlook([lot, Lot { ..lot, days: 500, drives: 500 }]).spares < 280
}

// Drives that were installed `days` ago. Some were dead on arrival, and then `failures` more failed
// every `gap` days.
fn delivery(
  batch: Str,
  drives: Int,
  days: Int,
  dead: Int,
  failures: Int,
  gap: Int = 1,
) -> List<Lot> {
  var lots: List<Lot> = [Lot { batch, hall: "h", days: 1, drives: dead, failures: dead }]
  for age in gap..days by gap {
    lots.push(Lot { batch, hall: "h", days: age + 1, drives: failures, failures })
  }

  lots + [Lot { batch, hall: "h", days, drives: drives - lots.sum(lot => lot.drives) }]
}

fn next_quarter(lots: [Lot]) -> F64 {
  fleet_outlook(lots).failures.to_float() else panic("it's a number")
}

test "a recent delivery isn't forecast to go on dying as it did on arrival" {
  lots = delivery("A", 90_000, 730, dead: 1800, failures: 2)
    + delivery("B", 10_000, 10, dead: 200, failures: 0)
  expect 170.0 <= next_quarter(lots) <= 240.0
}

type Recent = Int where 1 <= it <= 120

test "the forecast is near the steady rate, for a delivery of any age and any share of dead" (
  days: Recent,
  dead_per_1000: Few,
) {
  // After their first day, one drive in about 10,000 fails each day.
  lots = delivery("a", 20_000, 400, dead: 20 * dead_per_1000, failures: 2)
    + delivery("b", 10_000, days, dead: 10 * dead_per_1000, failures: 1)
  expect 0.85 < next_quarter(lots) / (3.0 * 91.0) < 1.2
}

test "drives that were dead on arrival change no outlook, in any batch or hall" (
  rows: List<(Name, Name, Served, Few, Few)>,
) {
  lots = rows.map(((batch, hall, days, drives, _)) => {
    Lot { batch: batch.name, hall: hall.name, days: days + 1, drives: drives + 1, failures: 1 }
  })

  dead = rows.map(((batch, hall, _, _, drives)) => {
    Lot { batch: batch.name, hall: hall.name, days: 1, drives, failures: drives }
  })

  expect outlooks(totals_of(lots + dead)) == outlooks(totals_of(lots))
}

test "if drives have only failed on arrival, that counts as one failure" {
  // 980 drives have 91 days to go, after 1,000 or 9,820 days of service.
  (days, failures) = each((1, 89.2), (10, 9.1))
  expect next_quarter(delivery("a", 1000, days, dead: 20, failures: 0)) == failures
}

// Every drive has this chance of failing each day, whatever its batch, hall and age.
const daily_chance = 0.001

fn days_to_failure(edit rng: random.Rng) -> Int {
  ((1.0 - rng.float()).ln() / (1.0 - daily_chance).ln()).floor().to_int_clamped(0, 1 << 20) + 1
}

// Returns the lot's drives one by one, with failures drawn. Those that last are all running, or are
// all retired if any is.
fn drawn(lot: Lot, edit rng: random.Rng) -> List<Lot> {
  List.filled_by(lot.drives, _ => {
    days = days_to_failure(edit rng)
    if days <= lot.days {
      Lot { ..lot, days, drives: 1, failures: 1, retired: 0, ago: lot.days - days }
    } else {
      Lot { ..lot, drives: 1, retired: min(lot.retired, 1) }
    }
  })
}

// Each drive that fails is replaced.
fn failures_next_quarter(running: Int, edit rng: random.Rng) -> Int {
  var failures = 0, served = days_to_failure(edit rng)
  while served <= 91 * running {
    failures += 1
    served += days_to_failure(edit rng)
  }

  failures
}

type Change = nothing | refresh | new_batch | new_hall | new_age | everything

fn fleet_after(change: Change, new_days: Int = 16) -> List<Lot> {
  settled = Lot { batch: "a", hall: "h", days: 900, drives: 600 }
  new = Lot { ..settled, days: new_days }
  match change {
    :nothing => [settled, Lot { ..settled, batch: "b", hall: "j", days: 550 }]
    :refresh => [Lot { ..settled, retired: 600 }, Lot { ..new, batch: "b" }]
    :new_batch => [settled, Lot { ..new, batch: "b" }]
    :new_hall => [settled, Lot { ..new, hall: "j" }]
    :new_age => [Lot { ..settled, days: 740, drives: 1200 }]
    :everything => [Lot { ..settled, days: 740 }, Lot { ..new, batch: "b", hall: "j" }]
  }
}

// What came of 200 quarters. The hall is the last one.
data Quarters { short_in_hall: Int = 0, short_in_fleet: Int = 0, stocked: Int = 0, used: Int = 0 }

fn quarters_of(plan: [Lot], since: DayNumber? = none) -> Quarters {
  var rng = random.new(1), quarters = Quarters {}
  for _ in 0..200 {
    lots = plan.flat_map(lot => drawn(lot, edit rng))
    totals = totals_of(lots, since)
    by_hall = totals.halls.map(hall => {
      running = lots.count(lot => lot.hall == hall and lot.failures + lot.retired == 0)
      failures_next_quarter(running, edit rng)
    })

    // A short period may have had no failure, and then there are no spares to judge.
    if since is not none and totals.by_band().all(tally => tally.failures == 0) { continue }
    found = outlooks(totals) else panic("some drives have failed")
    quarters.short_in_hall += Int(by_hall[by_hall.size - 1] > found[by_hall.size - 1].spares)
    quarters.short_in_fleet += Int(by_hall.sum() > found[by_hall.size].spares)
    quarters.stocked += found[by_hall.size].spares
    quarters.used += by_hall.sum()
  }

  quarters
}

test "spares last about 19 quarters in 20, however little is on record for the running drives" {
  change = each(Change.all)
  Quarters { short_in_hall, short_in_fleet, stocked, used } = quarters_of(fleet_after(change))

  // Ten of each are to be expected, and over 18 would come by chance less than once in 100.
  expect short_in_hall <= 18 and short_in_fleet <= 18

  // Nor are they far more than it takes.
  expect F64(stocked) < F64(used) * if change is :nothing { 1.35 } else { 2.1 }
}

test "a small fleet's spares run out now and then, and no more, at any age" {
  (drives, days) = each((40, 200), (100, 365), (400, 91), (400, 730), (150, 1200), (600, 1461))
  expect 2 <= quarters_of([Lot { batch: "a", hall: "h", days, drives }]).short_in_fleet <= 18
}

test "spares from one period's record last about 19 quarters in 20 too" {
  set_time_limit(120s)
  quarters = quarters_of(fleet_after(each(Change.all)), since: each<DayNumber>(-6, -20, -90, -364))
  expect quarters.short_in_hall <= 18 and quarters.short_in_fleet <= 18
}

test "with only three days on record for the new drives, they last about 9 quarters in 10" {
  set_time_limit(120s)
  fleet = fleet_after(each<Change>(:refresh, :new_batch, :new_hall, :everything), new_days: 10)
  quarters = quarters_of(fleet, since: each<DayNumber?>(none, -6, -20, -90, -364))
  expect quarters.short_in_hall <= 28 and quarters.short_in_fleet <= 28
}

test "a small fleet's spares from one period run out now and then, and no more" {
  (drives, days, since) = each<(Int, Int, DayNumber)>(
    (100, 365, -182),
    (400, 730, -29),
    (400, 100, -29),
    (300, 1461, -90),
  )
  expect 2 <= quarters_of([Lot { batch: "a", hall: "h", days, drives }], since).short_in_fleet <= 18
}

test "any period gets the plain forecast" (
  lots: List<(Name, Name, Served, Few, Few, Few)>,
  days: Few,
) {
  expect_plain_forecast(
    lots.map(((batch, hall, served, drives, failures, ago)) => {
      Lot { batch: batch.name, hall: hall.name, days: served, drives, failures, ago }
    }),
    since: -days,
  )
}

type FirstWeek = Int where 0 <= it <= 6
type Percent = Int where 0 <= it <= 1000

test "duds that fail at any age in their first week don't move the forecast off the steady rate" (
  age: Recent,
  dud_age: FirstWeek,
  old_duds: Percent,
  new_duds: Percent,
  period: Recent?,
) {
  // The ones that are yet to fail aren't forecast.
  if age < dud_age { return }

  Outcome { totals, followed } = cohorts.evenly(
    [("a", 300_000, 700, old_duds), ("b", 100_000, age, new_duds)].map(
      ((batch, drives, days, duds)) => {
        Cohort {
          batch,
          hall: "h",
          drives,
          age: days,
          rates: [(0, 4), (dud_age, 4 + duds), (dud_age + 1, 4)],
        }
      }
    ),
    period.map(days => days + 6),
  )
  [outlook, _] = (outlooks(totals) else []) else panic("there's one hall")
  expect 0.95 < (outlook.failures.to_float() else panic("it's a number")) / F64(followed[0]) < 1.05
  expect followed[0] < outlook.spares and F64(outlook.spares) < 1.4 * F64(followed[0])
}

test "the first week's failures count only while no drive has failed later" {
  // 1,000 of 10,000 drives fail on their second day, and the rest have served 100 days, or just 7.
  early = Lot { batch: "a", hall: "h", days: 2, drives: 1000, failures: 1000 }
  rest = Lot { ..early, days: 100, drives: 9000, failures: 0 }
  late = Lot { ..early, days: 8, drives: 1, failures: 1 }
  expect fleet_outlook([early, rest, late]) == fleet_outlook([rest, late])
  expect next_quarter([early, Lot { ..rest, days: 7 }]) == 9000.0
}
