import random
import time { DayNumber }
import ./cohorts { Cohort, Outcome, steady }
import ./fleets { Lot, delivery, totals_of }

fn expect_plain_forecast(lots: [Lot], since: DayNumber? = none) {
  expect_plain_on(totals_of(lots, since))
}

fn expect_plain_on(totals: Totals) {
  expect outlooks(totals) == plain_outlooks(totals)
  fast = estimates_by(fast_fit.forecast_of, totals) else []
  for row, plain in estimates_by(plain_fit.forecast_of, totals) else [] {
    expect (fast[row].mean - plain.mean).abs() <= plain.mean * margin / 1000.0
    expect (fast[row].evidence - plain.evidence).abs() <= plain.evidence * margin / 1000.0
  }
}

type Name = a | b | c
type Served = Int where 1 <= it <= 3200
type Few = Int where 0 <= it <= 60

test "any fleet gets the plain forecast" (lots: List<(Name, Name, Served, Few, Few, Few)>) {
  expect_plain_forecast(lots.map(((batch, hall, days, drives, failures, retired)) => {
    Lot { batch: batch.name, hall: hall.name, days, drives, failures, retired }
  }))
}

test "a fleet of several parts gets the plain forecast" {
  var rng = random.new(1)
  names = List.filled_by(400, n => "n{n}")
  lots = List.filled_by(1500, _ => Lot {
    batch: names[rng.below(400)],
    hall: names[rng.below(5)],
    days: rng.between(1, 3000),
    drives: 4,
    failures: rng.below(3),
  })

  expect totals_of(lots).runs().size > 1
  expect_plain_forecast(lots)
}

test "a fit that takes hundreds of rounds to settle gets the plain forecast" {
  (shared, period) = (each(1, 100, 1000), each<Int?>(none, 92))
  sound = steady("a", "west", 50_000, 1000, 2)
  poor = steady("b", "east", 50_000, 1000, 6)
  fleet = [
    sound,
    poor,
    Cohort { ..sound, hall: "east", drives: shared },
    Cohort { ..poor, hall: "west", age: 8 },
  ]
  expect_plain_on(cohorts.evenly(fleet, period).totals)
}

test "a cell may have more days than fit in 32 bits" {
  lot = Lot { batch: "a", hall: "h", days: 700_000, drives: 7000, failures: 700 }
  expect_plain_forecast([lot, Lot { ..lot, batch: "b", drives: 1000 }])
}

test "a forecast that's halfway between two figures is rounded as the plain one is" {
  for drives in 2..=40 {
    for days in [1, 2, 5, 10, 91] {
      expect_plain_forecast([Lot { batch: "a", hall: "h", days, drives, failures: 1 }])
    }
  }
}

fn fleet_outlook(lots: [Lot]) -> Outlook {
  (outlooks(totals_of(lots)) else []).last() else panic("the lots have failures")
}

test "a retired batch's long record doesn't make the spares for a new batch any surer" {
  // The new batch has had 10 failures, so its next 90 could easily be 130.
  first = Lot { batch: "old", hall: "h", days: 90, drives: 900, failures: 900 }
  second = Lot { ..first, days: 200, drives: 9100, failures: 1000, retired: 8100 }
  new = Lot { batch: "new", hall: "h", days: 10, drives: 1000, failures: 10 }
  expect fleet_outlook([new]).spares > 130
  expect fleet_outlook([first, second, new]).spares > 130
}

test "an age that no drive has reached is as sure as the one that it takes its rate from" {
  // The second year had 1,000 failures, and about 225 will follow at that rate.
  lot = Lot { batch: "a", hall: "h", days: 730, drives: 10_000, failures: 500 }
  expect 240 < fleet_outlook([lot, Lot { ..lot, days: 500, drives: 500 }]).spares < 280
}

fn next_quarter(lots: [Lot]) -> F64 {
  fleet_outlook(lots).failures.to_float() else panic("it's a number")
}

test "a recent delivery isn't forecast to go on dying as it did on arrival" {
  lots = delivery("A", [1800] + List.filled(729, 2), drives: 90_000)
    + delivery("B", [200] + List.filled(9, 0), drives: 10_000)
  expect 170.0 <= next_quarter(lots) <= 240.0
}

type Recent = Int where 1 <= it <= 120

test "the forecast is near the steady rate, for a delivery of any age and any share of dead" (
  days: Recent,
  dead_per_1000: Few,
) {
  // After their first day, one drive in about 10,000 fails each day.
  lots = delivery("a", [20 * dead_per_1000] + List.filled(399, 2), drives: 20_000)
    + delivery("b", [10 * dead_per_1000] + List.filled(days - 1, 1), drives: 10_000)
  expect 0.85 < next_quarter(lots) / (3.0 * 91.0) < 1.2
}

test "drives that were dead on arrival change no outlook, in any batch or hall" (
  rows: List<(Name, Name, Served, Few, Few)>,
) {
  lots = rows.map(((batch, hall, days, drives, _)) => {
    Lot { batch: batch.name, hall: hall.name, days: days + 1, drives: drives + 1, failures: 1 }
  })

  dead = rows.map(((batch, hall, _, _, drives)) => {
    Lot { batch: batch.name, hall: hall.name, days: 1, drives, failures: drives }
  })

  expect outlooks(totals_of(lots + dead)) == outlooks(totals_of(lots))
}

test "if drives have only failed on arrival, that counts as one failure" {
  // 980 drives have 91 days to go, after 1,000 or 9,820 days of service.
  (days, failures) = each((1, 89.2), (10, 9.1))
  expect next_quarter(delivery("a", [20] + List.filled(days - 1, 0), drives: 1000)) == failures
}

test "any period gets the plain forecast" (
  lots: List<(Name, Name, Served, Few, Few, Few)>,
  days: Few,
) {
  expect_plain_forecast(
    lots.map(((batch, hall, served, drives, failures, ago)) => {
      Lot { batch: batch.name, hall: hall.name, days: served, drives, failures, ago }
    }),
    since: -days,
  )
}

type FirstWeek = Int where 0 <= it <= 6
type Percent = Int where 0 <= it <= 1000

test "duds that fail at any age in their first week don't move the forecast off the steady rate" (
  age: Recent,
  dud_age: FirstWeek,
  old_duds: Percent,
  new_duds: Percent,
  period: Recent?,
) {
  // The ones that are yet to fail aren't forecast.
  if age < dud_age { return }

  Outcome { totals, followed } = cohorts.evenly(
    [("a", 300_000, 700, old_duds), ("b", 100_000, age, new_duds)].map(
      ((batch, drives, days, duds)) => {
        Cohort {
          batch,
          hall: "h",
          drives,
          age: days,
          rates: [(0, 4), (dud_age, 4 + duds), (dud_age + 1, 4)],
        }
      }
    ),
    period.map(days => days + 6),
  )
  [outlook, _] = (outlooks(totals) else []) else panic("there's one hall")
  expect 0.95 < (outlook.failures.to_float() else panic("it's a number")) / F64(followed[0]) < 1.05
  expect followed[0] < outlook.spares and F64(outlook.spares) < 1.4 * F64(followed[0])
}

test "the first week's failures count only while no drive has failed later" {
  // 1,000 of 10,000 drives fail on their second day, and the rest have served 100 days, or just 7.
  early = Lot { batch: "a", hall: "h", days: 2, drives: 1000, failures: 1000 }
  rest = Lot { ..early, days: 100, drives: 9000, failures: 0 }
  late = Lot { ..early, days: 8, drives: 1, failures: 1 }
  expect fleet_outlook([early, rest, late]) == fleet_outlook([rest, late])
  expect next_quarter([early, Lot { ..rest, days: 7 }]) == 9000.0
}
