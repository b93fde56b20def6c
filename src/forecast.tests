// Compares the fast fit with the plain one.
import random
import time { DayNumber }
import ./cohorts { Cohort, steady }
import ./fleets { Lot, Name, totals_of }

fn expect_plain_forecast(lots: [Lot], since: DayNumber? = none) {
  expect_plain_on(totals_of(lots, since))
}

fn expect_plain_on(totals: Totals) {
  expect outlooks(totals) == plain_outlooks(totals)
  fast = estimates_by(fast_fit.forecast_of, totals) else []
  for row, plain in estimates_by(plain_fit.forecast_of, totals) else [] {
    expect (fast[row].mean - plain.mean).abs() <= plain.mean * margin / 1000.0
    expect (fast[row].evidence - plain.evidence).abs() <= plain.evidence * margin / 1000.0
  }
}

pub type Served = Int where 1 <= it <= 3200
pub type Few = Int where 0 <= it <= 60

test "any fleet gets the plain forecast" (lots: List<(Name, Name, Served, Few, Few, Few)>) {
  expect_plain_forecast(lots.map(((batch, hall, days, drives, failures, retired)) => {
    Lot { batch: batch.name, hall: hall.name, days, drives, failures, retired }
  }))
}

test "any period gets the plain forecast" (
  lots: List<(Name, Name, Served, Few, Few, Few)>,
  days: Few,
) {
  expect_plain_forecast(
    lots.map(((batch, hall, served, drives, failures, ago)) => {
      Lot { batch: batch.name, hall: hall.name, days: served, drives, failures, ago }
    }),
    since: -days,
  )
}

test "a fleet of several parts gets the plain forecast" {
  var rng = random.new(1)
  names = List.filled_by(400, n => "n{n}")
  lots = List.filled_by(1500, _ => Lot {
    batch: names[rng.below(400)],
    hall: names[rng.below(5)],
    days: rng.between(1, 3000),
    drives: 4,
    failures: rng.below(3),
  })

  expect totals_of(lots).runs().size > 1
  expect_plain_forecast(lots)
}

test "a fit that takes hundreds of rounds to settle gets the plain forecast" {
  (shared, period) = (each(1, 100, 1000), each<Int?>(none, 92))
  sound = steady("a", "west", 50_000, 1000, 2)
  poor = steady("b", "east", 50_000, 1000, 6)
  fleet = [
    sound,
    poor,
    Cohort { ..sound, hall: "east", drives: shared },
    Cohort { ..poor, hall: "west", age: 8 },
  ]
  expect_plain_on(cohorts.evenly(fleet, period).totals)
}

test "a placement may have more days than fit in 32 bits" {
  lot = Lot { batch: "a", hall: "h", days: 700_000, drives: 7000, failures: 700 }
  expect_plain_forecast([lot, Lot { ..lot, batch: "b", drives: 1000 }])
}

test "a forecast that's halfway between two figures is rounded as the plain one is" {
  for drives in 2..=40 {
    for days in [1, 2, 5, 10, 91] {
      expect_plain_forecast([Lot { batch: "a", hall: "h", days, drives, failures: 1 }])
    }
  }
}

// These last two are for the tests in forecast/.
pub fn fleet_outlook(lots: [Lot]) -> Outlook {
  (outlooks(totals_of(lots)) else []).last() else panic("the lots have failures")
}

pub fn estimates_of(lots: [Lot]) -> List<Estimate> {
  estimates_by(plain_fit.forecast_of, totals_of(lots)) else panic("the lots have failures")
}
