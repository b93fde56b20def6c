import random
import ./fleets { Lot, totals_of }

fn hall_failures(totals: Totals) -> List<Int> {
  var failures = List.filled(totals.halls.size, 0)
  for batch in totals.batches {
    for cell in batch.cells { failures[cell.hall] += cell.total().failures }
  }

  failures
}

fn expect_plain_forecast(lots: [Lot]) {
  totals = totals_of(lots)
  expect outlooks(totals, hall_failures(totals)) == plain_outlooks(totals, hall_failures(totals))
  fast = expected_failures(totals) else []
  for hall, mean in spares.expected_failures(totals) else [] {
    expect (fast[hall] - mean).abs() <= mean * margin / 1000.0
  }
}

type Name = a | b | c
type Served = Int where 1 <= it <= 2400
type Few = Int where 0 <= it <= 60

test "any fleet gets the plain forecast" (lots: List<(Name, Name, Served, Few, Few, Few)>) {
  expect_plain_forecast(lots.map(((batch, hall, days, drives, failures, retired)) => {
    Lot { batch: batch.name, hall: hall.name, days, drives, failures, retired }
  }))
}

test "a fleet of several parts gets the plain forecast" {
  var rng = random.new(1)
  names = List.filled_by(400, n => "n{n}")
  lots = List.filled_by(1500, _ => Lot {
    batch: names[rng.below(400)],
    hall: names[rng.below(5)],
    days: rng.between(1, 3000),
    drives: 4,
    failures: rng.below(3),
  })

  expect totals_of(lots).runs().size > 1
  expect_plain_forecast(lots)
}

test "a cell may have more days than fit in 32 bits" {
  lot = Lot { batch: "a", hall: "h", days: 700_000, drives: 7000, failures: 700 }
  expect_plain_forecast([lot, Lot { ..lot, batch: "b", drives: 1000 }])
}

test "a forecast that's halfway between two figures is rounded as the plain one is" {
  for drives in 2..=40 {
    for days in [1, 2, 5, 10, 91] {
      expect_plain_forecast([Lot { batch: "a", hall: "h", days, drives, failures: 1 }])
    }
  }
}

fn fleet_outlook(lots: [Lot]) -> Outlook {
  totals = totals_of(lots)
  (outlooks(totals, hall_failures(totals)) else []).last() else panic("the lots have failures")
}

test "a retired batch's long record doesn't make the spares for a new batch any surer" {
  // The new batch has had 10 failures, so its next 90 could easily be 130.
  first = Lot { batch: "old", hall: "h", days: 90, drives: 900, failures: 900 }
  second = Lot { ..first, days: 200, drives: 9100, failures: 1000, retired: 8100 }
  new = Lot { batch: "new", hall: "h", days: 10, drives: 1000, failures: 10 }
  expect fleet_outlook([new]).spares > 130
  expect fleet_outlook([first, second, new]).spares > 130
}
