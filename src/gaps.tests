import time
import ./fleets { Lot, totals_of }
import ./forecast

// In the last year, these drives have come almost to the end of the band `1-1.5y`.
const young = Lot { batch: "a", hall: "h", days: 545, drives: 1000, failures: 200 }

fn gap_beside(older_days: Int) -> F64 {
  totals = totals_of([young, Lot { ..young, batch: "b", days: older_days }], since: -364)
  (of(totals) else panic("the drives began before the period"))[Int(bands.Band.half_4)]
}

test "a band is less sure if its record is linked to the drives that enter it by only a few days" {
  expect gap_beside(900) > 2.0 * gap_beside(730) and gap_beside(730) > 0.0
}

test "with no link at all, the fit doesn't move, and nothing is added" {
  expect gap_beside(each(545, 1000)) == 0.0
}

test "a period that has all of every drive's service is treated as all of history is" {
  expect of(totals_of([young], since: each<time.DayNumber?>(none, -544))) is none
  expect of(totals_of([young], since: -543)) is not none
}

test "a period's doubts add to the spares, and never change next quarter's failures" {
  older = Lot { ..young, batch: "b", days: 900 }
  totals = totals_of([young, older, Lot { ..older, days: 700, drives: 200, ago: 200 }], since: -364)
  (with_gaps, without) =
    (forecast.outlooks(totals, has_period: true) else [], forecast.outlooks(totals) else [])
  expect with_gaps[0].failures == without[0].failures and with_gaps[0].spares > without[0].spares
}
