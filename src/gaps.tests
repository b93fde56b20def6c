import time
import ./fleets { Lot, totals_of }
import ./forecast

// In the last year, these drives have come almost to the end of the band `1-1.5y`.
const young = Lot { batch: "a", hall: "h", days: 545, drives: 1000, failures: 200 }

fn weakness_beside(older_days: Int) -> F64 {
  totals = totals_of([young, Lot { ..young, batch: "b", days: older_days }], since: -364)
  (of(totals) else panic("the drives began before the period"))[Int(bands.Band.half_4)].weakness
}

test "a band's link to younger ages is weaker, the fewer days span its start" {
  expect weakness_beside(1000) == 1.0
  expect 1.0 > weakness_beside(900) > 3.0 * weakness_beside(730) > 0.0
}

test "a period that has all of every drive's service is treated as all of history is" {
  expect of(totals_of([young], since: each<time.DayNumber?>(none, -544))) is none
  expect of(totals_of([young], since: -543)) is not none
}

// 3,000 drives that are `days` old and running, and `daily` more that failed on each of the last 91
// days.
fn steady(batch: Str, hall: Str, days: Int, daily: Int) -> List<Lot> {
  List.filled_by(91, ago => Lot {
    batch,
    hall,
    days: days - ago,
    drives: daily,
    failures: daily,
    ago,
  }) + [Lot { batch, hall, days, drives: 3000 }]
}

test "a hot hall's spares last when its drives move into a band that only a cool hall's served" {
  lots = steady("a", "hot", each(500, 545), 4) + steady("b", "cool", each(650, 720), 1)
  [cool, hot, _] = (forecast.outlooks(totals_of(lots, since: -90), has_period: true) else [])
    else panic("there are two halls")
  expect 4 * 91 < hot.spares < 5 * 91
  expect 91 < cool.spares < 3 * 91
  expect hot.failures == (forecast.outlooks(totals_of(lots, since: -90)) else [])[1].failures
}
