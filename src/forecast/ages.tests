import ../cohorts { Cohort }
import ../fleets { Lot, delivery, totals_of }
import ../forecast

// In the last year, these drives have come almost to the end of the band `1-1.5y`.
const young = Lot { batch: "a", hall: "h", days: 545, drives: 1000, failures: 200 }

fn linkage_beside(older_days: Int) -> F64 {
  totals = totals_of([young, Lot { ..young, batch: "b", days: older_days }], since: -364)
  (borders, band) = (borders_of(totals, 2), Int(bands.Band.half_4))
  borders[band].linkage(borders[band - 1])
}

test "a band's link to the one before is weaker, the fewer days span its start" {
  expect linkage_beside(1000) == 0.0
  expect 0.0 < linkage_beside(900) < linkage_beside(730) / 3.0 < 1.0 / 3.0
}

test "a placement's rate follows the steps that placements have taken, and not those of their mix" {
  // One batch doubles its rate at 365 days. The other has only just reached that age, and is
  // ten times as bad, so the two together fail less after that age than before.
  totals = cohorts.evenly([
    Cohort { batch: "a", hall: "h", drives: 100_000, age: 547, rates: [(0, 2), (365, 4)] },
    Cohort { batch: "b", hall: "h", drives: 100_000, age: 366, rates: [(0, 20), (365, 40)] },
  ]).totals
  var days = [0.0; bands.count], mixed = [0.0; bands.count]
  for at, tally in totals.by_band() {
    (days[at], mixed[at]) = (F64(tally.days), F64(tally.failures + 1) / F64(tally.days + 1))
  }

  band = Int(bands.Band.half_3)
  rates = AgeCurve(totals, 2, mixed, days).rates_of(totals.batches[0].placements[0])
  expect mixed[band] < mixed[band - 1] / 2.0
  expect (rates[band] / rates[band - 1]).is_near(2.0, 0.05)
}

test "a hot hall's spares last when its drives move into a band that only a cool hall's served" {
  // Each hall has 3,000 drives running, and has lost `daily` more on each of the last 91 days.
  halls = [("a", "hot", each(500, 545), 4), ("b", "cool", each(650, 720), 1)]
  lots = halls.flat_map(((batch, hall, days, daily)) => {
    delivery(batch, List.filled(days - 91, 0) + List.filled(91, daily), 3000 + 91 * daily, hall)
  })

  [cool, hot, _] =
    (forecast.outlooks(totals_of(lots, since: -90)) else []) else panic("there are two halls")
  expect 4 * 91 < hot.spares < 5 * 91
  expect 91 < cool.spares < 3 * 91
}
