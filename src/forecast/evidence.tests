import ../cohorts { Cohort, Outcome }
import ../fleets { Lot, Name, delivery, totals_of }
import ../forecast { Few, Served, fleet_outlook, outlooks }

fn next_quarter(lots: [Lot]) -> F64 {
  fleet_outlook(lots).failures.to_float() else panic("it's a number")
}

test "a recent delivery isn't forecast to go on dying as it did on arrival" {
  lots = delivery("A", [1800] + List.filled(729, 2), drives: 90_000)
    + delivery("B", [200] + List.filled(9, 0), drives: 10_000)
  expect 170.0 <= next_quarter(lots) <= 240.0
}

type Recent = Int where 1 <= it <= 120

test "the forecast is near the steady rate, for a delivery of any age and any share of dead" (
  days: Recent,
  dead_per_1000: Few,
) {
  // After their first day, one drive in about 10,000 fails each day.
  lots = delivery("a", [20 * dead_per_1000] + List.filled(399, 2), drives: 20_000)
    + delivery("b", [10 * dead_per_1000] + List.filled(days - 1, 1), drives: 10_000)
  expect 0.85 < next_quarter(lots) / (3.0 * 91.0) < 1.2
}

test "drives that were dead on arrival change no outlook, in any batch or hall" (
  rows: List<(Name, Name, Served, Few, Few)>,
) {
  lots = rows.map(((batch, hall, days, drives, _)) => {
    Lot { batch: batch.name, hall: hall.name, days: days + 1, drives: drives + 1, failures: 1 }
  })

  dead = rows.map(((batch, hall, _, _, drives)) => {
    Lot { batch: batch.name, hall: hall.name, days: 1, drives, failures: drives }
  })

  expect outlooks(totals_of(lots + dead)) == outlooks(totals_of(lots))
}

test "if drives have only failed on arrival, that counts as one failure" {
  // 980 drives have 91 days to go, after 1,000 or 9,820 days of service.
  (days, failures) = each((1, 89.2), (10, 9.1))
  expect next_quarter(delivery("a", [20] + List.filled(days - 1, 0), drives: 1000)) == failures
}

type FirstWeek = Int where 0 <= it <= 6
type Percent = Int where 0 <= it <= 1000

test "duds that fail at any age in their first week don't move the forecast off the steady rate" (
  age: Recent,
  dud_age: FirstWeek,
  old_duds: Percent,
  new_duds: Percent,
  period: Recent?,
) {
  // The ones that are yet to fail aren't forecast.
  if age < dud_age { return }

  Outcome { totals, followed } = cohorts.evenly(
    [("a", 300_000, 700, old_duds), ("b", 100_000, age, new_duds)].map(
      ((batch, drives, days, duds)) => {
        Cohort {
          batch,
          hall: "h",
          drives,
          age: days,
          rates: [(0, 4), (dud_age, 4 + duds), (dud_age + 1, 4)],
        }
      }
    ),
    period.map(days => days + 6),
  )
  [outlook, _] = (outlooks(totals) else []) else panic("there's one hall")
  expect 0.95 < (outlook.failures.to_float() else panic("it's a number")) / F64(followed[0]) < 1.05
  expect followed[0] < outlook.spares and F64(outlook.spares) < 1.4 * F64(followed[0])
}

test "the first week's failures count only while no drive has failed later" {
  // 1,000 of 10,000 drives fail on their second day, and the rest have served 100 days, or just 7.
  early = Lot { batch: "a", hall: "h", days: 2, drives: 1000, failures: 1000 }
  rest = Lot { ..early, days: 100, drives: 9000, failures: 0 }
  late = Lot { ..early, days: 8, drives: 1, failures: 1 }
  expect fleet_outlook([early, rest, late]) == fleet_outlook([rest, late])
  expect next_quarter([early, Lot { ..rest, days: 7 }]) == 9000.0
}
