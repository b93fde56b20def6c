import ../fleets { Lot }
import ../forecast { estimates_of, fleet_outlook }

test "a hall's estimate is only as sure as its own record" {
  // A hall that has had no failures draws a little on the fleet's, and its curves add some doubt.
  lot = Lot { batch: "a", hall: "cool", days: 500, drives: 10_000 }
  (failures, in_new_hall) = each((1, 1.0), (500, 2.885))
  [settled, new, _] = estimates_of([Lot { ..lot, failures }, Lot { ..lot, hall: "new" }])
    else panic("there are two halls")
  expect settled.evidence.is_near(F64(failures), 1e-9) and new.evidence.is_near(in_new_hall, 1e-3)
}

test "a retired batch's long record doesn't make the spares for a new batch any surer" {
  // The new batch has had 10 failures, so its next 90 could easily be 130.
  first = Lot { batch: "old", hall: "h", days: 90, drives: 900, failures: 900 }
  second = Lot { ..first, days: 200, drives: 9100, failures: 1000, retired: 8100 }
  new = Lot { batch: "new", hall: "h", days: 10, drives: 1000, failures: 10 }
  expect fleet_outlook([new]).spares > 130
  expect fleet_outlook([first, second, new]).spares > 130
}

test "an age that no drive has reached is as sure as the one that it takes its rate from" {
  // The second year had 1,000 failures, and about 225 will follow at that rate.
  lot = Lot { batch: "a", hall: "h", days: 730, drives: 10_000, failures: 500 }
  expect 240 < fleet_outlook([lot, Lot { ..lot, days: 500, drives: 500 }]).spares < 280
}
