import random
import time
import ./fleets { Lot, Name, delivery, totals_of, usual_size }

fn verdicts_of(lots: [Lot], since: time.DayNumber? = none) -> List<Verdict> {
  assess(totals_of(lots, since)).map(one => one.verdict)
}

const lot = Lot { batch: "a", hall: "cool", days: 300, drives: 1000 }

test "a batch that fails far more than similar drives is blamed" {
  lots = [Lot { ..lot, failures: 60 }, Lot { ..lot, batch: "b", failures: 20 }]
  expect verdicts_of(lots) == [:poor, :not_flagged]
  expect assess(totals_of(lots))[0].fit.expected.is_near(20.0, 1e-9)
}

test "a batch isn't blamed on a few failures, or for a small excess" {
  (own, peers) = each((3, 0), (6, 2), (9600, 8000))
  large = Lot { ..lot, drives: 10_000 }
  expect verdicts_of([Lot { ..large, failures: own }, Lot { ..large, batch: "b", failures: peers }])
    == [:not_flagged, :not_flagged]
}

test "a batch isn't blamed for its hall" {
  expect verdicts_of([
    Lot { ..lot, hall: "hot", drives: 2000, failures: 400 },
    Lot { ..lot, drives: 100, failures: 1 },
    Lot { ..lot, batch: "b", hall: "hot", drives: 100, failures: 20 },
    Lot { ..lot, batch: "b", drives: 2000, failures: 20 },
  ]) == [:not_flagged, :not_flagged]
}

test "a batch isn't blamed for its age" {
  expect verdicts_of([
    Lot { ..lot, days: 2500, drives: 2000, failures: 400 },
    Lot { ..lot, batch: "b", days: 2500, drives: 100, failures: 20 },
    Lot { ..lot, batch: "b", days: 700, drives: 8000, failures: 20 },
  ]) == [:not_flagged, :not_flagged]
}

test "a batch isn't blamed for its retirements" {
  expect verdicts_of([Lot { ..lot, retired: 1000 }, Lot { ..lot, batch: "b" }])
    == [:not_flagged, :not_flagged]
}

test "a batch with no peers is unassessable, however many of its drives fail" {
  dead = Lot { ..lot, failures: 1000 }
  expect verdicts_of([dead, Lot { ..lot, hall: "hot" }]) == [:unassessable]
  expect verdicts_of([dead, Lot { ..lot, batch: "b", hall: "hot" }])
    == [:unassessable, :unassessable]
}

test "failures at an age that no peer has reached aren't held against a batch" {
  lots = [Lot { ..lot, days: 400, failures: 1000 }, Lot { ..lot, batch: "b", days: 365 }]
  oldest = assess(totals_of(lots))[0]
  expect (oldest.verdict, oldest.fit.observed, oldest.compared_days) == (:not_flagged, 0, 365_000)
}

test "the more batches there are, the more evidence it takes" {
  var lots: List<Lot> = [Lot { ..lot, failures: 10 }, Lot { ..lot, batch: "b" }]
  expect verdicts_of(lots)[0] == :poor
  names = List.filled_by(50, n => "c{n}")
  for name in names {
    lots.push(Lot { ..lot, batch: name, hall: "other", drives: 1 })
  }

  expect verdicts_of(lots)[0] == :not_flagged
}

test "fleets with no bad batch seldom raise an alarm, even with one at the margin" {
  var rng = random.new(1), alarms = 0
  for _ in 0..100 {
    var lots = List<Lot>()
    for (batch, ratio) in [("a", fair_ratio), ("b", 1.0), ("c", 1.0)] {
      for (hall, chance) in [("cool", 0.05), ("hot", 0.3)] {
        drives = rng.between(1, 300)
        var failures = 0
        for _ in 0..drives { failures += Int(rng.chance(ratio * chance)) }
        lots.push(Lot { ..lot, batch, hall, drives, failures })
      }
    }

    alarms += Int(verdicts_of(lots).has(:poor))
  }

  expect alarms <= 5
}

// Every drive of every batch has the same chance of failing at each age. Some die within their
// first days, and the rest wear out: by some percent a year up to six years, and at another pace
// after that.
data Curve { dead_per_1000: Dead, early_wear: Wear, late_wear: LateWear, dead_within: Within = 1 }
type Dead = Int where 0 <= it <= 50
type Within = Int where 1 <= it <= 91
type Wear = Int where 0 <= it <= 50
type LateWear = Int where 0 <= it <= 200

// From this age on, drives fail `times` as often as the curve says.
data Turn { age: Int = 0, times: F64 = 1.0 }

// Returns how many of a usual delivery fail on each of their first `days`, if they do just as the
// curve says. `heat` multiplies each chance.
fn Curve.failures(self, days: Int, heat: F64 = 1.0, turn: Turn = Turn {}) -> List<Int> {
  var by_age = List<Int>(), running = usual_size, due = 0.0
  var chance = heat * 0.01 / 365.0
  for age in 0..days {
    if age < @dead_within {
      due += F64(usual_size) / 1000.0 * heat * F64(@dead_per_1000) / F64(@dead_within)
    }

    if age == turn.age { chance *= turn.times }
    due += chance * F64(running)
    failures = due.floor().to_int_clamped(0, running)
    by_age.push(failures)
    (running, due) = (running - failures, due - F64(failures))
    wear = if age < 2191 { @early_wear } else { @late_wear }
    chance *= (1.0 + F64(wear) / 100.0).pow(1.0 / 365.0)
  }

  by_age
}

const wearing = Curve { dead_per_1000: 20, early_wear: 30, late_wear: 60 }

// The second batch is sound. The first fails `ratio` times as often as that one does at each age.
fn first_verdict(days: Int, peer_days: Int, ratio: F64 = 1.0) -> Verdict {
  verdicts_of(
    delivery("a", wearing.failures(days, heat: ratio)) + delivery("b", wearing.failures(peer_days))
  )[0]
}

test "a batch isn't blamed for being years older than its peers in the last band" {
  expect first_verdict(each(3650, 4400), each(2555, 3000)) == :not_flagged
}

test "a new batch isn't blamed for the usual share of drives that are dead on arrival" {
  expect first_verdict(each(1, 10, 30), 700) == :not_flagged
}

// The same drives, with those that are still running retired healthy.
fn retired(lots: [Lot]) -> List<Lot> {
  lots.map(one => Lot { ..one, retired: one.drives - one.failures })
}

test "a batch isn't blamed for being retired healthy soon after it arrived" {
  pilot = retired(delivery("a", wearing.failures(each(1, 10, 30))))
  expect verdicts_of(pilot + delivery("b", wearing.failures(700))) == [:not_flagged, :not_flagged]
}

test "a batch that's truly worse is still blamed, whether it's old or new" {
  expect first_verdict(each(91, 700, 2555, 4400), each(100, 2555), ratio: 3.0) == :poor
  expect first_verdict(10, 700, ratio: 3.0) == :poor
}

test "a batch that's truly worse is still blamed after it's been retired" {
  recalled = retired(delivery("a", wearing.failures(each(1, 10, 700), heat: 3.0)))
  expect verdicts_of(recalled + delivery("b", wearing.failures(700))) == [:poor, :not_flagged]
}

// Most of these are close to the edge of a band, where the ages within it differ most.
table Age      | days: Int {
  day          | 1
  week         | 7
  second_week  | 8
  second_month | 31
  quarter      | 91
  months       | 120
  year         | 365
  third_year   | 760
  five_years   | 1826
  sixth_year   | 1900
  six_years    | 2191
  seventh_year | 2300
  eight_years  | 2922
  nine_years   | 3300
}

type Deliveries = List<(Name, Name, Age, Bool)> where it.size <= 5

fn all_alike(curve: Curve, deliveries: Deliveries) -> List<Lot> {
  deliveries.flat_map(((batch, hall, age, is_retired)) => {
    served = delivery(batch.name, curve.failures(age.days, F64(1 + 2 * Int(hall))), hall: hall.name)
    if is_retired { retired(served) } else { served }
  })
}

test "batches that are alike aren't blamed, whatever their ages, halls and retirements" (
  curve: Curve,
  deliveries: Deliveries,
) {
  expect not verdicts_of(all_alike(curve, deliveries)).has(:poor)
}

type Onset = Int where 200 <= it <= 3400
type Times = Int where 2 <= it <= 40

test "a batch isn't blamed for sudden wear, at any age that its peers stopped well short of" (
  age: Onset,
  times: Times,
) {
  turn = Turn { age, times: F64(times) }
  short_by = if age < 1096 { 183 } else { 92 }
  lots = delivery("a", wearing.failures(age + 200, turn: turn))
    + delivery("b", wearing.failures(age - short_by, turn: turn))
  expect verdicts_of(lots) == [:not_flagged, :not_flagged]
}

type BeforeEight = Int where 0 <= it <= 2800

test "a batch that goes bad is blamed, at any age short of eight years" (age: BeforeEight) {
  lots = delivery("a", wearing.failures(age + 365, turn: Turn { age, times: 20.0 }))
    + delivery("b", wearing.failures(age + 365))
  expect verdicts_of(lots) == [:poor, :not_flagged]
}

type New = Int where 1 <= it <= 120

test "a batch at ten times a steady rate is blamed however new it is, running or retired" (
  days: New,
  is_retired: Bool,
) {
  steady = Curve { dead_per_1000: 0, early_wear: 0, late_wear: 0 }
  served = delivery("a", steady.failures(days, heat: 500.0))
  peers = delivery("b", steady.failures(200, heat: 50.0))
  expect verdicts_of(peers + if is_retired { retired(served) } else { served })
    == [:poor, :not_flagged]
}

type Ending = running | retired | failed

test "the benefit of the doubt takes each new drive to the end of its band, and no peer" (
  drives: List<(New, Ending)>,
) {
  own = drives.map(((days, ending)) => {
    Lot {
      ..lot,
      days,
      drives: 1,
      failures: Int(ending is :failed),
      retired: Int(ending is :retired),
    }
  })

  totals = totals_of(
    own + [
      Lot { ..lot, days: 3000, drives: 1 },
      Lot { ..lot, batch: "b", days: 3000, drives: 1 },
      Lot { ..lot, batch: "b", days: 10, drives: 1 },
    ]
  )
  matchups = matchups_of(totals.batches, 0, pools.pool(totals.batches, 1, 2), :benefit_of_doubt)
  given = own.sum(one => [1, 7, 30, 91].first_where(end => end >= one.days) else one.days)
  expect matchups.sum(one => one.own.days) == given + 2922
  expect matchups.sum(one => one.own.failures) == own.sum(one => one.failures)
  expect matchups.sum(one => one.peers.days) == 10 + 2922
}

test "with ample evidence, a batch is blamed from just above 1.25 times its peers' rate" {
  (failures, verdict) = each<(Int, Verdict)>((124_000, :not_flagged), (128_000, :poor))
  (own, peers) =
    (Tally { days: 1_000_000_000, failures }, Tally { days: 1_000_000_000, failures: 100_000 })
  expect judge([Matchup { own, peers }], 2).verdict == verdict
}

// Drives that were installed `days` ago. A third of them died on reaching the age `stormy`.
fn stormy_start(batch: Str, days: Int, stormy: Int) -> List<Lot> {
  [
    Lot { ..lot, batch, days: stormy + 1, drives: 300, failures: 300, ago: days - stormy - 1 },
    Lot { ..lot, batch, days, drives: 600 },
  ]
}

test "a batch isn't blamed for a band's stormy start, if its peers had theirs before the period" {
  stormy = each(1, 7, 30)
  lots = stormy_start("a", 100, stormy) + stormy_start("b", 101 + stormy, stormy)
  expect verdicts_of(lots, since: -99) == [:not_flagged, :not_flagged]
  expect assess(totals_of(lots, since: -99))[0].fit.ratio > 100.0

  // Peers that entered the band on the period's first day do count.
  calm = Lot { ..lot, batch: "b", days: 100 + stormy }
  expect verdicts_of(stormy_start("a", 100, stormy) + [calm], since: -99) == [:poor, :not_flagged]
}

test "failures in an early band that was entered before the period aren't enough for blame" {
  (age, verdict) = each<(Int, Verdict)>(
    (30, :poor),
    (31, :not_flagged),
    (90, :not_flagged),
    (91, :poor),
    (92, :poor),
  )
  failing = Lot { ..lot, days: age + 1, failures: 100, retired: 900, ago: 99 }
  peers = Lot { ..lot, batch: "b", days: 100 }
  expect verdicts_of([failing, peers], since: -99) == [verdict, :not_flagged]
}

test "in a period, the benefit of the doubt keeps just the early bands that were entered in it" (
  drives: List<(Bool, New, New)>,
) {
  // The period is the last 100 days. Each batch has a drive that serves through all the early
  // bands.
  lots = drives.map(((is_own, days, ago)) => {
    Lot { ..lot, batch: if is_own { "a" } else { "b" }, days, drives: 1, failures: 1, ago }
  }) + [Lot { ..lot, days: 100, drives: 1 }, Lot { ..lot, batch: "b", days: 100, drives: 1 }]

  var own = Tally {}, peers = Tally {}
  for one in lots {
    for (start, end) in [(0, 1), (1, 7), (7, 30), (30, 91)] {
      if one.days <= start or one.days + one.ago - start > 100 { continue }
      failures = if one.days <= end { one.failures } else { 0 }
      if one.batch == "a" {
        own.add(Tally { days: end - start, failures })
      } else {
        peers.add(Tally { days: min(one.days, end) - start, failures })
      }
    }
  }

  batches = totals_of(lots, since: -99).batches
  early =
    matchups_of(batches, 0, pools.pool(batches, 1, 2, :benefit_of_doubt), :benefit_of_doubt)[..4]
  expect (early.sum(one => one.own.days), early.sum(one => one.own.failures))
    == (own.days, own.failures)
  expect (early.sum(one => one.peers.days), early.sum(one => one.peers.failures))
    == (peers.days, peers.failures)
}

type PeriodDays = Int where 1 <= it <= 400

test "batches that are alike aren't blamed in any period" (
  curve: Curve,
  deliveries: Deliveries,
  days: PeriodDays,
) {
  expect not verdicts_of(all_alike(curve, deliveries), since: 1 - days).has(:poor)
}

test "a batch that went bad six months ago is blamed for that period, though not for its life" {
  lots = delivery("a", wearing.failures(1500, turn: Turn { age: 1317, times: 4.0 }))
    + delivery("b", wearing.failures(1500))
  expect verdicts_of(lots) == [:not_flagged, :not_flagged]
  expect verdicts_of(lots, since: -182) == [:poor, :not_flagged]
}

test "batches that were gone before the period take no share of the allowance" {
  names = List.filled_by(50, n => "c{n}")
  gone = names.map(batch => Lot { ..lot, batch, drives: 1, retired: 1, ago: 300 })
  lots = gone + [Lot { ..lot, failures: 10 }, Lot { ..lot, batch: "b" }]
  expect verdicts_of(lots, since: -299) == [:poor, :not_flagged]
}
