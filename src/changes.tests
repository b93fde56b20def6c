import ./day_by_day { Drive, Offset, counted_totals, file_of }
import ./fleets { Lot, totals_of }
import ./records
import ./scope { Scope }
import ./totals { Tally }

// Adds up the model's totals of one hall and band, over all batches.
fn in_hall(totals: Map<(Text, Text, Int), Tally>, hall: Str, band: Int) -> Tally {
  var sum = Tally {}
  for key, tally in totals {
    if key.1 == hall and key.2 == band { sum.add(tally) }
  }

  sum
}

test "a hall is set beside its own earlier days and failures, band by band" (
  drives: List<Drive>,
  since: Offset,
) {
  census = records.census_of(file_of(drives), Scope { as_of: 3200, since })
  (now, before) = (counted_totals(drives, 3200, since), counted_totals(drives, since - 1))
  found = of_halls(census.totals, census.earlier)
  var all = List<Matchup>()
  for at, hall in census.totals.halls {
    first = all.size
    for band in 0..32 {
      (own, peers) = (in_hall(now, hall, band), in_hall(before, hall, band))
      if own.days > 0 and peers.days > 0 { all.push(Matchup { own, peers }) }
    }

    expect found[at].compared_days == all[first..].sum(one => one.own.days)
    expect found[at].fit == odds.fit(all[first..])
  }

  expect found[census.totals.halls.size..] == [Change.of(all)]
}

test "three times the old rate is a change of 3, and growing older is no change" {
  // In the period, each hall has only its older drives, which always failed ten times as often.
  young = Lot {
    batch: "a",
    hall: "hot",
    days: 100,
    drives: 1000,
    failures: 10,
    retired: 990,
    ago: 900,
  }

  aged = Lot { ..young, days: 548, failures: 100, retired: 900 }
  earlier = [young, aged, Lot { ..young, hall: "steady" }, Lot { ..aged, hall: "steady" }]
  now = [Lot { ..aged, failures: 300, retired: 0, ago: 0 }, Lot { ..aged, hall: "steady", ago: 0 }]
  ratios = of_halls(totals_of(earlier[..] + now, since: -182), totals_of(earlier))
    .map(one => one.fit.ratio.to_fixed(2))
  expect ratios == ["3.00", "1.00", "2.00"]
}
