// Sets a period beside the service that came before it.
import parallel
import ./bands
import ./odds { Fit, Matchup }
import ./pools
import ./totals { Tallies, Totals }
import ./verdicts { Assessment }

// Returns what the earlier report made of each of the period's batches, if it listed that one.
pub fn earlier_assessments(period: Totals, earlier: Totals) -> List<Assessment?> {
  assessments = verdicts.assess(earlier)
  parallel.map(period.batches, batch => earlier.find_batch(batch.name).map(at => assessments[at]))
}

// `compared_days` and `fit` cover only the bands in which a hall had served before the period.
pub data Change { compared_days: Int, fit: Fit }

fn Change.of(matchups: [Matchup]) -> Change {
  Change { compared_days: matchups.sum(matchup => matchup.own.days), fit: odds.fit(matchups) }
}

// A hall's own earlier service stands in for peers.
fn matchups_of(period: Tallies, earlier: Tallies) -> List<Matchup> {
  var matchups = List<Matchup>()
  for band in 0..bands.count {
    if period[band].days > 0 and earlier[band].days > 0 {
      matchups.push(Matchup { own: period[band], peers: earlier[band] })
    }
  }

  matchups
}

fn by_hall(totals: Totals) -> List<Tallies> {
  pools.pool(totals.batches, totals.halls.size, totals.run_size())
}

// Returns the change in each of the period's halls, and then one fit over them all.
pub fn of_halls(period: Totals, earlier: Totals) -> List<Change> {
  (now, before) = (by_hall(period), by_hall(earlier))
  matchups = parallel.filled_by(period.halls.size, hall => {
    if earlier.find_hall(period.halls[hall]) is some(at) {
      matchups_of(now[hall], before[at])
    } else {
      []
    }
  })

  parallel.map(matchups, of_hall => Change.of(of_hall)) + [Change.of(matchups.flatten())]
}
