// Builds the totals of large fleets whose rates are known, and the quarter that followed. It adds
// no drive on its own, so it's quick enough to draw hundreds, but it has only what the forecast
// needs.
import random
import ./bands { Band, quarter_days }
import ./totals { Batch, Placement, Sheet, Totals }

// Drives that were installed `age` days ago. Each of `rates` is an age, and the percentage that
// fail in a year from that age on.
pub data Cohort { batch: Str, hall: Str, drives: Int, age: Int, rates: List<(Int, Int)> }

pub fn steady(batch: Str, hall: Str, drives: Int, age: Int, percent: Int) -> Cohort {
  Cohort { batch, hall, drives, age, rates: [(0, percent)] }
}

// `followed` has next quarter's failures in each hall, and then in all of them.
pub data Outcome { totals: Totals, followed: List<Int> }

// Returns how many drives fail at each age, through next quarter. `next_risk` takes how many have
// failed, and returns how much more risk builds up before another does.
fn Cohort.failures(self, next_risk: fn(Int) -> F64) -> List<Int> {
  var by_age = List.filled(@age + 1 + quarter_days, 0), failed = 0, left = next_risk(0)
  for age, edit failures in by_age {
    left -= F64(@rates.last_where(step => step.0 <= age)?.1 else 0) / 36525.0
    while left < 0.0 and failed < @drives {
      failures += 1
      failed += 1
      if failed < @drives { left += next_risk(failed) }
    }
  }

  by_age
}

// Adds the cohort's service in the last `period` days, or else all of it.
fn Cohort.add_to(self, edit sheet: Sheet, failures: [Int], period: Int?) {
  first = max(@age + 1 - (period else bands.max_days), 0)
  var alive = @drives - failures[..first].sum(), band = 0
  sheet.drives += alive
  for age in first..failures.size {
    while Band.all[band].end <= age { band += 1 }
    if age > @age {
      sheet.days_ahead[band] += alive
    } else {
      sheet.by_band[band].days += alive
      sheet.by_band[band].failures += failures[age]
      alive -= failures[age]
    }
  }

  sheet.running += alive
}

fn outcome_of(cohorts: [Cohort], failures: [List<Int>], period: Int?) -> Outcome {
  halls = Set.of(cohorts.map(cohort => copy cohort.hall)).keys().sorted()
  var sheets = Map<Text, List<Sheet>>(), followed = List.filled(halls.size, 0)
  for at, cohort in cohorts {
    hall = halls.find(cohort.hall) else panic("it's listed")
    edit of_batch = sheets.get_or_insert_by(
      cohort.batch,
      () => List.filled_by(halls.size, n => Sheet { hall: n }),
    )
    cohort.add_to(edit of_batch[hall], failures[at], period)
    followed[hall] += failures[at].last_items(quarter_days).sum()
  }

  batches = sheets.map((name, of_batch) => {
    Batch {
      name,
      placements: of_batch.filter(sheet => sheet.drives > 0).map(sheet => Placement.of(sheet)),
    }
  })

  Outcome {
    totals: Totals { halls, batches: batches.sorted_by(batch => batch.name[..]) },
    followed: followed + [followed.sum()],
  }
}

// The failures are evenly spread, so luck plays no part.
pub fn evenly(cohorts: [Cohort], period: Int? = none) -> Outcome {
  failures = cohorts.map(cohort => cohort.failures(failed => {
    left = F64(cohort.drives - failed)
    (min(left + 0.5, F64(cohort.drives)) / (left - 0.5)).ln()
  }))

  outcome_of(cohorts, failures, period)
}

// The failures are drawn at random.
pub fn drawn(cohorts: [Cohort], period: Int?, edit rng: random.Rng) -> Outcome {
  failures = cohorts.map(cohort => cohort.failures(failed => {
    -(1.0 - rng.float()).ln() / F64(cohort.drives - failed)
  }))

  outcome_of(cohorts, failures, period)
}
