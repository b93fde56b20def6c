// Builds fleets for the tests of other modules.
import time { DayNumber }
import ./fleet { Fleet }
import ./scope { Scope }
import ./service { Dates }
import ./totals { Totals }

// With so few names, drawn drives often share a batch or a hall.
pub type Name = a | b | c

// Drives that were installed together, and have served `days` days. `failures` of them failed on
// the last of those days, and `retired` were removed healthy. That was `ago` days before day 0.
pub data Lot {
  batch: Str,
  hall: Str,
  days: Int,
  drives: Int,
  failures: Int = 0,
  retired: Int = 0,
  ago: Int = 0,
}

pub const usual_size = 3000

// Returns drives that were installed together, given how many failed at each age through day 0. The
// rest are running.
pub fn delivery(
  batch: Str,
  failures: [Int],
  drives: Int = usual_size,
  hall: Str = "h",
) -> List<Lot> {
  days = failures.size
  failed = List.filled_by(days, age => {
    Lot {
      batch,
      hall,
      days: age + 1,
      drives: failures[age],
      failures: failures[age],
      ago: days - age - 1,
    }
  })

  failed + [Lot { batch, hall, days, drives: drives - failures.sum() }]
}

pub fn totals_of(lots: [Lot], since: DayNumber? = none) -> Totals {
  var drives = Fleet(Scope { as_of: 0, since })
  for lot in lots {
    for n in 0..lot.drives {
      drives.add(lot.batch, lot.hall, Dates {
        installed: 1 - lot.days - lot.ago,
        failed: if n < lot.failures { -lot.ago } else { none },
        removed: if n >= lot.drives - lot.retired { -lot.ago } else { none },
      })
    }
  }

  drives.totals()
}
