// Builds fleets for the tests of other modules.
import ./fleet { Fleet, Totals }
import ./service { Dates }

// Drives that were installed together, and have served `days` days. `failures` of them failed on
// the last of those days, and `retired` were removed healthy.
pub data Lot { batch: Str, hall: Str, days: Int, drives: Int, failures: Int = 0, retired: Int = 0 }

pub fn totals_of(lots: [Lot]) -> Totals {
  var drives = Fleet(0)
  for lot in lots {
    for n in 0..lot.drives {
      drives.add(lot.batch, lot.hall, Dates {
        installed: 1 - lot.days,
        failed: if n < lot.failures { 0 } else { none },
        removed: if n >= lot.drives - lot.retired { 0 } else { none },
      })
    }
  }

  drives.totals()
}
