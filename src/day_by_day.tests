// A slow model of both readers, which walks through the calendar a day at a time. It has its own
// copy of the bands, and calls nothing of the program's.
import time { Date }
import ./files { header }
import ./fleets { Name }
import ./totals { Tally, Totals }

pub const edges: List<Offset> = [
  1, 7, 30, 91, 183, 274, 365, 548, 730, 913, 1096, 1187, 1278, 1370, 1461, 1552, 1644, 1735, 1826,
  1918, 2009, 2100, 2191, 2283, 2374, 2465, 2557, 2648, 2739, 2831, 2922,
]

fn band_of(age: Int) -> Int { edges.count(edge => age >= edge) }

pub type Offset = Int where 0 <= it <= 3200

pub data Drive {
  batch: Name,
  hall: Name,
  installed: Offset,
  removed_at: Offset?,
  failed_at: Offset?,
}

// These days are few, so that drawn dates often meet each other, the lag and a period's ends.
pub type Soon = Int where 0 <= it <= 12

// A drive that's removed young, and whose failure, if it has one, is dated `delay` days later.
pub data Swap { batch: Name, installed: Soon, removed_at: Soon, delay: Soon? }

pub fn drives_of(swaps: [Swap]) -> List<Drive> {
  swaps.map(one => Drive {
    batch: one.batch,
    hall: :a,
    installed: one.installed,
    removed_at: one.removed_at,
    failed_at: one.delay.map(days => one.removed_at + days),
  })
}

fn row_of(serial: Int, drive: Drive) -> Text {
  dates = [some(0), drive.removed_at, drive.failed_at].map(age => {
    if age is some(days) { "{Date.from_day_number(drive.installed + days)}" } else { "" }
  })

  "{serial},{drive.batch.name},{drive.hall.name},{dates.join(",")}\n"
}

pub fn file_of(drives: [Drive]) -> Text {
  header + List.filled_by(drives.size, n => row_of(n, drives[n])).join("")
}

pub fn counted_totals(
  drives: [Drive],
  as_of: Int,
  since: Int = 0,
  lag: Int = 0,
) -> Map<(Text, Text, Int), Tally> {
  var totals = Map<(Text, Text, Int), Tally>()
  for drive in drives {
    for day in drive.installed..=as_of {
      age = day - drive.installed
      if day >= since {
        key: (Text, Text, Int) = (drive.batch.name, drive.hall.name, band_of(age))
        edit tally = totals.get_or_insert(key, Tally {})
        tally.days += 1

        // On the day that it's removed, a drive also answers for what the next days' logs say.
        last_logged = if drive.removed_at == age { age + lag } else { age }
        if drive.failed_at is some(logged) and age <= logged <= last_logged { tally.failures += 1 }
      }

      if drive.failed_at == age or drive.removed_at == age { break }
    }
  }

  totals
}

// The part of a period's totals that's in the first four bands, from drives that entered the band
// before the period.
pub fn counted_carried(
  drives: [Drive],
  as_of: Int,
  since: Int,
  lag: Int,
) -> Map<(Text, Text, Int), Tally> {
  var carried = Map<(Text, Text, Int), Tally>()
  for drive in drives {
    earlier = counted_totals([drive], since - 1)
    for key, tally in counted_totals([drive], as_of, since, lag) {
      if key.2 < 4 and earlier.has(key) { carried.get_or_insert(key, Tally {}).add(tally) }
    }
  }

  carried
}

// Puts the program's totals in the same form.
pub fn flattened(totals: Totals, is_carried: Bool = false) -> Map<(Text, Text, Int), Tally> {
  var flat = Map<(Text, Text, Int), Tally>()
  for batch in totals.batches {
    for placement in batch.placements {
      for band, tally in if is_carried { placement.carried } else { placement.by_band } {
        if tally != Tally {} {
          flat[(batch.name, totals.halls[placement.hall], band)] = tally
        }
      }
    }
  }

  flat
}
