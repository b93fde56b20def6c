// The fast reader only sums drives from their installation on. It gets a period's totals by taking
// those of the day before from those of the last day.
import time { DayNumber }
import ./bands { Band }
import ./cells { block_rows }
import ./figures { Figure }
import ./lane_sums { Packed }
import ./service { Dates }
import ./totals { Batch, Placement, Sheet, Tally, Totals, trimmed }

// A stayer is a drive whose last day is in one of the first four bands, and that entered that band
// before the period. It served `days` in all, and `earlier_days` of them were before the period.
spec fn is_stayer(days: Int, earlier_days: Int) -> Bool {
  any band: Band {
    Int(band) < 4 and band.start < earlier_days and days <= band.end
  }
}

// A period's figure, from those of the last day, of the day before the period, and of the stayers.
spec fn difference(
  figure: Figure,
  whole: fn(Figure) -> Int,
  past: fn(Figure) -> Int,
  stayers: fn(Figure) -> Int,
) -> Int {
  match figure {
    :drives => whole(:drives) - (past(:drives) - past(:running))
    :running | :days_ahead(_) => whole(figure)
    :days(_) | :failures(_) => whole(figure) - past(figure)
    :grace_days(_) => whole(figure) - stayers(figure)

    // Days of grace are those that a drive has left in its band. It carries into the period what it
    // had left on the day before, less what it still has left.
    :carried_days(band) => past(:grace_days(band)) - stayers(:grace_days(band))
    :carried_failures(band) => if Int(band) < 4 {
      stayers(:failures(band)) - past(:failures(band))
    } else {
      0
    }
  }
}

// For any drive, that's just what the plain reader counts for the period.
pub proof fn difference_is_period(
  dates: Dates,
  day_before: DayNumber,
  as_of: DayNumber,
  figure: Figure,
) {
  require dates.are_in_order(), day_before < as_of

  spec stays = is_stayer(dates.service(as_of)?.days else 0, dates.service(day_before)?.days else 0)
  claim figure.in_period(dates, as_of, day_before + 1) == difference(
    figure,
    one => one.in_period(dates, as_of, none),
    one => one.in_period(dates, day_before, none),
    one => if stays { one.in_period(dates, as_of, none) } else { 0 },
  )
}

// `earlier` has the same drives' services as of the day before the period.
pub simd fn keep_stayers(edit services: [Packed; block_rows], earlier: [Packed; block_rows]) {
  claim every row, drive in old services {
    services[row] == if is_stayer(Int(drive) / 4, Int(earlier[row]) / 4) { drive } else { 0 }
  }

  for k in 0..block_rows {
    services[k] = if has_stayed(i32(services[k] >> 2), i32(earlier[k] >> 2)) {
      services[k]
    } else {
      0
    }
  }
}

inline fn has_stayed(days: i32, earlier_days: i32) -> Bool {
  claim result == is_stayer(days, earlier_days)

  is_within(:day_1, days, earlier_days)
    | is_within(:week_1, days, earlier_days)
    | is_within(:month_1, days, earlier_days)
    | is_within(:quarter_1, days, earlier_days)
}

inline fn is_within(band: Band, days: i32, earlier_days: i32) -> Bool {
  (band.start < earlier_days) & (days <= band.end)
}

fn subtract(edit by_band: List<Tally>, part: [Tally]) {
  claim every band in 0..bands.count {
    (by_band.get(band)?.days else 0)
        == ((old by_band).get(band)?.days else 0) - (part.get(band)?.days else 0)
      and (by_band.get(band)?.failures else 0)
        == ((old by_band).get(band)?.failures else 0) - (part.get(band)?.failures else 0)
  }

  for band, tally in part { by_band[band].subtract(tally) }
  by_band.truncate(trimmed(by_band).size)
}

// `past` is the same batch in the same hall, as it stood on the day before the period, and
// `stayers` has those of its drives that are stayers.
fn take_away(edit placement: Placement, past: Placement, stayers: Placement) {
  claim placement.hall == old placement.hall
  claim every figure: Figure {
    placement.figure(figure) == difference(
      figure,
      one => (old placement).figure(one),
      one => past.figure(one),
      one => stayers.figure(one),
    )
  }

  var carried = [Tally {}; bands.early_count], grace_days = placement.grace_days
  for band in 0..bands.early_count {
    grace_days[band] -= stayers.grace_days[band]
    carried[band] = Tally {
      days: past.grace_days[band] - stayers.grace_days[band],
      failures: stayers.tally(band).failures - past.tally(band).failures,
    }
  }

  placement.drives -= past.drives - past.running
  placement.grace_days = grace_days
  subtract(edit placement.by_band, past.by_band)
  placement.carried = copy trimmed(carried)
}

const no_drives = Placement.of(Sheet { hall: 0 })

// Returns what's left of one batch's placements. Each one's hall is still a position in `halls`.
fn placements_in_period(
  name: Str,
  take placements: List<Placement>,
  halls: [Text],
  earlier: Totals,
  stayers: Totals,
) -> List<Placement> {
  (past_placements, stayer_placements) = (earlier.placements_of(name), stayers.placements_of(name))
  for edit placement in placements {
    hall = halls[placement.hall]
    if earlier.placement_in(past_placements, hall) is some(past) {
      take_away(edit placement, past, stayers.placement_in(stayer_placements, hall) else no_drives)
    }
  }

  placements.retain(placement => placement.drives > 0)
  placements
}

fn renumbered(take placements: List<Placement>, places: [Size]) -> List<Placement> {
  for edit placement in placements { placement.hall = places[placement.hall] }
  placements
}

// Lists just the halls that have a placement.
fn with_halls_in_use(take batches: List<Batch>, halls: [Text]) -> Totals {
  var is_used = List.filled(halls.size, false)
  for batch in batches {
    for placement in batch.placements { is_used[placement.hall] = true }
  }

  var used = List<Text>(), places = List<Size>()
  for hall, name in halls {
    places.push(used.size)
    if is_used[hall] { used.push(name) }
  }

  if used.size < halls.size {
    for edit batch in batches {
      batch.placements = renumbered(replace(edit batch.placements, []), places)
    }
  }

  Totals { halls: used, batches }
}

// A batch or hall with no service in the period is left out.
pub fn totals(take whole: Totals, earlier: Totals, stayers: Totals) -> Totals {
  halls = take whole.halls
  var batches = take whole.batches
  batches.parallel_each((_, edit batch) => {
    batch.placements =
      placements_in_period(batch.name, replace(edit batch.placements, []), halls, earlier, stayers)
  })

  batches.retain(batch => not batch.placements.is_empty())
  with_halls_in_use(batches, halls)
}

// Returns how many drives' service ended before the period.
pub fn ended_count(earlier: Totals) -> Int {
  earlier.batches.sum(
    batch => batch.placements.sum(placement => placement.drives - placement.running)
  )
}
