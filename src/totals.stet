// What both readers make of a file, and all that the rest of the program works from.
import ./bands
import ./figures { Figure }
import ./scope { Scope }

// Drive-days of service, and the failures that happened on those days.
pub data Tally { days: Size = 0, failures: Size = 0 }

pub fn Tally.add(edit self, other: Tally) {
  @days += other.days
  @failures += other.failures
}

pub fn Tally.subtract(edit self, part: Tally) {
  @days -= part.days
  @failures -= part.failures
}

// A tally for each age band.
pub type Tallies = [Tally; bands.count]

// The totals of one batch in one hall, as a reader adds them up. `hall` is a position in the list
// of halls.
pub data Sheet {
  hall: Size,
  drives: Int = 0,
  running: Int = 0,
  by_band: Tallies = [Tally {}; bands.count],
  days_ahead: [Int; bands.count] = [0; bands.count],
  grace_days: [Int; bands.early_count] = [0; bands.early_count],
  carried: [Tally; bands.early_count] = [Tally {}; bands.early_count],
}

pub spec fn Sheet.figure(self, figure: Figure) -> Int {
  match figure {
    :drives => @drives
    :running => @running
    :days(band) => @by_band[Int(band)].days
    :failures(band) => @by_band[Int(band)].failures
    :days_ahead(band) => @days_ahead[Int(band)]
    :grace_days(band) => if Int(band) < bands.early_count { @grace_days[Int(band)] } else { 0 }
    :carried_days(band) => @carried.get(Int(band))?.days else 0
    :carried_failures(band) => @carried.get(Int(band))?.failures else 0
  }
}

pub data Ahead { band: Size, days: Int } where band < bands.count

// A placement is one batch in one hall, and these are its totals as they're kept. Most of a sheet
// is zeros, so `by_band` and `carried` stop at the oldest band that has any service, and
// `days_ahead` has just the bands that will have some. `carried` is the part of `by_band` that's
// from drives that entered an early band before the period.
pub data Placement {
  hall: Size,
  drives: Int,
  running: Int,
  by_band: List<Tally>,
  days_ahead: List<Ahead>,
  grace_days: [Int; bands.early_count],
  carried: List<Tally>,
} where by_band.size <= bands.count, carried.size <= min(by_band.size, bands.early_count)

pub inline fn Placement.tally(self, band: Int) -> Tally { @by_band.get(band) else Tally {} }

pub inline fn Placement.carried_in(self, band: Int) -> Tally { @carried.get(band) else Tally {} }

pub spec fn Placement.figure(self, figure: Figure) -> Int {
  opaque
  match figure {
    :drives => @drives
    :running => @running
    :days(band) => @tally(Int(band)).days
    :failures(band) => @tally(Int(band)).failures
    :days_ahead(band) => @days_ahead.sum(one => if one.band == Int(band) { one.days } else { 0 })
    :grace_days(band) => if Int(band) < bands.early_count { @grace_days[Int(band)] } else { 0 }
    :carried_days(band) => @carried_in(Int(band)).days
    :carried_failures(band) => @carried_in(Int(band)).failures
  }
}

// Leaves out the bands after the oldest that has any service.
pub inline fn trimmed(by_band: [Tally]) -> [Tally] {
  by_band[..(by_band.find_last_where(tally => tally != Tally {}) else -1) + 1]
}

fn without_zeros(days_ahead: [Int; bands.count]) -> List<Ahead> {
  claim every band in 0..bands.count {
    result.sum(one => if one.band == band { one.days } else { 0 }) == days_ahead[band]
  }

  var kept = List<Ahead>()
  for band, days in days_ahead {
    invariant every other in 0..bands.count {
      kept.sum(one => if one.band == other { one.days } else { 0 })
        == if other < band { days_ahead[other] } else { 0 }
    }

    if days != 0 { kept.push(Ahead { band, days }) }
  }

  kept
}

pub fn Placement.of(sheet: Sheet) -> Placement {
  claim result.hall == sheet.hall
  claim every figure: Figure { result.figure(figure) == sheet.figure(figure) }

  Placement {
    hall: sheet.hall,
    drives: sheet.drives,
    running: sheet.running,
    by_band: copy trimmed(sheet.by_band),
    days_ahead: without_zeros(sheet.days_ahead),
    grace_days: sheet.grace_days,
    carried: copy trimmed(sheet.carried),
  }
}

// A batch has one placement for each of its halls. With two, it could be compared with itself.
pub data Batch { name: Text, placements: List<Placement> }
  where every i in 1..placements.size { placements[i - 1].hall < placements[i].hall }

// Halls, batches and each batch's placements are sorted by name, so the order of the input doesn't
// show. No name is there twice, so a batch can't be its own peer, or miss one in a second copy of a
// hall. Each placement's hall is in the list.
pub data Totals { halls: List<Text>, batches: List<Batch> }
  where (every i in 1..halls.size { halls[i - 1] < halls[i] })
      and every i in 1..batches.size { batches[i - 1].name < batches[i].name },
    every batch in batches { (batch.placements.last()?.hall else -1) < halls.size }

// A figure of the placements that are in the hall of this name.
pub spec fn hall_figure(placements: [Placement], halls: [Text], hall: Str, figure: Figure) -> Int {
  placements.sum(placement => if halls.get(placement.hall) == hall {
    placement.figure(figure)
  } else {
    0
  })
}

pub spec fn batch_figure(
  batches: [Batch],
  halls: [Text],
  batch: Str,
  hall: Str,
  figure: Figure,
) -> Int {
  batches.sum(one => if one.name == batch {
    hall_figure(one.placements, halls, hall, figure)
  } else {
    0
  })
}

pub spec fn Totals.figure(self, batch: Str, hall: Str, figure: Figure) -> Int {
  batch_figure(@batches, @halls, batch, hall, figure)
}

pub fn Totals.find_batch(self, name: Str) -> Size? {
  claim if result is some(at) {
    at < @batches.size and @batches[at].name == name
  } else {
    every batch in @batches { batch.name != name }
  }

  at = @batches.partition_point(batch => batch.name < name)
  if at < @batches.size and @batches[at].name == name { at } else { none }
}

pub fn Totals.find_hall(self, name: Str) -> Size? {
  claim if result is some(at) { @halls.get(at) == name } else { not @halls.has(name) }

  at = @halls.partition_point(hall => hall < name)
  if at < @halls.size and @halls[at] == name { at } else { none }
}

// A batch that isn't listed has no placements.
pub fn Totals.placements_of(self, batch: Str) -> [Placement] {
  if @find_batch(batch) is some(at) { @batches[at].placements } else { [] }
}

// Finds a hall's placement among those of one of the batches.
pub fn Totals.placement_in(self, placements: [Placement], hall: Str) -> read Placement? {
  placement = try placements.get(placements.partition_point(one => @halls[one.hall] < hall))
  if @halls[placement.hall] == hall { placement } else { none }
}

// The cores take runs of this many batches. Work on a run keeps sums for every hall, so a fleet
// with few placements to a hall gets few runs. They don't depend on the machine, and so nor do sums
// of floats.
pub fn Totals.run_size(self) -> Size {
  claim result > 0

  placement_count = @batches.sum(batch => batch.placements.size)
  run_count = (placement_count / (8 * @halls.size + 256)).clamp(1, 16)
  max(@batches.size.ceil_div(run_count), 1)
}

pub fn Totals.runs(self) -> List<[Batch]> { @batches.chunks(@run_size()).list() }

// Each batch's placements are somewhere else in memory, so a loop over batches asks for them ahead.
pub inline fn prefetch_placements(batches: [Batch], at: Int) {
  if batches.get(at) is some(batch) {
    for placement in 0..batch.placements.size { batch.placements.prefetch(placement) }
  }
}

pub fn Placement.total(self) -> Tally {
  var total = Tally {}
  for tally in @by_band { total.add(tally) }
  total
}

pub fn Totals.by_band(self) -> Tallies {
  var by_band = [Tally {}; bands.count]
  for batch in @batches {
    for placement in batch.placements {
      for band, tally in placement.by_band { by_band[band].add(tally) }
    }
  }

  by_band
}

// The drives that the report's notes count.
pub data NoteCounts {
  installed_later: Int = 0,       // These drives are left out.
  ended_earlier: Int = 0,         // So are these.
  logged_late: Int = 0,           // These count as failed.
  failed_after_removal: Int = 0,  // These count as retired.
}

pub fn NoteCounts.add(edit self, other: NoteCounts) {
  @installed_later += other.installed_later
  @ended_earlier += other.ended_earlier
  @logged_late += other.logged_late
  @failed_after_removal += other.failed_after_removal
}

// All that's known of the fleet within a scope. `totals` covers the period, and `earlier` has all
// the service before it.
pub data Census {
  scope: Scope,
  counts: NoteCounts = NoteCounts {},
  totals: Totals,
  earlier: Totals = Totals { halls: [], batches: [] },
}
