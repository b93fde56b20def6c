// The whole fleet, grouped by batch and hall.
import time { DayNumber }
import ./bands { Band }
import ./group { Group, Tally }
import ./service { Dates }

// The fleet as it stood at the end of the day `as_of`.
pub type Fleet {
  pub readonly as_of: DayNumber,
  pub readonly installed_later: Int = 0,       // These drives are left out.
  pub readonly failed_after_removal: Int = 0,  // These count as retired.
  by_batch_and_hall: Map<Text, Map<Text, Group>> = Map(),
}

pub fn Fleet.new(as_of: DayNumber) -> Fleet { Fleet { as_of } }

pub fn Fleet.add(edit self, batch: Str, hall: Str, dates: Dates) {
  require dates.are_in_order()

  drive = dates.service(@as_of) else {
    @installed_later += 1
    return
  }

  if drive.status is :retired and dates.failed is some(day) and day <= @as_of {
    @failed_after_removal += 1
  }

  @by_batch_and_hall.get_or_insert(batch, Map()).get_or_insert(hall, Group.new()).add(drive)
}

// The totals of one batch in one hall. `hall` is a position in the list of halls.
pub data Cell {
  hall: Size,
  drives: Int,
  running: Int,
  by_band: [Tally; bands.count],
  days_ahead: [Int; bands.count],
}

// A batch has one cell for each of its halls. With two, it could be compared with itself.
pub data Batch { name: Text, cells: List<Cell> }
  where every i in 1..cells.size { cells[i - 1].hall < cells[i].hall }

// Halls, batches and each batch's cells are sorted by name, so the order of the input doesn't show.
pub data Totals { halls: List<Text>, batches: List<Batch> }

// The cores take runs of this many batches. Work on a run keeps sums for every hall, so a fleet
// with few cells to a hall gets few runs. They don't depend on the machine, and so nor do sums of
// floats.
pub fn Totals.run_size(self) -> Size {
  claim result > 0

  cell_count = @batches.sum(batch => batch.cells.size)
  run_count = (cell_count / (8 * @halls.size + 256)).clamp(1, 16)
  max(@batches.size.ceil_div(run_count), 1)
}

pub fn Totals.runs(self) -> List<[Batch]> { @batches.chunks(@run_size()).list() }

// Each batch's cells are somewhere else in memory, so a loop over batches asks for them ahead.
pub inline fn prefetch_cells(batches: [Batch], at: Int) {
  if batches.get(at) is some(batch) {
    for cell in 0..batch.cells.size { batch.cells.prefetch(cell) }
  }
}

pub fn Cell.total(self) -> Tally {
  var total = Tally {}
  for tally in @by_band { total.add(tally) }
  total
}

pub fn Totals.by_band(self) -> [Tally; bands.count] {
  var by_band = [Tally {}; bands.count]
  for batch in @batches {
    for cell in batch.cells {
      for band, tally in cell.by_band { by_band[band].add(tally) }
    }
  }

  by_band
}

fn cell_of(hall: Size, drives: Group) -> Cell {
  claim every at, band in Band.all { result.by_band[at] == drives.tally(band) }

  var by_band = [Tally {}; bands.count], days_ahead = [0; bands.count]
  for at, band in Band.all {
    by_band[at] = drives.tally(band)
    days_ahead[at] = drives.days_ahead(band)
  }

  Cell { hall, drives: drives.size(), running: drives.running.size, by_band, days_ahead }
}

pub fn Fleet.totals(self) -> Totals {
  var hall_names = Set<Text>()
  for _, by_hall in @by_batch_and_hall {
    for hall, _ in by_hall { hall_names.add(hall) }
  }

  halls = hall_names.keys().sorted()
  var batches = List<Batch>()
  for name, by_hall in @by_batch_and_hall {
    var cells = by_hall.map((hall, drives) => {
      cell_of(halls.partition_point(other => other < hall), drives)
    })

    cells.sort_by(cell => cell.hall)
    batches.push(Batch { name, cells })
  }

  batches.sort_by(batch => batch.name[..])
  Totals { halls, batches }
}

// All that's known of the fleet at the end of the day `as_of`. The counts are as in Fleet.
pub data Census {
  as_of: DayNumber,
  installed_later: Int,
  failed_after_removal: Int,
  totals: Totals,
}

pub fn Fleet.census(self) -> Census {
  Census {
    as_of: @as_of,
    installed_later: @installed_later,
    failed_after_removal: @failed_after_removal,
    totals: @totals(),
  }
}
