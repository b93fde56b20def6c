// Prints the exact totals, with a row for each batch, hall and age band that has any service.
import csv
import ./bands { Band }
import ./totals { Batch, Totals, prefetch_placements }

// Returns the name as a cell of CSV, with the comma after it.
fn leading_cell(edit writer: csv.Writer, name: Str) -> Text {
  writer.write_row([name, ""])
  var cell = writer.take_text()
  cell.truncate(cell.size - 1)
  cell
}

fn new_writer() -> csv.Writer { csv.Writer.for_programs(',', line_ending: :lf) }

const band_cells: List<Text> = Band.all.map(band => "{band.label},")

fn add_rows(edit out: List<u8>, batches: [Batch], hall_cells: [Text]) {
  var writer = new_writer(), start = List<u8>()
  for at, batch in batches {
    prefetch_placements(batches, at + 1)
    batch_cell = leading_cell(edit writer, batch.name)
    for placement in batch.placements {
      start.clear()
      start.extend(batch_cell)
      start.extend(hall_cells[placement.hall])
      for band, tally in placement.by_band {
        if tally.days == 0 { continue }
        out.extend(start)
        out.extend(band_cells[band])
        out.extend_number(tally.days, 10)
        out.push(',')
        out.extend_number(tally.failures, 10)
        out.push('\n')
      }
    }
  }
}

// The cores fill one set of parts while the last set is written, so little is in memory at once.
const batches_per_part = 64
const parts_per_set = 16

pub fn write<E>(totals: Totals, add: nonblocking fn([u8]) fails E) {
  add("batch,hall,age,drive_days,failures\n")
  var writer = new_writer()
  hall_cells = totals.halls.map(name => leading_cell(edit writer, name))
  runs = totals.batches.chunks(batches_per_part).list()
  var sets = List<List<List<u8>>>.filled(2, List.filled(parts_per_set, []))
  _ = sets.pipeline(
    runs.size.ceil_div(parts_per_set),
    (number, edit parts) => {
      parts.parallel_each((at, edit out) => {
        out.clear()
        if runs.get(number * parts_per_set + at) is some(run) {
          add_rows(edit out, run, hall_cells)
        }
      })

      true
    },
    (_, edit parts) => for out in parts { add(out) },
  )
}
