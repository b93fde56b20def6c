// What the command prints.
import csv
import ./bands { Band }
import ./fleet { Totals }

// The exact totals, with a row for each batch, hall and age band that has any service.
pub fn totals_csv(totals: Totals) -> Text {
  var out = csv.Writer.for_programs(',', line_ending: :lf)
  out.write_row(["batch", "hall", "age", "drive_days", "failures"])
  for batch in totals.batches {
    for cell in batch.cells {
      for band, tally in cell.by_band {
        if tally.days == 0 { continue }
        hall = totals.halls[cell.hall]
        out.write_row([batch.name, hall, Band.all[band].label, "{tally.days}", "{tally.failures}"])
      }
    }
  }

  out.take_text()
}
