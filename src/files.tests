// Builds files of drive records for the tests of other modules.
import time { Date }

pub const header = "serial,batch,hall,installed,removed,failed\n"

// Turns each age in a row into a date.
fn dated(row: Str) -> Text {
  var cells: List<Text> = row.split(',').map(cell => copy cell)
  for end in 3..=4 {
    age = cells[end].strip_prefix("+")?.to_int() else continue
    installed = Date.parse(cells[2]) else panic("it's a date")
    cells[end] = "{Date.from_day_number(installed.day_number() + age)}"
  }

  cells.join(",")
}

// Each row is written without its serial, after the number of drives that share it. A removal or a
// failure may be given as the drive's age in days, as in `+400`.
pub fn fleet_of(lots: [(Int, Text)]) -> Text {
  rows = lots.flat_map(((copies, row)) => List.filled(copies, dated(row)))
  header + List.filled_by(rows.size, n => "s{n + 1},{rows[n]}\n").join("")
}
