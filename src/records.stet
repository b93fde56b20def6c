// The plain reader of the drive records, which are CSV with a header row. It says what's valid, and
// words each refusal.
import csv
import time { Date, DayNumber }
import ./fleet { Fleet }
import ./service { Dates }

pub type Problem =
  | not_utf8
  | bad_csv(csv.ErrorKind)
  | missing_column(Text)
  | empty_cell(column: Text)
  | bad_date(column: Text)
  | ends_before_installed
  | repeated_serial(first_line: Int)

pub data BadRecord { line: Int, problem: Problem }

pub fn BadRecord.message(self) -> Text {
  reason = match @problem {
    :not_utf8 => "the text isn't UTF-8"
    :bad_csv(kind) => "{kind.message()}"
    :missing_column(name) => "the header has no column called {name}"
    :empty_cell(column) => "{column} is empty"
    :bad_date(column) => "{column} isn't a date of the form YYYY-MM-DD"
    :ends_before_installed => "the drive failed or was removed before it was installed"
    :repeated_serial(first_line) => "the same serial is on line {first_line}"
  }

  "line {@line}: {reason}"
}

// Where each column is in a row.
pub data Columns {
  serial: Size,
  batch: Size,
  hall: Size,
  installed: Size,
  removed: Size,
  failed: Size,
}

fn position(header: [Text], name: Str) -> Size {
  header.find_where(cell => cell.trim() == name) else fail Problem.missing_column(name)
}

pub fn Columns.of(header: [Text]) -> Columns {
  Columns {
    serial: position(header, "serial"),
    batch: position(header, "batch"),
    hall: position(header, "hall"),
    installed: position(header, "installed"),
    removed: position(header, "removed"),
    failed: position(header, "failed"),
  }
}

// A stray space mustn't make a second batch, which would then be compared with the first.
fn name_in(cell: Str, column: Str) -> Str {
  name = cell.trim()
  if name.is_empty() { fail Problem.empty_cell(column) }
  name
}

fn day_in(cell: Str, column: Str) -> DayNumber? {
  text = cell.trim()
  if text.is_empty() { return none }
  date = Date.parse(text) else fail Problem.bad_date(column)
  date.day_number()
}

// Adds a row's drive to the fleet, and returns its serial.
fn add_row(edit drives: Fleet, columns: Columns, row: [Text]) -> Str {
  serial = name_in(row[columns.serial], "serial")
  batch = name_in(row[columns.batch], "batch")
  hall = name_in(row[columns.hall], "hall")
  installed = day_in(row[columns.installed], "installed") else fail Problem.empty_cell("installed")
  dates = Dates {
    installed,
    removed: day_in(row[columns.removed], "removed"),
    failed: day_in(row[columns.failed], "failed"),
  }

  if not dates.are_in_order() { fail Problem.ends_before_installed }
  drives.add(batch, hall, dates)
  serial
}

fn read_rows(text: Str, as_of: DayNumber) -> Fleet {
  var rows = csv.named_reader(text, ',')
  columns = Columns.of(rows.names) catch problem { fail BadRecord { line: 1, problem } }
  var drives = Fleet(as_of), line_of_serial = Map<Text, Int>()
  while rows.next() {
    line = rows.line
    serial = add_row(edit drives, columns, rows.row) catch problem {
      fail BadRecord { line, problem }
    }

    first_line = line_of_serial.get_or_insert(serial, line)
    if first_line != line {
      fail BadRecord { line, problem: :repeated_serial(first_line) }
    }
  }

  drives
}

fn as_text(input: [u8]) -> Str {
  input.utf8() else {
    valid_lines = input.split('\n').list().find_where(line => line.utf8() is none)
      else panic("a line break can't be inside a character")
    fail BadRecord { line: valid_lines + 1, problem: :not_utf8 }
  }
}

// Fails at the first bad row, since a skipped row could hide a failure.
pub fn read_in_order(input: [u8], as_of: DayNumber) -> Fleet {
  read_rows(as_text(input), as_of) catch csv.ParseError(e) {
    fail BadRecord { line: e.line, problem: :bad_csv(e.kind) }
  }
}
