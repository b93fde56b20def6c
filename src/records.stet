// The plain reader of the drive records, which are CSV with a header row. It says what's valid, and
// words each refusal.
import csv
import time { Date, DayNumber }
import unicode
import ./figures { Figure }
import ./fleet { Fleet }
import ./scope { Scope }
import ./service { Dates }
import ./totals { Census }

pub type Problem =
  | not_utf8
  | zero_byte
  | bad_csv(csv.ErrorKind)
  | missing_column(Text)
  | repeated_column(Text)
  | empty_cell(column: Text)
  | bad_date(column: Text)
  | ends_before_installed
  | repeated_serial(first_line: Int)

pub data BadRecord { line: Int, problem: Problem }

pub fn BadRecord.message(self) -> Text {
  reason = match @problem {
    :not_utf8 => "the text isn't UTF-8"
    :zero_byte => "there's a zero byte, so the file is damaged or isn't UTF-8"
    :bad_csv(kind) => "{kind.message()}"
    :missing_column(name) => "the header has no column called {name}"
    :repeated_column(name) => "the header has more than one column called {name}"
    :empty_cell(column) => "{column} is empty"
    :bad_date(column) => "{column} isn't a date of the form YYYY-MM-DD"
    :ends_before_installed => "the drive failed or was removed before it was installed"
    :repeated_serial(first_line) => "the same serial is on line {first_line}"
  }

  "line {@line}: {reason}"
}

// How many cells a row has, and where each column is among them.
pub data Columns {
  width: Size,
  serial: Size,
  batch: Size,
  hall: Size,
  installed: Size,
  removed: Size,
  failed: Size,
}

fn position(header: [Text], name: Str) -> Size {
  claim succeeds == (header.count(cell => unicode.trim(cell) == name) == 1)
  claim if succeeds {
    result < header.size and unicode.trim(header[result]) == name
  }

  if header.count(cell => unicode.trim(cell) == name) > 1 { fail Problem.repeated_column(name) }
  header.find_where(cell => unicode.trim(cell) == name) else fail Problem.missing_column(name)
}

fn Columns.of(header: [Text]) -> Columns {
  // There's never a choice of which column to read, and the others can't get a header refused.
  claim succeeds == every name in ["serial", "batch", "hall", "installed", "removed", "failed"] {
    header.count(cell => unicode.trim(cell) == name) == 1
  }

  claim if succeeds {
    [result.serial, result.batch, result.hall, result.installed, result.removed, result.failed].map(
      at => unicode.trim(header.get(at) else "")
    ) == ["serial", "batch", "hall", "installed", "removed", "failed"]
  }

  Columns {
    width: header.size,
    serial: position(header, "serial"),
    batch: position(header, "batch"),
    hall: position(header, "hall"),
    installed: position(header, "installed"),
    removed: position(header, "removed"),
    failed: position(header, "failed"),
  }
}

// Reads the first row. `csv.named_reader` would refuse a name that's repeated in unused columns.
pub fn read_header(edit rows: csv.Reader) -> Columns {
  if not rows.next() {
    fail BadRecord { line: 1, problem: :missing_column("serial") }
  }

  Columns.of(rows.row) catch problem { fail BadRecord { line: rows.line, problem } }
}

spec fn text_at(row: [List<u8>], column: Int) -> [u8] {
  if 0 <= column < row.size and row[column].utf8() is some(text) and text.size <= Size.max_items() {
    unicode.trim(text).bytes
  } else {
    []
  }
}

spec fn day_of(text: [u8]) -> Int? { time.epoch_day(try time.parsed_date(text)) }

// Whether a row has all its cells, names its drive, and has real dates that are in order.
spec fn is_whole(row: [List<u8>], columns: Columns) -> Bool {
  installed = day_of(text_at(row, columns.installed)) else return false
  row.size == columns.width
    and (every column in [columns.serial, columns.batch, columns.hall] {
      text_at(row, column).size > 0
    })
    and every column in [columns.removed, columns.failed] {
      text_at(row, column).size == 0
        or (day_of(text_at(row, column)) is some(day) and day >= installed)
    }
}

// What a row adds to a figure of one batch in one hall, straight from the README's words.
spec fn row_part(
  row: [List<u8>],
  columns: Columns,
  scope: Scope,
  batch: Str,
  hall: Str,
  figure: Figure,
) -> Int {
  opaque
  Scope { as_of, since, lag } = scope
  installed = day_of(text_at(row, columns.installed)) else return 0
  if installed > as_of
      or text_at(row, columns.batch) != batch
      or text_at(row, columns.hall) != hall {
    return 0
  }

  (removed, failed) = (day_of(text_at(row, columns.removed)), day_of(text_at(row, columns.failed)))
  last_day = min(as_of, min(removed else as_of, failed else as_of))
  first_day = max(installed, since else installed)
  if last_day < first_day { return 0 }
  has_failed = failed == last_day
    or (removed == last_day and failed is some(logged) and last_day < logged <= last_day + lag)
  figure.after(
    first_day - installed,
    last_day - installed + 1,
    if has_failed { :failed } else if removed == last_day { :retired } else { :running },
  )
}

// A stray space mustn't make a second batch, which would then be compared with the first.
fn name_in(cell: Str, column: Str) -> Str {
  name = unicode.trim(cell)
  if name.is_empty() { fail Problem.empty_cell(column) }
  name
}

fn day_in(cell: Str, column: Str) -> DayNumber? {
  claim succeeds == (unicode.trim(cell).size == 0 or day_of(unicode.trim(cell)) is not none)
  claim if succeeds { result == day_of(unicode.trim(cell)) }

  text = unicode.trim(cell)
  if text.is_empty() { return none }
  date = Date.parse(text) else fail Problem.bad_date(column)
  date.day_number()
}

// Adds a row's drive to the fleet, and returns its serial.
fn add_row(edit drives: Fleet, columns: Columns, row: [Text]) -> Str {
  spec cells = row.map(cell => cell.bytes)
  claim drives.scope == old drives.scope
  claim succeeds == is_whole(cells, columns)
  claim if succeeds { result == text_at(cells, columns.serial) }
  claim every batch: Text, hall: Text, figure: Figure {
    if succeeds {
      drives.figure(batch, hall, figure)
        == (old drives).figure(batch, hall, figure)
          + row_part(cells, columns, drives.scope, batch, hall, figure)
    }
  }

  if row.size != columns.width { fail Problem.bad_csv(:wrong_cell_count) }
  serial = name_in(row[columns.serial], "serial")
  batch = name_in(row[columns.batch], "batch")
  hall = name_in(row[columns.hall], "hall")
  installed = day_in(row[columns.installed], "installed") else fail Problem.empty_cell("installed")
  dates = Dates {
    installed,
    removed: day_in(row[columns.removed], "removed"),
    failed: day_in(row[columns.failed], "failed"),
  }

  if not dates.are_in_order() { fail Problem.ends_before_installed }
  drives.add(batch, hall, dates)
  serial
}

fn add_rows(take rows: csv.Reader, columns: Columns, scope: Scope) -> Fleet {
  proved require not rows.is_exact() and rows.separator_byte() == ','
  spec table = csv.table_of((old rows).remaining(), ',')

  // No row is skipped or counted twice.
  claim every batch: Text, hall: Text, figure: Figure {
    if succeeds {
      result.figure(batch, hall, figure)
        == table.sum(row => row_part(row, columns, scope, batch, hall, figure))
    }
  }

  // A damaged or repeated row stops the run.
  claim if succeeds {
    every row in table { is_whole(row, columns) }
  }

  claim if succeeds {
    every later in 0..table.size {
      every earlier in 0..later {
        text_at(table[earlier], columns.serial) != text_at(table[later], columns.serial)
      }
    }
  }

  var drives = Fleet(scope), line_of_serial = Map<Text, Int>()
  spec var done = 0
  while rows.next() {
    invariant not rows.is_exact() and rows.separator_byte() == ','
    invariant drives.scope == scope
    invariant 0 <= done <= table.size and csv.table_of(rows.remaining(), ',') == table[done..]
    invariant every batch: Text, hall: Text, figure: Figure {
      drives.figure(batch, hall, figure)
        == table[..done].sum(row => row_part(row, columns, scope, batch, hall, figure))
    }

    invariant every at in 0..done {
      is_whole(table[at], columns)
        and any serial, _ in line_of_serial { serial == text_at(table[at], columns.serial) }
    }

    invariant every later in 0..done {
      every earlier in 0..later {
        text_at(table[earlier], columns.serial) != text_at(table[later], columns.serial)
      }
    }

    prove done < table.size and identical(table[done], rows.row.map(cell => cell.bytes))
    line = rows.line
    serial = add_row(edit drives, columns, rows.row) catch problem {
      fail BadRecord { line, problem }
    }

    if line_of_serial.put(serial, line) is some(first_line) {
      fail BadRecord { line, problem: :repeated_serial(first_line) }
    }

    spec done += 1
  }

  drives
}

fn read_rows(text: Str, scope: Scope) -> Fleet {
  var rows = csv.reader(text, ',')
  columns = read_header(edit rows)

  // A row that's too long is refused before its cells can fill memory.
  rows.max_cells = columns.width
  add_rows(rows, columns, scope)
}

pub fn as_text(input: [u8]) -> Str {
  // A crash can leave zeros in place of rows, and what's on either side may look like one row.
  if input.find(0) is some(at) {
    fail BadRecord { line: input[..at].count(byte => byte == '\n') + 1, problem: :zero_byte }
  }

  input.utf8() else {
    valid_lines = input.split('\n').list().find_where(line => line.utf8() is none)
      else panic("a line break can't be inside a character")
    fail BadRecord { line: valid_lines + 1, problem: :not_utf8 }
  }
}

// Fails at the first bad row, since a skipped row could hide a failure.
pub fn read_in_order(input: [u8], scope: Scope) -> Fleet {
  read_rows(as_text(input), scope) catch csv.ParseError(e) {
    kind: csv.ErrorKind = if e.kind is :too_many_cells { :wrong_cell_count } else { e.kind }
    fail BadRecord { line: e.line, problem: :bad_csv(kind) }
  }
}

// What came before a period is read just as it would be for a report on the day before.
pub fn census_of(input: [u8], scope: Scope) -> Census {
  var census = read_in_order(input, scope).census()
  if scope.earlier() is some(earlier) { census.earlier = read_in_order(input, earlier).totals() }

  census
}
