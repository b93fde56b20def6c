// Lays out a table as `unicode.format_table` does, on all cores and with no Text for each value.
import parallel
import unicode

// Collects the values in a run of rows. Each has its end in `bytes`, and its width on a terminal.
pub type Writer { bytes: List<u8> = [], spans: List<Span> = [] }

data Span { end: Size, width: Size }

// Adds a value of printable ASCII.
pub fn Writer.add(edit self, text: Str) {
  @bytes.extend(text)
  @spans.push(Span { end: @bytes.size, width: text.size })
}

// Adds any text, with its control characters replaced.
pub fn Writer.add_name(edit self, name: Str) {
  if name.bytes.all(byte => ' ' <= byte <= '~') { return @add(name) }

  // The padding of an empty value shows the name's width. The bars keep it from being dropped.
  rows: List<List<Text>> = [["", "|"], [name, "|"]]
  (blank, line) = unicode.format_table(rows, []).cut('\n')
  @bytes.extend((line else panic("there are two rows")).trim_suffix("  |\n"))
  @spans.push(Span { end: @bytes.size, width: blank.size - "  |".size })
}

fn Writer.add_thousands(edit self, count: Size) {
  if count < 1000 { return @bytes.extend_number(count, 10) }
  @add_thousands(count / 1000)
  rest = count % 1000
  @bytes.extend([',', u8('0' + rest / 100), u8('0' + rest / 10 % 10), u8('0' + rest % 10)])
}

// Adds a number with commas between its thousands.
pub fn Writer.add_count(edit self, count: Size) {
  start = @bytes.size
  @add_thousands(count)
  @spans.push(Span { end: @bytes.size, width: @bytes.size - start })
}

fn Writer.widths(self, columns: Size) -> List<Size> {
  var widths = List<Size>.filled(columns, 0)
  for row in @spans.chunks(columns) {
    for column, span in row { widths[column] = max(widths[column], span.width) }
  }

  widths
}

const gap = 2

fn Writer.lines(self, widths: [Size], left_columns: Size) -> List<u8> {
  rows = @spans.size / widths.size
  padding = rows * (widths.sum() + gap * (widths.size - 1)) - @spans.sum(span => span.width)
  var lines = List<u8>.filled(@bytes.size + padding + rows, ' '), start = 0, at = 0
  for row in @spans.chunks(widths.size) {
    for column, span in row {
      (value, spare) = (@bytes[start..span.end], widths[column] - span.width)
      to = if column < left_columns { at } else { at + spare }
      lines[to..to + value.size].copy_from(value)
      (start, at) = (span.end, at + value.size + spare + gap)
    }

    lines[at - gap] = '\n'
    at += 1 - gap
  }

  lines
}

const rows_per_run = 256

// Returns the table's text in parts. `add_row` adds one value for each heading. The first
// `left_columns` are aligned left, and the rest are numbers.
pub fn format(
  headings: [Text],
  left_columns: Size,
  rows: Size,
  add_row: pure fn(Size, edit Writer),
) -> List<List<u8>> {
  require left_columns < headings.size

  runs = parallel.filled_by(rows / rows_per_run + 1, run => {
    var writer = Writer {}
    if run == 0 {
      for heading in headings { writer.add(heading) }
    }

    for row in run * rows_per_run..min((run + 1) * rows_per_run, rows) { add_row(row, edit writer) }
    (writer, writer.widths(headings.size))
  })

  var widths = List<Size>.filled(headings.size, 0)
  for (_, of_run) in runs {
    for column, width in of_run { widths[column] = max(widths[column], width) }
  }

  parallel.map(runs, run => run.0.lines(widths, left_columns))
}
