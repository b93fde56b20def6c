import csv
import sim

// Both return none for a text that isn't valid, or that has a row of another width.
fn fast_rows(rows: [u8], width: Size) -> List<List<Text>>? {
  var scanner = Scanner.new(), found = List<List<Text>>()
  scanner.each_block(concat(["\n", rows, "\n".repeat(padding)]), width, block => {
    for row in 0..block.size {
      found.push(List.filled_by(width, at => {
        content(block.column(at).cell(row)).utf8_lossy().replace("\"\"", "\"")
      }))
    }
  }) catch InDoubt(_) {
    return none
  }

  found
}

fn plain_rows(rows: [u8], width: Size) -> List<List<Text>>? {
  if rows.has(0) { return none }
  found = csv.rows("\n{try rows.utf8()}\n", ',') catch _ { return none }
  if found.any(row => row.size != width) { return none }
  found.map(row => row.map(cell => copy unicode.trim(cell)))
}

fn any_cell() -> Text {
  word = "x".repeat(sim.one_of([0, 1, 5, 11, 23, 24, 25, 26, 31, 32, 70, 200]))
  sim.one_of<Text>([word, word, " é{word}\t", "\"{word}\"", "\"\"\"{word},\r\n\r \"\"\""])
}

test "generated rows have the plain reader's cells" (size: u8, columns: u8) {
  width = Int(columns % 12) + 2
  var text = ""
  for _ in 0..size {
    text += List.filled_by(width, _ => any_cell()).join(",") + sim.one_of(["\n", "\r\n", "\n\n"])
  }

  expect fast_rows(text, width) is not none
  expect fast_rows(text, width) == plain_rows(text, width)
}

test "whole blocks of short rows are read" {
  text = "a,\n".repeat(each(63, 64, 65, 200))
  expect fast_rows(text, 2) == plain_rows(text, 2)
}

test "every short mix of syntax is judged as the plain reader does, across a vector's edge" {
  symbols = "\",\r\na"
  start = "s," + "x".repeat(each(56..62))
  for code in 0..symbols.size.pow(4) {
    var text = copy start.bytes
    for place in 0..4 {
      text.push(symbols[code / symbols.size.pow(place) % symbols.size])
    }

    expect fast_rows(text, 3) == plain_rows(text, 3)
    expect fast_rows(text, 2) == plain_rows(text, 2)
  }
}

test "any bytes are judged as the plain reader does" (bytes: List<u8>) {
  text = concat(["a,", bytes])
  expect fast_rows(text, 2) == plain_rows(text, 2)
}

test "a short row isn't made up for by a long one, or by the end of the text" {
  expect fast_rows(each("a\nb,c,d", "a,b,c\nd", "a\n\nb,c"), 2) is none
  expect fast_rows("a", 1000) is none
}
