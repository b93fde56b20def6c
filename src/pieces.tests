import ./files { header }

fn rows_of(text: Str, stretch: Size, counts_quotes: Bool) -> Text {
  input = Input.bytes(copy text.bytes)
  var pieces = Pieces.of(input, stretch), buffer = List<u8>(), rows = ""
  if counts_quotes { pieces.count_quotes(input) }
  for number in 0..pieces.count {
    (start, end) = pieces.read(input, number, edit buffer)
    piece = buffer[start..end]
    expect piece[0] == '\n' and piece.last_items(padding).all(byte => byte == '\n')
    rows += piece[..piece.size - padding].utf8_lossy()
  }

  rows
}

test "each row is in one piece, wherever the stretches end" {
  rows = "\n1,\"2\"\r\n\n3,{"4".repeat(2000)}\n5,6" + each("", "\n")
  expect rows_of(header.trim() + rows, each(1, 2, 7, 600, 5000), each(false, true)) == rows
}

test "once quotes are counted, a line break in a cell doesn't end a piece" {
  input = Input.bytes(copy "{header}\"b\n\nc\"\nd".bytes)
  var pieces = Pieces.of(input, 2), buffer = List<u8>()
  pieces.count_quotes(input)
  (number, rows) = each((0, "\"b\n\nc\""), (1, ""))
  (start, end) = pieces.read(input, number, edit buffer)
  expect buffer[start..end].trim() == rows.bytes
}

test "the header may follow a byte-order mark and blank lines, and be long" {
  long = "x\n".repeat(1000)
  pieces = Pieces.of(:bytes(copy "\u{feff}\r\n\n{header.trim()},\"{long}\"".bytes), 9)
  expect pieces.columns.serial == 0 and pieces.columns.width == 7 and pieces.count == 0
}

test "a stray CR or an open quote at the end raises a doubt" {
  expect rows_of("{header}b\r", each(1, 2, 9), each(false, true)) fails InDoubt {}
  expect rows_of("{header}\"b\n", each(1, 2, 9), true) fails InDoubt {}
}
