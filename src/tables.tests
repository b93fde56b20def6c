fn expect_plain_table(rows: [(Text, Size)]) {
  var plain: List<List<Text>> = [["name", "n", "kind"]]
  for (name, count) in rows { plain.push([name, count.with_commas(), "-"]) }
  parts = format(plain[0], 1, rows.size, (row, edit writer) => {
    writer.add_name(rows[row].0)
    writer.add_count(rows[row].1)
    writer.add("-")
  })

  expect parts.flatten().utf8_lossy() == unicode.format_table(plain, [:left, :right, :right])
}

test "any rows are laid out as the library does" (rows: List<(Text, Size)>) {
  expect_plain_table(rows)
}

test "wide, invisible and control characters are laid out as the library does" {
  name = each<Text>(
    "東京",
    "e\u{301}",
    "a\u{200e}",
    "\u{200e}",
    "a\n\u{202e}b",
    "👩‍🔬",
    "a\u{a0}",
    "\u{7f}",
  )
  expect_plain_table([(name, 999), ("a long name", 1000), (name + name + name, 1_002_003)])
}

test "the widest value may be in any run" {
  size = each(255, 256, 600)
  expect_plain_table(List.filled_by(size, n => ("x".repeat(n / 50), (size - n) * 7)))
}
