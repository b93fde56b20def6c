import ./columns { each_column }

// Returns the name that each cell ends up with.
fn names_of(written: [Text], limit: u32 = 1 << 20) -> List<Text> {
  var spellings = Spellings.new(), registry = Registry.new(), ids = List<u32>()
  var numbers = [u32(0); block_rows], by_number: List<u32> = [0]
  each_column(written, column => {
    spellings.number(column, edit numbers)
    spellings.register(
      edit by_number,
      names => registry.ids_of(names),
      id => if id < limit { id } else { none },
    )
    for number in numbers[..column.size] { ids.push(by_number[Int(number)]) }
  })

  names = registry.names()
  ids.map(id => copy names[Int(id)])
}

test "names that differ only in length or in their last byte stay apart" {
  var written = List<Text>()
  for size in 0..20 {
    for last in ["a", "b", "\u{1}", "é"] { written.push("a".repeat(size) + last) }
  }

  expect names_of(written + written.reversed()) == written + written.reversed()
}

test "a block of short names isn't taken for a longer name that begins alike, or the reverse" {
  (first, second) = each((8, 9), (9, 8), (16, 17), (17, 16))
  written = List.filled_by(200, n => "x".repeat(if n / 64 % 2 == 0 { first } else { second }))
  expect names_of(written) == written
}

test "thousands of names keep their numbers as the table grows" {
  prefix = each("", "batch-no-")
  written = List.filled_by(6000, n => "{prefix}{n * 7 % 3000}")
  expect names_of(written) == written
}

test "quotes and spaces aren't part of a name" {
  expect names_of(["a b", " a b\t", "\" a b\"", "\"\"\"a,\"\"\""])
    == ["a b", "a b", "a b", "\"a,\""]
}

test "an empty name, or one too many, raises a doubt" {
  expect names_of(["a", each<Text>("", " ", "\"\"", " ".repeat(20))]) fails InDoubt {}
  expect names_of(["a", "b"], limit: 1) fails InDoubt {}
}
