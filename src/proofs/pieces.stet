part of pieces

proof fn rows_up_to(pieces: Pieces, contents: [u8], count: Int) {
  require pieces.are_of(contents), 0 <= count

  spec end = pieces.next_break(contents, pieces.edge(contents, count))
  claim pieces.start <= end
    and range_list(0, count).flat_map(number => pieces.rows(contents, number))
      == contents[pieces.start..end]

  if count > 0 { rows_up_to(pieces, contents, count - 1) }
}

// What's read from a stretch's edge on has just the input's breaks.
proof fn breaks_from(
  pieces: Pieces,
  contents: [u8],
  number: Int,
  bytes: [u8],
  starts_quoted: Bool?,
) {
  require pieces.are_of(contents), 0 <= number <= pieces.count

  spec edge = pieces.edge(contents, number)

  require appears_at(terminated(contents), bytes, edge)
  require starts_quoted == if pieces.quoted is some(quoted) { some(quoted[number]) } else { none }

  claim every at in edge..edge + bytes.size {
    ends_row(bytes, starts_quoted, at - edge) == pieces.is_break(contents, at)
  } by {
    prove contents[pieces.start..at] == contents[pieces.start..edge] + contents[edge..at]
  }
}

spec fn Pieces.guess(self, number: Int) -> Bool? {
  if @quoted is some(quoted) { quoted.get(number) } else { none }
}

proof fn rows_between(
  pieces: Pieces,
  contents: [u8],
  number: Int,
  bytes: [u8],
  own: Int,
  first: Int,
  last: Int,
) {
  require pieces.are_of(contents),
    0 <= number < pieces.count,
    pieces.is_read_from(contents, number, bytes, own)
  require 0 <= first <= own <= last <= bytes.size
  require every at in 0..first { not ends_row(bytes[..own], pieces.guess(number), at) }
  require every at in 0..last - own { not ends_row(bytes[own..], pieces.guess(number + 1), at) }
  require if first == own {
    last == own
  } else {
    ends_row(bytes[..own], pieces.guess(number), first)
      and ends_row(bytes[own..], pieces.guess(number + 1), last - own)
  }

  claim bytes[first..last] == pieces.rows(contents, number)

  breaks_from(pieces, contents, number, bytes[..own], pieces.guess(number))
  breaks_from(pieces, contents, number + 1, bytes[own..], pieces.guess(number + 1))
}
