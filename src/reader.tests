import io
import ./records { BadRecord, read_in_order }

const header = "serial,batch,hall,installed,removed,failed\n"

fn input_of(bytes: [u8]) -> Input { :bytes(copy bytes) }

const awkward = header
  + "s1,A,H,1970-01-01,,1970-01-10\r\n"
  + "s2,\"B,\n\"\"b\"\"\",H,1970-01-02,1970-01-05,1970-01-06\n\n"
  + "s3,A,Hé,1970-01-03,1970-01-09,\n"
  + "s4,A,H,1971-01-01,,\n"
  + "s5,A,H,1970-01-04,,1970-01-04"

test "the fast reader handles a good file itself, wherever it's split" {
  expect read_fast(input_of(awkward), 30, each(1..awkward.size + 1))
    == read_in_order(awkward, 30).census()
}

test "a serial that's repeated in another piece is refused" {
  input = input_of(awkward + "\ns1,C,J,1970-01-01,,")
  expect read_census(input, 30, each(1, 50, 1000)) fails BadRecord {
    line: 9,
    problem: :repeated_serial(2),
  }
}

test "a byte-order mark at the start of a piece stays in its cell" {
  input = "batch,serial,hall,installed,removed,failed\n\u{feff}A,s1,H,1970-01-01,,\n"
  expect read_census(input_of(input), 30, 1).totals.batches[0].name == "\u{feff}A"
}

fn outcome(reading: fn() -> Census fails BadRecord | io.Error) -> (Census?, BadRecord?) {
  drives = reading() catch BadRecord(e) { return (none, e) }
  (drives, none)
}

test "both readers agree on a file with any one byte changed, or cut short" {
  stretch = each(1, 70, 1000)
  new_byte = each<u8?>(none, '"', ',', '\n', '\r', ' ', '1', 0xff)
  for at in 0..awkward.size {
    var input = copy awkward.bytes
    if new_byte is some(byte) { input[at] = byte } else { input.truncate(at) }
    expect outcome(() => read_census(input_of(input), 30, stretch))
      == outcome(() => read_in_order(input, 30).census())
  }
}
