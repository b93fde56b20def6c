import io
import sim
import time { Date }
import ./columns { each_column }
import ./records { BadRecord, read_in_order }

const header = "serial,batch,hall,installed,removed,failed\n"

fn input_of(bytes: [u8]) -> Input { :bytes(copy bytes) }

const awkward = header
  + "s1,A,H,1970-01-01,,1970-01-10\r\n"
  + "s2,\"B,\n\"\"b\"\"\",H,1970-01-02,1970-01-05,1970-01-06\n\n"
  + "s3,A,Hé,1970-01-03,1970-01-09,\n"
  + "s4,A,H,1971-01-01,,\n"
  + "s5,A,H,1970-01-04,,1970-01-04"

test "the fast reader handles a good file itself, wherever it's split" {
  expect read_fast(input_of(awkward), 30, each(1..awkward.size + 1))
    == read_in_order(awkward, 30).census()
}

test "a serial that's repeated in another piece is refused" {
  input = input_of(awkward + "\ns1,C,J,1970-01-01,,")
  expect read_census(input, 30, each(1, 50, 1000)) fails BadRecord {
    line: 9,
    problem: :repeated_serial(2),
  }
}

test "a byte-order mark at the start of a piece stays in its cell" {
  input = "batch,serial,hall,installed,removed,failed\n\u{feff}A,s1,H,1970-01-01,,\n"
  expect read_census(input_of(input), 30, 1).totals.batches[0].name == "\u{feff}A"
}

fn outcome(reading: fn() -> Census fails BadRecord | io.Error) -> (Census?, BadRecord?) {
  drives = reading() catch BadRecord(e) { return (none, e) }
  (drives, none)
}

test "both readers agree on a file with any one byte changed, or cut short" {
  stretch = each(1, 70, 1000)
  new_byte = each<u8?>(none, '"', ',', '\n', '\r', ' ', '1', 0xff)
  for at in 0..awkward.size {
    var input = copy awkward.bytes
    if new_byte is some(byte) { input[at] = byte } else { input.truncate(at) }
    expect outcome(() => read_census(input_of(input), 30, stretch))
      == outcome(() => read_in_order(input, 30).census())
  }
}

test "different serials with one fingerprint are told apart, and don't hide a repeat" {
  alike: List<Text> = ["SN000465192", "SN001091840"]
  var hashes = [u64(0); block_rows]
  each_column(alike, column => serials.hash_column(column, edit hashes))
  expect serials.fingerprint(hashes[0]) == serials.fingerprint(hashes[1])

  stretch = each(1, 1000)
  input = header + alike.map(serial => "{serial},A,H,1970-01-01,,\n").join("")
  expect read_fast(input_of(input), 30, stretch) == read_in_order(input, 30).census()
  expect read_fast(
    input_of(input + "\" {alike[1]}\",A,H,1970-01-01,,"),
    30,
    stretch,
  ) fails InDoubt {}
}

fn any_spelling(text: Str) -> Text {
  quoted = "\"{text.replace("\"", "\"\"")}\""
  if text.bytes.any(byte => byte is '"' | ',' | '\n') { return quoted }
  sim.one_of<Text>([text, text, text, quoted, " {text}", "{text}\t", "\" {text} \""])
}

fn any_date_from(day: Int) -> Text {
  if Sim.below(3) > 0 { "" } else { "{Date.from_day_number(day + Sim.below(900))}" }
}

fn any_cell(column: Str, row: Int, installed: Int) -> Text {
  any_spelling(match column {
    "serial" => "{sim.one_of(["", "SN00000", "a long serial, no. "])}{row}"
    "installed" => "{Date.from_day_number(installed)}"
    "removed" | "failed" => any_date_from(installed)
    "note" => sim.one_of<Text>(["", "", "one, two", "a\nb,\"c\"\n", "é".repeat(70)])
    else =>
      sim.one_of<Text>(["a", "b", "eight ch", "nine char", "é \"q\"", "more than sixteen bytes"])
  })
}

fn any_export(rows: Int) -> Text {
  var unused: List<Text> = ["serial", "batch", "hall", "installed", "removed", "failed", "note"]
  columns = List.filled_by(unused.size, _ => unused.swap_remove(Sim.below(unused.size)))
  ending = sim.one_of(["\n", "\r\n"])
  var text = columns.join(",")
  for row in 0..rows {
    installed = Sim.below(3000)
    text += ending.repeat(1 + Int(Sim.below(50) == 0))
    text += columns.map(column => any_cell(column, row, installed)).join(",")
  }

  text + sim.one_of(["", ending])
}

test "the fast reader handles any good export itself, as the plain one does" (rows: u8) {
  text = any_export(rows)
  stretch = sim.one_of([200, 3000, piece_bytes])
  expect read_fast(input_of(text), 2800, stretch) == read_in_order(text, 2800).census()
}

test "both readers agree on an export with a byte changed" (rows: u8) {
  var input = any_export(rows).into_bytes()
  input[Sim.below(input.size)] = sim.one_of<u8>(['"', ',', '\n', '\r', ' ', '1', '-', 0, 0xff])
  stretch = sim.one_of([200, 3000, piece_bytes])
  expect outcome(() => read_census(input_of(input), 2800, stretch))
    == outcome(() => read_in_order(input, 2800).census())
}
