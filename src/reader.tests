import io
import sim
import system { FakeDisk }
import tasks
import time { Date, DayNumber }
import ./columns { each_column }
import ./day_by_day {
  Drive, Offset, Soon, Swap, counted_carried, counted_totals, drives_of, edges, file_of, flattened,
}
import ./files { header }
import ./fleets { Name }
import ./records { BadRecord, census_of, read_in_order }
import ./service { LogLag }
import ./totals { Tally }

const to_day_30 = Scope { as_of: 30 }
const to_day_3200 = Scope { as_of: 3200 }

fn input_of(bytes: [u8]) -> Input { :bytes(copy bytes) }

const awkward = header
  + "s1,A,H,1970-01-01,,1970-01-10\r\n"
  + "s2,\"B,\n\"\"b\"\"\",H,1970-01-02,1970-01-05,1970-01-06\n\n"
  + "s3,A,Hé,1970-01-03,1970-01-09,\n"
  + "s4,A,H,1971-01-01,,\n"
  + "s5,A,H,1970-01-04,,1970-01-04"

test "the fast reader handles a good file itself, wherever it's split" {
  expect read_fast(input_of(awkward), to_day_30, each(1..awkward.size + 1))
    == read_in_order(awkward, to_day_30).census()
}

test "a serial that's repeated in another piece is refused" {
  input = input_of(awkward + "\ns1,C,J,1970-01-01,,")
  expect read_census(input, to_day_30, each(1, 50, 1000)) fails BadRecord {
    line: 9,
    problem: :repeated_serial(2),
  }
}

test "a byte-order mark at the start of a piece stays in its cell" {
  input = "batch,serial,hall,installed,removed,failed\n\u{feff}A,s1,H,1970-01-01,,\n"
  expect read_census(input_of(input), to_day_30, 1).totals.batches[0].name == "\u{feff}A"
}

fn outcome(reading: fn() -> Census fails BadRecord | io.Error) -> (Census?, BadRecord?) {
  drives = reading() catch BadRecord(e) { return (none, e) }
  (drives, none)
}

test "both readers agree on a file with any one byte changed, or cut short" {
  stretch = each(1, 70, 1000)
  new_byte = each<u8?>(none, '"', ',', '\n', '\r', ' ', '1', 0xff)
  for at in 0..awkward.size {
    var input = copy awkward.bytes
    if new_byte is some(byte) { input[at] = byte } else { input.truncate(at) }
    expect outcome(() => read_census(input_of(input), to_day_30, stretch))
      == outcome(() => read_in_order(input, to_day_30).census())
  }
}

// These serials have the same fingerprint as each other, but aren't the same.
const look_alikes: List<Text> = ["SN000465192", "SN001091840"]

test "different serials with one fingerprint are told apart, and don't hide a repeat" {
  var hashes = [u64(0); block_rows]
  each_column(look_alikes, column => serials.hash_column(column, edit hashes))
  expect serials.fingerprint(hashes[0]) == serials.fingerprint(hashes[1])

  stretch = each(1, 1000)
  input = header + look_alikes.map(serial => "{serial},A,H,1970-01-01,,\n").join("")
  expect read_fast(input_of(input), to_day_30, stretch) == read_in_order(input, to_day_30).census()
  expect read_fast(
    input_of(input + "\" {look_alikes[1]}\",A,H,1970-01-01,,"),
    to_day_30,
    stretch,
  ) fails InDoubt {}
}

// Unicode has no spaces after U+3000.
const all_spaces: List<Char> = List
  .filled_by(0x3001, code => Char.of(u32(code)) else 'x')
  .filter(char => char.is_space() and char is not '\n' | '\r')

fn any_spelling(text: Str) -> Text {
  quoted = "\"{text.replace("\"", "\"\"")}\""
  if text.bytes.any(byte => byte is '"' | ',' | '\n') { return quoted }
  space = sim.one_of([' ', '\t', sim.one_of(all_spaces)])
  sim.one_of<Text>([
    text,
    text,
    text,
    quoted,
    "{space}{text}",
    "{text}{space}",
    "\"{space}{text}{space}\"",
  ])
}

fn any_date_from(day: Int) -> Text {
  if Sim.below(3) > 0 { "" } else { "{Date.from_day_number(day + Sim.below(900))}" }
}

fn any_cell(column: Str, row: Int, installed: Int) -> Text {
  any_spelling(match column {
    "serial" => "{sim.one_of(["", "SN00000", "a long serial, no. "])}{row}"
    "installed" => "{Date.from_day_number(installed)}"
    "removed" | "failed" => any_date_from(installed)
    "note" => sim.one_of<Text>(["", "", "one, two", "a\nb,\"c\"\n", "é".repeat(70)])
    else =>
      sim.one_of<Text>(["a", "b", "eight ch", "nine char", "é \"q\"", "more than sixteen bytes"])
  })
}

fn any_export(rows: Int) -> Text {
  var unused: List<Text> = ["serial", "batch", "hall", "installed", "removed", "failed", "note"]
  columns = List.filled_by(unused.size, _ => unused.swap_remove(Sim.below(unused.size)))
  ending = sim.one_of(["\n", "\r\n"])
  var text = columns.map(any_spelling).join(",")
  for row in 0..rows {
    installed = Sim.below(3000)
    text += ending.repeat(1 + Int(Sim.below(50) == 0))
    text += columns.map(column => any_cell(column, row, installed)).join(",")
  }

  text + sim.one_of(["", ending])
}

test "the fast reader handles any good export itself, as the plain one does" (rows: u8) {
  text = any_export(rows)
  stretch = sim.one_of([200, 3000, piece_bytes])
  expect read_fast(input_of(text), to_day_3200, stretch)
    == read_in_order(text, to_day_3200).census()
}

test "both readers agree on an export with a byte changed" (rows: u8) {
  var input = any_export(rows).into_bytes()
  input[Sim.below(input.size)] = sim.one_of<u8>(['"', ',', '\n', '\r', ' ', '1', '-', 0, 0xff])
  stretch = sim.one_of([200, 3000, piece_bytes])
  expect outcome(() => read_census(input_of(input), to_day_3200, stretch))
    == outcome(() => read_in_order(input, to_day_3200).census())
}

test "an export with any stretch wiped is refused, and never read without those rows" (rows: u8) {
  var input = any_export(rows).into_bytes()
  start = Sim.below(input.size)
  end = min(start + 1 + Sim.below(sim.one_of([1, 500])), input.size)
  input[start..end].fill(sim.one_of<u8>([0, 0xff]))
  stretch = sim.one_of([200, 3000, piece_bytes])
  expect read_census(input_of(input), to_day_3200, stretch) fails BadRecord { .. }
}

test "the fast reader's totals are those of counting a day at a time" (
  drives: List<Drive>,
  as_of: Offset,
) {
  text = file_of(drives)
  census = read_fast(input_of(text), Scope { as_of }, sim.one_of([40, piece_bytes]))
  expect flattened(census.totals) == counted_totals(drives, as_of)
  expect census.counts.installed_later == drives.count(drive => drive.installed > as_of)
}

fn period_of(drives: [Drive], since: DayNumber, as_of: DayNumber, lag: LogLag = 0) -> Census {
  read_fast(input_of(file_of(drives)), Scope { as_of, since, lag }, sim.one_of([40, piece_bytes]))
}

fn expect_plain_period(drives: [Drive], since: DayNumber, as_of: DayNumber, lag: LogLag = 0) {
  census = period_of(drives, since, as_of, lag)
  expect flattened(census.totals) == counted_totals(drives, as_of, since, lag)
  expect flattened(census.totals, is_carried: true) == counted_carried(drives, as_of, since, lag)
  expect flattened(census.earlier) == counted_totals(drives, since - 1, lag: lag)
  expect census == census_of(file_of(drives), Scope { as_of, since, lag })
}

test "the fast reader's period is that of the plain one, and of counting a day at a time" (
  drives: List<Drive>,
  a: Offset,
  b: Offset,
) {
  expect_plain_period(drives, min(a, b), max(a, b))
}

type Young = Int where 0 <= it <= 100

test "a period may cut through drives' first months anywhere" (
  rows: List<(Name, Young, Young?, Young?)>,
  since: Young,
  days: Young,
) {
  drives = rows.map(((batch, installed, removed_at, failed_at)) => {
    Drive { batch, hall: :a, installed, removed_at, failed_at }
  })

  expect_plain_period(drives, since, since + days)
}

test "a period may start beside any band's edge, and beside any drive's last day" {
  since: Offset = each(edges) + each(-1, 0, 1)
  var drives = List<Drive>()
  for last in [max(since - 1, 0), since, since + 1] {
    drive = Drive { batch: :a, hall: :a, installed: 0, removed_at: last, failed_at: none }
    drives.push(Drive { ..drive, hall: if last < since { :a } else { :b } })
    drives.push(Drive { ..drive, batch: :b, hall: :c, failed_at: last })
    drives.push(Drive { ..drive, batch: :c, hall: :c, failed_at: last + 1 })
    drives.push(Drive { ..drive, hall: :c, installed: last, removed_at: none })
  }

  expect_plain_period(drives, since, since + 1)
}

test "a period may start on the calendar's first day, or its last" {
  text = header + "s1,A,H,0000-01-01,,\ns2,B,J,0000-01-01,,0000-01-01\ns3,C,H,9999-12-31,,\n"
  since = each<DayNumber>(-719_528, -719_527, 2_932_896)
  scope = Scope { as_of: 2_932_896, since }
  expect read_fast(input_of(text), scope, 40) == census_of(text, scope)
}

test "the two parts of a period add up to the whole, wherever it's split" (
  drives: List<Drive>,
  days: [Offset; 3],
) {
  sorted = days.sorted()
  (since, split, as_of) = (sorted[0], sorted[1], sorted[2] + 1)
  var both = flattened(period_of(drives, since, split).totals)
  for key, tally in flattened(period_of(drives, split + 1, as_of).totals) {
    both.get_or_insert(key, Tally {}).add(tally)
  }

  expect both == flattened(period_of(drives, since, as_of).totals)
}

test "with a lag, the fast reader agrees with the plain one, and with counting a day at a time" (
  swaps: List<Swap>,
  since: Soon,
  days: Soon,
  lag: Soon,
) {
  (drives, as_of) = (drives_of(swaps), since + days)
  expect_plain_period(drives, since, as_of, lag)
  text = file_of(drives)
  scope = Scope { as_of, lag }
  expect read_fast(input_of(text), scope, 40) == census_of(text, scope)
}

test "a period that's split before a failure is logged has it in the part with the removal" {
  drives = [Drive { batch: :a, hall: :a, installed: 0, removed_at: 6, failed_at: 9 }]
  split = each(4..=10)
  (first, second) = (period_of(drives, 2, split, 3), period_of(drives, split + 1, 20, 3))
  expect (first.counts.logged_late, second.counts.logged_late)
    == if split < 6 { (0, 1) } else { (1, 0) }

  var both = flattened(first.totals)
  for key, tally in flattened(second.totals) { both.get_or_insert(key, Tally {}).add(tally) }
  expect both == flattened(period_of(drives, 2, 20, 3).totals)
  expect both.values() == [Tally { days: 5, failures: 1 }]
}

test "an empty cell isn't a failure logged late, even at the calendar's end" {
  text = header
    + "s1,A,H,9999-01-01,9999-12-31,\ns2,A,H,9999-01-01,9999-10-03,\ns3,A,H,9999-01-01,,\n"
    + "s4,B,H,9999-01-01,9999-12-30,9999-12-31\n"
  lag = each<LogLag>(1, 90)
  scope = Scope { as_of: 2_932_896, lag }
  census = read_fast(input_of(text), scope, 40)
  expect census.totals.batches.map(batch => batch.placements[0].total().failures) == [0, 1]
  expect census == census_of(text, scope)
}

test "each drive that's logged late is counted once, however full the last block is" {
  drive = Drive { batch: :a, hall: :a, installed: 0, removed_at: 6, failed_at: 7 }
  count = each(1, block_rows - 1, block_rows, block_rows + 1)
  text = file_of(List.filled(count, drive))
  expect read_fast(input_of(text), Scope { as_of: 30, lag: 1 }, piece_bytes).counts.logged_late
    == count
}

test "a row is checked however long before the period its drive was gone" {
  rows = "s1,A,H,1960-01-01,1960-02-01,\n"
    + each("s1,B,J,1950-01-01,1950-02-01,", "s2,A,H,1960-01-02,1960-01-01,")
  expect read_census(input_of(header + rows), Scope { as_of: 30, since: 20 }) fails BadRecord {
    line: 3,
    ..,
  }
}

test "how its cells are spaced or quoted doesn't change what either reader makes of a file" (
  drives: List<Drive>,
  as_of: Offset,
) {
  bare = file_of(drives)
  spaced = bare.trim().lines().map(line => line.split(',').map(any_spelling).join(",")).join("\n")
  scope = Scope { as_of }
  expect read_in_order(spaced, scope).census() == read_in_order(bare, scope).census()
  expect read_fast(input_of(spaced), scope, 200) == read_in_order(bare, scope).census()
}

fn rows_with(serials: [Text]) -> Text {
  serials.map(serial => "{serial},A,H,1970-01-01,,\n").join("")
}

test "a repeat is refused in any two rows, however they're written or split" (
  size: u8,
  a: u8,
  b: u8,
) {
  prefix = sim.one_of(["", "SN00000", "a long serial, no. "])
  var serials = look_alikes + List.filled_by(size, n => "{prefix}{n}")
  serials.insert(Int(b) % (serials.size + 1), copy serials[Int(a) % serials.size])
  text = header + rows_with(serials.map(any_spelling))
  expect read_census(input_of(text), to_day_30, sim.one_of([
    30,
    2000,
    piece_bytes,
  ])) fails BadRecord { problem: :repeated_serial(_), .. }
}

test "a false match that's looked at first doesn't hide a repeat" {
  // Matches come in the order of their fingerprints, so some of these come after the false one.
  repeated = "s{each(0..8)}"
  text = header + rows_with(look_alikes + [repeated, repeated])
  expect read_fast(input_of(text), to_day_30, each(1, 1000)) fails InDoubt {}
}

test "a note that looks like rows isn't read as drives, wherever the file is split" {
  fake_rows = "\nf1,A,H,1970-01-01,,1970-01-02,\n".repeat(each(1, 2))
  text = "serial,batch,hall,installed,removed,failed,note\n"
    + "s1,A,H,1970-01-01,,,\"{fake_rows}\"\ns2,A,H,1970-01-01,,,\"{fake_rows}f2,A,H,1970-01-01,,,\"\n"
  placement = read_fast(input_of(text), to_day_30, each(1..80)).totals.batches[0].placements[0]
  expect (placement.drives, placement.total().failures) == (2, 0)
}

test "a file with thousands of names, and a placement that fills its sums, gets the plain totals" {
  rows = List.filled_by(4500, n => {
    (batch, hall) = if n % 3 == 0 { (n, n % 70) } else { (1, 1) }
    "{n},b{batch},h{hall},{Date.from_day_number(n % 2600)},,{if n % 7 == 0 { "1977-03-01" } else { "" }}\n"
  })

  text = header + rows.join("")
  expect read_fast(input_of(text), to_day_3200, 20_000) == read_in_order(text, to_day_3200).census()
  scope = Scope { as_of: 3200, since: 2620 }
  expect read_fast(input_of(text), scope, 20_000) == census_of(text, scope)
}

fn disk_with(contents: Str) -> FakeDisk {
  var disk = FakeDisk.new()
  disk.files["fleet.csv"] = copy contents.bytes
  disk
}

test "the cores may take the pieces in any order" {
  with Fs, Disk, FileInfo, FileControl = disk_with(awkward) {
    input = Input.open("fleet.csv")
    expect input is :file(_, _)
    expect simulate(only: [], () => read_fast(input, to_day_30, 40))
      == read_in_order(awkward, to_day_30).census()
  }
}

test "the cores may take the pieces in any order for a period" {
  with Fs, Disk, FileInfo, FileControl = disk_with(awkward) {
    input = Input.open("fleet.csv")
    scope = Scope { as_of: 30, since: 4 }
    expect simulate(only: [], () => read_fast(input, scope, 40)) == census_of(awkward, scope)
  }
}

test "the cores may take the pieces in any order with a lag" {
  with Fs, Disk, FileInfo, FileControl = disk_with(awkward) {
    input = Input.open("fleet.csv")
    scope = Scope { as_of: 30, since: 4, lag: 1 }
    census = simulate(only: [], () => read_fast(input, scope, 40))
    expect census == census_of(awkward, scope) and census.counts.logged_late == 1
  }
}

test "a disk that fails gives an error, and never wrong totals or a missed repeat" {
  text = awkward + each("", "\ns1,C,J,1970-01-01,,")
  with Fs, Disk, FileInfo, FileControl = disk_with(text) {
    found = simulate(
      () => outcome(() => read_census(Input.open("fleet.csv"), to_day_30, 40))
    ) catch io.Error(_) {
      return
    }

    expect found == outcome(() => read_in_order(text, to_day_30).census())
  }
}

test "a file that's cut short once it's open isn't made up from what's in the buffer" {
  with Fs, Disk, FileInfo, FileControl = disk_with(awkward) {
    input = Input.open("fleet.csv")
    size = each(header.size, 100, awkward.size - 1)
    io.open_to_write("fleet.csv").resize(size)
    expect read_fast(input, to_day_30, 40) fails InDoubt {}
    expect read_census(input, to_day_30, 40) fails io.Error { reason: :changed, .. }
  }
}

// Writes over the file where it is, as `export > fleet.csv` does.
fn rewrite(contents: [u8]) {
  _ = tasks.sleep(1s)
  file = io.open_to_write("fleet.csv")
  file.resize(0)
  file.write_at(0, contents)
}

test "a file that's rewritten once it's open isn't read up to its old size" {
  old_rows = header + "s1,A,H,1970-01-01,,"
  with Fs, Disk, FileInfo, FileControl = disk_with(old_rows) {
    input = Input.open("fleet.csv")
    rewrite(header + "s2,B,H,1970-01-01,,1970-01-10\n")
    expect read_census(input, to_day_30) fails io.Error { reason: :changed, .. }
  }
}
