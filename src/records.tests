import sim
import ./files { header }
import ./reader
import ./totals { Tally, Totals }

// Day 30 is 1970-01-31. The fast reader has the first try, as it does in the program.
fn totals_of(input: [u8]) -> Totals {
  reader.read_census(:bytes(copy input), Scope { as_of: 30 }).totals
}

fn refusal(input: [u8]) -> Text {
  _ = totals_of(input) catch BadRecord(e) { return e.message() }
  "accepted"
}

test "columns are found by name, whatever the quoting, spacing and line endings" {
  plain = totals_of(header + "s1,A,H,1970-01-01,,1970-01-10\ns2,A,H,1970-01-22,,\n")
  expect plain.batches[0].placements[0].total() == Tally { days: 20, failures: 1 }
  expect plain == totals_of(
    "\u{feff}failed, hall,note,batch,serial,removed,installed\r\n"
      + "1970-01-10 ,H,\"a,\nb\",\"A\",s1,,1970-01-01\r\n\r\n ,H ,, A,s2,\"\",1970-01-22"
  )
}

table Damaged | row: Str                       | reason: Str {
  no_serial   | ",A,H,1970-01-01,,"            | "serial is empty"
  no_batch    | "s2, ,H,1970-01-01,,"          | "batch is empty"
  no_hall     | "s2,A,,1970-01-01,,"           | "hall is empty"
  no_start    | "s2,A,H,,,"                    | "installed is empty"
  no_such_day | "s2,A,H,1970-02-29,,"          | "installed isn't a date of the form YYYY-MM-DD"
  bad_removed | "s2,A,H,1970-01-01,NULL,"      | "removed isn't a date of the form YYYY-MM-DD"
  cut_short   | "s2,A,H,1970-01-01,,1970-01-1" | "failed isn't a date of the form YYYY-MM-DD"
  repeated    | " s1,B,J,1999-01-01,,"         | "the same serial is on line 2"
}

test "a damaged row is refused, with its line" {
  damaged = each(Damaged.all)
  expect refusal("{header}s1,A,H,1970-01-01,,\n{damaged.row}\n") == "line 3: {damaged.reason}"
}

test "dates out of order are refused, even after the report's date" {
  dates = each("1970-01-02,1970-01-01,", "1970-01-02,,1970-01-01", "1999-01-02,,1999-01-01")
  expect totals_of("{header}s,A,H,{dates}") fails BadRecord {
    line: 2,
    problem: :ends_before_installed,
  }
}

test "a file that isn't the right CSV is refused" {
  expect refusal("") == "line 1: the header has no column called serial"
  expect refusal("serial,batch,hall,installed,removed\n")
    == "line 1: the header has no column called failed"
  expect totals_of(header + each("s,A,H,1970-01-01,", "s,A,H,1970-01-01,,,")) fails BadRecord {
    line: 2,
    problem: :bad_csv(:wrong_cell_count),
  }

  expect totals_of(header + "\"s,A,H,1970-01-01,,\n") fails BadRecord {
    line: 2,
    problem: :bad_csv(:unclosed_quote),
  }

  expect refusal(concat([header, "s,A", [u8(0xff)], ",H,1970-01-01,,"]))
    == "line 2: the text isn't UTF-8"
}

test "a header with two columns called failed is refused, however they're spaced" {
  text = "serial,batch,hall,installed,removed,failed,{each("failed", " failed")}\n"
    + "s1,A,H,1970-01-01,,,1970-01-10\n"
  expect refusal(text) == "line 1: the header has more than one column called failed"
}

test "columns that aren't used may share a name" {
  text = "id,serial,batch,hall,installed,removed,failed,id\n7,s1,A,H,1970-01-01,,,8\n"
  expect refusal(text) == "accepted"
}

test "a header that follows blank lines is refused with its own line" {
  expect refusal("\n\r\nserial,batch\n") == "line 3: the header has no column called hall"
}

type Heading = serial | batch | hall | installed | removed | failed | note
type Extras = List<Heading> where it.size <= 3
type BlankLines = Int where 0 <= it <= 3

test "a header is refused, at its line, exactly if it repeats a column that's used" (
  extras: Extras,
  blank_lines: BlankLines,
) {
  var names = header.trim().split(',').map(name => copy name)
  for extra in extras {
    names.insert(Sim.below(names.size + 1), sim.one_of(["", " "]) + extra.name)
  }

  text = "\n".repeat(blank_lines) + names.join(",")
  if extras.all(extra => extra is :note) {
    expect refusal(text) == "accepted"
  } else {
    expect refusal(text).starts_with("line {blank_lines + 1}: ")
  }
}

test "rows that a crash has turned to zero bytes aren't skipped" {
  lost = "2,A,H,1970-01-01,,1970-01-10\ns3,A,H,1970-01-01,,1970-01-11\ns"
  text = header + "s1,A,H,1970-01-01,,\ns{"\u{0}".repeat(lost.size)}4,A,H,1970-01-01,,\n"
  expect refusal(text) == "line 3: there's a zero byte, so the file is damaged or isn't UTF-8"
}

test "a no-break space doesn't make a second batch, or hide a repeated serial" {
  first = header + "s1,A,H,1970-01-01,,\n"
  expect totals_of(first + "s2,A\u{a0},H,1970-01-01,,\n").batches.size == 1
  expect refusal(first + "s1\u{a0},A,H,1970-01-01,,\n") == "line 3: the same serial is on line 2"
  expect refusal(first + "s2,\u{a0},H,1970-01-01,,\n") == "line 3: batch is empty"
}

test "what came before a period is the census of the day before, if the calendar has one" {
  text = header + "s1,A,H,0000-01-01,,1970-01-10\ns2,B,H,1970-01-11,,\n"
  expect census_of(text, Scope { as_of: 30, since: 10 }).earlier
    == read_in_order(text, Scope { as_of: 9 }).totals()
  scope = Scope { as_of: 30, since: -719_528 }
  expect census_of(text, scope) == Census { ..census_of(text, Scope { as_of: 30 }), scope }
}
