import time { DayNumber }
import ./columns { each_column }
import ./service { Dates }

fn vector_day(text: [u8]) -> Int? {
  day = day_from(text.load_le32(0), text.load_le32(4), text.load_le32(6))
  if day == unread { none } else { Int(day) }
}

fn plain_day(text: [u8]) -> Int? { Date.parse(text).map(date => date.day_number()) }

test "the vector code agrees with the calendar on each month and day" {
  year = each("0000", "0001", "0100", "1900", "1969", "2000", "2023", "2024", "9999")
  for month in 0..20 {
    for day in 0..40 {
      text = "{year}-{month.zero_pad(2)}-{day.zero_pad(2)}"
      expect vector_day(text) == plain_day(text)
    }
  }
}

test "the vector code agrees with the calendar on the end of each February" {
  for year in 0..10_000 {
    for day in ["02-29", "03-01"] {
      text = "{year.zero_pad(4)}-{day}"
      expect vector_day(text) == plain_day(text)
    }
  }
}

test "the vector code agrees with the calendar when any one byte is changed" {
  for at in 0..date_size {
    for byte in 0..256 {
      var text = copy "2024-12-30".bytes
      text[at] = u8(byte)
      expect vector_day(text) == plain_day(text)
    }
  }
}

fn days_in(written: [Text]) -> List<Int> {
  var all = List<Int>(), days: DayColumn = [0; block_rows]
  each_column(written, column => {
    read_column(column, edit days)
    for day in days[..column.size] { all.push(day) }
  })

  all
}

test "a column may have any share of empty cells" {
  gap = each(1, 2, 5, 70)
  expect days_in(List.filled_by(150, n => if n % gap == 0 {
    "{Date.from_day_number(n)}"
  } else {
    ""
  })) == List.filled_by(150, n => if n % gap == 0 { n } else { no_day })
}

test "dates may have quotes and spaces, but nothing else" {
  expect days_in(["\"1970-01-02\"", " 1970-01-03\t", "\"\"", " ".repeat(10)])
    == [1, 2, no_day, no_day]
  expect days_in(["1970-01-02", each("1970-02-30", "1970-1-2", "1970-01-021")]) fails InDoubt {}
}

test "a block's services are the plain ones, for dates in every order" {
  days: List<DayNumber?> = [none, -719_528, 4, 5, 6, no_day - 1]
  as_of = each<DayNumber>(-719_528, 5, no_day - 1)
  for installed in days {
    for removed in days {
      for failed in days {
        block = BlockDates {
          installed: [i32(installed else no_day); block_rows],
          removed: [i32(removed else no_day); block_rows],
          failed: [i32(failed else no_day); block_rows],
        }

        var services: [Packed; block_rows] = [9; block_rows]
        dates = Dates { installed: installed else 0, removed, failed }
        if installed is none or not dates.are_in_order() {
          expect block.serve(Scope { as_of }, 3, edit services) fails InDoubt {}
          continue
        }

        drive = dates.service(as_of)
        is_late = drive?.status == :retired and (failed else no_day) <= as_of
        expect block.serve(Scope { as_of }, 3, edit services) == 3 * Int(is_late)
        expect services[2] == (drive.map(one => lane_sums.pack(one)) else 0)
      }
    }
  }
}
