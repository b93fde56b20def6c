// Reads a block's dates with vectors, and turns them into periods of service.
part calendar

import masks
import time { Date }
import cpu/simd
import cpu/simd512
import ./cells { Column, Offset, Offsets, block_rows, rows_where }
import ./input { InDoubt }
import ./lane_sums { Packed }
import ./scope { Scope }
import ./service { Dates, Status }

// An empty cell is read as the day after the calendar ends.
const no_day = 2_932_897

// A day number for each row of a block.
pub type DayColumn = [i32; block_rows]

// The vector code gives this for whatever isn't simply a date.
const unread = -1_000_000

const date_size = 10
const lanes = 16

// Whether this is `unread`, or the date that follows an offset.
spec fn is_day_after(day: i32, text: [u8], before: Offset) -> Bool {
  opaque
  start = Int(before) + 1
  day == unread
    or (start + date_size <= text.size and is_day_of(Int(day), text[start..start + date_size]))
}

// Reads the dates that follow the first `count` offsets, and perhaps some after those.
inline fn read_after(text: [u8], before: Offsets, count: Int, edit days: DayColumn) {
  claim every row in 0..min(count, block_rows) { is_day_after(days[row], text, before[row]) }

  (at_year, at_middle, at_end) = (text[1..], text[5..], text[7..])
  for first in 0..block_rows by lanes {
    if first >= count { break }
    var year_text = [u32(0); lanes], middle = [u32(0); lanes], end = [u32(0); lanes]
    for k in 0..lanes { year_text[k] = at_year.load_le32(Int(before[first + k])) }
    for k in 0..lanes { middle[k] = at_middle.load_le32(Int(before[first + k])) }
    for k in 0..lanes { end[k] = at_end.load_le32(Int(before[first + k])) }
    for k in 0..lanes { days[first + k] = day_from(year_text[k], middle[k], end[k]) }
  }
}

// Whether this is the date in a cell, or `no_day` for an empty one.
spec fn is_day_in(day: i32, cell: [u8]) -> Bool {
  opaque
  text = cells.content_of(cell)
  if text.size == 0 { day == no_day } else { is_day_of(Int(day), text) }
}

fn day_in(cell: [u8]) -> i32 {
  claim if succeeds { is_day_in(result, cell) }

  text = cells.content(cell)
  if text.is_empty() { return no_day }
  i32((Date.parse(text) else fail InDoubt {}).day_number())
}

// Reads the rows whose bits are set. Most drives have no date of removal or failure, so those that
// do are packed together.
inline fn read_some(column: Column, dated: u64, edit days: DayColumn) {
  claim every row in 0..block_rows {
    if has_bit(dated, row) {
      is_day_after(days[row], column.text, column.before[row])
    } else {
      days[row] == no_day
    }
  }

  var before: Offsets = [0; block_rows]
  var rows = [u8(0); block_rows]
  var found: DayColumn = [0; block_rows]
  var rest = dated, count: Size = 0
  while rest != 0 {
    invariant count <= block_rows
    invariant every row in 0..block_rows {
      if has_bit(rest, row) { has_bit(dated, row) }
    }

    invariant every n in 0..count {
      has_bit(dated, Int(rows[n])) and before[n] == column.before[Int(rows[n])]
    }

    invariant every row in 0..block_rows {
      if has_bit(dated, row) and not has_bit(rest, row) {
        any n in 0..count { rows[n] == row }
      }
    }

    row = masks.first_set_bit(rest)
    (rows[count], before[count]) = (u8(row), column.before[row])
    rest = masks.clear_first_set_bit(rest)
    count += 1
  }

  read_after(column.text, before, count, edit found)
  for k in 0..block_rows { days[k] = no_day }
  for n in 0..count {
    invariant every row in 0..block_rows { has_bit(dated, row) or days[row] == no_day }
    invariant every done in 0..n {
      is_day_after(days[Int(rows[done])], column.text, before[done])
    }

    days[Int(rows[n])] = found[n]
  }
}

pub simd fn read_column(column: Column, edit days: DayColumn) {
  // Each row gets the date in its cell. So a cell that's neither empty nor a date raises a doubt.
  claim every row in 0..block_rows {
    if succeeds and column.has(row) { is_day_in(days[row], column.cell(row)) }
  }

  simd512.enable()
  simd.enable_gathers()
  var spans = [i32(0); block_rows]
  for k in 0..block_rows { spans[k] = i32(column.after[k]) - i32(column.before[k]) }
  dated = rows_where(k => spans[k] == date_size + 1)
  filled = rows_where(k => spans[k] != 1)
  if dated == u64.max_value() {
    read_after(column.text, column.before, block_rows, edit days)
  } else {
    read_some(column, dated, edit days)
  }

  prove every row in 0..block_rows {
    if has_bit(dated, row) {
      is_day_after(days[row], column.text, column.before[row])
    } else {
      days[row] == no_day
    }
  }

  var odd = (filled & ~dated) | rows_where(k => days[k] == unread)
  prove every row in 0..block_rows {
    if column.has(row) and not has_bit(odd, row) { is_day_in(days[row], column.cell(row)) }
  } by {
    prove days[row] != unread and (has_bit(dated, row) or not has_bit(filled, row))
    bare_date(days[row], column.cell(row))
  }

  while odd != 0 {
    invariant every row in 0..block_rows {
      if column.has(row) and not has_bit(odd, row) { is_day_in(days[row], column.cell(row)) }
    }

    row = masks.first_set_bit(odd)
    days[row] = day_in(column.cell(row))
    odd = masks.clear_first_set_bit(odd)
  }
}

// The three columns of dates in a block.
pub data BlockDates {
  installed: DayColumn = [0; block_rows],
  removed: DayColumn = [0; block_rows],
  failed: DayColumn = [0; block_rows],
}

// Whether a row holds these dates.
spec fn BlockDates.has(self, row: Int, dates: Dates) -> Bool {
  0 <= row < block_rows
    and @installed[row] == dates.installed
    and @removed[row] == (dates.removed else no_day)
    and @failed[row] == (dates.failed else no_day)
}

// Moves each failure that was logged late to the day of removal. Returns how many of the first
// `size` drives had one, and were removed within the scope.
pub simd fn BlockDates.backdate(edit self, scope: Scope, size: Size) -> Int {
  require 0 < size <= block_rows

  // Each drive gets just the dates that the plain reader gives it.
  claim every row in 0..block_rows {
    every dates: Dates {
      if (old self).has(row, dates) { @has(row, dates.backdated(scope.lag)) }
    }
  }

  // So that `serve` has the same doubts, every row keeps its first and last days.
  claim every row in 0..block_rows {
    @installed[row] == (old self).installed[row]
      and min(@removed[row], @failed[row]) == min((old self).removed[row], (old self).failed[row])
  }

  simd512.enable()
  lag = i32(scope.lag)
  var failed: DayColumn = [0; block_rows]
  for k in 0..block_rows {
    // Near the calendar's end, an empty cell would otherwise be within the lag.
    deadline = min(@removed[k], no_day - 1 - lag) + lag
    failed[k] = if @failed[k] <= deadline { min(@failed[k], @removed[k]) } else { @failed[k] }
  }

  (first_day, today) = (first_day_of(scope), i32(scope.as_of))
  logged_late =
    rows_where(k => (failed[k] != @failed[k]) & (first_day <= failed[k]) & (failed[k] <= today))
  @failed = failed
  count_among(logged_late, size)
}

// Writes each drive's packed service, or 0 if it was installed after the scope. Returns how many of
// the first `size` drives retired and then failed, both within the scope.
pub simd fn BlockDates.serve(
  self,
  scope: Scope,
  size: Size,
  edit services: [Packed; block_rows],
) -> Int {
  require 0 < size <= block_rows

  // Each drive gets just the service that the plain reader gives it.
  claim every row in 0..block_rows {
    every dates: Dates {
      if succeeds and @has(row, dates) {
        dates.are_in_order() and match dates.service(scope.as_of) {
          some(drive) => services[row] == lane_sums.pack(drive)
          none => services[row] == 0
        }
      }
    }
  }

  // A drive only counts as failed if it has failed, and wasn't removed before that day.
  claim every row in 0..block_rows {
    if succeeds and services[row] & 3 == code(:failed) {
      @failed[row] <= min(@removed[row], scope.as_of)
    }
  }

  // It gives up exactly if a drive has no date of installation, or an earlier end.
  claim fails == any row in 0..block_rows {
    @installed[row] >= no_day or min(@removed[row], @failed[row]) < @installed[row]
  }

  simd512.enable()
  today = i32(scope.as_of)
  if rows_where(k => min(min(@removed[k], @failed[k]), no_day - 1) < @installed[k]) != 0 {
    fail InDoubt {}
  }

  var packed = [u32(0); block_rows]
  for k in 0..block_rows {
    last_day = min(min(@removed[k], @failed[k]), today)
    ending = if @removed[k] == last_day { code(:retired) } else { code(:running) }
    status = if @failed[k] == last_day { code(:failed) } else { ending }
    days = u32(max(last_day - @installed[k] + 1, 0))
    packed[k] = if days == 0 { 0 } else { (days << 2) | status }
  }

  for k in 0..block_rows { services[k] = packed[k] }
  first_day = first_day_of(scope)
  failed_after_removal =
    rows_where(k => (first_day <= @removed[k]) & (@removed[k] < @failed[k]) & (@failed[k] <= today))
  count_among(failed_after_removal, size)
}

inline fn first_day_of(scope: Scope) -> i32 {
  if scope.since is some(day) { i32(day) } else { i32.min_value() }
}

// Returns how many of the first `size` rows have their bits set.
inline fn count_among(rows: u64, size: Size) -> Int { (rows <<% (block_rows - size)).count_ones() }

inline fn code(status: Status) -> u32 { u32(Int(status)) }
