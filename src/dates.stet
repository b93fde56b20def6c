// Reads a block's dates with vectors, and turns them into periods of service.
import masks
import time { Date, DayNumber }
import cpu/simd
import cpu/simd512
import ./cells { Column, Offsets, block_rows, rows_where }
import ./input { InDoubt }
import ./lane_sums { Packed }
import ./service { Dates, Status }

// An empty cell is read as the day after the calendar ends.
const no_day = 2_932_897

// A day number for each row of a block.
pub type Days = [i32; block_rows]

// The vector code gives this for whatever isn't simply a date.
const unread = -1_000_000

const date_size = 10
const lanes = 16

// Turns four digits, the first in the low byte, into two numbers, the first in the low half.
inline fn digit_pairs(digits: u32) -> u32 {
  (digits & 0x000f_000f) * 10 + ((digits >> 8) & 0x000f_000f)
}

// Is 0 exactly if all four bytes are digits.
inline fn non_digits(word: u32) -> u32 {
  ((word & 0xf0f0_f0f0) ^ 0x3030_3030) | (((word & 0x0f0f_0f0f) + 0x0606_0606) & 0x1010_1010)
}

// Takes bytes 0 to 3, 4 to 7 and 6 to 9 of YYYY-MM-DD.
inline fn day_from(year_text: u32, middle: u32, end: u32) -> i32 {
  month_day_text = ((middle >> 8) & 0xffff) | (end & 0xffff_0000)
  stray =
    non_digits(year_text) | non_digits(month_day_text) | ((middle & 0xff00_00ff) ^ 0x2d00_002d)
  (years, month_day) = (digit_pairs(year_text), digit_pairs(month_day_text))
  (century, in_century) = (years & 0xff, years >> 16)
  (month, day) = (month_day & 0xff, month_day >> 16)
  leap_part = if in_century == 0 { century } else { in_century }
  february: u32 = if leap_part & 3 == 0 { 29 } else { 28 }
  month_length = if month == 2 { february } else { 30 + ((month + (month >> 3)) & 1) }

  // Years are counted from March of the year -400, so that a leap day comes last.
  year = century * 100 + in_century + if month <= 2 { 399 } else { 400 }
  from_march = if month <= 2 { month + 9 } else { month - 3 }
  centuries = (year * 5243) >> 19
  days = ((year * 1461) >> 2) + (centuries >> 2) + ((from_march * 979 + 16) >> 5) + day
  number = i32(days) - i32(centuries) - 865_566
  is_real = (stray == 0) & (month >= 1) & (month <= 12) & (day >= 1) & (day <= month_length)
  if is_real { number } else { unread }
}

// Reads the dates that follow the first `count` offsets, and perhaps some after those.
inline fn read_after(text: [u8], before: Offsets, count: Int, edit days: Days) {
  (at_year, at_middle, at_end) = (text[1..], text[5..], text[7..])
  for first in 0..block_rows by lanes {
    if first >= count { break }
    var year_text = [u32(0); lanes], middle = [u32(0); lanes], end = [u32(0); lanes]
    for k in 0..lanes { year_text[k] = at_year.load_le32(Int(before[first + k])) }
    for k in 0..lanes { middle[k] = at_middle.load_le32(Int(before[first + k])) }
    for k in 0..lanes { end[k] = at_end.load_le32(Int(before[first + k])) }
    for k in 0..lanes { days[first + k] = day_from(year_text[k], middle[k], end[k]) }
  }
}

fn day_in(cell: [u8]) -> i32 {
  text = cells.content(cell)
  if text.is_empty() { return no_day }
  i32((Date.parse(text) else fail InDoubt {}).day_number())
}

pub simd fn read_column(column: Column, edit days: Days) {
  simd512.enable()
  simd.enable_gathers()
  var spans = [i32(0); block_rows]
  for k in 0..block_rows { spans[k] = i32(column.after[k]) - i32(column.before[k]) }
  dated = rows_where(k => spans[k] == date_size + 1)
  filled = rows_where(k => spans[k] != 1)
  if dated == u64.max_value() {
    read_after(column.text, column.before, block_rows, edit days)
  } else {
    // Most drives have no date of removal or failure, so those that do are packed together.
    var before: Offsets = [0; block_rows], rows = [u8(0); block_rows], found: Days = [0; block_rows]
    var rest = dated
    count = dated.count_ones()
    for n in 0..count {
      row = masks.first_set_bit(rest)
      (rows[n], before[n]) = (u8(row), column.before[row])
      rest = masks.clear_first_set_bit(rest)
    }

    read_after(column.text, before, count, edit found)
    for k in 0..block_rows { days[k] = no_day }
    for n in 0..count { days[Int(rows[n])] = found[n] }
  }

  var odd = (filled & ~dated) | rows_where(k => days[k] == unread)
  while odd != 0 {
    row = masks.first_set_bit(odd)
    days[row] = day_in(column.cell(row))
    odd = masks.clear_first_set_bit(odd)
  }
}

// The three columns of dates in a block.
pub data BlockDates {
  installed: Days = [0; block_rows],
  removed: Days = [0; block_rows],
  failed: Days = [0; block_rows],
}

// Whether a row holds these dates.
spec fn BlockDates.has(self, row: Int, dates: Dates) -> Bool {
  0 <= row < block_rows
    and @installed[row] == dates.installed
    and @removed[row] == (dates.removed else no_day)
    and @failed[row] == (dates.failed else no_day)
}

// Writes each drive's packed service, or 0 if it was installed after `as_of`. Returns how many of
// the first `size` drives retired, and then failed by that day.
pub simd fn BlockDates.serve(
  self,
  as_of: DayNumber,
  size: Size,
  edit services: [Packed; block_rows],
) -> Int {
  require 0 < size <= block_rows

  // Each drive gets just the service that the plain reader gives it.
  claim every row in 0..block_rows {
    every dates: Dates {
      if succeeds and @has(row, dates) {
        dates.are_in_order() and match dates.service(as_of) {
          some(drive) => services[row] == lane_sums.pack(drive)
          none => services[row] == 0
        }
      }
    }
  }

  // A drive only counts as failed if it has failed, and wasn't removed before that day.
  claim every row in 0..block_rows {
    if succeeds and services[row] & 3 == code(:failed) { @failed[row] <= min(@removed[row], as_of) }
  }

  // It gives up exactly if a drive has no date of installation, or an earlier end.
  claim fails == any row in 0..block_rows {
    @installed[row] >= no_day or min(@removed[row], @failed[row]) < @installed[row]
  }

  simd512.enable()
  today = i32(as_of)
  if rows_where(k => min(min(@removed[k], @failed[k]), no_day - 1) < @installed[k]) != 0 {
    fail InDoubt {}
  }

  var packed = [u32(0); block_rows]
  for k in 0..block_rows {
    last_day = min(min(@removed[k], @failed[k]), today)
    ending = if @removed[k] == last_day { code(:retired) } else { code(:running) }
    status = if @failed[k] == last_day { code(:failed) } else { ending }
    days = u32(max(last_day - @installed[k] + 1, 0))
    packed[k] = if days == 0 { 0 } else { (days << 2) | status }
  }

  for k in 0..block_rows { services[k] = packed[k] }
  late_failures = rows_where(k => (@removed[k] < @failed[k]) & (@failed[k] <= today))
  (late_failures <<% (block_rows - size)).count_ones()
}

inline fn code(status: Status) -> u32 { u32(Int(status)) }
