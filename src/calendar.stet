// Turns YYYY-MM-DD into a day number with no branches, as one lane of a vector does.
part of dates

// Turns four digits, the first in the low byte, into two numbers, the first in the low half.
inline fn digit_pairs(digits: u32) -> u32 {
  claim if are_digits(digits) {
    result & 0xff == pair_in(digits, 0) and result >> 16 == pair_in(digits, 2)
  }

  (digits & 0x000f_000f) * 10 + ((digits >> 8) & 0x000f_000f)
}

// Is 0 exactly if all four bytes are digits.
inline fn non_digits(word: u32) -> u32 {
  claim (result == 0) == are_digits(word)

  ((word & 0xf0f0_f0f0) ^ 0x3030_3030) | (((word & 0x0f0f_0f0f) + 0x0606_0606) & 0x1010_1010)
}

inline fn month_length(century: u32, in_century: u32, month: u32) -> u32 {
  claim if century < 100 and in_century < 100 and 1 <= month <= 12 {
    result == time.month_length(100 * century + in_century, Int(month))
  }

  leap_part = if in_century == 0 { century } else { in_century }
  february: u32 = if leap_part & 3 == 0 { 29 } else { 28 }
  if month == 2 { february } else { 30 + ((month + (month >> 3)) & 1) }
}

inline fn day_number(century: u32, in_century: u32, month: u32, day: u32) -> i32 {
  claim every date: Date {
    if date.year == 100 * century + in_century and date.month == month and date.day == day {
      result == time.epoch_day(date)
    }
  } by {
    time.day_number_matches_epoch_day(date)
  }

  // Years are counted from March of the year -400, so that a leap day comes last.
  year = century * 100 + in_century + if month <= 2 { 399 } else { 400 }
  from_march = if month <= 2 { month + 9 } else { month - 3 }
  centuries = (year * 5243) >> 19
  prove year > 10_400 or centuries == year / 100
  prove from_march > 11 or (from_march * 979 + 16) >> 5 == (153 * from_march + 2) / 5
  days = ((year * 1461) >> 2) + (centuries >> 2) + ((from_march * 979 + 16) >> 5) + day
  i32(days) - i32(centuries) - 865_566
}

spec fn byte_in(word: u32, at: Int) -> Int {
  if 0 <= at < 4 { Int(word >> (8 * at)) % 256 } else { 0 }
}

spec fn are_digits(word: u32) -> Bool {
  every at in 0..4 { '0' <= byte_in(word, at) <= '9' }
}

spec fn pair_in(word: u32, at: Int) -> Int {
  10 * (byte_in(word, at) - '0') + byte_in(word, at + 1) - '0'
}

// Whether this is the number of the date that's written here.
spec fn is_day_of(day: Int, text: [u8]) -> Bool {
  time.parsed_date(text) is some(date) and day == time.epoch_day(date)
}

spec fn are_words_of(text: [u8], year_text: u32, middle: u32, end: u32) -> Bool {
  text.size == date_size
    and year_text == text.load_le32(0)
    and middle == text.load_le32(4)
    and end == text.load_le32(6)
}

// Takes bytes 0 to 3, 4 to 7 and 6 to 9 of YYYY-MM-DD.
inline fn day_from(year_text: u32, middle: u32, end: u32) -> i32 {
  claim every text: List<u8> {
    if are_words_of(text, year_text, middle, end) {
      result == unread or is_day_of(Int(result), text)
    }
  } by {
    prove every at in 0..4 {
      byte_in(year_text, at) == text[at]
        and byte_in(middle, at) == text[4 + at]
        and byte_in(end, at) == text[6 + at]
    }
  }

  month_day_text = ((middle >> 8) & 0xffff) | (end & 0xffff_0000)
  prove byte_in(month_day_text, 0) == byte_in(middle, 1)
    and byte_in(month_day_text, 1) == byte_in(middle, 2)
  prove byte_in(month_day_text, 2) == byte_in(end, 2)
    and byte_in(month_day_text, 3) == byte_in(end, 3)
  stray =
    non_digits(year_text) | non_digits(month_day_text) | ((middle & 0xff00_00ff) ^ 0x2d00_002d)
  prove if stray == 0 {
    are_digits(year_text)
      and are_digits(month_day_text)
      and byte_in(middle, 0) == '-'
      and byte_in(middle, 3) == '-'
  }

  (years, month_day) = (digit_pairs(year_text), digit_pairs(month_day_text))
  (century, in_century) = (years & 0xff, years >> 16)
  (month, day) = (month_day & 0xff, month_day >> 16)
  last = month_length(century, in_century, month)
  number = day_number(century, in_century, month, day)
  is_real = (stray == 0) & (month >= 1) & (month <= 12) & (day >= 1) & (day <= last)
  prove if is_real {
    century < 100
      and in_century < 100
      and number == time.epoch_day(Date {
        year: 100 * century + in_century,
        month: Int(month),
        day: Int(day),
      })
  }

  if is_real { number } else { unread }
}

// A date has no quotes or spaces to take off.
proof fn bare_date(day: i32, cell: [u8]) {
  claim if is_day_of(Int(day), cell) or (cell.size == 0 and day == no_day) { is_day_in(day, cell) }
}
