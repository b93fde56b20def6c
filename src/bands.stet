// Age bands. A drive's age is 0 on the day that it's installed.

// The calendar has this many days in the years 0 to 9999, so no drive can serve longer.
pub const max_days = 3_652_425

// An age, or a length of service. It has 32 bits so that a vector holds many.
pub type Days = i32 where 0 <= it <= max_days

// Next quarter is this many days, starting with the one after `--as-of`.
pub const quarter_days = 91

// No drive reaches this age, even next quarter.
pub const no_end = 1 << 23

pub type Edge = i32 where 0 <= it <= no_end

// A band holds the ages from `start` up to `end`, but not `end` itself, and is named for the period
// that it ends with. They're shortest where rates change fastest: in new drives and in worn ones.
pub table Band | start: Days | end: Edge | label: Str {
  day_1        | 0           | 1         | "0-1d"
  week_1       | 1           | 7         | "1-7d"
  month_1      | 7           | 30        | "7-30d"
  quarter_1    | 30          | 91        | "1-3m"
  quarter_2    | 91          | 183       | "3-6m"
  quarter_3    | 183         | 274       | "6-9m"
  quarter_4    | 274         | 365       | "9-12m"
  half_3       | 365         | 548       | "1-1.5y"
  half_4       | 548         | 730       | "1.5-2y"
  half_5       | 730         | 913       | "2-2.5y"
  half_6       | 913         | 1096      | "2.5-3y"
  quarter_13   | 1096        | 1187      | "3-3.25y"
  quarter_14   | 1187        | 1278      | "3.25-3.5y"
  quarter_15   | 1278        | 1370      | "3.5-3.75y"
  quarter_16   | 1370        | 1461      | "3.75-4y"
  quarter_17   | 1461        | 1552      | "4-4.25y"
  quarter_18   | 1552        | 1644      | "4.25-4.5y"
  quarter_19   | 1644        | 1735      | "4.5-4.75y"
  quarter_20   | 1735        | 1826      | "4.75-5y"
  quarter_21   | 1826        | 1918      | "5-5.25y"
  quarter_22   | 1918        | 2009      | "5.25-5.5y"
  quarter_23   | 2009        | 2100      | "5.5-5.75y"
  quarter_24   | 2100        | 2191      | "5.75-6y"
  quarter_25   | 2191        | 2283      | "6-6.25y"
  quarter_26   | 2283        | 2374      | "6.25-6.5y"
  quarter_27   | 2374        | 2465      | "6.5-6.75y"
  quarter_28   | 2465        | 2557      | "6.75-7y"
  quarter_29   | 2557        | 2648      | "7-7.25y"
  quarter_30   | 2648        | 2739      | "7.25-7.5y"
  quarter_31   | 2739        | 2831      | "7.5-7.75y"
  quarter_32   | 2831        | 2922      | "7.75-8y"
  older        | 2922        | no_end    | "8y+"
}

pub const count = Band.all.size

pub type ByBand = [F64; count]

// The first bands, in which a batch gets the benefit of the doubt about its drives' ages.
pub const early_count = 4

pub fn Band.holds(self, age: Int) -> Bool { @start <= age < @end }

// No day falls in two bands, and none falls between them.
claim every age: Int, a: Band, b: Band {
  if a.holds(age) and b.holds(age) { a == b }
}

claim every age: Int {
  if 0 <= age < max_days { Band.all.any(band => band.holds(age)) }
}

expect Band.quarter_1.holds(90) and not Band.quarter_1.holds(91) and Band.quarter_2.holds(91)
