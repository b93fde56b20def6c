// Age bands. A drive's age is 0 on the day that it's installed.

// The calendar has this many days in the years 0 to 9999, so no drive can serve longer.
pub const max_days = 3_652_425

// An age, or a length of service. It has 32 bits so that a vector holds many.
pub type Days = i32 where 0 <= it <= max_days

// A band holds the ages from `start` up to `end`, but not `end` itself. The first is short, since
// new drives fail at a rate of their own.
pub table Band | start: Days | end: Days | label: Str {
  new          | 0           | 91        | "0-3m"
  year_1       | 91          | 365       | "3m-1y"
  year_2       | 365         | 730       | "1-2y"
  year_3       | 730         | 1096      | "2-3y"
  year_4       | 1096        | 1461      | "3-4y"
  year_5       | 1461        | 1826      | "4-5y"
  year_6       | 1826        | 2191      | "5-6y"
  older        | 2191        | max_days  | "6y+"
}

pub const count = Band.all.size

pub fn Band.holds(self, age: Int) -> Bool { @start <= age < @end }

// No day falls in two bands, and none falls between them.
claim every age: Int, a: Band, b: Band {
  if a.holds(age) and b.holds(age) { a == b }
}

claim every age: Int {
  if 0 <= age < max_days { Band.all.any(band => band.holds(age)) }
}

expect Band.new.holds(90) and not Band.new.holds(91) and Band.year_1.holds(91)
