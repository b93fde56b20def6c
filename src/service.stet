// Turns a drive's dates into a period of service.
import time { DayNumber }
import ./bands { Days }

pub data Dates { installed: DayNumber, removed: DayNumber? = none, failed: DayNumber? = none }

pub fn Dates.are_in_order(self) -> Bool {
  @installed <= (@removed else @installed) and @installed <= (@failed else @installed)
}

// How many days after a drive's removal its failure may still be logged.
pub type LogLag = Int where 0 <= it <= 90

pub fn Dates.is_logged_late(self, lag: LogLag) -> Bool {
  @removed is some(removed) and @failed is some(failed) and 1 <= failed - removed <= lag
}

// Moves a failure that was logged late to the day of removal. The days that a report covers play no
// part, or a period that's split between the two dates would have the failure in neither half.
pub fn Dates.backdated(self, lag: LogLag) -> Dates {
  claim result.are_in_order() == @are_in_order()
  claim if lag == 0 { result == self }

  if @is_logged_late(lag) { Dates { ..self, failed: @removed } } else { self }
}

pub type Status = running | retired | failed

// `days` counts both the first day and the last, so a drive that's dead on arrival served one day.
pub data Service { days: Days, status: Status }

// A drive serves from its installation through the day on which it fails or is removed.
spec fn serves_on(dates: Dates, day: Int) -> Bool {
  dates.installed <= day
    and not (dates.removed is some(removed) and removed < day)
    and not (dates.failed is some(failed) and failed < day)
}

// Returns the service as it stood at the end of the day `as_of`, or none if it hadn't begun.
pub fn Dates.service(self, as_of: DayNumber) -> Service? {
  require @are_in_order()
  claim (result is none) == (as_of < @installed)
  claim if result is some(service) {
    every day: Int {
      (@installed <= day < @installed + service.days) == (serves_on(self, day) and day <= as_of)
    }
  }

  // Every failure in service counts, and only a drive that's still there is running.
  claim if result is some(service) {
    (service.status is :failed) == (@failed is some(day) and day <= as_of and serves_on(self, day))
  }

  claim if result is some(service) { (service.status is :running) == serves_on(self, as_of + 1) }

  // A healthy retirement is never a failure, whatever happens to the drive afterward.
  claim if result is some(service) and service.status is :failed {
    @failed is some(failed) and not (@removed is some(removed) and removed < failed)
  }

  if as_of < @installed { return none }
  var last_day = as_of, status = Status.running
  if @removed is some(day) and day <= last_day { (last_day, status) = (day, :retired) }
  if @failed is some(day) and day <= last_day { (last_day, status) = (day, :failed) }
  Service { days: i32(last_day - @installed + 1), status }
}

// Returns the drive's age on the day `since`, or 0 if it was installed later. If it served no more
// days than this, its service ended before that day. With no `since`, all of history counts.
pub fn Dates.days_before(self, since: DayNumber?) -> Days {
  i32(max((since else @installed) - @installed, 0))
}
