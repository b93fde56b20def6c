// What a run is asked to count.
import time { DayNumber }
import ./service { LogLag }

// The service from the day `since`, or else from the start, through the day `as_of`. A failure may
// be logged up to `lag` days after its drive's removal.
pub data Scope { as_of: DayNumber, since: DayNumber? = none, lag: LogLag = 0 }

// Returns the scope of all the service before the period. It's none if there's no period, or if
// that goes back as far as the calendar.
pub fn Scope.earlier(self) -> Scope? {
  Scope { as_of: try DayNumber.of((try @since) - 1), lag: @lag }
}

expect Scope { as_of: 30, since: 10, lag: 2 }.earlier() == Scope { as_of: 9, lag: 2 }
