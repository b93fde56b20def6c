// What the totals mean. Both readers' claims are in these terms, and no code runs here.
import time { DayNumber }
import ./bands { Band, quarter_days }
import ./service { Dates, LogLag, Service, Status }
import ./sums { overlap }

// The figures that are kept for a batch in a hall. Each is a sum over its drives.
pub type Figure =
  | drives
  | running
  | days(Band)
  | failures(Band)
  | days_ahead(Band)
  | grace_days(Band)
  | carried_days(Band)
  | carried_failures(Band)

// Service is carried into a period if it's in one of the first four bands, and the drive entered
// that band before the period.
spec fn is_carried(band: Band, earlier: Int) -> Bool { Int(band) < 4 and band.start < earlier }

// What a drive that has served this many days adds to the figure, if the first `earlier` of them
// were before the period, and the rest were in it.
pub spec fn Figure.after(self, earlier: Int, days: Int, status: Status) -> Int {
  match self {
    :drives => 1
    :running => Int(status is :running)
    :days(band) => overlap(days, band.start, band.end) - overlap(earlier, band.start, band.end)
    :failures(band) => Int(status is :failed and band.start <= days - 1 < band.end)
    :days_ahead(band) => if status is :running {
      overlap(days + quarter_days, band.start, band.end) - overlap(days, band.start, band.end)
    } else {
      0
    }

    // A drive whose last day is in one of the first four bands is given the rest of that band,
    // unless it entered the band before the period.
    :grace_days(band) => if Int(band) < 4 and earlier <= band.start <= days - 1 < band.end {
      band.end - days
    } else {
      0
    }

    :carried_days(band) => if is_carried(band, earlier) {
      overlap(days, band.start, band.end) - overlap(earlier, band.start, band.end)
    } else {
      0
    }

    :carried_failures(band) =>
      Int(is_carried(band, earlier) and status is :failed and band.start <= days - 1 < band.end)
  }
}

// The same, if all of them count.
pub spec fn Figure.of(self, days: Int, status: Status) -> Int { @after(0, days, status) }

// What a drive with these dates adds to the figure, from the day `since` through `as_of`.
pub spec fn Figure.in_period(self, dates: Dates, as_of: DayNumber, since: DayNumber?) -> Int {
  require dates.are_in_order()

  drive = dates.service(as_of) else return 0
  earlier = dates.days_before(since)
  if earlier < drive.days { @after(earlier, drive.days, drive.status) } else { 0 }
}

// A drive's days in a band are what counting them one at a time would give.
pub proof fn days_are_counted(days: Int, status: Status, earlier: Int, band: Band) {
  require 0 <= earlier <= days
  claim Figure.days(band).after(earlier, days, status)
    == range_list(earlier, days).count(age => band.start <= age < band.end)

  if days > earlier { days_are_counted(days - 1, status, earlier, band) }
}

// Split a period at any day, and the two parts' days and failures add up to the whole's.
pub proof fn parts_add_up(
  dates: Dates,
  since: DayNumber?,
  split: DayNumber,
  as_of: DayNumber,
  band: Band,
) {
  require dates.are_in_order(), (since else split) <= split < as_of
  claim every figure in [Figure.days(band), Figure.failures(band)] {
    figure.in_period(dates, split, since) + figure.in_period(dates, as_of, split + 1)
      == figure.in_period(dates, as_of, since)
  }
}

// A drive that didn't serve in a period adds nothing to it.
pub proof fn outside_adds_nothing(
  dates: Dates,
  since: DayNumber,
  as_of: DayNumber,
  figure: Figure,
) {
  require dates.are_in_order()
  require dates.installed > as_of
    or (dates.removed else since) < since
    or (dates.failed else since) < since
  claim figure.in_period(dates, as_of, since) == 0
}

// A lag changes no count of drives or of days, and never takes a failure away.
pub proof fn lag_only_adds_failures(
  dates: Dates,
  lag: LogLag,
  since: DayNumber?,
  as_of: DayNumber,
  figure: Figure,
) {
  require dates.are_in_order()

  spec with_lag = figure.in_period(dates.backdated(lag), as_of, since)
  spec without = figure.in_period(dates, as_of, since)
  claim if figure is :failures(_) | :carried_failures(_) {
    with_lag >= without
  } else {
    with_lag == without
  }
}

// A drive with no failure date, or with one beyond the lag, never counts as failed.
pub proof fn healthy_never_fails(dates: Dates, lag: LogLag, as_of: DayNumber) {
  require dates.are_in_order()
  require dates.failed is none
    or (dates.removed is some(removed) and dates.failed is some(failed) and failed > removed + lag)
  claim dates.backdated(lag).service(as_of)?.status != :failed
}

// A drive that failed counts as one failure over all the bands, and any other as none.
claim every drive: Service {
  Band.all.sum(band => Figure.failures(band).of(drive.days, drive.status))
    == Int(drive.status is :failed and drive.days > 0)
}

// With its days of grace, a drive has all of each early band that it reached. So where in the band
// it stopped, and why, can't count against its batch.
claim every drive: Service, band: Band {
  if band.end <= 91 {
    Figure.days(band).of(drive.days, drive.status)
        + Figure.grace_days(band).of(drive.days, drive.status)
      == if drive.days > band.start { band.end - band.start } else { 0 }
  }
}
