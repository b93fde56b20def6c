// What the totals mean. Both readers' claims are in these terms, and no code runs here.
import ./bands { Band }
import ./group { quarter_days }
import ./service { Service, Status }
import ./sums { overlap }

// The figures that are kept for a batch in a hall. Each is a sum over its drives.
pub type Figure =
  | drives
  | running
  | days(Band)
  | failures(Band)
  | days_ahead(Band)
  | grace_days(Band)

// What a drive that has served this many days adds to the figure.
pub spec fn Figure.of(self, days: Int, status: Status) -> Int {
  match self {
    :drives => 1
    :running => Int(status is :running)
    :days(band) => overlap(days, band.start, band.end)
    :failures(band) => Int(status is :failed and band.start <= days - 1 < band.end)
    :days_ahead(band) => if status is :running {
      overlap(days + quarter_days, band.start, band.end) - overlap(days, band.start, band.end)
    } else {
      0
    }

    // A drive whose last day is in one of the first four bands is given the rest of that band.
    :grace_days(band) => if Int(band) < 4 and band.start <= days - 1 < band.end {
      band.end - days
    } else {
      0
    }
  }
}

// A drive's days in a band are what counting them one at a time would give.
pub proof fn days_are_counted(days: Int, status: Status, band: Band) {
  require days >= 0
  claim Figure.days(band).of(days, status)
    == range_list(0, days).count(age => band.start <= age < band.end)

  if days > 0 { days_are_counted(days - 1, status, band) }
}

// A drive that failed counts as one failure over all the bands, and any other as none.
claim every drive: Service {
  Band.all.sum(band => Figure.failures(band).of(drive.days, drive.status))
    == Int(drive.status is :failed and drive.days > 0)
}

// With its days of grace, a drive has all of each early band that it reached. So where in the band
// it stopped, and why, can't count against its batch.
claim every drive: Service, band: Band {
  if band.end <= 91 {
    Figure.days(band).of(drive.days, drive.status)
        + Figure.grace_days(band).of(drive.days, drive.status)
      == if drive.days > band.start { band.end - band.start } else { 0 }
  }
}
