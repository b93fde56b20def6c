// The drives of one batch in one hall, and their totals by age band.
import ./bands { Band, Days, quarter_days }
import ./figures { Figure }
import ./service { Service }
import ./sums { overlap }
import ./totals { Tally }

// A drive that had already served `earlier` of its days when the period began.
data Veteran { drive: Service, earlier: Days } where earlier < drive.days

// The first three lists have whole lengths of service, packed for the vector sums. A drive that was
// installed before the period is also among the veterans.
pub type Group {
  pub readonly running: List<Days> = [],
  pub readonly retired: List<Days> = [],
  pub readonly failed: List<Days> = [],
  veterans: List<Veteran> = [],
}

spec fn Veteran.left_out(self, figure: Figure) -> Int {
  figure.of(@drive.days, @drive.status) - figure.after(@earlier, @drive.days, @drive.status)
}

pub spec fn Group.figure(self, figure: Figure) -> Int {
  opaque
  @running.sum(days => figure.of(days, :running))
    + @retired.sum(days => figure.of(days, :retired))
    + @failed.sum(days => figure.of(days, :failed))
    - @veterans.sum(one => one.left_out(figure))
}

pub fn Group.new() -> Group {
  claim every figure: Figure { result.figure(figure) == 0 }

  Group {}
}

pub fn Group.size(self) -> Int {
  claim result == @figure(:drives) and @running.size == @figure(:running)

  @running.size + @retired.size + @failed.size
}

// The drive's first `earlier` days were before the period.
pub fn Group.add(edit self, drive: Service, earlier: Days = 0) {
  require earlier == 0 or earlier < drive.days

  // A drive adds just its own part to each figure.
  claim every figure: Figure {
    @figure(figure) == (old self).figure(figure) + figure.after(earlier, drive.days, drive.status)
  }

  match drive.status {
    :running => @running.push(drive.days)
    :retired => @retired.push(drive.days)
    :failed => @failed.push(drive.days)
  }

  if earlier > 0 { @veterans.push(Veteran { drive, earlier }) }
}

pub fn Group.tally(self, band: Band) -> Tally {
  claim result.days == @figure(:days(band)) and result.failures == @figure(:failures(band))

  Tally {
    days: sums.days_between(@running, band.start, band.end)
      + sums.days_between(@retired, band.start, band.end)
      + sums.days_between(@failed, band.start, band.end)
      - @veterans.sum(one => Int(one.earlier.clamp(band.start, band.end) - band.start)),
    failures: sums.endings_between(@failed, band.start, band.end),
  }
}

// Returns the days that the running drives will serve in this band next quarter, if none leaves.
pub fn Group.days_ahead(self, band: Band) -> Int {
  claim result == @figure(:days_ahead(band))

  // Moving the band earlier is the same as making every drive older. Every drive has lived through
  // the part that this moves below age 0.
  (start, end) = (max(band.start - quarter_days, 0), max(band.end - quarter_days, 0))
  below_zero = (band.end - band.start) - (end - start)
  by_then = sums.days_between(@running, start, end) + @running.size * below_zero
  by_then - sums.days_between(@running, band.start, band.end)
}

// Returns the days that are left in this band, for each drive whose last day is in it.
fn days_left(lengths: [Days], band: Band) -> Int {
  claim result == lengths.sum(length => if band.start <= length - 1 < band.end {
    band.end - length
  } else {
    0
  })

  reached = sums.endings_between(lengths, band.start, bands.no_end)
  reached * (band.end - band.start) - sums.days_between(lengths, band.start, band.end)
}

pub fn Group.grace_days(self, band: Band) -> Int {
  require Int(band) < bands.early_count
  claim result == @figure(:grace_days(band))

  days_left(@running, band)
    + days_left(@retired, band)
    + days_left(@failed, band)
    - @veterans.sum(one => if band.start < one.earlier {
      Int(max(band.end - one.drive.days, 0))
    } else {
      0
    })
}

fn Veteran.carried(self, band: Band) -> Tally {
  if not band.start < @earlier < band.end { return Tally {} }
  Tally {
    days: Int(min(@drive.days, band.end) - @earlier),
    failures: Int(@drive.status is :failed and @drive.days <= band.end),
  }
}

// Returns the period's service in this band by drives that entered it before the period.
pub fn Group.carried(self, band: Band) -> Tally {
  require Int(band) < bands.early_count
  claim result.days == @figure(:carried_days(band))
  claim result.failures == @figure(:carried_failures(band))

  Tally {
    days: @veterans.sum(one => one.carried(band).days),
    failures: @veterans.sum(one => one.carried(band).failures),
  }
}

pub proof fn only_early_bands(drives: Group, band: Band) {
  require Int(band) >= bands.early_count
  claim drives.figure(:grace_days(band)) == 0
  claim drives.figure(:carried_days(band)) == 0
  claim drives.figure(:carried_failures(band)) == 0
}

// A drive's days in all the bands add up to its service: none is lost, and none is counted twice.
claim every length: Days {
  Band.all.sum(band => overlap(length, band.start, band.end)) == length
}
