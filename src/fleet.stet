// The plain reader's fleet, grouped by batch and hall.
import ./bands { Band }
import ./figures { Figure }
import ./group { Group }
import ./scope { Scope }
import ./service { Dates }
import ./totals { Batch, Placement, Census, NoteCounts, Sheet, Totals, batch_figure, hall_figure }

// The drives that served within a scope.
pub type Fleet {
  pub readonly scope: Scope,
  pub readonly counts: NoteCounts = NoteCounts {},
  by_batch_and_hall: Map<Text, Map<Text, Group>> = Map(),
}

pub spec fn Fleet.figure(self, batch: Str, hall: Str, figure: Figure) -> Int {
  by_hall = @by_batch_and_hall.get(batch) else return 0
  if by_hall.get(hall) is some(drives) { drives.figure(figure) } else { 0 }
}

pub fn Fleet.new(scope: Scope) -> Fleet {
  claim result.scope == scope
  claim every batch: Text, hall: Text, figure: Figure { result.figure(batch, hall, figure) == 0 }

  Fleet { scope }
}

pub fn Fleet.add(edit self, batch: Str, hall: Str, dates: Dates) {
  require dates.are_in_order()

  // A drive is added once, to the figures of its own batch and hall, and to no others.
  claim every a_batch: Text, a_hall: Text, figure: Figure {
    @figure(a_batch, a_hall, figure)
      == (old self).figure(a_batch, a_hall, figure)
        + if a_batch == batch and a_hall == hall {
          figure.in_period(dates.backdated(@scope.lag), @scope.as_of, @scope.since)
        } else {
          0
        }
  }

  claim @scope == old @scope
  claim @counts.installed_later == old @counts.installed_later + Int(@scope.as_of < dates.installed)

  drive = dates.backdated(@scope.lag).service(@scope.as_of) else {
    @counts.installed_later += 1
    return
  }

  earlier = dates.days_before(@scope.since)
  if drive.days <= earlier {
    @counts.ended_earlier += 1
    return
  }

  if drive.status is :failed and dates.is_logged_late(@scope.lag) { @counts.logged_late += 1 }
  if drive.status is :retired and dates.failed is some(day) and day <= @scope.as_of {
    @counts.failed_after_removal += 1
  }

  @by_batch_and_hall
    .get_or_insert(batch, Map())
    .get_or_insert(hall, Group.new())
    .add(drive, earlier)
}

fn placement_of(hall: Size, drives: Group) -> Placement {
  claim result.hall == hall
  claim every figure: Figure { result.figure(figure) == drives.figure(figure) }

  var sheet = Sheet { hall, drives: drives.size(), running: drives.running.size }
  for at, band in Band.all {
    sheet.by_band[at] = drives.tally(band)
    sheet.days_ahead[at] = drives.days_ahead(band)
  }

  for at in 0..bands.early_count {
    sheet.grace_days[at] = drives.grace_days(Band.all[at])
    sheet.carried[at] = drives.carried(Band.all[at])
  }

  prove every band: Band { sheet.figure(:days(band)) == drives.figure(:days(band)) }
  prove every band: Band {
    sheet.figure(:failures(band)) == drives.figure(:failures(band))
  }

  prove every band: Band {
    sheet.figure(:days_ahead(band)) == drives.figure(:days_ahead(band))
  }

  prove every band: Band {
    sheet.figure(:grace_days(band)) == drives.figure(:grace_days(band))
  } by {
    if Int(band) >= bands.early_count { group.only_early_bands(drives, band) }
  }

  prove every band: Band {
    sheet.figure(:carried_days(band)) == drives.figure(:carried_days(band))
      and sheet.figure(:carried_failures(band)) == drives.figure(:carried_failures(band))
  } by {
    if Int(band) >= bands.early_count { group.only_early_bands(drives, band) }
  }

  Placement.of(sheet)
}

fn Fleet.halls(self) -> List<Text> {
  claim result.is_sorted()
  claim every _, by_hall in @by_batch_and_hall {
    every hall, _ in by_hall { result.has(hall) }
  }

  var names = Set<Text>()
  for _, by_hall in @by_batch_and_hall {
    for hall, _ in by_hall { names.add(hall) }
  }

  names.keys().sorted()
}

fn position_of(hall: Str, halls: [Text]) -> Size {
  proved require halls.is_sorted() and halls.has(hall)
  claim halls.get(result) == hall

  halls.partition_point(other => other < hall)
}

fn placements_of(by_hall: Map<Text, Group>, halls: [Text]) -> List<Placement> {
  proved require halls.is_sorted() and every hall, _ in by_hall { halls.has(hall) }
  claim every hall: Text, figure: Figure {
    hall_figure(result, halls, hall, figure)
      == if by_hall.get(hall) is some(drives) { drives.figure(figure) } else { 0 }
  }

  var placements = List<Placement>()
  for hall, drives in by_hall {
    invariant every one: Text, figure: Figure {
      hall_figure(placements, halls, one, figure)
        == if not _rest.has(one) and by_hall.get(one) is some(done) {
          done.figure(figure)
        } else {
          0
        }
    }

    placements.push(placement_of(position_of(hall, halls), drives))
  }

  placements.sort_by(placement => placement.hall)
  placements
}

pub fn Fleet.totals(self) -> Totals {
  // Each batch and hall is listed with its own figures.
  claim every batch: Text, hall: Text, figure: Figure {
    result.figure(batch, hall, figure) == @figure(batch, hall, figure)
  }

  halls = @halls()
  var batches = List<Batch>()
  for name, by_hall in @by_batch_and_hall {
    invariant every batch: Text, hall: Text, figure: Figure {
      batch_figure(batches, halls, batch, hall, figure)
        == if _rest.has(batch) { 0 } else { @figure(batch, hall, figure) }
    }

    batches.push(Batch { name, placements: placements_of(by_hall, halls) })
  }

  batches.sort_by(batch => batch.name[..])
  Totals { halls, batches }
}

pub fn Fleet.census(self) -> Census { Census { scope: @scope, counts: @counts, totals: @totals() } }
