// The vector sums of the fast reader. A vector has a 16-bit lane for each age band, so one clamp
// adds a drive to all the bands.
import ./bands { Band, quarter_days }
import ./figures { Figure }
import ./service { Service, Status }
import ./totals { Tally }

// The lanes follow a drive up to its first day in the last band.
const max_length = Band.older.start + 1

// `later_days` has the rest of the last band's drive-days.
pub type LaneSums {
  days: [u16; bands.count] = [0; bands.count],
  days_ahead: [u16; bands.count] = [0; bands.count],
  failures: [u8; bands.count] = [0; bands.count],
  grace_days: [u32; bands.early_count] = [0; bands.early_count],
  later_days: u64 = 0,
  drives: u32 = 0,
  running: u32 = 0,
}

pub const empty = LaneSums {}

// This many drives fit in one LaneSums, however long they've served.
pub const max_drives = 255

// A service in 24 bits: its days, and then two bits for its status. It's never 0.
pub type Packed = u32 where it < 1 << 24

pub fn pack(drive: Service) -> Packed { (u32(drive.days) << 2) | u32(Int(drive.status)) }

type Age = i16 where 0 <= it <= max_length + quarter_days

fn by_lane(edge: fn(Band) -> bands.Edge) -> [Age; bands.count] {
  var edges: [Age; bands.count] = [0; bands.count]
  for lane, band in Band.all {
    edges[lane] = i16(min(edge(band), max_length + quarter_days))
  }

  edges
}

const starts = by_lane(band => band.start)
const ends = by_lane(band => band.end)

// What a packed drive adds to a figure.
pub spec fn part_of(figure: Figure, drive: Packed) -> Int {
  opaque
  figure.of(Int(drive) / 4, Status.all.get(Int(drive) % 4) else :retired)
}

// Packing loses nothing, and a drive that has served isn't taken for one that was installed later.
claim every drive: Service, figure: Figure {
  part_of(figure, pack(drive)) == figure.of(drive.days, drive.status)
    and (drive.days == 0 or pack(drive) != 0)
}

pub spec fn figure_in(sums: LaneSums, figure: Figure) -> Int {
  opaque
  match figure {
    :drives => sums.drives
    :running => sums.running
    :days(band) => sums.days[Int(band)] + if band is :older { sums.later_days } else { 0 }
    :failures(band) => sums.failures[Int(band)]
    :days_ahead(band) => sums.days_ahead[Int(band)]
    :grace_days(band) => if Int(band) < bands.early_count { sums.grace_days[Int(band)] } else { 0 }
    :carried_days(_) | :carried_failures(_) => 0
  }
}

// No lane has more than its drives could have added.
pub spec fn is_sound(sums: LaneSums) -> Bool {
  opaque
  count = figure_in(sums, :drives)
  count <= max_drives
    and figure_in(sums, :running) <= count
    and sums.days[Int(Band.older)] <= count
    and every band: Band {
      figure_in(sums, :days(band)) <= count * (band.end - band.start)
        and figure_in(sums, :failures(band)) <= count
        and figure_in(sums, :days_ahead(band)) <= count * quarter_days
        and figure_in(sums, :grace_days(band)) <= count * (band.end - band.start)
    }
}

// Returns the sums of just this drive.
inline fn lanes_of(drive: Packed) -> LaneSums {
  claim every figure: Figure { figure_in(result, figure) == part_of(figure, drive) }
  claim is_sound(result)

  days = i32(drive >> 2)
  length: Age = i16(min(days, max_length))
  is_running = (drive & 3) == u32(Int(Status.running))
  has_failed = (drive & 3) == u32(Int(Status.failed))
  by_then: Age = length + quarter_days * i16(is_running)
  failed_at: Age = length * i16(has_failed)

  var added = LaneSums { later_days: u64(days - length), drives: 1, running: u32(is_running) }
  for lane in 0..bands.count {
    (start, end) = (starts[lane], ends[lane])
    reached = min(max(length, start), end)
    added.days[lane] = u16(reached - start)
    added.days_ahead[lane] = u16(min(max(by_then, start), end) - reached)
  }

  for lane in 0..bands.count {
    added.failures[lane] = u8((starts[lane] < failed_at) & (failed_at <= ends[lane]))
  }

  if length < ends[bands.early_count - 1] {
    for lane in 0..bands.early_count {
      if starts[lane] < length <= ends[lane] { added.grace_days[lane] = u32(ends[lane] - length) }
    }
  }

  added
}

pub inline fn add(edit sums: LaneSums, drive: Packed) {
  proved require is_sound(sums) and drives(sums) < max_drives

  // No lane overflows.
  claim never panics
  claim is_sound(sums)
  claim every figure: Figure {
    figure_in(sums, figure) == figure_in(old sums, figure) + part_of(figure, drive)
  }

  added = lanes_of(drive)

  // The lemma shows that these never wrap. Guards would take as long as the sums.
  proof has_room(sums, added)
  spec before = sums
  for lane in 0..bands.count { sums.days[lane] +%= added.days[lane] }
  for lane in 0..bands.count { sums.days_ahead[lane] +%= added.days_ahead[lane] }
  for lane in 0..bands.count { sums.failures[lane] +%= added.failures[lane] }
  for lane in 0..bands.early_count { sums.grace_days[lane] += added.grace_days[lane] }
  sums.later_days += added.later_days
  sums.drives += added.drives
  sums.running += added.running
  prove every figure: Figure {
    figure_in(sums, figure) == figure_in(before, figure) + figure_in(added, figure)
  }
}

pub inline fn prefetch(sums: LaneSums) {
  sums.days.prefetch(0)
  sums.days_ahead.prefetch(0)
  sums.failures.prefetch(0)
}

pub inline fn drives(sums: LaneSums) -> Int {
  claim result == figure_in(sums, :drives)

  sums.drives
}

pub fn running(sums: LaneSums) -> Int {
  claim result == figure_in(sums, :running)

  sums.running
}

pub fn tally(sums: LaneSums, band: Int) -> Tally {
  require 0 <= band < bands.count
  claim result.days == figure_in(sums, :days(Band.all[band]))
  claim result.failures == figure_in(sums, :failures(Band.all[band]))

  later_days = if band == Int(Band.older) { Int(sums.later_days) } else { 0 }
  Tally { days: Int(sums.days[band]) + later_days, failures: Int(sums.failures[band]) }
}

pub fn days_ahead(sums: LaneSums, band: Int) -> Int {
  require 0 <= band < bands.count
  claim result == figure_in(sums, :days_ahead(Band.all[band]))

  sums.days_ahead[band]
}

pub fn grace_days(sums: LaneSums, band: Int) -> Int {
  require 0 <= band < bands.early_count
  claim result == figure_in(sums, :grace_days(Band.all[band]))

  sums.grace_days[band]
}

pub proof fn empty_has_nothing() {
  claim is_sound(empty)
  claim every figure: Figure { figure_in(empty, figure) == 0 }
}

proof fn has_room(a: LaneSums, b: LaneSums) {
  require is_sound(a), is_sound(b), figure_in(a, :drives) + figure_in(b, :drives) <= max_drives
  claim every lane in 0..bands.count {
    a.days[lane] + b.days[lane] < 1 << 16
      and a.days_ahead[lane] + b.days_ahead[lane] < 1 << 16
      and a.failures[lane] + b.failures[lane] < 1 << 8
  }
}
