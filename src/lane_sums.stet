// The vector sums of the fast reader. A row has two lanes for each age band, so one clamp adds a
// drive to all of its cell's totals.
part proofs/lane_sums

import ./bands { Band }
import ./figures { Figure }
import ./group { Tally, quarter_days }
import ./service { Service, Status }
import ./sums { overlap }

const lane_count = 2 * bands.count

// The first half has each band's drive-days. The second has its days in the next quarter, and in
// the bits above those, its failures. The first bands are short, so the bits above their drive-days
// are free too. The early bands keep their days of grace there, and the next two count the drives,
// and those that are running.
pub type LaneSums = [u32; lane_count]

pub const empty: LaneSums = [0; lane_count]

// Where a lane's upper field starts.
const upper_shift = 16

const drives_lane = bands.early_count
const running_lane = drives_lane + 1

// This many drives fit in one LaneSums, however long they've served.
pub const max_drives = 512

// A service in 24 bits: its days, and then two bits for its status. It's never 0.
pub type Packed = u32 where it < 1 << 24

pub fn pack(drive: Service) -> Packed { (u32(drive.days) << 2) | u32(Int(drive.status)) }

// No packed service is this long.
const long_ago = 1 << 22

// Each lane counts the days of a period that fall in its band. The period is given relative to the
// end of the drive's service. The count is shifted, and joined with `mark`.
type Offset = i32 where -long_ago <= it <= quarter_days
type Shift = u32 where it <= upper_shift

data Periods {
  from: [Offset; lane_count] = [-long_ago; lane_count],
  to: [Offset; lane_count] = [0; lane_count],
  shift: [Shift; lane_count] = [0; lane_count],
  mark: [u32; lane_count] = [0; lane_count],
}

fn periods_of(from: Offset, to: Offset, shift: Shift, is_running: Bool = false) -> Periods {
  var periods = Periods {}
  for lane in bands.count..lane_count {
    (periods.from[lane], periods.to[lane], periods.shift[lane]) = (from, to, shift)
  }

  periods.mark[drives_lane] = 1 << upper_shift
  periods.mark[running_lane] = if is_running { 1 << upper_shift } else { 0 }
  periods
}

// By status. The second half counts a running drive's next quarter, and a failed drive's last day.
const periods_by_status: [Periods; 4] = [
  periods_of(0, quarter_days, 0, is_running: true),
  periods_of(0, 0, 0),
  periods_of(-1, 0, upper_shift),
  periods_of(0, 0, 0),
]

fn by_lane(edge: fn(Int, Band) -> bands.Days) -> [bands.Days; lane_count] {
  var edges: [bands.Days; lane_count] = [0; lane_count]
  for lane in 0..lane_count { edges[lane] = edge(lane, Band.all[lane % bands.count]) }
  edges
}

const starts = by_lane((_, band) => band.start)
const ends = by_lane((_, band) => band.end)
const grace_ends = by_lane((lane, band) => if lane < bands.early_count { band.end } else { 0 })

// What a packed drive adds to a figure.
pub spec fn part_of(figure: Figure, drive: Packed) -> Int {
  opaque
  figure.of(Int(drive) / 4, Status.all.get(Int(drive) % 4) else :retired)
}

// Packing loses nothing, and a drive that has served isn't taken for one that was installed later.
claim every drive: Service, figure: Figure {
  part_of(figure, pack(drive)) == figure.of(drive.days, drive.status)
    and (drive.days == 0 or pack(drive) != 0)
}

pub spec fn figure_in(sums: LaneSums, figure: Figure) -> Int {
  opaque
  match figure {
    :drives => Int(sums[drives_lane]) / (1 << upper_shift)
    :running => Int(sums[running_lane]) / (1 << upper_shift)
    :days(band) => if Int(band) <= running_lane {
      Int(sums[Int(band)]) % (1 << upper_shift)
    } else {
      Int(sums[Int(band)])
    }
    :failures(band) => Int(sums[bands.count + Int(band)]) / (1 << upper_shift)
    :days_ahead(band) => Int(sums[bands.count + Int(band)]) % (1 << upper_shift)
    :grace_days(band) => if Int(band) < bands.early_count {
      Int(sums[Int(band)]) / (1 << upper_shift)
    } else {
      0
    }
  }
}

// No field has more than its drives could have added, so none is close to the one above it.
pub spec fn is_sound(sums: LaneSums) -> Bool {
  opaque
  count = figure_in(sums, :drives)
  count <= max_drives and figure_in(sums, :running) <= count and every band: Band {
    figure_in(sums, :days(band)) <= count * (band.end - band.start)
      and figure_in(sums, :failures(band)) <= count
      and figure_in(sums, :days_ahead(band)) <= count * quarter_days
      and figure_in(sums, :grace_days(band)) <= count * (band.end - band.start)
  }
}

// Returns the sums of just this drive.
inline fn lanes_of(drive: Packed) -> LaneSums {
  // A drive has its own days, and has a failure only if it failed, in the band of its last day.
  claim every served: Service {
    if drive == pack(served) {
      every at, band in Band.all {
        tally(result, at).days == overlap(served.days, band.start, band.end)
          and tally(result, at).failures
            == Int(served.status is :failed and band.holds(served.days - 1))
      }
    }
  }

  claim every figure: Figure { figure_in(result, figure) == part_of(figure, drive) }
  claim is_sound(result)

  length = i32(drive >> 2)
  periods = periods_by_status[Int(drive & 3)]
  var added = [u32(0); lane_count]
  for lane in 0..lane_count {
    from = max(length + periods.from[lane], starts[lane])
    to = min(length + periods.to[lane], ends[lane])
    grace = if from < to { max(grace_ends[lane] - to, 0) } else { 0 }
    added[lane] = (u32(max(to - from, 0)) << Int(periods.shift[lane]))
      | periods.mark[lane]
      | (u32(grace) << upper_shift)
  }

  added
}

pub inline fn add(edit sums: LaneSums, drive: Packed) {
  proved require is_sound(sums) and drives(sums) < max_drives

  // No lane overflows, and no field carries into the one above it.
  claim never panics
  claim is_sound(sums)
  claim every figure: Figure {
    figure_in(sums, figure) == figure_in(old sums, figure) + part_of(figure, drive)
  }

  added = lanes_of(drive)
  spec before = sums
  for lane in 0..lane_count { sums[lane] += added[lane] }
  proof no_field_carries(before, added, sums)
}

pub inline fn drives(sums: LaneSums) -> Int {
  claim result == figure_in(sums, :drives)

  Int(sums[drives_lane] >> upper_shift)
}

pub fn running(sums: LaneSums) -> Int {
  claim result == figure_in(sums, :running)

  Int(sums[running_lane] >> upper_shift)
}

pub fn tally(sums: LaneSums, band: Int) -> Tally {
  require 0 <= band < bands.count
  claim result.days == figure_in(sums, :days(Band.all[band]))
  claim result.failures == figure_in(sums, :failures(Band.all[band]))

  days = if band <= running_lane { sums[band] % (1 << upper_shift) } else { sums[band] }
  Tally { days: Int(days), failures: Int(sums[bands.count + band] >> upper_shift) }
}

pub fn days_ahead(sums: LaneSums, band: Int) -> Int {
  require 0 <= band < bands.count
  claim result == figure_in(sums, :days_ahead(Band.all[band]))

  Int(sums[bands.count + band] % (1 << upper_shift))
}

pub fn grace_days(sums: LaneSums, band: Int) -> Int {
  require 0 <= band < bands.early_count
  claim result == figure_in(sums, :grace_days(Band.all[band]))

  Int(sums[band] >> upper_shift)
}
