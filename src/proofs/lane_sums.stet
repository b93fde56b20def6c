part of lane_sums

// Adding two sets of lanes adds each of their figures.
proof fn no_field_carries(a: LaneSums, b: LaneSums, both: LaneSums) {
  require is_sound(a), is_sound(b), figure_in(a, :drives) + figure_in(b, :drives) <= max_drives
  require every lane in 0..lane_count { both[lane] == a[lane] + b[lane] }
  claim every figure: Figure {
    figure_in(both, figure) == figure_in(a, figure) + figure_in(b, figure)
  }

  claim is_sound(both)

  // The first bands' days stay below the fields that share their lanes.
  prove every band: Band {
    Int(band) > running_lane
      or figure_in(a, :days(band)) + figure_in(b, :days(band)) < 1 << upper_shift
  }

  prove figure_in(both, :drives) == figure_in(a, :drives) + figure_in(b, :drives)
  prove figure_in(both, :running) == figure_in(a, :running) + figure_in(b, :running)
  prove every band: Band {
    figure_in(both, :days(band)) == figure_in(a, :days(band)) + figure_in(b, :days(band))
  }

  prove every band: Band {
    figure_in(a, :days_ahead(band)) + figure_in(b, :days_ahead(band)) < 1 << upper_shift
  }

  prove every band: Band {
    figure_in(both, :days_ahead(band))
      == figure_in(a, :days_ahead(band)) + figure_in(b, :days_ahead(band))
  }
}

pub proof fn empty_has_nothing() {
  claim is_sound(empty)
  claim every figure: Figure { figure_in(empty, figure) == 0 }
}
