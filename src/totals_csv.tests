import ./fleets { Lot, totals_of }

fn plain_csv(totals: Totals) -> Text {
  var out = csv.Writer.for_programs(',', line_ending: :lf)
  out.write_row(["batch", "hall", "age", "drive_days", "failures"])
  for batch in totals.batches {
    for placement in batch.placements {
      for band, tally in placement.by_band {
        if tally.days == 0 { continue }
        hall = totals.halls[placement.hall]
        out.write_row([batch.name, hall, Band.all[band].label, "{tally.days}", "{tally.failures}"])
      }
    }
  }

  out.take_text()
}

fn expect_plain_csv(lots: [Lot]) {
  totals = totals_of(lots)
  var out = List<u8>()
  write(totals, bytes => out.extend(bytes))
  expect out.utf8_lossy() == plain_csv(totals)
}

// A lot ends in 1970, and the calendar begins in year 0.
type Served = Int where 1 <= it <= 719_529
type Few = Int where 0 <= it <= 40

test "any fleet is printed as the plain version does" (lots: List<(Text, Text, Served, Few, Few)>) {
  expect_plain_csv(lots.map(lot => {
    Lot { batch: lot.0, hall: lot.1, days: lot.2, drives: lot.3, failures: lot.4 }
  }))
}

test "names are quoted where they need it" {
  name = each<Text>("a,b", "\"", "a\nb", "\u{feff}a", "\\.", "x".repeat(100))
  expect_plain_csv([Lot { batch: name, hall: name, days: 400, drives: 1 }])
}

test "the parts of a long table come in order" {
  names = List.filled_by(2100, n => "b{n}")
  expect_plain_csv(names.map(batch => Lot { batch, hall: "h", days: 1, drives: 1 }))
}
