import cli
import io
import system
import time { Date }
import ./records
import ./report

// Compares batches of drives by failures per year of service, adjusting for age and hall.
data Options {
  file: cli.FileOrDash,  // CSV with the columns serial, batch, hall, installed, removed and failed
  as_of: Date,           // the last day that the records cover, as YYYY-MM-DD
  totals: Bool,          // print only the exact totals by batch, hall and age, as CSV
}

Options is cli.Cli { file as "FILE", as_of as "--as-of DATE" }

fn stop(exit_code: u8, message: Str) -> u8 {
  io.report(exit_code, "fleet-rates: {system.unquoted_line(message)}")
}

fn main() -> u8 {
  options = cli.read<Options>("fleet-rates") catch e { return cli.report(e) }
  input = io.reader_or_stdin(options.file.path()).read_all() catch e { return stop(2, "{e}") }
  drives = records.read_fleet(input, options.as_of.day_number()) catch e {
    return stop(1, e.message())
  }

  output = if options.totals {
    report.totals_csv(drives.totals())
  } else {
    report.summary_text(drives)
  }

  io.with_stdout(add => add(output)) catch e { return stop(3, "the output is incomplete: {e}") }
  0
}
