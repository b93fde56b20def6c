import cli
import io
import system
import time { Date }
import ./input { Input }
import ./reader
import ./records { BadRecord }
import ./report
import ./scope { Scope }
import ./service { LogLag }
import ./totals_csv

// Compares batches of drives by failures per year of service, adjusting for age and hall.
data Options {
  file: cli.FileOrDash,  // CSV with the columns serial, batch, hall, installed, removed and failed
  as_of: Date,           // the last day that the records cover, as YYYY-MM-DD
  since: Date?,          // report on the period from this day on, and show what has changed
  // count a failure logged up to DAYS after removal as one on the day of removal
  log_lag: LogLag = 0,
  totals: Bool,  // print only the exact totals by batch, hall and age, as CSV
} where (since else as_of) <= as_of, "--since is later than --as-of"

Options is cli.Cli {
  file as "FILE", as_of as "--as-of DATE", since as "--since DATE", log_lag as "--log-lag DAYS"
}

type LostOutput {}

fn stop(exit_code: u8, message: Str) -> u8 {
  io.report(exit_code, "fleet-rates: {system.unquoted_line(message)}")
}

fn main() -> u8 {
  options = cli.read<Options>("fleet-rates") catch e { return cli.report(e) }
  input = Input.open(options.file.path()) catch e { return stop(2, "{e}") }
  scope = Scope {
    as_of: options.as_of.day_number(),
    since: options.since?.day_number(),
    lag: options.log_lag,
  }

  census = reader.read_census(input, scope) catch e {
    return match e {
      BadRecord(record) => stop(1, record.message())
      io.Error(reason) => stop(2, "{reason}")
    }
  }

  io.with_stdout(add => {
    if options.totals {
      // `add` can't be called beside a parallel loop. This has the same buffer.
      totals_csv.write(census.totals, bytes => {
        Stdout.write(bytes)
        if Stdout.flush() is :failed(reason) and reason is not :busy { fail LostOutput {} }
      }) catch LostOutput(_) {}  // `with_stdout` goes on to fail with the reason.
    } else {
      for part in report.parts_of(census) { add(part) }
    }
  }) catch e {
    return stop(3, "the output is incomplete: {e}")
  }

  0
}
