import sim
import tasks
import server/scenarios { CommandResult, run_command, write_file }

const small_fleet = """
  serial,batch,hall,installed,removed,failed
  s1,B,west,2026-01-01,,2026-04-02
  s2,B,east,2026-01-01,2026-01-31,
  s3,"A, rev 2",east,2026-12-01,,
  s4,B,east,2026-01-01,2026-01-31,2026-02-03
  s5,C,east,2027-01-01,,
  """

fn with_tool(scene: fn()) {
  scenarios.run(main, autostart: false, files: [("fleet.csv", small_fleet)], scene)
}

test "totals come from a file or from standard input" with scenarios {
  stdout = """
    batch,hall,age,drive_days,failures
    "A, rev 2",east,0-3m,31,0
    B,east,0-3m,62,0
    B,west,0-3m,91,0
    B,west,3m-1y,1,1

    """
  with_tool(() => {
    expect run_command("fleet.csv --as-of 2026-12-31 --totals") == CommandResult { stdout }
    expect run_command("- --as-of 2026-12-31 --totals", input: small_fleet)
      == CommandResult { stdout }
  })
}

test "a bad record exits with 1, and a bad command line with 2" with scenarios {
  with_tool(() => {
    expect run_command("- --as-of 2026-12-31", input: small_fleet + "\ns2,B,east,2026-01-01,,")
      == CommandResult {
        exit_code: 1,
        stderr: "fleet-rates: line 7: the same serial is on line 3\n",
      }

    expect run_command("x --as-of 2026-12-31")
      == CommandResult { exit_code: 2, stderr: "fleet-rates: \"x\": no such file or folder\n" }
    expect run_command("fleet.csv").exit_code == 2
    expect run_command("fleet.csv --as-of 2026-02-30").exit_code == 2
  })
}

// Each batch has 100 drives that served for a year, of which some failed on the last day.
fn year_of(batch: Str, hall: Str, failures: Int) -> Text {
  rows = List.filled_by(100, n => {
    "{batch}{n},{batch},{hall},2026-01-01,,{if n < failures { "2026-12-31" } else { "" }}\n"
  })

  rows.join("")
}

const header = "serial,batch,hall,installed,removed,failed\n"

test "the report names the poor batch, and not the one with no peers" with scenarios {
  input =
    header + year_of("alone", "lab", 90) + year_of("fine", "east", 4) + year_of("poor", "east", 32)
  stdout = """
    As of 2026-12-31: 3 batches, 1 poor, 1 unassessable.

    batch  verdict       drives  running  drive-days  failures  per year  compared  observed  expected  ratio
    poor   POOR             100       68      36,500        32    32.02%      100%        32       4.0   8.00
    fine   not flagged      100       96      36,500         4     4.00%      100%         4      32.0   0.13
    alone  unassessable     100       10      36,500        90    90.06%        0%         -         -      -

    hall       drives  running  drive-days  failures  per year  next quarter  spares
    east          200      164      73,000        36    18.01%           8.7      15
    lab           100       10      36,500        90    90.06%           2.8       6
    all halls     300      174     109,500       126    42.03%          11.6      18

    age    drive-days  failures  per year
    0-3m       27,300         0     0.00%
    3m-1y      82,200       126    55.99%

    """
  with_tool(() => {
    expect run_command("- --as-of 2026-12-31", input: input) == CommandResult { stdout }
  })
}

test "the report says what it left out" with scenarios {
  with_tool(() => {
    expect run_command("fleet.csv --as-of 2026-12-31").stdout.ends_with("""

      Left out: 1 drive installed later.
      Counted as retired: 1 drive with a failure dated after removal.

      """)
    expect run_command("- --as-of 2026-12-31", input: header).stdout == """
      As of 2026-12-31: 0 batches, 0 poor, 0 unassessable.

      Spares can't be estimated until a drive has failed.

      """
  })
}

test "a name can't send control characters to the terminal" with scenarios {
  input = header + "s,\"a\u{1b}[2J\nb\",h\u{7},2026-01-01,,"
  with_tool(() => {
    stdout = run_command("- --as-of 2026-12-31", input: input).stdout
    expect stdout.contains("a\u{fffd}[2J\u{fffd}b") and stdout.contains("h\u{fffd}")
  })
}

test "a file that's rewritten at any point gives one version's totals, or none" with scenarios {
  command = "fleet.csv --as-of 2026-12-31 --totals"
  next = each<Text>(
    small_fleet.replace("removed,failed", "failed,removed").replace("east", "EAST"),
    small_fleet.replace("west", "north-west") + "2027-01-02",
    header + "s1,A,H,2026-01-01,,\n",
  )

  with_tool(() => {
    before = run_command(command)
    _ = tasks.sleep(1s)
    operation = each(1..=12)
    (during, rewrite) = sim.pause_at_file_operation(
      operation,
      1m,
      () => run_command(command),
      _ => write_file("fleet.csv", next),
    )

    if operation == 12 { expect rewrite is none }  // So no operation was left out.
    expect during == before
      or during == run_command(command)
      or (during.exit_code == 2 and during.stdout == "")
  })
}
