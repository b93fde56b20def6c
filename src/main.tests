// The command's input, refusals and exit codes. The tests in end_to_end/ cover what it prints.
import sim
import tasks
import server/scenarios { CommandResult, run_command, write_file }
import ./files { fleet_of, header }

const small_fleet = """
  serial,batch,hall,installed,removed,failed
  s1,B,west,2026-01-01,,2026-04-02
  s2,B,east,2026-01-01,2026-01-31,
  s3,"A, rev 2",east,2026-12-01,,
  s4,B,east,2026-01-01,2026-01-31,2026-02-03
  s5,C,east,2027-01-01,,
  """

pub fn with_tool(scene: fn()) {
  scenarios.run(main, autostart: false, files: [("fleet.csv", small_fleet)], scene)
}

pub fn expect_output(input: Str, stdout: Str, options: Str = "", as_of: Str = "2026-12-31") {
  with_tool(() => {
    write_file("fleet.csv", input)
    expect run_command("fleet.csv --as-of {as_of} {options}") == CommandResult { stdout }
  })
}

pub fn expect_refusal(input: Str, message: Str, options: Str = "") {
  with_tool(() => {
    write_file("fleet.csv", input)
    expect run_command("fleet.csv --as-of 2026-12-31 {options}")
      == CommandResult { exit_code: 1, stderr: "fleet-rates: {message}\n" }
  })
}

test "totals come from a file or from standard input" with scenarios {
  stdout = """
    batch,hall,age,drive_days,failures
    "A, rev 2",east,0-1d,1,0
    "A, rev 2",east,1-7d,6,0
    "A, rev 2",east,7-30d,23,0
    "A, rev 2",east,1-3m,1,0
    B,east,0-1d,2,0
    B,east,1-7d,12,0
    B,east,7-30d,46,0
    B,east,1-3m,2,0
    B,west,0-1d,1,0
    B,west,1-7d,6,0
    B,west,7-30d,23,0
    B,west,1-3m,61,0
    B,west,3-6m,1,1

    """
  with_tool(() => {
    expect run_command("fleet.csv --as-of 2026-12-31 --totals") == CommandResult { stdout }
    expect run_command("- --as-of 2026-12-31 --totals", input: small_fleet)
      == CommandResult { stdout }
  })
}

test "a bad record exits with 1, and a bad command line with 2" with scenarios {
  with_tool(() => {
    expect run_command("- --as-of 2026-12-31", input: small_fleet + "\ns2,B,east,2026-01-01,,")
      == CommandResult {
        exit_code: 1,
        stderr: "fleet-rates: line 7: the same serial is on line 3\n",
      }

    expect run_command("fleet.csv").exit_code == 2
    expect run_command("fleet.csv --as-of 2026-02-30").exit_code == 2
  })
}

test "a file that's rewritten at any point gives one version's totals, or none" with scenarios {
  command = "fleet.csv --as-of 2026-12-31 --totals"
  next = each<Text>(
    small_fleet.replace("removed,failed", "failed,removed").replace("east", "EAST"),
    small_fleet.replace("west", "north-west") + "2027-01-02",
    header + "s1,A,H,2026-01-01,,\n",
  )

  with_tool(() => {
    before = run_command(command)
    _ = tasks.sleep(1s)
    operation = each(1..=12)
    (during, rewrite) = sim.pause_at_file_operation(
      operation,
      1m,
      () => run_command(command),
      _ => write_file("fleet.csv", next),
    )

    if operation == 12 { expect rewrite is none }  // So no operation was left out.
    expect during == before
      or during == run_command(command)
      or (during.exit_code == 2 and during.stdout == "")
  })
}

test "an export may have a byte-order mark, CR LF, quotes, spaces and its columns in any order"
    with scenarios {
  input = [
    "\u{feff}failed,hall,note,batch,serial,removed,installed",
    `2026-12-27, east ,"reseated,`,
    `then pulled","A, rev ""2""",s1,2026-12-29,2026-12-20`,
    "",
    ",east\u{a0},,\"A, rev \"\"2\"\" \",s2,\"\",2026-12-30",
    ",East,,B,S2,,2026-12-31",
    ",east,,B,s3,2026-12-02,2026-12-01",
  ].join("\r\n")
  name = `"A, rev ""2"""`
  stdout = """
    batch,hall,age,drive_days,failures
    {name},east,0-1d,2,0
    {name},east,1-7d,7,0
    {name},east,7-30d,1,1
    B,East,0-1d,1,0
    B,east,0-1d,1,0
    B,east,1-7d,1,0

    """
  with_tool(() => {
    expect run_command("- --as-of 2026-12-31 --totals", input: input) == CommandResult { stdout }
  })
}

test "the first bad row is the one that's named, even if its drive was installed later"
    with scenarios {
  input = fleet_of([
    (1, "A,east,2026-01-01,,"),
    (1, "A,east,2027-03-01,2027-02-28,"),
    (1, "A,east,2026-02-30,,"),
  ])
  expect_refusal(input, "line 3: the drive failed or was removed before it was installed")
}

test "a column that's missing is named" with scenarios {
  input = "serial,batch,hall,installed,failed\ns1,A,east,2026-01-01,\n"
  expect_refusal(input, "line 1: the header has no column called removed")
}

test "a file that's missing exits with 2, and is named" with scenarios {
  stderr = "fleet-rates: \"missing.csv\": no such file or folder\n"
  with_tool(() => {
    expect run_command("missing.csv --as-of 2026-12-31") == CommandResult { exit_code: 2, stderr }
  })
}
