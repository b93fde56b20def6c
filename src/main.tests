import server/scenarios { CommandResult, run_command }

const small_fleet = """
  serial,batch,hall,installed,removed,failed
  s1,B,west,2026-01-01,,2026-04-02
  s2,B,east,2026-01-01,2026-01-31,
  s3,"A, rev 2",east,2026-12-01,,
  s4,B,east,2026-01-01,2026-01-31,2026-02-03
  s5,C,east,2027-01-01,,
  """

fn with_tool(scene: fn()) {
  scenarios.run(main, autostart: false, files: [("fleet.csv", small_fleet)], scene)
}

test "totals come from a file or from standard input" with scenarios {
  stdout = """
    batch,hall,age,drive_days,failures
    "A, rev 2",east,0-3m,31,0
    B,east,0-3m,62,0
    B,west,0-3m,91,0
    B,west,3m-1y,1,1

    """
  with_tool(() => {
    expect run_command("fleet.csv --as-of 2026-12-31") == CommandResult { stdout }
    expect run_command("- --as-of 2026-12-31", input: small_fleet) == CommandResult { stdout }
  })
}

test "a bad record exits with 1, and a bad command line with 2" with scenarios {
  with_tool(() => {
    expect run_command("- --as-of 2026-12-31", input: small_fleet + "\ns2,B,east,2026-01-01,,")
      == CommandResult {
        exit_code: 1,
        stderr: "fleet-rates: line 7: the same serial is on line 3\n",
      }

    expect run_command("x --as-of 2026-12-31")
      == CommandResult { exit_code: 2, stderr: "fleet-rates: \"x\": no such file or folder\n" }
    expect run_command("fleet.csv").exit_code == 2
    expect run_command("fleet.csv --as-of 2026-02-30").exit_code == 2
  })
}
