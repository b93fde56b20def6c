// What the command prints for all of history: the report, its notes and `--totals`.
import server/scenarios { CommandResult, run_command }
import ../files { fleet_of, header }
import ../main { expect_output, with_tool }

test "the report names the poor batch, and not the one with no peers" with scenarios {
  input = fleet_of([
    (90, "alone,lab,2026-01-01,,2026-12-31"),
    (10, "alone,lab,2026-01-01,,"),
    (4, "fine,east,2026-01-01,,2026-12-31"),
    (96, "fine,east,2026-01-01,,"),
    (32, "poor,east,2026-01-01,,2026-12-31"),
    (68, "poor,east,2026-01-01,,"),
  ])
  stdout = """
    As of 2026-12-31: 3 batches, 1 poor, 1 unassessable.

    batch  verdict       drives  running  drive-days  failures  per year  compared  observed  expected  ratio
    poor   POOR             100       68      36,500        32    32.02%      100%        32       4.0   8.00
    fine   not flagged      100       96      36,500         4     4.00%      100%         4      32.0   0.13
    alone  unassessable     100       10      36,500        90    90.06%        0%         -         -      -

    hall       drives  running  drive-days  failures  per year  next quarter  spares
    east          200      164      73,000        36    18.01%          26.3      40
    lab           100       10      36,500        90    90.06%           9.5      10
    all halls     300      174     109,500       126    42.03%          35.8      49

    age    drive-days  failures  per year
    0-1d          300         0     0.00%
    1-7d        1,800         0     0.00%
    7-30d       6,900         0     0.00%
    1-3m       18,300         0     0.00%
    3-6m       27,600         0     0.00%
    6-9m       27,300         0     0.00%
    9-12m      27,300       126   168.58%

    """
  with_tool(() => {
    expect run_command("- --as-of 2026-12-31", input: input) == CommandResult { stdout }
  })
}

test "with no failures, batches go by name, and a hall called all halls has its own row"
    with scenarios {
  input = fleet_of([
    (2, "b,east,2026-12-01,,"),
    (3, "B,east,2026-12-20,,"),
    (1, "a,east,2026-11-01,2026-11-05,"),
    (1, "A,all halls,2026-12-31,,"),
  ])
  stdout = """
    As of 2026-12-31: 4 batches, 0 poor, 1 unassessable.

    batch  verdict       drives  running  drive-days  failures  per year  compared  observed  expected  ratio
    B      not flagged        3        3          36         0     0.00%      100%         0       0.0      -
    a      not flagged        1        0           5         0     0.00%      100%         0       0.0      -
    b      not flagged        2        2          62         0     0.00%       96%         0       0.0      -
    A      unassessable       1        1           1         0     0.00%        0%         -         -      -

    hall       drives  running  drive-days  failures  per year  next quarter  spares
    all halls       1        1           1         0     0.00%             -       -
    east            6        5         103         0     0.00%             -       -
    all halls       7        6         104         0     0.00%             -       -

    age    drive-days  failures  per year
    0-1d            7         0     0.00%
    1-7d           34         0     0.00%
    7-30d          61         0     0.00%
    1-3m            2         0     0.00%

    Spares can't be estimated until a drive has failed.

    """
  expect_output(input, stdout)
}

test "the report says what it left out" with scenarios {
  with_tool(() => {
    expect run_command("fleet.csv --as-of 2026-12-31").stdout.ends_with("""

      Left out: 1 drive installed later.
      Counted as retired: 1 drive with a failure dated after removal.

      """)
    expect run_command("- --as-of 2026-12-31", input: header).stdout == """
      As of 2026-12-31: 0 batches, 0 poor, 0 unassessable.

      Spares can't be estimated until a drive has failed.

      """
  })
}

test "a name can't send control characters to the terminal" with scenarios {
  input = header + "s,\"a\u{1b}[2J\nb\",h\u{7},2026-01-01,,"
  with_tool(() => {
    stdout = run_command("- --as-of 2026-12-31", input: input).stdout
    expect stdout.contains("a\u{fffd}[2J\u{fffd}b") and stdout.contains("h\u{fffd}")
  })
}

test "totals split the first 91 days into four bands" with scenarios {
  failed = [0, 1, 6, 7, 29, 30, 90, 91].map(age => (1, "A,east,2026-01-01,,+{age}"))
  input = fleet_of(failed + [(1, "A,east,2026-01-01,+0,")])
  expect_output(
    input,
    """
      batch,hall,age,drive_days,failures
      A,east,0-1d,9,1
      A,east,1-7d,37,2
      A,east,7-30d,93,2
      A,east,1-3m,123,2
      A,east,3-6m,1,1

      """,
    "--totals",
  )
}

test "totals have a row for each of the 32 bands" with scenarios {
  failed = [2190, 2191, 2921, 2922].map(age => (1, "A,east,2018-01-01,,+{age}"))
  input = fleet_of(failed + [(1, "A,east,2018-01-01,,")])
  expect_output(
    input,
    """
      batch,hall,age,drive_days,failures
      A,east,0-1d,5,0
      A,east,1-7d,30,0
      A,east,7-30d,115,0
      A,east,1-3m,305,0
      A,east,3-6m,460,0
      A,east,6-9m,455,0
      A,east,9-12m,455,0
      A,east,1-1.5y,915,0
      A,east,1.5-2y,910,0
      A,east,2-2.5y,915,0
      A,east,2.5-3y,915,0
      A,east,3-3.25y,455,0
      A,east,3.25-3.5y,455,0
      A,east,3.5-3.75y,460,0
      A,east,3.75-4y,455,0
      A,east,4-4.25y,455,0
      A,east,4.25-4.5y,460,0
      A,east,4.5-4.75y,455,0
      A,east,4.75-5y,455,0
      A,east,5-5.25y,460,0
      A,east,5.25-5.5y,455,0
      A,east,5.5-5.75y,455,0
      A,east,5.75-6y,455,1
      A,east,6-6.25y,277,1
      A,east,6.25-6.5y,273,0
      A,east,6.5-6.75y,273,0
      A,east,6.75-7y,276,0
      A,east,7-7.25y,273,0
      A,east,7.25-7.5y,273,0
      A,east,7.5-7.75y,276,0
      A,east,7.75-8y,273,1
      A,east,8y+,366,1

      """,
    "--totals",
  )
}
