import sim
import tasks
import server/scenarios { CommandResult, run_command, write_file }
import ./files { fleet_of, header }

const small_fleet = """
  serial,batch,hall,installed,removed,failed
  s1,B,west,2026-01-01,,2026-04-02
  s2,B,east,2026-01-01,2026-01-31,
  s3,"A, rev 2",east,2026-12-01,,
  s4,B,east,2026-01-01,2026-01-31,2026-02-03
  s5,C,east,2027-01-01,,
  """

fn with_tool(scene: fn()) {
  scenarios.run(main, autostart: false, files: [("fleet.csv", small_fleet)], scene)
}

test "totals come from a file or from standard input" with scenarios {
  stdout = """
    batch,hall,age,drive_days,failures
    "A, rev 2",east,0-1d,1,0
    "A, rev 2",east,1-7d,6,0
    "A, rev 2",east,7-30d,23,0
    "A, rev 2",east,1-3m,1,0
    B,east,0-1d,2,0
    B,east,1-7d,12,0
    B,east,7-30d,46,0
    B,east,1-3m,2,0
    B,west,0-1d,1,0
    B,west,1-7d,6,0
    B,west,7-30d,23,0
    B,west,1-3m,61,0
    B,west,3-6m,1,1

    """
  with_tool(() => {
    expect run_command("fleet.csv --as-of 2026-12-31 --totals") == CommandResult { stdout }
    expect run_command("- --as-of 2026-12-31 --totals", input: small_fleet)
      == CommandResult { stdout }
  })
}

test "a bad record exits with 1, and a bad command line with 2" with scenarios {
  with_tool(() => {
    expect run_command("- --as-of 2026-12-31", input: small_fleet + "\ns2,B,east,2026-01-01,,")
      == CommandResult {
        exit_code: 1,
        stderr: "fleet-rates: line 7: the same serial is on line 3\n",
      }

    expect run_command("fleet.csv").exit_code == 2
    expect run_command("fleet.csv --as-of 2026-02-30").exit_code == 2
  })
}

test "the report names the poor batch, and not the one with no peers" with scenarios {
  input = fleet_of([
    (90, "alone,lab,2026-01-01,,2026-12-31"),
    (10, "alone,lab,2026-01-01,,"),
    (4, "fine,east,2026-01-01,,2026-12-31"),
    (96, "fine,east,2026-01-01,,"),
    (32, "poor,east,2026-01-01,,2026-12-31"),
    (68, "poor,east,2026-01-01,,"),
  ])
  stdout = """
    As of 2026-12-31: 3 batches, 1 poor, 1 unassessable.

    batch  verdict       drives  running  drive-days  failures  per year  compared  observed  expected  ratio
    poor   POOR             100       68      36,500        32    32.02%      100%        32       4.0   8.00
    fine   not flagged      100       96      36,500         4     4.00%      100%         4      32.0   0.13
    alone  unassessable     100       10      36,500        90    90.06%        0%         -         -      -

    hall       drives  running  drive-days  failures  per year  next quarter  spares
    east          200      164      73,000        36    18.01%          26.3      40
    lab           100       10      36,500        90    90.06%           9.5      10
    all halls     300      174     109,500       126    42.03%          35.8      49

    age    drive-days  failures  per year
    0-1d          300         0     0.00%
    1-7d        1,800         0     0.00%
    7-30d       6,900         0     0.00%
    1-3m       18,300         0     0.00%
    3-6m       27,600         0     0.00%
    6-9m       27,300         0     0.00%
    9-12m      27,300       126   168.58%

    """
  with_tool(() => {
    expect run_command("- --as-of 2026-12-31", input: input) == CommandResult { stdout }
  })
}

test "the report says what it left out" with scenarios {
  with_tool(() => {
    expect run_command("fleet.csv --as-of 2026-12-31").stdout.ends_with("""

      Left out: 1 drive installed later.
      Counted as retired: 1 drive with a failure dated after removal.

      """)
    expect run_command("- --as-of 2026-12-31", input: header).stdout == """
      As of 2026-12-31: 0 batches, 0 poor, 0 unassessable.

      Spares can't be estimated until a drive has failed.

      """
  })
}

test "a name can't send control characters to the terminal" with scenarios {
  input = header + "s,\"a\u{1b}[2J\nb\",h\u{7},2026-01-01,,"
  with_tool(() => {
    stdout = run_command("- --as-of 2026-12-31", input: input).stdout
    expect stdout.contains("a\u{fffd}[2J\u{fffd}b") and stdout.contains("h\u{fffd}")
  })
}

test "a file that's rewritten at any point gives one version's totals, or none" with scenarios {
  command = "fleet.csv --as-of 2026-12-31 --totals"
  next = each<Text>(
    small_fleet.replace("removed,failed", "failed,removed").replace("east", "EAST"),
    small_fleet.replace("west", "north-west") + "2027-01-02",
    header + "s1,A,H,2026-01-01,,\n",
  )

  with_tool(() => {
    before = run_command(command)
    _ = tasks.sleep(1s)
    operation = each(1..=12)
    (during, rewrite) = sim.pause_at_file_operation(
      operation,
      1m,
      () => run_command(command),
      _ => write_file("fleet.csv", next),
    )

    if operation == 12 { expect rewrite is none }  // So no operation was left out.
    expect during == before
      or during == run_command(command)
      or (during.exit_code == 2 and during.stdout == "")
  })
}

fn expect_output(input: Str, stdout: Str, options: Str = "", as_of: Str = "2026-12-31") {
  with_tool(() => {
    write_file("fleet.csv", input)
    expect run_command("fleet.csv --as-of {as_of} {options}") == CommandResult { stdout }
  })
}

test "a sound batch isn't blamed for wearing out at an age that its peers never reached"
    with scenarios {
  worn_out = List.filled_by(40, n => (1, "A,east,2020-01-01,,+{2010 + 4 * n}"))
  input = fleet_of(
    worn_out + [
      (1, "A,east,2020-01-01,,+400"),
      (1, "A,east,2020-01-01,,+1000"),
      (18, "A,east,2020-01-01,+2190,"),
      (1, "B,east,2021-01-01,,+400"),
      (1, "B,east,2021-01-01,,+1000"),
      (58, "B,east,2021-01-01,+1935,"),
    ]
  )
  expect_output(input, """
    As of 2026-12-31: 2 batches, 0 poor, 0 unassessable.

    batch  verdict      drives  running  drive-days  failures  per year  compared  observed  expected  ratio
    A      not flagged      60        0     124,400        42    12.33%       94%         2       2.0   1.00
    B      not flagged      60        0     113,690         2     0.64%      100%         2       2.0   1.00

    hall       drives  running  drive-days  failures  per year  next quarter  spares
    east          120        0     238,090        44     6.75%           0.0       0
    all halls     120        0     238,090        44     6.75%           0.0       0

    age        drive-days  failures  per year
    0-1d              120         0     0.00%
    1-7d              720         0     0.00%
    7-30d           2,760         0     0.00%
    1-3m            7,320         0     0.00%
    3-6m           11,040         0     0.00%
    6-9m           10,920         0     0.00%
    9-12m          10,920         0     0.00%
    1-1.5y         21,666         2     3.37%
    1.5-2y         21,476         0     0.00%
    2-2.5y         21,594         0     0.00%
    2.5-3y         21,404         2     3.41%
    3-3.25y        10,556         0     0.00%
    3.25-3.5y      10,556         0     0.00%
    3.5-3.75y      10,672         0     0.00%
    3.75-4y        10,556         0     0.00%
    4-4.25y        10,556         0     0.00%
    4.25-4.5y      10,672         0     0.00%
    4.5-4.75y      10,556         0     0.00%
    4.75-5y        10,556         0     0.00%
    5-5.25y        10,672         0     0.00%
    5.25-5.5y       6,322         0     0.00%
    5.5-5.75y       4,243        23   197.99%
    5.75-6y         2,233        17   278.07%

    """)
}

test "a batch that goes bad after six years is blamed, beside peers of its age" with scenarios {
  failed = List.filled_by(20, n => (1, "A,east,2019-01-01,,+{2300 + 20 * n}"))
  input = fleet_of(
    failed + [
      (10, "A,east,2019-01-01,+2739,"),
      (1, "B,east,2019-01-01,,+2500"),
      (29, "B,east,2019-01-01,+2739,"),
    ]
  )
  expect_output(input, """
    As of 2026-12-31: 2 batches, 1 poor, 0 unassessable.

    batch  verdict      drives  running  drive-days  failures  per year  compared  observed  expected  ratio
    A      POOR             30        0      77,220        20     9.46%      100%        20       0.6  32.18
    B      not flagged      30        0      81,961         1     0.45%      100%         1      32.2   0.03

    hall       drives  running  drive-days  failures  per year  next quarter  spares
    east           60        0     159,181        21     4.82%           0.0       0
    all halls      60        0     159,181        21     4.82%           0.0       0

    age        drive-days  failures  per year
    0-1d               60         0     0.00%
    1-7d              360         0     0.00%
    7-30d           1,380         0     0.00%
    1-3m            3,660         0     0.00%
    3-6m            5,520         0     0.00%
    6-9m            5,460         0     0.00%
    9-12m           5,460         0     0.00%
    1-1.5y         10,980         0     0.00%
    1.5-2y         10,920         0     0.00%
    2-2.5y         10,980         0     0.00%
    2.5-3y         10,980         0     0.00%
    3-3.25y         5,460         0     0.00%
    3.25-3.5y       5,460         0     0.00%
    3.5-3.75y       5,520         0     0.00%
    3.75-4y         5,460         0     0.00%
    4-4.25y         5,460         0     0.00%
    4.25-4.5y       5,520         0     0.00%
    4.5-4.75y       5,460         0     0.00%
    4.75-5y         5,460         0     0.00%
    5-5.25y         5,520         0     0.00%
    5.25-5.5y       5,460         0     0.00%
    5.5-5.75y       5,460         0     0.00%
    5.75-6y         5,460         0     0.00%
    6-6.25y         5,520         0     0.00%
    6.25-6.5y       5,288         4    27.63%
    6.5-6.75y       4,876         5    37.45%
    6.75-7y         4,452         5    41.02%
    7-7.25y         3,951         5    46.22%
    7.25-7.5y       3,595         2    20.32%
    7.5-7.75y          39         0     0.00%

    """)
}

test "a new batch at many times its peers' rate is blamed two weeks in" with scenarios {
  input = fleet_of(
    List.filled_by(14, age => (2, "A,east,2026-12-18,,+{age}"))
      + List.filled_by(13, n => (1, "B,east,2026-01-01,,+{3 + 7 * n}"))
      + [(32, "A,east,2026-12-18,+13,"), (47, "B,east,2026-01-01,+200,")]
  )
  expect_output(input, """
    As of 2026-12-31: 2 batches, 1 poor, 0 unassessable.

    batch  verdict      drives  running  drive-days  failures  per year  compared  observed  expected  ratio
    A      POOR             60        0         658        28  1554.26%      100%        28       1.4  20.18
    B      not flagged      60        0      10,045        13    47.27%       17%         4      80.7   0.05

    hall       drives  running  drive-days  failures  per year  next quarter  spares
    east          120        0      10,703        41   139.92%           0.0       0
    all halls     120        0      10,703        41   139.92%           0.0       0

    age    drive-days  failures  per year
    0-1d          120         2   608.75%
    1-7d          675        13   703.44%
    7-30d       1,601        17   387.84%
    1-3m        3,137         9   104.79%
    3-6m        4,324         0     0.00%
    6-9m          846         0     0.00%

    """)
}

test "failures after eight years are never enough for blame" with scenarios {
  failed = List.filled_by(20, n => (1, "A,east,2017-01-01,,+{2930 + 20 * n}"))
  input = fleet_of(
    failed + [
      (10, "A,east,2017-01-01,+3400,"),
      (1, "B,east,2017-01-01,,+3100"),
      (29, "B,east,2017-01-01,+3400,"),
    ]
  )
  expect_output(input, """
    As of 2026-12-31: 2 batches, 0 poor, 0 unassessable.

    batch  verdict      drives  running  drive-days  failures  per year  compared  observed  expected  ratio
    A      not flagged      30        0      96,430        20     7.58%      100%        20       0.6  32.09
    B      not flagged      30        0     101,730         1     0.36%      100%         1      32.1   0.03

    hall       drives  running  drive-days  failures  per year  next quarter  spares
    east           60        0     198,160        21     3.87%           0.0       0
    all halls      60        0     198,160        21     3.87%           0.0       0

    age        drive-days  failures  per year
    0-1d               60         0     0.00%
    1-7d              360         0     0.00%
    7-30d           1,380         0     0.00%
    1-3m            3,660         0     0.00%
    3-6m            5,520         0     0.00%
    6-9m            5,460         0     0.00%
    9-12m           5,460         0     0.00%
    1-1.5y         10,980         0     0.00%
    1.5-2y         10,920         0     0.00%
    2-2.5y         10,980         0     0.00%
    2.5-3y         10,980         0     0.00%
    3-3.25y         5,460         0     0.00%
    3.25-3.5y       5,460         0     0.00%
    3.5-3.75y       5,520         0     0.00%
    3.75-4y         5,460         0     0.00%
    4-4.25y         5,460         0     0.00%
    4.25-4.5y       5,520         0     0.00%
    4.5-4.75y       5,460         0     0.00%
    4.75-5y         5,460         0     0.00%
    5-5.25y         5,520         0     0.00%
    5.25-5.5y       5,460         0     0.00%
    5.5-5.75y       5,460         0     0.00%
    5.75-6y         5,460         0     0.00%
    6-6.25y         5,520         0     0.00%
    6.25-6.5y       5,460         0     0.00%
    6.5-6.75y       5,460         0     0.00%
    6.75-7y         5,520         0     0.00%
    7-7.25y         5,460         0     0.00%
    7.25-7.5y       5,460         0     0.00%
    7.5-7.75y       5,520         0     0.00%
    7.75-8y         5,460         0     0.00%
    8y+            22,840        21    33.58%

    """)
}

test "totals split the first 91 days into four bands" with scenarios {
  failed = [0, 1, 6, 7, 29, 30, 90, 91].map(age => (1, "A,east,2026-01-01,,+{age}"))
  input = fleet_of(failed + [(1, "A,east,2026-01-01,+0,")])
  expect_output(
    input,
    """
      batch,hall,age,drive_days,failures
      A,east,0-1d,9,1
      A,east,1-7d,37,2
      A,east,7-30d,93,2
      A,east,1-3m,123,2
      A,east,3-6m,1,1

      """,
    "--totals",
  )
}

test "totals have a row for each of the 32 bands" with scenarios {
  failed = [2190, 2191, 2921, 2922].map(age => (1, "A,east,2018-01-01,,+{age}"))
  input = fleet_of(failed + [(1, "A,east,2018-01-01,,")])
  expect_output(
    input,
    """
      batch,hall,age,drive_days,failures
      A,east,0-1d,5,0
      A,east,1-7d,30,0
      A,east,7-30d,115,0
      A,east,1-3m,305,0
      A,east,3-6m,460,0
      A,east,6-9m,455,0
      A,east,9-12m,455,0
      A,east,1-1.5y,915,0
      A,east,1.5-2y,910,0
      A,east,2-2.5y,915,0
      A,east,2.5-3y,915,0
      A,east,3-3.25y,455,0
      A,east,3.25-3.5y,455,0
      A,east,3.5-3.75y,460,0
      A,east,3.75-4y,455,0
      A,east,4-4.25y,455,0
      A,east,4.25-4.5y,460,0
      A,east,4.5-4.75y,455,0
      A,east,4.75-5y,455,0
      A,east,5-5.25y,460,0
      A,east,5.25-5.5y,455,0
      A,east,5.5-5.75y,455,0
      A,east,5.75-6y,455,1
      A,east,6-6.25y,277,1
      A,east,6.25-6.5y,273,0
      A,east,6.5-6.75y,273,0
      A,east,6.75-7y,276,0
      A,east,7-7.25y,273,0
      A,east,7.25-7.5y,273,0
      A,east,7.5-7.75y,276,0
      A,east,7.75-8y,273,1
      A,east,8y+,366,1

      """,
    "--totals",
  )
}

test "a sound batch isn't blamed for being retired on the first day of a band" with scenarios {
  input = fleet_of([
    (20, "A,east,2026-12-01,,+7"),
    (20, "A,east,2026-12-01,+7,"),
    (20, "B,east,2026-01-01,,+7"),
    (20, "B,east,2026-01-01,+200,"),
  ])
  expect_output(input, """
    As of 2026-12-31: 2 batches, 0 poor, 0 unassessable.

    batch  verdict      drives  running  drive-days  failures  per year  compared  observed  expected  ratio
    A      not flagged      40        0         320        20  2282.81%      100%        20       1.7  12.00
    B      not flagged      40        0       4,180        20   174.76%       18%        20     240.0   0.08

    hall       drives  running  drive-days  failures  per year  next quarter  spares
    east           80        0       4,500        40   324.67%           0.0       0
    all halls      80        0       4,500        40   324.67%           0.0       0

    age    drive-days  failures  per year
    0-1d           80         0     0.00%
    1-7d          480         0     0.00%
    7-30d         520        40  2809.62%
    1-3m        1,220         0     0.00%
    3-6m        1,840         0     0.00%
    6-9m          360         0     0.00%

    """)
}

const half_year = "--since 2026-07-01"

const around_july = """
  serial,batch,hall,installed,removed,failed
  s1,A,east,2026-06-28,,
  s2,A,east,2026-06-28,,2026-07-01
  s3,A,east,2026-06-28,,2026-06-30
  s4,A,west,2026-01-01,2026-06-30,
  s5,B,east,2025-07-05,2026-07-10,2026-07-12
  s6,B,west,2018-07-02,,2027-01-01
  s7,C,east,2026-07-01,,2026-07-01
  s8,D,north,2020-01-01,2026-07-02,2026-06-30
  s9,E,east,2027-01-01,,

  """

test "a period's totals have just its own days and failures, at the drives' real ages"
    with scenarios {
  expect_output(
    around_july,
    """
      batch,hall,age,drive_days,failures
      A,east,1-7d,5,1
      A,east,7-30d,23,0
      A,east,1-3m,61,0
      A,east,3-6m,92,0
      A,east,6-9m,4,0
      B,east,9-12m,4,0
      B,east,1-1.5y,6,0
      B,west,7.75-8y,1,0
      B,west,8y+,183,0
      C,east,0-1d,1,1

      """,
    "{half_year} --totals",
  )
}

test "a period's report names its days, and says what it left out" with scenarios {
  with_tool(() => {
    stdout = run_command("- --as-of 2026-12-31 {half_year}", input: around_july).stdout
    expect stdout.starts_with("From 2026-07-01 to 2026-12-31: 3 batches, 0 poor")
    expect stdout.ends_with("""

      Left out: 1 drive installed later.
      Left out: 3 drives whose service ended earlier.
      Counted as retired: 1 drive with a failure dated after removal.

      """)
    expect run_command("fleet.csv --as-of 2026-11-30 --since 2026-04-02").stdout.ends_with("""

      Left out: 2 drives installed later.
      Left out: 2 drives whose service ended earlier.

      """)
  })
}

test "a --since that's late or isn't a date exits with 2, and is named" with scenarios {
  since = each("2027-01-01", "2026-02-30", "soon", "")
  with_tool(() => {
    result = run_command("fleet.csv --as-of 2026-12-31 --since {since}")
    expect result.exit_code == 2 and result.stdout == ""
    expect result.stderr.lines()[0].contains("--since")
  })
}

test "a repeated serial is refused, even if both drives were gone before the period"
    with scenarios {
  input = header + """
    s1,A,east,2026-01-01,,
    s2,A,east,2019-01-01,2020-01-01,
    s2,B,west,2018-01-01,2018-06-01,
    """
  with_tool(() => {
    expect run_command("- --as-of 2026-12-31 {half_year}", input: input) == CommandResult {
      exit_code: 1,
      stderr: "fleet-rates: line 4: the same serial is on line 3\n",
    }
  })
}

test "a batch that has gone bad is newly poor, though its whole life isn't" with scenarios {
  input = fleet_of([
    (2, "A,east,2023-01-01,,2024-03-01"),
    (14, "A,east,2023-01-01,,2026-08-15"),
    (24, "A,east,2023-01-01,2026-12-31,"),
    (12, "B,east,2023-01-01,,2024-03-01"),
    (1, "B,east,2023-01-01,,2026-08-15"),
    (47, "B,east,2023-01-01,2026-12-31,"),
    (2, "C,east,2021-01-01,,2024-09-01"),
    (18, "C,east,2021-01-01,2025-06-30,"),
  ])
  stdout = """
    From 2026-07-01 to 2026-12-31: 2 batches, 1 poor (1 newly), 0 unassessable.

    batch  verdict      drives  running  drive-days  failures  per year  compared  observed  expected  ratio  earlier          was
    A      POOR             38        0       5,060        14   101.06%      100%        14       0.6  21.55     0.31  not flagged
    B      not flagged      48        0       8,694         1     4.20%      100%         1      21.6   0.05     6.77  not flagged

    hall       drives  running  drive-days  failures  per year  next quarter  spares  compared  observed  expected  change
    east           86        0      13,754        15    39.83%           0.0       0      100%        15       8.1    1.85
    all halls      86        0      13,754        15    39.83%           0.0       0      100%        15       8.1    1.85

    age        drive-days  failures  per year
    3.25-3.5y          86         0     0.00%
    3.5-3.75y       7,207        15    76.02%
    3.75-4y         6,461         0     0.00%

    Left out: 34 drives whose service ended earlier.

    """
  expect_output(input, stdout, half_year)
}

test "a hall that has turned hot shows its change, and its new batch isn't blamed" with scenarios {
  input = fleet_of([
    (1, "old,east,2023-01-01,,2023-05-01"),
    (1, "old,east,2023-01-01,,2026-03-01"),
    (3, "old,east,2023-01-01,,2026-09-01"),
    (45, "old,east,2023-01-01,2026-12-31,"),
    (2, "gone,east,2020-01-01,,2023-08-01"),
    (38, "gone,east,2020-01-01,2024-06-30,"),
    (14, "new,east,2026-07-01,,2026-11-01"),
    (16, "new,east,2026-07-01,2026-12-31,"),
    (1, "old,west,2023-01-01,,2026-10-15"),
    (19, "old,west,2023-01-01,2026-12-31,"),
    (1, "gone,west,2020-01-01,,2023-11-01"),
    (19, "gone,west,2020-01-01,2024-06-30,"),
    (5, "new,south,2026-07-01,2026-12-31,"),
  ])
  stdout = """
    From 2026-07-01 to 2026-12-31: 2 batches, 0 poor (0 newly), 2 unassessable.

    batch  verdict       drives  running  drive-days  failures  per year  compared  observed  expected  ratio  earlier          was
    new    unassessable      35        0       5,600        14    91.31%        0%         -         -      -        -            -
    old    unassessable      68        0      12,072         4    12.10%        0%         -         -      -        -  not flagged

    hall       drives  running  drive-days  failures  per year  next quarter  spares  compared  observed  expected  change
    east           78        0      13,149        17    47.22%           0.0       0      100%        17       0.9   18.61
    south           5        0         920         0     0.00%           0.0       0        0%         -         -       -
    west           20        0       3,603         1    10.14%           0.0       0      100%         1       1.0    1.01
    all halls     103        0      17,672        18    37.20%           0.0       0       94%        18       1.3   13.58

    age        drive-days  failures  per year
    0-1d               35         0     0.00%
    1-7d              210         0     0.00%
    7-30d             805         0     0.00%
    1-3m            2,135         0     0.00%
    3-6m            2,394        14   213.60%
    6-9m               21         0     0.00%
    3.25-3.5y          68         0     0.00%
    3.5-3.75y       6,166         3    17.77%
    3.75-4y         5,838         1     6.26%

    Left out: 62 drives whose service ended earlier.

    """
  expect_output(input, stdout, half_year)
}

test "a batch isn't blamed beside peers whose stormy start was before the period" with scenarios {
  input = fleet_of([
    (12, "A,east,2026-07-10,,2026-07-11"),
    (18, "A,east,2026-07-10,2026-12-31,"),
    (24, "P,east,2026-06-29,,2026-06-30"),
    (36, "P,east,2026-06-29,2026-12-31,"),
  ])
  stdout = """
    From 2026-07-01 to 2026-12-31: 2 batches, 0 poor (0 newly), 0 unassessable.

    batch  verdict      drives  running  drive-days  failures  per year  compared  observed  expected  ratio  earlier           was
    A      not flagged      30        0       3,174        12   138.09%       99%        12       0.0      -        -             -
    P      not flagged      36        0       6,624         0     0.00%       98%         0      18.0   0.00        -  unassessable

    hall       drives  running  drive-days  failures  per year  next quarter  spares  compared  observed  expected  change
    east           66        0       9,798        12    44.73%           0.0       0        3%        12     120.0    0.10
    all halls      66        0       9,798        12    44.73%           0.0       0        3%        12     120.0    0.10

    age    drive-days  failures  per year
    0-1d           30         0     0.00%
    1-7d          300        12  1461.00%
    7-30d       1,242         0     0.00%
    1-3m        3,294         0     0.00%
    3-6m        4,824         0     0.00%
    6-9m          108         0     0.00%

    Left out: 24 drives whose service ended earlier.

    """
  expect_output(input, stdout, half_year)
}

test "peers that entered a band on the period's first day count, and was shows each old verdict"
    with scenarios {
  input = fleet_of([
    (12, "A,east,2026-07-10,,2026-07-11"),
    (18, "A,east,2026-07-10,2026-12-31,"),
    (36, "P,east,2026-06-30,2026-12-31,"),
    (24, "X,west,2025-01-01,,2025-09-01"),
    (10, "X,west,2025-01-01,,2026-09-01"),
    (10, "X,west,2025-01-01,2026-12-31,"),
    (24, "Y,west,2025-01-01,,2025-10-01"),
    (10, "Y,west,2025-01-01,2026-12-31,"),
    (1, "Z,west,2025-01-01,,2026-10-01"),
    (79, "Z,west,2025-01-01,2026-12-31,"),
  ])
  stdout = """
    From 2026-07-01 to 2026-12-31: 5 batches, 2 poor (1 newly), 0 unassessable.

    batch  verdict      drives  running  drive-days  failures  per year  compared  observed  expected  ratio  earlier           was
    A      POOR             30        0       3,174        12   138.09%       99%        12       0.0      -        -             -
    X      POOR             20        0       2,470        10   147.87%      100%        10       0.1  67.03     3.16          POOR
    Z      not flagged      80        0      14,629         1     2.50%      100%         1      34.0   0.03     0.00   not flagged
    P      not flagged      36        0       6,624         0     0.00%       98%         0      21.6   0.00        -  unassessable
    Y      not flagged      10        0       1,840         0     0.00%      100%         0       1.2   0.00     3.41          POOR

    hall       drives  running  drive-days  failures  per year  next quarter  spares  compared  observed  expected  change
    east           66        0       9,798        12    44.73%           0.0       0       <1%         0       0.0       -
    west          110        0      18,939        11    21.21%           0.0       0        1%         0       0.0       -
    all halls     176        0      28,737        23    29.23%           0.0       0       <1%         0       0.0       -

    age     drive-days  failures  per year
    0-1d            30         0     0.00%
    1-7d           336        12  1304.46%
    7-30d        1,242         0     0.00%
    1-3m         3,294         0     0.00%
    3-6m         4,824         0     0.00%
    6-9m            72         0     0.00%
    1-1.5y         220         0     0.00%
    1.5-2y      18,719        11    21.46%

    Left out: 48 drives whose service ended earlier.

    """
  expect_output(input, stdout, half_year)
}

test "a period may be one day, and without a failure it gets no spares" with scenarios {
  input = fleet_of([
    (2, "A,east,2026-01-01,,"),
    (1, "A,east,2026-01-01,,2026-12-30"),
    (1, "A,west,2026-01-01,2026-03-01,2026-03-05"),
    (1, "B,east,2026-01-20,2026-12-31,"),
    (1, "B,east,2026-12-31,,"),
    (1, "C,east,2027-01-01,,"),
  ])
  stdout = """
    From 2026-12-31 to 2026-12-31: 2 batches, 0 poor (0 newly), 0 unassessable.

    batch  verdict      drives  running  drive-days  failures  per year  compared  observed  expected  ratio  earlier          was
    A      not flagged       2        2           2         0     0.00%      100%         0       0.0      -        -  not flagged
    B      not flagged       2        1           2         0     0.00%       50%         0       0.0      -     0.00  not flagged

    hall       drives  running  drive-days  failures  per year  next quarter  spares  compared  observed  expected  change
    east            4        3           4         0     0.00%             -       -      100%         0       0.0    0.00
    all halls       4        3           4         0     0.00%             -       -      100%         0       0.0    0.00

    age    drive-days  failures  per year
    0-1d            1         0     0.00%
    9-12m           3         0     0.00%

    Left out: 1 drive installed later.
    Left out: 2 drives whose service ended earlier.
    Spares can't be estimated without a failure in the period.

    """
  expect_output(input, stdout, "--since 2026-12-31")
}

test "a failure that's logged within the lag counts in the band of the removal" with scenarios {
  input = header + """
    s1,A,east,2026-03-01,2026-03-05,2026-03-05
    s2,B,east,2026-03-01,2026-03-05,2026-03-06
    s3,C,east,2026-03-01,2026-03-05,2026-03-08
    s4,D,east,2026-03-01,2026-03-05,2026-03-09
    s5,E,east,2026-03-01,2026-03-05,
    s6,F,east,2026-03-01,2026-03-05,2026-03-03
    s7,G,east,2026-03-01,,2026-03-08
    s8,H,east,2026-03-01,2026-03-01,2026-03-03

    """
  stdout = """
    batch,hall,age,drive_days,failures
    A,east,0-1d,1,0
    A,east,1-7d,4,1
    B,east,0-1d,1,0
    B,east,1-7d,4,1
    C,east,0-1d,1,0
    C,east,1-7d,4,1
    D,east,0-1d,1,0
    D,east,1-7d,4,0
    E,east,0-1d,1,0
    E,east,1-7d,4,0
    F,east,0-1d,1,0
    F,east,1-7d,2,1
    G,east,0-1d,1,0
    G,east,1-7d,6,0
    G,east,7-30d,1,1
    H,east,0-1d,1,1

    """
  expect_output(input, stdout, "--log-lag 3 --totals")
}

test "the longest lag is 90 days, with a leap day among them" with scenarios {
  input = header + """
    s1,A,east,2023-12-02,2023-12-31,2024-03-30
    s2,B,east,2023-12-02,2023-12-31,2024-03-31

    """
  stdout = """
    batch,hall,age,drive_days,failures
    A,east,0-1d,1,0
    A,east,1-7d,6,0
    A,east,7-30d,23,1
    B,east,0-1d,1,0
    B,east,1-7d,6,0
    B,east,7-30d,23,0

    """
  expect_output(input, stdout, "--log-lag 90 --totals")
}

fn logged_two_days_late() -> Text {
  fleet_of([
    (40, "late,east,2026-06-01,2026-07-11,2026-07-13"),
    (12, "sound,east,2026-06-01,2026-08-25,2026-08-25"),
    (27, "sound,east,2026-06-01,2026-08-30,"),
    (1, "sound,east,2026-06-01,2026-08-30,2026-11-15"),
  ])
}

test "a batch whose failures are logged late is blamed, given the lag" with scenarios {
  input = logged_two_days_late()
  stdout = """
    As of 2026-12-31: 2 batches, 1 poor, 0 unassessable.

    batch  verdict      drives  running  drive-days  failures  per year  compared  observed  expected  ratio
    late   POOR             40        0       1,640        40   890.85%      100%        40       2.2  18.03
    sound  not flagged      40        0       3,580        12   122.43%      100%        12     216.4   0.06

    hall       drives  running  drive-days  failures  per year  next quarter  spares
    east           80        0       5,220        52   363.85%           0.0       0
    all halls      80        0       5,220        52   363.85%           0.0       0

    age    drive-days  failures  per year
    0-1d           80         0     0.00%
    1-7d          480         0     0.00%
    7-30d       1,840         0     0.00%
    1-3m        2,820        52   673.51%

    Counted as failed: 40 drives with a failure logged late.
    Counted as retired: 1 drive with a failure dated after removal.

    """
  expect_output(input, stdout, "--log-lag 2")
}

test "with no lag, or one of 0, those drives are counted as retired" with scenarios {
  input = logged_two_days_late()
  stdout = """
    As of 2026-12-31: 2 batches, 0 poor, 0 unassessable.

    batch  verdict      drives  running  drive-days  failures  per year  compared  observed  expected  ratio
    sound  not flagged      40        0       3,580        12   122.43%      100%        12       0.0      -
    late   not flagged      40        0       1,640         0     0.00%      100%         0       2.2   0.00

    hall       drives  running  drive-days  failures  per year  next quarter  spares
    east           80        0       5,220        12    83.97%           0.0       0
    all halls      80        0       5,220        12    83.97%           0.0       0

    age    drive-days  failures  per year
    0-1d           80         0     0.00%
    1-7d          480         0     0.00%
    7-30d       1,840         0     0.00%
    1-3m        2,820        12   155.43%

    Counted as retired: 41 drives with a failure dated after removal.

    """
  expect_output(input, stdout, each("", "--log-lag 0"))
}

test "a period's note covers its own drives, and what came before has the same lag" with scenarios {
  input = fleet_of([
    (10, "A,east,2025-01-01,2026-03-10,2026-03-12"),
    (3, "A,east,2025-06-01,2026-09-01,2026-09-06"),
    (1, "A,east,2025-06-01,2026-09-01,2026-09-07"),
    (1, "B,east,2025-01-01,,2026-04-01"),
    (1, "B,east,2025-01-01,2026-04-01,2026-05-01"),
    (12, "B,east,2025-01-01,2026-06-20,"),
    (1, "B,east,2025-06-01,,2026-10-01"),
    (4, "B,east,2025-06-01,2026-11-15,"),
    (1, "B,east,2027-01-05,,"),
  ])
  stdout = """
    From 2026-07-01 to 2026-12-31: 2 batches, 0 poor (0 newly), 0 unassessable.

    batch  verdict      drives  running  drive-days  failures  per year  compared  observed  expected  ratio  earlier          was
    A      not flagged       4        0         252         3   434.82%      100%         3       0.4   7.68    29.43         POOR
    B      not flagged       5        0         645         1    56.63%      100%         1       7.7   0.13     0.03  not flagged

    hall       drives  running  drive-days  failures  per year  next quarter  spares  compared  observed  expected  change
    east            9        0         897         4   162.88%           0.0       0      100%         4       3.1    1.29
    all halls       9        0         897         4   162.88%           0.0       0      100%         4       3.1    1.29

    age     drive-days  failures  per year
    1-1.5y         897         4   162.88%

    Left out: 1 drive installed later.
    Left out: 24 drives whose service ended earlier.
    Counted as failed: 3 drives with a failure logged late.
    Counted as retired: 1 drive with a failure dated after removal.

    """
  expect_output(input, stdout, "--since 2026-07-01 --log-lag 5")
}

test "one failure that's logged late is enough for spares" with scenarios {
  input = header + """
    s1,A,east,2026-10-01,2026-10-20,2026-10-21
    s2,B,west,2026-10-01,2026-10-25,

    """
  stdout = """
    As of 2026-12-31: 2 batches, 0 poor, 2 unassessable.

    batch  verdict       drives  running  drive-days  failures  per year  compared  observed  expected  ratio
    A      unassessable       1        0          20         1  1826.25%        0%         -         -      -
    B      unassessable       1        0          25         0     0.00%        0%         -         -      -

    hall       drives  running  drive-days  failures  per year  next quarter  spares
    east            1        0          20         1  1826.25%           0.0       0
    west            1        0          25         0     0.00%           0.0       0
    all halls       2        0          45         1   811.67%           0.0       0

    age    drive-days  failures  per year
    0-1d            2         0     0.00%
    1-7d           12         0     0.00%
    7-30d          31         1  1178.23%

    Counted as failed: 1 drive with a failure logged late.

    """
  expect_output(input, stdout, "--log-lag 1")
}

test "a failure logged after --as-of counts only if the drive was removed by then" with scenarios {
  input = header + """
    s1,A,east,2026-12-31,2026-12-31,2027-01-02
    s2,B,east,2026-12-31,2027-01-01,2027-01-02
    """
  stdout = "batch,hall,age,drive_days,failures\nA,east,0-1d,1,1\nB,east,0-1d,1,0\n"
  expect_output(input, stdout, "--log-lag 2 --totals")
}

test "a --log-lag that isn't a whole number from 0 to 90 exits with 2, and is named"
    with scenarios {
  lag = each("91", "1.5", "-1", "2d", "1e1", "0x10", "99999999999999999999", "")
  with_tool(() => {
    result = run_command("fleet.csv --as-of 2026-12-31 --log-lag {lag}")
    expect result.exit_code == 2 and result.stdout == ""
    expect result.stderr.lines()[0].contains("--log-lag")
  })
}

test "--help lists --log-lag" with scenarios {
  with_tool(() => {
    expect run_command("--help").stdout.contains("--log-lag DAYS")
  })
}

const swapped_at_quarter_end = """
  serial,batch,hall,installed,removed,failed
  a,A,h,2026-01-01,2026-09-30,2026-10-03
  b,A,h,2026-01-01,2026-09-29,2026-10-03
  c,A,h,2026-01-01,2026-09-29,2026-10-01
  d,A,h,2026-01-01,2026-09-30,

  """

test "a report has the failures of drives removed by --as-of, and logged after it" with scenarios {
  stdout = """
    As of 2026-09-30: 1 batch, 0 poor, 1 unassessable.

    batch  verdict       drives  running  drive-days  failures  per year  compared  observed  expected  ratio
    A      unassessable       4        0       1,090         2    67.02%        0%         -         -      -

    hall       drives  running  drive-days  failures  per year  next quarter  spares
    h               4        0       1,090         2    67.02%           0.0       0
    all halls       4        0       1,090         2    67.02%           0.0       0

    age    drive-days  failures  per year
    0-1d            4         0     0.00%
    1-7d           24         0     0.00%
    7-30d          92         0     0.00%
    1-3m          244         0     0.00%
    3-6m          368         0     0.00%
    6-9m          358         2   204.05%

    Counted as failed: 2 drives with a failure logged late.

    """
  expect_output(swapped_at_quarter_end, stdout, "--log-lag 3", as_of: "2026-09-30")
}

test "a failure that's logged in the next period counts only in that of the removal"
    with scenarios {
  input = swapped_at_quarter_end + "e,A,h,2026-01-01,2026-10-01,2026-10-02\n"
  totals = "batch,hall,age,drive_days,failures\nA,h,3-6m,10,0\nA,h,6-9m,448,2\n"
  expect_output(input, totals, "--since 2026-07-01 --log-lag 3 --totals", as_of: "2026-09-30")
  stdout = """
    From 2026-10-01 to 2026-12-31: 1 batch, 0 poor (0 newly), 1 unassessable.

    batch  verdict       drives  running  drive-days  failures   per year  compared  observed  expected  ratio  earlier           was
    A      unassessable       1        0           1         1  36525.00%        0%         -         -      -        -  unassessable

    hall       drives  running  drive-days  failures   per year  next quarter  spares  compared  observed  expected  change
    h               1        0           1         1  36525.00%           0.0       0      100%         1       0.0  224.00
    all halls       1        0           1         1  36525.00%           0.0       0      100%         1       0.0  224.00

    age   drive-days  failures   per year
    6-9m           1         1  36525.00%

    Left out: 4 drives whose service ended earlier.
    Counted as failed: 1 drive with a failure logged late.

    """
  expect_output(input, stdout, "--since 2026-10-01 --log-lag 3")
}

test "one running drive gets one failure and one spare at most" with scenarios {
  input = fleet_of([(1, "A,h,2026-12-27,,"), (1, "A,h,2026-12-27,,2026-12-30")])
  stdout = """
    As of 2026-12-31: 1 batch, 0 poor, 1 unassessable.

    batch  verdict       drives  running  drive-days  failures  per year  compared  observed  expected  ratio
    A      unassessable       2        1           9         1  4058.33%        0%         -         -      -

    hall       drives  running  drive-days  failures  per year  next quarter  spares
    h               2        1           9         1  4058.33%           1.0       1
    all halls       2        1           9         1  4058.33%           1.0       1

    age   drive-days  failures  per year
    0-1d           2         0     0.00%
    1-7d           7         1  5217.86%

    """
  expect_output(input, stdout)
}

test "no hall's forecast is above its running drives, and the last row adds them up"
    with scenarios {
  input = fleet_of([
    (5, "A,east,2026-12-11,,2026-12-19"),
    (5, "A,east,2026-12-11,,2026-12-20"),
    (5, "A,east,2026-12-11,,2026-12-21"),
    (5, "A,east,2026-12-11,,2026-12-22"),
    (3, "A,east,2026-12-22,,"),
    (4, "A,west,2026-12-11,,2026-12-19"),
    (4, "A,west,2026-12-11,,2026-12-20"),
    (4, "A,west,2026-12-11,,2026-12-21"),
    (4, "A,west,2026-12-11,,2026-12-22"),
    (2, "A,west,2026-12-22,,"),
    (3, "A,north,2026-12-11,,2026-12-19"),
    (3, "A,north,2026-12-11,,2026-12-20"),
    (3, "A,north,2026-12-11,,2026-12-21"),
    (3, "A,north,2026-12-11,,2026-12-22"),
  ])
  stdout = """
    As of 2026-12-31: 1 batch, 0 poor, 1 unassessable.

    batch  verdict       drives  running  drive-days  failures  per year  compared  observed  expected  ratio
    A      unassessable      53        5         554        48  3164.62%        0%         -         -      -

    hall       drives  running  drive-days  failures  per year  next quarter  spares
    east           23        3         240        20  3043.75%           3.0       3
    north          12        0         126        12  3478.57%           0.0       0
    west           18        2         188        16  3108.51%           2.0       2
    all halls      53        5         554        48  3164.62%           5.0       5

    age    drive-days  failures  per year
    0-1d           53         0     0.00%
    1-7d          318         0     0.00%
    7-30d         183        48  9580.33%

    """
  expect_output(input, stdout)
}

test "nor is a period's forecast above the running drives" with scenarios {
  input = fleet_of([(1, "A,h,2025-11-26,,"), (1, "A,h,2025-11-26,,2026-12-31")])
  stdout = """
    From 2026-12-31 to 2026-12-31: 1 batch, 0 poor (0 newly), 1 unassessable.

    batch  verdict       drives  running  drive-days  failures   per year  compared  observed  expected  ratio  earlier           was
    A      unassessable       2        1           2         1  18262.50%        0%         -         -      -        -  unassessable

    hall       drives  running  drive-days  failures   per year  next quarter  spares  compared  observed  expected  change
    h               2        1           2         1  18262.50%           1.0       1      100%         1       0.0       -
    all halls       2        1           2         1  18262.50%           1.0       1      100%         1       0.0       -

    age     drive-days  failures   per year
    1-1.5y           2         1  18262.50%

    """
  expect_output(input, stdout, "--since 2026-12-31")
}

test "nor is a forecast from failures that were logged late" with scenarios {
  input = fleet_of([
    (5, "A,h,2026-12-11,2026-12-19,2026-12-21"),
    (5, "A,h,2026-12-11,2026-12-20,2026-12-22"),
    (5, "A,h,2026-12-11,2026-12-21,2026-12-23"),
    (5, "A,h,2026-12-11,2026-12-22,2026-12-24"),
    (2, "A,h,2026-12-22,,"),
    (1, "A,h,2026-12-22,2026-12-31,"),
  ])
  stdout = """
    As of 2026-12-31: 1 batch, 0 poor, 1 unassessable.

    batch  verdict       drives  running  drive-days  failures  per year  compared  observed  expected  ratio
    A      unassessable      23        2         240        20  3043.75%        0%         -         -      -

    hall       drives  running  drive-days  failures  per year  next quarter  spares
    h              23        2         240        20  3043.75%           2.0       2
    all halls      23        2         240        20  3043.75%           2.0       2

    age    drive-days  failures  per year
    0-1d           23         0     0.00%
    1-7d          138         0     0.00%
    7-30d          79        20  9246.84%

    Counted as failed: 20 drives with a failure logged late.

    """
  expect_output(input, stdout, "--log-lag 2")
}

test "an export may have a byte-order mark, CR LF, quotes, spaces and its columns in any order"
    with scenarios {
  input = [
    "\u{feff}failed,hall,note,batch,serial,removed,installed",
    `2026-12-27, east ,"reseated,`,
    `then pulled","A, rev ""2""",s1,2026-12-29,2026-12-20`,
    "",
    ",east\u{a0},,\"A, rev \"\"2\"\" \",s2,\"\",2026-12-30",
    ",East,,B,S2,,2026-12-31",
    ",east,,B,s3,2026-12-02,2026-12-01",
  ].join("\r\n")
  name = `"A, rev ""2"""`
  stdout = """
    batch,hall,age,drive_days,failures
    {name},east,0-1d,2,0
    {name},east,1-7d,7,0
    {name},east,7-30d,1,1
    B,East,0-1d,1,0
    B,east,0-1d,1,0
    B,east,1-7d,1,0

    """
  with_tool(() => {
    expect run_command("- --as-of 2026-12-31 --totals", input: input) == CommandResult { stdout }
  })
}

test "a period with no service has only notes, even if a failure was logged in it" with scenarios {
  input = fleet_of([(1, "A,east,2025-01-01,2026-09-30,2026-10-02"), (1, "B,west,2027-01-01,,")])
  stdout = """
    From 2026-10-01 to 2026-12-31: 0 batches, 0 poor (0 newly), 0 unassessable.

    Left out: 1 drive installed later.
    Left out: 1 drive whose service ended earlier.
    Spares can't be estimated without a failure in the period.

    """
  expect_output(input, stdout, "--since 2026-10-01 --log-lag 5")
}

test "with no failures, batches go by name, and a hall called all halls has its own row"
    with scenarios {
  input = fleet_of([
    (2, "b,east,2026-12-01,,"),
    (3, "B,east,2026-12-20,,"),
    (1, "a,east,2026-11-01,2026-11-05,"),
    (1, "A,all halls,2026-12-31,,"),
  ])
  stdout = """
    As of 2026-12-31: 4 batches, 0 poor, 1 unassessable.

    batch  verdict       drives  running  drive-days  failures  per year  compared  observed  expected  ratio
    B      not flagged        3        3          36         0     0.00%      100%         0       0.0      -
    a      not flagged        1        0           5         0     0.00%      100%         0       0.0      -
    b      not flagged        2        2          62         0     0.00%       96%         0       0.0      -
    A      unassessable       1        1           1         0     0.00%        0%         -         -      -

    hall       drives  running  drive-days  failures  per year  next quarter  spares
    all halls       1        1           1         0     0.00%             -       -
    east            6        5         103         0     0.00%             -       -
    all halls       7        6         104         0     0.00%             -       -

    age    drive-days  failures  per year
    0-1d            7         0     0.00%
    1-7d           34         0     0.00%
    7-30d          61         0     0.00%
    1-3m            2         0     0.00%

    Spares can't be estimated until a drive has failed.

    """
  expect_output(input, stdout)
}

test "a period with no service before it has nothing to look back on, so a poor batch is newly so"
    with scenarios {
  input = fleet_of([
    (12, "A,east,2026-08-01,,2026-11-15"),
    (8, "A,east,2026-08-01,2026-12-31,"),
    (40, "B,east,2026-08-01,2026-12-31,"),
  ])
  stdout = """
    From 2026-01-01 to 2026-12-31: 2 batches, 1 poor (1 newly), 0 unassessable.

    batch  verdict      drives  running  drive-days  failures  per year  compared  observed  expected  ratio  earlier  was
    A      POOR             20        0       2,508        12   174.76%      100%        12       0.0      -        -    -
    B      not flagged      40        0       6,120         0     0.00%      100%         0      43.3   0.00        -    -

    hall       drives  running  drive-days  failures  per year  next quarter  spares  compared  observed  expected  change
    east           60        0       8,628        12    50.80%           0.0       0        0%         -         -       -
    all halls      60        0       8,628        12    50.80%           0.0       0        0%         -         -       -

    age    drive-days  failures  per year
    0-1d           60         0     0.00%
    1-7d          360         0     0.00%
    7-30d       1,380         0     0.00%
    1-3m        3,660         0     0.00%
    3-6m        3,168        12   138.35%

    """
  expect_output(input, stdout, "--since 2026-01-01")
}

fn expect_refusal(input: Str, message: Str, options: Str = "") {
  with_tool(() => {
    write_file("fleet.csv", input)
    expect run_command("fleet.csv --as-of 2026-12-31 {options}")
      == CommandResult { exit_code: 1, stderr: "fleet-rates: {message}\n" }
  })
}

test "the first bad row is the one that's named, even if its drive was installed later"
    with scenarios {
  input = fleet_of([
    (1, "A,east,2026-01-01,,"),
    (1, "A,east,2027-03-01,2027-02-28,"),
    (1, "A,east,2026-02-30,,"),
  ])
  expect_refusal(input, "line 3: the drive failed or was removed before it was installed")
}

test "a column that's missing is named" with scenarios {
  input = "serial,batch,hall,installed,failed\ns1,A,east,2026-01-01,\n"
  expect_refusal(input, "line 1: the header has no column called removed")
}

test "a file that's missing exits with 2, and is named" with scenarios {
  stderr = "fleet-rates: \"missing.csv\": no such file or folder\n"
  with_tool(() => {
    expect run_command("missing.csv --as-of 2026-12-31") == CommandResult { exit_code: 2, stderr }
  })
}
