// The command with `--since`.
import server/scenarios { run_command }
import ../files { fleet_of, header }
import ../main { expect_output, expect_refusal, with_tool }

const half_year = "--since 2026-07-01"

const around_july = """
  serial,batch,hall,installed,removed,failed
  s1,A,east,2026-06-28,,
  s2,A,east,2026-06-28,,2026-07-01
  s3,A,east,2026-06-28,,2026-06-30
  s4,A,west,2026-01-01,2026-06-30,
  s5,B,east,2025-07-05,2026-07-10,2026-07-12
  s6,B,west,2018-07-02,,2027-01-01
  s7,C,east,2026-07-01,,2026-07-01
  s8,D,north,2020-01-01,2026-07-02,2026-06-30
  s9,E,east,2027-01-01,,

  """

test "a period's totals have just its own days and failures, at the drives' real ages"
    with scenarios {
  expect_output(
    around_july,
    """
      batch,hall,age,drive_days,failures
      A,east,1-7d,5,1
      A,east,7-30d,23,0
      A,east,1-3m,61,0
      A,east,3-6m,92,0
      A,east,6-9m,4,0
      B,east,9-12m,4,0
      B,east,1-1.5y,6,0
      B,west,7.75-8y,1,0
      B,west,8y+,183,0
      C,east,0-1d,1,1

      """,
    "{half_year} --totals",
  )
}

test "a period's report names its days, and says what it left out" with scenarios {
  with_tool(() => {
    stdout = run_command("- --as-of 2026-12-31 {half_year}", input: around_july).stdout
    expect stdout.starts_with("From 2026-07-01 to 2026-12-31: 3 batches, 0 poor")
    expect stdout.ends_with("""

      Left out: 1 drive installed later.
      Left out: 3 drives whose service ended earlier.
      Counted as retired: 1 drive with a failure dated after removal.

      """)
    expect run_command("fleet.csv --as-of 2026-11-30 --since 2026-04-02").stdout.ends_with("""

      Left out: 2 drives installed later.
      Left out: 2 drives whose service ended earlier.

      """)
  })
}

test "a --since that's late or isn't a date exits with 2, and is named" with scenarios {
  since = each("2027-01-01", "2026-02-30", "soon", "")
  with_tool(() => {
    result = run_command("fleet.csv --as-of 2026-12-31 --since {since}")
    expect result.exit_code == 2 and result.stdout == ""
    expect result.stderr.lines()[0].contains("--since")
  })
}

test "a repeated serial is refused, even if both drives were gone before the period"
    with scenarios {
  input = header + """
    s1,A,east,2026-01-01,,
    s2,A,east,2019-01-01,2020-01-01,
    s2,B,west,2018-01-01,2018-06-01,
    """
  expect_refusal(input, "line 4: the same serial is on line 3", half_year)
}

test "a batch that has gone bad is newly poor, though its whole life isn't" with scenarios {
  input = fleet_of([
    (2, "A,east,2023-01-01,,2024-03-01"),
    (14, "A,east,2023-01-01,,2026-08-15"),
    (24, "A,east,2023-01-01,2026-12-31,"),
    (12, "B,east,2023-01-01,,2024-03-01"),
    (1, "B,east,2023-01-01,,2026-08-15"),
    (47, "B,east,2023-01-01,2026-12-31,"),
    (2, "C,east,2021-01-01,,2024-09-01"),
    (18, "C,east,2021-01-01,2025-06-30,"),
  ])
  stdout = """
    From 2026-07-01 to 2026-12-31: 2 batches, 1 poor (1 newly), 0 unassessable.

    batch  verdict      drives  running  drive-days  failures  per year  compared  observed  expected  ratio  earlier          was
    A      POOR             38        0       5,060        14   101.06%      100%        14       0.6  21.55     0.31  not flagged
    B      not flagged      48        0       8,694         1     4.20%      100%         1      21.6   0.05     6.77  not flagged

    hall       drives  running  drive-days  failures  per year  next quarter  spares  compared  observed  expected  change
    east           86        0      13,754        15    39.83%           0.0       0      100%        15       8.1    1.85
    all halls      86        0      13,754        15    39.83%           0.0       0      100%        15       8.1    1.85

    age        drive-days  failures  per year
    3.25-3.5y          86         0     0.00%
    3.5-3.75y       7,207        15    76.02%
    3.75-4y         6,461         0     0.00%

    Left out: 34 drives whose service ended earlier.

    """
  expect_output(input, stdout, half_year)
}

test "a hall that has turned hot shows its change, and its new batch isn't blamed" with scenarios {
  input = fleet_of([
    (1, "old,east,2023-01-01,,2023-05-01"),
    (1, "old,east,2023-01-01,,2026-03-01"),
    (3, "old,east,2023-01-01,,2026-09-01"),
    (45, "old,east,2023-01-01,2026-12-31,"),
    (2, "gone,east,2020-01-01,,2023-08-01"),
    (38, "gone,east,2020-01-01,2024-06-30,"),
    (14, "new,east,2026-07-01,,2026-11-01"),
    (16, "new,east,2026-07-01,2026-12-31,"),
    (1, "old,west,2023-01-01,,2026-10-15"),
    (19, "old,west,2023-01-01,2026-12-31,"),
    (1, "gone,west,2020-01-01,,2023-11-01"),
    (19, "gone,west,2020-01-01,2024-06-30,"),
    (5, "new,south,2026-07-01,2026-12-31,"),
  ])
  stdout = """
    From 2026-07-01 to 2026-12-31: 2 batches, 0 poor (0 newly), 2 unassessable.

    batch  verdict       drives  running  drive-days  failures  per year  compared  observed  expected  ratio  earlier          was
    new    unassessable      35        0       5,600        14    91.31%        0%         -         -      -        -            -
    old    unassessable      68        0      12,072         4    12.10%        0%         -         -      -        -  not flagged

    hall       drives  running  drive-days  failures  per year  next quarter  spares  compared  observed  expected  change
    east           78        0      13,149        17    47.22%           0.0       0      100%        17       0.9   18.61
    south           5        0         920         0     0.00%           0.0       0        0%         -         -       -
    west           20        0       3,603         1    10.14%           0.0       0      100%         1       1.0    1.01
    all halls     103        0      17,672        18    37.20%           0.0       0       94%        18       1.3   13.58

    age        drive-days  failures  per year
    0-1d               35         0     0.00%
    1-7d              210         0     0.00%
    7-30d             805         0     0.00%
    1-3m            2,135         0     0.00%
    3-6m            2,394        14   213.60%
    6-9m               21         0     0.00%
    3.25-3.5y          68         0     0.00%
    3.5-3.75y       6,166         3    17.77%
    3.75-4y         5,838         1     6.26%

    Left out: 62 drives whose service ended earlier.

    """
  expect_output(input, stdout, half_year)
}

test "a batch isn't blamed beside peers whose stormy start was before the period" with scenarios {
  input = fleet_of([
    (12, "A,east,2026-07-10,,2026-07-11"),
    (18, "A,east,2026-07-10,2026-12-31,"),
    (24, "P,east,2026-06-29,,2026-06-30"),
    (36, "P,east,2026-06-29,2026-12-31,"),
  ])
  stdout = """
    From 2026-07-01 to 2026-12-31: 2 batches, 0 poor (0 newly), 0 unassessable.

    batch  verdict      drives  running  drive-days  failures  per year  compared  observed  expected  ratio  earlier           was
    A      not flagged      30        0       3,174        12   138.09%       99%        12       0.0      -        -             -
    P      not flagged      36        0       6,624         0     0.00%       98%         0      18.0   0.00        -  unassessable

    hall       drives  running  drive-days  failures  per year  next quarter  spares  compared  observed  expected  change
    east           66        0       9,798        12    44.73%           0.0       0        3%        12     120.0    0.10
    all halls      66        0       9,798        12    44.73%           0.0       0        3%        12     120.0    0.10

    age    drive-days  failures  per year
    0-1d           30         0     0.00%
    1-7d          300        12  1461.00%
    7-30d       1,242         0     0.00%
    1-3m        3,294         0     0.00%
    3-6m        4,824         0     0.00%
    6-9m          108         0     0.00%

    Left out: 24 drives whose service ended earlier.

    """
  expect_output(input, stdout, half_year)
}

test "peers that entered a band on the period's first day count, and was shows each old verdict"
    with scenarios {
  input = fleet_of([
    (12, "A,east,2026-07-10,,2026-07-11"),
    (18, "A,east,2026-07-10,2026-12-31,"),
    (36, "P,east,2026-06-30,2026-12-31,"),
    (24, "X,west,2025-01-01,,2025-09-01"),
    (10, "X,west,2025-01-01,,2026-09-01"),
    (10, "X,west,2025-01-01,2026-12-31,"),
    (24, "Y,west,2025-01-01,,2025-10-01"),
    (10, "Y,west,2025-01-01,2026-12-31,"),
    (1, "Z,west,2025-01-01,,2026-10-01"),
    (79, "Z,west,2025-01-01,2026-12-31,"),
  ])
  stdout = """
    From 2026-07-01 to 2026-12-31: 5 batches, 2 poor (1 newly), 0 unassessable.

    batch  verdict      drives  running  drive-days  failures  per year  compared  observed  expected  ratio  earlier           was
    A      POOR             30        0       3,174        12   138.09%       99%        12       0.0      -        -             -
    X      POOR             20        0       2,470        10   147.87%      100%        10       0.1  67.03     3.16          POOR
    Z      not flagged      80        0      14,629         1     2.50%      100%         1      34.0   0.03     0.00   not flagged
    P      not flagged      36        0       6,624         0     0.00%       98%         0      21.6   0.00        -  unassessable
    Y      not flagged      10        0       1,840         0     0.00%      100%         0       1.2   0.00     3.41          POOR

    hall       drives  running  drive-days  failures  per year  next quarter  spares  compared  observed  expected  change
    east           66        0       9,798        12    44.73%           0.0       0       <1%         0       0.0       -
    west          110        0      18,939        11    21.21%           0.0       0        1%         0       0.0       -
    all halls     176        0      28,737        23    29.23%           0.0       0       <1%         0       0.0       -

    age     drive-days  failures  per year
    0-1d            30         0     0.00%
    1-7d           336        12  1304.46%
    7-30d        1,242         0     0.00%
    1-3m         3,294         0     0.00%
    3-6m         4,824         0     0.00%
    6-9m            72         0     0.00%
    1-1.5y         220         0     0.00%
    1.5-2y      18,719        11    21.46%

    Left out: 48 drives whose service ended earlier.

    """
  expect_output(input, stdout, half_year)
}

test "a period may be one day, and without a failure it gets no spares" with scenarios {
  input = fleet_of([
    (2, "A,east,2026-01-01,,"),
    (1, "A,east,2026-01-01,,2026-12-30"),
    (1, "A,west,2026-01-01,2026-03-01,2026-03-05"),
    (1, "B,east,2026-01-20,2026-12-31,"),
    (1, "B,east,2026-12-31,,"),
    (1, "C,east,2027-01-01,,"),
  ])
  stdout = """
    From 2026-12-31 to 2026-12-31: 2 batches, 0 poor (0 newly), 0 unassessable.

    batch  verdict      drives  running  drive-days  failures  per year  compared  observed  expected  ratio  earlier          was
    A      not flagged       2        2           2         0     0.00%      100%         0       0.0      -        -  not flagged
    B      not flagged       2        1           2         0     0.00%       50%         0       0.0      -     0.00  not flagged

    hall       drives  running  drive-days  failures  per year  next quarter  spares  compared  observed  expected  change
    east            4        3           4         0     0.00%             -       -      100%         0       0.0    0.00
    all halls       4        3           4         0     0.00%             -       -      100%         0       0.0    0.00

    age    drive-days  failures  per year
    0-1d            1         0     0.00%
    9-12m           3         0     0.00%

    Left out: 1 drive installed later.
    Left out: 2 drives whose service ended earlier.
    Spares can't be estimated without a failure in the period.

    """
  expect_output(input, stdout, "--since 2026-12-31")
}

test "a period with no service before it has nothing to look back on, so a poor batch is newly so"
    with scenarios {
  input = fleet_of([
    (12, "A,east,2026-08-01,,2026-11-15"),
    (8, "A,east,2026-08-01,2026-12-31,"),
    (40, "B,east,2026-08-01,2026-12-31,"),
  ])
  stdout = """
    From 2026-01-01 to 2026-12-31: 2 batches, 1 poor (1 newly), 0 unassessable.

    batch  verdict      drives  running  drive-days  failures  per year  compared  observed  expected  ratio  earlier  was
    A      POOR             20        0       2,508        12   174.76%      100%        12       0.0      -        -    -
    B      not flagged      40        0       6,120         0     0.00%      100%         0      43.3   0.00        -    -

    hall       drives  running  drive-days  failures  per year  next quarter  spares  compared  observed  expected  change
    east           60        0       8,628        12    50.80%           0.0       0        0%         -         -       -
    all halls      60        0       8,628        12    50.80%           0.0       0        0%         -         -       -

    age    drive-days  failures  per year
    0-1d           60         0     0.00%
    1-7d          360         0     0.00%
    7-30d       1,380         0     0.00%
    1-3m        3,660         0     0.00%
    3-6m        3,168        12   138.35%

    """
  expect_output(input, stdout, "--since 2026-01-01")
}
