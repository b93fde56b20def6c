// The command with `--log-lag`.
import server/scenarios { run_command }
import ../files { fleet_of, header }
import ../main { expect_output, with_tool }

test "a failure that's logged within the lag counts in the band of the removal" with scenarios {
  input = header + """
    s1,A,east,2026-03-01,2026-03-05,2026-03-05
    s2,B,east,2026-03-01,2026-03-05,2026-03-06
    s3,C,east,2026-03-01,2026-03-05,2026-03-08
    s4,D,east,2026-03-01,2026-03-05,2026-03-09
    s5,E,east,2026-03-01,2026-03-05,
    s6,F,east,2026-03-01,2026-03-05,2026-03-03
    s7,G,east,2026-03-01,,2026-03-08
    s8,H,east,2026-03-01,2026-03-01,2026-03-03

    """
  stdout = """
    batch,hall,age,drive_days,failures
    A,east,0-1d,1,0
    A,east,1-7d,4,1
    B,east,0-1d,1,0
    B,east,1-7d,4,1
    C,east,0-1d,1,0
    C,east,1-7d,4,1
    D,east,0-1d,1,0
    D,east,1-7d,4,0
    E,east,0-1d,1,0
    E,east,1-7d,4,0
    F,east,0-1d,1,0
    F,east,1-7d,2,1
    G,east,0-1d,1,0
    G,east,1-7d,6,0
    G,east,7-30d,1,1
    H,east,0-1d,1,1

    """
  expect_output(input, stdout, "--log-lag 3 --totals")
}

test "the longest lag is 90 days, with a leap day among them" with scenarios {
  input = header + """
    s1,A,east,2023-12-02,2023-12-31,2024-03-30
    s2,B,east,2023-12-02,2023-12-31,2024-03-31

    """
  stdout = """
    batch,hall,age,drive_days,failures
    A,east,0-1d,1,0
    A,east,1-7d,6,0
    A,east,7-30d,23,1
    B,east,0-1d,1,0
    B,east,1-7d,6,0
    B,east,7-30d,23,0

    """
  expect_output(input, stdout, "--log-lag 90 --totals")
}

fn logged_two_days_late() -> Text {
  fleet_of([
    (40, "late,east,2026-06-01,2026-07-11,2026-07-13"),
    (12, "sound,east,2026-06-01,2026-08-25,2026-08-25"),
    (27, "sound,east,2026-06-01,2026-08-30,"),
    (1, "sound,east,2026-06-01,2026-08-30,2026-11-15"),
  ])
}

test "a batch whose failures are logged late is blamed, given the lag" with scenarios {
  input = logged_two_days_late()
  stdout = """
    As of 2026-12-31: 2 batches, 1 poor, 0 unassessable.

    batch  verdict      drives  running  drive-days  failures  per year  compared  observed  expected  ratio
    late   POOR             40        0       1,640        40   890.85%      100%        40       2.2  18.03
    sound  not flagged      40        0       3,580        12   122.43%      100%        12     216.4   0.06

    hall       drives  running  drive-days  failures  per year  next quarter  spares
    east           80        0       5,220        52   363.85%           0.0       0
    all halls      80        0       5,220        52   363.85%           0.0       0

    age    drive-days  failures  per year
    0-1d           80         0     0.00%
    1-7d          480         0     0.00%
    7-30d       1,840         0     0.00%
    1-3m        2,820        52   673.51%

    Counted as failed: 40 drives with a failure logged late.
    Counted as retired: 1 drive with a failure dated after removal.

    """
  expect_output(input, stdout, "--log-lag 2")
}

test "with no lag, or one of 0, drives whose failures were logged late are counted as retired"
    with scenarios {
  input = logged_two_days_late()
  stdout = """
    As of 2026-12-31: 2 batches, 0 poor, 0 unassessable.

    batch  verdict      drives  running  drive-days  failures  per year  compared  observed  expected  ratio
    sound  not flagged      40        0       3,580        12   122.43%      100%        12       0.0      -
    late   not flagged      40        0       1,640         0     0.00%      100%         0       2.2   0.00

    hall       drives  running  drive-days  failures  per year  next quarter  spares
    east           80        0       5,220        12    83.97%           0.0       0
    all halls      80        0       5,220        12    83.97%           0.0       0

    age    drive-days  failures  per year
    0-1d           80         0     0.00%
    1-7d          480         0     0.00%
    7-30d       1,840         0     0.00%
    1-3m        2,820        12   155.43%

    Counted as retired: 41 drives with a failure dated after removal.

    """
  expect_output(input, stdout, each("", "--log-lag 0"))
}

test "a period's note covers its own drives, and what came before has the same lag" with scenarios {
  input = fleet_of([
    (10, "A,east,2025-01-01,2026-03-10,2026-03-12"),
    (3, "A,east,2025-06-01,2026-09-01,2026-09-06"),
    (1, "A,east,2025-06-01,2026-09-01,2026-09-07"),
    (1, "B,east,2025-01-01,,2026-04-01"),
    (1, "B,east,2025-01-01,2026-04-01,2026-05-01"),
    (12, "B,east,2025-01-01,2026-06-20,"),
    (1, "B,east,2025-06-01,,2026-10-01"),
    (4, "B,east,2025-06-01,2026-11-15,"),
    (1, "B,east,2027-01-05,,"),
  ])
  stdout = """
    From 2026-07-01 to 2026-12-31: 2 batches, 0 poor (0 newly), 0 unassessable.

    batch  verdict      drives  running  drive-days  failures  per year  compared  observed  expected  ratio  earlier          was
    A      not flagged       4        0         252         3   434.82%      100%         3       0.4   7.68    29.43         POOR
    B      not flagged       5        0         645         1    56.63%      100%         1       7.7   0.13     0.03  not flagged

    hall       drives  running  drive-days  failures  per year  next quarter  spares  compared  observed  expected  change
    east            9        0         897         4   162.88%           0.0       0      100%         4       3.1    1.29
    all halls       9        0         897         4   162.88%           0.0       0      100%         4       3.1    1.29

    age     drive-days  failures  per year
    1-1.5y         897         4   162.88%

    Left out: 1 drive installed later.
    Left out: 24 drives whose service ended earlier.
    Counted as failed: 3 drives with a failure logged late.
    Counted as retired: 1 drive with a failure dated after removal.

    """
  expect_output(input, stdout, "--since 2026-07-01 --log-lag 5")
}

test "one failure that's logged late is enough for spares" with scenarios {
  input = header + """
    s1,A,east,2026-10-01,2026-10-20,2026-10-21
    s2,B,west,2026-10-01,2026-10-25,

    """
  stdout = """
    As of 2026-12-31: 2 batches, 0 poor, 2 unassessable.

    batch  verdict       drives  running  drive-days  failures  per year  compared  observed  expected  ratio
    A      unassessable       1        0          20         1  1826.25%        0%         -         -      -
    B      unassessable       1        0          25         0     0.00%        0%         -         -      -

    hall       drives  running  drive-days  failures  per year  next quarter  spares
    east            1        0          20         1  1826.25%           0.0       0
    west            1        0          25         0     0.00%           0.0       0
    all halls       2        0          45         1   811.67%           0.0       0

    age    drive-days  failures  per year
    0-1d            2         0     0.00%
    1-7d           12         0     0.00%
    7-30d          31         1  1178.23%

    Counted as failed: 1 drive with a failure logged late.

    """
  expect_output(input, stdout, "--log-lag 1")
}

test "a failure logged after --as-of counts only if the drive was removed by then" with scenarios {
  input = header + """
    s1,A,east,2026-12-31,2026-12-31,2027-01-02
    s2,B,east,2026-12-31,2027-01-01,2027-01-02
    """
  stdout = "batch,hall,age,drive_days,failures\nA,east,0-1d,1,1\nB,east,0-1d,1,0\n"
  expect_output(input, stdout, "--log-lag 2 --totals")
}

test "a --log-lag that isn't a whole number from 0 to 90 exits with 2, and is named"
    with scenarios {
  lag = each("91", "1.5", "-1", "2d", "1e1", "0x10", "99999999999999999999", "")
  with_tool(() => {
    result = run_command("fleet.csv --as-of 2026-12-31 --log-lag {lag}")
    expect result.exit_code == 2 and result.stdout == ""
    expect result.stderr.lines()[0].contains("--log-lag")
  })
}

test "--help lists --log-lag" with scenarios {
  with_tool(() => {
    expect run_command("--help").stdout.contains("--log-lag DAYS")
  })
}

const swapped_at_quarter_end = """
  serial,batch,hall,installed,removed,failed
  a,A,h,2026-01-01,2026-09-30,2026-10-03
  b,A,h,2026-01-01,2026-09-29,2026-10-03
  c,A,h,2026-01-01,2026-09-29,2026-10-01
  d,A,h,2026-01-01,2026-09-30,

  """

test "a report has the failures of drives removed by --as-of, and logged after it" with scenarios {
  stdout = """
    As of 2026-09-30: 1 batch, 0 poor, 1 unassessable.

    batch  verdict       drives  running  drive-days  failures  per year  compared  observed  expected  ratio
    A      unassessable       4        0       1,090         2    67.02%        0%         -         -      -

    hall       drives  running  drive-days  failures  per year  next quarter  spares
    h               4        0       1,090         2    67.02%           0.0       0
    all halls       4        0       1,090         2    67.02%           0.0       0

    age    drive-days  failures  per year
    0-1d            4         0     0.00%
    1-7d           24         0     0.00%
    7-30d          92         0     0.00%
    1-3m          244         0     0.00%
    3-6m          368         0     0.00%
    6-9m          358         2   204.05%

    Counted as failed: 2 drives with a failure logged late.

    """
  expect_output(swapped_at_quarter_end, stdout, "--log-lag 3", as_of: "2026-09-30")
}

test "a failure that's logged in the next period counts only in that of the removal"
    with scenarios {
  input = swapped_at_quarter_end + "e,A,h,2026-01-01,2026-10-01,2026-10-02\n"
  totals = "batch,hall,age,drive_days,failures\nA,h,3-6m,10,0\nA,h,6-9m,448,2\n"
  expect_output(input, totals, "--since 2026-07-01 --log-lag 3 --totals", as_of: "2026-09-30")
  stdout = """
    From 2026-10-01 to 2026-12-31: 1 batch, 0 poor (0 newly), 1 unassessable.

    batch  verdict       drives  running  drive-days  failures   per year  compared  observed  expected  ratio  earlier           was
    A      unassessable       1        0           1         1  36525.00%        0%         -         -      -        -  unassessable

    hall       drives  running  drive-days  failures   per year  next quarter  spares  compared  observed  expected  change
    h               1        0           1         1  36525.00%           0.0       0      100%         1       0.0  224.00
    all halls       1        0           1         1  36525.00%           0.0       0      100%         1       0.0  224.00

    age   drive-days  failures   per year
    6-9m           1         1  36525.00%

    Left out: 4 drives whose service ended earlier.
    Counted as failed: 1 drive with a failure logged late.

    """
  expect_output(input, stdout, "--since 2026-10-01 --log-lag 3")
}

test "a period with no service has only notes, even if a failure was logged in it" with scenarios {
  input = fleet_of([(1, "A,east,2025-01-01,2026-09-30,2026-10-02"), (1, "B,west,2027-01-01,,")])
  stdout = """
    From 2026-10-01 to 2026-12-31: 0 batches, 0 poor (0 newly), 0 unassessable.

    Left out: 1 drive installed later.
    Left out: 1 drive whose service ended earlier.
    Spares can't be estimated without a failure in the period.

    """
  expect_output(input, stdout, "--since 2026-10-01 --log-lag 5")
}
