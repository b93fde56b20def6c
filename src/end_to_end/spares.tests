// The command never forecasts more failures or spares than there are running drives.
import server/scenarios
import ../files { fleet_of }
import ../main { expect_output }

test "one running drive gets one failure and one spare at most" with scenarios {
  input = fleet_of([(1, "A,h,2026-12-27,,"), (1, "A,h,2026-12-27,,2026-12-30")])
  stdout = """
    As of 2026-12-31: 1 batch, 0 poor, 1 unassessable.

    batch  verdict       drives  running  drive-days  failures  per year  compared  observed  expected  ratio
    A      unassessable       2        1           9         1  4058.33%        0%         -         -      -

    hall       drives  running  drive-days  failures  per year  next quarter  spares
    h               2        1           9         1  4058.33%           1.0       1
    all halls       2        1           9         1  4058.33%           1.0       1

    age   drive-days  failures  per year
    0-1d           2         0     0.00%
    1-7d           7         1  5217.86%

    """
  expect_output(input, stdout)
}

test "no hall's forecast is above its running drives, and the last row adds them up"
    with scenarios {
  input = fleet_of([
    (5, "A,east,2026-12-11,,2026-12-19"),
    (5, "A,east,2026-12-11,,2026-12-20"),
    (5, "A,east,2026-12-11,,2026-12-21"),
    (5, "A,east,2026-12-11,,2026-12-22"),
    (3, "A,east,2026-12-22,,"),
    (4, "A,west,2026-12-11,,2026-12-19"),
    (4, "A,west,2026-12-11,,2026-12-20"),
    (4, "A,west,2026-12-11,,2026-12-21"),
    (4, "A,west,2026-12-11,,2026-12-22"),
    (2, "A,west,2026-12-22,,"),
    (3, "A,north,2026-12-11,,2026-12-19"),
    (3, "A,north,2026-12-11,,2026-12-20"),
    (3, "A,north,2026-12-11,,2026-12-21"),
    (3, "A,north,2026-12-11,,2026-12-22"),
  ])
  stdout = """
    As of 2026-12-31: 1 batch, 0 poor, 1 unassessable.

    batch  verdict       drives  running  drive-days  failures  per year  compared  observed  expected  ratio
    A      unassessable      53        5         554        48  3164.62%        0%         -         -      -

    hall       drives  running  drive-days  failures  per year  next quarter  spares
    east           23        3         240        20  3043.75%           3.0       3
    north          12        0         126        12  3478.57%           0.0       0
    west           18        2         188        16  3108.51%           2.0       2
    all halls      53        5         554        48  3164.62%           5.0       5

    age    drive-days  failures  per year
    0-1d           53         0     0.00%
    1-7d          318         0     0.00%
    7-30d         183        48  9580.33%

    """
  expect_output(input, stdout)
}

test "a period's forecast isn't above the running drives" with scenarios {
  input = fleet_of([(1, "A,h,2025-11-26,,"), (1, "A,h,2025-11-26,,2026-12-31")])
  stdout = """
    From 2026-12-31 to 2026-12-31: 1 batch, 0 poor (0 newly), 1 unassessable.

    batch  verdict       drives  running  drive-days  failures   per year  compared  observed  expected  ratio  earlier           was
    A      unassessable       2        1           2         1  18262.50%        0%         -         -      -        -  unassessable

    hall       drives  running  drive-days  failures   per year  next quarter  spares  compared  observed  expected  change
    h               2        1           2         1  18262.50%           1.0       1      100%         1       0.0       -
    all halls       2        1           2         1  18262.50%           1.0       1      100%         1       0.0       -

    age     drive-days  failures   per year
    1-1.5y           2         1  18262.50%

    """
  expect_output(input, stdout, "--since 2026-12-31")
}

test "a forecast from failures that were logged late isn't above the running drives"
    with scenarios {
  input = fleet_of([
    (5, "A,h,2026-12-11,2026-12-19,2026-12-21"),
    (5, "A,h,2026-12-11,2026-12-20,2026-12-22"),
    (5, "A,h,2026-12-11,2026-12-21,2026-12-23"),
    (5, "A,h,2026-12-11,2026-12-22,2026-12-24"),
    (2, "A,h,2026-12-22,,"),
    (1, "A,h,2026-12-22,2026-12-31,"),
  ])
  stdout = """
    As of 2026-12-31: 1 batch, 0 poor, 1 unassessable.

    batch  verdict       drives  running  drive-days  failures  per year  compared  observed  expected  ratio
    A      unassessable      23        2         240        20  3043.75%        0%         -         -      -

    hall       drives  running  drive-days  failures  per year  next quarter  spares
    h              23        2         240        20  3043.75%           2.0       2
    all halls      23        2         240        20  3043.75%           2.0       2

    age    drive-days  failures  per year
    0-1d           23         0     0.00%
    1-7d          138         0     0.00%
    7-30d          79        20  9246.84%

    Counted as failed: 20 drives with a failure logged late.

    """
  expect_output(input, stdout, "--log-lag 2")
}
