// Which batches the command blames, given their ages.
import server/scenarios
import ../files { fleet_of }
import ../main { expect_output }

test "a sound batch isn't blamed for wearing out at an age that its peers never reached"
    with scenarios {
  worn_out = List.filled_by(40, n => (1, "A,east,2020-01-01,,+{2010 + 4 * n}"))
  input = fleet_of(
    worn_out + [
      (1, "A,east,2020-01-01,,+400"),
      (1, "A,east,2020-01-01,,+1000"),
      (18, "A,east,2020-01-01,+2190,"),
      (1, "B,east,2021-01-01,,+400"),
      (1, "B,east,2021-01-01,,+1000"),
      (58, "B,east,2021-01-01,+1935,"),
    ]
  )
  expect_output(input, """
    As of 2026-12-31: 2 batches, 0 poor, 0 unassessable.

    batch  verdict      drives  running  drive-days  failures  per year  compared  observed  expected  ratio
    A      not flagged      60        0     124,400        42    12.33%       94%         2       2.0   1.00
    B      not flagged      60        0     113,690         2     0.64%      100%         2       2.0   1.00

    hall       drives  running  drive-days  failures  per year  next quarter  spares
    east          120        0     238,090        44     6.75%           0.0       0
    all halls     120        0     238,090        44     6.75%           0.0       0

    age        drive-days  failures  per year
    0-1d              120         0     0.00%
    1-7d              720         0     0.00%
    7-30d           2,760         0     0.00%
    1-3m            7,320         0     0.00%
    3-6m           11,040         0     0.00%
    6-9m           10,920         0     0.00%
    9-12m          10,920         0     0.00%
    1-1.5y         21,666         2     3.37%
    1.5-2y         21,476         0     0.00%
    2-2.5y         21,594         0     0.00%
    2.5-3y         21,404         2     3.41%
    3-3.25y        10,556         0     0.00%
    3.25-3.5y      10,556         0     0.00%
    3.5-3.75y      10,672         0     0.00%
    3.75-4y        10,556         0     0.00%
    4-4.25y        10,556         0     0.00%
    4.25-4.5y      10,672         0     0.00%
    4.5-4.75y      10,556         0     0.00%
    4.75-5y        10,556         0     0.00%
    5-5.25y        10,672         0     0.00%
    5.25-5.5y       6,322         0     0.00%
    5.5-5.75y       4,243        23   197.99%
    5.75-6y         2,233        17   278.07%

    """)
}

test "a batch that goes bad after six years is blamed, beside peers of its age" with scenarios {
  failed = List.filled_by(20, n => (1, "A,east,2019-01-01,,+{2300 + 20 * n}"))
  input = fleet_of(
    failed + [
      (10, "A,east,2019-01-01,+2739,"),
      (1, "B,east,2019-01-01,,+2500"),
      (29, "B,east,2019-01-01,+2739,"),
    ]
  )
  expect_output(input, """
    As of 2026-12-31: 2 batches, 1 poor, 0 unassessable.

    batch  verdict      drives  running  drive-days  failures  per year  compared  observed  expected  ratio
    A      POOR             30        0      77,220        20     9.46%      100%        20       0.6  32.18
    B      not flagged      30        0      81,961         1     0.45%      100%         1      32.2   0.03

    hall       drives  running  drive-days  failures  per year  next quarter  spares
    east           60        0     159,181        21     4.82%           0.0       0
    all halls      60        0     159,181        21     4.82%           0.0       0

    age        drive-days  failures  per year
    0-1d               60         0     0.00%
    1-7d              360         0     0.00%
    7-30d           1,380         0     0.00%
    1-3m            3,660         0     0.00%
    3-6m            5,520         0     0.00%
    6-9m            5,460         0     0.00%
    9-12m           5,460         0     0.00%
    1-1.5y         10,980         0     0.00%
    1.5-2y         10,920         0     0.00%
    2-2.5y         10,980         0     0.00%
    2.5-3y         10,980         0     0.00%
    3-3.25y         5,460         0     0.00%
    3.25-3.5y       5,460         0     0.00%
    3.5-3.75y       5,520         0     0.00%
    3.75-4y         5,460         0     0.00%
    4-4.25y         5,460         0     0.00%
    4.25-4.5y       5,520         0     0.00%
    4.5-4.75y       5,460         0     0.00%
    4.75-5y         5,460         0     0.00%
    5-5.25y         5,520         0     0.00%
    5.25-5.5y       5,460         0     0.00%
    5.5-5.75y       5,460         0     0.00%
    5.75-6y         5,460         0     0.00%
    6-6.25y         5,520         0     0.00%
    6.25-6.5y       5,288         4    27.63%
    6.5-6.75y       4,876         5    37.45%
    6.75-7y         4,452         5    41.02%
    7-7.25y         3,951         5    46.22%
    7.25-7.5y       3,595         2    20.32%
    7.5-7.75y          39         0     0.00%

    """)
}

test "a new batch at many times its peers' rate is blamed two weeks in" with scenarios {
  input = fleet_of(
    List.filled_by(14, age => (2, "A,east,2026-12-18,,+{age}"))
      + List.filled_by(13, n => (1, "B,east,2026-01-01,,+{3 + 7 * n}"))
      + [(32, "A,east,2026-12-18,+13,"), (47, "B,east,2026-01-01,+200,")]
  )
  expect_output(input, """
    As of 2026-12-31: 2 batches, 1 poor, 0 unassessable.

    batch  verdict      drives  running  drive-days  failures  per year  compared  observed  expected  ratio
    A      POOR             60        0         658        28  1554.26%      100%        28       1.4  20.18
    B      not flagged      60        0      10,045        13    47.27%       17%         4      80.7   0.05

    hall       drives  running  drive-days  failures  per year  next quarter  spares
    east          120        0      10,703        41   139.92%           0.0       0
    all halls     120        0      10,703        41   139.92%           0.0       0

    age    drive-days  failures  per year
    0-1d          120         2   608.75%
    1-7d          675        13   703.44%
    7-30d       1,601        17   387.84%
    1-3m        3,137         9   104.79%
    3-6m        4,324         0     0.00%
    6-9m          846         0     0.00%

    """)
}

test "failures after eight years are never enough for blame" with scenarios {
  failed = List.filled_by(20, n => (1, "A,east,2017-01-01,,+{2930 + 20 * n}"))
  input = fleet_of(
    failed + [
      (10, "A,east,2017-01-01,+3400,"),
      (1, "B,east,2017-01-01,,+3100"),
      (29, "B,east,2017-01-01,+3400,"),
    ]
  )
  expect_output(input, """
    As of 2026-12-31: 2 batches, 0 poor, 0 unassessable.

    batch  verdict      drives  running  drive-days  failures  per year  compared  observed  expected  ratio
    A      not flagged      30        0      96,430        20     7.58%      100%        20       0.6  32.09
    B      not flagged      30        0     101,730         1     0.36%      100%         1      32.1   0.03

    hall       drives  running  drive-days  failures  per year  next quarter  spares
    east           60        0     198,160        21     3.87%           0.0       0
    all halls      60        0     198,160        21     3.87%           0.0       0

    age        drive-days  failures  per year
    0-1d               60         0     0.00%
    1-7d              360         0     0.00%
    7-30d           1,380         0     0.00%
    1-3m            3,660         0     0.00%
    3-6m            5,520         0     0.00%
    6-9m            5,460         0     0.00%
    9-12m           5,460         0     0.00%
    1-1.5y         10,980         0     0.00%
    1.5-2y         10,920         0     0.00%
    2-2.5y         10,980         0     0.00%
    2.5-3y         10,980         0     0.00%
    3-3.25y         5,460         0     0.00%
    3.25-3.5y       5,460         0     0.00%
    3.5-3.75y       5,520         0     0.00%
    3.75-4y         5,460         0     0.00%
    4-4.25y         5,460         0     0.00%
    4.25-4.5y       5,520         0     0.00%
    4.5-4.75y       5,460         0     0.00%
    4.75-5y         5,460         0     0.00%
    5-5.25y         5,520         0     0.00%
    5.25-5.5y       5,460         0     0.00%
    5.5-5.75y       5,460         0     0.00%
    5.75-6y         5,460         0     0.00%
    6-6.25y         5,520         0     0.00%
    6.25-6.5y       5,460         0     0.00%
    6.5-6.75y       5,460         0     0.00%
    6.75-7y         5,520         0     0.00%
    7-7.25y         5,460         0     0.00%
    7.25-7.5y       5,460         0     0.00%
    7.5-7.75y       5,520         0     0.00%
    7.75-8y         5,460         0     0.00%
    8y+            22,840        21    33.58%

    """)
}

test "a sound batch isn't blamed for being retired on the first day of a band" with scenarios {
  input = fleet_of([
    (20, "A,east,2026-12-01,,+7"),
    (20, "A,east,2026-12-01,+7,"),
    (20, "B,east,2026-01-01,,+7"),
    (20, "B,east,2026-01-01,+200,"),
  ])
  expect_output(input, """
    As of 2026-12-31: 2 batches, 0 poor, 0 unassessable.

    batch  verdict      drives  running  drive-days  failures  per year  compared  observed  expected  ratio
    A      not flagged      40        0         320        20  2282.81%      100%        20       1.7  12.00
    B      not flagged      40        0       4,180        20   174.76%       18%        20     240.0   0.08

    hall       drives  running  drive-days  failures  per year  next quarter  spares
    east           80        0       4,500        40   324.67%           0.0       0
    all halls      80        0       4,500        40   324.67%           0.0       0

    age    drive-days  failures  per year
    0-1d           80         0     0.00%
    1-7d          480         0     0.00%
    7-30d         520        40  2809.62%
    1-3m        1,220         0     0.00%
    3-6m        1,840         0     0.00%
    6-9m          360         0     0.00%

    """)
}
