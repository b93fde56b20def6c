#!/bin/sh
# Runs the built program on a million drives, whose true rates are known.
set -e
here=$(dirname "$0")
python3 "$here/../examples/make_fleet.py" 1000000 40 12 > fleet.csv

# The totals match the plain version's exactly, on the last day and on an earlier one.
for day in 2026-12-31 2023-06-30; do
  python3 "$here/plain_totals.py" fleet.csv $day > plain.csv
  "$PROGRAM" fleet.csv --as-of $day --totals > totals.csv
  cmp plain.csv totals.csv
done

# Only the bad batch is blamed: not the oldest, the one in the hot hall or the one in the lab.
"$PROGRAM" - --as-of 2026-12-31 < fleet.csv > report.txt
test "$(awk '$2 == "POOR" { print $1, ($NF > 2.4 && $NF < 2.6) }' report.txt)" = "B004 1"
test "$(awk '$2 == "unassessable" { print $1 }' report.txt)" = B040

# A forecast made 91 days earlier comes within 5% of the failures that followed.
"$PROGRAM" fleet.csv --as-of 2026-10-01 > earlier.txt
grep -h '^all halls' earlier.txt report.txt | tr -d , | awk '
  NR == 1 { before = $6; forecast = $8 }
  NR == 2 { actual = $6 - before }
  END { print "forecast", forecast, "actual", actual; exit !(forecast > 0.95 * actual && forecast < 1.05 * actual) }'

# A period's totals match too. The bad batch is still the only one that's blamed, and isn't newly so.
python3 "$here/plain_totals.py" fleet.csv 2026-12-31 2026-01-01 > plain.csv
"$PROGRAM" fleet.csv --as-of 2026-12-31 --since 2026-01-01 --totals | cmp plain.csv -
"$PROGRAM" fleet.csv --as-of 2026-12-31 --since 2026-01-01 > year.txt
test "$(awk '$2 == "POOR" { print $1, $NF }' year.txt)" = "B004 POOR"
grep -q '1 poor (0 newly)' year.txt

# A forecast from just one quarter comes within 5% too.
"$PROGRAM" fleet.csv --as-of 2026-10-01 --since 2026-07-03 > earlier.txt
"$PROGRAM" fleet.csv --as-of 2026-12-31 --since 2026-10-02 > quarter.txt
grep -h '^all halls' earlier.txt quarter.txt | tr -d , | awk '
  NR == 1 { forecast = $8 }
  NR == 2 { actual = $6 }
  END { print "forecast", forecast, "actual", actual; exit !(forecast > 0.95 * actual && forecast < 1.05 * actual) }'

# A repeat at the far end of the file is found.
sed -n 2p fleet.csv > first.csv
cat first.csv >> fleet.csv
status=0
"$PROGRAM" fleet.csv --as-of 2026-12-31 > refused.txt 2> error.txt || status=$?
test $status = 1
test ! -s refused.txt
test "$(cat error.txt)" = "fleet-rates: line 1000002: the same serial is on line 2"
