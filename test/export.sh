#!/bin/sh
# Runs the built program on an asset export, which has many batches and some quoted notes.
set -e
here=$(dirname "$0")
python3 "$here/../examples/make_export.py" "${DRIVES:-200000}" > export.csv
python3 "$here/plain_totals.py" export.csv 2026-12-31 > plain.csv
"$PROGRAM" export.csv --as-of 2026-12-31 --totals | cmp plain.csv -

# The report is the same on one core, through a pipe, and with a line break in each note.
"$PROGRAM" export.csv --as-of 2026-12-31 > report.txt
STET_CORES=1 "$PROGRAM" export.csv --as-of 2026-12-31 | cmp report.txt -
cat export.csv | "$PROGRAM" - --as-of 2026-12-31 | cmp report.txt -
awk 'NR > 1 { sub(/,$/, ",\"one\ntwo\"") } { printf "%s\r\n", $0 }' export.csv > notes.csv
"$PROGRAM" notes.csv --as-of 2026-12-31 | cmp report.txt -

# Only the batches that fail at 2.5 times the usual rate are blamed. Their numbers end in 50.
grep -q ' POOR ' report.txt
test -z "$(awk '$2 == "POOR" && $1 !~ /50$/' report.txt)"

# A quarter's totals match too, and its report is the same on one core and through a pipe.
quarter="--as-of 2026-12-31 --since 2026-10-01"
python3 "$here/plain_totals.py" export.csv 2026-12-31 2026-10-01 > plain.csv
"$PROGRAM" export.csv $quarter --totals | cmp plain.csv -
"$PROGRAM" export.csv $quarter > quarter.txt
STET_CORES=1 "$PROGRAM" export.csv $quarter | cmp quarter.txt -
cat notes.csv | "$PROGRAM" - $quarter | cmp quarter.txt -
test -z "$(awk '$2 == "POOR" && $1 !~ /50$/' quarter.txt)"

# With failures logged up to four days late, that lag gives both reports back, apart from its note.
python3 "$here/log_late.py" export.csv > late.csv
grep . report.txt > prompt.txt
"$PROGRAM" late.csv --as-of 2026-12-31 --log-lag 4 | grep . | grep -v '^Counted as failed' | cmp prompt.txt -
"$PROGRAM" late.csv $quarter --log-lag 4 | grep -v '^Counted as failed' | cmp quarter.txt -

# A shorter lag counts only some of them.
python3 "$here/plain_totals.py" late.csv 2026-12-31 "" 2 > plain.csv
"$PROGRAM" late.csv --as-of 2026-12-31 --log-lag 2 --totals | cmp plain.csv -

# Output that can't be written is noticed, however much there is. Both of long.csv's pass 64 MB.
if test -c /dev/full; then
  awk 'BEGIN {
    print "serial,batch,hall,installed,removed,failed"
    for (n = 0; n < 200000; n++) printf "%d,%0400d,east,2026-12-31,,\n", n, n
  }' > long.csv
  for arguments in "export.csv --totals" "long.csv --totals" long.csv; do
    status=0
    "$PROGRAM" $arguments --as-of 2026-12-31 > /dev/full 2> error.txt || status=$?
    test $status = 3
  done
fi
