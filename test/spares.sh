#!/bin/sh
# Runs the built program's forecast on large fleets whose rates are known.
set -e
here=$(dirname "$0")

fleet() { python3 "$here/cohorts.py" "$@" > fleet.csv; }

# Takes a hall, the least and most for `next quarter`, the same for `spares`, and any options.
# A run takes a few hundredths of a second.
expect_order() {
  hall=$1 limits="$2 $3 $4 $5"
  shift 5
  timeout 5 "$PROGRAM" fleet.csv --as-of 2026-12-31 "$@" > report.txt
  grep "^$hall " report.txt | tr -d , | awk -v limits="$limits" '
    { print; split(limits, at); ok = at[1] <= $7 && $7 <= at[2] && at[3] <= $8 && $8 <= at[4] }
    END { exit !ok }'
}

# A million new drives, beside one that failed on its second day.
fleet A,east,1000000,0,0:0 A,east,1,5,1:1000000
expect_order east 1000000 1000000 1000000 1000000

# 2% of a delivery failed on the day after installation. In the second fleet, so did the old drives.
duds=0:1,1:738,2:1
fleet A,east,900000,729,0:1 B,east,100000,9,$duds
expect_order east 2200 2700 2439 3500
fleet A,east,900000,729,$duds B,east,100000,2,$duds
expect_order east 2200 2700 2394 3500 --since 2026-10-01

# A hall at five times the usual rate, with two weeks on record.
fleet A,main,30000,400,0:2 A,hot,5000,14,0:10
expect_order hot 0 250 140 250

# A poor batch has long served in east, and has just come to west.
fleet A,west,50000,1000,0:2 A,east,1000,1000,0:2 B,east,100000,1000,0:6 B,west,50000,10,0:6
expect_order west 930 1030 1030 1200

# B has failed at four times its old rate since it turned six. A hasn't.
worn=0:2,2191:8
fleet A,east,50000,2700,0:2 B,east,50000,2500,$worn
expect_order east 930 1140 1080 1350
fleet A,west,5000,2500,0:2 B,west,45000,2500,$worn A,east,45000,2500,0:2 B,east,5000,2500,$worn
expect_order west 0 1350 800 1350
expect_order east 0 400 277 400
