"""Prints a fleet as CSV, through the quarter after 2026-12-31: python3 cohorts.py COHORT...

A cohort is `batch,hall,drives,age in days`, and then steps of `age:percent failing a year from that
age on`. Its failures are evenly spread, so luck plays no part.
"""
import datetime
import math
import sys


def ago(days):
    return datetime.date(2026, 12, 31) - datetime.timedelta(days)


print("serial,batch,hall,installed,removed,failed")
for number, words in enumerate(sys.argv[1:]):
    batch, hall, drives, age, *steps = words.split(",")
    drives, age, rates = int(drives), int(age), dict(map(int, step.split(":")) for step in steps)
    failed, risk, rate, installed = [], 0, 0, str(ago(age))
    for day in range(age + 92):
        rate = rates.get(day, rate)
        risk += rate / 36525
        failed += [ago(age - day)] * (round(drives * (1 - math.exp(-risk))) - len(failed))
    for n, date in enumerate(failed + [""] * (drives - len(failed))):
        print(f"{number}-{n},{batch},{hall},{installed},,{date}")
