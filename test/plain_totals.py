"""The plain version of --totals, which shares nothing with the program: plain_totals.py FILE AS_OF [SINCE [LAG]]"""
import collections
import csv
import datetime
import sys

LABELS = "0-1d 1-7d 7-30d 1-3m 3-6m 6-9m 9-12m 1-1.5y 1.5-2y 2-2.5y 2.5-3y".split()
LABELS += [f"{quarter / 4:g}-{(quarter + 1) / 4:g}y" for quarter in range(12, 32)] + ["8y+"]
BIRTHDAYS = {
    1, 7, 30, 91, 183, 274, 365, 548, 730, 913, 1096, 1187, 1278, 1370, 1461, 1552, 1644, 1735,
    1826, 1918, 2009, 2100, 2191, 2283, 2374, 2465, 2557, 2648, 2739, 2831, 2922,
}

path, as_of = sys.argv[1:3]
since = sys.argv[3] if len(sys.argv) > 3 else ""
lag = int(sys.argv[4]) if len(sys.argv) > 4 else 0

# For each batch and hall, how many drives had their first and last days of the period at each age, and
# how many failed then.
first_ages = collections.defaultdict(collections.Counter)
last_ages = collections.defaultdict(collections.Counter)
failures = collections.defaultdict(collections.Counter)
with open(path, newline="") as file:
    for row in csv.DictReader(file):
        if row["installed"] > as_of:
            continue
        last_day = min(day for day in (row["removed"], row["failed"], as_of) if day)
        if last_day < since:
            continue
        installed = datetime.date.fromisoformat(row["installed"])
        first_day = datetime.date.fromisoformat(max(row["installed"], since))
        first_ages[row["batch"], row["hall"]][(first_day - installed).days] += 1
        age = (datetime.date.fromisoformat(last_day) - installed).days
        last_ages[row["batch"], row["hall"]][age] += 1
        failures[row["batch"], row["hall"]][age] += row["failed"] == last_day
        if row["removed"] == last_day and row["failed"]:
            delay = datetime.date.fromisoformat(row["failed"]) - datetime.date.fromisoformat(last_day)
            failures[row["batch"], row["hall"]][age] += 1 <= delay.days <= lag

print("batch,hall,age,drive_days,failures")
for key, leaving in sorted(last_ages.items()):
    in_service = 0
    days, failed, band = collections.Counter(), collections.Counter(), 0
    for age in range(max(leaving) + 1):
        band += age in BIRTHDAYS
        in_service += first_ages[key][age]
        days[band] += in_service
        failed[band] += failures[key][age]
        in_service -= leaving[age]
    for band in days:
        if days[band]:
            print(*key, LABELS[band], days[band], failed[band], sep=",")
