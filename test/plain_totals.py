"""The plain version of --totals, which shares nothing with the program: plain_totals.py FILE AS_OF"""
import collections
import csv
import datetime
import sys

LABELS = ["0-3m", "3m-1y", "1-2y", "2-3y", "3-4y", "4-5y", "5-6y", "6y+"]
BIRTHDAYS = [91, 365, 730, 1096, 1461, 1826, 2191]

path, as_of = sys.argv[1:]

# For each batch and hall, how many drives had their last day at each age, and how many failed then.
last_ages = collections.defaultdict(collections.Counter)
failures = collections.defaultdict(collections.Counter)
with open(path, newline="") as file:
    for row in csv.DictReader(file):
        if row["installed"] > as_of:
            continue
        last_day = min(day for day in (row["removed"], row["failed"], as_of) if day)
        age = (datetime.date.fromisoformat(last_day) - datetime.date.fromisoformat(row["installed"])).days
        last_ages[row["batch"], row["hall"]][age] += 1
        failures[row["batch"], row["hall"]][age] += row["failed"] == last_day

print("batch,hall,age,drive_days,failures")
for key, leaving in sorted(last_ages.items()):
    in_service = sum(leaving.values())
    days, failed, band = collections.Counter(), collections.Counter(), 0
    for age in range(max(leaving) + 1):
        band += age in BIRTHDAYS
        days[band] += in_service
        failed[band] += failures[key][age]
        in_service -= leaving[age]
    for band in days:
        print(*key, LABELS[band], days[band], failed[band], sep=",")
