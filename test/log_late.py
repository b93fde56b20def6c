"""Prints a fleet as if each dead drive was pulled at once, and logged 0 to 4 days later: log_late.py FILE"""
import csv
import datetime
import sys

with open(sys.argv[1], newline="") as file:
    rows, output = csv.reader(file), csv.writer(sys.stdout, lineterminator="\n")
    header = next(rows)
    removed, failed = header.index("removed"), header.index("failed")
    output.writerow(header)
    for number, row in enumerate(rows):
        if row[failed]:
            row[removed] = row[failed]
            row[failed] = datetime.date.fromisoformat(row[failed]) + datetime.timedelta(number % 5)
        output.writerow(row)
