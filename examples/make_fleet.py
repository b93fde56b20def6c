"""Prints a made-up fleet as CSV, as of 2026-12-31: python3 make_fleet.py DRIVES BATCHES HALLS [SEED]

Drives wear out with age, and each hall is hotter than the one before. The first batch is the oldest,
and most of the second is in the hottest hall, but only the fourth is bad: it fails at 2.5 times the
usual rate. The last batch fails even more, but it's alone in the lab.
"""
import datetime
import random
import sys

FIRST_DAY = datetime.date(2019, 1, 1)
DAYS = 2922
FAILURES_PER_YEAR = [0.008, 0.008, 0.012, 0.018, 0.028, 0.04, 0.06, 0.06]  # by years of age


def age_at_failure(rng, factor):
    luck = rng.expovariate(1)
    for year, rate in enumerate(FAILURES_PER_YEAR):
        if luck < rate * factor:
            return int((year + luck / (rate * factor)) * 365.25)
        luck -= rate * factor
    return DAYS


def main(drives, batches, halls, seed=1):
    rng = random.Random(seed)
    dates = [str(FIRST_DAY + datetime.timedelta(day)) for day in range(DAYS)]
    print("serial,batch,hall,installed,removed,failed")
    for serial in range(drives):
        batch = rng.randrange(batches)
        hall = halls - 1 if batch == 1 and rng.random() < 0.8 else rng.randrange(halls)
        hall_name, factor = f"hall-{hall + 1:02}", 1 + 1.5 * hall / halls
        if batch == 3:
            factor *= 2.5
        if batch == batches - 1:
            hall_name, factor = "lab", 6
        installed = batch * (DAYS - 200) // batches + rng.randrange(200)
        removed = installed + rng.randrange(1500, 4000)
        failed = installed + age_at_failure(rng, factor)
        if failed <= removed:
            removed = failed + rng.randrange(4)
        else:
            failed = DAYS
        ends = [dates[day] if day < DAYS else "" for day in (removed, failed)]
        print(f"SN{serial:010},B{batch + 1:03},{hall_name},{dates[installed]},{ends[0]},{ends[1]}")


main(*map(int, sys.argv[1:]))
