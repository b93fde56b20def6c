"""Prints a made-up asset export as CSV, as of 2026-12-31: python3 make_export.py DRIVES [SEED]

It's the load that the program is timed on. Rows are in no order, and have ten columns. A batch has
about 500 drives, installed within four months in 2 to 12 of 48 halls. About 7% of drives failed and
15% retired healthy, and one batch in a hundred fails at 2.5 times the usual rate.
"""
import datetime
import random
import sys

FIRST_DAY = datetime.date(2019, 1, 1)
DAYS = 2922
FAILURES_PER_DAY = 0.0193 / 365.25
RETIREMENTS_PER_DAY = 0.044 / 365.25
PRODUCTS = ["Seagate,ST16000NM", "WDC,WUH721816A", "Toshiba,MG08ACA16", "HGST,HUH721212"]


def serial_of(number):
    # Multiplying by an odd number scatters the serials, and never makes two alike.
    return f"Z{number * 0x9E3779B97F % 16**10:010X}"


def main(drives, seed=1):
    rng = random.Random(seed)
    dates = [str(FIRST_DAY + datetime.timedelta(day)) for day in range(DAYS)]
    batches = [
        (
            f"{rng.choice(PRODUCTS)},B{number:06}",
            rng.randrange(DAYS - 120),
            rng.sample(range(1, 49), rng.randint(2, 12)),
            2.5 if number % 100 == 50 else 1,
        )
        for number in range(max(drives // 500, 1))
    ]
    print("serial,vendor,model,batch,hall,rack,installed,removed,failed,note")
    for number in range(drives):
        batch, first_day, halls, factor = rng.choice(batches)
        installed = first_day + rng.randrange(120)
        removed = installed + int(rng.expovariate(RETIREMENTS_PER_DAY))
        failed = installed + int(rng.expovariate(FAILURES_PER_DAY * factor))
        if failed <= removed:
            removed = failed + rng.randrange(4)
        else:
            failed = DAYS
        days = ",".join(dates[day] if day < DAYS else "" for day in (installed, removed, failed))
        note = '"reseated, then retested"' if rng.random() < 0.02 else ""
        place = f"hall-{rng.choice(halls):02},R{rng.randrange(400):03}"
        print(f"{serial_of(number)},{batch},{place},{days},{note}")


main(*map(int, sys.argv[1:]))
