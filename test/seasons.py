#!/usr/bin/env python3
"""Makes up guesthouses whose true use is known, and checks the built program's reports on them.

Every replay is worked out again here from the files, the printed rates and the printed deliveries.
"""
import json
import os
import random
import re
import subprocess
from datetime import date, timedelta
from pathlib import Path

DAY = timedelta(1)
PER_GUEST, LOSS, RESERVE = 110, 35, 4000
WEEKDAYS = ["mon", "tue", "wed", "thu", "fri", "sat", "sun"]


def days(first, end):
    return [first + DAY * i for i in range((end - first).days)]


class House:
    """A centimeter in its tank is 100 liters, and so is a millimeter of rain."""

    def __init__(self, seed, rain_years, logged_days, reading_every, planned_days):
        rng = random.Random(seed)
        self.today = date(2026, 1, 1) + DAY * rng.randrange(365)
        self.dates = days(self.today, self.today + DAY * planned_days)
        self.capacity = rng.choice([20_000, 30_000, 50_000])
        self.load = rng.choice([4000, 8000, 12_000])
        self.weekdays = rng.sample(WEEKDAYS, rng.randint(1, 3))
        self.loads_per_day = rng.randint(1, 2)
        self.rain = {
            day: rng.randrange(30) if not 5 <= day.month <= 9 and rng.random() < 0.1 else 0
            for day in days(date(2026 - rain_years, 1, 1), self.today)
        }

        first = self.today - DAY * logged_days
        self.bookings, self.guests = [], {}
        for arrive in days(first, self.dates[-1] + DAY)[::7]:
            guests = rng.randrange(6, 14) if 5 <= arrive.month <= 9 else rng.randrange(6)
            self.bookings.append((arrive, arrive + DAY * 7, guests))
            self.guests.update(dict.fromkeys(days(arrive, arrive + DAY * 7), guests))

        self.readings, self.deliveries, level = [], [], 10_000
        for day in days(first, self.today + DAY):
            if (self.today - day).days % reading_every == 0:
                self.readings.append((day, round(level / 100)))
            if level < 5000 and day < self.today:
                self.deliveries.append((day, 8000))
                level += 8000
            level = min(level + 100 * self.rain.get(day, 0), self.capacity)
            level -= PER_GUEST * rng.uniform(0.9, 1.1) * self.guests[day] + LOSS

    def save(self):
        setup = {
            "shape": {"box": {"length_cm": 400, "width_cm": 250, "depth_cm": self.capacity / 100}},
            "roof_m2": 125,
            "runoff_percent": 80,
            "reserve_liters": RESERVE,
            "tanker": {
                "load_liters": self.load,
                "loads_per_day": self.loads_per_day,
                "weekdays": self.weekdays,
            },
        }
        Path("cistern.json").write_text(json.dumps(setup))
        for name, header, rows in [
            ("readings.csv", "date,depth_cm", self.readings),
            ("bookings.csv", "arrive,depart,guests", self.bookings),
            ("deliveries.csv", "date,liters", self.deliveries),
            ("rain.csv", "date,mm", self.rain.items()),
        ]:
            Path(name).write_text("\n".join([header] + [",".join(map(str, row)) for row in rows]))


def check(house):
    house.save()
    command = [os.environ["PROGRAM"], ".", f"--today={house.today}", f"--until={house.dates[-1]}"]
    ended = subprocess.run(command, stdout=subprocess.PIPE, text=True)
    report = ended.stdout.replace(",", "")

    per_guest, loss = map(int, re.findall(r"(\d+) L a (?:night|day)", report))
    assert abs(per_guest - PER_GUEST) <= 5 and abs(loss - LOSS) <= 30, report
    assert "No measured period suggests a leak." in report, report

    orders = {}
    for day, count, liters in re.findall(r"\w{3} (\S+) +(\d+) +(\d+) ", section(report, "Deliv")):
        day = date.fromisoformat(day)
        assert day > house.today and WEEKDAYS[day.weekday()] in house.weekdays, report
        assert int(count) <= house.loads_per_day and int(liters) == int(count) * house.load, report
        orders[day] = int(liters)

    rows, low = [], set()
    for year in range(min(house.rain).year, house.today.year):
        back = house.today - house.today.replace(year=year)
        if house.dates[-1] - back not in house.rain:
            continue
        start = level = 100 * house.readings[-1][1]
        rain = used = lost = overflow = 0
        for day in house.dates:
            rain += 100 * house.rain[day - back]
            level += 100 * house.rain[day - back] + orders.get(day, 0)
            if level > house.capacity:
                assert day not in orders, f"the load on {day} doesn't fit in {year}"
                overflow += level - house.capacity
                level = house.capacity
            lost += min(loss, level)
            level = max(level - loss, 0)
            used += min(per_guest * house.guests[day], level)
            level = max(level - per_guest * house.guests[day], 0)
            if level < RESERVE:
                low.add(str(day))
        rows.append([year, start, rain, sum(orders.values()), used, lost, overflow, level])

    printed = [list(map(int, line.split())) for line in section(report, "Replays").splitlines()[2:]]
    assert printed == rows, report
    assert all(sum(row[1:4]) == sum(row[4:]) for row in printed), report
    assert re.findall(r"\d{4}-\d\d-\d\d", section(report, "Days below")) == sorted(low), report
    assert ended.returncode == (1 if low else 0), report
    return ended.returncode


def section(report, title):
    return next(part for part in report.split("\n\n") if part.startswith(title))


codes = {
    check(House(seed, rain_years=8, logged_days=700, reading_every=every, planned_days=150))
    for seed in range(10)
    for every in (1, 7)
}
assert codes == {0, 1}, "the houses should include both safe and short seasons"

# Far more than any owner has: a century of rain, 30 years of daily readings and a two-year plan.
check(House(0, rain_years=100, logged_days=11_000, reading_every=1, planned_days=730))
