#!/usr/bin/env python3
"""Makes up guesthouses whose true use is known, and checks the built program's reports on them.

Every replay is worked out again here from the files, the printed rates and the printed deliveries.
"""
import json
import os
import random
import re
import subprocess
from collections import Counter, namedtuple
from copy import copy
from datetime import date, timedelta
from decimal import ROUND_HALF_UP, Decimal
from pathlib import Path

DAY = timedelta(1)
PER_GUEST, LOSS = 110, 35
WEEKDAYS = ["mon", "tue", "wed", "thu", "fri", "sat", "sun"]

# How one day went in one replay. `room` is what its rain left for deliveries.
Evening = namedtuple("Evening", "year room level unmet")

# How many houses met each of the rarer cases, so that none goes untried.
reached = Counter(three_loads=0, shared_day=0, warning=0, guests_lack=0, mixed_day=0, far_tenth=0)


def days(first, end):
    return [first + DAY * i for i in range((end - first).days)]


class House:
    """A centimeter in its tank is 100 liters, and so is a millimeter of rain."""

    def __init__(self, seed, rain_years, logged_days, reading_every, planned_days):
        rng = random.Random(seed)
        self.today = date(2026, 1, 1) + DAY * rng.randrange(365)
        self.dates = days(self.today, self.today + DAY * planned_days)
        self.capacity = rng.choice([20_000, 30_000, 50_000])
        self.reserve = 4000
        self.load = rng.choice([4000, 8000, 12_000])
        self.weekdays = rng.sample(WEEKDAYS, rng.randint(1, 3))
        self.loads_per_day = rng.randint(1, 2)
        self.notice_days, self.also_on, self.not_on = 1, [], []
        self.settings = {}
        self.rain = {
            day: rng.randrange(30) if not 5 <= day.month <= 9 and rng.random() < 0.1 else 0
            for day in days(date(2026 - rain_years, 1, 1), self.today)
        }

        first = self.today - DAY * logged_days
        self.bookings, self.guests = [], {}
        for arrive in days(first, self.dates[-1] + DAY)[::7]:
            guests = rng.randrange(6, 14) if 5 <= arrive.month <= 9 else rng.randrange(6)
            self.bookings.append((arrive, arrive + DAY * 7, guests))
            self.guests.update(dict.fromkeys(days(arrive, arrive + DAY * 7), guests))

        self.readings, self.deliveries, level = [], [], 10_000
        for day in days(first, self.today + DAY):
            if (self.today - day).days % reading_every == 0:
                self.readings.append((day, round(level / 100)))
            if level < 5000 and day < self.today:
                self.deliveries.append((day, 8000))
                level += 8000
            level = min(level + 100 * self.rain.get(day, 0), self.capacity)
            level -= PER_GUEST * rng.uniform(0.9, 1.1) * self.guests[day] + LOSS

    def complicate(self, seed):
        """Gives it an old reading, small loads, a fussier tanker and arranged deliveries."""
        rng = random.Random(seed)
        coming, stale = self.dates, self.today - DAY * rng.randint(1, 30)
        self.readings = [row for row in self.readings if row[0] <= stale]
        self.dates = days(self.readings[-1][0], self.today) + coming
        self.load, self.loads_per_day = rng.choice([500, 1000, 2000]), rng.randint(3, 8)
        self.notice_days = rng.randrange(6)
        self.also_on, self.not_on = rng.sample(self.dates, 10), rng.sample(self.dates, 30)
        for day in rng.choices(coming, k=30):
            self.deliveries.append((day, 25_000 if rng.random() < 0.03 else rng.randint(1, 900)))
        return self

    def sell_part_loads(self, seed, step=None):
        """Gives its tanker part loads and a price."""
        rng = random.Random(seed)
        self.settings = {
            "part_loads": {
                "least_liters": self.load // rng.choice([2, 4, 8]),
                "step_liters": step or rng.choice([1, 100, 500]),
            },
            "price": {
                "euros_per_load": rng.randrange(10_000) / 100,
                "euros_per_m3": rng.randrange(1000) / 100,
            },
        }
        return self

    def sells(self, liters):
        sold = self.settings.get("part_loads")
        parts = range(sold["least_liters"], self.load, sold["step_liters"]) if sold else []
        return liters == self.load or liters in parts

    def cost(self, liters):
        price = {field: Decimal(str(euros)) for field, euros in self.settings["price"].items()}
        exact = price["euros_per_load"] + price["euros_per_m3"] * liters / 1000
        return exact.quantize(Decimal("0.01"), ROUND_HALF_UP)

    def rain_on(self, day, back):
        return self.rain[day] if day < self.today else self.rain_on(day - back, back)

    def arranged(self, day):
        return [liters for when, liters in self.deliveries if when == day]

    def free_loads(self, day):
        runs = WEEKDAYS[day.weekday()] in self.weekdays or day in self.also_on
        if not runs or day in self.not_on or day < self.today + DAY * self.notice_days:
            return 0
        return self.loads_per_day - len(self.arranged(day))

    def save(self):
        setup = {
            "shape": {"box": {"length_cm": 400, "width_cm": 250, "depth_cm": self.capacity / 100}},
            "roof_m2": 125,
            "runoff_percent": 80,
            "reserve_liters": self.reserve,
            "tanker": {
                "load_liters": self.load,
                "loads_per_day": self.loads_per_day,
                "weekdays": self.weekdays,
                "notice_days": self.notice_days,
                "also_on": self.also_on,
                "not_on": self.not_on,
                **self.settings,
            },
        }
        Path("cistern.json").write_text(json.dumps(setup, default=str))
        for name, header, rows in [
            ("readings.csv", "date,depth_cm", self.readings),
            ("bookings.csv", "arrive,depart,guests", self.bookings),
            ("deliveries.csv", "date,liters", self.deliveries),
            ("rain.csv", "date,mm", self.rain.items()),
        ]:
            Path(name).write_text("\n".join([header] + [",".join(map(str, row)) for row in rows]))


def check(house):
    """Checks the house's report, and that its reserve and part loads cost the guests nothing."""
    code, lack = check_report(house, also_in_m3=True)
    unreserved = copy(house)
    unreserved.reserve = 0
    _, allowed = check_report(unreserved)
    assert lack <= allowed, f"guests lack {lack} L, but only {allowed} L with no reserve"
    if house.settings:
        whole = copy(house)
        whole.settings = {}
        _, allowed = check_report(whole)
        assert lack <= allowed, f"guests lack {lack} L, but only {allowed} L with whole loads"
    return code


def check_report(house, also_in_m3=False):
    """Returns the exit code, and the liters that guests lack over all days and years."""
    house.save()
    command = [os.environ["PROGRAM"], ".", f"--today={house.today}", f"--until={house.dates[-1]}"]
    ended = subprocess.run(command, stdout=subprocess.PIPE, text=True)
    report = ended.stdout.replace(",", "")

    per_guest, loss = map(int, re.findall(r"(\d+) L a (?:night|day)", report))
    assert abs(per_guest - PER_GUEST) <= 5 and abs(loss - LOSS) <= 30, report
    assert "No measured period suggests a leak." in report, report

    orders, shown_room = check_orders(house, report)
    arranged = {day: sum(house.arranged(day)) for day in house.dates}
    rows, evenings = [], {day: [] for day in house.dates}
    for year in range(min(house.rain).year, house.today.year):
        back = house.today - house.today.replace(year=year)
        start = level = 100 * house.readings[-1][1]
        rain = delivered = used = lost = overflow = 0
        for day in house.dates:
            fallen = 100 * house.rain_on(day, back)
            brought = orders.get(day, 0) + arranged[day]
            rain += fallen
            delivered += brought
            room = max(house.capacity - level - fallen, 0)
            level += fallen + brought
            if level > house.capacity:
                assert day not in orders, f"the load on {day} doesn't fit in {year}"
                overflow += level - house.capacity
                level = house.capacity
            lost += min(loss, level)
            level = max(level - loss, 0)
            demand = per_guest * house.guests[day]
            drawn = min(demand, level)
            used += drawn
            level -= drawn
            evenings[day].append(Evening(year, room, level, demand - drawn))
        rows.append([year, start, rain, delivered, used, lost, overflow, level])

    printed = [list(map(int, row)) for row in table(report, "Replays")]
    assert printed == rows, report
    assert all(sum(row[1:4]) == sum(row[4:]) for row in printed), report
    if also_in_m3:
        check_m3(ended, rows)

    least_room = {day: min(it.room for it in evenings[day]) for day in house.dates}
    assert shown_room == {day: least_room[day] for day in orders}, report
    assert section(report, "Deliveries already")[1:] == [
        arranged_line(day, liters, least_room[day]) for day, liters in arranged.items() if liters
    ], report

    low = [row for day in house.dates if (row := low_row(day, evenings[day], house.reserve))]
    assert table(report, "Days below")[:-1] == low, report
    assert ended.returncode == (1 if low else 0), report

    reached.update(
        three_loads=any(liters >= 3 * house.load for liters in orders.values()),
        shared_day=any(arranged[day] for day in orders),
        warning="MAY NOT FIT" in report,
        guests_lack=any(row[3] != "0" for row in low),
        mixed_day=any(liters > house.load and liters % house.load for liters in orders.values()),
    )
    return ended.returncode, sum(it.unmet for day in house.dates for it in evenings[day])


def check_m3(in_liters, rows):
    """Runs that command again with --m3, which should only round these exact rows."""
    ended = subprocess.run(in_liters.args + ["--m3"], stdout=subprocess.PIPE, text=True)
    report = ended.stdout
    before, after = ("\n".join(section(run.stdout, "Replays")) for run in (in_liters, ended))
    assert report == in_liters.stdout.replace(before, after), report
    assert ended.returncode == in_liters.returncode, report

    printed = table(report, "Replays with those deliveries, in m3")
    for (label, *cells), (year, *exact) in zip(printed, rows, strict=True):
        assert label == str(year), report
        assert all(re.fullmatch(r"\d{1,3}(,\d{3})*\.\d", cell) for cell in cells), report
        shown = [1000 * Decimal(cell.replace(",", "")) for cell in cells]
        assert all(abs(a - b) < 100 for a, b in zip(shown, exact, strict=True)), report
        assert sum(shown[:3]) == sum(shown[3:]), report

        nearest = [(liters + 50) // 100 * 100 for liters in exact]
        moved = sum(a != b for a, b in zip(shown, nearest))
        assert 100 * moved == abs(sum(nearest[:3]) - sum(nearest[3:])), report
        reached.update(far_tenth=moved > 0)


def check_orders(house, report):
    """Checks the loads and their cost, and returns each order's liters and least room by date."""
    rows = table(report, "Deliveries to order")
    total = rows.pop() if rows and house.settings else None
    has_parts = any(int(row[3]) % house.load for row in rows)
    orders, shown_room, all_loads = {}, {}, []
    for _, day, count, liters, room, *rest in rows:
        day = date.fromisoformat(day)
        assert 0 < int(count) <= house.free_loads(day), report
        loads = [house.load] * (int(count) - 1)
        loads.append(int(liters) - sum(loads))
        assert house.sells(loads[-1]), report

        expected = ["-" if loads[-1] == house.load else str(loads[-1])] if has_parts else []
        if house.settings:
            expected.append(str(sum(map(house.cost, loads))))
        assert rest == expected, report
        orders[day], shown_room[day] = int(liters), int(room)
        all_loads += loads

    if total:
        figures = [len(all_loads), sum(all_loads), sum(map(house.cost, all_loads))]
        assert total[2::2] == list(map(str, figures)), report
    return orders, shown_room


def arranged_line(day, liters, room):
    warning = f" MAY NOT FIT: one year has room for {room} L." if liters > room else ""
    return f"  {day:%a} {day}: {liters} L.{warning}"


def low_row(day, evenings, reserve):
    years = [it.year for it in evenings if it.level < reserve or it.unmet]
    if not years:
        return None
    worst = [min(it.level for it in evenings), max(it.unmet for it in evenings)]
    which = ["every", "year"] if len(years) == len(evenings) else years
    return list(map(str, [f"{day:%a}", day, *worst, *which]))


def section(report, title):
    return next((part for part in report.split("\n\n") if part.startswith(title)), "").splitlines()


def table(report, title):
    return [line.split() for line in section(report, title)[2:]]


codes = {
    check(House(seed, rain_years=8, logged_days=700, reading_every=every, planned_days=150))
    for seed in range(10)
    for every in (1, 7)
}
assert codes == {0, 1}, "the houses should include both safe and short seasons"

for seed in range(10, 30):
    house = House(seed, rain_years=8, logged_days=700, reading_every=7, planned_days=150)
    check(house.complicate(seed))

for seed in range(30, 36):
    house = House(seed, rain_years=8, logged_days=700, reading_every=7, planned_days=150)
    check((house.complicate(seed) if seed % 2 else house).sell_part_loads(seed))
assert all(reached.values()), reached

# In these, looking only for the least shortfall would cost the guests water.
for seed in (126, 240, 525):
    check(House(seed, rain_years=8, logged_days=700, reading_every=7, planned_days=150))
check(House(17, rain_years=100, logged_days=700, reading_every=7, planned_days=730))

# Far more than any owner has: a century of rain, 30 years of daily readings and a two-year plan.
check(House(0, rain_years=100, logged_days=11_000, reading_every=1, planned_days=730))

# The finest part loads, where whole ones have to be moved for the guests too.
house = House(17, rain_years=100, logged_days=700, reading_every=7, planned_days=730)
check(house.sell_part_loads(17, step=1))
