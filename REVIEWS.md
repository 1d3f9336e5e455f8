# Reviews

## 2027-01-08, at 5c4ce1b
Two bugs, both about leaks. I found none in the schedule, the water balance, prices or `--m3`.

### What I tried
- 2,000 tight houses, with part loads, arranged deliveries, leap days and loads larger than the
  tank, against a replay of my own. All kept NOTES.md's rules on fit, low days, lack, lateness, part
  loads and `--m3`.
- 2,500 six-week seasons against every schedule of whole loads. No plan had low days where some
  schedule had none, or a lack where some schedule had none.
- 3,000 logs with known rates and at most one leak or misreading, read every 1 to 14 days, and about
  30 logs made by hand, many with two faults that meet.
- About 80 odd files and options: Greek text, other separators and encodings, stray quotes, files
  doubled, cut short or reached by links, years 1 and 9999, odd prices, time zones and a full disk.
- Large houses with part loads in steps of 1 L. A century of rain and a two-year plan took 5.4 s,
  and 30 years of rain and a ten-year plan took 7.2 s.

`house` below is the function at the end of this review. Its guests use 100 L a night, its steady
loss is 50 L a day, and it has no rain.

### Bug 1: one thirsty week drops a running leak from the plan, and guests run dry
    house("a", [0,2,4,6,8]*6 + [2]*4 + [12]*6, [0]*30 + [200]*5 + [360] + [200]*4, coming=12)
    tmp/main a --today 2026-06-08

A leak of 200 L a day runs from 2026-03-30 to the last reading. In the week of 4 May, the guests
also use 13% more than usual, which is within the 15% that NOTES.md allows.

- **Right:** plan for about 200 L a day of leak. NOTES.md and README.md keep a leak until it's seen
  to stop, and no reading shows that. With `[200]` in place of `[360]`, the last four weeks draw just
  the same, and the program does plan for 194 L a day.
- **Seen:** it points out 30 March to 27 April (193 L a day) and 4 to 11 May (303), and then plans
  for no leak at all. It names no low day, and exits with 0. Following its 13 orders leaves 28 days
  below the reserve, and guests lack 5,870 L over 12 days, from 19 July.
- One reading that's 14 cm low does it too: end with `[200]*5 + [400, 0] + [200]*3`. With no
  misreading, and each week's use varied at random by up to 10%, the leak was pointed out and then
  left out of the plan in 52 of 200 logs of this house.

### Bug 2: one leak in the quiet weeks halves the use per guest, with no leak or caution shown
    house("b", [2,3,2,3] + [9,10,11,12]*3, [400]*4 + [0]*12, coming=2)
    tmp/main b --today 2025-12-22

A leak of 400 L a day, more than the guests then use, lasts for the first 4 of 16 weeks. Every
reading is exact.

- **Right:** 100 L a guest, 50 L of loss, the leak pointed out (rule 6), and at most one load. If the
  log can't settle that, it needs the caution. README.md said that the estimate fails only "where
  the report cautions you", or for a leak that's little more than the guests' use varies by.
- **Seen:** 51 L a guest and 562 L of loss, "from 16 of 16 measured periods", with no caution and
  "No measured period suggests a leak." It orders five loads, of which 11,000 L wouldn't fit, and
  exits with 0. `--leak-mended` doesn't help. The caution does follow its line in NOTES.md, but that
  line lets this log through.

### Gaps for the owner to decide
These follow the written rules, or are valid CSV, but each could hurt.

1. **A mended leak that filled most of the log stays in the plan.** With
   `[0,2,4,6,8]*4, [500]*12 + [0]*8, coming=4`, the steady loss is 550 L even with `--leak-mended`,
   and 22,250 L of the orders wouldn't fit. The eight sound weeks show as water that wasn't logged.
   Should you be able to give the date of a repair?
2. **One reading can end a leak.** With `[0,2,4,6,8]*4, [0]*16 + [500]*3 + [100], coming=8`, a leak
   of 500 L goes on, but the last reading is 28 cm high. The plan has no leak and no low day, and
   guests would lack 27,200 L. Should the report say when it takes a leak to have stopped, or wait
   for a second reading?
3. **An order can crowd out an arranged delivery where a part load would do.** A 10,000 L tank has
   3,900 L on Monday, draws 650 L a day, has a reserve of 2,000 L, and 6,000 L is arranged for
   Friday. 1,000 L is sold and would do, but the plan orders a whole 6,000 L for Tuesday, so 3,300 L
   of Friday's spills. It does warn. Should arranged water count as a lack of room?
4. **Up to a year of missing rain counts as dry.** Without example/'s rain rows for March to
   November 2022, that year is replayed with 0 L and not 14,008 L, and nothing is said. So loads
   aren't checked against its storms. Should a very long dry spell be named?
5. **A spare column can lose data without a word.** A ditto mark (`"`) as the note on two bookings
   in a row makes one cell of both, so the second booking isn't planned for. And as README.md says,
   `10,000` can be read as 10 L. Should a cell that spans lines be refused?
6. **A file that's a link to another folder is refused,** such as a rain.csv that two houses share.
   The message says to edit package.stet. A link to the whole folder works. Is that enough?

### The made-up house
It writes the folder, and returns the date to give as `--today`.

```python
import os
from datetime import date, timedelta

def house(folder, guests, extra, coming):
    """Week i has guests[i] guests, and loses extra[i] more liters a day."""
    day = lambda week, off=0: date(2025, 9, 1) + timedelta(7 * week + off)
    level, n = 30000, len(guests)
    readings, bookings, deliveries = "date,depth_cm\n", "arrive,depart,guests\n", "date,liters\n"
    for i in range(n):
        readings += f"{day(i)},{level / 100}\n"
        bookings += f"{day(i)},{day(i + 1)},{guests[i]}\n"
        level -= 7 * (100 * guests[i] + 50 + extra[i])
        if level < 10000:
            deliveries += f"{day(i)},15000\n"
            level += 15000
    readings += f"{day(n)},{level / 100}\n"
    bookings += f"{day(n)},{day(n + 14)},{coming}\n"
    os.makedirs(folder, exist_ok=True)
    for name, text in {
        "readings.csv": readings, "bookings.csv": bookings, "deliveries.csv": deliveries,
        "rain.csv": f"date,mm\n2024-09-01,0\n2025-09-01,0\n{day(n, -1)},0\n",
        "cistern.json": """{"shape": {"box": {"length_cm": 400, "width_cm": 250, "depth_cm": 400}},
            "roof_m2": 100, "reserve_liters": 4000,
            "tanker": {"load_liters": 10000, "weekdays": ["tue", "fri"]}}""",
    }.items():
        open(f"{folder}/{name}", "w").write(text)
    return day(n)
```

## 2027-01-08, at 6ac34a8
Three more bugs, all in the estimate or the leaks, and the last is small. Numbers carry on from the
review above, whose houses had no rain in their logs. The code hasn't changed since then.

### What I tried
- 1,200 seasonal logs with rain, overflow and all four shapes, read every 1 to 14 days. Use varied
  by up to 5% a week and the roof's yield by up to 10%. The use per guest was over 15% off, with
  no caution, in none of the 400 with no leak, and in 10 of the 800 with one. One of the 400 got a
  false leak, of 9 L a day.
- 500 plans fed back in as arranged deliveries, and planned again (gap 7).
- Old readings, plans across New Year, and deliveries of 0 L or after the plan's end.
- Greek thousands (`10.000`), repeated keys and columns, and `NA` and `NaN`, which are all refused
  by name. A stray statistics.py, `PYTHONPATH`, a link to the program and 16 runs at once changed
  nothing.
- Loads down to 20 L, up to 255 a day (3.5 s at worst), and 40 years of daily readings (0.7 s).

`log` below is the function at the end of this review. Its guests use 100 L a night, its steady loss
is 50 L a day, and every reading is exact.

### Bug 3: one storm drops a running leak from the plan, and guests run dry
    log("c", [0,2,4,6,8]*4 + [2]*6, [0]*20 + [400]*6, coming=8, storms={177: 80}, runoff=95)
    tmp/main c --today 2026-03-02

A leak of 400 L a day runs for the last six weeks. In the last one, 80 mm falls, and 95% of it
reaches the tank where cistern.json expects 85%. That's 12% more, within the 15% that NOTES.md
allows for rain.

- **Right:** plan for about 400 L a day of leak. It's kept until it's seen to stop, and that week
  can't show a stop: over 1,000 L is still missing, and the rest is within what the rain may vary
  by. With `runoff=93`, the program does plan for 390 L a day.
- **Seen:** it points out 391 L a day until 23 February, and then plans for no leak, without saying
  so. It names no low day, and exits with 0. Following its seven orders leaves 54 days below the
  reserve, and guests lack 19,300 L over 25 days, from 21 March.
- Unlike bug 1 and gap 2, this takes no thirsty week and no misreading.

### Bug 4: with daily readings, a leak in the only busy week is blamed on the guests, with no caution
    log("d", [2]*12 + [10] + [2]*4, [0]*12 + [800] + [0]*4, coming=10, every=1)
    tmp/main d --today 2025-12-29

A leak of 800 L a day lasts for one week of 17, which is the only week with a full house.

- **Right:** 100 L a guest (rule 6), or the caution, since one leak decides this estimate. The same
  house read weekly (`every=7`) gets the caution. README.md allows a failure with no caution only
  for a leak that lasts through the quiet periods or is small, and this is neither.
- **Seen:** 143 L a guest and no loss, "from 119 of 119 measured periods", with no caution. The leak
  is given as 254 L a day, from four days before it began. It orders 14 loads where 10 would do, of
  which 12,450 L wouldn't fit, and exits with 0. As in bug 2, the caution follows its line in
  NOTES.md, but that line lets this log through.

### Bug 5: periods that differ by exactly one guest a night can be refused
    log("e", [1,2,1], [200/7]*3, coming=2)
    printf '2025-09-%s,2025-09-%s,2\n' 01 02 08 09 15 16 >> e/bookings.csv
    tmp/main e --today 2025-09-22

The three weeks have 9, 16 and 9 guest nights. The `200/7` is the water for the added guests.

- **Right:** 100 L a guest and 50 L of loss, with the caution. NOTES.md asks for three measured
  periods, "of which two differ by a guest a night". Weeks of 7, 14 and 7 nights get that answer.
- **Seen:** "it takes readings from both busier and quieter times", and exit 2. It's the same with
  5 and 12 nights, 10 and 17, 25 and 32, or 27 and 34.

### Gaps for the owner to decide
7. **Booking a plan and running again can order a load that spills the booked ones.** Give example/
   a reserve of 15,000 L and only Tuesdays, and plan for 2026-05-04. Add its 14 orders to
   deliveries.csv, and run again. It orders 10,000 L more for 8 September, to cure three days that
   were at most 721 L low. Two booked loads then "MAY NOT FIT", and 7,597 L spills with 2022's rain.
   This is gap 3, but it's common: it happened to 121 of the 281 plans that had a low day, and to
   none of the others. Should a load that you've booked keep its room?
8. **`--leak-mended` also forgets what leaked between the last reading and the repair.** Take
   `[0,2,4,6,8]*4 + [8]*2, [0]*20 + [1500]*2, coming=8`, and mend the leak on 2026-02-07, five days
   after the last reading. Planning again that day, as the report advises, counts on 7,500 L that's
   gone. It names no low day, but there would be 34, and guests would lack 2,600 L. Should the
   report ask for a fresh reading?
9. **A last reading that's too high is planned from, and never doubted.** Change example/'s last
   reading from 106 to 166. The report only asks "Is a delivery or rain not logged?", puts the first
   order off from 22 May to 9 June, and exits with 0. Guests would lack 2,809 to 4,273 L, whichever
   year's rain came. Should it ask you to dip again?
10. **A tank that stays full can't show that a leak has stopped.** Take
    `[0,2,4,6,8]*4 + [0]*18, [0]*20 + [500]*2 + [0]*16, coming=8`, with 200 mm on day 154 and 10 mm
    every seventh day after, and plan for 2026-05-25. The level holds for 15 weeks on 1,700 L of
    rain a week, yet a leak of 3,500 L a week is planned for, and 21,450 L wouldn't fit. It does
    warn. Should such weeks count?
11. **A plan that borrows rain from December on skips most of the first year, without naming it.**
    To example/, add a reading on 2026-12-28, a rain row of 0 on 2026-12-30 and a booking for summer
    2027, and plan for 2027-01-08. A 200 mm storm added in July 2020 changes nothing, and the row
    "2020" has the summer of 2021. With the rain row a day later, there are seven replays and not
    six. Should the skipped months be named?
12. **Two kinds of arranged delivery aren't shown.** In example/, `2026-10-20,35000` can't fit in any
    year, but gets no warning, since it's three days after the plan's end. And `2026-05-22,0`, as
    for a canceled load, takes that day's only load unseen. Should the report list them?

### The made-up house
It writes the folder, and returns the date of the last reading. Day 0 is 2025-09-01.

```python
import os
from datetime import date, timedelta

def log(folder, guests, leak, coming, every=7, storms={}, runoff=85):
    """Week i has guests[i] guests, and leaks leak[i] liters a day. `storms` has mm by day."""
    day = lambda i: date(2025, 9, 1) + timedelta(i)
    level, n = 30000, 7 * len(guests)
    readings, deliveries = "date,depth_cm\n", "date,liters\n"
    for i in range(n):
        if i % every == 0:
            readings += f"{day(i)},{level / 100}\n"
        level = min(level + storms.get(i, 0) * 2 * runoff, 40000)
        if level < 8000:
            deliveries += f"{day(i)},10000\n"
            level += 10000
        level -= 100 * guests[i // 7] + 50 + leak[i // 7]
    stays = [(7 * i, 7 * i + 7, count) for i, count in enumerate(guests)] + [(n, n + 98, coming)]
    rain = sorted({-365: 0, -1: 0, n // 2: 0, n - 1: 0, **storms}.items())
    os.makedirs(folder, exist_ok=True)
    for name, text in {
        "readings.csv": readings + f"{day(n)},{level / 100}\n", "deliveries.csv": deliveries,
        "bookings.csv": "arrive,depart,guests\n"
            + "".join(f"{day(a)},{day(b)},{count}\n" for a, b, count in stays),
        "rain.csv": "date,mm\n" + "".join(f"{day(i)},{mm}\n" for i, mm in rain),
        "cistern.json": """{"shape": {"box": {"length_cm": 400, "width_cm": 250, "depth_cm": 400}},
            "roof_m2": 200, "reserve_liters": 4000,
            "tanker": {"load_liters": 10000, "weekdays": ["tue", "fri"]}}""",
    }.items():
        open(f"{folder}/{name}", "w").write(text)
    return day(n)
```
