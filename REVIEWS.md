# Reviews

## 2027-01-08, at 5c4ce1b
Two bugs, both about leaks. I found none in the schedule, the water balance, prices or `--m3`.

### What I tried
- 2,000 tight houses, with part loads, arranged deliveries, leap days and loads larger than the
  tank, against a replay of my own. All kept NOTES.md's rules on fit, low days, lack, lateness, part
  loads and `--m3`.
- 2,500 six-week seasons against every schedule of whole loads. No plan had low days where some
  schedule had none, or a lack where some schedule had none.
- 3,000 logs with known rates and at most one leak or misreading, read every 1 to 14 days, and about
  30 logs made by hand, many with two faults that meet.
- About 80 odd files and options: Greek text, other separators and encodings, stray quotes, files
  doubled, cut short or reached by links, years 1 and 9999, odd prices, time zones and a full disk.
- Large houses with part loads in steps of 1 L. A century of rain and a two-year plan took 5.4 s,
  and 30 years of rain and a ten-year plan took 7.2 s.

`house` below is the function at the end of this review. Its guests use 100 L a night, its steady
loss is 50 L a day, and it has no rain.

### Bug 1: one thirsty week drops a running leak from the plan, and guests run dry
    house("a", [0,2,4,6,8]*6 + [2]*4 + [12]*6, [0]*30 + [200]*5 + [360] + [200]*4, coming=12)
    tmp/main a --today 2026-06-08

A leak of 200 L a day runs from 2026-03-30 to the last reading. In the week of 4 May, the guests
also use 13% more than usual, which is within the 15% that NOTES.md allows.

- **Right:** plan for about 200 L a day of leak. NOTES.md and README.md keep a leak until it's seen
  to stop, and no reading shows that. With `[200]` in place of `[360]`, the last four weeks draw just
  the same, and the program does plan for 194 L a day.
- **Seen:** it points out 30 March to 27 April (193 L a day) and 4 to 11 May (303), and then plans
  for no leak at all. It names no low day, and exits with 0. Following its 13 orders leaves 28 days
  below the reserve, and guests lack 5,870 L over 12 days, from 19 July.
- One reading that's 14 cm low does it too: end with `[200]*5 + [400, 0] + [200]*3`. With no
  misreading, and each week's use varied at random by up to 10%, the leak was pointed out and then
  left out of the plan in 52 of 200 logs of this house.

### Bug 2: one leak in the quiet weeks halves the use per guest, with no leak or caution shown
    house("b", [2,3,2,3] + [9,10,11,12]*3, [400]*4 + [0]*12, coming=2)
    tmp/main b --today 2025-12-22

A leak of 400 L a day, more than the guests then use, lasts for the first 4 of 16 weeks. Every
reading is exact.

- **Right:** 100 L a guest, 50 L of loss, the leak pointed out (rule 6), and at most one load. If the
  log can't settle that, it needs the caution. README.md said that the estimate fails only "where
  the report cautions you", or for a leak that's little more than the guests' use varies by.
- **Seen:** 51 L a guest and 562 L of loss, "from 16 of 16 measured periods", with no caution and
  "No measured period suggests a leak." It orders five loads, of which 11,000 L wouldn't fit, and
  exits with 0. `--leak-mended` doesn't help. The caution does follow its line in NOTES.md, but that
  line lets this log through.

### Gaps for the owner to decide
These follow the written rules, or are valid CSV, but each could hurt.

1. **A mended leak that filled most of the log stays in the plan.** With
   `[0,2,4,6,8]*4, [500]*12 + [0]*8, coming=4`, the steady loss is 550 L even with `--leak-mended`,
   and 22,250 L of the orders wouldn't fit. The eight sound weeks show as water that wasn't logged.
   Should you be able to give the date of a repair?
2. **One reading can end a leak.** With `[0,2,4,6,8]*4, [0]*16 + [500]*3 + [100], coming=8`, a leak
   of 500 L goes on, but the last reading is 28 cm high. The plan has no leak and no low day, and
   guests would lack 27,200 L. Should the report say when it takes a leak to have stopped, or wait
   for a second reading?
3. **An order can crowd out an arranged delivery where a part load would do.** A 10,000 L tank has
   3,900 L on Monday, draws 650 L a day, has a reserve of 2,000 L, and 6,000 L is arranged for
   Friday. 1,000 L is sold and would do, but the plan orders a whole 6,000 L for Tuesday, so 3,300 L
   of Friday's spills. It does warn. Should arranged water count as a lack of room?
4. **Up to a year of missing rain counts as dry.** Without example/'s rain rows for March to
   November 2022, that year is replayed with 0 L and not 14,008 L, and nothing is said. So loads
   aren't checked against its storms. Should a very long dry spell be named?
5. **A spare column can lose data without a word.** A ditto mark (`"`) as the note on two bookings
   in a row makes one cell of both, so the second booking isn't planned for. And as README.md says,
   `10,000` can be read as 10 L. Should a cell that spans lines be refused?
6. **A file that's a link to another folder is refused,** such as a rain.csv that two houses share.
   The message says to edit package.stet. A link to the whole folder works. Is that enough?

### The made-up house
It writes the folder, and returns the date to give as `--today`.

```python
import os
from datetime import date, timedelta

def house(folder, guests, extra, coming):
    """Week i has guests[i] guests, and loses extra[i] more liters a day."""
    day = lambda week, off=0: date(2025, 9, 1) + timedelta(7 * week + off)
    level, n = 30000, len(guests)
    readings, bookings, deliveries = "date,depth_cm\n", "arrive,depart,guests\n", "date,liters\n"
    for i in range(n):
        readings += f"{day(i)},{level / 100}\n"
        bookings += f"{day(i)},{day(i + 1)},{guests[i]}\n"
        level -= 7 * (100 * guests[i] + 50 + extra[i])
        if level < 10000:
            deliveries += f"{day(i)},15000\n"
            level += 15000
    readings += f"{day(n)},{level / 100}\n"
    bookings += f"{day(n)},{day(n + 14)},{coming}\n"
    os.makedirs(folder, exist_ok=True)
    for name, text in {
        "readings.csv": readings, "bookings.csv": bookings, "deliveries.csv": deliveries,
        "rain.csv": f"date,mm\n2024-09-01,0\n2025-09-01,0\n{day(n, -1)},0\n",
        "cistern.json": """{"shape": {"box": {"length_cm": 400, "width_cm": 250, "depth_cm": 400}},
            "roof_m2": 100, "reserve_liters": 4000,
            "tanker": {"load_liters": 10000, "weekdays": ["tue", "fri"]}}""",
    }.items():
        open(f"{folder}/{name}", "w").write(text)
    return day(n)
```
