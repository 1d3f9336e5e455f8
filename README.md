# Guesthouse Cistern Planner

This program tells the owner of a guesthouse that lives on roof water when to order the tanker. From
your dipstick readings, it estimates how much each guest uses and how much the tank loses, and it
points out likely leaks. It then replays your coming bookings against each past year's rain, and
recommends deliveries that would fit in the tank in every one of those years. It names any day on
which the water would still fall below the reserve that you want to keep.

## Try it
To build it, you need Stet, Python 3.11 or later and a C compiler. The folder example/ has the files
of a made-up house, and these commands plan its summer:

    stet build
    tmp/main example --today 2026-05-04

The second one prints this report:

    Water use, from 57 of 61 measured periods
      Each guest uses 111 L a night.
      The steady loss is 36 L a day.

    Leaks
      2025-06-09: the reading looks 1,450 L too low.
      2025-09-08 to 2025-09-22: POSSIBLE LEAK. 5,485 L is missing, or 392 L a day.

    Plan for 2026-05-04 to 2026-10-17
      The last reading was 16,960 L, in a tank of 40,000 L.
      The reserve is 5,000 L.
      The leak last seen on 2025-09-22 is taken to have stopped.

    Deliveries to order
      date            loads  liters  least room
      Fri 2026-05-22      1  10,000      33,435
      Fri 2026-06-12      1  10,000      33,515
      Tue 2026-06-23      1  10,000      31,015
      Tue 2026-07-07      1  10,000      31,842
      Fri 2026-07-17      1  10,000      32,192
      Fri 2026-07-24      1  10,000      29,437
      Tue 2026-08-04      1  10,000      30,822
      Tue 2026-08-11      1  10,000      28,067
      Tue 2026-08-25      1  10,000      32,557
      Fri 2026-09-04      1  10,000      28,849
      Fri 2026-09-18      1  10,000      25,035
      Fri 2026-09-25      1  10,000      21,281
      Fri 2026-10-09      1  10,000      20,425

    Replays with those deliveries, in liters
      rain of   start    rain   tanker      use   loss  overflow  remaining
      2020     16,960   9,353  130,000  130,092  6,012         0     20,209
      2021     16,960     690  130,000  130,092  6,012         0     11,546
      2022     16,960  14,008  130,000  130,092  6,012         0     24,864
      2023     16,960   3,071  130,000  130,092  6,012         0     13,927
      2024     16,960   2,095  130,000  130,092  6,012         0     12,951
      2025     16,960   4,725  130,000  130,092  6,012         0     15,581

    Days below the reserve
      None, in any replayed year.

"Deliveries to order" is what to ask of the tanker. Its "least room" is how much the tank could take
that day, in the year when it's fullest. Each row of the replays shows how the whole season would go
with one past year's rain.

If you move the program, keep tmp/main.foreign beside it, since that holds its Python.

## Write your own files
Put four CSV files and cistern.json in one folder. It's easiest to start from a copy of example/.

Dates are written as 2026-05-04, rows may be in any order, and other columns are ignored. A file
that's separated by semicolons has decimal commas. Write numbers without thousands separators.

| File | Columns | What to write |
|-|-|-|
| readings.csv | date, depth_cm | Log the water's depth in the morning, before that day's rain, delivery and use. |
| bookings.csv | arrive, depart, guests | List past and coming stays. Add a row for anyone who lives there, departing when the plan should end. |
| deliveries.csv | date, liters | Add a row for each load that went in, or is already arranged. The file may have just its header. |
| rain.csv | date, mm | Give the rain of this year and of past years. Days between rows are dry, so end with a 0 for the latest dry day. A blank mm means unknown. |

cistern.json describes the house:

    {
      "shape": {"box": {"length_cm": 500, "width_cm": 320, "depth_cm": 250}},
      "roof_m2": 140,
      "reserve_liters": 5000,
      "tanker": {"load_liters": 10000, "weekdays": ["tue", "fri"], "not_on": ["2026-08-14"]}
    }

| Field | What to write |
|-|-|
| shape | Give one of `{"box": {length_cm, width_cm, depth_cm}}`, `{"upright_cylinder": {diameter_cm, depth_cm}}`, `{"lying_cylinder": {diameter_cm, length_cm}}` and `{"measured": [{depth_cm, liters}, …]}`. Measure inside, up to the overflow. |
| roof_m2, runoff_percent | Give the roof's area from above, and how much of its rain reaches the tank (85 if left out). |
| reserve_liters | Give the least that should be left each evening. |
| dipstick_error_cm | Say how far off a reading may be (1 if left out). |
| tanker | Give `load_liters` and `weekdays`. You may add `loads_per_day` and `notice_days` (each 1 if left out), and lists of dates `also_on` and `not_on`. |
| tanker.part_loads | This is optional. With `{"least_liters": 2500, "step_liters": 1000}`, one load a day may be 2,500 L, 3,500 L and so on, below a whole load. Both are whole numbers from 1 to `load_liters`. |
| tanker.price | This is optional, as in `{"euros_per_load": 35.5, "euros_per_m3": 6.5}`. Both are in whole cents, from 0 to 100,000 euros. Prices never change the plan. |

## Make a plan
Run `tmp/main FOLDER`. The plan runs from the last reading to the last booked night. The exit code
is 1 if any day falls below the reserve, and 2 if no plan could be made. You can combine options:
- `--today DATE` plans as if it were that date, and not the machine's.
- `--until DATE` ends the plan on that date.
- `--leak-mended` leaves the latest leak out of the plan. Otherwise it's planned for until the
  readings show that it has stopped.
- `--m3` shows the replays in cubic meters. The rest of the report stays in liters.

## Limits that you should know

### Readings and leaks
- The plan trusts the last reading. Dip again after a repair, since `--leak-mended` also forgets
  what has leaked since that reading. Dip again, too, if the last period shows more water than
  expected, since a reading that's too high puts the orders off.
- One leak or misreading can decide the estimate if few periods between readings are busy or few are
  quiet, and the report then cautions you. A leak that's small, or lasts over four weeks, can
  mislead it without a caution. So can one that fills half or more of a log of six to eight weeks.
- A leak that filled most of the log counts as steady loss, and stays there even with
  `--leak-mended`.
- A mended leak stays in the plan while the periods are too busy, wet or rough to rule it out, and a
  tank that stays full can't show that it has stopped. Pass `--leak-mended`, or loads may not fit.
- A running leak can be taken to have stopped if unlogged water hides it twice in a row, or if it
  was last seen at more than its usual rate. The plan doesn't go back to a leak's earlier rate.

### Deliveries
- A new order may crowd out loads that you've already arranged. The report then marks them "MAY NOT
  FIT". A delivery after the plan's end isn't checked.
- Each arranged delivery takes one of its day's loads, even if it's of 0 L. To cancel one, remove
  its row.
- The search doesn't try every schedule. Where room is tight, it can name low days, or a lack of
  water, that some other schedule would avoid. With part loads it may not find the fewest loads
  either, and it tries less for a long plan with many years of rain.

### Rain
- Up to a year without rows in rain.csv counts as dry, and the report doesn't say so. The days
  between two rows only count as unknown if the rows are more than 365 days apart.
- The first year's rain from before the plan's time of year isn't replayed. So a plan that starts in
  December leaves out most of that year.

### Files
- A stray quote in a spare column, such as a ditto mark, can swallow a row without a warning. In a
  file with a spare column, `2026-06-13,10,000` is read as 10 L.
- A file can't be a link to another folder, though the whole folder can be a link.

## The finer points
A period is the time from one reading to the next. It's measured unless its rain is unknown, or the
tank may have overflowed or run dry in it.

### When the estimate has a caution
The estimate has a caution if one leak or misreading could decide it, for either of two reasons:
- Its four busiest and four quietest measured periods are apart by a third or less of the whole
  range of guests a night, or there are fewer than eight.
- Leaving out some four weeks in a row leaves half or less of the weeks' range of guests a night.
  Short measured periods are joined into weeks, and a longer period counts as one week.

### When a leak has stopped
A measured period rules a leak out if the water missing in it, plus all that it may ordinarily be
off by, is less than the leak would have taken. Short periods are also judged a week at a time. A
leak has stopped once two later periods in a row, or two such weeks, each rule it out. A period is
passed over if it's not measured, shows more water than expected, or is on either side of a doubtful
reading. If a leak is pointed out but none is planned for, the plan says so, unless you pass
`--leak-mended`.

### When the reserve can't be kept
If no schedule keeps the reserve, the guests come first: over all the replayed years together, they
never lack more water than they would with a reserve of 0. So a load may be held back for them, even
though the tank then spends longer below the reserve.

### Part loads and prices
If the tanker sells part loads, a load may be cut where a whole one has no room. The plan of whole
loads stays unless that leaves guests with more water or the tank less short. If you give a price,
the orders have their cost. Deliveries that you've already arranged aren't priced or counted.

    Deliveries to order
      date            loads  liters  least room  part load   euros
      Tue 2026-10-06      2   9,690      14,690      3,690  133.99
      In all: 2 loads, 9,690 L, 133.99 euros.

"Loads" and "liters" include the part load, so that order is for 6,000 L and 3,690 L.

Staying near the reserve counts before the number of trips, whatever they cost. So where the reserve
can't be kept, a small `least_liters` can mean many trips. To try for fewer, raise it.

### Cubic meters
With `--m3`, the example's replays begin like this:

    Replays with those deliveries, in m3
      rain of  start  rain  tanker    use  loss  overflow  remaining
      2020      17.0   9.3   130.0  130.1   6.0       0.0       20.2
      2021      17.0   0.7   130.0  130.1   6.0       0.0       11.6

Amounts go to the nearest tenth, with halves going up. If a row then wouldn't add up, as few as
possible are rounded the other way, as 9,353 L and 11,546 L are here.

## What's proved
Stet's prover shows that these rules hold whenever a run makes a plan. It isn't proved that a run
will make one, or that the plan orders enough water: one that ordered nothing, and named its low
days, would keep them all.

The proofs take as given what was read from your files, the tank's liters, and the estimated use,
loss and leak. If those are wrong, a load may not fit the real tank, or guests may go without. The
proofs end at the report's figures, and printing those is only tested.

- In every replay, the starting water plus rain and deliveries equals use, loss, overflow and the
  remaining water, to the liter, on each day and in total. The tank only overflows when it's full,
  and guests only go without when it's empty (src/water.stet).
- A plan starts from the last reading, and has every day up to the last booked night or `--until`.
  Every replay has the booked guests' demand, the loss, the arranged deliveries and the rain that's
  already recorded (src/forecast.stet).
- Loads are only proposed on the tanker's days, with its notice counted from today, and never more
  than it has left after the arranged ones (src/setup.stet, src/forecast.stet).
- Each proposed load is a size that the tanker sells, with at most one part load a day. It fits in
  every replayed year, on top of that day's rain and arranged deliveries. The search for loads isn't
  proved: proved code checks their days, sizes and fit on every run (src/plans.stet).
- Asking for a reserve never leaves guests lacking more water than this program's plan with no
  reserve. Allowing part loads never leaves them lacking more than its plan with whole loads. Both
  compare the total over all days and replayed years, and not each year (src/schedule.stet).
- A day is named as low if, and only if, it ends below the reserve or leaves guests without in some
  replay. It has the worst "lowest" and "guests lack" of any year, and just the replays in which
  it's low (src/plans.stet, src/figures.stet).
- The liters that you're told to order are the liters that were replayed. "Least room" is the most
  that would fit in every year after that day's rain. It's for all of that day's deliveries,
  arranged ones included (src/plans.stet, src/figures.stet).
- A delivery that you've already arranged isn't sure to fit. A day's arranged liters are marked
  "MAY NOT FIT" if, and only if, they're more than its least room (src/report.stet).
- Each proposed load costs the price per load plus its water, rounded to the cent, half up. A day's
  cost and the total are exactly the sums of those, and the total's loads and liters are just the
  proposed ones (src/price.stet, src/figures.stet).
- For `--m3`, each amount is rounded to a multiple of 100 L that's less than 100 L away, and each
  row still adds up. If the nearest multiples add up, those are used (src/rounding.stet).
- If any leak is found, the latest is either taken to be running or to have stopped. It's only taken
  to have stopped if at least two measured periods follow the date when it was last seen. That they
  rule it out is only tested (src/leaks.stet).

## What's only tested
Tests try the rest on examples and generated houses, so it could still be wrong for some input.
- They check that a plan orders water when it's needed, and no sooner, and stays as near the reserve
  as the guests' needs allow.
- They check that the plan of whole loads stays unless part loads do better, and that a load is only
  cut for lack of room. With part loads, they check that no day is low if taking the most that fits
  on every tanker day would avoid it.
- They check that changing the reserve or part loads in cistern.json changes nothing else that the
  search is given.
- They check that `--m3` changes only the replays' table and its heading, rounds as few amounts as
  possible the other way, and turns the rounded liters into cubic meters.
- The estimate and its caution are only tested. src/regression.py makes the estimate with
  `statistics.linear_regression` and `median`. It runs in a sandbox, and its answer is checked for
  range on every run. That one leak or misreading isn't blamed on the guests is tested on generated
  logs, read daily or weekly.
- Finding leaks, their rates, and which periods rule one out are only tested.
- So are the tank's geometry, reading and sorting the files, looking up a date's rain and
  deliveries, choosing and naming the past years, and matching dates to their rain.
- Only tests check that the proved code is given the right date, options, rates, leak and price, and
  that each figure is printed in its row. They also check the plan's lines on a leak, and the exit
  code. test/seasons.py works out the built program's replays, least room, warnings, low days and
  costs again, and checks its orders, for 52 made-up houses, each with its reserve, with none and
  with `--m3`. Seven have part loads and a price.

## Working on the code
NOTES.md has the rules that a change must keep. To check one, run `stet prove --thorough`, and then
`stet test --thorough --scripts`. src/main.stet calls these modules, in this order:
1. setup and logbook read the files, and periods works out what was drawn between readings.
2. usage makes the estimate, and leaks finds what it doesn't explain.
3. forecast builds an `Outlook`, from which schedule chooses a `Plan`. Its two searches are
   whole_search and part_search, and plans checks all that they propose.
4. report words the results, with the numbers from figures and the verdict from caution.

A module's tests are beside it. Those that run the whole command are in src/end_to_end/, by subject,
and the houses that they share are in src/end_to_end/houses/.
