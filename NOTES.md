# Notes

## Open questions
- Only the latest leak is judged, at its latest rate. So if a slow leak has one bad week, two
  periods that rule out that week's rate end it, though they may not rule out the slow one. Should
  the plan then go back to the earlier rate? It doesn't.
- Four weeks can be half of a short log. Read daily, weeks of 1, 1, 9, 9, 4, 3, 7 and 1 guests, with
  800 L a day leaking in the fourth to seventh, give 169 L a guest (truly 100). Should every log of
  eight weeks or fewer have the caution? This one meets neither reason, so it has none.

## Rules that must always hold
1. In every replay, the starting water plus the inflow equals use, loss, overflow and the remaining
   water, to the liter. With `--m3`, each row adds up as it's shown, too.
2. The tank never holds less than nothing or more than it can, and guests only go without when it's
   empty.
3. A proposed delivery fits in the tank in every replayed year.
4. Every proposed load is a size that the tanker sells, on a day when it can come.
5. Every day that falls below the reserve, in any replayed year, is named.
6. One leak or one misread dipstick isn't blamed on the guests, and the leak is pointed out.
7. Guests never lack more water, added up over days and replayed years, than in the plan for the
   same files and options with a reserve of 0.
8. No load is ordered that could come later, at its size, or not at all, without leaving some day
   shorter.
9. Allowing part loads never leaves guests lacking more water, in all, than whole loads alone.
10. The total is exactly what the proposed loads cost, to the cent.
11. `--m3` changes only the table of replays and its heading, and never the plan or the exit code.
12. Every amount in that table is less than 100 L from the exact one.
13. One period alone never ends a leak.
14. Without `--leak-mended`, a report that points out a leak either plans for one or says that it's
    taken to have stopped.

## Other rules
- Each day, rain comes first, then the tanker, then the loss, and then the guests' use. A day is low
  if it ends below the reserve, or if guests go without.
- A period between readings is set aside, and named, if its rain is unknown, if its rain would have
  overflowed with nothing drawn, or if the tank reads as empty at either end or may have run dry
  before a refill. It's left out of the estimate, but can still show a leak, going by the least
  water that must have gone.
- An estimate takes three measured periods, of which two differ by a guest a night. Exactly one is
  enough. Periods far from the rest are left out of it, and so are whole weeks of short periods,
  once there are five. Longer and quieter periods count for more.
- A log with few busy or few quiet periods gets a plan and the caution that README.md describes. It
  isn't refused, though rule 6 can't be kept for it.
- For the estimate and its caution, a week is as many measured periods in a row as fit in seven
  days. Weeks on either side of a time that's set aside count as in a row. A log of five weeks or
  fewer always has the caution, and so does one whose weeks are all equally busy.
- Rates are whole liters. A negative use per guest is refused, and a negative loss is fitted again
  as no loss.
- A period suggests a leak if more is missing than the dipstick's error at both ends, 15% of the
  guests' use, 15% of the rain and rounding explain. Short periods are also judged a week at a time.
  Leaks less than a week apart are one leak. A leak that's there for most of the log shows as steady
  loss.
- As much too much water is reported as a gain. A leak beside a gain that cancels it is reported as
  a doubtful reading.
- The latest leak is added to the daily loss until it's seen to stop, or the owner says that it's
  mended. It's planned for at its last week's rate, or that of its last days if it has plainly
  changed. A period that's set aside can raise that rate, but not lower it.
- For ruling a leak out, a week is the fewest periods that last seven days or more, from any
  reading, and the second starts where the first ends. A week leaves out any period that's passed
  over, and may then be off by the dipstick's error on both sides of the gap too.
- Loads are whole, unless the tanker has `part_loads`. A load that a wet year has no room for isn't
  proposed, and the dry year's low days are named, over the line "No schedule was found that keeps
  the reserve and fits in every year."
- A part load is `least_liters` and any number of steps, below a whole load. It takes one of its
  day's loads. At most one is proposed a day, not counting arranged deliveries, so rule 8 doesn't
  move one to a day that has another.
- The plan of whole loads stays unless part loads give less lack or less shortfall. If guests lack
  the same, the shortfall is no greater. Within that and rules 7 and 9, the search looks for the
  least shortfall, and then the fewest loads, whatever they cost.
- With part loads, if taking the most that fits on every tanker day would leave no low day, the plan
  has none.
- A load is only cut for lack of room: no part load could be the next size up, with every proposed
  load still fitting. After the largest part load comes a whole one.
- A load costs `euros_per_load` plus its water, and each is rounded to the cent, half up. Arranged
  deliveries aren't priced or counted in the total. Prices never change the plan.
- A missing or bad field in `part_loads` or `price` is refused by name, and so is a price in quotes.
  A `null` in place of either setting is the same as leaving it out.
- With `--m3`, amounts go to the nearest tenth, with halves going up. If a row then wouldn't add up,
  as few as possible are rounded the other way. Rain, overflow and remaining go first, since they
  vary by year, then use and loss, and last start and tanker. Within each group it's the amount
  nearest to a half, and the rightmost of a tie.
- A load fits to the liter, with no margin. "Least room" shows how close it is.
- Within rule 7, the search looks for the least shortfall, added up over days and years, and doesn't
  always find it. A liter that guests lack counts the same there as a liter below the reserve for a
  day, so it doesn't chase the very least lack. Loads are only moved for the guests' sake if the
  plan would otherwise break rule 7.
- An arranged delivery takes one of its day's loads. A needed load may crowd out a later arranged
  one. The report warns of any arranged delivery that may not fit. An order's "least room" is for
  all of that day's deliveries, arranged ones included.
- Rain that's recorded since the last reading is used in every replay. Past rain is borrowed from
  the first day that has no record, and a replay is named for the year in which that rain starts.
- Each past year since the first known rain is replayed, or named because a day's rain is unknown.
  A replay that catches up with the present starts its rain again. A plan is refused if it needs
  more days of past rain than are known.
- If two rows of rain.csv are more than 365 days apart, the days between them are unknown, not dry.
- Readings and rain are refused if they're dated after today or a date is repeated. So is a reading
  that's above the overflow by more than the dipstick's error.
- Numbers are refused beyond 10,000 cm, 500,000 m2, 2,000 mm in a day, a billion liters, 65,535
  guests in a booking and 255 loads in a day.
