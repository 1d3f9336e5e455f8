# Notes

## Rules that must always hold
1. In every replay, the starting water plus the inflow equals use, loss, overflow and the remaining
   water, to the liter.
2. The tank never holds less than nothing or more than it can, and guests only go without when it's
   empty.
3. A proposed delivery fits in the tank in every replayed year.
4. Every proposed load is a size that the tanker sells, on a day when it can come.
5. Every day that falls below the reserve, in any replayed year, is named.
6. One leak or one misread dipstick isn't blamed on the guests, and the leak is pointed out.
7. Guests never lack more water, added up over days and replayed years, than in the plan for the
   same files and options with a reserve of 0, or in the plan with whole loads alone.
8. No load is ordered that could come later, at its size, or not at all, without leaving some day
   shorter.
9. The total is exactly what the proposed loads cost, to the cent.
10. `--m3` changes only the table of replays and its heading, and never the plan or the exit code.
    Each row adds up as it's shown, and every amount is less than 100 L from the exact one.
11. One period alone never ends a leak.
12. Without `--leak-mended`, a report that points out a leak either plans for one or says that it's
    taken to have stopped.

## Other rules

### The files
- Readings and rain are refused if they're dated after today or a date is repeated. So is a reading
  that's above the overflow by more than the dipstick's error.
- Numbers are refused beyond 10,000 cm, 500,000 m2, 2,000 mm in a day, a billion liters, 65,535
  guests in a booking and 255 loads in a day.
- A missing or bad field in `part_loads` or `price` is refused by name, and so is a price in quotes.
  A `null` in place of either setting is the same as leaving it out.

### The estimate
- A period between readings is set aside, and named, if its rain is unknown, if its rain would have
  overflowed with nothing drawn, or if the tank reads as empty at either end or may have run dry
  before a refill. It's left out of the estimate, but can still show a leak, going by the least
  water that must have gone.
- An estimate takes three measured periods, of which two differ by a guest a night. Exactly one is
  enough. Periods far from the rest are left out of it, and so are whole weeks of short periods,
  once there are five. Longer and quieter periods count for more.
- For the estimate and its caution, a week is as many measured periods in a row as fit in seven
  days. Weeks on either side of a time that's set aside count as in a row.
- A log with the caution isn't refused, though rule 6 can't be kept for it. One of five weeks or
  fewer always has the caution, and so does one whose weeks are all equally busy.
- Rates are whole liters. A negative use per guest is refused, and a negative loss is fitted again
  as no loss.

### Leaks
- A period suggests a leak if more is missing than the dipstick's error at both ends, 15% of the
  guests' use, 15% of the rain and rounding explain. Short periods are also judged a week at a time.
  Leaks less than a week apart are one leak.
- As much too much water is reported as a gain. A leak beside a gain that cancels it is reported as
  a doubtful reading.
- A running leak is added to the daily loss at its last week's rate, or that of its last days if it
  has plainly changed. A period that's set aside can raise that rate, but not lower it.
- For ruling a leak out, a week is the fewest periods that last seven days or more, from any
  reading, and the second starts where the first ends. A week leaves out any period that's passed
  over, and may then be off by the dipstick's error on both sides of the gap too.

### The replays
- Each day, rain comes first, then the tanker, then the loss, and then the guests' use.
- Past rain is borrowed from the first day that has no record, and a replay is named for the year in
  which that rain starts.
- Each past year since the first known rain is replayed, or named because a day's rain is unknown.
  A replay that catches up with the present starts its rain again. A plan is refused if it needs
  more days of past rain than are known.
- Where `--m3` has to round an amount the other way, rain, overflow and remaining go first, since
  they vary by year, then use and loss, and last start and tanker. Within each group it's the amount
  nearest to a half, and the rightmost of a tie.

### The orders
- The search puts rule 7 first, then the least shortfall, added up over days and years, and then,
  with part loads, the fewest loads. A liter that guests lack counts the same in the shortfall as a
  liter below the reserve for a day. So it doesn't chase the very least lack, and only moves loads
  for the guests' sake if the plan would otherwise break rule 7. If guests lack the same with part
  loads as with whole ones, the shortfall is no greater.
- A load fits to the liter, with no margin. One that a wet year has no room for isn't proposed, and
  the dry year's low days are named, over the line "No schedule was found that keeps the reserve and
  fits in every year."
- A part load takes one of its day's loads. The limit of one a day doesn't count arranged
  deliveries, and rule 8 doesn't move a part load to a day that has another.
- No part load could be the next size up, with every proposed load still fitting. After the largest
  part load comes a whole one.
