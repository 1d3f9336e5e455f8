# Notes

## Open questions
- **What if a dry year needs a load that a wet year has no room for?** The spec says that a delivery
  must fit in every year, so the load isn't proposed, and the dry year's low days are named.
- **Should the plan assume that a leak goes on?** The spec doesn't say. Running dry is the worse
  mistake, so a leak that lasts to the latest measured period is added to the daily loss.
- **Does the tanker sell part loads?** We assume that it doesn't.

## Rules that must always hold
1. In every replay, the starting water plus the inflow equals use, loss, overflow and the remaining
   water, to the liter.
2. The tank never holds less than nothing or more than it can, and guests only go without when it's
   empty.
3. A proposed delivery fits in the tank in every replayed year.
4. A delivery is only proposed for a day when the tanker can come.
5. Every day that falls below the reserve, in any replayed year, is named.
6. One leak or one misread dipstick isn't blamed on the guests, and the leak is pointed out.
