# Notes

## Rules that must always hold
1. No contributor adds more than the cap over all categories and periods together, or more than a
   category's limit to it in one period.
2. Asking about the same range and categories always gives exactly the same answer, with the same
   stated error, even after an extension or a restart. A restart also keeps the horizon, and
   everyone's remaining cap and limits.
3. Open periods are never revealed. Apart from `add` and `save`, no call tells its caller anything
   about the contributions but noisy totals of closed periods.
4. Periods beyond the horizon are refused. An extension can move the horizon later, and nothing
   moves it earlier. A refused extension changes nothing.
5. Every published number has enough noise to hide whether one person took part. The guarantee is
   epsilon-differential privacy for all that one contributor does in the whole run, with the tiny
   exception that README.md states. All the answers about all the categories together spend the
   plan's epsilon only once, however far the run is extended.
6. An answer is the capped total of just the periods and categories that were asked for, plus noise
   of the size that it states. For one range, the total of several categories is exactly the sum of
   their separate totals.
7. No period ever closes on bits that repeat one word.
8. Whether a close is refused never depends on anyone's contributions, and noise is never refused
   for its size beyond the limit of 1,000 rounds.
9. A limit below 1 never starts a run, and is never taken for no limit.
10. Apart from what counted, a save never shows the order in which contributions came. Two runs give
    the same save if they have the same plan, noise and exact totals, and each person has spent the
    same of the cap and of each open period's limits.

## Other rules that a user would notice
- A contribution counts as far as it fits, in the order of the calls. So a heavy contributor counts
  in the periods and categories that they added to first, and not in the rest.
- A negative amount is refused, and an amount of 0 is accepted.
- A contribution to a closed period is refused, and isn't moved to a later one.
- An empty range has a total of 0 and no error. One that lies past the closed periods is refused,
  even if no category is chosen.
- Answers for different ranges needn't add up, and a running total can fall from one period to the
  next, since each range uses its own blocks.
- A period's noise doesn't depend on when the run was extended, or in how many steps. So a run
  that's extended before anything closes still isn't the same as one that was planned that long.
- A save that holds a contribution beyond its own horizon is refused as damaged.
