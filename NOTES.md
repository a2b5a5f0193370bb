# Notes

## Rules that must always hold
1. No contributor adds more than the cap across the whole run.
2. Asking about the same range always gives exactly the same answer.
3. Open periods are never revealed.
4. Periods beyond the declared horizon are refused.
5. Every published number has enough noise to hide whether one person took part. The guarantee is
   epsilon-differential privacy for all that one contributor does in the whole run, with the tiny
   exception that README.md states.
6. An answer is the capped total of just the periods that were asked for, plus noise of the size
   that it states.
7. No period ever closes on bits that repeat one word.
8. Whether a close is refused never depends on anyone's contributions, and noise is never refused
   for its size beyond the limit of 1,000 rounds.
9. Apart from `add` and `save`, no call tells its caller anything about the contributions but noisy
   totals of closed periods.

## Other rules that a user would notice
- A contribution counts as far as it fits, in the order of the calls. So a heavy contributor counts
  in the periods that they added to first, and not in the rest.
- The stated error is the standard deviation of the noise.
- A negative amount is refused, and an amount of 0 is accepted.
- A contribution to a closed period is refused, and isn't moved to a later one.
- An empty range has a total of 0 and no error, as long as it doesn't lie past the closed periods.
- Answers for different ranges needn't add up, and a running total can fall from one period to the
  next, since each range uses its own blocks.
- A period that nobody added to gets noise like any other.
