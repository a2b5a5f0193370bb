# Notes

## Open questions about the spec
- **How much privacy?** The spec asks for calibrated noise but names no guarantee. We give
  epsilon-differential privacy for all that one contributor does in the whole run, and the user
  chooses epsilon.
- **Should a very large epsilon be refused?** We accept any, though a large one hides nothing, and
  from 1,000 × cap × levels the noise is always 0. The alternative is a ceiling that you choose.
- **Can an observer time a close?** We assume not. A draw that's three scales out reads over twice
  as many words as a small one, so the time hints at the noise. The alternative is a sampler that
  takes constant time, and needs far more bits.
- **Does a save have to resist tampering?** We assume that it's stored as safely as the raw data.
  Whoever can write it can change the answers. The alternative is to sign it with the caller's key.
- **May the guarantee have a tiny exception?** A draw gives up after 1,000 rounds, so that stuck bits
  can't hang a close. Noise is therefore always under 1,000 times its scale, and strictly the
  guarantee is (epsilon, delta), with a delta that's negligible unless epsilon is in the hundreds.
  We keep the limit, since the only way to remove the exception is to risk that hang.
- **What happens to a contribution that would pass the cap?** The part that fits is counted, and the
  rest is dropped. The cap is spent in the order of the calls, so heavy contributors count in early
  periods and not in late ones.
- **What is "the size of error to expect"?** We give the standard deviation of the noise. It leaves
  out what the cap dropped, since that amount is itself private.

## Rules that must always hold
1. No contributor adds more than the cap across the whole run.
2. Asking about the same range always gives exactly the same answer.
3. Open periods are never revealed.
4. Periods beyond the declared horizon are refused.
5. Every published number has enough noise to hide whether one person took part, as far as the
   plan's epsilon asks.
6. An answer is the capped total of just the periods that were asked for, plus noise of the size
   that it states.
7. No period ever closes on bits that repeat one word.
8. Whether a close is refused never depends on anyone's contributions, and noise is never refused
   for its size beyond the limit of 1,000 rounds.
9. Apart from `add` and `save`, no call tells its caller anything about the contributions but noisy
   totals of closed periods.

## Other rules that a user would notice
- A negative amount is refused, and an amount of 0 is accepted.
- A contribution to a closed period is refused, and isn't moved to a later one.
- An empty range has a total of 0 and no error, as long as it doesn't lie past the closed periods.
- Answers for different ranges needn't add up, and a running total can fall from one period to the
  next, since each range uses its own blocks.
- A period that nobody added to gets noise like any other.
