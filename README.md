# totals
Publishes running totals, such as daily usage, without exposing whether any one person took part.

It caps each contributor, keeps totals over blocks of 1, 2, 4, … periods, and adds whole-number
noise to each block once, as it closes. This is the binary tree method of differential privacy. An
answer is the sum of a few blocks, so its error grows slowly with the range, and you can ask as
often as you like.

## Using it
Add this folder to your program with `stet add PATH privacy/totals`.

```stet
import privacy/totals { Plan, Run }

fn main() {
  var run = Run.new(Plan { periods: 365, cap: 5, epsilon: 1 })
  for day in 0..7 {
    for user in 0..1000 { _ = run.add("user {user}", day) }
    run.close(day, () => Random.bytes(8).load_le64(0))
  }

  // Each user reached the cap on the fifth day, so this is 5,000 give or take 110.
  week = run.estimate(0, 7)
  Console.print("{week.total}, give or take {week.standard_error.to_fixed(0)}")
}
```

demo/main.stet is a longer example. Build it with `stet build demo/main.stet -o tmp/demo`.

A `Plan` is fixed for the whole run. Choose it without looking at the data. Each field has to be
above 0, so check a number from outside with `Periods.of`, `Cap.of` or `Epsilon.of`.
`Millionths.read` turns text into a number for the last.

| Field | What it is |
|-|-|
| `periods` | The horizon. Periods are numbered from 0 to `periods - 1`. |
| `cap` | The most that one contributor can add, over all periods together. |
| `epsilon` | The privacy budget, to six decimal places. Any set of answers is at most e^epsilon times as likely with one contributor as without them, and the other way round. |

| Call | What it does |
|-|-|
| `Run.new(plan)` | Starts a run with every period open. |
| `run.add(contributor, period, amount = 1)` | Adds to any open period as much as the contributor's cap has room for, and returns how much that was. |
| `run.close(period, random_bits)` | Closes the earliest open period. Each call of `random_bits` returns a `u64`. |
| `run.closed()` | Returns how many periods have closed. |
| `run.estimate(start, end)` | Returns the noisy `total` and the `standard_error` of the closed periods from `start` up to but not including `end`. The total is an `i128`, and noise can make it negative. |
| `plan.standard_error(start, end)` | Returns that error before there's any data, to help you choose a plan. |
| `run.save()`, `Run.restore(bytes)` | Carry a run across a restart. |

A call that's refused fails with a `Refusal`, such as `:still_open` or `:beyond_horizon`, and changes
nothing.

**The error.** Each block's noise is discrete Laplace, with a scale of cap × levels / epsilon, where
levels is 1 + ⌊log₂ periods⌋. The standard error is about 1.4 × that scale × √(blocks in the
range), and an answer is rarely more than three of those from the capped total. It doesn't cover
what the cap dropped.

## What you have to do
- **Supply secret, fresh bits,** as the example does. Anyone who can guess them can subtract the
  noise, so don't use the `random` package or a fixed seed. The package can't tell whether bits are
  random. It only fails with `:not_random` where stuck bits would otherwise hang it.
- **Give each person one key.** Keys are compared byte for byte, and each has its own cap.
- **Publish only estimates.** What `add` returns, what `save` returns and how long `add` and `close`
  take aren't protected. Close periods on a schedule that doesn't depend on the data.
- **Close each period once.** Store `run.save()` after a close and before you publish from that
  period, and carry on only from the latest save, in one process. Closing a period again from an
  older save, or starting a second run on the same data, spends epsilon again.

## What's proved
These hold for any plan, any calls and any bits.
- A contribution to an open period counts in that period, up to what's left of its contributor's
  cap. Leaving out all of one person's contributions changes the capped total of any range by no
  more than the cap.
- Once a range has been answered, it gives the same answer after any further `add` and `close` calls.
- A range is answered exactly when it runs forward and all of its periods have closed. No period
  beyond the horizon can be added to, closed or asked about.
- An answer is the capped total of just its own periods, plus the noise of the blocks that make it
  up. Each block gets a draw of its own as it closes.
- No period is in more blocks than the tree has levels.
- A refused `add` or `close` changes nothing, and restoring a save gives the same run.

The laws about several calls are in proved.stet.

## What's only tested, or checked at run time
- **The privacy guarantee itself isn't proved here.** It follows from the rules above by the usual
  argument (Dwork, Naor, Pitassi and Rothblum, 2010), if the noise has the right distribution and
  scale. Tests compare the noise with its formula, and measure that the best attack on a small run
  gains a factor of about e^epsilon. With fair bits, a draw gives up less than once in 2^500.
- That the standard error matches the real error is measured over thousands of runs.
- That a damaged save is refused is tested. Its checksum catches accidents, and not tampering.
- Sums are checked for overflow at run time. No run that fits in memory can reach that check.

Memory grows with the contributors and the periods that are used, and not with the horizon. Ten
million contributions from five million people over a million periods took about 10 seconds and
550 MB, most of that time in getting random bits and drawing noise.
