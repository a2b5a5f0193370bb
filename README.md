# totals
Publishes running totals, such as daily usage, without exposing whether any one person took part.

It caps each contributor, keeps totals over blocks of 1, 2, 4, … periods, and adds whole-number
noise to each block once, as it closes. This is the binary tree method of differential privacy. An
answer is the sum of a few blocks, so its error grows slowly with the range, and you can ask as
often as you like.

## Using it
Add this folder to your program with `stet add PATH privacy/totals`.

```stet
import privacy/totals { Plan, Run }

fn main() {
  var run = Run.new(Plan { periods: 365, cap: 5, epsilon: 1 })
  for day in 0..7 {
    for user in 0..1000 { _ = run.add("user {user}", day) }
    run.close(day, () => Random.bytes(8).load_le64(0))
  }

  // Each user reached the cap on the fifth day, so this is 5,000 give or take 110.
  week = run.estimate(0, 7)
  Console.print("{week.total}, give or take {week.standard_error.to_fixed(0)}")
}
```

demo/main.stet is a longer example. Build it with `stet build demo/main.stet -o tmp/demo`.

A `Plan` is fixed for the whole run. Choose it without looking at the data. Each field has to be
above 0, so check a number from outside with `Periods.of`, `Cap.of` or `Epsilon.of`.
`Millionths.read` turns text into a number for the last.

| Field | What it is |
|-|-|
| `periods` | The horizon. Periods are numbered from 0 to `periods - 1`. |
| `cap` | The most that one contributor can add, over all periods together. |
| `epsilon` | The privacy budget, to six decimal places. Any set of answers is at most e^epsilon times as likely with one contributor as without them, and the other way round. |

| Call | What it does |
|-|-|
| `Run.new(plan)` | Starts a run with every period open. |
| `run.add(contributor, period, amount = 1)` | Adds to any open period as much as the contributor's cap has room for, and returns how much that was. |
| `run.close(period, random_bits)` | Closes the earliest open period. Each call of `random_bits` returns a `u64`. |
| `run.closed()` | Returns how many periods have closed. |
| `run.estimate(start, end)` | Returns the noisy `total` and the `standard_error` of the closed periods from `start` up to but not including `end`. The total is an `i128`, and noise can make it negative. |
| `plan.standard_error(start, end)` | Returns that error before there's any data, to help you choose a plan. |
| `run.save()`, `Run.restore(bytes)` | Carry a run across a restart. |

A call that's refused fails with a `Refusal`, such as `:still_open` or `:beyond_horizon`, and changes
nothing.

**Bits that repeat one word are refused.** If every word that a close reads is the same, as with
`() => word`, it fails with `:not_random`, and you can then close that period with proper bits. The
other refusals come first. Any two words that differ are enough to pass this check. A close also
fails with `:not_random` where stuck bits would otherwise hang it. By a calculation on paper, fair
bits are refused, for either reason, in less than one close in 2^500.

**The error.** Each block's noise is discrete Laplace, with a scale of cap × levels / epsilon, where
levels is 1 + ⌊log₂ periods⌋. At a scale of 1 or more, the standard error is about 1.4 × that
scale × √(blocks in the range), and up to 3 answers in 100 are more than three of those from the
capped total. At a smaller scale it can be 1 in 10. The error doesn't cover what the cap dropped.

## What you have to do
- **Supply secret, fresh bits,** as the example does. Anyone who can guess them can subtract the
  noise, so don't use the `random` package or a fixed seed. The package can't tell whether bits are
  random, and doesn't try to spot a fixed seed, a short cycle or words that an earlier close used.
- **Draw a new word in each call of `random_bits`, and never run out.** A block takes some 20 words,
  but larger noise takes more, so a fixed supply would favor the draws with little noise.
- **Keep epsilon small.** Any value above 0 is accepted, so that a service can test itself on exact
  totals, but a plan with a very large one hides nothing. Once epsilon is 5 × cap × levels, 98
  blocks in 100 have no noise at all, and from 1,000 × cap × levels none has any.
- **Give each person one key.** Keys are compared byte for byte, and each has its own cap.
- **Publish only estimates.** What `add` returns, what `save` returns and how long any call
  takes aren't protected. Close periods on a schedule that doesn't depend on the data.
- **Close each period once.** Store `run.save()` after a close and before you publish from that
  period, and carry on only from the latest save, in one process. Closing a period again from an
  older save, or starting a second run on the same data, spends epsilon again.

## What's proved
These hold for any plan, any calls and any bits. They say nothing of a call that runs out of
memory or whose `random_bits` panics, and those about draws assume that `random_bits` doesn't itself
close a run.

**Totals and answers**
- A contribution to an open period counts in that period, up to what's left of its contributor's
  cap. Leaving out all of one person's contributions changes the capped total of any range by no
  more than the cap.
- Once a range has been answered, it gives the same answer after any further `add` and `close`
  calls. No call that edits a run changes its plan or a closed block, or gives anyone back some of
  the cap.
- A range is answered exactly when it runs forward and all of its periods have closed. No period
  beyond the horizon can be added to, closed or asked about.
- Apart from `:not_random`, the reason why `add`, `close` or `estimate` is refused depends only on
  its numbers, the horizon and how many periods have closed, and never on earlier contributions.
- An answer is the capped total of just its own periods, plus the noise of the blocks that make it
  up.
- A refused `add` or `close` changes nothing, and restoring a save gives the same run.
- No call panics and no sum overflows, whatever bytes the run was restored from. A save is only
  accepted if its exact totals add up to what its contributors have spent.

**The noise**
- Each block gets a draw of its own as it closes, at a scale of exactly cap × levels / epsilon.
- That scale is enough. Leaving out one person changes the capped totals of all the blocks, added
  together, by no more than epsilon × the scale.
- Each word that the sampler reads comes from a call of `random_bits` of its own, unchanged.
- No public method closes a period unless the sampler has read two words that differ.
- The sampler takes each step of its algorithm exactly, at every scale, and never trims a value or
  draws again because it's large. The earliest open period only fails to close if one of the
  sampler's loops has run for 1,000 rounds, or all of its blocks were drawn from one repeated word.
  The sampler is given the plan's scale and the caller's bits, so contributions play no part in
  that.
- The stated error is √(blocks in the range) × the figure for one draw. That figure is only tested.

The laws about whole runs are in proved.stet, and the sampler's steps are in noise.stet.

## What's only tested
- **The proofs stop short of probability, so the privacy guarantee itself isn't proved here.** That
  the sampler's steps give discrete Laplace noise is from Canonne, Kamath and Steinke (2020), and
  that such noise hides a person is the usual argument (Dwork, Naor, Pitassi and Rothblum, 2010).
  Tests compare the noise with its formula, measure it early and late in a run of 65,536 periods,
  and measure that the best attack on a small run gains a factor of about e^epsilon.
- **The far tail** is tested with chosen bits, which lead draws to values of either sign out to
  1,000 times the scale. A draw gives up after 1,000 rounds rather than go further. By a
  calculation on paper, fair bits make a close give up less than once in 2^540. A close that doesn't
  give up reads at least nine words, so fair ones are all the same at most once in 2^512. These
  refusals are an exception to the e^epsilon bound, though a negligible one unless epsilon is in the
  hundreds.
- **The standard error.** One draw's figure is compared with the distribution's, from tiny scales to
  the largest. The count of blocks is compared with a separate count for every range of a year, and
  the real error is measured over a thousand year-long runs and thousands of week-long ones.
- **Saves.** Tests show that a save from the first version still restores, and that a damaged one is
  refused. The checksum catches accidents, and not tampering: a forged save whose numbers agree is
  accepted.
- **Misuse.** test/misuse.sh shows that the compiler won't let an importer copy or print a run, read
  its ledger, change its plan or hand it ready-made noise.

Memory grows with the contributors and the periods that are used, and not with the horizon. Ten
million contributions from five million people over a million periods took about 10 seconds and
550 MB, most of that time in getting random bits and drawing noise.

## If you add a call
Apart from `add` and `save`, no call may tell its caller anything about the contributions but noisy
totals of closed periods. Two checks keep a new call from doing so, under any name, and
test/leaks.sh tries a dozen such edits against them.

- **The compiler** refuses any public call in totals.stet that reaches an exact total, open or
  closed, or what a contributor has spent, through today's methods of the ledger or `bytes.encode`,
  unless it goes through `add`, `close` or `save`.
- **test/interface.sh** fails on any change to the calls, types and fields that an importer can use.
  That covers the other routes, such as a new method of the ledger, a comparison of two ledgers, or
  a call that passes on something from `add` or `save`. It can't tell a leak from a harmless call,
  so whoever adds a line to its list has to judge that.

Neither follows the data inside `add`, `close` and `save`. What today's calls return is covered by
the claims above, and that `close` asks for the same words whatever was contributed is only tested.
Nothing stops an edit that also loosens these checks, or a caller who knows the bits from
subtracting the noise.
