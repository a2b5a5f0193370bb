# totals
This package lets a service publish running totals, such as daily usage, without exposing whether
any one person took part.

It caps what each person can add, keeps totals over blocks of 1, 2, 4, … periods, and adds
whole-number noise to each block once, as it closes. This is the binary tree method of differential
privacy. An answer is the sum of a few blocks, so its error grows slowly with the range, and asking
again reveals nothing more.

## Using it
This is a service's daily job. It restores the run, adds the day's users, closes the day, saves the
run, and only then publishes the total so far.

```stet
import io
import privacy/totals { Plan, Run }

const plan = Plan { periods: 365, cap: 5, epsilon: 1 }

fn main() {
  day = Env.args().first()?.to_int() else panic("give the day's number, counting from 0")

  // Only one process at a time may carry the run on.
  _lock = io.lock("usage.lock")
  var run = if io.exists("usage.save") { Run.restore(io.read("usage.save")) } else { Run.new(plan) }

  // If the job runs again for a day that has closed, it repeats that day's answer.
  if day >= run.closed() {
    for user in io.read_text("day-{day}.txt").lines() { _ = run.add(user, day) }
    run.close(day, () => Random.bytes(8).load_le64(0))
  }

  io.save_private("usage.save", run.save())

  so_far = run.estimate(0, day + 1)
  Console.print("{so_far.total}, give or take {so_far.standard_error.to_fixed(0)}")
}
```

To try it, make a program with `stet new usage tool empty`, and put the example in its
src/main.stet. Then run these commands in the program's folder, where PACKAGE is this folder's path.

```sh
stet add "$PACKAGE" privacy/totals
stet needs src/main.stet --fix  # This lets the program use its three files.
seq 1000 > day-0.txt            # Each line is one user's key.
seq 2000 > day-1.txt
stet run -- 0                   # This prints about 1000, give or take 64.
stet run -- 1                   # This prints about 3000, give or take 64.
stet run -- 1                   # This prints the same again.
```

To watch a four-week run, build the demo in this folder with
`stet build demo/main.stet -o tmp/demo`, and run `tmp/demo`.

## What you have to do
The package can't enforce these rules, and breaking one can expose a person.

- **Supply secret, fresh bits,** as the example does. Anyone who can guess them can subtract the
  noise, so don't use the `random` package or a fixed seed. The package can't tell whether bits are
  random, and doesn't try to spot a fixed seed, a short cycle or words that an earlier close used.
- **Make all 64 bits of every word random.** A smaller number, such as one fresh, secret byte, is
  widened to a `u64` and accepted. The error then looks right, but the noise skips values, so an
  answer can show that someone took part. With the example's plan, a third of the answers did.
- **Don't let the bits stick partway through a close.** That's accepted as long as any two words
  differed. The blocks that are drawn after it get the same noise, so subtracting one answer from
  another can give an exact total, with or without categories. If your source fails, stop with a
  panic, and never return its last word or a default.
- **Draw a new word in each call of `random_bits`, and never run out.** A block takes some 20 words,
  but larger noise takes more, so a fixed supply would favor the draws with little noise.
- **Close each period once.** Store `run.save()` after a close and before you publish from that
  period, and carry on only from the latest save, in one process. Closing a period again from an
  older save, or starting a second run on the same data, spends epsilon again. Each save is the
  whole run, so a backfill can close many periods and save once, before it publishes.
- **Keep a save as private as the raw data.** It doesn't show the order in which contributions came.
  But it has everyone's key, what each has spent and the exact totals, and those can still show who
  took part in a closed period. A save from an earlier version does show the order, so restore it,
  save again and delete the old one.
- **Publish only estimates and breakdowns.** What `add` returns, what `save` returns and how long
  any call takes aren't protected. Close periods and extend the run on a schedule that doesn't
  depend on the data.
- **Choose the plan without looking at the data.** That includes the categories. A breakdown lists
  them all, so a name that's there because someone used it gives that away.
- **Keep epsilon small.** Any value above 0 is accepted, so that a service can test itself on exact
  totals, but a very large one hides nothing. Once epsilon is 5 × cap × levels (see "The error"), 98
  blocks in 100 have no noise at all, and from 1,000 × cap × levels none has any.
- **Give each person one key.** Keys are compared byte for byte, and each has its own cap.

## The plan and the calls
A `Plan` is fixed for the whole run, except that the run can be extended. Each number has to be
above 0, so check one from outside with `Periods.of`, `Cap.of` or `Epsilon.of`. `Millionths.read`
turns text into a number for the last.

- `periods` is the horizon. Periods are numbered from 0 to `periods - 1`.
- `cap` is the most that one contributor can add, over all categories and periods together.
- `epsilon` is the privacy budget, to six decimal places. Any set of answers is at most e^epsilon
  times as likely with one contributor as without them, and the other way round.
- `categories` is an optional list of what to break the totals down by.
- `original_periods` should be left out. `extend` sets it to the horizon that the run began with.

| Call | What it does |
|-|-|
| `Run.new(plan)` | It starts a run with every period open. |
| `run.add(contributor, period, amount = 1, category = none)` | It adds to an open period as much as the cap and the category's limit have room for, and returns how much that was. |
| `run.close(period, random_bits)` | It closes the earliest open period. Each call of `random_bits` returns a `u64`. |
| `run.closed()` | It returns how many periods have closed. |
| `run.estimate(start, end)` | It returns the noisy `total` and the `standard_error` of the closed periods from `start` up to but not including `end`. The total is an `i128`, and noise can make it negative. |
| `run.estimate_of(chosen, start, end)` | It does the same for a list of categories' names. A name given twice counts once, and an empty list gives 0 with no error. |
| `run.breakdown(start, end)` | It returns each category's `name`, `total` and `standard_error`, in the plan's order. It's empty if the plan has none. |
| `plan.standard_error(start, end)`, `plan.standard_error_of(chosen, start, end)` | They return those errors before there's any data, to help you choose a plan. |
| `run.extend(periods)` | It moves the horizon later, to that many periods in all. |
| `run.save()`, `Run.restore(bytes)` | They carry a run across a restart. Earlier saves still restore, but don't count on an earlier version to read a later one's. |

A call that's refused fails with a `Refusal`, such as `:still_open`, and changes nothing. A close
that has no other fault fails with `:not_random` if every word that it read was the same, or if
stuck bits would otherwise hang it. You can then close that period with proper bits.

### The error
The stated error is the standard deviation of the noise, and doesn't cover what the cap or a limit
dropped. Each block's noise is discrete Laplace, with a scale of cap × levels / epsilon, where
levels is 1 + ⌊log₂ periods⌋. At a scale of 1 or more, the error is about 1.4 × that scale ×
√(blocks in the range), and up to 3 answers in 100 are more than three times that far from the
capped total. At a smaller scale it can be 1 in 10.

## Categories
A plan may list categories, such as features or countries, which share one cap and one epsilon. A
category's `limit` is the most that one contributor can add to it in one period, so that a busy one
doesn't use up the cap. This example counts each person once a day in each feature. It and the next
one leave out saving, which a real service mustn't.

```stet
import privacy/totals { Category, Plan, Run }

fn main() {
  var run = Run.new(Plan {
    periods: 28,
    cap: 10,
    epsilon: 1,
    categories: [Category { name: "view", limit: 1 }, Category { name: "export", limit: 1 }],
  })

  for user in 0..5000 {
    for _ in 0..20 { _ = run.add("user {user}", 0, category: "view") }
    if user % 5 == 0 { _ = run.add("user {user}", 0, category: "export") }
  }

  run.close(0, () => Random.bytes(8).load_le64(0))

  // This is 5,000 for view and 1,000 for export, each give or take 71.
  for line in run.breakdown(0, 1) {
    Console.print("{line.name}: {line.total}, give or take {line.standard_error.to_fixed(0)}")
  }
}
```

- **Each contribution names a category,** if the plan has any. One that doesn't, and any call with a
  name that isn't in the plan, fails with `:unknown_category` if it has no other fault. Names are
  compared byte for byte.
- **What doesn't count uses up neither the cap nor the limit.** Each open period has its own
  allowance, and a limit may exceed the cap. For no limit, leave `limit` out, or give it `no_limit`,
  which is an `i128` that's larger than any `Int`.
- **The error of a sum grows with the number of categories.** Each has as much noise as the same
  plan without categories, so the sum of n has √n times the error of one. That goes for `estimate`
  too, which sums them all.
- **Check categories from outside** with `CategoryName.of(text)`, `Limit.of(number)` and
  `Categories.of(list)`. They return none for an empty name, a limit below 1 and a repeated name.
  Say what happens then, as in `limit: Limit.of(number) else fail BadSetting {}`, or it won't
  compile.
- **Under `must only panic explicitly`,** you can write out a list of up to 100 categories. Make a
  longer one a `const`, or pass it through `Categories.of`.

## Extending a run
Call `run.extend(periods)` at any time, as often as you need, and then save the run. The same number
of periods changes nothing, and a smaller one fails with `:shorter_horizon`. Nobody gets a fresh
cap, the one epsilon covers the longer run, and the earlier periods keep their answers and errors.

```stet
import privacy/totals { Plan, Run }

fn main() {
  var run = Run.new(Plan { periods: 28, cap: 10, epsilon: 1 })
  for day in 0..28 { run.close(day, () => Random.bytes(8).load_le64(0)) }

  run.extend(365)
  for user in 0..5000 { _ = run.add("user {user}", 28) }
  run.close(28, () => Random.bytes(8).load_le64(0))

  // This is 5,000 give or take 141, and the whole year's error will be 348.
  so_far = run.estimate(0, 29)
  Console.print("{so_far.total}, give or take {so_far.standard_error.to_fixed(0)}")
  Console.print(run.plan.standard_error(0, run.plan.periods).to_fixed(0))
}
```

- **Later periods get more noise.** Their levels go up by one at each power of two above the
  original horizon. Here one day's error is 71 up to day 31, and rises to 127 from day 256. A plan
  of 365 periods has 127 throughout.
- **A total from period 0 can have more error than if the run had been planned that long,** since it
  takes one more block for each of those powers of two. Here the year's is 348 against 312. For 28
  periods extended to 256, it's 199 against 127. No other range has more.
- **Ask `run.plan` for errors,** and not a new `Plan` with the same number of periods.
- **Write a new plan for a new run.** One that's copied from an extended run keeps that run's noise,
  even if you change its `periods`.

## What's proved
The privacy guarantee itself isn't proved, since the proofs stop short of probability. The rules
below are proved for any plan, any calls and any bits. They say nothing of a call that runs out of
memory or whose `random_bits` panics, and those about draws assume that `random_bits` doesn't itself
close a run. Where a rule leaves out one person, all the other calls stay the same.

**Each person's influence is capped.**
- A contribution to an open period counts in that period and its own category, up to what's left of
  the cap and the limit.
- Leaving out one person changes the capped total of any range, over all categories, by no more than
  the cap. It changes a category's total for one period by no more than its limit.
- No call that edits a run moves its horizon earlier, changes its cap, epsilon, categories or a
  closed block, or gives anyone back some of the cap or of an open period's limit.

**Answers are right, and never change.**
- An answer is the capped total of just its own periods and categories, plus the noise of the blocks
  that make it up. It stays the same after any further contributions, closes, extensions and
  restarts.
- A breakdown lists every category in the plan's order, and the total of any of them is exactly the
  sum of their lines. All the categories close together.
- The stated error counts one draw for each block of each category in the sum, at that block's
  scale. The figure for one draw is only tested.

**Refusals give nothing away.**
- A question is answered exactly when its range runs forward, all of its periods have closed and all
  of its names are in the plan. No period beyond the horizon can be added to, closed or asked about.
- Apart from `:not_random`, the reason for refusing a contribution, a close or a question depends
  only on its arguments, the plan and how many periods have closed.
- Those two rules have one exception. A question that sums more than 524,288 categories fails with
  `:damaged` if their noisy totals overflow an `i128`. On paper, only rigged bits or a forged save
  could bring that about.
- An extension is refused exactly when it's shorter, and the new periods start open and empty.
- A refused `add`, `close` or `extend` changes nothing.

**The noise is drawn as the method requires.**
- Each block of each category gets a draw of its own as it closes, at a scale of exactly
  cap × levels / epsilon. In an extended run, a block takes the levels of its last period.
- Take how far leaving out one person changes each block's capped total, and divide it by that
  block's scale. Over all the categories, and however the run is extended, these add up to no more
  than epsilon.
- The sampler takes each step of its algorithm exactly, and never trims a value or draws again
  because it's large. Each word that it reads comes unchanged from its own call of `random_bits`.
- No period closes unless the sampler has read two words that differ. The earliest open period only
  fails to close if it hasn't, or if one of the sampler's loops has run for 1,000 rounds. The
  sampler is given no contributions.

**A save keeps the run, and not its history.**
- Restoring a save from this version gives the same run, apart from the order of its records.
- Two runs give the same save, byte for byte, if they have the same plan and noisy totals, and the
  same records in any order. Those are the exact totals, and what each person has spent of the cap
  and of each open period's limits.
- Once a period closes, the run drops its record of who used that period's limits. That doesn't make
  a save anonymous.
- No call panics and no sum wraps round, whatever bytes the run was restored from. A save is only
  accepted if its exact totals add up to what its contributors have spent.

The laws about whole runs are in proved.stet, and the sampler's steps are in noise.stet.

## What's only tested
- **The privacy guarantee rests on published work.** Canonne, Kamath and Steinke (2020) show that
  the sampler's steps give discrete Laplace noise, and Dwork, Naor, Pitassi and Rothblum (2010) that
  such noise hides a person. Tests compare the noise with its formula, measure that the best attack
  on a small run gains a factor of about e^epsilon, and add up what an extended run's answers spend.
- **Refused bits are a tiny exception to that guarantee,** and a negligible one unless epsilon is in
  the hundreds. By a calculation on paper, fair bits make a close give up less than once in 2^540
  for each category, and are all the same at most once in 2^512. Tests lead draws out to 1,000 times
  the scale, past which a draw gives up. They also check that a close asks for the same words
  whatever was contributed.
- **The size of the error is measured** over thousands of runs, with categories and with extensions,
  and one draw's figure is compared with the distribution's. How an extended plan's errors compare
  with those of other plans is only tested.
- **Earlier saves restore, and damaged ones are refused.** The checksum catches accidents, and not
  tampering, so a forged save whose numbers agree is accepted. That a contribution which counts for
  nothing leaves no record is only tested too.
- **Misuse doesn't compile.** Scripts show that an importer can't copy or print a run, read its
  exact totals, change its plan or hand it ready-made noise, and that a bad limit starts no run.
  Others check that no new call exposes exact totals, though they can't stop an edit that also
  loosens them.
- **The examples above can be released,** and the first one runs as shown.

Memory grows with the contributors, the closed periods × the categories, and the users of each open
period's limits, and not with the horizon. Ten million contributions from five million people over a
million periods took about 10 seconds and 550 MB. A million categories over two periods, with seeded
bits, took 3 seconds and 1.3 GB.

To change the package, start with CONTRIBUTING.md.
