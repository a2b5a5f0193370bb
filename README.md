# totals
Publishes running totals, such as daily usage, without exposing whether any one person took part.

It caps each contributor, keeps totals over blocks of 1, 2, 4, … periods, and adds whole-number
noise to each block once, as it closes. This is the binary tree method of differential privacy. An
answer is the sum of a few blocks, so its error grows slowly with the range, and you can ask as
often as you like.

## Using it
Add this folder to your program with `stet add PATH privacy/totals`.

```stet
import privacy/totals { Plan, Run }

fn main() {
  var run = Run.new(Plan { periods: 365, cap: 5, epsilon: 1 })
  for day in 0..7 {
    for user in 0..1000 { _ = run.add("user {user}", day) }
    run.close(day, () => Random.bytes(8).load_le64(0))
  }

  // Each user reached the cap on the fifth day, so this is 5,000 give or take 110.
  week = run.estimate(0, 7)
  Console.print("{week.total}, give or take {week.standard_error.to_fixed(0)}")
}
```

demo/main.stet is a longer example. Build it with `stet build demo/main.stet -o tmp/demo`.

A `Plan` is fixed for the whole run, except that the run can be extended. Choose it without looking
at the data. Each number has to be above 0, so check one from outside with `Periods.of`, `Cap.of` or
`Epsilon.of`. `Millionths.read` turns text into a number for the last.

| Field | What it is |
|-|-|
| `periods` | The horizon. Periods are numbered from 0 to `periods - 1`. |
| `cap` | The most that one contributor can add, over all categories and periods together. |
| `epsilon` | The privacy budget, to six decimal places. Any set of answers is at most e^epsilon times as likely with one contributor as without them, and the other way round. |
| `categories` | An optional list of what to break the totals down by. See "Categories". |
| `original_periods` | Leave this out. `extend` sets it to the horizon that the run began with. |

| Call | What it does |
|-|-|
| `Run.new(plan)` | Starts a run with every period open. |
| `run.add(contributor, period, amount = 1, category = none)` | Adds to any open period as much as the contributor's cap and the category's limit both have room for, and returns how much that was. |
| `run.close(period, random_bits)` | Closes the earliest open period, in every category. Each call of `random_bits` returns a `u64`. |
| `run.extend(periods)` | Moves the horizon later, to that many periods in all. See "Extending a run". |
| `run.closed()` | Returns how many periods have closed. |
| `run.estimate(start, end)` | Returns the noisy `total` and the `standard_error` of the closed periods from `start` up to but not including `end`, over all categories. The total is an `i128`, and noise can make it negative. |
| `run.estimate_of(chosen, start, end)` | Returns the same for a list of categories' names. A name given twice counts once, and an empty list gives 0 with no error. |
| `run.breakdown(start, end)` | Returns every category's `name`, `total` and `standard_error`, in the plan's order. It's empty if the plan has none. |
| `plan.standard_error(start, end)`, `plan.standard_error_of(chosen, start, end)` | Return those errors before there's any data, to help you choose a plan. |
| `run.save()`, `Run.restore(bytes)` | Carry a run across a restart. Earlier saves still restore, but don't count on an earlier version to read a later one's. |

A call that's refused fails with a `Refusal`, such as `:still_open` or `:beyond_horizon`, and
changes nothing.

**Bits that repeat one word are refused.** If every word that a close reads is the same, as with
`() => word`, it fails with `:not_random`, and you can then close that period with proper bits. The
other refusals come first. Any two words that differ, in any of the categories' draws, are enough to
pass this check. A close also fails with `:not_random` where stuck bits would otherwise hang it. By
a calculation on paper, fair bits are refused, for either reason, in less than one close in 2^500.

**The error.** Each block's noise is discrete Laplace, with a scale of cap × levels / epsilon, where
levels is 1 + ⌊log₂ periods⌋. At a scale of 1 or more, the standard error is about 1.4 × that scale
× √(blocks in the range), and up to 3 answers in 100 are more than three of those from the capped
total. At a smaller scale it can be 1 in 10. The error doesn't cover what the cap dropped.

## Extending a run
`run.extend(periods)` takes the new number of periods in all. The same number changes nothing, and a
smaller one fails with `:shorter_horizon`. Call it at any time, as often as you need, and then save
the run. Nobody gets a fresh cap, and the one epsilon covers the longer run.

```stet
import privacy/totals { Plan, Run }

fn main() {
  var run = Run.new(Plan { periods: 28, cap: 10, epsilon: 1 })
  for day in 0..28 { run.close(day, () => Random.bytes(8).load_le64(0)) }

  run.extend(365)
  for user in 0..5000 { _ = run.add("user {user}", 28) }
  run.close(28, () => Random.bytes(8).load_le64(0))

  // This is 5,000 give or take 141, and the whole year's error will be 348.
  so_far = run.estimate(0, 29)
  Console.print("{so_far.total}, give or take {so_far.standard_error.to_fixed(0)}")
  Console.print(run.plan.standard_error(0, run.plan.periods).to_fixed(0))
}
```

- **The earlier periods keep their answers and their errors.**
- **Later periods get more noise.** Their levels go up by one at each power of two above the
  original horizon. Here one day's error is 71 up to day 31, 85 from day 32, 99 from day 64, 113
  from day 128 and 127 from day 256. A plan of 365 periods has 127 throughout.
- **A total from period 0 can have more error than if the run had been planned that long,** since it
  takes one more block for each of those powers of two. Here the year's is 348 against 312. For 28
  periods extended to 256, it's 199 against 127. No other range has more.
- **Ask `run.plan` for errors,** and not a new `Plan` with the same number of periods.
- **Write a new plan for a new run.** One that's copied from an extended run keeps that run's noise,
  even if you change its `periods`.

## Categories
A plan may list categories, such as features or countries. They share one cap and one epsilon. A
category's `limit` is the most that one contributor can add to it in one period, so that a busy one
doesn't use up the cap. This counts each person once a day in each feature:

```stet
import privacy/totals { Category, Plan, Run }

fn main() {
  var run = Run.new(Plan {
    periods: 28,
    cap: 10,
    epsilon: 1,
    categories: [Category { name: "view", limit: 1 }, Category { name: "export", limit: 1 }],
  })

  for user in 0..5000 {
    for _ in 0..20 { _ = run.add("user {user}", 0, category: "view") }
    if user % 5 == 0 { _ = run.add("user {user}", 0, category: "export") }
  }

  run.close(0, () => Random.bytes(8).load_le64(0))

  // This is 5,000 for view and 1,000 for export, each give or take 71.
  for line in run.breakdown(0, 1) {
    Console.print("{line.name}: {line.total}, give or take {line.standard_error.to_fixed(0)}")
  }
}
```

- **Each contribution names a category,** if the plan has any. One that doesn't, and any call with a
  name that isn't in the plan, fails with `:unknown_category`. The other refusals come first. Names
  are compared byte for byte.
- **What doesn't count uses up neither the cap nor the limit.** Each open period has its own
  allowance, and a limit may exceed the cap.
- **The error of a sum grows with the number of categories.** Each has its own noise, as large as
  in the same plan without categories, so the sum of four has twice the error of one, and the sum of
  n has √n times as much. That goes for `estimate` too, which sums them all.
- **The error doesn't cover what a limit dropped.**
- **Check categories from outside** with `CategoryName.of(text)`, `Limit.of(number)` and
  `Categories.of(list)`. They return none for an empty name, a limit below 1 and a repeated name,
  which no plan can hold. Say what happens then, as in
  `Category { name: "view", limit: Limit.of(number) else fail BadSetting {} }`. Without the `else`,
  that doesn't compile.
- **Under `must only panic explicitly`,** a list of up to 100 categories can be written out as above.
  Make a longer one a `const`, or pass it through `Categories.of`.
- **For no limit,** leave `limit` out, or give it the constant `no_limit`. The field is an `i128`,
  and `no_limit` is larger than any `Int`.

## What you have to do
- **Supply secret, fresh bits,** as the example does. Anyone who can guess them can subtract the
  noise, so don't use the `random` package or a fixed seed. The package can't tell whether bits are
  random, and doesn't try to spot a fixed seed, a short cycle or words that an earlier close used.
- **Make all 64 bits of every word random.** A smaller number, such as one fresh, secret byte, is
  widened to a `u64` and accepted. The error then looks right, but the noise skips values, so an
  answer can show that someone took part. With 365 periods, cap 5 and epsilon 1, a third did.
- **Don't let the bits stick partway through a close.** That's accepted as long as any two words
  differed. The blocks that are drawn after it get the same noise, so subtracting one answer from
  another can give an exact total, with or without categories. If your source fails, stop with a
  panic, and never return its last word or a default.
- **Draw a new word in each call of `random_bits`, and never run out.** A block takes some 20 words,
  but larger noise takes more, so a fixed supply would favor the draws with little noise.
- **Keep epsilon small.** Any value above 0 is accepted, so that a service can test itself on exact
  totals, but a plan with a very large one hides nothing. Once epsilon is 5 × cap × levels, 98
  blocks in 100 have no noise at all, and from 1,000 × cap × levels none has any.
- **Choose the categories without looking at the data.** A breakdown lists them all, so a name
  that's there because someone used it gives that away.
- **Give each person one key.** Keys are compared byte for byte, and each has its own cap.
- **Publish only estimates and breakdowns.** What `add` returns, what `save` returns and how long
  any call takes aren't protected. Close periods and extend the run on a schedule that doesn't
  depend on the data.
- **Keep a save as private as the raw data.** It doesn't show the order in which contributions came.
  But it has everyone's key, what each has spent and the exact totals, and those can still show who
  took part in a closed period. A save from an earlier version does show the order, so restore it,
  save again and delete the old one.
- **Close each period once.** Store `run.save()` after a close and before you publish from that
  period, and carry on only from the latest save, in one process. Closing a period again from an
  older save, or starting a second run on the same data, spends epsilon again. Each save is the
  whole run, so a backfill can close many periods and save once, before it publishes.

## What's proved
These hold for any plan, any calls and any bits. The privacy guarantee itself isn't among them: see
"What's only tested". They say nothing of a call that runs out of memory or whose `random_bits`
panics, and those about draws assume that `random_bits` doesn't itself close a run. Where a rule
leaves out one person, all the other calls stay the same, including each `close`, `extend` and
restart.

**Totals and answers**
- A contribution to an open period counts in that period and its own category, up to what's left of
  its contributor's cap and of their limit there.
- Leaving out one person changes the capped total of any range, over all categories, by no more than
  the cap. It changes a category's total for one period by no more than its limit.
- Once a range has been answered, it gives the same answers after any further `add`, `close` and
  `extend` calls and restarts.
- No call that edits a run moves its horizon earlier, changes its cap, epsilon, categories or a
  closed block, or gives anyone back some of the cap or of an open period's limit.
- An extension is refused exactly when it's shorter, and otherwise the plan shows its number. The
  same number changes nothing. The new periods start open and empty.
- A question is answered exactly when its range runs forward, all of its periods have closed and all
  of its names are in the plan. No period beyond the horizon can be added to, closed or asked about.
- Apart from `:not_random`, the reason why a contribution, a close or a question is refused depends
  only on its arguments, the plan and how many periods have closed, and never on earlier
  contributions.
- The two rules above have one exception. A question that sums more than 524,288 categories fails
  with `:damaged` if their noisy totals overflow an `i128`. On paper, only rigged bits or a forged
  save could bring that about.
- An answer is the capped total of just its own periods and categories, plus the noise of the blocks
  that make it up.
- A breakdown lists every category in the plan's order, and the total of any of them is exactly the
  sum of their lines.
- A refused `add`, `close` or `extend` changes nothing.
- Restoring a save from this version gives the same run, apart from the order of its records. It has
  the same horizon, and everyone has as much left of their cap and limits. Saves from earlier
  versions are only tested.
- Two runs give the same save, byte for byte, if they have the same plan and noisy totals, and the
  same records in any order. Those are the exact totals, and what each person has spent of the cap
  and of each open period's limits. That a contribution which counts for nothing leaves no record is
  only tested.
- All the categories close together.
- Once a period closes, the run drops its record of who used that period's limits. That doesn't
  make a save anonymous: see "What you have to do".
- No call panics and no sum wraps round, whatever bytes the run was restored from. A save is only
  accepted if its exact totals add up to what its contributors have spent.

**The noise**
- Each block of each category gets a draw of its own as it closes, at a scale of exactly
  cap × levels / epsilon. In an extended run, a block takes the levels of its last period.
- One epsilon covers all the categories, however the run is extended, in this sense. Take how far
  leaving out one person changes each block's capped total, and divide it by that block's scale.
  These add up to no more than epsilon.
- Each word that the sampler reads comes from a call of `random_bits` of its own, unchanged.
- No public method closes a period unless the sampler has read two words that differ.
- The sampler takes each step of its algorithm exactly, at every scale, and never trims a value or
  draws again because it's large.
- The earliest open period only fails to close if one of the sampler's loops has run for 1,000
  rounds, or every word that it read was the same. The sampler is given the plan's scale and the
  caller's bits, and no contributions.
- The stated error is √(blocks in the range × categories in the sum) × the figure for one draw,
  where a plan without categories counts as one. If an extension gave any of those blocks a larger
  scale, it's √(categories in the sum × the sum of the blocks' variances). One draw's figure and
  variance are only tested.

The laws about whole runs are in proved.stet, and the sampler's steps are in noise.stet.

## What's only tested
- **The proofs stop short of probability, so the privacy guarantee itself isn't proved here.** That
  the sampler's steps give discrete Laplace noise is from Canonne, Kamath and Steinke (2020), and
  that such noise hides a person is the usual argument (Dwork, Naor, Pitassi and Rothblum, 2010).
  Tests compare the noise with its formula, measure it early and late in a run of 65,536 periods,
  and measure that the best attack on a small run gains a factor of about e^epsilon, with or without
  categories. For extended runs, a test adds up what the answers that hold each period spend.
- **The far tail** is tested with chosen bits, which lead draws to values of either sign out to
  1,000 times the scale. A draw gives up after 1,000 rounds rather than go further. By a
  calculation on paper, fair bits make a close give up less than once in 2^540 for each category. A
  close that doesn't give up reads at least nine words, so fair ones are all the same at most once
  in 2^512. These refusals are an exception to the e^epsilon bound, though a negligible one unless
  epsilon is in the hundreds.
- **The standard error.** One draw's figure is compared with the distribution's, from tiny scales to
  the largest. The count of blocks is compared with a separate count for every range of a year, and
  the real error is measured over a thousand year-long runs and thousands of week-long ones. So
  is that of sums and differences of 20 categories, and of every range of a short, extended run. How
  an extended plan's errors compare with those of other plans is only tested.
- **Saves.** Tests show that saves from earlier versions still restore, and that a damaged one is
  refused. The checksum catches accidents, and not tampering: a forged save whose numbers agree is
  accepted. Generated histories that end with the same totals and spending are compared for the same
  save.
- **Misuse.** test/misuse.sh shows that the compiler won't let an importer copy or print a run, read
  its ledger, change its plan or hand it ready-made noise. test/bad_limits.sh tries seven ways from
  a setting to a limit, and none starts a run on a bad setting.
- **The examples.** slow/readme.sh releases each in a new program with `must only panic explicitly`.
  Run it by hand, from this folder, since it can take two minutes.

Memory grows with the contributors, the closed periods × the categories, and the users of each open
period's limits, and not with the horizon. Ten million contributions from five million people over a
million periods took about 10 seconds and 550 MB, most of that time in getting random bits and
drawing noise. A million categories over two periods, with a restart and seeded bits, took 3 seconds
and 1.3 GB.

## If you add a call
Apart from `add` and `save`, no call may tell its caller anything about the contributions but noisy
totals of closed periods. Two checks keep a new call from doing so, under any name, and
test/leaks.sh tries 16 such edits against them.

- **The compiler** refuses any public call in totals.stet that reaches an exact total, open or
  closed, or what a contributor has used of the cap or a limit, through today's methods of the
  ledger or `bytes.encode`, unless it goes through `add`, `close`, `save` or `restore`. The last
  reads totals only to check the save that it's given.
- **test/interface.sh** fails on any change to the calls, types and fields that an importer can use.
  That covers the other routes, such as a new method of the ledger, a comparison of two ledgers, or
  a call that passes on something from `add` or `save`. It can't tell a leak from a harmless call,
  so whoever adds a line to its list has to judge that.

Neither follows the data inside those four calls. What today's calls return is covered by the claims
above, and that `close` asks for the same words whatever was contributed is only tested.
Nothing stops an edit that also loosens these checks, or a caller who knows the bits from
subtracting the noise.
