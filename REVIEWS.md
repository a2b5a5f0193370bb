# Reviews

## 2027-01-08, at d2cd874
**No bug was found.**

### What was tried
All of it ran in built programs that import the package.
- 800,000 random calls against a separate model in Python, with its own sampler, blocks and errors.
  They mixed `add`, `close`, `extend`, restarts and the run's three questions, across powers of two,
  with the smallest and largest numbers, and with empty, NUL and look-alike names. Every total,
  error and refusal agreed.
- 1,000 saves from five earlier commits, back to the first version. Each restored, gave the answers
  that its own version went on to give, and extended like a run that today's version began.
- A save cut at every length, doubled, and with each bit flipped: all were refused. With each byte
  set to every value and the checksum mended, nothing panicked.
- Twelve ways for an importer to copy a run, look inside it or edit its plan: none compiled.
- README.md's three examples and its figures for an extended run. Over 5,000 runs extended from 3
  periods to 70, with real bits, the whole total's error was 0.99 of the stated one.
- Times with 50,000 categories, a million open periods and 100,000 extensions. Only item 5 was slow.

### For the owner to decide
1. **A save can still show who used a closed period's limit.** Take 3 periods, cap 5, and "view"
   with a limit of 1. Ann, Bo and Cy add 1 in periods 0, 1 and 2, and all three close. The save
   lists ann, bo, cy, with 1 spent each, and exact running totals of 1, 2, 3. Had Cy come first, it
   would list cy, ann, bo. So the order gives away each person's period. The ticket on categories
   asked that the run "no longer keeps who used its limits". The allowances are dropped, and a save
   is meant to be as private as the raw data, so this isn't counted as a bug. It matters if a
   service deletes its raw data and keeps the save. Should the order be hidden?
2. **An upgrade can't be rolled back.** All five earlier commits refuse today's save of a run that
   was never extended, and call it `:damaged`. A service that then goes back to an older save falls
   into item 3. README.md says that they can't read it. Is that acceptable?
3. **Two slips by a caller give away exact totals, with no refusal.** README.md warns of both, and
   you've already ruled out spotting the first.
   - Making a generator from the same secret seed for each close. With 365 periods, cap 5, epsilon 1
     and seven people in period 1, `estimate(1, 2)` less `estimate(0, 1)` was exactly 7.
   - Closing a period again from an older save. It gets new noise each time, and 100,000 such
     answers averaged 6.8 for a true 7, where one has an error of 71.
4. **An extended run's plan carries its noise into plans made from it.** Extend 28 periods (cap 10,
   epsilon 1), and start the next pilot from `Plan { ..run.plan, periods: 7 }`. A day's error is 71,
   where a new 7-period plan has 42, because `original_periods` comes along. The error is stated
   truly, and no privacy is lost. Should `original_periods` above `periods` be refused?
5. **`plan.standard_error_of` takes time for every category in the plan, even to answer for one.**
   Asking it about each category in turn took 0.6 s for 5,000, 10 s for 20,000 and 74 s for 50,000,
   where `run.estimate_of` took 0.02 s for the last. All categories have the same error, so one call
   is enough, and this isn't counted as a bug.

## 2027-01-08, at e76a959
**No bug was found.** The code is the same as above, so this review looked where that one didn't.

### What was tried
- A separate project that gets the package by `stet add`, and is then tested and released. The
  package's own `stet release` passes too.
- 21 spellings of epsilon through `Millionths.read` and `Epsilon.of`. None was rounded or wrapped.
  Each that was accepted closed and restored with the smallest and largest cap, limit and horizon.
- 500 random, extended runs with categories, as native code, JavaScript and Wasm. Checksums of all
  their saves, totals and errors' bits were the same on each.
- Four cores that add to, extend, close and restore one run through a locked port. Each of 200
  periods closed once, and the total was the 253,250 that the caps allow.
- A save of 4.4 GB, which restored with its answer and its last contributor's spent cap.
- A million keys or open periods in patterns that upset a weak hash: under a second for each. A year
  of 5,000 categories, with 20,000 contributions, an extension and a breakdown each day: 8 s.
- Memory with 20,000 people a period, and as many empty and refused contributions under new keys.
  It peaked at 14 MB over both 20 periods and 2,000.
- README.md's odds of an answer beyond three standard errors, from the exact distribution. The worst
  found were 2.2 in 100 at scales from 1 to 5, and 10.2 in 100 below 1, which agree with it.
- 14 ways for an importer to look inside, copy or edit a run, such as `trace`, JSON, `Frozen`, a
  spec function in a contract and importing the ledger. Only `trace` compiled, and it shows just the
  plan.

### For the owner to decide
1. **A bad limit can silently become no limit.** README.md says to check one with `Limit.of`, which
   returns none below 1. But none is also how a category says that it has no limit, so
   `Category { name: "view", limit: Limit.of(n) }` compiles with no warning. With cap 5, Ann adds 9.
   If n is 1, then 1 counts, but if n is 0 or -1, the run starts and 5 count. The cap and the privacy
   still hold, and a caller who tests for none finds out, so this isn't counted as a bug. Should
   README.md show `Limit.of(n) else fail …`, and warn of this?
2. **Fresh, secret bits that don't fill the word can expose a person, with no refusal.** Take 365
   periods, cap 5 and epsilon 1, and close period 0 in 200,000 runs with Ann's 1 and as many without.
   - With one byte a call, `() => Random.bytes(8)[0]`, which is widened to a `u64` unasked, 34% of
     the answers with Ann never came up without her. With full words it's under 0.1%. The measured
     error is 63.3 against the stated 63.6, so a service that checked that wouldn't notice.
   - With one bit a call, `() => u64(Random.below(2))`, every answer showed whether she was there.

   You've ruled out spotting poor bits. But only the comment on `Run.close` says that all 64 have to
   be random. Should README.md's "What you have to do" say so too?
3. **Bits that stick partway through a close give away the later categories.** Take 28 periods, cap
   10, epsilon 1 and 20 categories, with k people in category k. Close period 0 with 100 proper words
   and then 12345 over and over. It succeeded in all five tries, and the last twelve lines were -18,
   -17, … -7 each time, so their differences are exact. It follows from your rule that a close's
   words are judged together, which README.md states. Should each category's be judged alone?
4. **README.md's example of categories can't be released under `must only panic explicitly`.** The
   prover can't tell that "view" and "export" meet the `where` of `Categories`. It releases without
   that line, or with `Categories.of([…]) else panic(…)`. Is that worth a line in README.md?
5. **Saving after every close, as README.md requires, takes time with the square of the periods,**
   since each save is the whole run. With one new person a period, 8,760 periods took 1.2 s, and
   35,040 took 18 s and made 9.2 GB of saves in all. The last save took only 1 ms, so it matters just
   for a backfill, which can close many periods and save once before it publishes.
