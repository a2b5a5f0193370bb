# Reviews

## 2027-01-08, at d2cd874
**No bug was found.**

### What was tried
All of it ran in built programs that import the package.
- 800,000 random calls against a separate model in Python, with its own sampler, blocks and errors.
  They mixed `add`, `close`, `extend`, restarts and the run's three questions, across powers of two,
  with the smallest and largest numbers, and with empty, NUL and look-alike names. Every total,
  error and refusal agreed.
- 1,000 saves from five earlier commits, back to the first version. Each restored, gave the answers
  that its own version went on to give, and extended like a run that today's version began.
- A save cut at every length, doubled, and with each bit flipped: all were refused. With each byte
  set to every value and the checksum mended, nothing panicked.
- Twelve ways for an importer to copy a run, look inside it or edit its plan: none compiled.
- README.md's three examples and its figures for an extended run. Over 5,000 runs extended from 3
  periods to 70, with real bits, the whole total's error was 0.99 of the stated one.
- Times with 50,000 categories, a million open periods and 100,000 extensions. Only item 5 was slow.

### For the owner to decide
1. **A save can still show who used a closed period's limit.** Take 3 periods, cap 5, and "view"
   with a limit of 1. Ann, Bo and Cy add 1 in periods 0, 1 and 2, and all three close. The save
   lists ann, bo, cy, with 1 spent each, and exact running totals of 1, 2, 3. Had Cy come first, it
   would list cy, ann, bo. So the order gives away each person's period. The ticket on categories
   asked that the run "no longer keeps who used its limits". The allowances are dropped, and a save
   is meant to be as private as the raw data, so this isn't counted as a bug. It matters if a
   service deletes its raw data and keeps the save. Should the order be hidden?
2. **An upgrade can't be rolled back.** All five earlier commits refuse today's save of a run that
   was never extended, and call it `:damaged`. A service that then goes back to an older save falls
   into item 3. README.md says that they can't read it. Is that acceptable?
3. **Two slips by a caller give away exact totals, with no refusal.** README.md warns of both, and
   you've already ruled out spotting the first.
   - Making a generator from the same secret seed for each close. With 365 periods, cap 5, epsilon 1
     and seven people in period 1, `estimate(1, 2)` less `estimate(0, 1)` was exactly 7.
   - Closing a period again from an older save. It gets new noise each time, and 100,000 such
     answers averaged 6.8 for a true 7, where one has an error of 71.
4. **An extended run's plan carries its noise into plans made from it.** Extend 28 periods (cap 10,
   epsilon 1), and start the next pilot from `Plan { ..run.plan, periods: 7 }`. A day's error is 71,
   where a new 7-period plan has 42, because `original_periods` comes along. The error is stated
   truly, and no privacy is lost. Should `original_periods` above `periods` be refused?
5. **`plan.standard_error_of` takes time for every category in the plan, even to answer for one.**
   Asking it about each category in turn took 0.6 s for 5,000, 10 s for 20,000 and 74 s for 50,000,
   where `run.estimate_of` took 0.02 s for the last. All categories have the same error, so one call
   is enough, and this isn't counted as a bug.
