// Compares a Run with a plain list of contributions, over generated calls.

import random
import totals { Estimate, Plan, Run }

type Person = ann | bo | cy
type Small = Int where -1 <= it <= 13
type Step = add(Person, Small, Small) | close(Small) | close_next | restart
type Horizon = Int where 1 <= it <= 12
type SmallCap = Int where 1 <= it <= 9

data Entry { person: Person, period: Int, amount: Int }
type Model { plan: Plan, entries: List<Entry> = [], closed: Int = 0 }

// Counts a unit at a time, until the person has reached the cap.
fn Model.add(edit self, person: Person, period: Int, amount: Int) -> Int? {
  if period < @closed or period >= @plan.periods or amount < 0 { return none }
  earlier = @entries.filter(entry => entry.person == person).sum(entry => entry.amount)
  var counted = 0
  while counted < amount and earlier + counted < @plan.cap { counted += 1 }
  @entries.push(Entry { person, period, amount: counted })
  counted
}

fn Model.close(edit self, period: Int) -> Bool {
  if period != @closed or period >= @plan.periods { return false }
  @closed += 1
  true
}

fn Model.total(self, start: Int, end: Int) -> Int? {
  if start < 0 or start > end or end > @closed { return none }
  @entries.filter(entry => start <= entry.period < end).sum(entry => entry.amount)
}

fn try_add(edit run: Run, person: Person, period: Int, amount: Int) -> Int? {
  run.add(person.name, period, amount) catch _ { return none }
}

fn try_close(edit run: Run, period: Int, edit rng: random.Rng) -> Bool {
  run.close(period, () => rng.next()) catch _ { return false }
  true
}

fn try_estimate(run: Run, start: Int, end: Int) -> Estimate? {
  run.estimate(start, end) catch _ { return none }
}

// A run with the same bits and no contributions has the same noise, so the difference is exact.
fn expect_agreement(plan: Plan, steps: [Step], seed: Int) {
  var model = Model { plan }, first_answers = Map<(Int, Int), Estimate>()
  var run = Run.new(plan), rng = random.new(seed)
  var empty = Run.new(plan), same_rng = random.new(seed)
  for step in steps {
    if step is :add(person, period, amount) {
      expect try_add(edit run, person, period, amount) == model.add(person, period, amount)
    } else if step is :restart {
      run = Run.restore(run.save())
    } else {
      period = if step is :close(chosen) { chosen } else { model.closed }
      expect try_close(edit run, period, edit rng) == model.close(period)
      _ = try_close(edit empty, period, edit same_rng)
    }

    for start in -1..=13 {
      for end in -1..=13 {
        answer = try_estimate(run, start, end)
        exact = model.total(start, end)
        expect (answer is none) == (exact is none)
        if answer is some(estimate) and exact is some(total) {
          expect estimate.total == total + empty.estimate(start, end).total
          expect estimate == first_answers.get_or_insert((start, end), estimate)
        }
      }
    }
  }
}

test "every answer is the model's total plus noise that ignores the data, and never changes" (
  periods: Horizon,
  cap: SmallCap,
  steps: List<Step>,
  seed: Int,
) {
  to_the_end = List.filled(periods, Step.close_next)
  expect_agreement(Plan { periods, cap, epsilon: 1 }, steps + to_the_end, seed)
}

test "the same holds when every period is busy" (seed: Int) {
  var rng = random.new(seed), steps = List<Step>()
  for period in 0..12 {
    for person in Person.all {
      steps.push(:add(person, rng.between(period, 12), rng.between(0, 4)))
    }

    steps.push(:close_next)
    if rng.chance(0.25) { steps.push(:restart) }
  }

  expect_agreement(Plan { periods: 12, cap: 15, epsilon: 0.5 }, steps, seed)
}
