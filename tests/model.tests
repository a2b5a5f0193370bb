// Compares a Run with a plain list of contributions, over generated calls.

import random
import totals { Categories, Category, Estimate, Plan, Run, no_limit }

type Person = ann | bo | cy
type Feature = view | download | share
type Small = Int where -1 <= it <= 13

type Step =
  | add(Person, Feature?, Small, Small)
  | close(Small)
  | close_next
  | restart
  | extend(Small)

type Horizon = Int where 1 <= it <= 12
type SmallCap = Int where 1 <= it <= 9
type SmallLimit = Int where 1 <= it <= 4

data Entry { person: Person, name: Text?, period: Int, amount: Int }
type Model { plan: Plan, entries: List<Entry> = [], closed: Int = 0 }

// Counts a unit at a time, until the person has reached the cap or the limit.
fn Model.add(edit self, person: Person, name: Text?, period: Int, amount: Int) -> Int? {
  if period < @closed or period >= @plan.periods or amount < 0 { return none }
  category = @plan.categories.first_where(listed => listed.name == name)
  if category is none and (name is not none or @plan.categories.size > 0) { return none }

  theirs = @entries.filter(entry => entry.person == person)
  earlier = theirs.sum(entry => entry.amount)
  here =
    theirs.filter(entry => entry.name == name and entry.period == period).sum(entry => entry.amount)
  var counted = 0
  while counted < amount and earlier + counted < @plan.cap {
    if category?.limit is some(limit) and here + counted >= limit { break }
    counted += 1
  }

  @entries.push(Entry { person, name, period, amount: counted })
  counted
}

fn Model.close(edit self, period: Int) -> Bool {
  if period != @closed or period >= @plan.periods { return false }
  @closed += 1
  true
}

fn Model.extend(edit self, periods: Int) -> Bool {
  if periods < @plan.periods { return false }
  @plan.periods = periods
  true
}

fn Model.total(self, start: Int, end: Int) -> Int? {
  if start < 0 or start > end or end > @closed { return none }
  @entries.filter(entry => start <= entry.period < end).sum(entry => entry.amount)
}

fn Model.total_of(self, name: Str, start: Int, end: Int) -> Int {
  @entries
    .filter(entry => entry.name == name and start <= entry.period < end)
    .sum(entry => entry.amount)
}

fn try_add(edit run: Run, person: Person, name: Text?, period: Int, amount: Int) -> Int? {
  run.add(person.name, period, amount, name) catch _ { return none }
}

fn try_close(edit run: Run, period: Int, edit rng: random.Rng) -> Bool {
  run.close(period, () => rng.next()) catch _ { return false }
  true
}

fn try_extend(edit run: Run, periods: Int) -> Bool {
  run.extend(periods) catch _ { return false }
  true
}

fn try_estimate(run: Run, start: Int, end: Int) -> Estimate? {
  run.estimate(start, end) catch _ { return none }
}

fn expect_same_breakdown(run: Run, empty: Run, model: Model, start: Int, end: Int) {
  (lines, noises) = (run.breakdown(start, end), empty.breakdown(start, end))
  expect lines.size == model.plan.categories.size
  var chosen = List<Text>(), sum: i128 = 0
  for at, line in reverse lines {
    expect line.name == model.plan.categories[at].name
    expect line.total == model.total_of(line.name, start, end) + noises[at].total
    chosen = chosen + [line.name] + chosen
    sum += line.total
    expect run.estimate_of(chosen, start, end).total == sum
  }

  if not lines.is_empty() {
    expect run.estimate(start, end) == run.estimate_of(chosen, start, end)
  }
}

// A run with the same bits and no contributions has the same noise, so the difference is exact.
fn expect_agreement(plan: Plan, steps: [Step], seed: Int) {
  var model = Model { plan }, first_answers = Map<(Int, Int), Estimate>()
  var run = Run.new(plan), rng = random.new(seed)
  var empty = Run.new(plan), same_rng = random.new(seed)
  for step in steps {
    if step is :add(person, feature, period, amount) {
      name = feature.map(named => Text(named.name))
      expect try_add(edit run, person, name, period, amount)
        == model.add(person, name, period, amount)
    } else if step is :extend(periods) {
      expect try_extend(edit run, periods) == model.extend(periods)
      _ = try_extend(edit empty, periods)
    } else if step is :restart {
      run = Run.restore(run.save())
    } else {
      period = if step is :close(chosen) { chosen } else { model.closed }
      expect try_close(edit run, period, edit rng) == model.close(period)
      _ = try_close(edit empty, period, edit same_rng)
    }

    expect Plan { ..run.plan, original_periods: none } == model.plan
    for start in -1..=13 {
      for end in -1..=13 {
        answer = try_estimate(run, start, end)
        exact = model.total(start, end)
        expect (answer is none) == (exact is none)
        if answer is some(estimate) and exact is some(total) {
          expect estimate.total == total + empty.estimate(start, end).total
          expect estimate == first_answers.get_or_insert((start, end), estimate)
          expect_same_breakdown(run, empty, model, start, end)
        }
      }
    }
  }
}

test "every answer is the model's total plus noise that ignores the data, and never changes" (
  periods: Horizon,
  cap: SmallCap,
  steps: List<Step>,
  seed: Int,
) {
  unnamed = steps.map(step => match step {
    :add(person, _, period, amount) => Step.add(person, none, period, amount)
    else => step
  })

  to_the_end = List.filled(13, Step.close_next)
  expect_agreement(Plan { periods, cap, epsilon: 1 }, unnamed + to_the_end, seed)
}

test "a run agrees with the model, with any categories and limits" (
  periods: Horizon,
  cap: SmallCap,
  limits: Map<Feature, SmallLimit?>,
  steps: List<Step>,
  seed: Int,
) {
  categories =
    limits.map((feature, limit) => Category { name: feature.name, limit: limit else no_limit })
  to_the_end = List.filled(13, Step.close_next)
  expect_agreement(Plan { periods, cap, epsilon: 1, categories }, steps + to_the_end, seed)
}

test "a run agrees with the model when every period is busy" (seed: Int) {
  var rng = random.new(seed), steps = List<Step>()
  for period in 0..12 {
    for person in Person.all {
      steps.push(:add(person, none, rng.between(period, 12), rng.between(0, 4)))
    }

    steps.push(:close_next)
    if rng.chance(0.25) { steps.push(:restart) }
  }

  expect_agreement(Plan { periods: 12, cap: 15, epsilon: 0.5 }, steps, seed)
}

test "a short run agrees with the model when it's extended again and again" (seed: Int) {
  var rng = random.new(seed), steps = List<Step>()
  for period in 0..12 {
    steps.push(:extend(period + rng.between(1, 2)))
    for person in Person.all {
      steps.push(:add(person, none, period + rng.below(3), rng.below(4)))
    }

    steps.push(:close_next)
    if rng.chance(0.25) { steps.push(:restart) }
  }

  expect_agreement(Plan { periods: rng.between(1, 4), cap: 15, epsilon: 0.5 }, steps, seed)
}

test "a run agrees with the model when people keep meeting several open periods' limits" (
  seed: Int,
) {
  categories: Categories = [
    Category { name: "view", limit: 2 },
    Category { name: "download" },
    Category { name: "share", limit: 1 },
  ]

  var rng = random.new(seed), steps = List<Step>()
  for period in 0..5 {
    for _ in 0..25 {
      (person, feature) = (Person.all[rng.below(3)], Feature.all[rng.below(3)])
      steps.push(:add(person, feature, period + rng.below(3), rng.below(3)))
      if rng.chance(0.1) { steps.push(:restart) }
    }

    steps.push(:close_next)
  }

  expect_agreement(Plan { periods: 5, cap: 20, epsilon: 0.5, categories }, steps, seed)
}
