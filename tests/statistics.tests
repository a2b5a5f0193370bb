// Measures the noise over many runs, as someone who only sees the answers could.

import random
import totals { Category, Plan, Run }

const run_count = 4000

// Ann adds `amount` to the first period, which is the one that's in the most blocks.
fn finished_run(plan: Plan, amount: Int, edit rng: random.Rng) -> Run {
  var run = Run.new(plan)
  _ = run.add("ann", 0, amount)
  for period in 0..plan.periods { run.close(period, () => rng.next()) }
  run
}

fn mean(values: [F64]) -> F64 { values.sum() / F64(values.size) }

fn root_mean_square(values: [F64]) -> F64 { mean(values.map(value => value * value)).sqrt() }

test "each range's error averages zero, and is of the size that's stated" {
  // One block's noise is within three standard errors 98.5% of the time at the first epsilon. At
  // the second it's 97.1%, since three standard errors fall just short of a whole number.
  (epsilon, percent_near) = each((totals.Epsilon(0.5), 97), (totals.Epsilon(8), 96))
  plan = Plan { periods: 7, cap: 2, epsilon }
  var rng = random.new(1), runs = List<Run>()
  for _ in 0..run_count { runs.push(finished_run(plan, 2, edit rng)) }
  for end in 1..=7 {
    for start in 0..end {
      exact = if start == 0 { 2 } else { 0 }
      errors = runs.map(run => F64(run.estimate(start, end).total - exact))
      stated = runs[0].estimate(start, end).standard_error
      expect mean(errors).abs() < 4.0 * stated / F64(run_count).sqrt()
      expect 0.93 < root_mean_square(errors) / stated < 1.07
      expect errors.count(error => error.abs() <= 3.0 * stated) > run_count * percent_near / 100
    }
  }
}

test "a year's long ranges have the error that's stated" {
  plan = Plan { periods: 365, cap: 10, epsilon: 1 }
  var rng = random.new(5), runs = List<Run>()
  for _ in 0..1000 { runs.push(finished_run(plan, 0, edit rng)) }

  // These are made of 1, 6, 8, 13 and 14 blocks.
  for (start, end) in [(0, 256), (0, 365), (0, 255), (1, 365), (1, 255)] {
    errors = runs.map(run => F64(run.estimate(start, end).total))
    stated = runs[0].estimate(start, end).standard_error
    expect mean(errors).abs() < 4.0 * stated / F64(runs.size).sqrt()
    expect 0.88 < root_mean_square(errors) / stated < 1.12
  }
}

// If two blocks shared their noise, subtracting one from the other would cancel it.
test "blocks that close together get separate noise" {
  plan = Plan { periods: 4, cap: 1, epsilon: 1 }
  var rng = random.new(2), runs = List<Run>()
  for _ in 0..run_count { runs.push(finished_run(plan, 0, edit rng)) }
  (a, b) = each((3, 2), (3, 0), (2, 0))
  differences = runs.map(run => F64(run.estimate(a, 4).total - run.estimate(b, 4).total))
  expect 0.93 < root_mean_square(differences) / (plan.standard_error(3, 4) * 2.0.sqrt()) < 1.07
}

// The best guess that Ann took part is that every block with her period in it reaches her amount.
// That should be e^epsilon times as likely with her as without her. More would break the guarantee,
// and less would mean needless noise.
test "the best attack gains a factor of e^epsilon, however much a contributor sends" {
  plan = Plan { periods: 4, cap: 2, epsilon: 1 }
  var rng = random.new(3), guesses = [0, 0]
  for world, amount in [0, 1000] {
    for _ in 0..10 * run_count {
      run = finished_run(plan, amount, edit rng)
      if [1, 2, 4].all(end => run.estimate(0, end).total >= 2) { guesses[world] += 1 }
    }
  }

  expect 0.9 < (F64(guesses[1]) / F64(guesses[0])).ln() < 1.1
}

test "late in a long run, the noise is still even, unrelated and of the size that's stated" {
  plan = Plan { periods: 1 << 16, cap: 20, epsilon: 2 }
  var rng = random.new(4)
  run = finished_run(plan, 0, edit rng)
  for (first, length) in [(32, 1), (4096, 1), (60_000, 1), (32_768, 2), (32_768, 8)] {
    starts = List.filled_by(run_count, index => first + index * length)
    errors = starts.map(start => F64(run.estimate(start, start + length).total))
    stated = run.estimate(first, first + length).standard_error
    expect 0.93 < root_mean_square(errors) / stated < 1.07
    expect 0.465 < F64(errors.count(error => error < 0.0)) / F64(run_count) < 0.535

    neighbors = List.filled_by(run_count - 1, index => errors[index] * errors[index + 1])
    expect mean(neighbors).abs() < 4.0 * stated * stated / F64(run_count).sqrt()
  }
}

test "categories get separate noise, so a sum or a difference has the error that's stated" {
  names = List.filled_by(20, index => "feature {index}")
  plan = Plan {
    periods: 28,
    cap: 10,
    epsilon: 1,
    categories: names.map(name => Category { name, limit: 1 }),
  }

  var rng = random.new(6), runs = List<Run>()
  for _ in 0..run_count {
    var run = Run.new(plan)
    for period in 0..7 { run.close(period, () => rng.next()) }
    runs.push(run)
  }

  for (count, end, stated) in [(1, 1, 70.71), (4, 1, 141.42), (20, 1, 316.22), (1, 7, 122.47)] {
    errors = runs.map(run => F64(run.estimate_of(names[..count], 0, end).total))
    expect mean(errors).abs() < 4.0 * stated / F64(run_count).sqrt()
    expect 0.93 < root_mean_square(errors) / stated < 1.07
  }

  breakdowns = runs.map(run => run.breakdown(0, 1))
  for other in 1..20 {
    differences = breakdowns.map(lines => F64(lines[0].total - lines[other].total))
    expect 93.0 < root_mean_square(differences) < 107.0
  }
}

test "the best attack gains no more when a contributor spreads over the categories" {
  categories: totals.Categories = [Category { name: "view" }, Category { name: "share" }]
  plan = Plan { periods: 2, cap: 2, epsilon: 1, categories }
  var rng = random.new(7), guesses = [0, 0]
  for world, amount in [0, 1] {
    for _ in 0..10 * run_count {
      var run = Run.new(plan)
      for name in ["view", "share", "view", "share"] { _ = run.add("ann", 0, amount, name) }
      for period in 0..2 { run.close(period, () => rng.next()) }
      lines = run.breakdown(0, 1) + run.breakdown(0, 2)
      if lines.all(line => line.total >= 1) { guesses[world] += 1 }
    }
  }

  expect 0.9 < (F64(guesses[1]) / F64(guesses[0])).ln() < 1.1
}

// Publishes all of a plan's periods, and only then extends the run and closes the rest.
fn extended_run(plan: Plan, periods: Int, edit rng: random.Rng) -> Run {
  var run = finished_run(plan, 0, edit rng)
  run.extend(periods)
  for period in plan.periods..periods { run.close(period, () => rng.next()) }
  run
}

test "an extended run has the error that's stated, before, across and after its old horizon" {
  plan = Plan { periods: 3, cap: 2, epsilon: 0.5 }
  var rng = random.new(8), runs = List<Run>()
  for _ in 0..run_count { runs.push(extended_run(plan, 18, edit rng)) }
  for end in 1..=18 {
    for start in 0..end {
      errors = runs.map(run => F64(run.estimate(start, end).total))
      stated = runs[0].plan.standard_error(start, end)
      expect mean(errors).abs() < 4.0 * stated / F64(run_count).sqrt()
      expect 0.93 < root_mean_square(errors) / stated < 1.07
    }
  }
}

// An answer that isn't the sum of its halves has a draw of its own. Each of those spends
// cap / scale of the budget of someone who puts their whole cap in one of its periods.
test "the answers that hold any one period of an extended run spend just epsilon together" {
  plan = Plan { periods: each(1, 2, 7, 8, 28, 255), cap: 1_000_000_000, epsilon: 1 }
  var rng = random.new(9)
  run = extended_run(plan, 512, edit rng)
  for period in 0..512 {
    var spent = 0.0
    for level in 0..=9 {
      start = period >> level << level
      (middle, end) = (start + (1 << level) / 2, start + (1 << level))
      whole = run.estimate(start, end)
      halves = run.estimate(start, middle).total + run.estimate(middle, end).total
      if level == 0 or whole.total != halves {
        spent += F64(plan.cap) / (whole.standard_error / 2.0.sqrt())
      }
    }

    expect (spent - 1.0).abs() < 1e-9
  }
}
