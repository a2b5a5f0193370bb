// Times the calls that name a few of 20,000 categories, in built code.

import random
import totals { Category, Plan, Refusal, Run }

fn main() {
  names = List.filled_by(20_000, index => "c{index}")
  categories = names.map(name => Category { name })
  plan = Plan { periods: 28, cap: 10, epsilon: 1, categories }
  start = Clock.monotonic()
  for name in names { check_error(plan, [name], "70.71") }
  taken = Clock.monotonic() - start
  if taken >= 3s { panic("asking about each category took {taken}") }

  check_error(plan, names, "9999.83")
  check_error(plan, ["c7", "c7"], "70.71")
  check_error(plan, ["c20000"], "unknown_category")
  check_few_are_quick(plan, names)
}

// No call that names a few categories may cost anything like a question about them all.
fn check_few_are_quick(plan: Plan, names: [Text]) {
  var run = Run.new(plan), rng = random.new(1)
  run.close(0, () => rng.next())
  unknown = List.filled(3, Text("c20000"))
  allowed = best_time(() => { _ = plan.standard_error_of(names, 0, 1) }) / 3
  for count in 0..=3 {
    for chosen in [names[..count], names.last_items(count), unknown[..count]] {
      times = [
        best_time(() => { _ = plan.standard_error_of(chosen, 0, 1) }),
        best_time(() => { _ = run.estimate_of(chosen, 0, 1) }),
        best_time(() => {
          for name in chosen { _ = run.add("ann", 1, 1, name) }
        }),
      ]

      if times.any(time => time > allowed) {
        Log.line("{chosen} took {times}, and {allowed} is allowed")
        panic("a call that names a few categories is slow")
      }
    }
  }
}

// The best of many tries is steady, even on a busy machine.
fn best_time(call: fn() fails Refusal) -> Duration {
  var best = 1h
  for _ in 0..50 {
    start = Clock.monotonic()
    call() catch _ {}
    best = min(best, Clock.monotonic() - start)
  }

  best
}

fn check_error(plan: Plan, chosen: [Text], expected: Str) {
  answer = plan.standard_error_of(chosen, 0, 1).to_fixed(2) catch refusal { Text(refusal.name) }
  if answer != expected { panic("the plan gave {answer}, and not {expected}") }
}
