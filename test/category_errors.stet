// Asks a plan about each of 20,000 categories in turn, in built code.

import totals { Category, Plan }

fn main() {
  names = List.filled_by(20_000, index => "c{index}")
  categories = names.map(name => Category { name })
  plan = Plan { periods: 28, cap: 10, epsilon: 1, categories }
  start = Clock.monotonic()
  for name in names { check_error(plan, [name], "70.71") }
  taken = Clock.monotonic() - start
  if taken >= 3s { panic("asking about each category took {taken}") }

  check_error(plan, names, "9999.83")
  check_error(plan, ["c7", "c7"], "70.71")
  check_error(plan, ["c20000"], "unknown_category")
}

fn check_error(plan: Plan, chosen: [Text], expected: Str) {
  answer = plan.standard_error_of(chosen, 0, 1).to_fixed(2) catch refusal { Text(refusal.name) }
  if answer != expected { panic("the plan gave {answer}, and not {expected}") }
}
