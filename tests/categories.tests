// Uses categories as an importer would.

import totals { Categories, Category, CategoryName, Estimate, Limit, Plan, Run, no_limit }
import ./helpers { close_until, exact_features, features, totals_by_name }

test "the categories share one cap, and an estimate covers them all" {
  var run = Run.new(exact_features)
  expect run.add("ann", 0, 2, "view") == 2
  expect run.add("ann", 1, 9, "export") == 3
  expect run.add("bo", 1, category: "share") == 1
  close_until(edit run, 2)
  expect run.estimate(0, 2) == Estimate { total: 6, standard_error: 0.0 }
  expect run.estimate(1, 2).total == 4
  expect totals_by_name(run, 0, 2) == "view 2, export 3, share 1"
  expect run.estimate_of(["share", "view", "share"], 0, 2).total == 3
}

test "a contribution counts as far as it fits both the cap and the period's limit" {
  var run = Run.new(exact_features)
  expect run.add("ann", 0, 3, "view") == 2
  expect run.add("ann", 0, 1, "view") == 0
  expect run.add("ann", 0, 1, "share") == 1
  expect run.add("ann", 1, 1, "view") == 1
  expect run.add("ann", 1, 4, "export") == 1
  expect run.add("ann", 1, 1, "share") == 0
  expect run.add("bo", 0, 9, "export") == 5
  close_until(edit run, 2)
  expect totals_by_name(run, 0, 2) == "view 3, export 6, share 1"
  expect run.estimate(0, 2).total == 10
  expect run.estimate_of(["view", "share"], 0, 2).total == 4
  expect run.estimate_of(["view", "share", "view"], 0, 2).total == 4
  expect run.estimate_of([], 0, 2).total == 0
  expect totals_by_name(run, 1, 2) == "view 1, export 1, share 0"
}

test "each open period has its own allowance, which a restart keeps" {
  var run = Run.new(exact_features)
  expect run.add("ann", 2, 1, "view") == 1
  expect run.add("ann", 0, 2, "view") == 2
  close_until(edit run, 1)
  run = Run.restore(run.save())
  expect run.plan == exact_features and totals_by_name(run, 0, 1) == "view 2, export 0, share 0"
  expect run.add("ann", 2, 2, "view") == 1
  expect run.add("ann", 1, 9, "export") == 1
  expect run.add("bo", 2, 2, "view") == 2
}

test "a limit may exceed the cap" {
  limit: Limit = each(9, Int.max_value())
  var run = Run.new(Plan { ..exact_features, categories: [Category { name: "a", limit }] })
  expect run.add("ann", 0, limit, "a") == 5
}

test "a limit is kept whether it's written out or read, and leaving it out means no limit" {
  from_outside = Limit.of("1".to_int() else 0) else panic("1 is a limit")
  (view, counted) = each(
    (Category { name: "view", limit: 1 }, 1),
    (Category { name: "view", limit: from_outside }, 1),
    (Category { name: "view" }, 5),
    (Category { name: "view", limit: no_limit }, 5),
  )

  var run = Run.new(Plan { periods: 3, cap: 5, epsilon: 1, categories: [view] })
  expect run.add("ann", 0, 9, "view") == counted
}

test "a contribution has to name one of the plan's categories, and other refusals come first" {
  var run = Run.new(exact_features)
  saved = run.save()
  expect run.add("ann", 0, each(1, 0), each("View", "")) fails :unknown_category
  expect run.add("ann", 0, 1) fails :unknown_category
  expect run.add("ann", 4, 1, "View") fails :beyond_horizon
  expect run.add("ann", 0, -1, "View") fails :negative_amount
  expect run.save() == saved
  close_until(edit run, 1)
  expect run.add("ann", 0, 1, "View") fails :already_closed
}

test "a question's range is judged before its names" {
  var run = Run.new(exact_features)
  expect run.estimate_of(["View"], 0, 1) fails :still_open
  expect run.breakdown(0, 1) fails :still_open
  expect exact_features.standard_error_of(["View"], 0, 5) fails :beyond_horizon
  close_until(edit run, 1)
  expect run.estimate_of(["View"], 0, 1) fails :unknown_category
  expect run.estimate_of(["view", "View"], 1, 1) fails :unknown_category
  expect exact_features.standard_error_of(["View"], 0, 1) fails :unknown_category
  expect totals_by_name(run, 0, 1) == "view 0, export 0, share 0"
}

test "categories from outside can be checked" {
  expect CategoryName.of("") is none and Limit.of(0) is none
  expect Categories.of([Category { name: "a" }, Category { name: "a" }]) is none
  expect Categories.of([Category { name: "a" }, Category { name: "A" }]) is some(categories)
    and Run.new(Plan { ..exact_features, categories }).plan.categories.size == 2
}

test "a repeated name is found anywhere in a short list or a long one" {
  size = each(3, 100, 101, 1000)
  var list = features(size).map(name => Category { name })
  expect Categories.of(list) is not none
  (from, to) = each((0, 1), (0, size - 1), (size - 2, size - 1))
  list[to] = Category { name: list[from].name, limit: 1 }
  expect Categories.of(list) is none
}
