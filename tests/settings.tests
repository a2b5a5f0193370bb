// Checks settings from outside and makes a plan of them, as an importer would.

import totals {
  Cap, Categories, Category, CategoryName, Epsilon, Limit, Millionths, Periods, Plan, Run, no_limit,
}
import ./helpers { exact_features, features }

test "a plan's numbers from outside can be checked" {
  expect Periods.of(0) is none and Cap.of(-1) is none and Epsilon.of(0) is none
  expect Periods.of(1) == 1 and Cap.of(1) == 1
  expect Millionths.read("0.5") is some(number) and Epsilon.of(number) == 0.5
}

test "categories from outside can be checked" {
  expect CategoryName.of("") is none and Limit.of(0) is none
  expect Categories.of([Category { name: "a" }, Category { name: "a" }]) is none
  expect Categories.of([Category { name: "a" }, Category { name: "A" }]) is some(categories)
    and Run.new(Plan { ..exact_features, categories }).plan.categories.size == 2
}

test "a repeated name is found anywhere in a short list or a long one" {
  size = each(3, 100, 101, 1000)
  var list = features(size).map(name => Category { name })
  expect Categories.of(list) is not none
  (from, to) = each((0, 1), (0, size - 1), (size - 2, size - 1))
  list[to] = Category { name: list[from].name, limit: 1 }
  expect Categories.of(list) is none
}

test "a limit is kept whether it's written out or read, and leaving it out means no limit" {
  from_outside = Limit.of("1".to_int() else 0) else panic("1 is a limit")
  (view, counted) = each(
    (Category { name: "view", limit: 1 }, 1),
    (Category { name: "view", limit: from_outside }, 1),
    (Category { name: "view" }, 5),
    (Category { name: "view", limit: no_limit }, 5),
  )

  var run = Run.new(Plan { periods: 3, cap: 5, epsilon: 1, categories: [view] })
  expect run.add("ann", 0, 9, "view") == counted
}
