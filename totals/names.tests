import /tests/helpers { close_until, exact_features }

test "a contribution has to name one of the plan's categories, and other refusals come first" {
  var run = Run.new(exact_features)
  saved = run.save()
  expect run.add("ann", 0, each(1, 0), each("View", "")) fails :unknown_category
  expect run.add("ann", 0, 1) fails :unknown_category
  expect run.add("ann", 4, 1, "View") fails :beyond_horizon
  expect run.add("ann", 0, -1, "View") fails :negative_amount
  expect run.save() == saved
  close_until(edit run, 1)
  expect run.add("ann", 0, 1, "View") fails :already_closed
}

fn c_names(count: Size) -> List<Text> { List.filled_by(count, index => "c{index}") }

const c0_to_c19 = Plan {
  periods: 28,
  cap: 10,
  epsilon: 1,
  categories: c_names(20).map(name => Category { name }),
}

// A plan searches for up to eight names, and makes an index for more.
test "a plan and a run find the same categories for eight names and for nine" {
  var run = Run.new(c0_to_c19)
  close_until(edit run, 1)
  (chosen, error) =
    each((c_names(8), "200.00"), (c_names(9), "212.13"), (c_names(8) + c_names(1), "200.00"))

  expect c0_to_c19.standard_error_of(chosen, 0, 1).to_fixed(2) == error
  expect run.estimate_of(chosen, 0, 1).standard_error.to_fixed(2) == error

  unknown = c_names(8) + ["c20"]
  expect c0_to_c19.standard_error_of(unknown, 0, 1) fails :unknown_category
  expect run.estimate_of(unknown, 0, 1) fails :unknown_category
}

test "an empty choice of categories is refused if its range is, and otherwise gives 0" {
  var run = Run.new(c0_to_c19)
  close_until(edit run, 1)
  expect run.estimate_of([], each(0, 2), 2) fails :still_open
  expect run.estimate_of([], 1, 0) fails :backward_range
  expect run.estimate_of([], 0, 1) == Estimate { total: 0, standard_error: 0.0 }
}
