test "the cap lasts for the whole run, and not for one period" {
  var ledger = Ledger.new(5, [no_limit])
  expect ledger.add("ann", 0, 0, 3) == 3
  ledger.close_next()
  expect ledger.add("ann", 0, 1, 3) == 2
  expect ledger.add("ann", 0, 2, 1) == 0
  expect ledger.add("bo", 0, 1, 9) == 5
  ledger.close_next()
  ledger.close_next()
  expect [0, 1, 2, 3].map(end => ledger.total(0, 0, end)) == [0, 3, 10, 10]
}

test "a contribution to a later period waits for that period to close" {
  var ledger = Ledger.new(5, [no_limit])
  _ = ledger.add("ann", 0, 1, 4)
  ledger.close_next()
  expect ledger.total(0, 0, 1) == 0
  ledger.close_next()
  expect ledger.total(0, 0, 2) == 4
}

test "a contributor who adds nothing isn't kept" {
  var ledger = Ledger.new(5, [no_limit])
  expect ledger.add("ann", 0, 0, 0) == 0
  expect ledger == Ledger.new(5, [no_limit])
}

test "a total can be larger than an Int" {
  var ledger = Ledger.new(Int.max_value(), [no_limit])
  for contributor in ["ann", "bo", "cy", "ann"] {
    _ = ledger.add(contributor, 0, 0, Int.max_value())
  }

  ledger.close_next()
  expect ledger.total(0, 0, 1) == 3 * i128(Int.max_value())
}

test "the columns share the cap, and each has its own totals" {
  var ledger = Ledger.new(5, [no_limit, no_limit, no_limit])
  expect ledger.add("ann", 2, 0, 3) == 3
  expect ledger.add("ann", 0, 0, 3) == 2
  ledger.close_next()
  expect [0, 1, 2].map(column => ledger.total(column, 0, 1)) == [2, 0, 3]
}

test "a contribution that counts for nothing leaves no trace in a limit" {
  var ledger = Ledger.new(1, [2])
  expect ledger.add("ann", 0, 0, 9) == 1
  before = ledger
  expect ledger.add("ann", 0, 1, 1) == 0 and ledger.add("bo", 0, 1, 0) == 0
  expect ledger == before
}
