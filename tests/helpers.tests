// The plans and helpers that several test files share.

import random
import totals { Category, Plan, Refusal, Run }

pub const week = Plan { periods: 7, cap: 5, epsilon: 1 }
pub const pilot = Plan { periods: 28, cap: 10, epsilon: 1 }
pub const year = Plan { periods: 365, cap: 5, epsilon: 1 }

// These two have so large an epsilon that there's no noise.
pub const exact_plain = Plan { periods: 4, cap: 5, epsilon: 1_000_000 }

pub const exact_features = Plan {
  ..exact_plain,
  categories: [
    Category { name: "view", limit: 2 },
    Category { name: "export" },
    Category { name: "share", limit: 1 },
  ],
}

pub const twenty_features = Plan {
  ..pilot,
  categories: features(20).map(name => Category { name, limit: 1 }),
}

pub fn features(count: Size) -> List<Text> { List.filled_by(count, index => "feature {index}") }

pub fn with_categories(plan: Plan, count: Size) -> Plan {
  Plan { ..plan, categories: features(count).map(name => Category { name }) }
}

// Closes the open periods before `end`, with the words of one generator. Its seed is `end`, unless
// one is given.
pub fn close_until(edit run: Run, end: Int, seed: Int? = none) {
  var rng = random.new(seed else end)
  for period in run.closed()..end { run.close(period, () => rng.next()) }
}

pub fn totals_by_name(run: Run, start: Int, end: Int) -> Text {
  run.breakdown(start, end).map(line => "{line.name} {line.total}").join(", ")
}

pub fn refusal_of(call: fn() fails Refusal) -> Refusal? {
  call() catch refusal { return refusal }
  none
}
