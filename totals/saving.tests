// Every test of saves: restarts, what a save shows, earlier saves, and damaged or forged ones.

import random
import /tests/earlier_saves { from_hex }
import /tests/helpers { close_until, exact_features, totals_by_name, week, with_categories }

// Restarts.

fn run_in_progress() -> Run {
  var run = Run.new(week)
  _ = run.add("ann", 0, 3)
  _ = run.add("bo", 5, 2)
  close_until(edit run, 3, seed: 1)
  run
}

test "a restored run has the same answers, and remembers each cap" {
  original = run_in_progress()
  var run = Run.restore(original.save())
  expect run.plan == week and run.closed() == 3
  expect run.estimate(0, 3) == original.estimate(0, 3)
  expect run.add("ann", 3, 9) == 2
  expect run.add("bo", 3, 9) == 3
}

test "the same bits give the same noise and save in an extended run with categories" {
  categories: Categories = [Category { name: "view", limit: 1 }, Category { name: "export" }]
  var run = Run.new(Plan { periods: 3, cap: 5, epsilon: 1, categories })
  expect run.add("ann", 0, 9, "view") == 1
  expect run.add("ann", 2, 9, "export") == 4
  run.extend(9)
  expect run.add("bo", 8, 2, "view") == 1
  close_until(edit run, 8, seed: 1)
  expect run.breakdown(0, 8)
      .map(line => "{line.name} {line.total} {line.standard_error.to_fixed(2)}")
    == ["view 30 29.15", "export -18 29.15"]

  saved = run.save()
  expect saved.size == 185 and saved.last_items(4) == from_hex("607805d5")
}

// What a save shows.

const plain = Plan { periods: 3, cap: 5, epsilon: 1 }
const limited = Plan { ..plain, categories: [Category { name: "view", limit: 1 }] }

fn save_after_one_a_period(plan: Plan, people: [Str]) -> List<u8> {
  var run = Run.new(plan)
  for period, person in people {
    _ = run.add(person, period, 1, plan.categories.first()?.name)
  }

  close_until(edit run, 3)
  run.save()
}

test "a save doesn't show who took part in which closed period" {
  plan = each(limited, plain)
  expect save_after_one_a_period(plan, ["ann", "bo", "cy"])
    == save_after_one_a_period(plan, ["cy", "ann", "bo"])
}

test "a save doesn't show who came first in open periods, whose limits hold after a restart" {
  plan = Plan {
    periods: 4,
    cap: 5,
    epsilon: 1_000_000,
    categories: [Category { name: "view", limit: 2 }],
  }

  contributions = [("ann", 2, 1), ("bo", 2, 2), ("ann", 1, 1)]
  var forward = Run.new(plan), backward = Run.new(plan)
  for (person, period, amount) in contributions { _ = forward.add(person, period, amount, "view") }
  for (person, period, amount) in reverse contributions {
    _ = backward.add(person, period, amount, "view")
  }

  expect forward.save() == backward.save()

  var run = Run.restore(forward.save())
  expect run.add("ann", 2, 2, "view") == 1
  expect run.add("bo", 2, 1, "view") == 0
  expect run.add("ann", 3, 9, "view") == 2
  expect run.add("ann", 0, 1, "view") == 0
  close_until(edit run, 4)
  expect run.estimate(0, 4).total == 7
}

fn final_save_size(plan: Plan, category: Str?) -> Int {
  var run = Run.new(plan)
  for period in 0..plan.periods {
    for person in 0..1000 { expect run.add("person {person}", period, 1, category) == 1 }
    close_until(edit run, period + 1)
  }

  run.save().size
}

test "a closed period doesn't keep who used its limit" {
  long = Plan { periods: 365, cap: 365, epsilon: 1 }
  long_limited = Plan { ..long, categories: limited.categories }
  expect final_save_size(long_limited, "view") < 2 * final_save_size(long, none)
}

test "once a period closes, a save doesn't show who used which category" {
  saves = [("view", "share"), ("share", "view")].map(((anns, bos)) => {
    var run = Run.new(exact_features)
    _ = run.add("ann", 0, 1, anns)
    _ = run.add("bo", 0, 1, bos)
    close_until(edit run, 1)
    run.save()
  })

  expect saves[0] == saves[1]
}

type Person = ann | bo | cy | di
type Period = Int where 0 <= it <= 3
type Amount = Int where 0 <= it <= 3
type Closed = Int where 0 <= it <= 4
type Feature = view | download

data Contribution { person: Person, feature: Feature, period: Period, amount: Amount }

const view_limit = 2

fn add_to(edit run: Run, contribution: Contribution) -> Int {
  Contribution { person, feature, period, amount } = contribution
  category: Str? = if run.plan.categories.is_empty() { none } else { feature.name }
  run.add(person.name, period, amount, category)
}

// Has people trade units wherever no open period's limit would show it.
fn trade(edit units: List<Contribution>, plan: Plan, closed: Int, edit rng: random.Rng) {
  for at in 0..units.size {
    (other, before) = (rng.below(units.size), units)
    is_on_record = [units[at], units[other]].any(unit => {
      plan.categories.size > 0 and unit.feature == :view and unit.period >= closed
    })

    (units[at].person, units[other].person) = (before[other].person, before[at].person)
    is_over_limit =
      units.any(unit => unit.feature == :view and units.count(same => same == unit) > view_limit)
    if is_on_record or is_over_limit { units = before }
  }
}

test "any two ways to the same totals and spending give the same save" (
  contributions: List<Contribution>,
  closed: Closed,
  has_categories: Bool,
  seed: Int,
) {
  var plan = Plan { periods: 4, cap: 6, epsilon: 1 }
  if has_categories {
    plan.categories = [Category { name: "view", limit: view_limit }, Category { name: "download" }]
  }

  var first = Run.new(plan), units = List<Contribution>()
  for contribution in contributions {
    units.grow_by(add_to(edit first, contribution), Contribution { ..contribution, amount: 1 })
  }

  for end in 1..=closed { close_until(edit first, end) }

  // The second run takes just what counted, a unit at a time and in another order. It restarts now
  // and then, and closes each period as early as it can.
  var second = Run.new(plan), rng = random.new(seed)
  trade(edit units, plan, closed, edit rng)
  rng.shuffle(edit units)
  while second.closed() < closed or not units.is_empty() {
    if second.closed() < closed and units.all(unit => unit.period > second.closed()) {
      close_until(edit second, second.closed() + 1)
    } else if units.pop() is some(unit) {
      expect add_to(edit second, unit) == 1
    }

    if rng.chance(0.1) { second = Run.restore(second.save()) }
  }

  expect first.save() == second.save()
}

// Earlier saves.

test "a save from the first version still has its answers, caps and open periods" {
  var run = Run.restore(earlier_saves.layout_1_week)
  expect run.plan == week and run.closed() == 3
  ranges = [(0, 1), (1, 2), (2, 3), (0, 2), (1, 3)]
  expect ranges.map(((start, end)) => run.estimate(start, end).total) == [-17, -3, 0, 6, -3]
  expect run.estimate(0, 3).standard_error.to_fixed(6) == "29.994445"
  expect run.add("ann", 3, 9) == 2
  expect run.add("bo", 3, 9) == 3
  close_until(edit run, 7)
  expect [1, 3, 4, 5, 6].map(end => run.ledger.total(0, 0, end)) == [3, 3, 8, 8, 10]
}

test "the same bits give the noise that they gave in the first version" {
  expect run_in_progress().save() == Run.restore(earlier_saves.layout_1_week).save()
}

test "a plan without categories takes no name, and its earlier save gives the same answers" {
  var run = Run.new(Plan { periods: 1, cap: 1, epsilon: 1 })
  var left = [u64(1), 1, 1, 1, 1, 1, 1, 1, 0].reversed()
  expect run.add("ann", 0, 1, "view") fails :unknown_category
  expect run.add("ann", 0, 1) == 1
  run.close(0, () => left.pop() else panic("nine words are enough"))
  expect run.estimate(0, 1).total == 1

  restored = Run.restore(earlier_saves.layout_1_one_period)
  expect run.breakdown(0, 1).is_empty() and restored.breakdown(0, 1).is_empty()
  expect restored.estimate_of([], 0, 1) == Estimate { total: 0, standard_error: 0.0 }
  expect restored.estimate_of(["view"], 0, 1) fails :unknown_category
  expect restored.estimate(0, 1) == run.estimate(0, 1) and restored.save() == run.save()
}

test "an earlier save keeps its answers, caps and limits when it's extended" {
  var run = Run.restore(earlier_saves.layout_2_limited)
  run.extend(each(3, 40))
  expect run.add("ann", 2, 9, "view") == 0
  expect run.add("ann", run.plan.periods - 1, 9, "export") == 1
  close_until(edit run, run.plan.periods)
  expect run.breakdown(0, 2).map(line => line.total) == [-2, -17]
  expect run.estimate(0, 2).standard_error.to_fixed(9) == "19.991669097"
}

test "an earlier save of a year can be given one more day" {
  var run = Run.restore(earlier_saves.layout_2_year)
  expect run.plan == Plan { periods: 365, cap: 5, epsilon: 1 }
  run.extend(366)
  expect run.add("ann", 365, 1) == 1
  expect run.add("ann", 366, 1) fails :beyond_horizon
}

test "an earlier save keeps its limits, and its lack of one" {
  var run = Run.restore(earlier_saves.layout_3_limit_of_2)
  expect run.plan.categories == exact_features.categories[..2]
  expect run.add("ann", 0, 9, "view") == 1
  expect run.add("ann", 0, 9, "export") == 3
  close_until(edit run, 1)
  expect totals_by_name(run, 0, 1) == "view 2, export 3"
}

test "the largest limit is still a limit, in an earlier save as in a new run" {
  categories: Categories = [
    Category { name: "view", limit: Int.max_value() },
    Category { name: "export" },
  ]
  var run = Run.new(Plan { ..exact_features, categories })
  _ = run.add("ann", 0, 1, "view")
  expect Run.restore(earlier_saves.layout_3_largest_limit).save() == run.save()
  expect Run.restore(run.save()).plan.categories[0].limit == Int.max_value()
}

test "an earlier save keeps its answers, and loses its order when it's saved again" {
  run = Run.restore(each(earlier_saves.layout_3_ann_first, earlier_saves.layout_3_cy_first))
  ranges = [(0, 1), (1, 2), (2, 3), (0, 2), (1, 3), (0, 3)]
  expect ranges.map(((start, end)) => run.estimate(start, end).total) == [-2, -9, -7, 8, -16, 1]
  expect run.estimate(0, 3).standard_error.to_fixed(9) == "19.991669097"
  expect run.save() == save_after_one_a_period(limited, ["bo", "cy", "ann"])
}

// Damaged and forged saves.

fn with_checksum(take body: List<u8>) -> List<u8> {
  body.put_be32(crc.crc32(0, body))
  body
}

fn body_of(saved: [u8]) -> [u8] { saved[..saved.size - 4] }

fn forge<T: Bytes<bytes.Anywhere>>(parts: T) -> List<u8> { with_checksum(bytes.encode(parts)) }

test "a save that's cut short or has a wrong bit is refused" {
  saved = run_in_progress().save()
  for at in 0..saved.size {
    expect Run.restore(saved[..at]) fails :damaged
    for bit in 0..8 {
      var changed = copy saved
      changed[at] ^= u8(1 << bit)
      expect Run.restore(changed) fails :damaged
    }
  }
}

test "a save that can't be read or breaks the cap is refused, even with a good checksum" {
  body = body_of(earlier_saves.layout_1_week)
  changed = each(
    List<u8>(),
    copy body[..body.size - 1],
    body.replace("ann\x03", "ann\x06"),  // Ann has spent 6 of 5.
    body.replace("ann\x03", "ann\x20"),  // Ann has spent -1.
  )

  expect Run.restore(with_checksum(changed)) fails :damaged
}

test "a save whose parts disagree is refused, even with a good checksum" {
  run = run_in_progress()
  limited_week = Plan { ..week, categories: limited.categories }
  saved = forge(
    each(
      SavedRun { plan: Plan { ..week, cap: 4 }, ledger: run.ledger, trees: run.trees },
      SavedRun { plan: Plan { ..week, periods: 2 }, ledger: run.ledger, trees: run.trees },
      SavedRun { plan: week, ledger: run.ledger, trees: [Tree.new()] },
      SavedRun { plan: with_categories(week, 2), ledger: run.ledger, trees: run.trees },
      SavedRun { plan: limited_week, ledger: run.ledger, trees: run.trees },
      SavedRun { plan: week, ledger: run.ledger, trees: [] },
      SavedRun { plan: week, ledger: run.ledger, trees: run.trees + run.trees },
    )
  )

  expect Run.restore(saved) fails :damaged
}

// These have layout 1, from before there were categories, and none of its rules.
data LooseLedger {
  cap: Int = 5,
  spent: Map<Text, Int> = Map.of_pairs([("ann", 3), ("bo", 2)]),
  open: Map<Int, i128> = Map.of_pairs([(5, i128(2))]),
  running: List<i128> = [3, 3, 3],
}

data LooseTree { rows: List<List<i128>> = [[-17], [-3, 6], [1]] }

data LooseRun is Bytes {
  plan: Plan = week,
  ledger: LooseLedger = LooseLedger {},
  tree: LooseTree = LooseTree {},
}

fn with_open(totals: [i128]) -> LooseLedger {
  LooseLedger {
    open: Map.of_pairs(List.filled_by(totals.size, index => (3 + index, totals[index]))),
  }
}

test "a save that's written by hand restores if its numbers agree" {
  exact = each(LooseLedger {}, with_open([1, 1]), LooseLedger { running: [0, 1, 3] })
  expect Run.restore(forge(LooseRun { ledger: exact })).estimate(0, 3).total == 7
}

test "a save with a noisy total that's too large to add up is refused" {
  rows: List<List<i128>> =
    each([[0], [0, i128.max_value()], [1]], [[0], [0, -1], [i128.min_value()]])

  expect Run.restore(forge(LooseRun { tree: LooseTree { rows } })) fails :damaged
}

test "a save with too many or too few blocks for a period is refused" {
  rows: List<List<i128>> = each([[0], [0], [1]], [[0], [0, 6], [1, 7]], [[], [0, 6], [1]])
  expect Run.restore(forge(LooseRun { tree: LooseTree { rows } })) fails :damaged
}

// An extension would bring it into a period that should start empty.
test "a save with a contribution beyond its horizon is refused" {
  expect Run.restore(forge(LooseRun { plan: Plan { ..week, periods: 6 } })) succeeds
  expect Run.restore(forge(LooseRun { plan: Plan { ..week, periods: 5 } })) fails :damaged
}

test "a save with exact totals that no contributions could give is refused" {
  most = i128.max_value()
  exact = each(
    with_open([most]),           // The next `add` or `close` would overflow.
    with_open([most, most, 4]),  // These wrap round to the 2 that's right.
    with_open([-1, 3]),
    with_open([]),                 // Bo's contribution is lost.
    LooseLedger { spent: Map() },  // Everyone would get their cap again.
    LooseLedger { running: [i128.min_value(), 3, 3] },
    LooseLedger { running: [most, 3, 3] },
    LooseLedger { running: [3, 3, most] },
  )

  expect Run.restore(forge(LooseRun { ledger: exact })) fails :damaged
}

test "a save whose noisy totals would overflow when its categories are added up is refused" {
  var run = Run.new(with_categories(week, 200)), noisy = Tree.new()
  close_until(edit run, 1)
  noisy.push([each(1, -1) * (i128(1) << 120)])
  trees = List.filled(200, noisy)
  saved = forge(SavedRun { plan: run.plan, ledger: run.ledger, trees })
  expect Run.restore(saved) fails :damaged
}

test "a save can't bring in a bad name, or totals that nobody spent" {
  var run = Run.new(with_categories(week, 2))
  _ = run.add("ann", 0, 3, "feature 1")
  good = run.save()
  (from, to) = each(
    ("feature 1", "feature 0"),
    ("\x49feature 1", "\x40"),  // The name is empty.
    ("ann\x03", "ann\x02"),
  )

  saved = with_checksum(body_of(good).replace(from, to))
  expect Run.restore(saved) fails :damaged
}

test "a limit below 1 in a save isn't taken for no limit" {
  (good, unlimited) = each(
    (earlier_saves.layout_3_limit_of_2, "e0"),
    (Run.new(exact_features).save(), "62001f0000000000000080"),
  )
  from = concat(["export", from_hex(unlimited)])
  to = concat(["export", from_hex(each("00", "20"))])  // These are 0 and -1.
  saved = with_checksum(body_of(good).replace(from, to))
  expect Run.restore(saved) fails :damaged
}
